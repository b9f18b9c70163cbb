// How the command reads a log, and which logs it refuses.
import server/scenarios { CommandResult, read_file, run_command, write_file }
import ../main { agreeing, biases, crossings, refused_as_cut, survey, tables, with_tool }

test "joined logs may each start with a byte order mark" with scenarios {
  with_tool(() => {
    start = each("\u{feff}", "\u{feff}line,time,x,y,depth\n")
    input = "{start}A,0,0,0,10\nA,10,10,10,20\n{start}B,100,0,10,14\nB,110,10,0,17\n"
    expect run_command("-g 10s", input: input).stdout == "{crossings}\n{biases}"
  })
}

test "byte order marks are an empty log, alone or after a whole one" with scenarios {
  with_tool(() => {
    marks = "\u{feff}".repeat(each(0..3))
    expect run_command("--max-gap 5s", input: marks) == CommandResult {
      stdout: tables("", ""),
      stderr: "0 positions, 0 segments, 0 gaps, 0 crossings\n",
    }

    crossing = "5.000,0.000,A,0.500,4000.000,B,5.500,4000.000,0.000\n"
    expect run_command("--max-gap 5s", input: agreeing + marks) == CommandResult {
      stdout: tables(crossing, "A,1,0.000\nB,1,0.000\n"),
      stderr: "4 positions, 2 segments, 0 gaps, 1 crossing\n",
    }
  })
}

test "a damaged or missing log is refused" with scenarios {
  with_tool(() => {
    expect run_command("-g 10s", input: survey + "B,120\n") == CommandResult {
      exit_code: 1,
      stderr: "crossings: row 6: expected five fields: line,time,x,y,depth\n",
    }

    expect run_command("-g 10s x")
      == CommandResult { exit_code: 2, stderr: "crossings: \"x\": no such file or folder\n" }
  })
}

test "rows that are out of order are refused" with scenarios {
  with_tool(() => {
    expect run_command("-g 10s", input: survey + "B,105,5,5,1\n") == CommandResult {
      exit_code: 1,
      stderr: "crossings: row 6: time runs backward within a line\n",
    }
  })
}

test "a log that's cut short in its last row is refused" with scenarios {
  with_tool(() => {
    last = each("B,6,5,5,40", "B,6,5,5,", "B,6,5")
    input = "A,0,0,0,4000\nA,1,10,0,4000\nB,5,5,-5,4000\n{last}"
    expect run_command("--max-gap 5s", input: input) == refused_as_cut(4)
  })
}

test "wherever in a row a log stops, nothing is printed or saved" with scenarios {
  with_tool(() => {
    row = each("B,120,-5,5,17.25\r", "\u{feff}line,time,x,y,depth", "Å,noon,,,deep", "\r")
    write_file("old", biases)
    for end in 1..=row.size {
      // A mark by itself is an empty log.
      if row.bytes[..end] == "\u{feff}".bytes { continue }
      cut = concat([survey, row.bytes[..end]])
      write_file("cut", cut)
      expect run_command("-g 10s", input: cut) == refused_as_cut(6)
      expect run_command("-g 10s -b old cut") == refused_as_cut(6)
      expect run_command("-g 10s -b new -", input: cut) == refused_as_cut(6)
      expect read_file("old") == biases and read_file("new") is none
    }
  })
}

test "a header needs a newline too, and a CR alone isn't one" with scenarios {
  with_tool(() => {
    expect run_command("--max-gap 5s", input: "line,time,x,y,depth") == refused_as_cut(1)
    write_file("log", "line,time,x,y,depth\n{agreeing}".replace("\n", "\r\n").trim_suffix("\n"))
    expect run_command("--max-gap 5s log") == refused_as_cut(5)
  })
}

test "a damaged row is reported ahead of a last row that's cut short" with scenarios {
  with_tool(() => {
    input = "A,0,0,0,4000\nA,1,ten,0,4000\nB,5,5,-5,4000\nB,6,5,5,"
    expect run_command("--max-gap 5s", input: input) == CommandResult {
      exit_code: 1,
      stderr: "crossings: row 2: x and y must be whole numbers from -2147483648 to 2147483647\n",
    }
  })
}

test "a header doesn't mark a gap" with scenarios {
  input = """
    line,time,x,y,depth
    A,0,0,10,50
    line,time,x,y,depth
    A,10,40,10,54
    B,100,10,0,51.5
    B,110,10,20,51.5

    """
  crossing = "10.000,10.000,A,2.500,51.000,B,105.000,51.500,0.500\n"
  with_tool(() => {
    expect run_command("-g 10s", input: input) == CommandResult {
      stdout: tables(crossing, "A,1,-0.500\nB,1,0.500\n"),
      stderr: "4 positions, 2 segments, 0 gaps, 1 crossing\n",
    }
  })
}

test "joined logs whose clocks start afresh on one line need a blank row between them"
    with scenarios {
  first = "line,time,x,y,depth\nTransit,500,0,0,20\nTransit,510,40,0,20\n"
  second = "line,time,x,y,depth\nTransit,0,10,-10,21\nTransit,10,10,10,21\n"
  with_tool(() => {
    expect run_command("-g 10s", input: first + second) == CommandResult {
      exit_code: 1,
      stderr: "crossings: row 5: time runs backward within a line\n",
    }

    expect run_command("-g 10s", input: "{first}\n{second}").stderr
      == "4 positions, 2 segments, 1 gap, 1 crossing\n"
  })
}

test "two lines whose rows alternate have no track" with scenarios {
  input = "A,0,0,0,10\nB,0,5,-5,11\nA,1,10,0,10\nB,1,5,5,11\n"
  with_tool(() => {
    expect run_command("-g 10s", input: input) == CommandResult {
      stdout: tables("", "A,0,\nB,0,\n"),
      stderr: "4 positions, 0 segments, 0 gaps, 0 crossings\n",
    }
  })
}

test "a log that's joined twice is accepted, and its comparisons are counted again" with scenarios {
  once = "line,time,x,y,depth\nA,0,0,10,50\nA,10,40,10,50\nB,100,10,0,50.4\nB,110,10,20,50.4\n"
  crossing_rows = """
    10.000,10.000,A,2.500,50.000,B,105.000,50.400,0.400
    0.000,10.000,A,0.000,50.000,A,0.000,50.000,0.000
    10.000,10.000,B,105.000,50.400,A,2.500,50.000,-0.400
    10.000,10.000,A,2.500,50.000,B,105.000,50.400,0.400
    10.000,0.000,B,100.000,50.400,B,100.000,50.400,0.000
    10.000,10.000,A,2.500,50.000,B,105.000,50.400,0.400

    """
  with_tool(() => {
    expect run_command("-g 10s", input: once + once) == CommandResult {
      stdout: tables(crossing_rows, "A,4,-0.400\nB,4,0.400\n"),
      stderr: "8 positions, 4 segments, 0 gaps, 6 crossings\n",
    }
  })
}
