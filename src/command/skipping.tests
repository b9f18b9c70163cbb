// What --skip leaves out, and which names it refuses.
import server/scenarios { CommandResult, read_file, run_command, write_file }
import ../main { biases, levels_header, refused_as_cut, survey, tables, with_tool }

const with_port = """
  line,time,x,y,depth
  Port,0,0,0,8
  Port,5,4,4,8.2
  Port,10,4,0,8.1
  Port,15,0,4,8.3
  E1,100,1,2,8.5
  E1,110,41,2,12.5
  N1,200,21,-8,11
  N1,210,21,12,11
  Port,300,3,-1,9
  Port,305,3,5,9
  Port,400,0,0,9

  """

test "a skipped line crosses nothing and isn't counted, wherever its rows come" with scenarios {
  crossing = "21.000,2.000,E1,105.000,10.500,N1,205.000,11.000,0.500\n"
  with_tool(() => {
    write_file("log.csv", with_port)
    expect run_command("-g 10s --skip Port log.csv") == CommandResult {
      stdout: tables(crossing, "E1,1,-0.500\nN1,1,0.500\n"),
      stderr: "4 positions, 2 segments, 0 gaps, 1 crossing\n",
    }
  })
}

test "if every line is skipped, each table is just its header" with scenarios {
  with_tool(() => {
    expect run_command("-g 10s --skip *", input: with_port) == CommandResult {
      stdout: tables("", ""),
      stderr: "0 positions, 0 segments, 0 gaps, 0 crossings\n",
    }

    result = run_command("-g 10s --skip * --level 1 --corrected out", input: with_port)
    expect result.exit_code == 0 and result.stdout == tables("", "", levels_header)
    expect read_file("out") == with_port
  })
}

test "a crossing where a skipped turn hands over to a line is that line's" with scenarios {
  input = "Turn,0,0,0,9\nTurn,1,5,0,9\nA,2,5,0,1\nA,3,9,0,1\nB,9,5,-1,3\nB,10,5,1,3\n"
  with_tool(() => {
    expect run_command("-g 1s --skip Turn", input: input).stdout
      == tables("5.000,0.000,A,2.000,1.000,B,9.500,3.000,2.000\n", "A,1,-2.000\nB,1,2.000\n")
  })
}

test "skipping a stop doesn't make the segments on either side of it cross" with scenarios {
  input = "A,0,0,0,1\nA,1,5,0,1\nWait,2,5,0,9\nWait,3,5,0,9\nB,4,5,0,3\nB,5,5,5,3\n"
  with_tool(() => {
    expect run_command("-g 1s --skip Wait", input: input).stdout == tables("", "A,0,\nB,0,\n")
  })
}

test "a log that's cut short on a skipped line is refused" with scenarios {
  with_tool(() => {
    expect run_command("-g 10s --skip B", input: survey + "B,120,5,5,1") == refused_as_cut(6)
  })
}

const with_turns = """
  E1,0,0,10,50
  E1,10,70,10,50
  Turn,100,10,0,51
  Turn,110,10,20,51
  Turn12,200,20,0,52
  Turn12,210,20,20,52
  turn3,300,30,0,50.3
  turn3,310,30,20,50.3
  Port,400,40,0,54
  Port,410,40,20,54
  Portside,500,50,0,50.5
  Portside,510,50,20,50.5
  UTurn,600,60,0,49.9
  UTurn,610,60,20,49.9

  """

test "a skipped name matches exactly, or by its start if it ends in a star" with scenarios {
  crossing_rows = """
    30.000,10.000,E1,4.286,50.000,turn3,305.000,50.300,0.300
    50.000,10.000,E1,7.143,50.000,Portside,505.000,50.500,0.500
    60.000,10.000,E1,8.571,50.000,UTurn,605.000,49.900,-0.100

    """
  bias_rows = "E1,3,-0.300\nturn3,1,0.300\nPortside,1,0.500\nUTurn,1,-0.100\n"
  with_tool(() => {
    result = run_command("-g 10s --skip Turn*,Port --skip Turn12", input: with_turns)
    expect result.exit_code == 0 and result.stdout == tables(crossing_rows, bias_rows)
  })
}

test "any other star is an ordinary character" with scenarios {
  input = """
    E1,0,0,10,50
    E1,10,40,10,50
    A*1,100,10,0,51
    A*1,110,10,20,51
    AB1,200,20,0,52
    AB1,210,20,20,52

    """
  crossing = "20.000,10.000,E1,5.000,50.000,AB1,205.000,52.000,2.000\n"
  with_tool(() => {
    result = run_command("-g 10s --skip A*1", input: input)
    expect result.exit_code == 0 and result.stdout == tables(crossing, "E1,1,-2.000\nAB1,1,2.000\n")
    expect run_command("-g 10s --level 2 --hold A*", input: input).exit_code == 2
  })
}

test "a skipped name has to match a line with a position" with scenarios {
  with_tool(() => {
    write_file("old", biases)
    name = each("Tern*", "port", "Por", "Dock", "Dock*", "line", "")
    input = "line,time,x,y,depth\n{with_turns}Dock,700,,,50\n"
    options = each("", " -b old --level 1 --corrected new")
    expect run_command("-g 10s --skip Port,{name}{options}", input: input) == CommandResult {
      exit_code: 2,
      stderr: "crossings: --skip: \"{name}\" matches no line with a position\n",
    }

    expect read_file("old") == biases and read_file("new") is none
  })
}

const with_transit = """
  E1,0,0,10,50
  E1,10,40,10,50
  N1,100,10,0,50.4
  N1,110,10,20,50.4
  Transit,200,30,0,51.5
  Transit,210,30,120,51.5
  E2,300,0,110,52
  E2,310,40,110,52
  N2,400,10,100,51.4
  N2,410,10,120,51.4
  E3,500,20,60,51
  E3,510,40,60,51

  """

test "a skipped line joins no networks, and its rows are copied as they are" with scenarios {
  crossing_rows = """
    10.000,10.000,E1,2.500,50.000,N1,105.000,50.400,0.400
    10.000,110.000,E2,302.500,52.000,N2,405.000,51.400,-0.600

    """
  line_rows = """
    E1,1,-0.400,1,1,0,0.200,0.000
    N1,1,0.400,1,1,0,-0.200,0.000
    E2,1,0.600,2,1,0,-0.300,0.000
    N2,1,-0.600,2,1,0,0.300,0.000
    E3,0,,,0,0,,

    """
  corrected_crossing_rows = """
    10.000,10.000,E1,2.500,50.200,N1,105.000,50.200,0.000
    30.000,10.000,E1,7.500,50.200,Transit,200.833,51.500,1.300
    30.000,110.000,Transit,209.167,51.500,E2,307.500,51.700,0.200
    10.000,110.000,E2,302.500,51.700,N2,405.000,51.700,0.000
    30.000,60.000,Transit,205.000,51.500,E3,505.000,51.000,-0.500

    """
  corrected_bias_rows =
    "E1,2,-0.650\nN1,1,0.000\nTransit,3,0.500\nE2,2,0.100\nN2,1,0.000\nE3,1,-0.500\n"
  with_tool(() => {
    result =
      run_command("-g 10s --skip Transit --level 2 --corrected level.csv", input: with_transit)
    expect result.exit_code == 0
      and result.stdout == tables(crossing_rows, line_rows, levels_header)
    copied = read_file("level.csv") else panic("it was saved")
    expect copied.contains("\nTransit,200,30,0,51.5\nTransit,210,30,120,51.5\n")
    again = run_command("-g 10s level.csv")
    expect again.exit_code == 0
      and again.stdout == tables(corrected_crossing_rows, corrected_bias_rows)
  })
}

test "a skipped line can't be held" with scenarios {
  with_tool(() => {
    write_file("old", biases)
    files = each("", " -b old --corrected new")
    expect run_command("-g 10s --skip T* --level 2 --hold E1,Transit{files}", input: with_transit)
      == CommandResult { exit_code: 2, stderr: "crossings: --hold: line \"Transit\" is skipped\n" }
    expect read_file("old") == biases and read_file("new") is none
  })
}
