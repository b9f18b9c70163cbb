// These tests run the real main on a simulated machine.
import server/scenarios { CommandResult, run_command }

const survey = "line,time,x,y,depth\nA,0,0,0,10\nA,10,10,10,20\nB,100,0,10,14\nB,110,10,0,17\n"

const crossings_header = "x,y,line_1,time_1,depth_1,line_2,time_2,depth_2,difference\n"
const crossings = crossings_header + "5.000,5.000,A,5.000,15.000,B,105.000,15.500,0.500\n"

fn with_tool(scene: fn()) {
  scenarios.run(main, autostart: false, files: [("log", survey)], scene)
}

test "the log is a file or standard input" with scenarios {
  with_tool(() => {
    expected = CommandResult {
      stdout: crossings,
      stderr: "4 positions, 2 segments, 0 gaps, 1 crossing\n",
    }

    expect run_command("-g 10s log") == expected
    expect run_command("-g 10s", input: survey) == expected
    expect run_command("-g 10s -", input: survey) == expected
  })
}

test "a damaged or missing log is refused" with scenarios {
  with_tool(() => {
    expect run_command("-g 10s", input: survey + "B,120\n") == CommandResult {
      exit_code: 1,
      stderr: "crossings: row 6: expected five fields: line,time,x,y,depth\n",
    }

    expect run_command("-g 10s x")
      == CommandResult { exit_code: 2, stderr: "crossings: \"x\": no such file or folder\n" }
  })
}

test "rows that are out of order are refused" with scenarios {
  with_tool(() => {
    expect run_command("-g 10s", input: survey + "B,105,5,5,1\n") == CommandResult {
      exit_code: 1,
      stderr: "crossings: row 6: time runs backward within a line\n",
    }
  })
}

test "the user has to say what a gap is" with scenarios {
  with_tool(() => {
    expect run_command(each("log", "--max-gap=-1s log", "--max-gap soon log")).exit_code == 2
    expect run_command("--max-gap 9.999s log").stderr
      == "4 positions, 0 segments, 2 gaps, 0 crossings\n"
  })
}

test "a crossing with a missing depth is reported, with no difference" with scenarios {
  with_tool(() => {
    expect run_command("-g 10s", input: "A,0,0,0,\nA,3,3,0,9\nB,9,1,-1,4\nB,12,1,2,7\n").stdout
      == crossings_header + "1.000,0.000,A,1.000,,B,10.000,5.000,\n"
  })
}

test "a ship that stands on a crossing makes one pass, with the reading that it came with"
    with scenarios {
  with_tool(() => {
    input = "A,0,0,0,1\nA,1,2,0,2\nA,2,2,0,3\nA,3,4,0,4\nB,7,2,2,5\nB,8,2,0,6\nB,9,2,-2,7\n"
    expect run_command("-g 1s", input: input).stdout
      == crossings_header + "2.000,0.000,A,1.000,2.000,B,8.000,6.000,4.000\n"
  })
}

test "nothing crosses a gap" with scenarios {
  with_tool(() => {
    gap = each("\nA,1", "A,1,,,\nA,1", "A,10.001")
    input = "A,0,0,0,1\n{gap},4,4,1\nB,20,0,4,1\nB,21,4,0,1\n"
    expect run_command("-g 10s", input: input) == CommandResult {
      stdout: crossings_header,
      stderr: "4 positions, 1 segment, 1 gap, 0 crossings\n",
    }
  })
}
