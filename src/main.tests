// These tests run the real main on a simulated machine.
import server/scenarios { CommandResult, run_command }

const survey = "line,time,x,y,depth\nA,0,0,0,10\nA,10,10,10,20\nB,100,0,10,14\nB,110,10,0,17\n"

fn with_tool(scene: fn()) {
  scenarios.run(main, autostart: false, files: [("log", survey)], scene)
}

test "the log is a file or standard input" with scenarios {
  with_tool(() => {
    expected = CommandResult { stderr: "4 positions, 2 segments, 0 gaps, 1 crossing\n" }
    expect run_command("-g 10s log") == expected
    expect run_command("-g 10s", input: survey) == expected
    expect run_command("-g 10s -", input: survey) == expected
  })
}

test "a damaged or missing log is refused" with scenarios {
  with_tool(() => {
    expect run_command("-g 10s", input: survey + "B,120\n") == CommandResult {
      exit_code: 1,
      stderr: "crossings: row 6: expected five fields: line,time,x,y,depth\n",
    }

    expect run_command("-g 10s x")
      == CommandResult { exit_code: 2, stderr: "crossings: \"x\": no such file or folder\n" }
  })
}

test "rows that are out of order are refused" with scenarios {
  with_tool(() => {
    expect run_command("-g 10s", input: survey + "B,105,5,5,1\n") == CommandResult {
      exit_code: 1,
      stderr: "crossings: row 6: time runs backward within a line\n",
    }
  })
}

test "the user has to say what a gap is" with scenarios {
  with_tool(() => {
    expect run_command(each("log", "--max-gap=-1s log", "--max-gap soon log")).exit_code == 2
    expect run_command("--max-gap 9.999s log").stderr
      == "4 positions, 0 segments, 2 gaps, 0 crossings\n"
  })
}
