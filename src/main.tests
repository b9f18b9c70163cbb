// These tests run the real main on a simulated machine.
import server/scenarios { CommandResult, run_command }

const survey = "line,time,x,y,depth\nA,0,0,0,10\nA,10,10,10,20\nB,100,0,10,14\nB,110,10,0,17\n"

fn with_tool(scene: fn()) {
  scenarios.run(main, autostart: false, files: [("log", survey)], scene)
}

test "the log is a file or standard input" with scenarios {
  with_tool(() => {
    expected = CommandResult { stderr: "4 positions\n" }
    expect run_command("log") == expected
    expect run_command("", input: survey) == expected
    expect run_command("-", input: survey) == expected
  })
}

test "a damaged or missing log is refused" with scenarios {
  with_tool(() => {
    expect run_command("", input: survey + "B,120\n") == CommandResult {
      exit_code: 1,
      stderr: "crossings: row 6: expected five fields: line,time,x,y,depth\n",
    }

    expect run_command("x")
      == CommandResult { exit_code: 2, stderr: "crossings: \"x\": no such file or folder\n" }
  })
}
