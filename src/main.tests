// These tests run the real main on a simulated machine. Most are in command/, with a file for each
// subject, and this file has what they share.
import server/scenarios { CommandResult, run_command }

// Two lines that cross once. `crossings` and `biases` are its tables.
pub const survey = "line,time,x,y,depth\nA,0,0,0,10\nA,10,10,10,20\nB,100,0,10,14\nB,110,10,0,17\n"

pub const corrected_survey =
  "line,time,x,y,depth\nA,0,0,0,10.250\nA,10,10,10,20.250\nB,100,0,10,13.750\nB,110,10,0,16.750\n"

// Two lines that read the same where they cross.
pub const agreeing = "A,0,0,0,4000\nA,1,10,0,4000\nB,5,5,-5,4000\nB,6,5,5,4000\n"

pub const three_lines = """
  line,time,x,y,depth
  E1,0,0,10,50
  E1,10,40,10,50
  E2,100,0,30,50.4
  E2,110,40,30,50.4
  N1,200,10,0,51
  N1,210,10,40,51

  """

// These are the rows of examples/survey.csv.
pub const four_lines = """
  line,time,x,y,depth
  East1,0,0,100,50.0
  East1,10,100,100,51.0
  East1,20,200,100,52.0
  East1,30,300,100,53.0
  East2,100,300,200,55.0
  East2,110,200,200,54.0
  East2,170,100,200,53.0
  East2,180,0,200,52.0
  North1,300,100,0,49.4
  North1,310,100,150,52.4
  North1,320,175,300,55.6
  North2,400,250,300,56.7
  North2,410,250,0,50.7

  """

pub const crossings_header = "x,y,line_1,time_1,depth_1,line_2,time_2,depth_2,difference\n"
pub const crossings = crossings_header + "5.000,5.000,A,5.000,15.000,B,105.000,15.500,0.500\n"
pub const biases_header = "line,comparisons,bias\n"
pub const levels_header = "line,comparisons,bias,network,links,rejected,correction,residual\n"
pub const biases = biases_header + "A,1,-0.500\nB,1,0.500\n"

// The whole output, given the rows of each table. With --level, the second has another header.
pub fn tables(crossing_rows: Str, line_rows: Str, header: Str = biases_header) -> Text {
  "{crossings_header}{crossing_rows}\n{header}{line_rows}"
}

pub fn refused_as_cut(row_number: Int) -> CommandResult {
  message = "the last row has no newline, so the log may be cut short"
  CommandResult { exit_code: 1, stderr: "crossings: row {row_number}: {message}\n" }
}

pub fn with_tool(scene: fn()) {
  scenarios.run(main, autostart: false, files: [("log", survey)], scene)
}

test "the log is a file or standard input" with scenarios {
  with_tool(() => {
    expected = CommandResult {
      stdout: "{crossings}\n{biases}",
      stderr: "4 positions, 2 segments, 0 gaps, 1 crossing\n",
    }

    expect run_command("-g 10s log") == expected
    expect run_command("-g 10s", input: survey) == expected
    expect run_command("-g 10s -", input: survey) == expected
  })
}

test "the user has to say what a gap is" with scenarios {
  with_tool(() => {
    expect run_command(each("log", "--max-gap=-1s log", "--max-gap soon log")).exit_code == 2
    expect run_command("--max-gap 9.999s log").stderr
      == "4 positions, 0 segments, 2 gaps, 0 crossings\n"
  })
}
