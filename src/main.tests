// These tests run the real main on a simulated machine. Most are in command/, with a file for each
// subject, and this file has what they share.
import sim
import server/scenarios {
  CommandResult, check_all_or_nothing, read_file, remove_file, run_command, write_file,
}

// Two lines that cross once. `crossings` and `biases` are its tables.
pub const survey = "line,time,x,y,depth\nA,0,0,0,10\nA,10,10,10,20\nB,100,0,10,14\nB,110,10,0,17\n"

pub const corrected_survey =
  "line,time,x,y,depth\nA,0,0,0,10.250\nA,10,10,10,20.250\nB,100,0,10,13.750\nB,110,10,0,16.750\n"

// Two lines that read the same where they cross.
pub const agreeing = "A,0,0,0,4000\nA,1,10,0,4000\nB,5,5,-5,4000\nB,6,5,5,4000\n"

pub const three_lines = """
  line,time,x,y,depth
  E1,0,0,10,50
  E1,10,40,10,50
  E2,100,0,30,50.4
  E2,110,40,30,50.4
  N1,200,10,0,51
  N1,210,10,40,51

  """

// These are the rows of examples/survey.csv.
pub const four_lines = """
  line,time,x,y,depth
  East1,0,0,100,50.0
  East1,10,100,100,51.0
  East1,20,200,100,52.0
  East1,30,300,100,53.0
  East2,100,300,200,55.0
  East2,110,200,200,54.0
  East2,170,100,200,53.0
  East2,180,0,200,52.0
  North1,300,100,0,49.4
  North1,310,100,150,52.4
  North1,320,175,300,55.6
  North2,400,250,300,56.7
  North2,410,250,0,50.7

  """

pub const crossings_header = "x,y,line_1,time_1,depth_1,line_2,time_2,depth_2,difference\n"
pub const crossings = crossings_header + "5.000,5.000,A,5.000,15.000,B,105.000,15.500,0.500\n"
pub const biases_header = "line,comparisons,bias\n"
pub const levels_header = "line,comparisons,bias,network,links,rejected,correction,residual\n"
pub const biases = biases_header + "A,1,-0.500\nB,1,0.500\n"

// The whole output, given the rows of each table. With --level, the second has another header.
pub fn tables(crossing_rows: Str, line_rows: Str, header: Str = biases_header) -> Text {
  "{crossings_header}{crossing_rows}\n{header}{line_rows}"
}

pub fn refused_as_cut(row_number: Int) -> CommandResult {
  message = "the last row has no newline, so the log may be cut short"
  CommandResult { exit_code: 1, stderr: "crossings: row {row_number}: {message}\n" }
}

pub fn with_tool(scene: fn()) {
  scenarios.run(main, autostart: false, files: [("log", survey)], scene)
}

test "the log is a file or standard input" with scenarios {
  with_tool(() => {
    expected = CommandResult {
      stdout: "{crossings}\n{biases}",
      stderr: "4 positions, 2 segments, 0 gaps, 1 crossing\n",
    }

    expect run_command("-g 10s log") == expected
    expect run_command("-g 10s", input: survey) == expected
    expect run_command("-g 10s -", input: survey) == expected
  })
}

test "the user has to say what a gap is" with scenarios {
  with_tool(() => {
    expect run_command(each("log", "--max-gap=-1s log", "--max-gap soon log")).exit_code == 2
    expect run_command("--max-gap 9.999s log").stderr
      == "4 positions, 0 segments, 2 gaps, 0 crossings\n"
  })
}

test "the biases can go to a file, but not over the log" with scenarios {
  with_tool(() => {
    expect run_command("-g 10s --biases out log").stdout == crossings
    expect read_file("out") == biases
    expect run_command("-g 10s --biases ./log log")
      == CommandResult { exit_code: 2, stderr: "crossings: --biases names the log itself\n" }
    expect read_file("log") == survey
    expect run_command("-g 10s --biases no/out log").exit_code == 3
  })
}

test "the biases aren't saved over a log that came by standard input" with scenarios {
  with_tool(() => {
    result = run_command("-g 10s --biases log", input: survey)
    expect read_file("log") == survey
    expect result.exit_code == 2 and result.stdout == ""
  })
}

test "the biases aren't saved over a log whose only position has no newline" with scenarios {
  with_tool(() => {
    cut = each("C,0,1,1,40", "C,0,1,1,40\r")
    write_file("cut.csv", cut)
    expect run_command("--max-gap 5s --biases cut.csv", input: agreeing)
      == CommandResult { exit_code: 2, stderr: "crossings: --biases would replace a survey log\n" }
    expect read_file("cut.csv") == cut
  })
}

type OtherRow = heading | blank | note | no_position

fn OtherRow.text(self) -> Str {
  match self {
    :heading => "line,time,x,y,depth"
    :blank => ""
    :note => "# Cruise 12"
    :no_position => "A,0,,,"
  }
}

type Source = operand | pipe | other_log | nothing

// A file may have lost part of its last line ending, or all of it and then some of the row.
type LostBytes = Int where 0 <= it <= 3

test "no run changes a file that has a position, whichever log it reads" (
  before: List<OtherRow>,
  after: List<OtherRow>,
  has_mark: Bool,
  has_cr: Bool,
  lost_bytes: LostBytes,
  source: Source,
) with scenarios {
  text_rows = before.map(row => row.text()) + ["A,1,2,3,40"] + after.map(row => row.text())
  (mark, ending) = (if has_mark { "\u{feff}" } else { "" }, if has_cr { "\r\n" } else { "\n" })
  whole = mark + text_rows.join(ending) + ending
  kept = whole[..whole.size - lost_bytes]
  with_tool(() => {
    write_file("kept", kept)
    result = match source {
      :operand => run_command("-g 10s -b kept ./kept")
      :pipe => run_command("-g 10s -b kept", input: kept)
      :other_log => run_command("-g 10s -b kept log")
      :nothing => run_command("-g 10s -b kept")
    }

    expect read_file("kept") == kept
    expect result.exit_code != 0 and result.stdout == ""
  })
}

test "the biases replace a file that isn't a log" with scenarios {
  with_tool(() => {
    write_file("out", each("", "notes\n", biases_header + "Old,3,1.000\n", crossings))
    expect run_command("-g 10s -b out log").exit_code == 0
    expect read_file("out") == biases
  })
}

test "whatever fails, the file of biases is whole or absent" with scenarios {
  with_tool(() => check_all_or_nothing("-g 10s --biases out log"))
}

test "neither output replaces a corrected log that an earlier run saved" with scenarios {
  with_tool(() => {
    write_file("log.csv", four_lines)
    first = run_command("-g 15s --level 0.3 --hold North1 --corrected level.csv log.csv")
    saved = read_file("level.csv")
    expect first.exit_code == 0 and saved is not none
    for options in ["--level 1 --corrected", "--biases"] {
      result = run_command("-g 15s {options} level.csv log.csv")
      expect result.exit_code == 2 and result.stdout == "" and read_file("level.csv") == saved
      expect result.stderr.contains("would replace a survey log")
    }
  })
}

test "the lines of a corrected log agree where they cross" with scenarios {
  input = """
    line,time,x,y,depth
    E1,0,0,10,50
    E1,10,40,10,50
    E2,100,0,30,50.4
    E2,110,40,30,50.4
    N1,200,10,0,51
    N1,210,10,40,51
    N2,300,30,0,49.8
    N2,310,30,40,49.8
    E1,400,100,10,60
    E1,410,140,10,
    N1,500,100,0,61
    N1,510,100,20,61
    N1,520,120,20,61
    N1,530,120,0,61

    """
  crossing_rows = """
    10.000,10.000,E1,2.500,50.000,N1,202.500,51.000,1.000
    10.000,30.000,E2,102.500,50.400,N1,207.500,51.000,0.600
    30.000,10.000,E1,7.500,50.000,N2,302.500,49.800,-0.200
    30.000,30.000,E2,107.500,50.400,N2,307.500,49.800,-0.600
    100.000,10.000,E1,400.000,60.000,N1,505.000,61.000,1.000
    120.000,10.000,E1,405.000,,N1,525.000,61.000,

    """
  line_rows = """
    E1,3,-1.000,1,2,0,0.300,0.000
    E2,2,0.000,1,2,0,-0.100,0.000
    N1,3,1.000,1,2,0,-0.700,0.000
    N2,2,-0.400,1,2,0,0.500,0.000

    """
  corrected_crossing_rows = """
    10.000,10.000,E1,2.500,50.300,N1,202.500,50.300,0.000
    10.000,30.000,E2,102.500,50.300,N1,207.500,50.300,0.000
    30.000,10.000,E1,7.500,50.300,N2,302.500,50.300,0.000
    30.000,30.000,E2,107.500,50.300,N2,307.500,50.300,0.000
    100.000,10.000,E1,400.000,60.300,N1,505.000,60.300,0.000
    120.000,10.000,E1,405.000,,N1,525.000,60.300,

    """
  with_tool(() => {
    result = run_command("-g 10s --level 2 --corrected level.csv", input: input)
    expect result.exit_code == 0
      and result.stdout == tables(crossing_rows, line_rows, levels_header)
    again = run_command("-g 10s level.csv")
    expect again.exit_code == 0
    expect again.stdout
      == tables(corrected_crossing_rows, "E1,3,0.000\nE2,2,0.000\nN1,3,0.000\nN2,2,0.000\n")
  })
}

test "stops and lone positions are corrected too, from a file or standard input" with scenarios {
  with_tool(() => {
    input = survey + "B,111,10,0,18\r\n\nA,500,7,7,1\nC,600,9,9,1\n"
    write_file("log", input)
    write_file("out", each("", "notes\n", biases))
    expect run_command(
      "-g 10s --level 1 --corrected out {each("log", "-")}",
      input: input,
    ).exit_code == 0
    expect read_file("out")
      == corrected_survey + "B,111,10,0,17.750\r\n\nA,500,7,7,1.250\nC,600,9,9,1\n"
  })
}

test "the corrected log isn't saved over a log, even an earlier corrected one" with scenarios {
  with_tool(() => {
    write_file("log.csv", three_lines)
    other = each("Old,0,0,0,12.5\n", "notes\nOld,0,0,0,12.5\r", corrected_survey)
    write_file("other.csv", other)
    expect run_command("-g 10s --level 2 --corrected other.csv log.csv") == CommandResult {
      exit_code: 2,
      stderr: "crossings: --corrected would replace a survey log\n",
    }

    expect read_file("other.csv") == other
  })
}

test "a run with a forbidden file or a wrong option prints and changes nothing" with scenarios {
  with_tool(() => {
    write_file("old", biases)
    write_file("empty", "")
    options = each(
      "--level 1 -b new --corrected log",
      "--level 1 -b new --corrected ./log log",
      "--level 1 -b new --corrected empty empty",
      "--level 1 -b new --corrected ./new log",
      "--level 1 -b ./old --corrected old log",
      "--level 1 -b log --corrected new",
      "--level 1 -b old --corrected new --hold C log",
      "--level -1 -b old --corrected new log",
      "-b old --corrected new log",
    )

    result = run_command("-g 10s {options}", input: survey)
    expect result.exit_code == 2 and result.stdout == ""
    expect read_file("log") == survey and read_file("empty") == ""
    expect read_file("old") == biases and read_file("new") is none
  })
}

test "a refused log leaves the corrected one's file alone" with scenarios {
  with_tool(() => {
    write_file("old", "notes\n")
    input = survey + each("B,120\n", "B,120,5,5,1")
    result = run_command("-g 10s --level 1 --corrected {each("old", "new")}", input: input)
    expect result.exit_code == 1 and result.stdout == ""
    expect read_file("old") == "notes\n" and read_file("new") is none
  })
}

test "a corrected log that can't be saved whole exits with 3" with scenarios {
  with_tool(() => {
    expect run_command("-g 10s --level 1 --corrected no/out log").exit_code == 3
    write_file("old", "notes\n")
    result =
      run_command("-g 10s --level 1 --corrected old", input: survey + "A,500,7,7,999999999999.75\n")
    expect result.exit_code == 3 and read_file("old") == "notes\n"
    expect result.stderr
      == "crossings: the corrected log wasn't saved: a depth on line \"A\" would have over 12 digits before the point\n"
  })
}

test "whatever fails, the corrected log is whole or absent" with scenarios {
  with_tool(() => check_all_or_nothing("-g 10s --level 1 --corrected out log"))
}

// Runs a command once for each of its file operations, and makes a change just before that one.
// Returns what `look` makes of each run's result, in order.
fn at_each_operation<T: Owned>(
  arguments: Str,
  prepare: fn(),
  change: concurrent fn(),
  look: fn(CommandResult) -> T,
) -> List<T> {
  var outcomes = List<T>()
  loop {
    for name in ["out", "new"] { remove_file(name) }
    prepare()
    (result, changed) = sim.pause_at_file_operation(
      outcomes.size + 1,
      1m,
      () => run_command(arguments),
      _ => change(),
    )
    if changed is none { return outcomes }
    outcomes.push(look(result))
  }
}

// A refused run exits with 2 if it has printed no table.
fn is_refused(result: CommandResult) -> Bool {
  result.exit_code == if result.stdout == "" { 2 } else { 3 }
}

test "a log that arrives is kept, unless it comes between the last look and the rename"
    with scenarios {
  options = each("-b out", "--level 1 -b out --corrected new", "--level 1 --corrected out")
  before: Text? = each(none, "", biases)
  with_tool(() => {
    are_kept = at_each_operation(
      "-g 10s {options} log",
      () => if before is some(text) { write_file("out", text) },
      () => write_file("out", agreeing),
      result => {
        is_kept = read_file("out") == agreeing
        if result.exit_code != 0 {
          expect is_kept and is_refused(result) and read_file("new") is none
          expect result.stderr.ends_with("would replace a survey log\n")
        }

        is_kept
      },
    )

    expect are_kept.size > 10 and are_kept.count(is_kept => not is_kept) <= 1
  })
}

test "an edit of the log is corrected too or stops the save, unless it comes in the last instant"
    with scenarios {
  (edited, expected) = each(
    (survey.replace("A,0,", "A,1,"), corrected_survey.replace("A,0,", "A,1,")),
    (
      survey.replace("line,time,x,y,depth\n", ""),
      corrected_survey.replace("line,time,x,y,depth\n", ""),
    ),
    ("", ""),
  )

  with_tool(() => {
    are_missed = at_each_operation(
      "-g 10s --level 1 --corrected out log",
      () => write_file("log", survey),
      () => write_file("log", edited),
      result => {
        if result.exit_code != 0 { expect is_refused(result) and read_file("out") is none }
        result.exit_code == 0 and read_file("out") != expected
      },
    )

    // What's left after the log's last read is the look at FILE, the rename and its sync.
    expect are_missed.size > 10 and not are_missed[..are_missed.size - 6].has(true)
  })
}

test "however two runs' saves interleave, one corrected log is saved and stays" with scenarios {
  (first, second) =
    each(("--corrected", "--corrected"), ("--corrected", "-b"), ("-b", "--corrected"))
  before: Text? = each(none, "", biases)
  with_tool(() => {
    write_file("other", agreeing)
    var operation = 1
    loop {
      if before is some(text) { write_file("out", text) } else { remove_file("out") }
      (one, some(other)) = sim.pause_at_file_operation(
        operation,
        1s,
        () => run_command("-g 10s --level 1 {first} out log"),
        _ => run_command("-g 10s --level 1 {second} out other"),
      ) else break

      var saved = List<Text>()
      if first == "--corrected" and one.exit_code == 0 { saved.push(corrected_survey) }
      if second == "--corrected" and other.exit_code == 0 {
        saved.push(agreeing.replace("4000", "4000.000"))
      }

      expect saved == [read_file("out") else "nothing"]
      expect [one, other].all(result => result.exit_code == 0 or is_refused(result))
      operation += 1
    }

    expect operation > 10
  })
}

test "a log isn't saved over even if all of its lines are skipped" with scenarios {
  with_tool(() => {
    output = each("-b", "--level 1 --corrected")
    expect run_command("-g 10s --skip * {output} log", input: survey).exit_code == 2
    expect read_file("log") == survey
  })
}
