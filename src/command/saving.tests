// Which files --biases and --corrected may be saved over.
import server/scenarios { CommandResult, check_all_or_nothing, read_file, run_command, write_file }
import ../main {
  agreeing, biases, biases_header, corrected_survey, crossings, four_lines, survey, three_lines,
  with_tool,
}

test "the biases can go to a file, but not over the log" with scenarios {
  with_tool(() => {
    expect run_command("-g 10s --biases out log").stdout == crossings
    expect read_file("out") == biases
    expect run_command("-g 10s --biases ./log log")
      == CommandResult { exit_code: 2, stderr: "crossings: --biases names the log itself\n" }
    expect read_file("log") == survey
    expect run_command("-g 10s --biases no/out log").exit_code == 3
  })
}

test "the biases replace a file that isn't a log" with scenarios {
  with_tool(() => {
    write_file("out", each("", "notes\n", biases_header + "Old,3,1.000\n", crossings))
    expect run_command("-g 10s -b out log").exit_code == 0
    expect read_file("out") == biases
  })
}

test "whatever fails, the file of biases is whole or absent" with scenarios {
  with_tool(() => check_all_or_nothing("-g 10s --biases out log"))
}

test "the biases aren't saved over a log that came by standard input" with scenarios {
  with_tool(() => {
    result = run_command("-g 10s --biases log", input: survey)
    expect read_file("log") == survey
    expect result.exit_code == 2 and result.stdout == ""
  })
}

test "the biases aren't saved over a log whose only position has no newline" with scenarios {
  with_tool(() => {
    cut = each("C,0,1,1,40", "C,0,1,1,40\r")
    write_file("cut.csv", cut)
    expect run_command("--max-gap 5s --biases cut.csv", input: agreeing)
      == CommandResult { exit_code: 2, stderr: "crossings: --biases would replace a survey log\n" }
    expect read_file("cut.csv") == cut
  })
}

type OtherRow = heading | blank | note | no_position

fn OtherRow.text(self) -> Str {
  match self {
    :heading => "line,time,x,y,depth"
    :blank => ""
    :note => "# Cruise 12"
    :no_position => "A,0,,,"
  }
}

type Source = operand | pipe | other_log | nothing

// A file may have lost part of its last line ending, or all of it and then some of the row.
type LostBytes = Int where 0 <= it <= 3

test "no run changes a file that has a position, whichever log it reads" (
  before: List<OtherRow>,
  after: List<OtherRow>,
  has_mark: Bool,
  has_cr: Bool,
  lost_bytes: LostBytes,
  source: Source,
) with scenarios {
  text_rows = before.map(row => row.text()) + ["A,1,2,3,40"] + after.map(row => row.text())
  (mark, ending) = (if has_mark { "\u{feff}" } else { "" }, if has_cr { "\r\n" } else { "\n" })
  whole = mark + text_rows.join(ending) + ending
  kept = whole[..whole.size - lost_bytes]
  with_tool(() => {
    write_file("kept", kept)
    result = match source {
      :operand => run_command("-g 10s -b kept ./kept")
      :pipe => run_command("-g 10s -b kept", input: kept)
      :other_log => run_command("-g 10s -b kept log")
      :nothing => run_command("-g 10s -b kept")
    }

    expect read_file("kept") == kept
    expect result.exit_code != 0 and result.stdout == ""
  })
}

test "the corrected log isn't saved over a log, even an earlier corrected one" with scenarios {
  with_tool(() => {
    write_file("log.csv", three_lines)
    other = each("Old,0,0,0,12.5\n", "notes\nOld,0,0,0,12.5\r", corrected_survey)
    write_file("other.csv", other)
    expect run_command("-g 10s --level 2 --corrected other.csv log.csv") == CommandResult {
      exit_code: 2,
      stderr: "crossings: --corrected would replace a survey log\n",
    }

    expect read_file("other.csv") == other
  })
}

test "neither output replaces a corrected log that an earlier run saved" with scenarios {
  with_tool(() => {
    write_file("log.csv", four_lines)
    first = run_command("-g 15s --level 0.3 --hold North1 --corrected level.csv log.csv")
    saved = read_file("level.csv")
    expect first.exit_code == 0 and saved is not none
    for options in ["--level 1 --corrected", "--biases"] {
      result = run_command("-g 15s {options} level.csv log.csv")
      expect result.exit_code == 2 and result.stdout == "" and read_file("level.csv") == saved
      expect result.stderr.contains("would replace a survey log")
    }
  })
}

test "a log isn't saved over even if all of its lines are skipped" with scenarios {
  with_tool(() => {
    output = each("-b", "--level 1 --corrected")
    expect run_command("-g 10s --skip * {output} log", input: survey).exit_code == 2
    expect read_file("log") == survey
  })
}

test "a file that's one of the run's others is refused, and the message says which" with scenarios {
  input = "A,0,0,10,50\nA,10,40,10,50\nB,100,10,0,50.4\nB,110,10,20,50.4\n"
  (options, message) = each(
    ("--biases ./log.csv log.csv", "--biases names the log itself"),
    ("--level 1 --corrected ./log.csv log.csv", "--corrected names the log itself"),
    (
      "--level 1 --biases new.csv --corrected ./new.csv",
      "--corrected and --biases name the same file",
    ),
  )

  with_tool(() => {
    write_file("log.csv", input)
    expect run_command("-g 10s {options}", input: input)
      == CommandResult { exit_code: 2, stderr: "crossings: {message}\n" }
    expect read_file("log.csv") == input and read_file("new.csv") is none
  })
}

test "a run with a forbidden file or a wrong option prints and changes nothing" with scenarios {
  with_tool(() => {
    write_file("old", biases)
    write_file("empty", "")
    options = each(
      "--level 1 -b new --corrected log",
      "--level 1 -b new --corrected ./log log",
      "--level 1 -b new --corrected empty empty",
      "--level 1 -b new --corrected ./new log",
      "--level 1 -b ./old --corrected old log",
      "--level 1 -b log --corrected new",
      "--level 1 -b old --corrected new --hold C log",
      "--level -1 -b old --corrected new log",
      "-b old --corrected new log",
    )

    result = run_command("-g 10s {options}", input: survey)
    expect result.exit_code == 2 and result.stdout == ""
    expect read_file("log") == survey and read_file("empty") == ""
    expect read_file("old") == biases and read_file("new") is none
  })
}
