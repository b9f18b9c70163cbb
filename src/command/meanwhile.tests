// What a run saves if its files change meanwhile, or another run is saving the same file.
import sim
import server/scenarios { CommandResult, read_file, remove_file, run_command, write_file }
import ../main { agreeing, biases, corrected_survey, survey, with_tool }

// Runs a command once for each of its file operations, and makes a change just before that one.
// Returns what `look` makes of each run's result, in order.
fn at_each_operation<T: Owned>(
  arguments: Str,
  prepare: fn(),
  change: concurrent fn(),
  look: fn(CommandResult) -> T,
) -> List<T> {
  var outcomes = List<T>()
  loop {
    for name in ["out", "new"] { remove_file(name) }
    prepare()
    (result, changed) = sim.pause_at_file_operation(
      outcomes.size + 1,
      1m,
      () => run_command(arguments),
      _ => change(),
    )
    if changed is none { return outcomes }
    outcomes.push(look(result))
  }
}

// A refused run exits with 2 if it has printed no table.
fn is_refused(result: CommandResult) -> Bool {
  result.exit_code == if result.stdout == "" { 2 } else { 3 }
}

test "a log that arrives is kept, unless it comes between the last look and the rename"
    with scenarios {
  options = each("-b out", "--level 1 -b out --corrected new", "--level 1 --corrected out")
  before: Text? = each(none, "", biases)
  with_tool(() => {
    are_kept = at_each_operation(
      "-g 10s {options} log",
      () => if before is some(text) { write_file("out", text) },
      () => write_file("out", agreeing),
      result => {
        is_kept = read_file("out") == agreeing
        if result.exit_code != 0 {
          expect is_kept and is_refused(result) and read_file("new") is none
          expect result.stderr.ends_with("would replace a survey log\n")
        }

        is_kept
      },
    )

    expect are_kept.size > 10 and are_kept.count(is_kept => not is_kept) <= 1
  })
}

test "an edit of the log is corrected too or stops the save, unless it comes in the last instant"
    with scenarios {
  (edited, expected) = each(
    (survey.replace("A,0,", "A,1,"), corrected_survey.replace("A,0,", "A,1,")),
    (
      survey.replace("line,time,x,y,depth\n", ""),
      corrected_survey.replace("line,time,x,y,depth\n", ""),
    ),
    ("", ""),
  )

  with_tool(() => {
    are_missed = at_each_operation(
      "-g 10s --level 1 --corrected out log",
      () => write_file("log", survey),
      () => write_file("log", edited),
      result => {
        if result.exit_code != 0 { expect is_refused(result) and read_file("out") is none }
        result.exit_code == 0 and read_file("out") != expected
      },
    )

    // What's left after the log's last read is the look at FILE, the rename and its sync.
    expect are_missed.size > 10 and not are_missed[..are_missed.size - 6].has(true)
  })
}

test "however two runs' saves interleave, one corrected log is saved and stays" with scenarios {
  (first, second) =
    each(("--corrected", "--corrected"), ("--corrected", "-b"), ("-b", "--corrected"))
  before: Text? = each(none, "", biases)
  with_tool(() => {
    write_file("other", agreeing)
    var operation = 1
    loop {
      if before is some(text) { write_file("out", text) } else { remove_file("out") }
      (one, some(other)) = sim.pause_at_file_operation(
        operation,
        1s,
        () => run_command("-g 10s --level 1 {first} out log"),
        _ => run_command("-g 10s --level 1 {second} out other"),
      ) else break

      var saved = List<Text>()
      if first == "--corrected" and one.exit_code == 0 { saved.push(corrected_survey) }
      if second == "--corrected" and other.exit_code == 0 {
        saved.push(agreeing.replace("4000", "4000.000"))
      }

      expect saved == [read_file("out") else "nothing"]
      expect [one, other].all(result => result.exit_code == 0 or is_refused(result))
      operation += 1
    }

    expect operation > 10
  })
}
