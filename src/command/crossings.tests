// Which crossings and biases the command prints.
import server/scenarios { CommandResult, run_command }
import ../compare { Crossing }
import ../geometry { Point }
import ../main { crossings_header, tables, with_tool }
import ../recorder { Recorder }
import ../rows { Reading }
import ../samples { plain_search, random_voyage }
import ../track { Fix, LineId, Pair }

test "a crossing with a missing depth is reported, with no difference" with scenarios {
  with_tool(() => {
    expect run_command("-g 10s", input: "A,0,0,0,\nA,3,3,0,9\nB,9,1,-1,4\nB,12,1,2,7\n").stdout
      == tables("1.000,0.000,A,1.000,,B,10.000,5.000,\n", "A,0,\nB,0,\n")
  })
}

test "a ship that stands on a crossing makes one pass, with the reading that it came with"
    with scenarios {
  with_tool(() => {
    input = "A,0,0,0,1\nA,1,2,0,2\nA,2,2,0,3\nA,3,4,0,4\nB,7,2,2,5\nB,8,2,0,6\nB,9,2,-2,7\n"
    expect run_command("-g 1s", input: input).stdout
      == tables("2.000,0.000,A,1.000,2.000,B,8.000,6.000,4.000\n", "A,1,-4.000\nB,1,4.000\n")
  })
}

test "a tie between large numbers is rounded to the even thousandth" with scenarios {
  with_tool(() => {
    input = "A,0,-21774,-9199,0\nA,1,21774,9199,39526.153\nB,2,21496,-23574,0\nB,3,-21496,23574,61029.021\n"
    expect run_command("-g 1s -b out", input: input).stdout
      == "{crossings_header}0.000,0.000,A,0.500,19763.076,B,2.500,30514.510,10751.434\n"
  })
}

test "nothing crosses a gap" with scenarios {
  with_tool(() => {
    gap = each("\nA,1", "A,1,,,\nA,1", "A,10.001")
    input = "A,0,0,0,1\n{gap},4,4,1\nB,20,0,4,1\nB,21,4,0,1\n"
    expect run_command("-g 10s", input: input) == CommandResult {
      stdout: tables("", "A,0,\nB,0,\n"),
      stderr: "4 positions, 1 segment, 1 gap, 0 crossings\n",
    }
  })
}

test "nothing crosses a gap among rows of one width" with scenarios {
  with_tool(() => {
    line = List.filled_by(40, n => "A,{100 + n + Int(n >= 20)},{100 + 10 * n},0,1\n").join("")
    input = "{line}B,200,295,-5,1\nB,201,295,5,1\n"
    expect run_command("-g 1500ms", input: input).stderr
      == "42 positions, 39 segments, 1 gap, 0 crossings\n"
    expect run_command("-g 2s", input: input).stderr
      == "42 positions, 40 segments, 0 gaps, 1 crossing\n"
  })
}

test "a row with no position is a gap whatever else it holds, and a stop touches itself across it"
    with scenarios {
  with_tool(() => {
    input = "A,0,0,0,10\nA,1,10,0,11\nA,noon,,,deep\nA,3,10,0,11.5\nA,4,10,10,12\n"
    expect run_command("--max-gap 5s", input: input) == CommandResult {
      stdout: tables("10.000,0.000,A,1.000,11.000,A,3.000,11.500,0.500\n", "A,0,\n"),
      stderr: "4 positions, 2 segments, 1 gap, 1 crossing\n",
    }
  })
}

test "a bias is the median against other lines, and a line may be resumed" with scenarios {
  with_tool(() => {
    // Tie reads 0.5, 0.7 and 90 deeper than A, B and C. It comes back to cross only itself.
    input = """
      A,0,1,-1,10
      A,1,1,1,10
      Tie,2,0,0,10.5
      Tie,3,9,0,10.5
      B,4,2,-1,9.8
      B,5,2,1,9.8
      C,6,3,-1,-79.5
      C,7,3,1,-79.5
      Tie,8,4,-1,0
      Tie,9,4,1,0
      Lone,10,5,0,1
      """
    result = run_command("-g 1s", input: input + "\n")
    expect result.stderr == "11 positions, 5 segments, 0 gaps, 4 crossings\n"
    expect result.stdout.ends_with("A,1,-0.500\nTie,3,0.700\nB,1,-0.700\nC,1,-90.000\nLone,0,\n")
  })
}

// Returns a log in the layout of a real one, and its table of crossings by the plain versions.
fn voyage_log(seed: u64) -> (Text, Text) {
  var input = "", ship = Recorder.new(1s), names = List<Text>(), time = 1_700_000_000
  for line, points in random_voyage(seed, 260, 37).filter(points => not points.is_empty()) {
    names.push("C07L{line}")
    time += 60
    for (x, y) in points {
      time += 1
      point = Point { x: i32(52_000_000 + x), y: i32(610_000_000 + y) }
      depth: Int? = if time % 50 == 0 { none } else { 999_900 + time % 23 * 10 }
      field = if depth is some(known) {
        "{known / 1000}.{(known % 1000 / 10).zero_pad(2)}"
      } else {
        ""
      }

      input.add("{names[line]},{time},{point.x},{point.y},{field}\n")
      ship.add(Fix { line: LineId(line), point, reading: Reading { time: time * 1000, depth } })
    }
  }

  sailed = ship.finish()
  var rows = copy crossings_header.bytes
  for (earlier, later) in plain_search(sailed) {
    (Crossing.of(sailed, Pair { earlier, later }) else panic("they cross")).write(names, edit rows)
  }

  (input, rows.utf8_lossy())
}

test "a voyage's crossings are printed as the plain versions would" (seed: u64) with scenarios {
  (input, expected) = voyage_log(seed)
  with_tool(() => {
    expect run_command("-g 1s -b out", input: input).stdout == expected
  })
}
