// What --level and --hold work out, warn of and refuse.
import server/scenarios { CommandResult, read_file, run_command, write_file }
import ../main {
  biases_header, crossings_header, four_lines, levels_header, tables, three_lines, with_tool,
}

test "two lines have one link, however often they cross" with scenarios {
  input = """
    line,time,x,y,depth
    A,0,0,10,20
    A,10,100,10,20
    Zig,100,10,0,20.3
    Zig,110,10,20,20.3
    Zig,120,20,20,20.6
    Zig,130,20,0,20.6
    Zig,140,30,0,90
    Zig,150,30,20,90
    C,200,5,5,20
    C,210,5,15,20
    C,220,15,15,20

    """
  crossing_rows = """
    10.000,10.000,A,1.000,20.000,Zig,105.000,20.300,0.300
    20.000,10.000,A,2.000,20.000,Zig,125.000,20.600,0.600
    30.000,10.000,A,3.000,20.000,Zig,145.000,90.000,70.000
    5.000,10.000,A,0.500,20.000,C,205.000,20.000,0.000
    10.000,15.000,Zig,107.500,20.300,C,215.000,20.000,-0.300

    """
  line_rows = """
    A,4,-0.450,1,2,0,0.200,0.100
    Zig,4,0.450,1,2,0,-0.300,0.100
    C,2,-0.150,1,2,0,0.100,0.100

    """
  with_tool(() => {
    result = run_command("-g 10s --level 5", input: input)
    expect result.exit_code == 0
      and result.stdout == tables(crossing_rows, line_rows, levels_header)
  })
}

test "a wild link is rejected, and each network is leveled by itself" with scenarios {
  input = """
    line,time,x,y,depth
    Far,0,200,10,70
    Far,10,240,10,70
    E1,100,0,10,50
    E1,110,40,10,50
    E2,200,0,30,50.2
    E2,210,40,30,50.2
    N1,300,10,0,51
    N1,310,10,40,51
    N2,400,30,0,45.6
    N2,410,30,40,63.2
    Cut,500,210,0,70.6
    Cut,510,210,40,70.6
    Bad,600,220,0,71.001
    Bad,610,220,40,71.001
    Blank,700,230,0,NaN
    Blank,710,230,40,NaN

    """
  crossing_rows = """
    10.000,10.000,E1,102.500,50.000,N1,302.500,51.000,1.000
    10.000,30.000,E2,202.500,50.200,N1,307.500,51.000,0.800
    30.000,10.000,E1,107.500,50.000,N2,402.500,50.000,0.000
    30.000,30.000,E2,207.500,50.200,N2,407.500,58.800,8.600
    210.000,10.000,Far,2.500,70.000,Cut,502.500,70.600,0.600
    220.000,10.000,Far,5.000,70.000,Bad,602.500,71.001,1.001
    230.000,10.000,Far,7.500,70.000,Blank,702.500,,

    """
  line_rows = """
    Far,2,-0.800,1,1,1,0.600,0.000
    E1,2,-0.500,2,2,0,0.300,0.000
    E2,2,-4.700,2,1,1,0.100,0.000
    N1,2,0.900,2,2,0,-0.700,0.000
    N2,2,4.300,2,1,1,0.300,0.000
    Cut,1,0.600,1,1,0,0.000,0.000
    Bad,1,1.001,,0,1,,
    Blank,0,,,0,0,,

    """
  with_tool(() => {
    result = run_command("-g 10s --level 1 --hold Cut,Bad", input: input)
    expect result.exit_code == 0
      and result.stdout == tables(crossing_rows, line_rows, levels_header)
  })
}

test "the columns of --level go to the file of biases, and the limit is rounded as a depth is"
    with scenarios {
  with_tool(() => {
    expect run_command("-g 10s -b out --level 0.4995 log") == run_command("-g 10s -b plain log")
    expect read_file("out")
      == "{levels_header}A,1,-0.500,1,1,0,0.250,0.000\nB,1,0.500,1,1,0,-0.250,0.000\n"
    expect run_command("-g 10s -b out --level {each("0.4994", "0")} log").exit_code == 0
    expect read_file("out") == "{levels_header}A,1,-0.500,,0,1,,\nB,1,0.500,,0,1,,\n"
    expect run_command("-g 10s --level 1").stdout == tables("", "", levels_header)
  })
}

test "a bad limit is refused, and so is --hold without one" with scenarios {
  with_tool(() => {
    options = each(
      "--level -0.001",
      "--level NaN",
      "--level=",
      "--level 1e3",
      "--level .5",
      "--level 1000000000000",
      "--hold A",
    )
    result = run_command("-g 10s -b out {options} log")
    expect result.exit_code == 2 and result.stdout == "" and read_file("out") is none
  })
}

// Each line starts where the one before it ended, and reads nearly 10^12 shallower there.
fn staircase(line_count: Int) -> Text {
  List.filled_by(line_count, n => "L{n},0,{n},0,0\nL{n},1,{n + 1},0,999999999999\n\n").join("")
}

test "a survey that can't be leveled exits with 3, and saves nothing" with scenarios {
  with_tool(() => {
    result = run_command(
      "-g 1s -b out --level 999999999999 --hold L0 --corrected new",
      input: staircase(1002),
    )
    expect result.exit_code == 3 and read_file("out") is none and read_file("new") is none
    expect result.stderr
      == "crossings: the survey wasn't leveled: a correction would have over 15 digits before the point\n"
  })
}

test "a held line gets 0, and the others share the misfit" with scenarios {
  input = """
    line,time,x,y,depth
    E1,0,0,10,50
    E1,10,40,10,50
    E2,100,0,30,50
    E2,110,40,30,50
    N1,200,10,0,50
    N1,210,10,40,50
    N2,300,30,0,49.8
    N2,310,30,40,50.6

    """
  crossing_rows = """
    10.000,10.000,E1,2.500,50.000,N1,202.500,50.000,0.000
    10.000,30.000,E2,102.500,50.000,N1,207.500,50.000,0.000
    30.000,10.000,E1,7.500,50.000,N2,302.500,50.000,0.000
    30.000,30.000,E2,107.500,50.000,N2,307.500,50.400,0.400

    """
  line_rows = """
    E1,2,0.000,1,2,0,0.000,0.100
    E2,2,-0.200,1,2,0,0.200,0.100
    N1,2,0.000,1,2,0,0.100,0.100
    N2,2,0.200,1,2,0,-0.100,0.100

    """
  with_tool(() => {
    result = run_command("-g 10s --level 1 --hold E1", input: input)
    expect result.exit_code == 0
      and result.stdout == tables(crossing_rows, line_rows, levels_header)
  })
}

test "several lines may be held, even if they disagree" with scenarios {
  crossing_rows = """
    10.000,10.000,E1,2.500,50.000,N1,202.500,51.000,1.000
    10.000,30.000,E2,102.500,50.400,N1,207.500,51.000,0.600

    """
  line_rows = """
    E1,1,-1.000,1,1,0,0.000,0.200
    E2,1,-0.600,1,1,0,0.000,0.200
    N1,2,0.800,1,2,0,-0.800,0.200

    """
  with_tool(() => {
    hold = each("E2,E1", "E1 --hold E2", "E1,E2,E1")
    result = run_command("-g 10s --level 2 --hold {hold}", input: three_lines)
    expect result.exit_code == 0
      and result.stdout == tables(crossing_rows, line_rows, levels_header)
  })
}

test "a held name has to have a position" with scenarios {
  with_tool(() => {
    name = each("E3", "e2", "line", "")
    input = three_lines + "E3,300,,,50\n"
    expect run_command("-g 10s -b out --level 2 --hold E1,{name}", input: input) == CommandResult {
      exit_code: 2,
      stderr: "crossings: --hold: no line \"{name}\" has a position\n",
    }

    expect read_file("out") is none
  })
}

fn idle_hold_warning(line: Str) -> Text {
  "crossings: warning: --hold: line \"{line}\" has no kept link, so nothing is leveled to it\n"
}

test "holding a line whose only link is rejected gets a warning, and the same results"
    with scenarios {
  crossing_rows = """
    100.000,100.000,East1,10.000,51.000,North1,306.667,51.400,0.400
    250.000,100.000,East1,25.000,52.500,North2,406.667,52.700,0.200
    250.000,200.000,East2,105.000,54.500,North2,403.333,54.700,0.200

    """
  line_rows = """
    East1,2,-0.300,1,1,1,0.067,0.000
    East2,1,-0.200,1,1,0,0.067,0.000
    North1,1,0.400,,0,1,,
    North2,2,0.200,1,2,0,-0.133,0.000

    """
  corrected_crossing_rows = """
    100.000,100.000,East1,10.000,51.067,North1,306.667,51.400,0.333
    250.000,100.000,East1,25.000,52.567,North2,406.667,52.567,0.000
    250.000,200.000,East2,105.000,54.567,North2,403.333,54.567,0.000

    """
  corrected_bias_rows = "East1,2,-0.166\nEast2,1,0.000\nNorth1,1,0.333\nNorth2,2,0.000\n"
  with_tool(() => {
    write_file("log.csv", four_lines)
    expect run_command("-g 15s --level 0.3 --hold North1 --corrected level.csv log.csv")
      == CommandResult {
        stdout: tables(crossing_rows, line_rows, levels_header),
        stderr: idle_hold_warning("North1") + "13 positions, 8 segments, 1 gap, 3 crossings\n",
      }

    again = run_command("-g 15s level.csv")
    expect again.exit_code == 0
    expect again.stdout == tables(corrected_crossing_rows, corrected_bias_rows)
  })
}

test "holding a line that crosses nothing gets one warning, however often it's named"
    with scenarios {
  input = """
    Lone,0,500,500,70
    Lone,10,540,500,70
    E1,100,0,10,50
    E1,110,40,10,50
    N1,200,10,0,50.4
    N1,210,10,20,50.4

    """
  crossing = "10.000,10.000,E1,102.500,50.000,N1,205.000,50.400,0.400\n"
  line_rows = "Lone,0,,,0,0,,\nE1,1,-0.400,1,1,0,0.000,0.000\nN1,1,0.400,1,1,0,-0.400,0.000\n"
  with_tool(() => {
    expect run_command("-g 10s --level 1 --hold E1,Lone --hold Lone", input: input)
      == CommandResult {
        stdout: tables(crossing, line_rows, levels_header),
        stderr: idle_hold_warning("Lone") + "6 positions, 3 segments, 0 gaps, 1 crossing\n",
      }
  })
}

test "holding a line with no depths gets a warning, and one at the limit doesn't" with scenarios {
  input = """
    E1,0,0,10,50
    E1,10,40,10,50
    N1,100,10,0,50.4
    N1,110,10,20,50.4
    Blank,200,30,0,NaN
    Blank,210,30,20,NaN

    """
  crossing_rows = """
    10.000,10.000,E1,2.500,50.000,N1,105.000,50.400,0.400
    30.000,10.000,E1,7.500,50.000,Blank,205.000,,

    """
  with_tool(() => {
    write_file("lines.csv", biases_header + "Old,3,1.000\n")
    expect run_command("-g 10s --level 0.4 --hold Blank,N1 --biases lines.csv", input: input)
      == CommandResult {
        stdout: crossings_header + crossing_rows,
        stderr: idle_hold_warning("Blank") + "6 positions, 3 segments, 0 gaps, 2 crossings\n",
      }
  })
}

test "a held line with no kept link is mentioned, even if the run then fails" with scenarios {
  (options, rows) =
    each(("", staircase(1002)), ("-b no/out", staircase(2)), ("--corrected no/out", staircase(2)))

  with_tool(() => {
    input = "{rows}Lone,0,-5,-5,1\n"
    result = run_command("-g 1s --level 999999999999 --hold Lone,L0 {options}".trim(), input: input)
    expect result.exit_code == 3 and result.stderr.starts_with(idle_hold_warning("Lone"))
    expect result.stderr.lines().size == 2
  })
}
