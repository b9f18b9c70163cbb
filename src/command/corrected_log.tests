// What --corrected saves, and that it saves all of that or nothing.
import server/scenarios { check_all_or_nothing, read_file, run_command, write_file }
import ../main { biases, corrected_survey, levels_header, survey, tables, with_tool }

test "the lines of a corrected log agree where they cross" with scenarios {
  input = """
    line,time,x,y,depth
    E1,0,0,10,50
    E1,10,40,10,50
    E2,100,0,30,50.4
    E2,110,40,30,50.4
    N1,200,10,0,51
    N1,210,10,40,51
    N2,300,30,0,49.8
    N2,310,30,40,49.8
    E1,400,100,10,60
    E1,410,140,10,
    N1,500,100,0,61
    N1,510,100,20,61
    N1,520,120,20,61
    N1,530,120,0,61

    """
  crossing_rows = """
    10.000,10.000,E1,2.500,50.000,N1,202.500,51.000,1.000
    10.000,30.000,E2,102.500,50.400,N1,207.500,51.000,0.600
    30.000,10.000,E1,7.500,50.000,N2,302.500,49.800,-0.200
    30.000,30.000,E2,107.500,50.400,N2,307.500,49.800,-0.600
    100.000,10.000,E1,400.000,60.000,N1,505.000,61.000,1.000
    120.000,10.000,E1,405.000,,N1,525.000,61.000,

    """
  line_rows = """
    E1,3,-1.000,1,2,0,0.300,0.000
    E2,2,0.000,1,2,0,-0.100,0.000
    N1,3,1.000,1,2,0,-0.700,0.000
    N2,2,-0.400,1,2,0,0.500,0.000

    """
  corrected_crossing_rows = """
    10.000,10.000,E1,2.500,50.300,N1,202.500,50.300,0.000
    10.000,30.000,E2,102.500,50.300,N1,207.500,50.300,0.000
    30.000,10.000,E1,7.500,50.300,N2,302.500,50.300,0.000
    30.000,30.000,E2,107.500,50.300,N2,307.500,50.300,0.000
    100.000,10.000,E1,400.000,60.300,N1,505.000,60.300,0.000
    120.000,10.000,E1,405.000,,N1,525.000,60.300,

    """
  with_tool(() => {
    result = run_command("-g 10s --level 2 --corrected level.csv", input: input)
    expect result.exit_code == 0
      and result.stdout == tables(crossing_rows, line_rows, levels_header)
    again = run_command("-g 10s level.csv")
    expect again.exit_code == 0
    expect again.stdout
      == tables(corrected_crossing_rows, "E1,3,0.000\nE2,2,0.000\nN1,3,0.000\nN2,2,0.000\n")
  })
}

test "stops and lone positions are corrected too, from a file or standard input" with scenarios {
  with_tool(() => {
    input = survey + "B,111,10,0,18\r\n\nA,500,7,7,1\nC,600,9,9,1\n"
    write_file("log", input)
    write_file("out", each("", "notes\n", biases))
    expect run_command(
      "-g 10s --level 1 --corrected out {each("log", "-")}",
      input: input,
    ).exit_code == 0
    expect read_file("out")
      == corrected_survey + "B,111,10,0,17.750\r\n\nA,500,7,7,1.250\nC,600,9,9,1\n"
  })
}

test "a number such as -9999 is compared and corrected like any other depth" with scenarios {
  input = """
    A,0,0,10,50
    A,10,40,10,50
    B,100,10,0,50.5
    B,110,10,20,50.5
    B,120,30,20,-9999
    B,130,50,20,-9999
    Port,200,40,15,8
    Port,210,40,25,8

    """
  crossing_rows = """
    10.000,10.000,A,2.500,50.000,B,105.000,50.500,0.500
    40.000,20.000,B,125.000,-9999.000,Port,205.000,8.000,10007.000

    """
  line_rows = """
    A,1,-0.500,1,1,0,0.000,0.000
    B,2,-5003.250,1,1,1,-0.500,0.000
    Port,1,10007.000,,0,1,,

    """
  corrected_crossing_rows = """
    10.000,10.000,A,2.500,50.000,B,105.000,50.000,0.000
    40.000,20.000,B,125.000,-9999.500,Port,205.000,8.000,10007.500

    """
  with_tool(() => {
    result = run_command("-g 10s --level 1 --hold A --corrected level.csv", input: input)
    expect result.exit_code == 0
      and result.stdout == tables(crossing_rows, line_rows, levels_header)
    again = run_command("-g 10s level.csv")
    expect again.exit_code == 0
    expect again.stdout
      == tables(corrected_crossing_rows, "A,1,0.000\nB,2,-5003.750\nPort,1,10007.500\n")
  })
}

test "a refused log leaves the corrected one's file alone" with scenarios {
  with_tool(() => {
    write_file("old", "notes\n")
    input = survey + each("B,120\n", "B,120,5,5,1")
    result = run_command("-g 10s --level 1 --corrected {each("old", "new")}", input: input)
    expect result.exit_code == 1 and result.stdout == ""
    expect read_file("old") == "notes\n" and read_file("new") is none
  })
}

test "a corrected log that can't be saved whole exits with 3" with scenarios {
  with_tool(() => {
    expect run_command("-g 10s --level 1 --corrected no/out log").exit_code == 3
    write_file("old", "notes\n")
    result =
      run_command("-g 10s --level 1 --corrected old", input: survey + "A,500,7,7,999999999999.75\n")
    expect result.exit_code == 3 and read_file("old") == "notes\n"
    expect result.stderr
      == "crossings: the corrected log wasn't saved: a depth on line \"A\" would have over 12 digits before the point\n"
  })
}

test "whatever fails, the corrected log is whole or absent" with scenarios {
  with_tool(() => check_all_or_nothing("-g 10s --level 1 --corrected out log"))
}
