// These tests run the real main on a simulated machine, with the real Python module.
import server/scenarios { CommandResult, run_command }

fn with_tool(scene: fn()) { scenarios.run(main, autostart: false, scene) }

const ready = "profile: ready, with 2 of the folder's tiles\n"

test "a transect crosses a void on a seam" with scenarios {
  expected = """
         distance            x            y       height
            0.000        0.000       20.000      118.000
           15.000       15.000       20.000      112.000
           30.000       30.000       20.000      106.553 filled
           45.000       45.000       20.000      104.000 filled
           60.000       60.000       20.000      108.000
           75.000       75.000       20.000      112.500
           80.000       80.000       20.000      114.000
    climb 10.000 descent 14.000
    """
  with_tool(() => {
    expect run_command("testdata/valley", input: "0 20 80 20 15\n")
      == CommandResult { stdout: "{expected}\n", stderr: ready }
  })
}

test "a bad request is refused, and the next is still answered" with scenarios {
  expected = """
    error: expected five numbers: X1 Y1 X2 Y2 SPACING
    error: there's no elevation data at 90.000 0.000
    error: that would take 2000001 samples, and the most is 1000000
         distance            x            y       height
            0.000       40.000       40.000      104.500
    climb 0.000 descent 0.000
    """
  with_tool(() => {
    input = "1 2\n\n0 0 100 0 10\n0 0 2000 0 0.001\n40 40 40 40 1"
    expect run_command("testdata/valley", input: input)
      == CommandResult { exit_code: 1, stdout: "{expected}\n", stderr: ready }
  })
}

test "with --json, each answer is one line" with scenarios {
  first = `{"distance":0.000,"x":40.000,"y":10.000,"height":101.000,"filled":false}`
  last = `{"distance":10.000,"x":40.000,"y":20.000,"height":103.000,"filled":true}`
  lines = [
    `{"samples":[` + "{first},{last}" + `],"climb":2.000,"descent":0.000}`,
    `{"error":"there's no elevation data at -6.000 0.000"}`,
  ]
  with_tool(() => {
    expect run_command("--json testdata/valley", input: "40 10 40 20 25\n-6 0 0 0 1\n")
      == CommandResult { exit_code: 1, stdout: "{lines.join("\n")}\n", stderr: ready }
  })
}

test "garbled and stray tiles are left out" with scenarios {
  warnings = """
    profile: left out e-garbled.asc: 'oops' isn't a number
    profile: left out a-shifted.asc: its cells don't line up with the other tiles'
    profile: left out d-coarse.asc: its cells don't line up with the other tiles'
    """
  with_tool(() => {
    result = run_command("testdata/mixed", input: "-10 0 0 0 10\n")
    expect result.stderr == "{warnings}\n{ready}"
    expect result.stdout.ends_with("climb 0.000 descent 1.000\n")
  })
}

test "a folder with no tiles is refused" with scenarios {
  with_tool(() => {
    expect run_command("testdata/none")
      == CommandResult { exit_code: 2, stderr: "profile: the folder has no usable .asc tiles\n" }
  })
}

test "--help says what a request is" with scenarios {
  with_tool(() => {
    expect run_command("--help").stdout.contains("X1 Y1 X2 Y2 SPACING")
    expect run_command("--help").stdout.contains("trail SPACING LIMIT X1 Y1 X2 Y2 ...")
  })
}

fn check_answers(arguments: Str, input: Str, expected: Str, exit_code: u8 = 0) {
  with_tool(() => {
    result = run_command(arguments, input: input)
    expect result.stdout == "{expected}\n"
    expect result.exit_code == exit_code
  })
}

test "a trail has grades, waypoints and steep stretches" with scenarios {
  input = """
    trail 10 10 0 0 15 0 15 20 40 20
    """
  expected = """
         distance            x            y       height        grade
            0.000        0.000        0.000      100.000            - waypoint 1
           10.000       10.000        0.000      102.000         20.0
           15.000       15.000        0.000      103.000            - waypoint 2
           20.000       15.000        5.000      103.500         15.0
           30.000       15.000       15.000      104.500         10.0
           35.000       15.000       20.000      105.000            - waypoint 3
           40.000       20.000       20.000      106.000         15.0
           50.000       30.000       20.000      104.000        -20.0
           60.000       40.000       20.000      101.000        -30.0 waypoint 4
    lowest 100.000 at 0.000
    highest 106.000 at 40.000
    steepest -30.0 from 50.000 to 60.000
    steep 17.5 from 0.000 to 20.000
    steep 15.0 from 30.000 to 40.000
    steep -25.0 from 40.000 to 60.000
    climb 6.000 descent 5.000
    """
  check_answers("testdata/ridge", input, expected)
}

test "a short last step joins the one before" with scenarios {
  input = """
    trail 10 10 0 0 24.999 0
    trail 10 10 0 0 25 0
    trail 10 25 0 0 4 0
    0 0 24.999 0 10
    """
  expected = """
         distance            x            y       height        grade
            0.000        0.000        0.000      100.000            - waypoint 1
           10.000       10.000        0.000      102.000         20.0
           20.000       20.000        0.000      104.000            -
           24.999       24.999        0.000      103.000          6.7 waypoint 2
    lowest 100.000 at 0.000
    highest 104.000 at 20.000
    steepest 20.0 from 0.000 to 10.000
    steep 20.0 from 0.000 to 10.000
    climb 4.000 descent 1.000
         distance            x            y       height        grade
            0.000        0.000        0.000      100.000            - waypoint 1
           10.000       10.000        0.000      102.000         20.0
           20.000       20.000        0.000      104.000         20.0
           25.000       25.000        0.000      103.000        -20.0 waypoint 2
    lowest 100.000 at 0.000
    highest 104.000 at 20.000
    steepest 20.0 from 0.000 to 10.000
    steep 20.0 from 0.000 to 20.000
    steep -20.0 from 20.000 to 25.000
    climb 4.000 descent 1.000
         distance            x            y       height        grade
            0.000        0.000        0.000      100.000            - waypoint 1
            4.000        4.000        0.000      100.800         20.0 waypoint 2
    lowest 100.000 at 0.000
    highest 100.800 at 4.000
    steepest 20.0 from 0.000 to 4.000
    climb 0.800 descent 0.000
         distance            x            y       height
            0.000        0.000        0.000      100.000
           10.000       10.000        0.000      102.000
           20.000       20.000        0.000      104.000
           24.999       24.999        0.000      103.000
    climb 4.000 descent 1.000
    """
  check_answers("testdata/ridge", input, expected)
}

test "repeated waypoints share a sample" with scenarios {
  input = """
    trail 10 15 0 0 0 0 20 0 20 0 20 0 0 0
    trail 10 0 5 5 5 5 5 5
    """
  expected = """
         distance            x            y       height        grade
            0.000        0.000        0.000      100.000            - waypoint 1
           10.000       10.000        0.000      102.000         20.0
           20.000       20.000        0.000      104.000         20.0 waypoint 3
           30.000       10.000        0.000      102.000        -20.0
           40.000        0.000        0.000      100.000        -20.0 waypoint 6
    lowest 100.000 at 0.000
    highest 104.000 at 20.000
    steepest 20.0 from 0.000 to 10.000
    steep 20.0 from 0.000 to 20.000
    steep -20.0 from 20.000 to 40.000
    climb 4.000 descent 4.000
         distance            x            y       height        grade
            0.000        5.000        5.000      101.500            - waypoint 1
    lowest 101.500 at 0.000
    highest 101.500 at 0.000
    climb 0.000 descent 0.000
    """
  check_answers("testdata/ridge", input, expected)
}

test "the spacing runs on along slanting legs" with scenarios {
  input = """
    trail 7.5 12.5 0 0 10 10 30 15 27 19
    """
  expected = """
         distance            x            y       height        grade
            0.000        0.000        0.000      100.000            - waypoint 1
            7.500        5.303        5.303      101.591         21.2
           14.142       10.000       10.000      103.000            - waypoint 2
           15.000       10.832       10.208      103.187         21.3
           22.500       18.108       12.027      104.824         21.8
           30.000       25.384       13.846      104.308         -6.9
           34.758       30.000       15.000      103.500            - waypoint 3
           37.500       28.355       17.194      104.048            -
           39.758       27.000       19.000      104.500          2.0 waypoint 4
    lowest 100.000 at 0.000
    highest 104.824 at 22.500
    steepest 21.8 from 15.000 to 22.500
    steep 21.4 from 0.000 to 22.500
    climb 5.824 descent 1.324
    """
  check_answers("testdata/ridge", input, expected)
}

test "grades are rounded, and compared as rounded" with scenarios {
  input = """
    trail 10 10 0 0 70 0
    trail 10 0 70 0 0 0
    """
  expected = """
         distance            x            y       height        grade
            0.000        0.000        0.000      100.000            - waypoint 1
           10.000       10.000        0.000      101.004         10.0
           20.000       20.000        0.000      102.009         10.1
           30.000       30.000        0.000      103.509         15.0
           40.000       40.000        0.000      102.504        -10.1
           50.000       50.000        0.000      102.500          0.0
           60.000       60.000        0.000      101.496        -10.0
           70.000       70.000        0.000       99.992        -15.0 waypoint 2
    lowest 99.992 at 70.000
    highest 103.509 at 30.000
    steepest 15.0 from 20.000 to 30.000
    steep 12.5 from 10.000 to 30.000
    steep -10.1 from 30.000 to 40.000
    steep -15.0 from 60.000 to 70.000
    climb 3.509 descent 3.517
         distance            x            y       height        grade
            0.000       70.000        0.000       99.992            - waypoint 1
           10.000       60.000        0.000      101.496         15.0
           20.000       50.000        0.000      102.500         10.0
           30.000       40.000        0.000      102.504          0.0
           40.000       30.000        0.000      103.509         10.1
           50.000       20.000        0.000      102.009        -15.0
           60.000       10.000        0.000      101.004        -10.1
           70.000        0.000        0.000      100.000        -10.0 waypoint 2
    lowest 99.992 at 0.000
    highest 103.509 at 40.000
    steepest 15.0 from 0.000 to 10.000
    steep 12.5 from 0.000 to 20.000
    steep 10.1 from 30.000 to 40.000
    steep -11.7 from 40.000 to 70.000
    climb 3.517 descent 3.509
    """
  check_answers("testdata/ramps", input, expected)
}

test "a trail's lines say where to check on foot" with scenarios {
  input = """
    trail 20 10 0 10 40 10
    trail 40 5 0 0 20 10 40 0
    trail 10 10 0 10 40 10
    """
  expected = """
         distance            x            y       height        grade
            0.000        0.000       10.000      104.000            - waypoint 1
           20.000       20.000       10.000      100.000        -20.0 filled
           40.000       40.000       10.000       97.000        -15.0 waypoint 2
    lowest 97.000 at 40.000
    highest 104.000 at 0.000
    steepest -20.0 from 0.000 to 20.000 filled
    steep -17.5 from 0.000 to 40.000 filled
    climb 0.000 descent 7.000
         distance            x            y       height        grade
            0.000        0.000        0.000      104.000            - waypoint 1
           22.361       20.000       10.000      100.000            - filled waypoint 2
           40.000       35.777        2.112       98.267            -
           44.722       40.000        0.000       97.000        -15.7 waypoint 3
    lowest 97.000 at 44.722
    highest 104.000 at 0.000
    steepest -15.7 from 0.000 to 44.722 filled
    steep -15.7 from 0.000 to 44.722 filled
    climb 0.000 descent 7.000
         distance            x            y       height        grade
            0.000        0.000       10.000      104.000            - waypoint 1
           10.000       10.000       10.000      100.000        -40.0
           20.000       20.000       10.000      100.000          0.0 filled
           30.000       30.000       10.000      100.000          0.0
           40.000       40.000       10.000       97.000        -30.0 waypoint 2
    lowest 97.000 at 40.000
    highest 104.000 at 0.000
    steepest -40.0 from 0.000 to 10.000
    steep -40.0 from 0.000 to 10.000
    steep -30.0 from 30.000 to 40.000
    climb 0.000 descent 7.000
    """
  check_answers("testdata/seam", input, expected)
}

test "a trail is refused for its first fault" with scenarios {
  input = """
    trail
    trail 10 10 0 0
    trail 0 10 0 0 10 0 20
    trail 0.0005 -1 x 0 10 0
    trail 10 -1 x 0 10 0
    trail 10 8.25 0 0 10 0
    trail 10 1000.1 0 0 10 0
    trail 10 10 0 0 10 0 20 north
    trail 0.002 10 0 0 0.001 0 1999.998 0
    trail 100 10 0 0 46 0 40 0
    0 0 10 0 20 0 10
    trail 10 1000 0 0 10 0
    """
  expected = """
    error: expected: trail SPACING LIMIT X1 Y1 X2 Y2 ...
    error: expected: trail SPACING LIMIT X1 Y1 X2 Y2 ...
    error: expected: trail SPACING LIMIT X1 Y1 X2 Y2 ...
    error: the spacing must be a positive number with at most three decimals
    error: the limit must be a number from 0 to 1000 with at most one decimal
    error: the limit must be a number from 0 to 1000 with at most one decimal
    error: the limit must be a number from 0 to 1000 with at most one decimal
    error: a coordinate must be a number from -1000000000 to 1000000000
    error: that would take 1000001 samples, and the most is 1000000
    error: there's no elevation data at 46.000 0.000
    error: expected five numbers: X1 Y1 X2 Y2 SPACING
         distance            x            y       height        grade
            0.000        0.000        0.000      100.000            - waypoint 1
           10.000       10.000        0.000      102.000         20.0 waypoint 2
    lowest 100.000 at 0.000
    highest 102.000 at 10.000
    steepest 20.0 from 0.000 to 10.000
    climb 2.000 descent 0.000
    """
  check_answers("testdata/ridge", input, expected, exit_code: 1)
}

test "with --json, a trail has the same facts" with scenarios {
  input = """
    trail 10 10 0 10 15 10 15 20
    trail 10 10 20 10 20 10
    trail 10 10 0 0 0 40
    0 0 10 0 10
    """
  expected = [
    `{"samples":[`,
    `{"distance":0.000,"x":0.000,"y":10.000,"height":104.000,"filled":false,`,
    `"grade":null,"waypoint":1},`,
    `{"distance":10.000,"x":10.000,"y":10.000,"height":100.000,"filled":false,`,
    `"grade":-40.0,"waypoint":null},`,
    `{"distance":15.000,"x":15.000,"y":10.000,"height":100.000,"filled":true,`,
    `"grade":null,"waypoint":2},`,
    `{"distance":20.000,"x":15.000,"y":15.000,"height":100.000,"filled":true,`,
    `"grade":0.0,"waypoint":null},`,
    `{"distance":25.000,"x":15.000,"y":20.000,"height":100.000,"filled":false,`,
    `"grade":0.0,"waypoint":3}],`,
    `"lowest":{"height":100.000,"at":10.000,"filled":false},`,
    `"highest":{"height":104.000,"at":0.000,"filled":false},`,
    `"steepest":{"grade":-40.0,"from":0.000,"to":10.000,"filled":false},`,
    `"steep":[{"grade":-40.0,"from":0.000,"to":10.000,"filled":false}],`,
    `"climb":0.000,"descent":4.000}`,
    "\n",
    `{"samples":[`,
    `{"distance":0.000,"x":20.000,"y":10.000,"height":100.000,"filled":true,`,
    `"grade":null,"waypoint":1}],`,
    `"lowest":{"height":100.000,"at":0.000,"filled":true},`,
    `"highest":{"height":100.000,"at":0.000,"filled":true},`,
    `"steepest":null,`,
    `"steep":[],`,
    `"climb":0.000,"descent":0.000}`,
    "\n",
    `{"error":"there's no elevation data at 0.000 30.000"}`,
    "\n",
    `{"samples":[`,
    `{"distance":0.000,"x":0.000,"y":0.000,"height":104.000,"filled":false},`,
    `{"distance":10.000,"x":10.000,"y":0.000,"height":100.000,"filled":false}],`,
    `"climb":0.000,"descent":4.000}`,
  ].join("")
  check_answers("--json testdata/seam", input, expected, exit_code: 1)
}

test "--noise leaves out small dips and bumps, in either direction" with scenarios {
  input = """
    0 0 60 0 10
    60 0 0 0 10
    """
  expected = """
         distance            x            y       height
            0.000        0.000        0.000      100.000
           10.000       10.000        0.000      100.600
           20.000       20.000        0.000      100.300
           30.000       30.000        0.000      103.000
           40.000       40.000        0.000      102.200
           50.000       50.000        0.000      102.500
           60.000       60.000        0.000      101.000
    climb 3.000 descent 2.000
         distance            x            y       height
            0.000       60.000        0.000      101.000
           10.000       50.000        0.000      102.500
           20.000       40.000        0.000      102.200
           30.000       30.000        0.000      103.000
           40.000       20.000        0.000      100.300
           50.000       10.000        0.000      100.600
           60.000        0.000        0.000      100.000
    climb 2.000 descent 3.000
    """
  check_answers("--noise 1 testdata/wiggles", input, expected)
}

test "a dip of exactly the noise counts, at any spacing" with scenarios {
  input = """
    0 0 30 0 10
    0 10 30 10 10
    0 0 30 0 2.5
    """
  expected = """
         distance            x            y       height
            0.000        0.000        0.000      100.000
           10.000       10.000        0.000      102.000
           20.000       20.000        0.000      101.500
           30.000       30.000        0.000      104.000
    climb 4.500 descent 0.500
         distance            x            y       height
            0.000        0.000       10.000      100.000
           10.000       10.000       10.000      102.000
           20.000       20.000       10.000      101.501
           30.000       30.000       10.000      104.000
    climb 4.000 descent 0.000
         distance            x            y       height
            0.000        0.000        0.000      100.000
            2.500        2.500        0.000      100.500
            5.000        5.000        0.000      101.000
            7.500        7.500        0.000      101.500
           10.000       10.000        0.000      102.000
           12.500       12.500        0.000      101.875
           15.000       15.000        0.000      101.750
           17.500       17.500        0.000      101.625
           20.000       20.000        0.000      101.500
           22.500       22.500        0.000      102.125
           25.000       25.000        0.000      102.750
           27.500       27.500        0.000      103.375
           30.000       30.000        0.000      104.000
    climb 4.500 descent 0.500
    """
  check_answers("--noise 0.5 testdata/dips", input, expected)
}

test "a slope counts in full, however little each sample differs from the next" with scenarios {
  input = """
    0 0 50 0 10
    0 10 50 10 10
    """
  expected = """
         distance            x            y       height
            0.000        0.000        0.000      100.000
           10.000       10.000        0.000      105.000
           20.000       20.000        0.000      104.200
           30.000       30.000        0.000      104.600
           40.000       40.000        0.000      103.800
           50.000       50.000        0.000      110.000
    climb 11.200 descent 1.200
         distance            x            y       height
            0.000        0.000       10.000      100.000
           10.000       10.000       10.000      100.300
           20.000       20.000       10.000      100.600
           30.000       30.000       10.000      100.900
           40.000       40.000       10.000      101.200
           50.000       50.000       10.000      101.300
    climb 1.300 descent 0.000
    """
  check_answers("--noise 1 testdata/slopes", input, expected)
}

test "level ground has no climb, and --noise changes no refusal" with scenarios {
  input = """
    0 0 40 0 10
    10 0 10 0 10
    0 0 90 0 10
    """
  expected = """
         distance            x            y       height
            0.000        0.000        0.000       50.000
           10.000       10.000        0.000       50.200
           20.000       20.000        0.000       49.900
           30.000       30.000        0.000       50.100
           40.000       40.000        0.000       50.000
    climb 0.000 descent 0.000
         distance            x            y       height
            0.000       10.000        0.000       50.200
    climb 0.000 descent 0.000
    error: there's no elevation data at 50.000 0.000
    """
  check_answers("--noise 0.5 testdata/level", input, expected, exit_code: 1)
}

test "--noise changes only the totals of a trail" with scenarios {
  input = """
    trail 10 5 0 0 40 0
    trail 20 10 0 20 10 20 30 20 30 40
    trail 20 10 0 0 30 0 0 0
    """
  expected = """
         distance            x            y       height        grade
            0.000        0.000        0.000      100.000            - waypoint 1
           10.000       10.000        0.000      102.000         20.0
           20.000       20.000        0.000      101.200         -8.0
           30.000       30.000        0.000      104.000         28.0
           40.000       40.000        0.000      101.000        -30.0 waypoint 2
    lowest 100.000 at 0.000
    highest 104.000 at 30.000
    steepest -30.0 from 30.000 to 40.000
    steep 20.0 from 0.000 to 10.000
    steep -8.0 from 10.000 to 20.000
    steep 28.0 from 20.000 to 30.000
    steep -30.0 from 30.000 to 40.000
    climb 4.000 descent 3.000
         distance            x            y       height        grade
            0.000        0.000       20.000      100.000            - waypoint 1
           10.000       10.000       20.000      102.000            - waypoint 2
           20.000       20.000       20.000      101.500          7.5
           30.000       30.000       20.000      101.500            - filled waypoint 3
           40.000       30.000       30.000      101.500          0.0
           50.000       30.000       40.000      104.000         25.0 waypoint 4
    lowest 100.000 at 0.000
    highest 104.000 at 50.000
    steepest 25.0 from 40.000 to 50.000
    steep 25.0 from 40.000 to 50.000
    climb 4.000 descent 0.000
         distance            x            y       height        grade
            0.000        0.000        0.000      100.000            - waypoint 1
           20.000       20.000        0.000      101.200          6.0
           30.000       30.000        0.000      104.000            - waypoint 2
           40.000       20.000        0.000      101.200          0.0
           60.000        0.000        0.000      100.000         -6.0 waypoint 3
    lowest 100.000 at 0.000
    highest 104.000 at 30.000
    steepest 6.0 from 0.000 to 20.000
    climb 4.000 descent 4.000
    """
  check_answers("--noise 1 testdata/plateau", input, expected)
}

test "--noise applies to trails and lines as JSON" with scenarios {
  input = """
    trail 20 10 0 0 10 0 30 0 60 0
    0 0 60 0 10
    """
  expected = [
    `{"samples":[`,
    `{"distance":0.000,"x":0.000,"y":0.000,"height":100.000,"filled":false,`,
    `"grade":null,"waypoint":1},`,
    `{"distance":10.000,"x":10.000,"y":0.000,"height":100.600,"filled":false,`,
    `"grade":null,"waypoint":2},`,
    `{"distance":20.000,"x":20.000,"y":0.000,"height":100.300,"filled":false,`,
    `"grade":1.5,"waypoint":null},`,
    `{"distance":30.000,"x":30.000,"y":0.000,"height":103.000,"filled":false,`,
    `"grade":null,"waypoint":3},`,
    `{"distance":40.000,"x":40.000,"y":0.000,"height":102.200,"filled":false,`,
    `"grade":9.5,"waypoint":null},`,
    `{"distance":60.000,"x":60.000,"y":0.000,"height":101.000,"filled":false,`,
    `"grade":-6.0,"waypoint":4}],`,
    `"lowest":{"height":100.000,"at":0.000,"filled":false},`,
    `"highest":{"height":103.000,"at":30.000,"filled":false},`,
    `"steepest":{"grade":9.5,"from":20.000,"to":40.000,"filled":false},`,
    `"steep":[],`,
    `"climb":3.000,"descent":2.000}`,
    "\n",
    `{"samples":[`,
    `{"distance":0.000,"x":0.000,"y":0.000,"height":100.000,"filled":false},`,
    `{"distance":10.000,"x":10.000,"y":0.000,"height":100.600,"filled":false},`,
    `{"distance":20.000,"x":20.000,"y":0.000,"height":100.300,"filled":false},`,
    `{"distance":30.000,"x":30.000,"y":0.000,"height":103.000,"filled":false},`,
    `{"distance":40.000,"x":40.000,"y":0.000,"height":102.200,"filled":false},`,
    `{"distance":50.000,"x":50.000,"y":0.000,"height":102.500,"filled":false},`,
    `{"distance":60.000,"x":60.000,"y":0.000,"height":101.000,"filled":false}],`,
    `"climb":3.000,"descent":2.000}`,
  ].join("")
  check_answers("--json --noise 1.000 testdata/wiggles", input, expected)
}

test "--noise 0 counts every rise and fall" with scenarios {
  input = """
    0 0 60 0 10
    """
  expected = """
         distance            x            y       height
            0.000        0.000        0.000      100.000
           10.000       10.000        0.000      100.600
           20.000       20.000        0.000      100.300
           30.000       30.000        0.000      103.000
           40.000       40.000        0.000      102.200
           50.000       50.000        0.000      102.500
           60.000       60.000        0.000      101.000
    climb 3.600 descent 2.600
    """
  check_answers("--noise 0 testdata/wiggles", input, expected)
}

test "with --noise, climb minus descent is still the last height minus the first" with scenarios {
  with_tool(() => {
    answers = run_command("--noise 1 testdata/wiggles", input: "0 0 20 0 10\n0 0 50 0 10\n").stdout
    expect answers.lines().filter(line => line.starts_with("climb"))
      == ["climb 0.300 descent 0.000", "climb 3.000 descent 0.500"]
  })
}

test "the noise is judged by its value" with scenarios {
  (noise, totals) = each(
    ("1e-3", "climb 3.600 descent 2.600"),
    ("0.8000", "climb 3.000 descent 2.000"),
    ("1000", "climb 1.000 descent 0.000"),
  )
  with_tool(() => {
    result = run_command("--noise {noise} testdata/wiggles", input: "0 0 60 0 10\n")
    expect result.stdout.ends_with("\n{totals}\n")
  })
}

test "a bad noise stops the command before it loads any tiles" with scenarios {
  noise = each("0.0005", "1.0001", "-0.001", "1000.001", "1e99", "nan", "1m")
  with_tool(() => {
    // Loading testdata/mixed would print warnings.
    result =
      run_command("--noise {noise} testdata/{each("wiggles", "mixed")}", input: "0 0 60 0 10\n")
    expect result.exit_code == 2 and result.stdout == ""
    expect result.stderr.starts_with("profile: --noise") and result.stderr.lines().size == 1
  })
}

test "--help shows --noise" with scenarios {
  with_tool(() => {
    expect run_command("--help").stdout.contains("--noise METRES")
  })
}

test "a shared cell gets the mean of the tiles that measured it" with scenarios {
  input = """
    20 0 20 20 10
    10 15 20 15 5

    30 15 20.0004 15 5
    """
  expected = """
         distance            x            y       height
            0.000       20.000        0.000      108.000
           10.000       20.000       10.000      107.000
           20.000       20.000       20.000      110.500
    climb 3.500 descent 1.000
         distance            x            y       height
            0.000       10.000       15.000      104.000
            5.000       15.000       15.000      106.375
           10.000       20.000       15.000      108.750
    climb 4.750 descent 0.000
         distance            x            y       height
            0.000       30.000       15.000      112.000
            5.000       25.000       15.000      110.375
           10.000       20.000       15.000      108.750
    climb 0.000 descent 3.250
    """
  check_answers("testdata/shared", input, expected)
}

test "tiles that touch are joined, and hidden files and subfolders aren't read" with scenarios {
  input = """
    -5 0 35 0 10
    15 15 15 15 1
    0 30 30 30 10
    """
  expected = """
         distance            x            y       height
            0.000       -5.000        0.000       10.000
           10.000        5.000        0.000       10.000
           20.000       15.000        0.000       15.000
           30.000       25.000        0.000       20.000
           40.000       35.000        0.000       20.000
    climb 10.000 descent 0.000
         distance            x            y       height
            0.000       15.000       15.000       20.000
    climb 0.000 descent 0.000
    error: there's no elevation data at 20.000 30.000
    """
  check_answers("testdata/touching", input, expected, exit_code: 1)
}

test "the region's grid is the one that most tiles are on" with scenarios {
  input = """
    0 0 30 0 15
    """
  expected = """
         distance            x            y       height
            0.000        0.000        0.000       10.000
           15.000       15.000        0.000       11.000
           30.000       30.000        0.000       12.000
    climb 2.000 descent 0.000
    """
  warning = "profile: left out a.asc: its cells don't line up with the other tiles'"
  with_tool(() => {
    expect run_command("testdata/stray", input: input)
      == CommandResult { stdout: "{expected}\n", stderr: "{warning}\n{ready}" }
  })
}

test "the sea is filled as land, and a void with no rim has no ground" with scenarios {
  input = """
    0 0 30 0 10
    100 0 110 0 10
    """
  expected = """
         distance            x            y       height
            0.000        0.000        0.000       31.000
           10.000       10.000        0.000       30.000
           20.000       20.000        0.000       30.000 filled
           30.000       30.000        0.000       30.000 filled
    climb 0.000 descent 1.000
    error: there's no elevation data at 100.000 0.000
    """
  check_answers("testdata/sea", input, expected, exit_code: 1)
}

test "with --noise, the wiggles at a profile's two ends are taken together" with scenarios {
  input = """
    0 0 20 0 10
    0 10 10 10 10
    0 20 40 20 10
    """
  expected = """
         distance            x            y       height
            0.000        0.000        0.000      100.000
           10.000       10.000        0.000      103.000
           20.000       20.000        0.000      102.600
    climb 3.000 descent 0.400
         distance            x            y       height
            0.000        0.000       10.000      100.000
           10.000       10.000       10.000      100.400
    climb 0.400 descent 0.000
         distance            x            y       height
            0.000        0.000       20.000      100.000
           10.000       10.000       20.000       99.700
           20.000       20.000       20.000      105.000
           30.000       30.000       20.000      102.000
           40.000       40.000       20.000      102.300
    climb 5.300 descent 3.000
    """
  check_answers("--noise 1 testdata/ends", input, expected)
}
