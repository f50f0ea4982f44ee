// These tests run the real main on a simulated machine, with the real Python module.
import server/scenarios { CommandResult, run_command }

fn with_tool(scene: fn()) { scenarios.run(main, autostart: false, scene) }

const ready = "profile: ready, with 2 of the folder's tiles\n"

test "a transect crosses a void on a seam" with scenarios {
  expected = """
         distance            x            y       height
            0.000        0.000       20.000      118.000
           15.000       15.000       20.000      112.000
           30.000       30.000       20.000      106.553 filled
           45.000       45.000       20.000      104.000 filled
           60.000       60.000       20.000      108.000
           75.000       75.000       20.000      112.500
           80.000       80.000       20.000      114.000
    climb 10.000 descent 14.000
    """
  with_tool(() => {
    expect run_command("testdata/valley", input: "0 20 80 20 15\n")
      == CommandResult { stdout: "{expected}\n", stderr: ready }
  })
}

test "a bad request is refused, and the next is still answered" with scenarios {
  expected = """
    error: expected five numbers: X1 Y1 X2 Y2 SPACING
    error: there's no elevation data at 90.000 0.000
    error: that would take 2000001 samples, and the most is 1000000
         distance            x            y       height
            0.000       40.000       40.000      104.500
    climb 0.000 descent 0.000
    """
  with_tool(() => {
    input = "1 2\n\n0 0 100 0 10\n0 0 2000 0 0.001\n40 40 40 40 1"
    expect run_command("testdata/valley", input: input)
      == CommandResult { exit_code: 1, stdout: "{expected}\n", stderr: ready }
  })
}

test "with --json, each answer is one line" with scenarios {
  first = `{"distance":0.000,"x":40.000,"y":10.000,"height":101.000,"filled":false}`
  last = `{"distance":10.000,"x":40.000,"y":20.000,"height":103.000,"filled":true}`
  lines = [
    `{"samples":[` + "{first},{last}" + `],"climb":2.000,"descent":0.000}`,
    `{"error":"there's no elevation data at -6.000 0.000"}`,
  ]
  with_tool(() => {
    expect run_command("--json testdata/valley", input: "40 10 40 20 25\n-6 0 0 0 1\n")
      == CommandResult { exit_code: 1, stdout: "{lines.join("\n")}\n", stderr: ready }
  })
}

test "garbled and stray tiles are left out" with scenarios {
  warnings = """
    profile: left out e-garbled.asc: 'oops' isn't a number
    profile: left out a-shifted.asc: its cells don't line up with the other tiles'
    profile: left out d-coarse.asc: its cells don't line up with the other tiles'
    """
  with_tool(() => {
    result = run_command("testdata/mixed", input: "-10 0 0 0 10\n")
    expect result.stderr == "{warnings}\n{ready}"
    expect result.stdout.ends_with("climb 0.000 descent 1.000\n")
  })
}

test "a folder with no tiles is refused" with scenarios {
  with_tool(() => {
    expect run_command("testdata/none")
      == CommandResult { exit_code: 2, stderr: "profile: the folder has no usable .asc tiles\n" }
  })
}

test "--help says what a request is" with scenarios {
  with_tool(() => {
    expect run_command("--help").stdout.contains("X1 Y1 X2 Y2 SPACING")
  })
}
