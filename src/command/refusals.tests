// Surveys that are refused, each beside the nearest that's accepted.
import server/scenarios { CommandResult, run_command }
import ./surveys { limits_150, limits_200, one_pipe, with_plant_last }
import ./tool { check_refused, check_report, with_tool }

test "a depth that's typed as a level is refused, with no report or sheet" with scenarios {
  input = one_pipe(:street) + "crossing Gas at 30 top 1.2 size 180"
  stderr = "long-section: line 7: 'Gas' is more than 10.000 below the ground, which is at 51.700 "
    + "there. 'top' is a level and not a depth. If it's right, add 'confirmed'\n"
  with_tool(() => {
    expect run_command("- --svg out.svg", input: input) == CommandResult { exit_code: 2, stderr }
    expect scenarios.read_file("out.svg") is none
  })
}

test "given its level, the main is passed under" with scenarios {
  input = one_pipe(:street) + "crossing Gas at 30 top 50.5 size 180"
  stdout = """
    Sewer to Works

    DRAINS BY GRAVITY: the pipe from A reaches Works at 49.559, 1.059 above the inlet at 48.500.

    Run 1: A to Works

    Manhole  Distance  Ground level  Invert in  Invert out  Drop  Trench depth in  Trench depth out
    A           0.000        52.000          -      50.159     -                -             1.841
    Works      60.000        51.400     49.559           -     -            1.841                 -

    Pipe        Size (mm)  Length   Fall    Slope  Deepest trench
    A to Works        150  60.000  0.600  1:100.0           1.841

    Gas at 30.000, top 50.500: the sewer passes under it, 0.300 clear (needs 0.300).

    """
  check_report(input, stdout, exit_code: 0)
}

test "a top that's out of range is refused, even by less than a millimeter" with scenarios {
  with_tool(() => {
    check_refused(
      one_pipe(:street) + "crossing Gas at 30 top 505 size 180",
      "line 7: 'Gas' is above the ground, which is at 51.700 there. 'top' is a level and not a "
        + "depth. If it's right, add 'confirmed'\n",
    )
    check_refused(
      one_pipe(:street) + "crossing Steam at 45.1 top 51.65 size 200\nground at 30 level 51.5",
      "line 7: 'Steam' is above the ground, which is at 51.449 there.",
    )
    check_refused(
      one_pipe(:street) + "crossing Culvert at 29.97 top 41.7 size 1000",
      "line 7: 'Culvert' is more than 10.000 below the ground, which is at 51.701 there.",
    )
  })
}

test "a crossing may be confirmed, exactly 10 m down or resting on the ground" with scenarios {
  input = one_pipe(:street) + """
    crossing Tunnel at 10 top 30 size 3000 confirmed
    crossing Culvert at 30 top 41.5 size 1000
    crossing Steam at 45 top 51.65 size 200
    ground at 30 level 51.5
    """
  stdout = """
    Sewer to Works

    DRAINS BY GRAVITY: the pipe from A reaches Works at 49.840, 1.340 above the inlet at 48.500.

    Run 1: A to Works

    Manhole  Distance  Ground level  Invert in  Invert out  Drop  Trench depth in  Trench depth out
    A           0.000        52.000          -      50.440     -                -             1.560
    Works      60.000        51.400     49.840           -     -            1.560                 -

    Pipe        Size (mm)  Length   Fall    Slope  Deepest trench
    A to Works        150  60.000  0.600  1:100.0           1.560

    Tunnel at 10.000, top 30.000: the sewer passes over it, 20.315 clear (needs 0.300).
    Culvert at 30.000, top 41.500: the sewer passes over it, 8.625 clear (needs 0.300).
    Steam at 45.000, top 51.650: the sewer passes under it, 1.299 clear (needs 0.300).

    """
  check_report(input, stdout, exit_code: 0)
}

test "a depth that's typed as the plant's invert is refused" with scenarios {
  message = "line 6: 'W' has its invert more than 10.000 below the ground, which is at 51.500 "
    + "there. 'invert' is a level and not a depth. If it's right, add 'confirmed'\n"
  with_tool(() => check_refused(with_plant_last(:lane, "ground 51.5 invert 2.5"), message))
}

test "a crossing's size or width that's typed in meters is refused" with scenarios {
  start = with_plant_last(:lane, "ground 50 invert 47") + "\ncrossing"
  advice = "is in millimeters and not meters. If it's right, add 'confirmed'\n"
  with_tool(() => {
    check_refused(
      "{start} Main at 30 top 48.9 size 1",
      "line 7: 'Main' has a size of only 1. 'size' {advice}",
    )
    check_refused(
      "{start} Culvert at 30 top 48.9 size 1000 width 9",
      "line 7: 'Culvert' has a width of only 9. 'width' {advice}",
    )
  })
}

test "an inlet may be exactly 10 m down, and a crossing exactly 10 mm" with scenarios {
  input = one_pipe(:lane, "ground 50 invert 40") + "  crossing Fiber at 30 top 48.9 size 10"
  stdout = """
    Sewer to W

    DRAINS BY GRAVITY: the pipe from A reaches W at 48.239, 8.239 above the inlet at 40.000.

    Run 1: A to W

    Manhole  Distance  Ground level  Invert in  Invert out  Drop  Trench depth in  Trench depth out
    A           0.000        50.000          -      48.540     -                -             1.460
    W          60.000        50.000     48.239           -     -            1.761                 -

    Pipe    Size (mm)  Length   Fall    Slope  Deepest trench
    A to W        200  60.000  0.301  1:199.3           1.761

    Fiber at 30.000, top 48.900: the sewer passes under it, 0.300 clear (needs 0.300).

    """
  drawing = """
    <?xml version="1.0" encoding="UTF-8"?>
    <svg width="10" height="10"></svg>

    """
  with_tool(() => {
    scenarios.write_file("old.svg", drawing)
    expect run_command("- --svg old.svg", input: input) == CommandResult { exit_code: 0, stdout }
  })
}

test "a deeper inlet and a smaller crossing may be confirmed" with scenarios {
  input = one_pipe(:lane, "ground 50 invert 39.999 confirmed")
    + "  crossing Wire at 30 top 49.5 size 9 confirmed"
  stdout = """
    Sewer to W

    DRAINS BY GRAVITY: the pipe from A reaches W at 48.500, 8.501 above the inlet at 39.999.

    Run 1: A to W

    Manhole  Distance  Ground level  Invert in  Invert out  Drop  Trench depth in  Trench depth out
    A           0.000        50.000          -      48.800     -                -             1.200
    W          60.000        50.000     48.500           -     -            1.500                 -

    Pipe    Size (mm)  Length   Fall    Slope  Deepest trench
    A to W        200  60.000  0.300  1:200.0           1.500

    Wire at 30.000, top 49.500: the sewer passes under it, 0.640 clear (needs 0.300).

    """
  check_report(input, stdout, exit_code: 0)
}

test "a main that a deep manhole would be sunk onto is refused" with scenarios {
  input = limits_150 + """
    manhole A ground 52.4
    manhole B ground 52
    manhole C ground 51.5
    plant Works ground 51.4 invert 48.5
    pipe A B length 40 size 150
      crossing Gas at 39.9 top 49.9 size 200
    pipe C B length 40 size 150
    pipe B Works length 40 size 150
    """
  with_tool(() => check_refused(input, "line 9: 'Gas' is too near 'B': its edge has to be 0.300 "))
}

test "a crossing may be exactly its clearance from a shaft" with scenarios {
  input = one_pipe(:street) + """
    crossing Duct at 1 top 51.4 size 200
    crossing Water at 58.7 top 48.9 size 300 width 400 clearance 0.5
    shaft 1200
    """
  stdout = """
    Sewer to Works

    DRAINS BY GRAVITY: the pipe from A reaches Works at 50.040, 1.540 above the inlet at 48.500.

    Run 1: A to Works

    Manhole  Distance  Ground level  Invert in  Invert out  Drop  Trench depth in  Trench depth out
    A           0.000        52.000          -      50.640     -                -             1.360
    Works      60.000        51.400     50.040           -     -            1.360                 -

    Pipe        Size (mm)  Length   Fall    Slope  Deepest trench
    A to Works        150  60.000  0.600  1:100.0           1.360

    Duct at 1.000, top 51.400: the sewer passes under it, 0.409 clear (needs 0.300).
    Water at 58.700, top 48.900: the sewer passes over it, 1.141 clear (needs 0.500).

    """
  check_report(input, stdout, exit_code: 0)
  with_tool(() => {
    expect run_command("- --svg -", input: input)
      == run_command("- --svg -", input: input.trim_suffix("shaft 1200"))
  })
}

test "a crossing that's any nearer to a shaft is refused, even if confirmed" with scenarios {
  input = one_pipe(:street) + """
    crossing Water at 58.7 top 48.9 size 300 width 400 clearance 0.5 confirmed
    shaft 1201
    """
  message = "line 7: 'Water' is too near 'Works': its edge has to be 0.500 from the shaft, and so "
    + "1.101 from the manhole's center\n"
  with_tool(() => check_refused(input, message))
}

test "a drain that's too deep, in a shaft or too near a crossing is refused" with scenarios {
  with_tool(() => {
    check_refused(
      one_pipe(:street) + "drain Cellar at 20 invert 2.4 size 100",
      "line 7: 'Cellar' arrives more than 10.000 below the ground, which is at 51.800 there. "
        + "'invert' is a level and not a depth. If it's right, add 'confirmed'\n",
    )
    check_refused(
      one_pipe(:street) + "drain Shop at 59.351 invert 50.6 size 100\nshaft 1200",
      "line 7: 'Shop' reaches into or past 'Works'. Move it along the pipe, or join it to a "
        + "manhole with 'into' in place of 'at'\n",
    )
    check_refused(
      one_pipe(:street)
        + "drain Lodge at 19.55 invert 50.8 size 101 confirmed\n"
        + "crossing Gas at 20 top 50.9 size 200",
      "line 7: 'Lodge' is too near 'Gas': their edges have to be 0.300 apart, on plan\n",
    )
  })
}

test "a second drain with the same name is refused" with scenarios {
  input = one_pipe(:street) + """
      drain Lodge at 20 invert 50.8 size 100
    drain Lodge into A invert 50.9 size 100
    """
  with_tool(() => check_refused(input, "line 8: there's already a drain called 'Lodge'\n"))
}

test "a second backdrop is refused" with scenarios {
  input = "backdrop 0.6\n{one_pipe(:street)}backdrop 0.5"
  with_tool(() => check_refused(input, "line 8: 'backdrop' is given twice\n"))
}

test "an unlikely top is reported before an unlikely arrival, inlet or size" with scenarios {
  input = one_pipe(:lane, "ground 50 invert 2.5") + """
      drain Cellar at 10 invert 1.8 size 100
      crossing Main at 20 top 48.9 size 1
      crossing Gas at 40 top 1.2 size 200

    """
  with_tool(() => check_refused(input, "line 9: 'Gas' is more than 10.000 below the ground"))
}

test "a loop is reported before an unlikely inlet" with scenarios {
  input = limits_200 + """
    manhole A ground 50
    manhole B ground 50
    manhole C ground 50
    plant W ground 50 invert 2.5
    pipe A W length 60 size 200
    pipe B C length 30 size 200
    pipe C B length 30 size 200

    """
  with_tool(() => check_refused(input, "the pipes from 'B' run in a loop"))
}

test "an unlikely inlet is reported before a size that's written above it" with scenarios {
  input = limits_200 + """
    manhole A ground 50
    pipe A Works length 60 size 200
      crossing Main at 20 top 48.9 size 1
    plant Works ground 50 invert 50.001

    """
  with_tool(() => check_refused(input, "line 7: 'Works' has its invert above the ground"))
}
