// Whole reports for lines that are too low, and what each one blames.
import server/scenarios { CommandResult, run_command }
import ./surveys { limits_200, one_pipe }
import ./tool { check_report, with_tool }

test "a line that's too low gets its whole report, and exit code 1" with scenarios {
  stdout = """
    Sewer to Works

    TOO LOW: the pipe from A reaches Works at 7.299, 0.201 below the inlet at 7.500.
      Forced down by Gas, at 20.000 along the pipe from A to Works, which has to pass 0.300 under it.
      Without that crossing, it would arrive at 8.300, 0.800 above the inlet at 7.500.

    Run 1: A to Works

    Manhole  Distance  Ground level  Invert in  Invert out  Drop  Trench depth in  Trench depth out
    A           0.000        10.000          -       7.799     -                -             2.201
    Works      50.000        10.000      7.299           -     -            2.701                 -

    Pipe        Size (mm)  Length   Fall    Slope  Deepest trench
    A to Works        200  50.000  0.500  1:100.0           2.701

    Gas at 20.000, top 8.300: the sewer passes under it, 0.300 clear (needs 0.300).

    """
  with_tool(() => {
    expect run_command("low") == CommandResult { exit_code: 1, stdout }
  })
}

test "when two crossings squeeze a pipe, the reasons say which one to move" with scenarios {
  input = limits_200 + """
    manhole A ground 50.5
    manhole B ground 50
    manhole C ground 50
    plant W ground 50 invert 47.5
    pipe A B length 30 size 200
    pipe B C length 60 size 200
      crossing Culvert at 10 top 48 size 900
      crossing Gas at 50 top 48.4 size 200 under
    pipe C W length 40 size 200
    """
  stdout = """
    Sewer to W

    TOO LOW: the pipe from C reaches W at 47.346, 0.154 below the inlet at 47.500.
      Forced down by Gas, at 50.000 along the pipe from B to C, which has to pass 0.300 under it.
      That pipe can't lie flatter, as it has to pass over Culvert.
      The line is down to 47.546 at C. From there, the flattest permitted slopes take 0.200, and the least drops at manholes take 0.000.
      Without Gas at 50.000, it would arrive at 48.300, 0.800 above the inlet at 47.500.

    Run 1: A to W

    Manhole  Distance  Ground level  Invert in  Invert out   Drop  Trench depth in  Trench depth out
    A           0.000        50.500          -      49.300      -                -             1.200
    B          30.000        50.000     48.800      48.460  0.340            1.200             1.540
    C          90.000        50.000     47.546      47.546  0.000            2.454             2.454
    W         130.000        50.000     47.346           -      -            2.654                 -

    Pipe    Size (mm)  Length   Fall    Slope  Deepest trench
    A to B        200  30.000  0.500   1:60.0           1.200
    B to C        200  60.000  0.914   1:65.6           2.454
    C to W        200  40.000  0.200  1:200.0           2.654

    Culvert at 40.000, top 48.000: the sewer passes over it, 0.300 clear (needs 0.300).
    Gas at 80.000, top 48.400: the sewer passes under it, 0.300 clear (needs 0.300).

    """
  check_report(input, stdout, exit_code: 1)
}

test "when a crossing and the cover squeeze a pipe, both are named" with scenarios {
  input = one_pipe(:lane, "ground 50 invert 47.7") + """
      crossing Culvert at 10 top 48 size 900
      ground at 50 level 49

    """
  stdout = """
    Sewer to W

    TOO LOW: the pipe from A reaches W at 47.673, 0.027 below the inlet at 47.700.
      Forced down by the cover of 1.000 at 50.000 along the pipe from A to W, where the ground is 49.000.
      That pipe can't lie flatter, as it has to pass over Culvert.

    Run 1: A to W

    Manhole  Distance  Ground level  Invert in  Invert out  Drop  Trench depth in  Trench depth out
    A           0.000        50.000          -      48.435     -                -             1.565
    W          60.000        50.000     47.673           -     -            2.327                 -

    Pipe    Size (mm)  Length   Fall   Slope  Deepest trench
    A to W        200  60.000  0.762  1:78.7           2.327

    Culvert at 10.000, top 48.000: the sewer passes over it, 0.302 clear (needs 0.300).

    """
  check_report(input, stdout, exit_code: 1)
}

test "an earlier pipe's crossing is named, if it first made the line too low" with scenarios {
  input = limits_200 + """
    manhole A ground 50
    manhole B ground 50
    plant W ground 50 invert 48
    pipe A B length 40 size 200
      crossing Culvert at 20 top 48.8 size 900
    pipe B W length 40 size 200
      crossing Cable at 20 top 47.4 size 100

    """
  stdout = """
    Sewer to W

    TOO LOW: the pipe from B reaches W at 46.699, 1.301 below the inlet at 48.000.
      Forced down by Cable, at 20.000 along the pipe from B to W, which has to pass 0.300 under it.
      Without that crossing, it would arrive at 47.097, 0.903 below the inlet at 48.000.
      Working downstream, the first crossing to force it too low is Culvert, at 20.000 along the pipe from A to B.
      Without just that one, it would arrive at 48.400, 0.400 above the inlet at 48.000.

    Run 1: A to W

    Manhole  Distance  Ground level  Invert in  Invert out   Drop  Trench depth in  Trench depth out
    A           0.000        50.000          -      47.498      -                -             2.502
    B          40.000        50.000     47.297      46.900  0.397            2.703             3.100
    W          80.000        50.000     46.699           -      -            3.301                 -

    Pipe    Size (mm)  Length   Fall    Slope  Deepest trench
    A to B        200  40.000  0.201  1:199.0           2.703
    B to W        200  40.000  0.201  1:199.0           3.301

    Culvert at 20.000, top 48.800: the sewer passes under it, 0.300 clear (needs 0.300).
    Cable at 60.000, top 47.400: the sewer passes under it, 0.300 clear (needs 0.300).

    """
  check_report(input, stdout, exit_code: 1)
}

test "the cover is named before a drain at the same place" with scenarios {
  input = one_pipe(:lane) + """
      drain Cellar at 20 invert 48.2 size 100
      ground at 20 level 49.2

    """
  stdout = """
    Sewer to W

    TOO LOW: the pipe from A reaches W at 47.800, 0.200 below the inlet at 48.000.
      Forced down by the cover of 1.000 at 20.000 along the pipe from A to W, where the ground is 49.200.
      Even with no drains, it would arrive at 47.800, 0.200 below the inlet at 48.000, forced down by the cover of 1.000 at 20.000 along the pipe from A to W, where the ground is 49.200.

    Run 1: A to W

    Manhole  Distance  Ground level  Invert in  Invert out  Drop  Trench depth in  Trench depth out
    A           0.000        50.000          -      48.100     -                -             1.900
    W          60.000        50.000     47.800           -     -            2.200                 -

    Pipe    Size (mm)  Length   Fall    Slope  Deepest trench
    A to W        200  60.000  0.300  1:200.0           2.200

    Drain from Cellar at 20.000: it arrives at 48.200, 0.000 above the sewer's crown.

    """
  check_report(input, stdout, exit_code: 1)
}

test "a crossing is named before cover that ties with it further upstream" with scenarios {
  input = one_pipe(:lane) + """
      ground at 10 level 49.25
      crossing Gas at 20.1 top 48.7 size 200

    """
  stdout = """
    Sewer to W

    TOO LOW: the pipe from A reaches W at 47.800, 0.200 below the inlet at 48.000.
      Forced down by Gas, at 20.100 along the pipe from A to W, which has to pass 0.300 under it.
      Without that crossing, it would arrive at 47.800, 0.200 below the inlet at 48.000.
      Even with no crossings, it would arrive at 47.800, 0.200 below the inlet at 48.000, forced down by the cover of 1.000 at 10.000 along the pipe from A to W, where the ground is 49.250.

    Run 1: A to W

    Manhole  Distance  Ground level  Invert in  Invert out  Drop  Trench depth in  Trench depth out
    A           0.000        50.000          -      48.100     -                -             1.900
    W          60.000        50.000     47.800           -     -            2.200                 -

    Pipe    Size (mm)  Length   Fall    Slope  Deepest trench
    A to W        200  60.000  0.300  1:200.0           2.200

    Gas at 20.100, top 48.700: the sewer passes under it, 0.300 clear (needs 0.300).

    """
  check_report(input, stdout, exit_code: 1)
}

test "each pipe that ends at the plant has its own verdict" with scenarios {
  input = """
    title "Phase #2" east  # two lines to the plant
    cover 1
    size 200 flattest 0.5% steepest 10%
    manhole A ground 50.4
    manhole B ground 50.2
    plant W ground 50 invert 48.2
    pipe A W length 60 size 200 cover 0.9
    pipe B W length 80 size 200
      ground at 20 level 49.5

    """
  stdout = """
    Phase #2 east

    DRAINS BY GRAVITY: the pipe from A reaches W at 48.900, 0.700 above the inlet at 48.200.
    TOO LOW: the pipe from B reaches W at 48.000, 0.200 below the inlet at 48.200.
      Forced down by the cover of 1.000 at 20.000 along the pipe from B to W, where the ground is 49.500.

    Run 1: B to W

    Manhole  Distance  Ground level  Invert in  Invert out  Drop  Trench depth in  Trench depth out
    B           0.000        50.200          -      48.400     -                -             1.800
    W          80.000        50.000     48.000           -     -            2.000                 -

    Pipe    Size (mm)  Length   Fall    Slope  Deepest trench
    B to W        200  80.000  0.400  1:200.0           2.000

    Run 2: A to W

    Manhole  Distance  Ground level  Invert in  Invert out  Drop  Trench depth in  Trench depth out
    A           0.000        50.400          -      49.300     -                -             1.100
    W          60.000        50.000     48.900           -     -            1.100                 -

    Pipe    Size (mm)  Length   Fall    Slope  Deepest trench
    A to W        200  60.000  0.400  1:150.0           1.100

    """
  check_report(input, stdout, exit_code: 1)
}
