// Whole reports for lines that are too low, and what each one blames.
import server/scenarios { CommandResult, run_command }
import ./surveys { limits_200 }
import ./tool { check_report, with_tool }

test "a line that's too low gets its whole report, and exit code 1" with scenarios {
  stdout = """
    Sewer to Works

    TOO LOW: the pipe from A reaches Works at 7.299, 0.201 below the inlet at 7.500.
      Forced down by Gas, at 20.000 along the pipe from A to Works, which has to pass 0.300 under it.
      Without that crossing, it would arrive at 8.300, 0.800 above the inlet at 7.500.

    Run 1: A to Works

    Manhole  Distance  Ground level  Invert in  Invert out  Drop  Trench depth in  Trench depth out
    A           0.000        10.000          -       7.799     -                -             2.201
    Works      50.000        10.000      7.299           -     -            2.701                 -

    Pipe        Size (mm)  Length   Fall    Slope  Deepest trench
    A to Works        200  50.000  0.500  1:100.0           2.701

    Gas at 20.000, top 8.300: the sewer passes under it, 0.300 clear (needs 0.300).

    """
  with_tool(() => {
    expect run_command("low") == CommandResult { exit_code: 1, stdout }
  })
}

test "when two crossings squeeze a pipe, the reasons say which one to move" with scenarios {
  input = limits_200 + """
    manhole A ground 50.5
    manhole B ground 50
    manhole C ground 50
    plant W ground 50 invert 47.5
    pipe A B length 30 size 200
    pipe B C length 60 size 200
      crossing Culvert at 10 top 48 size 900
      crossing Gas at 50 top 48.4 size 200 under
    pipe C W length 40 size 200
    """
  stdout = """
    Sewer to W

    TOO LOW: the pipe from C reaches W at 47.346, 0.154 below the inlet at 47.500.
      Forced down by Gas, at 50.000 along the pipe from B to C, which has to pass 0.300 under it.
      That pipe can't lie flatter, as it has to pass over Culvert.
      The line is down to 47.546 at C. From there, the flattest permitted slopes take 0.200, and the least drops at manholes take 0.000.
      Without Gas at 50.000, it would arrive at 48.300, 0.800 above the inlet at 47.500.

    Run 1: A to W

    Manhole  Distance  Ground level  Invert in  Invert out   Drop  Trench depth in  Trench depth out
    A           0.000        50.500          -      49.300      -                -             1.200
    B          30.000        50.000     48.800      48.460  0.340            1.200             1.540
    C          90.000        50.000     47.546      47.546  0.000            2.454             2.454
    W         130.000        50.000     47.346           -      -            2.654                 -

    Pipe    Size (mm)  Length   Fall    Slope  Deepest trench
    A to B        200  30.000  0.500   1:60.0           1.200
    B to C        200  60.000  0.914   1:65.6           2.454
    C to W        200  40.000  0.200  1:200.0           2.654

    Culvert at 40.000, top 48.000: the sewer passes over it, 0.300 clear (needs 0.300).
    Gas at 80.000, top 48.400: the sewer passes under it, 0.300 clear (needs 0.300).

    """
  check_report(input, stdout, exit_code: 1)
}
