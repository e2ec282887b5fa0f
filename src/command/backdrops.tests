// Whole reports for sewers whose small drops are taken up.
import server/scenarios { run_command }
import ../sites { Site, random_site }
import ./surveys { limits_150 }
import ./tool { check_report, with_tool }

test "a small drop at a junction is taken up" with scenarios {
  input = limits_150 + """
    backdrop 0.6
    manhole A ground 52.4
    manhole B ground 52
    manhole C ground 52.05
    plant Works ground 51.4 invert 49.7
    pipe A B length 40 size 150
    pipe C B length 30 size 150
    pipe B Works length 45 size 150
    """
  stdout = """
    Sewer to Works

    DRAINS BY GRAVITY: the pipe from B reaches Works at 49.940, 0.240 above the inlet at 49.700.

    Run 1: A to Works

    Manhole  Distance  Ground level  Invert in  Invert out   Drop  Trench depth in  Trench depth out
    A           0.000        52.400          -      51.040      -                -             1.360
    B          40.000        52.000     50.390      50.390  0.000            1.610             1.610
    Works      85.000        51.400     49.940           -      -            1.460                 -

    Pipe        Size (mm)  Length   Fall    Slope  Deepest trench
    A to B            150  40.000  0.650   1:61.5           1.610
    B to Works        150  45.000  0.450  1:100.0           1.610

    Run 2: C to B

    Manhole  Distance  Ground level  Invert in  Invert out   Drop  Trench depth in  Trench depth out
    C           0.000        52.050          -      50.690      -                -             1.360
    B          30.000        52.000     50.390      50.390  0.000            1.610             1.610

    Pipe    Size (mm)  Length   Fall    Slope  Deepest trench
    C to B        150  30.000  0.300  1:100.0           1.610

    """
  check_report(input, stdout, exit_code: 0)
}

test "each pipe is judged by itself, and a drop of exactly the backdrop stays" with scenarios {
  input = limits_150 + """
    step 0.02
    backdrop 0.6
    manhole A ground 52.6
    manhole B ground 52
    manhole C ground 52.299
    manhole D ground 51.62
    plant Works ground 51.6 invert 48.5
    pipe A B length 40 size 150
    pipe C B length 30 size 150
    pipe D B length 20 size 150
    pipe B Works length 45 size 150
    """
  stdout = """
    Sewer to Works

    DRAINS BY GRAVITY: the pipe from B reaches Works at 49.590, 1.090 above the inlet at 48.500.

    Run 1: A to Works

    Manhole  Distance  Ground level  Invert in  Invert out   Drop  Trench depth in  Trench depth out
    A           0.000        52.600          -      51.240      -                -             1.360
    B          40.000        52.000     50.640      50.040  0.600            1.360             1.960
    Works      85.000        51.600     49.590           -      -            2.010                 -

    Pipe        Size (mm)  Length   Fall    Slope  Deepest trench
    A to B            150  40.000  0.600   1:66.7           1.360
    B to Works        150  45.000  0.450  1:100.0           2.010

    Run 2: C to B

    Manhole  Distance  Ground level  Invert in  Invert out   Drop  Trench depth in  Trench depth out
    C           0.000        52.299          -      50.939      -                -             1.360
    B          30.000        52.000     50.060      50.040  0.020            1.940             1.960

    Pipe    Size (mm)  Length   Fall   Slope  Deepest trench
    C to B        150  30.000  0.879  1:34.1           1.940

    Run 3: D to B

    Manhole  Distance  Ground level  Invert in  Invert out   Drop  Trench depth in  Trench depth out
    D           0.000        51.620          -      50.260      -                -             1.360
    B          20.000        52.000     50.060      50.040  0.020            1.940             1.960

    Pipe    Size (mm)  Length   Fall    Slope  Deepest trench
    D to B        150  20.000  0.200  1:100.0           1.940

    """
  check_report(input, stdout, exit_code: 0)
}

test "each pipe keeps the drop that its own crown needs" with scenarios {
  input = limits_150 + """
    size 225 flattest 1:180 steepest 1:20 wall 15
    step 0.02
    match crowns
    manhole A ground 52.6
    manhole B ground 52
    manhole C ground 52.3
    plant Works ground 51.6 invert 48.5
    pipe A B length 50 size 150
    pipe C B length 36 size 225
    pipe B Works length 45 size 225
      drain School into B invert 50.4 size 150
    backdrop 0.6
    """
  stdout = """
    Sewer to Works

    DRAINS BY GRAVITY: the pipe from B reaches Works at 50.075, 1.575 above the inlet at 48.500.

    Run 1: A to Works

    Manhole  Distance  Ground level  Invert in  Invert out   Drop  Trench depth in  Trench depth out
    A           0.000        52.600          -      51.240      -                -             1.360
    B          50.000        52.000     50.400      50.325  0.075            1.600             1.675
    Works      95.000        51.600     50.075           -      -            1.525                 -

    Pipe        Size (mm)  Length   Fall    Slope  Deepest trench
    A to B            150  50.000  0.840   1:59.5           1.600
    B to Works        225  45.000  0.250  1:180.0           1.675

    Drain from School into B: it arrives at 50.400, 0.075 above the outlet.

    Run 2: C to B

    Manhole  Distance  Ground level  Invert in  Invert out   Drop  Trench depth in  Trench depth out
    C           0.000        52.300          -      50.860      -                -             1.440
    B          36.000        52.000     50.345      50.325  0.020            1.655             1.675

    Pipe    Size (mm)  Length   Fall   Slope  Deepest trench
    C to B        225  36.000  0.515  1:69.9           1.655

    """
  check_report(input, stdout, exit_code: 0)
}

test "a pipe may be lowered to its steepest slope, and no further" with scenarios {
  input = limits_150 + """
    backdrop 0.6
    manhole A ground 53.7
    manhole B ground 52
    manhole C ground 52.701
    plant Works ground 51.6 invert 48.5
    pipe A B length 30 size 150
    pipe C B length 15 size 150
    pipe B Works length 45 size 150
      drain School into B invert 50.34 size 150
    """
  stdout = """
    Sewer to Works

    DRAINS BY GRAVITY: the pipe from B reaches Works at 49.890, 1.390 above the inlet at 48.500.

    Run 1: A to Works

    Manhole  Distance  Ground level  Invert in  Invert out   Drop  Trench depth in  Trench depth out
    A           0.000        53.700          -      52.340      -                -             1.360
    B          30.000        52.000     50.340      50.340  0.000            1.660             1.660
    Works      75.000        51.600     49.890           -      -            1.710                 -

    Pipe        Size (mm)  Length   Fall    Slope  Deepest trench
    A to B            150  30.000  2.000   1:15.0           1.660
    B to Works        150  45.000  0.450  1:100.0           1.710

    Drain from School into B: it arrives at 50.340, 0.000 above the outlet.

    Run 2: C to B

    Manhole  Distance  Ground level  Invert in  Invert out   Drop  Trench depth in  Trench depth out
    C           0.000        52.701          -      51.341      -                -             1.360
    B          15.000        52.000     50.640      50.340  0.300            1.360             1.660

    Pipe    Size (mm)  Length   Fall   Slope  Deepest trench
    C to B        150  15.000  0.701  1:21.4           1.360

    """
  check_report(input, stdout, exit_code: 0)
}

test "a pipe that a backdrop would bring too near a crossing is left as it was" with scenarios {
  input = limits_150 + """
    backdrop 0.6
    manhole A ground 52.4
    manhole B ground 52
    manhole C ground 52.05
    plant Works ground 51.4 invert 49.7
    pipe A B length 40 size 150
      crossing Gas at 30 top 50.242 size 100
    pipe C B length 30 size 150
    pipe B Works length 45 size 150
    """
  stdout = """
    Sewer to Works

    DRAINS BY GRAVITY: the pipe from B reaches Works at 49.940, 0.240 above the inlet at 49.700.

    Run 1: A to Works

    Manhole  Distance  Ground level  Invert in  Invert out   Drop  Trench depth in  Trench depth out
    A           0.000        52.400          -      51.040      -                -             1.360
    B          40.000        52.000     50.640      50.390  0.250            1.360             1.610
    Works      85.000        51.400     49.940           -      -            1.460                 -

    Pipe        Size (mm)  Length   Fall    Slope  Deepest trench
    A to B            150  40.000  0.400  1:100.0           1.360
    B to Works        150  45.000  0.450  1:100.0           1.610

    Gas at 30.000, top 50.242: the sewer passes over it, 0.487 clear (needs 0.300).

    Run 2: C to B

    Manhole  Distance  Ground level  Invert in  Invert out   Drop  Trench depth in  Trench depth out
    C           0.000        52.050          -      50.690      -                -             1.360
    B          30.000        52.000     50.390      50.390  0.000            1.610             1.610

    Pipe    Size (mm)  Length   Fall    Slope  Deepest trench
    C to B        150  30.000  0.300  1:100.0           1.610

    """
  check_report(input, stdout, exit_code: 0)
}

test "the gaps in the notes are those of the lowered pipes" with scenarios {
  input = limits_150 + """
    step 0.02
    backdrop 0.6
    manhole A ground 52.8
    manhole B ground 52.3
    manhole C ground 51.9
    plant Works ground 51.4 invert 48.5
    pipe A B length 40 size 150
      crossing Cable at 12 top 52 size 100
      drain Shop at 25.55 invert 51.5 size 100
    pipe B C length 35 size 150
      drain Cellar at 10 invert 50.7 size 100
    pipe C Works length 45 size 150
      crossing Water at 20 top 50.5 size 300 under
      drain Lodge into C invert 50.1 size 100
    """
  stdout = """
    Sewer to Works

    DRAINS BY GRAVITY: the pipe from C reaches Works at 49.488, 0.988 above the inlet at 48.500.

    Run 1: A to Works

    Manhole  Distance  Ground level  Invert in  Invert out   Drop  Trench depth in  Trench depth out
    A           0.000        52.800          -      51.440      -                -             1.360
    B          40.000        52.300     50.670      50.650  0.020            1.630             1.650
    C          75.000        51.900     49.958      49.938  0.020            1.942             1.962
    Works     120.000        51.400     49.488           -      -            1.912                 -

    Pipe        Size (mm)  Length   Fall    Slope  Deepest trench
    A to B            150  40.000  0.770   1:51.9           1.630
    B to C            150  35.000  0.692   1:50.6           1.942
    C to Works        150  45.000  0.450  1:100.0           1.962

    Cable at 12.000, top 52.000: the sewer passes under it, 0.530 clear (needs 0.300).
    Water at 95.000, top 50.500: the sewer passes under it, 0.300 clear (needs 0.300).
    Drain from Shop at 25.550: it arrives at 51.500, 0.401 above the sewer's crown.
    Drain from Cellar at 50.000: it arrives at 50.700, 0.097 above the sewer's crown.
    Drain from Lodge into C: it arrives at 50.100, 0.162 above the outlet.

    """
  check_report(input, stdout, exit_code: 0)
}

test "a line that's too low has its drops taken up, and the same reasons" with scenarios {
  input = limits_150 + """
    step 0.02
    backdrop 0.6
    manhole A ground 52.4
    manhole B ground 52
    manhole C ground 51.8
    plant Works ground 51.4 invert 49.6
    pipe A B length 40 size 150
    pipe B C length 40 size 150
      drain Cellar at 10 invert 50.3 size 100
    pipe C Works length 40 size 150
    """
  stdout = """
    Sewer to Works

    TOO LOW: the pipe from C reaches Works at 49.430, 0.170 below the inlet at 49.600.
      Forced down by the drain from Cellar, which arrives at 50.300, 10.000 along the pipe from B to C.
      The line is down to 49.850 at C. From there, the flattest permitted slopes take 0.400, and the least drops at manholes take 0.020.
      To reach the plant, pump the drain from Cellar.
      It would then arrive at 49.800, 0.200 above the inlet at 49.600.

    Run 1: A to Works

    Manhole  Distance  Ground level  Invert in  Invert out   Drop  Trench depth in  Trench depth out
    A           0.000        52.400          -      51.040      -                -             1.360
    B          40.000        52.000     50.270      50.250  0.020            1.730             1.750
    C          80.000        51.800     49.850      49.830  0.020            1.950             1.970
    Works     120.000        51.400     49.430           -      -            1.970                 -

    Pipe        Size (mm)  Length   Fall    Slope  Deepest trench
    A to B            150  40.000  0.770   1:51.9           1.730
    B to C            150  40.000  0.400  1:100.0           1.950
    C to Works        150  40.000  0.400  1:100.0           1.970

    Drain from Cellar at 50.000: it arrives at 50.300, 0.000 above the sewer's crown.

    """
  check_report(input, stdout, exit_code: 1)
}

test "a backdrop changes no verdict, reason or exit code" (seed: u64) with scenarios {
  site = random_site(seed, :smoothed)
  with_tool(() => {
    smoothed = run_command("-", input: site.text())
    plain = run_command("-", input: Site { ..site, backdrop: none }.text())
    expect smoothed.exit_code == plain.exit_code and smoothed.stderr == ""
    expect smoothed.stdout.cut_text("\nRun 1:").0 == plain.stdout.cut_text("\nRun 1:").0
  })
}
