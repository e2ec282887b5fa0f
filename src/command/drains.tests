// Whole reports for sewers that pick up drains, and for those that need pumps.
import server/scenarios
import ./surveys { limits_150, one_pipe }
import ./tool { check_report }

test "the sewer is laid low enough for a cellar" with scenarios {
  input = one_pipe(:street) + """
      drain Shop at 45.55 invert 50.6 size 100
      drain Cellar at 20 invert 49.6 size 100 length 12.5 slope 1:60
    """
  stdout = """
    Sewer to Works

    DRAINS BY GRAVITY: the pipe from A reaches Works at 48.841, 0.341 above the inlet at 48.500.

    Run 1: A to Works

    Manhole  Distance  Ground level  Invert in  Invert out  Drop  Trench depth in  Trench depth out
    A           0.000        52.000          -      49.441     -                -             2.559
    Works      60.000        51.400     48.841           -     -            2.559                 -

    Pipe        Size (mm)  Length   Fall    Slope  Deepest trench
    A to Works        150  60.000  0.600  1:100.0           2.559

    Drain from Cellar at 20.000: it arrives at 49.391, 0.000 above the sewer's crown.
    Drain from Shop at 45.550: it arrives at 50.600, 1.464 above the sewer's crown.

    """
  check_report(input, stdout, exit_code: 0)
}

test "drains can go into manholes, and touch a shaft or a clearance" with scenarios {
  input = limits_150 + """
    size 225 flattest 1:180 steepest 1:20 wall 15
    step 0.02
    match crowns
    shaft 1200
    drain School into B invert 49.9 size 150
    manhole A ground 52.4
    manhole B ground 52
    manhole C ground 52.3
    plant Works ground 51.4 invert 48.5
    pipe A B length 40 size 150
      drain Shop at 0.65 invert 51.6 size 100
    pipe C B length 30 size 150
    pipe B Works length 45 size 225
      drain Farm into C invert 50.7 size 150
      drain Lodge at 19.55 invert 50.8 size 100
      crossing Gas at 20 top 50.9 size 200
    """
  stdout = """
    Sewer to Works

    DRAINS BY GRAVITY: the pipe from B reaches Works at 49.575, 1.075 above the inlet at 48.500.

    Run 1: A to Works

    Manhole  Distance  Ground level  Invert in  Invert out   Drop  Trench depth in  Trench depth out
    A           0.000        52.400          -      51.040      -                -             1.360
    B          40.000        52.000     50.640      49.825  0.815            1.360             2.175
    Works      85.000        51.400     49.575           -      -            1.825                 -

    Pipe        Size (mm)  Length   Fall    Slope  Deepest trench
    A to B            150  40.000  0.400  1:100.0           1.360
    B to Works        225  45.000  0.250  1:180.0           2.175

    Gas at 60.000, top 50.900: the sewer passes under it, 0.745 clear (needs 0.300).
    Drain from Shop at 0.650: it arrives at 51.600, 0.416 above the sewer's crown.
    Drain from School into B: it arrives at 49.900, 0.075 above the outlet.
    Drain from Lodge at 59.550: it arrives at 50.800, 0.858 above the sewer's crown.

    Run 2: C to B

    Manhole  Distance  Ground level  Invert in  Invert out   Drop  Trench depth in  Trench depth out
    C           0.000        52.300          -      50.680      -                -             1.620
    B          30.000        52.000     50.380      49.825  0.555            1.620             2.175

    Pipe    Size (mm)  Length   Fall    Slope  Deepest trench
    C to B        150  30.000  0.300  1:100.0           1.620

    Drain from Farm into C: it arrives at 50.700, 0.020 above the outlet.

    """
  check_report(input, stdout, exit_code: 0)
}

test "a drain is named as the cause, and each one to pump is listed" with scenarios {
  input = limits_150 + """
    step 0.02
    manhole A ground 52.4
    manhole B ground 52
    plant Works ground 51.4 invert 49.3
    drain School into A invert 49.8 size 150
    pipe A B length 40 size 150
      drain Lodge at 30 invert 49.97 size 100
    pipe B Works length 40 size 150
      drain Cellar at 10 invert 49.749 size 100
    """
  stdout = """
    Sewer to Works

    TOO LOW: the pipe from B reaches Works at 48.960, 0.340 below the inlet at 49.300.
      Forced down by the drain from School, which arrives at 49.800 in A.
      The line is down to 49.380 at B. From there, the flattest permitted slopes take 0.400, and the least drops at manholes take 0.020.
      To reach the plant, pump the drain from School.
      To reach the plant, pump the drain from Cellar.
      It would then arrive at 49.300, level with the inlet.

    Run 1: A to Works

    Manhole  Distance  Ground level  Invert in  Invert out   Drop  Trench depth in  Trench depth out
    A           0.000        52.400          -      49.780      -                -             2.620
    B          40.000        52.000     49.380      49.360  0.020            2.620             2.640
    Works      80.000        51.400     48.960           -      -            2.440                 -

    Pipe        Size (mm)  Length   Fall    Slope  Deepest trench
    A to B            150  40.000  0.400  1:100.0           2.620
    B to Works        150  40.000  0.400  1:100.0           2.640

    Drain from School into A: it arrives at 49.800, 0.020 above the outlet.
    Drain from Lodge at 30.000: it arrives at 49.970, 0.340 above the sewer's crown.
    Drain from Cellar at 50.000: it arrives at 49.749, 0.339 above the sewer's crown.

    """
  check_report(input, stdout, exit_code: 1)
}

test "a drain that forces the line under a main has to be pumped" with scenarios {
  input = one_pipe(:street, "ground 51.4 invert 49") + """
      drain Cellar at 55 invert 49.75 size 100
      crossing Gas at 30 top 49.7 size 200
      drain Lodge at 5 invert 50.45 size 100
    """
  stdout = """
    Sewer to Works

    TOO LOW: the pipe from A reaches Works at 48.739, 0.261 below the inlet at 49.000.
      Forced down by Gas, at 30.000 along the pipe from A to Works, which has to pass 0.300 under it.
      Without that crossing, it would arrive at 49.550, 0.550 above the inlet at 49.000.
      To reach the plant, pump the drain from Lodge.
      It would then arrive at 49.517, 0.517 above the inlet at 49.000.

    Run 1: A to Works

    Manhole  Distance  Ground level  Invert in  Invert out  Drop  Trench depth in  Trench depth out
    A           0.000        52.000          -      49.339     -                -             2.661
    Works      60.000        51.400     48.739           -     -            2.661                 -

    Pipe        Size (mm)  Length   Fall    Slope  Deepest trench
    A to Works        150  60.000  0.600  1:100.0           2.661

    Gas at 30.000, top 49.700: the sewer passes under it, 0.300 clear (needs 0.300).
    Drain from Lodge at 5.000: it arrives at 50.450, 1.011 above the sewer's crown.
    Drain from Cellar at 55.000: it arrives at 49.750, 0.811 above the sewer's crown.

    """
  check_report(input, stdout, exit_code: 1)
}

test "a line that's too low even with no drains is said to be" with scenarios {
  input = one_pipe(:street, "ground 51.4 invert 49.8") + """
      crossing Gas at 30 top 50.5 size 180
      drain Cellar at 10 invert 50.3 size 100
    """
  stdout = """
    Sewer to Works

    TOO LOW: the pipe from A reaches Works at 49.559, 0.241 below the inlet at 49.800.
      Forced down by Gas, at 30.000 along the pipe from A to Works, which has to pass 0.300 under it.
      Without that crossing, it would arrive at 49.650, 0.150 below the inlet at 49.800.
      Even with no crossings, it would arrive at 49.650, 0.150 below the inlet at 49.800, forced down by the drain from Cellar, which arrives at 50.300, 10.000 along the pipe from A to Works.
      Even with no drains, it would arrive at 49.559, 0.241 below the inlet at 49.800, forced down by Gas, at 30.000 along the pipe from A to Works, which has to pass 0.300 under it.

    Run 1: A to Works

    Manhole  Distance  Ground level  Invert in  Invert out  Drop  Trench depth in  Trench depth out
    A           0.000        52.000          -      50.159     -                -             1.841
    Works      60.000        51.400     49.559           -     -            1.841                 -

    Pipe        Size (mm)  Length   Fall    Slope  Deepest trench
    A to Works        150  60.000  0.600  1:100.0           1.841

    Gas at 30.000, top 50.500: the sewer passes under it, 0.300 clear (needs 0.300).
    Drain from Cellar at 10.000: it arrives at 50.300, 0.091 above the sewer's crown.

    """
  check_report(input, stdout, exit_code: 1)
}
