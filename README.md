# Gravity Sewer Long Section

Sets the depths of a branching gravity sewer so that it drains, stays buried and misses the cables
and mains that it crosses. It prints a report, and draws each run from the side on an SVG sheet. If
the line arrives too low for the plant, both name the constraint that forced it down.

    stet release -o out/long-section
    out/long-section examples/mill-lane.txt --svg out/mill-lane.svg

To see a line that's too low, raise the plant's inlet:

    sed 's/invert 48.20/invert 48.60/' examples/mill-lane.txt | out/long-section - --svg out/low.svg

`--svg -` prints the sheet in place of the report. The exit code is 0 if the sewer reaches the
plant, 1 if it's too low, 2 for a mistake in the survey or the command, and 3 if output was lost.

## The survey

    title Back Lane
    cover 1.2
    clearance 0.3
    size 150 flattest 1:100 steepest 5% wall 10
    manhole A ground 52.4
    manhole B ground 51.9
    plant Works ground 51.5 invert 48.5
    pipe A B length 45 size 150
      ground at 20 level 51.6    # a ditch
    pipe B Works length 60 size 150
      crossing "Gas main" at 12 top 50.3 size 180

`size`, `wall` and `width` are in whole millimeters. Other numbers are in meters, to three decimals.
Put a name that has spaces in quotes. `ground` and `crossing` belong to the pipe above them, and `at`
is measured from its upstream manhole. Other lines can come in any order.

| Line | What it gives |
|-|-|
| `title WORDS` | The heading. Optional. |
| `cover M` | The least soil over the outside of a pipe. |
| `clearance M` | The least vertical gap between the outside of a pipe and what it crosses. |
| `step M` | The least drop through a manhole. It's 0 if left out. |
| `match crowns` | That a larger outlet's crown must be no higher than its inlets'. The default is `match inverts`. |
| `size MM flattest SLOPE steepest SLOPE [wall MM]` | An inside diameter, and the slopes that it permits. |
| `manhole NAME ground M` | A manhole. Exactly one pipe has to leave it. |
| `plant NAME ground M invert M` | The existing inlet. A pipe has to arrive at or above its invert. |
| `pipe FROM TO length M size MM [cover M]` | A straight pipe, in the direction of flow. |
| `ground at M level M` | A dip or a rise. The ground is straight between the levels that you give. |
| `crossing NAME at M top M size MM [width MM] [clearance M] [under]` | A cable or a main. `top` is a level and not a depth. `size` is its outside height, and its width too unless that's given. With `under`, the sewer may not pass over it. |

## What's proved
For every network, the levels that are worked out keep these rules:
- Every pipe falls, within its permitted slopes.
- No manhole's outlet is higher than any of its inlets, and the step and crowns are respected.
- Every pipe has its cover all along its length, and its clearance across the whole width of each
  crossing.
- No other whole-millimeter levels within the limits end any pipe higher. So if these are too low
  for the plant, all others are too. Given its end, no pipe could start higher.
- A pipe that ends at the plant is counted as too low exactly when it's below the inlet.
- Writing millimeters as meters loses nothing.

## What's only tested
- Reading the survey into a network, including which pipe drains into which.
- That the printed levels, falls, drops and depths are those of the design, and agree exactly. The
  report is compared with a model that tries every level, on generated sewers.
- Which constraint is named. On generated sewers, it has to force the line just as low by itself.
  The case of a pipe that goes over one crossing and then under another has only examples.
- The drawing, and that the program finishes, on surveys of up to 10,000 pipes.

It doesn't check that the pipes are large enough for the flow.
