# Gravity Sewer Long Section

This program is for an engineer who is sketching a sewer that has to reach a treatment plant by
gravity alone. You describe the manholes, the ground, the pipes and your limits in a text file, called
the *survey*. The program lays each pipe as shallow as it can, so that it picks up its drains, stays
buried and misses the cables and mains that it crosses.

It prints a *report* of the levels, and draws the sewer from the side on an SVG *sheet*. If the sewer
arrives too low for the plant, both name the constraint that forced it down, and any drains to pump.

## A first sewer
This survey is in `examples/back-lane.txt`. It has two pipes, which lead from manhole A through B to
the plant. Sizes and walls are in millimeters, and levels and distances are in meters. An *invert* is
the level of the inside bottom of a pipe, and its *crown* is the inside top. The *cover* is the least
soil over a pipe, and the *clearance* is the least gap between it and a cable or a main.

    title Back Lane
    cover 1.2
    clearance 0.3
    size 150 flattest 1:100 steepest 5% wall 10
    manhole A ground 52.4
    manhole B ground 51.9
    plant Works ground 51.5 invert 48.5
    pipe A B length 45 size 150
      ground at 20 level 51.6    # a ditch
      drain Cellar at 30 invert 50.2 size 100 length 12.5 slope 1:60
    pipe B Works length 60 size 150
      crossing "Gas main" at 12 top 50.3 size 180
    drain School into B invert 50.4 size 150

Build the program once, and then run it on the survey:

    stet release -o out/long-section
    out/long-section examples/back-lane.txt --svg out/back-lane.svg

That saves the sheet as `out/back-lane.svg`, which you can open in a browser, and prints this report:

    Back Lane

    DRAINS BY GRAVITY: the pipe from B reaches Works at 49.091, 0.591 above the inlet at 48.500.

    Run 1: A to Works

    Manhole  Distance  Ground level  Invert in  Invert out   Drop  Trench depth in  Trench depth out
    A           0.000        52.400          -      50.141      -                -             2.259
    B          45.000        51.900     49.691      49.691  0.000            2.209             2.209
    Works     105.000        51.500     49.091           -      -            2.409                 -

    Pipe        Size (mm)  Length   Fall    Slope  Deepest trench
    A to B            150  45.000  0.450  1:100.0           2.259
    B to Works        150  60.000  0.600  1:100.0           2.409

    Gas main at 57.000, top 50.300: the sewer passes under it, 0.388 clear (needs 0.300).
    Drain from Cellar at 30.000: it arrives at 49.991, 0.000 above the sewer's crown.
    Drain from School into B: it arrives at 50.400, 0.709 above the outlet.

The verdict comes first, and says whether the sewer reaches the plant. Each pipe that ends at the
plant gets one, for the *line* of all the pipes that drain through it.

The tables follow, one pair for each *run*. A run is a chain of pipes from the top of a branch down to
the plant, or to the manhole where it joins another run. A pipe's *fall* is the height that it loses
along its length, and a *drop* is the height that's lost inside a manhole. The last lines give the gap
at each crossing and drain, with distances from the top of the run. Here the cellar's drain has no
height to spare, since it's what sets the sewer's depth.

`examples/mill-lane.txt` is a larger sewer, with three runs. To see a line that's too low, raise its
plant's inlet:

    sed 's/invert 48.20/invert 48.60/' examples/mill-lane.txt | out/long-section - --svg out/low.svg

## What to watch for
- **List a main under each pipe that it crosses.** A pipe is kept clear only of the crossings that are
  listed under it.
- **Run the program again after each change.** The reasons may not name everything that holds a line
  too low, such as a second branch.
- **Give different names to two crossings of one pipe that have the same `at`.** The reasons give only
  a name and a distance, so they don't tell two such crossings apart if they share a name.
- The program doesn't check that the pipes are large enough for the flow.

## The command
Give `-` as the survey to read it from standard input. `--svg -` prints the sheet in place of the
report. The exit code is 0 if the sewer reaches the plant, 1 if it's too low, 2 for a mistake in the
survey or the command, and 3 if output was lost. The sheet is saved even if the sewer is too low.

The sheet replaces a file only if it's empty, or begins with `<svg` after any byte order mark, white
space and one `<?xml …?>` declaration. Any other file is left untouched, with exit code 2, even an
SVG that begins with a comment.

## The survey
`size`, `wall`, `width` and `shaft` are in whole millimeters. Other numbers are in meters, to three
decimals. A word that starts with `#` begins a comment. Put a name in quotes if it has spaces or
starts with `#`, and likewise a title such as `"Phase #2"`. A line with `at` belongs to the pipe
above it, and `at` is measured from its upstream manhole. Other lines can come in any order.

| Line | What it gives |
|-|-|
| `title WORDS` | The heading. Optional. |
| `cover M` | The least soil over the outside of a pipe. |
| `clearance M` | The least vertical gap between the outside of a pipe and what it crosses. It's also the least gap, on plan, between a crossing and a shaft or a drain. |
| `step M` | The least drop through a manhole. It's 0 if left out. |
| `backdrop M` | The smallest drop that's worth building. A smaller one is taken up in the pipe that comes in. It's 0 if left out. |
| `shaft MM` | The outside width of every manhole, including the plant's. It's 0 if left out. It changes no length, level or drawing. |
| `match crowns` | That a larger outlet's crown must be no higher than its inlets'. The default is `match inverts`. |
| `size MM flattest SLOPE steepest SLOPE [wall MM]` | An inside diameter, and the slopes that it permits. |
| `manhole NAME ground M` | A manhole. Exactly one pipe has to leave it. |
| `plant NAME ground M invert M [confirmed]` | The existing inlet. A pipe has to arrive at or above its `invert`, which is a level and not a depth. |
| `pipe FROM TO length M size MM [cover M]` | A straight pipe, in the direction of flow. |
| `ground at M level M` | A dip or a rise. The ground is straight between the levels that you give. |
| `crossing NAME at M top M size MM [width MM] [clearance M] [under] [confirmed]` | A cable or a main. `top` is a level and not a depth. `size` is its outside height, and its width too unless that's given. With `under`, the sewer may not pass over it. |
| `drain NAME at M invert M size MM [length M slope SLOPE] [confirmed]` | A house's drain or an old sewer. It starts at the level `invert`, and *arrives* lower by its fall over `length` at `slope`, rounded up to a millimeter. The sewer's crown is no higher than that. `size` is its inside diameter, and needs no `size` line. |
| `drain NAME into MANHOLE …` | The same, but as an inlet of a manhole other than the plant, so `step` and `match crowns` apply. |

## What's refused
A plant is refused if its invert is above its own ground, or more than 10 m below it, unless it's
`confirmed`. A wrong invert within 10 m below the ground goes unnoticed.

A crossing is refused if its top is more than 10 m below the ground at its `at`, or its underside is
above that ground. It's refused too if its `size` or `width` is less than 10, as that was probably
meant as meters. For a real tunnel, overhead line or thin wire, add `confirmed`, which lifts both
checks and does nothing else. A wrong `top` inside that range goes unnoticed, as a depth may on
low-lying ground, and so does a wrong size of 10 or more. No other size gets this check.

A crossing is also refused if either edge is nearer, on plan, than its clearance to the shaft at
either end of its pipe. That's so at any level, and even if it's `confirmed`. A shaft is centered on
the pipe's end. Without `shaft` a manhole is a point, and only the two manholes of the crossing's
own pipe are checked.

A drain is refused if it arrives above the ground or more than 10 m below it, unless it's
`confirmed`. On plan, an `at` drain is as wide as its size. It's refused if it reaches into a shaft
or past its pipe's end, or is within the clearance of one of that pipe's crossings. **A drain's own
cover and route aren't checked.**

A drain is also refused if an earlier one, anywhere in the survey, has exactly the same name.
Crossings may share a name, with each other or with a drain.

## Small drops
The levels are first chosen without `backdrop`. Then, wherever a pipe's drop into a manhole is less
than `backdrop`, the pipe keeps its start, and its end is lowered until the drop is the least that
`step` and `match crowns` allow it. A drop of exactly `backdrop` stays, and each pipe into a junction
is judged by itself. A pipe that ends at the plant doesn't move, and nor does a drain's arrival.

**A pipe is left just as it was, with its small drop, if it would then be too steep, or within the
clearance of a crossing.** Only the table's drop shows that.

The tables, the gaps in the notes and the drawing use the new levels. The verdicts, their reasons and
the exit code are the same as without `backdrop`.

## What to move
If a crossing forces a line too low, you're told where it would arrive "Without that crossing". If the
pipe also "can't lie flatter" because of a second one, the first is named, with its distance along its
own pipe, as in "Without Gas at 50.000".

## What to pump
If a line is too low, its drains are taken away, and then put back in the order that you wrote them.
Each one that would make the line too low is left out, and named as one to pump. That isn't always
the fewest pumps, but none on the list can be spared. If the line is too low even with no drains,
you're told so instead. The tables, the drawing and the exit code are always those with every drain.

## How long it takes
A too-low line of 500 pipes and 2,000 drains takes under ten seconds. That's promised for pipes of up
to 100 m each, on level ground or a hillside, with a ground level as often as every 0.25 m, whether
smooth or rough. Longer pipes take longer, and no time is set for one of a kilometer or more.

## What's proved
In short, it's proved that the levels keep your limits and pick up your drains, and that no others in
whole millimeters could do so and reach the plant higher. It's also proved that a line counts as too
low exactly when it's below the inlet, and that the printed levels and falls agree to the millimeter.
The reasons, the drains to pump and the refusals are partly proved, as set out below. Reading the
survey, the wording and the drawing are only tested, on examples and on generated sewers.

The proofs start from the manholes, pipes, drains and limits as they were read, and end at the
numbers that are worked out from them. Reading the survey, and putting the right number and the right
words in each place on the page, are only tested.

**The levels.** Every sewer gets levels, with no crash or endless loop. With their small drops taken
up, they keep these rules:
- Every pipe falls, within its permitted slopes.
- Each pipe drains into the one that leaves the manhole where it ends, or into the plant.
- No manhole's outlet is higher than any of its inlets, and the step and crowns are respected.
- Every pipe has its cover all along its length.
- Every pipe has its clearance across the whole width of each crossing that's listed for it. It goes
  under each one that's marked `under`.
- Every drain can fall in. Along a pipe, it arrives at or above the crown. At a manhole, it counts as
  an inlet.
- No other levels, in whole millimeters, keep your limits, pick up the drains and reach the plant
  higher. So if these are too low for it, all others are too.

**Small drops.** The levels that are chosen first don't depend on `backdrop`. In them, each pipe ends
as high as your limits and drains allow, and starts as high as it can with that end. From there:
- No start moves, and nor does a pipe that ends at the plant.
- An end moves only if its drop was less than `backdrop`, and then only to the least drop.
- Every such drop is taken up, unless the pipe would be too steep or too near a crossing.

**Levels that look like slips.** A crossing, a drain's arrival or the plant's invert fails the check
on its level exactly when it's wholly above the ground, or more than 10 m below it. That each
unconfirmed one gets the check, against the right ground, is only tested.

**The verdicts.**
- Each pipe that ends at the plant has one, and no other pipe has any. It's counted as too low
  exactly when it's below the inlet.
- The constraint after "Forced down by" is on a pipe of that line. From that pipe to the plant, the
  line takes the flattest slopes and the least drops, and their totals are right.
- While the line stays under that constraint, it can't arrive higher, even with all other crossings
  and ground out of the way.
- Less is proved if you're also told that the pipe "can't lie flatter" because of a crossing. Then the
  two together keep it from ending exactly one millimeter higher. Something else may be what keeps
  it from ending higher still.

It isn't proved that the pipe had to take that side of a crossing. Something else may have put it
there, and naming that is only tested.

**The drains to pump.**
- Without them, the line reaches the plant, and the arrival that's given is the highest possible.
- With any one of them put back, no levels within your limits reach the plant.

Gathering that line's pipes and drains, and taking the drains in your order, are only tested.

**The tables and notes.**
- Each pipe is shown with the survey's ground and the design's levels, with small drops taken up.
- As they're printed, the levels, falls, drops and depths agree exactly, and so do the distances and
  lengths.
- Slopes are rounded to the nearest tenth, deepest trenches up, and gaps down.
- A crossing's gap is measured on the side that the pipe passes, and is at least the clearance. A
  drain's gap is never negative.

That a printed slope is its own pipe's, and that a note says "over" or "under" rightly, are only
tested.

## What's only tested
- Reading the survey, working out where each drain arrives, and putting the pipes in order. The order
  is also checked on every run.
- Which of several mistakes is reported.
- Which crossings are refused as too small, and the message.
- Which crossings are refused as too near a shaft, and the message. The type of a pipe also rules out
  any that's too near its shafts, as they were read.
- Which drains are refused as too near a shaft or a crossing, or for their names, and the messages.
- That `backdrop` changes no word of a verdict or its reasons.
- The report: that each pipe is in one run, and that each figure and sentence is right and in its
  place. That includes where the line would arrive without a crossing or with no drains, which
  crossing that means, what first forces it too low, and that no later pipe has a constraint that
  binds. It's compared with a model that tries every level, on tiny generated sewers. Which of a
  pipe's constraints is named when they tie has only examples.
- The sheet, which is read back and measured on generated sewers, both tiny and full-size: its tables
  and verdicts, that things are drawn and ringed where they belong, that no texts overlap, and that
  nothing is painted over a crossing except another that's no larger. The widths of text are checked
  only against samples of a few alphabets.
- That each crossing, drain, pipe, manhole, ring and text has a fill or an outline that stands out
  from the fills behind it. The colors are worked out from the sheet's styles, as no test renders it.
- Which files the sheet replaces, and that it's never saved over a survey.
- The exit codes, and that the rest of the program finishes without a crash, on surveys of up to
  10,000 pipes.
- The ten seconds, on level ground and on hillsides that are even, rough, hollow, humped, furrowed or
  terraced.
