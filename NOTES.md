# Notes

## Rules that must always hold
1. No pipe runs uphill. Each one falls, within the slopes that I permit.
2. No manhole's outlet is higher than any of its inlets, including the drains into it, and every drain
   along a pipe can fall into the sewer.
3. Every pipe stays buried under my cover, all along its length.
4. Every pipe misses the cables and mains that it crosses, by my clearance. No accepted survey has a
   crossing within its clearance of either of its pipe's shafts.
5. No pipe is deeper than my limits and drains make it, so I'm never told that the line is too low
   when some other set of levels would have reached the plant. `backdrop` is one of my limits.
6. The printed levels, falls, drops and depths agree exactly, to the millimeter.
7. If the line arrives too low, the sheet says so, and names the constraint that forced it down.
8. Each arrival "without" a crossing is for the one that its sentence names, or else for the last one
   named before it.
9. Without the drains that I'm told to pump, the line reaches the plant. With any one of them put
   back, it doesn't.
10. `backdrop` moves a pipe's end only if its drop was less than `backdrop`, and then only to the least
    drop that I allow. It moves no start, and changes no verdict, none of its reasons, and no exit code.
11. Unless I confirmed it, no crossing or plant's invert is accepted wholly above its ground or more
    than 10 m below it, and no crossing under 10 mm high or wide.
12. Every crossing can be seen on the sheet. Only another crossing that's no larger may overlap it.
13. The sheet replaces only a file that's empty or begins as SVG.

## Other rules

### The survey
- Cover and clearance have no defaults. A survey that needs one and doesn't give it is refused.
- A number finer than a millimeter, or beyond 10 km, is refused. So is a pipe with no fall in whole
  millimeters between its permitted slopes, a slope outside 1:1 to 1:1000000, and a `length` of 0.
- A line of the survey ends with LF or CR LF. Any other line break inside one is refused, even in a
  comment.
- A crossing has to fit within its pipe's length. If it's too near both shafts, the message names the
  upstream one.
- An odd width, of a crossing, a drain or a shaft, is taken as a millimeter more, so that its edges
  are whole. Whether a crossing is too small goes by its width as it's written, so 9 is.
- A drain that overlaps a crossing on plan is refused, even if the clearance is 0. Drains may overlap
  each other.
- Drains' names are compared without their quotes, and `Lodge` and `lodge` are two names.
- Of several mistakes, only the first in this order is reported. Within each step, lines are taken as
  they're written.
  1. A line that can't be split into words.
  2. A mistake in a line other than `pipe`, `ground`, `crossing` and `drain`.
  3. A mistake in one of those four, including a crossing that's too near a shaft.
  4. A crossing's unlikely top.
  5. A drain that has no pipe to join, is too near a shaft or a crossing, or has an unlikely arrival.
  6. No plant, no pipe, a manhole that no pipe leaves, or a loop.
  7. The plant's unlikely invert.
  8. A crossing's unlikely size or width.

### The levels
- Lengths are on plan. A pipe's cover, clearance and height are measured vertically.
- A pipe goes over or under a crossing, whichever lets it end higher. There's no limit on depth. To get
  under a main, it starts low and stays flat, which keeps its downstream end highest.
- A drop goes in a manhole wherever the outlet has to start lower: at a junction, before a crossing
  or a dip, or above ground that's steeper than the pipe may be. The plant takes any spare height.
- The drop that's compared with `backdrop` is the table's, from invert to invert, even with
  `match crowns`. Taking it up may move a pipe from over a crossing to under it, if it's clear there.

### The verdicts
- Several pipes may end at the plant. Each gets its own verdict.
- For a line that's too low, the sheet first names and rings the constraint that sets its level. That's
  the last one that binds, and only one if several tie. A crossing counts from its upstream edge. At
  the same place, the cover is named before a crossing, and a crossing before a drain. The place is
  given along its pipe, as in the survey, while a table's distances are along the run.
- If that involves a crossing, the sheet also names and rings whatever else first made the line too
  low. That's the cover or a drain, if it's too low with no crossings. Otherwise it's the crossing
  that takes it below the inlet when they're put back one by one, working downstream. Nothing else is
  ringed.
- When a pipe is squeezed over one crossing and under something else, those two are named. A third
  constraint that only closes a slot of under a millimeter between them is a tie, so it's named only
  if it's what first makes the line too low.
- A crossing that's listed twice, alike in every figure, counts as one in an arrival "without" it.

### The report and the sheet
- At a junction, the branch that has come furthest carries on as the run. Runs are listed longest
  first, and the whole sheet has one pair of scales.
- A run of more than ten pipes is drawn in parts. Each part has its own notes, and an `into` drain is
  in the part that has its manhole's outlet.
- Manholes, drains and small crossings are drawn larger than life, with crossings in front. Crossings
  that are close together are drawn where they belong, so they may overlap, but each has its own label
  and note.
- A file with only a byte order mark and white space counts as empty, so the sheet replaces it. One
  with only an XML declaration is refused, and so is SVG in UTF-16.
- A trench depth reaches to the invert. The wall and any bedding are extra.
