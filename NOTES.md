# Notes

## Open questions
- What if two crossings of one pipe have the same name and the same `at`, one above the other? The
  reasons give only a name and a distance, so they don't tell those two apart.

## Rules that must always hold
1. No pipe runs uphill. Each one falls, within the slopes that I permit.
2. No manhole's outlet is higher than any of its inlets, including the drains into it.
3. Every pipe stays buried under my cover, all along its length.
4. Every pipe misses the cables and mains that it crosses, by my clearance.
5. No pipe is deeper than my limits and drains make it, so I'm never told that the line is too low
   when some other set of levels would have reached the plant. `backdrop` is one of my limits.
6. The printed levels, falls, drops and depths agree exactly, to the millimeter.
7. If the line arrives too low, the sheet says so, and names the constraint that forced it down.
8. Every crossing can be seen on the sheet. Only another crossing that's no larger may overlap it.
9. No crossing wholly above the ground, or more than 10 m below it, is accepted unless I confirmed it.
10. No accepted survey has a crossing within its clearance of either of its pipe's shafts.
11. Every drain can fall into the sewer.
12. Without the drains that I'm told to pump, the line reaches the plant. With any one of them put
    back, it doesn't.
13. `backdrop` moves no pipe's start, and changes no verdict, none of its reasons, and no exit code.
14. A pipe's end moves only if its drop was less than `backdrop`, and then only to the least drop that
    I allow.
15. The sheet replaces only a file that's empty or begins as SVG.
16. Unless I confirmed it, no plant's invert is accepted above its ground or more than 10 m below it,
    and no crossing under 10 mm high or wide.
17. Each arrival "without" a crossing is for the one that its sentence names, or else for the last one
    named before it.

## Other rules
- A pipe goes over or under a crossing, whichever lets it end higher. There's no limit on depth.
- To get under a main, a pipe starts low and stays flat, which keeps its downstream end highest.
- A trench depth reaches to the invert. The wall and any bedding are extra.
- A drop goes in a manhole wherever the outlet has to start lower: at a junction, before a crossing
  or a dip, or above ground that's steeper than the pipe may be. The plant takes any spare height.
- The drop that's compared with `backdrop` is the table's, from invert to invert, even with
  `match crowns`. Taking it up may move a pipe from over a crossing to under it, if it's clear there.
- Lengths are on plan. A pipe's cover, clearance and height are measured vertically.
- A crossing has to fit within its pipe's length, and is only checked against that pipe. If it's too
  near both shafts, the message names the upstream one.
- An odd width, of a crossing, a drain or a shaft, is taken as a millimeter more, so that its edges
  are whole.
- A drain that overlaps a crossing on plan is refused, even if the clearance is 0. Drains aren't
  checked against each other. A drain's `length`, like a pipe's, can't be 0.
- Drains' names are compared exactly, without their quotes, so `Lodge` and `lodge` are two names.
- An unlikely invert at the plant, and then a crossing's unlikely size or width, is reported only if
  the survey has no other mistake. A width is judged as it's written, so 9 is too small.
- Cover and clearance have no defaults. A survey that needs one and doesn't give it is refused.
- A number finer than a millimeter, or beyond 10 km, is refused. So is a pipe with no fall in whole
  millimeters between its permitted slopes, and a slope outside 1:1 to 1:1000000.
- A line of the survey ends with LF or CR LF. Any other line break inside one is refused, even in a
  comment.
- Several pipes may end at the plant. Each gets its own verdict.
- For a line that's too low, the sheet first names the constraint that sets its level. That's the
  last one that binds, and only one if several tie. The cover is named before a drain at the same
  place. The place is given along its pipe, as in the survey, while a table's distances are along
  the run.
- If that involves a crossing, the sheet also names and rings whatever else first made the line too
  low. That's the cover or a drain, if it's too low with no crossings. Otherwise it's the crossing
  that takes it below the inlet when they're put back one by one, working downstream.
- A crossing that's listed twice, alike in every figure, counts as one in an arrival "without" it.
- Being a drain to pump, or the constraint after "Even with no drains", doesn't get a thing ringed.
- When a pipe is squeezed over one crossing and under something else, those two are named. A third
  constraint that only closes a slot of under a millimeter between them is a tie, so it's named only
  if it's what first makes the line too low.
- At a junction, the branch that has come furthest carries on as the run. Runs are listed longest
  first, and one of more than ten pipes is drawn in parts. The whole sheet has one pair of scales.
- Manholes and small crossings are drawn larger than life, so a crossing near a manhole is drawn in
  front of it. Crossings that are close together are drawn where they belong, so they may overlap,
  but each has its own label and note.
- Drains are drawn larger than life too, behind any crossing. Where a run is drawn in parts, each part
  has its own notes, and an `into` drain is in the part that has its manhole's outlet.
- A printed slope is rounded to a tenth, a gap is rounded down, and a deepest trench is rounded up.
- The sheet is still saved when the line is too low.
- A file with only a byte order mark and white space counts as empty, so the sheet replaces it. One
  with only an XML declaration is refused, and so is SVG in UTF-16.
