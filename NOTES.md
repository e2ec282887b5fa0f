# Notes

## Open questions
- **Which end of a pipe should be shallow, when both can't be?** To get under a main, a pipe can
  start high and dive, or start low and stay flat. It stays flat here, because that keeps its
  downstream end highest, and so never gives away height that the plant may need. The price is a
  drop and a deeper trench at its upstream manhole. Another manhole just before the main avoids that.
- **What does a trench depth reach to?** Here it's the invert (the inside bottom of the pipe), so
  that it's the difference of two printed levels. The wall and any bedding are extra.

## Rules that must always hold
1. No pipe runs uphill. Each one falls, within the slopes that I permit.
2. No manhole's outlet is higher than any of its inlets.
3. Every pipe stays buried under my cover, all along its length.
4. Every pipe misses the cables and mains that it crosses, by my clearance.
5. No pipe is deeper than my limits make it, so I'm never told that the line is too low when some
   other set of levels would have reached the plant.
6. The printed levels, falls, drops and depths agree exactly, to the millimeter.
7. If the line arrives too low, the sheet says so, and names the constraint that forced it down.
