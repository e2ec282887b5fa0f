# Reviews

## 2027-01-07, at a6550c2
No wrong level, verdict or drawing was found, and no panic. There's one minor bug, of speed.

### What was tried
- About 6,000 random branching sewers of up to 7 full-size pipes, with dips, crossings, drains, `step`,
  `match crowns` and `backdrop`, against a model written for this review. Levels, gaps, trench depths,
  the arrivals in the reasons, pump lists and exit codes all agreed. `backdrop` changed no verdict.
- Odd numbers, names that look like keys or markup, other alphabets and line ends, a survey given
  twice or cut at every byte, and the program's output piped back in.
- Saving the sheet over a survey by name, by a soft or a hard link, and in other encodings. Each was
  refused. One sheet with drains, a backdrop and a ring was looked at in a browser.
- Lines, trees and junctions of 10,000 pipes and 40,000 drains, each done in about a second.

### Bug: a too-low line of 500 pipes and 2,000 drains can take well over ten seconds
The input is a hillside at 8%, with a ground level every half meter, as from a terrain model:

    awk -v gap=0.5 'BEGIN {
      print "cover 1\nsize 200 flattest 1:200 steepest 1:10\nplant M0 ground 10 invert 8.5"; g[0] = 10
      for (i = 1; i <= 500; i++) { to = int(i / 2); g[i] = g[to] + 8
        printf "manhole M%d ground %d\npipe M%d M%d length 100 size 200\n", i, g[i], i, to
        for (a = gap; a < 100; a += gap) printf "ground at %.2f level %.3f\n", a, g[i] - 0.08 * a
        for (k = 1; k <= 4; k++)
          printf "drain D%d-%d at %d invert %.3f size 100\n", i, k, 20 * k, g[i] - 1 - 2.1 * k
      } }' | tmp/main - --svg tmp/hill.svg

It should take under ten seconds, as README.md and the ticket for drains both say, with no condition
on the ground. The program from `stet build` took 16 s, and 32 s with `gap=0.25`. A release wasn't
timed. With `gap=100`, which is the same ground without the points, it took 0.2 s, and gave the same
verdict: pump D1-4.

Single pipes that are longer than any real one are slower still. A too-low pipe of 1 km at 5%, with
a ground level every meter and 249 ever deeper drains, took 59 s. One of 10 km with 999 crossings
took 77 s.

### Gaps for the owner to decide
None of these breaks a rule, but each was tried, and could mislead. The worst come first.
1. **The plant's `invert` isn't checked for being a depth,** as a crossing's or a drain's level is.
   `plant W ground 51.5 invert 2.5` gives "DRAINS BY GRAVITY … 47.440 above the inlet", and exit 0.
2. **On low ground, a depth passes for a crossing's `top`.** Under ground at 10, `top 1.2` gives
   "7.549 clear", though the sewer runs through a main that's 1.2 down.
3. **Without `shaft`, a manhole may be sunk onto a main.** A main at levels 7.8 to 8.0, whose edge is
   0.3 from the center of a manhole that goes down to 7.9, is called "0.653 clear".
4. **A survey that's cut short may still be accepted.** examples/mill-lane.txt without its last line
   loses the gas main. Cut at `cover 0.`, it also lays that pipe with no cover. Both exit with 0.
5. **`backdrop` says nothing when it meets a crossing.** With `backdrop 0.3`, a drop of 0.250 stays if
   a main is in the way (the open question in NOTES.md). With `backdrop 1`, a pipe that passed over
   a cable was moved under it. Only the table and the crossing's note show either.
6. **A drain's own cover isn't checked, and nor are drains against each other.** One that arrives at
   ground level is accepted, and so are two at the same place and level.
7. **Nothing warns of a pipe that narrows, or of a very deep trench.** A 600 may drain into a 150,
   and a ground level of 516 typed for 51.6 gives a trench of 465.760, with exit 0.
8. **`--svg` replaces any file that starts with a tag,** such as a LandXML export.

## 2027-01-08, at 9dabcc3
This looked where the review above didn't. No wrong level, exit code or drawing was found, and no
panic. There's one bug, in the wording of a too-low line's reasons.

### What was tried
- 6,000 random sewers of up to 30 pipes, each moved to three other datums, two with negative levels,
  and each with its lines shuffled. Falls, depths and verdicts never changed. The reasons were also
  read against the tables and notes.
- 30,000 surveys with extreme numbers, wrong words, repeated lines or loops. About 3,900 got a
  well-formed sheet, and the rest were refused in one line.
- 300 sheets measured in Chromium, half of them with long names in five alphabets. No text overlapped
  another or left its box, and nothing was cut off.
- Odd command lines, named pipes, a full or closed output, dangling and looped links, a save that
  fails halfway, and 40 saves of one sheet at once. No sheet was left half-written.
- The slow case above, as a release. It's no faster: 17 s, and 33 s with `gap=0.25`.

### Bug: "Without that crossing" points at the wrong crossing when a pipe is squeezed between two

    cover 1
    clearance 0.3
    size 200 flattest 1:200 steepest 1:10
    manhole A ground 50
    plant W ground 50 invert 47.7
    pipe A W length 60 size 200
    crossing Culvert at 10 top 48 size 900
    crossing Gas at 50 top 48.4 size 200 under

The report and the sheet both say:

    Forced down by Gas, at 50.000 along the pipe from A to W, which has to pass 0.300 under it.
    That pipe can't lie flatter, as it has to pass over Culvert.
    Without that crossing, it would arrive at 48.500, 0.800 above the inlet at 47.700.

That reads as saying that moving the culvert, which was named last, gets the line to the plant. It
doesn't: without the Culvert line, the sewer arrives at 47.649, still 0.051 too low. 48.500 is the
arrival without Gas, so the figure is right, but the reader has to be told that it's for Gas, or she
may divert the wrong service. None of the owner's cases has the sentence "can't lie flatter".

### More gaps for the owner to decide
None of these breaks a rule, but each was tried. The worst come first. Where figures are given, the
limits are those of the survey above, and the ground is at 50.
1. **A crossing's `size` typed in whole meters is taken as millimeters.** For a main of 1 m,
   `top 48.9 size 1` gives "passes under it, 0.300 clear" and exit 0, with the sewer through the
   middle of the real main. No note or table prints a crossing's size.
2. **A crossing is checked only against the pipe that it's listed under.** Of two like pipes into
   the plant, one went under a main 5 m from it, at levels 48.5 to 48.7. The other was laid at those
   very levels, with no word. README.md doesn't tell her to list it under each pipe that it crosses.
3. **The order of the drains can turn one pump into ten.** Take a pipe of 100 m to an inlet at 47,
   with `crossing Culvert at 50 top 47.6 size 900`, `drain Mill into A invert 48.2 size 100`, and ten
   drains at 89 to 98 with `invert 47.7`. With Mill written first, she's told to pump all ten. With
   Mill last, only Mill. README.md warns that it may not be the fewest, but the sheet doesn't.
4. **A dip that pushes the line under a main isn't named.** Take two pipes of 50 m to an inlet at
   47.5, with `crossing Main at 25 top 47.9 size 600` on the second. They drain, with 0.800 to spare.
   With `ground at 25 level 49.5` on the first, they're 0.827 too low, and only Main is blamed.
5. **A second branch that's also too low may go unmentioned,** so mending what's named isn't enough.
   If the cover holds both down, only the lower is named. If crossings do, whether the other is named
   depends on the order of the lines. Shuffling changed the reasons of 27 of 2,630 too-low sewers,
   leaving aside the drains to pump.
6. **Two drains may have names that look the same:** `Lodge` and `"Lodge "`, or `Café` with its accent
   encoded in two ways. Then she can't tell from the name which to pump.
