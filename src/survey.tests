import ./model { arrival_of, edges, ground_along, in_meters }
import ./network { Crossing, GroundPoint, Manhole, PipeSize }
import ./sites { Feed, Kind, Link, Obstacle, Site, random_site }
import ./statements { Mistake }
import ./units { Level, Slope }

// Six lines, so that a line added to it is line 7.
const base = """
  cover 1
  size 200 flattest 1:100 steepest 5% wall 12
  manhole A ground 10.5
  manhole B ground 10
  plant Works ground 9 invert 7
  pipe A B length 50 size 200

  """

const last_pipe = "pipe B Works length 40 size 200"

fn mistake_in(text: Str) -> Text {
  _ = parse(text) catch mistake { return "{mistake}" }
  "no mistake"
}

test "a survey's settings and pipes are read" {
  network = parse("{base}{last_pipe} cover 0.9\ntitle Mill Lane\nstep 0.02\nmatch crowns")
  expect network.title == "Mill Lane" and network.plant_invert == 7000
  expect network.pipes.all(pipe => pipe.step == 20 and pipe.matches_crowns)
  expect network.pipes[0] == Pipe {
    from: Manhole { name: "A", ground: 10_500 },
    to: Manhole { name: "B", ground: 10_000 },
    length: 50_000,
    size: PipeSize {
      bore: 200,
      wall: 12,
      flattest: Slope { fall: 1000, run: 100_000 },
      steepest: Slope { fall: 5000, run: 100_000 },
    },
    cover: 1000,
    step: 20,
    matches_crowns: true,
    next: 1,
  }

  expect network.pipes[1].cover == 900 and network.pipes[1].next is none
}

test "pipes are put in the order that they drain, wherever they're written" {
  network = parse("{last_pipe}\npipe C A length 9 size 200\n{base}manhole C ground 11")
  expect network.pipes.map(pipe => pipe.from.name).join(" ") == "C A B"
  expect network.title == "Sewer to Works"
  expect network.pipes.all(pipe => pipe.step == 0 and not pipe.matches_crowns)
}

test "ground and crossings belong to the pipe above them, and are sorted along it" {
  pipe = parse("""
    {base}ground at 30 level 9.5
    ground at 10 level 9.8
    crossing "Water main" at 40 top 9 size 125 under
    crossing Ducts at 5 top 9.4 size 300 width 900 clearance 0.5
    {last_pipe}
    clearance 0.3
    """).pipes[0]
  expect pipe.surveyed
    == [GroundPoint { at: 10_000, level: 9800 }, GroundPoint { at: 30_000, level: 9500 }]
  expect pipe.crossings == [
    Crossing {
      name: "Ducts",
      near_edge: 4550,
      far_edge: 5450,
      top: 9400,
      height: 300,
      clearance: 500,
    },
    Crossing {
      name: "Water main",
      near_edge: 39_937,
      far_edge: 40_063,
      top: 9000,
      height: 125,
      clearance: 300,
      must_pass_under: true,
    },
  ]
}

test "a shaft can be given anywhere, and an odd width is taken as a millimeter more" {
  (width, radius) = each((0, 0), (1200, 600), (1201, 601))
  text = each(
    "shaft {width}\n{base}{last_pipe}",
    "{base}shaft {width}\n{last_pipe}",
    "{base}{last_pipe}\nshaft {width}",
  )
  expect parse(text).pipes.map(pipe => pipe.shaft_radius) == [radius, radius]
}

test "a shaft is given once, in whole millimeters" {
  expect mistake_in("shaft 0\nshaft 0") == "line 2: 'shaft' is given twice"
  expect mistake_in("shaft") == "line 1: 'shaft' needs a width"
  expect mistake_in("shaft {each("1.2", "-1")}").contains("should be whole millimeters from 0")
}

test "a backdrop can be given anywhere, and is 0 if it's left out" {
  text = each("backdrop 0.6\n{base}{last_pipe}", "{base}{last_pipe}\nbackdrop 0.6")
  expect parse(text).backdrop == 600
  expect parse(base + last_pipe).backdrop == 0
}

test "a backdrop is refused for the same mistakes as a step" {
  words = each("", "-0.001", "0.0005", "10000.001", "deep", "0.6 m", "0.6\nstep 0.6")
  text = "step {words}\n{base}{last_pipe}"
  expect mistake_in(text).contains("'step'")
  expect mistake_in(text.replace("step", "backdrop"))
    == mistake_in(text).replace("step", "backdrop")
}

table BadLine   | text: Str                            | message: Str {
  unknown       | "pump A"                             | "no statement begins with 'pump'"
  second_cover  | "cover 2"                            | "'cover' is given twice"
  second_plant  | "plant P ground 1 invert 0"          | "'plant' is given twice"
  second_size   | "size 200"                           | "size 200 is given twice"
  same_name     | "manhole Works ground 1"             | "the name 'Works' is already used"
  bare_match    | "match"                              | "'match' needs 'crowns' or 'inverts'"
  extra_word    | "step 0 mm"                          | "'mm' doesn't belong in 'step'"
  no_manhole    | "pipe B X length 5 size 200"         | "there's no manhole called 'X'"
  no_size       | "pipe B Works length 5 size 300"     | "there's no 'size 300' line"
  fork          | "pipe A Works length 5 size 200"     | "'A' already has an outlet"
  from_plant    | "pipe Works B length 5 size 200"     | "no pipe can leave the plant"
  too_short     | "pipe B Works length 0.01 size 200"  | "no fall in whole millimeters"
  ground_at_end | "ground at 50 level 9"               | "'at' has to be between 0 and"
  in_first      | "crossing X at 0.049 top 9 size 100" | "'X' has to fit between the manholes"
  in_second     | "crossing X at 50 top 9 size 100"    | "'X' has to fit between the manholes"
  no_clearance  | "crossing X at 5 top 9 size 100"     | "give 'clearance' here"
}

test "a mistake is reported with its line" {
  bad = each(BadLine.all)
  expect mistake_in(base + bad.text).starts_with("line 7: {bad.message}")
}

test "a key isn't given a value from further along the line" {
  expect mistake_in("{base}crossing Gas top at 9 20 size 100 clearance 0.3")
    == "line 7: 'top' needs a value"
}

test "a comment doesn't swallow a crossing that follows a lone carriage return" {
  text = "{base}# from the gas map\rcrossing Gas at 20 top 9 size 100 clearance 0.3\n{last_pipe}"
  expect mistake_in(text) == "line 7: only LF or CR LF can end a line"
}

test "ground is refused if it's repeated or has no pipe" {
  expect mistake_in("{base}ground at 5 level 9\nground at 5 level 8")
    == "line 8: the ground at 5.000 is given twice"
  expect mistake_in("ground at 5 level 9\n{base}") == "line 1: 'ground' has to follow a pipe"
}

test "every manhole has to drain to the plant" {
  expect mistake_in("") == "there's no 'plant' line"
  expect mistake_in("plant P ground 1 invert 0") == "there's no 'pipe' line"
  expect mistake_in(base) == "no pipe leaves 'B', so it can't drain"
  expect mistake_in("{base}pipe B {each("A", "B")} length 5 size 200").contains("run in a loop")
}

// One of a site's crossings, with its link.
fn pick_crossing(site: Site, seed: u64) -> (Link, Obstacle)? {
  all = site.links.flat_map(link => link.obstacles.map(other => (link, other)))
  if all.is_empty() { none } else { all[Int(seed % u64(all.size))] }
}

// The site's survey, with `changed` in place of the crossing that has its name.
fn survey_with(take site: Site, changed: Obstacle) -> Text {
  for edit link in site.links {
    for edit other in link.obstacles {
      if other.name == changed.name { other = changed }
    }
  }

  site.text()
}

// How a message about this crossing starts.
fn opening(text: Str, other: Obstacle) -> Text {
  index = text.lines().find_where(line => line.starts_with("crossing {other.name} "))
    else panic("the crossing is in the survey")
  "line {index + 1}: '{other.name}'"
}

test "a top is refused just if it's unconfirmed, and above the ground or over 10 m down" (
  seed: u64,
) {
  site = random_site(seed, each(Kind.tiny, :full_size))
  (link, other) = pick_crossing(site, seed) else return
  ground = ground_along(site, link, other.at)
  whole = ground.round().to_int() else panic("the ground is finite")
  for limit in [whole - 10_000, whole + other.size] {
    for offset in [-50_000, -1, 0, 1, 50_000] {
      moved = Obstacle { ..other, top: limit + offset }
      text = survey_with(site, Obstacle { ..moved, confirmed: false })
      confirmed = parse(survey_with(site, Obstacle { ..moved, confirmed: true }))
      if F64(moved.top + 10_000) < ground {
        expect mistake_in(text).starts_with("{opening(text, other)} is more than 10.000 below")
      } else if F64(moved.top - moved.size) > ground {
        expect mistake_in(text).starts_with("{opening(text, other)} is above the ground")
      } else if other.size < 10 {
        expect mistake_in(text).starts_with("{opening(text, other)} has a size of only")
      } else {
        expect parse(text) == confirmed
      }
    }
  }
}

test "a crossing is refused just if it's unconfirmed, and under 10 mm high or wide" {
  sizes = List.filled_by(12, at => at + 1) + [1000]
  for size in sizes {
    for width in sizes {
      given = if width == size { "size {size}" } else { "size {size} width {width}" }
      text = "{base}{last_pipe}\ncrossing X at 5 top 9 clearance 0.3 {given}"
      if size < 10 {
        expect mistake_in(text).starts_with("line 8: 'X' has a size of only {size}.")
      } else if width < 10 {
        expect mistake_in(text).starts_with("line 8: 'X' has a width of only {width}.")
      } else {
        expect parse(text) == parse("{text} confirmed")
      }

      expect parse("{text} confirmed").pipes[1].crossings[0].height == size
    }
  }
}

test "a pipe, a wall, a shaft or a drain may be under 10 mm" {
  text = "{base}{last_pipe}\nshaft 1\ndrain X at 5 invert 9 size 1"
  expect parse(text.replace("size 200", "size 1").replace("wall 12", "wall 1")) succeeds
}

test "any other mistake is reported before an unlikely size or inlet" {
  sound = "{base}crossing X at 5 top 9 size 100 clearance 0.3\n"
  slip = each(sound.replace("size 100", "size 1"), sound.replace("invert 7", "invert 70"))
  other = each("", "{last_pipe} m", "{last_pipe}\ncrossing Y at 5 top 90 size 10 clearance 0")
  expect parse(sound + other) fails Mistake { .. }
  expect mistake_in(slip + other) == mistake_in(sound + other)
}

// Mistakes in the order that they're reported.
table Ranked | text: Str                             | message: Str {
  unsplit    | `title "Mill`                         | "a quote isn't closed"
  setting    | "step 0 mm"                           | "'mm' doesn't belong"
  pipework   | "crossing Near at 0.1 top 9 size 100" | "'Near' is too near"
  top        | "crossing High at 5 top 90 size 100"  | "'High' is above"
  drain      | "drain Far at 70 invert 90 size 100"  | "'Far' reaches into or past"
  dead_end   | "manhole C ground 10"                 | "no pipe leaves 'C'"
  inlet      | "plant Works ground 9 invert 70"      | "'Works' has its invert above"
  size       | "crossing Thin at 9 top 9 size 1"     | "'Thin' has a size of only"
}

test "of two mistakes, the same one is reported whichever is written first" {
  plant = "plant Works ground 9 invert 7"
  for rank, first in Ranked.all {
    for second in Ranked.all[rank + 1..] {
      for both in ["{first.text}\n{second.text}", "{second.text}\n{first.text}"] {
        start = if both.contains("plant") { base.replace(plant, "") } else { base }
        expect mistake_in("{start}clearance 0.3\n{last_pipe}\n{both}").contains(first.message)
      }
    }
  }
}

test "of two drains with different mistakes, the one that's written first is reported" {
  (high, far) = ("drain High at 5 invert 90 size 100", "drain Far at 70 invert 9 size 100")
  expect mistake_in("{base}{high}\n{far}\n{last_pipe}").starts_with("line 7: 'High' arrives above")
  expect mistake_in("{base}{far}\n{high}\n{last_pipe}").starts_with("line 7: 'Far' reaches into")
}

test "a crossing is refused just if it's within its clearance of a shaft" (seed: u64) {
  site = random_site(seed, each(Kind.tiny, :full_size))
  (link, other) = pick_crossing(site, seed) else return
  clearance = each(other.clearance, link.length)  // With the second, both ends are too near.
  (radius, half) = ((site.shaft + 1) / 2, (other.width + 1) / 2)
  nearest = radius + other.clearance + half
  for distance in [half - 1, half, nearest - 1, nearest, link.length / 2] {
    for at in [distance, link.length - distance] {
      moved = Obstacle { ..other, at, clearance }
      [near, far] = edges(moved)
      text = survey_with(site, moved)
      if near < 0 or far > link.length {
        expect mistake_in(text).starts_with("{opening(text, other)} has to fit between")
      } else if min(near, link.length - far) - radius < clearance {
        manhole = if near - radius < clearance { link.from } else { link.to }
        expect mistake_in(text)
          == "{opening(text, other)} is too near 'M{manhole}': its edge has to be "
            + "{in_meters(clearance)} from the shaft, and so {in_meters(radius + clearance)} from "
            + "the manhole's center"
      } else {
        expect parse(text) succeeds
      }
    }
  }
}

test "drains are sorted along their pipe and then as written, and a fall is rounded up" {
  pipes = parse("""
    drain Farm into B invert 9 size 150
    {base}drain Shop at 30 invert 9.2 size 100
    drain Mill into B invert 9.1 size 300
    drain "No. 2" at 30 invert 9.3 size 100 length 12.5 slope 1:60
    drain Lodge at 10 invert 9.4 size 100 slope 2% length 5
    {last_pipe}
    drain School into A invert 9.5 size 150
    """).pipes
  expect pipes[0].drains == [
    Drain { name: "School", line: 13, at: none, arrival: 9500, bore: 150 },
    Drain { name: "Lodge", line: 11, at: 10_000, arrival: 9300, bore: 100 },
    Drain { name: "Shop", line: 8, at: 30_000, arrival: 9200, bore: 100 },
    Drain { name: "No. 2", line: 10, at: 30_000, arrival: 9091, bore: 100 },
  ]
  expect pipes[1].drains.map(drain => drain.name) == ["Farm", "Mill"]
}

test "a drain can go into a manhole that's named like one of its keys" {
  name = each("at", "into", "invert", "size", "length", "slope", "confirmed")
  text = "{base}{last_pipe}\ndrain X into B invert 9 size 100".replace("B", name)
  expect parse(text).pipes[1].drains.map(drain => drain.arrival) == [9000]
}

table BadDrain | words: Str        | message: Str {
  neither      | ""                | "'drain' needs either 'at' or 'into', and not both"
  both         | "at 5 into A"     | "'drain' needs either 'at' or 'into', and not both"
  plant        | "into Works"      | "no drain can go into the plant"
  unknown      | "into Z"          | "there's no manhole called 'Z'"
  nameless     | "into"            | "'into' needs a name"
  twice        | "into A into B"   | "'into' is given twice"
  no_slope     | "at 5 length 3"   | "'drain' needs both 'length' and 'slope', or neither"
  no_length    | "at 5 slope 1:60" | "'drain' needs both 'length' and 'slope', or neither"
  before       | "at 0.049"        | "'X' reaches into or past 'A'."
  beyond       | "at 70"           | "'X' reaches into or past 'B'."
}

test "a mistake in a drain is reported with its line" {
  bad = each(BadDrain.all)
  expect mistake_in("{base}drain X invert 9 size 100 {bad.words}\n{last_pipe}")
    .starts_with("line 7: {bad.message}")
}

test "a drain needs a pipe to join" {
  expect mistake_in("drain X at 5 invert 9 size 100\n{base}{last_pipe}")
    == "line 1: 'drain' with 'at' has to follow a pipe"
  expect mistake_in("{base}drain X into B invert 9 size 100")
    == "no pipe leaves 'B', so it can't drain"
}

test "a drain can't have the name of an earlier one, wherever they join" {
  (first, second) = (each("at 5", "into A", "into B"), each("at 5", "into A", "into B"))
  earlier = "{base}drain Lodge {first} invert 9 size 100"
  later = "drain {each("Lodge", "\"Lodge\"")} {second} invert 9 size 100"
  message = "there's already a drain called 'Lodge'"
  expect mistake_in("{earlier}\n{later}\n{last_pipe}") == "line 8: {message}"
  expect mistake_in("{earlier}\n{last_pipe}\n{later}") == "line 9: {message}"
}

test "drains may have similar names, and share one with a crossing or a manhole" {
  expect parse("""
    {base}crossing Lodge at 10 top 9 size 100 clearance 0.3
    drain Lodge at 20 invert 9 size 100
    crossing Lodge at 30 top 9 size 100 clearance 0.3
    drain {each("lodge", "\"Lodge \"", "A")} at 40 invert 9 size 100
    {last_pipe}
    """) succeeds
}

// The mistake in a site whose first link has just this drain, without its line.
fn mistake_with(take site: Site, feed: Feed) -> Text {
  site.links[0].feeds = [feed]
  mistake = mistake_in(site.text())
  mistake.cut_text(": ").1 else mistake
}

test "a drain is refused just if it's unconfirmed, and arrives above the ground or over 10 m down" (
  seed: u64,
) {
  site = random_site(seed, :tiny_fed)
  for feed in site.links[0].feeds {
    ground = ground_along(site, site.links[0], feed.at else 0)
    whole = ground.round().to_int() else panic("the ground is finite")
    for depth in [-50_000, -1, 0, 1, 9999, 10_000, 10_001, 50_000] {
      arrival = whole - depth
      moved = Feed { ..feed, invert: feed.invert + arrival - arrival_of(feed) }
      expect mistake_with(site, Feed { ..moved, confirmed: true }) == "no mistake"

      mistake = mistake_with(site, Feed { ..moved, confirmed: false })
      if F64(arrival + 10_000) < ground {
        expect mistake.starts_with("'{feed.name}' arrives more than 10.000 below")
      } else if F64(arrival) > ground {
        expect mistake.starts_with("'{feed.name}' arrives above the ground")
      } else {
        expect mistake == "no mistake"
      }
    }
  }
}

test "a drain is refused just if it reaches into a shaft, or is within a crossing's clearance" (
  seed: u64,
) {
  var site = random_site(seed, :tiny)
  site.links.truncate(1)
  (link, size) = (site.links[0], each(3, 4))
  radius = (site.shaft + 1) / 2
  for at in 0..link.length + 4 {
    (near, far) = (at - 2, at + 2)
    mistake = mistake_with(site, Feed { name: "D", at, invert: 0, size, confirmed: true })
    too_near = link.obstacles.filter(other => {
      max(edges(other)[0] - far, near - edges(other)[1]) < other.clearance
    })

    if near < radius or far > link.length - radius {
      manhole = if near < radius { link.from } else { link.to }
      expect mistake.starts_with("'D' reaches into or past 'M{manhole}'")
    } else if too_near.min_by(other => other.at) is some(first) {
      expect mistake.starts_with("'D' is too near '{first.name}'")
    } else {
      expect mistake == "no mistake"
    }
  }
}

test "a plant is refused just if it's unconfirmed, and its invert is above ground or over 10 m down" (
  ground: Level,
  anywhere: Level,
) {
  near_limits = [-1, 0, 1, 9999, 10_000, 10_001].filter_map(depth => Level.of(ground - depth))
  for invert in near_limits + [anywhere] {
    levels = "ground {in_meters(ground)} invert {in_meters(invert)}"
    text = base.replace("ground 9 invert 7", levels) + last_pipe
    if ground - 10_000 <= invert <= ground {
      expect parse(text).plant_invert == invert
    } else {
      side = if invert > ground { "above" } else { "more than 10.000 below" }
      expect mistake_in(text)
        == "line 5: 'Works' has its invert {side} the ground, which is at {in_meters(ground)} "
          + "there. 'invert' is a level and not a depth. If it's right, add 'confirmed'"
    }

    expect parse(text.replace(levels, "{levels} confirmed")).plant_invert == invert
  }
}
