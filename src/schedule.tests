// Compares the printed report with a model that tries every pair of levels. The sewers are tiny, so
// that it can, and so that ties and roundings are common. The model calls none of the real code.
import random
import ./network { Crossing, Manhole }
import ./report
import ./survey

data Obstacle { at: Int, top: Int, size: Int, under: Bool }

// Manhole i + 1 and its outlet, which leads to the lower-numbered manhole `to`. The plant is 0.
data Link {
  to: Int,
  ground: Int,
  length: Int,
  bore: Int,
  dips: List<(Int, Int)>,
  obstacles: List<Obstacle>,
}

data Site { links: List<Link>, step: Int, crowns: Bool, plant_ground: Int, invert: Int }

fn random_site(seed: u64) -> Site {
  var rng = random.new(seed), links = List<Link>()
  for count in 0..1 + rng.below(5) {
    length = 20 + rng.below(100)
    var dips = List<(Int, Int)>(), obstacles = List<Obstacle>()
    for half in 0..rng.below(3) {
      dips.push((1 + half * 10 + rng.below(9), 160 + rng.below(40)))
    }

    for _ in 0..rng.below(5) {
      obstacles.push(Obstacle {
        at: 2 + rng.below(length - 3),
        top: 140 + rng.below(55),
        size: 2 + 2 * rng.below(2),
        under: rng.below(8) == 0,
      })
    }

    to = rng.below(count + 1)
    bore = 2 + 3 * rng.below(2)
    links.push(Link { to, ground: 170 + rng.below(30), length, bore, dips, obstacles })
  }

  Site {
    links,
    step: rng.below(3),
    crowns: rng.below(2) == 0,
    plant_ground: 160 + rng.below(40),
    invert: 130 + rng.below(50),
  }
}

fn Site.text(self) -> Text {
  var text = """
    cover 0.003
    clearance 0.001
    step {@step}e-3
    match {if @crowns { "crowns" } else { "inverts" }}
    size 2 flattest 1:30 steepest 1:3 wall 1
    size 5 flattest 1:30 steepest 1:3 wall 1
    plant M0 ground {@plant_ground}e-3 invert {@invert}e-3

    """
  for index, link in @links {
    text += "manhole M{index + 1} ground {link.ground}e-3\n"
    text += "pipe M{index + 1} M{link.to} length {link.length}e-3 size {link.bore}\n"
    for (at, level) in link.dips { text += "ground at {at}e-3 level {level}e-3\n" }
    for other in link.obstacles {
      side = if other.under { "under" } else { "" }
      text += "crossing X at {other.at}e-3 top {other.top}e-3 size {other.size} {side}\n"
    }
  }

  text
}

fn Site.ground(self, manhole: Int) -> Int {
  if manhole == 0 { @plant_ground } else { @links[manhole - 1].ground }
}

fn Site.allows(self, link: Link, start: Int, end: Int) -> Bool {
  if (start - end) * 30 < link.length or (start - end) * 3 > link.length { return false }
  if start + link.bore + 4 > link.ground or end + link.bore + 4 > @ground(link.to) { return false }
  link.dips.all(((at, level)) => link.compare(start, end, at, level - 4 - link.bore) <= 0)
    and link.obstacles.all(other => {
      edges = [other.at - other.size / 2, other.at + other.size / 2]
      edges.all(at => link.compare(start, end, at, other.top - other.size - 2 - link.bore) <= 0)
        or (not other.under and edges.all(at => link.compare(start, end, at, other.top + 2) >= 0))
    })
}

// Positive if the invert is above `level` there.
fn Link.compare(self, start: Int, end: Int, at: Int, level: Int) -> Int {
  start * (@length - at) + end * at - level * @length
}

// The start and end of a link: the highest end, and then the highest start.
fn Site.best(self, index: Int) -> (Int, Int) {
  link = @links[index]
  var ceiling = 200
  for other, inlet in @links {
    if inlet.to != index + 1 { continue }
    end = @best(other).1
    ceiling = min(ceiling, end - @step)
    if @crowns { ceiling = min(ceiling, end + inlet.bore - link.bore) }
  }

  for end in reverse 0..ceiling {
    for start in reverse end..min(end + 40, ceiling) + 1 {
      if @allows(link, start, end) { return (start, end) }
    }
  }

  panic("a pipe can go under everything")
}

fn millimeters(cell: Str) -> Int? { cell.replace(".", "").to_int() }

fn manhole_number(cell: Str) -> Int? { (try cell.strip_prefix("M")).to_int() }

test "the printed figures are the model's, and agree with each other" (seed: u64) {
  site = random_site(seed)
  best = List.filled_by(site.links.size, index => site.best(index))
  printed = report.text(Schedule(survey.parse(site.text())))

  var pipe_rows = List<Int>(), previous = 0, distance = 0
  for line in printed.lines() {
    cells = line.words().list()
    if line.starts_with("Run") {
      previous = 0
      distance = 0
    }

    number = manhole_number(cells.first() else "") else continue
    numbers = cells[1..].map(cell => millimeters(cell))
    if cells[1] == "to" {
      link = site.links[number - 1]
      (start, end) = best[number - 1]
      expect manhole_number(cells[2]) == link.to
      expect numbers[2..5] == [link.bore, link.length, start - end]
      pipe_rows.push(number)
      continue
    }

    ground = site.ground(number)
    inlet: Int? = if previous > 0 { best[previous - 1].1 } else { none }
    outlet: Int? = if number > 0 { best[number - 1].0 } else { none }
    height: Int? = if inlet is some(high) and outlet is some(low) { high - low } else { none }
    if previous > 0 { distance += site.links[previous - 1].length }
    expect numbers[..5] == [distance, ground, inlet, outlet, height]
    expect numbers[5..] == [inlet.map(level => ground - level), outlet.map(level => ground - level)]
    previous = number
  }

  expect pipe_rows.sorted() == List.filled_by(site.links.size, index => index + 1)
  var too_low = 0
  for index, link in site.links {
    if link.to == 0 and best[index].1 < site.invert { too_low += 1 }
  }

  expect printed.count("TOO LOW") == too_low and printed.count("Forced down by") == too_low
}

// Lays the network again with only the named constraint, and all other ground far above it.
fn check_causes(seed: u64) {
  site = Site { ..random_site(seed), invert: 999 }
  network = survey.parse(site.text())
  for arrival in Schedule(network).arrivals {
    cause = arrival.cause else panic("the inlet is above the ground")
    expect cause.levels.end - cause.later_falls - cause.later_drops == arrival.level
    if cause.arrival_without is some(level) { expect level >= arrival.level }
    if cause.steepened_by is not none { continue }

    var pipes = copy network.pipes
    for edit pipe in pipes {
      is_named = pipe.from.name == cause.pipe.from.name
      pipe.from.ground = 999
      pipe.to.ground = 999
      pipe.surveyed = []
      pipe.crossings = []
      if not is_named { continue }
      match cause.constraint {
        :cover(point) => pipe.surveyed.push(point)
        :crossing(crossing) => pipe.crossings.push(Crossing { ..crossing, must_pass_under: true })
      }
    }

    plant = Manhole { ..network.plant, ground: 999 }
    bare = Network.join(pipes, plant, 999, "", network.step, network.matches_crowns)
      else panic("the same pipes were joined before")
    expect design.lay_all(bare)[arrival.pipe].end == arrival.level
  }
}

test "the constraint that's named is enough by itself to force the line that low" (seed: u64) {
  check_causes(seed)
}

test "a constraint that's within a millimeter of the real cause isn't blamed" {
  check_causes(1_638_408)
}
