// A slow, plain version of the design and its figures. It calls none of the real code.
import ./sites { Feed, Link, Obstacle, Site }

// A link at some levels.
pub data Line { link: read Link, start: Int, end: Int }

// Positive if the invert is above `level` there.
fn Line.compare(self, at: Int, level: Int) -> Int {
  @start * (@link.length - at) + @end * at - level * @link.length
}

pub fn Line.is_buried(self, at: Int, ground: Int) -> Bool {
  @compare(at, ground - @link.cover - @link.gauge.wall - @link.gauge.bore) <= 0
}

pub fn edges(other: Obstacle) -> [Int; 2] {
  [other.at - (other.width + 1) / 2, other.at + (other.width + 1) / 2]
}

pub fn Line.is_under(self, other: Obstacle, gap: Int) -> Bool {
  highest = other.top - other.size - gap - @link.gauge.wall - @link.gauge.bore
  edges(other).all(at => @compare(at, highest) <= 0)
}

pub fn Line.is_over(self, other: Obstacle, gap: Int) -> Bool {
  edges(other).all(at => @compare(at, other.top + gap + @link.gauge.wall) >= 0)
}

fn Line.misses_obstacles(self) -> Bool {
  @link.obstacles.all(other => {
    @is_under(other, other.clearance) or (not other.under and @is_over(other, other.clearance))
  })
}

pub fn arrival_of(feed: Feed) -> Int {
  (length, slope) = feed.route else return feed.invert
  var fall = 0
  while fall * slope < length { fall += 1 }
  feed.invert - fall
}

// Whether a drain arrives at least `gap` above the crown or, in a manhole, above the outlet.
fn Line.is_beneath(self, feed: Feed, gap: Int) -> Bool {
  at = feed.at else return @start + gap <= arrival_of(feed)
  @compare(at, arrival_of(feed) - gap - @link.gauge.bore) <= 0
}

pub fn Line.takes(self, site: Site, feed: Feed) -> Bool {
  if feed.at is not none { return @is_beneath(feed, 0) }
  @is_beneath(feed, site.step)
    and (not site.crowns or @start + @link.gauge.bore <= arrival_of(feed) + feed.size)
}

// The permitted falls, from the greatest.
pub fn falls(link: Link) -> List<Int> {
  List.filled_by(link.length, less => link.length - less).filter(fall => {
    fall * link.gauge.flattest >= link.length and fall * 100 <= link.length * link.gauge.steepest
  })
}

pub fn ground_at(site: Site, manhole: Int) -> Int {
  if manhole == 0 { site.plant_ground } else { site.links[manhole - 1].ground }
}

// The distances and levels of the ground over a link, in order.
pub fn surface(site: Site, link: Link) -> List<(Int, Int)> {
  (link.dips + [(0, link.ground), (link.length, ground_at(site, link.to))]).sorted()
}

// The ground's level at a distance along a link. It's exact wherever that's a whole number.
pub fn ground_along(site: Site, link: Link, at: Int) -> F64 {
  points = surface(site, link)
  (near, near_level) = points.last_where(point => point.0 <= at) else panic("that's off the link")
  (far, far_level) = points.first_where(point => point.0 > at) else panic("that's off the link")
  F64(near_level * (far - at) + far_level * (at - near)) / F64(far - near)
}

pub fn least_drop(site: Site, inlet: Link, outlet: Link) -> Int {
  max(site.step, if site.crowns { outlet.gauge.bore - inlet.gauge.bore } else { 0 })
}

// A site with the start and end of each of its links.
pub data Model { site: Site, levels: List<(Int, Int)> }

pub fn Model.new(site: Site) -> Model {
  var levels = List.filled(site.links.size, (0, 0))
  for link in reverse site.links {
    var ceiling = link.ground
    for inlet in site.links {
      if inlet.to != link.from { continue }
      ceiling = min(ceiling, levels[inlet.from - 1].1 - least_drop(site, inlet, link))
    }

    levels[link.from - 1] = best(site, link, ceiling)
  }

  Model.from_shallowest(site, levels)
}

// Takes up the small drops in these levels.
pub fn Model.from_shallowest(site: Site, take levels: List<(Int, Int)>) -> Model {
  for link in site.links {
    if link.to == 0 { continue }
    (start, end) = levels[link.from - 1]
    outlet = levels[link.to - 1].0
    lowered = Line { link, start, end: outlet + least_drop(site, link, site.links[link.to - 1]) }
    is_small = site.backdrop is some(least) and end - outlet < least
    if is_small and falls(link).has(start - lowered.end) and lowered.misses_obstacles() {
      levels[link.from - 1] = (start, lowered.end)
    }
  }

  Model { site, levels }
}

// Tries every pair of levels, for the highest end and then the highest start.
fn best(site: Site, link: Link, ceiling: Int) -> (Int, Int) {
  (permitted, ground) = (falls(link), surface(site, link))
  for end in reverse -1000..ceiling {
    for fall in permitted {
      line = Line { link, start: end + fall, end }
      is_allowed = line.start <= ceiling
        and ground.all(((at, level)) => line.is_buried(at, level))
        and link.feeds.all(feed => line.takes(site, feed))
        and line.misses_obstacles()

      if is_allowed { return (line.start, end) }
    }
  }

  panic("a pipe can go under everything")
}

// The pipe that leaves a manhole.
pub fn Model.line(self, from: Int) -> Line {
  (start, end) = @levels[from - 1]
  Line { link: @site.links[from - 1], start, end }
}

pub fn in_meters(millimeters: Int) -> Text { (F64(millimeters) / 1000.0).to_fixed(3) }

pub fn manhole_number(name: Str) -> Int {
  name.trim_prefix("M").to_int() else panic("that isn't a manhole's name")
}

// The manholes from one down to another, with both.
pub fn Model.route(self, first: Int, last: Int) -> List<Int> {
  var route: List<Int> = [first]
  while route[route.size - 1] != last { route.push(@line(route[route.size - 1]).link.to) }
  route
}

pub fn Model.length(self, route: [Int]) -> Int {
  route[..route.size - 1].sum(from => @line(from).link.length)
}

pub const manhole_labels: List<Text> = [
  "Manhole", "Distance", "Ground level", "Invert in", "Invert out", "Drop", "Trench depth in",
  "Trench depth out",
]

// The figures for the last manhole of a route that starts at the head of its run.
pub fn Model.manhole_cells(self, route: [Int]) -> List<Text> {
  manhole = route[route.size - 1]
  ground = ground_at(@site, manhole)
  inlet: Int? = if route.size > 1 { @line(route[route.size - 2]).end } else { none }
  outlet: Int? = if manhole > 0 { @line(manhole).start } else { none }
  [
    "M{manhole}",
    in_meters(@length(route)),
    in_meters(ground),
    difference(inlet, 0),
    difference(outlet, 0),
    difference(inlet, outlet),
    difference(ground, inlet),
    difference(ground, outlet),
  ]
}

fn difference(upper: Int?, lower: Int?) -> Text {
  if upper is some(high) and lower is some(low) { in_meters(high - low) } else { "-" }
}

pub const pipe_labels: List<Text> = ["Size (mm)", "Length", "Fall", "Slope", "Deepest trench"]

pub fn Model.pipe_cells(self, from: Int) -> List<Text> {
  line = @line(from)
  var deepest = 0
  for (at, level) in surface(@site, line.link) {
    while line.compare(at, level - deepest) < 0 { deepest += 1 }
  }

  fall = line.start - line.end
  tenths = (F64(10 * line.link.length) / F64(fall)).round()
  [
    "{line.link.gauge.bore}",
    in_meters(line.link.length),
    in_meters(fall),
    "1:{(tenths / 10.0).to_fixed(1)}",
    in_meters(deepest),
  ]
}

// The notes on the crossings of the pipe that leaves the last manhole of a route.
pub fn Model.crossing_notes(self, route: [Int]) -> List<Text> {
  line = @line(route[route.size - 1])
  line.link.obstacles.sorted_by(other => other.at).map(other => {
    var gap = 0
    while line.is_under(other, gap + 1) or line.is_over(other, gap + 1) { gap += 1 }
    side = if line.is_over(other, 0) { "over" } else { "under" }
    "{other.name} at {in_meters(@length(route) + other.at)}, top {in_meters(other.top)}: the sewer "
      + "passes {side} it, {in_meters(gap)} clear (needs {in_meters(other.clearance)})."
  })
}

// The notes on that pipe's drains.
pub fn Model.drain_notes(self, route: [Int]) -> List<Text> {
  line = @line(route[route.size - 1])
  line.link.feeds.sorted_by(feed => (feed.at else 0, Int(feed.written))).map(feed => {
    var gap = 0
    while line.is_beneath(feed, gap + 1) { gap += 1 }
    arrives = "it arrives at {in_meters(arrival_of(feed))}, {in_meters(gap)} above"
    if feed.at is some(at) {
      "Drain from {feed.name} at {in_meters(@length(route) + at)}: {arrives} the sewer's crown."
    } else {
      "Drain from {feed.name} into M{line.link.from}: {arrives} the outlet."
    }
  })
}

pub fn Model.is_too_low(self, from: Int) -> Bool { @line(from).end < @site.invert }

// The manholes whose pipes end at the plant.
pub fn Model.last_manholes(self) -> List<Int> {
  @site.links.filter(link => link.to == 0).map(link => link.from)
}

pub fn Model.headline(self, from: Int) -> Text {
  verdict = if @is_too_low(from) { "TOO LOW" } else { "DRAINS BY GRAVITY" }
  "{verdict}: the pipe from M{from} reaches M0 at {@arrival(from)}."
}

pub fn Model.arrival(self, from: Int) -> Text {
  (level, invert) = (@line(from).end, @site.invert)
  if level > invert {
    "{in_meters(level)}, {in_meters(level - invert)} above the inlet at {in_meters(invert)}"
  } else if level < invert {
    "{in_meters(level)}, {in_meters(invert - level)} below the inlet at {in_meters(invert)}"
  } else {
    "{in_meters(level)}, level with the inlet"
  }
}
