// Generates sewers for the tests, and writes them as surveys. All numbers are in millimeters.
import random { Rng }

// Its slopes are from 1:`flattest` to `steepest`%.
pub data Gauge { bore: Int, wall: Int, flattest: Int, steepest: Int }

pub data Obstacle {
  name: Text,
  at: Int,
  top: Int,
  size: Int,
  width: Int,
  clearance: Int,
  under: Bool = false,
  confirmed: Bool = false,
}

// A drain into a manhole can be written anywhere in a survey.
pub type Written = first | with_link | last

// A drain. It has no `at` if it goes into its link's manhole.
pub data Feed {
  name: Text,
  at: Int?,
  invert: Int,
  size: Int,
  route: (Int, Int)? = none,  // a length, and a slope of 1 in so many
  confirmed: Bool = false,
  written: Written = :with_link,
}

// Manhole `from` and its outlet, which leads to the lower-numbered manhole `to`. The plant is 0.
pub data Link {
  from: Int,
  to: Int,
  ground: Int,
  length: Int,
  gauge: Gauge,
  cover: Int,
  dips: List<(Int, Int)>,  // a distance and a level
  obstacles: List<Obstacle> = [],
  feeds: List<Feed> = [],
}

// Link i leaves manhole i + 1. `cover` and `clearance` are the survey's defaults.
pub data Site {
  links: List<Link>,
  cover: Int,
  clearance: Int,
  step: Int,
  backdrop: Int? = none,
  shaft: Int = 0,
  crowns: Bool,
  plant_ground: Int,
  invert: Int,
}

// In a tiny sewer a model can try every level, and ties and roundings are common. In a crowded one,
// pipes often have to thread between crossings. `across` and `up` scale distances and heights.
// A sewer that's fed has drains. One that's smoothed has a backdrop as well.
pub table Kind  | max_links: Int | max_obstacles: Int | max_feeds: Int | across: Int | up: Int {
  tiny          | 5              | 4                  | 0              | 1           | 1
  crowded       | 3              | 12                 | 0              | 1           | 1
  full_size     | 24             | 3                  | 0              | 1000        | 75
  tiny_fed      | 5              | 7                  | 4              | 1           | 1
  full_size_fed | 14             | 3                  | 3              | 1000        | 75
  smoothed      | 8              | 5                  | 2              | 1           | 1
}

// `datum` is the lowest ground, which may be below zero.
type Generator { rng: Rng, kind: Kind, datum: Int = 0, shaft: Int = 0 }

pub fn random_site(seed: u64, kind: Kind) -> Site {
  var generator = Generator { rng: random.new(seed), kind }
  generator.datum = generator.height(-50, 160)
  generator.shaft = generator.height(0, 4)
  generator.site()
}

fn Generator.between(edit self, least: Int, most: Int) -> Int {
  least + @rng.below(most - least + 1)
}

fn Generator.height(edit self, least: Int, most: Int) -> Int {
  @between(least * @kind.up, most * @kind.up)
}

fn Generator.ground(edit self) -> Int { @datum + @height(0, 40) }

fn Generator.site(edit self) -> Site {
  gauges = [@gauge(2), @gauge(3), @gauge(5)]
  var links = List<Link>()
  for from in 1..=@between(1, @kind.max_links) { links.push(@link(from, gauges)) }

  Site {
    links,
    cover: links[0].cover,
    clearance: @height(0, 2),
    step: @height(0, 2),
    shaft: @shaft,
    crowns: @between(0, 1) == 0,
    plant_ground: @ground(),
    invert: @datum + @height(-40, 20),
    backdrop: if @kind is :smoothed { @height(0, 40) } else { none },
  }
}

fn Generator.gauge(edit self, bore: Int) -> Gauge {
  Gauge {
    bore: bore * @kind.up,
    wall: @height(0, 2),
    flattest: @between(10, 60),
    steepest: @between(15, 50),
  }
}

fn Generator.link(edit self, from: Int, gauges: [Gauge]) -> Link {
  // A full-size sewer mostly has long runs, with some pipes too short for their columns.
  is_usual = @kind is :full_size | :full_size_fed and @between(0, 5) > 0
  length = if is_usual { @between(20 * @kind.across, 120 * @kind.across) } else { @height(20, 120) }
  var dips = List<(Int, Int)>(), obstacles = List<Obstacle>()
  for _ in 0..@between(0, 3) {
    at = @between(1, length - 1)
    if dips.all(dip => dip.0 != at) { dips.push((at, @ground())) }
  }

  for number in 0..@between(0, @kind.max_obstacles) {
    obstacles.push(@obstacle("X{from}/{number}", length))
  }

  Link {
    from,
    to: if is_usual { from - 1 } else { @between(0, from - 1) },
    ground: @ground(),
    length,
    gauge: gauges[@between(0, gauges.size - 1)],
    cover: @height(0, 4),
    dips,
    feeds: @feeds(from, length, obstacles),
    obstacles,
  }
}

fn Generator.obstacle(edit self, name: Str, length: Int) -> Obstacle {
  size = @height(1, 4)
  width = if @between(0, 2) == 0 { @height(1, 12) } else { size }
  clearance = @height(0, 2)
  reach = @shaft.ceil_div(2) + clearance + width.ceil_div(2)
  Obstacle {
    name,
    at: @between(reach, length - reach),
    top: @datum + @height(-25, 35),
    size,
    width,
    clearance,
    under: @between(0, 2 * @kind.max_obstacles) == 0,
    confirmed: true,  // It may be above the ground.
  }
}

fn Generator.feeds(edit self, from: Int, length: Int, obstacles: [Obstacle]) -> List<Feed> {
  if @kind.max_feeds == 0 { return [] }

  var feeds = List<Feed>()
  for number in 0..@between(0, @kind.max_feeds) {
    size = @height(1, 6)
    reach = @shaft.ceil_div(2) + size.ceil_div(2)
    at = @between(reach, length - reach)
    is_along = @between(0, 4) > 0 and obstacles.all(other => {
      (other.at - at).abs() >= other.width.ceil_div(2) + other.clearance + size.ceil_div(2)
    })

    feeds.push(Feed {
      name: "D{from}/{number}",
      at: if is_along { at } else { none },
      invert: @datum + @height(-25, 40),
      size,
      route: if @between(0, 1) == 0 { (@height(1, 60), @between(10, 40)) } else { none },
      confirmed: true,  // It may be above the ground.
      written: if is_along { :with_link } else { Written.all[@between(0, 2)] },
    })
  }

  feeds
}

fn Feed.text(self, link: Link) -> Text {
  joint = if @at is some(at) { "at {at}e-3" } else { "into M{link.from}" }
  var text = "\ndrain {@name} {joint} invert {@invert}e-3 size {@size}"
  if @route is some((length, slope)) { text += " length {length}e-3 slope 1:{slope}" }
  if @confirmed { text += " confirmed" }
  text
}

fn drain_lines(links: [Link], written: Written) -> Text {
  links
    .flat_map(
      link => link.feeds.filter(feed => feed.written == written).map(feed => feed.text(link))
    )
    .join("")
}

pub fn Site.text(self) -> Text {
  var text = """
    cover {@cover}e-3
    clearance {@clearance}e-3
    step {@step}e-3
    match {if @crowns { "crowns" } else { "inverts" }}
    plant M0 ground {@plant_ground}e-3 invert {@invert}e-3 confirmed

    """
  text += drain_lines(@links, :first)
  var gauges = List<Gauge>()
  for link in @links {
    gauges.push_unique(link.gauge)
    text += "\nmanhole M{link.from} ground {link.ground}e-3"
    text += "\npipe M{link.from} M{link.to} length {link.length}e-3 size {link.gauge.bore}"
    if link.cover != @cover { text += " cover {link.cover}e-3" }

    // Some of the ground is written before the crossings, and the rest after them.
    ground = link.dips.map(((at, level)) => "\nground at {at}e-3 level {level}e-3")
    text += ground[..ground.size / 2].join("")
    text += drain_lines([link], :with_link)
    for other in link.obstacles {
      text += "\ncrossing {other.name} at {other.at}e-3 top {other.top}e-3 size {other.size}"
      if other.width != other.size { text += " width {other.width}" }
      if other.clearance != @clearance { text += " clearance {other.clearance}e-3" }
      if other.under { text += " under" }
      if other.confirmed { text += " confirmed" }
    }

    text += ground[ground.size / 2..].join("")
  }

  for Gauge { bore, wall, flattest, steepest } in gauges {
    text += "\nsize {bore} flattest 1:{flattest} steepest {steepest}%"
    if wall > 0 { text += " wall {wall}" }
  }

  if @backdrop is some(least) { text += "\nbackdrop {least}e-3" }
  if @shaft > 0 { text += "\nshaft {@shaft}" }
  text + drain_lines(@links, :last)
}
