// Checks the reasons that are given for a line that's too low, on generated sewers.
import ./model { Line, Model, arrival_of, falls, in_meters, least_drop, surface }
import ./network { Crossing, Manhole }
import ./report
import ./sites { Feed, Gauge, Kind, Link, Obstacle, Site, random_site }
import ./survey

type Limit = ground(Int, Int) | obstacle(Obstacle) | feed(Feed)

fn is_below(site: Site, line: Line, limit: Limit) -> Bool {
  match limit {
    :ground(at, level) => line.is_buried(at, level)
    :obstacle(other) => line.is_under(other, other.clearance)
    :feed(feed) => line.takes(site, feed)
  }
}

// The limits that keep a pipe from ending a millimeter higher by themselves, at any permitted
// slope. If there are none, those that do so together with a crossing that the pipe passes over.
fn binding_limits(site: Site, line: Line) -> List<(Limit, Obstacle?)> {
  link = line.link
  higher = falls(link).map(fall => Line { link, start: line.end + 1 + fall, end: line.end + 1 })
  limits = surface(site, link).map(((at, level)) => Limit.ground(at, level))
    + link.obstacles.map(other => Limit.obstacle(other))
    + link.feeds.map(feed => Limit.feed(feed))

  var alone = List<(Limit, Obstacle?)>(), paired = List<(Limit, Obstacle?)>()
  for limit in limits {
    if not is_below(site, line, limit) { continue }
    left = higher.filter(trial => is_below(site, trial, limit))
    if left.is_empty() { alone.push((limit, none)) }
    for other in link.obstacles {
      if line.is_over(other, 0) and not left.any(trial => trial.is_over(other, other.clearance)) {
        paired.push((limit, other))
      }
    }
  }

  if alone.is_empty() { paired } else { alone }
}

fn wording(link: Link, limit: Limit) -> Text {
  along = "along the pipe from M{link.from} to M{link.to}"
  match limit {
    :ground(at, level) => {
      var place = "{in_meters(at)} {along}"
      if at == 0 { place = "M{link.from}" }
      if at == link.length { place = "M{link.to}" }
      "the cover of {in_meters(link.cover)} at {place}, where the ground is {in_meters(level)}"
    }
    :obstacle(other) => {
      gap = in_meters(other.clearance)
      "{other.name}, at {in_meters(other.at)} {along}, which has to pass {gap} under it"
    }
    :feed(feed) => {
      drain = "the drain from {feed.name}, which arrives at {in_meters(arrival_of(feed))}"
      if feed.at is some(at) {
        "{drain}, {in_meters(at)} {along}"
      } else {
        "{drain} in M{link.from}"
      }
    }
  }
}

// The model of a site that keeps only some of its crossings, or of its drains.
fn model_keeping(
  site: Site,
  crossings: fn(Obstacle) -> Bool = is_always_kept,
  drains: fn(Feed) -> Bool = is_always_kept,
) -> Model {
  var eased = copy site
  for edit link in eased.links {
    link.obstacles.retain(crossings)
    link.feeds.retain(drains)
  }

  Model(eased)
}

fn is_always_kept<T>(_item: T) -> Bool { true }

// Every true account of what first forces the line too low, to follow one that names these.
fn true_endings(expected: Model, last: Int, limit: Limit, over: Obstacle?) -> List<List<Text>> {
  if limit is not :obstacle(_) and over is none { return [[]] }

  site = expected.site
  bare = model_keeping(site, crossings: _ => false)
  if bare.is_too_low(last) {
    opening = "Even with no crossings, it would arrive at {bare.arrival(last)}, forced"
    return true_reasons(bare, last, last, 0, 0)
      .map(sentences => [sentences[0].replace("Forced", opening)])
  }

  var found = List<List<Text>>()
  for link in site.links {
    var earlier = site.links
      .filter(other => other != link and expected.route(other.from, 0).has(link.from))
      .flat_map(other => other.obstacles)
    for suspect in link.obstacles.sorted_by(other => other.at) {
      if model_keeping(site, crossings: other => earlier.has(other)).is_too_low(last) { break }
      earlier.push(suspect)
      if not model_keeping(site, crossings: other => earlier.has(other)).is_too_low(last) {
        continue
      }

      if limit == :obstacle(suspect) or over == suspect {
        found.push([])
        continue
      }

      eased = model_keeping(site, crossings: other => other != suspect)
      found.push([
        "Working downstream, the first crossing to force it too low is {suspect.name}, at "
          + "{in_meters(suspect.at)} along the pipe from M{link.from} to M{link.to}.",
        "Without just that one, it would arrive at {eased.arrival(last)}.",
      ])
    }
  }

  found
}

// Every true account of why the pipe from manhole `last` arrives where it does. It looks upstream
// from manhole `from`, below which the line loses `fallen` and `dropped`. Ties give several.
fn true_reasons(
  expected: Model,
  last: Int,
  from: Int,
  fallen: Int,
  dropped: Int,
) -> List<List<Text>> {
  (site, line) = (expected.site, expected.line(from))
  link = line.link
  var found = List<List<Text>>()
  for (limit, over) in binding_limits(site, line) {
    var sentences: List<Text> = ["Forced down by {wording(link, limit)}."]
    if over is some(other) {
      sentences.push("That pipe can't lie flatter, as it has to pass over {other.name}.")
    }

    if from != last {
      sentences.push(
        "The line is down to {in_meters(line.end)} at M{link.to}. From there, the flattest "
          + "permitted slopes take {in_meters(fallen)}, and the least drops at manholes take "
          + "{in_meters(dropped)}."
      )
    }

    if limit is :obstacle(named) {
      eased = model_keeping(site, crossings: other => other != named)
      meant = if over is none { "that crossing" } else { "{named.name} at {in_meters(named.at)}" }
      sentences.push("Without {meant}, it would arrive at {eased.arrival(last)}.")
    }

    for ending in true_endings(expected, last, limit, over) { found.push(sentences + ending) }
  }

  if not found.is_empty() { return found }

  flattest = falls(link).min() else panic("some fall is permitted")
  for inlet in site.links {
    step = least_drop(site, inlet, link)
    if inlet.to == from and expected.line(inlet.from).end - step - flattest == line.end {
      found.append(true_reasons(expected, last, inlet.from, fallen + flattest, dropped + step))
    }
  }

  found
}

// Every true way to end the reasons with what to pump.
fn true_advice(expected: Model, last: Int) -> List<List<Text>> {
  site = expected.site
  feeds =
    site.links.filter(link => expected.route(link.from, 0).has(last)).flat_map(link => link.feeds)
  if feeds.is_empty() { return [[]] }

  bare = model_keeping(site, drains: _ => false)
  if bare.is_too_low(last) {
    opening = "Even with no drains, it would arrive at {bare.arrival(last)}, forced"
    return true_reasons(bare, last, last, 0, 0)
      .map(sentences => [sentences[0].replace("Forced", opening)])
  }

  text = site.text()
  var kept = List<Feed>(), sentences = List<Text>()
  for feed in feeds.sorted_by(feed => text.cut_text("drain {feed.name} ").0.size) {
    if model_keeping(site, drains: other => other == feed or kept.has(other)).is_too_low(last) {
      sentences.push("To reach the plant, pump the drain from {feed.name}.")
    } else {
      kept.push(feed)
    }
  }

  served = model_keeping(site, drains: other => kept.has(other))
  [sentences + ["It would then arrive at {served.arrival(last)}."]]
}

fn printed_reasons(expected: Model, last: Int) -> List<Text> {
  printed = report.text(Schedule(survey.parse(expected.site.text())))
  lines = printed.lines().map(line => Text(line))
  headline = lines.find(expected.headline(last)) else panic("a headline is missing")
  below = lines[headline + 1..]
  count = below.find_where(line => not line.starts_with("  ")) else panic("the runs follow")
  below[..count].map(line => Text(line.trim()))
}

fn check_reasons(site: Site) {
  expected = Model(site)
  for last in expected.last_manholes() {
    reasons = printed_reasons(expected, last)
    if expected.is_too_low(last) {
      endings = true_advice(expected, last)
      expect true_reasons(expected, last, last, 0, 0)
        .flat_map(sentences => endings.map(ending => sentences + ending))
        .has(reasons)
    } else {
      expect reasons.is_empty()
    }
  }
}

test "the reasons that are printed are true of the model, to the millimeter" (seed: u64) {
  site = random_site(seed, each(Kind.tiny, :crowded, :tiny_fed))
  check_reasons(site)
  check_reasons(with_inlet_missed(site, seed))
}

// Moves the inlet to where the first line is too low, and mostly because of what it crosses.
fn with_inlet_missed(site: Site, seed: u64) -> Site {
  lowest = Model(site).line(1).end
  highest = model_keeping(site, crossings: _ => false).line(1).end
  Site { ..site, invert: lowest + 1 + Int(seed % u64(highest - lowest + 1)) }
}

// Moves the inlet to where the first line reaches it with no drains, and mostly not with them all.
fn with_pumps_needed(site: Site, seed: u64) -> Site {
  lowest = Model(site).line(1).end
  highest = model_keeping(site, drains: _ => false).line(1).end
  Site { ..site, invert: highest - Int(seed % u64(highest - lowest + 1)) }
}

test "the drains to pump are those that the model leaves out, in the same order" (seed: u64) {
  check_reasons(with_pumps_needed(random_site(seed, :tiny_fed), seed))
}

// What the program says of the first line, once these drains are struck out of the survey.
fn verdict_without(site: Site, names: [Text]) -> List<Text> {
  kept = site.text()
    .lines()
    .map(line => Text(line))
    .filter(line => not names.any(name => line.starts_with("drain {name} ")))
  Schedule { network, arrivals, .. } = Schedule(survey.parse(kept.join("\n")))
  arrival = arrivals.first_where(other => network.pipes[other.pipe].from.name == "M1")
    else panic("the first link ends at the plant")
  [arrival.headline(network)] + arrival.reasons(network)
}

test "the line drains without the drains to pump, and not with any one of them" (seed: u64) {
  site = with_pumps_needed(random_site(seed, :tiny_fed), seed)
  pumped = verdict_without(site, []).filter_map(sentence => {
    sentence.cut_text("pump the drain from ").1.map(name => Text(name.trim_suffix(".")))
  })

  expect verdict_without(site, pumped)[0].starts_with("DRAINS BY GRAVITY")
  for name in pumped {
    expect verdict_without(site, pumped.filter(other => other != name))[0].starts_with("TOO LOW")
  }
}

fn mentions(reasons: [Text], other: Obstacle) -> Bool {
  reasons.any(reason => reason.words().any(word => word.trim_chars(punctuation) == other.name))
}

const punctuation = ascii_set(",.")

// The engineer isn't sent after the wrong thing. A crossing is wholly to blame if the line is too
// low with no other, and drains with all the others. The ground or a drain is if it's too low
// with none.
test "whatever is wholly to blame for a line that's too low is named" (seed: u64) {
  site = with_inlet_missed(random_site(seed, each(Kind.tiny, :crowded, :tiny_fed)), seed)
  reasons = printed_reasons(Model(site), 1)
  if model_keeping(site, crossings: _ => false).is_too_low(1) {
    expect reasons.any(
      reason => reason.contains("down by the cover") or reason.contains("down by the drain")
    )
  }

  for suspect in site.links.flat_map(link => link.obstacles) {
    expect mentions(reasons, suspect)
      or not model_keeping(site, crossings: other => other == suspect).is_too_low(1)
      or model_keeping(site, crossings: other => other != suspect).is_too_low(1)
  }
}

// This reads the reasons as the engineer does, without knowing which crossing the program means.
test "an arrival without a crossing is for the one that was named last" (seed: u64) {
  site = with_inlet_missed(random_site(seed, each(Kind.tiny, :crowded, :tiny_fed)), seed)
  names = site.links.flat_map(link => link.obstacles.map(other => other.name))
  var named = ""
  for reason in printed_reasons(Model(site), 1) {
    words = reason.words().map(word => Text(word.trim_chars(punctuation)))
    if words.last_where(word => names.has(word)) is some(name) { named = name }
    if not reason.starts_with("Without") { continue }

    eased = model_keeping(site, crossings: other => other.name != named)
    expect names.has(named) and reason.ends_with("it would arrive at {eased.arrival(1)}.")
  }
}

// Lays the network again with only the named constraint, and all other ground far above it.
fn check_causes(site: Site) {
  network = survey.parse(Site { ..site, invert: 999 }.text())
  for arrival in Schedule(network).arrivals {
    :too_low(diagnosis) = arrival.verdict else panic("the inlet is above the ground")
    cause = diagnosis.cause
    expect cause.levels.end - cause.later_falls - cause.later_drops == arrival.level
    if cause.arrival_without is some(level) { expect level >= arrival.level }
    if cause.steepened_by is not none { continue }

    var pipes = copy network.pipes
    for edit pipe in pipes {
      is_named = pipe.from.name == cause.pipe.from.name
      pipe.from.ground = 999
      pipe.to.ground = 999
      pipe.surveyed = []
      pipe.crossings = []
      pipe.drains = []
      if not is_named { continue }
      match cause.constraint {
        :cover(point) => pipe.surveyed.push(point)
        :crossing(crossing) => pipe.crossings.push(Crossing { ..crossing, must_pass_under: true })
        :drain(drain) => pipe.drains.push(drain)
      }
    }

    plant = Manhole { ..network.plant, ground: 999 }
    bare = Network.join(pipes, plant, 999, "") else panic("the same pipes were joined before")
    expect design.lay_all(bare)[arrival.pipe].end == arrival.level
  }
}

test "staying under the constraint that's named is enough to force the line that low" (seed: u64) {
  check_causes(random_site(seed, each(Kind.tiny, :crowded, :tiny_fed)))
}

// A link with a wall of 1 mm and a cover of 3 mm. Each crossing is its distance, top and size.
fn link_of(
  ends: (Int, Int),
  ground: Int,
  length: Int,
  bore: Int,
  dips: [(Int, Int)],
  crossings: [(Int, Int, Int)],
) -> Link {
  (from, to) = ends
  gauge = Gauge { bore, wall: 1, flattest: 30, steepest: 33 }
  obstacles = crossings.map(((at, top, size)) => {
    Obstacle { name: "X{at}", at, top, size, width: size, clearance: 1, confirmed: true }
  })

  Link { from, to, ground, length, gauge, cover: 3, dips: copy dips, obstacles }
}

fn site_of(plant_ground: Int, take links: List<Link>) -> Site {
  Site { links, cover: 3, clearance: 1, step: 0, crowns: false, plant_ground, invert: 999 }
}

test "a constraint that's within a millimeter of the real cause isn't blamed" {
  second = [(49, 145, 2), (94, 182, 2), (90, 169, 2), (77, 169, 2)]
  third = [(2, 156, 4), (42, 177, 2), (35, 176, 4), (46, 186, 4)]
  var site = site_of(179, [
    link_of((1, 0), 199, 103, 2, [(1, 170)], []),
    link_of((2, 1), 181, 107, 5, [(8, 177), (14, 193)], second),
    link_of((3, 0), 186, 61, 2, [(9, 161)], third),
  ])

  // This one touches its manhole, so its clearance is counted in its height.
  edit first = site.links[2].obstacles[0]
  first = Obstacle { ..first, top: first.top + 1, size: first.size + 2, clearance: 0 }
  check_causes(site)
}
