import ./canvas { Font }
import ./causes { Constraint }
import ./model { Model, arrival_of, edges, ground_at, in_meters, manhole_number, surface }
import ./panels
import ./schedule { Schedule }
import ./shapes { Drawing, Page, Shape, draw_site, texts_of }
import ./sites { Feed, Gauge, Kind, Link, Obstacle, Site, random_site }
import ./survey

// Draws a pipe of 50 m under level ground at 10 m, which is at y = 100. At these scales, a
// meter is 10 pixels across and 100 pixels up.
fn drawing(extra: Str) -> Text {
  schedule = Schedule(survey.parse("""
    cover 1
    size 200 flattest 1:100 steepest 1:20
    manhole A ground 10
    plant Works ground 10 invert 7.5
    pipe A Works length 50 size 200
    {extra}
    """))
  layout = Layout {
    column_width: 96.0,
    left: 200.0,
    right: 700.0,
    pixels_per_millimeter: 0.01,
    exaggeration: 10.0,
  }

  var canvas = Canvas()
  panel = panels.cut(schedule.runs[0])[0]
  labels = flags.stack(flags_of(layout, panel, schedule.blamed()))
  _ = draw(edit canvas, layout, panel, schedule.blamed(), 100.0 - flags.height(labels))
  canvas.svg("", "", 0.0, 0.0).replace("\"", "'")
}

test "the ground, the cover and the pipe are drawn to scale" {
  svg = drawing("")
  expect svg.contains("class='ground' points='200.0,100.0 700.0,100.0'")
  expect svg.contains("class='cover' points='200.0,200.0 700.0,200.0'")
  expect svg.contains("class='pipe' points='200.0,220.0 700.0,270.0 700.0,250.0 200.0,200.0'")
}

test "a crossing is drawn at its level, inside its clearance" {
  svg = drawing("crossing Gas at 20 top 9.6 size 200 clearance 0.3")
  expect svg.contains("class='crossing' cx='400.0' cy='150.0' rx='4.0' ry='10.0'")
  expect svg.contains("class='clearance' points='392.0,110.0 408.0,110.0 408.0,190.0 392.0,190.0'")
}

test "a branch that joins high up has an arrow down to the floor" {
  svg = drawing("""
    manhole Long ground 10
    manhole Short ground 10
    pipe Long A length 90 size 200
    pipe Short A length 10 size 200
    """)
  expect svg.contains("class='branch' cx='1100.0' cy='220.0'")
  expect svg.contains("class='drop' points='1100.0,230.0 1100.0,303.0'")
}

test "the plant's inlet is marked, and nothing is blamed if the line reaches it" {
  svg = drawing("")
  expect svg.contains("class='good-line' points='686.0,350.0 752.0,350.0'")
  expect svg.contains("class='drop' points='700.0,270.0 700.0,343.0'")
  expect not svg.contains("class='blame'") and not svg.contains("Forced down")
}

test "the place that forced the line too low is ringed" {
  under_main = drawing("crossing Gas at 20 top 8.3 size 200 clearance 0.3")
  expect under_main.contains("class='blame' cx='400.0' cy='320.0'")
  expect under_main.contains(">Forced down here<") and under_main.contains("class='bad-line'")
  expect drawing("ground at 10 level 8").contains("class='blame' cx='300.0' cy='400.0'")
}

// Says where things belong in a drawing, by what a reader has: the length of the longest panel, the
// scale that the key states, and the lowest grid line's label.
type Ruler { origin: Point, datum: Int, across: F64, up: F64 }

fn ruler_for(expected: Model, page: Page, panel: Drawing) -> Ruler {
  longest = page.drawings.max_by(other => length_of(expected, other)) else panic("there's a run")
  ground = outlines(longest, "ground")[0]
  across = (ground[ground.size - 1].x - ground[0].x) / F64(length_of(expected, longest))
  stated = texts_of(page.top)
    .filter_map(text => text.strip_prefix("Heights are drawn at ").map(rest => Text(rest)))[0]
  exaggeration = stated.cut(' ').0.to_float() else panic("the key has a scale")
  Ruler {
    origin: Point { x: outlines(panel, "ground")[0][0].x, y: outlines(panel, "grid")[0][0].y },
    datum: grid_levels(panel)[0],
    across,
    up: across * exaggeration,
  }
}

fn length_of(expected: Model, panel: Drawing) -> Int { expected.length(panel.route[panel.first..]) }

fn grid_levels(panel: Drawing) -> List<Int> {
  texts_of(panel.shapes, "small muted").filter_map(label => label.replace(".", "").to_int())
}

fn Ruler.point(self, distance: Int, level: Int) -> Point {
  Point { x: @origin.x + F64(distance) * @across, y: @origin.y - F64(level - @datum) * @up }
}

fn outlines(panel: Drawing, style: Str) -> List<List<Point>> {
  panel.shapes.filter(shape => shape.style == style).map(shape => shape.points)
}

data Bounds { left: F64, top: F64, right: F64, bottom: F64 }

fn bounds(points: [Point]) -> Bounds {
  (xs, ys) = (points.sorted_by(point => point.x), points.sorted_by(point => point.y))
  last = points.size - 1
  Bounds { left: xs[0].x, top: ys[0].y, right: xs[last].x, bottom: ys[last].y }
}

// The middles of a shape's top and bottom.
fn axis(points: [Point]) -> [Point; 2] {
  Bounds { left, top, right, bottom } = bounds(points)
  x = (left + right) / 2.0
  [Point { x, y: top }, Point { x, y: bottom }]
}

// Coordinates are written to a tenth of a pixel, and a ruler is made from several of them.
const tolerance = 0.25

fn are_near(drawn: [Point], wanted: [Point]) -> Bool {
  drawn.size == wanted.size and every at, point in drawn {
    (point.x - wanted[at].x).abs() <= tolerance and (point.y - wanted[at].y).abs() <= tolerance
  }
}

// Whether a line runs from beside this label down to `target`.
fn is_labeled(panel: Drawing, label: Str, target: Point) -> Bool {
  panel.shapes.any(
    shape => shape.text == label and outlines(panel, "leader").any(leader => {
      beside = Point { x: shape.points[0].x - 4.0, y: shape.points[0].y - 10.0 }
      are_near(leader, [beside, target])
    })
  )
}

fn check_pipes(expected: Model, panel: Drawing, ruler: Ruler) {
  var ground = List<Point>(), cover = List<Point>(), pipes = List<Point>(), near = 0
  for from in panel.pipes() {
    line = expected.line(from)
    for (at, level) in surface(expected.site, line.link) {
      ground.push(ruler.point(near + at, level))
      cover.push(ruler.point(near + at, level - line.link.cover))
    }

    (far, bore) = (near + line.link.length, line.link.gauge.bore)
    pipes.extend([ruler.point(near, line.start), ruler.point(far, line.end)])
    pipes.extend([ruler.point(far, line.end + bore), ruler.point(near, line.start + bore)])
    near = far
  }

  expect are_near(outlines(panel, "ground").flat_map(points => points), ground)
  expect are_near(outlines(panel, "cover").flat_map(points => points), cover)
  expect are_near(outlines(panel, "pipe").flat_map(points => points), pipes)
}

fn check_manholes(expected: Model, panel: Drawing, ruler: Ruler) {
  (site, route) = (expected.site, panel.route[panel.first..])
  symbols = outlines(panel, "manhole")
  expect symbols.size == route.size
  for at, manhole in route {
    distance = expected.length(route[..at + 1])
    lid = ruler.point(distance, ground_at(site, manhole))
    floor = if manhole > 0 {
      expected.line(manhole).start
    } else {
      min(expected.line(route[at - 1]).end, site.invert)
    }

    expect are_near(axis(symbols[at]), [lid, ruler.point(distance, floor)])
    expect is_labeled(panel, "M{manhole}", lid)

    if manhole == 0 {
      style = if expected.is_too_low(route[at - 1]) { "bad" } else { "good" }
      inlet = outlines(panel, "{style}-line")[0][0]
      expect (inlet.y - ruler.point(distance, site.invert).y).abs() <= tolerance
      expect texts_of(panel.shapes, "name {style}").has(in_meters(site.invert))
    }

    // A run that ends at a junction leaves the branches there to the run that carries on.
    if at == route.size - 1 { continue }
    for side in site.links.filter(link => link.to == manhole and not panel.route.has(link.from)) {
      mouth = ruler.point(distance, expected.line(side.from).end)
      expect outlines(panel, "branch").any(points => are_near(axis(points)[1..], [mouth]))
      expect is_labeled(panel, "from M{side.from}", lid)
    }
  }
}

fn check_crossings(expected: Model, panel: Drawing, ruler: Ruler) {
  (symbols, boxes) = (outlines(panel, "crossing"), outlines(panel, "clearance"))
  var near = 0, count = 0
  for from in panel.pipes() {
    link = expected.line(from).link
    for other in link.obstacles {
      (at, base) = (near + other.at, other.top - other.size)
      (top, bottom) = (ruler.point(at, other.top), ruler.point(at, base))
      expect is_labeled(panel, other.name, top)

      zone = [ruler.point(at, other.top + other.clearance), ruler.point(at, base - other.clearance)]
      expect boxes.any(points => are_near(axis(points), zone))

      // It's to scale, but at least 8 pixels by 4.
      x_radius = max(F64(edges(other)[1] - other.at) * ruler.across, 4.0)
      y_radius = max((bottom.y - top.y) / 2.0, 2.0)
      corners = [-1.0, 1.0].map(side => {
        Point { x: top.x + side * x_radius, y: (top.y + bottom.y) / 2.0 + side * y_radius }
      })

      expect symbols.any(points => are_near(points, corners))
    }

    near += link.length
    count += link.obstacles.size
  }

  expect symbols.size == count and boxes.size == count
}

fn check_drains(expected: Model, panel: Drawing, ruler: Ruler) {
  (symbols, connections) = (outlines(panel, "drain"), outlines(panel, "connection"))
  var near = 0, count = 0
  for from in panel.pipes() {
    line = expected.line(from)
    for feed in line.link.feeds {
      at = feed.at else 0
      mouth = ruler.point(near + at, arrival_of(feed))
      expect is_labeled(panel, feed.name, ruler.point(near + at, arrival_of(feed) + feed.size))

      // It's to scale, but at least 15 pixels by 6.
      radius = max(F64((feed.size + 1) / 2) * ruler.across, 7.5)
      top = mouth.y - max(F64(feed.size) * ruler.up, 6.0)
      corners = [Point { x: mouth.x - radius, y: top }, Point { x: mouth.x + radius, y: mouth.y }]
      expect symbols.any(points => are_near(points, corners))
      expect panel.shapes.all(shape => shape.style != "small served" or shape.points[0].y < top)

      invert = F64(line.start * (line.link.length - at) + line.end * at) / F64(line.link.length)
      sewer = if feed.at is none { invert } else { invert + F64(line.link.gauge.bore) }
      foot = Point { x: mouth.x, y: mouth.y + (F64(arrival_of(feed)) - sewer) * ruler.up }
      expect connections.any(points => are_near(points, [mouth, foot]))
    }

    near += line.link.length
    count += line.link.feeds.size
  }

  expect symbols.size == count and connections.size == count
}

test "everything is drawn where its figures put it, at the scale that the sheet states" (
  seed: u64,
) {
  (expected, page) =
    draw_site(random_site(seed, each(Kind.tiny, :full_size, :tiny_fed, :full_size_fed, :smoothed)))
  for panel in page.drawings {
    ruler = ruler_for(expected, page, panel)
    grid = grid_levels(panel).map(level => ruler.point(length_of(expected, panel), level))
    expect are_near(outlines(panel, "grid").map(points => points[1]), grid)
    check_pipes(expected, panel, ruler)
    check_manholes(expected, panel, ruler)
    check_crossings(expected, panel, ruler)
    check_drains(expected, panel, ruler)
  }
}

test "a drawing starts above its table's first column, and a line leads to each column" (
  seed: u64,
) {
  for panel in draw_site(random_site(seed, :full_size)).1.drawings {
    names = panel.shapes.filter(shape => shape.style == "name ink centered")
    base = outlines(panel, "grid")[0][0].y
    expect (outlines(panel, "ground")[0][0].x - names[0].points[0].x).abs() <= tolerance
    expect (outlines(panel, "rule")[0][0].x + 160.0 - names[0].points[0].x).abs() <= tolerance
    for at, symbol in outlines(panel, "manhole") {
      foot = Point { x: axis(symbol)[0].x, y: base }
      column = Point { x: names[at].points[0].x, y: outlines(panel, "rule")[0][0].y }
      expect outlines(panel, "leader").any(leader => are_near(leader, [foot, column]))
    }
  }
}

test "each constraint that's named is ringed, and nothing else is" (seed: u64) {
  (expected, page) = draw_site(random_site(seed, each(Kind.all)))
  var named = List<(Text, Constraint)>()
  for arrival in Schedule(survey.parse(expected.site.text())).arrivals {
    :too_low(diagnosis) = arrival.verdict else continue
    named.push((diagnosis.cause.pipe.from.name, diagnosis.cause.constraint))
    match diagnosis.culprit {
      some(:cover_or_drain(first)) => named.push_unique((first.pipe.from.name, first.constraint))
      some(:crossing(pipe, first, _)) => named.push_unique((pipe.from.name, :crossing(first)))
      none => {}
    }
  }

  for panel in page.drawings {
    ruler = ruler_for(expected, page, panel)
    var wanted = List<Point>(), near = 0
    for from in panel.pipes() {
      link = expected.line(from).link
      for (_, constraint) in named.filter(other => manhole_number(other.0) == from) {
        wanted.push(match constraint {
          :cover(point) => ruler.point(near + point.at, point.level - link.cover)
          :crossing(main)
            if link.obstacles.any(other => {
              other.name == main.name and expected.line(from).is_over(other, 0)
            }) => ruler.point(near + main.at(), main.top + main.clearance)
          :crossing(main) => ruler.point(near + main.at(), main.top - main.height - main.clearance)
          :drain(drain) => ruler.point(near + (drain.at else 0), drain.arrival)
        })
      }

      near += link.length
    }

    centers = outlines(panel, "blame")
      .map(ring => Point { x: (ring[0].x + ring[1].x) / 2.0, y: (ring[0].y + ring[1].y) / 2.0 })
    expect are_near(centers, wanted)
    expect wanted.all(point => is_labeled(panel, "Forced down here", point))
  }
}

fn Bounds.overlaps(self, other: Bounds) -> Bool {
  @left < other.right and other.left < @right and @top < other.bottom and other.top < @bottom
}

fn Bounds.area(self) -> F64 { (@right - @left) * (@bottom - @top) }

fn Bounds.grown(self, pixels: F64) -> Bounds {
  Bounds {
    left: @left - pixels,
    top: @top - pixels,
    right: @right + pixels,
    bottom: @bottom + pixels,
  }
}

test "every panel is on the sheet, and clear of the others" (seed: u64) {
  (_, page) = draw_site(random_site(seed, each(Kind.all)))
  parts = page.drawings.map(panel => panel.shapes) + [page.top]
  areas = parts.map(shapes => bounds(shapes.flat_map(shape => shape.points)))
  for at, area in areas {
    expect area.left > 0.0 and area.right < page.size.x
    expect area.top > 0.0 and area.bottom < page.size.y
    expect not areas[..at].any(other => other.overlaps(area.grown(12.0)))
  }
}

// The room that a shape takes if it's a text, from its capitals' tops to its baseline.
fn text_bounds(shape: Shape) -> Bounds? {
  text = try shape.text
  font = Font.from_name(shape.style.cut(' ').0) else panic("a text has a font")
  (Point { x, y }, width) = (shape.points[0], font.width(text))
  left = if shape.style.ends_with("centered") { x - width / 2.0 } else { x }
  Bounds { left, top: y - 0.8 * font.size, right: left + width, bottom: y }
}

test "no text is printed over another" (seed: u64) {
  site = random_site(seed, each(Kind.all))
  (_, page) = draw_site(Site { ..site, invert: each(site.invert, site.plant_ground) })
  for shapes in page.drawings.map(panel => panel.shapes) + [page.top] {
    areas = shapes.filter_map(text_bounds)
    for at, area in areas { expect not areas[..at].any(other => other.overlaps(area)) }
  }
}

test "the label of a shallow inlet is below the plant's name" {
  site = long_run([])
  shapes = draw_site(Site { ..site, invert: site.plant_ground - 200 }).1.drawings[0].shapes
  name = shapes.first_where(shape => shape.text == "M0") else panic("the plant has no name")
  label = shapes.first_where(shape => shape.text == "Inlet") else panic("the inlet has no label")
  expect label.points[0].y >= name.points[0].y + 12.0
}

// Nothing is painted over a crossing, except another that's no larger.
fn check_crossings_show(site: Site) {
  for panel in draw_site(site).1.drawings {
    for at, shape in panel.shapes {
      if shape.style != "crossing" { continue }
      symbol = bounds(shape.points)
      for later in panel.shapes[at + 1..] {
        painted = bounds(later.points)
        if not painted.overlaps(symbol.grown(2.0)) { continue }
        expect later.style == "crossing"
        expect painted.area() <= symbol.grown(tolerance).area()
      }
    }
  }
}

test "every crossing can be seen" (seed: u64) {
  check_crossings_show(random_site(seed, each(Kind.all)))
}

// A run of 680 m, whose second pipe crosses these.
fn long_run(obstacles: [Obstacle]) -> Site {
  gauge = Gauge { bore: 200, wall: 0, flattest: 200, steepest: 5 }
  var links = List.filled_by(8, to => {
    Link { from: to + 1, to, ground: 10_000, length: 85_000, gauge, cover: 1500, dips: [] }
  })

  links[6].obstacles = copy obstacles
  Site {
    links,
    cover: 1500,
    clearance: 300,
    step: 0,
    crowns: false,
    plant_ground: 10_000,
    invert: 4000,
  }
}

test "on a long run, a cable isn't hidden by a manhole or a main that's 2 m away" {
  cable = Obstacle { name: "Cable", at: 2000, top: 9400, size: 100, width: 100, clearance: 300 }
  main = Obstacle { name: "Main", at: 4000, top: 9700, size: 700, width: 700, clearance: 300 }
  check_crossings_show(long_run([cable, main, Obstacle { ..cable, at: 83_000 }]))
}

test "on a long run, a cable isn't hidden by a drain that's beside it" {
  cable = Obstacle { name: "Cable", at: 9000, top: 9400, size: 100, width: 100, clearance: 300 }
  var site = long_run([cable])
  site.links[6].feeds = [Feed { name: "Shop", at: 9500, invert: each(9200, 9600), size: 300 }]
  check_crossings_show(site)
}
