// Draws a panel from the side.
import ./canvas { Canvas, Point }
import ./flags { Flag }
import ./layout { Layout, margin }
import ./network { Crossing, Drain }
import ./panels { Panel }
import ./runs { Span, Station }
import ./schedule { Blamed }
import ./units { meters }

// Manholes are symbols. To scale, they would be a few pixels wide.
const manhole_radius = 6.0

// A drain is wider than a manhole or a small crossing, so that it shows beside either.
const least_drain_radius = 7.5

const inlet_label_height = 28.0

// Places a panel's distances and levels on the sheet. `datum` is the level at `bottom`.
type Profile { layout: Layout, panel: read Panel, datum: Int, bottom: F64 }

fn Profile.x(self, distance: Int) -> F64 { @layout.x(@panel, distance) }

fn Profile.y(self, level: Int) -> F64 { @bottom - @layout.height(level - @datum) }

fn Profile.point(self, distance: Int, level: Int) -> Point {
  Point { x: @x(distance), y: @y(level) }
}

// Draws the panel below `top`, and returns where it ends.
pub fn draw(edit canvas: Canvas, layout: Layout, panel: Panel, blamed: Blamed, top: F64) -> F64 {
  labels = flags.stack(flags_of(layout, panel, blamed))
  flags_bottom = top + flags.height(labels)
  drawing_top = flags_bottom + headroom(layout, panel)
  step = layout.grid_step()
  datum = (panel.lowest() - step / 2).floor_div(step) * step
  bottom = drawing_top + layout.height(panel.highest() - datum)
  profile = Profile { layout, panel, datum, bottom }

  profile.draw_ground(edit canvas)
  profile.draw_grid(edit canvas, step)
  for label in labels {
    label.draw(edit canvas, flags_bottom, profile.y(label.flag.level))
  }

  for span in panel.spans { profile.draw_pipe(edit canvas, span) }
  for station in panel.stations { profile.draw_manhole(edit canvas, station) }
  for span in panel.spans {
    for drain in span.pipe.drains { profile.draw_drain(edit canvas, span, drain) }
  }

  for span in panel.spans {
    for (at, level) in contacts(span, blamed) {
      canvas.ellipse("blame", profile.point(span.distance + at, level), 13.0, 13.0)
    }
  }

  profile.draw_crossings(edit canvas)
  bottom
}

// How far the label of the plant's inlet would stick out above the drawing.
fn headroom(layout: Layout, panel: Panel) -> F64 {
  invert = panel.stations[panel.spans.size].plant_invert else return 0.0
  max(inlet_label_height - layout.height(panel.highest() - invert), 0.0)
}

// Where along a pipe, and at what level, each constraint that's blamed bears on it.
fn contacts(span: Span, blamed: Blamed) -> List<(Int, Int)> {
  constraints = blamed.get(span.pipe.from.name) else return []
  constraints.map(constraint => match constraint {
    :cover(point) => (point.at, point.level - span.pipe.cover)
    :crossing(crossing) if span.passing(crossing).is_under =>
      (crossing.at(), crossing.bottom() - crossing.clearance)
    :crossing(crossing) => (crossing.at(), crossing.top + crossing.clearance)
    :drain(drain) => (drain.distance(), drain.arrival)
  })
}

fn flags_of(layout: Layout, panel: Panel, blamed: Blamed) -> List<Flag> {
  var found = List<Flag>()
  for station in panel.stations {
    x = layout.x(panel, station.distance)
    level = station.manhole.ground
    for branch in station.branches {
      found.push(Flag { x, level, text: "from {branch.from}", style: "water" })
    }

    found.push(Flag { x, level, text: station.manhole.name, font: :name })
  }

  for span in panel.spans {
    for crossing in span.pipe.crossings {
      x = layout.x(panel, span.distance + crossing.at())
      found.push(Flag { x, level: crossing.top, text: crossing.name, style: "service" })
    }

    for drain in span.pipe.drains {
      x = layout.x(panel, span.distance + drain.distance())
      found.push(Flag { x, level: drain.arrival + drain.bore, text: drain.name, style: "served" })
    }

    for (at, level) in contacts(span, blamed) {
      x = layout.x(panel, span.distance + at)
      found.push(Flag { x, level, text: "Forced down here", font: :name, style: "bad" })
    }
  }

  found
}

fn Profile.draw_ground(self, edit canvas: Canvas) {
  var surface = List<Point>()
  for span in @panel.spans {
    ground = span.pipe.ground()
    surface.append(ground.map(point => @point(span.distance + point.at, point.level)))
  }

  corners = [Point { x: @right(), y: @bottom }, Point { x: @layout.left, y: @bottom }]
  canvas.polygon("soil", surface + corners)
  canvas.line("ground", surface)
  for span in @panel.spans {
    ground = span.pipe.ground()
    canvas.line(
      "cover",
      ground.map(point => @point(span.distance + point.at, point.level - span.pipe.cover)),
    )
  }
}

fn Profile.right(self) -> F64 { @x(@panel.start() + @panel.length()) }

fn Profile.draw_grid(self, edit canvas: Canvas, step: Int) {
  for level in @datum..=@panel.highest() by step {
    canvas.horizontal("grid", margin + 64.0, @right(), @y(level))
    canvas.text(:small, margin + 4.0, @y(level) + 4.0, meters(level), "muted")
  }
}

fn Profile.draw_pipe(self, edit canvas: Canvas, span: Span) {
  (near, far) = (span.distance, span.distance + span.pipe.length)
  (start, end, bore) = (span.levels.start, span.levels.end, span.pipe.size.bore)
  canvas.polygon("pipe", [
    @point(near, start),
    @point(far, end),
    @point(far, end + bore),
    @point(near, start + bore),
  ])
}

// Its mouth rests on its arrival. A line runs down to the crown, or in a manhole, to the outlet.
fn Profile.draw_drain(self, edit canvas: Canvas, span: Span, drain: Drain) {
  Point { x, y } = @point(span.distance + drain.distance(), drain.arrival)
  sewer = if drain.at is some(at) {
    fall_so_far = @layout.height(span.levels.fall()) * F64(at) / F64(span.pipe.length)
    @y(span.levels.start + span.pipe.size.bore) + fall_so_far
  } else {
    @y(span.levels.start)
  }

  x_radius = max(F64(drain.half_width()) * @layout.pixels_per_millimeter, least_drain_radius)
  y_radius = max(@layout.height(drain.bore) / 2.0, 3.0)
  canvas.vertical("connection", x, y, sewer)
  canvas.ellipse("drain", Point { x, y: y - y_radius }, x_radius, y_radius)
}

data Symbol { center: Point, x_radius: F64, y_radius: F64 }

// Symbols are larger than life, and so can overlap. Crossings are painted last, from the largest
// down, so that none is lost behind a manhole or a larger neighbor.
fn Profile.draw_crossings(self, edit canvas: Canvas) {
  var symbols = List<Symbol>()
  for span in @panel.spans {
    for crossing in span.pipe.crossings {
      symbol = @symbol(span, crossing)
      @draw_clearance(edit canvas, crossing, symbol)
      symbols.push(symbol)
    }
  }

  for symbol in symbols.sorted_by(symbol => -symbol.x_radius * symbol.y_radius) {
    canvas.ellipse("crossing", symbol.center, symbol.x_radius, symbol.y_radius)
  }
}

fn Profile.symbol(self, span: Span, crossing: Crossing) -> Symbol {
  x = @x(span.distance + crossing.at())
  Symbol {
    center: Point { x, y: (@y(crossing.top) + @y(crossing.bottom())) / 2.0 },
    x_radius: max(@x(span.distance + crossing.far_edge) - x, 4.0),
    y_radius: max(@layout.height(crossing.height) / 2.0, 2.0),
  }
}

fn Profile.draw_clearance(self, edit canvas: Canvas, crossing: Crossing, symbol: Symbol) {
  (x, reach) = (symbol.center.x, symbol.x_radius + 4.0)
  top = @y(crossing.top + crossing.clearance)
  bottom = @y(crossing.bottom() - crossing.clearance)
  canvas.rectangle("clearance", x - reach, top, x + reach, bottom)
}

fn Profile.draw_manhole(self, edit canvas: Canvas, station: Station) {
  x = @x(station.distance)
  ground = @y(station.manhole.ground)
  floor = @y(station.floor())
  canvas.vertical("leader", x, floor, @bottom)
  canvas.rectangle("manhole", x - manhole_radius, ground, x + manhole_radius, floor)
  canvas.horizontal("lid", x - manhole_radius - 3.0, x + manhole_radius + 3.0, ground)

  if station.plant_invert is some(invert) {
    @draw_plant_inlet(edit canvas, x, invert, station.floor())
  }

  if station.inlet is some(inlet) { @draw_drop(edit canvas, x, inlet, floor) }
  for branch in station.branches {
    @draw_drop(edit canvas, x, branch.invert, floor)
    radius = max(@layout.height(branch.bore) / 2.0, 3.0)
    canvas.ellipse("branch", Point { x, y: @y(branch.invert) - radius }, 4.0, radius)
  }
}

fn Profile.draw_plant_inlet(self, edit canvas: Canvas, x: F64, invert: Int, floor: Int) {
  style = if floor < invert { "bad" } else { "good" }
  y = @y(invert)
  canvas.horizontal("{style}-line", x - 14.0, x + 52.0, y)
  canvas.text(:small, x + 12.0, y - 18.0, "Inlet", style)
  canvas.text(:name, x + 12.0, y - 5.0, meters(invert), style)
}

// An arrow from an inlet down to the floor, if there's room for one.
fn Profile.draw_drop(self, edit canvas: Canvas, x: F64, inlet: Int, floor: F64) {
  head = floor - 7.0
  if @y(inlet) > head { return }
  canvas.vertical("drop", x, @y(inlet), head)
  canvas.polygon("arrow", [
    Point { x: x - 3.5, y: head },
    Point { x: x + 3.5, y: head },
    Point { x, y: floor },
  ])
}
