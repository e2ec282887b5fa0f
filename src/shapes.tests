// Reads a sheet back into shapes, for the tests to measure.
import ./canvas { Point }
import ./design
import ./model { Model, manhole_number }
import ./schedule { Schedule }
import ./sheet
import ./sites { Site }
import ./survey

// An ellipse's points are two corners of the box around it, and a text's is its anchor.
pub data Shape { element: Text, style: Text, points: List<Point>, text: Text? }

// A panel's shapes are in the order that they're painted, and placed on the whole sheet. `route` is
// the manholes of its run, as far as its own last one, and its own begin at `first`.
pub data Drawing { shapes: List<Shape>, route: List<Int>, first: Int }

pub data Page { size: Point, top: List<Shape>, drawings: List<Drawing> }

// The shallowest levels are the design's, which are proved, as the model is too slow at full size.
pub fn draw_site(site: Site) -> (Model, Page) {
  network = survey.parse(site.text())
  var levels = List.filled(site.links.size, (0, 0))
  for at, laid in design.lay_all(network) {
    levels[manhole_number(network.pipes[at].from.name) - 1] = (laid.start, laid.end)
  }

  expected = Model.from_shallowest(site, levels)
  page = read_page(sheet.svg(Schedule(network)), expected)
  (expected, page)
}

// The shapes at the top of the sheet, and then those of each panel.
pub fn read_parts(svg: Str) -> List<List<Shape>> {
  groups = svg.split_text("<g transform='translate(").list()
  [read_shapes(groups[0], Point { x: 0.0, y: 0.0 })]
    + groups[1..].map(group => read_shapes(group, read_point(group.cut(')').0, ' ')))
}

fn read_page(svg: Str, expected: Model) -> Page {
  parts = read_parts(svg)
  drawings = parts[1..].map(shapes => {
    title = texts_of(shapes, "heading")[0].words().list()
    names = texts_of(shapes, "name ink centered").map(name => manhole_number(name))
    route = expected.route(manhole_number(title[2]), names[names.size - 1])
    Drawing { shapes, first: route.size - names.size, route }
  })

  Page {
    size: Point { x: number(svg, "width"), y: number(svg, "height") },
    top: parts[0],
    drawings,
  }
}

fn read_shapes(svg: Str, corner: Point) -> List<Shape> {
  svg.lines()
    .filter(line => line.contains(" class=") and not line.contains("'paper'"))
    .map(line => {
      Shape {
        element: line[1..].cut(' ').0,
        style: attribute(line, "class"),
        points: read_points(line)
          .map(point => Point { x: corner.x + point.x, y: corner.y + point.y }),
        text: line.strip_suffix("</text>")
          .map(open => (open.cut('>').1 else "").replace("&#39;", "'")),
      }
    })
}

fn read_points(line: Str) -> List<Point> {
  if line.starts_with("<text") {
    return [Point { x: number(line, "x"), y: number(line, "y") }]
  }

  if line.starts_with("<ellipse") {
    return [-1.0, 1.0].map(side => Point {
      x: number(line, "cx") + side * number(line, "rx"),
      y: number(line, "cy") + side * number(line, "ry"),
    })
  }

  attribute(line, "points").words().map(pair => read_point(pair, ','))
}

fn read_point(pair: Str, separator: u8) -> Point {
  [x, y] =
    pair.split(separator).filter_map(word => word.to_float()) else panic("that isn't a point")
  Point { x, y }
}

fn attribute(element: Str, name: Str) -> Text {
  (element.cut_text(" {name}='").1 else panic("an attribute is missing")).cut('\'').0
}

fn number(element: Str, name: Str) -> F64 {
  attribute(element, name).to_float() else panic("that isn't a number")
}

// The texts whose styles start with `style`.
pub fn texts_of(shapes: [Shape], style: Str = "") -> List<Text> {
  shapes.filter(shape => shape.style.starts_with(style)).filter_map(shape => shape.text)
}

// The manholes that the panel's pipes leave.
pub fn Drawing.pipes(self) -> List<Int> { copy @route[@first..@route.size - 1] }
