// Works out how a sheet's styles paint its shapes. It panics at any CSS that it doesn't know, since
// that might hide something.
import colors { Color }
import ./canvas { Point }
import ./shapes { Shape, read_parts }

data Declaration { selector: Text, property: Text, value: Text }

// Each one overrides those before it, so an element's come before a class's.
fn read_declarations(svg: Str) -> List<Declaration> {
  css = svg.split_text("<style").list()[1..].map(after => {
    Text((after.strip_prefix(">") else panic("a <style> isn't plain")).cut_text("</style>").0)
  })

  var found = List<Declaration>()
  for rule in without_comments(css.join("")).split('}').filter(rule => not rule.is_blank()) {
    (head, some(body)) = rule.cut('{') else panic("that isn't a rule")
    selector = head.trim()
    if not selector.trim_prefix(".").bytes.all(byte => byte.is_letter() or byte == '-') {
      panic("unknown selector {selector}")
    }

    if not selector.starts_with(".") and selector is not "text" | "polyline" {
      panic("unknown element {selector}")
    }

    for setting in body.split(';').filter(setting => not setting.is_blank()) {
      (property, some(value)) = setting.cut(':') else panic("a property has no value")
      found.push(Declaration { selector, property: property.trim(), value: value.trim() })
    }
  }

  found.sorted_by(declaration => declaration.selector.starts_with("."))
}

fn without_comments(css: Str) -> Text {
  css.split_text("*/").map(piece => Text(piece.cut_text("/*").0)).join(" ")
}

// `coverage` is how much of what's behind it is hidden, from 0 to 1, if its color is opaque.
data Coat { color: Color, coverage: F64 }

data Paint { fill: Coat, stroke: Coat }

// With the values that SVG starts from.
const known_properties: List<(Text, Text)> = [
  ("fill", "black"),
  ("fill-opacity", "1"),
  ("opacity", "1"),
  ("stroke", "none"),
  ("stroke-opacity", "1"),
  ("stroke-width", "1"),
  ("stroke-dasharray", "1 0"),
  ("stroke-linejoin", "miter"),
  ("stroke-linecap", "butt"),
  ("font-style", "normal"),
  ("font-family", "serif"),
  ("font-size", "16"),
  ("font-weight", "normal"),
  ("text-anchor", "start"),
]

const least_font_size = 8.0

fn paint_of(declarations: [Declaration], element: Str, style: Str) -> Paint {
  selectors = style.words().map(class => ".{class}") + [Text(element)]
  var values = Map.of_pairs(known_properties)
  for Declaration { selector, property, value } in declarations {
    if not selectors.has(selector) { continue }
    if not values.has(property) { panic("unknown property {property}") }
    values[property] = value
  }

  is_too_small = element == "text" and number(values["font-size"]) < least_font_size
  opacity = if is_too_small { 0.0 } else { number(values["opacity"]) }

  // A line that's dashed, or under a pixel wide, counts as that much fainter.
  [dash, gap] = values["stroke-dasharray"].words().map(number) else panic("unknown dashes")
  solidity = min(number(values["stroke-width"]), 1.0) * dash / (dash + gap)
  Paint {
    fill: coat(values["fill"], opacity * number(values["fill-opacity"])),
    stroke: coat(values["stroke"], opacity * number(values["stroke-opacity"]) * solidity),
  }
}

fn number(value: Str) -> F64 {
  value.trim_suffix("px").to_float() else panic("unknown number {value}")
}

fn coat(name: Str, coverage: F64) -> Coat {
  color = colors.parse(if name == "none" { "transparent" } else { name })
    else panic("unknown color {name}")
  Coat { color, coverage }
}

fn channels(color: Color) -> List<F64> {
  [color.red(), color.green(), color.blue()].map(c => F64(c))
}

fn Coat.over(self, behind: [F64]) -> List<F64> {
  share = @coverage * F64(@color.alpha()) / 255.0
  own = channels(@color)
  List.filled_by(3, at => share * own[at] + (1.0 - share) * behind[at])
}

// A coat has to change red, green or blue by a quarter of its range, so a near match doesn't show.
fn Coat.shows_on(self, behind: [F64]) -> Bool {
  painted = @over(behind)
  any at in 0..3 { (painted[at] - behind[at]).abs() >= 64.0 }
}

fn center(shape: Shape) -> Point {
  count = F64(shape.points.size)
  Point {
    x: shape.points.sum(point => point.x) / count,
    y: shape.points.sum(point => point.y) / count,
  }
}

// The middle of a shape, and a place toward each corner. An ellipse's are just inside its rim.
fn spots(shape: Shape) -> List<Point> {
  Point { x, y } = center(shape)
  [Point { x, y }]
    + shape.points.map(point => Point { x: x + 0.7 * (point.x - x), y: y + 0.7 * (point.y - y) })
}

fn is_inside(spot: Point, shape: Shape) -> Bool {
  if shape.element == "ellipse" {
    (middle, corner) = (center(shape), shape.points[1])
    across = (spot.x - middle.x) / (corner.x - middle.x)
    return across.hypot((spot.y - middle.y) / (corner.y - middle.y)) < 1.0
  }

  // From inside, an odd number of edges lie to the right.
  var edges = 0
  for at, a in shape.points {
    b = shape.points[(at + 1) % shape.points.size]
    if (a.y > spot.y) == (b.y > spot.y) { continue }
    if spot.x < a.x + (b.x - a.x) * (spot.y - a.y) / (b.y - a.y) { edges += 1 }
  }

  edges % 2 == 1
}

// The others are backgrounds and guides, some of which are meant to be faint.
fn has_to_show(shape: Shape) -> Bool {
  shape.element == "text"
    or shape.style is "crossing" | "pipe" | "branch" | "drop" | "arrow" | "manhole" | "lid"
      | "blame" | "drain" | "connection"
}

// The styles of the shapes that have to show, but somewhere have neither a fill nor an outline that
// stands out from the fills behind them.
pub fn unseen_styles(svg: Str) -> List<Text> {
  declarations = read_declarations(svg)
  paper = paint_of(declarations, "rect", "paper").fill
  if paper.coverage < 1.0 or paper.color.alpha() < 255 { return ["paper"] }

  var unseen = List<Text>(), paints = Map<Text, Paint>()
  for part in read_parts(svg) {
    var backdrops = List<(Shape, Coat)>()
    for shape in part {
      paint = paints.get_or_insert_by("{shape.element} {shape.style}", () => {
        paint_of(declarations, shape.element, shape.style)
      })

      is_seen = not has_to_show(shape) or spots(shape).all(spot => {
        var behind = channels(paper.color)
        for (other, fill) in backdrops {
          if is_inside(spot, other) { behind = fill.over(behind) }
        }

        paint.stroke.shows_on(behind)
          or (shape.element != "polyline" and paint.fill.shows_on(behind))
      })

      if not is_seen { unseen.push_unique(shape.style) }

      // The drops into one manhole share an arrowhead, so it isn't behind any of them.
      if shape.element is "polygon" | "ellipse" and shape.style != "arrow" {
        backdrops.push((shape, paint.fill))
      }
    }
  }

  unseen
}
