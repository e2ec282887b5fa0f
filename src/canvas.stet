// Collects SVG shapes. Coordinates are pixels from the top left, and a style is a class in the
// styles that `svg` is given.
import markup
import unicode

pub data Point { x: F64, y: F64 }

// `right` is how far the text and lines reach, so that the sheet can grow to hold long names.
pub type Canvas { shapes: List<Html> = [], right: F64 = 0.0 }

pub table Font | style: Str | size: F64 | is_bold: Bool {
  title        | "title"    | 24.0      | true
  heading      | "heading"  | 15.0      | true
  body         | "body"     | 13.0      | false
  small        | "small"    | 12.0      | false
  name         | "name"     | 12.0      | true
}

// An estimate, since the viewer chooses the font. It errs on the wide side.
pub fn Font.width(self, text: Str) -> F64 {
  wide = text.char_list().count(may_be_wide)
  ems = 0.56 * F64(unicode.display_width(text)) + 0.3 * F64(wide)
  ems * @size * if @is_bold { 1.08 } else { 1.0 }
}

// Whether a character that takes one column in a terminal may be much wider than a digit.
fn may_be_wide(char: Char) -> Bool {
  char is 'A'..='Z' | 'm' | 'w' | '@' | '%'
    or (char.utf8_size() > 1 and unicode.char_width(char) == 1)
}

pub fn Canvas.new() -> Canvas { Canvas {} }

// Writes text that starts at x.
pub fn Canvas.text(edit self, font: Font, x: F64, y: F64, text: Str, style: Str = "ink") {
  @right = max(@right, x + font.width(text))
  @write("{font.style} {style}", x, y, text)
}

pub fn Canvas.centered_text(edit self, font: Font, x: F64, y: F64, text: Str, style: Str = "ink") {
  @right = max(@right, x + font.width(text) / 2.0)
  @write("{font.style} {style} centered", x, y, text)
}

fn Canvas.write(edit self, classes: Str, x: F64, y: F64, text: Str) {
  @shapes.push("<text class='{classes}' x='{number(x)}' y='{number(y)}'>{text}</text>\n")
}

pub fn Canvas.line(edit self, style: Str, points: [Point]) {
  for point in points { @right = max(@right, point.x) }
  @shapes.push("<polyline class='{style}' points='{list(points)}'/>\n")
}

pub fn Canvas.horizontal(edit self, style: Str, left: F64, right: F64, y: F64) {
  @line(style, [Point { x: left, y }, Point { x: right, y }])
}

pub fn Canvas.vertical(edit self, style: Str, x: F64, top: F64, bottom: F64) {
  @line(style, [Point { x, y: top }, Point { x, y: bottom }])
}

pub fn Canvas.polygon(edit self, style: Str, points: [Point]) {
  @shapes.push("<polygon class='{style}' points='{list(points)}'/>\n")
}

pub fn Canvas.rectangle(edit self, style: Str, left: F64, top: F64, right: F64, bottom: F64) {
  @polygon(style, [
    Point { x: left, y: top },
    Point { x: right, y: top },
    Point { x: right, y: bottom },
    Point { x: left, y: bottom },
  ])
}

pub fn Canvas.ellipse(edit self, style: Str, center: Point, x_radius: F64, y_radius: F64) {
  @shapes.push(
    "<ellipse class='{style}' cx='{number(center.x)}' cy='{number(center.y)}' rx='{number(x_radius)}' ry='{number(y_radius)}'/>\n"
  )
}

pub fn Canvas.width(self) -> F64 { @right }

// Adds all of another canvas, with its origin at `corner`.
pub fn Canvas.place(edit self, other: Canvas, corner: Point) {
  @right = max(@right, corner.x + other.right)
  @shapes.push(
    "<g transform='translate({number(corner.x)} {number(corner.y)})'>\n{other.shapes}</g>\n"
  )
}

pub fn Canvas.svg(self, title: Str, styles: Html, least_width: F64, height: F64) -> Text {
  width = number(max(least_width, @right + 16.0))
  document: Html = """
    <svg xmlns='http://www.w3.org/2000/svg' width='{width}' height='{number(height)}' viewBox='0 0 {width} {number(height)}'>
    <title>{title}</title>
    {styles}<rect class='paper' width='100%' height='100%'/>
    {@shapes}</svg>

    """
  document.xml()
}

fn number(value: F64) -> Text { value.to_fixed(1) }

fn list(points: [Point]) -> Text {
  points.map(point => "{number(point.x)},{number(point.y)}").join(" ")
}
