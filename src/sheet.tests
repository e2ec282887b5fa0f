import ./model { Model, manhole_labels, pipe_labels }
import ./paint { unseen_styles }
import ./report
import ./shapes { Drawing, Shape, draw_site, texts_of }
import ./sites { Kind, random_site }
import ./survey

const mill_lane: Str = embed "../examples/mill-lane.txt"

const school = "drain School at 10 invert 51.2 size 150"

fn sheet_of(text: Str) -> Text { svg(Schedule(survey.parse(text))) }

// The sheet's texts in order, with a bar after each.
fn texts(sheet: Str) -> Text {
  sheet.lines()
    .filter_map(line => line.strip_suffix("</text>"))
    .map(line => "{line.cut('>').1 else ""}|")
    .join("")
}

// A level line of pipes that are each 10 m long.
fn line_of(pipes: Int) -> Text {
  var text = "cover 1\nsize 200 flattest 1% steepest 5%\nplant M{pipes} ground 10 invert 0\n"
  for at in 0..pipes {
    text += "manhole M{at} ground 10\npipe M{at} M{at + 1} length 10 size 200\n"
  }

  text
}

test "each run has its table and its crossings" {
  expect texts(sheet_of(mill_lane)).ends_with(
    "Manhole|S1|S2|MH5|Distance|0.000|36.000|80.000|Ground level|52.100|51.950|51.600|"
      + "Invert in|-|50.680|49.319|Invert out|51.040|49.759|48.925|Drop|-|0.921|0.394|"
      + "Trench depth in|-|1.270|2.281|Trench depth out|1.060|2.191|2.675|Size (mm)|150|150|"
      + "Length|36.000|44.000|Fall|0.360|0.440|Slope|1:100.0|1:100.0|Deepest trench|1.270|2.281|"
      + "Gas main at 66.000, top 50.100: the sewer passes under it, 0.300 clear (needs 0.300).|"
  )
}

test "the sheet names the constraint that forced the line down" {
  written = texts(sheet_of(mill_lane.replace("invert 48.20", "invert 48.60")))
  expect written.contains("|TOO LOW: the pipe from MH6 reaches Works at 48.469, 0.131 below")
  expect written.contains("|Forced down by Water main, at 24.000 along the pipe from MH5 to MH6")
}

test "a long run is cut into even parts, which share a manhole" {
  expect not texts(sheet_of(line_of(10))).contains("part")
  written = texts(sheet_of(line_of(11)))
  expect written.contains("|Run 1: M0 to M11 (part 2 of 2)|")
  expect written.contains("|Manhole|M0|M1|M2|M3|M4|M5|Distance|")
  expect written.contains("|Manhole|M5|M6|M7|M8|M9|M10|M11|Distance|50.000|")
}

test "the key and the styles have drains only if the survey does" {
  expect texts(sheet_of(mill_lane + school)).contains("|Sewer|Drain|Cable or main|")
  expect texts(sheet_of(mill_lane)).contains("|Sewer|Cable or main|")
  expect not sheet_of(mill_lane).contains(".drain")
}

test "a name can't add markup" {
  sheet = sheet_of(mill_lane.replace("MH2", "<script>&").replace("Mill Lane", "</title><script>"))
  expect not sheet.contains("<script") and sheet.contains("&lt;script&gt;&amp;")
}

test "names in Cyrillic capitals have room in their columns" {
  name = "КОЛОДЕЦ ШЖМ-ЮЩ1"  // Chromium draws this 130.8 pixels wide.
  schedule = Schedule(survey.parse(line_of(2).replace("M0", "\"{name}\"")))
  expect Layout(panels.cut(schedule.runs[0])).column_width > 130.8
}

test "short runs go side by side, below the long one" {
  corners = sheet_of(mill_lane)
    .lines()
    .filter_map(line => line.cut_text("translate(").1)
    .map(rest => rest.cut(')').0.words().map(word => word.to_float() else panic("a number")))
  expect corners.size == 3 and corners[0][0] == 0.0
  expect corners[1][0] == 0.0 and corners[1][1] > corners[0][1]
  expect corners[2][0] > 400.0 and corners[2][1] == corners[1][1]
}

test "a damaged survey is refused or drawn, and never crashes the program" (
  position: u16,
  byte: u8,
) {
  var bytes = copy mill_lane.bytes
  bytes[Int(position) % bytes.size] = byte
  network = survey.parse(bytes.utf8_lossy()) catch _ { return }
  expect svg(Schedule(network)).ends_with("</svg>\n")
}

// The cells that are level with a row's label, from the left.
fn row_of(drawing: Drawing, label: Str) -> List<Shape> {
  heading = drawing.shapes.first_where(shape => shape.text == label) else panic("a row is missing")
  drawing.shapes
    .filter(shape => shape.style.ends_with("centered") and shape.points[0].y == heading.points[0].y)
    .sorted_by(shape => shape.points[0].x)
}

fn check_table(expected: Model, drawing: Drawing) {
  pipes = drawing.pipes()
  routes = List.filled_by(pipes.size + 1, at => copy drawing.route[..drawing.first + at + 1])
  columns = row_of(drawing, "Manhole").map(cell => cell.points[0].x)
  manhole_cells = routes.map(route => expected.manhole_cells(route))
  for at, label in manhole_labels {
    row = row_of(drawing, label)
    expect texts_of(row) == manhole_cells.map(cells => cells[at])
    expect row.map(cell => cell.points[0].x) == columns
  }

  pipe_cells = pipes.map(from => expected.pipe_cells(from))
  for at, label in pipe_labels {
    row = row_of(drawing, label)
    expect texts_of(row) == pipe_cells.map(cells => cells[at])

    // Each stands between its manholes' columns, with room to be read.
    for column, cell in row {
      expect columns[column] + 45.0 < cell.points[0].x < columns[column + 1] - 45.0
    }
  }

  expect texts_of(drawing.shapes)
      .filter(text => text.contains("the sewer passes") or text.starts_with("Drain from"))
    == routes[..pipes.size].flat_map(route => expected.crossing_notes(route))
      + routes[..pipes.size].flat_map(route => expected.drain_notes(route))
}

test "every pipe is in one table, and every figure there is the model's" (seed: u64) {
  (expected, page) =
    draw_site(random_site(seed, each(Kind.tiny, :full_size, :full_size_fed, :smoothed)))
  expect page.drawings.flat_map(drawing => drawing.pipes()).sorted()
    == expected.site.links.map(link => link.from)
  for drawing in page.drawings { check_table(expected, drawing) }
}

test "the sheet has every word of the report's verdicts, in red if too low" (seed: u64) {
  (expected, page) = draw_site(random_site(seed, each(Kind.crowded, :full_size, :tiny_fed)))
  printed = report.text(Schedule(survey.parse(expected.site.text())))
  verdicts = printed.split_text("\n\n").get(1) else panic("the verdicts follow the title")
  written = page.top.filter(shape => shape.style is "heading good" | "heading bad" | "body ink")
  expect texts_of(written).join(" ") == verdicts.words().list().join(" ")

  too_low = expected.last_manholes().filter(from => expected.is_too_low(from))
  expect texts_of(page.top, "heading bad").sorted()
    == too_low.map(from => expected.headline(from)).sorted()
}

test "a gas main that the sewer passes under is painted so that it shows" {
  sheet = sheet_of("""
    cover 1.2
    clearance 0.3
    size 150 flattest 1:100 steepest 1:15 wall 10
    manhole A ground 52
    plant Works ground 51.4 invert 48.5
    pipe A Works length 60 size 150
      crossing Gas at 30 top 50.5 size 180
    """)
  expect unseen_styles(sheet) == []
}

test "every crossing, pipe, manhole, ring and text stands out from what's behind it" (seed: u64) {
  expect unseen_styles(sheet_of(random_site(seed, each(Kind.all)).text())) == []
}

// This has every kind of shape that has to show.
fn low_sheet() -> Text {
  sheet_of(mill_lane.replace("invert 48.20", "invert 48.60") + school)
}

fn restyled(sheet: Str, class: Str, settings: Str) -> Text {
  sheet.replace("</style>", ".{class} \{ {settings} }\n</style>")
}

fn is_unseen(sheet: Str, class: Str) -> Bool {
  unseen_styles(sheet).any(style => style.words().has(class))
}

test "a style that leaves something unpainted is caught" {
  sheet = low_sheet()
  expect unseen_styles(sheet) == []
  settings = each(
    "fill: none; stroke: none",
    "fill: transparent; stroke-width: 0",
    "fill-opacity: 0; stroke-opacity: 0",
    "fill: #0000; stroke-dasharray: 0 9",
    "opacity: 0.05",
  )
  for class in [
    "crossing", "pipe", "branch", "manhole", "blame", "ink", "service", "water", "bad", "drain",
    "connection", "served",
  ] {
    expect is_unseen(restyled(sheet, class, settings), class)
  }

  expect is_unseen(restyled(sheet, "small", "font-size: 0"), "small")
}

test "a style that gives something the color of what's behind it, or nearly, is caught" {
  (class, behind) = each(
    ("crossing", "soil"),
    ("pipe", "soil"),
    ("manhole", "soil"),
    ("blame", "soil"),
    ("drain", "soil"),
    ("connection", "soil"),
    ("branch", "manhole"),
    ("service", "paper"),
    ("muted", "stripe"),
    ("bad", "bad-box"),
  )
  sheet = restyled(low_sheet(), class, "fill: magenta; stroke: magenta")
  expect not is_unseen(sheet, class)
  expect is_unseen(restyled(sheet, behind, "fill: {each("#f0f", "#f708f7")}"), class)
}
