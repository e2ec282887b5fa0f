// The schedule as an SVG sheet: the verdict, and then each run above its table.
import markup
import unicode/wrapping
import ./canvas { Canvas, Font, Point }
import ./figures { SpanFigure, StationFigure, notes_on }
import ./layout { Layout, margin }
import ./panels { Panel, spread }
import ./profile
import ./schedule { Blamed, Schedule }

const row_height = 20.0

// The drains' styles are apart so that a sheet with no drains has no trace of them, as in its key.
// Merging the two files would change the bytes of every sheet.
const common_styles: Html = embed "style.html"
const drain_styles: Html = embed "drain-style.html"

// `y` is how far down the sheet has been filled.
type Sheet { canvas: Canvas, layout: Layout, y: F64 }

pub fn svg(schedule: Schedule) -> Text {
  all_panels = schedule.runs.flat_map(run => panels.cut(run))
  var sheet = Sheet { canvas: Canvas(), layout: Layout(all_panels), y: margin }
  sheet.write(:title, schedule.network.title)
  sheet.write(
    :body,
    "Long sections. Levels, distances and depths are in meters. Trench depths are to the invert.",
    "muted",
  )
  sheet.draw_verdicts(schedule)
  has_drains = schedule.network.pipes.any(pipe => not pipe.drains.is_empty())
  sheet.draw_key(has_drains)
  sheet.draw_panels(all_panels, schedule.blamed())
  styles: Html = if has_drains { "{common_styles}{drain_styles}" } else { common_styles }
  sheet.canvas.svg(schedule.network.title, styles, sheet.layout.edge() + margin, sheet.y + margin)
}

// Writes one line at the left margin.
fn Sheet.write(edit self, font: Font, text: Str, style: Str = "ink", indent: F64 = 0.0) {
  @canvas.text(font, margin + indent, @y + font.size, text, style)
  @y += font.size * 1.5
}

fn Sheet.draw_verdicts(edit self, schedule: Schedule) {
  padding = 12.0
  width = @layout.edge() - margin - 2.0 * padding
  for arrival in schedule.arrivals {
    headline = wrap(:heading, arrival.headline(schedule.network), width)
    reasons = arrival.reasons(schedule.network).flat_map(reason => wrap(:body, reason, width))
    height = 1.5 * (F64(headline.size) * Font.heading.size + F64(reasons.size) * Font.body.size)
    style = if arrival.is_too_low() { "bad" } else { "good" }

    @y += 8.0
    @canvas.rectangle("{style}-box", margin, @y, @layout.edge(), @y + height + 16.0)
    @y += 9.0
    for line in headline { @write(:heading, line, style, padding) }
    for line in reasons { @write(:body, line, indent: padding) }
    @y += 7.0
  }
}

table KeyEntry | label: Str      | is_line: Bool {
  ground       | "Ground"        | true
  cover        | "Least cover"   | true
  pipe         | "Sewer"         | false
  drain        | "Drain"         | false
  crossing     | "Cable or main" | false
  clearance    | "Its clearance" | false
}

// Each entry's name is the style that it explains.
fn Sheet.draw_key(edit self, has_drains: Bool) {
  @y += 24.0
  var x = margin
  for entry in KeyEntry.all {
    if entry is :drain and not has_drains { continue }
    if entry.is_line {
      @canvas.horizontal(entry.name, x, x + 24.0, @y)
    } else {
      @canvas.rectangle(entry.name, x, @y - 4.0, x + 24.0, @y + 4.0)
    }

    @canvas.text(:small, x + 30.0, @y + 4.0, entry.label, "muted")
    x += 50.0 + Font.small.width(entry.label)
  }

  scale = @layout.exaggeration.to_fixed(12).without_trailing_zeros()
  @canvas.text(
    :small,
    x,
    @y + 4.0,
    "Heights are drawn at {scale} times the scale of distances.",
    "muted",
  )
}

fn wrap(font: Font, text: Str, width: F64) -> List<Text> {
  wrapping.at_spaces(text, width, words => font.width(words))
}

// Short runs go side by side, as far as they fit.
fn Sheet.draw_panels(edit self, all_panels: [Panel], blamed: Blamed) {
  var corner = Point { x: 0.0, y: @y }
  for panel in all_panels {
    var piece = Sheet { canvas: Canvas(), layout: @layout, y: 0.0 }
    piece.draw_panel(panel, blamed)
    if corner.x + piece.canvas.width() > @layout.edge() { corner = Point { x: 0.0, y: @y } }
    @canvas.place(piece.canvas, corner)
    @y = max(@y, corner.y + piece.y)
    corner.x += piece.canvas.width() + margin
  }
}

fn Sheet.draw_panel(edit self, panel: Panel, blamed: Blamed) {
  @y += 32.0
  @write(:heading, panel.title)
  @y = profile.draw(edit @canvas, @layout, panel, blamed, @y)
  @draw_table(panel)
  @y += 8.0
  for note in notes_on(panel.spans) { @write(:small, note) }
}

// A manhole's column is right under it unless that would crowd another, so a line leads to it.
fn Sheet.draw_table(edit self, panel: Panel) {
  positions = panel.stations.map(station => @layout.x(panel, station.distance))
  columns = spread(positions, @layout.column_width, @layout.right)
  for at, x in positions {
    @canvas.line("leader", [Point { x, y: @y }, Point { x: columns[at], y: @y + 16.0 }])
  }

  @y += 16.0
  edge = columns[panel.spans.size] + @layout.column_width / 2.0
  @canvas.horizontal("rule", margin, edge, @y)
  for row, figure in StationFigure.all {
    font: Font = if figure is :manhole { :name } else { :small }
    @draw_row(
      row,
      figure.label,
      font,
      columns,
      panel.stations.map(station => figure.of(station)),
      edge,
    )
  }

  spans_top = @y
  middles = List.filled_by(panel.spans.size, at => (columns[at] + columns[at + 1]) / 2.0)
  for row, figure in SpanFigure.all {
    @draw_row(row, figure.label, :small, middles, panel.spans.map(span => figure.of(span)), edge)
  }

  for x in columns { @canvas.vertical("leader", x, spans_top, @y) }
  @canvas.horizontal("rule", margin, edge, spans_top)
  @canvas.horizontal("rule", margin, edge, @y)
}

fn Sheet.draw_row(
  edit self,
  row: Int,
  label: Str,
  font: Font,
  columns: [F64],
  cells: [Text],
  edge: F64,
) {
  if row % 2 == 1 {
    @canvas.rectangle("stripe", margin, @y, edge, @y + row_height)
  }

  baseline = @y + 14.0
  @canvas.text(:small, margin + 4.0, baseline, label, "muted")
  for at, cell in cells { @canvas.centered_text(font, columns[at], baseline, cell) }
  @y += row_height
}
