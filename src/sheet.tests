import ./survey

const mill_lane: Str = embed "../examples/mill-lane.txt"

fn sheet_of(text: Str) -> Text { svg(Schedule(survey.parse(text))) }

// The sheet's texts in order, with a bar after each.
fn texts(sheet: Str) -> Text {
  sheet.lines()
    .filter_map(line => line.strip_suffix("</text>"))
    .map(line => "{line.cut('>').1 else ""}|")
    .join("")
}

// A level line of pipes that are each 10 m long.
fn line_of(pipes: Int) -> Text {
  var text = "cover 1\nsize 200 flattest 1% steepest 5%\nplant M{pipes} ground 10 invert 0\n"
  for at in 0..pipes {
    text += "manhole M{at} ground 10\npipe M{at} M{at + 1} length 10 size 200\n"
  }

  text
}

test "each run has its table and its crossings" {
  expect texts(sheet_of(mill_lane)).ends_with(
    "Manhole|S1|S2|MH5|Distance|0.000|36.000|80.000|Ground level|52.100|51.950|51.600|"
      + "Invert in|-|50.680|49.319|Invert out|51.040|49.759|48.925|Drop|-|0.921|0.394|"
      + "Trench depth in|-|1.270|2.281|Trench depth out|1.060|2.191|2.675|Size (mm)|150|150|"
      + "Length|36.000|44.000|Fall|0.360|0.440|Slope|1:100.0|1:100.0|Deepest trench|1.270|2.281|"
      + "Gas main at 66.000, top 50.100: the sewer passes under it, 0.300 clear (needs 0.300).|"
  )
}

test "the sheet names the constraint that forced the line down" {
  written = texts(sheet_of(mill_lane.replace("invert 48.20", "invert 48.60")))
  expect written.contains("|TOO LOW: the pipe from MH6 reaches Works at 48.469, 0.131 below")
  expect written.contains("|Forced down by Water main, at 24.000 along the pipe from MH5 to MH6")
}

test "a long run is cut into even parts, which share a manhole" {
  expect not texts(sheet_of(line_of(10))).contains("part")
  written = texts(sheet_of(line_of(11)))
  expect written.contains("|Run 1: M0 to M11 (part 2 of 2)|")
  expect written.contains("|Manhole|M0|M1|M2|M3|M4|M5|Distance|")
  expect written.contains("|Manhole|M5|M6|M7|M8|M9|M10|M11|Distance|50.000|")
}

test "a name can't add markup" {
  sheet = sheet_of(mill_lane.replace("MH2", "<script>&").replace("Mill Lane", "</title><script>"))
  expect not sheet.contains("<script") and sheet.contains("&lt;script&gt;&amp;")
}

test "short runs go side by side, below the long one" {
  corners = sheet_of(mill_lane)
    .lines()
    .filter_map(line => line.cut_text("translate(").1)
    .map(rest => rest.cut(')').0.words().map(word => word.to_float() else panic("a number")))
  expect corners.size == 3 and corners[0][0] == 0.0
  expect corners[1][0] == 0.0 and corners[1][1] > corners[0][1]
  expect corners[2][0] > 400.0 and corners[2][1] == corners[1][1]
}

test "a damaged survey is refused or drawn, and never crashes the program" (
  position: u16,
  byte: u8,
) {
  var bytes = copy mill_lane.bytes
  bytes[Int(position) % bytes.size] = byte
  network = survey.parse(bytes.utf8_lossy()) catch _ { return }
  expect svg(Schedule(network)).ends_with("</svg>\n")
}
