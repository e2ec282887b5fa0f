import ./panels
import ./schedule { Schedule }
import ./survey

// Draws a pipe of 50 m under level ground at 10 m, which is at y = 100. At these scales, a
// meter is 10 pixels across and 100 pixels up.
fn drawing(extra: Str) -> Text {
  schedule = Schedule(survey.parse("""
    cover 1
    size 200 flattest 1:100 steepest 1:20
    manhole A ground 10
    plant Works ground 10 invert 7.5
    pipe A Works length 50 size 200
    {extra}
    """))
  layout = Layout {
    column_width: 96.0,
    left: 200.0,
    right: 700.0,
    pixels_per_millimeter: 0.01,
    exaggeration: 10.0,
  }

  var canvas = Canvas()
  panel = panels.cut(schedule.runs[0])[0]
  labels = flags.stack(flags_of(layout, panel, schedule.blamed()))
  _ = draw(edit canvas, layout, panel, schedule.blamed(), 100.0 - flags.height(labels))
  canvas.svg("", 0.0, 0.0).replace("\"", "'")
}

test "the ground, the cover and the pipe are drawn to scale" {
  svg = drawing("")
  expect svg.contains("class='ground' points='200.0,100.0 700.0,100.0'")
  expect svg.contains("class='cover' points='200.0,200.0 700.0,200.0'")
  expect svg.contains("class='pipe' points='200.0,220.0 700.0,270.0 700.0,250.0 200.0,200.0'")
}

test "a crossing is drawn at its level, inside its clearance" {
  svg = drawing("crossing Gas at 20 top 9.6 size 200 clearance 0.3")
  expect svg.contains("class='crossing' cx='400.0' cy='150.0' rx='4.0' ry='10.0'")
  expect svg.contains("class='clearance' points='392.0,110.0 408.0,110.0 408.0,190.0 392.0,190.0'")
}

test "a branch that joins high up has an arrow down to the floor" {
  svg = drawing("""
    manhole Long ground 10
    manhole Short ground 10
    pipe Long A length 90 size 200
    pipe Short A length 10 size 200
    """)
  expect svg.contains("class='branch' cx='1100.0' cy='220.0'")
  expect svg.contains("class='drop' points='1100.0,230.0 1100.0,303.0'")
}

test "the plant's inlet is marked, and nothing is blamed if the line reaches it" {
  svg = drawing("")
  expect svg.contains("class='good-line' points='686.0,350.0 752.0,350.0'")
  expect svg.contains("class='drop' points='700.0,270.0 700.0,343.0'")
  expect not svg.contains("class='blame'") and not svg.contains("Forced down")
}

test "the place that forced the line too low is ringed" {
  under_main = drawing("crossing Gas at 20 top 8.3 size 200 clearance 0.3")
  expect under_main.contains("class='blame' cx='400.0' cy='320.0'")
  expect under_main.contains(">Forced down here<") and under_main.contains("class='bad-line'")
  expect drawing("ground at 10 level 8").contains("class='blame' cx='300.0' cy='400.0'")
}
