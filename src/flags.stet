// Labels above a drawing. Each stands to the right of a line that runs down to what it names.
import ./canvas { Canvas, Font }

const row_height = 16.0
const inset = 4.0

pub data Flag { x: F64, level: Int, text: Text, font: Font = :small, style: Text = "ink" }

// Row 0 is nearest the drawing.
pub data Placed { flag: Flag, row: Int }

// Works from the right, and lifts each flag above those that its text would reach. So no text
// overlaps another, or is crossed by a line.
pub fn stack(flags: [Flag]) -> List<Placed> {
  var placed = List<Placed>()
  for flag in flags.sorted_by(flag => -flag.x) {
    end = flag.x + flag.font.width(flag.text) + 2.0 * inset
    var row = 0
    for other in reverse placed {
      if other.flag.x > end { break }
      row = max(row, other.row + 1)
    }

    placed.push(Placed { flag, row })
  }

  placed
}

// The room that the flags need above the drawing.
pub fn height(placed: [Placed]) -> F64 {
  rows = placed.map(label => label.row + 1).max() else 0
  F64(rows) * row_height + 8.0
}

// `top` is the top of the drawing, and `target` is the y of the flag's level.
pub fn Placed.draw(self, edit canvas: Canvas, top: F64, target: F64) {
  baseline = top - 10.0 - F64(@row) * row_height
  canvas.vertical("leader", @flag.x, baseline - 10.0, target)
  canvas.text(@flag.font, @flag.x + inset, baseline, @flag.text, @flag.style)
}

test "a flag is lifted only above those that it would reach" {
  flags = [0.0, 200.0, 210.0, 210.0, 400.0].map(x => Flag { x, level: 0, text: "Gas main" })
  expect stack(flags).map(label => (label.flag.x, label.row))
    == [(400.0, 0), (210.0, 0), (210.0, 1), (200.0, 2), (0.0, 0)]
}
