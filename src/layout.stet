// The sheet's measurements and scales.
import ./canvas { Font }
import ./panels { Panel, max_spans }

pub const margin = 32.0
const label_width = 112.0
const max_profile_height = 480.0
const max_exaggeration = 20.0

// Every panel uses the same scales, so that runs can be compared by eye.
pub data Layout {
  column_width: F64,
  left: F64,
  right: F64,
  pixels_per_millimeter: F64,
  exaggeration: F64,  // how many times larger heights are drawn than distances
}

pub fn Layout.new(panels: [Panel]) -> Layout {
  var column_width = 96.0, longest = 1, tallest = 1
  for panel in panels {
    longest = max(longest, panel.length())
    tallest = max(tallest, panel.highest() - panel.lowest())
    for station in panel.stations {
      column_width = max(column_width, Font.name.width(station.manhole.name) + 12.0)
    }
  }

  left = margin + label_width + column_width / 2.0
  width = column_width * F64(max_spans + 1)
  pixels_per_millimeter = width / F64(longest)
  room = max_profile_height / (F64(tallest) * pixels_per_millimeter)
  exaggeration = round_down(min(room, max_exaggeration))
  Layout { column_width, left, right: left + width, pixels_per_millimeter, exaggeration }
}

pub fn Layout.x(self, panel: Panel, distance: Int) -> F64 {
  @left + F64(distance - panel.start()) * @pixels_per_millimeter
}

pub fn Layout.height(self, millimeters: Int) -> F64 {
  F64(millimeters) * @pixels_per_millimeter * @exaggeration
}

pub fn Layout.edge(self) -> F64 { @right + @column_width / 2.0 }

// The difference in level between grid lines, which are 24 to 60 pixels apart.
pub fn Layout.grid_step(self) -> Int {
  round_down(max(60.0 / @height(1), 1.0)).to_int() else panic("the scales are finite")
}

// Rounds a positive number down to 1, 2 or 5 times a power of ten.
fn round_down(value: F64) -> F64 {
  power = F64(10).pow(value.log10().floor())
  if value >= 5.0 * power {
    5.0 * power
  } else if value >= 2.0 * power {
    2.0 * power
  } else {
    power
  }
}

expect [1.0, 1.9, 20.0, 49.0, 999.0, 1000.0, 0.7].map(round_down)
  == [1.0, 1.0, 20.0, 20.0, 500.0, 1000.0, 0.5]
