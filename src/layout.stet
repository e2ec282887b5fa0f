// The sheet's measurements and scales.
import ./canvas { Font }
import ./panels { Panel, max_spans }

pub const margin = 32.0
const label_width = 112.0

// Every panel uses the same measurements, so that runs can be compared by eye.
pub data Layout { column_width: F64, left: F64, right: F64, pixels_per_millimeter: F64 }

pub fn Layout.new(panels: [Panel]) -> Layout {
  var column_width = 96.0, longest = 1
  for panel in panels {
    longest = max(longest, panel.length())
    for station in panel.stations {
      column_width = max(column_width, Font.name.width(station.manhole.name) + 12.0)
    }
  }

  left = margin + label_width + column_width / 2.0
  width = column_width * F64(max_spans + 1)
  Layout { column_width, left, right: left + width, pixels_per_millimeter: width / F64(longest) }
}

pub fn Layout.x(self, panel: Panel, distance: Int) -> F64 {
  @left + F64(distance - panel.start()) * @pixels_per_millimeter
}

pub fn Layout.edge(self) -> F64 { @right + @column_width / 2.0 }
