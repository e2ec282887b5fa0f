// Surveys for the command's tests to start from.

// Each of these is three lines, and is named for its one size of pipe.
pub const limits_150 = "cover 1.2\nclearance 0.3\nsize 150 flattest 1:100 steepest 1:15 wall 10\n"
pub const limits_200 = "cover 1\nclearance 0.3\nsize 200 flattest 1:200 steepest 1:10\n"

const no_clearance = "cover 1\nsize 200 flattest 1:100 steepest 1:20\n"

// Sewers of one pipe, from manhole A to the plant. `ground` is A's, and `levels` are the plant's.
pub table Sewer | limits: Str  | ground: Int | plant: Str | levels: Str               | length: Int | bore: Int {
  yard          | no_clearance | 10          | "Works"    | "ground 10 invert 7.5"    | 50          | 200
  street        | limits_150   | 52          | "Works"    | "ground 51.4 invert 48.5" | 60          | 150
  lane          | limits_200   | 50          | "W"        | "ground 50 invert 48"     | 60          | 200
}

// The sewer's limits and three more lines, so a line that's added to a street or a lane is line 7.
pub fn one_pipe(sewer: Sewer, plant_levels: Str? = none) -> Text {
  (manhole, plant, pipe) = lines_of(sewer, plant_levels else sewer.levels)
  "{sewer.limits}{manhole}\n{plant}\n{pipe}\n"
}

// The same, but it ends with the plant, and no line break.
pub fn with_plant_last(sewer: Sewer, plant_levels: Str) -> Text {
  (manhole, plant, pipe) = lines_of(sewer, plant_levels)
  "{sewer.limits}{manhole}\n{pipe}\n{plant}"
}

fn lines_of(sewer: Sewer, plant_levels: Str) -> (Text, Text, Text) {
  (
    "manhole A ground {sewer.ground}",
    "plant {sewer.plant} {plant_levels}",
    "pipe A {sewer.plant} length {sewer.length} size {sewer.bore}",
  )
}
