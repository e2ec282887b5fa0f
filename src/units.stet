// Every level and distance is a whole number of millimeters, so sums and differences are exact.

// Ten kilometers is beyond any sewer, and keeps a fall times a distance well inside an Int.
pub const max_millimeters = 10_000_000

pub type Level = Int where -max_millimeters <= it <= max_millimeters
pub type Distance = Int where 0 <= it <= max_millimeters
pub type Length = Int where 1 <= it <= max_millimeters

pub type Meters = Decimal(3)

// Writes millimeters as meters, such as "-0.050".
pub fn meters(millimeters: Int) -> Text {
  // Printing loses nothing.
  claim Meters.read(result) is some(printed) and printed.units == millimeters

  Meters.units(millimeters).text()
}

// Reads a number with up to three decimal places as thousandths. It never rounds.
pub fn read_thousandths(text: Str) -> Int? { (try Meters.read(text)).units }

type SlopeTerm = Int where 1 <= it <= 1_000_000_000

// A pipe on this slope falls by `fall` over a distance of `run`. It's never level or beyond 1:1.
pub data Slope { fall: SlopeTerm, run: SlopeTerm } where fall <= run

// Reads a slope such as "1:150" or "0.5%".
pub fn Slope.read(text: Str) -> Slope? {
  (fall, run) = if text.strip_suffix("%") is some(percent) {
    (try read_thousandths(percent), 100_000)
  } else {
    (1000, try read_thousandths(try text.strip_prefix("1:")))
  }

  if fall > run { return none }
  Slope { fall: try SlopeTerm.of(fall), run: try SlopeTerm.of(run) }
}

// The smallest whole fall that's at least this steep.
pub fn Slope.least_fall(self, length: Length) -> Int { (length * @fall).ceil_div(@run) }

// The largest whole fall that's at most this steep.
pub fn Slope.greatest_fall(self, length: Length) -> Int { length * @fall / @run }
