// The figures in the tables. The report and the sheet both print these, so they can't disagree.
import ./network { Crossing, Drain }
import ./runs { Span, Station }
import ./units { meters }

pub table StationFigure | label: Str {
  manhole               | "Manhole"
  distance              | "Distance"
  ground                | "Ground level"
  invert_in             | "Invert in"
  invert_out            | "Invert out"
  drop_height           | "Drop"
  depth_in              | "Trench depth in"
  depth_out             | "Trench depth out"
}

pub fn StationFigure.of(self, station: Station) -> Text {
  match self {
    :manhole => station.manhole.name
    :distance => meters(station.distance)
    :ground => meters(station.manhole.ground)
    :invert_in => meters_or_dash(station.inlet)
    :invert_out => meters_or_dash(station.outlet)
    :drop_height => meters_or_dash(station.drop_height())
    :depth_in => meters_or_dash(station.depth_to(station.inlet))
    :depth_out => meters_or_dash(station.depth_to(station.outlet))
  }
}

fn meters_or_dash(millimeters: Int?) -> Text { millimeters.map(meters) else "-" }

pub table SpanFigure | label: Str {
  size               | "Size (mm)"
  length             | "Length"
  fall               | "Fall"
  slope              | "Slope"
  deepest            | "Deepest trench"
}

pub fn SpanFigure.of(self, span: Span) -> Text {
  match self {
    :size => "{span.pipe.size.bore}"
    :length => meters(span.pipe.length)
    :fall => meters(span.levels.fall())
    :slope => ratio(span.levels.fall(), span.pipe.length)
    :deepest => meters(span.deepest())
  }
}

fn ratio(fall: Int, length: Int) -> Text {
  tenths = nearest_tenths(length, fall)
  "1:{tenths / 10}.{tenths % 10}"
}

// A slope is the only figure that's rounded to the nearest.
fn nearest_tenths(length: Int, fall: Int) -> Int {
  require length > 0 and fall > 0
  claim -fall < 2 * (result * fall - 10 * length) <= fall

  (length * 20 + fall) / (fall * 2)
}

// The notes that follow the table of these spans.
pub fn notes_on(spans: [Span]) -> List<Text> {
  spans.flat_map(span => span.pipe.crossings.map(crossing => crossing_note(span, crossing)))
    + spans.flat_map(span => span.pipe.drains.map(drain => drain_note(span, drain)))
}

fn crossing_note(span: Span, crossing: Crossing) -> Text {
  passing = span.passing(crossing)
  side = if passing.is_under { "under" } else { "over" }
  "{crossing.name} at {meters(span.distance + crossing.at())}, top {meters(crossing.top)}: "
    + "the sewer passes {side} it, {meters(passing.gap)} clear (needs {meters(crossing.clearance)})."
}

fn drain_note(span: Span, drain: Drain) -> Text {
  (joint, below) = if drain.at is some(at) {
    ("at {meters(span.distance + at)}", "the sewer's crown")
  } else {
    ("into {span.pipe.from.name}", "the outlet")
  }

  "Drain from {drain.name} {joint}: it arrives at {meters(drain.arrival)}, "
    + "{meters(span.drain_gap(drain))} above {below}."
}

expect ratio(267, 40_000) == "1:149.8" and ratio(3, 200) == "1:66.7" and ratio(5, 5) == "1:1.0"
