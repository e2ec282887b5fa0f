// The messages for a survey that can be read, but is unlikely or can't be built.
import ./doubts { Doubt, max_depth }
import ./network { Crossing, Drain, Manhole }
import ./statements { Mistake }
import ./units { meters }

// The figures that may have to be confirmed. `key` is the survey's word for each.
pub table Figure | key: Str | lead_in: Str {
  top            | "top"    | "is"
  arrival        | "invert" | "arrives"
  inlet          | "invert" | "has its invert"
  height         | "size"   | "has a size"
  width          | "width"  | "has a width"
}

pub fn unlikely(line: Int, name: Str, figure: Figure, doubt: Doubt) -> Mistake {
  finding = match doubt {
    :too_deep(ground) => "more than {meters(max_depth)} below {the_ground(ground)}"
    :overhead(ground) => "above {the_ground(ground)}"
    :too_small(size) => "of only {size}"
  }

  reminder = match doubt {
    :too_deep(_) | :overhead(_) => "a level and not a depth"
    :too_small(_) => "in millimeters and not meters"
  }

  message = "'{name}' {figure.lead_in} {finding}. '{figure.key}' is {reminder}. If it's right, "
    + "add 'confirmed'"
  Mistake { line, message }
}

fn the_ground(level: Int) -> Text { "the ground, which is at {meters(level)} there" }

// `room` is how far the crossing has to be from the manhole's center.
pub fn crossing_near_shaft(line: Int, crossing: Crossing, manhole: Manhole, room: Int) -> Mistake {
  message = "'{crossing.name}' is too near '{manhole.name}': its edge has to be "
    + "{meters(crossing.clearance)} from the shaft, and so {meters(room)} from the manhole's center"
  Mistake { line, message }
}

pub fn drain_in_shaft(drain: Drain, manhole: Manhole) -> Mistake {
  message = "'{drain.name}' reaches into or past '{manhole.name}'. Move it along the pipe, or "
    + "join it to a manhole with 'into' in place of 'at'"
  Mistake { line: drain.line, message }
}

pub fn drain_near_crossing(drain: Drain, crossing: Crossing) -> Mistake {
  message = "'{drain.name}' is too near '{crossing.name}': their edges have to be "
    + "{meters(crossing.clearance)} apart, on plan"
  Mistake { line: drain.line, message }
}

pub fn missing_line(keyword: Str) -> Mistake {
  Mistake { line: none, message: "there's no '{keyword}' line" }
}

pub fn no_outlet(manhole: Str) -> Mistake {
  Mistake { line: none, message: "no pipe leaves '{manhole}', so it can't drain" }
}

pub fn pipes_in_loop(manhole: Str) -> Mistake {
  message = "the pipes from '{manhole}' run in a loop, and never reach the plant"
  Mistake { line: none, message }
}
