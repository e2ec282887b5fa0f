// Where a survey may put a crossing or a drain.
import ./network { Crossing, Drain, GroundPoint, Manhole, Pipe }

// The manhole whose shaft is within a crossing's clearance, on plan. If both are, the upstream one.
pub fn crowded_manhole(pipe: Pipe, crossing: Crossing) -> Manhole? {
  room = room_at_manhole(pipe, crossing)
  if crossing.near_edge < room { return pipe.from }
  if pipe.length - crossing.far_edge < room { return pipe.to }
  none
}

// How far a crossing's edge has to be from a manhole's center.
pub fn room_at_manhole(pipe: Pipe, crossing: Crossing) -> Int {
  pipe.shaft_radius + crossing.clearance
}

// The manhole whose shaft or center an `at` drain reaches past. If both, the upstream one.
pub fn manhole_reached(pipe: Pipe, drain: Drain) -> Manhole? {
  at = try drain.at
  room = pipe.shaft_radius + drain.half_width()
  if at < room { return pipe.from }
  if pipe.length - at < room { return pipe.to }
  none
}

pub const max_depth = 10_000

// Why a crossing's top is probably a slip. The ground there is rounded away from the crossing.
pub type Doubt = too_deep(ground: Int) | overhead(ground: Int)

pub fn doubt_about_top(pipe: Pipe, crossing: Crossing) -> Doubt? {
  require crossing.at() < pipe.length

  spec points = [GroundPoint { at: 0, level: pipe.from.ground }]
    + pipe.surveyed
    + [GroundPoint { at: pipe.length, level: pipe.to.ground }]
  claim any after in 1..points.size {
    points[after - 1].at <= crossing.at() < points[after].at
      and (result is none) == is_near_ground(crossing, points[after - 1], points[after])
  }

  at = crossing.at()
  position = pipe.surveyed.partition_point(point => point.at <= at)
  near = pipe.surveyed.get(position - 1) else GroundPoint { at: 0, level: pipe.from.ground }
  far = pipe.surveyed.get(position) else GroundPoint { at: pipe.length, level: pipe.to.ground }
  doubt_between(crossing, near, far)
}

fn doubt_between(crossing: Crossing, near: GroundPoint, far: GroundPoint) -> Doubt? {
  require near.at <= crossing.at() < far.at

  // Levels are whole millimeters, so rounding the ground changes no answer.
  claim (result is none) == is_near_ground(crossing, near, far)

  rise = (far.level - near.level) * (crossing.at() - near.at)
  rounded_up = near.level + rise.ceil_div(far.at - near.at)
  rounded_down = near.level + rise.floor_div(far.at - near.at)
  if crossing.top + max_depth < rounded_up { return :too_deep(rounded_up) }
  if crossing.bottom() > rounded_down { return :overhead(rounded_down) }
  none
}

// Whether ground that's straight from a to b is neither below a crossing's underside, nor more than
// 10 m above its top. All three are multiplied by the points' spacing.
spec fn is_near_ground(crossing: Crossing, a: GroundPoint, b: GroundPoint) -> Bool {
  ground = a.level * (b.at - crossing.at()) + b.level * (crossing.at() - a.at)
  spacing = b.at - a.at
  (crossing.top - crossing.height) * spacing <= ground <= (crossing.top + 10_000) * spacing
}
