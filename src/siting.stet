// Where a survey may put a crossing or a drain, on plan. `confirmed` lifts none of this.
import ./network { Crossing, Drain, GroundPoint, Manhole, Pipe }

// The manhole whose shaft is within a crossing's clearance, on plan. If both are, the upstream one.
pub fn crowded_manhole(pipe: Pipe, crossing: Crossing) -> Manhole? {
  room = room_at_manhole(pipe, crossing)
  if crossing.near_edge < room { return pipe.from }
  if pipe.length - crossing.far_edge < room { return pipe.to }
  none
}

// How far a crossing's edge has to be from a manhole's center.
pub fn room_at_manhole(pipe: Pipe, crossing: Crossing) -> Int {
  pipe.shaft_radius + crossing.clearance
}

// The manhole whose shaft or center an `at` drain reaches past. If both, the upstream one.
pub fn manhole_reached(pipe: Pipe, drain: Drain) -> Manhole? {
  at = try drain.at
  room = pipe.shaft_radius + drain.half_width()
  if at < room { return pipe.from }
  if pipe.length - at < room { return pipe.to }
  none
}

// The first crossing that an `at` drain is within the clearance of, on plan.
pub fn crowded_crossing(pipe: Pipe, drain: Drain) -> Crossing? {
  at = try drain.at
  pipe.crossings.first_where(crossing => {
    room = crossing.clearance + drain.half_width()
    crossing.near_edge - room < at < crossing.far_edge + room
  })
}
