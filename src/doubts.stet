// Which figures look like slips, such as a depth typed for a level, and so have to be confirmed.
import ./network { Crossing, Drain, GroundPoint, Manhole, Pipe }
import ./units { Length, Level }

// A level that's any further below the ground was probably meant as a depth.
pub const max_depth = 10_000

// A crossing that's any smaller was probably measured in meters.
const min_crossing_size = 10

// The levels that something takes up, at a distance along a pipe.
data Extent { at: Int, bottom: Int, top: Int }

// Why a figure is probably a slip. The ground is rounded away from the level that's in doubt.
pub type Doubt = too_deep(ground: Int) | overhead(ground: Int) | too_small(size: Length)

// Takes a crossing's height or width.
pub fn doubt_about_size(size: Length) -> Doubt? {
  if size < min_crossing_size { :too_small(size) } else { none }
}

pub fn doubt_about_top(pipe: Pipe, crossing: Crossing) -> Doubt? {
  require crossing.at() < pipe.length
  claim is_rightly_judged(
    pipe,
    Extent { at: crossing.at(), bottom: crossing.top - crossing.height, top: crossing.top },
    result,
  )

  doubt_about(pipe, Extent { at: crossing.at(), bottom: crossing.bottom(), top: crossing.top })
}

pub fn doubt_about_arrival(pipe: Pipe, drain: Drain) -> Doubt? {
  require drain.distance() < pipe.length
  claim is_rightly_judged(
    pipe,
    Extent { at: drain.at else 0, bottom: drain.arrival, top: drain.arrival },
    result,
  )

  doubt_about(pipe, Extent { at: drain.distance(), bottom: drain.arrival, top: drain.arrival })
}

pub fn doubt_about_inlet(plant: Manhole, invert: Level) -> Doubt? {
  claim (result is none) == (plant.ground - 10_000 <= invert <= plant.ground)

  if invert + max_depth < plant.ground { return :too_deep(plant.ground) }
  if invert > plant.ground { return :overhead(plant.ground) }
  none
}

// Whether there's a doubt exactly when the extent isn't near the ground that's over it.
spec fn is_rightly_judged(pipe: Pipe, extent: Extent, doubt: Doubt?) -> Bool {
  points = [GroundPoint { at: 0, level: pipe.from.ground }]
    + pipe.surveyed
    + [GroundPoint { at: pipe.length, level: pipe.to.ground }]
  any after in 1..points.size {
    points[after - 1].at <= extent.at < points[after].at
      and (doubt is none) == is_near_ground(extent, points[after - 1], points[after])
  }
}

fn doubt_about(pipe: Pipe, extent: Extent) -> Doubt? {
  require 0 <= extent.at < pipe.length
  claim is_rightly_judged(pipe, extent, result)

  at = extent.at
  position = pipe.surveyed.partition_point(point => point.at <= at)
  near = pipe.surveyed.get(position - 1) else GroundPoint { at: 0, level: pipe.from.ground }
  far = pipe.surveyed.get(position) else GroundPoint { at: pipe.length, level: pipe.to.ground }
  doubt_between(extent, near, far)
}

fn doubt_between(extent: Extent, near: GroundPoint, far: GroundPoint) -> Doubt? {
  require near.at <= extent.at < far.at

  // Levels are whole millimeters, so rounding the ground changes no answer.
  claim (result is none) == is_near_ground(extent, near, far)

  rise = (far.level - near.level) * (extent.at - near.at)
  rounded_up = near.level + rise.ceil_div(far.at - near.at)
  rounded_down = near.level + rise.floor_div(far.at - near.at)
  if extent.top + max_depth < rounded_up { return :too_deep(rounded_up) }
  if extent.bottom > rounded_down { return :overhead(rounded_down) }
  none
}

// Whether ground that's straight from a to b is neither below an extent's bottom, nor more than
// 10 m above its top. All three are multiplied by the points' spacing.
spec fn is_near_ground(extent: Extent, a: GroundPoint, b: GroundPoint) -> Bool {
  ground = a.level * (b.at - extent.at) + b.level * (extent.at - a.at)
  spacing = b.at - a.at
  extent.bottom * spacing <= ground <= (extent.top + 10_000) * spacing
}
