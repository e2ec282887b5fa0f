// Checks the reasons that are given for a line that's too low, on generated sewers.
import ./network { Crossing, Manhole }
import ./sites { Gauge, Kind, Link, Obstacle, Site, random_site }
import ./survey

// Lays the network again with only the named constraint, and all other ground far above it.
fn check_causes(site: Site) {
  network = survey.parse(Site { ..site, invert: 999 }.text())
  for arrival in Schedule(network).arrivals {
    cause = arrival.cause else panic("the inlet is above the ground")
    expect cause.levels.end - cause.later_falls - cause.later_drops == arrival.level
    if cause.arrival_without is some(level) { expect level >= arrival.level }
    if cause.steepened_by is not none { continue }

    var pipes = copy network.pipes
    for edit pipe in pipes {
      is_named = pipe.from.name == cause.pipe.from.name
      pipe.from.ground = 999
      pipe.to.ground = 999
      pipe.surveyed = []
      pipe.crossings = []
      if not is_named { continue }
      match cause.constraint {
        :cover(point) => pipe.surveyed.push(point)
        :crossing(crossing) => pipe.crossings.push(Crossing { ..crossing, must_pass_under: true })
      }
    }

    plant = Manhole { ..network.plant, ground: 999 }
    bare = Network.join(pipes, plant, 999, "", network.step, network.matches_crowns)
      else panic("the same pipes were joined before")
    expect design.lay_all(bare)[arrival.pipe].end == arrival.level
  }
}

test "the constraint that's named is enough by itself to force the line that low" (seed: u64) {
  check_causes(random_site(seed, each(Kind.tiny, :crowded)))
}

// A link with a wall of 1 mm and a cover of 3 mm. Each crossing is its distance, top and size.
fn link_of(
  ends: (Int, Int),
  ground: Int,
  length: Int,
  bore: Int,
  dips: [(Int, Int)],
  crossings: [(Int, Int, Int)],
) -> Link {
  (from, to) = ends
  gauge = Gauge { bore, wall: 1, flattest: 30, steepest: 33 }
  obstacles = crossings.map(((at, top, size)) => {
    Obstacle { name: "X{at}", at, top, size, width: size, clearance: 1 }
  })

  Link { from, to, ground, length, gauge, cover: 3, dips: copy dips, obstacles }
}

fn site_of(plant_ground: Int, take links: List<Link>) -> Site {
  Site { links, cover: 3, clearance: 1, step: 0, crowns: false, plant_ground, invert: 999 }
}

test "a constraint that's within a millimeter of the real cause isn't blamed" {
  second = [(49, 145, 2), (94, 182, 2), (90, 169, 2), (77, 169, 2)]
  third = [(2, 156, 4), (42, 177, 2), (35, 176, 4), (46, 186, 4)]
  check_causes(site_of(179, [
    link_of((1, 0), 199, 103, 2, [(1, 170)], []),
    link_of((2, 1), 181, 107, 5, [(8, 177), (14, 193)], second),
    link_of((3, 0), 186, 61, 2, [(9, 161)], third),
  ]))
}
