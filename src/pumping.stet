// Works out which drains have to be pumped, for a line that's too low to reach the plant.
import ./design
import ./network { Drain, Levels, Network, Pipe, draining_to }
import ./rules { could_serve, reaches_plant }
import ./shortfalls { Shortfall }
import ./trials { Trial, asks_only_that_drain }

pub type Pumping =
  | futile(with_no_drains: Shortfall)
  | needed(drains: List<Drain>, arrival: Int)  // The arrival is with all the other drains.

// A drain, and the position of its pipe in a line.
data Joint { pipe: Int, drain: Drain }

// Takes the line that ends with pipe `last`, which is too low. Returns none if it has no drains.
pub fn plan(network: Network, inlets: [List<Int>], last: Int) -> Pumping? {
  line = draining_to(inlets, last)
  if line.all(at => network.pipes[at].drains.is_empty()) { return none }

  var pipes = line.map(at => network.pipes[at]), joints = List<Joint>()
  for at, edit pipe in pipes {
    joints.append(pipe.drains.map(drain => Joint { pipe: at, drain }))
    pipe.drains.clear()
  }

  bare = network.for_line(pipes)
  if shortfalls.find(bare) is some(shortfall) { return :futile(shortfall) }

  (pumped, arrival) = choose(bare, joints.sorted_by(joint => joint.drain.line))
  :needed(pumped.map(joint => joint.drain), arrival)
}

// Whether these levels reach the plant, and pick up each of these drains that isn't pumped.
spec fn serves(bare: Network, laid: [Levels], joints: [Joint], pumped: [Joint]) -> Bool {
  reaches_plant(bare, laid) and every joint in joints {
    pumped.has(joint) or could_serve(bare, laid, joint.pipe, joint.drain)
  }
}

// Puts drains back in this order. Returns those that are left out, and the arrival with the rest.
fn choose(bare: Network, joints: [Joint]) -> (List<Joint>, Int) {
  proved require reaches_plant(bare, design.lay_all(bare))

  // Without the drains to pump, the line reaches the plant, at the level that's given.
  claim any laid: [Levels] {
    serves(bare, laid, joints, result.0) and laid[laid.size - 1].end == result.1
  }

  // No such levels arrive higher, or pick up any one of those drains.
  claim every laid: [Levels] {
    if serves(bare, laid, joints, result.0) {
      laid[laid.size - 1].end <= result.1
        and every joint in result.0 { not could_serve(bare, laid, joint.pipe, joint.drain) }
    }
  }

  var trial = Trial(bare), pumped = List<Joint>()
  for count, joint in joints {
    // The trial's line has just the drains that have been kept so far.
    invariant every laid: [Levels] {
      if reaches_plant(trial.line, laid) { serves(bare, laid, joints[..count], pumped) }
    }

    invariant every laid: [Levels] {
      if serves(bare, laid, joints[..count], pumped) { reaches_plant(trial.line, laid) }
    }

    invariant every laid: [Levels] {
      if reaches_plant(trial.line, laid) {
        every other in pumped { not could_serve(bare, laid, other.pipe, other.drain) }
      }
    }

    invariant every laid: [Levels], at: Int, drain: Drain {
      could_serve(trial.line, laid, at, drain) == could_serve(bare, laid, at, drain)
    }

    spec before = trial.line
    if trial.put_back(joint.pipe, joint.drain) {
      proof asks_only_that_drain(before, trial.line, joint.pipe, joint.drain)

      // Even a drain that's listed twice isn't both kept and pumped.
      prove reaches_plant(before, trial.laid) and not pumped.has(joint)
    } else {
      prove pumped.has(joint) or not joints[..count].has(joint)
      prove every laid: [Levels] {
        if serves(bare, laid, joints[..count + 1], pumped + [joint]) {
          serves(bare, laid, joints[..count], pumped)
        }
      }

      pumped.push(joint)
    }
  }

  (pumped, trial.arrival())
}
