// Works out which drains have to be pumped, for a line that's too low to reach the plant.
import ./culprits { Culprit }
import ./network { Drain, Network, draining_to }
import ./trials { Trial }

pub type Pumping =
  | futile(Culprit)                            // The line is too low even with no drains.
  | needed(drains: List<Drain>, arrival: Int)  // The arrival is with all the other drains.

// A drain, and the position of its pipe in a line.
data Joint { pipe: Int, drain: Drain }

// Takes the line that ends with pipe `last`, which is too low. Returns none if it has no drains.
pub fn advise(network: Network, inlets: [List<Int>], last: Int) -> Pumping? {
  line = draining_to(inlets, last)
  if line.all(at => network.pipes[at].drains.is_empty()) { return none }

  var pipes = line.map(at => network.pipes[at]), joints = List<Joint>()
  for at, edit pipe in pipes {
    joints.append(pipe.drains.map(drain => Joint { pipe: at, drain }))
    pipe.drains.clear()
  }

  bare = network.with_only(pipes)
  if culprits.named_first(bare) is some(culprit) { return :futile(culprit) }

  (pumped, arrival) = choose(bare, joints.sorted_by(joint => joint.drain.line))
  :needed(pumped.map(joint => joint.drain), arrival)
}

// Puts drains back in this order. Returns those that are left out, and the arrival with the rest.
fn choose(bare: Network, joints: [Joint]) -> (List<Joint>, Int) {
  var trial = Trial(bare), pumped = List<Joint>()
  for joint in joints {
    if not trial.put_back(joint.pipe, joint.drain) { pumped.push(joint) }
  }

  (pumped, trial.arrival())
}
