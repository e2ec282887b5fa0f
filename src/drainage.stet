// Puts a draft's pipes in the order that they drain, and joins them into a network.
import graph
import ./drafts { Draft, WrittenPlant }
import ./network { Network }
import ./refusals

// Fails unless every manhole drains to the plant.
pub fn join_pipes(draft: Draft, plant: WrittenPlant) -> Network {
  for name, _ in draft.manholes {
    if name != plant.manhole.name and not draft.outlets.has(name) { fail refusals.no_outlet(name) }
  }

  var joined = Network.join(
    drainage_order(draft).map(name => draft.pipes[draft.outlets[name]]),
    plant.manhole,
    plant.invert,
    draft.title else "Sewer to {plant.manhole.name}",
  ) else panic("each manhole has one outlet, and the pipes are in order")
  joined.backdrop = draft.backdrop else 0
  joined
}

// Lists the manholes so that each comes before the one that it drains to.
fn drainage_order(draft: Draft) -> List<Text> {
  inner = draft.pipes.filter(pipe => draft.outlets.has(pipe.to.name))
  links = inner.map(pipe => (pipe.to.name, pipe.from.name))
  match graph.dependency_order(draft.outlets.keys(), links) {
    :sorted(names) => names
    :cycle(names) => fail refusals.pipes_in_loop(names[0])
  }
}
