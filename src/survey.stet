// Turns the engineer's survey file into a network, or refuses it. README.md describes the format.
import ./doubts { Doubt, doubt_about_arrival, doubt_about_inlet, doubt_about_size, doubt_about_top }
import ./drafts { Draft, Source, WrittenCrossing, WrittenDrain, WrittenPlant }
import ./drainage
import ./network { Drain, Network, Pipe }
import ./refusals { Figure }
import ./siting
import ./statements

// Only the first mistake is reported, so a user sees the order of these steps. NOTES.md lists it.
pub fn parse(text: Str) -> Network {
  var draft = Draft.from_statements(statements.split(text))
  check_tops(draft)
  join_drains(edit draft)
  plant = draft.plant else fail refusals.missing_line("plant")
  if draft.pipes.is_empty() { fail refusals.missing_line("pipe") }
  joined = drainage.join_pipes(draft, plant)
  check_inlet(plant)
  check_sizes(draft)
  joined
}

fn refuse_unless_confirmed(source: Source, figure: Figure, doubt: Doubt?) {
  if doubt is some(reason) and not source.is_confirmed {
    fail refusals.unlikely(source.line, source.name, figure, reason)
  }
}

fn check_tops(draft: Draft) {
  for WrittenCrossing { source, pipe, crossing, .. } in draft.crossings {
    refuse_unless_confirmed(source, :top, doubt_about_top(draft.pipes[pipe], crossing))
  }
}

// Checks each drain in turn, and gives it to its pipe.
fn join_drains(edit draft: Draft) {
  for WrittenDrain { source, manhole, drain } in draft.drains {
    outlet = draft.outlets.get(manhole) else fail refusals.no_outlet(manhole)
    edit pipe = draft.pipes[outlet]
    check_on_plan(pipe, drain)
    refuse_unless_confirmed(source, :arrival, doubt_about_arrival(pipe, drain))
    insert_in_order(edit pipe, drain)
  }
}

fn insert_in_order(edit pipe: Pipe, drain: Drain) {
  require drain.distance() <= pipe.length

  position = pipe.drains.partition_point(other => other.distance() <= drain.distance())
  pipe.drains.insert(position, drain)
}

fn check_on_plan(pipe: Pipe, drain: Drain) {
  if siting.manhole_reached(pipe, drain) is some(manhole) {
    fail refusals.drain_in_shaft(drain, manhole)
  }

  if siting.crowded_crossing(pipe, drain) is some(crossing) {
    fail refusals.drain_near_crossing(drain, crossing)
  }
}

fn check_inlet(plant: WrittenPlant) {
  refuse_unless_confirmed(plant.source, :inlet, doubt_about_inlet(plant.manhole, plant.invert))
}

fn check_sizes(draft: Draft) {
  for WrittenCrossing { source, crossing, width, .. } in draft.crossings {
    refuse_unless_confirmed(source, :height, doubt_about_size(crossing.height))
    refuse_unless_confirmed(source, :width, doubt_about_size(width))
  }
}
