// Says whether each line reaches the plant, and why not.
import ./causes { Cause, Constraint, explains }
import ./culprits { Culprit }
import ./network { Levels, Network, Pipe, lists_inlets }
import ./pumping { Pumping }
import ./rules { is_designed }
import ./shortfalls { Shortfall }
import ./units { meters }

// A pipe that ends at the plant.
pub data Arrival { pipe: Int, level: Int, verdict: Verdict }

pub type Verdict = drains | too_low(Diagnosis)

pub data Diagnosis {
  cause: Cause,       // what sets the line's level
  culprit: Culprit?,  // what first made it too low, if that's something else
  pumping: Pumping?,  // none if the line has no drains
}

pub spec fn is_true_of(network: Network, laid: [Levels], arrival: Arrival) -> Bool {
  network.pipes.get(arrival.pipe)?.to == network.plant
    and laid.get(arrival.pipe)?.end == arrival.level
    and (arrival.verdict is :too_low(_)) == (arrival.level < network.plant_invert)
    and if arrival.verdict is :too_low(diagnosis) {
      explains(network, laid, diagnosis.cause, arrival.pipe)
    } else {
      true
    }
}

pub fn arrivals(network: Network, laid: [Levels]) -> List<Arrival> {
  proved require is_designed(network, laid)

  // Each pipe that ends at the plant has one verdict, and no other pipe has any.
  claim every at, pipe in network.pipes {
    if pipe.to.name == network.plant.name {
      any arrival in result { arrival.pipe == at }
    }
  }

  claim every at, arrival in result {
    every later in at + 1..result.size { arrival.pipe < result[later].pipe }
  }

  claim every arrival in result { is_true_of(network, laid, arrival) }

  inlets = network.inlets()
  var found = List<Arrival>()
  for at, pipe in network.pipes {
    if pipe.next is not none { continue }
    level = laid[at].end
    verdict: Verdict = if level < network.plant_invert {
      :too_low(diagnose(network, inlets, laid, at))
    } else {
      :drains
    }

    found.push(Arrival { pipe: at, level, verdict })
  }

  found
}

fn diagnose(network: Network, inlets: [List<Int>], laid: [Levels], last: Int) -> Diagnosis {
  proved require is_designed(network, laid) and lists_inlets(network, inlets)
  proved require 0 <= last < laid.size
  claim explains(network, laid, result.cause, last)

  cause = causes.trace_back(network, inlets, laid, last)
  culprit = culprits.find(network, inlets, laid, last, cause)
  Diagnosis { cause, culprit, pumping: pumping.plan(network, inlets, last) }
}

pub fn Arrival.is_too_low(self) -> Bool { @verdict is :too_low(_) }

pub fn Arrival.headline(self, network: Network) -> Text {
  pipe = network.pipes[@pipe]
  verdict = if @is_too_low() { "TOO LOW" } else { "DRAINS BY GRAVITY" }
  "{verdict}: the pipe from {pipe.from.name} reaches {pipe.to.name} at {against_inlet(network, @level)}."
}

// The sentences that follow the headline.
pub fn Arrival.reasons(self, network: Network) -> List<Text> {
  :too_low(diagnosis) = @verdict else return []
  var sentences = cause_sentences(network, diagnosis.cause)
  if diagnosis.culprit is some(culprit) { sentences.append(culprit_sentences(network, culprit)) }
  if diagnosis.pumping is some(plan) { sentences.append(pumping_sentences(network, plan)) }
  sentences
}

fn cause_sentences(network: Network, cause: Cause) -> List<Text> {
  var sentences: List<Text> = ["Forced down by {describe(cause.pipe, cause.constraint)}."]
  if cause.steepened_by is some(crossing) {
    sentences.push("That pipe can't lie flatter, as it has to pass over {crossing.name}.")
  }

  if cause.pipe.next is not none {
    sentences.push(
      "The line is down to {meters(cause.levels.end)} at {cause.pipe.to.name}. From there, the "
        + "flattest permitted slopes take {meters(cause.later_falls)}, and the least drops at "
        + "manholes take {meters(cause.later_drops)}."
    )
  }

  if cause.arrival_without is some(level) and cause.constraint is :crossing(crossing) {
    meant = if cause.steepened_by is none {
      "that crossing"
    } else {
      "{crossing.name} at {meters(crossing.at())}"
    }

    sentences.push("Without {meant}, it would arrive at {against_inlet(network, level)}.")
  }

  sentences
}

fn culprit_sentences(network: Network, culprit: Culprit) -> List<Text> {
  match culprit {
    :cover_or_drain(shortfall) => [even_with_no("crossings", network, shortfall)]
    :crossing(pipe, crossing, arrival_without_it) => [
      "Working downstream, the first crossing to force it too low is {crossing.name}, at "
        + "{place(pipe, crossing.at())}.",
      "Without just that one, it would arrive at {against_inlet(network, arrival_without_it)}.",
    ]
  }
}

fn pumping_sentences(network: Network, plan: Pumping) -> List<Text> {
  match plan {
    :futile(shortfall) => [even_with_no("drains", network, shortfall)]
    :needed(drains, arrival) => drains.map(
      drain => "To reach the plant, pump the drain from {drain.name}."
    ) + ["It would then arrive at {against_inlet(network, arrival)}."]
  }
}

fn even_with_no(things: Str, network: Network, shortfall: Shortfall) -> Text {
  "Even with no {things}, it would arrive at {against_inlet(network, shortfall.arrival)}, forced "
    + "down by {describe(shortfall.pipe, shortfall.constraint)}."
}

fn place(pipe: Pipe, at: Int) -> Text {
  "{meters(at)} along the pipe from {pipe.from.name} to {pipe.to.name}"
}

fn describe(pipe: Pipe, constraint: Constraint) -> Text {
  cover = "the cover of {meters(pipe.cover)}"
  match constraint {
    :cover(point) if point.at == 0 =>
      "{cover} at {pipe.from.name}, where the ground is {meters(point.level)}"
    :cover(point) if point.at == pipe.length =>
      "{cover} at {pipe.to.name}, where the ground is {meters(point.level)}"
    :cover(point) => "{cover} at {place(pipe, point.at)}, where the ground is {meters(point.level)}"
    :crossing(crossing) => "{crossing.name}, at {place(pipe, crossing.at())}, which has to pass {meters(crossing.clearance)} under it"
    :drain(drain) => {
      joint = if drain.at is some(at) { ", {place(pipe, at)}" } else { " in {pipe.from.name}" }
      "the drain from {drain.name}, which arrives at {meters(drain.arrival)}{joint}"
    }
  }
}

fn against_inlet(network: Network, level: Int) -> Text {
  spare = level - network.plant_invert
  if spare == 0 { return "{meters(level)}, level with the inlet" }
  side = if spare > 0 { "above" } else { "below" }
  "{meters(level)}, {meters(spare.abs())} {side} the inlet at {meters(network.plant_invert)}"
}
