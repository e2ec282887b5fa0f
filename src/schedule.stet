// Everything that the report and the sheet show.
import ./backdrops { final_levels }
import ./causes { Constraint }
import ./design
import ./network { Network }
import ./runs { Run, shows_design }
import ./verdict { Arrival, Diagnosis, is_true_of }

pub data Schedule { network: Network, runs: List<Run>, arrivals: List<Arrival> }

pub fn Schedule.new(take network: Network) -> Schedule {
  spec given = old network
  claim result.network == given
  claim every run in result.runs { shows_design(given, final_levels(given), run) }
  claim every arrival in result.arrivals { is_true_of(given, design.lay_all(given), arrival) }
  claim every at, pipe in given.pipes {
    if pipe.to.name == given.plant.name {
      any arrival in result.arrivals { arrival.pipe == at }
    }
  }

  claim result.is_too_low() == any at, pipe in given.pipes {
    pipe.to.name == given.plant.name and design.lay_all(given)[at].end < given.plant_invert
  }

  laid = design.lay_all(network)
  built = backdrops.take_up(network, laid)
  Schedule { runs: runs.divide(network, built), arrivals: verdict.arrivals(network, laid), network }
}

pub fn Schedule.is_too_low(self) -> Bool { @arrivals.any(arrival => arrival.is_too_low()) }

// The constraints that forced a line too low, by the upstream manhole of the pipe that each is on.
pub type Blamed = Map<Text, List<Constraint>>

pub fn Schedule.blamed(self) -> Blamed {
  var blamed = Blamed()
  for arrival in @arrivals {
    :too_low(Diagnosis { cause, culprit, .. }) = arrival.verdict else continue
    blamed.get_or_insert(cause.pipe.from.name, []).push(cause.constraint)
    if culprit is some(first) {
      (pipe, constraint) = first.blamed()
      blamed.get_or_insert(pipe.from.name, []).push_unique(constraint)
    }
  }

  blamed
}
