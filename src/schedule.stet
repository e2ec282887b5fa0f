// Everything that the report and the sheet show.
import ./design
import ./network { Network }
import ./runs { Run }
import ./verdict { Arrival }

pub data Schedule { network: Network, runs: List<Run>, arrivals: List<Arrival> }

pub fn Schedule.new(take network: Network) -> Schedule {
  laid = design.lay_all(network)
  Schedule { runs: runs.divide(network, laid), arrivals: verdict.arrivals(network, laid), network }
}

pub fn Schedule.is_too_low(self) -> Bool { @arrivals.any(arrival => arrival.is_too_low()) }
