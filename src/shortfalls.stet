// Finds whether a line is still too low, once its crossings or its drains have been taken away.
import ./causes { Cause, Constraint }
import ./design
import ./network { Network, Pipe }

// Where a line that's too low arrives, and the constraint that sets that level, with its pipe.
pub data Shortfall { arrival: Int, pipe: Pipe, constraint: Constraint }

// Lays a network of just one line. Returns none if it reaches the plant.
pub fn find(line: Network) -> Shortfall? {
  (laid, last) = (design.lay_all(line), line.pipes.size - 1)
  if laid[last].end >= line.plant_invert { return none }
  Cause { pipe, constraint, .. } = causes.trace_back(line, line.inlets(), laid, last)
  Shortfall { arrival: laid[last].end, pipe, constraint }
}
