// Two requests at the same moment.
import sim
import tasks
import server/scenarios { Call, Reply }

// Returns their replies in the order that they're given, whichever was answered first. The test is
// run with their steps in many orders, and with these kinds of fault.
pub fn race(one: Call, other: Call, faults: [sim.FaultKind] = []) -> (Reply, Reply) {
  // Only some of the orders are tried, so each request gets a turn at being started first.
  if each(false, true) {
    (second, first) = started_in_order([copy other, copy one], faults)
    (first, second)
  } else {
    started_in_order([copy one, copy other], faults)
  }
}

fn started_in_order(requests: [Call], faults: [sim.FaultKind]) -> (Reply, Reply) {
  replies = simulate(only: faults, () => tasks.map_index(2, i => requests[i].send()))
  (copy replies[0], copy replies[1])
}
