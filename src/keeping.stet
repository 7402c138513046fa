// Tests whether a lone ant keeps to a route.
part keeping_proofs

import ./lone_ant { ant_after }
import ./meadow { Meadow, Place }
import ./rulebook { Rulebook }
import ./tandem

// Sends out a real lone ant, to see whether it has kept to that many steps of the route by then.
pub fn keeps_to(field: Meadow, route: [Place], book: Rulebook, steps: Size, count: Size) -> Bool {
  claim if result { kept_after(field, route, book, steps) == count }
  claim if tandem.is_route(field, route) and kept_after(field, route, book, steps) == count {
    result
  }

  trip = lone_ant.walk(field, book)
  if steps > trip.steps() {
    proof it_kept_before(field, route, book, trip.steps() + 1, steps)
    return false
  }

  var kept = 0
  for done in 0..steps {
    invariant kept_after(field, route, book, done) == kept

    proof it_kept_before(field, route, book, done + 1, steps)
    if kept == route.size { return false }
    if trip.is_wasted(done + 1) { continue }
    if trip.trail[done + 1].pose.place != route[kept] { return false }
    kept += 1
  }

  kept == count
}
