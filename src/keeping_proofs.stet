// Says what it means for a lone ant to keep to a route, and proves what follows from that. The
// server never runs this code.
part of keeping

// How many steps of the route a lone ant has kept to after `steps` of its own, which include its
// bumps. It's none if the ant has strayed, or if its trip was over before then.
pub spec fn kept_after(field: Meadow, route: [Place], book: Rulebook, steps: Int) -> Int? {
  claim if result is some(kept) { 0 <= kept <= min(steps, route.size) }

  if steps <= 0 {
    return if steps == 0 { 0 } else { none }
  }

  kept = try kept_after(field, route, book, steps - 1)
  if kept == route.size or is_lost_at(field, book, steps - 1) { return none }
  place = ant_after(field, book, steps).pose.place
  if place == ant_after(field, book, steps - 1).pose.place { return kept }
  if place == route[kept] { kept + 1 } else { none }
}

pub spec fn is_lost_at(field: Meadow, book: Rulebook, steps: Int) -> Bool {
  any earlier in 0..steps {
    ant_after(field, book, earlier) == ant_after(field, book, steps)
  }
}

// An ant that has kept to the route so far had kept to it at each earlier step, with no more bumps.
pub proof fn it_kept_before(field: Meadow, route: [Place], book: Rulebook, early: Int, late: Int) {
  require 0 <= early <= late

  claim if kept_after(field, route, book, late) is some(later) {
    kept_after(field, route, book, early) is some(kept)
      and kept <= later
      and early - kept <= late - later
      and (early == late or kept < route.size)
  }

  if early < late { it_kept_before(field, route, book, early, late - 1) }
}

// ## The same, by the squares that an ant treads

// The squares that the ant has moved to, in order.
pub spec fn trodden(field: Meadow, book: Rulebook, steps: Int) -> [Place] {
  claim ant_after(field, book, steps).pose.place == (result.last() else field.nest)

  if steps <= 0 { return [] }
  before = trodden(field, book, steps - 1)
  place = ant_after(field, book, steps).pose.place
  if place == ant_after(field, book, steps - 1).pose.place { before } else { before + [place] }
}

pub proof fn what_is_kept_is_trodden(field: Meadow, route: [Place], book: Rulebook, steps: Int) {
  claim if kept_after(field, route, book, steps) is some(kept) {
    trodden(field, book, steps) == route[..kept]
  }

  if steps > 0 { what_is_kept_is_trodden(field, route, book, steps - 1) }
}

pub proof fn what_is_trodden_is_kept(field: Meadow, route: [Place], book: Rulebook, steps: Int) {
  require route.last() == field.food, steps >= 0, trodden(field, book, steps).is_prefix_of(route)
  require every i in 0..steps {
    ant_after(field, book, i).pose.place != field.food and not is_lost_at(field, book, i)
  }

  claim kept_after(field, route, book, steps) == trodden(field, book, steps).size

  if steps > 0 { what_is_trodden_is_kept(field, route, book, steps - 1) }
}
