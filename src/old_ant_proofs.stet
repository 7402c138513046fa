// Proves that the old ant's search misses no rulebook. The server never runs this code.
part of old_ant

// ## What the search keeps true

// The attempt is what a real ant does by this rulebook.
spec fn is_true_of(field: Meadow, route: [Place], attempt: Attempt, book: Rulebook) -> Bool {
  attempt.ant == ant_after(field, book, attempt.steps)
    and kept_after(field, route, book, attempt.steps) == attempt.kept
    and (attempt.has_been_keen or first_mood(field, book, attempt.steps) is not :keen)
    and attempt.past.size == attempt.steps
    and every i in 0..attempt.steps { attempt.past[i] == ant_number(ant_after(field, book, i)) }
}

spec fn is_sound(field: Meadow, route: [Place], attempt: Attempt) -> Bool {
  opaque
  every book: Rulebook {
    if attempt.sketch.fits(book) { is_true_of(field, route, attempt, book) }
  }
}

spec fn Search.holds(self, past: [Int]) -> Bool {
  past.size <= lone_ant.ant_count and every i in 0..past.size {
    0 <= past[i] < lone_ant.ant_count and @trail[i] == past[i] and @last_seen[past[i]] == i
  }
}

spec fn Search.is_at(self, route: [Place], attempt: Attempt) -> Bool {
  attempt.kept <= route.size
    and @best.kept <= route.size
    and attempt.past.size == attempt.steps
    and @holds(attempt.past)
}

// The ant is neither fed nor lost, and the best has got at least as far.
spec fn is_under_way(route: [Place], attempt: Attempt, best: Attempt) -> Bool {
  attempt.kept < route.size
    and attempt.kept <= best.kept <= route.size
    and attempt.steps <= lone_ant.ant_count
    and not attempt.past.has(ant_number(attempt.ant))
}

spec fn is_as_good(best: Attempt, earlier: Attempt, route_size: Int) -> Bool {
  earlier.kept <= best.kept <= route_size
    and if earlier.kept == route_size {
      best.steps < earlier.steps
        or (best.steps == earlier.steps and best.sketch.size <= earlier.sketch.size)
    }
}

// After this many steps, the rulebook's ant has done no better than the best.
spec fn is_no_better(
  field: Meadow,
  route: [Place],
  book: Rulebook,
  steps: Int,
  best: Attempt,
) -> Bool {
  if kept_after(field, route, book, steps) is some(kept) {
    kept <= best.kept
      and if kept == route.size {
        best.steps < steps or (best.steps == steps and best.sketch.size <= book.rules.size)
      }
  }
}

// It never does better, so long as it uses keen first. mood_swap_proofs.stet covers the rest.
spec fn is_matched(field: Meadow, route: [Place], book: Rulebook, best: Attempt) -> Bool {
  opaque
  every steps: Int {
    first_mood(field, book, steps) is :wary or is_no_better(field, route, book, steps, best)
  }
}

spec fn is_covered(field: Meadow, route: [Place], rough: Sketch, best: Attempt) -> Bool {
  every book: Rulebook {
    if rough.fits(book) { is_matched(field, route, book, best) }
  }
}

proof fn a_match_stays(
  field: Meadow,
  route: [Place],
  book: Rulebook,
  earlier: Attempt,
  best: Attempt,
) {
  about is_matched(field, route, book, earlier), is_as_good(best, earlier, route.size)
  claim if is_matched(field, route, book, earlier) and is_as_good(best, earlier, route.size) {
    is_matched(field, route, book, best)
  }
}

// ## The reasons for giving up on an attempt

proof fn a_dead_end_is_matched(
  field: Meadow,
  route: [Place],
  attempt: Attempt,
  book: Rulebook,
  best: Attempt,
) {
  require attempt.sketch.fits(book), is_true_of(field, route, attempt, book)
  require is_as_good(best, attempt, route.size)
  require kept_after(field, route, book, attempt.steps + 1) is none
    or first_mood(field, book, attempt.steps + 1) is :wary

  claim is_matched(field, route, book, best)

  sketch.no_book_is_smaller(attempt.sketch, book)
  prove every steps: Int {
    first_mood(field, book, steps) is :wary or is_no_better(field, route, book, steps, best)
  } by {
    if steps > attempt.steps {
      keeping.it_kept_before(field, route, book, attempt.steps + 1, steps)
      a_first_mood_stays(field, book, attempt.steps + 1, steps)
    } else if steps >= 0 {
      keeping.it_kept_before(field, route, book, steps, attempt.steps)
    }
  }
}

proof fn a_finished_attempt_is_covered(
  field: Meadow,
  route: [Place],
  attempt: Attempt,
  best: Attempt,
) {
  require is_sound(field, route, attempt), is_as_good(best, attempt, route.size)
  require attempt.kept == route.size or attempt.past.has(ant_number(attempt.ant))

  claim is_covered(field, route, attempt.sketch, best)

  prove every book: Rulebook {
    if attempt.sketch.fits(book) { is_matched(field, route, book, best) }
  } by {
    a_dead_end_is_matched(field, route, attempt, book, best)
  }
}

proof fn a_hopeless_attempt_is_covered(
  field: Meadow,
  route: [Place],
  attempt: Attempt,
  best: Attempt,
) {
  require is_sound(field, route, attempt), best.kept == route.size
  require not could_beat(attempt, best, best.kept)

  claim is_covered(field, route, attempt.sketch, best)

  prove every book: Rulebook {
    if attempt.sketch.fits(book) { is_matched(field, route, book, best) }
  } by {
    sketch.no_book_is_smaller(attempt.sketch, book)
    prove every steps: Int { is_no_better(field, route, book, steps, best) } by {
      if steps >= 0 {
        keeping.it_kept_before(
          field,
          route,
          book,
          min(steps, attempt.steps),
          max(steps, attempt.steps),
        )
      }
    }
  }
}

// ## Taking a step

proof fn the_real_ant_steps_alike(
  field: Meadow,
  route: [Place],
  attempt: Attempt,
  book: Rulebook,
  decision: Decision,
) {
  require is_true_of(field, route, attempt, book),
    attempt.kept < route.size,
    attempt.steps <= lone_ant.ant_count
  require not attempt.past.has(ant_number(attempt.ant))
  require book.decide(field.sense(attempt.ant.pose), attempt.ant.mood) == decision

  claim ant_after(field, book, attempt.steps + 1).mood == decision.mood
  claim if attempt.would_stray(field, route, decision.turn) {
    kept_after(field, route, book, attempt.steps + 1) is none
  } else {
    is_true_of(field, route, attempt.after_step(field, decision), book)
  }

  prove not is_lost_at(field, book, attempt.steps)
}

proof fn a_step_is_sound(
  field: Meadow,
  route: [Place],
  attempt: Attempt,
  decision: Decision,
  best: Attempt,
) {
  spec senses = field.sense(attempt.ant.pose)

  require is_sound(field, route, attempt), is_under_way(route, attempt, best)
  require attempt.sketch.decide(senses, attempt.ant.mood) == :decided(decision)

  claim if attempt.would_stray(field, route, decision.turn) {
    is_covered(field, route, attempt.sketch, best)
  } else {
    is_sound(field, route, attempt.after_step(field, decision))
  }

  prove every book: Rulebook {
    if attempt.sketch.fits(book) {
      if attempt.would_stray(field, route, decision.turn) {
        is_matched(field, route, book, best)
      } else {
        is_true_of(field, route, attempt.after_step(field, decision), book)
      }
    }
  } by {
    sketch.decides_as_its_books_do(attempt.sketch, book, senses, attempt.ant.mood)
    the_real_ant_steps_alike(field, route, attempt, book, decision)
    if attempt.would_stray(field, route, decision.turn) {
      a_dead_end_is_matched(field, route, attempt, book, best)
    }
  }
}

// ## Settling a fact

spec fn is_refinement(attempt: Attempt, cue: Cue, fact: Fact) -> Bool {
  match attempt.sketch.fact(cue, attempt.ant.mood) {
    :open => fact is not :open
    :idle => fact is :no_rule or fact == :rule(sketch.carry_on(attempt.ant.mood))
    else => false
  }
}

// The rulebooks that fit the sketch, and of which the fact is true, are all matched.
spec fn is_tried(
  field: Meadow,
  route: [Place],
  attempt: Attempt,
  cue: Cue,
  fact: Fact,
  best: Attempt,
) -> Bool {
  opaque
  every book: Rulebook {
    if attempt.sketch.fits(book) and sketch.is_true(fact, book, cue, attempt.ant.mood) {
      is_matched(field, route, book, best)
    }
  }
}

proof fn what_is_tried_stays_so(
  field: Meadow,
  route: [Place],
  attempt: Attempt,
  cue: Cue,
  fact: Fact,
  earlier: Attempt,
  best: Attempt,
) {
  about is_tried(field, route, attempt, cue, fact, earlier), is_as_good(best, earlier, route.size)
  claim if is_tried(field, route, attempt, cue, fact, earlier)
      and is_as_good(best, earlier, route.size) {
    is_tried(field, route, attempt, cue, fact, best)
  }
}

spec fn is_worth_trying(
  field: Meadow,
  route: [Place],
  attempt: Attempt,
  decision: Decision,
) -> Bool {
  decision != sketch.carry_on(attempt.ant.mood)
    and (attempt.has_been_keen or decision.mood is not :wary)
    and attempt.kept < route.size
    and not attempt.would_stray(field, route, decision.turn)
}

proof fn a_supposition_is_sound(
  field: Meadow,
  route: [Place],
  attempt: Attempt,
  cue: Cue,
  fact: Fact,
) {
  spec next = attempt.sketch.with_fact(cue, attempt.ant.mood, fact)

  require is_sound(field, route, attempt), is_refinement(attempt, cue, fact)

  claim is_sound(field, route, Attempt { ..attempt, sketch: next })

  prove every book: Rulebook {
    if next.fits(book) { attempt.sketch.fits(book) }
  } by {
    // Settling a fact only rules books out.
    sketch.a_fact_narrows_a_sketch(attempt.sketch, book, cue, attempt.ant.mood, fact)
  }
}

proof fn a_supposition_is_tried(
  field: Meadow,
  route: [Place],
  attempt: Attempt,
  cue: Cue,
  fact: Fact,
  best: Attempt,
) {
  spec next = attempt.sketch.with_fact(cue, attempt.ant.mood, fact)

  require next.size > rulebook.allowance or is_covered(field, route, next, best)

  claim is_tried(field, route, attempt, cue, fact, best)

  prove every book: Rulebook {
    if attempt.sketch.fits(book) and sketch.is_true(fact, book, cue, attempt.ant.mood) {
      is_matched(field, route, book, best)
    }
  } by {
    sketch.no_book_is_smaller(next, book)
  }
}

proof fn idle_has_two_cases(
  field: Meadow,
  route: [Place],
  attempt: Attempt,
  cue: Cue,
  best: Attempt,
) {
  require attempt.sketch.fact(cue, attempt.ant.mood) is :idle
  require is_tried(field, route, attempt, cue, :no_rule, best)
  require is_tried(field, route, attempt, cue, :rule(sketch.carry_on(attempt.ant.mood)), best)

  claim is_covered(field, route, attempt.sketch, best)
}

proof fn nothing_else_needs_trying(
  field: Meadow,
  route: [Place],
  attempt: Attempt,
  cue: Cue,
  best: Attempt,
) {
  spec senses = field.sense(attempt.ant.pose)

  require is_sound(field, route, attempt), is_under_way(route, attempt, best)
  require attempt.sketch.decide(senses, attempt.ant.mood) == :depends_on(cue)
  require is_tried(field, route, attempt, cue, :idle, best)
  require every decision: Decision {
    if is_worth_trying(field, route, attempt, decision) {
      is_tried(field, route, attempt, cue, :rule(decision), best)
    }
  }

  claim is_covered(field, route, attempt.sketch, best)

  prove every book: Rulebook {
    if attempt.sketch.fits(book) { is_matched(field, route, book, best) }
  } by {
    if book.ruling(cue, attempt.ant.mood) is some(decision)
        and decision != sketch.carry_on(attempt.ant.mood) {
      if not is_worth_trying(field, route, attempt, decision) {
        sketch.decides_as_its_books_do(attempt.sketch, book, senses, attempt.ant.mood)
        the_real_ant_steps_alike(field, route, attempt, book, decision)
        a_dead_end_is_matched(field, route, attempt, book, best)
      }
    }
  }
}
