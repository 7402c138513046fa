// How the old ant thinks about a route: it looks for the rules that follow it best.
//
// The search walks an ant along the route by a sketch of its rules. Where the sketch doesn't say
// what the ant does, it tries each thing that a rule could say. It gives up on an ant that strays,
// is lost, needs too many rules or can no longer beat the best so far.
part mood_swap_proofs, old_ant_proofs

import ./keeping { is_lost_at, kept_after }
import ./lone_ant { Ant, Trip, ant_after, ant_number }
import ./meadow { Meadow, Place, Pose, Senses, Turn, turned }
import ./rulebook { Cue, Decision, Mood, Rule, Rulebook, Trigger }
import ./sketch { Fact, Sketch }
import ./tandem

// `stumped` holds the first step of the route that no rules keep to, counting from 1.
pub type Answer = rules(Rulebook) | stumped(Int)

pub spec fn is_right(field: Meadow, route: [Place], answer: Answer) -> Bool {
  match answer {
    // These rules keep to the whole route. No others do in fewer steps, or in as few with fewer
    // rules, and each `if` and `then` is needed.
    :rules(book) => any steps: Int {
      kept_after(field, route, book, steps) == route.size
        and needs_every_clause(field, route, book, steps)
        and every rival: Rulebook {
          every count: Int {
            if kept_after(field, route, rival, count) == route.size {
              steps < count or (steps == count and book.rules.size <= rival.rules.size)
            }
          }
        }
    }

    // Some rules keep to the steps before this one, and none keep to this one too.
    :stumped(step) => step <= route.size
      and (any book: Rulebook {
        any steps: Int { kept_after(field, route, book, steps) == step - 1 }
      })
      and every rival: Rulebook {
        every count: Int {
          if kept_after(field, route, rival, count) is some(kept) { kept < step }
        }
      }
  }
}

// On a route that a pair can walk, no `if` or `then` could be struck out and leave rules that
// follow it in that many steps. If a rule then replaced another, there would be fewer, which
// `is_right` rules out too.
spec fn needs_every_clause(field: Meadow, route: [Place], book: Rulebook, steps: Int) -> Bool {
  every plainer: Rulebook {
    if tandem.is_route(field, route) and plainer.is_struck_from(book) {
      kept_after(field, route, plainer, steps) != route.size
    }
  }
}

// The route is where each of the pair's steps landed, from the nest to the food.
pub fn think(field: Meadow, route: [Place]) -> Answer {
  claim terminates
  claim is_right(field, route, result)

  start = Attempt { sketch: Sketch(), ant: lone_ant.hatch(field) }
  var search = Search { best: start }
  search.explore(field, route, start)

  // The real lone ant has to do what the search's did.
  best = search.best
  book = best.sketch.rulebook()
  if book.rules.size != best.sketch.size
      or not keeping.keeps_to(field, route, book, best.steps, best.kept) {
    panic("a sketch's rulebook acts as the sketch says")
  }

  prove every rival: Rulebook {
    every count: Int { is_no_better(field, route, rival, count, best) }
  } by {
    keen_first_is_enough(field, route, rival, count, best)
  }

  if best.kept < route.size { return :stumped(best.kept + 1) }
  :rules(without_needless_clauses(field, route, book, best.steps))
}

// Striking out one `if` or `then` can make another needless, so this looks afresh after each.
fn without_needless_clauses(
  field: Meadow,
  route: [Place],
  book: Rulebook,
  steps: Size,
) -> Rulebook {
  proved require kept_after(field, route, book, steps) == route.size
  claim kept_after(field, route, result, steps) == route.size
  claim result.rules.size == book.rules.size and needs_every_clause(field, route, result, steps)
  claim terminates

  var plainest = book
  loop {
    invariant plainest.rules.size == book.rules.size
    decreases plainest.clause_count()

    plainest = plainest.with_one_clause_struck()
        .first_where(each => keeping.keeps_to(field, route, each, steps, route.size))
      else return plainest
  }
}

// Whether an ant that's released by these rules ends at the food, by just the route's squares.
spec fn follows(field: Meadow, route: [Place], book: Rulebook, trip: Trip) -> Bool {
  trip.ending is :fed and keeping.trodden(field, book, trip.steps()) == route
}

// The old ant never calls a route unteachable that some rules follow, and never writes rules that
// don't follow it.
pub proof fn a_leader_is_never_misled(
  field: Meadow,
  route: [Place],
  answer: Answer,
  book: Rulebook,
) {
  require tandem.is_route(field, route), route.last() == field.food, is_right(field, route, answer)

  claim if answer is :stumped(_) { not follows(field, route, book, lone_ant.walk(field, book)) }
  claim if answer == :rules(book) { follows(field, route, book, lone_ant.walk(field, book)) }

  trip = lone_ant.walk(field, book)
  if follows(field, route, book, trip) {
    keeping.what_is_trodden_is_kept(field, route, book, trip.steps())
  }

  prove every steps: Int {
    if kept_after(field, route, book, steps) == route.size { follows(field, route, book, trip) }
  } by {
    prove trip.ending is :fed and trip.steps() <= steps
    keeping.it_kept_before(field, route, book, trip.steps(), steps)
    keeping.what_is_kept_is_trodden(field, route, book, trip.steps())
  }
}

// ## The search

// An ant that has taken `steps` steps by a sketch, of which `kept` were the route's and the rest
// were bumps.
data Attempt {
  sketch: Sketch,
  ant: Ant,
  steps: Size = 0,
  kept: Size = 0,
  has_been_keen: Bool = false,
  past: ProofOnly<List<Int>> = proof_only([]),  // The ant's number before each of its steps.
}

type Search {
  best: Attempt,

  // The ant's number before each step of the current attempt, and the step at which each number was
  // last seen. Abandoned attempts leave stale entries, so a sighting counts only if both agree.
  trail: [Int; lone_ant.ant_count] = [0; lone_ant.ant_count],
  last_seen: [Size; lone_ant.ant_count] = [0; lone_ant.ant_count],
}

fn Search.explore(edit self, field: Meadow, route: [Place], start: Attempt) {
  proved require is_sound(field, route, start) and @is_at(route, start)
  claim @is_at(route, start) and is_as_good(@best, old @best, route.size)
  claim is_covered(field, route, start.sketch, @best)
  claim terminates
  decreases (start.sketch.leeway(), 2)

  var attempt = start
  while could_beat(attempt, @best, route.size) {
    invariant attempt.sketch == start.sketch and start.past.is_prefix_of(attempt.past)
    invariant is_sound(field, route, attempt) and @is_at(route, attempt)
    decreases lone_ant.ant_count - attempt.steps

    if attempt.kept > @best.kept or attempt.kept == route.size { @best = attempt }
    if attempt.kept == route.size or not @visit(attempt) {
      proof a_finished_attempt_is_covered(field, route, attempt, @best)
      return
    }

    match attempt.sketch.decide(field.sense(attempt.ant.pose), attempt.ant.mood) {
      // allow(deep-input): each level narrows one of 18 facts, and none is narrowed more than twice
      :depends_on(cue) => return @settle(field, route, attempt, cue)
      :decided(decision) => {
        proof a_step_is_sound(field, route, attempt, decision, @best)
        if attempt.would_stray(field, route, decision.turn) { return }
        attempt = attempt.after_step(field, decision)
      }
    }
  }

  proof a_hopeless_attempt_is_covered(field, route, attempt, @best)
}

// Until some ant has reached the food, any might get further. After that, one needs fewer bumps, or
// as few and fewer rules.
fn could_beat(attempt: Attempt, best: Attempt, route_size: Size) -> Bool {
  best.kept < route_size
    or (attempt.steps - attempt.kept, attempt.sketch.size)
      < (best.steps - best.kept, best.sketch.size)
}

// Records the ant on the trail. Returns false if it was there already, and so is lost.
fn Search.visit(edit self, attempt: Attempt) -> Bool {
  proved require attempt.past.size == attempt.steps and @holds(attempt.past)
  claim result == not attempt.past.has(ant_number(attempt.ant))
  claim @holds(attempt.past) and @best == old @best
  claim if result { @holds(attempt.past + [ant_number(attempt.ant)]) }

  (number, steps) = (ant_number(attempt.ant), attempt.steps)
  seen = @last_seen[number]
  if seen < steps and @trail[seen] == number { return false }
  @trail[steps] = number
  @last_seen[number] = steps
  true
}

// The step mustn't stray.
fn Attempt.after_step(self, field: Meadow, decision: Decision) -> Attempt {
  facing = Pose { ..@ant.pose, heading: turned(@ant.pose.heading, decision.turn) }
  ahead = field.ahead(facing)
  Attempt {
    sketch: @sketch,
    ant: Ant { pose: Pose { ..facing, place: ahead else facing.place }, mood: decision.mood },
    steps: @steps + 1,
    kept: @kept + Int(ahead is not none),
    has_been_keen: @has_been_keen or decision.mood is :keen,
    past: proof_only(@past + [ant_number(@ant)]),
  }
}

fn Attempt.would_stray(self, field: Meadow, route: [Place], turn: Turn) -> Bool {
  facing = Pose { ..@ant.pose, heading: turned(@ant.pose.heading, turn) }
  field.ahead(facing) is some(place) and place != route[@kept]
}

// Tries each thing that the rules for this cue could say in the ant's mood.
fn Search.settle(edit self, field: Meadow, route: [Place], attempt: Attempt, cue: Cue) {
  proved require is_sound(field, route, attempt) and @is_at(route, attempt)
  proved require is_under_way(route, attempt, @best)
  proved require attempt.sketch.decide(field.sense(attempt.ant.pose), attempt.ant.mood)
    == :depends_on(cue)
  claim @is_at(route, attempt) and is_as_good(@best, old @best, route.size)
  claim is_covered(field, route, attempt.sketch, @best)
  decreases (attempt.sketch.leeway(), 1)

  unchanged = sketch.carry_on(attempt.ant.mood)
  if attempt.sketch.fact(cue, attempt.ant.mood) is :idle {
    @suppose(field, route, attempt, cue, :no_rule)
    @suppose(field, route, attempt, cue, :rule(unchanged))
    proof idle_has_two_cases(field, route, attempt, cue, @best)
    return
  }

  @suppose(field, route, attempt, cue, :idle)
  for turn_index, turn in Turn.all {
    // Every rule with an earlier turn has been tried, if it was worth trying.
    invariant every done: Decision {
      if Int(done.turn) < turn_index and is_worth_trying(field, route, attempt, done) {
        is_tried(field, route, attempt, cue, :rule(done), @best)
      }
    }

    if attempt.would_stray(field, route, turn) { continue }
    for mood_index, mood in Mood.all {
      invariant every done: Decision {
        if (Int(done.turn) < turn_index or (done.turn == turn and Int(done.mood) < mood_index))
            and is_worth_trying(field, route, attempt, done) {
          is_tried(field, route, attempt, cue, :rule(done), @best)
        }
      }

      // Keen and wary can swap names, so it's enough to try the rules that use keen first.
      if mood is :wary and not attempt.has_been_keen { continue }
      decision = Decision { turn, mood }
      if decision != unchanged { @suppose(field, route, attempt, cue, :rule(decision)) }
    }
  }

  proof nothing_else_needs_trying(field, route, attempt, cue, @best)
}

fn Search.suppose(
  edit self,
  field: Meadow,
  route: [Place],
  attempt: Attempt,
  cue: Cue,
  fact: Fact,
) {
  proved require is_sound(field, route, attempt) and @is_at(route, attempt)
  proved require is_refinement(attempt, cue, fact)
  claim @is_at(route, attempt) and is_as_good(@best, old @best, route.size)
  claim is_tried(field, route, attempt, cue, fact, @best)
  decreases (attempt.sketch.leeway(), 0)

  next = attempt.sketch.with_fact(cue, attempt.ant.mood, fact)
  proof a_supposition_is_sound(field, route, attempt, cue, fact)
  if next.size <= rulebook.allowance { @explore(field, route, Attempt { ..attempt, sketch: next }) }
  proof a_supposition_is_tried(field, route, attempt, cue, fact, @best)
}
