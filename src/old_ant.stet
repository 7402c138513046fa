// How the old ant thinks about a route: it looks for the rules that follow it best.
//
// The search walks an ant along the route by a sketch of its rules. Where the sketch doesn't say
// what the ant does, it tries each thing that a rule could say. It gives up on an ant that strays,
// is lost, needs too many rules or can no longer beat the best so far.
import ./keeping
import ./lone_ant { Ant }
import ./meadow { Meadow, Place, Pose, Turn, turned }
import ./rulebook { Cue, Decision, Mood, Rulebook }
import ./sketch { Fact, Sketch }

// `stumped` holds the first step of the route that no rules keep to, counting from 1.
pub type Answer = rules(Rulebook) | stumped(Int)

// The route is where each of the pair's steps landed, from the nest to the food.
pub fn think(field: Meadow, route: [Place]) -> Answer {
  start = Attempt { sketch: Sketch(), ant: lone_ant.hatch(field) }
  var search = Search { best: start }
  search.explore(field, route, start)

  // The real lone ant has to do what the search's did.
  best = search.best
  book = best.sketch.rulebook()
  if book.rules.size != best.sketch.size
      or not keeping.keeps_to(field, route, book, best.steps, best.kept) {
    panic("a sketch's rulebook acts as the sketch says")
  }

  if best.kept == route.size { :rules(book) } else { :stumped(best.kept + 1) }
}

// ## The search

// An ant that has taken `steps` steps by a sketch, of which `kept` were the route's and the rest
// were bumps.
data Attempt {
  sketch: Sketch,
  ant: Ant,
  steps: Size = 0,
  kept: Size = 0,
  has_been_keen: Bool = false,
}

type Search {
  best: Attempt,

  // The ant's number before each step of the current attempt, and the step at which each number was
  // last seen. Abandoned attempts leave stale entries, so a sighting counts only if both agree.
  trail: [Int; lone_ant.ant_count] = [0; lone_ant.ant_count],
  last_seen: [Size; lone_ant.ant_count] = [0; lone_ant.ant_count],
}

fn Search.explore(edit self, field: Meadow, route: [Place], start: Attempt) {
  var attempt = start
  while could_beat(attempt, @best, route.size) {
    if attempt.kept > @best.kept or attempt.kept == route.size { @best = attempt }
    if attempt.kept == route.size or not @visit(attempt.ant, attempt.steps) { return }
    match attempt.sketch.decide(field.sense(attempt.ant.pose), attempt.ant.mood) {
      :depends_on(cue) => return @settle(field, route, attempt, cue)
      :decided(decision) => if not attempt.step(field, route, decision) { return }
    }
  }
}

// Until some ant has reached the food, any might get further. After that, one needs fewer bumps, or
// as few and fewer rules.
fn could_beat(attempt: Attempt, best: Attempt, route_size: Size) -> Bool {
  best.kept < route_size
    or (attempt.steps - attempt.kept, attempt.sketch.size)
      < (best.steps - best.kept, best.sketch.size)
}

// Records the ant on the trail. Returns false if it was there already, and so is lost.
fn Search.visit(edit self, ant: Ant, steps: Size) -> Bool {
  number = lone_ant.ant_number(ant)
  seen = @last_seen[number]
  if seen < steps and @trail[seen] == number { return false }
  @trail[steps] = number
  @last_seen[number] = steps
  true
}

// Returns false if the ant strays.
fn Attempt.step(edit self, field: Meadow, route: [Place], decision: Decision) -> Bool {
  @ant.pose.heading = turned(@ant.pose.heading, decision.turn)
  @ant.mood = decision.mood
  @has_been_keen = @has_been_keen or decision.mood is :keen
  @steps += 1
  place = field.ahead(@ant.pose) else return true
  @ant.pose.place = place
  @kept += 1
  place == route[@kept - 1]
}

fn Attempt.would_stray(self, field: Meadow, route: [Place], turn: Turn) -> Bool {
  facing = Pose { ..@ant.pose, heading: turned(@ant.pose.heading, turn) }
  field.ahead(facing) is some(place) and place != route[@kept]
}

// Tries each thing that the rules for this cue could say in the ant's mood.
fn Search.settle(edit self, field: Meadow, route: [Place], attempt: Attempt, cue: Cue) {
  unchanged = sketch.carry_on(attempt.ant.mood)
  if attempt.sketch.fact(cue, attempt.ant.mood) is :idle {
    @suppose(field, route, attempt, cue, :no_rule)
    return @suppose(field, route, attempt, cue, :rule(unchanged))
  }

  @suppose(field, route, attempt, cue, :idle)
  for turn in Turn.all {
    if attempt.would_stray(field, route, turn) { continue }
    for mood in Mood.all {
      // Keen and wary can swap names, so it's enough to try the rules that use keen first.
      if mood is :wary and not attempt.has_been_keen { continue }
      decision = Decision { turn, mood }
      if decision != unchanged { @suppose(field, route, attempt, cue, :rule(decision)) }
    }
  }
}

fn Search.suppose(
  edit self,
  field: Meadow,
  route: [Place],
  attempt: Attempt,
  cue: Cue,
  fact: Fact,
) {
  next = attempt.sketch.with_fact(cue, attempt.ant.mood, fact)
  if next.size <= rulebook.allowance { @explore(field, route, Attempt { ..attempt, sketch: next }) }
}
