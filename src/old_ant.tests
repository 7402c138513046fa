import ./atlas { MapNumber }
import ./command
import ./helpers { detour_then_hint, meadow_from, rulebook_from }
import ./meadow { Heading }
import ./tandem { Tandem }

fn route_of(field: Meadow, path: [Heading]) -> List<Place> {
  var run = Tandem(field)
  run.extend_plan(field, path) catch _ { panic("a pair can walk the path") }
  run.plan.map(pose => pose.place)
}

fn path_of(words: Str) -> List<Heading> {
  :play(:as_leader(:walk(path))) = command.parse("walk {words}") else panic("that isn't a path")
  path
}

type Outcome = follows(Int, Int) | stumped_at(Int)  // `follows` holds the steps and the rules.

fn outcome(field: Meadow, route: [Place]) -> Outcome {
  match think(field, route) {
    :rules(book) => {
      trip = lone_ant.walk(field, book)
      expect trip.ending is :fed and trip.moves().map(pose => pose.place) == route
      for plainer in each_with_a_clause_struck(book) {
        expect badness(follow(field, route, plainer)) > (0, trip.steps(), book.rules.size)
      }

      :follows(trip.steps(), book.rules.size)
    }
    :stumped(step) => :stumped_at(step)
  }
}

// What a follower gets by typing these rules, but leaving out one `if` or `then`.
fn each_with_a_clause_struck(book: Rulebook) -> List<Rulebook> {
  var books = List<Rulebook>()
  for index, rule in book.rules {
    for clause in [" if calm", " if keen", " if wary", " then calm", " then keen", " then wary"] {
      var lines = book.rules.map(each => each.in_words())
      if not lines[index].contains(clause) { continue }
      lines[index] = rule.in_words().replace(clause, "")
      books.push(rulebook_from(lines.map(line => line[..])))
    }
  }

  books
}

fn outcome_on(map: MapNumber, words: Str) -> Outcome {
  field = atlas.make(map).field
  outcome(field, route_of(field, path_of(words)))
}

test "the old ant follows the route that it was shown, and not a shorter one" {
  expect outcome_on(1, "e s4 e8") == :follows(13, 2)
  expect outcome_on(1, "e n2 s6 e8") == :follows(17, 2)
}

test "the old ant is stumped at the first step that no rules keep to" {
  expect outcome_on(1, "s4 e9") == :stumped_at(1)
  expect outcome_on(1, "e s e7 s3 e") == :stumped_at(3)
  expect outcome_on(3, "e6 s3 e5 s2 e2") == :stumped_at(15)
}

test "the old ant bumps into a rock if no rules follow the route without" {
  expect outcome_on(15, "e s e7 s n s e4") == :follows(17, 5)
}

test "the step on which an ant is lost counts as kept" {
  expect outcome_on(1, "{"e w ".repeat(400)}e s4 e8") == :stumped_at(8)
}

// These answers came from a separate, slower search that tries rules one at a time.
test "the old ant agrees with another search on some long routes" {
  expect outcome_on(95, "e5 w6 e4 s6 e1 s1 e7") == :follows(31, 5)
  expect outcome_on(89, "e3 w4 s9 e14 w14 e16 n5") == :follows(66, 5)
  expect outcome_on(77, "e17 w18 s6 n8 e4 s10 n10 e11 s10 e2") == :follows(97, 5)
  expect outcome_on(10, "e3 n2 s4 e9 w13 s3 n1 e3 s1 e13") == :stumped_at(36)
  expect outcome_on(12, "e14 w15 e15 w14 e14 n2 e2 n1") == :stumped_at(59)
}

test "a route that goes straight to the food needs no rules" {
  field = meadow_from(["NmtF"])
  expect outcome(field, route_of(field, path_of("e3"))) == :follows(3, 0)
}

test "every map's hint can be followed, at least as well as by the map's own rules" {
  puzzle = atlas.make(each(1..=atlas.map_count))
  :follows(steps, rules) = outcome(puzzle.field, route_of(puzzle.field, puzzle.known_trip().path()))
    else panic("the old ant was stumped")
  expect (steps, rules) <= (puzzle.par(), puzzle.solution.rules.size)
}

// ## A plain model, which knows nothing of sketches and sends out real lone ants

fn follow(field: Meadow, route: [Place], book: Rulebook) -> Outcome {
  trip = lone_ant.walk(field, book)
  places = trip.moves().map(pose => pose.place)
  if places == route { return :follows(trip.steps(), book.rules.size) }
  var kept = 0
  while kept < places.size and places[kept] == route[kept] { kept += 1 }
  :stumped_at(kept + 1)
}

fn badness(result: Outcome) -> (Int, Int, Int) {
  match result {
    :follows(steps, rules) => (0, steps, rules)
    :stumped_at(step) => (1, -step, 0)
  }
}

// Every rule that names moss or a rock.
fn every_rule() -> List<Rule> {
  moods = [none, some(Mood.calm), some(Mood.keen), some(Mood.wary)]
  var rules = List<Rule>()
  for cue in [Cue.underfoot(:moss), Cue.rock_ahead] {
    for mood in moods {
      for turn in Turn.all {
        for new_mood in moods {
          rules.push(Rule { trigger: Trigger { cue, mood }, turn, new_mood })
        }
      }
    }
  }

  rules
}

type Wandering = List<Heading> where it.size <= 10

test "on a small meadow, the old ant does at least as well as any two rules" (
  wandering: Wandering,
  map: u8,
) {
  pictures: List<List<Str>> = [["Nm.", "#mF"], ["#.#", "NmF"], ["Nm", "m.", "F#"], ["FmN."]]
  field = meadow_from(pictures[Int(map) % pictures.size])

  // The leader wanders, and then heads straight for the food.
  var place = field.nest, route = List<Place>()
  for heading in wandering {
    if place == field.food { break }
    place = field.ahead(Pose { place, heading }) else continue
    route.push(place)
  }

  while place != field.food {
    place = Heading.all
        .filter_map(heading => field.ahead(Pose { place, heading }))
        .min_by(next => next.distance(field.food))
      else panic("there's a way on")
    route.push(place)
  }

  found = badness(outcome(field, route))
  rules = every_rule()
  for index, first in rules {
    for second in rules[index..] {
      var book = Rulebook()
      expect book.write(first) and book.write(second)
      expect found <= badness(follow(field, route, book))
    }
  }
}

test "the old ant does at least as well as any rules, on the way that their ant goes" (
  map: MapNumber,
  rules: List<Rule>,
) {
  puzzle = atlas.make(map)
  var book = Rulebook()
  for rule in rules { _ = book.write(rule) }

  // Unless that way leads to the food, the leader then comes back and follows the hint.
  out = lone_ant.walk(puzzle.field, book).path()
  route = route_of(puzzle.field, detour_then_hint(puzzle, out))
  expect badness(outcome(puzzle.field, route)) <= badness(follow(puzzle.field, route, book))
}
