// Makes the numbered maps. It scatters a meadow, sends out scouts with random rules, and puts the
// food where one of them went, so that scout's rules are a known way there.
//
// A number has to give the same map in every release, since the boards are kept by number.
import random { Rng }
import ./lone_ant
import ./meadow { Ground, Landmark, Meadow, Place, Turn }
import ./rulebook { Mood, Rule, Rulebook, Trigger, all_cues }

pub const map_count = 99
pub const last_gentle_map = 9

pub type MapNumber = Int where 1 <= it <= map_count

// A map, with rules that solve it. Like any Rulebook, they fit within the allowance.
pub type Puzzle {
  pub readonly number: MapNumber,
  pub readonly field: Meadow,
  pub readonly solution: Rulebook,
}
  claim any steps: Int {
    lone_ant.ant_after(@field, @solution, steps).pose.place == @field.food
  }

// Returns none unless the rules really do lead a lone ant to the food.
pub fn Puzzle.checked(number: MapNumber, field: Meadow, solution: Rulebook) -> Puzzle? {
  trip = lone_ant.walk(field, solution)
  if trip.ending is :lost { return none }
  prove lone_ant.ant_after(field, solution, trip.steps()).pose.place == field.food
  Puzzle { number, field, solution }
}

pub fn Puzzle.known_trip(self) -> lone_ant.Trip { lone_ant.walk(@field, @solution) }

// The steps that the known route takes. There's often a shorter one.
pub fn Puzzle.par(self) -> Size { @known_trip().steps() }

table Level | rules: Int | has_moods: Bool | min_distance: Int | max_par: Int | too_few_rules: Int {
  gentle    | 3          | false           | 12                | 24           | 1
  tricky    | 5          | true            | 14                | 36           | 2
}

const scout_count = 300

// The known route wanders at least this much, which usually leaves room to beat it.
const min_detour = 4

pub fn make(number: MapNumber) -> Puzzle {
  claim result.number == number

  level: Level = if number <= last_gentle_map { :gentle } else { :tricky }
  var rng = random.new(number)
  loop {
    field = scatter(edit rng)
    route = choose_route(edit rng, field, level) else continue
    return Puzzle.checked(number, Meadow { ..field, food: route.end }, route.book)
      else panic("a scout's rules didn't lead where the scout went")
  }
}

// ## The meadow

// The food is left at the nest for now.
fn scatter(edit rng: Rng) -> Meadow {
  var rows = [[Ground.bare; meadow.width]; meadow.height]
  for _ in 0..46 {
    place = any_place(edit rng)
    rows[place.y][place.x] = :landmark(pick(edit rng, Landmark.all))
  }

  for _ in 0..11 {
    first = any_place(edit rng)
    is_across = rng.chance(0.5)
    for along in 0..rng.between(1, 3) {
      place = (if is_across { first.moved(along, 0) } else { first.moved(0, along) }) else break
      rows[place.y][place.x] = :rock
    }
  }

  nest = Place { x: rng.below(3), y: rng.between(1, meadow.height - 2) }
  rows[nest.y][nest.x] = :bare
  Meadow { rows, nest, food: nest }
}

fn any_place(edit rng: Rng) -> Place {
  Place { x: rng.below(meadow.width), y: rng.below(meadow.height) }
}

fn pick<T: Copy>(edit rng: Rng, choices: [T]) -> T { choices[rng.below(choices.size)] }

// ## Scouts

data Route { end: Place, steps: Int, book: Rulebook }

// Picks a bare, distant place that a scout wandered to, and that too few rules can't reach.
fn choose_route(edit rng: Rng, field: Meadow, level: Level) -> Route? {
  var shortest = Map<Place, Route>()
  for _ in 0..scout_count {
    book = random_rulebook(edit rng, level)
    for index, place in scout(field, book, level.max_par) {
      steps = index + 1
      if shortest.get(place) is some(known) and known.steps <= steps { continue }
      shortest[place] = Route { end: place, steps, book }
    }
  }

  var too_easy = Set<Place>()
  for book in moodless_rulebooks(level.too_few_rules) {
    too_easy.extend(scout(field, book, level.max_par))
  }

  routes = shortest.values().filter(
    route => field.ground(route.end) is :bare
      and field.nest.distance(route.end) >= level.min_distance
      and route.steps >= field.nest.distance(route.end) + min_detour
      and not too_easy.has(route.end)
  )
  rng.choice(routes)
}

// Returns where an ant is after each of its first steps.
fn scout(field: Meadow, book: Rulebook, steps: Int) -> List<Place> {
  var ant = lone_ant.hatch(field), places = List<Place>()
  for _ in 0..steps {
    ant = lone_ant.step(field, book, ant)
    places.push(ant.pose.place)
  }

  places
}

fn random_rulebook(edit rng: Rng, level: Level) -> Rulebook {
  var book = Rulebook()
  while book.rules.size < level.rules {
    trigger = Trigger { cue: pick(edit rng, all_cues()), mood: maybe_mood(edit rng, level) }
    rule = Rule { trigger, turn: pick(edit rng, Turn.all), new_mood: maybe_mood(edit rng, level) }
    _ = book.write(rule)
  }

  book
}

fn maybe_mood(edit rng: Rng, level: Level) -> Mood? {
  if level.has_moods and rng.chance(0.4) { pick(edit rng, [Mood.calm, Mood.keen]) } else { none }
}

// Every rulebook of up to `size` rules that don't mention a mood.
fn moodless_rulebooks(size: Int) -> List<Rulebook> {
  var books: List<Rulebook> = [Rulebook()]
  for cue in all_cues() {
    for book in books.filter(book => book.rules.size < size) {
      for turn in Turn.all {
        var longer = copy book
        _ = longer.write(Rule { trigger: Trigger { cue }, turn })
        books.push(longer)
      }
    }
  }

  books
}
