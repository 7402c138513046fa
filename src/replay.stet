// Retells a lone ant's trip to the follower who released it.
import ./lone_ant { Ant }
import ./meadow { Meadow, Place, Turn }
import ./pictures
import ./rulebook { Mood, Rulebook }
import ./sight { Surroundings }

// The rules that an ant was released with, and the places where its follower had stood by then.
pub data Release { book: Rulebook, visited: List<Place> }

// All that's told of a trip. It's cut short where the ant goes beyond what the follower has seen,
// since from there even its turns and its rules would give away the map.
data Retelling { steps: List<Step>, is_cut_short: Bool }

data Step {
  turn: Turn,
  landing: Surroundings?,  // None for a bump.
  rule_number: Int?,
  new_mood: Mood?,  // None unless the mood changed.
}

fn Release.retell(self, field: Meadow) -> Retelling {
  trip = lone_ant.walk(field, @book)
  var steps = List<Step>()
  for index in 0..trip.steps() {
    if not sight.has_seen_around(@visited, trip.trail[index + 1].pose.place) { break }
    steps.push(next_step(field, @book, trip.trail[index]))
  }

  Retelling { is_cut_short: steps.size < trip.steps(), steps }
}

// The step that this ant takes next.
fn next_step(field: Meadow, book: Rulebook, ant: Ant) -> Step {
  senses = field.sense(ant.pose)
  next = lone_ant.step(field, book, ant)
  has_moved = next.pose.place != ant.pose.place
  Step {
    turn: book.decide(senses, ant.mood).turn,
    landing: if has_moved { sight.glimpse(field, next.pose).surroundings() } else { none },
    rule_number: book.number_obeyed(senses, ant.mood),
    new_mood: if next.mood != ant.mood { next.mood } else { none },
  }
}

// ## In words

// The rules, and then a line for each step.
pub fn Release.in_words(self, field: Meadow) -> Text {
  "{@book.listing()}\n{@retell(field).in_words()}"
}

fn Retelling.in_words(self) -> Text {
  var lines = List<Text>()
  for index, step in @steps { lines.push("Step {index + 1}: {step.in_words()}") }
  if @is_cut_short {
    lines.push("At step {@steps.size + 1} it goes beyond what you've seen, so the rest isn't told.")
  }

  lines.join("\n")
}

fn Step.in_words(self) -> Text {
  action = if @landing is some(seen) { pictures.stride(@turn, seen) } else { pictures.bump(@turn) }
  number = @rule_number else return action
  mood = @new_mood else return "{action} [rule {number}]"
  "{action} [rule {number}, now {mood.name}]"
}
