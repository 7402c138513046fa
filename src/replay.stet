// Retells a lone ant's trip to the follower who released it.
part replay_proofs

import ./lone_ant { Ant, ant_after }
import ./meadow { Meadow, Place, Turn, turned }
import ./pictures
import ./rulebook { Mood, Rulebook }
import ./sight { Surroundings, look_alike }

// The rules that an ant was released with, and the places where its follower had stood by then.
pub data Release { book: Rulebook, visited: List<Place> }

// All that's told of a trip. It's cut short where the ant goes beyond what the follower has seen,
// since from there even its turns and its rules would give away the map.
data Retelling { steps: List<Step>, is_cut_short: Bool }

data Step {
  turn: Turn,
  landing: Surroundings?,  // None for a bump.
  rule_number: Int?,
  new_mood: Mood?,  // None unless the mood changed.
}

fn Release.retell(self, field: Meadow) -> Retelling {
  spec length = lone_ant.walk(field, @book).steps()
  spec told = result.steps.size

  // The steps are that ant's own, in order from its first, and none comes after its trip ended.
  claim told <= length
  claim every i in 0..told {
    result.steps[i] == next_step(field, @book, ant_after(field, @book, i))
  }

  // Each is on ground that the follower has seen, and only a step beyond that cuts them short.
  claim every i in 0..told { @is_in_sight(ant_after(field, @book, i + 1)) }
  claim result.is_cut_short == (told < length)
  claim if result.is_cut_short { not @is_in_sight(ant_after(field, @book, told + 1)) }

  trip = lone_ant.walk(field, @book)
  var steps = List<Step>()
  for index in 0..trip.steps() {
    if not @is_in_sight(trip.trail[index + 1]) { break }
    steps.push(next_step(field, @book, trip.trail[index]))
  }

  Retelling { is_cut_short: steps.size < trip.steps(), steps }
}

fn Release.is_in_sight(self, ant: Ant) -> Bool { sight.has_seen_around(@visited, ant.pose.place) }

// The step that this ant takes next.
fn next_step(field: Meadow, book: Rulebook, ant: Ant) -> Step {
  spec after = lone_ant.step(field, book, ant)

  // The turn, the landing and the mood are the ant's, and a mood is named just when it changes.
  claim after.pose.heading == turned(ant.pose.heading, result.turn)
  claim if result.landing is some(seen) {
    after.pose.place != ant.pose.place and seen == sight.glimpse(field, after.pose).surroundings()
  } else {
    after.pose.place == ant.pose.place
  }

  claim (result.new_mood else ant.mood) == after.mood and result.new_mood != ant.mood

  // The rule is the one that it obeyed, which accounts for its turn and its mood.
  claim result.rule_number == book.number_obeyed(field.sense(ant.pose), ant.mood)
  claim if result.rule_number is some(number) {
    1 <= number <= book.rules.size
      and result.turn == book.rules[number - 1].turn
      and after.mood == (book.rules[number - 1].new_mood else ant.mood)
  } else {
    result.turn is :straight and result.new_mood is none
  }

  senses = field.sense(ant.pose)
  next = lone_ant.step(field, book, ant)
  has_moved = next.pose.place != ant.pose.place
  Step {
    turn: book.decide(senses, ant.mood).turn,
    landing: if has_moved { sight.glimpse(field, next.pose).surroundings() } else { none },
    rule_number: book.number_obeyed(senses, ant.mood),
    new_mood: if next.mood != ant.mood { next.mood } else { none },
  }
}

// ## In words

// The rules, and then a line for each step.
pub fn Release.in_words(self, field: Meadow) -> Text {
  "{@book.listing()}\n{@retell(field).in_words()}"
}

fn Retelling.in_words(self) -> Text {
  var lines = List<Text>()
  for index, step in @steps { lines.push("Step {index + 1}: {step.in_words()}") }
  if @is_cut_short {
    lines.push("At step {@steps.size + 1} it goes beyond what you've seen, so the rest isn't told.")
  }

  lines.join("\n")
}

fn Step.in_words(self) -> Text {
  action = if @landing is some(seen) { pictures.stride(@turn, seen) } else { pictures.bump(@turn) }
  number = @rule_number else return action
  mood = @new_mood else return "{action} [rule {number}]"
  "{action} [rule {number}, now {mood.name}]"
}
