// Retells a lone ant's trip to the follower who released it.
import ./lone_ant { Ant }
import ./meadow { Meadow, Turn }
import ./pictures
import ./rulebook { Mood, Rulebook }
import ./sight { Surroundings }

// All that's told of one step.
data Step {
  turn: Turn,
  landing: Surroundings?,  // None for a bump.
  rule_number: Int?,
  new_mood: Mood?,  // None unless the mood changed.
}

// The step that this ant takes next.
fn next_step(field: Meadow, book: Rulebook, ant: Ant) -> Step {
  senses = field.sense(ant.pose)
  next = lone_ant.step(field, book, ant)
  has_moved = next.pose.place != ant.pose.place
  Step {
    turn: book.decide(senses, ant.mood).turn,
    landing: if has_moved { sight.glimpse(field, next.pose).surroundings() } else { none },
    rule_number: book.number_obeyed(senses, ant.mood),
    new_mood: if next.mood != ant.mood { next.mood } else { none },
  }
}

fn Step.in_words(self) -> Text {
  action = if @landing is some(seen) { pictures.stride(@turn, seen) } else { pictures.bump(@turn) }
  number = @rule_number else return action
  mood = @new_mood else return "{action} [rule {number}]"
  "{action} [rule {number}, now {mood.name}]"
}
