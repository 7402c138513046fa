// Proves that the old ant need only try rules whose ant is keen before it's ever wary. The server
// never runs this code.
//
// Swap the names of keen and wary throughout a rulebook, and its ant makes the same decisions, so
// it leaves the same trail and keeps to the same route. If the one ant is wary first, the other is
// keen first. So whatever any rulebook does, one that the search tries does too.
part of old_ant

// ## The swap

table swapped_mood(mood: Mood) -> Mood {
  :calm => :calm
  :keen => :wary
  :wary => :keen
}

spec fn swapped_decision(decision: Decision) -> Decision {
  Decision { turn: decision.turn, mood: swapped_mood(decision.mood) }
}

spec fn swapped_rule(rule: Rule) -> Rule {
  mood: Mood? = if rule.trigger.mood is some(needed) { swapped_mood(needed) } else { none }
  new_mood: Mood? = if rule.new_mood is some(next) { swapped_mood(next) } else { none }
  Rule { trigger: Trigger { cue: rule.trigger.cue, mood }, turn: rule.turn, new_mood }
}

spec fn swapped_book(book: Rulebook) -> Rulebook {
  opaque

  claim result.rules.size == book.rules.size
  claim every i in 0..book.rules.size { result.rules[i] == swapped_rule(book.rules[i]) }

  rulebook.with_rules(book.rules.map(rule => swapped_rule(rule)))
}

// ## Which mood comes first

// The first mood other than calm that the ant has had, if it has had one.
spec fn first_mood(field: Meadow, book: Rulebook, steps: Int) -> Mood {
  if steps <= 0 { return :calm }
  first = first_mood(field, book, steps - 1)
  if first is :calm { ant_after(field, book, steps).mood } else { first }
}

proof fn a_first_mood_stays(field: Meadow, book: Rulebook, early: Int, late: Int) {
  claim if early <= late and first_mood(field, book, early) is :wary {
    first_mood(field, book, late) is :wary
  }

  if early < late and late > 0 { a_first_mood_stays(field, book, early, late - 1) }
}

// ## What the swap keeps

proof fn swapping_keeps_each_ruling(book: Rulebook, cue: Cue, mood: Mood) {
  claim swapped_book(book).ruling(cue, swapped_mood(mood))
    == if book.ruling(cue, mood) is some(decision) {
      some(swapped_decision(decision))
    } else {
      none
    }
}

proof fn swapping_keeps_each_decision(book: Rulebook, senses: Senses, mood: Mood) {
  claim swapped_book(book).decide(senses, swapped_mood(mood))
    == swapped_decision(book.decide(senses, mood))

  rulebook.rulings_decide(book, senses, mood)
  swapping_keeps_each_ruling(book, :rock_ahead, mood)
  if senses.underfoot is some(landmark) {
    swapping_keeps_each_ruling(book, :underfoot(landmark), mood)
  }
}

proof fn swapping_keeps_the_trail(field: Meadow, book: Rulebook, steps: Int) {
  spec ant = ant_after(field, book, steps)

  claim ant_after(field, swapped_book(book), steps)
    == Ant { pose: ant.pose, mood: swapped_mood(ant.mood) }

  if steps > 0 {
    swapping_keeps_the_trail(field, book, steps - 1)
    before = ant_after(field, book, steps - 1)
    swapping_keeps_each_decision(book, field.sense(before.pose), before.mood)
  }
}

proof fn swapping_keeps_the_loop(field: Meadow, book: Rulebook, steps: Int) {
  claim is_lost_at(field, swapped_book(book), steps) == is_lost_at(field, book, steps)

  swapping_keeps_the_trail(field, book, steps)
}

proof fn swapping_keeps_the_route(field: Meadow, route: [Place], book: Rulebook, steps: Int) {
  claim kept_after(field, route, swapped_book(book), steps) == kept_after(field, route, book, steps)
  claim first_mood(field, swapped_book(book), steps) == swapped_mood(first_mood(field, book, steps))

  if steps > 0 {
    swapping_keeps_the_route(field, route, book, steps - 1)
    swapping_keeps_the_loop(field, book, steps - 1)
    swapping_keeps_the_trail(field, book, steps - 1)
  }
}

// ## What that means for the search

proof fn keen_first_is_enough(
  field: Meadow,
  route: [Place],
  book: Rulebook,
  steps: Int,
  best: Attempt,
) {
  require every other: Rulebook { is_matched(field, route, other, best) }

  claim is_no_better(field, route, book, steps, best)

  swapping_keeps_the_route(field, route, book, steps)

  // At least one of these two ants isn't wary first, and so does no better than the best.
  prove is_matched(field, route, book, best) and is_matched(field, route, swapped_book(book), best)
}
