// Proves that a sketch stands for the rulebooks that fit it. The server never runs this code.
part of sketch

// ## Fitting a sketch

pub spec fn Sketch.fits(self, book: Rulebook) -> Bool {
  opaque
  every cue: Cue {
    every mood: Mood { is_true(@fact(cue, mood), book, cue, mood) }
  }
}

pub spec fn is_true(fact: Fact, book: Rulebook, cue: Cue, mood: Mood) -> Bool {
  ruling = book.ruling(cue, mood)
  match fact {
    :open => true
    :rule(decision) => ruling == decision
    :no_rule => ruling is none
    :idle => ruling is none or ruling == carry_on(mood)
  }
}

pub proof fn a_fact_narrows_a_sketch(
  sketch: Sketch,
  book: Rulebook,
  cue: Cue,
  mood: Mood,
  fact: Fact,
) {
  spec narrowed = sketch.with_fact(cue, mood, fact)
  spec was_true = is_true(sketch.fact(cue, mood), book, cue, mood)

  claim if sketch.fits(book) { was_true }
  claim if was_true {
    narrowed.fits(book) == (sketch.fits(book) and is_true(fact, book, cue, mood))
  }

  claim if narrowed.fits(book) { is_true(fact, book, cue, mood) }
}

pub proof fn decides_as_its_books_do(sketch: Sketch, book: Rulebook, senses: Senses, mood: Mood) {
  require sketch.fits(book)

  claim match sketch.decide(senses, mood) {
    :decided(decision) => book.decide(senses, mood) == decision
    :depends_on(cue) => if book.ruling(cue, mood) is some(decision) {
      book.decide(senses, mood) == decision
    }
  }

  rulebook.rulings_decide(book, senses, mood)
}

// ## Running out of facts to settle

// How many more times its facts could be narrowed, which is what ends a search.
pub spec fn Sketch.leeway(self) -> Int {
  opaque

  claim 0 <= result <= cue_count * mood_count * Fact.open.leeway()

  @facts.sum(facts => leeway_of(facts))
}

spec fn leeway_of(facts: Facts) -> Int { facts[0].leeway() + facts[1].leeway() + facts[2].leeway() }

pub spec fn Fact.leeway(self) -> Int {
  match self {
    :open => 2
    :idle => 1
    :rule(_) | :no_rule => 0
  }
}

// ## Counting the rules

pub proof fn no_book_is_smaller(sketch: Sketch, book: Rulebook) {
  require sketch.fits(book)

  claim sketch.size <= book.rules.size

  // No rule serves two cues, so each cue's rules can be counted apart.
  rulebook.each_rule_has_one_cue(book)
  no_cue_takes_fewer(sketch, book, :underfoot(:acorn))
  no_cue_takes_fewer(sketch, book, :underfoot(:clover))
  no_cue_takes_fewer(sketch, book, :underfoot(:moss))
  no_cue_takes_fewer(sketch, book, :underfoot(:petal))
  no_cue_takes_fewer(sketch, book, :underfoot(:twig))
  no_cue_takes_fewer(sketch, book, :rock_ahead)

  // Those six cues have a row each, and there are no other rows.
  prove sketch.size
    == rules_needed(sketch.facts[row(:underfoot(:acorn))])
      + rules_needed(sketch.facts[row(:underfoot(:clover))])
      + rules_needed(sketch.facts[row(:underfoot(:moss))])
      + rules_needed(sketch.facts[row(:underfoot(:petal))])
      + rules_needed(sketch.facts[row(:underfoot(:twig))])
      + rules_needed(sketch.facts[row(:rock_ahead)])
}

proof fn no_cue_takes_fewer(sketch: Sketch, book: Rulebook, cue: Cue) {
  require sketch.fits(book)

  claim rules_needed(sketch.facts[row(cue)]) <= book.size_for(cue)

  rulebook.each_trigger_takes_a_rule(book, cue)

  // The rest is a matter of cases, on the three facts and the four rules that could make them true.
  prove is_true(sketch.fact(cue, :calm), book, cue, :calm)
    and is_true(sketch.fact(cue, :keen), book, cue, :keen)
    and is_true(sketch.fact(cue, :wary), book, cue, :wary)
}
