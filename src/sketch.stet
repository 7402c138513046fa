// What a search has settled so far about a rulebook that it's looking for. A sketch says what the
// ant does, and not how the rules are worded, so one sketch stands for many rulebooks.
import ./meadow { Senses, Turn }
import ./rulebook { Cue, Decision, Mood, Rule, Rulebook, Trigger }

// What the rules for one cue say to an ant in one mood.
pub type Fact =
  | open
  | rule(Decision)
  | no_rule
  | idle  // No rule, or one that changes nothing. Only a rock ahead of a landmark tells which.

// One cue's facts, by mood.
type Facts = [Fact; 3]

// `size` is the fewest rules that make all of the facts true.
pub type Sketch { facts: [Facts; 6] = [[Fact.open; 3]; 6], pub readonly size: Int = 0 }
  claim @size
    == rules_needed(@facts[0])
      + rules_needed(@facts[1])
      + rules_needed(@facts[2])
      + rules_needed(@facts[3])
      + rules_needed(@facts[4])
      + rules_needed(@facts[5])

pub spec fn Sketch.fits(self, book: Rulebook) -> Bool {
  opaque
  every cue: Cue {
    every mood: Mood { is_true(@fact(cue, mood), book, cue, mood) }
  }
}

pub spec fn is_true(fact: Fact, book: Rulebook, cue: Cue, mood: Mood) -> Bool {
  ruling = book.ruling(cue, mood)
  match fact {
    :open => true
    :rule(decision) => ruling == decision
    :no_rule => ruling is none
    :idle => ruling is none or ruling == carry_on(mood)
  }
}

// How many more times its facts could be narrowed, which is what ends a search.
pub spec fn Sketch.leeway(self) -> Int {
  opaque

  claim 0 <= result <= 36

  leeway_of(@facts[0])
    + leeway_of(@facts[1])
    + leeway_of(@facts[2])
    + leeway_of(@facts[3])
    + leeway_of(@facts[4])
    + leeway_of(@facts[5])
}

spec fn leeway_of(facts: Facts) -> Int { facts[0].leeway() + facts[1].leeway() + facts[2].leeway() }

pub spec fn Fact.leeway(self) -> Int {
  match self {
    :open => 2
    :idle => 1
    :rule(_) | :no_rule => 0
  }
}

pub fn Sketch.new() -> Sketch {
  claim result.size == 0 and every book: Rulebook { result.fits(book) }

  Sketch {}
}

fn row(cue: Cue) -> Int {
  if cue is :underfoot(landmark) { Int(landmark) } else { 5 }
}

pub fn Sketch.fact(self, cue: Cue, mood: Mood) -> Fact { @facts[row(cue)][Int(mood)] }

pub fn Sketch.with_fact(self, cue: Cue, mood: Mood, fact: Fact) -> Sketch {
  claim every other_cue: Cue {
    every other_mood: Mood {
      result.fact(other_cue, other_mood)
        == if other_cue == cue and other_mood == mood { fact } else { @fact(other_cue, other_mood) }
    }
  }

  claim result.leeway() == @leeway() + fact.leeway() - @fact(cue, mood).leeway()

  var facts = @facts
  facts[row(cue)][Int(mood)] = fact
  Sketch { facts, size: @size + rules_needed(facts[row(cue)]) - rules_needed(@facts[row(cue)]) }
}

pub proof fn a_fact_narrows_a_sketch(
  sketch: Sketch,
  book: Rulebook,
  cue: Cue,
  mood: Mood,
  fact: Fact,
) {
  spec narrowed = sketch.with_fact(cue, mood, fact)
  spec was_true = is_true(sketch.fact(cue, mood), book, cue, mood)

  claim if sketch.fits(book) { was_true }
  claim if was_true {
    narrowed.fits(book) == (sketch.fits(book) and is_true(fact, book, cue, mood))
  }

  claim if narrowed.fits(book) { is_true(fact, book, cue, mood) }
}

// ## Following a sketch

pub fn carry_on(mood: Mood) -> Decision { Decision { turn: :straight, mood } }

pub type Outlook = decided(Decision) | depends_on(Cue)

// What an ant does by every rulebook that fits, or else the cue whose fact has to be settled first.
pub fn Sketch.decide(self, senses: Senses, mood: Mood) -> Outlook {
  if senses.underfoot is some(landmark) {
    match @fact(:underfoot(landmark), mood) {
      :rule(decision) => return :decided(decision)
      :idle if not senses.is_rock_ahead => {}
      :open | :idle => return :depends_on(:underfoot(landmark))
      :no_rule => {}
    }
  }

  if not senses.is_rock_ahead { return :decided(carry_on(mood)) }
  match @fact(:rock_ahead, mood) {
    :rule(decision) => :decided(decision)
    :no_rule | :idle => :decided(carry_on(mood))
    :open => :depends_on(:rock_ahead)
  }
}

pub proof fn decides_as_its_books_do(sketch: Sketch, book: Rulebook, senses: Senses, mood: Mood) {
  require sketch.fits(book)

  claim match sketch.decide(senses, mood) {
    :decided(decision) => book.decide(senses, mood) == decision
    :depends_on(cue) => if book.ruling(cue, mood) is some(decision) {
      book.decide(senses, mood) == decision
    }
  }

  rulebook.rulings_decide(book, senses, mood)
}

// ## Counting the rules

pub proof fn no_book_is_smaller(sketch: Sketch, book: Rulebook) {
  require sketch.fits(book)

  claim sketch.size <= book.rules.size

  // No rule serves two cues, so each cue's rules can be counted apart.
  rulebook.each_rule_has_one_cue(book)
  no_cue_takes_fewer(sketch, book, :underfoot(:acorn))
  no_cue_takes_fewer(sketch, book, :underfoot(:clover))
  no_cue_takes_fewer(sketch, book, :underfoot(:moss))
  no_cue_takes_fewer(sketch, book, :underfoot(:petal))
  no_cue_takes_fewer(sketch, book, :underfoot(:twig))
  no_cue_takes_fewer(sketch, book, :rock_ahead)
}

proof fn no_cue_takes_fewer(sketch: Sketch, book: Rulebook, cue: Cue) {
  require sketch.fits(book)

  claim rules_needed(sketch.facts[row(cue)]) <= book.size_for(cue)

  rulebook.each_trigger_takes_a_rule(book, cue)

  // The rest is a matter of cases, on the three facts and the four rules that could make them true.
  prove is_true(sketch.fact(cue, :calm), book, cue, :calm)
    and is_true(sketch.fact(cue, :keen), book, cue, :keen)
    and is_true(sketch.fact(cue, :wary), book, cue, :wary)
}

// A rule for each mood that needs one will always do. A rule with no `if` may stand for several,
// unless some mood has to have no rule.
fn rules_needed(facts: Facts) -> Int {
  [calm, keen, wary] = facts
  ruled = Int(calm is :rule(_)) + Int(keen is :rule(_)) + Int(wary is :rule(_))
  if ruled < 2 or calm is :no_rule or keen is :no_rule or wary is :no_rule { return ruled }

  sharing_pairs = Int(can_share(facts, :calm, :keen))
    + Int(can_share(facts, :calm, :wary))
    + Int(can_share(facts, :keen, :wary))
  match sharing_pairs {
    3 => 1
    0 => ruled
    else => 2
  }
}

// Whether one rule could serve in both moods, either with a `then` or without.
fn can_share(facts: Facts, first: Mood, second: Mood) -> Bool {
  a = decision_in(facts, first) else return true
  b = decision_in(facts, second) else return true
  a.turn == b.turn and (a.mood == b.mood or (a.mood == first and b.mood == second))
}

fn decision_in(facts: Facts, mood: Mood) -> Decision? {
  match facts[Int(mood)] {
    :rule(decision) => decision
    :idle => carry_on(mood)
    :open | :no_rule => none
  }
}

// ## Wording the rules

// The shortest rulebook that fits. The sketch's size has to be within the allowance.
pub fn Sketch.rulebook(self) -> Rulebook {
  var book = Rulebook()
  for cue in rulebook.all_cues() {
    for rule in shortest_wording(cue, @facts[row(cue)]) {
      if not book.write(rule) { panic("the sketch fits in the allowance") }
    }
  }

  book
}

fn shortest_wording(cue: Cue, facts: Facts) -> List<Rule> {
  var shortest = wording(cue, facts, none)
  if facts.has(:no_rule) { return shortest }
  for turn in Turn.all {
    for new_mood in [none, some(Mood.calm), some(Mood.keen), some(Mood.wary)] {
      rules = wording(cue, facts, Rule { trigger: Trigger { cue }, turn, new_mood })
      if rules.size < shortest.size { shortest = rules }
    }
  }

  shortest
}

// The rule for any mood, if there's one, and then a rule for each mood that it doesn't serve.
fn wording(cue: Cue, facts: Facts, general: Rule?) -> List<Rule> {
  var rules: List<Rule> = if general is some(rule) { [rule] } else { [] }
  for mood in Mood.all {
    wanted = decision_in(facts, mood) else continue
    is_served = match general {
      some(rule) => rule.decision(mood) == wanted
      none => facts[Int(mood)] is :idle
    }

    if is_served { continue }
    new_mood: Mood? = if wanted.mood == mood { none } else { wanted.mood }
    rules.push(Rule { trigger: Trigger { cue, mood }, turn: wanted.turn, new_mood })
  }

  rules
}
