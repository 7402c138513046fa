// What a search has settled so far about a rulebook that it's looking for. A sketch says what the
// ant does, and not how the rules are worded, so one sketch stands for many rulebooks.
part sketch_proofs

import ./meadow { Landmark, Senses, Turn }
import ./rulebook { Cue, Decision, Mood, Rule, Rulebook, Trigger }

// What the rules for one cue say to an ant in one mood.
pub type Fact =
  | open
  | rule(Decision)
  | no_rule
  | idle  // No rule, or one that changes nothing. Only a rock ahead of a landmark tells which.

const mood_count = Mood.all.size

// One cue's facts, by mood.
type Facts = [Fact; mood_count]

// A sketch has a row of facts for each cue: one for each landmark, and then one for a rock ahead.
const rock_row = Landmark.all.size
const cue_count = rock_row + 1

// `size` is the fewest rules that make all of the facts true.
pub type Sketch {
  facts: [Facts; cue_count] = [[Fact.open; mood_count]; cue_count],
  pub readonly size: Int = 0,
}
  claim @size == @facts.sum(facts => rules_needed(facts))

pub fn Sketch.new() -> Sketch {
  claim result.size == 0 and every book: Rulebook { result.fits(book) }

  Sketch {}
}

fn row(cue: Cue) -> Int {
  if cue is :underfoot(landmark) { Int(landmark) } else { rock_row }
}

pub fn Sketch.fact(self, cue: Cue, mood: Mood) -> Fact { @facts[row(cue)][Int(mood)] }

pub fn Sketch.with_fact(self, cue: Cue, mood: Mood, fact: Fact) -> Sketch {
  claim every other_cue: Cue {
    every other_mood: Mood {
      result.fact(other_cue, other_mood)
        == if other_cue == cue and other_mood == mood { fact } else { @fact(other_cue, other_mood) }
    }
  }

  claim result.leeway() == @leeway() + fact.leeway() - @fact(cue, mood).leeway()

  var facts = @facts
  facts[row(cue)][Int(mood)] = fact
  Sketch { facts, size: @size + rules_needed(facts[row(cue)]) - rules_needed(@facts[row(cue)]) }
}

// ## Following a sketch

pub fn carry_on(mood: Mood) -> Decision { Decision { turn: :straight, mood } }

pub type Outlook = decided(Decision) | depends_on(Cue)

// What an ant does by every rulebook that fits, or else the cue whose fact has to be settled first.
pub fn Sketch.decide(self, senses: Senses, mood: Mood) -> Outlook {
  if senses.underfoot is some(landmark) {
    match @fact(:underfoot(landmark), mood) {
      :rule(decision) => return :decided(decision)
      :idle if not senses.is_rock_ahead => {}
      :open | :idle => return :depends_on(:underfoot(landmark))
      :no_rule => {}
    }
  }

  if not senses.is_rock_ahead { return :decided(carry_on(mood)) }
  match @fact(:rock_ahead, mood) {
    :rule(decision) => :decided(decision)
    :no_rule | :idle => :decided(carry_on(mood))
    :open => :depends_on(:rock_ahead)
  }
}

// ## Counting the rules

// A rule for each mood that needs one will always do. A rule with no `if` may stand for several,
// unless some mood has to have no rule.
fn rules_needed(facts: Facts) -> Int {
  [calm, keen, wary] = facts
  ruled = Int(calm is :rule(_)) + Int(keen is :rule(_)) + Int(wary is :rule(_))
  if ruled < 2 or calm is :no_rule or keen is :no_rule or wary is :no_rule { return ruled }

  sharing_pairs = Int(can_share(facts, :calm, :keen))
    + Int(can_share(facts, :calm, :wary))
    + Int(can_share(facts, :keen, :wary))
  match sharing_pairs {
    3 => 1
    0 => ruled
    else => 2
  }
}

// Whether one rule could serve in both moods, either with a `then` or without.
fn can_share(facts: Facts, first: Mood, second: Mood) -> Bool {
  a = decision_in(facts, first) else return true
  b = decision_in(facts, second) else return true
  a.turn == b.turn and (a.mood == b.mood or (a.mood == first and b.mood == second))
}

fn decision_in(facts: Facts, mood: Mood) -> Decision? {
  match facts[Int(mood)] {
    :rule(decision) => decision
    :idle => carry_on(mood)
    :open | :no_rule => none
  }
}

// ## Wording the rules

// The shortest rulebook that fits. The sketch's size has to be within the allowance.
pub fn Sketch.rulebook(self) -> Rulebook {
  var book = Rulebook()
  for cue in rulebook.all_cues() {
    for rule in shortest_wording(cue, @facts[row(cue)]) {
      if not book.write(rule) { panic("the sketch fits in the allowance") }
    }
  }

  book
}

fn shortest_wording(cue: Cue, facts: Facts) -> List<Rule> {
  var shortest = wording(cue, facts, none)
  if facts.has(:no_rule) { return shortest }
  for turn in Turn.all {
    for new_mood in [none, some(Mood.calm), some(Mood.keen), some(Mood.wary)] {
      rules = wording(cue, facts, Rule { trigger: Trigger { cue }, turn, new_mood })
      if rules.size < shortest.size { shortest = rules }
    }
  }

  shortest
}

// The rule for any mood, if there's one, and then a rule for each mood that it doesn't serve.
fn wording(cue: Cue, facts: Facts, general: Rule?) -> List<Rule> {
  var rules: List<Rule> = if general is some(rule) { [rule] } else { [] }
  for mood in Mood.all {
    wanted = decision_in(facts, mood) else continue
    is_served = match general {
      some(rule) => rule.decision(mood) == wanted
      none => facts[Int(mood)] is :idle
    }

    if is_served { continue }
    new_mood: Mood? = if wanted.mood == mood { none } else { wanted.mood }
    rules.push(Rule { trigger: Trigger { cue, mood }, turn: wanted.turn, new_mood })
  }

  rules
}
