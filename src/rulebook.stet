// The follower's written rules. Nothing here is given a map or a place, only an ant's senses.
part rulebook_proofs

import ./meadow { Landmark, Senses, Turn }

pub const allowance = 5

// An ant's whole memory. It leaves the nest calm.
pub type Mood = calm | keen | wary

pub type Cue = rock_ahead | underfoot(Landmark)

pub fn all_cues() -> List<Cue> {
  Landmark.all.map(landmark => Cue.underfoot(landmark)) + [Cue.rock_ahead]
}

// When a rule applies. With no mood, it applies in any.
pub data Trigger { cue: Cue, mood: Mood? = none }

pub data Rule { trigger: Trigger, turn: Turn, new_mood: Mood? = none }

pub data Decision { turn: Turn, mood: Mood }

pub type Rulebook { pub readonly rules: List<Rule> = [] }
  claim @rules.size <= allowance
  claim @rules.all_distinct(rule => rule.trigger)

pub fn Rulebook.new() -> Rulebook { Rulebook {} }

// ## Following the rules

fn Trigger.is_met(self, senses: Senses, mood: Mood) -> Bool {
  claim if @mood is some(needed) and needed != mood {
    not result
  } else if @cue is :underfoot(landmark) {
    result == (senses.underfoot is some(felt) and felt == landmark)
  } else {
    result == senses.is_rock_ahead
  }

  is_sensed = match @cue {
    :rock_ahead => senses.is_rock_ahead
    :underfoot(landmark) => senses.underfoot == landmark
  }

  is_sensed and (@mood is none or @mood == mood)
}

fn Trigger.precedence(self) -> Int {
  (if @cue is :rock_ahead { 0 } else { 2 }) + (if @mood is none { 0 } else { 1 })
}

// A landmark's rule beats a rock's. For the same cue, a rule that names a mood beats one that
// doesn't.
pub proof fn which_rule_wins(a: Trigger, b: Trigger) {
  claim if a.cue is :underfoot(_) and b.cue is :rock_ahead { a.precedence() > b.precedence() }
  claim if a.cue == b.cue and a.mood is not none and b.mood is none {
    a.precedence() > b.precedence()
  }
}

// Two rules never tie, so the order in which they were written doesn't matter.
pub proof fn rules_never_tie(a: Trigger, b: Trigger, senses: Senses, mood: Mood) {
  require a.is_met(senses, mood), b.is_met(senses, mood), a.precedence() == b.precedence()

  claim a == b
}

fn Rulebook.rule_for(self, senses: Senses, mood: Mood) -> Rule? {
  claim (result is none) == @rules.all(rule => not rule.trigger.is_met(senses, mood))
  claim if result is some(chosen) { @rules.has(chosen) and chosen.trigger.is_met(senses, mood) }
  claim if result is some(chosen) {
    every rule in @rules {
      if rule.trigger.is_met(senses, mood) {
        rule.trigger.precedence() <= chosen.trigger.precedence()
      }
    }
  }

  @rules.filter(rule => rule.trigger.is_met(senses, mood)).max_by(rule => rule.trigger.precedence())
}

pub fn Rule.decision(self, mood: Mood) -> Decision {
  Decision { turn: @turn, mood: @new_mood else mood }
}

pub fn Rulebook.decide(self, senses: Senses, mood: Mood) -> Decision {
  // An ant never turns or changes its mood unless a written rule that applies says so.
  claim result == Decision { turn: :straight, mood } or any rule in @rules {
    rule.trigger.is_met(senses, mood)
      and result == Decision { turn: rule.turn, mood: rule.new_mood else mood }
  }

  // It never ignores the rule that wins.
  claim if @rule_for(senses, mood) is some(rule) {
    result == Decision { turn: rule.turn, mood: rule.new_mood else mood }
  }

  rule = @rule_for(senses, mood) else return Decision { turn: :straight, mood }
  rule.decision(mood)
}

// The number that the listing gives to the rule that an ant obeys, if it obeys one.
pub fn Rulebook.number_obeyed(self, senses: Senses, mood: Mood) -> Int? {
  // That rule applies, no other beats it, and the ant does as it says.
  claim if result is some(number) {
    1 <= number <= @rules.size
      and @rules[number - 1].trigger.is_met(senses, mood)
      and @decide(senses, mood) == @rules[number - 1].decision(mood)
      and every rule in @rules {
        if rule.trigger.is_met(senses, mood) {
          rule.trigger.precedence() <= @rules[number - 1].trigger.precedence()
        }
      }
  } else {
    @rules.all(rule => not rule.trigger.is_met(senses, mood))
  }

  @rules.find(try @rule_for(senses, mood)).map(index => index + 1)
}

// ## Writing the rules

// Replaces the rule that has the same trigger, if there is one. Returns false if there's no room.
pub fn Rulebook.write(edit self, rule: Rule) -> Bool {
  claim result
    == ((old @rules).size < allowance or (old @rules).any(other => other.trigger == rule.trigger))
  claim if result { @rules.has(rule) } else { @rules == old @rules }
  claim every other in old @rules { other.trigger == rule.trigger or @rules.has(other) }
  claim every other in @rules { other == rule or (old @rules).has(other) }

  // Every rule keeps its number, which is what the follower erases it by.
  claim every i in 0..(old @rules).size {
    i < @rules.size and @rules[i].trigger == (old @rules)[i].trigger
  }

  if @rules.find_where(other => other.trigger == rule.trigger) is some(index) {
    @rules[index] = rule
    return true
  }

  if @rules.size >= allowance { return false }
  @rules.push(rule)
  true
}

// Rules are numbered from 1. Returns false if there's no such rule.
pub fn Rulebook.erase(edit self, number: Int) -> Bool {
  // Just that rule goes, and the others keep their order.
  claim result == (1 <= number <= (old @rules).size)
  claim @rules
    == if result { (old @rules)[..number - 1] + (old @rules)[number..] } else { old @rules }

  // No rule is left for the same thing and mood, so an ant can't go on obeying it.
  claim if result {
    every rule in @rules { rule.trigger != (old @rules)[number - 1].trigger }
  }

  if not (1 <= number <= @rules.size) { return false }
  _ = @rules.remove(number - 1)
  true
}

// Each rulebook that's left when a single `if` or `then` is struck out of this one.
pub fn Rulebook.with_one_clause_struck(self) -> List<Rulebook> {
  claim every plainer: Rulebook { result.has(plainer) == plainer.is_struck_from(self) }

  var books = List<Rulebook>()
  for index, rule in @rules {
    invariant every plainer in books { plainer.is_struck_from(self) }

    if rule.new_mood is not none {
      books.push(@with_rule_at(index, Rule { ..rule, new_mood: none }))
    }

    // There can be only one rule for each trigger.
    trigger = Trigger { cue: rule.trigger.cue }
    if @rules.all(other => other.trigger != trigger) {
      books.push(@with_rule_at(index, Rule { ..rule, trigger }))
    }
  }

  books
}

fn Rulebook.with_rule_at(self, index: Int, rule: Rule) -> Rulebook {
  proved require 0 <= index < @rules.size
  proved require rule.trigger == @rules[index].trigger
    or @rules.all(other => other.trigger != rule.trigger)

  var rules = @rules
  rules[index] = rule
  Rulebook { rules }
}

// ## Rules in words

// Reads words such as "turn left at moss if calm then keen".
pub fn parse_rule(words: [Str]) -> Rule? {
  rest = if words is ["turn" | "go", ..] { words[1..] } else { words }
  [turn, "at", cue_word, ..] = rest else return none
  cue: Cue = if cue_word == "rock" {
    :rock_ahead
  } else {
    :underfoot(try Landmark.from_name(cue_word))
  }

  var rule = Rule { trigger: Trigger { cue }, turn: try Turn.from_name(turn) }
  var clauses = rest[3..]
  if clauses is ["if", mood, ..] {
    rule.trigger.mood = try Mood.from_name(mood)
    clauses = clauses[2..]
  }

  match clauses {
    [] => {}
    ["then", mood] => rule.new_mood = try Mood.from_name(mood)
    else => return none
  }

  rule
}

pub fn Rule.in_words(self) -> Text {
  verb = if @turn is :straight { "go" } else { "turn" }
  cue: Str = if @trigger.cue is :underfoot(landmark) { landmark.name } else { "rock" }
  var words: Text = "{verb} {@turn.name} at {cue}"
  if @trigger.mood is some(mood) { words.add(" if {mood.name}") }
  if @new_mood is some(mood) { words.add(" then {mood.name}") }
  words
}

pub fn Rulebook.listing(self) -> Text {
  var lines: List<Text> = ["Rules ({@rules.size} of {allowance}):"]
  for index, rule in @rules { lines.push("  {index + 1}. {rule.in_words()}") }
  lines.join("\n")
}
