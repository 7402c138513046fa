// What proofs about the old ant need to know of every rulebook. The server never runs this code.
part of rulebook

// Lets another module's proof speak of the rulebook that has just these rules.
pub spec fn with_rules(rules: [Rule]) -> Rulebook {
  require rules.size <= allowance, rules.all_distinct(rule => rule.trigger)

  Rulebook { rules }
}

pub spec fn Rulebook.rule_with(self, trigger: Trigger) -> Rule? {
  opaque

  claim if result is some(rule) { rule.trigger == trigger and @rules.has(rule) }
  claim every rule in @rules {
    if rule.trigger == trigger { result == rule }
  }

  @rules.first_where(rule => rule.trigger == trigger)
}

// What the rules for one cue say to an ant in one mood, if anything.
pub spec fn Rulebook.ruling(self, cue: Cue, mood: Mood) -> Decision? {
  rule = @rule_with(Trigger { cue, mood }) else try @rule_with(Trigger { cue })
  Decision { turn: rule.turn, mood: rule.new_mood else mood }
}

pub proof fn rulings_decide(book: Rulebook, senses: Senses, mood: Mood) {
  claim book.decide(senses, mood)
    == if senses.underfoot is some(landmark)
        and book.ruling(:underfoot(landmark), mood) is some(decision) {
          decision
        } else if senses.is_rock_ahead and book.ruling(:rock_ahead, mood) is some(decision) {
          decision
        } else {
          Decision { turn: :straight, mood }
        }
}

// ## Counting rules

pub spec fn Rulebook.size_for(self, cue: Cue) -> Int {
  @rules.count(rule => rule.trigger.cue == cue)
}

pub proof fn each_rule_has_one_cue(book: Rulebook) {
  claim book.rules.size
    == book.size_for(:underfoot(:acorn))
      + book.size_for(:underfoot(:clover))
      + book.size_for(:underfoot(:moss))
      + book.size_for(:underfoot(:petal))
      + book.size_for(:underfoot(:twig))
      + book.size_for(:rock_ahead)
}

pub proof fn each_trigger_takes_a_rule(book: Rulebook, cue: Cue) {
  claim book.size_for(cue)
    >= Int(book.rule_with(Trigger { cue }) is not none)
      + Int(book.rule_with(Trigger { cue, mood: :calm }) is not none)
      + Int(book.rule_with(Trigger { cue, mood: :keen }) is not none)
      + Int(book.rule_with(Trigger { cue, mood: :wary }) is not none)

  prove book.size_for(cue)
    == book.rules.count(rule => rule.trigger == Trigger { cue })
      + book.rules.count(rule => rule.trigger == Trigger { cue, mood: :calm })
      + book.rules.count(rule => rule.trigger == Trigger { cue, mood: :keen })
      + book.rules.count(rule => rule.trigger == Trigger { cue, mood: :wary })
}

// ## Striking out

// Whether this is that rulebook with a single `if` or `then` struck out.
pub spec fn Rulebook.is_struck_from(self, book: Rulebook) -> Bool {
  any index in 0..book.rules.size { @is_struck_at(book, index) }
}

spec fn Rulebook.is_struck_at(self, book: Rulebook, index: Int) -> Bool {
  0 <= index < @rules.size == book.rules.size
    and @rules[index].is_struck_from(book.rules[index])
    and every i in 0..@rules.size { i == index or @rules[i] == book.rules[i] }
}

pub spec fn Rulebook.clause_count(self) -> Int {
  @rules.sum(rule => Int(rule.trigger.mood is not none) + Int(rule.new_mood is not none))
}

spec fn Rule.is_struck_from(self, rule: Rule) -> Bool {
  @turn == rule.turn
    and @trigger.cue == rule.trigger.cue
    and if @trigger.mood == rule.trigger.mood {
      @new_mood is none and rule.new_mood is not none
    } else {
      @trigger.mood is none and @new_mood == rule.new_mood
    }
}
