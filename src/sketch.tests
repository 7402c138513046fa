fn every_fact() -> List<Fact> {
  var facts: List<Fact> = [:open, :no_rule, :idle]
  for turn in Turn.all {
    for mood in Mood.all { facts.push(:rule(Decision { turn, mood })) }
  }

  facts
}

fn sketch_of_moss(facts: Facts) -> Sketch {
  var sketch = Sketch()
  for mood in Mood.all {
    sketch = sketch.with_fact(:underfoot(:moss), mood, facts[Int(mood)])
  }

  sketch
}

fn words_for(facts: Facts) -> List<Text> {
  sketch_of_moss(facts).rulebook().rules.map(rule => rule.in_words())
}

fn left(mood: Mood) -> Fact { :rule(Decision { turn: :left, mood }) }

test "a rule with no if stands for several moods, unless one has to have no rule" {
  expect words_for([left(:calm), left(:keen), :open]) == ["turn left at moss"]
  expect words_for([left(:wary), :open, left(:wary)]) == ["turn left at moss then wary"]
  expect words_for([left(:calm), left(:keen), :no_rule])
    == ["turn left at moss if calm", "turn left at moss if keen"]
  expect words_for([left(:calm), left(:keen), left(:calm)])
    == ["turn left at moss", "turn left at moss if wary then calm"]
}

test "whatever the facts, a sketch's rulebook has its size and acts as it says" {
  for calm in every_fact() {
    for keen in every_fact() {
      for wary in every_fact() {
        var sketch = sketch_of_moss([calm, keen, wary])
        for mood in Mood.all { sketch = sketch.with_fact(:rock_ahead, mood, left(mood)) }
        book = sketch.rulebook()
        expect book.rules.size == sketch.size
        for mood in Mood.all {
          for is_rock_ahead in [false, true] {
            senses = Senses { underfoot: :moss, is_rock_ahead }
            :decided(decision) = sketch.decide(senses, mood) else continue
            expect book.decide(senses, mood) == decision
          }
        }
      }
    }
  }
}

test "a sketch asks about the landmark first, and then about the rock" {
  both = Senses { underfoot: :moss, is_rock_ahead: true }
  expect Sketch().decide(both, :calm) == :depends_on(:underfoot(:moss))
  expect sketch_of_moss([:idle, :open, :open]).decide(both, :calm) == :depends_on(:underfoot(:moss))
  expect sketch_of_moss([:no_rule, :open, :open]).decide(both, :calm) == :depends_on(:rock_ahead)
}
