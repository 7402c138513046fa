import ./helpers { rulebook_from }

fn parse(line: Str) -> Rule? { parse_rule(line.words().list()) }

test "a rule reads back as it's shown" (rule: Rule) { expect parse(rule.in_words()) == rule }

expect parse("left at moss if keen then wary")
  == Rule { trigger: Trigger { cue: :underfoot(:moss), mood: :keen }, turn: :left, new_mood: :wary }

test "anything else isn't a rule" {
  line = each(
    "",
    "turn",
    "turn left",
    "turn north at moss",
    "turn left at food",
    "turn left at moss if",
    "turn left at moss if sad",
    "turn left at moss then keen if calm",
    "turn left at moss twice",
  )
  expect parse(line) is none
}

test "a landmark beats a rock, and a named mood beats any mood, in either order" {
  lines = [
    "back at rock",
    "straight at rock if wary",
    "left at moss",
    "right at moss if keen then calm",
  ]
  book = rulebook_from(if each(true, false) { lines[..].reversed() } else { copy lines[..] })
  moss_and_rock = Senses { underfoot: :moss, is_rock_ahead: true }
  twig_and_rock = Senses { underfoot: :twig, is_rock_ahead: true }
  twig = Senses { underfoot: :twig, is_rock_ahead: false }
  expect book.decide(moss_and_rock, :wary) == Decision { turn: :left, mood: :wary }
  expect book.decide(moss_and_rock, :keen) == Decision { turn: :right, mood: :calm }
  expect book.decide(twig_and_rock, :calm) == Decision { turn: :back, mood: :calm }
  expect book.decide(twig_and_rock, :wary) == Decision { turn: :straight, mood: :wary }
  expect book.decide(twig, :keen) == Decision { turn: :straight, mood: :keen }
}

test "a full rulebook takes a replacement, but nothing new until a rule is erased" {
  var book = rulebook_from([
    "left at acorn", "left at clover", "left at moss", "left at petal", "left at twig",
  ])
  extra = Rule { trigger: Trigger { cue: :rock_ahead }, turn: :back }
  expect not book.write(extra)
  expect book.write(Rule { trigger: Trigger { cue: :underfoot(:moss) }, turn: :straight })
  expect not book.erase(0) and not book.erase(6) and book.erase(1) and book.write(extra)
  expect book.listing() == """
    Rules (5 of 5):
      1. turn left at clover
      2. go straight at moss
      3. turn left at petal
      4. turn left at twig
      5. turn back at rock
    """
}

test "erasing takes out the rule with that number" {
  lines = ["left at acorn", "right at moss", "back at rock"]
  (number, kept) = each((1, [1, 2]), (2, [0, 2]), (3, [0, 1]))
  var book = rulebook_from(lines)
  expect book.erase(number) and book == rulebook_from(kept.map(index => lines[index]))
}
