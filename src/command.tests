expect parse_name(" Ann2 ") == "ann2"
expect parse_name(each("", "ann lee", "é", "a\u{1b}[2J", "abcdefghijklmnopq")) is none
expect parse("  WHO ") == :who
expect parse("lead 99") == :lead(99)
expect parse(each("who else", "lead 0", "lead 100", "lead x", "follow a.b")) fails Refusal { .. }

expect parse("walk E2 north s1") == :play(:as_leader(:walk([:east, :east, :north, :south])))

test "a path has to be headings and counts" {
  path = each("", "e0", "e-1", "e 4", "4", "up", "eé", "e1x", "e99999999999999999999")
  expect parse("walk {path}") fails Refusal { reason: path_example }
}

test "any line is either a command or refused" (start: u8, rest: Text) {
  verbs = ["", "walk ", "walk e", "lead ", "follow ", "erase ", "turn left at "]
  _ = parse("{verbs[Int(start) % verbs.size]}{rest}") catch refusal { expect refusal.reason != "" }
}

expect parse("go") == :play(:as_follower(:go))

expect parse(each("Turn left at MOSS", "go straight at twig then keen", "back at rock"))
  is :play(:as_follower(:write(_)))

expect parse("turn left") fails Refusal { reason: rule_grammar }

expect path_in_words([:east, :east, :north, :east]) == "e2 n1 e1"

expect parse("Practice LEAD") == :practice(:leader, 1)
expect parse("practice follow 99") == :practice(:follower, 99)

expect parse(each("practice", "practice both", "practice 1", "practice lead 1 2")) fails Refusal {
  reason: practice_usage,
}

expect parse(each("practice lead 0", "practice follow 100", "practice lead x")) fails Refusal {
  reason: "The maps are numbered from 1 to 99.",
}
