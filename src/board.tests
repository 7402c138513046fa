import ./helpers { entry }

test "fewer steps win, then fewer rules, then whoever was first" {
  var board = Board()
  expect board.enter(entry(1, 20)) == :placed(1)
  expect board.enter(entry(2, 20)) == :placed(2)
  expect board.enter(entry(3, 20, rules: 2)) == :placed(1)
  expect board.enter(entry(4, 19, rules: 5)) == :placed(1)
  expect board.entries.map(each => each.leader).join(" ") == "l4 l3 l1 l2"
}

test "a pair keeps only its best trip" {
  var board = Board()
  for pair in 1..=3 { _ = board.enter(entry(pair, 20 + pair)) }
  expect board.enter(entry(2, each(22, 30))) == :no_better_than_before(2)
  expect board.enter(entry(3, 15)) == :placed(1)
  expect board.entries == [entry(3, 15), entry(1, 21), entry(2, 22)]
}

test "a full board drops its last place, and only for a better trip" {
  var board = Board()
  for pair in 1..=100 { expect board.enter(entry(pair, 20)) == :placed(pair) }
  expect board.enter(entry(101, 20)) == :unplaced
  expect board.enter(entry(50, 19)) == :placed(1) and board.entries.last() == entry(100, 20)
  expect board.enter(entry(101, 19)) == :placed(2) and board.entries.last() == entry(99, 20)
}

test "a new partner makes a new pair, and so does swapping roles" {
  var board = Board()
  score = Score { steps: 20, rules: 3 }
  for index, (leader, follower) in [("ann", "bob"), ("ann", "cy"), ("cy", "bob"), ("bob", "ann")] {
    expect board.enter(Entry { leader, follower, score }) == :placed(index + 1)
  }
}

test "tied pairs keep their order when a better trip goes in above them" {
  var board = Board()
  for pair in 1..=4 { _ = board.enter(entry(pair, 20)) }
  _ = board.enter(entry(5, 19))
  _ = board.enter(entry(2, 18))
  expect board.entries == [entry(2, 18), entry(5, 19), entry(1, 20), entry(3, 20), entry(4, 20)]
}
