import ./helpers { entry }

fn board_with(entries: [Entry]) -> Board {
  var ranked = Board()
  for each in entries { _ = ranked.enter(each) }
  ranked
}

// Returns whether the store lets a board be replaced by these entries, or removed if that's none.
fn may_save(was: [Entry], now: List<Entry>?) -> Bool {
  var before = Scores {}
  before.boards.put(7, board_with(was))
  var after = copy before, tx = saved_state.fake_tx("", Moment.epoch())
  if now is some(entries) {
    after.boards.put(7, board_with(entries))
  } else {
    after.boards.remove(7)
  }

  saved_state.run_rules(before, after, edit tx)
  tx.broken_rule is none
}

test "a saved board changes only by entering one trip" {
  (first, second, better) = (entry(1, 20), entry(2, 20), entry(3, 19))
  expect may_save([first, second], [better, first, second])
  expect may_save([first, second], [entry(2, 19), first])

  expect not may_save([first, second], none)
  expect not may_save([first, second], [first])
  expect not may_save([first, second], [better])
  expect not may_save([first, second], [second, first])
  expect not may_save([first, second], [better, second, first])
  expect not may_save([first, second], [first, entry(2, 21)])
  expect not may_save([first], [better, first, second])
}

// Earlier versions took these as names, and may have saved them.
test "players called help and quit stay on their board" {
  var saved = Scores {}
  earlier = Entry { leader: "help", follower: "quit", score: Score { steps: 13, rules: 2 } }
  saved.boards.put(1, board_with([earlier, entry(1, 20)]))
  expect saved.board_in_words(1).contains("\n  1. 13 steps, 2 rules, by help and quit\n")
}
