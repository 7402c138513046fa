import ./helpers { meadow_from, rulebook_from }

test "every map can be played to par by the route in its hint" {
  puzzle = atlas.make(each(1..=atlas.map_count))
  var game = Game(puzzle)
  hint = game.play_leader(:hint).leader
  :as_leader(walk) = command.parse(hint.cut_text("par: ").1 else panic("the hint has no path"))
    else panic("the hint isn't a leader's move")
  _ = game.play_leader(walk)
  while game.is_moving() { _ = game.advance() }
  for rule in puzzle.solution.rules { _ = game.play_follower(:write(rule)) }
  expect game.play_follower(:release).follower.contains("finds the food in {puzzle.par()} steps")
}

test "a sixth rule is refused" {
  var game = Game(atlas.make(10))
  game.book = rulebook_from([
    "left at acorn", "left at clover", "left at moss", "left at petal", "left at twig",
  ])
  extra = rulebook_from(["back at rock"]).rules[0]
  expect game.play_follower(:write(extra)) fails command.Refusal { .. }
}

type Event = leader(LeaderMove) | follower(FollowerMove) | beat

// Returns all that the follower is told, after it has been led to the food once.
fn follower_transcript(picture: [Str], events: [Event]) -> Text {
  field = meadow_from(picture)
  var game = Game(Puzzle.checked(1, field, Rulebook()) else panic("the food is straight ahead"))
  var heard = game.opening("ann", "bob").follower
  lesson: List<Event> = [:leader(:walk([:east, :east])), :beat, :beat, :leader(:home)]
  for event in lesson + events {
    news = match event {
      :leader(move) => game.play_leader(move)
      :follower(move) => game.play_follower(move)
      :beat => game.advance()
    } catch _ {
      continue
    }

    heard.add(news.follower)
  }

  heard
}

test "whatever is played, the follower can't tell apart maps that only differ far away" (
  events: List<Event>,
) {
  // Rocks keep the ants to the top left corner.
  expect follower_transcript(
    ["N.F#.....", "m.t#.....", "####.....", ".........", "........."],
    events,
  )
    == follower_transcript(
      ["N.F#.m#pc", "m.t#.#.a.", "####.t...", ".....c#..", "mt#ap.m.#"],
      events,
    )
}
