import ./helpers { detour_then_hint, puzzle_from, rulebook_from }

fn finish_walking(edit game: Game) {
  while game.is_moving() { _ = game.advance() }
}

fn walk_from_nest(edit game: Game, path: List<Heading>) {
  _ = game.play_leader(:home)
  _ = game.play_leader(:walk(path))
  finish_walking(edit game)
}

test "every map can be played to par by the route in its hint" {
  puzzle = atlas.make(each(1..=atlas.map_count))
  var game = Game(puzzle)
  hint = game.play_leader(:hint).leader
  :play(:as_leader(:walk(path))) = command.parse(
    hint.cut_text("par: ").1 else panic("the hint has no path")
  ) else panic("the hint's path isn't one")
  walk_from_nest(edit game, path)
  for rule in puzzle.solution.rules { _ = game.play_follower(:write(rule)) }
  heard = game.play_follower(:release).follower
  expect heard.contains("finds the food in {puzzle.par()} steps")
  expect heard.ends_with("It never left your leader's route.")
}

test "a sixth rule is refused" {
  var game = Game(atlas.make(10))
  game.book = rulebook_from([
    "left at acorn", "left at clover", "left at moss", "left at petal", "left at twig",
  ])
  extra = rulebook_from(["back at rock"]).rules[0]
  expect game.play_follower(:write(extra)) fails command.Refusal { .. }
}

type Event = leader(LeaderMove) | follower(FollowerMove) | beat

// Returns all that the follower hears, refusals included.
fn follower_transcript(picture: [Str], events: [Event]) -> List<Heard> {
  var game = Game(puzzle_from(picture))
  var heard: List<Heard> = [:news(game.opening("ann", "bob").follower)]
  for event in events {
    heard.push(match event {
      :leader(move) => hear_leader_move(edit game, move)
      :follower(move) => hear_own_move(edit game, move)
      :beat => :news(game.advance().follower)
    })
  }

  heard
}

// Rocks keep the ants to the top left corner, where these two are the same.
const plain_map = ["N.F#.....", "m.t#.....", "####.....", ".........", "........."]
const busy_map = ["N.F#.m#pc", "m.t#.#.a.", "####.t...", ".....c#..", "mt#ap.m.#"]

test "whatever is played, the follower can't tell apart maps that only differ far away" (
  events: List<Event>,
  has_seen_food: Bool,
) {
  lesson: List<Event> = [:leader(:walk([:east, :east])), :beat, :beat, :leader(:home)]
  played = if has_seen_food { lesson + events } else { copy events }
  expect follower_transcript(plain_map, played) == follower_transcript(busy_map, played)
}

test "a follower's refusal says why, and nothing else" {
  (move, reason) = each(
    (FollowerMove.go, "You haven't asked for a pause."),
    (FollowerMove.erase(1), "There's no rule 1."),
    (FollowerMove.release, "Your leader has to show you the food first."),
    (FollowerMove.replay, "Release an ant first."),
  )
  expect follower_transcript(busy_map, [:follower(move)])[1] == :refusal(reason)
}

test "a lost ant's verdict names the step that it repeats" {
  var game = Game(puzzle_from(["Nm.", "#F#"], solution: ["right at moss"]))
  walk_from_nest(edit game, [:east, :south])
  game.book = rulebook_from([
    "back at rock",
    "back at rock if calm then keen",
    "back at rock if keen then wary",
  ])
  news = game.play_follower(:release)
  expect news.feat is none and news.follower == """
    A new ant sets out by the rules alone...
    It's lost in a loop: step 9 has the same place, heading and mood as step 5.
    It left your leader's route at step 2.
    """
}

test "a release is compared with the last route that reached the food" {
  var game = Game(puzzle_from(["N.F", "..."]))
  routes: List<(List<Heading>, Text)> = [
    ([:east, :south, :east, :north], "It left your leader's route at step 2."),
    ([:south], "It left your leader's route at step 2."),
    ([:east, :east], "It never left your leader's route."),
  ]
  for (path, remark) in routes {
    walk_from_nest(edit game, path)
    expect game.play_follower(:release).follower.ends_with(remark)
  }
}

// A plain model: the lone ant is sent along the route that the pair was led on, and has to make
// each move in the same direction. It mustn't end its trip pushing at a rock.
fn first_step_not_taken(trip: Trip, route: [Heading]) -> Int? {
  var next = 1
  for step in 1..=trip.steps() {
    pose = trip.trail[step].pose
    if pose.place == trip.trail[step - 1].pose.place {
      if step == trip.steps() { return next }
    } else if pose.heading == route[next - 1] {
      next += 1
    } else {
      return next
    }
  }

  none
}

test "a release names the first step of the leader's route that the ant didn't take" (
  map: MapNumber,
  rules: List<rulebook.Rule>,
  shared_steps: u8,
) {
  puzzle = atlas.make(map)
  var game = Game(puzzle)
  for rule in rules { _ = game.book.write(rule) }
  trip = lone_ant.walk(puzzle.field, game.book)

  // The leader goes some of the ant's way, comes back to the nest, and then follows the hint.
  route = detour_then_hint(puzzle, trip.path().first_items(shared_steps))
  walk_from_nest(edit game, route)

  remark: Text = match first_step_not_taken(trip, route) {
    some(step) => "It left your leader's route at step {step}."
    none => "It never left your leader's route."
  }

  expect game.play_follower(:release).follower.ends_with(remark)
}

test "the old ant leads along the hint's route on every map, and earns nobody a place" {
  puzzle = atlas.make(each(1..=atlas.map_count))
  var game = Game(puzzle, practice: :follower)
  expect not game.is_moving()
  _ = game.play_follower(:go)
  finish_walking(edit game)
  expect game.lesson == puzzle.known_trip().moves().map(pose => pose.place)

  for rule in puzzle.solution.rules { _ = game.play_follower(:write(rule)) }
  news = game.play_follower(:release)
  expect news.feat is none and news.follower.ends_with(unranked)
}

fn old_ants_thought(game: Game) -> Thought {
  (game.question() else panic("the old ant has been led to the food")).ponder()
}

test "an answer is dropped if the leader has gone home, whatever they've walked since" {
  puzzle = puzzle_from(["N.F", "..."])
  var game = Game(puzzle, practice: :leader)
  walk_from_nest(edit game, [:east, :east])
  early = old_ants_thought(game)
  _ = game.play_leader(:home)
  expect game.hear_old_ant(early).leader == ""

  walk_from_nest(edit game, [:south, :east, :east, :north])
  late = old_ants_thought(game)
  expect game.hear_old_ant(early).leader == ""
  _ = game.play_leader(:stop)
  expect game.hear_old_ant(late).leader.starts_with("The old ant is stumped")
  expect game.hear_old_ant(late).leader == ""

  // Nor does it reach a later game, whether that's practice or not.
  var next = each(Game(puzzle), Game(puzzle, practice: :leader))
  expect next.hear_old_ant(late).leader == ""
}

// ## Replays

// A plain model of the rule that wins, as README.md words it.
fn winning_rule(field: Meadow, book: Rulebook, ant: lone_ant.Ant) -> Int? {
  var cues = List<rulebook.Cue>()
  if field.ground(ant.pose.place) is :landmark(kind) { cues.push(:underfoot(kind)) }
  if field.ahead(ant.pose) is none { cues.push(:rock_ahead) }
  for cue in cues {
    for trigger in [rulebook.Trigger { cue, mood: ant.mood }, rulebook.Trigger { cue }] {
      if book.rules.find_where(rule => rule.trigger == trigger) is some(index) { return index }
    }
  }

  none
}

test "an ant's steps are retold as its follower heard them when led the same way" (
  map: MapNumber,
  rules: List<rulebook.Rule>,
) {
  puzzle = atlas.make(map)
  var game = Game(puzzle)
  for rule in puzzle.solution.rules.first_items(2) { _ = game.book.write(rule) }
  for rule in rules { _ = game.book.write(rule) }
  trip = lone_ant.walk(puzzle.field, game.book)

  var lines: List<Text> = [game.book.listing()]
  for number in 1..=trip.steps() {
    (ant, next) = (trip.trail[number - 1], trip.trail[number])
    index = winning_rule(puzzle.field, game.book, ant)
    turn = index.map(at => game.book.rules[at].turn) else :straight
    var line: Text = if turn is :straight { "Straight on" } else { "Turn {turn.name}" }
    if next.pose.place == ant.pose.place {
      line.add(", and bump into ROCK.")
    } else {
      // A pair never bumps, so it may have turned another way to get here.
      _ = game.play_leader(:walk([next.pose.heading]))
      heard = game.advance().follower
      line.add(", {heard.lines()[0].cut_text(", ").1 else panic("that isn't a step")}")
    }

    change: Text = if next.mood == ant.mood { "" } else { ", now {next.mood.name}" }
    if index is some(at) { line.add(" [rule {at + 1}{change}]") }
    lines.push("Step {number}: {line}")
  }

  walk_from_nest(edit game, puzzle.known_trip().path())
  lines.push(game.play_follower(:release).follower.lines()[1])
  expect game.play_follower(:replay).follower == lines.join("\n")
}

test "a replay is the same on a map that has only rock where the follower hasn't seen" (
  map: MapNumber,
  rules: List<rulebook.Rule>,
) {
  puzzle = atlas.make(map)
  var game = Game(puzzle, practice: :follower)
  _ = game.play_follower(:go)
  finish_walking(edit game)
  for rule in rules { _ = game.book.write(rule) }
  _ = game.play_follower(:release)

  stood = puzzle.known_trip().trail.map(ant => ant.pose.place)
  var walled = copy puzzle.field
  for y in 0..meadow.height {
    for x in 0..meadow.width {
      if stood.all(at => max((at.x - x).abs(), (at.y - y).abs()) > 2) { walled.rows[y][x] = :rock }
    }
  }

  // The verdict's line may differ, but the release has told it already.
  other = Puzzle.checked(map, walled, puzzle.solution) else panic("the hint's route is untouched")
  (here, there) = (game.replay(), Game { ..game, puzzle: Frozen.of(other) }.replay())
  expect here.cut_last('\n').0 == there.cut_last('\n').0
}
