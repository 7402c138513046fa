// Proves that the follower is told nothing of the map but what is near, even in a refusal.
// The server never runs this code.
part of game

// All that the follower may know. It leaves out where the pair is, and where the leader will go.
// `sight.far_squares_are_hidden` proves that a glimpse shows only what's near.
data Knowledge {
  map: MapNumber,
  glimpse: Glimpse,
  heading: Heading,
  steps: Size,
  is_paused: Bool,
  is_leader_stopped: Bool,
  has_seen_food: Bool,
  book: Rulebook,
  practice: Role?,
}

fn Game.knowledge(self) -> Knowledge {
  Knowledge {
    map: @puzzle.number,
    glimpse: sight.glimpse(@puzzle.field, @run.pose),
    heading: @run.pose.heading,
    steps: @run.walked.size,
    is_paused: @run.is_paused,
    is_leader_stopped: @run.plan.is_empty(),
    has_seen_food: @lesson is not none,
    book: @book,
    practice: @practice,
  }
}

// What a release may add to that. It names steps, and never a place.
data Debrief { outcome: Outcome, left_route_at: Int? }
data Outcome { is_fed: Bool, steps: Size, loop_start: Int?, par: Size }

fn Game.debrief(self) -> Debrief? {
  lesson = try @lesson
  trip = lone_ant.walk(@puzzle.field, @book)
  Debrief { outcome: @outcome(@book), left_route_at: first_stray_step(trip, lesson) }
}

fn Game.outcome(self, book: Rulebook) -> Outcome {
  trip = lone_ant.walk(@puzzle.field, book)
  Outcome {
    is_fed: trip.ending is :fed,
    steps: trip.steps(),
    loop_start: trip.trail.find(trip.last_ant()),
    par: @puzzle.par(),
  }
}

type Heard = news(Text) | refusal(Text)

// A refusal goes to whoever made the move.
fn hear_own_move(edit game: Game, move: FollowerMove) -> Heard {
  news = game.play_follower(move) catch refusal { return :refusal(refusal.reason) }
  :news(news.follower)
}

fn hear_own_request(edit game: Game, move: LeaderMove) -> Heard {
  news = game.ask_leader(move) catch refusal { return :refusal(refusal.reason) }
  :news(news.follower)
}

fn hear_leader_move(edit game: Game, move: LeaderMove) -> Heard {
  news = game.play_leader(move) catch _ { return :news("") }
  :news(news.follower)
}

// ## The proofs
//
// Each takes any two games, on any two maps. If the follower may know the same of both, then it
// hears the same in both, word for word.
//
// The opening changes nothing, so a lemma can say that of it. But a move edits its game, and a
// claim can't make a call that edits. So each of the others is an ordinary function that makes the
// move in both games, and returns whether the rule held. Its `claim result` then proves that it
// always does. An early `return true` stands for a lemma's `require`: the rule says nothing of
// those two games. Nothing calls these functions.

pub proof fn the_opening_tells_no_more(here: Game, there: Game, leader: Str, follower: Str) {
  require here.knowledge() == there.knowledge()

  claim here.opening(leader, follower).follower == there.opening(leader, follower).follower
  claim here.practice_opening().follower == there.practice_opening().follower
}

pub fn its_own_move_tells_no_more(edit here: Game, edit there: Game, move: FollowerMove) -> Bool
    fails nothing {
  claim result

  if move is :release | :replay or here.knowledge() != there.knowledge() { return true }
  hear_own_move(edit here, move) == hear_own_move(edit there, move)
}

pub fn a_release_tells_no_more(edit here: Game, edit there: Game) -> Bool fails nothing {
  claim result

  if here.knowledge() != there.knowledge() or here.debrief() != there.debrief() { return true }
  hear_own_move(edit here, :release) == hear_own_move(edit there, :release)
}

// A replay may go back over what was near the follower before that release, and repeat its verdict.
//
// So this rule's condition is that the maps look alike wherever the follower had stood. That's a
// spec function, which ordinary code can't branch on. In place of an early return, the condition
// goes into the result, which is therefore a ProofOnly. It also needs a lemma about the steps,
// which is in replay_proofs.stet.
pub fn a_replay_tells_no_more(edit here: Game, edit there: Game) -> ProofOnly<Bool> fails nothing {
  claim result

  if here.last_release != there.last_release { return proof_only(true) }
  release = here.last_release else {
    is_same_refusal = hear_own_move(edit here, :replay) == hear_own_move(edit there, :replay)
    return proof_only(is_same_refusal)
  }

  spec is_alike = sight.look_alike(here.puzzle.field, there.puzzle.field, release.visited)
    and here.outcome(release.book) == there.outcome(release.book)
  prove if is_alike {
    release.in_words(here.puzzle.field) == release.in_words(there.puzzle.field)
  } by {
    replay.unseen_squares_are_hidden(here.puzzle.field, there.puzzle.field, release)
  }

  is_same = hear_own_move(edit here, :replay) == hear_own_move(edit there, :replay)
  proof_only(is_same or not is_alike)
}

// These can move the pair, so the follower may also be told what's near it afterward.

pub fn its_own_request_tells_no_more(edit here: Game, edit there: Game, move: LeaderMove) -> Bool
    fails nothing {
  claim result

  if here.knowledge() != there.knowledge() { return true }
  hear_own_request(edit here, move) == hear_own_request(edit there, move)
    or (move is :home and here.knowledge() != there.knowledge())
}

pub fn a_leader_move_tells_no_more(edit here: Game, edit there: Game, move: LeaderMove) -> Bool
    fails nothing {
  claim result

  if here.knowledge() != there.knowledge() { return true }
  hear_leader_move(edit here, move) == hear_leader_move(edit there, move)
    or (move is :home and here.knowledge() != there.knowledge())
}

pub fn a_step_tells_no_more(edit here: Game, edit there: Game) -> Bool fails nothing {
  claim result

  if here.knowledge() != there.knowledge() { return true }
  here.advance().follower == there.advance().follower or here.knowledge() != there.knowledge()
}
