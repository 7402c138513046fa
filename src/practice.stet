// A game for one, in which the server plays the other part as "the old ant".
part of game

const unranked = "That was practice, so it isn't on the board."

pub fn Game.for_practice(take puzzle: Puzzle, role: Role) -> Game {
  claim result.lesson is none and result.book.rules.is_empty() and result.practice == role
  claim result.run.is_paused == (role is :follower)

  run = if role is :follower { old_ants_run(puzzle) } else { Tandem(puzzle.field) }
  Game { puzzle: Frozen.of(puzzle), run, practice: role }
}

pub fn Game.practice_opening(self) -> News {
  News { follower: "{@opening("the old ant", "").follower}\n{prompt_to_go}\n{home_tip}" }
}

// ## The old ant leads

const prompt_to_go = "Type go when you're ready."
const home_tip = "Later, you can type home to be led again."

// The follower's `home`, which only the old ant heeds.
pub fn Game.lead_again(edit self) -> News {
  // It can't end a pause, or move the pair during one.
  claim fails == (@practice != :follower or old @run.is_paused)
  claim if fails { @run == old @run }
  claim if succeeds { @run.is_paused and @run.pose == @puzzle.field.start() }

  if @practice != :follower { refuse("Only the leader can do that.") }
  if @run.is_paused { refuse("You're in a pause. Type go first.") }
  @run = old_ants_run(@puzzle)
  News { follower: "{@back_at_nest()}\n{prompt_to_go}" }
}

// The old ant waits at the nest, with the hint's route for its plan.
fn old_ants_run(puzzle: Puzzle) -> Tandem {
  claim result.is_sound(puzzle.field)
  claim result.is_paused and result.pose == puzzle.field.start() and result.walked.is_empty()

  var run = Tandem(puzzle.field)
  run.extend_plan(puzzle.field, puzzle.known_trip().path()) catch _ {
    panic("a pair can walk the hint's route")
  }

  run.pause()
  run
}
