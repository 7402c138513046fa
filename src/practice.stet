// A game for one, in which the server plays the other part as "the old ant".
part of game

const unranked = "That was practice, so it isn't on the board."

pub fn Game.practice_opening(self) -> News {
  news = @opening(leader: "the old ant", follower: "The old ant")
  if @practice == :leader { return News { leader: "{@leader_view()}\n{news.leader}" } }
  News { follower: "{news.follower}\n{prompt_to_go}\n{home_tip}" }
}

// ## The old ant leads

const home_tip = "Later, you can type home to be led again."

// Any follower may type one of the leader's moves. Only the old ant heeds one, and only `home`.
pub fn Game.ask_leader(edit self, move: LeaderMove) -> News {
  // It can't end a pause, or move the pair during one.
  claim fails == (@practice != :follower or move is not :home or old @run.is_paused)
  claim if fails { @run == old @run }
  claim if succeeds { @run.is_paused and @run.pose == @puzzle.field.start() }

  if @practice != :follower or move is not :home { refuse("Only the leader can do that.") }
  if @run.is_paused { refuse("You're in a pause. Type go first.") }
  @run = old_ants_run(@puzzle)
  News { follower: "{@back_at_nest()}\n{prompt_to_go}" }
}

// The old ant waits at the nest, with the hint's route for its plan.
fn old_ants_run(puzzle: Puzzle) -> Tandem {
  claim result.is_sound(puzzle.field)
  claim result.is_paused and result.pose == puzzle.field.start() and result.walked.is_empty()

  var run = Tandem(puzzle.field)
  run.extend_plan(puzzle.field, puzzle.known_trip().path()) catch _ {
    panic("a pair can walk the hint's route")
  }

  run.pause()
  run
}

// ## The old ant follows

// Thinking takes too long to do in a game's move, so it's done on a copy of what it needs.
pub data Question { field: Meadow, route: List<Place> }

pub type Thought { question: Question, answer: old_ant.Answer }
  claim old_ant.is_right(@question.field, @question.route, @answer)

pub fn Question.ponder(self) -> Thought {
  claim result.question == self

  Thought { question: self, answer: old_ant.think(@field, @route) }
}

// What the old ant has yet to answer, if anything.
pub fn Game.question(self) -> Question? {
  if @is_answer_due { Question { field: @puzzle.field, route: @run.walked } } else { none }
}

pub fn Game.hear_old_ant(edit self, thought: Thought) -> News fails nothing {
  // An answer is dropped unless it's about the route that the pair has just walked, and is the
  // first to come.
  claim if (old self).question() != thought.question { result.leader == "" }
  claim if result.leader != "" { @question() is none }
  claim result.follower == "" and result.feat is none and @run == old @run

  // Otherwise the leader is given it, and it's right for their own map and route.
  claim if (old self).question() == thought.question {
    old_ant.is_right(@puzzle.field, @run.walked, thought.answer)
      and result.leader == (old self).answer_in_words(thought.answer)
  }

  if @question() != thought.question { return News {} }
  leader = @answer_in_words(thought.answer)
  @is_answer_due = false
  News { leader }
}

// The old ant's rules are reported just as a human follower's are at a release.
fn Game.answer_in_words(self, answer: old_ant.Answer) -> Text {
  match answer {
    :rules(book) => @report_to_leader(book, lone_ant.walk(@puzzle.field, book))
    :stumped(step) => @stumped_at(step)
  }
}

fn Game.stumped_at(self, step: Int) -> Text {
  kept = @run.walked[..step - 1]
  """
    The old ant is stumped: no {rulebook.allowance} rules keep to your route as far as step {step}.
    {pictures.overview(@puzzle.field, kept, pose_after(@puzzle.field, kept))}
    The arrow is where that step begins. To try another route, type home.
    """
}

// Where a pair is after these steps from the nest, and the way that the last one left it facing.
fn pose_after(field: Meadow, route: [Place]) -> Pose {
  place = route.last() else return field.start()
  from = route.get(route.size - 2) else field.nest
  heading = Heading.all.first_where(heading => from.moved(heading.dx, heading.dy) == place)
    else panic("each step goes to the next square")
  Pose { place, heading }
}
