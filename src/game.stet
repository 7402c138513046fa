// One pair's game on one map: what each player may do, and what each is told.
part practice, privacy_proofs

import ./atlas { MapNumber, Puzzle }
import ./board { Score }
import ./command { FollowerMove, LeaderMove, Role, refuse }
import ./lone_ant { Trip }
import ./meadow { Heading, Meadow, Place, Pose }
import ./old_ant
import ./pictures
import ./replay { Release }
import ./rulebook { Rulebook }
import ./sight { Glimpse }
import ./tandem { Tandem }

pub type Game {
  puzzle: Frozen<Puzzle>,
  run: Tandem,
  visited: List<Place>,         // Each place where the pair has stood, on any route.
  lesson: List<Place>? = none,  // The last route by which the pair reached the food.
  book: Rulebook = Rulebook(),
  last_release: Release? = none,
  practice: Role? = none,       // The part of a player who practices. The old ant has the other.
  is_answer_due: Bool = false,  // The old ant has been led to the food, and has yet to speak.
}
  // The pair's path goes from the nest one square at a time, and never onto a rock.
  claim @run.is_sound(@puzzle.field)

  // A lesson, which is what lets the follower release an ant, is a whole route to the food.
  claim if @lesson is some(route) {
    tandem.is_route(@puzzle.field, route) and route.last() == @puzzle.field.food
  }

  // Only a step makes a lesson, only the follower changes the rules, and nothing changes the map.
  claim every method except [advance] { @lesson == old @lesson }
  claim every method except [play_follower] { @book == old @book }
  claim every method { identical(@puzzle, old @puzzle) }

  // Every game begins at the nest.
  claim @visited.has(@puzzle.field.nest)
  claim if @last_release is some(release) { release.visited.has(@puzzle.field.nest) }

  // Only a step shows the follower new ground, and only the follower's moves make a release.
  claim every method except [advance] { @visited == old @visited }
  claim every method except [play_follower, release] { @last_release == old @last_release }

  // The old ant owes an answer only to a leader who is still at the food.
  claim if @is_answer_due {
    @practice == :leader and @lesson == @run.walked and @run.has_arrived(@puzzle.field)
  }

  // Practice stays practice.
  claim every method { @practice == old @practice }

// A score, with the map that it was earned on. Only a release makes one, and the boards take
// nothing else.
pub type Feat { pub readonly map: MapNumber, pub readonly score: Score, game: ProofOnly<Game> }
  claim @map == @game.puzzle.number and @game.lesson is not none and is_score_of(@game, @score)

  // So practice never changes a board.
  claim @game.practice is none

// An empty text tells that player nothing. There's a feat if a lone ant has just found the food,
// unless it was practice.
pub data News { leader: Text = "", follower: Text = "", feat: Feat? = none }

pub fn Game.new(take puzzle: Puzzle, practice: Role? = none) -> Game {
  claim result.lesson is none and result.book.rules.is_empty() and result.practice == practice
  claim result.run.is_paused == (practice == :follower)
  claim result.last_release is none and result.visited == [puzzle.field.nest]

  run = if practice == :follower { old_ants_run(puzzle) } else { Tandem(puzzle.field) }
  Game { puzzle: Frozen.of(puzzle), run, visited: [run.pose.place], practice }
}

pub fn Game.map_number(self) -> MapNumber { @puzzle.number }

pub fn Game.leader_view(self) -> Text {
  route = @run.walked + @run.plan.map(pose => pose.place)
  """
    Map {@puzzle.number}. Par is {@puzzle.par()} steps. You're the arrow, and north is up.
    {pictures.overview(@puzzle.field, route, @run.pose)}
    {pictures.legend()}
    """
}

fn Game.glimpse(self) -> Glimpse { sight.glimpse(@puzzle.field, @run.pose) }

pub fn Game.opening(self, leader: Str, follower: Str) -> News {
  News {
    leader: """
      {follower} is right behind you. Choose a path to F, as in walk e4 n2 e3, or ask for a hint.
      They get {rulebook.allowance} rules, so turn only on a landmark or in front of a rock.
      """,
    follower: """
      You follow {leader} on map {@puzzle.number}. Notice where they turn!
      {pictures.close_up(@glimpse())}
      {pictures.legend()}
      Press Enter to tap for a pause and a look around.
      """,
  }
}

// ## The leader's moves

pub fn Game.play_leader(edit self, move: LeaderMove) -> News {
  // The leader can't end a pause, or move the pair during one.
  claim if old @run.is_paused { @run.is_paused and @run.pose == old @run.pose }

  // The follower isn't told of a path, or that the leader has looked at the map.
  claim if succeeds and move is :map | :hint | :walk(_) { result.follower == "" }

  // The plan changes only as the leader asks, and only the food cuts a path short.
  spec field = (old @puzzle).field
  spec planned = old @run.plan

  claim match move {
    :walk(path) if succeeds => planned.size <= @run.plan.size <= planned.size + path.size
      and @run.plan[..planned.size] == planned
      and (every i in planned.size..@run.plan.size {
        @run.plan[i].heading == path[i - planned.size]
      })
      and (@run.plan.size == planned.size + path.size or @run.plan.last()?.place == field.food)
    :stop | :home if succeeds => @run.plan.is_empty()
    else => @run.plan == planned
  }

  claim @run.pose == if succeeds and move is :home { field.start() } else { old @run.pose }

  // A move is refused only for these reasons.
  spec start = (planned.last() else old @run.pose).place

  claim if fails {
    match move {
      :walk(path) => start == field.food
        or (old @run.walked).size + planned.size + path.size > tandem.max_steps
        or any step in 1..=path.size { tandem.end_of(field, start, path, step) is none }
      :home => old @run.is_paused
      :map | :hint | :stop => false
    }
  }

  match move {
    :map => News { leader: @leader_view() }
    :hint => News { leader: @hint() }
    :walk(path) => @walk(path)
    :stop => {
      follower: Text = if @run.plan.is_empty() { "" } else { "Your leader stops." }
      @run.drop_plan()
      News { leader: @leader_view(), follower }
    }
    :home => {
      if not @run.go_home(@puzzle.field) { refuse("Your follower has tapped. Wait for their go.") }
      @is_answer_due = false
      News { leader: @leader_view(), follower: @back_at_nest() }
    }
  }
}

fn Game.back_at_nest(self) -> Text {
  "Your leader takes you back to the nest.\n{pictures.close_up(@glimpse())}"
}

fn Game.hint(self) -> Text {
  trip = @puzzle.known_trip()
  """
    {pictures.overview(@puzzle.field, trip.places(), none)}
    This route from the nest fits in the rules and makes par: walk {command.path_in_words(trip.path())}
    """
}

fn Game.walk(edit self, path: [Heading]) -> News {
  @run.extend_plan(@puzzle.field, path) catch problem {
    match problem {
      :blocked(step) => refuse("Step {step} of that path hits a rock, so none of it was added.")
      :too_long => refuse("A run can't be over {tandem.max_steps} steps. Type home to start again.")
      :ends_at_food => refuse("Your path already ends at the food. Type home to start again.")
    }
  }

  status = if @run.is_paused {
    "You'll set off when your follower says go."
  } else {
    "On your way."
  }

  News { leader: "{@leader_view()}\n{status}" }
}

// ## The follower's moves

pub fn Game.play_follower(edit self, move: FollowerMove) -> News {
  // A tap is always heeded, and only go ends the pause.
  claim if move is :tap { @run.is_paused }
  claim if old @run.is_paused and move is not :go { @run.is_paused }
  claim @run.pose == old @run.pose and @run.plan == old @run.plan

  // The rules change only as the follower asks.
  spec written = old @book.rules

  claim match move {
    :write(rule) if succeeds => @book.rules.has(rule)
      and every other in written { other.trigger == rule.trigger or @book.rules.has(other) }
      and every other in @book.rules { other == rule or written.has(other) }
    :erase(number) if succeeds =>
      1 <= number <= written.size and @book.rules == written[..number - 1] + written[number..]
    else => @book.rules == written
  }

  // A move is refused only for these reasons.
  claim fails == match move {
    :tap | :rules => false
    :go => not old @run.is_paused
    :write(rule) =>
      written.size == rulebook.allowance and written.all(other => other.trigger != rule.trigger)
    :erase(number) => not (1 <= number <= written.size)
    :release => @lesson is none
    :replay => old @last_release is none
  }

  claim if move is :go { not @run.is_paused }

  // Each release replaces the one that's replayed, and nothing else does.
  claim if succeeds and move is :release {
    @last_release == Release { book: @book, visited: @visited }
  } else {
    @last_release == old @last_release
  }

  // A replay changes nothing, and the leader hears nothing of it.
  claim if move is :replay { identical(self, old self) }
  claim if succeeds and move is :replay { result.leader == "" and result.feat is none }

  // Only a release earns a score. Outside practice, it does whenever the rules get an ant to the
  // food.
  claim if succeeds and result.feat is some(feat) {
    move is :release and feat.map == @puzzle.number and is_score_of(self, feat.score)
  }

  claim if succeeds and @practice is not none { result.feat is none }
  claim if succeeds and move is :release and result.feat is none and @practice is none {
    every count: Int { not is_at_food(self, count) }
  }

  match move {
    :tap => @tap()
    :go => {
      if not @run.is_paused { refuse("You haven't asked for a pause.") }
      @run.resume()
      News { leader: "Your follower is ready to go on.", follower: "You're ready to go on." }
    }
    :write(rule) => {
      if not @book.write(rule) {
        refuse("You have all {rulebook.allowance} rules. Type erase and a number to make room.")
      }

      News { follower: @book.listing() }
    }
    :erase(number) => {
      if not @book.erase(number) { refuse("There's no rule {number}.") }
      News { follower: @book.listing() }
    }
    :rules => News { follower: @book.listing() }
    :release => @release()
    :replay => News { follower: @replay() }
  }
}

const prompt_to_go = "Type go when you're ready."

fn Game.tap(edit self) -> News {
  view = pictures.close_up(@glimpse())
  if @run.is_paused { return News { follower: view } }

  @run.pause()
  News {
    leader: "Tap tap! Your follower asks for a pause, after {steps(@run.walked.size)}.",
    follower: "You tap, and your leader waits.\n{view}\n{prompt_to_go}",
  }
}

// ## Releasing an ant

fn Game.release(edit self) -> News {
  // It's recorded for a replay, unless it's refused.
  claim if succeeds {
    @last_release == Release { book: @book, visited: @visited }
  } else {
    @last_release == old @last_release
  }

  claim if succeeds and result.feat is some(feat) {
    feat.map == @puzzle.number and is_score_of(self, feat.score)
  }

  // Outside practice, rules that get there always earn one.
  claim fails == (@lesson is none)
  claim if succeeds and result.feat is none and @practice is none {
    every count: Int { not is_at_food(self, count) }
  }

  lesson = @lesson else refuse("Your leader has to show you the food first.")
  @last_release = Release { book: @book, visited: @visited }
  trip = lone_ant.walk(@puzzle.field, @book)
  News {
    leader: @report_to_leader(@book, trip),
    follower: @report(trip, comparison(trip, lesson)),
    feat: @feat(trip),
  }
}

// What a trip by the follower's rules has earned.
fn Game.feat(self, trip: Trip) -> Feat? {
  proved require @lesson is not none and trip == lone_ant.walk(@puzzle.field, @book)

  if trip.ending is :lost or @practice is not none { return none }
  score = Score { steps: trip.steps(), rules: @book.rules.size }
  Feat { map: @puzzle.number, score, game: proof_only(self) }
}

// A score is the number of steps that a lone ant takes to first reach the food by these rules.
spec fn is_score_of(game: Game, score: Score) -> Bool {
  score.rules == game.book.rules.size
    and is_at_food(game, score.steps)
    and every earlier in 0..score.steps { not is_at_food(game, earlier) }
}

spec fn is_at_food(game: Game, count: Int) -> Bool {
  lone_ant.ant_after(game.puzzle.field, game.book, count).pose.place == game.puzzle.field.food
}

fn Game.replay(self) -> Text {
  release = @last_release else refuse("Release an ant first.")
  trip = lone_ant.walk(@puzzle.field, release.book)
  "{release.in_words(@puzzle.field)}\n{@verdict(trip)}"
}

// Only the leader is shown the ant's trail.
fn Game.report_to_leader(self, book: Rulebook, trip: Trip) -> Text {
  trail = pictures.overview(@puzzle.field, trip.places(), trip.last_ant().pose)
  "{book.listing()}\n{trail}\n{@report(trip, "To show another route, type home.")}"
}

// Both players hear how the trip ended, and then a remark that's meant for one of them.
fn Game.report(self, trip: Trip, remark: Str) -> Text {
  told: Text = "A new ant sets out by the rules alone...\n{@verdict(trip)}\n{remark}"
  if trip.ending is :fed and @practice is not none { "{told}\n{unranked}" } else { told }
}

fn Game.verdict(self, trip: Trip) -> Text {
  match trip.ending {
    :fed => "It finds the food in {steps(trip.steps())}! Par is {@puzzle.par()}."
    :lost => {
      first = trip.trail.find(trip.last_ant()) else panic("the last ant is on the trail")
      "It's lost in a loop: step {trip.steps()} has the same place, heading and mood as step {first}."
    }
  }
}

// Tells the follower which step to think again about, without showing it any more of the map.
fn comparison(trip: Trip, lesson: [Place]) -> Text {
  step = first_stray_step(trip, lesson) else return "It never left your leader's route."
  "It left your leader's route at step {step}."
}

// The first step of the lesson that the ant didn't take. Steps count from 1, as they did for the
// pair, so the ant's wasted ones are left out.
fn first_stray_step(trip: Trip, lesson: [Place]) -> Int? {
  spec moved = trip.moves()
  spec shared_steps = min(moved.size, lesson.size)
  spec is_stuck = trip.steps() > 0 and trip.is_wasted(trip.steps())

  // The ant went somewhere else at that step, or it ended its trip against a rock.
  claim if result is some(step) {
    (1 <= step <= shared_steps and moved[step - 1].place != lesson[step - 1])
      or (is_stuck and step == shared_steps + 1)
  } else {
    not is_stuck
  }

  claim every i in 0..(if result is some(step) { step - 1 } else { shared_steps }) {
    moved[i].place == lesson[i]
  }

  moves = trip.moves()
  compared = min(moves.size, lesson.size)
  for index in 0..compared {
    if moves[index].place != lesson[index] { return index + 1 }
  }

  if trip.steps() > 0 and trip.is_wasted(trip.steps()) { compared + 1 } else { none }
}

fn steps(count: Int) -> Text { count.with_noun("step", "steps") }

// ## Time

pub fn Game.is_moving(self) -> Bool { @run.is_moving() }

// Moves the pair one step along the leader's path, unless they're paused or at its end.
pub fn Game.advance(edit self) -> News {
  claim if old @run.is_paused { @run.is_paused and @run.pose == old @run.pose }

  // Only a step that reaches the food makes a new lesson.
  claim if old @run.is_moving() and @run.pose.place == @puzzle.field.food {
    @lesson == @run.walked
  } else {
    @lesson == old @lesson
  }

  // A step adds just the place where it lands to those that the pair has visited.
  claim every place: Place {
    @visited.has(place)
      == ((old @visited).has(place) or (old @run.is_moving() and place == @run.pose.place))
  }

  // The old ant is asked about each lesson that it's given.
  claim if @practice == :leader and old @run.is_moving() and @run.pose.place == @puzzle.field.food {
    @is_answer_due
  }

  // A pair that's free to move takes the next step of its plan.
  claim if old @run.is_moving() {
    [@run.pose] + @run.plan == old @run.plan
  } else {
    @run == old @run
  }

  turn = @run.advance() else return News {}
  @visited.push_unique(@run.pose.place)
  count = @run.walked.size
  stride = "Step {count}: {pictures.stride(turn, @glimpse().surroundings())}"
  if @run.has_arrived(@puzzle.field) {
    @lesson = @run.walked
    @is_answer_due = @practice == :leader
    return News {
      leader: "You reach the food in {steps(count)}. Now it's up to your follower's rules.",
      follower: """
        {stride}
        Food! Now write up to {rulebook.allowance} rules that would bring a new ant here, and type release.
        {command.rule_grammar}
        """,
    }
  }

  if @run.is_moving() { return News { follower: stride } }
  News {
    leader: "You've come to the end of your path, after {steps(count)}. Where next?",
    follower: "{stride}\nYour leader stops.",
  }
}
