// A tandem run: the pair walks the leader's path a step at a time, and the follower can pause it.
import ./meadow { Heading, Meadow, Place, Pose, Turn, turned }

pub const max_steps = 1000

pub type Tandem {
  pub readonly pose: Pose,
  pub readonly walked: List<Place> = [],  // Where each step so far landed.
  pub readonly plan: List<Pose> = [],     // Where each step to come will land.
  pub readonly is_paused: Bool = false,
}
  claim @walked.size + @plan.size <= max_steps

  // Nothing moves a pair that's paused.
  claim every method {
    if old @is_paused { @pose == old @pose and @walked == old @walked }
  }

pub fn Tandem.new(field: Meadow) -> Tandem { Tandem { pose: field.start() } }

pub fn Tandem.is_moving(self) -> Bool { not @is_paused and not @plan.is_empty() }

pub fn Tandem.has_arrived(self, field: Meadow) -> Bool { @pose.place == field.food }

// ## The leader

// `blocked` holds which of the new steps hits a rock, counting from 1.
pub type PathError = blocked(Int) | too_long | ends_at_food

// Adds steps to the end of the plan: all of them as far as the food, or none.
pub fn Tandem.extend_plan(edit self, field: Meadow, headings: [Heading]) {
  claim @is_paused == old @is_paused
  claim if fails { @plan == old @plan }

  var last = @plan.last() else @pose
  if last.place == field.food { fail PathError.ends_at_food }

  var added = List<Pose>()
  for index, heading in headings {
    place = field.ahead(Pose { place: last.place, heading }) else fail PathError.blocked(index + 1)
    last = Pose { place, heading }
    added.push(last)
    if place == field.food { break }
  }

  if @walked.size + @plan.size + added.size > max_steps { fail PathError.too_long }
  @plan.append(added)
}

pub fn Tandem.drop_plan(edit self) {
  claim @is_paused == old @is_paused

  @plan.clear()
}

// Starts again from the nest. Returns false if the pair is paused.
pub fn Tandem.go_home(edit self, field: Meadow) -> Bool {
  claim @is_paused == old @is_paused

  if @is_paused { return false }
  self = Tandem(field)
  true
}

// ## The follower

pub fn Tandem.pause(edit self) {
  claim @is_paused and @plan == old @plan

  @is_paused = true
}

pub fn Tandem.resume(edit self) {
  claim not @is_paused and @plan == old @plan

  @is_paused = false
}

// ## Time

// Takes the next step if there's one to take, and returns the turn that began it.
pub fn Tandem.advance(edit self) -> Turn? {
  claim @is_paused == old @is_paused
  claim (result is not none) == (not old @is_paused and old @plan.size > 0)
  claim if result is some(turn) {
    [@pose] + @plan == old @plan and @pose.heading == turned(old @pose.heading, turn)
  }

  if not @is_moving() { return none }
  next = @plan.remove(0)
  turn = Turn.all.first_where(turn => turned(@pose.heading, turn) == next.heading)
    else panic("some turn leads to each heading")
  @pose = next
  @walked.push(next.place)
  turn
}
