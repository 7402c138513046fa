// A tandem run: the pair walks the leader's path a step at a time, and the follower can pause it.
import ./meadow { Column, Heading, Meadow, Place, Pose, Row, Turn, turned }

pub const max_steps = 1000

pub type Tandem {
  pub readonly pose: Pose,
  pub readonly walked: List<Place> = [],  // Where each step so far landed.
  pub readonly plan: List<Pose> = [],     // Where each step to come will land.
  pub readonly is_paused: Bool = false,
}
  claim @walked.size + @plan.size <= max_steps

  // Nothing moves a pair that's paused.
  claim every method {
    if old @is_paused { @pose == old @pose and @walked == old @walked }
  }

pub fn Tandem.new(field: Meadow) -> Tandem { Tandem { pose: field.start() } }

pub fn Tandem.is_moving(self) -> Bool { not @is_paused and not @plan.is_empty() }

pub fn Tandem.has_arrived(self, field: Meadow) -> Bool { @pose.place == field.food }

// ## What a path is

// A step goes to the next square, never onto a rock, and never on from the food.
pub spec fn is_step(field: Meadow, from: Place, to: Place) -> Bool {
  (to.x - from.x).abs() + (to.y - from.y).abs() == 1
    and field.ground(to) is not :rock
    and from != field.food
}

// Whether these are the places where successive steps from the nest land.
pub spec fn is_route(field: Meadow, route: [Place]) -> Bool {
  every i in 0..route.size {
    is_step(field, if i == 0 { field.nest } else { route[i - 1] }, route[i])
  }
}

// The pair faces the way that it has just stepped, so the turns that the follower is told are true.
pub spec fn is_stride(field: Meadow, from: Pose, to: Pose) -> Bool {
  is_step(field, from.place, to.place)
    and to.place.x == from.place.x + to.heading.dx
    and to.place.y == from.place.y + to.heading.dy
}

// The pair has come from the nest by steps, and its plan goes on by steps from where it is.
pub spec fn Tandem.is_sound(self, field: Meadow) -> Bool {
  is_route(field, @walked)
    and @pose.place == (@walked.last() else field.nest)
    and every i in 0..@plan.size {
      is_stride(field, if i == 0 { @pose } else { @plan[i - 1] }, @plan[i])
    }
}

// Where the first `count` steps of a path end, or none if one of them hits a rock or the edge.
pub spec fn end_of(field: Meadow, start: Place, path: [Heading], count: Int) -> Place? {
  if count <= 0 { return start }
  heading = try path.get(count - 1)
  from = try end_of(field, start, path, count - 1)
  to = Place { x: try Column.of(from.x + heading.dx), y: try Row.of(from.y + heading.dy) }
  if field.ground(to) is :rock { none } else { to }
}

// ## The leader

// `blocked` holds which of the new steps hits a rock, counting from 1.
pub type PathError = blocked(Int) | too_long | ends_at_food

// Adds steps to the end of the plan: all of them as far as the food, or none.
pub fn Tandem.extend_plan(edit self, field: Meadow, headings: [Heading]) {
  claim @is_paused == old @is_paused
  claim if fails { @plan == old @plan }
  claim if (old self).is_sound(field) { @is_sound(field) }

  // The new steps are the ones that the leader chose, and only the food cuts them short.
  spec start = ((old @plan).last() else old @pose).place
  spec planned = (old @plan).size

  claim if succeeds {
    planned <= @plan.size <= planned + headings.size
      and @plan[..planned] == old @plan
      and (every i in planned..@plan.size { @plan[i].heading == headings[i - planned] })
      and (@plan.size == planned + headings.size or @plan.last()?.place == field.food)
  }

  // A path is refused only for the reason that's given.
  claim if fails PathError.ends_at_food { start == field.food }
  claim if fails PathError.too_long { @walked.size + planned + headings.size > max_steps }
  claim if fails PathError.blocked(step) {
    1 <= step <= headings.size
      and end_of(field, start, headings, step - 1) is not none
      and end_of(field, start, headings, step) is none
  }

  var last = @plan.last() else @pose
  if last.place == field.food { fail PathError.ends_at_food }

  var added = List<Pose>()
  for index, heading in headings {
    invariant added.size == index and last == (added.last() else @plan.last() else @pose)
    invariant last.place != field.food and end_of(field, start, headings, index) == last.place
    invariant every i in 0..index {
      added[i].heading == headings[i]
        and is_stride(field, if i == 0 { @plan.last() else @pose } else { added[i - 1] }, added[i])
    }

    place = field.ahead(Pose { place: last.place, heading }) else fail PathError.blocked(index + 1)
    last = Pose { place, heading }
    added.push(last)
    if place == field.food { break }
  }

  if @walked.size + @plan.size + added.size > max_steps { fail PathError.too_long }
  @plan.append(added)
}

pub fn Tandem.drop_plan(edit self) {
  claim @is_paused == old @is_paused
  claim @plan.is_empty()

  @plan.clear()
}

// Starts again from the nest. Returns false if the pair is paused.
pub fn Tandem.go_home(edit self, field: Meadow) -> Bool {
  claim @is_paused == old @is_paused
  claim result == not @is_paused
  claim if result {
    @pose == field.start() and @walked.is_empty() and @plan.is_empty()
  }

  if @is_paused { return false }
  self = Tandem(field)
  true
}

// ## The follower

pub fn Tandem.pause(edit self) {
  claim @is_paused and @plan == old @plan

  @is_paused = true
}

pub fn Tandem.resume(edit self) {
  claim not @is_paused and @plan == old @plan

  @is_paused = false
}

// ## Time

// Takes the next step if there's one to take, and returns the turn that began it.
pub fn Tandem.advance(edit self) -> Turn? {
  claim @is_paused == old @is_paused
  claim (result is not none) == (not old @is_paused and old @plan.size > 0)
  claim if result is some(turn) {
    [@pose] + @plan == old @plan and @pose.heading == turned(old @pose.heading, turn)
  }

  if not @is_moving() { return none }
  next = @plan.remove(0)
  turn = Turn.all.first_where(turn => turned(@pose.heading, turn) == next.heading)
    else panic("some turn leads to each heading")
  @pose = next
  @walked.push(next.place)
  turn
}
