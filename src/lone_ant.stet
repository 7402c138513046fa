// Walks a new ant by a rulebook alone.
import ./meadow { Heading, Meadow, Place, Pose, turned }
import ./rulebook { Mood, Rulebook }

// Everything about an ant that can change: its place, its heading and its memory.
pub data Ant { pose: Pose, mood: Mood }

pub type Ending = fed | lost

// The trail has the ant as it left the nest, and again after each step.
pub data Trip { trail: List<Ant>, ending: Ending } where trail.size > 0

pub fn Trip.steps(self) -> Size { @trail.size - 1 }

pub fn Trip.last_ant(self) -> Ant { @trail[@steps()] }

// Where each step landed.
pub fn Trip.places(self) -> List<Place> { @trail[1..].map(ant => ant.pose.place) }

// Whether a step went nowhere, because a rock was in the way. Steps count from 1.
pub fn Trip.is_wasted(self, number: Int) -> Bool {
  @trail[number].pose.place == @trail[number - 1].pose.place
}

// The ant's pose after each step that wasn't wasted.
pub fn Trip.moves(self) -> List<Pose> {
  var moves = List<Pose>()
  for number in 1..@trail.size {
    if not @is_wasted(number) { moves.push(@trail[number].pose) }
  }

  moves
}

pub fn Trip.path(self) -> List<Heading> { @moves().map(pose => pose.heading) }

pub fn hatch(field: Meadow) -> Ant {
  // A new ant knows nothing of where the food is.
  claim result.pose.place == field.nest and result.pose.heading is :east and result.mood is :calm

  Ant { pose: field.start(), mood: :calm }
}

// The ant turns as its rules say, and then steps forward. If it's blocked, the step is wasted.
pub fn step(field: Meadow, book: Rulebook, ant: Ant) -> Ant {
  spec decided = book.decide(field.sense(ant.pose), ant.mood)

  claim result.pose.heading == turned(ant.pose.heading, decided.turn)
  claim result.mood == decided.mood

  // It moves exactly when it can, and only to the square that it's facing.
  spec faced = ant.pose.place.moved(result.pose.heading.dx, result.pose.heading.dy)

  claim if faced is some(next) and field.ground(next) is not :rock {
    result.pose.place == next
  } else {
    result.pose.place == ant.pose.place
  }

  decision = book.decide(field.sense(ant.pose), ant.mood)
  facing = Pose { place: ant.pose.place, heading: turned(ant.pose.heading, decision.turn) }
  place = field.ahead(facing) else facing.place
  Ant { pose: Pose { ..facing, place }, mood: decision.mood }
}

// The ant after `steps` steps, if nobody ever stopped it.
pub spec fn ant_after(field: Meadow, book: Rulebook, steps: Int) -> Ant {
  if steps <= 0 { hatch(field) } else { step(field, book, ant_after(field, book, steps - 1)) }
}

pub fn walk(field: Meadow, book: Rulebook) -> Trip {
  claim terminates

  // The trail is the one that the rules give, and it stops at the first arrival at the food.
  claim every i in 0..result.trail.size { result.trail[i] == ant_after(field, book, i) }
  claim every i in 0..result.steps() { result.trail[i].pose.place != field.food }
  claim (result.ending is :fed) == (result.trail[result.steps()].pose.place == field.food)

  // An ant is lost only when its place, heading and memory all repeat, and at the first repeat.
  claim if result.ending is :lost {
    any i in 0..result.steps() { result.trail[i] == result.trail[result.steps()] }
  }

  claim result.trail[..result.steps()].all_distinct(ant => ant)

  // A lost ant would never have found the food, however long it had been given.
  claim if result.ending is :lost {
    every steps: Int { ant_after(field, book, steps).pose.place != field.food }
  }

  var earlier = List<Ant>(), ant = hatch(field)
  while ant.pose.place != field.food and not earlier.has(ant) {
    invariant ant == ant_after(field, book, earlier.size)

    // No ant is listed twice, so the list can't outgrow the number of different ants.
    invariant earlier.all_distinct(past => past)
    decreases ant_count - earlier.size

    earlier.push(ant)
    proof pigeonhole_in_range(earlier, past => ant_number(past), 0, ant_count)
    ant = step(field, book, ant)
  }

  if ant.pose.place == field.food { return Trip { trail: earlier + [ant], ending: :fed } }

  prove every steps: Int { earlier.has(ant_after(field, book, steps)) } by {
    a_loop_is_never_left(field, book, earlier, steps)
  }

  Trip { trail: earlier + [ant], ending: :lost }
}

// There are only so many different ants, which is why every walk ends.
pub const ant_count = meadow.width * meadow.height * 4 * 3

pub fn ant_number(ant: Ant) -> Int {
  ((ant.pose.place.y * meadow.width + ant.pose.place.x) * 4 + Int(ant.pose.heading)) * 3
    + Int(ant.mood)
}

proof fn a_loop_is_never_left(field: Meadow, book: Rulebook, earlier: [Ant], steps: Int) {
  require every i in 0..earlier.size { earlier[i] == ant_after(field, book, i) }
  require earlier.has(ant_after(field, book, earlier.size))

  claim earlier.has(ant_after(field, book, steps))

  if steps > 0 {
    a_loop_is_never_left(field, book, earlier, steps - 1)
    i = earlier.find(ant_after(field, book, steps - 1)) else 0
    prove ant_after(field, book, steps) == ant_after(field, book, i + 1)
  }
}

// Two ants that feel the same things act the same, wherever they are and wherever the food is.
pub proof fn only_senses_matter(book: Rulebook, here: Meadow, a: Ant, there: Meadow, b: Ant) {
  require here.sense(a.pose) == there.sense(b.pose), a.mood == b.mood

  claim step(here, book, a).mood == step(there, book, b).mood
  claim (Int(step(here, book, a).pose.heading) - Int(a.pose.heading)).floor_mod(4)
    == (Int(step(there, book, b).pose.heading) - Int(b.pose.heading)).floor_mod(4)
}
