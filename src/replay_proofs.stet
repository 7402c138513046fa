// Proves that a replay gives away no square that was never near the follower. The server never runs
// this code.
part of replay

// The length of the trip is no secret, since the release has told it.
pub proof fn unseen_squares_are_hidden(here: Meadow, there: Meadow, release: Release) {
  require look_alike(here, there, release.visited), release.visited.has(here.nest)
  require lone_ant.walk(here, release.book).steps() == lone_ant.walk(there, release.book).steps()

  claim release.in_words(here) == release.in_words(there)

  spec told = min(release.retell(here).steps.size, release.retell(there).steps.size)
  ants_in_sight_agree(here, there, release, told + 1)
  prove release.retell(here).steps.size == release.retell(there).steps.size
  prove every i in 0..told {
    release.retell(here).steps[i] == release.retell(there).steps[i]
  } by {
    ants_in_sight_agree(here, there, release, i)
    a_step_in_sight_agrees(here, there, release, ant_after(here, release.book, i))
  }
}

proof fn ants_in_sight_agree(here: Meadow, there: Meadow, release: Release, count: Int) {
  require look_alike(here, there, release.visited), release.visited.has(here.nest)
  require every i in 0..count - 1 { release.is_in_sight(ant_after(here, release.book, i + 1)) }

  claim ant_after(here, release.book, count) == ant_after(there, release.book, count)

  if count > 0 {
    ants_in_sight_agree(here, there, release, count - 1)
    a_step_in_sight_agrees(here, there, release, ant_after(here, release.book, count - 1))
  }
}

proof fn a_step_in_sight_agrees(here: Meadow, there: Meadow, release: Release, ant: Ant) {
  require look_alike(here, there, release.visited), release.is_in_sight(ant)

  spec next = lone_ant.step(here, release.book, ant)

  claim next == lone_ant.step(there, release.book, ant)
  claim if release.is_in_sight(next) {
    next_step(here, release.book, ant) == next_step(there, release.book, ant)
  }

  sight.seen_squares_agree(here, there, release.visited, ant.pose)
  if release.is_in_sight(next) {
    sight.seen_squares_agree(here, there, release.visited, next.pose)
  }
}
