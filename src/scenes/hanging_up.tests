// A player who hangs up is gone within five seconds, whatever is keeping their connection busy.
import server/scenarios { close, set_disk_fault, wait, write_bytes_until }
import ./helpers {
  arrive, every_kind_of_line, hear, pair_up, prepare, say, short_rules, with_server,
}

with scenarios

// Sends the lines, reads for a while, closes the connection, and lets five seconds pass.
fn hang_up_after(name: Str, lines: Str, reading: Duration = 10ms) {
  _ = write_bytes_until(name, lines, reading, _ => false)
  close(name)
  wait(5s)
}

test "a player who sends many blank lines and hangs up is gone within five seconds" {
  with_server(() => {
    for name in ["ann", "bob"] { arrive(name) }
    _ = say("ann", each("who", "lead 1", "practice lead 1"))
    hang_up_after("ann", each("\n".repeat(1200), "\n".repeat(50_000), " \n".repeat(30_000)))
    expect say("bob", "games").starts_with("Nobody is waiting")
    arrive("ann")
  })
}

test "a follower is told within five seconds when their leader sends blank lines and hangs up" {
  with_server(() => {
    pair_up("ann", "bob")
    hang_up_after("ann", "\n".repeat(1200))
    expect hear("bob").starts_with("ann left, so the game is over.")
  })
}

type Standing = unnamed | alone | waiting | leading | following | teaching | learning

// Puts Ann there. If she has a partner, it's Bob.
fn stand(standing: Standing) {
  match standing {
    :unnamed => _ = hear("ann")
    :leading => prepare("ann", "bob", short_rules)
    :following => prepare("bob", "ann", short_rules)
    :alone => arrive("ann")
    :waiting => _ = say("ann", "ann\nlead")
    :teaching => _ = say("ann", "ann\npractice lead")
    :learning => _ = say("ann", "ann\npractice follow")
  }
}

fn expect_gone(standing: Standing) {
  expect not say("eve", "who").contains("  ann\n")
  expect say("eve", "games").starts_with("Nobody is waiting")
  if standing is :leading | :following { expect hear("bob").contains("ann left, so the game") }
}

test "any player who sends a flood of any line and hangs up is gone within five seconds" {
  with_server(() => {
    standing = each(Standing.all)
    arrive("eve")
    stand(standing)
    hang_up_after("ann", each(every_kind_of_line()).repeat(200))
    expect_gone(standing)
  })
}

// Each is a kind of line, and how many blank lines follow it.
type Mixture = List<(u8, u8)> where it.size <= 10

test "a player who hangs up at any point in any mixture of lines is gone within five seconds" (
  standing: Standing,
  mixture: Mixture,
  tenths: u8,
) {
  kinds = every_kind_of_line()
  round = mixture.map(((kind, blanks)) => kinds[Int(kind) % kinds.size] + "\n".repeat(blanks))
  with_server(() => {
    arrive("eve")
    stand(standing)
    hang_up_after("ann", round.join("").repeat(20), reading: 10ms + 100ms * Int(tenths))
    expect_gone(standing)
  })
}

test "a follower who hangs up while their lines wait for a slow disk is gone within five seconds" {
  with_server(() => {
    arrive("eve")
    stand(:following)

    // Each of these trips is better than the one before, so each has to be saved.
    _ = say("ann", "left at acorn if wary\nleft at moss if wary\nleft at twig if wary")
    set_disk_fault(:slow(each(300ms, 900ms, 3s, 20s)))
    lines = "{"release\nerase 3\n".repeat(3)}release\n{each("", "\n".repeat(1200))}"
    hang_up_after("ann", lines, reading: each(10ms, 1500ms))
    expect_gone(:following)
  })
}

test "a trip counts even if the follower hangs up while it's being saved" {
  with_server(() => {
    prepare("ann", "bob", short_rules)
    set_disk_fault(:slow(20s))
    hang_up_after("bob", "release\n")
    expect hear("ann")
      .ends_with("bob left, so the game is over. Type lead or follow to play again.\n")

    // Whoever takes over the name is neither held up nor told of the place.
    if each(true, false) {
      arrive("bob")
      expect say("bob", "who").starts_with("2 ants here:")
      wait(1m)
      expect hear("bob") == ""
    }

    wait(1m)
    expect say("ann", "scores") == "Records:\n  Map 1: 13 steps, 2 rules, by ann and bob\n"
  })
}

// The answers to Bob's `release` and `scores`.
const saved_and_listed = """
  A new ant sets out by the rules alone...
  It finds the food in 13 steps! Par is 17.
  It never left your leader's route.
  A new record! ann and bob take place 1 on map 1.
  Records:
    Map 1: 13 steps, 2 rules, by ann and bob

  """

test "a follower who waits for a slow disk hears only the answers, in order" {
  with_server(() => {
    prepare("ann", "bob", short_rules)
    set_disk_fault(:slow(20s))
    expect say("bob", "release\nscores") == ""
    wait(1m)
    expect hear("bob") == saved_and_listed
  })
}

test "a follower who types during a slow save is told each second that it's still being saved" {
  with_server(() => {
    still_saving = "Still saving that trip...\n"
    prepare("ann", "bob", short_rules)
    set_disk_fault(:slow(20s))
    expect write_bytes_until("bob", "release\n", 3s, _ => false).bytes().is_empty()

    early = write_bytes_until("bob", "scores\n", 5s, _ => false).bytes().utf8_lossy()
    expect early == still_saving.repeat(5)
    wait(1m)
    late = hear("bob")
    expect 11 <= late.count(still_saving) <= 13
    expect late == still_saving.repeat(late.count(still_saving)) + saved_and_listed

    heard_by_leader = hear("ann")
    expect heard_by_leader.ends_with("A new record! ann and bob take place 1 on map 1.\n")
    expect not heard_by_leader.contains(still_saving)
  })
}
