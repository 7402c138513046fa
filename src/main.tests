// These tests run the real main on a simulated network and clock.
import server/scenarios {
  checkpoint, close, send_sigterm, set_disk_fault, wait, write_bytes, write_bytes_until,
}
import ./scenes/helpers {
  arrive, every_kind_of_line, hear, pair_up, prepare, say, short_rules, with_server,
}

with scenarios

test "a shutdown doesn't wait for an idle player" {
  with_server(() => {
    arrive("ann")
    since = checkpoint()
    send_sigterm()
    expect since.exit_codes() == [0]
    expect checkpoint().at - since.at < 1000
  })
}

// ## Hanging up

// Sends the lines, reads for a while, closes the connection, and lets five seconds pass.
fn hang_up_after(name: Str, lines: Str, reading: Duration = 10ms) {
  _ = write_bytes_until(name, lines, reading, _ => false)
  close(name)
  wait(5s)
}

test "a player who sends many blank lines and hangs up is gone within five seconds" {
  with_server(() => {
    for name in ["ann", "bob"] { arrive(name) }
    _ = say("ann", each("who", "lead 1", "practice lead 1"))
    hang_up_after("ann", each("\n".repeat(1200), "\n".repeat(50_000), " \n".repeat(30_000)))
    expect say("bob", "games").starts_with("Nobody is waiting")
    arrive("ann")
  })
}

test "their follower hears of it within five seconds" {
  with_server(() => {
    pair_up("ann", "bob")
    hang_up_after("ann", "\n".repeat(1200))
    expect hear("bob").starts_with("ann left, so the game is over.")
  })
}

type Standing = unnamed | alone | waiting | leading | following | teaching | learning

// Puts Ann there. If she has a partner, it's Bob.
fn stand(standing: Standing) {
  match standing {
    :unnamed => _ = hear("ann")
    :leading => prepare("ann", "bob", short_rules)
    :following => prepare("bob", "ann", short_rules)
    :alone => arrive("ann")
    :waiting => _ = say("ann", "ann\nlead")
    :teaching => _ = say("ann", "ann\npractice lead")
    :learning => _ = say("ann", "ann\npractice follow")
  }
}

fn expect_gone(standing: Standing) {
  expect not say("eve", "who").contains("  ann\n")
  expect say("eve", "games").starts_with("Nobody is waiting")
  if standing is :leading | :following { expect hear("bob").contains("ann left, so the game") }
}

test "after a flood of any line, from anyone, they're gone five seconds after they hang up" {
  with_server(() => {
    standing = each(Standing.all)
    arrive("eve")
    stand(standing)
    hang_up_after("ann", each(every_kind_of_line()).repeat(200))
    expect_gone(standing)
  })
}

// Each is a kind of line, and how many blank lines follow it.
type Mixture = List<(u8, u8)> where it.size <= 10

test "they're gone as soon after any mixture of lines, whenever they hang up" (
  standing: Standing,
  mixture: Mixture,
  tenths: u8,
) {
  kinds = every_kind_of_line()
  round = mixture.map(((kind, blanks)) => kinds[Int(kind) % kinds.size] + "\n".repeat(blanks))
  with_server(() => {
    arrive("eve")
    stand(standing)
    hang_up_after("ann", round.join("").repeat(20), reading: 10ms + 100ms * Int(tenths))
    expect_gone(standing)
  })
}

test "they're gone as soon if their lines are waiting for a slow disk" {
  with_server(() => {
    arrive("eve")
    stand(:following)

    // Each of these trips is better than the one before, so each has to be saved.
    _ = say("ann", "left at acorn if wary\nleft at moss if wary\nleft at twig if wary")
    set_disk_fault(:slow(each(300ms, 900ms, 3s, 20s)))
    lines = "{"release\nerase 3\n".repeat(3)}release\n{each("", "\n".repeat(1200))}"
    hang_up_after("ann", lines, reading: each(10ms, 1500ms))
    expect_gone(:following)
  })
}

test "a trip counts even if the follower hangs up while it's being saved" {
  with_server(() => {
    prepare("ann", "bob", short_rules)
    set_disk_fault(:slow(20s))
    hang_up_after("bob", "release\n")
    expect hear("ann")
      .ends_with("bob left, so the game is over. Type lead or follow to play again.\n")

    // Whoever takes over the name is neither held up nor told of the place.
    if each(true, false) {
      arrive("bob")
      expect say("bob", "who").starts_with("2 ants here:")
      wait(1m)
      expect hear("bob") == ""
    }

    wait(1m)
    expect say("ann", "scores") == "Records:\n  Map 1: 13 steps, 2 rules, by ann and bob\n"
  })
}

test "a follower who waits for a slow disk hears only the answers, in order" {
  with_server(() => {
    prepare("ann", "bob", short_rules)
    set_disk_fault(:slow(20s))
    expect say("bob", "release\nscores") == ""
    wait(1m)
    expect hear("bob") == """
      A new ant sets out by the rules alone...
      It finds the food in 13 steps! Par is 17.
      It never left your leader's route.
      A new record! ann and bob take place 1 on map 1.
      Records:
        Map 1: 13 steps, 2 rules, by ann and bob

      """
  })
}

test "a stray Enter is unanswered, however often it comes or whatever it comes among" {
  with_server(() => {
    arrive("ann")
    for _ in 0..100 { expect say("ann", "") == "" }
    reply = write_bytes_until("ann", "who\n\n".repeat(100), 20s, _ => false)
    expect reply.bytes() == "1 ant here:\n  ann\n".repeat(100)
  })
}

test "a flood of blank lines is refused, and the line after it is answered at the usual pace" {
  with_server(() => {
    arrive("ann")
    since = checkpoint().at
    reply = write_bytes_until(
      "ann",
      "{"\n".repeat(99)}who\n",
      20s,
      sofar => sofar.bytes().contains("  ann\n"),
    )
    heard = reply.bytes().utf8_lossy()
    expect heard.starts_with("! ") and 5900 <= checkpoint().at - since <= 6500
    expect heard.replace("! That's too many blank lines.\n", "") == "1 ant here:\n  ann\n"
  })
}

// ## Players who misbehave

test "a flood of lines is slowed, and each is still answered" {
  with_server(() => {
    arrive("ann")
    since = checkpoint().at
    reply = write_bytes_until(
      "ann",
      "who\n".repeat(100),
      20s,
      sofar => sofar.bytes().utf8_lossy().count("1 ant here") == 100,
    )
    expect reply.bytes().utf8_lossy() == "1 ant here:\n  ann\n".repeat(100)
    expect 5900 <= checkpoint().at - since <= 6500
  })
}

test "a flood of bad names is slowed too" {
  with_server(() => {
    reply = write_bytes("stranger", "\n".repeat(1000), 200ms).bytes().utf8_lossy()
    expect 40 <= reply.count("! A name is") <= 43
  })
}

test "whatever a connection has sent before, its lines are answered at 10 a second" {
  with_server(() => {
    arrive("ann")
    _ = say("ann", "lead")
    for line in each<List<Text>>([], ["bob"], ["bob", "lead"], ["bob", "follow"]) {
      _ = say("flooder", line)
    }

    wait(5s)

    // None of these is a free name, or allowed in any role, so each gets one refusal.
    line = each("ann", "no such thing", "erase 9", "follow ann2", "lead 0")
    reply = write_bytes_until("flooder", "{line}\n".repeat(200), 3s, _ => false)
    expect 68 <= reply.bytes().utf8_lossy().lines().count(each => each.starts_with("! ")) <= 71
  })
}

test "a leader who stops reading is dropped, and doesn't hold up the follower" {
  with_server(() => {
    prepare("ann", "bob", "rules")
    for _ in 0..250 { expect say("bob", "release").contains("It's lost in a loop") }
    wait(2m)
    expect hear("bob").starts_with("ann left, so the game is over.")
  })
}

test "a leader who falls too far behind is told so" {
  with_server(() => {
    prepare("ann", "bob", "rules")
    for _ in 0..250 { _ = say("bob", "release") }
    reply = write_bytes("ann", "", 5s)
    expect reply.bytes().ends_with("You fell too far behind. Goodbye.\n") and reply.is_closed()
  })
}

test "a line that's too long ends that connection, and no other" {
  with_server(() => {
    for name in ["ann", "bob"] { arrive(name) }
    expect say("ann", "x".repeat(1025)) == "That line is too long. Goodbye.\n"
    expect say("bob", "who") == "1 ant here:\n  bob\n"
  })
}

test "a line that's too long ends a connection before the line has ended" {
  with_server(() => {
    arrive("ann")
    expect write_bytes("ann", "x".repeat(1026), 1s).bytes() == "That line is too long. Goodbye.\n"
  })
}
