// Players who send too much, or don't read.
import server/scenarios { checkpoint, wait, write_bytes, write_bytes_until }
import ./helpers { arrive, hear, prepare, say, with_server }

with scenarios

// ## Long lines

test "a line that's too long ends that connection, and no other" {
  with_server(() => {
    for name in ["ann", "bob"] { arrive(name) }
    expect say("ann", "x".repeat(1025)) == "That line is too long. Goodbye.\n"
    expect say("bob", "who") == "1 ant here:\n  bob\n"
  })
}

test "a line that's too long ends a connection before the line has ended" {
  with_server(() => {
    arrive("ann")
    expect write_bytes("ann", "x".repeat(1026), 1s).bytes() == "That line is too long. Goodbye.\n"
  })
}

// ## Floods

test "a stray Enter is unanswered, however often it comes or whatever it comes among" {
  with_server(() => {
    arrive("ann")
    for _ in 0..100 { expect say("ann", "") == "" }
    reply = write_bytes_until("ann", "who\n\n".repeat(100), 20s, _ => false)
    expect reply.bytes() == "1 ant here:\n  ann\n".repeat(100)
  })
}

test "a flood of blank lines is refused, and the line after it is answered at the usual pace" {
  with_server(() => {
    arrive("ann")
    since = checkpoint().at
    reply = write_bytes_until(
      "ann",
      "{"\n".repeat(99)}who\n",
      20s,
      sofar => sofar.bytes().contains("  ann\n"),
    )
    heard = reply.bytes().utf8_lossy()
    expect heard.starts_with("! ") and 5900 <= checkpoint().at - since <= 6500
    expect heard.replace("! That's too many blank lines.\n", "") == "1 ant here:\n  ann\n"
  })
}

test "a flood of lines is slowed, and each is still answered" {
  with_server(() => {
    arrive("ann")
    since = checkpoint().at
    reply = write_bytes_until(
      "ann",
      "who\n".repeat(100),
      20s,
      sofar => sofar.bytes().utf8_lossy().count("1 ant here") == 100,
    )
    expect reply.bytes().utf8_lossy() == "1 ant here:\n  ann\n".repeat(100)
    expect 5900 <= checkpoint().at - since <= 6500
  })
}

test "a flood of bad names is slowed too" {
  with_server(() => {
    reply = write_bytes("stranger", "\n".repeat(1000), 200ms).bytes().utf8_lossy()
    expect 40 <= reply.count("! A name is") <= 43
  })
}

test "whatever a connection has sent before, its lines are answered at 10 a second" {
  with_server(() => {
    arrive("ann")
    _ = say("ann", "lead")
    for line in each<List<Text>>([], ["bob"], ["bob", "lead"], ["bob", "follow"]) {
      _ = say("flooder", line)
    }

    wait(5s)

    // None of these is a free name, or allowed in any role, so each gets one refusal.
    line = each("ann", "no such thing", "erase 9", "follow ann2", "lead 0")
    reply = write_bytes_until("flooder", "{line}\n".repeat(200), 3s, _ => false)
    expect 68 <= reply.bytes().utf8_lossy().lines().count(each => each.starts_with("! ")) <= 71
  })
}

// ## Falling behind

test "a leader who stops reading is dropped, and doesn't hold up the follower" {
  with_server(() => {
    prepare("ann", "bob", "rules")
    for _ in 0..250 { expect say("bob", "release").contains("It's lost in a loop") }
    wait(2m)
    expect hear("bob").starts_with("ann left, so the game is over.")
  })
}

test "a leader who falls too far behind is told so" {
  with_server(() => {
    prepare("ann", "bob", "rules")
    for _ in 0..250 { _ = say("bob", "release") }
    reply = write_bytes("ann", "", 5s)
    expect reply.bytes().ends_with("You fell too far behind. Goodbye.\n") and reply.is_closed()
  })
}
