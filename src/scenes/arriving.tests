// Giving a name, and what a player can do outside a game.
import tasks
import server/scenarios { close, wait, write_bytes }
import ./helpers { arrive, every_kind_of_line, hear, say, with_server }

with scenarios

test "a name is held until its connection ends" {
  with_server(() => {
    arrive("ann")
    expect say("other", "Ann").ends_with("! Someone here has that name. Try another.\n")
    expect say("other", "a b") == "! A name is 1 to 16 letters or digits. Try another.\n"
    expect say("other", "bob\r").starts_with("Welcome, bob.")
    expect say("other", "who") == "2 ants here:\n  ann\n  bob\n"

    close("ann")
    wait(1s)
    arrive("ann")
  })
}

test "help and quit at the name prompt do as they say" {
  with_server(() => {
    arrive("ann")
    listed = say("ann", "help")
    for other in ["first", "second"] { expect hear(other).ends_with("What's your name?\n") }
    for line in ["help", " HELP ", "?"] {
      expect say("first", line) == "{listed}What's your name?\n"
    }

    expect say("ann", "who") == "1 ant here:\n  ann\n"
    expect say("first", "helper").starts_with("Welcome, helper.")

    reply = write_bytes("second", "Quit\n", 1s)
    expect reply.bytes() == "Goodbye.\n" and reply.is_closed()
    arrive("lead")
  })
}

// Returns the answer to a line, and whether the connection was then closed.
fn answer_to(connection: Str, line: Str) -> (Text, Bool) {
  reply = write_bytes(connection, "{line}\n", 1s)
  (reply.bytes().utf8_lossy(), reply.is_closed())
}

test "whatever gets a player help or a goodbye does so before a name too, and other words are names" {
  with_server(() => {
    word = each(every_kind_of_line() + ["?\n", "helper\n", "quit2\n", "help me\n", "??\n"]).trim()
    line = each<Text>(word, " {word.upper_ascii()}\t\r")
    arrive("player")
    listed = say("player", "help")
    (answer, is_closed) = answer_to("player", line)

    _ = hear("newcomer")
    greeted = answer_to("newcomer", line)
    if is_closed {
      expect greeted == (answer, true)
    } else if answer == listed {
      expect greeted == ("{listed}What's your name?\n", false)
    } else if word != "" and word.bytes.all(byte => byte.is_letter() or byte.is_digit()) {
      expect greeted.0.starts_with("Welcome, {word}.")
    } else {
      expect greeted == ("! A name is 1 to 16 letters or digits. Try another.\n", false)
    }
  })
}

test "of several players who ask for a name at once, one gets it" {
  with_server(() => {
    replies = simulate(only: [], () => tasks.map_index(3, i => say("client-{i}", "ann")))
    expect replies.count(reply => reply.contains("Welcome, ann.")) == 1
  })
}

test "a typing mistake leaves the connection open, and quit closes it" {
  with_server(() => {
    arrive("ann")
    expect say("ann", "woh").starts_with("! That isn't a command.")
    expect say("ann", "help").contains("A rule is: turn left|right|back at THING")
    reply = write_bytes("ann", "quit\n", 1s)
    expect reply.bytes() == "Goodbye.\n" and reply.is_closed()
  })
}

test "a list of players shows the first 50" {
  with_server(() => {
    for number in 10..=61 { arrive("p{number}") }
    listed = say("p10", "who")
    expect listed.starts_with("52 ants here:\n  p10\n")
      and listed.ends_with("  p59\n  and 2 more\n")
  })
}
