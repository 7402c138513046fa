// These tests run the real main on a simulated network and clock.
import tasks
import server/scenarios { checkpoint, close, send_sigterm, wait, write_bytes }

with scenarios

fn with_server(scenario: fn()) {
  scenarios.run(main, settings: ["--listen", "127.0.0.1:8090"], scenario)
}

// Sends a line on the named connection, which stays open, and returns what arrives.
fn say(connection: Str, line: Str) -> Text {
  write_bytes(connection, "{line}\n", 200ms).bytes().utf8_lossy()
}

fn hear(connection: Str) -> Text { write_bytes(connection, "", 200ms).bytes().utf8_lossy() }

fn arrive(name: Str) { expect say(name, name).contains("Welcome, {name}.") }

test "a name is held until its connection ends" {
  with_server(() => {
    arrive("ann")
    expect say("other", "Ann").ends_with("! Someone here has that name. Try another.\n")
    expect say("other", "a b") == "! A name is 1 to 16 letters or digits. Try another.\n"
    expect say("other", "bob\r").starts_with("Welcome, bob.")
    expect say("other", "who") == "2 ants here:\n  ann\n  bob\n"

    close("ann")
    wait(1s)
    arrive("ann")
  })
}

test "of several players who ask for a name at once, one gets it" {
  with_server(() => {
    replies = simulate(only: [], () => tasks.map_index(3, i => say("client-{i}", "ann")))
    expect replies.count(reply => reply.contains("Welcome, ann.")) == 1
  })
}

test "a typing mistake leaves the connection open, and quit closes it" {
  with_server(() => {
    arrive("ann")
    expect say("ann", "woh").starts_with("! That isn't a command.")
    reply = write_bytes("ann", "quit\n", 1s)
    expect reply.bytes() == "Goodbye.\n" and reply.is_closed()
  })
}

test "an endless line or an hour's silence ends a connection" {
  with_server(() => {
    for name in ["ann", "bob"] { arrive(name) }
    expect say("ann", "x".repeat(1025)) == "That line is too long. Goodbye.\n"
    wait(59m, jumps: 5)
    expect hear("bob") == ""
    wait(5m, jumps: 5)
    expect hear("bob") == "You've been still for too long. Goodbye.\n"
  })
}

test "a shutdown doesn't wait for an idle player" {
  with_server(() => {
    arrive("ann")
    since = checkpoint()
    send_sigterm()
    expect since.exit_codes() == [0]
    expect checkpoint().at - since.at < 1000
  })
}
