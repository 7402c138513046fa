// Earning a place on a board, and keeping it whatever fails.
import tasks
import server/scenarios { close, set_disk_fault, wait }
import ../atlas
import ./helpers { arrive, cut_power_and_restart, hear, prepare, say, short_rules, with_server }

with scenarios

test "pairs are ranked by the lone ant's trip, and the board survives a power failure" {
  with_server(() => {
    prepare("ann", "bob", "turn right at rock")
    expect say("ann", "scores") == "No lone ant has found any food yet.\n"
    expect say("bob", "release").ends_with("A new record! ann and bob take place 1 on map 1.\n")
    expect hear("ann").ends_with("A new record! ann and bob take place 1 on map 1.\n")

    prepare("cy", "di", short_rules)
    expect say("di", "release").ends_with("cy and di take place 1 on map 1.\n")
    expect say("bob", "release").ends_with("ann and bob stay at place 2 on map 1.\n")
    expect say("bob", "erase 1\nrelease").ends_with("It left your leader's route at step 2.\n")

    cut_power_and_restart()
    arrive("eve")
    expect say("eve", "scores 1") == """
      Shortest trips on map 1:
        1. 13 steps, 2 rules, by cy and di
        2. 35 steps, 1 rule, by ann and bob

      """
    expect say("eve", "scores") == "Records:\n  Map 1: 13 steps, 2 rules, by cy and di\n"
    expect say("eve", "scores 2") == "No lone ant has found the food on map 2 yet.\n"
  })
}

test "each trip goes on the board of its own map, while other pairs play other maps" {
  with_server(() => {
    prepare("ann", "bob", short_rules)
    for name in ["cy", "di"] { arrive(name) }
    _ = say("cy", "lead 2")
    _ = say("di", "follow cy\nturn left at petal\nturn back at rock")
    _ = say("cy", "walk e11 n")
    wait(20s)
    (on_1, on_2) =
      simulate(only: [], () => tasks.all(() => say("bob", "release"), () => say("di", "release")))
    expect on_1.ends_with("A new record! ann and bob take place 1 on map 1.\n")
    expect on_2.ends_with("A new record! cy and di take place 1 on map 2.\n")

    cut_power_and_restart()
    arrive("eve")
    expect say("eve", "scores 1")
      == "Shortest trips on map 1:\n  1. 13 steps, 2 rules, by ann and bob\n"
    expect say("eve", "scores 2")
      == "Shortest trips on map 2:\n  1. 16 steps, 2 rules, by cy and di\n"
    expect say("eve", "scores") == """
      Records:
        Map 1: 13 steps, 2 rules, by ann and bob
        Map 2: 16 steps, 2 rules, by cy and di

      """
  })
}

test "every map can be led, solved and ranked, and all 99 boards survive a power failure" {
  with_server(pace: 20ms, () => {
    for name in ["ann", "bob"] { arrive(name) }
    var records = List<Text>()
    for number in 1..=99 {
      puzzle = atlas.make(number)
      expect say("ann", "lead {number}").starts_with("Map {number}. Par is {puzzle.par()} steps.")
      _ = say("bob", "follow")
      _ = say("ann", say("ann", "hint").cut_text("par: ").1?.trim() else panic("there's no path"))
      wait(1s)
      for rule in puzzle.solution.rules { _ = say("bob", rule.in_words()) }
      expect say("bob", "release\nleave").contains("ann and bob take place 1 on map {number}.\n")
      expect hear("ann").contains("bob left")
      records.push("{puzzle.par()} steps, {puzzle.solution.rules.size} rules, by ann and bob\n")
    }

    cut_power_and_restart()
    arrive("eve")
    for index, record in records {
      expect say("eve", "scores {index + 1}") == "Shortest trips on map {index + 1}:\n  1. {record}"
    }
  })
}

test "pairs that finish at once each get a place of their own" {
  with_server(() => {
    for i in 0..3 { prepare("l{i}", "f{i}", short_rules) }
    replies = simulate(only: [], () => tasks.map_index(3, i => say("f{i}", "release")))
    for place in 1..=3 {
      expect replies.count(reply => reply.contains("place {place} ")) == 1
    }
  })
}

test "a trip that only ties with a full board is turned away" {
  with_server(() => {
    _ = tasks.map_index(100, i => prepare("l{i}", "f{i}", short_rules))
    for i in 0..100 {
      expect say("f{i}", "release").ends_with(" place {i + 1} on map 1.\n")
    }

    prepare("ann", "bob", short_rules)
    full = say("ann", "scores 1")
    expect full.count("13 steps, 2 rules") == 100

    turned_away = "That isn't among the best 100 trips on map 1.\n"
    expect say("bob", "release").ends_with(turned_away) and hear("ann").ends_with(turned_away)
    expect say("ann", "scores 1") == full
  })
}

test "a trip that can't be saved isn't given a place, and can be tried again" {
  with_server(() => {
    prepare("ann", "bob", short_rules)
    set_disk_fault(:full)
    expect say("bob", "release").contains("! That trip may not have been saved.")
    expect say("bob", "scores") == "No lone ant has found any food yet.\n"
    set_disk_fault(:ok)
    expect say("bob", "release").ends_with("take place 1 on map 1.\n")
  })
}

test "a trip counts even if the leader drops out while it's being saved" {
  with_server(() => {
    prepare("ann", "bob", short_rules)
    set_disk_fault(:slow(1s))
    _ = say("bob", "release")
    close("ann")
    wait(10s)
    expect hear("bob").ends_with("ann and bob take place 1 on map 1.\n")
  })
}

test "whatever fails, a place that was announced is kept" {
  with_server(() => {
    prepare("ann", "bob", short_rules)
    reply = simulate(() => say("bob", "release"))
    arrive("eve")
    records = say("eve", "scores")
    was_saved = records == "Records:\n  Map 1: 13 steps, 2 rules, by ann and bob\n"
    was_dropped = records == "No lone ant has found any food yet.\n"
    expect was_saved or (was_dropped and not reply.contains("take place"))
  })
}

test "whatever fails while a better trip is saved, the earlier places are kept" {
  with_server(() => {
    prepare("ann", "bob", "turn right at rock")
    expect say("bob", "release").ends_with("take place 1 on map 1.\n")
    prepare("cy", "di", short_rules)
    reply = simulate(() => say("di", "release"))

    cut_power_and_restart()
    arrive("eve")
    ranks = say("eve", "scores 1").trim_prefix("Shortest trips on map 1:\n").trim_end()
    was_saved =
      ranks == "  1. 13 steps, 2 rules, by cy and di\n  2. 35 steps, 1 rule, by ann and bob"
    was_dropped = ranks == "  1. 35 steps, 1 rule, by ann and bob"
    expect was_saved or (was_dropped and not reply.contains("take place"))
  })
}

test "a leader who takes over a name isn't told of the last holder's place" {
  with_server(() => {
    prepare("ann", "bob", short_rules)
    set_disk_fault(:slow(2s))
    _ = say("bob", "release")
    close("ann")
    wait(200ms)
    arrive("ann")
    _ = say("ann", "lead")
    wait(10s)
    expect hear("bob").ends_with("ann and bob take place 1 on map 1.\n") and hear("ann") == ""
  })
}
