// Playing alone, with the old ant for a partner.
import tasks
import server/scenarios { close, wait, write_bytes_until }
import ../atlas
import ./helpers {
  arrive, cut_power_and_restart, hear, pair_up, prepare, say, shows_far_squares, step_lines,
  view_from_nest, walk, with_server,
}

with scenarios

const unranked = "That was practice, so it isn't on the board.\n"

// ## Following the old ant

test "the old ant leads as a human does along the hint's route, and the trip isn't ranked" {
  with_server(() => {
    pair_up("cy", "di")
    _ = say("cy", "walk e1 n2 s6 e8")
    wait(30s)
    with_a_human = hear("di")

    arrive("ann")
    opening = say("ann", "practice follow 1")
    expect opening.starts_with("You follow the old ant on map 1.")
    expect opening.contains(view_from_nest) and not shows_far_squares(opening)
    expect opening.contains("Type go when you're ready.")
    wait(1m)
    expect hear("ann") == ""

    resumed = say("ann", "go")
    wait(30s)
    expect resumed + hear("ann") == "You're ready to go on.\n{with_a_human}"
    expect step_lines(with_a_human).size == 17

    expect say("ann", "release").ends_with("It left your leader's route at step 2.\n")
    _ = say("ann", "turn left at rock\nturn back at twig")
    expect say("ann", "release") == """
      A new ant sets out by the rules alone...
      It finds the food in 17 steps! Par is 17.
      It never left your leader's route.
      {unranked}
      """
    expect say("ann", "scores 1") == "No lone ant has found the food on map 1 yet.\n"

    cut_power_and_restart()
    arrive("eve")
    expect say("eve", "scores 1") == "No lone ant has found the food on map 1 yet.\n"
  })
}

test "a tap holds the old ant until go, and its follower can't see the map or steer" {
  with_server(() => {
    arrive("ann")
    expect say("ann", "practice follow").starts_with("You follow the old ant on map 1.")
    expect say("ann", "release") == "! Your leader has to show you the food first.\n"
    for line in ["map", "hint", "walk e", "stop"] {
      expect say("ann", line) == "! Only the leader can do that.\n"
    }

    _ = write_bytes_until("ann", "go\n", 10s, sofar => sofar.bytes().contains("Step 3:"))
    expect say("ann", each("tap", "")).starts_with("You tap, and your leader waits.")
    wait(1m)
    expect hear("ann") == ""

    resumed = say("ann", "go")
    wait(30s)
    rest = resumed + hear("ann")
    expect rest.starts_with("You're ready to go on.\nStep 4: ") and step_lines(rest).size == 14
  })
}

test "the old ant's follower can go home to be led again, but not during a pause" {
  with_server(() => {
    arrive("ann")
    _ = say("ann", "practice follow")
    expect say("ann", "home") == "! You're in a pause. Type go first.\n"
    _ = write_bytes_until("ann", "go\n", 10s, sofar => sofar.bytes().contains("Step 3:"))
    _ = say("ann", "tap")
    expect say("ann", "home") == "! You're in a pause. Type go first.\n"

    // Going home before the food earns no release.
    expect say("ann", "go\nhome").contains("Your leader takes you back to the nest.")
    expect say("ann", "release") == "! Your leader has to show you the food first.\n"

    _ = say("ann", "go")
    wait(30s)
    expect say("ann", "turn left at rock").contains("Food!")
    expect say("ann", "home")
      == "Your leader takes you back to the nest.{view_from_nest}"
        + "You're the ^, facing up, on the nest.\nType go when you're ready.\n"
    wait(1m)
    expect say("ann", "rules") == "Rules (1 of 5):\n  1. turn left at rock\n"
    expect say("ann", "release").starts_with("A new ant sets out")

    resumed = say("ann", "go")
    wait(30s)
    again = resumed + hear("ann")
    expect again.starts_with("You're ready to go on.\nStep 1: ") and step_lines(again).size == 17
  })
}

// ## Leading the old ant

test "the old ant writes rules that a human pair can type, and only theirs are ranked" {
  with_server(() => {
    arrive("eve")
    opening = say("eve", "practice lead 1")
    expect opening.starts_with("Map 1. Par is 17 steps.")
    expect opening.contains("The old ant is right behind you.")
    for line in ["tap", "go", "turn left at moss", "rules", "erase 1", "release"] {
      expect say("eve", line) == "! Only the follower can do that.\n"
    }

    expect say("eve", "") == "" and say("eve", "hint").contains("walk e1 n2 s6 e8")

    heard = walk("eve", "e s4 e8")
    lines = heard.lines()
    expect lines[0].starts_with("You reach the food in 13 steps.") and lines[1] == "Rules (2 of 5):"
    expect heard.contains("It finds the food in 13 steps!") and heard.ends_with(unranked)
    expect say("eve", "scores") == "No lone ant has found any food yet.\n"

    prepare("ann", "bob", "{lines[2].trim_prefix("  1. ")}\n{lines[3].trim_prefix("  2. ")}")
    _ = say("bob", "release")
    ranked = "A new record! ann and bob take place 1 on map 1.\n"
    expect heard.cut('\n').1 == hear("ann").replace(ranked, unranked)
    expect say("eve", "scores 1")
      == "Shortest trips on map 1:\n  1. 13 steps, 2 rules, by ann and bob\n"
  })
}

fn stumped(step: Int) -> Text {
  "The old ant is stumped: no 5 rules keep to your route as far as step {step}.\n"
}

test "the old ant thinks afresh about each route, and says where it's stumped" {
  with_server(() => {
    arrive("ann")
    _ = say("ann", "practice lead")
    first = walk("ann", "s4 e9")
    expect first.contains(stumped(1)) and first.contains("\n  # > . # ") and not first.contains("*")
    expect first.ends_with("To try another route, type home.\n") and not first.contains("Rules")

    _ = say("ann", "home")
    second = walk("ann", "e s e7 s3 e")
    expect second.contains(stumped(3))
    expect second.contains("\n  # N * # ") and second.contains("\n  # . v . ")

    _ = say("ann", "home")
    third = walk("ann", "e n2 s6 e8")
    expect third.contains("Rules (2 of 5):") and third.contains("It finds the food in 17 steps!")

    // It answers once for each arrival, and the same route gives the same rules.
    _ = say("ann", "stop")
    wait(1m)
    expect hear("ann") == ""
    _ = say("ann", "home")
    expect walk("ann", "e n2 s6 e8") == third
  })
}

// The rules that are listed in an answer, in alphabetical order.
fn rules_in(heard: Str) -> List<Text> {
  heard.lines().filter(line => line.contains(". turn ")).map(line => Text(line[5..])).sorted()
}

test "the old ant writes no if or then where the mood needn't change" {
  with_server(() => {
    arrive("ann")
    _ = say("ann", "practice lead 1")
    on_1 = walk("ann", "e n2 s6 e8")
    expect on_1.contains("It finds the food in 17 steps!")
    expect rules_in(on_1) == ["turn back at twig", "turn left at rock"]

    _ = say("ann", "leave\npractice lead 3")
    on_3 = walk("ann", "e8 s e2 w2 s4 e5")
    expect on_3.contains("It finds the food in 22 steps!")
    expect rules_in(on_3) == ["turn back at clover", "turn left at acorn", "turn right at rock"]
  })
}

test "where the old ant needs a mood, it writes just the if and the then that it needs" {
  with_server(() => {
    arrive("ann")
    _ = say("ann", "practice lead 1")
    heard = walk("ann", "e s4 e8")
    expect heard.contains("It finds the food in 13 steps!")
    written = rules_in(heard).join(", ").replace("wary", "keen")
    expect written == "turn left at rock, turn right at rock if calm then keen"
      or written == "turn left at rock if keen, turn right at rock then keen"
  })
}

test "a stumped old ant's arrow faces as the pair did before that step" {
  with_server(() => {
    arrive("ann")
    _ = say("ann", "practice lead 3")
    heard = walk("ann", "e6 s3 e5 s2 e2")
    rows = heard.cut_text(stumped(15)).1?.lines() else panic("it isn't stumped at step 15")
    nest = atlas.make(3).field.nest
    expect rows[nest.y + 1 + 3].words().get(nest.x + 1 + 11) == ">"

    // The other 13 squares of the route so far are in stars and capitals, and no later ones.
    expect rows[..13].join("").bytes.count(byte => "*ACMPT".has(byte)) == 13
  })
}

// ## Practice among other players

test "on every map, practice begins on the same map as a game for two" {
  with_server(() => {
    arrive("ann")
    for number in 1..=99 {
      shown = say("ann", "lead {number}").cut_text("Waiting for someone").0
      expect shown.starts_with("Map {number}. ") and shows_far_squares(shown)
      expect shown.ends_with(
        "  N nest  F food  # rock  a acorn  c clover  m moss  p petal  t twig\n"
      )
      if number == 87 {
        expect shown.starts_with("Map 87. Par is 31 steps. You're the arrow, and north is up.\n")
      }

      _ = say("ann", "leave")
      expect say("ann", "practice lead {number}").starts_with(shown)
      _ = say("ann", "leave")
      expect say("ann", "practice follow {number}")
        .starts_with("You follow the old ant on map {number}.")
      _ = say("ann", "leave")
    }
  })
}

test "a practice game is the player's own, and ends when they leave or drop out" {
  with_server(() => {
    for name in ["ann", "bob"] { arrive(name) }
    for line in ["practice", "practice both", "practice lead 0", "practice follow 100"] {
      expect say("ann", line).starts_with("! ")
    }

    line = each("practice lead", "practice follow")
    opening = say("ann", line)
    for other in ["lead 2", "follow", "practice lead 2", "practice follow 2"] {
      expect say("ann", other) == "! You're in a game. Type leave first.\n"
    }

    expect say("bob", "games").starts_with("Nobody is waiting")
    expect say("bob", "follow").starts_with("! Nobody is waiting")
    expect say("bob", "follow ann") == "! ann isn't waiting for a follower.\n"
    expect say("bob", "who") == "2 ants here:\n  ann\n  bob\n"
    expect say("bob", line) == opening

    expect say("bob", "leave").starts_with("You left, so the game is over.")
    close("ann")
    wait(1s)
    arrive("ann")
    _ = say("ann", "lead")
    expect say("bob", "follow").starts_with("You follow ann")
    expect say("bob", "home") == "! Only the leader can do that.\n"
    expect say("bob", line) == "! You're in a game. Type leave first.\n"
  })
}

test "leaders who reach the food on the same beat each hear about their own route" {
  with_server(() => {
    for i in 0..6 {
      arrive("p{i}")
      _ = say("p{i}", "practice lead")
    }

    // Both routes take 13 steps.
    paths = ["e s4 e8", "s4 e9"]
    heard = simulate(only: [], () => tasks.map_index(6, i => walk("p{i}", paths[i % 2])))
    for i, news in heard {
      expect news.count(unranked) == 1 - i % 2 and news.count(stumped(1)) == i % 2
    }
  })
}
