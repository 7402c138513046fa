// What players can type.
import ./atlas { MapNumber }
import ./meadow { Heading }
import ./rulebook { Rule }
import ./tandem

pub const max_name_size = 16

// Other players see a name, so it can't hold anything that passes for the server's own words.
pub type Name = Text where 1 <= it.size <= max_name_size and it.bytes.all(is_name_byte)

fn is_name_byte(byte: u8) -> Bool { byte is 'a'..='z' | '0'..='9' }

pub fn parse_name(line: Str) -> Name? { Name.of(line.trim().lower_ascii()) }

pub type Command =
  | help
  | who
  | games
  | lead(MapNumber)
  | follow(Name?)
  | practice(Role, MapNumber)
  | leave
  | scores(MapNumber?)
  | quit
  | blank
  | play(Move)

pub type Role = leader | follower

// A move in a game, by the part that it belongs to. Anyone can type either kind.
pub type Move = as_leader(LeaderMove) | as_follower(FollowerMove)
pub type LeaderMove = map | hint | walk(List<Heading>) | stop | home
pub type FollowerMove = tap | go | write(Rule) | erase(Int) | rules | release | replay

// Why a line wasn't carried out, in words for the player who sent it.
pub data Refusal { reason: Text }

pub fn refuse(reason: Str) -> never { fail Refusal { reason } }

pub fn parse(line: Str) -> Command {
  lowered = line.lower_ascii()
  words = lowered.words().list()
  match words {
    [] => :blank
    ["help" | "?"] => :help
    ["who"] => :who
    ["games"] => :games
    ["lead"] => :lead(1)
    ["lead", number] => :lead(parse_map_number(number))
    ["follow"] => :follow(none)
    ["follow", name] => :follow(parse_name(name) else refuse("That isn't a name."))
    ["practice", "lead"] => :practice(:leader, 1)
    ["practice", "lead", number] => :practice(:leader, parse_map_number(number))
    ["practice", "follow"] => :practice(:follower, 1)
    ["practice", "follow", number] => :practice(:follower, parse_map_number(number))
    ["practice", ..] => refuse(practice_usage)
    ["leave"] => :leave
    ["scores"] => :scores(none)
    ["scores", number] => :scores(parse_map_number(number))
    ["quit"] => :quit
    else => :play(parse_move(words))
  }
}

fn parse_move(words: [Str]) -> Move {
  match words {
    ["map"] => :as_leader(:map)
    ["hint"] => :as_leader(:hint)
    ["walk", ..] => :as_leader(:walk(parse_path(words[1..]) else refuse(path_example)))
    ["stop"] => :as_leader(:stop)
    ["home"] => :as_leader(:home)
    ["tap"] => :as_follower(:tap)
    ["go"] => :as_follower(:go)
    ["turn" | "go" | "left" | "right" | "back" | "straight", ..] => {
      :as_follower(:write(rulebook.parse_rule(words) else refuse(rule_grammar)))
    }
    ["erase", number] => :as_follower(:erase(number.to_int() else refuse("Give a rule's number.")))
    ["rules"] => :as_follower(:rules)
    ["release"] => :as_follower(:release)
    ["replay"] => :as_follower(:replay)
    else => refuse("That isn't a command. Type help for the list.")
  }
}

fn parse_map_number(word: Str) -> MapNumber {
  if word.to_int() is some(number) and MapNumber.of(number) is some(valid) { return valid }
  refuse("The maps are numbered from 1 to {atlas.map_count}.")
}

pub const rule_grammar = """
  A rule is: turn left|right|back at THING, or go straight at THING
    THING is acorn, clover, moss, petal or twig underfoot, or rock just ahead.
    It can end with: if MOOD, then MOOD, or both. MOOD is calm (at first), keen or wary.
    For example: turn left at moss, or turn right at rock if calm then keen
  """

const practice_usage = "Usage: practice follow [MAP], or practice lead [MAP]"

const path_example = "Give a path in n, e, s and w, as in: walk e4 n2 e"

// Each word is a heading or its initial, and then a number of steps if it's more than one.
fn parse_path(words: [Str]) -> List<Heading>? {
  var path = List<Heading>()
  for word in words {
    (name, digits) = (word[..word.skip(0, letters)], word[word.skip(0, letters)..])
    heading = try Heading.all.first_where(each => name == each.name or name == each.name[..1])
    count = if digits.is_empty() { 1 } else { try digits.to_int() }
    if not (1 <= count <= tandem.max_steps) { return none }
    path.grow_by(count, heading)
  }

  if path.is_empty() { none } else { path }
}

// Writes a path as a leader would type it.
pub fn path_in_words(path: [Heading]) -> Text {
  var legs = List<Text>()
  for leg in path.chunks_by(heading => heading) { legs.push("{leg[0].name[..1]}{leg.size}") }
  legs.join(" ")
}

const letters = ascii_set_where(byte => byte is 'a'..='z')
