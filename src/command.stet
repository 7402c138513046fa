// What players can type.
import ./atlas { MapNumber }

pub const max_name_size = 16

// Other players see a name, so it can't hold anything that passes for the server's own words.
pub type Name = Text where 1 <= it.size <= max_name_size and it.bytes.all(is_name_byte)

fn is_name_byte(byte: u8) -> Bool { byte is 'a'..='z' | '0'..='9' }

pub fn parse_name(line: Str) -> Name? { Name.of(line.trim().lower_ascii()) }

pub type Command = who | games | lead(MapNumber) | follow(Name?) | leave | quit

// Why a line wasn't carried out, in words for the player who sent it.
pub data Refusal { reason: Text }

pub fn refuse(reason: Str) -> never { fail Refusal { reason } }

pub fn parse(line: Str) -> Command {
  lowered = line.lower_ascii()
  match lowered.words().list() {
    ["who"] => :who
    ["games"] => :games
    ["lead"] => :lead(1)
    ["lead", number] => :lead(parse_map_number(number))
    ["follow"] => :follow(none)
    ["follow", name] => :follow(parse_name(name) else refuse("That isn't a name."))
    ["leave"] => :leave
    ["quit"] => :quit
    else => refuse("That isn't a command.")
  }
}

fn parse_map_number(word: Str) -> MapNumber {
  if word.to_int() is some(number) and MapNumber.of(number) is some(valid) { return valid }
  refuse("The maps are numbered from 1 to {atlas.map_count}.")
}

expect parse_name(" Ann2 ") == "ann2"
expect parse_name(each("", "ann lee", "é", "a\u{1b}[2J", "abcdefghijklmnopq")) is none
expect parse("  WHO ") == :who
expect parse("lead 99") == :lead(99)
expect parse(each("who else", "lead 0", "lead 100", "lead x", "follow a.b")) fails Refusal { .. }
