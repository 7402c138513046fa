// What players can type.

pub const max_name_size = 16

// Other players see a name, so it can't hold anything that passes for the server's own words.
pub type Name = Text where 1 <= it.size <= max_name_size and it.bytes.all(is_name_byte)

fn is_name_byte(byte: u8) -> Bool { byte is 'a'..='z' | '0'..='9' }

pub fn parse_name(line: Str) -> Name? { Name.of(line.trim().lower_ascii()) }

pub type Command = who | quit

// Why a line wasn't carried out, in words for the player who sent it.
pub data Refusal { reason: Text }

pub fn parse(line: Str) -> Command {
  lowered = line.lower_ascii()
  match lowered.words().list() {
    ["who"] => :who
    ["quit"] => :quit
    else => fail Refusal { reason: "That isn't a command." }
  }
}

expect parse_name(" Ann2 ") == "ann2"
expect parse_name(each("", "ann lee", "é", "a\u{1b}[2J", "abcdefghijklmnopq")) is none
expect parse("  WHO ") == :who
expect parse("who else") fails Refusal { .. }
