// Reads the lines that players type.

const max_name_size = 16

pub type Command = join(troupe: Text, name: Text) | quit | blank

pub table Mistake | advice: Str {
  unknown         | "I don't know that command."
  bad_join        | "Type join TROUPE NAME. Each is 1 to 16 letters, digits or dashes."
}

pub fn parse(line: [u8]) -> Command fails Mistake {
  text = (line.utf8() else fail Mistake.unknown).lower_ascii()
  match text.words().list() {
    [] => :blank
    ["quit"] => :quit
    ["join", troupe, name] if is_name(troupe) and is_name(name) => :join(troupe, name)
    ["join", ..] => fail Mistake.bad_join
    else => fail Mistake.unknown
  }
}

fn is_name(word: Str) -> Bool {
  word.size <= max_name_size and word.bytes.all(byte => byte is 'a'..='z' | '0'..='9' | '-')
}
