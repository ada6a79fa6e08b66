// Reads the lines that players type.
import ./cue { Cue, Way }
import ./grid
import ./parade { Move }
import ./refusal { Refusal }

const max_name_size = 16
const max_cue_length = 16   // in characters
const max_say_length = 100  // in characters

pub type Command = join(troupe: Text, name: Text) | act(Action) | common(Common)

// What gets the same answer before and after joining a troupe.
pub type Common = help | figures | quit | blank

// What only a member of a troupe can do.
pub type Action = start | again | move(Move) | look | recap | replay(WhichTurn) | say(words: Text)

// An unreadable turn isn't refused here, since only the troupe knows which refusal it gets.
pub type WhichTurn = next | numbered(u64) | unreadable

// Whether this asks for nothing but to come back, if it's from a friend who's sitting out.
pub fn Action.asks_to_come_back(self, is_parade_on: Bool) -> Bool {
  self is :look or (is_parade_on and self is :start | :again | :move(_))
}

pub fn parse(line: [u8]) -> Command fails Refusal {
  claim if succeeds and result is :act(:say(said)) {
    not said.is_empty() and said.char_count() <= 100 and stays_on_its_line(said)
  }

  if line.words().first() is some(word) and word.equals_no_case_ascii("replay") {
    return :act(:replay(parse_turn(line.words().list()[1..])))
  }

  text = line.utf8() else fail Refusal.unknown
  words = text.words().list()
  if grid.step_named(words.first() else return :common(:blank)) is some(step) {
    return :act(:move(Move { step, cue: parse_cue(words[1..]) }))
  }

  match text.lower_ascii().words().list() {
    ["join", troupe, name] if is_name(troupe) and is_name(name) => :join(troupe, name)
    ["join", ..] => fail Refusal.bad_join
    ["start"] => :act(:start)
    ["again"] => :act(:again)
    ["look"] => :act(:look)
    ["recap"] => :act(:recap)
    ["say", ..] => :act(:say(parse_say(words[1..])))
    ["help" | "?"] => :common(:help)
    ["figures"] => :common(:figures)
    ["quit"] => :common(:quit)
    else => fail Refusal.unknown
  }
}

fn is_name(word: Str) -> Bool {
  word.size <= max_name_size and word.bytes.all(byte => byte is 'a'..='z' | '0'..='9' | '-')
}

// Reads the words that follow `replay`, which needn't even be text.
fn parse_turn(rest: [[u8]]) -> WhichTurn {
  match rest {
    [] => :next
    [word] if word.to_u64() is some(number) => :numbered(number)
    else => :unreadable
  }
}

// Reads the words that follow a step.
fn parse_cue(rest: [Str]) -> Cue? fails Refusal {
  way: Way = match (try rest.first()).lower_ascii()[..] {
    "back" | "b" => :back
    "forward" | "f" => :forward
    else => fail Refusal.no_way
  }

  words = rest[1..].join(" ")
  if words.is_empty() { fail Refusal.no_way }
  if words.char_count() > max_cue_length { fail Refusal.long_cue }
  if not is_printable(words) { fail Refusal.unprintable_cue }
  Cue { way, words }
}

// Reads the words that follow `say`.
fn parse_say(rest: [Str]) -> Text fails Refusal {
  words = rest.join(" ")
  if words.is_empty() { fail Refusal.empty_say }
  if words.char_count() > max_say_length { fail Refusal.long_say }
  if not is_printable(words) { fail Refusal.unprintable_say }
  words
}

// With a control character, a friend's words could draw over the rest of a reader's screen.
fn is_printable(words: Str) -> Bool { not words.char_list().any(char => char.is_unsafe_to_print()) }

// Whether the words have no control character, and no separator of lines or paragraphs.
spec fn stays_on_its_line(words: Str) -> Bool {
  every char in words.char_list() {
    char is not '\u{0}'..='\u{1f}' | '\u{7f}'..='\u{9f}' | '\u{2028}' | '\u{2029}'
  }
}
