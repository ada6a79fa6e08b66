expect parse(" JOIN Lantern  Ann-2 ") == :join("lantern", "ann-2")
expect parse("join a 1234567890123456") == :join("a", "1234567890123456")
expect parse("join a 12345678901234567") fails :bad_join
expect parse("join lantern") fails :bad_join
expect parse("join lantern a:b") fails :bad_join
expect parse("quit") == :common(:quit)
expect parse("  ") == :common(:blank)
expect parse("dance") fails :unknown
expect parse([0xff]) fails :unknown

expect parse("Recap") == :act(:recap)
expect parse(" REPLAY ") == :act(:replay(:next))
expect parse("replay  007") == :act(:replay(:numbered(7)))
expect parse(concat(["replay ", [0xff]])) == :act(:replay(:unreadable))
expect parse("replay1") fails :unknown

test "a replay's turn is one number, in digits alone" {
  rest = each("-1", "+1", "1.0", "1_0", "0x1", "two", "1 2", "١", "99999999999999999999")
  expect parse("replay {rest}") == :act(:replay(:unreadable))
}

fn cue_in(line: Str) -> Cue? {
  :act(:move(move)) = parse(line) else panic("not a move")
  move.cue
}

expect parse("North") == :act(:move(Move { step: :north }))
expect parse("x") == :act(:move(Move { step: :stay }))
expect cue_in("e BACK  Coil \t now ") == Cue { way: :back, words: "Coil now" }
expect cue_in("w f {"龙".repeat(16)}") == Cue { way: :forward, words: "龙".repeat(16) }
expect parse("n back 12345678901234567") fails :long_cue
expect parse("n back") fails :no_way
expect parse("n coil") fails :no_way

test "a cue can't move a neighbor's cursor or reorder their screen" {
  control = each("\u{1b}", "\u{8}", "\u{7f}", "\u{9b}", "\u{202e}")
  expect parse("n b a{control}z") fails :unprintable_cue
}

expect parse("  SAY   Coil, \t then\r\u{c}ARCH  ") == :act(:say("Coil, then ARCH"))
expect parse("say {"a   ".repeat(49)}bc  ") == :act(:say("{"a ".repeat(49)}bc"))
expect parse("say {"a ".repeat(50)}b") fails :long_say
expect parse("say {"e\u{301}".repeat(51)}") fails :long_say
expect parse("say \t") fails :empty_say
expect parse(concat(["say ", [0xff]])) fails :unknown

test "what's said can't begin another line, move a cursor or reorder a screen" {
  control = each("\u{0}", "\u{8}", "\u{b}", "\u{1b}", "\u{85}", "\u{2028}", "\u{2029}", "\u{202e}")
  expect parse("say a{control}z") fails :unprintable_say
}

test "no line makes the parser panic" (line: List<u8>) {
  _ = parse(concat([each("", "n b ", "join a ", "say "), line])) catch _ {}
}
