// A move that's refused for its cue, and the earlier one that still stands.
import random
import server/scenarios { wait, write_bytes }
import ./answers
import ./helpers { receive, send, start_trio, start_with_di_in_line, trio, with_server }

test "a refused move is told to nobody else, and leaves the last one standing" with scenarios {
  with_server(() => {
    _ = start_trio()
    _ = send("ann", "e\n")
    expect send("ann", "w forward hi\n") == answers.nobody_there + answers.still_stands
    expect send("bob", "x\n") == "* Waiting for cy.\n"
    _ = send("cy", "x\n")
    expect receive("ann").contains("You stepped east.")
  })
}

test "a dancer whose change is refused is told that her earlier move stands" with scenarios {
  with_server(patience: 2s, () => {
    _ = start_trio()
    expect send("ann", "e sideways\n") == answers.no_way
    _ = send("ann", "n back coil\n")
    expect send("ann", "e back go east after this\n") == answers.long_cue + answers.still_stands
    expect send("ann", "e sideways\n") == answers.no_way + answers.still_stands
    expect send("ann", "e forward hi\n") == answers.nobody_there + answers.still_stands
    expect send("ann", "e back a\u{1b}\n") == answers.unprintable_cue + answers.still_stands
    expect send("ann", "say hi\n") == answers.not_over
    expect send("ann", "zzz\n") == answers.unknown

    expect send("bob", "x\n") == "* Waiting for cy.\n"
    expect send("cy", "x\n").starts_with("\n== Turn 2 of")
    expect receive("ann").contains("You stepped north.")
    expect receive("bob").contains("Cue from ahead: coil\n")
    expect send("ann", "e sideways\n") == answers.no_way
  })
}

test "a line that's too long or isn't text leaves a move standing, with no word of it"
    with scenarios {
  with_server(() => {
    _ = start_trio()
    _ = send("ann", "n\n")
    expect send("ann", "e back {"a".repeat(250)}\n") == answers.long_line
    expect send("ann", "e back {"a".repeat(249)}\n") == answers.long_cue + answers.still_stands
    for start in ["e back ", ""] {
      reply = write_bytes("ann", concat([start, [255], "\n"]), 1s)
      expect reply.bytes() == answers.unknown.bytes
    }

    _ = send("bob", "x\n") + send("cy", "x\n")
    expect receive("ann").contains("You stepped north.")
  })
}

test "a friend is told that a move stands just when a cue is refused and that move gets danced" (
  seed: Int,
) with scenarios {
  with_server(() => {
    var rng = random.new(seed)
    names = ["ann", "bob", "cy", "di"]
    start_with_di_in_line()
    for turn in 1..=6 {
      var standing = Map<Text, Text>()  // the cue of each dancer's last accepted move
      for round in 0..20 {
        name = names[rng.below(4)]
        (way, no_neighbor) = if name == "cy" { ("forward", "back") } else { ("back", "forward") }
        step = ["n", "E", "south", "w", "x"][rng.below(5)]
        reminder = if standing.has(name) { answers.still_stands } else { "" }
        (line, answer): (Text, Text) = match rng.below(10) {
          0 => ("{step} {["sideways", "back", "f"][rng.below(3)]}", answers.no_way + reminder)
          1 => ("{step} {way} {"a".repeat(17 + rng.below(200))}", answers.long_cue + reminder)
          2 => ("{step} {way} a\u{7}", answers.unprintable_cue + reminder)
          3 if name is "ann" | "cy" => ("{step} {no_neighbor} hi", answers.nobody_there + reminder)
          4 => ("say\nsay hi\nrecap", answers.empty_say + answers.not_over + answers.not_over)
          5 => ("{step}, back hi\nstart", answers.unknown + answers.already_started)
          else => {
            if standing.size == 2 and not standing.has(name) and name != "di" { continue }
            words = "turn {turn} try {round}"  // An apprentice may pass on an earlier turn's.
            expect send(name, "x {way} {words}\n").starts_with("* Waiting for")
            if name != "di" { standing[name] = words }
            continue
          }
        }

        expect send(name, "{line}\n") == answer
      }

      // Only every other turn times out, so that nobody sits out.
      var screens = ""
      if turn % 2 == 0 {
        _ = send("di", "x\n")
        wait(46s)
      } else {
        for name in trio.filter(name => not standing.has(name)) { screens.add(send(name, "x\n")) }
      }

      screens.add(names.map(receive).join(""))
      expect screens.count(": turn {turn} ") == standing.size
        and not screens.contains(answers.still_stands)
      for _, words in standing { expect screens.contains(": {words}\n") }
    }
  })
}
