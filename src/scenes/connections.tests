// Visitors, long lines, slow readers and the end of a connection.
import random
import server/scenarios { checkpoint, close, send_sigterm, wait, write_bytes }
import ./answers
import ./helpers { connect, flood_cy, join, last_words, receive, send, start_trio, with_server }

test "a mistake gets advice, and the player can try again" with scenarios {
  with_server(() => {
    _ = join("red", "ann")
    expect join("red", "ANN", on: "twin") == answers.name_taken_between_parades
    expect send("twin", "hello\n") == answers.unknown
    expect send("twin", "join red amy\n") == "* amy joined. The troupe is ann, amy.\n"
    expect send("twin", "{"x".repeat(5000)}\njoin red al\n")
      == answers.long_line + answers.already_joined
  })
}

test "help and the figures can be read before joining, and in a parade" with scenarios {
  with_server(() => {
    _ = start_trio()
    reader = each("visitor", "bob")
    expect send(reader, "help\n").contains("Dance 5 blocks north in 100 turns")
    expect send(reader, "figures\n").contains("wave: 6\n  .  2  .  4\n  1  .  3  .\n")
  })
}

test "a visitor and a player get the same answers to the commands that they share" with scenarios {
  with_server(() => {
    if each(false, true) { _ = join("red", "ann") } else { connect("ann") }
    for line in ["\n", "   \n"] { expect send("ann", line) == "" }

    rules = send("ann", "help\n")
    expect rules.starts_with("Dance 5 blocks north")
    for line in ["?\n", "HELP\n"] { expect send("ann", line) == rules }
    for line in ["help me\n", "quit now\n"] { expect send("ann", line) == answers.unknown }
    expect send("ann", "join red\n") == answers.bad_join
    expect last_words("ann", "QUIT\n") == ""
  })
}

test "a visitor can't act, and is let go after ten silent minutes" with scenarios {
  with_server(() => {
    connect("visitor")
    expect send("visitor", "n\n") == answers.not_joined
    wait(9m)
    expect receive("visitor") == ""
    wait(1m)
    expect receive("visitor") == answers.idle_visitor
  })
}

test "a web page can't join a troupe" with scenarios {
  with_server(() => {
    _ = join("red", "ann")
    request = "POST /{"a".repeat(each(1, 5000))} HTTP/1.1\r\n\r\njoin red spy\n"
    expect write_bytes("page", request, 1s).is_closed()
    expect receive("ann") == ""
  })
}

test "a friend who is partway through a long line still gets notices" with scenarios {
  with_server(() => {
    _ = join("red", "ann")
    expect send("ann", "x".repeat(300)) == ""
    _ = join("red", "bob")
    expect receive("ann") == "* bob joined. The troupe is ann, bob.\n"
  })
}

// Each line ends in a command, which mustn't be obeyed if the line is too long.
test "however lines are cut up, each gets one answer, and no notice waits for them" (seed: Int)
    with scenarios {
  with_server(() => {
    var rng = random.new(seed), input = ""
    var expected = List<(Int, Text)>()  // each with the position of the newline that causes it
    for _ in 0..6 {
      size = [4, 255, 256, 257, 258, 512, 513, 4 + rng.below(2000)][rng.below(8)]
      input.add("look".pad_start(size) + ["\n", "\r\n"][rng.below(2)])
      answer = if size <= 256 { "* The troupe is ann.\n" } else { answers.long_line }
      expected.push((input.size - 1, answer))
    }

    _ = join("red", "ann")
    var sent = 0
    while sent < input.size {
      rest_of_line = input[sent..].find_or_end('\n')
      end = min(input.size, sent + [1, rest_of_line, rng.below(900)][rng.below(3)])
      due = expected.filter(((at, _)) => sent <= at < end).map(((_, answer)) => answer)
      expect send("ann", input[sent..end]) == due.join("")
      sent = end

      _ = send("bob", "join red bob\nquit\n")
      close("bob")
      expect receive("ann")
        == "* bob joined. The troupe is ann, bob.\n* bob left. The troupe is ann.\n"
    }
  })
}

test "a friend who stops reading can't stop the turns" with scenarios {
  with_server(() => {
    _ = start_trio()
    flood_cy(80_000)
    expect send("ann", "x\n") == "* Waiting for bob, cy.\n"
    _ = send("bob", "x\n")
    wait(45s)
    expect receive("ann").contains("== Turn 2")
  })
}

test "a friend who falls 64 KB behind in reading is dropped" with scenarios {
  with_server(() => {
    _ = start_trio()
    flood_cy(140_000)  // The network holds another 64 KB.
    expect receive("cy").ends_with(answers.too_far_behind)
    expect receive("ann") == "* cy left. The troupe is ann, bob.\n"
  })
}

test "a friend whose connection stays backed up for a minute is dropped" with scenarios {
  with_server(() => {
    _ = start_trio()
    flood_cy(80_000)
    wait(30s)
    expect receive("ann") == ""
    wait(35s)
    expect receive("ann") == "* cy left. The troupe is ann, bob.\n"
  })
}

test "a shutdown says goodbye, and doesn't wait for an idle player" with scenarios {
  with_server(() => {
    _ = join("red", "ann")
    since = checkpoint()
    send_sigterm()
    expect since.exit_codes() == [0]
    expect checkpoint().at - since.at < 1000
    expect receive("ann") == answers.shutting_down
  })
}
