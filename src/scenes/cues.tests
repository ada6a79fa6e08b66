// How cues travel, and which of them are orders to an apprentice.
import server/scenarios
import ./answers
import ./helpers { play_turn, quit, send, start_trio, with_server }

// Has bob cue the apprentice behind him, and returns his screen once it has had a turn to obey.
fn screen_after_cue(words: Str) -> Text {
  _ = start_trio()
  quit("cy")
  _ = send("ann", "x\n") + send("bob", "x back {words}\n") + send("ann", "x\n")
  send("bob", "x\n")
}

test "a cue needs two turns to get from the head to the third dancer" with scenarios {
  with_server(() => {
    _ = start_trio()
    first = play_turn("x back arch", "x", "x")
    expect first.map(text => text.contains("Cue from ahead: arch\n")) == [false, true, false]
    second = play_turn("x", "e back arch", "x")
    expect second.map(text => text.contains("Cue from ahead: arch\n")) == [false, false, true]
    expect second.all(text => text.contains("The crowd "))
  })
}

test "an apprentice obeys an order whose step is followed by punctuation" with scenarios {
  with_server(patience: 2s, () => {
    text = screen_after_cue(each("e, then n", "E!", "east...", "east is blocked"))
    expect text.contains("B behind: an apprentice, 1 south and 1 east\n")
  })
}

test "other punctuation doesn't make an order, and a friend's own step can have none"
    with scenarios {
  with_server(patience: 2s, () => {
    text = screen_after_cue(each("e?", "e,n", ",e", "go e", "!"))
    expect text.contains("B behind: an apprentice, 1 south\n")
    expect send("bob", "e,\n") == answers.unknown
  })
}
