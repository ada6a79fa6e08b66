// What the dancers behind the head are never sent.
import server/scenarios
import ./helpers { receive, send, start_trio, with_server }

test "only the head is sent the street and the crowd's wish" with scenarios {
  with_server(() => {
    screens = start_trio()
    expect screens.all(text => text.contains("== Turn 1 of 100"))
    expect screens.map(text => text.contains("# # #")) == [true, false, false]
    expect screens.map(text => text.contains("wishes for")) == [true, false, false]
  })
}

// Has each named friend send a line, and returns all that each of `names` was sent. A connection is
// named after its troupe too, so that two troupes can have the same friends.
fn transcripts(troupe: Str, names: [Str], script: [(Str, Str)]) -> List<Text> {
  var texts = List.filled(names.size, Text())
  for (speaker, line) in script {
    at = names.find(speaker) else panic("not one of the names")
    texts[at].add(send("{troupe} {speaker}", "{line.replace("TROUPE", troupe)}\n"))
  }

  for at, name in names { texts[at].add(receive("{troupe} {name}")) }
  texts
}

fn between_screens(transcript: Str) -> Str {
  after_first = transcript.cut_text("\n> Your step").1 else panic("there's no screen")
  after_first.cut_text("== Turn 2").0
}

// Each troupe gets a random street of its own, which starts with two empty rows.
test "other streets and other secret moves change nothing that the body is sent" with scenarios {
  with_server(() => {
    names = ["ann", "bob", "cy", "dee", "eve"]
    worlds = [("red", "w back left", "e forward hi"), ("gold", "n", "s back no")]
    sent = worlds.map(((troupe, first, second)) => transcripts(troupe, names, [
      ("ann", "join TROUPE ann"),
      ("bob", "join TROUPE bob"),
      ("cy", "join TROUPE cy"),
      ("dee", "join TROUPE dee"),
      ("dee", "start"),
      ("ann", first),
      ("bob", second),
      ("eve", "join TROUPE eve"),
      ("eve", "look"),
      ("cy", "look"),
      ("cy", "n"),
      ("cy", "quit"),
      ("bob", "look"),
      ("dee", "start"),
      ("ann", "x"),
      ("bob", "x"),
      ("eve", "x"),
      ("dee", "x"),
    ]))

    expect sent[0][0] != sent[1][0]
    expect sent[0][1..] == sent[1][1..]
    expect sent[0].map(text => text.count("== Turn 2")) == [1, 1, 0, 1, 1]

    // Between its two screens, the head is sent the same too.
    expect between_screens(sent[0][0]) == between_screens(sent[1][0])
    expect between_screens(sent[0][0]).contains("* cy left.")
  })
}
