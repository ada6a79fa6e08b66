// The steps that scenes share. A scene runs the real main on a simulated network and clock.
import server/scenarios { checkpoint, close, wait, write_bytes }
import ../main

// With no `patience`, the server isn't given that flag, and uses its own default.
pub fn with_server(patience: Duration? = none, scene: fn()) {
  var settings: List<Text> = ["--listen", "127.0.0.1:8090"]
  if patience is some(duration) { settings.extend(["--patience", "{duration}"]) }
  scenarios.run(main.main, settings: settings, scene)
}

// Sends text on the named connection, which stays open, and returns what arrives within a second.
pub fn send(connection: Str, text: Str) -> Text {
  write_bytes(connection, text, 1s).bytes().utf8_lossy()
}

pub fn receive(connection: Str) -> Text { send(connection, "") }

// Opens the named connection, and reads its welcome.
pub fn connect(connection: Str) {
  expect receive(connection).starts_with("THE GROWING PARADE DRAGON\n")
}

// Joins on a new connection, and returns what follows the welcome. The connection is named after
// the player, unless `on` gives it another name.
pub fn join(troupe: Str, name: Str, on: Str? = none) -> Text {
  connection = on else name
  connect(connection)
  send(connection, "join {troupe} {name}\r\n")
}

// Sends text, and returns all that arrives before the server closes the connection.
pub fn last_words(connection: Str, text: Str = "") -> Text {
  reply = scenarios.write_bytes_until(connection, text, 1s, so_far => so_far.is_closed())
  expect reply.is_closed()
  reply.bytes().utf8_lossy()
}

pub fn quit(name: Str) {
  _ = last_words(name, "quit\n")
  close(name)
}

// Returns what comes next, which has to take two seconds from `since`. The drum beats every 250 ms,
// and a reply ends with 100 ms of silence.
pub fn receive_timeout(connection: Str, since: scenarios.Checkpoint) -> Text {
  text = write_bytes(connection, "", 5s).bytes().utf8_lossy()
  expect 2100 <= checkpoint().at - since.at <= 2400
  text
}

pub fn expect_no_news_for_five_seconds(connections: [Str]) {
  wait(5s)
  for connection in connections { expect receive(connection) == "" }
}

pub const trio = ["ann", "bob", "cy"]

// Has ann, bob and cy join a troupe. Nobody has anything left to read.
pub fn gather_trio() {
  for name in trio { _ = join("red", name) }
  for name in trio { _ = receive(name) }
}

// Starts a parade of ann, bob and cy, and returns their first screens.
pub fn start_trio() -> List<Text> {
  gather_trio()
  trio.map(name => send(name, if name == "ann" { "start\n" } else { "" }))
}

// Starts a parade of ann, bob and cy, with di in line. Nobody has anything left to read.
pub fn start_with_di_in_line() {
  _ = start_trio()
  expect join("red", "di").ends_with("* You'll get the next place that opens in the dragon.\n")
  for name in trio { _ = receive(name) }
}

// Sends each friend's move, and returns the screens that follow.
pub fn play_turn(ann: Str, bob: Str, cy: Str) -> List<Text> {
  expect send("ann", "{ann}\n") == "* Waiting for bob, cy.\n"
  expect send("bob", "{bob}\n") == "* Waiting for cy.\n"
  last = send("cy", "{cy}\n")
  [receive("ann"), receive("bob"), last]
}

// Has these friends stand still until the turn times out, and read all that they're sent. The
// server's patience has to be two seconds.
pub fn time_out_with(names: [Str]) {
  for name in names { _ = send(name, "x\n") }
  wait(3s)
  for name in names { expect receive(name).contains("* The drum won't wait.") }
}

// Has these friends, head first, make the moves and then stand still. Returns the finale.
pub fn dance_to_the_end(names: [Str], moves: [List<Text>] = []) -> Text {
  for turn in 0..100 {
    replies = List.filled_by(names.size, place => {
      send(names[place], "{moves.get(turn)?.get(place) else "x"}\n")
    })

    news = names.map(receive)
    if news[0].contains("== The parade is over") {
      expect replies.last() == news[0]
      return news[0]
    }
  }

  panic("the parade didn't end")
}

// Sends a line, for which the speaker and the other listeners have to get just `news`.
pub fn expect_heard(speaker: Str, line: Str, news: Str, listeners: [Str] = trio) {
  expect send(speaker, "{line}\n") == "{news}\n"
  for name in listeners.filter(name => name != speaker) { expect receive(name) == "{news}\n" }
}

// Has guests come and go until cy, who doesn't read, has been told about `size` bytes.
pub fn flood_cy(size: Int) {
  var told = 0
  while told < size {
    for _ in 0..20 {
      _ = write_bytes("guest", "join red a-very-long-name\nquit\n", 1ms)
      close("guest")
    }

    told += receive("ann").size
    _ = receive("bob")
  }
}
