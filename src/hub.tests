import random
import ./parade { Move }

const ann = Player { troupe: "red", name: "ann" }
const bob = Player { troupe: "red", name: "bob" }

test "nothing is kept of a troupe once its last friend has left" {
  var hub = Hub { patience: 45s }, tx = Tx.for_test()
  players = [ann, bob, Player { troupe: "red", name: "cy" }]
  sessions = players.map(player => hub.join(edit tx, player))
  hub.act(edit tx, sessions[0], :start, 1)
  hub.act(edit tx, sessions[1], :move(Move { step: :north }), 1)
  for session in sessions { hub.leave(edit tx, session) }
  expect hub.deadlines.is_empty() and hub.waiting.is_empty()
  expect hub.troupes.is_empty() and hub.outboxes.is_empty() and hub.holders.is_empty()
}

test "the outbox of a player who doesn't read stops growing" {
  var hub = Hub { patience: 45s }, tx = Tx.for_test()
  idler = hub.join(edit tx, ann)
  for _ in 0..2000 {
    guest = hub.join(edit tx, bob)
    hub.leave(edit tx, guest)
  }

  outbox = hub.take_outbox(idler)
  expect outbox.is_last and outbox.text.ends_with(".\n! You fell too far behind.\n")
  expect outbox.text.size < max_outbox_size + 100
}

test "a turn is played 45 seconds after its first move, whoever comes and goes" (seed: Int) {
  var hub = Hub { patience: 45s }, tx = Tx.for_test(), rng = random.new(seed)
  var waiting_since = Map<Text, MonotonicTime>(), sessions = Map<Player, Session>()
  names = ["red", "gold", "jade"]
  for _ in 0..300 {
    player = Player { troupe: names[rng.below(3)], name: "p{rng.below(5)}" }
    if not hub.outboxes.has(player) {
      sessions[player] = hub.join(edit tx, player)
    } else if rng.chance(0.1) {
      sessions[player] = hub.join(edit tx, player) catch :name_taken | :name_taken_between_parades {
        sessions[player]
      }
    } else if rng.chance(0.15) {
      hub.leave(edit tx, sessions[player])
    } else {
      action: Action = if rng.chance(0.2) { :start } else { :move(Move { step: :stay }) }
      hub.act(edit tx, sessions[player], action, 1) catch _ {}
    }

    if not hub.is_waiting(player.troupe) {
      waiting_since.swap_remove(player.troupe)
    } else if not waiting_since.has(player.troupe) {
      waiting_since[player.troupe] = Clock.monotonic()
    }

    _ = tasks.sleep(1s * rng.below(10))
    while hub.pop_overdue() is some(name) { hub.play_if_overdue(edit tx, name) }
    waiting_since.retain((_, since) => Clock.monotonic() - since < 45s)
    for name in names { expect hub.is_waiting(name) == waiting_since.has(name) }
  }
}

fn Hub.is_waiting(self, name: Str) -> Bool { @troupes.get(name)?.is_waiting() else false }

test "a turn that's played just as it falls due isn't played again" {
  var hub = Hub { patience: 45s }, tx = Tx.for_test()
  players = [ann, bob, Player { troupe: "red", name: "cy" }]
  stand: Action = :move(Move { step: :stay })
  sessions = players.map(player => hub.join(edit tx, player))
  hub.act(edit tx, sessions[0], :start, 1)
  hub.act(edit tx, sessions[0], stand, 1)
  _ = tasks.sleep(45s)
  expect hub.pop_overdue() == "red"

  // Before the drum gets to it, the turn is played and the next one begins to wait.
  for at in [1, 2, 0] { hub.act(edit tx, sessions[at], stand, 1) }
  hub.play_if_overdue(edit tx, "red")
  expect hub.take_outbox(sessions[1]).text.count("== Turn") == 2
  _ = tasks.sleep(45s)
  expect hub.pop_overdue() == "red"
}

test "a replaced session counts for nothing, even in a later troupe of the same name" {
  var hub = Hub { patience: 45s }, tx = Tx.for_test()
  players = [ann, bob, Player { troupe: "red", name: "cy" }]
  var sessions = players.map(player => hub.join(edit tx, player))
  hub.act(edit tx, sessions[0], :start, 1)
  for _ in 0..2 {
    hub.act(edit tx, sessions[0], :move(Move { step: :stay }), 1)
    _ = tasks.sleep(45s)
    hub.play_if_overdue(edit tx, "red")
  }

  replaced = replace(edit sessions[1], hub.join(edit tx, bob))
  for session in sessions { hub.leave(edit tx, session) }
  expect hub.troupes.is_empty()
  later = players[..each(0, 3)].map(player => hub.join(edit tx, player))
  for session in later { _ = hub.take_outbox(session) }

  hub.act(edit tx, replaced, :start, 1)
  expect hub.take_outbox(replaced)
    == Outbox { text: "! Someone has joined under your name.\n", is_last: true }
  hub.leave(edit tx, replaced)
  expect not later.any(session => hub.has_output(session))
}
