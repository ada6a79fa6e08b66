import ./parade { Move }

const ann = Player { troupe: "red", name: "ann" }
const bob = Player { troupe: "red", name: "bob" }

test "nothing is kept of a troupe once its last friend has left" {
  var hub = Hub { patience: 45s }, tx = Tx.for_test()
  players = [ann, bob, Player { troupe: "red", name: "cy" }]
  for player in players { hub.join(edit tx, player) }
  hub.act(edit tx, ann, :start, 1)
  hub.act(edit tx, bob, :move(Move { step: :north }), 1)
  for player in players { hub.leave(edit tx, player) }
  expect hub.deadlines.is_empty() and hub.waiting.is_empty()
  expect hub.troupes.is_empty() and hub.outboxes.is_empty()
}

test "the outbox of a player who doesn't read stops growing" {
  var hub = Hub { patience: 45s }, tx = Tx.for_test()
  hub.join(edit tx, ann)
  for _ in 0..2000 {
    hub.join(edit tx, bob)
    hub.leave(edit tx, bob)
  }

  outbox = hub.take_outbox(ann)
  expect outbox.is_last and outbox.text.ends_with(".\n! You fell too far behind.\n")
  expect outbox.text.size < max_outbox_size + 100
}
