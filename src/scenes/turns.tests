// When a turn is played, and how long it waits.
import tasks
import server/scenarios { close, wait }
import ./helpers { play_turn, receive, send, start_trio, trio, with_server }

test "friends who step at once play exactly one turn" with scenarios {
  with_server(() => {
    _ = start_trio()
    replies = simulate(only: [], () => tasks.map(trio, name => send(name, "n\n") + receive(name)))
    expect replies.all(text => text.count("== Turn") == 1 and text.contains("You stepped north."))
  })
}

test "a turn waits 45 seconds from the first move, however often that's changed" with scenarios {
  with_server(() => {
    _ = start_trio()
    wait(20m)
    expect send("ann", "e\n") == "* Waiting for bob, cy.\n"
    wait(40s)
    expect send("ann", "n\n") == "* Waiting for bob, cy.\n"
    wait(3s)
    expect receive("bob") == ""
    wait(1s)
    expect receive("bob").starts_with(
      "* The drum won't wait. An apprentice stands in for bob, cy.\n\n== Turn 2 of 100"
    )
    wait(20m)
    expect receive("cy").count("== Turn") == 1
  })
}

test "--patience sets how long a turn waits" with scenarios {
  patience = each(5s, 2m)
  with_server(patience, () => {
    _ = start_trio()
    _ = send("ann", "x\n")
    wait(patience - 2s)
    expect receive("bob") == ""
    wait(1s)
    expect receive("bob").contains("== Turn 2")
  })
}

test "a turn that's played in time doesn't hurry the next" with scenarios {
  with_server(() => {
    _ = start_trio()
    _ = play_turn("x", "x", "x")
    wait(30s)
    _ = send("ann", "x\n")
    wait(40s)
    expect receive("bob") == ""
  })
}

test "a turn goes on when one friend drops out just as another steps" with scenarios {
  with_server(() => {
    _ = start_trio()
    _ = send("ann", "n\n")
    simulate(only: [], () => { _ = tasks.all(() => close("bob"), () => send("cy", "n\n")) })
    expect receive("ann").count("== Turn") == 1
    wait(1m)
    expect receive("ann") == ""
  })
}
