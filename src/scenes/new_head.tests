// Getting the head partway through a turn, and losing a move by it.
import server/scenarios { checkpoint, wait }
import ./answers
import ./helpers {
  expect_no_news_for_five_seconds, join, quit, receive, receive_timeout, send, start_trio,
  time_out_with, with_server,
}

const bob_takes_over = "* ann left. The troupe is bob, cy.\n* bob takes over the head.\n"
const bob_is_late = "* The drum won't wait. An apprentice stands in for bob.\n"

test "a friend who loses his move by getting the head is told, and that turn doesn't count"
    with scenarios {
  with_server(patience: 2s, () => {
    _ = start_trio()
    step = checkpoint()
    _ = send("bob", "x\n") + send("cy", "x\n")
    quit("ann")
    expect receive("bob").starts_with("{bob_takes_over}{answers.move_lost}\n== Turn 1 of")
    expect receive("cy") == bob_takes_over
    if each(false, true) { expect send("bob", "e sideways\n") == answers.no_way }
    expect receive_timeout("bob", step).starts_with("{bob_is_late}\n== Turn 2 of")
    expect receive("cy").starts_with("{bob_is_late}\n== Turn 2 of")

    time_out_with(["cy"])
    expect receive("bob").contains("@ you, dancer 1 of 3")
    time_out_with(["cy"])
    expect receive("bob").starts_with("{bob_is_late}* bob sits out")

    for _ in 4..=100 { _ = send("cy", "x\n") }
    expect send("cy", "replay 1\n").contains("\n1 an apprentice for bob: stood still\n")
  })
}

test "a friend who gets the head without having chosen still misses the turn" with scenarios {
  with_server(patience: 2s, () => {
    _ = start_trio()
    _ = send("cy", "x\n")
    quit("ann")
    expect receive("bob").starts_with("{bob_takes_over}\n== Turn 1 of")
    wait(3s)
    expect receive("bob").starts_with("{bob_is_late}\n== Turn 2 of")
    time_out_with(["cy"])
    expect receive("bob").starts_with("{bob_is_late}* bob sits out")
  })
}

test "a parade pauses if the only move is lost, and that turn still doesn't count" with scenarios {
  with_server(patience: 2s, () => {
    _ = start_trio()
    _ = send("bob", "x\n")
    quit("ann")
    expect receive("bob").contains(answers.move_lost)
    expect_no_news_for_five_seconds(["bob"])
    for turn in 1..=3 {
      time_out_with(["cy"])
      expect receive("bob").contains("* bob sits out") == (turn == 3)
    }
  })
}

test "each new head in a turn is told of a lost move, and only once" with scenarios {
  with_server(() => {
    for name in ["ann", "bob", "cy", "di"] { _ = join("red", name) }
    _ = send("ann", "start\n") + send("bob", "e\n") + send("cy", "w\n")
    quit("ann")
    expect receive("bob").contains(answers.move_lost)
    expect not receive("cy").contains(answers.move_lost)

    quit("bob")
    text = receive("cy")
    screen = send("cy", "look\n")
    expect screen.starts_with("\n== Turn 1 of") and not screen.contains(answers.move_lost)
    news = "* bob left. The troupe is cy, di.\n* cy takes over the head.\n"
    expect text == news + answers.move_lost + screen

    expect send("cy", "x\n") == "* Waiting for di.\n"
    _ = send("di", "x\n")
    expect receive("cy").contains("You stood still.")
  })
}
