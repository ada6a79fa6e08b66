// Calling for the turn from the line, and what doesn't start the clock.
import server/scenarios { checkpoint, wait }
import ./answers
import ./helpers {
  expect_no_news_for_five_seconds, play_turn, receive, receive_timeout, send, start_with_di_in_line,
  trio, with_server,
}

test "a friend in line can call for turns until the quiet dancers sit out" with scenarios {
  with_server(patience: 2s, () => {
    start_with_di_in_line()
    drum = "* The drum won't wait. An apprentice stands in for ann, bob, cy.\n"
    first_call = checkpoint()
    expect send("di", "n\n") == "* Waiting for ann, bob, cy.\n"
    expect receive_timeout("di", first_call) == drum
    for name in trio { expect receive(name).starts_with("{drum}\n== Turn 2 of") }
    expect_no_news_for_five_seconds(["ann", "bob", "cy", "di"])

    second_call = checkpoint()
    expect send("di", "n\n") == "* Waiting for ann, bob, cy.\n"
    text = receive_timeout("di", second_call)
    sit_out = trio.map(name => "* {name} sits out, and can type look to come back.\n").join("")
    expect text.starts_with("{drum}{sit_out}* di takes over the head.\n\n== Turn 3 of")
    expect text.contains("@ you, dancer 1 of 3") and not text.contains("\nYou")
  })
}

test "joining, look, start and a malformed move don't start the clock" with scenarios {
  with_server(patience: 2s, () => {
    start_with_di_in_line()
    expect send("di", "look\n") == answers.no_place
    expect send("di", "start\n") == answers.already_started
    expect send("di", "n sideways\n") == answers.no_way
    expect_no_news_for_five_seconds(["ann", "bob", "cy", "di"])
    expect send("ann", "look\n").contains("== Turn 1 of")
  })
}

test "a call moves nobody, cues nobody, and ends when the turn is played" with scenarios {
  with_server(patience: 2s, () => {
    start_with_di_in_line()
    expect send("di", "e back secret\n") == "* Waiting for ann, bob, cy.\n"
    for text in play_turn("n", "n", "n") {
      expect text.starts_with("\n== Turn 2 of") and text.contains("You stepped north.")
      expect not text.contains("secret")
    }

    expect_no_news_for_five_seconds(["ann", "bob", "cy", "di"])
    expect send("ann", "look\n").contains("== Turn 2 of")
  })
}

test "a call ends when its friend gets a place, and doesn't become her move" with scenarios {
  with_server(patience: 2s, () => {
    start_with_di_in_line()
    _ = send("di", "e forward secret\n") + send("cy", "quit\n")
    for name in ["ann", "bob", "di"] {
      expect receive(name).contains("* di takes over as dancer 3.\n")
    }

    expect_no_news_for_five_seconds(["ann", "bob", "di"])
    expect send("ann", "x\n") == "* Waiting for bob, di.\n"
    expect send("bob", "x\n") == "* Waiting for di.\n"
    expect send("di", "x\n").contains("You stood still.")
    text = receive("bob")
    expect text.starts_with("\n== Turn 2 of") and not text.contains("Cue from")
  })
}

test "a call doesn't move a deadline that's running" with scenarios {
  with_server(patience: 2s, () => {
    start_with_di_in_line()
    step = checkpoint()
    _ = send("ann", "n\n")
    for pause in [900ms, 400ms] {
      wait(pause)
      expect send("di", "x\n") == "* Waiting for bob, cy.\n"
    }

    expect receive_timeout("di", step)
      == "* The drum won't wait. An apprentice stands in for bob, cy.\n"
    expect_no_news_for_five_seconds(["di"])
  })
}
