fn back(words: Str) -> Cue? { Cue { way: :back, words } }
fn forward(words: Str) -> Cue? { Cue { way: :forward, words } }

expect pass_along([back("coil"), none, forward("wait")])
  == [Heard {}, Heard { from_ahead: "coil", from_behind: "wait" }, Heard {}]

// Two cues can cross.
expect pass_along([back("go"), forward("no")])
  == [Heard { from_behind: "no" }, Heard { from_ahead: "go" }]

// The ends of the dragon don't meet.
expect pass_along([forward("a"), none, back("b")]) == [Heard {}, Heard {}, Heard {}]
