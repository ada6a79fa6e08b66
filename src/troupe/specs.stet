// The terms in which a troupe's methods state their claims. Only claims and proofs use them, so
// that one slip can't be in both the code and what checks it.
part of troupe

// Whether a turn that nobody is holding up has been left unplayed.
spec fn Troupe.is_stalled(self) -> Bool { @is_waiting() and @lineup.has_everyone_chosen() }

// Whether the turn is held up by nobody but this friend.
spec fn Troupe.waits_only_for(self, name: Str) -> Bool {
  every friend in @lineup.friends {
    friend.name == name or friend.place is none or friend.this_turn is :chose
  }
}

spec fn Troupe.sits_out(self, name: Str) -> Bool {
  any friend in @lineup.friends { friend.name == name and friend.missed_turns >= 2 }
}

// Whether the same friends are sitting out, apart from `but`.
spec fn keeps_absences(before: Troupe, after: Troupe, but: Str?) -> Bool {
  every name: Text {
    but == name[..] or after.sits_out(name) == before.sits_out(name)
  }
}

spec fn Troupe.move_of(self, friend: Friend) -> Move? {
  if friend.this_turn is :chose { @moves.get(friend.name) } else { none }
}

// Whether all that has changed about the friends' places and moves is that one has chosen `move`.
// If that friend has no place, nothing has.
spec fn has_noted(before: Troupe, after: Troupe, name: Str, move: Move) -> Bool {
  after.lineup.friends.size == before.lineup.friends.size
    and every i, was in before.lineup.friends {
      now = after.lineup.friends[i]
      chooses = was.name == name and was.place is not none
      now.name == was.name
        and now.place == was.place
        and after.move_of(now) == if chooses { some(move) } else { before.move_of(was) }
    }
}

// Whether each friend who had chosen a move, apart from `but`, still has it and the same place, or
// else has been given the head and has to choose again.
spec fn keeps_moves(before: Troupe, after: Troupe, but: Str?) -> Bool {
  opaque
  every was in before.lineup.friends {
    if was.this_turn is :chose and but != was.name[..] {
      any now in after.lineup.friends {
        now.name == was.name
          and if now.place == was.place {
            now.this_turn is :chose and after.move_of(now) == before.move_of(was)
          } else {
            now.place == 0 and now.this_turn is not :chose
          }
      }
    }
  }
}

spec fn was_played(before: Parade?, after: Parade?) -> Bool {
  before is some(parade) and after?.turns_played != parade.turns_played
}

spec fn has_begun(before: Troupe, after: Troupe) -> Bool {
  before.parade is none and after.parade is not none
}

// Whether `after` is the same try on the same street, with one more turn at its end.
spec fn has_grown(before: History?, after: History?) -> Bool {
  was = before else return false
  now = after else return false
  now.laid_for == was.laid_for
    and now.tries == was.tries
    and identical(now.opening, was.opening)
    and now.turns.size == was.turns.size + 1
    and identical(now.turns[..was.turns.size], was.turns[..])
}

// A claim can't call a method that edits, so this calls it on a copy.
fn next_turn_of(before: Lineup, size: Size) -> (Lineup, List<Message>) {
  var lineup = copy before
  messages = lineup.next_turn(size)
  (lineup, messages)
}
