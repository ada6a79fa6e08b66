// How a troupe starts a parade, plays its turns and finishes it.
part of troupe

fn Troupe.start(edit self, seed: Int) -> List<Message> fails Refusal {
  if @parade is not none { fail Refusal.already_started }
  if @lineup.friends.size < min_friends { fail Refusal.too_few }
  @begin(History(parade.from_seed(@lineup.friends.size, seed)))
}

fn Troupe.begin(edit self, take history: History) -> List<Message> {
  @parade = history.opening.value
  @history = history
  @lineup.begin_parade()
  @lineup.tell_all("* The drums begin, and {@lineup.friends[0].name} lifts the head.\n")
    + @lineup.screens()
}

// A friend may choose again, until the last of them has chosen. The move of a friend in line is
// dropped, and only calls for the turn.
fn Troupe.choose(edit self, index: Int, move: Move) -> List<Message> fails Refusal {
  size = (@parade else fail Refusal.not_started).body.size
  if @lineup.friends[index].place is some(place) {
    if move.cue is some(cue) and place == if cue.way is :back { size - 1 } else { 0 } {
      fail Refusal.nobody_there
    }

    @moves[@lineup.friends[index].name] = move
    @lineup.note_choice(index)
  } else {
    @lineup.note_call(index)
  }

  undecided = @lineup.undecided()
  if undecided.is_empty() { return @play_turn(@performers()) }
  [tell(@lineup.friends[index].name, "* Waiting for {undecided.join(", ")}.\n")]
}

pub fn Troupe.has_chosen(self, name: Str) -> Bool { @lineup.has_chosen(name) }

// Whether someone has chosen a move or called for the turn, and is waiting for it to be played.
pub fn Troupe.is_waiting(self) -> Bool { @lineup.is_waiting() }

fn Troupe.play_if_ready(edit self) -> List<Message> {
  if @is_waiting() and @lineup.undecided().is_empty() { @play_turn(@performers()) } else { [] }
}

// Plays the turn without those who haven't chosen a move.
pub fn Troupe.stop_waiting(edit self) -> List<Notice> {
  require @is_waiting()
  claim was_played(old @parade, @parade) and not @is_waiting()
  claim before Troupe.play_turn(troupe, _) { keeps_moves(old self, troupe, but: none) }
  claim before Troupe.play_turn(_, named) { named == (old self).performers() }

  performers = @performers()  // This comes first, since a friend who sits out loses their place.
  news = @lineup.note_missed_turn()
  messages = @lineup.tell_all(news) + @play_turn(performers)
  write_out(messages, @lineup, @parade)
}

fn Troupe.performers(self) -> List<Performer> {
  @lineup.performers((@parade else panic("turns are only played in a parade")).body.size)
}

fn Troupe.play_turn(edit self, take performers: List<Performer>) -> List<Message> {
  claim was_played(old @parade, @parade) and not @is_waiting()
  claim every friend in @lineup.friends {
    any was in old @lineup.friends {
      was.name == friend.name and was.missed_turns == friend.missed_turns
    }
  }

  claim keeps_absences(old self, self, but: none)

  // Unless the parade ends, the dragon's length is all that the lineup and the messages depend on.
  claim if @parade is some(parade) {
    (lineup, messages) = next_turn_of(old @lineup, parade.body.size)
    identical(@lineup, lineup) and identical(result, messages)
  }

  // Each friend's move goes to that friend's dancer, and apprentices dance the other places.
  claim Parade.play_turn.calls.size == 1
  claim before Parade.play_turn(_, chosen) {
    every place in 0..chosen.size {
      (every friend in old @lineup.friends {
        if friend.place == place { chosen[place] == (old self).move_of(friend) }
      }) and (chosen[place] is none or any friend in old @lineup.friends { friend.place == place })
    }
  }

  // The history gains this turn, just as it was played.
  claim has_grown(old @history, @history)
  claim before Parade.play_turn(parade, _) { identical(some(parade), old @parade) }
  claim last Parade.play_turn(played, _) returned _
    and @history?.turns.last() is some(turn)
    and turn.performers == performers
    and identical(turn.ended, played)

  edit parade = @parade else panic("moves are only chosen in a parade")
  chosen: List<Move?> = List.filled_by(parade.body.size, place => {
    friend = try @lineup.friend_at(place)
    if friend.this_turn is :chose { @moves[friend.name] } else { none }
  })

  @moves.clear()
  parade.play_turn(chosen)
  edit history = @history else panic("a history begins with its parade")
  history.record(Turn { performers, ended: parade })
  if parade.is_over() { @finish() } else { @lineup.next_turn(parade.body.size) }
}

fn Troupe.finish(edit self) -> List<Message> {
  claim @parade is none

  parade = @parade.take() else panic("there's a parade to finish")
  history = @history else panic("a history begins with its parade")
  @lineup.end_parade()
  @lineup.tell_all(
    screen.finale(parade)
      + "* Try {history.tries} on this street. Best applause: {history.best_applause}. Type recap, replay or again.\n"
      + "* Type start for another parade, with {@lineup.friends[0].name} as the head.\n"
  )
}
