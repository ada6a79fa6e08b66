// How a troupe looks back on its last parade, and tries that street again.
part of troupe

fn Troupe.last_finished(self) -> read History fails Refusal {
  if @parade is not none { fail Refusal.not_over }
  @history else fail Refusal.none_finished
}

fn Troupe.replay_for(edit self, index: Int, which: WhichTurn) -> Text fails Refusal {
  require 0 <= index < @lineup.friends.size

  // After a parade, any turn that it played can be seen, and the next replay follows on from it.
  spec wanted = match which {
    :next => (old @lineup).friends[index].last_replay + 1
    :numbered(asked) => Int(asked)
    :unreadable => 0
  }

  claim succeeds
    == (@parade is none and @history is some(history) and 1 <= wanted <= history.turns.size)
  claim if succeeds and @history is some(history) {
    result == replay.of(history, wanted) and @lineup.friends[index].last_replay == wanted
  }

  history = @last_finished()
  last_replay = @lineup.friends[index].last_replay
  number = match which {
    :next if last_replay < history.turns.size => last_replay + 1
    :numbered(asked) if 1 <= asked <= history.turns.size => Int(asked)
    else => fail Refusal.no_such_turn(history.turns.size)
  }

  text = replay.of(history, number)
  @lineup.note_replay(index, number)
  text
}

fn Troupe.start_again(edit self) -> List<Message> fails Refusal {
  if @parade is not none { fail Refusal.already_started }
  history = @last_finished()
  if @lineup.friends.size < history.laid_for { fail Refusal.too_few_for_street(history.laid_for) }
  @begin(history.next_try(@lineup.friends.size))
}
