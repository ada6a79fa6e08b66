// Proves how long a friend sits out, and which turns never count toward it. Nothing calls this
// code.
part of troupe

// Whether the friend leaves, takes their name back or asks to come back.
spec fn Event.ends_absence_of(self, name: Str, is_parade_on: Bool) -> Bool {
  match self {
    :joins(who) | :leaves(who) => who == name
    :acts(who, action) =>
      who == name and (action is :look or (is_parade_on and action is :start | :again | :move(_)))
    :times_out => false
  }
}

// A friend goes on sitting out until they end that themselves, or another parade begins.
pub fn sitting_out_lasts(edit troupe: Troupe, name: Text, event: Event, seed: Int) fails nothing {
  proved require troupe.sits_out(name)

  spec is_ended_by_friend = event.ends_absence_of(name, is_parade_on: old troupe.parade is not none)
  claim troupe.sits_out(name) != (is_ended_by_friend or has_begun(old troupe, troupe))

  _ = troupe.reply_to(event, seed)
}

spec fn Troupe.has_missed_none(self, name: Str) -> Bool {
  every friend in @lineup.friends { friend.name != name or friend.missed_turns == 0 }
}

// Once a dancer's move is accepted, they end that turn with no missed turns, whatever else happens
// in it. One who leaves is forgotten, so this follows them only that far.
pub fn a_turn_chosen_in_time_is_never_missed(
  edit troupe: Troupe,
  name: Text,
  move: Move,
  events: [Event],
  seed: Int,
) fails Refusal {
  proved require troupe.lineup.place_of(name) is not none and not troupe.sits_out(name)
  claim if succeeds { troupe.has_missed_none(name) }

  turn = troupe.parade?.turns_played
  _ = troupe.act(name, :move(move), seed)
  for event in events {
    invariant if troupe.parade?.turns_played == turn {
      troupe.was_in_time(name)
    } else {
      troupe.has_missed_none(name)
    }

    if troupe.parade?.turns_played != turn or event == :leaves(name) { return }
    stays_in_time(edit troupe, name, event, seed)
  }
}

spec fn Troupe.was_in_time(self, name: Str) -> Bool {
  any friend in @lineup.friends {
    friend.name == name and friend.this_turn is :chose | :lost_move
  }
}

fn stays_in_time(edit troupe: Troupe, name: Text, event: Event, seed: Int) {
  proved require troupe.was_in_time(name) and troupe.parade is not none and event != :leaves(name)
  claim if was_played(old troupe.parade, troupe.parade) {
    troupe.has_missed_none(name)
  } else {
    troupe.was_in_time(name)
  }

  _ = troupe.reply_to(event, seed)
}
