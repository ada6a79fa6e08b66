// Proves when a friend sits out, which is when their name can be taken. Nothing calls this code.
part of troupe

// Whether the friend leaves, takes their name back or asks to come back.
spec fn Event.ends_absence_of(self, name: Str, is_parade_on: Bool) -> Bool {
  match self {
    :joins(who) | :leaves(who) => who == name
    :acts(who, action) =>
      who == name and (action is :look or (is_parade_on and action is :start | :again | :move(_)))
    :times_out => false
  }
}

// A friend goes on sitting out until they end that themselves, or another parade begins.
pub fn sitting_out_lasts(edit troupe: Troupe, name: Text, event: Event, seed: Int) fails nothing {
  proved require troupe.sits_out(name)

  spec is_ended_by_friend = event.ends_absence_of(name, is_parade_on: old troupe.show is not none)
  claim troupe.sits_out(name) != (is_ended_by_friend or has_begun(old troupe, troupe)) by {
    cases event
  }

  _ = troupe.reply_to(event, seed)
}
