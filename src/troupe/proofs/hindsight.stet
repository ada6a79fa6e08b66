// Proves that a troupe's history is true, and that reading it is harmless. Nothing calls this code.
part of troupe

// Whether the history begins with a new parade, and ends with the one that's on or one that's over.
spec fn Troupe.is_history_current(self) -> Bool {
  history = @history else return @parade is none
  latest = history.after(history.turns.size)
  opening = history.opening.value
  identical(opening, Parade(opening.body.size, opening.street, opening.crowds))
    and latest.turns_played == history.turns.size
    and if @parade is some(parade) { identical(latest, parade) } else { latest.is_over() }
}

claim Troupe().is_history_current()

// Until another parade begins, a history gains each turn that's played, and nothing else changes
// it. So it has no trace of a move that was changed or dropped before its turn.
pub fn only_a_played_turn_is_remembered(edit troupe: Troupe, event: Event, seed: Int)
    fails nothing {
  proved require troupe.is_history_current()
  claim troupe.is_history_current() by { cases event }
  claim if was_played(old troupe.parade, troupe.parade) {
    has_grown(old troupe.history, troupe.history)
  } else {
    (old troupe.parade is none and troupe.parade is not none)
      or identical(troupe.history, old troupe.history)
  } by {
    cases event
  }

  _ = troupe.reply_to(event, seed)
}

// Looking back tells only the asker, and only changes which turn they'll see next.
pub fn looking_back_disturbs_nobody(
  edit troupe: Troupe,
  name: Text,
  action: Action,
  seed: Int,
) -> List<Notice> fails Refusal {
  proved require action is :recap | :replay(_)
  claim if old troupe.parade is not none { fails Refusal.not_over }
  claim if action is :recap {
    succeeds == (troupe.parade is none and troupe.history is not none)
  }

  claim if succeeds { result.size == 1 and result[0].to == name }
  claim identical(troupe, Troupe { ..old troupe, lineup: troupe.lineup })
  claim troupe.lineup.friends.size == old troupe.lineup.friends.size
  claim every i, was in old troupe.lineup.friends {
    now = troupe.lineup.friends[i]
    now == if was.name == name { Friend { ..was, last_replay: now.last_replay } } else { was }
  }

  troupe.act(name, action, seed)
}

// A turn depends only on the parade and the moves, so tries that begin alike go on alike.
pub fn again_begins_like_the_last_try(edit troupe: Troupe, name: Text, seed: Int) fails Refusal {
  proved require troupe.is_history_current() and troupe.parade is none

  spec size = old troupe.lineup.friends.size
  claim succeeds == (old troupe.history is some(history) and size >= history.laid_for)
  claim if succeeds and old troupe.history is some(history) {
    troupe.parade is some(parade)
      and identical(parade, Parade(size, history.opening.street, history.opening.crowds))
      and (size != history.opening.body.size or identical(parade, history.opening.value))
      and troupe.history?.laid_for == history.laid_for
  }

  _ = troupe.act(name, :again, seed)
}
