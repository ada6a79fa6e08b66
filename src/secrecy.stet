// Proves that what friends are told gives away none of a troupe's secrets. Nothing calls this code.
// Each proof has the same thing happen to two troupes, and compares all that comes of it.
part of troupe

// Everything that can happen to a troupe. Add a case for each new method that returns notices.
pub type Event =
  | joins(name: Text)
  | leaves(name: Text)
  | acts(name: Text, action: Action)
  | times_out

type Reply = told(List<Notice>) | refused(Refusal)

inline fn Troupe.reply_to(edit self, event: Event, seed: Int) -> Reply {
  notices = match event {
    :joins(name) => @join(name) catch refusal { return :refused(refusal) }
    :leaves(name) => @leave(name)
    :acts(name, action) => @act(name, action, seed) catch refusal { return :refused(refusal) }
    :times_out => @stop_waiting()
  }

  :told(notices)
}

spec fn differ_only_in_moves(a: Troupe, b: Troupe) -> Bool {
  identical(a.lineup, b.lineup) and identical(a.show, b.show)
}

// Whatever moves have been chosen, everyone is told the same until the turn is played. The troupes
// still differ only in their moves afterward, so this holds for any number of events.
pub fn chosen_moves_stay_secret(
  edit a: Troupe,
  edit b: Troupe,
  event: Event,
  seed: Int,
) -> ProofOnly<Bool> fails nothing {
  proved require differ_only_in_moves(a, b)
  claim result by { cases event }

  spec before = a.show
  (first, second) = (a.reply_to(event, seed), b.reply_to(event, seed))
  proof_only(
    (was_played(before, a.show) and was_played(before, b.show))
      or (first == second and differ_only_in_moves(a, b))
  )
}

// The same goes for the move that's being chosen, unless its cue has nobody to go to.
pub fn choosing_tells_nothing(
  edit a: Troupe,
  edit b: Troupe,
  name: Text,
  move: Move,
  other_move: Move,
  seed: Int,
) -> ProofOnly<Bool> fails nothing {
  proved require differ_only_in_moves(a, b)
  claim result

  spec before = a.show
  first = a.reply_to(:acts(name, :move(move)), seed)
  second = b.reply_to(:acts(name, :move(other_move)), seed)
  proof_only(
    first is :refused(:nobody_there)
      or second is :refused(:nobody_there)
      or (was_played(before, a.show) and was_played(before, b.show))
      or (first == second and differ_only_in_moves(a, b))
  )
}
