// Proves that what friends are told gives away none of a troupe's secrets. Nothing calls this code.
// Each proof has the same thing happen to two troupes, and compares all that comes of it.
part of troupe

import ../../view

spec fn differ_only_in_moves(a: Troupe, b: Troupe) -> Bool {
  identical(a.lineup, b.lineup)
    and identical(a.parade, b.parade)
    and identical(a.history, b.history)
}

// Whatever moves have been chosen, everyone is told the same until the turn is played. The troupes
// still differ only in their moves afterward, so this holds for any number of events.
pub fn chosen_moves_stay_secret(
  edit a: Troupe,
  edit b: Troupe,
  event: Event,
  seed: Int,
) -> ProofOnly<Bool> fails nothing {
  proved require differ_only_in_moves(a, b)
  claim result by { cases event }

  spec before = a.parade
  (first, second) = (a.reply_to(event, seed), b.reply_to(event, seed))
  spec is_kept = (was_played(before, a.parade) and was_played(before, b.parade))
    or (first == second and differ_only_in_moves(a, b))

  // Leaving takes the longest search, so it's proved by itself.
  prove if event is :leaves(_) { is_kept }
  proof_only(is_kept)
}

// The same goes for the move that's being chosen, unless its cue has nobody to go to.
pub fn choosing_tells_nothing(
  edit a: Troupe,
  edit b: Troupe,
  name: Text,
  move: Move,
  other_move: Move,
  seed: Int,
) -> ProofOnly<Bool> fails nothing {
  proved require differ_only_in_moves(a, b)
  claim result

  spec before = a.parade
  first = a.reply_to(:acts(name, :move(move)), seed)
  second = b.reply_to(:acts(name, :move(other_move)), seed)
  proof_only(
    first is :refused(:nobody_there)
      or second is :refused(:nobody_there)
      or (was_played(before, a.parade) and was_played(before, b.parade))
      or (first == second and differ_only_in_moves(a, b))
  )
}

// A friend with no place leaves the troupe the same whatever their step and cue. So no dancer can
// take that step or hear that cue, in this turn or any other.
pub fn a_move_with_no_place_leaves_no_trace(
  edit a: Troupe,
  edit b: Troupe,
  name: Text,
  move: Move,
  other_move: Move,
  seed: Int,
) -> ProofOnly<Bool> fails nothing {
  proved require identical(a, b) and a.lineup.place_of(name) is none
  claim result

  first = a.reply_to(:acts(name, :move(move)), seed)
  second = b.reply_to(:acts(name, :move(other_move)), seed)
  proof_only(first == second and identical(a, b))
}

spec fn sent_to(name: Str, notices: [Notice]) -> [Notice] {
  opaque
  notices.filter(notice => notice.to == name)
}

spec fn Reply.is_alike(self, other: Reply, name: Str) -> Bool {
  match self {
    :told(notices) => other is :told(others) and sent_to(name, notices) == sent_to(name, others)
    :refused(refusal) => other is :refused(same) and same == refusal
  }
}

// Whether both parades are under way with as many dancers, and a friend either has no place, or is
// behind the head and has the same surroundings in both.
spec fn cannot_tell_apart(a: Parade?, b: Parade?, lineup: Lineup, name: Str) -> Bool {
  one = a else return false
  other = b else return false
  one.body.size == other.body.size
    and if lineup.place_of(name) is some(place) { view.look_alike(one, other, place) }
}

// Take two troupes whose streets, wishes, dancers and moves differ in any way. If a friend isn't
// the head, and has the same surroundings in both after an event, that event tells them the same.
pub fn only_the_head_is_told_of_the_street(
  edit a: Troupe,
  edit b: Troupe,
  event: Event,
  seed: Int,
  other_seed: Int,
  viewer: Str,
) -> ProofOnly<Bool> fails nothing {
  proved require are_lined_up_alike(a, b)
  claim result

  // Each kind of event is quick to prove alone, but together they're too much for one function.
  match event {
    :joins(name) => joining_hides_the_street(edit a, edit b, name, viewer)
    :leaves(name) => leaving_hides_the_street(edit a, edit b, name, viewer)
    :acts(name, action) =>
      acting_hides_the_street(edit a, edit b, name, action, seed, other_seed, viewer)
    :times_out => a_timeout_hides_the_street(edit a, edit b, viewer)
  }
}

spec fn are_lined_up_alike(a: Troupe, b: Troupe) -> Bool {
  identical(a.lineup, b.lineup) and a.parade?.body.size == b.parade?.body.size
}

spec fn keeps_street_from(viewer: Str, a: Troupe, b: Troupe, first: Reply, second: Reply) -> Bool {
  not cannot_tell_apart(a.parade, b.parade, a.lineup, viewer)
    or (first.is_alike(second, viewer) and identical(a.lineup, b.lineup))
}

fn joining_hides_the_street(
  edit a: Troupe,
  edit b: Troupe,
  name: Str,
  viewer: Str,
) -> ProofOnly<Bool> {
  proved require are_lined_up_alike(a, b)
  claim result

  first = Reply.told(a.join(name)) catch refusal { Reply.refused(refusal) }
  second = Reply.told(b.join(name)) catch refusal { Reply.refused(refusal) }
  prove identical(a.lineup, b.lineup)
  proof all_written_out_alike(a.lineup, a.parade, b.parade, viewer)
  proof_only(keeps_street_from(viewer, a, b, first, second))
}

fn leaving_hides_the_street(
  edit a: Troupe,
  edit b: Troupe,
  name: Str,
  viewer: Str,
) -> ProofOnly<Bool> {
  proved require are_lined_up_alike(a, b)
  claim result

  first = Reply.told(a.leave(name))
  second = Reply.told(b.leave(name))
  prove if cannot_tell_apart(a.parade, b.parade, a.lineup, viewer) { identical(a.lineup, b.lineup) }
  proof all_written_out_alike(a.lineup, a.parade, b.parade, viewer)
  proof_only(keeps_street_from(viewer, a, b, first, second))
}

fn acting_hides_the_street(
  edit a: Troupe,
  edit b: Troupe,
  name: Str,
  action: Action,
  seed: Int,
  other_seed: Int,
  viewer: Str,
) -> ProofOnly<Bool> {
  proved require are_lined_up_alike(a, b)
  claim result by { cases action }

  first = Reply.told(a.act(name, action, seed)) catch refusal { Reply.refused(refusal) }
  second = Reply.told(b.act(name, action, other_seed)) catch refusal { Reply.refused(refusal) }
  proof all_written_out_alike(a.lineup, a.parade, b.parade, viewer)
  proof_only(keeps_street_from(viewer, a, b, first, second))
}

fn a_timeout_hides_the_street(edit a: Troupe, edit b: Troupe, viewer: Str) -> ProofOnly<Bool> {
  proved require are_lined_up_alike(a, b)
  claim result

  first = Reply.told(a.stop_waiting())
  second = Reply.told(b.stop_waiting())
  prove if cannot_tell_apart(a.parade, b.parade, a.lineup, viewer) { identical(a.lineup, b.lineup) }
  proof all_written_out_alike(a.lineup, a.parade, b.parade, viewer)
  proof_only(keeps_street_from(viewer, a, b, first, second))
}

proof fn all_written_out_alike(lineup: Lineup, a: Parade?, b: Parade?, name: Str) {
  claim every messages: List<Message> {
    if cannot_tell_apart(a, b, lineup, name)
        and write_out(messages, lineup, a) returns x
        and write_out(messages, lineup, b) returns y {
      sent_to(name, x) == sent_to(name, y)
    }
  } by {
    written_out_alike(messages, lineup, a, b, name)
  }
}

proof fn same_items_same_sent(a: [Notice], b: [Notice], name: Str) {
  require a.size == b.size
  require every i in 0..a.size { a[i].to == b[i].to and (a[i].to != name or a[i] == b[i]) }
  claim sent_to(name, a) == sent_to(name, b)

  if a.size > 0 { same_items_same_sent(a[..a.size - 1], b[..b.size - 1], name) }
}

proof fn written_out_alike(messages: [Message], lineup: Lineup, a: Parade?, b: Parade?, name: Str) {
  require cannot_tell_apart(a, b, lineup, name)
  claim if write_out(messages, lineup, a) returns first
      and write_out(messages, lineup, b) returns second {
    sent_to(name, first) == sent_to(name, second)
  }

  if write_out(messages, lineup, a) returns first
      and write_out(messages, lineup, b) returns second {
    same_items_same_sent(first, second, name)
  }
}
