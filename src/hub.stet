// The state that all connections share: the troupes, and what each player has yet to be sent.
import shared_state { KeyQueue, SharedState, Table, Tx, Visitor }
import tasks
import ./command { Action }
import ./notice { Notice }
import ./refusal { Refusal }
import ./troupe { Troupe }

pub const max_outbox_size = 64 << 10  // A player who falls further behind is disconnected.
const goodbye_when_behind = "! You fell too far behind.\n"
const goodbye_when_replaced = "! Someone has joined under your name.\n"
const output_added = tasks.Notify.new()

pub data Player { troupe: Text, name: Text }

pub fn Player.doorbell(self) -> tasks.Notify { output_added.derive_from_text("{@troupe} {@name}") }

// One connection's hold on a name, which lasts until it leaves or another joins under that name.
pub type Session { pub readonly player: Player, number: Int }

// If `is_last` is set, the connection ends once the text is sent.
pub data Outbox { text: Text = "", is_last: Bool = false }

pub shared port Shared = SharedState<Hub>

pub type Hub {
  patience: Duration,  // how long a turn waits for the others, once someone has stepped
  troupes: Table<Text, Troupe> = Table(),
  outboxes: Table<Player, Outbox> = Table(),
  holders: Table<Player, Int> = Table(),  // the number of the session that has each name
  session_count: Int = 0,  // Numbers are never reused, since a connection may outlive its troupe.
  deadlines: Table<Text, MonotonicTime> = Table(),  // for each troupe in which someone is waiting
  waiting: KeyQueue<Text> = KeyQueue(),  // the same troupes, with the earliest deadline first
}

fn Hub.visit_tables(edit self, edit visitor: Visitor) {
  @troupes.visit(edit visitor)
  @outboxes.visit(edit visitor)
  @holders.visit(edit visitor)
  @deadlines.visit(edit visitor)
  @waiting.visit(edit visitor)
}

pub fn new(patience: Duration) -> SharedState<Hub> {
  shared_state.new(Hub { patience }, Hub.visit_tables)
}

pub fn Hub.is_current(self, session: Session) -> Bool {
  @holders.get(session.player) == session.number
}

spec fn Hub.has_issued(self, session: Session) -> Bool { session.number <= @session_count }

pub fn Hub.join(edit self, edit tx: Tx, player: Player) -> Session fails Refusal {
  claim if succeeds {
    last Troupe.join(_, name) returned notices
      and name == player.name
      and has_delivered(old @outboxes, @outboxes, player.troupe, notices, but: player)
      and @outboxes.get(player) is some(outbox)
      and has_gained(Outbox {}, outbox, text_for(player, player.troupe, notices))
  }

  // Only the new session has this name, and nobody else gains or loses one.
  claim if succeeds {
    result.player == player and not (old self).has_issued(result) and @has_issued(result)
  }

  claim every session: Session {
    @is_current(session)
      == if succeeds and session.player == player {
        session == result
      } else {
        (old self).is_current(session)
      }
  }

  claim if fails { identical(@outboxes, old @outboxes) }

  notices = @troupes.get_or_insert(player.troupe, Troupe()).join(player.name)
  @session_count += 1
  @holders.put(player, @session_count)
  @outboxes.put(player, Outbox {})
  @deliver(edit tx, player.troupe, notices)  // The player's doorbell wakes an old connection too.
  Session { player, number: @session_count }
}

pub fn Hub.leave(edit self, edit tx: Tx, session: Session) {
  claim if (old self).is_current(session) {
    last Troupe.leave(_, name) returned notices
      and name == session.player.name
      and has_delivered(
        old @outboxes,
        @outboxes,
        session.player.troupe,
        notices,
        but: session.player,
      )
  } else {
    identical(self, old self)
  }

  if not @is_current(session) { return }
  player = session.player
  notices = @troupes.at_to_edit(player.troupe).leave(player.name)
  @holders.remove(player)
  @outboxes.remove(player)
  @deliver(edit tx, player.troupe, notices)
  @update_deadline(player.troupe)
  if @troupes.at(player.troupe).is_empty() { @troupes.remove(player.troupe) }
}

pub fn Hub.act(edit self, edit tx: Tx, session: Session, action: Action, seed: Int) fails Refusal {
  claim if succeeds and (old self).is_current(session) {
    last Troupe.act(_, name, passed, _) returned notices
      and name == session.player.name
      and passed == action
      and has_delivered(old @outboxes, @outboxes, session.player.troupe, notices, but: none)
  }

  claim if fails { identical(@outboxes, old @outboxes) }
  claim (old self).is_current(session) or (succeeds and identical(self, old self))

  if not @is_current(session) { return }
  player = session.player
  notices = @troupes.at_to_edit(player.troupe).act(player.name, action, seed)
  @deliver(edit tx, player.troupe, notices)
  @update_deadline(player.troupe)
}

pub fn Hub.has_chosen(self, session: Session) -> Bool {
  @is_current(session) and @troupes.at(session.player.troupe).has_chosen(session.player.name)
}

fn Hub.update_deadline(edit self, troupe_name: Str) {
  if not @troupes.at(troupe_name).is_waiting() {
    @deadlines.remove(troupe_name)
    @waiting.remove(troupe_name)
  } else if not @deadlines.has(troupe_name) {
    @deadlines.put(troupe_name, Clock.monotonic() + @patience)
    @waiting.push_back(troupe_name)
  }
}

fn Hub.is_overdue(self, troupe_name: Str) -> Bool {
  @deadlines.get(troupe_name) is some(deadline) and deadline <= Clock.monotonic()
}

fn Hub.pop_overdue(edit self) -> Text? {
  if @is_overdue(try @waiting.first()) { @waiting.pop_front() } else { none }
}

fn Hub.play_if_overdue(edit self, edit tx: Tx, troupe_name: Str) {
  claim identical(@outboxes, old @outboxes)
    or (last Troupe.stop_waiting returned notices
      and has_delivered(old @outboxes, @outboxes, troupe_name, notices, but: none))

  if not @is_overdue(troupe_name) { return }  // The last friend chose just in time.

  // allow(slow-guard): it looks at no more than eight friends.
  notices = @troupes.at_to_edit(troupe_name).stop_waiting()
  @deliver(edit tx, troupe_name, notices)
  @update_deadline(troupe_name)
}

// Plays the turns that have waited too long. A troupe leaves the queue in a change of its own, so
// that a panic in its turn can't hold up the troupes behind it.
pub fn beat_drum() {
  while tasks.sleep(250ms) is :woke {
    while shared_state.change(Shared, (state, _) => state.pop_overdue()) is some(troupe_name) {
      tasks.isolated(
        () => shared_state.change(
          Shared,
          (state, tx) => state.play_if_overdue(edit tx, troupe_name),
        )
      ) catch why {
        Log.line("couldn't play an overdue turn: {why}")
      }
    }
  }
}

pub fn Hub.has_output(self, session: Session) -> Bool {
  not @is_current(session) or @outboxes.at(session.player).text != ""
}

pub fn Hub.take_outbox(edit self, session: Session) -> Outbox {
  claim if not (old self).is_current(session) {
    result.text == goodbye_when_replaced and result.is_last and identical(self, old self)
  }

  if not @is_current(session) { return Outbox { text: goodbye_when_replaced, is_last: true } }
  replace(edit @outboxes.at_to_edit(session.player), Outbox {})
}

fn Hub.deliver(edit self, edit tx: Tx, troupe_name: Str, notices: [Notice]) {
  claim has_delivered(old @outboxes, @outboxes, troupe_name, notices, but: none)

  for at, notice in notices {
    invariant has_delivered(old @outboxes, @outboxes, troupe_name, notices[..at], but: none)

    player = Player { troupe: troupe_name, name: notice.to }
    edit outbox = @outboxes.at_to_edit(player)
    if outbox.is_last { continue }
    outbox.is_last = outbox.text.size + notice.text.size > max_outbox_size
    outbox.text.add(if outbox.is_last { goodbye_when_behind } else { notice.text })
    tx.wake_all(player.doorbell())
  }
}

// Whether each outbox has gained just its own player's notices, in order. `but` is left out, for a
// player who is joining or leaving.
spec fn has_delivered(
  before: Table<Player, Outbox>,
  after: Table<Player, Outbox>,
  troupe_name: Str,
  notices: [Notice],
  but: Player?,
) -> Bool {
  every player: Player {
    if but != player and before.get(player) is some(was) {
      after.get(player) is some(now)
        and has_gained(was, now, text_for(player, troupe_name, notices))
    }
  }
}

// An outbox that would pass 64 KB gets only the start of the text, and then a goodbye.
spec fn has_gained(was: Outbox, now: Outbox, text: [u8]) -> Bool {
  whole = was.text.bytes + text
  if was.is_last { return now == was }
  if not now.is_last { return now.text.bytes == whole }
  kept = now.text.size - goodbye_when_behind.size
  whole.size > 65_536
    and 0 <= kept <= whole.size
    and now.text.bytes == whole[..kept] + goodbye_when_behind.bytes
}

spec fn text_for(player: Player, troupe_name: Str, notices: [Notice]) -> [u8] {
  last = notices.last() else return []
  earlier = text_for(player, troupe_name, notices[..notices.size - 1])
  if player.troupe == troupe_name and player.name == last.to {
    earlier + last.text.bytes
  } else {
    earlier
  }
}
