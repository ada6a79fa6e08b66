// The state that all connections share: the troupes, and what each player has yet to be sent.
import shared_state { SharedState, Table, Tx, Visitor }
import tasks
import ./command { Action }
import ./troupe { Notice, Refusal, Troupe }

pub const max_outbox_size = 64 << 10  // A player who falls further behind is disconnected.
const output_added = tasks.Notify.new()

pub data Player { troupe: Text, name: Text }

pub fn Player.doorbell(self) -> tasks.Notify { output_added.derive_from_text("{@troupe} {@name}") }

// If `is_last` is set, the connection ends once the text is sent.
pub data Outbox { text: Text = "", is_last: Bool = false }

pub shared port Shared = SharedState<Hub>

pub type Hub { troupes: Table<Text, Troupe> = Table(), outboxes: Table<Player, Outbox> = Table() }

fn Hub.visit_tables(edit self, edit visitor: Visitor) {
  @troupes.visit(edit visitor)
  @outboxes.visit(edit visitor)
}

pub fn new() -> SharedState<Hub> { shared_state.new(Hub {}, Hub.visit_tables) }

pub fn Hub.join(edit self, edit tx: Tx, player: Player) fails Refusal {
  notices = @troupes.get_or_insert(player.troupe, Troupe()).join(player.name)
  @outboxes.put(player, Outbox {})
  @deliver(edit tx, player.troupe, notices)
}

pub fn Hub.leave(edit self, edit tx: Tx, player: Player) {
  notices = @troupes.at_to_edit(player.troupe).leave(player.name)
  @outboxes.remove(player)
  @deliver(edit tx, player.troupe, notices)
  if @troupes.at(player.troupe).is_empty() { @troupes.remove(player.troupe) }
}

pub fn Hub.act(edit self, edit tx: Tx, player: Player, action: Action, seed: Int) fails Refusal {
  notices = @troupes.at_to_edit(player.troupe).act(player.name, action, seed)
  @deliver(edit tx, player.troupe, notices)
}

pub fn Hub.has_output(self, player: Player) -> Bool { @outboxes.at(player).text != "" }

pub fn Hub.take_outbox(edit self, player: Player) -> Outbox {
  replace(edit @outboxes.at_to_edit(player), Outbox {})
}

fn Hub.deliver(edit self, edit tx: Tx, troupe_name: Str, notices: [Notice]) {
  for notice in notices {
    player = Player { troupe: troupe_name, name: notice.to }
    edit outbox = @outboxes.at_to_edit(player)
    if outbox.is_last { continue }
    outbox.is_last = outbox.text.size + notice.text.size > max_outbox_size
    outbox.text.add(if outbox.is_last { "! You fell too far behind.\n" } else { notice.text })
    tx.wake_all(player.doorbell())
  }
}
