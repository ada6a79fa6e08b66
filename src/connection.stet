// Handles one connection: it joins a troupe, and then sends commands and receives notices.
import net
import rate_limit { Window, WindowLimit }
import shared_state
import tasks
import server/listener
import ./command { Action, Common }
import ./help
import ./hub { Player, Session, Shared }
import ./refusal { Refusal }

const max_line_size = 256

// A minute of a full troupe's longest lines has to fit in the outbox of a friend who isn't reading.
const say_limit = WindowLimit { n: 20, per: 1m }

pub const listener_options: listener.Options = listener.Options {
  idle_timeout: 10m,  // Time enough to read the rules before joining.
  shutdown_timeout: 4s,
  files_per_connection: 0,
  memory_per_connection: 3 * hub.max_outbox_size,  // One outbox fills while another is being sent.
  limits: tasks.Limits { cpu: :per_slice(10s), memory: 4 << 20 },
}

// However the connection ends, its Membership is dropped, and the player leaves the troupe, unless
// another connection has the name by then.
unique type Membership { session: Session } cleanup leave(session)

fn join(player: Player) -> Membership fails Refusal {
  Membership { session: shared_state.change(Shared, (state, tx) => state.join(edit tx, player)) }
}

fn leave(session: Session) {
  shared_state.change(Shared, (state, tx) => state.leave(edit tx, session))
}

pub fn handle_connection(edit connection: listener.Connection) {
  connection.send(help.welcome)
  membership = serve_visitor(edit connection) else return
  connection.idle_timeout = forever  // Friends may be late. TCP keepalive drops a dead connection.
  serve_player(edit connection, membership.session)
}

// Returns none if the visitor quits without joining.
fn serve_visitor(edit connection: listener.Connection) -> Membership? {
  loop {
    connection.mark_idle()

    // A line that's too long ends the connection here, since it may be a web page's request.
    line = connection.read_line(max_line_size)
    {
      match command.parse(line) {
        :join(troupe, name) => return join(Player { troupe, name })
        :act(_) => fail Refusal.not_joined
        :common(common) => if answer(edit connection, common) is :hang_up { return none }
      }
    } catch Refusal(refusal) {
      connection.send(refusal.advice())
    }
  }
}

fn serve_player(edit connection: listener.Connection, session: Session) {
  var is_skipping = false, recent_says = Window()
  loop {
    outbox = shared_state.change(Shared, (state, _) => state.take_outbox(session))
    connection.send(outbox.text)
    if outbox.is_last { return }

    connection.mark_idle()
    {
      line = read_line_or_notice(edit connection, session, edit is_skipping) else continue
      match command.parse(line) {
        :join(_, _) => fail Refusal.already_joined
        :act(:say(words)) => say(session, words, edit recent_says)
        :act(action) => act(session, action)
        :common(common) => if answer(edit connection, common) is :hang_up { return }
      }
    } catch Refusal(refusal) {
      refuse(edit connection, session, refusal)
    }
  }
}

type Next = read_on | hang_up

fn answer(edit connection: listener.Connection, common: Common) -> Next {
  match common {
    :help => connection.send(help.rules())
    :figures => connection.send(help.figures())
    :quit => return :hang_up
    :blank => {}
  }

  :read_on
}

fn act(session: Session, action: Action) fails Refusal {
  seed = Random.below(1 << 62)
  shared_state.change(Shared, (state, tx) => state.act(edit tx, session, action, seed))
}

fn say(session: Session, take words: Text, edit recent_says: Window) fails Refusal {
  if recent_says.remaining(say_limit, Clock.monotonic()) == 0 {
    fail Refusal.too_many_says(say_limit.n)
  }

  act(session, :say(words))
  _ = recent_says.try_take(say_limit, Clock.monotonic())  // A refused one doesn't count.
}

// Returns none if there may be a notice or a goodbye to send first. A line that's too long is
// skipped over several calls, so that notices needn't wait for it, and is refused once it ends.
fn read_line_or_notice(
  edit connection: listener.Connection,
  session: Session,
  edit is_skipping: Bool,
) -> List<u8>? {
  line = connection.read_line_or(
    max_line_size,
    session.player.doorbell(),
    () => shared_state.read(Shared, state => state.has_output(session)),
  ) catch :too_long {
    connection.skip(max_line_size)
    is_skipping = true
    none
  }

  // A line can arrive along with the join that takes this name, and then only the goodbye is left.
  if line is none or not shared_state.read(Shared, state => state.is_current(session)) {
    return none
  }

  if not is_skipping { return line }
  is_skipping = false
  fail Refusal.long_line
}

// A step is refused along with its cue, and the turn won't wait for a dancer who had chosen before.
fn refuse(edit connection: listener.Connection, session: Session, refusal: Refusal) {
  // This comes first, since the turn may be played while a send waits.
  does_move_stand =
    refusal.is_for_cue() and shared_state.read(Shared, state => state.has_chosen(session))
  connection.send(refusal.advice())
  if does_move_stand { connection.send("* Your earlier move still stands.\n") }
}

pub fn send_goodbye(socket: net.Conn, reason: listener.EndReason) {
  match reason {
    :full => _ = Net.write(socket, "! The server is full.\n")
    :draining => _ = Net.write(socket, "! The server is shutting down.\n")
    :idle => _ = Net.write(socket, "! You didn't join a troupe in time.\n")
    :too_long => _ = Net.write(socket, "! That line is too long.\n")
    :stopped(_) | :closed | :aborted => {}
  }
}
