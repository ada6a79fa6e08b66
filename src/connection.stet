// Handles one connection: it joins a troupe, and then sends commands and receives notices.
import net
import rate_limit { Window, WindowLimit }
import shared_state
import tasks
import server/listener
import ./command { Action }
import ./help
import ./hub { Player, Session, Shared }
import ./refusal { Refusal }

const max_line_size = 256

// A minute of a full troupe's longest lines has to fit in the outbox of a friend who isn't reading.
const say_limit = WindowLimit { n: 20, per: 1m }

pub const listener_options: listener.Options = listener.Options {
  idle_timeout: 10m,  // Time enough to read the rules before joining.
  shutdown_timeout: 4s,
  files_per_connection: 0,
  memory_per_connection: 3 * hub.max_outbox_size,  // One outbox fills while another is being sent.
  limits: tasks.Limits { cpu: :per_slice(10s), memory: 4 << 20 },
}

// However the connection ends, its Membership is dropped, and the player leaves the troupe, unless
// another connection has the name by then.
unique type Membership { session: Session } cleanup leave(session)

fn leave(session: Session) {
  shared_state.change(Shared, (state, tx) => state.leave(edit tx, session))
}

pub fn handle_connection(edit connection: listener.Connection) {
  connection.send(help.welcome)
  membership = serve_visitor(edit connection) else return
  connection.idle_timeout = forever  // Friends may be late. TCP keepalive drops a dead connection.
  serve_player(edit connection, membership.session)
}

// Returns none if the visitor quits without joining.
fn serve_visitor(edit connection: listener.Connection) -> Membership? {
  loop {
    connection.mark_idle()

    // A line that's too long ends the connection here, since it may be a web page's request.
    line = connection.read_line(max_line_size)
    typed = command.parse(line) catch refusal {
      advise(edit connection, refusal.advice())
      continue
    }

    match typed {
      :join(troupe, name) => {
        player = Player { troupe, name }
        session = shared_state.change(
          Shared,
          (state, tx) => state.join(edit tx, player),
        ) catch refusal {
          advise(edit connection, refusal.advice())
          continue
        }

        return Membership { session }
      }
      :act(_) => advise(edit connection, "First type: join TROUPE NAME")
      :help => connection.send(help.rules())
      :figures => connection.send(help.figures())
      :quit => return none
      :blank => {}
    }
  }
}

fn serve_player(edit connection: listener.Connection, session: Session) {
  var is_skipping = false, recent_says = Window()
  loop {
    outbox = shared_state.change(Shared, (state, _) => state.take_outbox(session))
    connection.send(outbox.text)
    if outbox.is_last { return }

    connection.mark_idle()
    line = read_line_or_notice(edit connection, session, edit is_skipping) else continue
    typed = command.parse(line) catch refusal {
      refuse(edit connection, session, refusal)
      continue
    }

    match typed {
      :join(_, _) => advise(edit connection, "You're already in a troupe.")
      :act(action) => act(edit connection, session, action, edit recent_says)
      :help => connection.send(help.rules())
      :figures => connection.send(help.figures())
      :quit => return
      :blank => {}
    }
  }
}

// `recent_says` counts only those that the troupe accepts.
fn act(
  edit connection: listener.Connection,
  session: Session,
  action: Action,
  edit recent_says: Window,
) {
  if action is :say(_) and recent_says.remaining(say_limit, Clock.monotonic()) == 0 {
    advise(edit connection, "You can say at most {say_limit.n} lines a minute.")
    return
  }

  seed = Random.below(1 << 62)
  shared_state.change(
    Shared,
    (state, tx) => state.act(edit tx, session, action, seed),
  ) catch refusal {
    refuse(edit connection, session, refusal)
    return
  }

  if action is :say(_) { _ = recent_says.try_take(say_limit, Clock.monotonic()) }
}

// Returns none if there's a notice or a goodbye to send first, or if the line is too long. Such a
// line is skipped a piece at a time, over several calls, so that notices needn't wait for its end.
fn read_line_or_notice(
  edit connection: listener.Connection,
  session: Session,
  edit is_skipping: Bool,
) -> List<u8>? {
  line = connection.read_line_or(
    max_line_size,
    session.player.doorbell(),
    () => shared_state.read(Shared, state => state.has_output(session)),
  ) catch :too_long {
    connection.skip(max_line_size)
    is_skipping = true
    none
  }

  // A line can arrive along with the join that takes this name, and then only the goodbye is left.
  if line is none or not shared_state.read(Shared, state => state.is_current(session)) {
    return none
  }

  if not is_skipping { return line }
  is_skipping = false
  advise(edit connection, "That line is too long.")
  none
}

// A step is refused along with its cue, and the turn won't wait for a dancer who had chosen before.
fn refuse(edit connection: listener.Connection, session: Session, refusal: Refusal) {
  // This comes first, since the turn may be played while a send waits.
  does_move_stand =
    refusal.is_for_cue() and shared_state.read(Shared, state => state.has_chosen(session))
  advise(edit connection, refusal.advice())
  if does_move_stand { connection.send("* Your earlier move still stands.\n") }
}

fn advise(edit connection: listener.Connection, advice: Str) { connection.send("! {advice}\n") }

pub fn send_goodbye(socket: net.Conn, reason: listener.EndReason) {
  match reason {
    :full => _ = Net.write(socket, "! The server is full.\n")
    :draining => _ = Net.write(socket, "! The server is shutting down.\n")
    :idle => _ = Net.write(socket, "! You didn't join a troupe in time.\n")
    :too_long => _ = Net.write(socket, "! That line is too long.\n")
    :stopped(_) | :closed | :aborted => {}
  }
}
