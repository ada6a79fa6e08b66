// Everything that can happen to a troupe. The proofs about troupes only cover what's listed here,
// so add a case for each new method that returns notices.
part of troupe

pub type Event =
  | joins(name: Text)
  | leaves(name: Text)
  | acts(name: Text, action: Action)
  | times_out

type Reply = told(List<Notice>) | refused(Refusal)

inline fn Troupe.reply_to(edit self, event: Event, seed: Int) -> Reply {
  notices = match event {
    :joins(name) => @join(name) catch refusal { return :refused(refusal) }
    :leaves(name) => @leave(name)
    :acts(name, action) => @act(name, action, seed) catch refusal { return :refused(refusal) }
    :times_out => @stop_waiting()
  }

  :told(notices)
}
