// A group of friends who carry one dragon. Each method returns what the friends have to be told.

const max_friends = 8

pub data Notice { to: Text, text: Text }

pub table Refusal | advice: Str {
  name_taken      | "Someone in that troupe already has that name."
  troupe_full     | "That troupe already has eight friends."
}

type Friend { name: Text }

pub type Troupe { friends: List<Friend> = [] }
  claim @friends.size <= max_friends

pub fn Troupe.new() -> Troupe { Troupe {} }

pub fn Troupe.is_empty(self) -> Bool { @friends.is_empty() }

pub fn Troupe.join(edit self, name: Str) -> List<Notice> fails Refusal {
  if @friends.any(friend => friend.name == name) { fail Refusal.name_taken }
  if @friends.size >= max_friends { fail Refusal.troupe_full }
  @friends.push(Friend { name })
  @tell_all("* {name} joined. {@roll_call()}")
}

pub fn Troupe.leave(edit self, name: Str) -> List<Notice> {
  @friends.retain(friend => friend.name != name)
  @tell_all("* {name} left. {@roll_call()}")
}

fn Troupe.roll_call(self) -> Text {
  "The troupe is {@friends.map(friend => friend.name).join(", ")}.\n"
}

fn Troupe.tell_all(self, text: Str) -> List<Notice> {
  @friends.map(friend => Notice { to: friend.name, text })
}
