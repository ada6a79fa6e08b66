// A group of friends who carry one dragon. Each method returns what the friends have to be told.
import ./command { Action }
import ./parade { Move, Parade }
import ./screen
import ./view

const min_friends = 3
const max_friends = 8
const max_missed_turns = 2  // A friend who misses this many in a row sits out.

pub data Notice { to: Text, text: Text }

pub table Refusal | advice: Str {
  name_taken      | "Someone in that troupe already has that name."
  troupe_full     | "That troupe already has eight friends."
  too_few         | "It takes at least three friends to start."
  already_started | "The parade has already started."
  not_started     | "There's no parade yet. Type start when everyone is here."
  no_place        | "You're still waiting for a place in the dragon."
  nobody_there    | "There's nobody on that side of you. Type your step again."
}

// `move` is the friend's secret until the turn is played.
type Friend { name: Text, place: Size? = none, move: Move? = none, missed_turns: Size = 0 }

fn Friend.is_sitting_out(self) -> Bool { @missed_turns >= max_missed_turns }

// The friends are in the order in which they'll line up for the next parade.
pub type Troupe { friends: List<Friend> = [], show: Parade? = none }
  claim @friends.size <= max_friends

pub fn Troupe.new() -> Troupe { Troupe {} }

pub fn Troupe.is_empty(self) -> Bool { @friends.is_empty() }

pub fn Troupe.join(edit self, name: Str) -> List<Notice> fails Refusal {
  if @friends.any(friend => friend.name == name) { fail Refusal.name_taken }
  if @friends.size >= max_friends { fail Refusal.troupe_full }
  @friends.push(Friend { name })
  @tell_all("* {name} joined. {@roll_call()}") + @find_place_for(@friends.size - 1)
}

fn Troupe.find_place_for(edit self, index: Int) -> List<Notice> {
  notices = @fill_places_and_show()
  friend = @friends[index]
  if @show is none or friend.place is not none { return notices }
  notices
    + [Notice { to: friend.name, text: "* You'll get the next place that opens in the dragon.\n" }]
}

pub fn Troupe.leave(edit self, name: Str) -> List<Notice> {
  @friends.retain(friend => friend.name != name)
  @tell_all("* {name} left. {@roll_call()}") + @fill_places_and_show() + @play_if_ready()
}

// `seed` lays out the street, if the action starts a parade.
pub fn Troupe.act(edit self, name: Str, action: Action, seed: Int) -> List<Notice> fails Refusal {
  index = @friends.find_where(friend => friend.name == name) else panic("only a member can act")

  // A friend who comes back has to see the dragon again before choosing a step.
  if @friends[index].is_sitting_out() {
    @friends[index].missed_turns = 0
    return @find_place_for(index)
  }

  match action {
    :start => @start(seed)
    :move(move) => @choose(index, move)
    :look => @look(@friends[index])
  }
}

fn Troupe.start(edit self, seed: Int) -> List<Notice> fails Refusal {
  if @show is not none { fail Refusal.already_started }
  if @friends.size < min_friends { fail Refusal.too_few }
  @show = parade.from_seed(@friends.size, seed)
  for place in 0..@friends.size { @friends[place].place = place }
  @tell_all("* The drums begin, and {@friends[0].name} lifts the head.\n") + @screens()
}

// Gives an empty head to the foremost friend, and apprentices' places to friends who have none.
// Returns the indexes of those who got a new place.
fn Troupe.fill_places(edit self) -> List<Int> {
  size = (@show else return []).body.size
  var placed = List<Int>()
  if @friend_at(0) is none
      and @friends.find_min_by(friend => friend.place else size) is some(index)
      and @friends[index].place is not none {
    @friends[index].place = 0
    @friends[index].move = none  // It was meant for the old place.
    placed.push(index)
  }

  for place in 0..size {
    if @friend_at(place) is not none { continue }
    index =
      @friends.find_where(friend => friend.place is none and not friend.is_sitting_out()) else break
    @friends[index].place = place
    placed.push(index)
  }

  placed
}

fn Troupe.announce_places(self, placed: [Int]) -> List<Notice> {
  placed.flat_map(index => {
    friend = @friends[index]
    place = friend.place else panic("this friend was just given a place")
    @tell_all(
      "* {friend.name} takes over {if place == 0 { "the head" } else { "as dancer {place + 1}" }}.\n"
    )
  })
}

fn Troupe.fill_places_and_show(edit self) -> List<Notice> {
  placed = @fill_places()
  @announce_places(placed) + placed.filter_map(index => @screen_for(@friends[index]))
}

fn Troupe.look(self, friend: Friend) -> List<Notice> fails Refusal {
  if @show is none {
    return [Notice { to: friend.name, text: "* {@roll_call()}" }]
  }

  [@screen_for(friend) else fail Refusal.no_place]
}

// A friend may choose again, until the last of them has chosen.
fn Troupe.choose(edit self, index: Int, move: Move) -> List<Notice> fails Refusal {
  size = (@show else fail Refusal.not_started).body.size
  place = @friends[index].place else fail Refusal.no_place
  if move.cue is some(cue) and place == if cue.way is :back { size - 1 } else { 0 } {
    fail Refusal.nobody_there
  }

  @friends[index].move = move
  @friends[index].missed_turns = 0
  undecided = @undecided()
  if undecided.is_empty() { return @play_turn() }
  [Notice { to: @friends[index].name, text: "* Waiting for {undecided.join(", ")}.\n" }]
}

// Returns the names of the dancers who have yet to choose a move.
fn Troupe.undecided(self) -> List<Text> {
  @friends
    .filter(friend => friend.place is not none and friend.move is none)
    .map(friend => friend.name)
}

// Whether someone has chosen a move, and is waiting for the turn to be played.
pub fn Troupe.is_waiting(self) -> Bool { @friends.any(friend => friend.move is not none) }

fn Troupe.play_if_ready(edit self) -> List<Notice> {
  if @is_waiting() and @undecided().is_empty() { @play_turn() } else { [] }
}

// Plays the turn without those who haven't chosen a move.
pub fn Troupe.stop_waiting(edit self) -> List<Notice> {
  require @is_waiting()

  var news = "* The drum won't wait. An apprentice stands in for {@undecided().join(", ")}.\n"
  for edit friend in @friends {
    if friend.place is none or friend.move is not none { continue }
    friend.missed_turns += 1
    if friend.is_sitting_out() {
      friend.place = none
      news.add("* {friend.name} sits out, and can type look to come back.\n")
    }
  }

  @tell_all(news) + @play_turn()
}

fn Troupe.play_turn(edit self) -> List<Notice> {
  edit show = @show else panic("moves are only chosen in a parade")
  var chosen: List<Move?> = List.filled(show.body.size, none)
  for edit friend in @friends {
    if friend.place is some(place) { chosen[place] = friend.move.take() }
  }

  show.play_turn(chosen)
  if show.is_over() { return @finish() }
  placed = @fill_places()
  @announce_places(placed) + @screens()
}

// Ends the parade, and gives the next friend a turn as the head.
fn Troupe.finish(edit self) -> List<Notice> {
  show = @show.take() else panic("there's a parade to finish")
  for edit friend in @friends { friend = Friend { name: friend.name } }
  @friends.push(@friends.remove(0))
  @tell_all(
    "{screen.finale(show)}* Type start for another parade, with {@friends[0].name} as the head.\n"
  )
}

fn Troupe.screens(self) -> List<Notice> { @friends.filter_map(friend => @screen_for(friend)) }

fn Troupe.screen_for(self, friend: Friend) -> Notice? {
  show = try @show
  names: List<Text> =
    List.filled_by(show.body.size, place => @friend_at(place)?.name else "an apprentice")
  Notice { to: friend.name, text: screen.turn(view.of(show, try friend.place), names) }
}

fn Troupe.friend_at(self, place: Size) -> read Friend? {
  @friends.first_where(friend => friend.place == place)
}

fn Troupe.roll_call(self) -> Text {
  names = @friends.map(friend => friend.name).join(", ")
  can_start = @show is none and @friends.size >= min_friends
  "The troupe is {names}.{if can_start { " Type start when everyone is here." } else { "" }}\n"
}

fn Troupe.tell_all(self, text: Str) -> List<Notice> {
  @friends.map(friend => Notice { to: friend.name, text })
}
