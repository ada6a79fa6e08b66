// Who is in a troupe, where each of them dances, and who has chosen a move. All the friends may
// know all of this. Keep the street and the moves out of it, so that its messages can't leak them.

pub const max_friends = 8
const max_missed_turns = 2  // A friend who misses this many in a row sits out.

// A screen is only drawn once the troupe has stopped changing, for the place that `to` then has.
pub type Content = words(Text) | screen
pub data Message { to: Text, content: Content }

pub fn tell(name: Str, text: Str) -> Message { Message { to: name, content: :words(text) } }

pub fn screen_for(name: Str) -> Message { Message { to: name, content: :screen } }

// What a friend has done in the turn that has yet to be played.
pub type Progress =
  | nothing_yet
  | chose      // A dancer chose a move, and it stands.
  | lost_move  // A dancer chose a move, and then lost it by getting the head.
  | called     // A friend in line called for the turn.

pub data Friend {
  name: Text,
  place: Size? = none,
  has_danced: Bool = false,  // whether the friend had this place when the last turn was played
  this_turn: Progress = :nothing_yet,
  missed_turns: Size = 0,
  last_replay: Size = 0,  // the turn of the last parade that the friend last looked at, or 0
}

pub fn Friend.is_sitting_out(self) -> Bool { @missed_turns >= max_missed_turns }

fn Friend.is_in_line(self) -> Bool { @place is none and not @is_sitting_out() }

// A friend who has a place.
pub data Dancer { name: Text, place: Size }

// Who dances a place in a turn. An apprentice stands in for a friend who misses it.
pub type Performer = friend(Text) | apprentice | stand_in_for(Text)

// The friends are in the order in which they'll line up for the next parade.
pub type Lineup { pub readonly friends: List<Friend> = [] }
  claim @friends.size <= max_friends
  // No two friends share a name or a place.
  claim every i in 0..@friends.size {
    every j in 0..i {
      @friends[i].name != @friends[j].name
        and (@friends[i].place is none or @friends[i].place != @friends[j].place)
    }
  }

  // A call for the turn ends when its friend gets a place.
  claim every friend in @friends { friend.place is none or friend.this_turn is not :called }

  // A friend who chose in this turn has a place, and no missed turns.
  claim every friend in @friends {
    if friend.this_turn is :chose | :lost_move {
      friend.place is not none and friend.missed_turns == 0
    }
  }

pub fn Lineup.new() -> Lineup { Lineup {} }

pub fn Lineup.add(edit self, name: Str) {
  require @friends.size < max_friends
  proved require every friend in @friends { friend.name != name }

  @friends.push(Friend { name })
}

pub fn Lineup.remove(edit self, name: Str) { @friends.retain(friend => friend.name != name) }

pub fn Lineup.begin_parade(edit self) {
  claim not @is_waiting()
  claim every friend in @friends { friend.missed_turns == 0 }

  for place in 0..@friends.size {
    @friends[place] = Friend { name: @friends[place].name, place }
  }
}

// Gives the next friend a turn as the head. Those who are sitting out go on doing so, so that they
// can still take their names back.
pub fn Lineup.end_parade(edit self) {
  for edit friend in @friends {
    friend = Friend { name: friend.name, missed_turns: friend.missed_turns }
  }

  @friends.push(@friends.remove(0))
}

pub fn Lineup.come_back(edit self, index: Int) { @friends[index].missed_turns = 0 }

pub fn Lineup.note_choice(edit self, index: Int) {
  require 0 <= index < @friends.size, @friends[index].place is not none

  @friends[index].this_turn = :chose
  @friends[index].missed_turns = 0
}

pub fn Lineup.note_call(edit self, index: Int) {
  require 0 <= index < @friends.size, @friends[index].place is none

  @friends[index].this_turn = :called
}

pub fn Lineup.note_replay(edit self, index: Int, turn: Size) { @friends[index].last_replay = turn }

// Has everyone choose again, in a dragon that now has `size` places.
pub fn Lineup.next_turn(edit self, size: Size) -> List<Message> {
  claim not @is_waiting() and @has_same_friends(old self)

  for edit friend in @friends {
    friend.has_danced = friend.place is not none
    friend.this_turn = :nothing_yet
  }

  placed = @fill_places(size)
  @announce_places(placed) + @screens()
}

// Counts a missed turn for each dancer who never chose a move for it, and returns the news of that.
pub fn Lineup.note_missed_turn(edit self) -> Text {
  var news = "* The drum won't wait. An apprentice stands in for {@undecided().join(", ")}.\n"
  for edit friend in @friends {
    if friend.place is none or friend.this_turn is :chose | :lost_move { continue }
    friend.missed_turns += 1
    if friend.is_sitting_out() {
      friend.place = none
      news.add("* {friend.name} sits out, and can type look to come back.\n")
    }
  }

  news
}

// Gives an empty head to the foremost friend, and apprentices' places to friends who have none.
// Returns those who got a new place.
pub fn Lineup.fill_places(edit self, size: Size) -> List<Dancer> {
  claim @has_same_friends(old self)
  claim every dancer in result { @place_of(dancer.name) == dancer.place }
  claim if result.is_empty() { self == old self } else { not @has_everyone_chosen() }
  claim (old self).is_waiting() or not @is_waiting()

  // A friend who has a place is only ever moved to the head, and then chooses again.
  claim every i, was in old @friends {
    was.place is none
      or @friends[i] == was
      or (was.place != 0 and @friends[i].place == 0 and @friends[i].this_turn is not :chose)
  }

  // A move that's lost that way is marked as lost, and no other is.
  claim every i, was in old @friends {
    (@friends[i].this_turn is :lost_move)
      == (was.this_turn is :lost_move
        or (was.this_turn is :chose and @friends[i].place != was.place))
  }

  // Nobody is left in line while an apprentice has a place.
  claim (every friend in @friends { friend.place is not none or friend.missed_turns >= 2 })
    or every place in 0..size {
      any friend in @friends { friend.place == place }
    }

  var placed = List<Dancer>()
  if @friend_at(0) is none
      and @friends.find_min_by(friend => friend.place else size) is some(index)
      and @friends[index].place is not none {
    @friends[index].place = 0
    @friends[index].has_danced = false
    if @friends[index].this_turn is :chose { @friends[index].this_turn = :lost_move }
    placed.push(Dancer { name: @friends[index].name, place: 0 })
  }

  for place in 0..size {
    if @friend_at(place) is not none { continue }
    index = @friends.find_where(friend => friend.is_in_line()) else break
    @friends[index].place = place
    @friends[index].this_turn = :nothing_yet
    placed.push(Dancer { name: @friends[index].name, place })
  }

  placed
}

pub fn Lineup.friend_at(self, place: Size) -> read Friend? {
  @friends.first_where(friend => friend.place == place)
}

pub fn Lineup.place_of(self, name: Str) -> Size? {
  @friends.first_where(friend => friend.name == name)?.place
}

pub fn Lineup.has_danced(self, name: Str) -> Bool {
  @friends.any(friend => friend.name == name and friend.has_danced)
}

pub fn Lineup.has_chosen(self, name: Str) -> Bool {
  @friends.any(friend => friend.name == name and friend.this_turn is :chose)
}

pub spec fn Lineup.has_same_friends(self, other: Lineup) -> Bool {
  @friends.size == other.friends.size
    and every i in 0..@friends.size { @friends[i].name == other.friends[i].name }
}

pub spec fn Lineup.has_everyone_chosen(self) -> Bool {
  every friend in @friends { friend.place is none or friend.this_turn is :chose }
}

pub fn Lineup.screens(self) -> List<Message> {
  claim every friend in @friends {
    result.has(screen_for(friend.name)) == (friend.place is not none)
  }

  @friends.filter(friend => friend.place is not none).map(friend => screen_for(friend.name))
}

// Returns who dances each place of a dragon.
pub fn Lineup.names_by_place(self, size: Size) -> List<Text> {
  List.filled_by(size, place => @friend_at(place)?.name else "an apprentice")
}

// Returns who would dance each place, if the turn were played now.
pub fn Lineup.performers(self, size: Size) -> List<Performer> {
  claim result.size == size
  claim every place in 0..size {
    match result[place] {
      :friend(name) => any friend in @friends {
        friend.place == place and friend.name == name and friend.this_turn is :chose
      }
      :stand_in_for(name) => any friend in @friends {
        friend.place == place and friend.name == name and friend.this_turn is not :chose
      }
      :apprentice => every friend in @friends { friend.place != place }
    }
  }

  List.filled_by(size, place => {
    friend = @friend_at(place) else return :apprentice
    if friend.this_turn is :chose { :friend(friend.name) } else { :stand_in_for(friend.name) }
  })
}

// Returns the names of the dancers who have yet to choose a move.
pub fn Lineup.undecided(self) -> List<Text> {
  claim result.is_empty() == @has_everyone_chosen()

  @friends
    .filter(friend => friend.place is not none and friend.this_turn is not :chose)
    .map(friend => friend.name)
}

pub fn Lineup.is_waiting(self) -> Bool {
  @friends.any(friend => friend.this_turn is :chose | :called)
}

pub fn Lineup.roll_call(self, can_start: Bool) -> Text {
  names = @friends.map(friend => friend.name).join(", ")
  "The troupe is {names}.{if can_start { " Type start when everyone is here." } else { "" }}\n"
}

pub fn Lineup.announce_places(self, placed: [Dancer]) -> List<Message> {
  placed.flat_map(dancer => {
    role = if dancer.place == 0 { "the head" } else { "as dancer {dancer.place + 1}" }
    @tell_all("* {dancer.name} takes over {role}.\n")
  })
}

pub fn Lineup.greet_in_new_place(self, dancer: Dancer) -> List<Message> {
  if @friend_at(dancer.place)?.this_turn != :lost_move { return [screen_for(dancer.name)] }
  [
    tell(dancer.name, "* Your move was for your old place. Type your step again.\n"),
    screen_for(dancer.name),
  ]
}

// Tells each friend who is waiting for a place who will get one first.
pub fn Lineup.announce_line(self) -> List<Message> {
  line = @friends.filter(friend => friend.is_in_line()).map(friend => friend.name)
  List.filled_by(line.size, at => {
    if at == 0 {
      return tell(line[at], "* You'll get the next place that opens in the dragon.\n")
    }

    tell(line[at], "* You're in line for a place, behind {line[..at].join(", ")}.\n")
  })
}

pub fn Lineup.tell_all(self, text: Str) -> List<Message> {
  @friends.map(friend => tell(friend.name, text))
}
