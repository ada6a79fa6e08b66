// How friends join a troupe, come back to it and leave it.
part of troupe

pub fn Troupe.join(edit self, name: Str) -> List<Notice> fails Refusal {
  claim identical(@parade, old @parade)
  claim fails
    == if any friend in old @lineup.friends { friend.name == name } {
      not (old self).sits_out(name)
    } else {
      old @lineup.friends.size >= 8
    }

  claim if (old self).sits_out(name) { @lineup.has_same_friends(old @lineup) }
  claim not @sits_out(name)
  claim keeps_moves(old self, self, but: none)
  claim (old self).is_stalled() or not @is_stalled()
  claim (old self).is_waiting() or not @is_waiting()

  messages = if @lineup.friends.find_where(friend => friend.name == name) is some(index) {
    // There's no telling who this is, so they can only have a name that's sitting out.
    if not @lineup.friends[index].is_sitting_out() {
      fail if @parade is none { Refusal.name_taken_between_parades } else { Refusal.name_taken }
    }

    @lineup.note_replay(index, 0)
    @lineup.tell_all("* {name} is back on a new connection.\n") + @bring_back(index)
  } else {
    if @lineup.friends.size >= max_friends { fail Refusal.troupe_full }
    @lineup.add(name)
    @lineup.tell_all("* {name} joined. {@roll_call()}") + @find_place_for(@lineup.friends.size - 1)
  }

  write_out(messages, @lineup, @parade)
}

pub fn Troupe.leave(edit self, name: Str) -> List<Notice> {
  claim every friend in @lineup.friends { friend.name != name }
  claim if was_played(old @parade, @parade) { (old self).waits_only_for(name) }
  claim not @is_stalled()
  claim was_played(old @parade, @parade) or keeps_moves(old self, self, but: name)
  claim before Troupe.play_turn(troupe, _) { keeps_moves(old self, troupe, but: name) }
  claim before Troupe.play_turn(troupe, named) { named == troupe.performers() }
  claim keeps_absences(old self, self, but: name)

  @lineup.remove(name)
  @moves.swap_remove(name)
  prove every was in old @lineup.friends { was.name == name or @lineup.friends.has(was) }
  news = @lineup.tell_all("* {name} left. {@roll_call()}") + @fill_places()
  prove keeps_moves(old self, self, but: name)
  messages = news + @play_if_ready()
  write_out(messages, @lineup, @parade)
}

fn Troupe.bring_back(edit self, index: Int) -> List<Message> {
  @lineup.come_back(index)
  if @parade is none {
    return [tell(@lineup.friends[index].name, "* {@roll_call()}")]
  }

  @find_place_for(index)
}

fn Troupe.find_place_for(edit self, index: Int) -> List<Message> {
  messages = @fill_places()
  if @parade is none or @lineup.friends[index].place is not none { return messages }
  messages + @lineup.announce_line()
}

fn Troupe.fill_places(edit self) -> List<Message> {
  placed = @lineup.fill_places((@parade else return []).body.size)
  @lineup.announce_places(placed) + placed.flat_map(dancer => @lineup.greet_in_new_place(dancer))
}

fn Troupe.roll_call(self) -> Text {
  @lineup.roll_call(can_start: @parade is none and @lineup.friends.size >= min_friends)
}
