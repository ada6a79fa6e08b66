// A group of friends who carry one dragon. Each method returns what the friends have to be told.
// Give each new one a case in troupe/events.stet, or the proofs in troupe/proofs/ won't cover it.
part troupe/events, troupe/looking_back, troupe/members, troupe/specs, troupe/turns
part troupe/proofs/absence, troupe/proofs/hindsight, troupe/proofs/say, troupe/proofs/secrecy

import ./command { Action, WhichTurn }
import ./history { History, Turn }
import ./lineup { Friend, Lineup, Message, Performer, max_friends, screen_for, tell }
import ./notice { Notice, write_out }
import ./parade { Move, Parade }
import ./recap
import ./refusal { Refusal }
import ./replay
import ./screen

const min_friends = 3

// The secrets are kept apart from the lineup: the street, in `parade` and `history`, and `moves`.
pub type Troupe {
  lineup: Lineup = Lineup(),
  parade: Parade? = none,
  moves: Map<Text, Move> = Map(),  // by name, and only read while its friend's move stands
  history: History? = none,        // of the parade that's on, or else of the last one
}

pub fn Troupe.new() -> Troupe { Troupe {} }

pub fn Troupe.is_empty(self) -> Bool { @lineup.friends.is_empty() }

// `seed` lays out the street, if the action starts a parade.
pub fn Troupe.act(edit self, name: Str, action: Action, seed: Int) -> List<Notice> fails Refusal {
  // It takes the last friend's move to play a turn, and that always plays it.
  claim if was_played(old @parade, @parade) {
    action is :move(_) and (old self).waits_only_for(name)
  }

  claim (old self).is_stalled() or not @is_stalled()
  claim if fails { identical(self, old self) }

  // Unless they're sitting out, any friend's step in a parade plays the turn or has it wait, which
  // ends in a timeout. Only a dancer's cue can be a reason to refuse it.
  claim if action is :move(move) and old @parade is not none and not (old self).sits_out(name) {
    if fails {
      move.cue is not none and (old @lineup).place_of(name) is not none
    } else {
      was_played(old @parade, @parade) or @is_waiting()
    }
  }

  // Nothing but such a step starts a wait.
  claim if @is_waiting() and not (old self).is_waiting() {
    action is :move(_) and not (old self).sits_out(name)
  }

  // A move is kept for the friend who chose it, and everyone else's is left as it was.
  claim before Troupe.play_turn(troupe, _) {
    action is :move(move) and has_noted(old self, troupe, name, move)
  }

  claim if succeeds and action is :move(move) and not was_played(old @parade, @parade) {
    (old self).sits_out(name) or has_noted(old self, self, name, move)
  }

  claim before Troupe.play_turn(troupe, named) { named == troupe.performers() }
  claim has_begun(old self, self) or keeps_absences(old self, self, but: name)

  index =
    @lineup.friends.find_where(friend => friend.name == name) else panic("only a member can act")

  // A friend who comes back has to see the dragon again before choosing a step.
  messages = if @lineup.friends[index].is_sitting_out()
      and action.asks_to_come_back(is_parade_on: @parade is not none) {
    @bring_back(index)
  } else {
    match action {
      :start => @start(seed)
      :again => @start_again()
      :move(move) => @choose(index, move)
      :look => @look(@lineup.friends[index])
      :recap => [tell(name, recap.of(@last_finished()))]
      :replay(which) => [tell(name, @replay_for(index, which))]
      :say(words) => @say(name, words)
    }
  }

  write_out(messages, @lineup, @parade)
}

fn Troupe.look(self, friend: Friend) -> List<Message> fails Refusal {
  if @parade is none { return [tell(friend.name, "* {@roll_call()}")] }
  if friend.place is none { fail Refusal.no_place }
  [screen_for(friend.name)]
}

// In a parade, words that reach everyone could give away the street or a move, and outrun any cue.
fn Troupe.say(self, name: Str, words: Str) -> List<Message> fails Refusal {
  if @parade is not none { fail Refusal.not_over }
  @lineup.tell_all("* {name} says: {words}\n")
}
