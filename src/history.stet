// What a troupe remembers of its latest street.
import ./lineup { Performer }
import ./parade { Parade }

// `performers` has an item for each place that danced. `ended` is the parade as the turn left it,
// with any new legs.
pub data Turn { performers: List<Performer>, ended: Parade }

// The hub copies a troupe for each command, so the parades are frozen, and the copies share them.
pub type History {
  pub readonly laid_for: Size,  // how many friends began the street's first try
  pub readonly tries: Size = 1,
  pub readonly best_applause: Size = 0,  // of the tries that are over

  // How the latest try began, and its turns so far.
  pub readonly opening: Frozen<Parade>,
  pub readonly turns: List<Frozen<Turn>> = [],
}

pub fn History.new(take opening: Parade) -> History {
  History { laid_for: opening.body.size, opening: Frozen.of(opening) }
}

// Returns the history of another try on this street, by `size` friends.
pub fn History.next_try(self, size: Size) -> History {
  opening = Parade(size, @opening.street, @opening.crowds)
  History { ..self, tries: @tries + 1, opening: Frozen.of(opening), turns: [] }
}

pub fn History.record(edit self, take turn: Turn) {
  if turn.ended.is_over() { @best_applause = max(@best_applause, turn.ended.applause) }
  @turns.push(Frozen.of(turn))
}

// Returns the parade as it was once this many turns had been played.
pub fn History.after(self, turn_count: Size) -> read Parade {
  if turn_count == 0 { @opening.value } else { @turns[turn_count - 1].ended }
}

pub fn History.is_finished(self) -> Bool { @after(@turns.size).is_over() }
