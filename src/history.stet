// What a troupe remembers of its latest street.
import ./lineup { Performer }
import ./parade { Parade }

// `performers` has an item for each place that danced. `ended` is the parade as the turn left it,
// with any new legs.
pub data Turn { performers: List<Performer>, ended: Parade }

// The hub copies a troupe for each command, so the parades are frozen, and the copies share them.
pub type History {
  pub readonly opening: Frozen<Parade>,
  pub readonly turns: List<Frozen<Turn>> = [],
}

pub fn History.new(take opening: Parade) -> History { History { opening: Frozen.of(opening) } }

pub fn History.record(edit self, take turn: Turn) { @turns.push(Frozen.of(turn)) }

// Returns the parade as it was once this many turns had been played.
pub fn History.after(self, turn_count: Size) -> read Parade {
  if turn_count == 0 { @opening.value } else { @turns[turn_count - 1].ended }
}

pub fn History.is_finished(self) -> Bool { @after(@turns.size).is_over() }
