// What a troupe remembers of its latest street.
import ./parade { Parade }

// `ended` is the parade as the turn left it, with any new legs.
pub data Turn { ended: Parade }

// The hub copies a troupe for each command, so the turns are frozen, and the copies share them.
pub type History { pub readonly turns: List<Frozen<Turn>> = [] }

pub fn History.new() -> History { History {} }

pub fn History.record(edit self, take turn: Turn) { @turns.push(Frozen.of(turn)) }
