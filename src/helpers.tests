import ./apprentice
import ./crowd { Crowd }
import ./cue { Heard }
import ./grid { Spot, Step }
import ./history { History, Turn }
import ./lineup { Performer }
import ./parade { Move, Parade }
import ./street { Ground, Street }

pub fn spots(pairs: [(Int, Int)]) -> List<Spot> { pairs.map(((x, y)) => Spot { x, y }) }

// Returns a parade whose crowds all wish for a wave, on a street with only these props.
pub fn parade_on(size: Size, props: [(Int, Int, Ground)] = []) -> Parade {
  street = Street(Map.of(props, ((x, y, ground)) => (Spot { x, y }, ground)))
  Parade(size, street, List.filled(5, Crowd(:wave)))
}

// Plays a turn for each word, which has a step's key for each place from the head on. Apprentices
// dance the places that are left.
pub fn play(edit parade: Parade, turns: Str) {
  for keys in turns.words() {
    parade.play_turn(List.filled_by(parade.body.size, place => {
      Move { step: grid.step_named(try keys.slice(place, place + 1)) else panic("not a step") }
    }))
  }
}

// Plays these turns as `play` does, and then has everyone stand still until the parade is over.
pub fn history_of(opening: Parade, turns: Str) -> History {
  var parade = copy opening, history = History(opening)
  while not parade.is_over() {
    stand = "x".repeat(parade.body.size)
    performers: List<Performer> = List.filled(parade.body.size, :apprentice)
    play(edit parade, turns.words().get(parade.turns_played) else stand)
    history.record(Turn { performers, ended: parade })
  }

  history
}

// The head goes north, or else toward the nearest gap beside a cart. The others follow.
pub fn step_onward(parade: Parade, place: Int) -> Step {
  if place > 0 {
    return apprentice.step(parade.street, parade.body, place, Heard {})
  }

  head = parade.body[0]
  gaps =
    List.filled_by(7, x => x).filter(x => parade.street.ground(Spot { x, y: head.y + 1 }).is_open)
  gap = gaps.min_by(x => (x - head.x).abs()) else panic("no cart fills a row")
  if gap == head.x { :north } else if gap > head.x { :east } else { :west }
}
