import ./crowd { Crowd }
import ./grid { Spot }
import ./history { History, Turn }
import ./lineup { Performer }
import ./parade { Move, Parade }
import ./street { Ground, Street }

pub fn spots(pairs: [(Int, Int)]) -> List<Spot> { pairs.map(((x, y)) => Spot { x, y }) }

// Returns a parade whose crowds all wish for a wave, on a street with only these props.
pub fn parade_on(size: Size, props: [(Int, Int, Ground)] = []) -> Parade {
  route = Street(Map.of(props, ((x, y, ground)) => (Spot { x, y }, ground)))
  Parade(size, route, List.filled(5, Crowd(:wave)))
}

// Plays a turn for each word, which has a step's key for each place from the head on. Apprentices
// dance the places that are left.
pub fn play(edit parade: Parade, turns: Str) {
  for keys in turns.words() {
    parade.play_turn(List.filled_by(parade.body.size, place => {
      Move { step: grid.step_named(try keys.slice(place, place + 1)) else panic("not a step") }
    }))
  }
}

// Plays these turns as `play` does, and then has everyone stand still until the parade is over.
pub fn history_of(opening: Parade, turns: Str) -> History {
  var show = copy opening, past = History(opening)
  while not show.is_over() {
    stand = "x".repeat(show.body.size)
    performers: List<Performer> = List.filled(show.body.size, :apprentice)
    play(edit show, turns.words().get(show.turns_played) else stand)
    past.record(Turn { performers, ended: show })
  }

  past
}
