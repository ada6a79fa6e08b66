import ./apprentice
import ./crowd { Crowd }
import ./cue { Heard }
import ./grid { Spot, Step }
import ./history { History, Turn }
import ./lineup { Performer }
import ./parade { Move, Parade }
import ./street { Ground, Street }

pub fn spots(pairs: [(Int, Int)]) -> List<Spot> { pairs.map(((x, y)) => Spot { x, y }) }

// Returns a parade whose crowds all wish for a wave, on a street with only these props.
pub fn parade_on(size: Size, props: [(Int, Int, Ground)] = []) -> Parade {
  route = Street(Map.of(props, ((x, y, ground)) => (Spot { x, y }, ground)))
  Parade(size, route, List.filled(5, Crowd(:wave)))
}

// Plays a turn for each word, which has a step's key for each place from the head on. Apprentices
// dance the places that are left.
pub fn play(edit parade: Parade, turns: Str) {
  for keys in turns.words() {
    parade.play_turn(List.filled_by(parade.body.size, place => {
      Move { step: grid.step_named(try keys.slice(place, place + 1)) else panic("not a step") }
    }))
  }
}

// Plays these turns as `play` does, and then has everyone stand still until the parade is over.
pub fn history_of(opening: Parade, turns: Str) -> History {
  var show = copy opening, past = History(opening)
  while not show.is_over() {
    stand = "x".repeat(show.body.size)
    performers: List<Performer> = List.filled(show.body.size, :apprentice)
    play(edit show, turns.words().get(show.turns_played) else stand)
    past.record(Turn { performers, ended: show })
  }

  past
}

// The head goes north, or else toward the nearest gap beside a cart. The others follow.
pub fn step_onward(show: Parade, place: Int) -> Step {
  if place > 0 {
    return apprentice.step(show.route, show.body, place, Heard {})
  }

  head = show.body[0]
  gaps = List.filled_by(7, x => x).filter(x => show.route.ground(Spot { x, y: head.y + 1 }).is_open)
  gap = gaps.min_by(x => (x - head.x).abs()) else panic("no cart fills a row")
  if gap == head.x { :north } else if gap > head.x { :east } else { :west }
}
