// What one dancer can see and hear. A player's screen is drawn from a View, and never from the
// parade itself.
import ./crowd { Reaction }
import ./cue { Heard }
import ./figure { Figure }
import ./grid { Spot }
import ./parade { Outcome, Parade }
import ./street { Ground }

pub const rows_in_sight = 8  // counting the head's own

// Every Spot here is measured from the dancer's own square.
pub data View {
  news: News,
  place: Size,
  outcome: Outcome?,
  heard: Heard,
  underfoot: Ground,
  ahead: Spot?,
  behind: Spot?,
  road: Road?,
}

// What everyone knows, from the drum and the noise of the crowd.
pub data News { turn: Int, block: Int, size: Size, applause: Size, reactions: List<Reaction> }

// What only the head knows. `rows` begins with the head's own row, and each runs from west to east.
pub data Road {
  wish: Figure,
  is_wish_granted: Bool,
  column: Int,
  rows_to_next_block: Int,
  rows: List<List<Square>>,
}

pub data Square { ground: Ground, has_dancer: Bool }

pub fn of(parade: Parade, place: Size) -> View {
  require place < parade.body.size, not parade.is_over()
  claim (result.road is not none) == (place == 0)

  here = parade.body[place]
  View {
    news: news_of(parade),
    place,
    outcome: parade.outcomes[place],
    heard: parade.heard[place],
    underfoot: parade.street.ground(here),
    ahead: parade.body.get(place - 1).map(spot => spot.seen_from(here)),
    behind: parade.body.get(place + 1).map(spot => spot.seen_from(here)),
    road: if place == 0 { road_of(parade) } else { none },
  }
}

fn news_of(parade: Parade) -> News {
  News {
    turn: parade.turns_played + 1,
    block: parade.blocks_done + 1,
    size: parade.body.size,
    applause: parade.applause,
    reactions: parade.reactions,
  }
}

fn road_of(parade: Parade) -> Road {
  head = parade.body[0]
  crowd = parade.crowds[parade.blocks_done]
  Road {
    wish: crowd.wish,
    is_wish_granted: crowd.seen.has(crowd.wish),
    column: head.x,
    rows_to_next_block: (parade.blocks_done + 1) * street.block_length - head.y,
    rows: List.filled_by(rows_in_sight, row => List.filled_by(street.width, x => {
      spot = Spot { x, y: head.y + row }
      Square { ground: parade.street.ground(spot), has_dancer: parade.body.has(spot) }
    })),
  }
}

// Whether two parades agree on all that a dancer behind the head may know. The rest of the street,
// the crowds' wishes, the other dancers and their cues may all differ.
pub spec fn look_alike(a: Parade, b: Parade, place: Int) -> Bool {
  opaque
  0 < place < a.body.size
    and a.turns_played == b.turns_played
    and a.blocks_done == b.blocks_done
    and a.body.size == b.body.size
    and a.applause == b.applause
    and a.reactions == b.reactions
    and a.outcomes[place] == b.outcomes[place]
    and a.heard[place] == b.heard[place]
    and a.street.ground(a.body[place]) == b.street.ground(b.body[place])
    and every i in place - 1..min(place + 2, a.body.size) {
      a.body[i].x - a.body[place].x == b.body[i].x - b.body[place].x
        and a.body[i].y - a.body[place].y == b.body[i].y - b.body[place].y
    }
}

pub proof fn only_the_head_sees_the_street(a: Parade, b: Parade, place: Size) {
  require look_alike(a, b, place), not a.is_over(), not b.is_over()
  claim of(a, place) == of(b, place)
}
