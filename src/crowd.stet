// The crowd, which wishes for a figure in each block and applauds what it sees.
import random
import ./figure { Figure }
import ./grid { Spot }
import ./street

pub const wish_factor = 3

// Something that the crowd reacts to, which every dancer can hear.
pub type Reaction = figure(Figure) | wish(Figure) | lettuce | splash | finish

pub fn Reaction.applause(self) -> Int {
  match self {
    :figure(made) => made.applause
    :wish(made) => wish_factor * made.applause
    :lettuce => 5
    :splash => -2
    :finish => 20
  }
}

// The crowd along one block.
pub type Crowd { pub readonly wish: Figure, pub readonly seen: List<Figure> = [] }

pub fn Crowd.new(wish: Figure) -> Crowd { Crowd { wish } }

// Returns a crowd for each block. Each has a different wish, which the dragon is long enough for.
pub fn gather(first_size: Int, edit rng: random.Rng) -> List<Crowd> {
  require first_size >= 3

  var crowds = List<Crowd>()
  for block in 0..street.block_count {
    choices = Figure.all.filter(
      each => each.shape().size <= first_size + block
        and not crowds.any(other => other.wish == each)
    )
    crowds.push(Crowd(rng.choice(choices) else panic("each block makes another figure possible")))
  }

  crowds
}

// Returns a reaction to each figure in the body that this crowd hasn't seen before.
pub fn Crowd.watch(edit self, body: [Spot]) -> List<Reaction> {
  claim every made: Figure {
    (result.has(:figure(made)) or result.has(:wish(made)))
      == (made.is_in(body) and not (old @seen).has(made))
  }

  claim every made: Figure {
    not result.has(if made == @wish { :figure(made) } else { :wish(made) })
  }

  claim every made: Figure {
    @seen.has(made) == ((old @seen).has(made) or made.is_in(body))
  }

  claim @wish == old @wish
  claim every made: Figure {
    result.count_of(:wish(made)) + result.count_of(:figure(made)) <= 1
  }

  fresh = Figure.all.filter(each => each.is_in(body) and not @seen.has(each))
  @seen.extend(fresh)
  fresh.map(made => if made == @wish { :wish(made) } else { :figure(made) })
}

// Returns the applause after a turn. Splashes can't take it below nothing.
pub fn tally(applause: Size, reactions: [Reaction]) -> Size {
  max(0, applause + reactions.sum(reaction => reaction.applause()))
}
