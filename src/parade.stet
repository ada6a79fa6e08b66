// One parade down the street, a turn at a time. A dancer's place is its index, and the head's is 0.
import random
import ./apprentice
import ./cloth { cancels_only_clashes, is_whole, is_within_reach, leaves_contested_squares }
import ./crowd { Crowd, Reaction }
import ./cue { Cue, Heard }
import ./figure { Figure }
import ./grid { Spot, Step }
import ./street { Ground, Street }

pub const max_turns = 100
const middle_column = street.width / 2

pub data Move { step: Step, cue: Cue? = none }

// What became of a dancer's step.
pub type Outcome = took(Step) | ran_into(Ground) | held_back

pub type Parade {
  pub readonly street: Street,
  pub readonly crowds: List<Crowd>,
  pub readonly body: List<Spot>,
  pub readonly turns_played: Size = 0,
  pub readonly blocks_done: Size = 0,
  pub readonly applause: Size = 0,
  first_size: Size,
  waiting_for_room: Size = 0,  // new apprentices for whom there's no free square by the tail yet

  // What happened in the last turn. The first two have an item for each place.
  pub readonly outcomes: List<Outcome?>,
  pub readonly heard: List<Heard>,
  pub readonly steps: List<Step> = [],  // what each place tried, apart from the new legs
  pub readonly reactions: List<Reaction> = [],
}
  claim @body.size > 0 and is_whole(@body)
  claim @body.size + @waiting_for_room == @first_size + @blocks_done
  claim @outcomes.size == @body.size and @heard.size == @body.size

// The dragon starts in a straight line down the middle, with its head on row 0.
pub fn Parade.new(size: Size, take street: Street, take crowds: List<Crowd>) -> Parade {
  require size > 0

  Parade {
    street,
    crowds,
    body: List.filled_by(size, place => Spot { x: middle_column, y: -place }),
    first_size: size,
    outcomes: List.filled(size, none),
    heard: List.filled(size, Heard {}),
  }
}

pub fn from_seed(size: Size, seed: Int) -> Parade {
  var rng = random.new(seed)
  street = street.lay(edit rng)
  Parade(size, street, crowd.gather(size, edit rng))
}

pub fn Parade.has_arrived(self) -> Bool { @blocks_done == street.block_count }

pub fn Parade.is_over(self) -> Bool { @has_arrived() or @turns_played >= max_turns }

// Takes a move for each place, or none where an apprentice is to dance.
pub fn Parade.play_turn(edit self, chosen: [Move?]) {
  require chosen.size == @body.size, not @is_over()

  // A friend's dancer ends up where it stepped or where it stood.
  claim every i in 0..chosen.size {
    if chosen[i] is some(move) {
      @body[i] == (old @body)[i].after(move.step) or @body[i] == (old @body)[i]
    }
  }

  // Nobody steps onto a cart or into the crowd.
  claim every i in 0..chosen.size {
    @body[i] == (old @body)[i] or (old @street).ground(@body[i]).is_open
  }

  // Two friends whose steps would stretch the cloth between them too far both stay.
  claim every i in 1..chosen.size {
    if chosen[i - 1] is some(first) and chosen[i] is some(second) {
      a = (old @body)[i - 1].after(first.step)
      b = (old @body)[i].after(second.step)
      if (old @street).ground(a).is_open
          and (old @street).ground(b).is_open
          and not is_within_reach(a, b) {
        @body[i - 1] == (old @body)[i - 1] and @body[i] == (old @body)[i]
      }
    }
  }

  // No step is canceled when they all fit. When they don't, a step is only canceled because of
  // where another dancer stepped or ended up.
  spec aims = range_list(0, chosen.size).map(i => (old self).aim(i, chosen[i]))
  claim if is_whole(aims) { @body[..chosen.size] == aims }
  claim cancels_only_clashes(aims, @body[..chosen.size])

  // Dancers who try for the same square all stay.
  claim leaves_contested_squares(old @body, aims, @body[..chosen.size])

  // A friend's outcome says what really became of the step.
  claim every i in 0..chosen.size {
    if chosen[i] is some(move) {
      is_true_of(@outcomes[i], old @street, (old @body)[i], move.step, @body[i])
    }
  }

  // So does every outcome, of the step that's kept for the replay. A friend's is the one they
  // chose.
  claim @steps.size == chosen.size
  claim every i in 0..chosen.size {
    is_true_of(@outcomes[i], old @street, (old @body)[i], @steps[i], @body[i])
      and if chosen[i] is some(move) { @steps[i] == move.step }
  }

  // No cart or puddle comes or goes.
  claim loses_only_lettuces(old @street, @street)

  // All that a dancer hears is what a neighbor chose to send this turn, or what a neighboring
  // apprentice had heard in the turn before.
  claim every i in 0..chosen.size {
    @heard[i].from_ahead
      == if i == 0 { none } else { sent_back(chosen[i - 1], (old @heard)[i - 1]) }
  }

  claim every i in 0..chosen.size {
    @heard[i].from_behind
      == if i == chosen.size - 1 { none } else { sent_forward(chosen[i + 1], (old @heard)[i + 1]) }
  }

  claim every i in chosen.size..@body.size { @heard[i] == Heard {} }

  // The crowd of the block that the turn began in sees every dancer who danced it, where they ended
  // up, and none of the new legs. It reacts to each figure that's new to it, and remembers it.
  spec audience = (old @crowds)[old @blocks_done]
  claim every made: Figure {
    is_new = made.is_in(@body[..chosen.size]) and not audience.seen.has(made)
    @reactions.has(:wish(made)) == (is_new and made == audience.wish)
      and @reactions.has(:figure(made)) == (is_new and made != audience.wish)
  }

  claim @crowds.size == old @crowds.size
  claim every made: Figure {
    @crowds[old @blocks_done].seen.has(made)
      == (audience.seen.has(made) or made.is_in(@body[..chosen.size]))
  }

  claim every block in 0..@crowds.size {
    @crowds[block].wish == (old @crowds)[block].wish
      and (block == old @blocks_done or @crowds[block] == (old @crowds)[block])
  }

  // The applause changes by what this turn's reactions are worth, and stops at 0.
  claim @applause == max(0, old @applause + @reactions.sum(reaction => reaction.applause()))
  claim @reactions.count_of(:finish) == Int(@blocks_done == 5)
  claim every made: Figure {
    @reactions.count_of(:wish(made)) + @reactions.count_of(:figure(made)) <= 1
  }

  // A block is done when the head first reaches the next one. The dragon never shrinks.
  claim @blocks_done == old @blocks_done + Int(@body[0].y >= 8 * (old @blocks_done + 1))
  claim @body.size >= chosen.size and @first_size == old @first_size

  // New legs stand on open ground, and only wait if there's no free square within the tail's reach.
  claim every i in chosen.size..@body.size { @street.ground(@body[i]).is_open }
  claim @waiting_for_room == 0 or has_no_room(@street, @body)

  claim @turns_played == old @turns_played + 1

  moves = List.filled_by(@body.size, place => chosen[place] else @apprentice_move(place))
  steps = moves.map(move => move.step)
  prove range_list(0, steps.size).map(i => landing(@street, @body[i], steps[i])) == aims

  @dance(steps)
  @steps = steps
  @heard = cue.pass_along(moves.map(move => move.cue))
  @reactions = @tread() + @crowds[@blocks_done].watch(@body)
  if @body[0].y >= (@blocks_done + 1) * street.block_length { @finish_block() }
  @grow()
  @applause = crowd.tally(@applause, @reactions)
  @turns_played += 1
}

// The square that a dancer tries for, with a friend's step or an apprentice's.
spec fn Parade.aim(self, place: Int, chosen: Move?) -> Spot {
  step = if chosen is some(move) {
    move.step
  } else {
    apprentice.step(@street, @body, place, @heard[place])
  }

  landing(@street, @body[place], step)
}

// A step into a cart or the crowd counts as standing still.
spec fn landing(street: Street, from: Spot, step: Step) -> Spot {
  if street.ground(from.after(step)).is_open { from.after(step) } else { from }
}

spec fn is_true_of(outcome: Outcome?, street: Street, from: Spot, step: Step, to: Spot) -> Bool {
  target = from.after(step)
  told = outcome else return false
  match told {
    :took(taken) => taken == step and to == target
    :ran_into(ground) => to == from and ground == street.ground(target) and ground is :cart | :crowd
    :held_back => to == from and to != target and street.ground(target).is_open
  }
}

spec fn loses_only_lettuces(before: Street, after: Street) -> Bool {
  opaque
  every spot: Spot {
    after.ground(spot) == before.ground(spot)
      or (before.ground(spot) is :lettuce and after.ground(spot) is :cobbles)
  }
}

spec fn has_no_room(street: Street, body: [Spot]) -> Bool {
  opaque
  body.last() is some(tail) and every spot: Spot {
    if is_within_reach(tail, spot) { body.has(spot) or not street.ground(spot).is_open }
  }
}

spec fn sent_back(chosen: Move?, heard: Heard) -> Text? {
  move = chosen else return heard.from_ahead
  if move.cue is some(sent) and sent.way is :back { sent.words } else { none }
}

spec fn sent_forward(chosen: Move?, heard: Heard) -> Text? {
  move = chosen else return if heard.from_ahead is none { heard.from_behind } else { none }
  if move.cue is some(sent) and sent.way is :forward { sent.words } else { none }
}

fn Parade.apprentice_move(self, place: Int) -> Move {
  heard = @heard[place]
  Move { step: apprentice.step(@street, @body, place, heard), cue: apprentice.relay(heard) }
}

fn Parade.dance(edit self, steps: [Step]) {
  require steps.size == @body.size

  // Nobody is held back if all the steps fit, and nobody steps onto a cart or into the crowd.
  spec aims = range_list(0, steps.size).map(i => landing(old @street, (old @body)[i], steps[i]))
  claim @body.size == steps.size
  claim if is_whole(aims) { @body == aims }
  claim cancels_only_clashes(aims, @body)
  claim leaves_contested_squares(old @body, aims, @body)
  claim every i in 0..steps.size {
    is_true_of(@outcomes[i], @street, (old @body)[i], steps[i], @body[i])
  }

  claim every i in 0..steps.size {
    @body[i] == (old @body)[i].after(steps[i]) or @body[i] == (old @body)[i]
  }

  claim every i in 1..steps.size {
    a = landing(@street, (old @body)[i - 1], steps[i - 1])
    b = landing(@street, (old @body)[i], steps[i])
    is_within_reach(a, b) or (@body[i - 1] == (old @body)[i - 1] and @body[i] == (old @body)[i])
  }

  claim every i in 0..steps.size {
    @body[i] == (old @body)[i] or @street.ground(@body[i]).is_open
  }

  targets = List.filled_by(@body.size, place => @body[place].after(steps[place]))
  wanted = List.filled_by(@body.size, place => if @street.ground(targets[place]).is_open {
    targets[place]
  } else {
    @body[place]
  })

  prove wanted == aims
  @body = cloth.settle(@body, wanted)
  @outcomes = List.filled_by(@body.size, place => {
    if @body[place] == targets[place] { return :took(steps[place]) }
    if wanted[place] == targets[place] {
      :held_back
    } else {
      :ran_into(@street.ground(targets[place]))
    }
  })
}

// Returns the reactions to the squares that dancers have just stepped onto.
fn Parade.tread(edit self) -> List<Reaction> {
  claim every reaction in result { reaction is :splash | :lettuce }
  claim loses_only_lettuces(old @street, @street)

  var reactions = List<Reaction>()
  for place, spot in @body {
    if @outcomes[place] is not some(:took(step)) or step is :stay { continue }
    if @street.ground(spot) is :puddle { reactions.push(:splash) }
    if @street.take_lettuce(spot) { reactions.push(:lettuce) }
  }

  reactions
}

fn Parade.finish_block(edit self) {
  @blocks_done += 1
  @waiting_for_room += 1
  if @has_arrived() { @reactions.push(:finish) }
}

fn Parade.grow(edit self) {
  claim @body.size >= old @body.size and @body[..old @body.size] == old @body
  claim @heard[..old @heard.size] == old @heard
  claim every i in old @heard.size..@heard.size { @heard[i] == Heard {} }
  claim every i in old @body.size..@body.size { @street.ground(@body[i]).is_open }
  claim @waiting_for_room == 0 or has_no_room(@street, @body)

  while @waiting_for_room > 0 and room_by_tail(@street, @body) is some(spot) {
    @body.push(spot)
    @outcomes.push(none)
    @heard.push(Heard {})
    @waiting_for_room -= 1
  }
}

// Returns a free square within reach of the tail: the nearest, and of those the southernmost.
fn room_by_tail(street: Street, body: [Spot]) -> Spot? {
  require body.size > 0
  claim if result is some(spot) {
    is_within_reach(body[body.size - 1], spot)
      and not body.has(spot)
      and street.ground(spot).is_open
  }

  claim if result is none { has_no_room(street, body) }

  tail = body[body.size - 1]
  var around = List<Spot>()
  for y in tail.y - cloth.reach..=tail.y + cloth.reach {
    for x in tail.x - cloth.reach..=tail.x + cloth.reach { around.push(Spot { x, y }) }
  }

  around
    .filter(
      spot => spot.distance(tail) <= cloth.reach
        and street.ground(spot).is_open
        and not body.has(spot)
    )
    .min_by(spot => spot.distance(tail))
}
