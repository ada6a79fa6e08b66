// Draws how one turn of a finished parade ended, as plain text with north at the top.
import ./grid { Spot }
import ./history { History }
import ./lineup { Performer }
import ./parade { Parade }
import ./screen
import ./street { Ground, Street }

const rows_to_the_north = 3
const rows_to_the_south = 1

pub fn of(history: History, number: Int) -> Text {
  require history.is_finished(), 1 <= number <= history.turns.size

  turn = history.turns[number - 1]
  ended = turn.ended
  var lines: List<Text> = [
    "== Replay of turn {number} of {history.turns.size}, applause {ended.applause} ==",
  ]

  lines.extend(draw_street(ended))
  for place, performer in turn.performers {
    step = describe_step(history.after(number - 1).street, ended, place)
    lines.push("{place + 1} {describe_performer(performer)}: {step}{describe_cue(ended, place)}")
  }

  lines.extend(ended.reactions.map(screen.describe_reaction))
  lines.join("\n") + "\n"
}

fn draw_street(ended: Parade) -> List<Text> {
  ys = ended.body.map(spot => spot.y).sorted()
  edge = Ground.crowd.symbol
  var lines = List<Text>()
  for y in reverse ys[0] - rows_to_the_south..=ys[ys.size - 1] + rows_to_the_north {
    squares = List.filled_by(street.width, x => {
      spot = Spot { x, y }
      screen.numbered_square(ended.body, spot, ended.street.ground(spot))
    })

    lines.push("{edge}{squares.join("")}  {edge}")
  }

  lines
}

fn describe_performer(performer: Performer) -> Text {
  match performer {
    :friend(name) => name
    :apprentice => "an apprentice"
    :stand_in_for(name) => "an apprentice for {name}"
  }
}

// `street` is from before the turn, so it still has any lettuce that the step took.
fn describe_step(street: Street, ended: Parade, place: Int) -> Text {
  way = ended.steps[place].name
  match ended.outcomes[place] else panic("only new legs have no outcome") {
    :took(:stay) => "stood still"
    :took(_) => match street.ground(ended.body[place]) {
      :puddle => "stepped {way} into a puddle"
      :lettuce => "stepped {way} onto a lettuce"
      else => "stepped {way}"
    }
    :held_back => "tried {way}, canceled"
    :ran_into(ground) => "tried {way}, hit the {ground.name}"
  }
}

// Goes by what the neighbors heard, since an apprentice may pass a cue off the dragon's end.
fn describe_cue(ended: Parade, place: Int) -> Text {
  if ended.heard.get(place + 1)?.from_ahead is some(words) { return "; cued back: {words}" }
  if ended.heard.get(place - 1)?.from_behind is some(words) { return "; cued forward: {words}" }
  ""
}
