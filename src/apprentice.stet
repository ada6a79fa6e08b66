// How the server dances a place that no friend has.
import ./cue { Cue, Heard }
import ./grid { Spot, Step }
import ./street { Street }

const punctuation = ascii_set(",.;:!")  // A question such as `e?` is no order.

// An apprentice obeys a cue from ahead that begins with a step, and otherwise follows the dancer
// ahead. It knows only where people stand, and not what they're about to do.
pub fn step(street: Street, body: [Spot], place: Int, heard: Heard) -> Step {
  if place == 0 { return :stay }
  if heard.from_ahead is some(words) and ordered_step(words) is some(ordered) { return ordered }

  here = body[place]
  ahead = body[place - 1]
  closer = Step.all.filter(each => here.after(each).distance(ahead) < here.distance(ahead))
  closer.min_by(each => {
    spot = here.after(each)
    ground = street.ground(spot)
    (not ground.is_open, body.has(spot), ground is :puddle)
  }) else panic("neighbors never share a square")
}

fn ordered_step(words: Str) -> Step? {
  first = try words.words().first()
  grid.step_named(first.trim_end_chars(punctuation))
}

// An apprentice passes on what it heard. If it heard two cues, the one from ahead goes on.
pub fn relay(heard: Heard) -> Cue? {
  if heard.from_ahead is some(words) { return Cue { way: :back, words } }
  Cue { way: :forward, words: try heard.from_behind }
}
