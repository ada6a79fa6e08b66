// The few words that a dancer may pass to one neighbor in a turn.

pub type Way = back | forward
pub data Cue { way: Way, words: Text }

// What reached one dancer in a turn.
pub data Heard { from_ahead: Text? = none, from_behind: Text? = none }

// Takes each dancer's cue, from head to tail. One that's passed off either end is lost.
pub fn pass_along(cues: [Cue?]) -> List<Heard> {
  claim result.size == cues.size
  claim every i in 0..cues.size {
    result[i].from_ahead
      == if i > 0 and cues[i - 1] is some(cue) and cue.way is :back {
        some(cue.words)
      } else {
        none
      }
  }

  claim every i in 0..cues.size {
    result[i].from_behind
      == if i + 1 < cues.size and cues[i + 1] is some(cue) and cue.way is :forward {
        some(cue.words)
      } else {
        none
      }
  }

  List.filled_by(cues.size, place => Heard {
    from_ahead: words_sent(cues, place - 1, :back),
    from_behind: words_sent(cues, place + 1, :forward),
  })
}

fn words_sent(cues: [Cue?], place: Int, way: Way) -> Text? {
  cue = try try cues.get(place)
  if cue.way == way { cue.words } else { none }
}
