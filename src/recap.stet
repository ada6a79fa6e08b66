// Sums up a finished parade as plain text.
import ./history { History }
import ./parade { Parade }
import ./street

pub fn of(history: History) -> Text {
  require history.is_finished()

  parade = history.after(history.turns.size)
  var lines: List<Text> = ["== Recap of {parade.turns_played} turns, applause {parade.applause} =="]
  blocks_reached = if parade.has_arrived() { street.block_count } else { parade.blocks_done + 1 }
  for block, crowd in parade.crowds[..blocks_reached] {
    granted = history.turns.find_where(turn => turn.ended.crowds[block].seen.has(crowd.wish))
    fate = if granted is some(at) { "granted in turn {at + 1}" } else { "missed" }
    lines.push("Block {block + 1} wished for {crowd.wish.name}: {fate}.")
  }

  lines.extend([
    "Figures: {listed(history.turns.flat_map(turn => applauded_figures(turn.ended)))}.",
    "Turns with a lettuce: {turns_where(history, ended => ended.reactions.has(:lettuce))}.",
    "Turns with a splash: {turns_where(history, ended => ended.reactions.has(:splash))}.",
    "Turns with a canceled step: {turns_where(history, ended => ended.outcomes.has(:held_back))}.",
  ])

  lines.join("\n") + "\n"
}

fn applauded_figures(ended: Parade) -> List<Text> {
  ended.reactions.filter_map(reaction => match reaction {
    :figure(made) | :wish(made) => "{made.name} in turn {ended.turns_played}"
    :lettuce | :splash | :finish => none
  })
}

fn turns_where(history: History, counts: fn(Parade) -> Bool) -> Text {
  listed(history.turns.filter(turn => counts(turn.ended)).map(turn => "{turn.ended.turns_played}"))
}

fn listed(items: [Text]) -> Text {
  if items.is_empty() { "none" } else { items.join(", ") }
}
