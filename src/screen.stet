// Draws a dancer's view as plain text, with north at the top.
import ./cloth
import ./crowd { Reaction }
import ./grid { Spot }
import ./parade { Outcome, Parade }
import ./view { Road, View }
import ./street

const prompt = "> Your step (n e s w x), and maybe a cue (back WORDS, or forward WORDS)?"

// `names` says who dances each place.
pub fn turn(view: View, names: [Text]) -> Text {
  news = view.news
  var lines: List<Text> = [
    "",
    "== Turn {news.turn} of {parade.max_turns}, block {news.block} of {street.block_count}, applause {news.applause} ==",
  ]

  if view.outcome is some(outcome) { lines.push(describe_outcome(outcome)) }
  lines.extend(news.reactions.map(describe_reaction))
  picture = if view.road is some(road) { draw_road(view, road) } else { draw_neighbors(view) }
  lines.extend(side_by_side(picture, captions(view, names)))
  if view.heard.from_ahead is some(words) { lines.push("Cue from ahead: {words}") }
  if view.heard.from_behind is some(words) { lines.push("Cue from behind: {words}") }
  lines.push(prompt)
  lines.join("\n") + "\n"
}

// Once the parade is over, everyone may see the whole dragon.
pub fn finale(parade: Parade) -> Text {
  require parade.is_over()

  var lines: List<Text> = ["", "== The parade is over, after {parade.turns_played} turns =="]
  lines.extend(parade.reactions.map(describe_reaction))
  if not parade.has_arrived() {
    lines.push("The drums stop with the dragon still in block {parade.blocks_done + 1}.")
  }

  lines.extend(draw_dancers(parade.body))
  lines.push("Applause: {parade.applause}. {verdict(parade.applause)}")
  lines.join("\n") + "\n"
}

table verdict(applause: Size) -> Str {
  0..=49    => "Somebody's aunt claps politely."
  50..=99   => "The children run after you all the way home."
  100..=159 => "The street will be lucky all year."
  else      => "They'll be talking about this dragon for a generation."
}

// Numbers the dancers from the head on, in the smallest box that holds them.
pub fn draw_dancers(body: [Spot]) -> List<Text> {
  xs = body.map(spot => spot.x).sorted()
  ys = body.map(spot => spot.y).sorted()
  var lines = List<Text>()
  for y in reverse ys[0]..=ys[ys.size - 1] {
    var line = ""
    for x in xs[0]..=xs[xs.size - 1] { line.add(numbered_square(body, Spot { x, y }, :cobbles)) }

    lines.push(line)
  }

  lines
}

// Draws the number of the dancer who stands on a square, or else its ground.
pub fn numbered_square(body: [Spot], spot: Spot, ground: street.Ground) -> Text {
  (body.find(spot).map(place => "{place + 1}") else ground.symbol).pad_start(3)
}

fn describe_outcome(outcome: Outcome) -> Text {
  match outcome {
    :took(:stay) => "You stood still."
    :took(step) => "You stepped {step.name}."
    :ran_into(ground) => "You ran into the {ground.name}."
    :held_back => "Your step was canceled: the cloth or another dancer held you back."
  }
}

pub fn describe_reaction(reaction: Reaction) -> Text {
  words = match reaction {
    :figure(made) => "The crowd applauds your {made.name}!"
    :wish(made) => "The crowd roars for the {made.name} that it wished for!"
    :lettuce => "The dragon snaps up a lucky lettuce!"
    :splash => "Splash! Someone has soaked the front row."
    :finish => "Firecrackers! The dragon has reached the end of the street!"
  }

  "{words} ({if reaction.applause() > 0 { "+" } else { "" }}{reaction.applause()})"
}

fn captions(view: View, names: [Text]) -> List<Text> {
  var lines: List<Text> = [
    "@ you, dancer {view.place + 1} of {view.news.size}, {describe_ground(view)}",
  ]
  if view.ahead is some(spot) {
    lines.push("A ahead: {names[view.place - 1]}, {bearing(spot)}")
  }

  if view.behind is some(spot) {
    lines.push("B behind: {names[view.place + 1]}, {bearing(spot)}")
  }

  if view.road is some(road) {
    lines.push("# cart, ~ puddle, * lettuce, o dancer, + next block")
    lines.push("")
    if road.is_wish_granted {
      lines.push("This crowd has seen its {road.wish.name}.")
    } else {
      lines.push("This crowd wishes for: {road.wish.name}")
      lines.extend(draw_dancers(road.wish.shape()))
    }
  }

  lines
}

fn describe_ground(view: View) -> Text {
  if view.underfoot is :cobbles { "on cobbles" } else { "in a {view.underfoot.name}" }
}

fn bearing(spot: Spot) -> Text {
  var parts = List<Text>()
  if spot.y != 0 {
    parts.push("{spot.y.abs()} {if spot.y > 0 { "north" } else { "south" }}")
  }

  if spot.x != 0 {
    parts.push("{spot.x.abs()} {if spot.x > 0 { "east" } else { "west" }}")
  }

  parts.join(" and ")
}

// Returns the mark of the viewer or a neighbor, if one of them stands there.
fn mark(view: View, spot: Spot) -> Str? {
  if spot == Spot { x: 0, y: 0 } { return "@" }
  if view.ahead == spot { return "A" }
  if view.behind == spot { "B" } else { none }
}

// Draws a square whose ground can't be seen. A `?` is one where a neighbor may stand.
fn hidden_square(view: View, spot: Spot) -> Str {
  mark(view, spot) else if spot.distance(Spot { x: 0, y: 0 }) <= cloth.reach { "?" } else { " " }
}

fn draw_neighbors(view: View) -> List<Text> {
  offsets = List.filled_by(2 * cloth.reach + 1, i => i - cloth.reach)
  offsets.reversed().map(y => offsets.map(x => hidden_square(view, Spot { x, y })).join(" "))
}

fn draw_road(view: View, road: Road) -> List<Text> {
  var lines = List<Text>()
  for y in reverse -cloth.reach..road.rows.size {
    squares = List.filled_by(street.width, column => {
      spot = Spot { x: column - road.column, y }
      if y < 0 { return hidden_square(view, spot) }
      square = road.rows[y][column]
      mark(view, spot) else if square.has_dancer { "o" } else { square.ground.symbol }
    })

    edge = if y == road.rows_to_next_block { "+" } else { street.Ground.crowd.symbol }
    lines.push("{edge} {squares.join(" ")} {edge}")
  }

  lines
}

// The picture's rows all have the same width.
fn side_by_side(picture: [Text], words: [Text]) -> List<Text> {
  require words.size <= picture.size

  List.filled_by(picture.size, row => copy "  {picture[row]}   {words.get(row) else ""}".trim_end())
}
