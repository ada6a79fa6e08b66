// The tests in troupe/ share these helpers.
import random

fn gathered(names: Str) -> Troupe {
  var troupe = Troupe()
  for name in names.words() { _ = troupe.join(name) }
  troupe
}

fn started(names: Str) -> Troupe {
  var troupe = gathered(names)
  _ = troupe.start(1)
  troupe
}

fn Troupe.type_line(edit self, name: Str, line: Str) -> List<Notice> {
  :act(action) = command.parse(line) else panic("not an action")
  @act(name, action, 1)
}

fn told(notices: [Notice], name: Str) -> Text {
  notices.filter(notice => notice.to == name).map(notice => notice.text).join("")
}

fn Troupe.play_without_ann(edit self) -> List<Notice> {
  _ = @type_line("bob", "x") + @type_line("cy", "x")
  @stop_waiting()
}

// Has the dancers stand still until the parade is over, and returns the finale.
fn Troupe.stand_to_the_end(edit self) -> Text {
  loop {
    notices = @type_line(@lineup.undecided()[0], "x")
    if @parade is none { return notices[0].text }
  }
}

// Something that can happen to a troupe. A friend who isn't in it yet joins, whatever the case.
type Happening = types(Text) | moves | leaves | times_out

fn draw_happening(edit rng: random.Rng) -> Happening {
  match rng.below(20) {
    0 => :leaves
    1 | 2 => :times_out
    3 | 4 => :types("start")
    5..=7 => :types("look")
    else => :moves
  }
}

// Returns the notices, or a refusal as a notice to whoever was refused.
fn Troupe.undergo(edit self, name: Str, happening: Happening, move: Str) -> List<Notice> {
  {
    if not @lineup.friends.any(friend => friend.name == name) { return @join(name) }
    match happening {
      :types(line) => @type_line(name, line)
      :moves => @type_line(name, move)
      :leaves => @leave(name)
      :times_out => if @is_waiting() { @stop_waiting() } else { [] }
    }
  } catch Refusal(refusal) {
    [Notice { to: name, text: refusal.advice() }]
  }
}

// Returns a move with any step, and any cue that has somebody to go to.
fn Troupe.draw_move(self, name: Str, edit rng: random.Rng) -> Text {
  step = ["n", "n", "n", "e", "s", "w", "x"][rng.below(7)]
  place = @lineup.place_of(name)
  size = @parade?.body.size else 0
  match rng.below(3) {
    0 if place != size - 1 => "{step} back {rng.below(99)}"
    1 if place != 0 => "{step} forward {rng.below(99)}"
    else => step
  }
}

test "nobody can say anything in a parade, and trying brings back nobody who's sitting out" {
  var troupe = started("ann bob cy")
  _ = troupe.join("di") + troupe.join("eve") + troupe.play_without_ann() + troupe.play_without_ann()
  expect troupe.lineup.names_by_place(3) == ["bob", "di", "cy"]

  names = ["ann", "bob", "cy", "di", "eve"]
  speaker = names[each(0..5)]
  before = copy troupe
  expect troupe.type_line(speaker, "say cart ahead, go e") fails Refusal.not_over
  expect troupe == before

  _ = troupe.stand_to_the_end()
  notices = troupe.type_line(speaker, "say well done")
  for name in names {
    expect told(notices, name) == "* {speaker} says: well done\n"
  }
}
