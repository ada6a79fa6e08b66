// Why a line is refused, and what its sender is told.

pub type Refusal =
  // It can't be read as a command.
  | long_line
  | unknown
  | bad_join
  | no_way
  | long_cue
  | unprintable_cue
  | empty_say
  | long_say
  | unprintable_say
  // This connection may not send it now.
  | not_joined
  | already_joined
  | too_many_says(per_minute: Size)
  // The troupe won't have it.
  | name_taken
  | name_taken_between_parades
  | troupe_full
  | too_few
  | already_started
  | not_started
  | no_place
  | nobody_there
  | not_over
  | none_finished
  | no_such_turn(turns_played: Size)
  | too_few_for_street(laid_for: Size)

// Whether a move is refused because of its cue.
pub fn Refusal.is_for_cue(self) -> Bool {
  self is :no_way | :long_cue | :unprintable_cue | :nobody_there
}

// Each is a whole line, so that it can be sent without being copied into another.
pub fn Refusal.advice(self) -> Text {
  match self {
    :long_line => "! That line is too long.\n"
    :unknown => "! I don't know that command. Type help for a list.\n"
    :bad_join => "! Type join TROUPE NAME. Each is 1 to 16 letters, digits or dashes.\n"
    :no_way => "! A cue follows a step, as in: n back coil next, or: x forward wait\n"
    :long_cue => "! A cue has at most 16 characters. Type your step again.\n"
    :unprintable_cue => "! A cue can't have control characters. Type your step again.\n"
    :empty_say => "! Type say and your words, as in: say ready when you are\n"
    :long_say => "! You can say at most 100 characters.\n"
    :unprintable_say => "! You can't say control characters.\n"
    :not_joined => "! First type: join TROUPE NAME\n"
    :already_joined => "! You're already in a troupe.\n"
    :too_many_says(per_minute) => "! You can say at most {per_minute} lines a minute.\n"
    :name_taken => "! Someone in that troupe already has that name. If that's you, try again once you've missed two turns.\n"
    :name_taken_between_parades => "! Someone in that troupe already has that name. If that's you, use another name, or try again once you've missed two turns of the next parade.\n"
    :troupe_full => "! That troupe already has eight friends.\n"
    :too_few => "! It takes at least three friends to start.\n"
    :already_started => "! The parade has already started.\n"
    :not_started => "! There's no parade yet. Type start when everyone is here.\n"
    :no_place =>
      "! You're still waiting for a place in the dragon. Type x if the dancers have gone quiet.\n"
    :nobody_there => "! There's nobody on that side of you. Type your step again.\n"
    :not_over => "! That has to wait until the parade is over.\n"
    :none_finished => "! Your troupe hasn't finished a parade yet.\n"
    :no_such_turn(turns_played) => "! Type replay and a turn from 1 to {turns_played}.\n"
    :too_few_for_street(laid_for) => "! That street was laid for at least {laid_for} friends.\n"
  }
}
