// The server's fixed answers. They're written out here, apart from the code that they check.

// Any line
pub const unknown = "! I don't know that command. Type help for a list.\n"
pub const long_line = "! That line is too long.\n"

// Joining
pub const bad_join = "! Type join TROUPE NAME. Each is 1 to 16 letters, digits or dashes.\n"
pub const not_joined = "! First type: join TROUPE NAME\n"
pub const already_joined = "! You're already in a troupe.\n"
pub const troupe_full = "! That troupe already has eight friends.\n"
pub const name_taken = "! Someone in that troupe already has that name. If that's you, try again once you've missed two turns.\n"
pub const name_taken_between_parades = "! Someone in that troupe already has that name. If that's you, use another name, or try again once you've missed two turns of the next parade.\n"
pub const first_in_line = "* You'll get the next place that opens in the dragon.\n"

// A command at the wrong time
pub const already_started = "! The parade has already started.\n"
pub const not_started = "! There's no parade yet. Type start when everyone is here.\n"

pub const no_place =
  "! You're still waiting for a place in the dragon. Type x if the dancers have gone quiet.\n"

pub const not_over = "! That has to wait until the parade is over.\n"

// Moves
pub const no_way = "! A cue follows a step, as in: n back coil next, or: x forward wait\n"
pub const long_cue = "! A cue has at most 16 characters. Type your step again.\n"
pub const unprintable_cue = "! A cue can't have control characters. Type your step again.\n"
pub const nobody_there = "! There's nobody on that side of you. Type your step again.\n"
pub const still_stands = "* Your earlier move still stands.\n"
pub const move_lost = "* Your move was for your old place. Type your step again.\n"

// Looking back
pub const none_finished = "! Your troupe hasn't finished a parade yet.\n"
pub const no_such_turn = "! Type replay and a turn from 1 to 100.\n"

pub fn too_few_for_street(laid_for: Int) -> Text {
  "! That street was laid for at least {laid_for} friends.\n"
}

pub fn try_line(number: Int, best: Int) -> Text {
  "* Try {number} on this street. Best applause: {best}. Type recap, replay or again.\n"
}

// `say`
pub const empty_say = "! Type say and your words, as in: say ready when you are\n"
pub const long_say = "! You can say at most 100 characters.\n"
pub const unprintable_say = "! You can't say control characters.\n"
pub const too_many_says = "! You can say at most 20 lines a minute.\n"

// Goodbyes
pub const replaced = "! Someone has joined under your name.\n"
pub const too_far_behind = "! You fell too far behind.\n"
pub const idle_visitor = "! You didn't join a troupe in time.\n"
pub const shutting_down = "! The server is shutting down.\n"
