// The text that a troupe has for each friend, with their screens drawn.
import ./lineup { Lineup, Message }
import ./parade { Parade }
import ./screen
import ./view

pub data Notice { to: Text, text: Text }

// Draws the screens among the messages, each from the place of the friend that it's for.
pub fn write_out(messages: [Message], lineup: Lineup, parade: Parade?) -> List<Notice> {
  messages.map(message => Notice { to: message.to, text: text_of(message, lineup, parade) })
}

fn text_of(message: Message, lineup: Lineup, parade: Parade?) -> Text {
  if message.content is :words(text) { return text }
  draw_screen(message.to, lineup, parade else panic("there are only screens in a parade"))
}

fn draw_screen(name: Str, lineup: Lineup, parade: Parade) -> Text {
  place = lineup.place_of(name) else panic("only a dancer has a screen")
  var view = view.of(parade, place)
  if not lineup.has_danced(name) { view.outcome = none }  // That step was someone else's.
  screen.turn(view, lineup.names_by_place(parade.body.size))
}
