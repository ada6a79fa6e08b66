// What the server tells players about the game.
import ./crowd { Reaction }
import ./figure { Figure }
import ./parade
import ./screen
import ./street

pub const welcome = """
  THE GROWING PARADE DRAGON
  Three to eight friends carry one dragon, and only its head sees the street.
  Agree on a name for your troupe, and each type: join TROUPE NAME
  Type help for the rules, and figures for what the crowd applauds.

  """

pub fn rules() -> Text {
  """
    Dance {street.block_count} blocks north in {parade.max_turns} turns, and win all the applause that you can.
    Only the head sees the road and the figure that each block's crowd wishes for.
    Each turn, everyone secretly picks a step, and may pass one neighbor a cue.
    Neighbors can be at most two steps apart. Steps that would pull them further,
    or put two dancers on one square, are canceled together.
    A lettuce is worth {Reaction.lettuce.applause()}, a puddle {Reaction.splash.applause()}, and the end of the street {Reaction.finish.applause()}.
    Each block adds an apprentice, who follows the dancer ahead and passes cues on.
    A cue from ahead that begins with a step makes an apprentice take that step.

      join TROUPE NAME   join your friends
      say WORDS          talk to your whole troupe, before or after a parade
      start              begin a parade
      n, e, s, w         step north (up the screen), east, south or west
      x                  stand still
      n back WORDS       step, and cue the dancer behind you (or: n b WORDS)
      n forward WORDS    step, and cue the dancer ahead of you (or: n f WORDS)
      look               see where you are again
      recap              sum up your last parade, once it's over
      replay N           see how its turn N ended (or: replay, for the next)
      again              begin another parade on the same street
      figures            list the figures
      quit               leave

    """
}

pub fn figures() -> Text {
  var text = """
    Any run of neighbors can make a figure, turned or mirrored, from either end.
    Each earns its applause once in a block, and {crowd.wish_factor} times that if it's the wish.

    """
  for each in Figure.all {
    text.add("{each.name}: {each.applause}\n{screen.draw_dancers(each.shape()).join("\n")}\n")
  }

  text
}
