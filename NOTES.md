# Notes

## Rules that must always hold

1. The dragon stays in one piece: I'm never more than two steps from my neighbors, and never on
   someone else's square.
2. I end a turn where I stepped or where I stood. If my neighbor and I pull the cloth too far, both
   our steps are canceled, and no step is canceled when they all fit.
3. A cue moves exactly one dancer along the body in a turn, the way it was sent.
4. Until the parade is over, unless I'm the head, I see only my neighbors and the ground beneath
   me. Nobody learns my step or my cue before the turn is played.
5. A figure counts in any rotation or reflection, anywhere on the street and anywhere along the body.
6. The dragon gains one pair of legs for each block, and never loses any.
7. Friends who leave or go quiet can't stop the turns for me, whether I'm dancing or in line.
8. While I have no place, I see nothing of a parade until it's over, and no dancer takes my step or
   hears my cue.
9. Only one connection speaks and listens as me. My name can be taken back whenever I'm sitting out,
   even between parades, and at no other time.
10. Looking back shows what really happened, whoever has come or gone, and never a move that was
    changed or dropped.
11. Looking back changes nothing for anyone else, and shows nothing while a parade is on.
12. When we try a street again with as many friends, the same moves give the same parade.
13. What I say never reaches anyone outside my troupe, and friends who read the same lines read them
    in the same order.
14. Whatever I say comes as one line, under my own name.
15. Saying something is never a move, and changes nothing in the troupe.
16. No connection gets more than 20 lines of `say` to me in any minute.
17. A turn in which I chose a move in time never counts toward my sitting out.

## Other rules

SPEC.md and README.md give the rest.

### Dancing

- A step into a cart or the crowd counts as standing still, before the cloth is considered. Once
  steps are canceled, so are any others that this makes impossible, and the rest still move.
- Two dancers may trade squares, and the cloth may pass over carts and other dancers.
- Carts and puddles never come or go, and applause never falls below 0.
- A block is eight rows, and is finished when the head first reaches the next one. Figures made on
  that turn count for the old block, and before the new legs join.
- New legs wait until there's a free square within reach of the tail. Joining there doesn't splash
  in a puddle or take a lettuce.
- An apprentice with no order only steps toward the dancer ahead, and at the head it stands still.
  If it hears two cues, it passes on only the one from ahead.
- Everyone with a place learns the turn, the block, the dragon's length, the applause, and each
  figure, lettuce and splash, though not who caused it. A dancer who runs into a cart or the crowd is
  told which.

### Moves and the clock

- A friend who steps is told who has yet to choose. A move can be changed until no dancer is left to
  wait for. One that arrives after its turn has timed out counts for the next turn.
- A cue that's malformed, too long, has control characters or has nobody to go to is refused, with
  its step. If the dancer had already chosen, they're then told that the earlier move still stands.
  No other refusal adds that, not even that of a line that's over 256 bytes or isn't UTF-8.
- The clock runs just while a chosen move or a call is left, and no further step or new place brings
  more time. With none left, even because a new head lost the only move, the parade pauses, and the
  next step gets the whole wait. A call ends when the turn is played, or its friend leaves or gets a
  place. Its cue may point either way.

### Places and names

- Names are 1 to 16 letters, digits or dashes, and are shown in lower case.
- All the friends start under the cloth, in the order that they joined. After a parade, the first
  goes to the back. A parade goes on with fewer than three friends.
- Places that open go to those in line, foremost first, in the troupe's order, and they're told who
  is ahead of them.
- A cue is for a place, so a friend who takes one over sees its cues, and not their old place's. They
  aren't told what became of its last step.
- When the head leaves or sits out, the foremost friend takes it, and has to choose again. If that
  loses a move, they alone are told so, just before their new screen. If the turn then times out, an
  apprentice stands in, as the news and the replay show. A call isn't a chosen move, so a caller who
  gets a place is neither told this nor let off the turn.
- An apprentice dances for a friend who misses a turn. Sitting out lasts until the friend leaves,
  asks to come back or has their name taken, or until the next parade begins, which forgets all missed
  turns. `look` asks to come back. In a parade, so do a step, `start` and `again`, which then do
  nothing else. Between parades, the friend counts toward those that a parade needs.
- A friend who takes back a name keeps their spot in the troupe's order, even in a troupe of eight.
  Everyone is told that they're back, and all goes on as if they'd typed `look`. The old connection's
  unsent text is dropped, and it's sent a goodbye and closed. If it's backed up, it has a minute to
  take what was already on its way, and then the goodbye.
- Whenever no parade is on, even before the first, a join under a name that can't be taken is told
  to use another, or to miss two turns of the next parade.

### After a parade

- The finale shows everyone the whole dragon. It counts the tries on its street, and gives their best
  applause, including its own. More friends who try a street don't raise the number that it needs.
- In a parade, `again` does just what `start` does. A replay's turn, or the number of friends for
  `again`, is only checked once there's a finished parade. A refusal changes nothing.
- Only the asker gets a recap or a replay, and neither has anything from `say`.
- A recap lists the blocks that the head reached, even in the last turn. Its lists go by turn, and
  one turn's applauded figures in the order of `figures`. Those of lettuces, splashes and canceled
  steps name a turn once, and include apprentices. Hitting a cart or the crowd isn't a canceled step.
- A replay draws the street as the turn left it, from three rows north of the dragon to one south,
  with no mark for a block's end. New legs are drawn, but have no line until they've danced.
- A replay names whoever danced each place then, and the friend that an apprentice stood in for if
  the turn timed out. It shows a cue only if it reached a neighbor's place.
- A replay's turn is typed in digits alone, which may begin with zeros. Plain `replay` begins afresh
  for each new parade and after each of that friend's joins, and is refused past the last turn.

### Lines and connections

- A `say` is refused first for a fault in its words, then for its pace, and then for a parade. Only
  the speaker is told, and a refused one never counts toward the 20 a minute.
- A cue's 16 characters and a `say`'s 100 are Unicode code points, so a separate accent counts as
  one. They're counted once the ends are trimmed, and each run of spaces, tabs, carriage returns or
  form feeds has become one space.
- A player's line over 256 bytes is ignored, and they're told so once it ends.
- A visitor is disconnected after 10 silent minutes, or a line over 256 bytes, before joining. A
  player is disconnected for falling 64 KB behind in reading, or for reading nothing for a minute
  once the connection is backed up.
