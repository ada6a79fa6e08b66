# Notes

## Open questions about the spec

- **Who dances the new legs?** There are at most eight friends, and the dragon grows at every
  block. Here all the friends start under the cloth, and each finished block adds an apprentice at
  the tail, whom the server dances.
- **How far is too far?** Here neighbors may be two steps apart on a square grid, and a step goes
  north, east, south or west.
- **Whose steps are "canceled together"?** Here it's those of both dancers at an overstretched piece
  of cloth, and then any others that their staying put makes impossible. The rest still move.

## Rules that must always hold

1. The dragon stays in one piece: I'm never more than two steps from my neighbors, and never on
   someone else's square.
2. I end a turn where I stepped or where I stood. If my neighbor and I pull the cloth too far, both
   our steps are canceled, and no step is canceled when they all fit.
3. A cue moves exactly one dancer along the body in a turn, the way it was sent.
4. Unless I'm the head, I see only my neighbors and the ground beneath me. Nobody learns my step or
   my cue before the turn is played.
5. A figure counts in any rotation or reflection, anywhere on the street.
6. The dragon gains one pair of legs for each block, and never loses any.
7. A friend who leaves or goes quiet can't stop the turns for the rest of us.
