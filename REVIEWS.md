# Reviews

## 2027-01-07, at 142d689

**No bug found.** Tried on the built server:

- 60 random parades, 15 at a time, with 4,748 turns, 1,374 quits, 797 timeouts and 114 names taken
  back. A separate model agreed with the replays' steps, cues, positions and applause, with the
  recaps, and with the neighbors, cues and road on 24,180 screens. No tide or spiral came up.
- `say` with emoji, Persian, direction marks, control characters and invalid text, and in bursts of
  up to 200,000 lines, which all arrived.
- Lines of 255 to 258 bytes sent a byte at a time, with LF and CR LF, a line of 100 KB, a line cut
  off by a disconnect, a half-closed connection, first lines that resemble HTTP, and a restart.

### For the owner to decide

I saw each of these. The documents allow them, but they could hurt a player. Worst first:

1. **A stranger can take a friend's name, and now speak under it.** Bob misses two turns while still
   connected, and a stranger types `join TROUPE bob`. Bob is disconnected and is refused his name.
   After the parade, the stranger's words arrive as "* bob says: I give up".
2. **`say` is refused in a parade** (the open question in NOTES.md), **and a parade can't be called
   off.** A stranger joins, reads what's said, types `start` and quits. The last recap, replays and
   street are gone, and the friends can't talk until they've danced it out or all left. A friend's
   slip of `start` for `again` would do the same.
3. **A flood of `say` drops a friend who has paused reading.** A newcomer sent 100,000 of the longest
   lines in 6 seconds. Bob then got 1,621 of them and "! You fell too far behind.", and was closed.
4. **Idle players can fill the server.** With a limit of 256 files, one client joined 160 troupes and
   sat there. The next got "! The server is full." Nothing times such players out.
5. **Joining and quitting get around the cues.** In a parade, `join TROUPE all-go-east-now` tells
   every dancer that name at once. A head who quits and rejoins shows the next friend the road, and
   becomes dancer 2 in the same turn.
6. **Words can be padded to look like another friend's line.** Ann says 68 no-break spaces (U+00A0)
   and then `* bob says: I quit`. It's sent as one line under her name, but the spaces aren't tidied,
   so the forged part begins just where an 80-column terminal wraps.
7. **A step that just misses its turn is danced in the next.** Cy's `e`, sent just after turn 1 timed
   out, was taken in turn 2. Her screen also said "Your step was canceled" of turn 1, in which an
   apprentice had stepped for her.

## 2027-01-07, at f2f857f

**No bug found.** This looked where the review above didn't. Tried on the built server:

- All eight figures, tide and spiral included, in every rotation and reflection and at both ends of
  eight dancers. A separate matcher agreed with the reactions and applause in all 2,490 turns.
- Arriving in turn 100 by a step, a quit and a timeout, 100 steps south, `again` with more friends,
  and two neighbors who step together at full stretch while others clash.
- 3,001 parades in one troupe, and 20,001 troupes cut off in mid-turn. Memory stayed near 3 MB.
- 4,978 troupes whose turns timed out together, and a shutdown that told all 14,934 players.
- The real waits: 45 seconds for a turn, a minute for a dancer who stops reading, and 10 minutes for
  a visitor. Players outlasted those 10 minutes, even halfway through a line.
- Odd values of `--patience`, odd turns for `replay`, and 8,000 `help`s sent at once.
- Seven friends who each say 5,000 long lines at once. All eight read the same text. With 50,000
  each, one fell behind and was dropped, as in 3 above.

### For the owner to decide

I saw each of these. The documents allow them, but they could hurt a player. Worst first:

1. **A dropped friend can lose the way back when the parade ends.** Bob's connection goes silent and
   he sits out. Once the parade is over, `join TROUPE bob` is refused with "try again once you've
   missed two turns", though there are no turns to miss. `again` then makes the silent bob the head.
2. **A refused change leaves the earlier step in force, without saying so.** Ann types `n`, and then
   `e back go east after this`. She's told that the cue is too long, and "Type your step again." But
   the turn doesn't wait for her: when the others choose, she steps north.
3. **A friend who chose in time can be counted as missing the turn.** Bob chooses, and the head quits
   just before the deadline. Bob gets the head and loses his step, and nothing but a fresh screen
   tells him so. A moment later, everyone reads that an apprentice stands in for him.
4. **Apprentices take ordinary words for orders, and miss some orders.** The cue `east is blocked`
   sends an apprentice east. The cue `e, then n` doesn't, because of its comma.
5. **A stranger can read old cues, and players aren't warned in the game.** Ann cues `call 555-0101`
   and quits after the parade. A stranger joins, types `replay`, and gets it with her name. README.md
   warns of this, but `help` doesn't.
