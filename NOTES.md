# Notes

## Open questions about the spec
None.

## Rules that must always hold
1. Each time I stop the music, exactly one layer comes off, and it goes to the child who is holding
   the parcel. No layer comes off at any other time.
2. I win exactly when every child has a treat, every stretch of music is of a length that the title
   permits, and no watcher noticed a stop. The marks and the hints follow those same lengths.
3. A child does just what their card says, and a watcher notices just what theirs says, judging only
   by the party up to that stop. Neither depends on who else is watching or on the choice of music.
4. Every party that I'm given can be won within the permitted lengths of music and under its
   watchers' eyes, and each of them rules out a plan that would otherwise win.
5. Rewinding shows me the same party again, and changing a stop never changes what came before it.
6. A hint never leads me away from a win.
7. A child who has just won has a different habit, and not the same one under another name.
8. Apart from Ctrl-C, no key that I press while the help is showing changes or loses my plan.
9. `n` never gives me the puzzle that I'm leaving, and says so whenever it has skipped a number.
   While it looks, I can quit within a second, and no other key changes which party I get.

## Other rules
### The party
- The parcel starts with the child at the top, going clockwise. On each beat the child acts first,
  and then the music stops if it's going to.
- A throw doesn't change the parcel's direction.
- A child who was clinging or gloating starts counting afresh after a stop.
- A winner's very next pass needn't be different, so long as the two habits can differ. In a circle
  of four or five, no card has both "throws" and "skips a child".
- A steady rhythm may win where Gran isn't watching.
- Different numbers may give the same puzzle.

### What the screen shows
- A suspicious stop, whether it's of the wrong length or was noticed, is allowed, so that she can
  see what follows. So is a second treat. A stop that's both is marked `!`.
- Nothing warns of a watcher before the stop is made. Their card shows a stop that they noticed only
  on its beat, where the commentary says who noticed and why, even after an earlier mistake.
- At the last layer, the commentary names each watcher who noticed a stop as having spoiled the
  plan, in place of any other mistake, even if it would have lost anyway.
- The timeline ends at the last layer, or else when every layer could have had its longest music. It
  shows who has the parcel only as far as the last stop or the playhead.
- A win is announced at its last stop. There its hint says to press `n`, and before that, to watch
  it to the end.
- With music of one length, the title says "Stop every 3 beats", or for 1-1, "Stop every beat".

### Going to a new party
- `n` has to be pressed twice to give up a plan that has stops and doesn't win. It goes up a level
  if the plan wins as she presses it, even if she hasn't watched it end, and a second `n` then goes
  on again.
- `n` counts on from the next number. It and a random start go round from 9999 to 1, which isn't a
  skip.
- A party repeats the one that she's leaving even if its watchers are in the other order. `n` passes
  over it, and gives that as its reason for skipping. It doesn't remember earlier parties, and
  `--party` still gives them all.
- When music of one length keeps her at level 1 after a win, `n` says why. If it has also skipped
  any parties, it says so, without the reason for that.
- Within a second of `n`, there's a new party or the line "Looking for a party that suits this
  music…". While that shows, `q`, Ctrl-C and SIGTERM end the game as usual, and Ctrl-Z and Ctrl-L
  still work. The wait for a random first party has no such line.

### The other keys
- Playing by itself pauses once the music after the last planned stop is as long as is permitted,
  whoever is watching.
- At the party, `x` and `q` don't ask first, and there's no undo.
- In the help, Ctrl-C, Ctrl-Z and Ctrl-L work as at the party. A key that the terminal library can't
  decode, such as the keypad's 5 without Num Lock, doesn't close the help.
- While the window is smaller than 80×24, the party or a search for one waits. `q` quits there, even
  if the help is open.
