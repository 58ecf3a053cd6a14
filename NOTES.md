# Notes

## Open questions about the spec
None.

## Rules that must always hold
1. Each time I stop the music, exactly one layer comes off, and it goes to the child who is holding
   the parcel. No layer comes off at any other time.
2. I win exactly when every child has a treat, every stretch of music is of a permitted length, and
   no watcher noticed a stop.
3. A child does what their card says, and nothing else.
4. Every party that I'm given can be won within the permitted lengths of music and under its
   watchers' eyes, and each of them rules out a plan that would otherwise win.
5. Rewinding shows me the same party again, and changing a stop never changes what came before it.
6. A hint never leads me away from a win.
7. A child who has just won has a different habit, and not the same one under another name.
8. A watcher notices exactly what their card says, judging only by the party up to that stop.
9. Watchers never change how a child passes.
10. The lengths in the title are the ones by which my stops are judged and my hints are given.
11. Choosing the music never changes how a child passes, or what a watcher notices.
12. Without `--music`, every party is exactly as it was before there was a choice.
13. Apart from Ctrl-C, no key that I press while the help is showing changes or loses my plan.
14. While the game looks for a party, I can quit within a second, and no other key changes which
    party I get.
15. `n` never gives me the puzzle that I'm leaving, and says so whenever it has skipped a number.

## Other rules
- The parcel starts with the child at the top, going clockwise. On each beat the child acts first,
  and then the music stops if it's going to.
- There's one layer for each child, with a treat in each, so a child who unwraps two leaves another
  with none.
- A child has "just won" until the music next stops, so only the latest winner behaves differently.
- A winner's very next pass needn't be different, so long as the two habits can differ.
- A throw goes to the child named on the card, and doesn't change the parcel's direction.
- A child who was clinging or gloating starts counting afresh after a stop.
- Every party has a child who clings and another who throws.
- In a circle of four or five, no card has both "throws" and "skips a child".
- Music may last 2 to 4 beats or 3 to 5, depending on the party, unless `--music` chooses other
  lengths, from 1 to 6. The choice lasts for the run, and changes nothing else about a party.
- A party suits the chosen music if rule 4 still holds of it, so not if it's left with no win or
  with an idle watcher. `--party` with one that doesn't suit is refused, with the reason and exit
  status 2.
- A random start, and `n`, go on to the next number that suits the music, and from 9999 to 1, which
  isn't a skip.
- `n` also passes over any party that's the same puzzle as the one she's leaving, and then gives that
  as its reason for skipping. It doesn't remember earlier ones, and `--party` still gives them all.
- Two parties are the same puzzle if each seat has the same usual habit and the same habit after a
  win, and they have the same watchers, in either order, and the same lengths in the title.
- Within a second of `n`, there's a new party or the line "Looking for a party that suits this
  music…". While that shows, `q`, Ctrl-C and SIGTERM end the game as usual, and Ctrl-Z and Ctrl-L
  still work. Other keys are dropped. The wait for a random first party has no such line.
- Music of just one length, such as 3-3, allows just one plan, so no party with a watcher suits it.
  It's refused from level 2, and after a win at level 1, `n` stays at level 1 and says why. If it
  has also skipped any parties, it says so, without the reason for that.
- A stop is suspicious if its music was shorter or longer than is permitted, or a watcher noticed it.
- Gran notices a stop whose stretch of music is exactly as long as each of the two before it. The
  first stretch counts from beat 0.
- Uncle notices a stop on a beat when the parcel didn't change hands. A stop on the beat when it
  reaches a child who clings or gloats is fine.
- Auntie notices a stop when it and the two before it went, in order, to three children who sit in a
  row, either way round the circle. A row may run past the top seat.
- Watchers remember every earlier stop, even a suspicious one or a second treat.
- Level 1 has no watcher, levels 2 to 4 have one, and levels 5 and 6 have two different ones. Each
  of the three turns up within the first 30 parties of every level from 2.
- A level and a number always give the same party and watchers, within a second. Different numbers
  may give the same puzzle.
- At its own lengths, no party can be won just by always taking the first chance, on a child who has
  no treat, that nobody would notice. A steady rhythm may win where Gran isn't watching.
- Higher levels have more children or more habits, allow no more solutions, and ask for more dead
  ends. From level 1 to 6, a party has 4, 5, 6, 6, 7 or 8 children, at most 4, 3, 3, 2, 2 or 1
  solutions, and at least 2, 5, 10, 15, 25 or 40 dead ends. A dead end is an unfinished plan with no
  mistake in it, whose next permitted stop can only go to a child with a treat or be noticed. A
  noticed stop is a mistake. Solutions and dead ends are counted at a party's own lengths.
- A hint comes within a second, whatever the music.
- The hint for a winning plan says to watch it to the end, or on its last stop, to press `n`.
- With music of one length, the title says "Stop every 3 beats", or for 1-1, "Stop every beat".
- "Sends it back" comes in at level 2, "gloats" at level 3, and "skips winners" at level 4.
- A suspicious stop or a second treat is allowed and marked, so that she can see what follows. A
  stop that's both is marked `!`.
- At a noticed stop, the commentary says who noticed and why, even after an earlier mistake.
- A watcher's card shows a stop that they noticed only on that stop's beat.
- At the last layer, the commentary names each watcher who noticed a stop as having spoiled the
  plan, in place of any other mistake, even if it would have lost anyway.
- The ═══ band and the pause in playing follow the lengths alone. Nothing warns of a watcher before
  the stop is made.
- The timeline ends at the last layer, or else when every layer could have had its longest music.
- The timeline shows who has the parcel only as far as the last stop or the playhead.
- A win is announced at its last stop.
- Playing by itself pauses once the music after the last planned stop is as long as is permitted.
- `n` goes to the next party number, and has to be pressed twice to give up an unfinished plan. It
  goes up a level if the plan wins as she presses it, even if she hasn't watched it end.
- At the party, `x` and `q` don't ask first, and there's no undo. `n` twice after a win goes on
  twice.
- On the help's first page, `w` turns to a second, about the watchers. Ctrl-C, Ctrl-Z and Ctrl-L work
  as at the party. Any other key on either page, even `q`, only goes back to the party. A key that
  the terminal library can't decode, such as the keypad's 5 without Num Lock, does nothing.
- While the window is smaller than 80×24, the party or a search for one waits, and no key changes
  it. `q` quits there, even if the help is open.
- Nothing is saved between runs.
