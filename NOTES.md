# Notes

## Open questions about the spec
- **How long has a child "just won"?** Taken to be until the music next stops, so only the latest
  winner behaves differently.
- **What makes a pause look suspicious?** Taken to be music that's shorter or longer than the party
  permits, and nothing else.
- **How many layers are there?** Taken to be one for each child, with a treat in each, so a child
  who unwraps two leaves another with none.
- **Must a winner's very next pass be different?** Taken to be no, so long as the two habits can
  differ. From level 4, "skips winners" may send the parcel just where the child's other habit
  would have. Otherwise it couldn't share a card with passing, skipping a child or throwing.
- **When has she earned the next level?** Taken to be when the plan wins as she presses `n`, even if
  she hasn't watched it end. If she wins and then spoils the plan, she stays at the same level.
- **Should `x` and `q` ask first, as `n` does?** Taken to be no, although there's no undo and `x` at
  the start clears the whole plan.
- **May different party numbers be the same puzzle?** Taken to be yes. Level 1 has only 364
  puzzles, so about once in 180 times `n` gives the same one again, perhaps with other names.

## Rules that must always hold
1. Each time I stop the music, exactly one layer comes off, and it goes to the child who is holding
   the parcel. No layer comes off at any other time.
2. I win exactly when every child has a treat and no pause looked suspicious.
3. A child does what their card says, and nothing else.
4. Every party that I'm given can be won within the permitted lengths of music.
5. Rewinding shows me the same party again, and changing a stop never changes what came before it.
6. A hint never leads me away from a win.
7. A child who has just won has a different habit, and not the same one under another name.

## Other rules
- The parcel starts with the child at the top, going clockwise. On each beat the child acts first,
  and then the music stops if it's going to.
- A throw goes to the child named on the card, and doesn't change the parcel's direction.
- A child who was clinging or gloating starts counting afresh after a stop.
- Every party has a child who clings and another who throws.
- In a circle of four or five, no card has both "throws" and "skips a child".
- Music may last 2 to 4 beats or 3 to 5, depending on the party.
- No party can be won just by stopping at the first chance on each child who has no treat.
- Higher levels have more children or more habits, allow no more solutions, and ask for more dead
  ends. From level 1 to 6, a party has 4, 5, 6, 6, 7 or 8 children, at most 4, 3, 3, 2, 2 or 1
  solutions, and at least 2, 5, 10, 15, 25 or 40 dead ends. A dead end is an unfinished plan with no
  mistake in it, whose next permitted stop can only go to a child with a treat.
- "Sends it back" comes in at level 2, "gloats" at level 3, and "skips winners" at level 4.
- A suspicious stop or a second treat is allowed and marked, so that she can see what follows.
- The timeline ends at the last layer, or else when every layer could have had its longest music.
- The timeline shows who has the parcel only as far as the last stop or the playhead.
- A win is announced at its last stop.
- Playing by itself pauses once the music after the last planned stop is as long as is permitted.
- `n` goes to the next party number, and has to be pressed twice to give up an unfinished plan.
- While the window is smaller than 80×24, the party waits, and no key changes it.
- Nothing is saved between runs.
