# Rigging Pass the Parcel

A terminal puzzle about timing the music at a birthday party. Whoever holds the parcel when the
music stops unwraps a layer, and there's one layer for each child. You're the parent. Plan the
stops so that everyone gets a treat, and keep each stretch of music to a permitted length so that
nobody suspects you.

Each child's card shows how they pass: one clings, another throws it across. It also shows what
they do when they've just won, so every stop changes where the parcel goes next.

## Playing
It needs a UTF-8 terminal of at least 80×24.

    stet build
    tmp/main                        # a random party of four
    tmp/main --level 6 --party 1    # levels are 1 to 6, and each has parties 1 to 9999

| Key | What it does |
|-|-|
| ← → | Step back or on by a beat |
| ↑ ↓ | Jump to the previous or the next stop |
| r, Home | Rewind to the start |
| Space | Stop the music on this beat, or take that stop back |
| - + | Move the latest stop by a beat, along with those after it |
| x | Clear the stops from this beat on |
| Enter | Play or pause |
| h | Hint |
| n | New party, a level up if you've won |
| ? | Explain the habits and the marks |
| q | Quit |

For a first win, run `tmp/main --party 1` and stop the music on beats 3, 5, 7 and 10.

## What's proved
- Each stop takes off exactly one layer, which goes to the child holding the parcel, and no other
  beat takes off any. You can't plan more stops than there are layers.
- A plan wins exactly when it has a stop for each layer, every child has a treat, and every stretch
  of music is of a permitted length. In a win, no child has two treats.
- On each beat, the parcel goes where the holder's habit sends it.
- Two plans with the same stops up to some beat give the same party up to that beat, so rewinding
  and changing a later stop can't change the past.

## What's checked as it runs
- Each new party's solution is played through, and has to win, before you see the party.
- The plan that a hint comes from is checked in the same way.

## What's only tested
- The screen and the keys. A model player reads the cards off the screen, and has to foresee every
  pass, treat and win. That is what ties the words on a card to the habit that's proved.
- That the solver finds every win, which a hint relies on when it says that a stop can't lead to
  one. It's compared with trying every plan.
- That a party is always found. slow/every_party.stet makes all 59,994 of them in about two
  minutes, and the slowest takes about a tenth of a second.
