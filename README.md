# Rigging Pass the Parcel

A terminal puzzle about timing the music at a birthday party. Whoever holds the parcel when the
music stops unwraps a layer, and there's one layer for each child. You're the parent. Plan the
stops so that everyone gets a treat, and keep each stretch of music to a permitted length so that
nobody suspects you.

Each child's card shows how they pass: one clings, another throws it across. It also shows what
they do when they've just won, so every stop changes how the children pass.

## The watchers
From level 2, grown-ups are watching: one at levels 2 to 4, and two at levels 5 and 6. Each has a
card in a top corner of the screen.

- **Gran** counts the beats. She notices a stop whose stretch of music is exactly as long as each of
  the two before it. The first stretch counts from beat 0.
- **Uncle** watches the parcel. He notices a stop on a beat when it didn't change hands, because a
  child clung or gloated. A stop on the beat when it reaches that child is fine.
- **Auntie** watches the seats. She notices a stop when it and the two before it went, in order, to
  three children who sit in a row, either way round the circle. A row may run past the top seat.

They remember every earlier stop, even a suspicious one or a second treat. A stop that they notice
still takes off its layer, but it's marked `!` and the plan can't win. The ═══ band shows only the
permitted lengths, so you have to foresee the watchers yourself.

## Playing
It needs a UTF-8 terminal of at least 80×24.

    stet build
    tmp/main                        # a random party of four
    tmp/main --level 6 --party 1    # levels are 1 to 6, and each has parties 1 to 9999
    tmp/main --music 2-5            # stretches of 2 to 5 beats are permitted

| Key | What it does |
|-|-|
| ← → | Step back or on by a beat |
| ↑ ↓ | Jump to the previous or the next stop |
| r, Home | Rewind to the start |
| Space | Stop the music on this beat, or take that stop back |
| - + | Move the latest stop by a beat, along with those after it |
| x | Clear the stops from this beat on |
| Enter | Play or pause |
| h | Hint |
| n | New party with another puzzle, a level up if you've won |
| ? | Explain the habits and the marks, and then with w, the watchers |
| q | Quit. In the help, it only goes back to the party |

For a first win, run `tmp/main --party 1` and stop the music on beats 3, 5, 7 and 10.

## Choosing the music
Each party comes with music of 2 to 4 beats or 3 to 5. For more leeway or less, choose your own with
`--music 2-5` or `-m 2-5`. It takes two whole numbers from 1 to 6, with the first no greater than
the second. The choice lasts for the run, and the title shows it.

A party keeps its children, seats, habits and watchers, so it may become easier or harder than its
level, or even obvious. But you're only given a party that suits the music: it can still be won, and
each watcher still has a plan to spoil.

- If `--party` names one that doesn't suit, it's refused with the reason, and exit status 2.
- A random start, and `n`, go on to the next party that does. At levels 5 and 6, few suit a choice
  of just two lengths, such as 3-4. Finding one at level 6 takes about a second, and at worst about
  eight. While `n` is looking, the game says so, and you can quit, but its other keys are ignored.
- Music of one length, such as 3-3, suits no party that has a watcher. So it's only for level 1, and
  `n` stays there after a win.

## What's proved
- Each stop takes off exactly one layer, which goes to the child holding the parcel, and no other
  beat takes off any. You can't plan more stops than there are layers.
- A plan wins exactly when it has a stop for each layer, every child has a treat, every stretch of
  music is of a permitted length, and no watcher noticed a stop. In a win, no child has two treats.
- Each watcher notices exactly the stops that are described above. Later stops never change whether
  one was noticed, and watchers never change how a child passes.
- On each beat, the parcel goes where the holder's habit sends it.
- No child's two habits always do the same thing. They may still agree on a given beat, as when a
  child "skips winners" and there's no winner to skip.
- Two plans with the same stops up to some beat play out the same way up to that beat.
- Space adds or removes only the stop on the beat that you're at. `x` removes just the stops from
  that beat on. `-` and `+` move the latest stop at or before that beat, and those after it, by one
  beat, and leave the others. An edit that's refused changes nothing.
- None of those edits changes what happened before the first beat that it touches. Only they and
  `n` change your plan, and only `n` changes the children, the watchers or the permitted lengths.
- The solver finds every plan that wins, and no other. The timeline is long enough for all of them.
- The stop that a hint suggests can lead to a win, along with your stops before it. A hint only asks
  you to move a stop if you can't win by keeping it and those before it. It says that your plan
  wins exactly when it does.
- Any party that you're given can be won under its watchers' eyes, whatever music you choose. It has
  its level's number of children and of different watchers.
- Without `--music`, you can't win just by always stopping at the first chance: the first permitted
  beat when the holder has no treat and nobody would notice.
- Without `--music`, a party has no more solutions than its level allows. A level allows no more
  than the one below, but may allow as many.
- For each watcher at a party, there's a plan that loses, but would win without that watcher. That
  holds with chosen music too.
- Chosen music replaces a party's lengths and nothing else. It never changes how a child passes or
  what a watcher notices. No command changes the choice, and each new party has those lengths.
- Music is refused for a party only if it leaves no win, or a watcher with no plan to spoil. The
  search for a random first party never passes over one that suits the music.
- `n` never gives the puzzle that you're leaving: the same two habits in each seat, the same watchers
  and the same lengths. It passes over no other party of the new party's level that suits the music.
  Whenever it skips a number, there's a message.
- While `n` is looking for a party, no command changes anything.

The proofs are about the game's state. These parts of the rules above are only tested:
- What's drawn, the words of a hint, and which key makes which edit.
- Reading the options, and using them to choose your first party.
- That `n`'s search ends, that it's at the right level, and that its message says what it skipped.
  Those are compared with a plain walk through the numbers. slow/every_music.stet shows that there's
  always another puzzle to find.
- Each level's numbers, such as how many children it has and how many solutions it allows. The
  proofs take them from the program's own table.

## What's checked as it runs
- Each new party's solution is played through before you see the party, and so is the plan that a
  hint comes from. The solver's proof says that both will win, so this is only a second check.

## What's only tested
- The screen and the keys. A model player learns the habits and the keys for stepping and editing
  from the help page, and reads the cards in the order that they sit. As she plays, rewinds and
  adjusts, she has to foresee the parcel, its direction, each card's ▸ and treats, which watchers
  notice, the timeline, the commentary and the win. That is what ties the words on a card to the
  habit or the watcher's rule that's proved.
- That nothing changes while the window is too small, whatever keys are pressed.
- That a key in the help only goes back to the party, whatever the key, apart from `w` on the first
  page, Ctrl-C, Ctrl-Z and Ctrl-L.
- That `n` answers within a second, that you can quit as quickly while it looks, and that no key is
  saved up for the new party. test/long_search.py tries level 6's longest searches by the real clock.
- That the title shows the chosen lengths, and the rest of the screen follows them. The model player
  reads them from the title, with any music at levels 1 to 4, and with examples at levels 5 and 6.
- Reading `--music`, and the words of each refusal, by examples.
- The words of a hint, playing by itself, and giving up a plan, mostly by examples.
- The help's page about the watchers, by examples.
- The colours of the children, of treats and of mistakes, by examples. Nothing checks the others.
- Each level's numbers and habits, the permitted lengths of music, and that every party has a child
  who clings and another who throws. The first 30 parties of each level, and some random ones, are
  checked against NOTES.md, and all three watchers have to turn up among the 30.
- That level 1's parties are the same as before there were watchers, by a checksum of the first 300.
- That the other levels' parties are the same as before there was a choice of music, by a checksum
  of the first 20 of each.
- The count of dead ends. A party is proved to reach its level's minimum by the solver's count, but
  that count is only compared with a plain one.
- That a level and a number always give a party, within a second. slow/every_party.stet makes all 59,994 of them in
  about four minutes, and the slowest takes about a fifth of a second.
- That a hint comes within a second, and that every level has parties for any music of two lengths
  or more. slow/every_music.stet tries each party with all 21 choices in about four minutes, and the
  slowest hint takes about a hundredth of a second.
