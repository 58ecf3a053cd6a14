# Rigging Pass the Parcel

This is a terminal puzzle about timing the music at a birthday party. A parcel goes round a circle
of children, and whoever holds it when the music stops unwraps a layer and gets a treat. There's one
layer for each child. You're the parent, and you have to plan the stops so that every child gets a
treat and nobody suspects you.

## Playing
You need Stet to build the game, and a UTF-8 terminal of at least 80×24 to play it.

    stet build
    tmp/main --party 1

Press → three times to play three beats of music, and then Space to stop it. Dev gets a treat:

```text
 Rigging Pass the Parcel · level 1, party 1             Stop every 2 to 4 beats
                            ╭─ Arlo (o_o) ─────────╮
                            │▸ throws to Cai       │
                            │  won: passes it on   │
                            ╰──────────────────────╯


┏━ Dev (^O^) ━━━━━━ ★ ━┓                                ╭─ Ben (o_o) ──────────╮
┃  passes it on        ┃   ▄>o<▄      STOP!             │▸ clings 1 beat       │
┃▸ won: clings 1 beat  ┃     3      clockwise           │  won: throws to Dev  │
┗━━━━━━━━━━━━━━━━━━━━━━┛        ·                       ╰──────────────────────╯
                                  · ·
                                      · ○
                            ╭─ Cai (o_o) ──────────╮
                            │▸ clings 1 beat       │
                            │  won: skips a child  │
                            ╰──────────────────────╯
 Beat   0   1   2   3   4   5   6   7   8   9   10  11  12  13  14  15  16
 Parcel A   C   C   D
 Music  ├   ♪   ♪   ★   ·   ·   ·   ·   ·   ·   ·   ·   ·   ·   ·   ·   ·
                    ▲       ═════════
 Cai finally lets Dev have it. Stop! Dev unwraps a toffee.
 Dev has just won, and behaves differently until the next stop.
 ←→ step  Space stop  -+ move  x clear  Enter play  h hint  ? help  q quit
```

Stop it again on beats 5, 7 and 10, and you've won. Then press `n` for the next level.

Each stretch of music has to be of a length that the title permits. On the timeline, ▲ is the beat
that you're at, and ═══ shows where the next stop is permitted. A stop is marked ★ for a first
treat, × for a second, and ! if it looks suspicious. You can rewind and adjust as often as you like.

| Key | What it does |
|-|-|
| ← → | Step back or on by a beat |
| ↑ ↓ | Jump to the previous or the next stop |
| r, Home | Rewind to the start |
| Space | Stop the music on this beat, or take that stop back |
| - + | Move the latest stop by a beat, along with those after it |
| x | Clear the stops from this beat on |
| Enter | Play or pause |
| h | Get a hint |
| n | Go to a new party with another puzzle, a level up if you've won |
| ? | Explain the habits and the marks, and then with w, the watchers |
| q | Quit. In the help, it only goes back to the party |

### The habits
Each child's card has two habits, and ▸ points to the one that applies. The line marked "won:" takes
over when that child unwraps a layer, and lasts until the music next stops. So every stop changes
how the children pass.

| The card says | What the child does with the parcel |
|-|-|
| passes it on | Hands it to the next child |
| clings 1 beat | Keeps it for an extra beat, and then passes it on |
| throws to Cai | Throws it across to the child who is named |
| skips a child | Hands it to the next child but one |
| sends it back | Turns it around, and it stays going that way |
| gloats 2 beats | Keeps it for two extra beats, and then passes it on |
| skips winners | Takes it to the next child with no treat, or else passes it on |

### The levels
There are six levels, and each has parties numbered 1 to 9999. A level and a number always give the
same party, so you can pass one on to a friend. Nothing is saved between runs.

    tmp/main                        # a random party at level 1
    tmp/main --level 6 --party 1    # the first party of the hardest level

| Level | Children | New habits | Watchers | Winning plans, at most | Dead ends, at least |
|-|-|-|-|-|-|
| 1 | 4 | the first four above | 0 | 4 | 2 |
| 2 | 5 | sends it back | 1 | 3 | 5 |
| 3 | 6 | gloats | 1 | 3 | 10 |
| 4 | 6 | skips winners | 1 | 2 | 15 |
| 5 | 7 | | 2 | 2 | 25 |
| 6 | 8 | | 2 | 1 | 40 |

A dead end is an unfinished plan with no mistake in it, whose next permitted stop can only go to a
child with a treat or be noticed.

### The watchers
From level 2, grown-ups are watching. Each has a card in a top corner of the screen.

- **Gran** counts the beats. She notices a stop whose stretch of music is exactly as long as each of
  the two before it. The first stretch counts from beat 0.
- **Uncle** watches the parcel. He notices a stop on a beat when it didn't change hands, because a
  child clung or gloated. A stop on the beat when it reaches that child is fine.
- **Auntie** watches the seats. She notices a stop when it and the two before it went, in order, to
  three children who sit in a row, either way round the circle. A row may run past the top seat.

They remember every earlier stop, even a suspicious one or a second treat. A stop that they notice
is a mistake. It still takes off its layer, but it's marked ! and the plan can't win. The ═══ band
shows only the permitted lengths, so you have to foresee the watchers yourself.

### Choosing the music
Each party comes with music of 2 to 4 beats or 3 to 5. For more leeway or less, choose your own with
`--music` or `-m`. It takes two whole numbers from 1 to 6, with the first no greater than the
second. The choice lasts for the run, and the title shows it.

    tmp/main --music 2-5

A party keeps its children, seats, habits and watchers, so it may become easier or harder than the
table of levels says, or even obvious. But you're only given a party that suits the music: it can
still be won, and each watcher still has a plan to spoil.

- If `--party` names one that doesn't suit, it's refused with the reason, and exit status 2.
- A random start, and `n`, go on to the next party that does. At levels 5 and 6, few suit a choice
  of just two lengths, such as 3-4. Finding one at level 6 takes about a second, and at worst about
  eight. While `n` is looking, the game says so, and you can quit, but its other keys are ignored.
- Music of one length, such as 3-3, suits no party that has a watcher. So it's refused from level 2,
  and `n` stays at level 1 after a win.

## What's proved, and what's only tested
`stet prove --thorough` checks the proofs, and `stet test --thorough --scripts` runs the tests. A
proof covers every party and every plan, and a test covers only the cases that it tries. The proofs
are about the game's state, so they say nothing of what's drawn or how long it takes. The two
programs in slow/ are run by hand, with `stet run`, and take a quarter of an hour between them.

### Passing and winning
These are proved:
- Each stop takes off exactly one layer, which goes to the child holding the parcel, and no other
  beat takes off any. You can't plan more stops than there are layers.
- A plan wins exactly when it has a stop for each layer, every child has a treat, every stretch of
  music is of a permitted length, and no watcher noticed a stop. In a win, no child has two treats.
- On each beat, the parcel goes where the holder's habit sends it.
- Each watcher notices exactly the stops that are described above. Later stops never change whether
  one was noticed, and watchers never change how a child passes.

It's only tested that the words on a card describe the habit or the watcher's rule that's proved.

### Changing a plan
These are proved:
- Two plans with the same stops up to some beat play out the same way up to that beat.
- Adding or taking back a stop changes only the beat that you're at. Clearing removes just the stops
  from that beat on. Moving shifts the latest stop at or before that beat, and those after it, by
  one beat, and leaves the others. An edit that's refused changes nothing.
- None of those edits changes what happened before the first beat that it touches. Only they and
  `n` change your plan, and only `n` changes the children, the watchers or the permitted lengths.

Which key makes which edit is only tested.

### Hints
These are proved:
- The solver finds every plan that wins, and no other. The timeline is long enough for all of them.
- The stop that a hint suggests can lead to a win, along with your stops before it. A hint only asks
  you to move a stop if you can't win by keeping it and those before it. It says that your plan
  wins exactly when it does.

As a second check, the game plays through each new party's solution, and the plan behind each hint,
before you see them.

It's only tested that a hint has the right words, and comes within a second. slow/every_music.stet
tries each party with all 21 choices of music, and the slowest hint takes about 20 milliseconds.

### Parties and levels
These are proved:
- Any party that you're given can be won under its watchers' eyes, whatever music you choose. For
  each watcher, there's a plan that loses, but would win without that watcher.
- A party has its level's number of children and of different watchers.
- No child's two habits always do the same thing. They may still agree on a given beat, as when a
  child "skips winners" and there's no winner to skip.
- Without `--music`, you can't win just by always stopping at the first chance: the first permitted
  beat when the holder has no treat and nobody would notice.
- Without `--music`, a party has no more winning plans than its level allows. A level allows no more
  than the one below, but may allow as many.

These are only tested:
- The levels match the table above, since the proofs take their numbers from the program's own. Each
  party has music of 2 to 4 beats or 3 to 5, a child who clings and another who throws. The tests
  try some random parties, and each level's first 30, where all three watchers turn up from level 2.
- The solver counts dead ends correctly. A party is proved to reach its level's minimum by that
  count, but the count is only compared with a plain one.
- A number gives the same party as in earlier versions. Checksums cover the first 300 parties of
  level 1, and the first 20 of each other level.
- A level and a number always give a party, within a second. slow/every_party.stet makes all 59,994
  of them, and the slowest takes about a fifth of a second.

### Chosen music
These are proved:
- Chosen music replaces a party's lengths and nothing else. It never changes how a child passes or
  what a watcher notices. No command changes the choice, and each new party has those lengths.
- Music is refused for a party only if it leaves no win, or a watcher with no plan to spoil. The
  search for a random first party never passes over one that suits the music.

These are only tested:
- The options are read correctly and choose your first party, and each refusal has the right words.
- The title shows the chosen lengths, and the rest of the screen follows them. The tests try any
  music at levels 1 to 4, and examples at levels 5 and 6.
- Every level has parties for any music of two lengths or more, as slow/every_music.stet shows.

### Going to a new party
These are proved:
- `n` never gives the puzzle that you're leaving: the same two habits in each seat, the same
  watchers and the same lengths. It passes over no other party of the new party's level that suits
  the music. Whenever it skips a number, there's a message.
- While `n` is looking for a party, no command changes anything.

These are only tested:
- The search ends, at the right level, and its message says what it skipped. It's compared with a
  plain walk through the numbers, and slow/every_music.stet shows that there's always another
  puzzle to find.
- `n` asks before it gives up a plan.
- `n` answers within a second, you can quit as quickly while it looks, and no key is saved up for
  the new party. test/long_search.py tries level 6's longest searches by the real clock.

### The screen and the keys
All of this is only tested:
- The screen shows what happens. A model player learns the habits and the keys from the help, and
  reads the cards. As she plays, rewinds and adjusts, she has to foresee the parcel, its direction,
  each card's ▸ and treats, which watchers notice, the timeline, the commentary and the win.
- Nothing changes while the window is too small, whatever keys are pressed.
- A key in the help only goes back to the party, apart from `w` on the first page, Ctrl-C, Ctrl-Z
  and Ctrl-L.
- Examples cover playing by itself, the help's page about the watchers, and the colours of the
  children, of treats and of mistakes. Nothing checks the other colours.

To work on the code, start with the map in AGENTS.md. NOTES.md has the finer rules.
