# Reviews

## 2027-01-07, at 7c0efa6 (after `--music`)
**No bug was found.**

### What was tried
All but the last were tried on the built program, in a pseudo-terminal.
- Plans and options from each of the ticket's eight cases. Odd values of `--music`: empty, signed,
  zero-padded, huge, not ASCII, not UTF-8, and given twice.
- 18,400 random keys at 184 random parties, of any level and mostly with chosen music. A separate
  model of the rules foresaw each timeline, band, mark, watcher and win, and checked each hint.
  Following the hints then won every party. The model also agreed on which of 121 refused parties
  had no win.
- The edges: music of 1-1 to 6-6, a stop on beat 48 at level 6 with 1-6, and `n` from party 9999.
- Keys pressed twice or during the help, pasted text, stray bytes, windows from 1×1 to 200×60, and
  signals during a search. The terminal was put back after each signal.
- All 59,994 parties with all 21 choices of music, to count those that are refused.

### For the owner to decide
README.md or NOTES.md already allows each of these, but a player could mind.
1. **A party that can be won may still be refused.** `--level 2 --party 2 --music 2-3` exits with
   status 2 and "Gran would have no plan to spoil". The ticket wants less leeway at the same party,
   and says that obvious is fine. At level 6 with 3-4, 361 parties can be won, and 290 of them are
   refused for this reason. At level 5 with 4-6, it's 2,571 of 6,126. More leeway is always to be
   had: 1-5, 1-6, 2-5 and 2-6 suit every party. This is the second open question in NOTES.md.
2. **`n` can freeze the game for seconds, with no sign that it's working.** At
   `--level 6 --party 4900 --music 3-4`, the old screen stayed up for 6 seconds, and `q` and Ctrl-C
   waited too. Pressing `n` again meanwhile threw away the party that was found, 5729, and searched
   on to 5974. SIGTERM took 5 seconds, and printed "the grace period after a signal ran out".
3. **One key can lose a plan.** `x` at the start clears every stop, and `q` quits, with no question
   and no undo. Pressing `n` twice after a win, as is needed to give up, skips a party: from level
   1, party 1, it ends at level 2, party 3.

## 2027-01-07, at 535d0c2 (a second look)
**One small bug was found,** in the words of a message. No party, hint or win was wrong.

### The bug
**After a win with music of one length, `n` skips parties without saying so.**
- Input: `--party 1 --music 1-1`. Stop on beats 1, 2, 3 and 4, which wins, and press `n`.
- Right answer: the game goes to party 5, and says both that it skipped on and why it stays at level
  1. NOTES.md has "`n` says when it has skipped any", with no exception. Pressing `n` at the same
  party with no stops does say "Skipped on to party 5, the next that suits this music."
- What it did: it went to party 5, and said only "No party at level 2 suits this music, so here's
  another at level 1." That's also what it says when it skips none. The title's number is right.

### What was tried
- All 59,994 parties, against a separate solver: each level's children, habits, watchers, solutions
  and dead ends, that each watcher spoils a plan, and that taking every first chance doesn't win.
- All 59,994 are the same as before `--music`, and all of level 1's as before the watchers.

The rest was tried on the built program, in a pseudo-terminal.
- 13,500 random steps and edits at 150 parties. After each, a separate model checked every child's
  card, the count of layers and both lines of commentary, and that none was cut short or drawn over.
- Playing by the real clock: the pause, playing again, and resizes, stray keys, the help, a small
  window and Ctrl-Z during play. Also `bg` and `fg`, and closing the terminal.
- 35 keys and escape sequences, at the party and on both pages of the help: the mouse, the keypad,
  function keys, Ctrl and Alt, and a terminal's replies. None changed the plan unasked.
- Odd values of `TERM`, `NO_COLOR`, the C locale, and input or output that isn't a terminal.
- A win and then `n`, with each music from 1-1 to 6-6.

### For the owner to decide
1. **`n` can give the same puzzle again, under other names.** NOTES.md allows it. Level 1 has only
   364 different puzzles among its 9,999 numbers, and 56 numbers repeat the one before, as 142 does
   141. With `--music 4-4` it has just two, among 133 numbers. At their own lengths, levels 2 to 6
   each have over 9,500, and none repeats the one before.
2. **`q` in the help quits, and loses the plan,** although the watchers' page says "Press any key to
   go back to the party" and doesn't mention `q`. Nothing is saved, and quitting doesn't print the
   party's number, so a random party is lost too unless she noted it.
3. **Some parties can be won by a steady rhythm.** Only taking every first chance is ruled out as
   obvious. Stopping every 5 beats wins `--level 2 --party 90`. Equal stretches win 566 parties at
   level 1, 91 at level 2, 58 at levels 3 to 5 together, and none at level 6.
