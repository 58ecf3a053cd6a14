# Reviews

## 2027-01-07, at 7c0efa6 (after `--music`)
**No bug was found.**

### What was tried
All but the last were tried on the built program, in a pseudo-terminal.
- Plans and options from each of the ticket's eight cases. Odd values of `--music`: empty, signed,
  zero-padded, huge, not ASCII, not UTF-8, and given twice.
- 18,400 random keys at 184 random parties, of any level and mostly with chosen music. A separate
  model of the rules foresaw each timeline, band, mark, watcher and win, and checked each hint.
  Following the hints then won every party. The model also agreed on which of 121 refused parties
  had no win.
- The edges: music of 1-1 to 6-6, a stop on beat 48 at level 6 with 1-6, and `n` from party 9999.
- Keys pressed twice or during the help, pasted text, stray bytes, windows from 1×1 to 200×60, and
  signals during a search. The terminal was put back after each signal.
- All 59,994 parties with all 21 choices of music, to count those that are refused.

### For the owner to decide
README.md or NOTES.md already allows each of these, but a player could mind.
1. **A party that can be won may still be refused.** `--level 2 --party 2 --music 2-3` exits with
   status 2 and "Gran would have no plan to spoil". The ticket wants less leeway at the same party,
   and says that obvious is fine. At level 6 with 3-4, 361 parties can be won, and 290 of them are
   refused for this reason. At level 5 with 4-6, it's 2,571 of 6,126. More leeway is always to be
   had: 1-5, 1-6, 2-5 and 2-6 suit every party. This is the second open question in NOTES.md.
2. **`n` can freeze the game for seconds, with no sign that it's working.** At
   `--level 6 --party 4900 --music 3-4`, the old screen stayed up for 6 seconds, and `q` and Ctrl-C
   waited too. Pressing `n` again meanwhile threw away the party that was found, 5729, and searched
   on to 5974. SIGTERM took 5 seconds, and printed "the grace period after a signal ran out".
3. **One key can lose a plan.** `x` at the start clears every stop, and `q` quits, with no question
   and no undo. Pressing `n` twice after a win, as is needed to give up, skips a party: from level
   1, party 1, it ends at level 2, party 3.
