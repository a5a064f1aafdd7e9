# Reviews

## 2027-01-06, at 397c6cc
No bug found.

### What was tried
All but the last were in the built game, on a terminal.
- Eight whole days of random keys, `o` and capitals among them, over all five levels and with days 0 and
  999999. A separate model of NOTES.md agreed with about 2,000 paused screens (each visitor's square,
  face and mark, the `@` and the tallies) and with each report, down to the worst case of cutting.
- A day with 58 in line, and one on which the line was turned round every three minutes, for 331
  grievances. Both kept the fast clock's time of 60 seconds. 1,000 rope keys at once took half a second.
- `q` twice, the question over the instructions, `r` and `n` at the report, Ctrl-C, pasted text, and
  function, Alt and accented keys. Windows from 1 by 1 to 500 by 200, bad options and no terminal.
- All million timetables. No buses overlap, the smallest is first and the largest last, and all have
  unloaded by closing time.

### For the owner to decide
README.md or NOTES.md allows each of these, but a player could be hurt by it. All are on day 42.
1. **One `q` ends the day if the window is too small.** Open the ride, narrow the window to 79 columns
   and press `q`. The day is lost with no question. The screen does say that `q` quits, and a ticket asked
   for it, but rule 7 in NOTES.md ("One stray letter never ends a day") makes no exception.
2. **`o` is refused while a square is closed,** which is the open question in NOTES.md. At level 2, press
   right twice, `s`, right and `s` at 10:00, and `o` at 11:30. It says "Refused: that would seal in 5
   visitors." So a player who lets the crew in has no `o` for that hour, and the instructions in the
   game don't warn of it.
3. **The report can show no cutting when there was some.** At level 1, hook all six `┊` at 10:00, and
   press `o` at 7:40. Later arrivals ride ahead of people who are then shut out. The report has no
   grievances, "None. Every rider boarded in turn." and a score of 353, as it does without the `o`.
   A ticket settled that a pair counts only if both board, so just the wording is in question.
4. **The advice says "All is well." when people are about to be shut out.** At level 1, hook all six `┊`
   at 10:00 and leave them. It says so at 7:56 with nine in line, seven of whom never ride.
5. **A notice hides the reason for a spill.** At level 1, press up, and at 11:42 `a`. Seven people spill
   from 11:43 through 11:49 while the advice says only "The fence doesn't unhook." A ticket asked for
   that order.
