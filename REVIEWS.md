# Reviews

## 2027-01-06, at 397c6cc
No bug found.

### What was tried
All but the last were in the built game, on a terminal.
- Eight whole days of random keys, `o` and capitals among them, over all five levels and with days 0 and
  999999. A separate model of NOTES.md agreed with about 2,000 paused screens (each visitor's square,
  face and mark, the `@` and the tallies) and with each report, down to the worst case of cutting.
- A day with 58 in line, and one on which the line was turned round every three minutes, for 331
  grievances. Both kept the fast clock's time of 60 seconds. 1,000 rope keys at once took half a second.
- `q` twice, the question over the instructions, `r` and `n` at the report, Ctrl-C, pasted text, and
  function, Alt and accented keys. Windows from 1 by 1 to 500 by 200, bad options and no terminal.
- All million timetables. No buses overlap, the smallest is first and the largest last, and all have
  unloaded by closing time.

### For the owner to decide
README.md or NOTES.md allows each of these, but a player could be hurt by it. All are on day 42.
1. **One `q` ends the day if the window is too small.** Open the ride, narrow the window to 79 columns
   and press `q`. The day is lost with no question. The screen does say that `q` quits, and a ticket asked
   for it, but rule 7 in NOTES.md ("One stray letter never ends a day") makes no exception.
2. **`o` is refused while a square is closed,** which is the open question in NOTES.md. At level 2, press
   right twice, `s`, right and `s` at 10:00, and `o` at 11:30. It says "Refused: that would seal in 5
   visitors." So a player who lets the crew in has no `o` for that hour, and the instructions in the
   game don't warn of it.
3. **The report can show no cutting when there was some.** At level 1, hook all six `┊` at 10:00, and
   press `o` at 7:40. Later arrivals ride ahead of people who are then shut out. The report has no
   grievances, "None. Every rider boarded in turn." and a score of 353, as it does without the `o`.
   A ticket settled that a pair counts only if both board, so just the wording is in question.
4. **The advice says "All is well." when people are about to be shut out.** At level 1, hook all six `┊`
   at 10:00 and leave them. It says so at 7:56 with nine in line, seven of whom never ride.
5. **A notice hides the reason for a spill.** At level 1, press up, and at 11:42 `a`. Seven people spill
   from 11:43 through 11:49 while the advice says only "The fence doesn't unhook." A ticket asked for
   that order.

## 2027-01-06, at 3b36f60
No bug found. This looked where the review above didn't: at what interrupts a day, at long sessions, and
at whether the advice is good.

### What was tried
In the built game, on a terminal:
- Ctrl-Z and `fg`, and a stop by signal. The day went on from where it was, and didn't rush to catch up.
- SIGTERM, SIGHUP, SIGINT and SIGQUIT, at the opening, in play and at the question. Each put the terminal
  back. Closing the terminal left nothing running.
- Keys held down, the mouse, Ctrl-L, Ctrl-S, Esc twice and the other encoding of an arrow. Starting with
  `NO_COLOR` or a dumb terminal, with a pipe on either side, and piped into itself.
- Five days in a row at level 5, by `r` and `n`, from day 999998 round to day 0. Each replay gave the same
  report, memory stayed under 4 MB, and resizing the report lost nothing.

In tests that aren't committed:
- README.md's words on skill, over 2,000 days at level 1. No fixed number of switchbacks earned more than
  two stars. Following the advice earned five on 1,979 days, and four on the rest.
- Whether each level can be won. A simple player who takes no time to run earned three stars or more on
  395 of 400 days at levels 2 to 5, and five on some at every level.
- Whether a cleanup makes people cut in by itself, with the shortest way round opened at 10:00. It did on
  none of 1,000 days for the 11:00 cleanup, and on 2 of 300 for the 2:00 one, for one grievance each.

### For the owner to decide
NOTES.md allows each of these, or is silent, but a player could be hurt by it. All were seen in the built
game. The five above are still open.

6. **The advice says to unhook the rope that keeps a crowd off the crew's square.** On day 136 at level 2,
   at 10:30, press right six times, `s`, `w`, right, `s` and left. That opens a way round and ropes the
   square off, as the instructions say to. The advice is then "Unhook the switchbacks that nobody is in",
   and that rope is the only `┊` hooked. Leave it, and the report has Crew kept waiting 6 and a score of
   228. Obey with `w`, and it has 55 and 140. Obeying cost the crew time on 9 of 100 such days.
7. **The advice says to hook a rope when none can be hooked.** On day 42 at level 1, hook all six `┊` at
   10:00. At 10:44 it says "Hook a rope in front of the first of them", but the one way now runs through
   every square, so any such rope is refused. Left alone, it says so for 504 of the day's 600 minutes, and
   that hides the advice to unhook.
8. **On the fast clock, a notice is gone before it can be read.** Press `f`, up and `a`. The notice about
   the fence shows for about 0.7 seconds, against 2.6 on the slow clock. A refusal has the same limit.
