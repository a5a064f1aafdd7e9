# Notes

## Rules that must always hold
1. Nobody is ever sealed in, and the entrance always has a way to the ride, even while it's empty. A rope
   change that would break this is refused and changes nothing. Every other one is allowed. No closing of
   a square breaks it either, and nobody is ever on a closed square.
2. Visitors take the shortest open way to the ride, a square at a time, and never go through a rope
   or a closed square.
3. Each pair who board in the opposite order from their arrival is exactly one grievance.
4. Nobody vanishes or is counted twice: everyone who came has ridden, has spilled or is in the pen.
5. Two visitors never share a square, and a train never takes more riders than it has seats.
6. Walking never upsets anyone. Standing still and being overtaken always do.
7. One stray letter never ends a day that's being played, in a window of any size.
8. Pausing, reading the instructions or being asked about quitting changes nothing in the day.
9. No mishap comes without its 30 minutes of warning.
10. The crew costs exactly one point for each minute that it's kept waiting.
11. `o` moves only ropes: never a visitor, the attendant, the clock or the score. The day then goes on
    exactly as if the player had put them back by hand in that minute.
12. In any minute in which someone spills, the advice says why, unless it's showing a notice.
13. The advice never asks for a switchback that can't be added, or to unhook the one beside a marked
    square. When it says that all is well, everyone in line is on course to ride.

## Other rules

### Visitors
- A day has six buses, of about 12 to 42 people. The smallest is first and the largest last, with the
  others in any order. Strollers come alone between buses, until the last bus. Both depend on the day's
  number alone.
- One visitor arrives in a minute at most, and spills if the entrance square is still taken once the
  line has moved, even by a line that's walking back through it. Those who spill don't come back.
- Of two visitors who want the same square, the earlier arrival gets it. Among equally short steps, a
  visitor takes the first that's free of right, up, down and left.
- One visitor boards in a minute at most, from the top right square. The last train leaves at closing
  time, with whoever is on it, and those who are still in line don't ride.
- A visitor is overtaken when a later arrival is fewer steps from the ride. That's judged once a minute,
  after the line has moved and before anyone new comes in. Each such person counts once, as eight
  minutes of standing.
- A visitor is restless after 8 minutes of standing, cross after 20 and fuming after 40. Nobody calms
  down, and nobody leaves the line.
- The forecast is what would happen if no rope changed and nobody else came. It allows for the mishaps
  announced so far, including a square's closing and reopening, and no others. `*` marks those who'd
  stand five minutes or more in it.
- A visitor shows one mark at most: `!` before `*`, and `*` before `#`.

### The score
- A pair is a grievance only if both board, so someone who's overtaken and then shut out adds none.
- The worst case of cutting is the rider who saw the most later arrivals board first. Of several who
  tie, it's the first to board.
- At every level, the five stars take 35, 55, 70, 82 and 92 percent of a perfect score, which is 3 for
  each who came.

### Ropes and notices
- The attendant ducks under ropes and is in nobody's way. There's no limit on ropes.
- `o` works from any post. It's one rope change, which doesn't ask, and is refused like any other.
- A notice is a refusal, or the line that says that the fence doesn't unhook. It lasts about 2.7 seconds
  of running clock at either speed, even if `f` is pressed meanwhile. A new notice takes its place and
  starts the time again. A rope change that's allowed clears it, and so does an `o` that has no rope to
  move. While a refusal is shown, those who'd have been sealed in are lit in red, wherever they walk.

### The advice
It's the first of these that applies. The first is in bold red, the next three are red, the last is
faint and the rest are yellow.
1. A notice.
2. The entrance is jammed, while someone is standing on it.
3. The line walked back through the entrance. This starts when someone spills while the visitor there
   isn't standing, and lasts for that park minute and the next seven, at either speed, even while it's
   hidden. Another such spill starts the count again, and a new day starts without it.
4. The crew is waiting, in each minute in which its try fails.
5. Someone is shown with `*`. It says to hook a rope if some unhooked `┊` could be hooked without a
   refusal and would lengthen the way for such a visitor, and otherwise that no switchback is left. It
   names no visitor.
6. Someone is shown with `#`.
7. Someone is shown with `!`.
8. To unhook, when some `┊` is hooked, the last train left at least half empty, and everyone in the pen
   fits on the next. While a square is marked `▼▼▼`, the `┊` on its side doesn't count, and the advice
   ends "except by the ▼▼▼." whether or not that one is hooked.
9. How many closing time will shut out, if the forecast has any.
10. All is well.

### Stopping and quitting
- Nobody runs and no rope changes during a pause, under the instructions or the question about quitting,
  in a window that's too small, or after closing. The clock stops at all those times too.
- A pause covers nothing, and only the line of keys changes. Space or Enter carries on.
- The instructions come up before the first day, when `n` raises the level, and at `?` whether running
  or paused. In the first two cases, the ride hasn't opened until they're closed. Their first page
  explains `*`, `!` and `#`, and the second levels and mishaps. They open at the second when `n` raises
  the level, and otherwise at the first. Space or Enter closes them from either page and carries on,
  even if the game was paused.
- Round the instructions and the report, only the top line and the coaster show, so that neither box
  cuts through a word, a tally or the advice. The only line of keys is the one in the box.
- In a window of any size, `q` asks from the moment the ride opens until it closes, and at other times
  quits at once. The question takes the place of the line of keys, puts the instructions away, and stays
  up when the window is resized. `y` quits, and `n`, space or Esc goes back to just what was there
  before. No other key does anything, not even `q` or Enter. A window that's too small shows as much of
  the question as fits, and then the request for room without its "or press q to quit". Ctrl-C always
  quits at once.
- A capital does the same as its small letter.

### Levels and mishaps
- `--level` is 1 if left out. A value that isn't from 1 to 5 is an error, with exit status 2.
- The level shows above the tallies, and the report's line of keys says which one `n` leads to. `r` keeps
  the level.
- A cleanup's square is in the top row. With the entrance as column 1, the first is in column 2 plus the
  last digit of the day's number. Each later one is three further right, wrapping from 11 round to 2.
- The crew tries to close its square as the clock reaches each minute of its hour, after all else in
  that minute, and a failed try costs its point at once. From level 2, the report counts those tries as
  "Crew kept waiting". Once closed, the square stays so until the hour ends, when the crew leaves in any
  case. The crew never moves a rope or a visitor.
- No way leads through a closed square: not for overtaking, the Walk tally, the arrows on the floor or
  refusing a rope change. The ropes round it can still be changed.
- A held train keeps its riders, and waits under the word HELD. Its empty seats count once, when it leaves.
- A mishap's announcement gives its times, and stays above the advice until it's over, as does a cleanup's
  `▼▼▼`. Of two that overlap, the earlier comes first.
