# Notes

## Open questions about the spec
- Should the advice about `*` name the visitor whom a switchback would help? It says to hook a rope "in
  front of the first of them" even when that one has passed the last free `┊`, so long as a later `*`
  hasn't. That happens at 10:53 on day 42, with just the last `┊` hooked since opening.

## Rules that must always hold
1. Nobody is ever sealed in. A rope change that would do it, or that would rope off the entrance even
   while it's empty, is refused and changes nothing. Every other one is allowed.
2. Visitors take the shortest open way to the ride, a square at a time, and never go through a rope
   or a closed square.
3. Each pair who board in the opposite order from their arrival is exactly one grievance.
4. Nobody vanishes or is counted twice: everyone who came has ridden, has spilled or is in the pen.
5. Two visitors never share a square, and a train never takes more riders than it has seats.
6. Walking never upsets anyone. Standing still and being overtaken always do.
7. One stray letter never ends a day that's being played, in a window of any size.
8. Pausing, reading the instructions or being asked about quitting changes nothing in the day.
9. In any minute in which someone spills, the advice says why, unless it's showing a refusal or the
   notice about the fence.
10. Nobody is ever on a closed square, and no closing seals anyone in or cuts off the entrance.
11. No mishap comes without its 30 minutes of warning.
12. The crew costs exactly one point for each minute that it's kept waiting.
13. `o` moves only ropes: never a visitor, the attendant, the clock or the score.
14. After `o` has put the ropes back, the day goes on exactly as if the player had put them back by hand
    in that minute.
15. The advice never asks for a switchback that can't be added, or to unhook the one beside a marked
    square.
16. When the advice says that all is well, everyone in line is on course to ride.

## Other rules
- The ride is open from 10 am to 8 pm. The last train leaves at closing time, with whoever is on it.
  Those who are still in line don't ride.
- A pair is a grievance only if both board, so someone who's overtaken and then shut out adds none.
- The worst case of cutting is the rider who saw the most later arrivals board first. Of several who
  tie, it's the first to board.
- A day has six buses, of about 12 to 42 people. The smallest is first and the largest last, with the
  others in any order. Strollers come alone between buses, until the last bus.
- One visitor arrives in a minute at most, and spills if the entrance square is still taken once the
  line has moved. So a line that turns back through the entrance causes spills too. Those who spill
  don't come back.
- The warning of a jam shows while someone is standing on the entrance. When someone spills while the
  visitor there isn't standing, the advice says in red that the line walked back through the entrance,
  for that minute and the next seven. Another such spill starts the count again, and a new day starts
  without it.
- A refusal or the notice about the fence comes first in the advice, then the warning of a jam, then
  the line about walking back, then the waiting crew, and then the rest. The count for walking back
  runs on while it's hidden.
- One visitor boards in a minute at most, from the top right square.
- Of two visitors who want the same square, the earlier arrival gets it. Among equally short steps, a
  visitor takes the first that's free of right, up, down and left.
- A visitor is overtaken when a later arrival is fewer steps from the ride. That's judged once a minute,
  after the line has moved and before anyone new comes in. Each such person counts once, as eight
  minutes of standing. This affects the mood, and only boarding makes a grievance.
- A visitor is restless after 8 minutes of standing, cross after 20 and fuming after 40. Nobody calms
  down, and nobody leaves the line.
- `*` marks those who'd stand five minutes or more if no rope changed and nobody else came. It
  allows for the mishaps announced so far, including a square's closing and reopening, and no others.
- A visitor shows one mark at most: `!` before `*`, and `*` before `#`. The line of advice names only
  marks that are on the screen, and says that all is well only when there are none.
- The advice about `*` says to hook a rope only if some unhooked `┊` could be hooked without a refusal,
  and would lengthen the way for someone who's shown with `*`, who needn't be the first of them.
  Otherwise it says that no switchback is left, in the same place in the order and the same color.
- The advice to unhook comes when some `┊` is hooked, the last train left at least half empty, and
  everyone in the pen fits on the next. While a square is marked `▼▼▼`, the `┊` on its side doesn't
  count, and the advice ends "except by the ▼▼▼." whether or not that one is hooked.
- When there's no other advice, and some in line wouldn't board by closing time, the advice says in
  yellow how many will be shut out. That's reckoned as `*` is.
- A refusal or the notice about the fence lasts about 2.7 seconds of running clock at either speed, even
  if `f` is pressed meanwhile. A rope change that's allowed clears it sooner.
- While a refusal is shown, those who'd have been sealed in are lit in red, wherever they walk.
- The five stars take 35, 55, 70, 82 and 92 percent of a perfect score, which is 3 for each who came.
- The attendant ducks under ropes and is in nobody's way. There's no limit on ropes, and the fence
  can't be unhooked.
- `o` or `O`, from any post, puts all the ropes back as they were at opening. It's one rope change, which
  doesn't ask, and takes no time and no points. It clears a refusal or the notice about the fence, even
  if no rope has to move. While a square is closed, it's refused like any other that would seal people in,
  and moves no rope.
- Nobody runs and no rope changes during a pause, under the instructions or the question about
  quitting, or after closing. The clock also stops while the window is too small.
- A pause covers nothing, and only the line of keys changes. Space or Enter carries on.
- The instructions come up before the first day, when `n` raises the level, and at `?` whether running
  or paused. Space or Enter closes them from either page and carries on, even if the game was paused.
- Their first page explains `*`, `!` and `#`, and the second levels and mishaps. The right and left
  arrows turn the page. They open at the second when `n` raises the level, and the ride hasn't opened
  until they're closed. Otherwise they open at the first.
- From the moment the ride opens until it closes, `q` stops the clock and asks, in place of the line of
  keys. The instructions are put away while it asks. `y` quits, and `n`, space or Esc goes back to just
  what was there before. No other key does anything, not even `q` or Enter. Capitals work too.
- It asks in a window that's too small too, with as much of the question as fits, and then the request
  for room, which leaves out "or press q to quit". The question stays up when the window is resized.
- `q` quits at once before the ride opens and after closing, in any window. Ctrl-C always does.
- Round the instructions and the report, only the top line and the coaster show, so that neither box
  cuts through a word, a tally or the advice. The only line of keys is the one in the box.

### Levels and mishaps
- `--level` takes 1 to 5, and is 1 if left out. Any other value is an error, with exit status 2.
- `n` goes up a level after a day of three stars or more, to 5 at most, and `r` keeps the level. The
  level shows above the tallies, and the report's line of keys says which one `n` leads to.
- Buses and strollers depend on the day's number alone, and stars are reckoned alike at every level.
- Level 1 has no mishaps. Level 2 adds a cleanup at 11:00, level 3 one at 2:00 and a held train at
  12:40, level 4 a cleanup at 4:00 and a held train at 3:20, and level 5 those at 5:30 and 6:00.
- A cleanup is an hour on one square of the top row. With the entrance as column 1, the first is in
  column 2 plus the last digit of the day's number. Each later one is three further right, wrapping
  from 11 round to 2.
- The crew tries to close its square as the clock reaches each minute of its hour, after all else in
  that minute. It succeeds if nobody is on the square, and the entrance and every visitor would still
  have a way. The square then stays closed until the hour ends, when the crew leaves in any case.
- Each failed try costs a point at once, and for that minute the advice says in red that the crew is
  waiting. From level 2, the report counts those tries as "Crew kept waiting".
- No way leads through a closed square: not for walking, overtaking, the Walk tally, the arrows on the
  floor or refusing a rope change. The ropes round it can still be changed. The crew never moves a
  rope or a visitor.
- A held train keeps its riders, may go on filling, and leaves 16 minutes late in place of the next.
  Its empty seats count once, when it leaves. It waits in the station under the word HELD.
- From 30 minutes before a mishap until it's over, the line above the advice names it and its times.
  Of two that overlap, the earlier comes first. For as long, a cleanup's square has `▼▼▼` on the fence
  above it. While it's closed, it's filled with `▒▒▒`.
