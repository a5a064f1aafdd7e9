# Notes

## Open questions about the spec
- **Does roping off an empty entrance "seal anyone in"?** Taken as yes, since the next visitor would
  be. Any other empty part of the pen may be roped off.
- **Do those who spill onto the midway come back?** Taken as no. They never board, so they're in no
  grievance.
- **Do those still in line at closing time ride?** Taken as no. A grievance needs both of a pair to
  board, so someone who was overtaken and then shut out adds none. The report can then say "Every rider
  boarded in turn", though a later arrival rode ahead of them. The alternative is to let the line ride
  out after closing, so that such a pair counts.
- **What is "the worst case of cutting"?** Taken as the rider who boarded after the most people who
  had arrived later. Of several who tie, it's the first to board.
- **Should `q` ask first?** Taken as no. It's next to `w` and `a`, so a slip ends the day with no report.

## Rules that must always hold
1. Nobody is ever sealed in. A rope change that would do it is refused and changes nothing, and every
   other one is allowed.
2. Visitors take the shortest open way to the ride, a square at a time, and never go through a rope.
3. Each pair who board in the opposite order from their arrival is exactly one grievance.
4. Nobody vanishes or is counted twice: everyone who came has ridden, has spilled or is in the pen.
5. Two visitors never share a square, and a train never takes more riders than it has seats.
6. Walking never upsets anyone. Standing still and being overtaken always do.

## Other rules
- The ride is open from 10 am to 8 pm. The last train leaves at closing time, with whoever is on it.
- A day has six buses, of about 12 to 42 people. The smallest is first and the largest last, with the
  others in any order. Strollers come alone between buses, until the last bus.
- One visitor arrives in a minute at most, and spills if the entrance square is still taken once the
  line has moved. So a line that turns back through the entrance causes spills too. The warning of a
  jam shows only while someone is standing there, so those spills come without it.
- One visitor boards in a minute at most, from the top right square.
- Of two visitors who want the same square, the earlier arrival gets it. Among equally short steps, a
  visitor takes the first that's free of right, up, down and left.
- A visitor is overtaken when a later arrival is fewer steps from the ride. That's judged once a minute,
  after the line has moved and before anyone new comes in. Each such person counts once, as eight
  minutes of standing. This affects the mood, and only boarding makes a grievance.
- A visitor is restless after 8 minutes of standing, cross after 20 and fuming after 40. Nobody calms
  down, and nobody leaves the line.
- `*` marks those who'd stand five minutes or more if no rope changed and nobody else came.
- A visitor shows one mark at most: `!` before `*`, and `*` before `#`. The line of advice names only
  marks that are on the screen, and says that all is well only when there are none.
- The advice to unhook comes when the last train left at least half empty, and everyone in the pen fits
  on the next.
- While a refusal is shown, those who'd have been sealed in are lit in red, wherever they walk.
- The five stars take 35, 55, 70, 82 and 92 percent of a perfect score, which is 3 for each who came.
- The attendant ducks under ropes and is in nobody's way. There's no limit on ropes, and the fence
  can't be unhooked.
- No rope can be changed during a pause or after closing. The clock also stops while the window is too
  small.
