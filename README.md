# Mind the Ropes
Mind the Ropes is a game for the terminal. Busloads of visitors pour into a small pen in front of a roller
coaster, and you run between its posts, rehooking ropes to keep everyone walking and nobody cutting in.
Visitors will happily walk any distance, but they fume when they stand still or are overtaken. At closing
time, the game scores your day and gives it up to five stars.

## How to run it
You need Stet to build the game, and a window of at least 80 by 24 to play it.

    stet build
    tmp/main              # a random day
    tmp/main --day 42     # the same buses each time
    tmp/main --level 3    # start at a harder level, from 1 to 5

The ride is open from 10 am to 8 pm on the park's clock, which takes under four minutes.

## An example
1. Run `tmp/main --day 42`, and press space to close the instructions and open the ride.
2. Press `w` once before the clock reaches 10:30, which gives you ten seconds. That hooks the rope above
   you, the `@`, and turns the line down the first switchback.
3. Press nothing else. As the clock passes 10:50, this is under the coaster. The first busload is in the
   pen, and the advice says that one switchback isn't enough for them.

```
              ╭───────────────────────────────────────────╯ ↑ │ Level 1
    bus stop  » ↓ ┃:)* :)*┊:)  :) ┊:)  :) ┊:)  :) ┊ →   → ┊   │ Score         6
              │   @   •   •   •   •   •   •   •   •   •   •   │
              │ ↓ ┃:)*┃   ┃   ┃   ┃   ┃   ┃   ┃   ┃   ┃   ┃   │ Riders        2
              │   •   •   •   •   •   •   •   •   •   •   •   │ Spills        0
              │ ↓ ┃:)*┃   ┃   ┃   ┃   ┃   ┃   ┃   ┃   ┃   ┃   │ Grievances    0
              │   •   •   •   •   •   •   •   •   •   •   •   │ Empty seats  16
              │ ↓ ┃:)*┃   ┃   ┃   ┃   ┃   ┃   ┃   ┃   ┃   ┃   │
              │   •   •   •   •   •   •   •   •   •   •   •   │ In line      14
              │ ↓ ┃:)*┃   ┃   ┃   ┃   ┃   ┃   ┃   ┃   ┃   ┃   │ Walk         21
              │   •   •   •   •   •   •   •   •   •   •   •   │
              │:)* :)*┃       ┃       ┃       ┃       ┃       │ Next bus of  38
 ╌╌ midway ╌╌ ╰───────────────────────────────────────────────╯ in 28 min

 Those marked * will have to stand. Hook a rope in front of the first of them.
```

At 8:00 pm, the report gives you a score of 322 of 567, and two stars. Press `r` to try for more, or `q`
to quit.

## How to play
| Key | What it does |
|-|-|
| arrows | Run from post to post. You're the `@` |
| `w` `a` `s` `d` | Hook or unhook the rope above, left of, below or right of your post |
| `o` | Put all the ropes back as they were when the ride opened |
| `f` | Speed the clock up, or slow it down again |
| space | Pause, with the pen in sight, or carry on |
| `?` | Stop the clock, and show the instructions. The right and left arrows turn their pages |
| `n`, `r` | After closing, play the next day or this one again. After three stars or more, `n` goes up a level, to 5 at most |
| `q` | Quit. In the middle of a day it asks first, and `y` confirms |

Visitors come in at `»`, and take the shortest open way to the ride at the top right. One who finds the
entrance taken spills onto the midway. A visitor is marked `*` if they're going to have to stand, `!` while
they stand, and `#` once they've been overtaken.

A train of six seats leaves every 16 minutes of park time, but a bus lets off a visitor every minute.
A rope across a `┊` adds a switchback, which holds everyone behind it back by just one train. So when a
crowd comes, hook one in front of the first visitor who's marked `*`, and again for each trainload.
Unhook them as they empty, or you'll have none for the next bus. If you unhook one too soon, those behind
will cut in. You can change any other rope inside the fence too, but not so as to seal anyone in.

Riders score by their mood: `:)` is worth 3, `:|` 2, `:(` 1 and `:O` 0. A spill costs 2. Each pair who board
in the opposite order from their arrival is a grievance, which costs 1.

The advice under the pen says to hook a rope only when that would give a `*` a longer walk. It always says
"in front of the first of them", but the `*` whom a switchback would help may not be the first. It weighs
only the six `┊`, one at a time. So when it says that no switchback is left, other ropes, or several
changes together, may still help.

### Levels and mishaps
| Level | Cleanups start at | Held trains |
|-|-|-|
| 1 | none | none |
| 2 | 11:00 | none |
| 3 | 11:00, 2:00 | 12:40 |
| 4 | 11:00, 2:00, 4:00 | 12:40, 3:20 |
| 5 | 11:00, 2:00, 4:00, 5:30 | 12:40, 3:20, 6:00 |

Each mishap is announced under the pen 30 minutes ahead, and from then on `*` allows for it.

In a **cleanup**, a crew comes for an hour to mop the square under `▼▼▼`. They can close it (`▒▒▒`) only
when it's empty and everyone has another way to the ride, and each minute that they wait costs 1. So
unhook ropes to open a way round the square, and rope it off if a crowd keeps walking over it. While
it's closed, `o` is refused, since the opening ropes leave no way round.

A **held train** stays in the station and goes on filling. It leaves 16 minutes late, in place of the next.

## What's proved
`stet prove` shows that these rules hold on every day, whatever you do with the ropes.

- **Ropes.** Nobody is ever sealed in, and the entrance always has a way to the ride. A rope change inside
  the fence is refused just when it would break that, and the day then stays as it was. Putting the ropes
  back moves only ropes, and only a closed square can stop it.
- **Visitors.** In each minute, everyone who doesn't board takes one step along a shortest open way, or
  stands because they can't. Two never share a square. Standing and being overtaken upset them, and
  walking never does.
- **Riders.** Everyone who came has ridden, has spilled or is in line, and nobody is counted twice. A train
  takes six at most, and leaves every 16 minutes unless it's held.
- **Grievances.** They are exactly the pairs of riders who boarded out of order, and the worst case is a
  rider who saw the most later arrivals board first.
- **Mishaps.** Each is on the list to be announced for the 30 minutes before it starts. The crew closes its
  square as soon as it can, nobody is ever on a closed square, and each minute of waiting costs one point.
- **Stopping.** The day stays as it is during a pause, the instructions or the question about quitting.
  While the ride is open, only `q` and then `y` quits, in a window of any size, apart from Ctrl-C and signals.
- **Advice.** Unless it's showing why a rope wasn't changed, it gives the reason for every spill. It asks for
  a rope only if a switchback would lengthen the way for a `*`, and says to unhook only if a `┊` is hooked
  that isn't beside a `▼▼▼`. It says that all is well only if its forecast has nobody shut out at closing.

The proofs are about calls that return, so they don't show that the game never panics or hangs. Arithmetic
and indexes that the compiler can't show to be safe are checked as the game runs.

## What's only tested
`stet test --scripts` checks the rest on examples, and on whole days of random rope changes that it plays
beside a plain model of the rules.

- **The screen and the keys.** The tests check which key does what, that the game waits in a small window,
  and what's drawn, including the marks, the tallies, the announcements and the report. They check only
  some of the colors.
- **The forecast.** They check who is marked `*`, and how many will be shut out.
- **The rest of the advice.** They check that each kind comes when it's due.
- **Putting the ropes back.** They check that `o` is refused while a square is closed, and that otherwise
  the day goes on as if you had done it by hand.
- **The day's plan and its result.** They check when visitors come, which mishaps each level has, the riders'
  points, the stars and going up a level.
- **Timing.** They check the two speeds of the clock, and how long a refusal stays up.
- **That it takes skill.** On sample days at level 1, no fixed number of switchbacks earns more than two
  stars. Playing as this page says earns five, for a player who takes no time to run between posts.
