# Mind the Ropes
A game for the terminal. Busloads of visitors pour into a small pen in front of a roller coaster, and
you run between its posts, rehooking ropes to keep everyone walking and nobody cutting in.

    stet build
    tmp/main              # a random day
    tmp/main --day 42     # the same buses each time

It needs a window of at least 80 by 24. A day takes under four minutes.

```
 ╭─┬─┬─┬─┬──╮ ╭───────────────────────────────────────────╯ ↑ │
 │ TOURS 17 │ »:)*┊:)* :) ┊:)  :) ┃ →   → ┊ →   → ┊:)  :) ┊:) │
 ╰─O──────O─╯ │   @   •   •   •   •   •   •   •   •   •   •   │
              │   ┃   ┃   ┃   ┃:) ┃ ↑ ┃   ┃   ┃   ┃   ┃   ┃   │
              │   •   •   •   •   •   •   •   •   •   •   •   │
```

## How to play
| Key | What it does |
|-|-|
| arrows | Run from post to post. You're the `@` |
| `w` `a` `s` `d` | Hook or unhook the rope above, left of, below or right of your post |
| `f` | Speed the clock up, or slow it down again |
| space | Pause, and show the instructions |
| `n`, `r` | After closing, play the next day or this one again |
| `q` | Quit |

A train of six seats leaves every 16 minutes of park time, but a bus lets off a visitor every minute.
A rope across a `┊` adds a switchback, which holds everyone behind it back by just one train. So when a
crowd comes, hook one in front of the first visitor who's marked `*`, and again for each trainload.
Unhook them as they empty, or you'll have none for the next bus. Unhook one too soon, and those behind
will cut in. Every other rope inside the fence can be changed too.

A visitor is marked `*` if they're going to have to stand, `!` while they stand, and `#` once they've
been overtaken. Riders score by their mood: `:)` 3, `:|` 2, `:(` 1 and `:O` 0. A spill onto the midway
costs 2, and a grievance costs 1.

## What's proved
- No visitor is ever sealed in, and the entrance always has a way to the ride. A rope change is refused
  just when it would break that, and then it changes nothing.
- When the line moves, each visitor either stands or takes one step along a shortest open way, never
  through a rope. Only standing adds to the time that they've stood. Two never share a square.
- The grievances are exactly the pairs in the boarding record that are out of order, and the worst case
  is the rider in it who was passed by the most. That the record has the right people is only tested.
- The number who came equals the riders, plus the spills, plus those in the pen. No train has more
  riders than seats.

## What's only tested
- That nobody stands while they have a free step or seat, who counts as overtaken, and moods. Days of
  random rope changes check the first two against a plain model.
- The timetable, the forecast behind `*`, the score, the report, the keys and the screen.
- That it takes skill: on sample days, no fixed number of switchbacks earns more than two stars, and
  following the advice above earns five.

Arithmetic and indexes that the compiler can't show to be safe are checked at run time.
