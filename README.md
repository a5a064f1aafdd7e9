# Mind the Ropes
A game for the terminal. Busloads of visitors pour into a small pen in front of a roller coaster, and
you run between its posts, rehooking ropes to keep everyone walking and nobody cutting in.

    stet build
    tmp/main              # a random day
    tmp/main --day 42     # the same buses each time
    tmp/main --level 3    # start at a harder level, from 1 to 5

It needs a window of at least 80 by 24. The ride is open from 10 am to 8 pm, which takes under four minutes.

```
 ╭─┬─┬─┬─┬──╮ ╭───────────────────────────────────────────╯ ↑ │
 │ TOURS 17 │ »:)*┊:)* :) ┊:)  :) ┃ →   → ┊ →   → ┊:)  :) ┊:) │
 ╰─O──────O─╯ │   @   •   •   •   •   •   •   •   •   •   •   │
              │   ┃   ┃   ┃   ┃:) ┃ ↑ ┃   ┃   ┃   ┃   ┃   ┃   │
              │   •   •   •   •   •   •   •   •   •   •   •   │
```

## How to play
| Key | What it does |
|-|-|
| arrows | Run from post to post. You're the `@` |
| `w` `a` `s` `d` | Hook or unhook the rope above, left of, below or right of your post |
| `o` | Put all the ropes back as they were when the ride opened |
| `f` | Speed the clock up, or slow it down again |
| space | Pause, with the pen in sight, or carry on |
| `?` | Stop the clock, and show the instructions. The right and left arrows turn their pages |
| `n`, `r` | After closing, play the next day or this one again. After three stars or more, `n` goes up a level, to 5 at most |
| `q` | Quit. In the middle of a day it asks first, and `y` confirms |

A train of six seats leaves every 16 minutes of park time, but a bus lets off a visitor every minute.
A rope across a `┊` adds a switchback, which holds everyone behind it back by just one train. So when a
crowd comes, hook one in front of the first visitor who's marked `*`, and again for each trainload.
Unhook them as they empty, or you'll have none for the next bus. Unhook one too soon, and those behind
will cut in. Every other rope inside the fence can be changed too.

The advice under the pen says to hook a rope only when that would give a `*` a longer walk. It always says
"in front of the first of them", but the `*` whom a switchback would help may not be the first. It weighs
only the six `┊`, one at a time. So when it says that no switchback is left, other ropes, or several
changes together, may still help.

A visitor is marked `*` if they're going to have to stand, `!` while they stand, and `#` once they've
been overtaken. Riders score by their mood: `:)` 3, `:|` 2, `:(` 1 and `:O` 0. A spill onto the midway
costs 2, and a grievance costs 1.

### Levels and mishaps
| Level | Cleanups start at | Held trains |
|-|-|-|
| 1 | none | none |
| 2 | 11:00 | none |
| 3 | 11:00, 2:00 | 12:40 |
| 4 | 11:00, 2:00, 4:00 | 12:40, 3:20 |
| 5 | 11:00, 2:00, 4:00, 5:30 | 12:40, 3:20, 6:00 |

Each mishap is announced under the pen 30 minutes ahead, and from then on `*` allows for it.

In a **cleanup**, a crew comes for an hour to mop the square under `▼▼▼`. They can close it (`▒▒▒`) only
when it's empty and everyone has another way to the ride, and each minute that they wait costs 1. So
unhook ropes to open a way round the square, and rope it off if a crowd keeps walking over it. While
it's closed, `o` is refused, since the opening ropes leave no way round.

A **held train** stays in the station and goes on filling. It leaves 16 minutes late, in place of the next.

## What's proved
The proofs are about what happens in the game. Which key does what, and how the game is drawn, are only
tested, apart from the rule about quitting.

- **Ropes.** No visitor is ever sealed in, and the entrance always has a way to the ride. A rope change
  inside the fence is refused just when it would break that, and then the day stays as it was. Otherwise
  hooking or unhooking changes just the one rope on the chosen side of the attendant's post. No rope
  changes after closing.
- **Putting the ropes back.** Unless a square is closed, this is never refused, and leaves just the ropes
  that a day opens with. Unless it's refused, it clears any notice. It never moves a visitor, the
  attendant, the clock or the score, or reopens a square. That it's always refused while a square is
  closed, and that the day goes on as if the ropes had been put back by hand, are only tested.
- **Walking.** In each minute, everyone who doesn't board either stands or takes one step along a
  shortest open way, never through a rope or a closed square. They stand only if each such step is
  taken, by someone who's standing too or who arrived earlier, or if they're at the gate and the train
  is full. Two never share a square.
- **Moods.** A visitor gets more upset in just those minutes in which they stand, or are overtaken by
  someone new. Their mood turns at the limits in NOTES.md, and never improves. Nobody boards ahead of an
  earlier arrival in the pen without upsetting them.
- **Arriving.** Newcomers are numbered in the order that they come. One spills just when the entrance is
  still taken once the line has moved. When they come is up to the timetable, which is only tested.
- **Boarding.** The visitor at the gate boards just when there's a seat, and nobody else does. Each rider
  is recorded in turn, with the mood that they boarded in. Trains take six at most, and leave every 16
  minutes unless they're held, and at closing time. A held train keeps its riders.
- **Cleanups.** Nobody is ever on a closed square, and no closing or reopening seals anyone in or cuts off
  the entrance. In each minute of its hour, after all else, a crew's square closes just when it's empty
  and everyone would still have a way. It stays closed until the hour ends, and no square is closed at
  any other time. The crew moves no rope and no visitor.
- **The crew's cost.** Each minute of the hour that leaves the square open counts as one wait, and no
  other minute does. Each wait takes exactly one point off the score. In just those minutes, the advice
  says that the crew is waiting, unless it's showing a notice or the reason for a spill.
- **Fair warning.** Whenever a crew is here or a train is held, that mishap is on the list of those
  announced, and was in each of the 30 minutes before. None starts less than 30 minutes after opening.
  Drawing that list, and which mishaps each level and day has, are only tested.
- **The head count.** Nobody leaves the pen except by boarding. Nobody rides twice, is in the pen twice,
  or is there after riding. The number who came equals the riders, plus the spills, plus those in line.
- **Grievances** are exactly the pairs of riders who boarded in the opposite order from their arrival,
  and the worst case is a rider who saw the most later arrivals board first. Cutting ahead of someone
  who's still in line at closing isn't counted.
- **The clock.** Just one minute passes every few frames until closing time.
  Nothing but the clock and the ropes changes a day, and the forecast behind `*` and the warning of closing
  time is never out of date. What that forecast says is only tested.
- **Stopping.** While the game is paused, shows the instructions or asks about quitting, the day and
  the attendant stay just as they are. That the key which stops it changes nothing else is only tested,
  and so is that the clock and the ropes stop in a window that's too small.
- **Quitting.** From the ride's opening until it closes, in a window of any size, the game quits
  only at a `y` to the question, which only a `q` brings up, and no key starts a new day. That leaves out
  Ctrl-C and signals, which always end it. Reading the keys, and that `y` does quit, are only tested.
- **Spills.** In any minute in which someone spills, the advice is the warning of a jam if the visitor on
  the entrance is standing, and otherwise the line about walking back. That line lasts for seven more
  minutes, behind any jam, and shows at no other time. All this leaves out the times when there's a
  refusal or the notice about the fence. That those show and then go away is only tested.
- **Advice.** It says to hook a rope only if some unhooked `┊` could be hooked without a refusal, and would
  lengthen the way for someone who's shown with `*`. It says that no switchback is left only if there's no
  such `┊`. It says that the cars are leaving half empty only if a `┊` is hooked that's beside no marked
  square, and then ends "except by the ▼▼▼." just when a square is marked. It says that all is well only
  if the forecast has nobody shut out. That each of these does come when it's due is only tested.

src/minute.stet and src/turn.stet say exactly what a minute does. The proofs don't cover the report,
the riders' points, the stars, the choice of level, the rest of the advice, how long a notice lasts, or
the speed of the clock.

## What's only tested
- Whole days of random rope changes are played at every level beside a plain model, src/model.tests.
  After every move they compare who's marked `*`, which of two equally short steps is taken, whom a
  refusal names, the score, the tallies, the drawn ropes, the marked and closed squares, the visitors
  with their colors and the advice about spills and the crew, and at closing time the report. They check
  the proved rules of a day again too. Some of those days use `o` as well.
- After `o`, the day equals one whose ropes were put back by hand, on random days at every level. On
  four sample days, so does the screen in every minute until closing.
- On those days, the advice names only marks that are on the screen, and unhooking as it says to gives
  nobody a long stand and leaves the ropes beside a marked square alone. The model also checks whether a
  switchback is left, and how many will be shut out, there and on days with random latecomers.
- A refusal and its red light last from 2.6 to 2.8 seconds, with `f` pressed at random times.
- On other random days, the header, the announcements, the advice and the report fit whole in a window
  of 80 by 24, and the report leaves no scraps of words round it.
- On one day at each level, the announcement and the mark are read from the screen in every minute.
- Every printable key is tried in the middle of a day: running, paused, at the instructions and at the
  question about quitting, in a full window and in three that are too small.
- Examples cover the stars, on both sides of each threshold, a tie for the worst case, the timetable, the
  mishaps, going up a level, the keys, the speed of the clock and the rest of the screen. No colors are
  checked but the visitors', the red of the advice about spills and the crew, and the yellow of the
  advice about closing time and that no switchback is left.
- That it takes skill: on sample days at level 1, no fixed number of switchbacks earns more than two
  stars, and following the advice above earns five, for a player who takes no time to run between posts.

## What's checked at run time
Arithmetic and indexes that the compiler can't show to be safe. The proofs are about calls that return,
so they don't show that the game never panics or hangs.
