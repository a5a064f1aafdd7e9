// Plays the game beside the plain park in model.tests, and compares them after every move.
import random
import extra/tui { Color, Frame }
import ./dashboard
import ./model { Guest, Park }
import ./pen { Column, Row, Square }
import ./pen_view
import ./post { PostColumn, PostRow }
import ./report
import ./rules { plain_distances, way_in }
import ./score
import ./timetable { Bus }
import ./visitor { Mood, Visitor }

type SideBySide {
  game: App,
  park: Park,
  // The numbers of those whom the last rope change would have sealed in.
  sealed_in: List<Int> = [],
}

fn SideBySide.new(take game: App) -> SideBySide {
  schedule = game.today.timetable
  by_bus = schedule.buses.flat_map(bus => List.filled_by(bus.passengers, at => bus.arrives + at))
  park = Park.new(game.today.line.pen.ropes, schedule.strollers + by_bus, game.seed, game.level)
  SideBySide { game, park }
}

fn as_guest(who: Visitor) -> Guest {
  Guest {
    number: who.ticket,
    square: who.square,
    is_standing: who.is_standing,
    stood: who.minutes_stood,
    passed_by: Set.of(who.overtaken_by.map(ticket => Int(ticket))),
  }
}

fn SideBySide.compare(self) {
  today = @game.today
  expect today.minute == @park.minute
  expect today.line.pen.ropes == @park.ropes and today.line.pen.closed == @park.closed
  expect today.crew_waits == @park.failed_tries.size
  expect today.line.visitors.map(as_guest).sorted_by(guest => guest.number) == @park.waiting
  expect today.spills == @park.spills
  expect today.boarding.order.map(ticket => Int(ticket)) == @park.riders.map(rider => rider.number)
  expect today.departed.map(train => Int(train.size)) == @park.trains

  moods = today.departed.flat_map(train => train) + today.loading
  expect moods.map(mood => "{mood.name}") == @park.riders.map(rider => rider.mood())
  expect score.points(today) == @park.points()
  starred = @park.starred()
  long_waiters = @game.forecast.waits.keys().filter(ticket => @game.forecast.has_long_wait(ticket))
  expect long_waiters.map(ticket => Int(ticket)).sorted() == starred
  check_tallies(dashboard.tallies(today).text(), @park)
  drawing = pen_view.draw(@game)
  check_drawing(drawing.text(), @park, starred)
  check_cleanup(drawing.text(), @park)
  check_colors(drawing, @park, starred, if @game.notice is none { [] } else { @sealed_in })
  advice = dashboard.line_of_advice(@game).0
  check_advice(advice, drawing.text())
  check_spill_advice(@game, @park)
  check_crew_advice(@game, @park)
  if advice.contains("marked *") { check_hooking(advice, @park, starred) }
  if advice.starts_with("The cars") { check_unhooking(advice, @park) }
  if advice == "All is well." or advice.starts_with("Closing") { check_last_advice(advice, @park) }
}

// Returns the number that follows a label at the start of a line.
fn figure(text: Str, label: Str) -> Int? {
  line = try text.lines().first_where(each => each.starts_with(label))
  (try line.trim_prefix(label).words().first()).to_int()
}

fn check_tallies(text: Str, park: Park) {
  expect figure(text, "Score") == park.points()
  expect figure(text, "Riders") == park.riders.size
  expect figure(text, "Spills") == park.spills
  expect figure(text, "Grievances") == park.cutters().sum()
  expect figure(text, "In line") == park.waiting.size
  expect figure(text, "Walk") == plain_distances(park.ropes, park.closed)[way_in]
}

// Reads the ropes and the visitors back from the drawing, where a square is four cells by two.
fn check_drawing(text: Str, park: Park, starred: [Int]) {
  cells = text.lines().map(line => line.char_list())
  for column in 0..12 {
    for row in 0..6 {
      square = Square { column, row }
      expect (cells[2 * row + 1][4 * column + 4] == '┃') == park.ropes.has(:right_of(square))
      expect (cells[2 * row + 2][4 * column + 2] == '━') == park.ropes.has(:below(square))
    }
  }

  expect text.count(":") == park.waiting.size
  for guest in park.waiting {
    drawn = cells[2 * guest.square.row + 1][4 * guest.square.column + 1..]
    expect "{drawn[0]}{drawn[1]}{drawn[2]}" == portrait(guest, starred)
  }
}

// Just the cleanup's square is marked, and just a closed one is filled. The arrows on the floor
// go round it, so with the visitors who hide some, there are enough for the whole way.
fn check_cleanup(text: Str, park: Park) {
  cells = text.lines().map(line => line.char_list())
  for column in 0..12 {
    square = Square { column, row: 0 }
    expect (cells[0][4 * column + 2] == '▼') == (park.marked() == square)
    expect (cells[1][4 * column + 2] == '▒') == (park.closed == square)
  }

  // One of the arrows is the gate's, on the fence.
  arrows = ["→", "←", "↑", "↓"].sum(arrow => text.count(arrow)) - 1
  walk = plain_distances(park.ropes, park.closed)[way_in]
  expect walk - park.waiting.size <= arrows <= walk
}

fn portrait(guest: Guest, starred: [Int]) -> Text {
  face = match guest.mood() {
    "happy" => ":)"
    "restless" => ":|"
    "cross" => ":("
    else => ":O"
  }

  if guest.is_standing { return "{face}!" }
  if starred.has(guest.number) { return "{face}*" }
  if guest.passed_by.is_empty() { "{face} " } else { "{face}#" }
}

// While a refusal shows, just those it's about are lit in red. The rest have their mood's color,
// and are lit if they have a long stand ahead.
fn check_colors(drawing: Frame, park: Park, starred: [Int], sealed_in: [Int]) {
  styles =
    drawing.runs().map(row => row.flat_map(run => List.filled(run.text.char_count(), run.style)))
  for guest in park.waiting {
    style = styles[2 * guest.square.row + 1][4 * guest.square.column + 1]
    if sealed_in.has(guest.number) {
      expect style.color == :red and style.reverse
    } else {
      expect style.color == color_of(guest.mood()) and style.reverse == starred.has(guest.number)
    }
  }
}

table color_of(mood: Str) -> Color {
  "happy"    => :green
  "restless" => :yellow
  "cross"    => :magenta
  else       => :red
}

// The advice speaks only of marks that the player can see, and all is well only if there are none.
fn check_advice(advice: Str, drawing: Str) {
  for mark in ["!", "*", "#"] {
    if advice.contains("marked {mark}") { expect drawing.contains(mark) }
    if advice == "All is well." or advice.starts_with("Closing") {
      expect not drawing.contains(mark)
    }
  }
}

fn check_spill_advice(game: App, park: Park) {
  (advice, style) = dashboard.line_of_advice(game)
  if game.notice is not none {
    expect advice.starts_with("Refused") or advice == "The fence doesn't unhook."
  } else if park.spill_advice() is some(expected) {
    expect advice == expected and style.color == :red
  } else {
    expect not advice.contains("spill") and park.spilled_at.last()?.0 != park.minute
  }
}

fn check_crew_advice(game: App, park: Park) {
  (advice, style) = dashboard.line_of_advice(game)
  is_outranked = game.notice is not none or park.spill_advice() is not none
  if park.failed_tries.has(park.minute) and not is_outranked {
    expect advice.starts_with("The crew is waiting.") and style.color == :red
  } else {
    expect not advice.contains("crew")
  }
}

// The player is sent to hook a rope just when some ┊ would give a * a longer walk.
fn check_hooking(advice: Str, park: Park, starred: [Int]) {
  shown = park.waiting.filter(guest => starred.has(guest.number) and not guest.is_standing)
  if park.can_add_switchback_for(shown) {
    expect advice.ends_with("Hook a rope in front of the first of them.")
  } else {
    expect advice.ends_with("No switchback is left to add for them.")
  }
}

// A player who unhooks the empty switchbacks as told gives nobody a long stand, and opens neither
// side of the crew's square.
fn check_unhooking(advice: Str, take park: Park) {
  spares_marked = advice.ends_with("except by the ▼▼▼.")
  expect park.is_unhooking_due() and spares_marked == (park.marked() is not none)
  by_the_mark = park.ropes_by_the_mark()
  for number in 0..6 {
    rope = pen.Rope.right_of(Square { column: 2 * number, row: 0 })
    is_in_use =
      park.waiting.any(guest => guest.square.column / 2 == number and guest.square.row > 0)
    if is_in_use or (spares_marked and by_the_mark.has(rope)) { continue }
    if park.ropes.has(rope) { _ = park.toggle(rope) }
  }

  expect park.starred().is_empty() and park.ropes_by_the_mark() == by_the_mark
}

// With nothing else to say, all is well just when everyone in line is on course to ride.
fn check_last_advice(advice: Str, park: Park) {
  expect not park.is_unhooking_due()
  expect advice == match park.left_alone().waiting.size {
    0 => "All is well."
    1 => "Closing time will shut out 1 visitor."
    count => "Closing time will shut out {count} visitors."
  }
}

fn check_report(text: Str, park: Park) {
  cutters = park.cutters()
  expect figure(text, "Riders served") == park.riders.size
  expect figure(text, "Spills onto the midway") == park.spills
  expect figure(text, "Still in line at closing") == park.waiting.size
  expect figure(text, "Empty seats") == 6 * park.trains.size - park.riders.size
  expect figure(text, "Grievances") == cutters.sum()
  expect figure(text, "Crew kept waiting")
    == if park.cleanups.is_empty() { none } else { Int(park.failed_tries.size) }
  expect figure(text, "Score") == park.points()
  match cutters.find_where(count => count > 0 and cutters.max() == count) {
    some(worst) =>
      expect text.contains("visitor {park.riders[worst].number + 1}, saw {cutters[worst]} later")
    none => expect text.contains("Every rider boarded in turn.")
  }
}

fn SideBySide.toggle_rope(edit self, at: Post, direction: Direction) {
  @game.attendant = at
  @game.toggle_rope(direction)
  @sealed_in = []
  match at.rope(direction) {
    none => expect @game.notice?.reason is some(:fence)
    some(rope) => {
      refused = @park.toggle(rope)
      @check_notice(refused)
    }
  }

  @compare()
}

fn SideBySide.put_ropes_back(edit self) {
  (attendant, frame) = (@game.attendant, @game.frame)
  @game.put_ropes_back()
  expect @game.attendant == attendant and @game.frame == frame
  refused = @park.put_ropes_back()
  expect (refused is none) == (@park.closed is none)
  @check_notice(refused)
  @compare()
}

// `refused` is what the plain park said to the same change.
fn SideBySide.check_notice(edit self, refused: List<Guest>?) {
  @sealed_in = []
  match refused {
    none => expect @game.notice is none
    some([]) => expect @game.notice?.reason is some(:refused(:entrance))
    some(sealed_in) => {
      @sealed_in = sealed_in.map(guest => guest.number)
      expect @game.notice?.reason is some(:refused(:visitors(tickets)))
        and tickets.map(ticket => Int(ticket)).sorted() == @sealed_in
    }
  }
}

fn SideBySide.pass_minute(edit self) {
  for _ in 0..4 { @game.pass_frame() }
  @game.age_notice(360ms)  // A minute on the slow clock.
  @park.pass_minute()
  @compare()
}

// Plays a whole day, and tries a rope about once in `pace` minutes. With `uses_o`, the ropes are
// also put back about once an hour.
fn play_at_random(seed: Seed, level: Level, pace: Int, uses_o: Bool = false) -> Day {
  var both = SideBySide.new(App.new(seed, level)), rng = random.new(seed)
  for _ in 0..600 {
    if rng.below(pace) == 0 {
      // The top rows are chosen most, since that's where the visitors are.
      at = Post { column: PostColumn(rng.below(13)), row: PostRow(rng.below(2 + rng.below(6))) }
      both.toggle_rope(at, Direction.all[rng.below(4)])
    }

    if uses_o and rng.below(60) == 0 { both.put_ropes_back() }
    both.pass_minute()
  }

  expect both.game.today.is_closed()
  check_report(report.lines(both.game.today).join("\n"), both.park)
  both.game.today
}

// With a frantic attendant the line keeps turning around, and with a calm one it packs and waits.
table Pace | minutes: Int {
  frantic  | 1
  busy     | 4
  calm     | 20
}

test "the game agrees with a plain park all day" (seed: Seed, level: Level, pace: Pace) {
  set_time_limit(120s)
  _ = play_at_random(seed, level, pace.minutes)
}

test "they agree when the ropes are put back now and then too" (seed: Seed, level: Level) {
  set_time_limit(120s)
  _ = play_at_random(seed, level, Pace.frantic.minutes, uses_o: true)
}

// A minute in the last hour and a half, when a newcomer may be too late to ride.
type LateMinute = Int where 510 <= it < 600

test "they agree about who's too late to ride" (
  comers: [LateMinute; 8],
  is_hooked: [Bool; 6],
  is_train_held: Bool,
) {
  set_time_limit(120s)
  var schedule = Timetable { strollers: Set.of(comers.map(minute => Int(minute))).keys() }
  if is_train_held {
    schedule.mishaps.push(mishap.Mishap { kind: :held_train, starts: 592 })
  }

  var both = SideBySide.new(App.with_timetable(1, schedule))
  if is_train_held { both.park.holds.push(592) }
  for number, hook in is_hooked {
    if hook {
      both.toggle_rope(Post { column: PostColumn(2 * number + 1), row: 1 }, :up)
    }
  }

  for _ in 0..510 * 4 { both.game.pass_frame() }
  for _ in 0..510 { both.park.pass_minute() }
  while not both.game.today.is_closed() { both.pass_minute() }
}

test "they agree when the ropes are put back in every minute of a cleanup" {
  var both = SideBySide.new(App.new(42, 2))
  for column in [3, 4] { both.toggle_rope(Post { column, row: 1 }, :down) }
  for _ in 0..60 { both.pass_minute() }
  while both.park.closed is not none {
    both.put_ropes_back()
    both.pass_minute()
  }

  both.put_ropes_back()
  expect both.park.minute == 120 and both.park.ropes == both.park.ropes_at_opening
}

test "such a day can have spills, cutting and riders in every mood" {
  set_time_limit(120s)
  today = play_at_random(3, 1, Pace.busy.minutes)
  expect today.spills > 0 and today.boarding.grievances > 0
  expect Mood.all.all(mood => score.riders_in(today, mood) > 0)
}

test "on such a day the crew can be kept waiting, and can get to mop" {
  set_time_limit(120s)
  expect 0 < play_at_random(3, 5, Pace.frantic.minutes).crew_waits < 4 * 60
}

test "a stand of five minutes is starred, and one of four isn't" {
  // Six fill the train that leaves at minute 32. One who comes at 16 is at the gate by 28.
  (comes, wait, is_starred) = each((15, 5, true), (16, 4, false))
  schedule = Timetable { buses: [Bus { arrives: 4, passengers: 6 }], strollers: [comes] }
  var both = SideBySide.new(App.with_timetable(1, schedule))
  for _ in 0..20 { both.pass_minute() }
  expect both.game.forecast.has_long_wait(6) == is_starred
  for _ in 0..20 { both.pass_minute() }
  expect both.park.riders[6].stood == wait
}
