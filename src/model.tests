// A slow, plain park, written from the words of NOTES.md and README.md. Where rules.tests checks
// that what the game did is allowed, this works out what it should have done. It shares no code or
// constants with the game.
import ./pen { Column, Rope, Row, Square }
import ./rules { openings, plain_distances, way_in, way_out }

pub data Guest {
  number: Int,
  square: Square,
  is_standing: Bool = false,
  stood: Int = 0,
  passed_by: Set<Int> = Set(),
}

pub data Park {
  ropes: Set<Rope>,
  ropes_at_opening: Set<Rope>,
  // The minutes at which someone comes.
  due: List<Int>,
  // The minutes at which a train is held.
  holds: List<Int>,
  // The minute at which each cleanup starts, and its square.
  cleanups: List<(Int, Square)>,
  closed: Square? = none,
  // What the clock showed at each of the crew's failed tries.
  failed_tries: List<Int> = [],
  minute: Int = 0,
  // In order of arrival.
  waiting: List<Guest> = [],
  // In order of boarding.
  riders: List<Guest> = [],
  spills: Int = 0,
  // What the clock showed after each spill, and whether the guest on the entrance was standing.
  spilled_at: List<(Int, Bool)> = [],
  // How many rode on each train that has left.
  trains: List<Int> = [],
}

// The minutes since opening at this time on the clock.
fn at_time(hour: Int, minute: Int) -> Int { (hour + 2) % 12 * 60 + minute }

pub fn Park.new(take ropes: Set<Rope>, take due: List<Int>, day: Int, level: Int) -> Park {
  var holds = List<Int>()
  if level >= 3 { holds.push(at_time(12, 40)) }
  if level >= 4 { holds.push(at_time(3, 20)) }
  if level >= 5 { holds.push(at_time(6, 0)) }

  // Here the entrance is column 1.
  var cleanups = List<(Int, Square)>(), column = 2 + day % 10
  for (lowest_level, hour, minute) in [(2, 11, 0), (3, 2, 0), (4, 4, 0), (5, 5, 30)] {
    if level < lowest_level { break }
    cleanups.push((at_time(hour, minute), Square { column: Column(column - 1), row: 0 }))
    for _ in 0..3 {
      column = if column == 11 { 2 } else { column + 1 }
    }
  }

  Park { ropes, ropes_at_opening: ropes, due, holds, cleanups }
}

// What the ropes allow, worked out once so that a forecast needn't repeat it.
data Routes { distances: Map<Square, Int>, open: Set<(Square, Square)> }

fn Routes.new(ropes: Set<Rope>, closed: Square?) -> Routes {
  Routes { distances: plain_distances(ropes, closed), open: Set.of(openings(ropes, closed)) }
}

// The square of the cleanup that's been announced. There's never more than one.
pub fn Park.marked(self) -> Square? {
  @cleanups.first_where(((starts, _)) => starts - 30 <= @minute < starts + 60)?.1
}

// The routes while the marked square is open, and while it's closed.
fn Park.routes(self) -> (Routes, Routes) {
  usual = Routes.new(@ropes, none)
  (usual, if @marked() is none { usual } else { Routes.new(@ropes, @marked()) })
}

pub fn Guest.mood(self) -> Text {
  fume = @stood + 8 * @passed_by.size
  ["happy", "restless", "cross", "fuming"][[8, 20, 40].count(limit => fume >= limit)]
}

// Returns those who'd be sealed in if the change is refused, who may be nobody. Otherwise none.
pub fn Park.toggle(edit self, rope: Rope) -> List<Guest>? {
  var wanted = copy @ropes
  if wanted.has(rope) { wanted.retain(other => other != rope) } else { wanted.add(rope) }
  @rehook(wanted)
}

pub fn Park.put_ropes_back(edit self) -> List<Guest>? { @rehook(@ropes_at_opening) }

fn Park.rehook(edit self, take wanted: Set<Rope>) -> List<Guest>? {
  ways = plain_distances(wanted, @closed)
  sealed_in = @waiting.filter(guest => not ways.has(guest.square))
  if not ways.has(way_in) or not sealed_in.is_empty() { return sealed_in }
  @ropes = wanted
  none
}

pub fn Park.pass_minute(edit self) { @pass_minute_on(@routes()) }

fn Park.pass_minute_on(edit self, both: (Routes, Routes)) {
  routes = if @closed is none { both.0 } else { both.1 }
  @board()
  @walk(routes)
  @resent(routes)
  if @due.has(@minute) { @arrive() }
  @minute += 1
  if (@minute % 16 == 0 and not @holds.has(@minute)) or @minute == 600 { @trains.push(@seated()) }
  for (starts, square) in copy @cleanups {
    if @minute == starts + 60 { @closed = none }
    if starts <= @minute <= starts + 59 and @closed is none { @try_to_close(square, both.1) }
  }
}

fn Park.try_to_close(edit self, square: Square, detours: Routes) {
  needed = @waiting.map(guest => guest.square) + [way_in]
  if @is_free(square) and needed.all(from => detours.distances.has(from)) {
    @closed = square
  } else {
    @failed_tries.push(@minute)
  }
}

fn Park.seated(self) -> Int { @riders.size - @trains.sum() }

fn Park.is_free(self, square: Square) -> Bool { @waiting.all(guest => guest.square != square) }

fn Park.board(edit self) {
  if @seated() == 6 { return }
  @riders.append(@waiting.filter(guest => guest.square == way_out))
  @waiting.retain(guest => guest.square != way_out)
}

// The nearest go first. The sort is stable, so those who tie go in order of arrival.
fn Park.walk(edit self, routes: Routes) {
  places = List.filled_by(@waiting.size, at => at)
  for at in places.sorted_by(at => routes.distances[@waiting[at].square]) {
    step = @free_step(routes, @waiting[at].square)
    edit guest = @waiting[at]
    guest.is_standing = step is none
    if step is some(square) { guest.square = square } else { guest.stood += 1 }
  }
}

// Tries right, up, down and left.
fn Park.free_step(self, routes: Routes, from: Square) -> Square? {
  for (across, along) in [(1, 0), (0, -1), (0, 1), (-1, 0)] {
    column = Column.of(from.column + across) else continue
    row = Row.of(from.row + along) else continue
    to = Square { column, row }
    is_nearer = routes.open.has((from, to)) and routes.distances[to] < routes.distances[from]
    if is_nearer and @is_free(to) { return to }
  }

  none
}

fn Park.resent(edit self, routes: Routes) {
  to_go = @waiting.map(guest => routes.distances[guest.square])
  for earlier in 0..@waiting.size {
    for later in earlier + 1..@waiting.size {
      if to_go[later] < to_go[earlier] { @waiting[earlier].passed_by.add(@waiting[later].number) }
    }
  }
}

fn Park.arrive(edit self) {
  number = @due.count(minute => minute < @minute)
  if @waiting.first_where(guest => guest.square == way_in) is some(blocker) {
    @spills += 1
    @spilled_at.push((@minute + 1, blocker.is_standing))
  } else {
    @waiting.push(Guest { number, square: way_in })
  }
}

// What the advice has to say about spills, unless a notice is showing.
pub fn Park.spill_advice(self) -> Text? {
  if @waiting.any(guest => guest.square == way_in and guest.is_standing) {
    "The entrance is jammed! Whoever comes now spills onto the midway."
  } else if @spilled_at.any(
    ((minute, was_standing)) => not was_standing and @minute <= minute + 7
  ) {
    "Someone spilled, because the line walked back through the entrance."
  } else {
    none
  }
}

// The places of the six ┊.
fn dotted() -> List<Rope> {
  [0, 2, 4, 6, 8, 10].map(column => Rope.right_of(Square { column: Column(column), row: 0 }))
}

// Tries each unhooked ┊ by itself, to see whether it gives one of these guests a longer way.
pub fn Park.can_add_switchback_for(self, guests: [Guest]) -> Bool {
  was = plain_distances(@ropes, @closed)
  dotted().any(rope => {
    var tried = copy self
    if @ropes.has(rope) or tried.toggle(rope) is not none { return false }
    now = plain_distances(tried.ropes, @closed)
    guests.any(guest => now[guest.square] > was[guest.square])
  })
}

// The ropes that are hooked on the left and the right of the marked square.
pub fn Park.ropes_by_the_mark(self) -> List<Rope> {
  square = @marked() else return []
  sides = [Rope.right_of(Square { ..square, column: Column(square.column - 1) }), :right_of(square)]
  sides.filter(rope => @ropes.has(rope))
}

// The advice says to unhook, unless it has something more pressing to say.
pub fn Park.is_unhooking_due(self) -> Bool {
  last_riders = @trains.last() else return false
  last_riders <= 3
    and @seated() + @waiting.size <= 6
    and dotted().any(rope => @ropes.has(rope) and not @ropes_by_the_mark().has(rope))
}

// The park once the line is gone or the ride has closed, if no rope changed, nobody else came and
// the only mishaps were those that have been announced.
pub fn Park.left_alone(self) -> Park {
  routes = @routes()
  holds = @holds.filter(time => time <= @minute + 30)
  cleanups = @cleanups.filter(((starts, _)) => starts <= @minute + 30)
  var future = Park { ..self, due: [], holds, cleanups }
  while future.minute < 600 and not future.waiting.is_empty() { future.pass_minute_on(routes) }
  future
}

// Those who'd stand five minutes or more in that park.
pub fn Park.starred(self) -> List<Int> {
  future = @left_alone()
  stood = Map.of(future.riders + future.waiting, guest => (guest.number, guest.stood))
  @waiting.filter(guest => stood[guest.number] - guest.stood >= 5).map(guest => guest.number)
}

// For each rider, how many later arrivals boarded first.
pub fn Park.cutters(self) -> List<Int> {
  List.filled_by(
    @riders.size,
    at => Int(@riders[..at].count(other => other.number > @riders[at].number)),
  )
}

pub fn Park.points(self) -> Int {
  worth = Map<Text, Int>.of_pairs([("happy", 3), ("restless", 2), ("cross", 1), ("fuming", 0)])
  @riders.sum(rider => worth[rider.mood()]) - 2 * @spills - @cutters().sum() - @failed_tries.size
}
