// One day at the ride, a minute at a time: who boards, who walks, who spills and whether the crew
// gets to mop.
part minute

import ./boarding { Boarding, Ticket }
import ./line { Line, holders, all_resent }
import ./pen { Pen, Rope, Square, entrance, gate }
import ./timetable { Timetable, closing_time }
import ./train { Train, minutes_between_trains, seats }
import ./turn { had_a_turn }
import ./visitor { Mood, Visitor }

// A shorter wait than this isn't worth a switchback, which adds ten steps.
const long_wait = 5

// What's in store for those in line if the ropes stay as they are, nobody else comes and no other
// mishap is announced.
pub data Forecast {
  // How many more minutes each visitor will stand. Those who won't stand at all are left out.
  waits: Map<Ticket, Int>,
  // How many won't have boarded by closing time.
  shut_out: Size,
}

pub fn Forecast.has_long_wait(self, ticket: Ticket) -> Bool {
  @waits.get(ticket) is some(wait) and wait >= long_wait
}

pub type Day {
  pub readonly timetable: Timetable,
  pub readonly minute: Size = 0,
  pub readonly line: Line,
  pub readonly arrivals: Size = 0,
  pub readonly spills: Size = 0,
  // The minutes in which the crew tried to close its square, and couldn't.
  pub readonly crew_waits: Size = 0,
  pub readonly boarding: Boarding,
  // The train in the station. The next one rolls in as it leaves.
  pub readonly loading: Train = [],
  pub readonly departed: List<Train> = [],
}
  // Everyone who came has ridden, has spilled or is in the pen.
  claim @arrivals == @boarding.order.size + @spills + @line.visitors.size
  // No ticket is counted twice, or before it's given out. So those that are missing are the spills.
  claim every ticket: Ticket {
    @boarding.order.count_of(ticket) + holders(@line.visitors, ticket) <= Int(ticket < @arrivals)
  }
  // Nobody gets on the ride ahead of an earlier arrival without upsetting them.
  claim every rider in @boarding.order { all_resent(@line.visitors, rider) }
  // Every rider has a seat on a train, and no train has more riders than seats.
  claim @boarding.order.size == @loading.size + @departed.sum(train => train.size)
  claim @loading.size <= seats and every train in @departed { train.size <= seats }

pub fn Day.new(take schedule: Timetable) -> Day {
  claim result.minute == 0 and result.arrivals == 0 and result.departed.is_empty()
  claim result.timetable == old schedule
  claim result.crew_waits == 0 and result.line.pen.closed is none
  claim identical(result.line.pen, Pen.at_opening())

  Day { timetable: schedule, line: Line.new(), boarding: Boarding.new() }
}

pub fn Day.is_closed(self) -> Bool { @minute >= closing_time }

// The crew's try in this minute failed.
pub fn Day.is_crew_waiting(self) -> Bool {
  @timetable.square_to_mop(@minute) is not none and @line.pen.closed is none
}

pub fn Day.toggle(edit self, rope: Rope) {
  spec wanted = (old @line.pen).toggled(rope)
  claim succeeds == allows(old self, wanted)
  claim is_rehooked(old self, self, wanted)

  @line.toggle(rope)
}

pub fn Day.put_ropes_back(edit self) {
  spec wanted = (old @line.pen).with_opening_ropes()
  claim succeeds == allows(old self, wanted)
  claim is_rehooked(old self, self, wanted)

  @line.put_ropes_back()
}

pub fn Day.pass_minute(edit self) {
  claim is_next_minute(old self, self)
  claim if old @minute < 600 { @crew_waits == old @crew_waits + Int(@is_crew_waiting()) }

  if @is_closed() { return }
  @board()
  @line.advance()
  spec moved = @line.visitors
  prove walked(old self, moved)
  proof all_are_stayers(moved, @arrivals)
  if @timetable.has_arrival(@minute) { @arrive() }
  @minute += 1
  is_train_due = @minute % minutes_between_trains == 0 and not @timetable.is_train_held(@minute)
  if is_train_due or @is_closed() { @departed.push(replace(edit @loading, [])) }
  @let_crew_work()
}

pub fn Day.forecast(self) -> Forecast {
  known = Timetable { mishaps: @timetable.announced(@minute) }
  var future = Day { ..self, timetable: known }, waits = Map<Ticket, Int>()
  while not future.line.visitors.is_empty() and not future.is_closed() {
    future.pass_minute()
    for each in future.line.visitors {
      if each.is_standing { waits.increment(each.ticket) }
    }
  }

  Forecast { waits, shut_out: future.line.visitors.size }
}

fn Day.board(edit self) {
  claim every each in old @line.visitors { boards(old self, each) or @line.visitors.has(each) }
  claim match next_rider(old self) {
    some(next) => @boarding.order == old @boarding.order + [next.ticket]
      and @loading == old @loading + [next.mood()]
    none => identical(self, old self)
  }

  if @loading.size == seats { return }
  rider = @line.take_from_gate() else return
  @boarding.record(rider.ticket)
  @loading.push(rider.mood())
}

fn Day.arrive(edit self) {
  // The new ticket is later than any in the pen.
  proof all_are_stayers(@line.visitors, @arrivals)
  if not @line.admit(@arrivals) { @spills += 1 }
  @arrivals += 1
}

fn Day.let_crew_work(edit self) {
  wanted = @timetable.square_to_mop(@minute)
  if @line.pen.closed == wanted { return }
  @line.reopen()
  if wanted is some(square) and not @line.close(square) { @crew_waits += 1 }
}
