// The two ways in which a day moves on: a minute passes, or ropes are changed. These terms are for
// claims, and never run. Their numbers come from the rules, and not from the game's constants.
part of day

// Just one minute has passed. After closing time, nothing changes.
pub spec fn is_next_minute(was: Day, now: Day) -> Bool {
  if was.minute >= 600 { return identical(now, was) }
  now.minute == was.minute + 1
    and now.timetable == was.timetable
    and identical(now.line.pen.ropes, was.line.pen.ropes)
    and boarded(was, now)
    and walked(was, stayers(was, now))
    and arrived(was, now)
    and crew_tried(was, now)
}

spec fn boards(today: Day, who: Visitor) -> Bool { who.square == gate and today.loading.size < 6 }

spec fn next_rider(today: Day) -> Visitor? {
  today.line.visitors.first_where(each => boards(today, each))
}

// Whoever was at the gate has boarded if there was a seat, with their own ticket and mood.
spec fn boarded(was: Day, now: Day) -> Bool {
  match next_rider(was) {
    some(rider) => now.boarding.order == was.boarding.order + [rider.ticket]
      and ran_trains(was, now, was.loading + [rider.mood()])
    none => now.boarding.order == was.boarding.order and ran_trains(was, now, was.loading)
  }
}

// The train leaves with those who are seated, every 16 minutes unless it's held, and at closing
// time.
spec fn ran_trains(was: Day, now: Day, seated: [Mood]) -> Bool {
  if (now.minute % 16 == 0 and not was.timetable.is_train_held(now.minute)) or now.minute == 600 {
    was.departed.is_prefix_of(now.departed)
      and now.departed.size == was.departed.size + 1
      and now.departed[was.departed.size] == seated
      and now.loading.is_empty()
  } else {
    now.departed == was.departed and now.loading == seated
  }
}

// Those in the pen, apart from any newcomer.
spec fn stayers(was: Day, now: Day) -> [Visitor] {
  now.line.visitors.filter(each => each.ticket < was.arrivals)
}

proof fn all_are_stayers(moved: [Visitor], arrivals: Size) {
  require every ticket: Ticket { holders(moved, ticket) <= Int(ticket < arrivals) }
  claim every each in moved { each.ticket < arrivals }
  claim moved.filter(each => each.ticket < arrivals) == moved
}

// Everyone who didn't board is still in the pen, and has had one turn.
spec fn walked(was: Day, moved: [Visitor]) -> Bool {
  every each in was.line.visitors { boards(was, each) or had_a_turn(was.line.pen, each, moved) }
}

// Whoever was due has the next ticket. They've spilled if the entrance was taken once the line had
// moved, and otherwise are on that square, with nothing to complain of.
spec fn arrived(was: Day, now: Day) -> Bool {
  is_due = was.timetable.has_arrival(was.minute)
  is_entrance_taken = any each in stayers(was, now) { each.square == entrance }
  now.arrivals == was.arrivals + Int(is_due)
    and now.spills == was.spills + Int(is_due and is_entrance_taken)
    and now.line.visitors.has(Visitor { ticket: was.arrivals, square: entrance })
      == (is_due and not is_entrance_taken)
}

// A square is closed only during its cleanup. It closes as soon as it can, once all else in the
// minute is done, and then stays closed. Each minute until then is one wait.
spec fn crew_tried(was: Day, now: Day) -> Bool {
  match was.timetable.square_to_mop(now.minute) {
    some(square) if was.line.pen.closed == square or can_close(now, square) =>
      now.line.pen.closed == square and now.crew_waits == was.crew_waits
    some(_) => now.line.pen.closed is none and now.crew_waits == was.crew_waits + 1
    none => now.line.pen.closed is none and now.crew_waits == was.crew_waits
  }
}

spec fn can_close(today: Day, square: Square) -> Bool {
  allows(today, today.line.pen.with_closed(square))
    and every each in today.line.visitors { each.square != square }
}

// In this pen, every visitor and the entrance would have a way to the ride.
pub spec fn allows(today: Day, wanted: Pen) -> Bool {
  wanted.has_way_from(entrance)
    and every each in today.line.visitors { wanted.has_way_from(each.square) }
}

// The pen is as wanted if that was allowed, and nothing else has changed.
pub spec fn is_rehooked(was: Day, now: Day, wanted: Pen) -> Bool {
  if not allows(was, wanted) { return identical(now, was) }
  identical(now.line.pen, wanted)
    and now.line.visitors == was.line.visitors
    and identical(now, Day { ..was, line: now.line })
}
