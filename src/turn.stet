// What a minute does to a visitor in the pen. These terms are for claims, and never run.
import ./boarding { Ticket }
import ./pen { Pen, Square }
import ./visitor { Visitor }

pub spec fn steps_left(layout: Pen, who: Visitor) -> Int { layout.distances.get(who.square) else 0 }

// In one minute, a visitor either takes a step along a shortest way, or stands and minds it.
pub spec fn stepped_or_stood(layout: Pen, was: Visitor, now: Visitor) -> Bool {
  now.ticket == was.ticket
    and if now.is_standing {
      now.square == was.square and now.minutes_stood == was.minutes_stood + 1
    } else {
      pen.is_step_nearer(layout.ropes, layout.distances, was.square, now.square)
        and now.minutes_stood == was.minutes_stood
    }
}

// Each step nearer to the ride is taken, by someone who's standing too or who arrived earlier.
pub spec fn is_held_up(layout: Pen, visitors: [Visitor], who: Visitor) -> Bool {
  every step: Square {
    if pen.is_step_nearer(layout.ropes, layout.distances, who.square, step) {
      any other in visitors {
        other.square == step and (other.is_standing or other.ticket < who.ticket)
      }
    }
  }
}

// The holder of this ticket arrived later, and is fewer steps from the ride.
pub spec fn is_passed_by(layout: Pen, visitors: [Visitor], who: Visitor, ticket: Ticket) -> Bool {
  ticket > who.ticket and any other in visitors {
    other.ticket == ticket and steps_left(layout, other) < steps_left(layout, who)
  }
}

// A visitor forgets nobody who has overtaken them, and adds each new one once.
pub spec fn noted_passers(layout: Pen, visitors: [Visitor], was: Visitor, now: Visitor) -> Bool {
  was.overtaken_by.is_prefix_of(now.overtaken_by) and every ticket: Ticket {
    is_new = is_passed_by(layout, visitors, now, ticket) and not was.overtaken_by.has(ticket)
    now.overtaken_by.count_of(ticket) == was.overtaken_by.count_of(ticket) + Int(is_new)
  }
}

// The visitor is among those who have moved, and the minute did just what it should to them.
pub spec fn had_a_turn(layout: Pen, was: Visitor, moved: [Visitor]) -> Bool {
  opaque

  any now in moved {
    stepped_or_stood(layout, was, now)
      and noted_passers(layout, moved, was, now)
      and (not now.is_standing or is_held_up(layout, moved, now))
  }
}

// Walking never upsets anyone. Standing still and being overtaken always do, and nobody calms down.
pub proof fn only_standing_and_cutting_upset(
  layout: Pen,
  visitors: [Visitor],
  was: Visitor,
  now: Visitor,
) {
  require stepped_or_stood(layout, was, now), noted_passers(layout, visitors, was, now)
  claim (now.fume() > was.fume())
    == (now.is_standing or any ticket: Ticket {
      is_passed_by(layout, visitors, now, ticket) and not was.overtaken_by.has(ticket)
    })

  claim now.fume() >= was.fume() and now.mood().points <= was.mood().points

  added = now.overtaken_by[was.overtaken_by.size..]
  prove now.overtaken_by == was.overtaken_by + added
  if added.first() is some(ticket) {
    prove now.overtaken_by.count_of(ticket) > was.overtaken_by.count_of(ticket)
  }
}
