// What a minute does to a visitor in the pen. These terms are for claims, and never run.
import ./pen { Pen, Square }
import ./visitor { Visitor }

pub spec fn steps_left(layout: Pen, who: Visitor) -> Int { layout.distances.get(who.square) else 0 }

// In one minute, a visitor either takes a step along a shortest way, or stands and minds it.
pub spec fn took_a_turn(layout: Pen, was: Visitor, now: Visitor) -> Bool {
  now.ticket == was.ticket
    and if now.is_standing {
      now.square == was.square and now.minutes_stood == was.minutes_stood + 1
    } else {
      pen.is_step_nearer(layout.ropes, layout.distances, was.square, now.square)
        and now.minutes_stood == was.minutes_stood
    }
}

// Each step nearer to the ride is taken, by someone who's standing too or who arrived earlier.
pub spec fn is_held_up(layout: Pen, visitors: [Visitor], who: Visitor) -> Bool {
  every step: Square {
    if pen.is_step_nearer(layout.ropes, layout.distances, who.square, step) {
      any other in visitors {
        other.square == step and (other.is_standing or other.ticket < who.ticket)
      }
    }
  }
}
