// The visitors in the pen, how they move, and which rope changes and closings they allow.
import ./boarding { Ticket }
import ./pen { Pen, Rope, Square, entrance, gate }
import ./turn { had_a_turn, is_held_up, is_passed_by, noted_passers, steps_left, stepped_or_stood }
import ./visitor { Visitor }

// Why a rope change was refused. `visitors` has the tickets of those who'd be sealed in.
pub type Refusal = visitors(List<Ticket>) | entrance

pub type Line { pub readonly pen: Pen, pub readonly visitors: List<Visitor> }
  // Nobody is sealed in, and nor would a newcomer be.
  claim every each in @visitors { @pen.has_way_from(each.square) }
  claim @pen.has_way_from(entrance)
  // Nobody is on a closed square.
  claim every each in @visitors { @pen.closed != each.square }
  claim have_room(@visitors)
  claim every ticket: Ticket { holders(@visitors, ticket) <= 1 }
  claim every each in @visitors {
    if each.square == gate { all_resent(@visitors, each.ticket) }
  }

// All who arrived before the holder of this ticket count themselves overtaken by them.
pub spec fn all_resent(visitors: [Visitor], ticket: Ticket) -> Bool {
  every each in visitors { each.ticket >= ticket or each.overtaken_by.has(ticket) }
}

pub spec fn holders(visitors: [Visitor], ticket: Ticket) -> Int {
  visitors.count(each => each.ticket == ticket)
}

// No two share a square.
spec fn have_room(visitors: [Visitor]) -> Bool {
  every square: Square { visitors.count(each => each.square == square) <= 1 }
}

pub fn Line.new() -> Line { Line { pen: Pen.at_opening(), visitors: [] } }

// Hooks or unhooks a rope. Fails, and changes nothing, if that would seal anyone in.
pub fn Line.toggle(edit self, rope: Rope) { @rehook(@pen.toggled(rope)) }

// Moves all the ropes together, or fails in the same way and moves none.
pub fn Line.put_ropes_back(edit self) { @rehook(@pen.with_opening_ropes()) }

fn Line.rehook(edit self, take changed: Pen) {
  spec wanted = old changed
  claim succeeds
    == (wanted.has_way_from(entrance)
      and every each in @visitors { wanted.has_way_from(each.square) })
  claim identical(@pen, if succeeds { wanted } else { old @pen })
  claim @visitors == old @visitors

  if not @has_ways_in(changed) {
    sealed_in = @visitors.filter(visitor => not changed.has_way_from(visitor.square))
    if sealed_in.is_empty() { fail Refusal.entrance }
    fail Refusal.visitors(sealed_in.map(visitor => visitor.ticket))
  }

  @pen = changed
}

// Closes a square. Returns false, and changes nothing, if someone is on it or it would seal anyone
// in.
pub fn Line.close(edit self, square: Square) -> Bool {
  spec wanted = (old @pen).with_closed(square)
  claim result
    == (wanted.has_way_from(entrance)
      and every each in @visitors { each.square != square and wanted.has_way_from(each.square) })
  claim identical(@pen, if result { wanted } else { old @pen })
  claim @visitors == old @visitors

  if is_taken(@visitors, square) { return false }
  changed = @pen.with_closed(square)
  if not @has_ways_in(changed) { return false }
  @pen = changed
  true
}

// In this pen, nobody would be sealed in, and nor would a newcomer.
fn Line.has_ways_in(self, changed: Pen) -> Bool {
  claim result
    == (changed.has_way_from(entrance)
      and every each in @visitors { changed.has_way_from(each.square) })

  changed.has_way_from(entrance) and @visitors.all(visitor => changed.has_way_from(visitor.square))
}

pub fn Line.reopen(edit self) {
  claim identical(@pen.ropes, old @pen.ropes) and @pen.closed is none
  claim @visitors == old @visitors

  if @pen.closed is none { return }
  reopened = @pen.with_closed(none)
  prove every from: Square {
    if @pen.has_way_from(from) { reopened.has_way_from(from) }
  } by {
    pen.reopening_keeps_ways(@pen, reopened, from)
  }

  @pen = reopened
}

// Lets a visitor in. Returns false if someone is still in the entrance.
pub fn Line.admit(edit self, ticket: Ticket) -> Bool {
  // Tickets are given out in order of arrival.
  proved require every each in @visitors { each.ticket < ticket }
  claim result == every each in old @visitors { each.square != entrance }
  claim @visitors
    == if result { old @visitors + [Visitor { ticket, square: entrance }] } else { old @visitors }

  if is_taken(@visitors, entrance) { return false }
  @visitors.push(Visitor { ticket, square: entrance })
  true
}

// Someone is standing on the entrance, and not just passing over it.
pub fn Line.is_jammed(self) -> Bool {
  claim every each in @visitors {
    if each.square == entrance { result == each.is_standing }
  }

  // Only one visitor can be on the entrance, so if any there is standing, all are.
  proof squares_differ(@visitors)
  @visitors.any(visitor => visitor.square == entrance and visitor.is_standing)
}

// Removes and returns the visitor at the gate, if there is one.
pub fn Line.take_from_gate(edit self) -> Visitor? {
  claim (result is none) == every each in old @visitors { each.square != gate }
  claim if result is some(rider) { rider.square == gate and (old @visitors).has(rider) }
  claim every each in old @visitors { each.square == gate or @visitors.has(each) }
  claim @visitors.size == (old @visitors).size - if result is none { 0 } else { 1 }
  claim every ticket: Ticket {
    holders(@visitors, ticket) == holders(old @visitors, ticket) - Int(result?.ticket == ticket)
  }

  @visitors.remove(try @visitors.find_where(visitor => visitor.square == gate))
}

// Has everyone take a step or stand still.
pub fn Line.advance(edit self) {
  claim identical(@pen, old @pen) and @visitors.size == (old @visitors).size
  claim every was in old @visitors { had_a_turn(@pen, was, @visitors) }
  claim every ticket: Ticket { holders(@visitors, ticket) == holders(old @visitors, ticket) }
  claim every ticket: Ticket {
    if all_resent(old @visitors, ticket) { all_resent(@visitors, ticket) }
  }

  // The front moves first, so that a packed line moves as one. Of two who want the same square, the
  // earlier arrival gets it.
  @visitors.sort_by(visitor => (distance(@pen, visitor), visitor.ticket))
  spec lined_up = @visitors
  proof tickets_differ(lined_up)
  walk_in_order(@pen, edit @visitors)
  notice_overtaking(@pen, edit @visitors)

  // Since the sort, each visitor has kept their place in the list.
  prove every at, now in @visitors {
    stepped_or_stood(@pen, lined_up[at], now)
      and noted_passers(@pen, @visitors, lined_up[at], now)
      and (not now.is_standing or is_held_up(@pen, @visitors, now))
  }

  // So each is there to have had a turn.
  prove every at in 0..lined_up.size { had_a_turn(@pen, lined_up[at], @visitors) }
  prove every each in @visitors {
    every ticket: Ticket {
      if is_passed_by(@pen, @visitors, each, ticket) { each.overtaken_by.has(ticket) }
    }
  }

  proof gate_is_ahead(@pen, @visitors)
}

proof fn tickets_differ(visitors: [Visitor]) {
  require every ticket: Ticket { holders(visitors, ticket) <= 1 }
  claim visitors.all_distinct(each => each.ticket)
}

proof fn squares_differ(visitors: [Visitor]) {
  require have_room(visitors)
  claim visitors.all_distinct(each => each.square)
}

// Whoever is at the gate has passed all the earlier arrivals.
proof fn gate_is_ahead(layout: Pen, visitors: [Visitor]) {
  require have_room(visitors), every each in visitors { layout.has_way_from(each.square) }
  claim every first in visitors {
    every other in visitors {
      if first.square == gate and other.ticket < first.ticket {
        is_passed_by(layout, visitors, other, first.ticket)
      }
    }
  }
}

spec fn is_front_first(layout: Pen, visitors: [Visitor]) -> Bool {
  every second in 0..visitors.size {
    every first in 0..second {
      lead = steps_left(layout, visitors[second]) - steps_left(layout, visitors[first])
      lead > 0 or (lead == 0 and visitors[first].ticket < visitors[second].ticket)
    }
  }
}

fn walk_in_order(layout: Pen, edit visitors: [Visitor]) {
  proved require is_front_first(layout, visitors)
  claim every each in visitors {
    if each.is_standing { is_held_up(layout, visitors, each) }
  }

  claim every ticket: Ticket { holders(visitors, ticket) == holders(old visitors, ticket) }
  claim if have_room(old visitors) { have_room(visitors) }
  claim every at in 0..visitors.size { stepped_or_stood(layout, (old visitors)[at], visitors[at]) }

  for at in 0..visitors.size {
    invariant if have_room(old visitors) { have_room(visitors) }
    invariant every left in at..visitors.size { visitors[left] == (old visitors)[left] }
    invariant every done in 0..at {
      stepped_or_stood(layout, (old visitors)[done], visitors[done])
    }

    invariant every done in 0..at {
      if visitors[done].is_standing { is_held_up(layout, visitors[..at], visitors[done]) }
    }

    steps = layout.steps_from(visitors[at].square)
    match steps.find_where(square => not is_taken(visitors, square)) {
      some(free) => visitors[at].walk_to(steps[free])
      none => visitors[at].stand()
    }
  }
}

fn notice_overtaking(layout: Pen, edit visitors: [Visitor]) {
  claim every ticket: Ticket { holders(visitors, ticket) == holders(old visitors, ticket) }
  claim if have_room(old visitors) { have_room(visitors) }
  claim every at in 0..visitors.size {
    visitors[at] == Visitor { ..(old visitors)[at], overtaken_by: visitors[at].overtaken_by }
  }

  claim every at in 0..visitors.size {
    noted_passers(layout, visitors, (old visitors)[at], visitors[at])
  }

  places = visitors.map(visitor => (visitor.ticket, distance(layout, visitor)))
  for at, edit visitor in visitors {
    invariant every done in 0..at {
      noted_passers(layout, old visitors, (old visitors)[done], visitors[done])
    }

    note_passers(edit visitor, distance(layout, visitor), places)
  }
}

// `places` has each visitor's ticket and distance.
fn note_passers(edit visitor: Visitor, own_distance: Size, places: [(Ticket, Size)]) {
  claim visitor == Visitor { ..old visitor, overtaken_by: visitor.overtaken_by }
  claim (old visitor.overtaken_by).is_prefix_of(visitor.overtaken_by)
  claim every ticket: Ticket {
    is_new = ticket > visitor.ticket
      and not (old visitor.overtaken_by).has(ticket)
      and any place in places { place.0 == ticket and place.1 < own_distance }
    visitor.overtaken_by.count_of(ticket)
      == (old visitor.overtaken_by).count_of(ticket) + Int(is_new)
  }

  for (ticket, their_distance) in places {
    if ticket > visitor.ticket and their_distance < own_distance {
      visitor.overtaken_by.push_unique(ticket)
    }
  }
}

fn is_taken(visitors: [Visitor], square: Square) -> Bool {
  visitors.any(visitor => visitor.square == square)
}

pub fn distance(layout: Pen, visitor: Visitor) -> Size {
  layout.distances.get(visitor.square) else panic("nobody is sealed in")
}
