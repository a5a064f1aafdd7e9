// The visitors in the pen, how they move, and which rope changes they allow.
import ./boarding { Ticket }
import ./pen { Pen, Rope, Square, entrance, gate }
import ./visitor { Visitor }

// Why a rope change was refused. `visitors` has the squares of those who'd be sealed in.
pub type Refusal = visitors(List<Square>) | entrance

pub type Line { pub readonly pen: Pen, pub readonly visitors: List<Visitor> }

pub fn Line.new() -> Line { Line { pen: Pen.at_opening(), visitors: [] } }

// Hooks or unhooks a rope. Fails, and changes nothing, if that would seal anyone in.
pub fn Line.toggle(edit self, rope: Rope) {
  changed = @pen.toggled(rope)
  sealed_in = @visitors.filter(visitor => not changed.has_way_from(visitor.square))
  if not sealed_in.is_empty() {
    fail Refusal.visitors(sealed_in.map(visitor => visitor.square))
  }

  if not changed.has_way_from(entrance) { fail Refusal.entrance }
  @pen = changed
}

// Lets a visitor in. Returns false if someone is still in the entrance.
pub fn Line.admit(edit self, ticket: Ticket) -> Bool {
  if is_taken(@visitors, entrance) { return false }
  @visitors.push(Visitor { ticket, square: entrance })
  true
}

// Removes and returns the visitor at the gate, if there is one.
pub fn Line.take_from_gate(edit self) -> Visitor? {
  @visitors.remove(try @visitors.find_where(visitor => visitor.square == gate))
}

// Has everyone take a step or stand still.
pub fn Line.advance(edit self) {
  // The front moves first, so that a packed line moves as one. Of two who want the same square, the
  // earlier arrival gets it.
  @visitors.sort_by(visitor => (distance(@pen, visitor), visitor.ticket))
  walk_in_order(@pen, edit @visitors)
  notice_overtaking(@pen, edit @visitors)
}

fn walk_in_order(layout: Pen, edit visitors: [Visitor]) {
  for at in 0..visitors.size {
    steps = layout.steps_from(visitors[at].square)
    match steps.find_where(square => not is_taken(visitors, square)) {
      some(free) => visitors[at].walk_to(steps[free])
      none => visitors[at].stand()
    }
  }
}

fn notice_overtaking(layout: Pen, edit visitors: [Visitor]) {
  places = visitors.map(visitor => (visitor.ticket, distance(layout, visitor)))
  for edit visitor in visitors {
    own_distance = distance(layout, visitor)
    for (ticket, their_distance) in places {
      if ticket > visitor.ticket and their_distance < own_distance {
        visitor.overtaken_by.push_unique(ticket)
      }
    }
  }
}

fn is_taken(visitors: [Visitor], square: Square) -> Bool {
  visitors.any(visitor => visitor.square == square)
}

fn distance(layout: Pen, visitor: Visitor) -> Size {
  layout.distances.get(visitor.square) else panic("nobody is sealed in")
}
