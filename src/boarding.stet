// The order in which people boarded, and the cutting that it shows.

// A visitor's place in the order of arrival. An earlier arrival has a lower ticket.
pub type Ticket = Size

// A rider, and how many people who arrived later boarded first.
pub data Cut { victim: Ticket, cutters: Size }

pub type Boarding {
  // The riders, in the order they boarded.
  pub readonly order: List<Ticket> = [],
  pub readonly grievances: Size = 0,
  pub readonly worst_cut: Cut? = none,
}
  claim @grievances == pairs_out_of_order(@order)
  // The worst case is a real one, and no rider has had worse.
  claim every at in 0..@order.size { cutters_of(@order, at) <= (@worst_cut?.cutters else 0) }
  claim if @worst_cut is some(cut) {
    cut.cutters > 0 and any at in 0..@order.size {
      @order[at] == cut.victim and cutters_of(@order, at) == cut.cutters
    }
  }

// How many of those who boarded before the rider at this position had arrived after them.
spec fn cutters_of(order: [Ticket], at: Int) -> Int {
  require 0 <= at < order.size

  order[..at].count(ticket => ticket > order[at])
}

spec fn pairs_out_of_order(order: [Ticket]) -> Int {
  if order.is_empty() { return 0 }
  last = order.size - 1
  pairs_out_of_order(order[..last]) + cutters_of(order, last)
}

// A line that boards in the order it arrived is never blamed, and any other always is.
pub proof fn blame_is_fair(order: [Ticket]) {
  claim pairs_out_of_order(order) >= 0
  claim (pairs_out_of_order(order) == 0) == every second in 0..order.size {
    every first in 0..second { order[first] <= order[second] }
  }

  if not order.is_empty() { blame_is_fair(order[..order.size - 1]) }
}

pub fn Boarding.new() -> Boarding { Boarding {} }

// A pair is counted as the second of the two boards, so it's counted just once.
pub fn Boarding.record(edit self, rider: Ticket) {
  claim @order == old @order + [rider]

  cutters = @order.count(ticket => ticket > rider)
  @order.push(rider)
  @grievances += cutters
  if cutters > (@worst_cut?.cutters else 0) { @worst_cut = Cut { victim: rider, cutters } }
}
