// The order in which people boarded, and the cutting that it shows.

// A visitor's place in the order of arrival. An earlier arrival has a lower ticket.
pub type Ticket = Size

// A rider, and how many people who arrived later boarded first.
pub data Cut { victim: Ticket, cutters: Size }

pub type Boarding {
  // The riders, in the order they boarded.
  pub readonly order: List<Ticket> = [],
  pub readonly grievances: Size = 0,
  pub readonly worst_cut: Cut? = none,
}

pub fn Boarding.new() -> Boarding { Boarding {} }

// A pair is counted as the second of the two boards, so it's counted just once.
pub fn Boarding.record(edit self, rider: Ticket) {
  cutters = @order.count(ticket => ticket > rider)
  @order.push(rider)
  @grievances += cutters
  if cutters > (@worst_cut?.cutters else 0) { @worst_cut = Cut { victim: rider, cutters } }
}
