fn boarded(order: [Ticket]) -> Boarding {
  var boarding = Boarding.new()
  for rider in order { boarding.record(rider) }
  boarding
}

test "boarding in order is no grievance, even if some tickets never board" {
  expect boarded([0, 1, 5, 9]).grievances == 0 and boarded([0, 1, 5, 9]).worst_cut is none
  expect boarded([]).worst_cut is none
}

test "one who passes three, and three who pass one, are both three grievances" {
  expect boarded([3, 0, 1, 2]).grievances == 3
  expect boarded([1, 2, 3, 0]).grievances == 3
}

test "the worst case is the rider who was passed most, and the first to board of a tie" {
  expect boarded([1, 0, 3, 4, 5, 2]).worst_cut == Cut { victim: 2, cutters: 3 }
  expect boarded([3, 1, 0]).worst_cut == Cut { victim: 0, cutters: 2 }
  expect boarded([3, 0, 1, 2]).worst_cut == Cut { victim: 0, cutters: 1 }
}

test "the grievances are the swaps that a bubble sort needs" (order: List<Ticket>) {
  var sorted = copy order, swaps = 0
  for _ in 0..sorted.size {
    for at in 1..sorted.size {
      if sorted[at - 1] > sorted[at] {
        sorted.swap(at - 1, at)
        swaps += 1
      }
    }
  }

  expect boarded(order).grievances == swaps
}
