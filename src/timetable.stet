// When visitors come, and when things go wrong. The entrance lets one visitor through each minute,
// so a bus of 30 takes half an hour.
import random
import ./mishap { Mishap }
import ./pen { Square }

// Time is counted in park minutes since opening. A visitor walks one square in each.
pub const closing_time = 600

pub data Bus { arrives: Int, passengers: Int }

pub data Timetable {
  // In order of arrival.
  buses: List<Bus> = [],
  // The minutes at which someone strolls up alone.
  strollers: List<Int> = [],
  // In the order that they start.
  mishaps: List<Mishap> = [],
}

const first_bus_arrives = 30

// The buses share this many minutes by size, which gives the coaster just time to clear each one.
const busy_minutes = 550

// Makes up a day that begins with a small bus and ends with the largest.
pub fn Timetable.for_seed(seed: Int) -> Timetable {
  var rng = random.new(seed), middle: List<Int> = [18, 24, 30, 36]
  rng.shuffle(edit middle)
  sizes = [[12], middle, [42]].flat_map(part => part).map(size => size + rng.between(-2, 2))

  var timetable = Timetable {}
  for at, passengers in sizes {
    due = first_bus_arrives + busy_minutes * sizes[..at].sum() / sizes.sum()
    timetable.buses.push(Bus { arrives: due + rng.between(-8, 8), passengers })
  }

  // Strollers stop coming once the last bus is in.
  var minute = 0
  while minute < timetable.buses[sizes.size - 1].arrives {
    if timetable.bus_unloading(minute) is none { timetable.strollers.push(minute) }
    minute += rng.between(8, 24)
  }

  timetable
}

pub fn Bus.leaves(self) -> Int { @arrives + @passengers }

pub fn Timetable.bus_unloading(self, minute: Int) -> Bus? {
  @buses.first_where(bus => bus.arrives <= minute < bus.leaves())
}

pub fn Timetable.next_bus(self, minute: Int) -> Bus? {
  @buses.first_where(bus => bus.arrives > minute)
}

pub fn Timetable.has_arrival(self, minute: Int) -> Bool {
  @bus_unloading(minute) is not none or @strollers.has(minute)
}

// Returns the mishaps that the player has been warned of, and that aren't over.
pub fn Timetable.announced(self, minute: Int) -> List<Mishap> {
  claim every each: Mishap {
    result.has(each) == (@mishaps.has(each) and each.starts - 30 <= minute < each.ends())
  }

  @mishaps.filter(each => each.is_announced(minute))
}

// Returns the squares of the cleanups that are announced.
pub fn Timetable.marked_squares(self, minute: Int) -> List<Square> {
  claim every square: Square {
    result.has(square) == any each in @mishaps {
      each.kind == :cleanup(square) and each.starts - 30 <= minute < each.starts + 60
    }
  }

  @announced(minute).filter_map(each => if each.kind is :cleanup(square) { square } else { none })
}

pub fn Timetable.is_train_held(self, minute: Int) -> Bool {
  claim result == any each in @mishaps {
    each.kind is :held_train and each.starts <= minute < each.starts + 16
  }

  @mishaps.any(each => each.kind is :held_train and each.is_under_way(minute))
}

// Returns the square that a crew is here for, whether or not they've been able to close it.
pub fn Timetable.square_to_mop(self, minute: Int) -> Square? {
  claim if result is some(square) {
    any each in @mishaps {
      each.kind == :cleanup(square) and each.starts <= minute < each.starts + 60
    }
  } else {
    every each in @mishaps {
      each.kind is :held_train or not each.starts <= minute < each.starts + 60
    }
  }

  for each in @mishaps {
    if each.kind is :cleanup(square) and each.is_under_way(minute) { return square }
  }

  none
}

// No mishap comes without its warning. Whenever a crew is here or a train is held, that mishap has
// been announced in this minute and in each of the 30 before it.
pub proof fn warning_is_fair(schedule: Timetable, minute: Size, earlier: Int) {
  require minute - 30 <= earlier <= minute
  claim if schedule.square_to_mop(minute) is some(square) {
    any each in schedule.announced(earlier) { each.kind == :cleanup(square) }
  }

  claim if schedule.is_train_held(minute) {
    any each in schedule.announced(earlier) { each.kind is :held_train }
  }
}
