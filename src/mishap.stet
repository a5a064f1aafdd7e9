// What goes wrong at each level, and when the player is told.
import ./level { Level }
import ./pen { Column, Square }
import ./train { minutes_between_trains }

pub const warning_minutes = 30
const cleanup_minutes = 60

// A held train leaves in place of the next one.
pub const hold_minutes = minutes_between_trains

pub type Kind = cleanup(Square) | held_train

// `starts` is when the crew comes, or when the train should have left.
pub data Mishap { kind: Kind, starts: Size }

// Each level after the first adds one of each, except that level 2 holds no train.
const cleanup_times = [60, 240, 360, 450]  // 11:00, 2:00, 4:00 and 5:30
const held_train_times = [160, 320, 480]   // 12:40, 3:20 and 6:00

// Returns a day's mishaps, in the order that they start.
pub fn for_day(number: Size, level: Level) -> List<Mishap> {
  // The ride is open for the whole of each warning.
  claim every each in result { each.starts >= 30 }

  var mishaps = List<Mishap>()
  for earlier in 0..level - 1 {
    // The entrance and the gate, at the two ends of the row, are never mopped.
    square = Square { column: Column(1 + (number + 3 * earlier) % 10), row: 0 }
    mishaps.push(Mishap { kind: :cleanup(square), starts: cleanup_times[earlier] })
  }

  for earlier in 0..level - 2 {
    mishaps.push(Mishap { kind: :held_train, starts: held_train_times[earlier] })
  }

  mishaps.sorted_by(each => each.starts)
}

// The first minute at which it's over.
pub fn Mishap.ends(self) -> Int {
  claim result == @starts + if @kind is :held_train { 16 } else { 60 }

  match @kind {
    :cleanup(_) => @starts + cleanup_minutes
    :held_train => @starts + hold_minutes
  }
}

pub fn Mishap.is_announced(self, minute: Int) -> Bool {
  @starts - warning_minutes <= minute < @ends()
}

pub fn Mishap.is_under_way(self, minute: Int) -> Bool { @starts <= minute < @ends() }
