// One visitor, and what upsets them.
import ./boarding { Ticket }
import ./pen { Square }

// Being overtaken by one person is as bad as standing still for this many minutes.
const fume_per_overtaker = 8

// `points` is what a rider in this mood adds to the score.
pub table Mood | points: Int {
  happy        | 3
  restless     | 2
  cross        | 1
  fuming       | 0
}

pub data Visitor {
  ticket: Ticket,
  square: Square,
  is_standing: Bool = false,
  minutes_stood: Size = 0,
  // The later arrivals who have been nearer to the ride at some time.
  overtaken_by: List<Ticket> = [],
}

pub fn Visitor.walk_to(edit self, square: Square) {
  @square = square
  @is_standing = false
}

pub fn Visitor.stand(edit self) {
  @minutes_stood += 1
  @is_standing = true
}

pub fn Visitor.fume(self) -> Int { @minutes_stood + fume_per_overtaker * @overtaken_by.size }

pub fn Visitor.mood(self) -> Mood {
  spec minutes = @minutes_stood + 8 * @overtaken_by.size
  claim result.points == 3 - Int(minutes >= 8) - Int(minutes >= 20) - Int(minutes >= 40)

  mood_at(@fume())
}

table mood_at(fume: Int) -> Mood {
  0..=7   => :happy
  8..=19  => :restless
  20..=39 => :cross
  else    => :fuming
}
