// Days and games for the tests of any module to start from, and ways to move them on.
import ./app { App }
import ./day { Day }
import ./pen { Column, Rope, Row, Square }
import ./timetable { Bus, Timetable }

// A frame of the slow clock takes this long.
pub const slow_frame = 90ms

pub fn at(column: Column, row: Row) -> Square { Square { column, row } }

// The six ┊ are numbered from 0, at the entrance.
pub fn switchback(number: Int) -> Rope { :right_of(at(2 * number, 0)) }

// Nobody comes all day but this one busload.
pub fn one_bus(passengers: Int, arrives: Int = 4) -> Timetable {
  Timetable { buses: [Bus { arrives, passengers }] }
}

pub fn game_with_bus(passengers: Int, arrives: Int = 4) -> App {
  App.with_timetable(1, one_bus(passengers, arrives))
}

pub fn run_day_until(edit today: Day, minute: Int) {
  while today.minute < minute { today.pass_minute() }
}

// Any notice ages as it would on the slow clock.
pub fn run_game_until(edit game: App, minute: Int) {
  while game.today.minute < minute {
    game.pass_frame()
    game.age_notice(slow_frame)
  }
}
