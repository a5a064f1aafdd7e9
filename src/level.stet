// How hard a day is, and how the player moves up.

pub const top_level = 5
pub type Level = Int where 1 <= it <= top_level

pub const stars_to_move_up = 3

// Returns the level of the day that follows one with this many stars.
pub fn level_after(played: Level, stars: Int) -> Level {
  claim result == played + Int(stars >= 3 and played < 5)

  if stars >= stars_to_move_up and played < top_level { played + 1 } else { played }
}
