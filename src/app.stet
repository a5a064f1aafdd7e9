// The game as the player has it: the day, the attendant and what the last key did. This module
// knows nothing about the screen.
import ./boarding { Ticket }
import ./day { Day }
import ./line { Refusal }
import ./pen { Direction }
import ./post { Post }
import ./timetable { Timetable }

pub const seed_count = 1_000_000
pub type Seed = Int where 0 <= it < seed_count

// A park minute has several frames, so that the train can move smoothly.
pub const frames_per_minute = 4
const notice_frames = 30

// A shorter wait than this isn't worth a switchback, which adds ten steps.
const long_wait = 5

pub type Notice = fence | refused(Refusal)

pub data App {
  seed: Seed,
  today: Day,
  attendant: Post = Post { column: 1, row: 1 },
  is_paused: Bool = false,
  is_fast: Bool = false,
  // Frames since the day began.
  frame: Size = 0,
  notice: Notice? = none,
  notice_ends: Size = 0,
  // Those who have a long stand ahead of them, unless the ropes change.
  will_stand: List<Ticket> = [],
}

pub fn App.new(seed: Seed) -> App { App { seed, today: Day.new(Timetable.for_seed(seed)) } }

pub fn App.next_day(self) -> App { App.new((@seed + 1) % seed_count) }

// The attendant ducks under ropes and squeezes past visitors, so only the fence stops them.
pub fn App.run(edit self, direction: Direction) {
  if @attendant.next(direction) is some(next) { @attendant = next }
}

pub fn App.toggle_rope(edit self, direction: Direction) {
  rope = @attendant.rope(direction) else return @show(:fence)
  @today.toggle(rope) catch refusal { return @show(:refused(refusal)) }
  @notice = none
  @forecast()
}

pub fn App.pass_frame(edit self) {
  @frame += 1
  if @frame >= @notice_ends { @notice = none }
  if @frame % frames_per_minute == 0 {
    @today.pass_minute()
    @forecast()
  }
}

fn App.show(edit self, take notice: Notice) {
  @notice = notice
  @notice_ends = @frame + notice_frames
}

fn App.forecast(edit self) {
  waits = @today.waits_ahead()
  @will_stand = waits.filter_map((ticket, wait) => if wait >= long_wait { ticket } else { none })
}
