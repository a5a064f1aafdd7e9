// The game as the player has it: the day, the attendant and what the last key did. This module
// knows nothing about the screen.
import ./day { Day, Forecast, allows, is_next_minute, is_rehooked }
import ./level { Level, level_after }
import ./line { Refusal }
import ./mishap
import ./pen { Direction, Pen, entrance }
import ./post { Post }
import ./score
import ./timetable { Timetable }
import ./visitor { Visitor }

pub const seed_count = 1_000_000
pub type Seed = Int where 0 <= it < seed_count

// A park minute has several frames, so that the train can move smoothly.
pub const frames_per_minute = 4
const notice_time = 2700ms
const walk_back_minutes = 8

// The clock runs only in `running`. `opening` is the instructions before the ride has opened.
pub type Mode = opening | running | paused | instructions

// The two pages of the instructions.
pub type Page = basics | levels

// Why a key didn't change a rope.
pub type Reason = fence | refused(Refusal)

// `age` is how long the clock has run since the notice came up.
pub data Notice { reason: Reason, age: Duration = 0s }

// What's shown beside a visitor's face.
pub type Mark = standing | will_stand | overtaken | plain

pub type App {
  pub readonly seed: Seed,
  pub readonly level: Level,
  pub readonly today: Day,
  pub readonly attendant: Post = Post { column: 1, row: 1 },
  pub mode: Mode = :running,
  pub page: Page = :basics,
  // The question stops the clock and leaves the mode alone, so that there's a way back to it.
  pub is_asking_to_quit: Bool = false,
  pub is_fast: Bool = false,
  // Frames since the day began.
  pub readonly frame: Size = 0,
  pub readonly notice: Notice? = none,
  // The minute at which the advice stops blaming a spill on the line walking back.
  pub readonly walk_back_ends: Size = 0,
  // It's kept here because every frame draws from it.
  pub readonly forecast: Forecast,
}
  // The forecast is never out of date.
  claim @forecast == @today.forecast()
  // Only the ropes and the clock change the day.
  claim every method except [toggle_rope, put_ropes_back, change_ropes, pass_frame] {
    identical(@today, old @today)
  }
  claim every method except [pass_frame] {
    @frame == old @frame and @walk_back_ends == old @walk_back_ends
  }

pub fn App.new(seed: Seed, level: Level = 1) -> App {
  schedule = Timetable { ..Timetable.for_seed(seed), mishaps: mishap.for_day(seed, level) }
  App.with_timetable(seed, schedule, level)
}

pub fn App.with_timetable(seed: Seed, take schedule: Timetable, level: Level = 1) -> App {
  claim result.walk_back_ends == 0

  today = Day.new(schedule)
  App { seed, level, forecast: today.forecast(), today }
}

pub fn App.next_level(self) -> Level { level_after(@level, score.stars(@today)) }

// At a new level, the ride doesn't open until the player has been shown what can go wrong.
pub fn App.next_day(self) -> App {
  var next = App.new((@seed + 1) % seed_count, @next_level())
  if next.level > @level { (next.mode, next.page) = (:opening, :levels) }
  next
}

// The attendant ducks under ropes and squeezes past visitors, so only the fence stops them.
pub fn App.run(edit self, direction: Direction) {
  if @attendant.next(direction) is some(next) { @attendant = next }
}

pub fn App.toggle_rope(edit self, direction: Direction) {
  claim match (old @attendant).rope(direction) {
    some(reached) => {
      wanted = (old @today.line.pen).toggled(reached)
      is_rehooked(old @today, @today, wanted)
        and if allows(old @today, wanted) {
          @notice is none
        } else {
          @notice?.reason is some(:refused(_))
        }
    }
    none => identical(@today, old @today) and @notice?.reason is some(:fence)
  }

  rope = @attendant.rope(direction) else return @raise_notice(:fence)
  @change_ropes((edit today) => today.toggle(rope))
}

pub fn App.put_ropes_back(edit self) {
  spec wanted = (old @today.line.pen).with_opening_ropes()
  claim is_rehooked(old @today, @today, wanted)
  claim if allows(old @today, wanted) {
    @notice is none
  } else {
    @notice?.reason is some(:refused(_))
  }

  // Only ropes move, whether or not it's refused.
  claim @attendant == old @attendant and @today.line.visitors == old @today.line.visitors
  claim @today.minute == old @today.minute and score.points(@today) == score.points(old @today)
  claim @today.line.pen.closed == old @today.line.pen.closed

  // Only a closed square can stand in the way.
  claim if @today.line.pen.closed is none { @today.line.pen.ropes == Pen.at_opening().ropes }

  @change_ropes((edit today) => today.put_ropes_back())
}

// A change that's refused raises a notice. One that's allowed clears any, and renews the forecast.
fn App.change_ropes(edit self, change: fn(edit Day) fails Refusal) {
  change(edit @today) catch refusal { return @raise_notice(:refused(refusal)) }
  @notice = none
  @forecast = @today.forecast()
}

pub fn App.pass_frame(edit self) {
  claim @frame == old @frame + 1
  claim if @frame % frames_per_minute == 0 {
    is_next_minute(old @today, @today)
  } else {
    identical(@today, old @today)
  }

  // However fast the frames come, they take no time off a notice.
  claim @notice == old @notice

  // Just a spill behind someone who isn't standing starts the count, of that minute and seven more.
  claim {
    is_walked_over = any each in @today.line.visitors {
      each.square == entrance and not each.is_standing
    }

    starts = @today.spills > old @today.spills and is_walked_over
    @walk_back_ends == if starts { @today.minute + 8 } else { old @walk_back_ends }
  }

  // No spill goes without one of the two reasons that the advice can give.
  claim if @today.spills > old @today.spills {
    @today.minute < @walk_back_ends
      or any each in @today.line.visitors { each.square == entrance and each.is_standing }
  }

  @frame += 1
  if @frame % frames_per_minute == 0 {
    earlier_spills = @today.spills
    @today.pass_minute()
    if @today.spills > earlier_spills and not @today.line.is_jammed() {
      @walk_back_ends = @today.minute + walk_back_minutes
    }

    @forecast = @today.forecast()
  }
}

fn App.raise_notice(edit self, take reason: Reason) { @notice = Notice { reason } }

// A notice is there to be read, so it's timed in the player's seconds and not in the park's
// minutes.
pub fn App.age_notice(edit self, time: Duration) {
  edit notice = @notice else return
  notice.age += time
  if notice.age >= notice_time { @notice = none }
}

pub fn App.mark(self, who: Visitor) -> Mark {
  mark_for(who.is_standing, @forecast.has_long_wait(who.ticket), not who.overtaken_by.is_empty())
}

table mark_for(is_standing: Bool, will_stand: Bool, was_overtaken: Bool) -> Mark {
  true | _    | _    => :standing
  _    | true | _    => :will_stand
  _    | _    | true => :overtaken
  _    | _    | _    => :plain
}
