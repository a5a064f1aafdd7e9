// Which advice is due. Its words and colors are in dashboard.stet.
import ./app { App, Reason }
import ./day { Day, allows }
import ./line { distance }
import ./pen { Rope, Square, entrance, switchbacks }
import ./train { seats }
import ./turn { steps_left }

// These are in order, with the most pressing first.
pub type Advice =
  | notice(Reason)
  | jammed
  | walked_back
  | crew_waiting
  | hook
  | no_switchback_left
  | overtaken
  | standing
  | unhook
  | unhook_except_by_mark
  | shut_out(visitors: Size)
  | all_well

// Returns what most needs the player's attention.
pub fn most_pressing(game: App) -> Advice {
  claim explains_spills(game, result)
  claim tells_of_crew(game, result)
  claim hooks_only_to_help(game, result)
  claim spares_marked_square(game.today, result)

  // All is well only if everyone in line is on course to ride.
  claim if result is :all_well { game.forecast.shut_out == 0 }

  today = game.today
  if game.notice is some(notice) { return :notice(notice.reason) }
  if today.line.is_jammed() { return :jammed }
  if today.minute < game.walk_back_ends { return :walked_back }
  if today.is_crew_waiting() { return :crew_waiting }

  marks = today.line.visitors.map(each => game.mark(each))
  if marks.has(:will_stand) {
    return if can_add_switchback(game) { :hook } else { :no_switchback_left }
  }

  if marks.has(:overtaken) { return :overtaken }
  if marks.has(:standing) { return :standing }

  marked = today.timetable.marked_squares(today.minute)
  prove if marked.first() is some(square) { is_marked(today, square) }
  if is_running_light(today) and today.line.pen.has_switchback_hooked(away_from: marked) {
    return if marked.is_empty() { :unhook } else { :unhook_except_by_mark }
  }

  if game.forecast.shut_out > 0 { return :shut_out(game.forecast.shut_out) }
  :all_well
}

fn can_add_switchback(game: App) -> Bool {
  claim result == any rope: Rope { would_help(game, rope) }

  switchbacks.any(rope => lengthens_way_for_star(game, rope))
}

// Tries to hook the rope on a copy of the line, so that it's refused just as the player's would be.
fn lengthens_way_for_star(game: App, rope: Rope) -> Bool {
  claim if is_dotted(rope) { result == would_help(game, rope) }

  now = game.today.line
  if now.pen.ropes.has(rope) { return false }
  var tried = copy now
  tried.toggle(rope) catch _ { return false }
  now.visitors.any(each => {
    game.mark(each) is :will_stand and distance(tried.pen, each) > distance(now.pen, each)
  })
}

// A crowd may have come since the last train left, and a switchback that's still empty may be for
// them. So everyone who's waiting has to fit on the next train too.
fn is_running_light(today: Day) -> Bool {
  last = today.departed.last() else return false
  2 * last.size <= seats and today.loading.size + today.line.visitors.size <= seats
}

// The rest of these terms are for claims, and never run. Their numbers come from the rules, and not
// from the game's constants.

// Only a notice comes before the reason for a spill.
spec fn explains_spills(game: App, given: Advice) -> Bool {
  if game.notice is not none { return true }
  if any each in game.today.line.visitors { each.square == entrance and each.is_standing } {
    given is :jammed
  } else {
    (given is :walked_back) == (game.today.minute < game.walk_back_ends)
  }
}

// Only a notice and the reason for a spill come before the waiting crew.
spec fn tells_of_crew(game: App, given: Advice) -> Bool {
  (given is :crew_waiting)
    == (game.today.is_crew_waiting()
      and game.notice is none
      and not game.today.line.is_jammed()
      and game.today.minute >= game.walk_back_ends)
}

// It asks for a rope only if a switchback would help, and gives up only if none would.
spec fn hooks_only_to_help(game: App, given: Advice) -> Bool {
  match given {
    :hook => any rope: Rope { would_help(game, rope) }
    :no_switchback_left => every rope: Rope { not would_help(game, rope) }
    else => true
  }
}

// The advice to unhook is never about a ┊ beside a marked square. Some other one is hooked, and the
// exception is spelled out just when there's a mark.
spec fn spares_marked_square(today: Day, given: Advice) -> Bool {
  if given is not :unhook | :unhook_except_by_mark { return true }
  is_any_marked = any square: Square { is_marked(today, square) }
  (given is :unhook_except_by_mark) == is_any_marked and any rope in today.line.pen.ropes {
    is_dotted(rope)
      and every square: Square { not (is_marked(today, square) and is_beside(rope, square)) }
  }
}

// This is an unhooked ┊. Hooking it is allowed, and lengthens the way of someone who's shown
// with *.
spec fn would_help(game: App, rope: Rope) -> Bool {
  layout = game.today.line.pen
  is_dotted(rope)
    and not layout.ropes.has(rope)
    and allows(game.today, layout.toggled(rope))
    and any each in game.today.line.visitors {
      game.mark(each) is :will_stand
        and steps_left(layout.toggled(rope), each) > steps_left(layout, each)
    }
}

// The square has ▼▼▼ above it.
spec fn is_marked(today: Day, square: Square) -> Bool {
  any each in today.timetable.mishaps {
    each.kind == :cleanup(square) and each.starts - 30 <= today.minute < each.starts + 60
  }
}

// The rope's place is one of the six ┊.
spec fn is_dotted(rope: Rope) -> Bool {
  rope is :right_of(left) and left.row == 0 and left.column % 2 == 0
}

spec fn is_beside(rope: Rope, square: Square) -> Bool {
  rope is :right_of(left) and left.row == square.row and 0 <= square.column - left.column <= 1
}
