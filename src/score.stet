// What a day adds up to.
import ./day { Day }
import ./train { seats }
import ./visitor { Mood }

pub const points_per_spill = -2
pub const points_per_grievance = -1
pub const points_per_crew_wait = -1
pub const max_stars = 5

pub fn riders_in(today: Day, mood: Mood) -> Int {
  today.loading.count(each => each == mood)
    + today.departed.sum(train => train.count(each => each == mood))
}

pub fn empty_seats(today: Day) -> Int { today.departed.sum(train => seats - train.size) }

pub fn points(today: Day) -> Int {
  // Each minute that the crew was kept waiting costs exactly one point.
  claim result + today.crew_waits
    == Mood.all.sum(mood => mood.points * riders_in(today, mood))
      - 2 * today.spills
      - today.boarding.grievances

  Mood.all.sum(mood => mood.points * riders_in(today, mood))
    + points_per_spill * today.spills
    + points_per_grievance * today.boarding.grievances
    + points_per_crew_wait * today.crew_waits
}

// The points if everyone who came had ridden happily and in order.
pub fn perfect_points(today: Day) -> Int { Mood.happy.points * today.arrivals }

pub fn stars(today: Day) -> Int { stars_for(points(today), perfect_points(today)) }

fn stars_for(scored: Int, perfect: Int) -> Int {
  percents_needed = [35, 55, 70, 82, 92]
  percents_needed.count(percent => 100 * scored >= percent * perfect)
}
