// Whether a project is still active, which goes by the days of its builds.
part of projects

// Days since 1970 in UTC. Nothing finer is saved, since a build's time could identify its project.
pub type Day = i32

pub fn day_of(moment: Moment) -> Day { Day(moment.seconds().floor_div(24 * 60 * 60)) }

expect day_of(Moment.from_seconds(86_399)) == 0 and day_of(Moment.from_seconds(86_400)) == 1

// How long a project stays active after its last sign of life.
const active_days = 90

pub type Standing =
  | active     // It has shown a sign of life lately.
  | repeating  // Its only recent builds were automated repetition.
  | dormant    // It has no recent builds.

pub fn Project.standing(self, today: Day) -> Standing {
  // A project is active on the day of its last sign of life, and the 89 after it.
  claim (result is :active) == (today <= @last_active + 89)
  claim (result is :dormant) == (today > max(@last_active, @last_built) + 89)

  if is_recent(@last_active, today) { return :active }
  if is_recent(@last_built, today) { :repeating } else { :dormant }
}

fn is_recent(day: Day, today: Day) -> Bool { Int(today) - day < active_days }
