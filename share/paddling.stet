// The things that are compared: a paddler's limits, a route's legs and stops, and a day's wind. The
// page and the server both use these.

pub const hours_in_day = 24
pub const minutes_in_day = hours_in_day * 60
pub const max_legs = 30
pub const max_stops = 5

// With one paddler, a list of routes would show whose limits it had used.
pub const min_paddlers = 2

pub type Hour = Int where 0 <= it < hours_in_day
pub type MinuteOfDay = Int where 0 <= it < minutes_in_day
pub type Knots = Int where 0 <= it <= 150, "Enter whole knots, from 0 to 150."
pub type Meters = Int where 0 <= it <= 200_000, "Enter whole meters, from 0 to 200,000."
pub type Minutes = Int where 1 <= it <= 1_440, "Enter whole minutes, from 1 to 1,440."

// The name of a leg or a stop, which may be blank.
pub type PartName = Text where it.char_count() <= 60, "Keep this to 60 characters."

// The most that one paddler is comfortable with.
pub data Limits { wind: Knots, from_shore: Meters, afloat: Minutes }

// `from_shore` is the furthest that the leg goes from land. The id only tells one row of a form
// from another.
pub data Leg { key id: Int, name: PartName, minutes: Minutes, from_shore: Meters }

// A stay ashore, which comes after this many of its route's legs.
pub data Stop {
  key id: Int,
  name: PartName,
  legs_before: Int,
  shortest: Minutes,
  longest: Minutes?,
} where shortest <= (longest else shortest), "A longest stay can't be less than the shortest."

pub fn Stop.longest_stay(self) -> Minutes { @longest else @shortest }

pub fn has_legs_at_ends(legs: [Leg], stops: [Stop]) -> Bool {
  stops.all(stop => 0 < stop.legs_before < legs.size)
}

pub fn has_legs_between(stops: [Stop]) -> Bool {
  every i in 1..stops.size { stops[i - 1].legs_before < stops[i].legs_before }
}

// When a group sets off, and when it leaves each of its route's stops.
pub data Timetable { start: Hour, leaves: List<MinuteOfDay> = [] }

// The wind for each hour from midnight, or none where there's no forecast.
pub type Forecast = List<Knots?> where it.size == hours_in_day, "A forecast has 24 hours."

pub fn total_minutes(legs: [Leg]) -> Int { legs.sum(leg => leg.minutes) }
