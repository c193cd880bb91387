// What the app promises, said in terms of the saved rows. The claims in the other files are written
// in these words. They're only for proofs, and share no code with what they check.
import time { Date }
import server/private_rows
import ../share/paddling { Leg, Limits }
import ./matching
import ./state { Day, State, Trip }

// What this paddler has saved for this day of this trip.
pub spec fn saved_limits(db: State, trip_id: Str, date: Date, paddler_id: Str) -> Limits? {
  stored = try db.limits.row((trip_id, date, paddler_id))
  stored.read(private_rows.read_as(paddler_id))?.limits
}

// The guide has opened the day's list, and each of at least two paddlers has answered for it.
pub spec fn has_list(db: State, trip_id: Str, trip: Trip, date: Date) -> Bool {
  db.days.row((trip_id, date)) is some(day)
    and day.is_open
    and trip.paddlers.size >= 2
    and (every id in trip.paddlers { day.answered.has(id) and day.counted.has(id) })
}

// By that day's forecast, these legs and this start are within what this paddler saved for it.
pub spec fn suits_paddler(
  db: State,
  trip_id: Str,
  date: Date,
  paddler_id: Str,
  legs: [Leg],
  start: Int,
) -> Bool {
  db.days.row((trip_id, date)) is some(day)
    and saved_limits(db, trip_id, date, paddler_id) is some(limits)
    and matching.is_comfortable(limits, legs, start, day.forecast)
}

// There's a list, and they suit everyone who is on the trip, and everyone who was counted and has
// left since.
pub spec fn suits_everyone(
  db: State,
  trip_id: Str,
  trip: Trip,
  date: Date,
  legs: [Leg],
  start: Int,
) -> Bool {
  has_list(db, trip_id, trip, date)
    and db.days.row((trip_id, date)) is some(day)
    and (every id in trip.paddlers { suits_paddler(db, trip_id, date, id, legs, start) })
    and (every id in day.counted { suits_paddler(db, trip_id, date, id, legs, start) })
}
