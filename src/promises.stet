// What the app promises, said in terms of the saved rows. The claims in the other files are written
// in these words. They're only for proofs, and share no code with what they check.
import time { Date }
import tzdata
import server/private_rows
import ../share/paddling { hours_in_day, Knots, Leg, Limits }
import ./itineraries { SavedRoute }
import ./listing { Listing }
import ./matching
import ./plans { PlanView }
import ./state { Day, State, Trip }

pub spec fn is_on_trip(db: State, trip_id: Str, user_id: Str) -> Bool {
  db.trips.row(trip_id) is some(trip) and (trip.guide == user_id or trip.paddlers.has(user_id))
}

// What this paddler has saved for this day of this trip.
pub spec fn saved_limits(db: State, trip_id: Str, date: Date, paddler_id: Str) -> Limits? {
  stored = try db.limits.row((trip_id, date, paddler_id))
  stored.read(private_rows.read_as(paddler_id))?.limits
}

// None of the three is higher than it was.
pub spec fn is_within(limits: Limits, earlier: Limits) -> Bool {
  limits.wind <= earlier.wind
    and limits.from_shore <= earlier.from_shore
    and limits.afloat <= earlier.afloat
}

// The guide has opened the day's list, and each of at least two paddlers has answered for it.
pub spec fn has_list(db: State, trip_id: Str, trip: Trip, date: Date) -> Bool {
  db.days.row((trip_id, date)) is some(day)
    and day.is_open
    and trip.paddlers.size >= 2
    and (every id in trip.paddlers { day.answered.has(id) and day.counted.has(id) })
}

// By that day's forecast, these legs and this start are within what this paddler saved for it.
pub spec fn suits_paddler(
  db: State,
  trip_id: Str,
  date: Date,
  paddler_id: Str,
  legs: [Leg],
  start: Int,
) -> Bool {
  db.days.row((trip_id, date)) is some(day)
    and saved_limits(db, trip_id, date, paddler_id) is some(limits)
    and matching.is_comfortable(limits, legs, start, day.forecast)
}

// There's a list, and they suit everyone who is on the trip, and everyone who was counted and has
// left since.
pub spec fn suits_everyone(
  db: State,
  trip_id: Str,
  trip: Trip,
  date: Date,
  legs: [Leg],
  start: Int,
) -> Bool {
  has_list(db, trip_id, trip, date)
    and db.days.row((trip_id, date)) is some(day)
    and (every id in trip.paddlers { suits_paddler(db, trip_id, date, id, legs, start) })
    and (every id in day.counted { suits_paddler(db, trip_id, date, id, legs, start) })
}

// Everyone answers again for just those days of this trip that aren't over and haven't counted the
// leaver, whatever anyone's limits are. Those are kept, and so is all else that was decided.
pub spec fn asks_again_without(
  before: State,
  after: State,
  trip_id: Str,
  leaver_id: Str,
  now: Moment,
) -> Bool {
  identical(after.limits, before.limits)
    and (every key: (Text, Date) {
      if key.0 == trip_id
          and before.days.row(key) is some(was)
          and now < was.ends
          and not was.counted.has(leaver_id) {
        after.days.row(key) is some(day)
          and day.answered.is_empty()
          and day == Day { ..was, answered: day.answered, has_shrunk: day.has_shrunk }
      } else {
        identical(after.days.row(key), before.days.row(key))
      }
    })
}

// It's the wind that the guide typed in for that day, and is blank if they haven't.
pub spec fn shows_the_forecast(db: State, trip_id: Str, date: Date, shown: [Knots?]) -> Bool {
  day = db.days.row((trip_id, date)) else return every wind in shown { wind is none }
  shown == day.forecast
}

// By the trip's clocks, this hour of this day hasn't begun yet.
pub spec fn is_to_come(trip: Trip, date: Date, hour: Int, now: Moment) -> Bool {
  zone = tzdata.load(trip.zone) else return false
  local = zone.to_local(now)
  local.date < date or (local.date == date and local.time.hour < hour)
}

// What's shown is one of this trip's routes, as it's saved now.
pub spec fn is_saved_route(db: State, trip_id: Str, shown: SavedRoute) -> Bool {
  db.routes.row((trip_id, shown.id)) is some(route)
    and shown.route.name == route.name
    and shown.route.legs == route.legs
    and shown.route.stops == route.stops
}

// Each start on the list is still to come, and suits everyone on the route that it's shown with.
pub spec fn lists_only_what_suits(
  db: State,
  trip_id: Str,
  trip: Trip,
  date: Date,
  now: Moment,
  listing: Listing,
) -> Bool {
  every listed in listing.routes {
    is_saved_route(db, trip_id, listed.saved)
      and not listed.starts.is_empty()
      and (every start in listed.starts {
        is_to_come(trip, date, start, now)
          and suits_everyone(db, trip_id, trip, date, listed.saved.route.legs, start)
      })
  }
}

// No route or start that could be on the list is left off it.
pub spec fn lists_all_that_suits(
  db: State,
  trip_id: Str,
  trip: Trip,
  date: Date,
  now: Moment,
  listing: Listing,
) -> Bool {
  every id: Text {
    if db.routes.row((trip_id, id)) is some(route) {
      every start in 0..hours_in_day {
        if is_to_come(trip, date, start, now)
            and suits_everyone(db, trip_id, trip, date, route.legs, start) {
          any listed in listing.routes { listed.saved.id == id and listed.starts.has(start) }
        }
      }
    }
  }
}

// The plan is the one that the guide picked, and is on exactly while it suits everyone. It's left
// out only if there's none, or its route has been deleted.
pub spec fn shows_the_plan(
  db: State,
  trip_id: Str,
  trip: Trip,
  date: Date,
  shown: PlanView?,
) -> Bool {
  picked = db.days.row((trip_id, date))?.plan else return shown is none
  plan = shown else return db.routes.row((trip_id, picked.route_id)) is none
  plan.saved.id == picked.route_id
    and plan.start == picked.start
    and is_saved_route(db, trip_id, plan.saved)
    and plan.is_on == suits_everyone(db, trip_id, trip, date, plan.saved.route.legs, plan.start)
}
