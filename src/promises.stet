// What the app promises, said in terms of the saved rows. The claims in the other files are written
// in these words. They're only for proofs, and share no code with what they check.
import time { Date }
import tzdata
import server/private_rows
import ../share/paddling { Hour, Knots, Leg, Limits, Timetable }
import ./calendar
import ./itineraries { Route, SavedRoute }
import ./listing { Listing }
import ./plans { Offer, PlanView }
import ./state { Day, Plan, State, Trip }

pub spec fn is_on_trip(db: State, trip_id: Str, user_id: Str) -> Bool {
  db.trips.row(trip_id) is some(trip) and (trip.guide == user_id or trip.paddlers.has(user_id))
}

// What this paddler has saved for this day of this trip.
pub spec fn saved_limits(db: State, trip_id: Str, date: Date, paddler_id: Str) -> Limits? {
  stored = try db.limits.row((trip_id, date, paddler_id))
  stored.read(private_rows.read_as(paddler_id))?.limits
}

// How many times they've sent limits for it.
pub spec fn send_count(db: State, trip_id: Str, date: Date, paddler_id: Str) -> Int {
  stored = db.limits.row((trip_id, date, paddler_id)) else return 0
  stored.read(private_rows.read_as(paddler_id))?.send_count else 0
}

// None of the three is higher than it was.
pub spec fn is_within(limits: Limits, earlier: Limits) -> Bool {
  limits.wind <= earlier.wind
    and limits.from_shore <= earlier.from_shore
    and limits.afloat <= earlier.afloat
}

pub spec fn is_sitting_out(db: State, trip_id: Str, date: Date, paddler_id: Str) -> Bool {
  db.days.row((trip_id, date)) is some(day) and day.sitting_out.has(paddler_id)
}

// Every other day is as it was, and so are the trips, the routes and everyone's limits.
pub spec fn changes_one_day(before: State, after: State, trip_id: Str, date: Date) -> Bool {
  after.days.differs_only_at(before.days, (trip_id, date))
    and identical(after, State { ..before, days: after.days })
}

// The guide has opened the day's list, at least two paddlers are coming, and each has answered.
pub spec fn has_list(db: State, trip_id: Str, trip: Trip, date: Date) -> Bool {
  db.days.row((trip_id, date)) is some(day)
    and day.is_open
    and trip.paddlers.count(id => not day.sitting_out.has(id)) >= 2
    and (every id in trip.paddlers {
      day.sitting_out.has(id) or (day.answered.has(id) and day.counted.has(id))
    })
}

// A route's stops divide its legs into stretches afloat, which are numbered from 0. This is the
// minute at which the group sets off on one.
pub spec fn sets_off(timetable: Timetable, stretch: Int) -> Int {
  require 0 <= stretch <= timetable.leaves.size

  if stretch == 0 { timetable.start * 60 } else { timetable.leaves[stretch - 1] }
}

pub spec fn first_leg(route: Route, stretch: Int) -> Int {
  if stretch == 0 {
    0
  } else {
    route.stops.get(stretch - 1)?.legs_before else route.legs.size
  }
}

pub spec fn minutes_in(route: Route, stretch: Int) -> Int {
  require 0 <= stretch <= route.stops.size

  route.legs[first_leg(route, stretch)..first_leg(route, stretch + 1)].sum(leg => leg.minutes)
}

pub spec fn lands(route: Route, timetable: Timetable, stretch: Int) -> Int {
  require 0 <= stretch <= route.stops.size == timetable.leaves.size

  sets_off(timetable, stretch) + minutes_in(route, stretch)
}

pub spec fn keeps_stay(route: Route, timetable: Timetable, position: Int) -> Bool {
  require 0 <= position < route.stops.size == timetable.leaves.size

  stop = route.stops[position]
  stay = timetable.leaves[position] - lands(route, timetable, position)
  stop.shortest <= stay <= (stop.longest else stop.shortest)
}

// There's a time to leave each stop, and every stay is within its range.
pub spec fn keeps_stays(route: Route, timetable: Timetable) -> Bool {
  timetable.leaves.size == route.stops.size
    and (every i in 0..route.stops.size { keeps_stay(route, timetable, i) })
}

// So it is, and the whole of it, afloat or ashore, is clear of midnight and of these hours.
pub spec fn is_timetable_for(route: Route, timetable: Timetable, clock_changes: [Hour]) -> Bool {
  if not keeps_stays(route, timetable) { return false }
  finish = lands(route, timetable, route.stops.size)
  finish <= 1_440
    and (every hour in clock_changes { hour < timetable.start or finish <= hour * 60 })
}

// What the app promises each paddler, said minute by minute: every leg is within their limits for
// its whole duration, and all the legs together are within their time afloat.
pub spec fn is_comfortable(
  limits: Limits,
  route: Route,
  timetable: Timetable,
  forecast: [Knots?],
) -> Bool {
  route.legs.sum(leg => leg.minutes) <= limits.afloat
    and (every leg in route.legs { leg.from_shore <= limits.from_shore })
    and timetable.leaves.size == route.stops.size
    and (every stretch in 0..=route.stops.size {
      every minute in sets_off(timetable, stretch)..lands(route, timetable, stretch) {
        forecast.get(minute / 60) is some(some(wind)) and wind <= limits.wind
      }
    })
}

// A leg begins as the one before it ends, unless there's a stop between them.
spec fn leg_begins(route: Route, timetable: Timetable, leg: Int) -> Int {
  require 0 <= leg < route.legs.size, timetable.leaves.size == route.stops.size

  if leg == 0 { return timetable.start * 60 }
  if route.stops.find_where(stop => stop.legs_before == leg) is some(i) {
    return timetable.leaves[i]
  }

  leg_begins(route, timetable, leg - 1) + route.legs[leg - 1].minutes
}

// However the stops divide a route, nobody paddles a minute of any leg in more wind than they said.
pub proof fn no_leg_goes_unchecked(
  limits: Limits,
  route: Route,
  timetable: Timetable,
  forecast: [Knots?],
  leg: Int,
) {
  require is_comfortable(limits, route, timetable, forecast), 0 <= leg < route.legs.size
  claim every minute in 0..route.legs[leg].minutes {
    forecast.get((leg_begins(route, timetable, leg) + minute) / 60) is some(some(wind))
      and wind <= limits.wind
  }

  spec stretch = stretch_of(route, timetable, leg)
  spec from = first_leg(route, stretch)
  spec to = first_leg(route, stretch + 1)
  prove route.legs[from..to] == route.legs[from..leg + 1] + route.legs[leg + 1..to]
  prove leg_begins(route, timetable, leg) + route.legs[leg].minutes
    <= lands(route, timetable, stretch)
}

spec fn stretch_of(route: Route, timetable: Timetable, leg: Int) -> Int {
  require 0 <= leg < route.legs.size, timetable.leaves.size == route.stops.size
  claim 0 <= result <= route.stops.size
    and first_leg(route, result) <= leg < first_leg(route, result + 1)
    and leg_begins(route, timetable, leg)
      == sets_off(timetable, result)
        + route.legs[first_leg(route, result)..leg].sum(it => it.minutes)

  if leg == 0 { return 0 }
  earlier = stretch_of(route, timetable, leg - 1)
  if first_leg(route, earlier + 1) == leg { earlier + 1 } else { earlier }
}

// By that day's forecast, this timetable is within what this paddler saved for it.
pub spec fn suits_paddler(
  db: State,
  trip_id: Str,
  date: Date,
  paddler_id: Str,
  route: Route,
  timetable: Timetable,
) -> Bool {
  db.days.row((trip_id, date)) is some(day)
    and saved_limits(db, trip_id, date, paddler_id) is some(limits)
    and is_comfortable(limits, route, timetable, day.forecast)
}

// There's a list, and this is a timetable for the route that suits everyone who is coming, and
// everyone who was counted and has left or sat out since.
pub spec fn suits_everyone(
  db: State,
  trip_id: Str,
  trip: Trip,
  date: Date,
  route: Route,
  timetable: Timetable,
) -> Bool {
  opaque
  has_list(db, trip_id, trip, date)
    and is_timetable_for(route, timetable, calendar.clock_changes(trip, date))
    and db.days.row((trip_id, date)) is some(day)
    and (every id in trip.paddlers {
      day.sitting_out.has(id) or suits_paddler(db, trip_id, date, id, route, timetable)
    })
    and (every id in day.counted { suits_paddler(db, trip_id, date, id, route, timetable) })
}

// They have the same start and the same stops, and the first leaves none of them sooner.
pub spec fn is_no_sooner(timetable: Timetable, than: Timetable) -> Bool {
  timetable.start == than.start
    and timetable.leaves.size == than.leaves.size
    and (every i in 0..than.leaves.size { timetable.leaves[i] >= than.leaves[i] })
}

// It suits everyone, and no other from its start that does leaves any stop sooner.
pub spec fn is_soonest(
  db: State,
  trip_id: Str,
  trip: Trip,
  date: Date,
  route: Route,
  timetable: Timetable,
) -> Bool {
  suits_everyone(db, trip_id, trip, date, route, timetable)
    and (every other: Timetable {
      if other.start == timetable.start and suits_everyone(db, trip_id, trip, date, route, other) {
        is_no_sooner(other, timetable)
      }
    })
}

// These legs would be within their limits, if every minute afloat had this hour's wind.
pub spec fn allows_hour(limits: Limits, legs: [Leg], hour: Int, forecast: [Knots?]) -> Bool {
  legs.sum(leg => leg.minutes) <= limits.afloat
    and (every leg in legs { leg.from_shore <= limits.from_shore })
    and forecast.get(hour) is some(some(wind))
    and wind <= limits.wind
}

// There's a list, and that's so for everyone whom it counts.
pub spec fn all_allow_hour(
  db: State,
  trip_id: Str,
  trip: Trip,
  date: Date,
  legs: [Leg],
  hour: Int,
) -> Bool {
  has_list(db, trip_id, trip, date)
    and db.days.row((trip_id, date)) is some(day)
    and (every id in day.counted {
      saved_limits(db, trip_id, date, id) is some(limits)
        and allows_hour(limits, legs, hour, day.forecast)
    })
}

// Everyone answers again for just those days of this trip that aren't over, haven't counted the
// leaver and expected them, whatever anyone's limits are. Those are kept, and so is all else that
// was decided.
pub spec fn asks_again_without(
  before: State,
  after: State,
  trip_id: Str,
  leaver_id: Str,
  now: Moment,
) -> Bool {
  identical(after.limits, before.limits)
    and (every key: (Text, Date) {
      if key.0 == trip_id
          and before.days.row(key) is some(was)
          and now < was.ends
          and not was.counted.has(leaver_id)
          and not was.sitting_out.has(leaver_id) {
        after.days.row(key) is some(day)
          and day.answered.is_empty()
          and day == Day { ..was, answered: day.answered, has_shrunk: day.has_shrunk }
      } else {
        identical(after.days.row(key), before.days.row(key))
      }
    })
}

// It's none if that hour is blank, as they all are on a day that nobody has touched.
pub spec fn saved_wind(db: State, trip_id: Str, date: Date, hour: Int) -> Knots? {
  day = try db.days.row((trip_id, date))
  try day.forecast.get(hour)
}

// It's the wind that the guide typed in for that day, and is blank if they haven't.
pub spec fn shows_the_forecast(db: State, trip_id: Str, date: Date, shown: [Knots?]) -> Bool {
  day = db.days.row((trip_id, date)) else return every wind in shown { wind is none }
  shown == day.forecast
}

// By the trip's clocks, this hour of this day hasn't begun yet.
pub spec fn is_to_come(trip: Trip, date: Date, hour: Int, now: Moment) -> Bool {
  zone = tzdata.load(trip.zone) else return false
  local = zone.to_local(now)
  local.date < date or (local.date == date and local.time.hour < hour)
}

// By the trip's clocks, this minute of this day has begun.
pub spec fn has_come(trip: Trip, date: Date, minute: Int, now: Moment) -> Bool {
  zone = tzdata.load(trip.zone) else return false
  local = zone.to_local(now)
  local.date > date or (local.date == date and local.time.hour * 60 + local.time.minute >= minute)
}

pub spec fn saved_route(db: State, trip_id: Str, id: Str) -> Route? {
  row = try db.routes.row((trip_id, id))
  Route { name: row.name, legs: row.legs, stops: row.stops }
}

// What's shown is one of this trip's routes, as it's saved now.
pub spec fn is_saved_route(db: State, trip_id: Str, shown: SavedRoute) -> Bool {
  db.routes.row((trip_id, shown.id)) is some(route)
    and shown.route.name == route.name
    and shown.route.legs == route.legs
    and shown.route.stops == route.stops
}

// Each start on the list is still to come, and has the soonest times that suit everyone on the
// route that it's shown with.
pub spec fn lists_only_what_suits(
  db: State,
  trip_id: Str,
  trip: Trip,
  date: Date,
  now: Moment,
  listing: Listing,
) -> Bool {
  every listed in listing.routes {
    is_saved_route(db, trip_id, listed.saved)
      and not listed.timetables.is_empty()
      and listed.timetables.strictly_sorted((a, b) => a.start < b.start)
      and (every timetable in listed.timetables {
        is_to_come(trip, date, timetable.start, now)
          and is_soonest(db, trip_id, trip, date, listed.saved.route, timetable)
      })
  }
}

// No route or start that could be on the list is left off it.
pub spec fn lists_all_that_suits(
  db: State,
  trip_id: Str,
  trip: Trip,
  date: Date,
  now: Moment,
  listing: Listing,
) -> Bool {
  every id: Text {
    if saved_route(db, trip_id, id) is some(route) {
      every timetable: Timetable {
        if is_to_come(trip, date, timetable.start, now)
            and suits_everyone(db, trip_id, trip, date, route, timetable) {
          any listed in listing.routes {
            listed.saved.id == id
              and (any shown in listed.timetables { shown.start == timetable.start })
          }
        }
      }
    }
  }
}

// The day's plan is this route, as it's saved now, at these times.
pub spec fn is_planned(
  db: State,
  trip_id: Str,
  date: Date,
  saved: SavedRoute,
  timetable: Timetable,
) -> Bool {
  is_saved_route(db, trip_id, saved)
    and db.days.row((trip_id, date))?.plan
      == Plan { route_id: saved.id, start: timetable.start, leaves: timetable.leaves }
}

// Which plan the day has. It has none if the plan's route has been deleted.
pub spec fn plan_number(db: State, trip_id: Str, date: Date) -> Int? {
  day = try db.days.row((trip_id, date))
  picked = try day.plan
  if db.routes.row((trip_id, picked.route_id)) is none { none } else { day.plan_number }
}

// The plan is the one that the guide picked, and is on exactly while it suits everyone. It's left
// out only if there's none, or its route has been deleted.
pub spec fn shows_the_plan(
  db: State,
  trip_id: Str,
  trip: Trip,
  date: Date,
  shown: PlanView?,
) -> Bool {
  picked = db.days.row((trip_id, date))?.plan else return shown is none
  plan = shown else return db.routes.row((trip_id, picked.route_id)) is none
  is_planned(db, trip_id, date, plan.saved, plan.timetable)
    and plan_number(db, trip_id, date) == plan.number
    and plan.is_on == suits_everyone(db, trip_id, trip, date, plan.saved.route, plan.timetable)
}

// The plan's start has passed and it's on hold. These times suit everyone, keep its start and every
// leaving time that has come, and bring no other forward.
pub spec fn could_offer(
  db: State,
  trip_id: Str,
  trip: Trip,
  date: Date,
  now: Moment,
  route: Route,
  planned: Timetable,
  later: Timetable,
) -> Bool {
  has_come(trip, date, planned.start * 60, now)
    and not suits_everyone(db, trip_id, trip, date, route, planned)
    and suits_everyone(db, trip_id, trip, date, route, later)
    and is_no_sooner(later, planned)
    and (every i, leave in planned.leaves {
      later.leaves[i] == leave or not has_come(trip, date, leave, now)
    })
}

// What's offered is the soonest of those, on the plan's route. Nothing is only if there are none.
pub spec fn shows_the_offer(
  db: State,
  trip_id: Str,
  trip: Trip,
  date: Date,
  now: Moment,
  shown: Offer?,
) -> Bool {
  picked = db.days.row((trip_id, date))?.plan else return shown is none
  route = saved_route(db, trip_id, picked.route_id) else return shown is none
  planned = Timetable { start: picked.start, leaves: picked.leaves }
  offer = shown else return every other: Timetable {
    not could_offer(db, trip_id, trip, date, now, route, planned, other)
  }

  offer.saved == SavedRoute { id: picked.route_id, route }
    and could_offer(db, trip_id, trip, date, now, route, planned, offer.timetable)
    and (every other: Timetable {
      if could_offer(db, trip_id, trip, date, now, route, planned, other) {
        is_no_sooner(other, offer.timetable)
      }
    })
}
