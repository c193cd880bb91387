// The guide's list of the routes and start times that suit everyone.
import calls
import time { Date }
import server/backend { Tx, User }
import ../share/paddling { Forecast, Hour, min_paddlers, Timetable }
import ./access { Member }
import ./calendar
import ./itineraries { SavedRoute }
import ./promises
import ./state { State }
import ./timetables

// It has one timetable for each start, in the clock's order.
pub data ListedRoute { saved: SavedRoute, timetables: List<Timetable> }

// It gives no reason for leaving a route out, unless that would have applied to any group.
pub data Listing {
  routes: List<ListedRoute> = [],
  route_count: Int,
  not_forecast: List<Text> = [],  // The routes that the forecast doesn't cover from any start.
  counts_leavers: Bool,
  counts_sitters: Bool,
}

// It's none unless the member is the guide, and the day's list is open.
pub fn of_day(db: State, member: Member, date: Date, now: Moment) -> Listing? {
  claim (result is not none)
    == (member.user_id == member.trip.guide
      and promises.has_list(db, member.trip_id, member.trip, date))

  claim if result is some(found) {
    promises.lists_only_what_suits(db, member.trip_id, member.trip, date, now, found)
  }

  claim if result is some(found) {
    promises.lists_all_that_suits(db, member.trip_id, member.trip, date, now, found)
  }

  day = try db.days.get((member.trip_id, date))
  if not member.is_guide() or not day.has_list_for(member.trip) { return none }
  first = calendar.first_start(member.trip, date, now)
  clock_changes = calendar.clock_changes(member.trip, date)
  tried = itineraries.routes_of(db, member)
    .map(saved => { try_route(db, member, date, saved, first, clock_changes) })

  Listing {
    routes: tried.filter(it => not it.timetables.is_empty()),
    route_count: tried.size,
    not_forecast: not_forecast(tried, day.forecast, first, clock_changes),
    counts_leavers: day.counted.any(id => not member.trip.paddlers.has(id)),
    counts_sitters: member.trip.paddlers.any(id => day.sitting_out.has(id) and day.counted.has(id)),
  }
}

pub fn try_route(
  db: State,
  member: Member,
  date: Date,
  saved: SavedRoute,
  first: Int,
  clock_changes: [Hour],
) -> ListedRoute {
  proved require clock_changes == calendar.clock_changes(member.trip, date)
  claim result.saved == saved and result.timetables.strictly_sorted((a, b) => a.start < b.start)
  claim every timetable in result.timetables {
    timetable.start >= first
      and promises.is_soonest(db, member.trip_id, member.trip, date, saved.route, timetable)
  }

  claim every other: Timetable {
    if other.start >= first
        and promises.suits_everyone(db, member.trip_id, member.trip, date, saved.route, other) {
      any timetable in result.timetables { timetable.start == other.start }
    }
  }

  is_fair = access.fair_hours(db, member, date, saved.route.legs)
  proof access.fair_hours_decide(db, member, date, saved.route, is_fair)
  ListedRoute {
    saved,
    timetables: timetables.from_each_start(saved.route, first, is_fair, clock_changes),
  }
}

fn not_forecast(
  tried: [ListedRoute],
  forecast: Forecast,
  first: Int,
  clock_changes: [Hour],
) -> List<Text> {
  is_forecast = forecast.map(wind => wind is not none)
  tried
    .filter(it => {
      it.timetables.is_empty()
        and timetables.from_each_start(it.saved.route, first, is_forecast, clock_changes).is_empty()
    })
    .map(it => it.saved.route.name)
}

export mutation open(user: User, edit db: State, edit tx: Tx, trip_id: Text, date: Date) {
  // It takes two paddlers, who have all answered. Whoever had left or sat out isn't counted.
  claim if succeeds
      and db.trips.row(trip_id) is some(trip)
      and old db.days.row((trip_id, date))?.is_open != true {
    promises.has_list(db, trip_id, trip, date)
      and db.days.row((trip_id, date)) is some(later)
      and old db.days.row((trip_id, date)) is some(earlier)
      and (every id in later.counted {
        (trip.paddlers.has(id) and not earlier.sitting_out.has(id)) or earlier.counted.has(id)
      })
  }

  guide = access.guide(db, user, trip_id)
  var day = calendar.day_to_change(db, guide, date, tx.now)
  coming = day.coming(guide.trip)
  if coming.size < min_paddlers {
    fail calls.invalid("It takes two paddlers, or the list would show whose limits it had used.")
  }

  if not coming.all(id => day.answered.has(id)) {
    fail calls.invalid("Not everyone has answered yet.")
  }

  if day.is_open { return }
  prove guide.trip.paddlers.count(id => not day.sitting_out.has(id)) == coming.size
  prove every id in guide.trip.paddlers { coming.has(id) == (not day.sitting_out.has(id)) }
  if day.counted.is_empty() { day.regulars = coming }
  day.counted = day.counted + coming.filter(id => not day.counted.has(id))
  day.is_open = true
  day.has_shrunk = false
  db.days.put((trip_id, date), day)
}
