// The guide's list of the routes and start times that suit everyone.
import calls
import time { Date }
import server/backend { Tx, User }
import ../share/paddling { Hour, Limits }
import ./access { Member }
import ./calendar
import ./itineraries { SavedRoute }
import ./matching
import ./state { Day, min_paddlers, State }

pub data ListedRoute { saved: SavedRoute, starts: List<Hour> }

// It gives no reason for leaving a route out, unless that would have applied to any group.
pub data Listing {
  routes: List<ListedRoute> = [],
  route_count: Int,
  not_forecast: List<Text> = [],  // The routes that the forecast doesn't cover from any start.
  counts_leavers: Bool,
}

// Someone whom only a missing forecast can keep ashore.
const fearless = Limits { wind: 150, from_shore: 200_000, afloat: 1_440 }

// It's none unless the member is the guide, and the day's list is open.
pub fn of_day(db: State, member: Member, date: Date, day: Day, now: Moment) -> Listing? {
  if not member.is_guide() or not day.has_list_for(member.trip) { return none }
  first = calendar.first_start(member.trip, date, now)
  routes = itineraries.routes_of(db, member)
  var listing = Listing {
    route_count: routes.size,
    counts_leavers: day.counted.any(id => not member.trip.paddlers.has(id)),
  }

  for saved in routes {
    legs = saved.route.legs
    starts = access.suitable_starts(db, member, date, legs).filter(hour => hour >= first)
    if not starts.is_empty() {
      listing.routes.push(ListedRoute { saved, starts })
    } else if matching.start_hours([fearless], legs, day.forecast).all(hour => hour < first) {
      listing.not_forecast.push(saved.route.name)
    }
  }

  listing
}

export mutation open(user: User, edit db: State, edit tx: Tx, trip_id: Text, date: Date) {
  guide = access.guide(db, user, trip_id)
  paddlers = guide.trip.paddlers
  var day = calendar.day_to_change(db, guide, date, tx.now)
  if paddlers.size < min_paddlers {
    fail calls.invalid("It takes two paddlers, or the list would show whose limits it had used.")
  }

  if not paddlers.all(id => day.answered.has(id)) {
    fail calls.invalid("Not everyone has answered yet.")
  }

  if day.is_open { return }
  day.counted = day.counted + paddlers.filter(id => not day.counted.has(id))
  day.is_open = true
  db.days.put((trip_id, date), day)
}

// Closes the day's list when someone joins. If only the newcomer answered, the guide would know
// that whatever then went from the list was their doing.
pub fn ask_again(edit db: State, trip_id: Str, date: Date, now: Moment) {
  day = db.days.get((trip_id, date)) else return
  if day.is_open and now < day.ends {
    db.days.put((trip_id, date), Day { ..day, is_open: false, answered: [] })
  }
}
