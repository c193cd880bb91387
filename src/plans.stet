// The route and start that a guide picks from the list, which the whole group is shown.
import calls { Seen }
import time { Date }
import server/backend { Tx, User }
import ../share/paddling { Hour }
import ./access { Member }
import ./calendar
import ./itineraries { SavedRoute }
import ./promises
import ./state { Day, Plan, State }

// `is_on` is false if it has stopped suiting everyone, for whatever reason.
pub data PlanView { saved: SavedRoute, start: Hour, is_on: Bool }

// The plan is checked each time that it's shown, so no change can leave it on by mistake.
pub fn of_day(db: State, member: Member, date: Date) -> PlanView? {
  claim promises.shows_the_plan(db, member.trip_id, member.trip, date, result)

  Plan { route_id, start } = try db.days.get((member.trip_id, date))?.plan
  saved = try itineraries.get(db, member, route_id)
  PlanView {
    saved,
    start,
    is_on: access.suitable_starts(db, member, date, saved.route.legs).has(start),
  }
}

export mutation choose(
  user: User,
  edit db: State,
  edit tx: Tx,
  trip_id: Text,
  date: Date,
  seen: Seen<SavedRoute>,
  start: Hour,
) {
  // The plan is the route and start that were picked, which are on the list as it is now.
  claim if succeeds and db.trips.row(trip_id) is some(trip) {
    db.days.row((trip_id, date))?.plan == Plan { route_id: seen.value.id, start }
      and promises.is_to_come(trip, date, start, tx.now)
      and db.routes.row((trip_id, seen.value.id)) is some(route)
      and promises.suits_everyone(db, trip_id, trip, date, route.legs, start)
  }

  guide = access.guide(db, user, trip_id)
  day = calendar.day_to_change(db, guide, date, tx.now)
  saved = itineraries.find(db, guide, seen.value.id)
  seen.check_unchanged(saved)
  if start < calendar.first_start(guide.trip, date, tx.now) {
    fail calls.invalid("That start has passed.")
  }

  if not access.suitable_starts(db, guide, date, saved.route.legs).has(start) {
    fail calls.invalid("That start isn't on the list now. Choose another.")
  }

  db.days.put((trip_id, date), Day { ..day, plan: Plan { route_id: saved.id, start } })
}

export mutation cancel(user: User, edit db: State, edit tx: Tx, trip_id: Text, date: Date) {
  day = calendar.day_to_change(db, access.guide(db, user, trip_id), date, tx.now)
  db.days.put((trip_id, date), Day { ..day, plan: none })
}
