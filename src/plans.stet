// The route and times that a guide picks from the list, which the whole group is shown.
import calls { Seen }
import time { Date }
import server/backend { Tx, User }
import ../share/paddling { Timetable }
import ./access { Member }
import ./calendar
import ./itineraries { Route, SavedRoute }
import ./promises
import ./state { Day, Plan, State, Trip }
import ./timetables

// `is_on` is false if it has stopped suiting everyone, for whatever reason.
pub data PlanView { number: Int, saved: SavedRoute, timetable: Timetable, is_on: Bool }

// Later times for a plan that's on hold.
pub data Offer { saved: SavedRoute, timetable: Timetable }

// A day has no plan if none has been picked, or if its route has since been deleted.
fn picked(db: State, member: Member, day: Day) -> (SavedRoute, Timetable)? {
  plan = try day.plan
  (try itineraries.get(db, member, plan.route_id), plan.timetable())
}

// The plan is checked each time that it's shown, so no change can leave it on by mistake.
pub fn of_day(db: State, member: Member, date: Date) -> PlanView? {
  claim promises.shows_the_plan(db, member.trip_id, member.trip, date, result)

  day = try db.days.get((member.trip_id, date))
  (saved, timetable) = try picked(db, member, day)
  PlanView {
    number: day.plan_number,
    saved,
    timetable,
    is_on: soonest(db, member, date, saved.route, timetable) == timetable,
  }
}

// It's none unless the member is the guide, and waiting longer would take the plan off hold.
pub fn offer(db: State, member: Member, date: Date, now: Moment) -> Offer? {
  claim member.user_id == member.trip.guide or result is none
  claim if member.user_id == member.trip.guide {
    promises.shows_the_offer(db, member.trip_id, member.trip, date, now, result)
  }

  if not member.is_guide() { return none }
  PlanView { saved, timetable: planned, is_on, .. } = try of_day(db, member, date)
  if is_on or not calendar.has_come(member.trip, date, planned.start * 60, now) { return none }

  // If the soonest timetable puts off a time that has come, so does every other.
  later = try soonest(db, member, date, saved.route, planned)
  if not keeps_the_past(member.trip, date, now, planned, later) { return none }
  Offer { saved, timetable: later }
}

fn keeps_the_past(
  trip: Trip,
  date: Date,
  now: Moment,
  planned: Timetable,
  later: Timetable,
) -> Bool {
  every i, leave in planned.leaves {
    later.leaves.get(i) == leave or not calendar.has_come(trip, date, leave, now)
  }
}

// The soonest timetable that suits everyone, of those that are no earlier than this one.
pub fn soonest(
  db: State,
  member: Member,
  date: Date,
  route: Route,
  earliest: Timetable,
) -> Timetable? {
  claim if result is some(found) {
    promises.suits_everyone(db, member.trip_id, member.trip, date, route, found)
      and promises.is_no_sooner(found, earliest)
  }

  claim every other: Timetable {
    if promises.suits_everyone(db, member.trip_id, member.trip, date, route, other)
        and promises.is_no_sooner(other, earliest) {
      result is some(found) and promises.is_no_sooner(other, found)
    }
  }

  is_fair = access.fair_hours(db, member, date, route.legs)
  proof access.fair_hours_decide(db, member, date, route, is_fair)
  timetables.soonest(route, earliest, is_fair, calendar.clock_changes(member.trip, date))
}

// `shown_plan` is the number of the plan that the guide's screen showed, or none if it showed none.
fn check_same_plan(db: State, guide: Member, day: Day, shown_plan: Seen<Int?>) {
  shown_plan.check_unchanged(
    if picked(db, guide, day) is none { none } else { day.plan_number },
    message: "The plan has changed since this screen showed it, so that wasn't done. Check it, and press again if you still want to.",
  )
}

export mutation choose(
  user: User,
  edit db: State,
  edit tx: Tx,
  trip_id: Text,
  date: Date,
  shown_plan: Seen<Int?>,
  seen: Seen<SavedRoute>,
  timetable: Timetable,
) {
  // It replaces no plan but the one that the screen showed.
  claim fails or shown_plan.value == promises.plan_number(old db, trip_id, date)
  claim promises.changes_one_day(old db, db, trip_id, date)

  // The plan is the route and times that were picked, which are on the list as it is now.
  claim if succeeds and db.trips.row(trip_id) is some(trip) {
    promises.is_planned(db, trip_id, date, seen.value, timetable)
      and promises.is_to_come(trip, date, timetable.start, tx.now)
      and promises.is_soonest(db, trip_id, trip, date, seen.value.route, timetable)
  }

  guide = access.guide(db, user, trip_id)
  day = calendar.day_to_change(db, guide, date, tx.now)
  check_same_plan(db, guide, day, shown_plan)
  saved = itineraries.find(db, guide, seen.value.id)
  seen.check_unchanged(saved)
  if timetable.start < calendar.first_start(guide.trip, date, tx.now) {
    fail calls.invalid("That start has passed.")
  }

  listed = soonest(
    db,
    guide,
    date,
    saved.route,
    timetables.from_start(saved.route, timetable.start),
  ) else fail calls.invalid("That start isn't on the list now. Choose another.")

  if listed != timetable {
    fail calls.invalid("That start has other times now. Check them, and choose again.")
  }

  db.days.put((trip_id, date), day.with_plan(Plan(saved.id, timetable)))
}

export mutation wait_longer(
  user: User,
  edit db: State,
  edit tx: Tx,
  trip_id: Text,
  date: Date,
  seen: Seen<Offer>,
) {
  // The plan is the offer that the guide saw, which was still the offer.
  claim if succeeds and db.trips.row(trip_id) is some(trip) {
    promises.is_planned(db, trip_id, date, seen.value.saved, seen.value.timetable)
      and promises.shows_the_offer(old db, trip_id, trip, date, tx.now, seen.value)
  }

  guide = access.guide(db, user, trip_id)
  day = calendar.day_to_change(db, guide, date, tx.now)
  current = offer(db, guide, date, tx.now) else fail calls.invalid(no_longer_offered)
  seen.check_unchanged(current, message: no_longer_offered)
  db.days.put((trip_id, date), day.with_plan(Plan(current.saved.id, current.timetable)))
}

const no_longer_offered = "Those times are no longer on offer."

export mutation cancel(
  user: User,
  edit db: State,
  edit tx: Tx,
  trip_id: Text,
  date: Date,
  shown_plan: Seen<Int?>,
) {
  // It removes the plan that the screen showed, and no other.
  claim if succeeds {
    shown_plan.value == promises.plan_number(old db, trip_id, date)
      and promises.plan_number(db, trip_id, date) is none
  }

  claim promises.changes_one_day(old db, db, trip_id, date)

  guide = access.guide(db, user, trip_id)
  day = calendar.day_to_change(db, guide, date, tx.now)
  check_same_plan(db, guide, day, shown_plan)
  db.days.put((trip_id, date), Day { ..day, plan: none })
}
