// Who may see and do what. Queries and mutations get their rows from these functions, and don't
// test the user themselves.
import calls
import time { Date }
import server/backend { User }
import server/private_rows
import ../share/paddling { hours_in_day, Leg, Limits, Timetable }
import ./calendar
import ./itineraries { Route }
import ./matching
import ./promises
import ./state { State, Trip }
import ./timetables

// A trip, as it's known to someone who is on it. Only this module can make one.
pub check Member { pub readonly trip_id: Text, pub readonly trip: Trip, pub readonly user_id: Text }

pub fn Member.is_guide(self) -> Bool { @trip.guide == @user_id }

pub fn Member.invitation(self) -> Text? {
  if @is_guide() { @trip.invitation } else { none }
}

// A stranger gets the same answer as they would for a trip that doesn't exist.
pub fn member(db: State, user: User, trip_id: Str) -> Member {
  claim if succeeds {
    result.user_id == user.id and result.trip_id == trip_id and db.trips.row(trip_id) == result.trip
  }

  claim succeeds
    == (db.trips.row(trip_id) is some(saved)
      and (saved.guide == user.id or saved.paddlers.has(user.id)))

  if db.trips.get(trip_id) is some(trip) and trip.includes(user.id) {
    return Member { trip_id, trip, user_id: user.id }
  }

  fail calls.not_found("That trip has been deleted, or you aren't on it.")
}

// The user's trips, newest first.
pub fn memberships(db: State, user: User) -> List<Member> {
  claim if succeeds {
    every found in result {
      db.trips.row(found.trip_id) == found.trip and promises.is_on_trip(db, found.trip_id, user.id)
    }
  }

  db.trips.all_with_key(it => it.member, user.id).reversed().keys().map(id => member(db, user, id))
}

pub fn guide(db: State, user: User, trip_id: Str) -> Member {
  found = member(db, user, trip_id)
  if not found.is_guide() { fail calls.forbidden("Only the trip's guide can do that.") }
  found
}

pub fn paddler(db: State, user: User, trip_id: Str) -> Member {
  found = member(db, user, trip_id)
  if found.is_guide() {
    fail calls.forbidden("That's for the paddlers, and not their guide.")
  }

  found
}

// The trip that a link leads to, and its id. Whoever has the link may join.
pub fn invited_trip(db: State, code: Str) -> (Text, Trip) {
  db.trips.find(it => it.invitation, code)
    else fail calls.not_found("That link no longer works. Ask your guide for a new one.")
}

// The limits that the member has given for a day.
pub fn own_limits(db: State, member: Member, date: Date) -> Limits? {
  claim result == promises.saved_limits(db, member.trip_id, date, member.user_id)
  claim if result is not none {
    db.limits.row((member.trip_id, date, member.user_id))?.owner == member.user_id
  }

  limits_of(db, member.trip_id, date, member.user_id)
}

// How many times the member has sent limits for a day.
pub fn own_send_count(db: State, member: Member, date: Date) -> Int {
  claim result == promises.send_count(db, member.trip_id, date, member.user_id)

  stored = db.limits.get((member.trip_id, date, member.user_id)) else return 0
  stored.read(private_rows.read_as(member.user_id))?.send_count else 0
}

// For each hour, whether the whole group could be afloat on these legs. This is the only use that's
// ever made of other people's limits.
pub fn fair_hours(db: State, member: Member, date: Date, legs: [Leg]) -> List<Bool> {
  // An hour is fair exactly when it suits everyone, including any leaver who was counted.
  claim result.size == hours_in_day
  claim every hour, is_fair in result {
    is_fair == promises.all_allow_hour(db, member.trip_id, member.trip, date, legs, hour)
  }

  if db.days.get((member.trip_id, date)) is some(day) and day.has_list_for(member.trip) {
    answers = day.counted.map(id => limits_of(db, member.trip_id, date, id))
    return matching.fair_hours(answers, legs, day.forecast)
  }

  List.filled(hours_in_day, false)
}

// So a timetable suits everyone exactly when it keeps to those hours.
pub proof fn fair_hours_decide(
  db: State,
  member: Member,
  date: Date,
  route: Route,
  is_fair: [Bool],
) {
  require is_fair.size == hours_in_day
  require every hour, fair in is_fair {
    fair == promises.all_allow_hour(db, member.trip_id, member.trip, date, route.legs, hour)
  }

  claim every timetable: Timetable {
    promises.suits_everyone(db, member.trip_id, member.trip, date, route, timetable)
      == timetables.works(route, timetable, is_fair, calendar.clock_changes(member.trip, date))
  } by {
    prove if timetable.leaves.size == route.stops.size {
      promises.sets_off(timetable, 0) < promises.lands(route, timetable, 0)
    }
  }
}

fn limits_of(db: State, trip_id: Str, date: Date, paddler_id: Str) -> Limits? {
  stored = try db.limits.get((trip_id, date, paddler_id))
  stored.read(private_rows.read_as(paddler_id))?.limits
}
