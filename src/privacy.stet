// Proves that no single reply tells who was cautious. Each public function makes the same call on
// two versions of the saved data, and claims that the replies are the same. Nothing calls this
// code.
import calls { Edit, Seen }
import time { Date }
import server/backend { Now, Tx, User }
import server/private_rows
import server/private_rows { Private }
import ../share/paddling { hours_in_day, Leg, Limits, Timetable }
import ./access { Member }
import ./agenda
import ./answers
import ./calendar { When }
import ./days
import ./group
import ./itineraries { Route, SavedRoute }
import ./listing
import ./plans { Offer }
import ./promises { all_allow_hour, saved_limits, send_count }
import ./rest_days
import ./state { Answer, Day, State }

// Every export that reads limits, with its arguments. main.stet claims that there's no other.
pub type Call =
  | day(trip_id: Text, when: When)
  | today(trip_id: Text)
  | agenda
  | choose(
    trip_id: Text,
    date: Date,
    shown_plan: Seen<Int?>,
    seen: Seen<SavedRoute>,
    timetable: Timetable,
  )
  | wait_longer(trip_id: Text, date: Date, seen: Seen<Offer>)
  | answer(trip_id: Text, date: Date, seen: Seen<Int>, change: Edit<Limits?>)

// If two paddlers had given each other's limits, nobody else could tell. That goes for any two who
// are coming, and for any two who were counted, even if they've left or sat out.
pub fn swapped_limits_change_no_reply(
  user: User,
  edit db: State,
  edit tx: Tx,
  now: Now,
  call: Call,
  trip_id: Text,
  date: Date,
  ann: Text,
  bo: Text,
) -> ProofOnly<Bool> fails nothing {
  claim result

  trip = db.trips.get(trip_id) else return proof_only(true)
  day = db.days.get((trip_id, date)) else return proof_only(true)
  are_coming = [ann, bo].all(id => trip.paddlers.has(id) and not day.sitting_out.has(id))
  are_counted = day.counted.has(ann) and day.counted.has(bo)
  if user.id == ann or user.id == bo or not (are_coming or are_counted) { return proof_only(true) }

  before = copy db
  set_limits(edit db, trip_id, date, ann, limits_of(before, trip_id, date, bo))
  set_limits(edit db, trip_id, date, bo, limits_of(before, trip_id, date, ann))
  replies_alike(user, before, db, edit tx, now, call)
}

// Until there's a list, nobody else can tell anything about what a paddler has said. Nor can they
// afterwards, if that paddler left or sat out before they were counted.
pub fn uncounted_limits_change_no_reply(
  user: User,
  edit db: State,
  edit tx: Tx,
  now: Now,
  call: Call,
  trip_id: Text,
  date: Date,
  ann: Text,
  limits: Limits?,
) -> ProofOnly<Bool> fails nothing {
  claim result

  trip = db.trips.get(trip_id) else return proof_only(true)
  day = db.days.get((trip_id, date)) else return proof_only(true)
  coming = trip.paddlers.filter(id => not day.sitting_out.has(id))
  has_list = day.is_open and coming.size >= 2 and coming.all(id => day.answered.has(id))
  if user.id == ann or (has_list and day.counted.has(ann)) { return proof_only(true) }

  before = copy db
  set_limits(edit db, trip_id, date, ann, limits)
  replies_alike(user, before, db, edit tx, now, call)
}

// If a paddler who is shown as having answered sends the same limits again, nobody else can tell.
pub fn sending_again_changes_no_reply(
  user: User,
  edit db: State,
  edit tx: Tx,
  now: Now,
  call: Call,
  trip_id: Text,
  date: Date,
  ann: User,
  seen: Seen<Int>,
) -> ProofOnly<Bool> fails nothing {
  claim result

  day = db.days.get((trip_id, date)) else return proof_only(true)
  if user.id == ann.id or not day.answered.has(ann.id) { return proof_only(true) }

  before = copy db
  given = limits_of(db, trip_id, date, ann.id)
  _ = outcome(() => answers.send(ann, edit db, edit tx, trip_id, date, seen, Edit.of(given, given)))
  replies_alike(user, before, db, edit tx, now, call)
}

pub type Departure =
  | removed(paddler_id: Text)
  | left(paddler: User)
  | sat_out(paddler: User, date: Date)

// While two paddlers are coming, someone's going or sitting out changes no open list, plan or
// offer. So a guide can't find the cautious one by removing people, or by seeing who stays ashore.
pub fn departure_changes_no_list(
  guide: User,
  edit db: State,
  edit tx: Tx,
  now: Now,
  trip_id: Text,
  when: When,
  departure: Departure,
) -> ProofOnly<Bool> fails nothing {
  claim result

  before = copy db
  :replied(earlier) =
    outcome(() => days.get(guide, db, now, trip_id, when)) else return proof_only(true)
  list = earlier.listing else return proof_only(true)
  depart(guide, edit db, edit tx, trip_id, earlier.date, departure)
  :replied(later) =
    outcome(() => days.get(guide, db, now, trip_id, when)) else return proof_only(false)
  if later.paddlers.count(it => not it.is_sitting_out) < 2 { return proof_only(true) }
  if outcome(() => access.member(before, guide, trip_id)) is :replied(was)
      and outcome(() => access.member(db, guide, trip_id)) is :replied(is_now) {
    prove later.date == earlier.date
    prove db.days.row((trip_id, earlier.date)) is some(day)
      and later.paddlers.count(it => not it.is_sitting_out)
        == later.paddlers.count(it => not day.sitting_out.has(it.id))
    prove db.days.row((trip_id, earlier.date)) is some(day)
      and later.paddlers.count(it => not day.sitting_out.has(it.id))
        == later.paddlers.map(it => it.id).count(id => not day.sitting_out.has(id))
    prove promises.has_list(db, trip_id, is_now.trip, earlier.date)
    prove is_same_day(before, was, db, is_now, earlier.date)
    proof same_list(before, was, db, is_now, earlier.date, now)
    proof same_plan(before, was, db, is_now, earlier.date)
    proof same_offer(before, was, db, is_now, earlier.date, now)
  }

  proof_only(
    later.listing?.routes == list.routes
      and later.plan == earlier.plan
      and later.offer == earlier.offer
  )
}

// Whatever happens, a day that had a list still counts the same people, and waits for nobody.
fn depart(
  guide: User,
  edit db: State,
  edit tx: Tx,
  trip_id: Text,
  listed: Date,
  departure: Departure,
) {
  proved require db.trips.row(trip_id) is some(trip)
    and promises.has_list(db, trip_id, trip, listed)
  claim identical(db.routes, old db.routes) and identical(db.limits, old db.limits)
  claim old db.trips.row(trip_id) is some(was)
    and db.trips.row(trip_id) is some(trip)
    and trip.guide == was.guide
    and identical(trip.zone, was.zone)

  claim old db.days.row((trip_id, listed)) is some(was)
    and db.days.row((trip_id, listed)) is some(day)
    and identical(day, Day { ..was, answered: day.answered, sitting_out: day.sitting_out })

  claim db.trips.row(trip_id) is some(trip)
    and db.days.row((trip_id, listed)) is some(day)
    and (every id in trip.paddlers {
      day.sitting_out.has(id) or (day.answered.has(id) and day.counted.has(id))
    })

  _ = outcome(() => match departure {
    :removed(paddler_id) => group.remove(guide, edit db, edit tx, trip_id, paddler_id)
    :left(paddler) => group.leave(paddler, edit db, edit tx, trip_id)
    :sat_out(paddler, date) => rest_days.sit_out(paddler, edit db, edit tx, trip_id, date)
  })
}

fn limits_of(db: State, trip_id: Str, date: Date, paddler_id: Str) -> Limits? {
  claim result == saved_limits(db, trip_id, date, paddler_id)

  stored = try db.limits.get((trip_id, date, paddler_id))
  stored.read(private_rows.read_as(paddler_id))?.limits
}

fn set_limits(edit db: State, trip_id: Str, date: Date, paddler_id: Str, given: Limits?) {
  // If this did nothing, the proofs above would pass, and say nothing.
  claim saved_limits(db, trip_id, date, paddler_id) == given

  if given is some(limits) {
    db.limits.put((trip_id, date, paddler_id), Private(paddler_id, Answer { limits }))
  } else {
    db.limits.remove((trip_id, date, paddler_id))
  }
}

// The two differ only in other people's limits, and the same hours suit everyone in both.
spec fn looks_alike(db: State, other: State, viewer_id: Str) -> Bool {
  identical(db.names, other.names)
    and identical(db.trips, other.trips)
    and identical(db.routes, other.routes)
    and identical(db.days, other.days)
    and (every trip_id: Text {
      every date: Date {
        saved_limits(db, trip_id, date, viewer_id) == saved_limits(other, trip_id, date, viewer_id)
          and send_count(db, trip_id, date, viewer_id)
            == send_count(other, trip_id, date, viewer_id)
          and suits_alike(db, other, trip_id, date)
      }
    })
}

spec fn suits_alike(db: State, other: State, trip_id: Str, date: Date) -> Bool {
  trip = db.trips.row(trip_id) else return true
  every legs: List<Leg> {
    every hour in 0..hours_in_day {
      all_allow_hour(db, trip_id, trip, date, legs, hour)
        == all_allow_hour(other, trip_id, trip, date, legs, hour)
    }
  }
}

// So a reply tells nothing about other people's limits, apart from which hours suit everyone.
fn replies_alike(
  user: User,
  db: State,
  other: State,
  edit tx: Tx,
  now: Now,
  call: Call,
) -> ProofOnly<Bool> fails nothing {
  proved require looks_alike(db, other, user.id)
  claim result

  // allow(lost-edit): A mutation is only tried, to see what it would reply.
  var first = copy db, second = copy other
  match call {
    :day(trip_id, when) => day_alike(user, db, other, now, trip_id, when)
    :today(trip_id) => today_alike(user, db, other, now, trip_id)
    :agenda => agenda_alike(user, db, other, now)
    :choose(trip_id, date, shown_plan, seen, timetable) => choice_alike(
      user,
      edit first,
      edit second,
      edit tx,
      trip_id,
      date,
      shown_plan,
      seen,
      timetable,
    )
    :wait_longer(trip_id, date, seen) =>
      waiting_alike(user, edit first, edit second, edit tx, trip_id, date, seen)
    :answer(trip_id, date, seen, change) =>
      answer_alike(user, edit first, edit second, edit tx, trip_id, date, seen, change)
  }
}

fn day_alike(
  user: User,
  db: State,
  other: State,
  now: Now,
  trip_id: Text,
  when: When,
) -> ProofOnly<Bool> {
  proved require looks_alike(db, other, user.id)
  claim result

  if outcome(() => access.member(db, user, trip_id)) is :replied(member) {
    date = calendar.date_of(member.trip, when, now)
    proof same_list(db, member, other, member, date, now)
    proof same_plan(db, member, other, member, date)
    proof same_offer(db, member, other, member, date, now)
  }

  here = outcome(() => days.get(user, db, now, trip_id, when))
  there = outcome(() => days.get(user, other, now, trip_id, when))
  proof_only(identical(here, there))
}

fn today_alike(user: User, db: State, other: State, now: Now, trip_id: Text) -> ProofOnly<Bool> {
  proved require looks_alike(db, other, user.id)
  claim result

  here = outcome(() => agenda.today(user, db, now, trip_id))
  there = outcome(() => agenda.today(user, other, now, trip_id))
  proof_only(identical(here, there))
}

fn agenda_alike(user: User, db: State, other: State, now: Now) -> ProofOnly<Bool> {
  proved require looks_alike(db, other, user.id)
  claim result

  prove every member: Member {
    every date: Date {
      if db.trips.row(member.trip_id) == member.trip {
        identical(plans.of_day(db, member, date), plans.of_day(other, member, date))
      }
    }
  }

  here = outcome(() => agenda.mine(user, db, now))
  there = outcome(() => agenda.mine(user, other, now))
  proof_only(identical(here, there))
}

fn choice_alike(
  user: User,
  edit db: State,
  edit other: State,
  edit tx: Tx,
  trip_id: Text,
  date: Date,
  shown_plan: Seen<Int?>,
  seen: Seen<SavedRoute>,
  timetable: Timetable,
) -> ProofOnly<Bool> {
  proved require looks_alike(db, other, user.id)
  claim result

  if outcome(() => access.member(db, user, trip_id)) is :replied(member) {
    proof same_hours(db, member, other, member, date)
    prove every id: Text {
      identical(itineraries.get(db, member, id), itineraries.get(other, member, id))
    }

    prove every route: Route {
      every earliest: Timetable {
        identical(
          plans.soonest(db, member, date, route, earliest),
          plans.soonest(other, member, date, route, earliest),
        )
      }
    }
  }

  here =
    outcome(() => plans.choose(user, edit db, edit tx, trip_id, date, shown_plan, seen, timetable))
  there = outcome(
    () => plans.choose(user, edit other, edit tx, trip_id, date, shown_plan, seen, timetable)
  )
  proof_only(identical(here, there) and identical(db.days, other.days))
}

fn waiting_alike(
  user: User,
  edit db: State,
  edit other: State,
  edit tx: Tx,
  trip_id: Text,
  date: Date,
  seen: Seen<Offer>,
) -> ProofOnly<Bool> {
  proved require looks_alike(db, other, user.id)
  claim result

  if outcome(() => access.member(db, user, trip_id)) is :replied(member) {
    proof same_offer(db, member, other, member, date, tx.now)
  }

  here = outcome(() => plans.wait_longer(user, edit db, edit tx, trip_id, date, seen))
  there = outcome(() => plans.wait_longer(user, edit other, edit tx, trip_id, date, seen))
  proof_only(identical(here, there) and identical(db.days, other.days))
}

fn answer_alike(
  user: User,
  edit db: State,
  edit other: State,
  edit tx: Tx,
  trip_id: Text,
  date: Date,
  seen: Seen<Int>,
  change: Edit<Limits?>,
) -> ProofOnly<Bool> {
  proved require looks_alike(db, other, user.id)
  claim result

  here = outcome(() => answers.send(user, edit db, edit tx, trip_id, date, seen, change))
  there = outcome(() => answers.send(user, edit other, edit tx, trip_id, date, seen, change))
  proof_only(identical(here, there) and identical(db.days, other.days))
}

// A refusal could give something away too.
type Outcome<T, E> = replied(T) | refused(E)

fn outcome<T, E>(call: fn() -> T fails E) -> Outcome<T, E> {
  :replied(call() catch refusal { return :refused(refusal) })
}

// The rest are steps in the proofs above.

// The routes, the forecast, the plan and the hours that are fair for any legs are the same in both.
spec fn is_same_day(db: State, member: Member, other: State, again: Member, date: Date) -> Bool {
  member.trip_id == again.trip_id
    and member.trip.zone == again.trip.zone
    and member.is_guide() == again.is_guide()
    and identical(db.routes, other.routes)
    and identical(
      db.days.row((member.trip_id, date))?.forecast,
      other.days.row((member.trip_id, date))?.forecast,
    )
    and identical(
      db.days.row((member.trip_id, date))?.plan,
      other.days.row((member.trip_id, date))?.plan,
    )
    and db.days.row((member.trip_id, date))?.plan_number
      == other.days.row((member.trip_id, date))?.plan_number
    and (every legs: List<Leg> {
      every hour in 0..hours_in_day {
        all_allow_hour(db, member.trip_id, member.trip, date, legs, hour)
          == all_allow_hour(other, again.trip_id, again.trip, date, legs, hour)
      }
    })
}

proof fn same_hours(db: State, member: Member, other: State, again: Member, date: Date) {
  require is_same_day(db, member, other, again, date)
  claim every legs: List<Leg> {
    identical(
      access.fair_hours(db, member, date, legs),
      access.fair_hours(other, again, date, legs),
    )
  }
}

proof fn same_plan(db: State, member: Member, other: State, again: Member, date: Date) {
  require is_same_day(db, member, other, again, date)
  claim identical(plans.of_day(db, member, date), plans.of_day(other, again, date))

  same_hours(db, member, other, again, date)
}

proof fn same_offer(
  db: State,
  member: Member,
  other: State,
  again: Member,
  date: Date,
  now: Moment,
) {
  require is_same_day(db, member, other, again, date)
  claim identical(plans.offer(db, member, date, now), plans.offer(other, again, date, now))

  same_hours(db, member, other, again, date)
  same_plan(db, member, other, again, date)
}

proof fn same_list(
  db: State,
  member: Member,
  other: State,
  again: Member,
  date: Date,
  now: Moment,
) {
  require is_same_day(db, member, other, again, date)
  claim if listing.of_day(db, member, date, now) is some(here)
      and listing.of_day(other, again, date, now) is some(there) {
    here.routes == there.routes
      and here.route_count == there.route_count
      and here.not_forecast == there.not_forecast
  }

  same_hours(db, member, other, again, date)
  spec first = calendar.first_start(member.trip, date, now)
  spec changes = calendar.clock_changes(member.trip, date)
  prove first == calendar.first_start(again.trip, date, now)
  prove identical(changes, calendar.clock_changes(again.trip, date))
  prove identical(itineraries.routes_of(db, member), itineraries.routes_of(other, again))
  prove every saved: SavedRoute {
    identical(
      listing.try_route(db, member, date, saved, first, changes),
      listing.try_route(other, again, date, saved, first, changes),
    )
  }
}
