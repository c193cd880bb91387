// The rules that every change has to follow, whichever mutation, job or sign-up made it. A change
// that breaks one isn't saved, and each `proved require` shows that no change ever does.
part of state

pub State is saved_state.Stored {
  keeps_members = true
  keeps_jobs = true
  staff_role = Role.staff.rank()  // The lowest rank for an export that takes `Staff`.

  fn rules(before: State, after: State, edit tx: saved_state.Tx) {
    // A new table won't compile until it's listed here.
    State { names, trips, routes, days, limits } = after
    (user_id, time) = (copy tx.user_id, tx.now)

    own_name = names.all_changes(before.names, (id, _, _) => id == user_id)
    tx.guard_rule(
      "only staff can set someone else's name",
      own_name or tx.role >= Role.staff.rank(),
    )

    kept_trips = tx.keeps_rule(
      "a trip is its guide's, for good",
      trips.all_changes(before.trips, (_, was, now) => may_change_trip(user_id, was, now)),
    )
    proved require kept_trips

    // This looks only at new trips, so that a guide who already has more can keep them.
    kept_few = tx.keeps_rule(
      "a new trip leaves its guide with 20 at most",
      trips.all_new_values(
        before.trips,
        trip => trip.guide,
        guide => trips.count_by(it => it.guide, guide) <= max_trips,
      ),
    )
    proved require kept_few

    kept_paddlers = tx.keeps_rule(
      "people join by themselves, and only they or the guide take them off",
      trips.all_changes(before.trips, (_, was, now) => may_change_paddlers(user_id, was, now)),
    )
    proved require kept_paddlers

    // Otherwise one person could pass for the two that a list takes.
    kept_apart = tx.keeps_rule(
      "nobody is on a trip twice",
      trips.all_changes(before.trips, (_, was, now) => has_repeat(was) or not has_repeat(now)),
    )
    proved require kept_apart

    kept_routes = tx.keeps_rule(
      "only the guide changes a trip's routes",
      routes.all_changes(before.routes, (key, _, _) => before.is_guide(user_id, key.0)),
    )
    proved require kept_routes

    kept_days = tx.keeps_rule(
      "only the guide gives a forecast, opens the list or plans",
      days.all_changes(before.days, (key, was, now) => {
        before.is_guide(user_id, key.0) or is_paddlers_change(was, now)
      }),
    )
    proved require kept_days

    // So a new forecast, route or answer never moves the times that people have arranged around.
    only_days = trips.all_changes(before.trips, (_, _, _) => false)
      and routes.all_changes(before.routes, (_, _, _) => false)
      and limits.all_changes(before.limits, (_, _, _) => false)

    kept_plans = tx.keeps_rule(
      "a plan never changes along with anything else",
      days.all_changes(before.days, (_, was, now) => may_change_plan(only_days, was, now)),
    )
    proved require kept_plans

    // So a screen that's behind can't take a newer plan for the one that it shows.
    kept_numbers = tx.keeps_rule(
      "each new plan has a number that no earlier one had",
      days.all_changes(before.days, (_, was, now) => may_number_plan(was, now)),
    )
    proved require kept_numbers

    kept_in_time = tx.keeps_rule(
      "nothing is changed for a day that's over",
      days.all_changes(before.days, (_, was, now) => is_in_time(time, was, now)),
    )
    proved require kept_in_time

    kept_limits = tx.keeps_rule(
      "a paddler gives only their own limits, and in time",
      limits.all_changes(before.limits, (key, _, now) => {
        now is none or (now?.owner == user_id and after.may_answer(user_id, time, key))
      }),
    )
    proved require kept_limits

    kept_answers = tx.keeps_rule(
      "nobody has answered until they send their limits",
      days.all_changes(before.days, (key, was, now) => {
        may_mark_answered(user_id, limits.has((key.0, key.1, user_id)), was, now)
      }),
    )
    proved require kept_answers

    kept_choice = tx.keeps_rule(
      "only a paddler's own choice sits them out, or brings them back",
      days.all_changes(
        before.days,
        (key, was, now) => may_change_sitters(user_id, trips.get(key.0), was, now),
      ),
    )
    proved require kept_choice

    kept_list = tx.keeps_rule(
      "whose limits count changes only after everyone has answered afresh",
      days.all_changes(before.days, (key, was, now) => may_change_list(trips.get(key.0), was, now)),
    )
    proved require kept_list

    kept_regulars = tx.keeps_rule(
      "a day's regulars were coming for the whole of each list",
      days.all_changes(
        before.days,
        (key, was, now) => may_change_regulars(before.trips.get(key.0), was, now),
      ),
    )
    proved require kept_regulars

    kept_newcomers = tx.keeps_rule(
      "a newcomer closes every list of a day that isn't over",
      trips.all_changes(before.trips, (id, was, now) => {
        not has_newcomer(was, now) or not after.has_open_list(id, time)
      }),
    )
    proved require kept_newcomers

    kept_returns = tx.keeps_rule(
      "coming after all closes the day's list",
      days.all_changes(
        before.days,
        (_, was, now) => not has_return(was, now) or now?.is_open != true,
      ),
    )
    proved require kept_returns

    // Opening a list counts all who are coming. So with these two, it counts all who were coming
    // when any of them last answered.
    kept_company = tx.keeps_rule(
      "answers stand only while all who were coming are still on the trip, or are counted",
      trips.all_changes(before.trips, (id, was, now) => after.keeps_company(id, time, was, now)),
    )
    proved require kept_company

    kept_sitters = tx.keeps_rule(
      "answers stand when someone sits out only if the day has counted them",
      days.all_changes(before.days, (_, was, now) => may_keep_answers(was, now)),
    )
    proved require kept_sitters

    kept_until_over = tx.keeps_rule(
      "a day and its limits stay until it's over, or its trip is deleted",
      days.all_changes(before.days, (key, was, now) => {
        now is not none or not trips.has(key.0) or (was is some(day) and day.ends <= time)
      })
        and limits.all_changes(before.limits, (key, _, now) => {
          now is not none or not days.has((key.0, key.1))
        }),
    )
    proved require kept_until_over

    kept_nothing_behind = tx.keeps_rule(
      "limits go with their day, and everything goes with its trip",
      days.all_changes(
        before.days,
        (key, _, now) => now is not none or limits.count_under(key) == 0,
      )
        and trips.all_changes(before.trips, (id, _, now) => {
          now is not none
            or (routes.count_under(id) == 0
              and days.count_under(id) == 0
              and limits.count_under(id) == 0)
        }),
    )
    proved require kept_nothing_behind
  }
}

// In what follows, `was` is none for a row that's being added, and `now` for one that's being
// removed.

fn State.is_guide(self, user_id: Str, trip_id: Str) -> Bool {
  @trips.get(trip_id)?.guide == user_id
}

fn may_change_trip(user_id: Str, was: Trip?, now: Trip?) -> Bool {
  earlier = was else return now?.guide == user_id
  later = now else return earlier.guide == user_id
  later.guide == earlier.guide
    and later.zone == earlier.zone
    and (earlier.guide == user_id
      or (later.name == earlier.name and later.invitation == earlier.invitation))
}

fn may_change_paddlers(user_id: Str, was: Trip?, now: Trip?) -> Bool {
  later = now else return true
  earlier = was else return later.paddlers.is_empty()
  is_guide = later.guide == user_id
  later.paddlers.all(id => earlier.paddlers.has(id) or (id == user_id and not is_guide))
    and earlier.paddlers.all(id => later.paddlers.has(id) or id == user_id or is_guide)
}

fn has_repeat(row: Trip?) -> Bool {
  row is some(trip) and trip.paddlers.any(id => trip.paddlers.count(other => other == id) > 1)
}

fn has_newcomer(was: Trip?, now: Trip?) -> Bool {
  was is some(earlier)
    and now is some(later)
    and later.paddlers.any(id => not earlier.paddlers.has(id))
}

fn State.has_open_list(self, trip_id: Str, time: Moment) -> Bool {
  @days.all().under(trip_id).values().any(day => day.is_open and time < day.ends)
}

fn State.keeps_company(self, trip_id: Str, time: Moment, was: Trip?, now: Trip?) -> Bool {
  earlier = was else return true
  later = now else return true
  @days.all().under(trip_id).values().all(day => {
    day.ends <= time
      or day.answered.is_empty()
      or earlier.paddlers.all(
        id => later.paddlers.has(id) or day.counted.has(id) or day.sitting_out.has(id)
      )
  })
}

fn is_sitting_out(row: Day?, id: Str) -> Bool { row is some(day) and day.sitting_out.has(id) }

fn may_change_sitters(user_id: Str, trip: Trip?, was: Day?, now: Day?) -> Bool {
  later = now else return true
  is_paddler = trip is some(current) and current.paddlers.has(user_id)
  if not later.sitting_out.all(id => is_sitting_out(was, id) or (id == user_id and is_paddler)) {
    return false
  }

  earlier = was else return true
  earlier.sitting_out.all(id => later.sitting_out.has(id) or id == user_id)
}

fn has_return(was: Day?, now: Day?) -> Bool {
  was is some(earlier) and earlier.sitting_out.any(id => not is_sitting_out(now, id))
}

fn may_keep_answers(was: Day?, now: Day?) -> Bool {
  later = now else return true
  later.answered.is_empty()
    or later.sitting_out.all(id => is_sitting_out(was, id) or later.counted.has(id))
}

// Whether this leaves alone all that's for the guide to decide. Removing a day has its own rule.
fn is_paddlers_change(was: Day?, now: Day?) -> Bool {
  later = now else return true
  if later.plan != was?.plan or (later.is_open and was?.is_open != true) { return false }
  earlier = was else return later.forecast.all(wind => wind is none)
  later.forecast == earlier.forecast
}

fn may_change_plan(only_days: Bool, was: Day?, now: Day?) -> Bool {
  later = now else return true
  earlier = was else return later.plan is none
  later.plan == earlier.plan
    or (only_days and later == Day { ..earlier, plan: later.plan, plan_number: later.plan_number })
}

fn may_number_plan(was: Day?, now: Day?) -> Bool {
  later = now else return true
  earlier = was else return true
  if later.plan is none or later.plan == earlier.plan {
    later.plan_number == earlier.plan_number
  } else {
    later.plan_number > earlier.plan_number
  }
}

fn is_in_time(time: Moment, was: Day?, now: Day?) -> Bool {
  later = now else return true
  time < later.ends and (was is none or was?.ends == later.ends)
}

fn State.may_answer(self, user_id: Str, time: Moment, key: (Text, Date, Text)) -> Bool {
  (trip_id, date, paddler) = key
  paddler == user_id
    and @trips.get(trip_id) is some(trip)
    and trip.paddlers.has(paddler)
    and @days.get((trip_id, date)) is some(day)
    and time < day.ends
}

fn may_mark_answered(user_id: Str, has_limits: Bool, was: Day?, now: Day?) -> Bool {
  later = now else return true
  later.answered.all(id => {
    (was is some(earlier) and earlier.answered.has(id)) or (id == user_id and has_limits)
  })
}

// If two lists differed by one paddler's limits and nothing else, the guide could compare them.
fn may_change_list(trip: Trip?, was: Day?, now: Day?) -> Bool {
  later = now else return true
  earlier = was else return not later.is_open and later.counted.is_empty()
  match (earlier.is_open, later.is_open) {
    (false, true) => trip is some(current)
      and later.has_list_for(current)
      and earlier.counted.all(id => later.counted.has(id))
    (true, false) => later.answered.is_empty() and later.counted == earlier.counted
    else => later.counted == earlier.counted
  }
}

// Someone who was away for part of a list couldn't have caused what happened to it then.
fn may_change_regulars(trip_before: Trip?, was: Day?, now: Day?) -> Bool {
  later = now else return true
  earlier = was else return later.regulars.is_empty()
  match (earlier.is_open, later.is_open) {
    (false, true) if earlier.counted.is_empty() => later.regulars == later.counted
    (true, false) => trip_before is some(trip)
      and later.regulars.all(id => earlier.regulars.has(id) and earlier.coming(trip).has(id))
    else => later.regulars == earlier.regulars
  }
}
