// The rules that every change has to follow, whichever mutation, job or sign-up made it. A change
// that breaks one isn't saved, and each `proved require` shows that no change ever does.
part of state

pub State is saved_state.Stored {
  keeps_members = true
  keeps_jobs = true
  staff_role = Role.staff.rank()  // The lowest rank for an export that takes `Staff`.

  fn rules(before: State, after: State, edit tx: saved_state.Tx) {
    // A new table won't compile until it's listed here.
    State { names, trips, routes, days, limits } = after

    only_own_name = names.all_changes(before.names, (member_id, _, _) => member_id == tx.user_id)
    tx.guard_rule(
      "only staff can set someone else's name",
      only_own_name or tx.role >= Role.staff.rank(),
    )

    guide_runs_trip =
      trips.all_changes(before.trips, (_, was, now) => { may_change_trip(tx.user_id, was, now) })

    kept_trips = tx.keeps_rule("a trip is its guide's, for good", guide_runs_trip)
    proved require kept_trips

    by_choice = trips.all_changes(before.trips, (_, was, now) => {
      may_change_paddlers(tx.user_id, was, now)
    })

    kept_paddlers = tx.keeps_rule(
      "people join by themselves, and only they or the guide take them off",
      by_choice,
    )
    proved require kept_paddlers

    guide_sets_routes = routes.all_changes(before.routes, (key, _, _) => {
      before.trips.get(key.0)?.guide == tx.user_id
    })

    kept_routes = tx.keeps_rule("only the guide changes a trip's routes", guide_sets_routes)
    proved require kept_routes

    guide_runs_day = days.all_changes(before.days, (key, was, now) => {
      before.trips.get(key.0)?.guide == tx.user_id or is_paddlers_change(was, now)
    })

    kept_days =
      tx.keeps_rule("only the guide gives a forecast, opens the list or plans", guide_runs_day)
    proved require kept_days

    in_time = days.all_changes(before.days, (_, was, now) => {
      later = now else return true
      tx.now < later.ends and (was is none or was?.ends == later.ends)
    })

    kept_in_time = tx.keeps_rule("nothing is changed for a day that's over", in_time)
    proved require kept_in_time

    own_limits = limits.all_changes(before.limits, (key, _, now) => {
      saved = now else return true
      (trip_id, date, paddler) = key
      paddler == tx.user_id
        and saved.owner == paddler
        and trips.get(trip_id) is some(trip)
        and trip.paddlers.has(paddler)
        and days.get((trip_id, date)) is some(day)
        and tx.now < day.ends
    })

    kept_limits = tx.keeps_rule("a paddler gives only their own limits, and in time", own_limits)
    proved require kept_limits

    own_answers = days.all_changes(before.days, (key, was, now) => {
      later = now else return true
      later.answered.all(id => {
        (was is some(earlier) and earlier.answered.has(id))
          or (id == tx.user_id and limits.has((key.0, key.1, id)))
      })
    })

    kept_answers = tx.keeps_rule("nobody has answered until they send their limits", own_answers)
    proved require kept_answers

    whole_group = days.all_changes(before.days, (key, was, now) => {
      may_change_list(trips.get(key.0), was, now)
    })

    kept_list = tx.keeps_rule(
      "whose limits count changes only after everyone has answered afresh",
      whole_group,
    )
    proved require kept_list

    days_last = days.all_changes(before.days, (key, was, now) => {
      now is not none or not trips.has(key.0) or (was is some(day) and day.ends <= tx.now)
    })

    limits_last = limits.all_changes(before.limits, (key, _, now) => {
      now is not none or not days.has((key.0, key.1))
    })

    kept_until_over = tx.keeps_rule(
      "a day and its limits stay until it's over, or its trip is deleted",
      days_last and limits_last,
    )
    proved require kept_until_over
  }
}

fn may_change_trip(user_id: Str, was: Trip?, now: Trip?) -> Bool {
  earlier = was else return now?.guide == user_id
  later = now else return earlier.guide == user_id
  later.guide == earlier.guide
    and later.zone == earlier.zone
    and (earlier.guide == user_id
      or (later.name == earlier.name and later.invitation == earlier.invitation))
}

fn may_change_paddlers(user_id: Str, was: Trip?, now: Trip?) -> Bool {
  later = now else return true
  earlier = was else return later.paddlers.is_empty()
  is_guide = later.guide == user_id
  later.paddlers.all(id => earlier.paddlers.has(id) or (id == user_id and not is_guide))
    and earlier.paddlers.all(id => later.paddlers.has(id) or id == user_id or is_guide)
}

// Whether this change to a day leaves alone all that's for the guide to decide.
fn is_paddlers_change(was: Day?, now: Day?) -> Bool {
  later = now else return true
  earlier = was
    else return later.forecast.all(wind => wind is none)
      and later.plan is none
      and not later.is_open
  later.forecast == earlier.forecast
    and later.plan == earlier.plan
    and (earlier.is_open or not later.is_open)
}

// If two lists differed by one paddler's limits and nothing else, the guide could compare them.
fn may_change_list(trip: Trip?, was: Day?, now: Day?) -> Bool {
  later = now else return true
  earlier = was else return not later.is_open and later.counted.is_empty()
  match (earlier.is_open, later.is_open) {
    (false, true) => trip is some(current)
      and later.has_list_for(current)
      and earlier.counted.all(id => later.counted.has(id))
    (true, false) => later.answered.is_empty() and later.counted == earlier.counted
    else => later.counted == earlier.counted
  }
}
