// The rules that every change has to follow, whichever mutation, job or sign-up made it. A change
// that breaks one isn't saved, and each `proved require` shows that no change ever does.
//
// Each subject has a function, which is followed by its helpers. In those, an old row is none if
// the row is being added, and a new one is none if it's being removed.
part of state

pub State is saved_state.Stored {
  keeps_members = true
  keeps_jobs = true
  staff_role = Role.staff.rank()  // The lowest rank for an export that takes `Staff`.

  fn rules(before: State, after: State, edit tx: saved_state.Tx) {
    // A new table won't compile until it's listed here. Give it rules below.
    State { names: _, trips: _, routes: _, days: _, limits: _ } = after

    // This one bears on every subject. It also has to stay here, since Stet proves the others for
    // each mutation only if this function has a `proved require` of its own.
    now = tx.now
    past_days_are_fixed = tx.keeps_rule(
      "nothing is changed for a day that's over",
      after.days.all_changes(
        before.days,
        (_, old_day, new_day) => is_in_time(now, old_day, new_day),
      ),
    )
    proved require past_days_are_fixed

    name_rules(before, after, edit tx)
    trip_rules(before, after, edit tx)
    planning_rules(before, after, edit tx)
    answer_rules(before, after, edit tx)
    list_rules(before, after, edit tx)
    sitting_out_rules(before, after, edit tx)
    deletion_rules(before, after, edit tx)
  }
}

fn is_in_time(now: Moment, old_day: Day?, new_day: Day?) -> Bool {
  later = new_day else return true
  now < later.ends and (old_day is none or old_day?.ends == later.ends)
}

// People's names.

fn name_rules(before: State, after: State, edit tx: saved_state.Tx) {
  own_name = after.names.all_changes(before.names, (id, _, _) => id == tx.user_id)
  tx.guard_rule("only staff can set someone else's name", own_name or tx.role >= Role.staff.rank())
}

// Whose a trip is, and who is on it.

fn trip_rules(before: State, after: State, edit tx: saved_state.Tx) {
  user_id = copy tx.user_id

  trip_stays_its_guides = tx.keeps_rule(
    "a trip is its guide's, for good",
    after.trips.all_changes(before.trips, (_, old_trip, new_trip) => {
      may_change_trip(user_id, old_trip, new_trip)
    }),
  )
  proved require trip_stays_its_guides

  // This looks only at new trips, so that a guide who already has more can keep them.
  trips_are_within_limit = tx.keeps_rule(
    "a new trip leaves its guide with 20 at most",
    after.trips.all_new_values(
      before.trips,
      trip => trip.guide,
      guide => after.trips.count_by(it => it.guide, guide) <= max_trips,
    ),
  )
  proved require trips_are_within_limit

  people_join_by_themselves = tx.keeps_rule(
    "people join by themselves, and only they or the guide take them off",
    after.trips.all_changes(before.trips, (_, old_trip, new_trip) => {
      may_change_paddlers(user_id, old_trip, new_trip)
    }),
  )
  proved require people_join_by_themselves

  // Otherwise one person could pass for the two that a list takes.
  nobody_is_on_twice = tx.keeps_rule(
    "nobody is on a trip twice",
    after.trips.all_changes(before.trips, (_, old_trip, new_trip) => {
      has_repeat(old_trip) or not has_repeat(new_trip)
    }),
  )
  proved require nobody_is_on_twice
}

fn may_change_trip(user_id: Str, old_trip: Trip?, new_trip: Trip?) -> Bool {
  earlier = old_trip else return new_trip?.guide == user_id
  later = new_trip else return earlier.guide == user_id
  later.guide == earlier.guide
    and later.zone == earlier.zone
    and (earlier.guide == user_id
      or (later.name == earlier.name and later.invitation == earlier.invitation))
}

fn may_change_paddlers(user_id: Str, old_trip: Trip?, new_trip: Trip?) -> Bool {
  later = new_trip else return true
  earlier = old_trip else return later.paddlers.is_empty()
  is_guide = later.guide == user_id
  later.paddlers.all(id => earlier.paddlers.has(id) or (id == user_id and not is_guide))
    and earlier.paddlers.all(id => later.paddlers.has(id) or id == user_id or is_guide)
}

fn has_repeat(row: Trip?) -> Bool {
  row is some(trip) and trip.paddlers.any(id => trip.paddlers.count(other => other == id) > 1)
}

// What the guide decides: the routes, the forecast and the plan.

fn planning_rules(before: State, after: State, edit tx: saved_state.Tx) {
  user_id = copy tx.user_id

  only_guide_changes_routes = tx.keeps_rule(
    "only the guide changes a trip's routes",
    after.routes.all_changes(before.routes, (key, _, _) => before.is_guide(user_id, key.0)),
  )
  proved require only_guide_changes_routes

  only_guide_plans = tx.keeps_rule(
    "only the guide gives a forecast, opens the list or plans",
    after.days.all_changes(before.days, (key, old_day, new_day) => {
      before.is_guide(user_id, key.0) or is_paddlers_change(old_day, new_day)
    }),
  )
  proved require only_guide_plans

  // So a new forecast, route or answer never moves the times that people have arranged around.
  only_days = after.trips.all_changes(before.trips, (_, _, _) => false)
    and after.routes.all_changes(before.routes, (_, _, _) => false)
    and after.limits.all_changes(before.limits, (_, _, _) => false)

  plan_changes_alone = tx.keeps_rule(
    "a plan never changes along with anything else",
    after.days.all_changes(before.days, (_, old_day, new_day) => {
      may_change_plan(only_days, old_day, new_day)
    }),
  )
  proved require plan_changes_alone

  // So a screen that's behind can't take a newer plan for the one that it shows.
  new_plan_has_new_number = tx.keeps_rule(
    "each new plan has a number that no earlier one had",
    after.days.all_changes(before.days, (_, old_day, new_day) => may_number_plan(old_day, new_day)),
  )
  proved require new_plan_has_new_number
}

fn State.is_guide(self, user_id: Str, trip_id: Str) -> Bool {
  @trips.get(trip_id)?.guide == user_id
}

// Whether this leaves alone all that's for the guide to decide. Removing a day has its own rule.
fn is_paddlers_change(old_day: Day?, new_day: Day?) -> Bool {
  later = new_day else return true
  if later.plan != old_day?.plan or (later.is_open and old_day?.is_open != true) { return false }
  earlier = old_day else return later.forecast.all(wind => wind is none)
  later.forecast == earlier.forecast
}

fn may_change_plan(only_days: Bool, old_day: Day?, new_day: Day?) -> Bool {
  later = new_day else return true
  earlier = old_day else return later.plan is none
  later.plan == earlier.plan
    or (only_days and later == Day { ..earlier, plan: later.plan, plan_number: later.plan_number })
}

fn may_number_plan(old_day: Day?, new_day: Day?) -> Bool {
  later = new_day else return true
  earlier = old_day else return true
  if later.plan is none or later.plan == earlier.plan {
    later.plan_number == earlier.plan_number
  } else {
    later.plan_number > earlier.plan_number
  }
}

// Who gives limits, and who is marked as having answered.

fn answer_rules(before: State, after: State, edit tx: saved_state.Tx) {
  (user_id, now) = (copy tx.user_id, tx.now)

  limits_are_their_own = tx.keeps_rule(
    "a paddler gives only their own limits, and in time",
    after.limits.all_changes(before.limits, (key, _, new_answer) => {
      new_answer is none or (new_answer?.owner == user_id and after.may_answer(user_id, now, key))
    }),
  )
  proved require limits_are_their_own

  answering_takes_limits = tx.keeps_rule(
    "nobody has answered until they send their limits",
    after.days.all_changes(before.days, (key, old_day, new_day) => {
      may_mark_answered(user_id, after.limits.has((key.0, key.1, user_id)), old_day, new_day)
    }),
  )
  proved require answering_takes_limits
}

fn State.may_answer(self, user_id: Str, now: Moment, key: (Text, Date, Text)) -> Bool {
  (trip_id, date, paddler) = key
  paddler == user_id
    and @trips.get(trip_id) is some(trip)
    and trip.paddlers.has(paddler)
    and @days.get((trip_id, date)) is some(day)
    and now < day.ends
}

fn may_mark_answered(user_id: Str, has_limits: Bool, old_day: Day?, new_day: Day?) -> Bool {
  later = new_day else return true
  later.answered.all(id => {
    (old_day is some(earlier) and earlier.answered.has(id)) or (id == user_id and has_limits)
  })
}

// Whom a list counts, as people join the trip and leave it.

fn list_rules(before: State, after: State, edit tx: saved_state.Tx) {
  now = tx.now

  counting_takes_fresh_answers = tx.keeps_rule(
    "whose limits count changes only after everyone has answered afresh",
    after.days.all_changes(before.days, (key, old_day, new_day) => {
      may_change_list(after.trips.get(key.0), old_day, new_day)
    }),
  )
  proved require counting_takes_fresh_answers

  regulars_missed_no_list = tx.keeps_rule(
    "a day's regulars were coming for the whole of each list",
    after.days.all_changes(before.days, (key, old_day, new_day) => {
      may_change_regulars(before.trips.get(key.0), old_day, new_day)
    }),
  )
  proved require regulars_missed_no_list

  newcomer_closes_lists = tx.keeps_rule(
    "a newcomer closes every list of a day that isn't over",
    after.trips.all_changes(before.trips, (id, old_trip, new_trip) => {
      not has_newcomer(old_trip, new_trip) or not after.has_open_list(id, now)
    }),
  )
  proved require newcomer_closes_lists

  // Opening a list counts all who are coming. So with this and `uncounted_sitter_clears_answers`,
  // it counts all who were coming when any of them last answered.
  uncounted_leaver_clears_answers = tx.keeps_rule(
    "answers stand only while all who were coming are still on the trip, or are counted",
    after.trips.all_changes(before.trips, (id, old_trip, new_trip) => {
      after.may_keep_answers_on_leaving(id, now, old_trip, new_trip)
    }),
  )
  proved require uncounted_leaver_clears_answers
}

// If two lists differed by one paddler's limits and nothing else, the guide could compare them.
fn may_change_list(trip: Trip?, old_day: Day?, new_day: Day?) -> Bool {
  later = new_day else return true
  earlier = old_day else return not later.is_open and later.counted.is_empty()
  match (earlier.is_open, later.is_open) {
    (false, true) => trip is some(current)
      and later.has_list_for(current)
      and earlier.counted.all(id => later.counted.has(id))
    (true, false) => later.answered.is_empty() and later.counted == earlier.counted
    else => later.counted == earlier.counted
  }
}

// Someone who was away for part of a list couldn't have caused what happened to it then.
fn may_change_regulars(old_trip: Trip?, old_day: Day?, new_day: Day?) -> Bool {
  later = new_day else return true
  earlier = old_day else return later.regulars.is_empty()
  match (earlier.is_open, later.is_open) {
    (false, true) if earlier.counted.is_empty() => later.regulars == later.counted
    (true, false) => old_trip is some(trip)
      and later.regulars.all(id => earlier.regulars.has(id) and earlier.coming(trip).has(id))
    else => later.regulars == earlier.regulars
  }
}

fn has_newcomer(old_trip: Trip?, new_trip: Trip?) -> Bool {
  old_trip is some(earlier)
    and new_trip is some(later)
    and later.paddlers.any(id => not earlier.paddlers.has(id))
}

fn State.has_open_list(self, trip_id: Str, now: Moment) -> Bool {
  @days.all().under(trip_id).values().any(day => day.is_open and now < day.ends)
}

// Whether each day that still has answers may keep them, given who has left the trip.
fn State.may_keep_answers_on_leaving(
  self,
  trip_id: Str,
  now: Moment,
  old_trip: Trip?,
  new_trip: Trip?,
) -> Bool {
  earlier = old_trip else return true
  later = new_trip else return true
  @days.all().under(trip_id).values().all(day => {
    day.ends <= now
      or day.answered.is_empty()
      or earlier.paddlers.all(
        id => later.paddlers.has(id) or day.counted.has(id) or day.sitting_out.has(id)
      )
  })
}

// Sitting a day out, and coming after all.

fn sitting_out_rules(before: State, after: State, edit tx: saved_state.Tx) {
  user_id = copy tx.user_id

  sitting_out_is_own_choice = tx.keeps_rule(
    "only a paddler's own choice sits them out, or brings them back",
    after.days.all_changes(before.days, (key, old_day, new_day) => {
      may_change_sitters(user_id, after.trips.get(key.0), old_day, new_day)
    }),
  )
  proved require sitting_out_is_own_choice

  uncounted_sitter_clears_answers = tx.keeps_rule(
    "answers stand when someone sits out only if the day has counted them",
    after.days.all_changes(before.days, (_, old_day, new_day) => {
      may_keep_answers_on_sitting_out(old_day, new_day)
    }),
  )
  proved require uncounted_sitter_clears_answers

  coming_back_closes_list = tx.keeps_rule(
    "coming after all closes the day's list",
    after.days.all_changes(before.days, (_, old_day, new_day) => {
      not has_return(old_day, new_day) or new_day?.is_open != true
    }),
  )
  proved require coming_back_closes_list
}

fn is_sitting_out(row: Day?, id: Str) -> Bool { row is some(day) and day.sitting_out.has(id) }

fn may_change_sitters(user_id: Str, trip: Trip?, old_day: Day?, new_day: Day?) -> Bool {
  later = new_day else return true
  is_paddler = trip is some(current) and current.paddlers.has(user_id)
  if not later.sitting_out.all(
    id => is_sitting_out(old_day, id) or (id == user_id and is_paddler)
  ) {
    return false
  }

  earlier = old_day else return true
  earlier.sitting_out.all(id => later.sitting_out.has(id) or id == user_id)
}

fn may_keep_answers_on_sitting_out(old_day: Day?, new_day: Day?) -> Bool {
  later = new_day else return true
  later.answered.is_empty()
    or later.sitting_out.all(id => is_sitting_out(old_day, id) or later.counted.has(id))
}

fn has_return(old_day: Day?, new_day: Day?) -> Bool {
  old_day is some(earlier) and earlier.sitting_out.any(id => not is_sitting_out(new_day, id))
}

// When a day or a trip is deleted, and what goes with it.

fn deletion_rules(before: State, after: State, edit tx: saved_state.Tx) {
  now = tx.now

  nothing_goes_early = tx.keeps_rule(
    "a day and its limits stay until it's over, or its trip is deleted",
    after.days.all_changes(before.days, (key, old_day, new_day) => {
      new_day is not none
        or not after.trips.has(key.0)
        or (old_day is some(day) and day.ends <= now)
    })
      and after.limits.all_changes(before.limits, (key, _, new_answer) => {
        new_answer is not none or not after.days.has((key.0, key.1))
      }),
  )
  proved require nothing_goes_early

  nothing_is_left_behind = tx.keeps_rule(
    "limits go with their day, and everything goes with its trip",
    after.days.all_changes(before.days, (key, _, new_day) => {
      new_day is not none or after.limits.count_under(key) == 0
    })
      and after.trips.all_changes(before.trips, (id, _, new_trip) => {
        new_trip is not none
          or (after.routes.count_under(id) == 0
            and after.days.count_under(id) == 0
            and after.limits.count_under(id) == 0)
      }),
  )
  proved require nothing_is_left_behind
}
