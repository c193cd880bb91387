// These tests break each rule in `State.rules` on purpose. The mutations never do, so nothing else
// would notice if a rule were weakened or removed.

// Gil guides Ann and Bo.
fn sample_trip() -> Trip {
  Trip { name: "Skye", zone: "UTC", guide: "gil", paddlers: ["ann", "bo"], invitation: "code" }
}

const date = Date { year: 1970, month: 1, day: 1 }

fn sample_day() -> Day {
  Day { ends: Moment.epoch() + 24h, forecast: List.filled(24, none) }
}

fn sample_state() -> State {
  var sample = State {}
  sample.trips.insert("skye", sample_trip())
  sample.days.insert(("skye", date), sample_day())
  sample.limits.insert(("skye", date, "bo"), limits_of("bo"))
  sample
}

// Returns whether the rules let `user_id` make this edit to the sample.
fn is_allowed(
  user_id: Str,
  role: Int = 0,
  after_hours: Int = 0,
  make_edit: fn(edit State),
) -> Bool {
  before = sample_state()
  var after = copy before
  var tx = saved_state.fake_tx(user_id, Moment.epoch() + 1h * after_hours, role)
  make_edit(edit after)
  saved_state.run_rules(before, after, edit tx)
  tx.broken_rule is none
}

fn may_save_trip(user_id: Str, trip: Trip) -> Bool {
  is_allowed(user_id, db => db.trips.put("skye", trip))
}

fn may_save_day(user_id: Str, day: Day) -> Bool {
  is_allowed(user_id, db => db.days.put(("skye", date), day))
}

fn open_day() -> Day {
  both: List<Text> = ["ann", "bo"]
  Day { ..sample_day(), answered: both, counted: both, regulars: both, is_open: true }
}

fn may_change_day(user_id: Str, old_day: Day, new_day: Day) -> Bool {
  var before = sample_state()
  var after = sample_state()
  var tx = saved_state.fake_tx(user_id, Moment.epoch())
  before.days.put(("skye", date), old_day)
  after.days.put(("skye", date), new_day)
  saved_state.run_rules(before, after, edit tx)
  tx.broken_rule is none
}

fn delete_day(edit db: State) {
  db.days.remove(("skye", date))
  db.limits.remove(("skye", date, "bo"))
}

fn delete_trip(edit db: State) {
  db.trips.remove("skye")
  delete_day(edit db)
}

test "only staff can set someone else's name" {
  expect is_allowed("ann", db => db.names.put("ann", "Ann"))
  expect not is_allowed("bo", db => db.names.put("ann", "Ann"))
  expect is_allowed("bo", Role.staff.rank(), db => db.names.put("ann", "Ann"))
}

test "a trip is its guide's, for good" {
  expect may_save_trip("gil", Trip { ..sample_trip(), name: "Mull" })
  expect not may_save_trip("ann", Trip { ..sample_trip(), name: "Mull" })
  expect not may_save_trip("ann", Trip { ..sample_trip(), invitation: "mine" })
  expect not may_save_trip(each("gil", "cy"), Trip { ..sample_trip(), guide: "cy" })
  expect not may_save_trip("gil", Trip { ..sample_trip(), zone: "Asia/Tokyo" })
  other = Trip { ..sample_trip(), paddlers: [], invitation: "other" }
  expect is_allowed("gil", db => db.trips.put("mull", other))
  expect not is_allowed("ann", db => db.trips.put("mull", other))
  expect is_allowed("gil", db => delete_trip(edit db))
  expect not is_allowed("ann", db => delete_trip(edit db))
}

// Gil guides this many trips, whose ids are "1", "2" and so on.
fn may_change_trips(user_id: Str, count: Int, make_edit: fn(edit State)) -> Bool {
  var before = State {}, tx = saved_state.fake_tx(user_id, Moment.epoch())
  for n in 1..=count {
    before.trips.insert("{n}", Trip { ..sample_trip(), invitation: "{n}" })
  }

  var after = copy before
  make_edit(edit after)
  saved_state.run_rules(before, after, edit tx)
  tx.broken_rule is none
}

test "a new trip leaves its guide with 20 at most" {
  new = Trip { ..sample_trip(), paddlers: [] }
  expect may_change_trips("gil", 19, db => db.trips.put("new", new))
  expect not may_change_trips("gil", each(20, 25), db => db.trips.put("new", new))
  expect may_change_trips("ann", 25, db => db.trips.put("new", Trip { ..new, guide: "ann" }))
  expect may_change_trips("gil", 25, db => db.trips.put("1", Trip { ..new, name: "Mull" }))
  expect may_change_trips("gil", 25, db => db.trips.remove("1"))
}

test "people join by themselves, and only they or the guide take them off" {
  with_cy = Trip { ..sample_trip(), paddlers: ["ann", "bo", "cy"] }
  expect may_save_trip("cy", with_cy)
  expect not may_save_trip(each("gil", "ann"), with_cy)
  expect not may_save_trip("gil", Trip { ..sample_trip(), paddlers: ["ann", "bo", "gil"] })
  expect may_save_trip(each("gil", "bo"), sample_trip().without("bo"))
  expect not may_save_trip("ann", sample_trip().without("bo"))
}

test "nobody is on a trip twice" {
  expect not may_save_trip(each("ann", "gil"), Trip {
    ..sample_trip(),
    paddlers: ["ann", "bo", "ann"],
  })
}

const route = Route { name: "Bay", legs: [Leg { id: 0, name: "", minutes: 60, from_shore: 50 }] }

test "only the guide changes a trip's routes" {
  expect is_allowed("gil", db => db.routes.put(("skye", "bay"), route))
  expect not is_allowed(each("ann", "cy"), db => db.routes.put(("skye", "bay"), route))
}

test "only the guide gives a forecast, opens the list or plans" {
  planned = Day { ..sample_day(), plan: Plan { route_id: "bay", start: 9 }, plan_number: 1 }
  expect may_save_day("gil", planned) and not may_save_day("ann", planned)
  calm = Day { ..sample_day(), forecast: List.filled(24, some(0)) }
  expect may_save_day("gil", calm)
  expect not may_save_day(each("ann", "cy"), calm)
  expect may_change_day("gil", Day { ..open_day(), is_open: false }, open_day())
  expect not may_change_day("ann", Day { ..open_day(), is_open: false }, open_day())
}

test "a plan never changes along with anything else" {
  planned = Day {
    ..sample_day(),
    plan: Plan { route_id: "bay", start: 9, leaves: [720] },
    plan_number: 1,
  }

  later = Day { ..planned, plan: Plan { route_id: "bay", start: 9, leaves: [780] }, plan_number: 2 }
  calm = List.filled(24, some(paddling.Knots(0)))
  expect may_change_day("gil", planned, later)
  expect may_change_day("gil", planned, Day { ..planned, forecast: calm })
  expect not may_change_day("gil", planned, Day { ..later, forecast: calm })
  expect not is_allowed("gil", db => db.days.put(("skye", Date { ..date, day: 2 }), planned))
  expect not is_allowed("gil", db => {
    db.days.put(("skye", date), planned)
    if each(false, true) {
      db.routes.put(("skye", "bay"), route)
    } else {
      db.trips.put("skye", sample_trip().without("bo"))
    }
  })
}

test "each new plan has a number that no earlier one had" {
  first = Day { ..sample_day(), plan: Plan { route_id: "bay", start: 9 }, plan_number: 1 }
  (called_off, other) = (Day { ..first, plan: none }, Plan { route_id: "bay", start: 8 })
  expect may_change_day("gil", first, called_off)
  expect may_change_day("gil", called_off, Day { ..first, plan_number: 2 })
  expect not may_change_day("gil", called_off, first)
  expect not may_change_day("gil", first, Day { ..first, plan: other, plan_number: each(0, 1) })
  expect not may_change_day("gil", first, Day { ..called_off, plan_number: 0 })
  expect not may_change_day("gil", first, Day { ..first, plan_number: 2 })
}

test "nothing is changed for a day that's over" {
  eve = Date { year: 1969, month: 12, day: 31 }
  expect not is_allowed("gil", db => db.days.put(("skye", eve), Day {
    ..sample_day(),
    ends: Moment.epoch(),
  }))

  expect not may_save_day("gil", Day { ..sample_day(), ends: Moment.epoch() + 48h })
}

fn limits_of(paddler: Str) -> Private<Answer> {
  Private(paddler, Answer { limits: Limits { wind: 10, from_shore: 400, afloat: 120 } })
}

test "a paddler gives only their own limits, and in time" {
  expect is_allowed("ann", db => db.limits.put(("skye", date, "ann"), limits_of("ann")))
  expect not is_allowed(
    each("bo", "gil"),
    db => db.limits.put(("skye", date, "ann"), limits_of("ann")),
  )
  expect not is_allowed("ann", db => db.limits.put(("skye", date, "ann"), limits_of("bo")))
  expect not is_allowed("cy", db => db.limits.put(("skye", date, "cy"), limits_of("cy")))
  expect not is_allowed(
    "ann",
    after_hours: 24,
    db => db.limits.put(("skye", date, "ann"), limits_of("ann")),
  )
}

fn answer_for(edit db: State, paddler: Str) {
  db.limits.put(("skye", date, paddler), limits_of(paddler))
  _ = db.days.update(("skye", date), day => day.answered.push(paddler))
}

test "nobody has answered until they send their limits" {
  expect is_allowed("ann", db => answer_for(edit db, "ann"))
  expect not may_save_day(each("ann", "bo", "gil"), Day { ..sample_day(), answered: ["ann"] })
}

test "whose limits count changes only after everyone has answered afresh" {
  (open, closed) = (open_day(), Day { ..open_day(), is_open: false })
  expect may_change_day("gil", open, Day { ..closed, answered: [] })
  expect not may_change_day("gil", open, closed)
  expect not may_change_day("gil", open, Day { ..open, counted: ["ann"] })
  expect not may_change_day("gil", open, Day { ..open, counted: ["ann", "bo", "cy"] })
  expect not may_change_day(
    "gil",
    Day { ..closed, answered: ["ann"] },
    Day { ..open, answered: ["ann"] },
  )
  expect not may_change_day("gil", Day { ..closed, counted: ["ann", "bo", "cy"] }, open)
}

test "a day's regulars were coming for the whole of each list" {
  (open, ready) = (open_day(), Day { ..sample_day(), answered: ["ann", "bo"] })
  expect may_change_day("gil", ready, open)
  expect not may_change_day("gil", ready, Day { ..open, regulars: ["ann", "bo", "cy"] })
  expect not may_change_day("gil", open, Day { ..open, regulars: ["ann", "bo", "cy"] })
  asked_again = Day { ..ready, counted: ["ann"], regulars: ["ann"] }
  expect may_change_day("gil", asked_again, Day { ..open, regulars: ["ann"] })
  expect not may_change_day("gil", asked_again, open)
  (with_leaver, closed) =
    (Day { ..open, regulars: ["ann", "bo", "cy"] }, Day { ..open, is_open: false, answered: [] })
  expect may_change_day("gil", with_leaver, closed)
  expect not may_change_day("gil", with_leaver, Day { ..closed, regulars: ["ann", "bo", "cy"] })
  with_sitter = Day { ..open, sitting_out: ["bo"] }
  expect may_change_day("bo", with_sitter, Day { ..closed, regulars: ["ann"] })
  expect not may_change_day("bo", with_sitter, closed)
}

// Cy joins while the list is open, and the change leaves the day like this.
fn may_join(day: Day) -> Bool {
  var before = sample_state()
  var after = sample_state()
  var tx = saved_state.fake_tx("cy", Moment.epoch())
  before.days.put(("skye", date), open_day())
  after.days.put(("skye", date), day)
  after.trips.put("skye", Trip { ..sample_trip(), paddlers: ["ann", "bo", "cy"] })
  saved_state.run_rules(before, after, edit tx)
  tx.broken_rule is none
}

test "a newcomer closes every list of a day that isn't over" {
  expect may_join(Day { ..open_day(), is_open: false, answered: [] })
  expect not may_join(open_day())
}

// Bo goes, and the change leaves the day as it was.
fn may_drop_bo(user_id: Str, day: Day, after_hours: Int = 0) -> Bool {
  var before = sample_state()
  var tx = saved_state.fake_tx(user_id, Moment.epoch() + 1h * after_hours)
  before.days.put(("skye", date), day)
  var after = copy before
  after.trips.put("skye", sample_trip().without("bo"))
  saved_state.run_rules(before, after, edit tx)
  tx.broken_rule is none
}

test "answers stand only while all who were coming are still on the trip, or are counted" {
  (user_id, answered) = (each("gil", "bo"), Day { ..sample_day(), answered: ["ann"] })
  expect may_drop_bo(user_id, sample_day()) and may_drop_bo(user_id, open_day())
  expect not may_drop_bo(user_id, answered)
  expect not may_drop_bo(user_id, Day { ..answered, counted: ["ann", "cy"] })
  expect may_drop_bo(user_id, answered, after_hours: 24)
  expect may_drop_bo(user_id, Day { ..answered, sitting_out: ["bo"] })
  expect not may_drop_bo(user_id, Day { ..answered, sitting_out: ["cy"] })
}

test "only a paddler's own choice sits them out, or brings them back" {
  without_bo = Day { ..sample_day(), sitting_out: ["bo"] }
  expect may_save_day("bo", without_bo) and may_change_day("bo", without_bo, sample_day())
  other = each("gil", "ann", "")
  expect not may_save_day(other, without_bo) and not may_change_day(other, without_bo, sample_day())
  expect not is_allowed(other, db => db.days.put(("skye", Date { ..date, day: 2 }), without_bo))
  for id in ["gil", "cy"] {
    expect not may_save_day(id, Day { ..sample_day(), sitting_out: [id] })
  }
}

test "coming after all closes the day's list" {
  without_cy = Day { ..open_day(), sitting_out: ["cy"] }
  expect may_change_day("cy", without_cy, Day { ..open_day(), is_open: false, answered: [] })
  expect not may_change_day("cy", without_cy, open_day())
}

test "answers stand when someone sits out only if the day has counted them" {
  answered = Day { ..sample_day(), answered: ["ann"] }
  expect may_change_day("bo", answered, Day { ..sample_day(), sitting_out: ["bo"] })
  expect not may_change_day("bo", answered, Day { ..answered, sitting_out: ["bo"] })
  expect may_change_day("bo", open_day(), Day { ..open_day(), sitting_out: ["bo"] })
}

test "a day and its limits stay until it's over, or its trip is deleted" {
  expect not is_allowed(each("gil", "bo", ""), db => delete_day(edit db))
  expect not is_allowed(each("gil", "bo", ""), db => db.limits.remove(("skye", date, "bo")))
  expect is_allowed("", after_hours: 24, db => delete_day(edit db))
}

test "limits go with their day, and everything goes with its trip" {
  expect not is_allowed("", after_hours: 24, db => db.days.remove(("skye", date)))
  expect not is_allowed("gil", db => db.trips.remove("skye"))
  expect not is_allowed("gil", db => {
    delete_trip(edit db)
    db.routes.put(("skye", "bay"), route)
  })
}
