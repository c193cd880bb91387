// Plays made-up histories of a trip on the real exports and on a plain model of the rules, and
// compares what each person is shown after every step.
import calls { Edit, Seen }
import server/backend
import server/saved_state
import ../share/paddling { Hour, Leg, Minutes, Stop, Timetable }
import ./agenda
import ./answers
import ./club { at, bold, careful, crossing, harbor, march, wind_from }
import ./forecasts
import ./group
import ./itineraries { Route, SavedRoute }
import ./matching { can_paddle }
import ./rest_days
import ./timetables { SlowSearch }
import ./trips

type Paddler = ann | bo | cy | di
type Nerve = bold | careful | calm_only | short_days
type Weather = calm | rising | patchy | breezy | squally
type Shape = harbor | crossing | picnic | late_picnic | two_stops
type Slot = Int where 0 <= it < 2
type Start = Int where 13 <= it <= 17
type Hours = Int where 1 <= it <= 9

type Step =
  | join(Paddler)
  | leave(Paddler)
  | remove(Paddler)
  | answer(Paddler, When, Nerve)
  | sit_out(Paddler, When)
  | come(Paddler, When)
  | open(When)
  | gather(When)  // Those who haven't answered are as bold as they may be, and the list is opened.
  | forecast(When, Weather)
  | reroute(Slot, Shape)
  | choose(When, Slot, Start)
  | choose_later(When, Slot, Start)  // The last stop is left a minute later than the list says.
  | wait_longer
  | cancel(When)
  | wait(Hours)

table limits_for(nerve: Nerve) -> Limits {
  :bold       => bold
  :careful    => careful
  :calm_only  => Limits { ..bold, wind: 8 }
  :short_days => Limits { ..bold, afloat: 90 }
}

table forecast_for(weather: Weather) -> Forecast {
  :calm    => wind_from(13, [5, 5, 5, 5, 5, 5, 5])
  :rising  => wind_from(13, [5, 8, 8, 10, 14, 21, 25])
  :patchy  => wind_from(13, [5, 5, none, 5, 5, 10])
  :breezy  => wind_from(13, [5, 25, 5, 14, 5, 5, 5, 5])
  :squally => wind_from(13, [5, none, 25, 5, 25, 5, 5, 5])
}

fn leg(id: Int, minutes: Minutes) -> Leg { Leg { id, name: "", minutes, from_shore: 100 } }

fn stop(legs_before: Int, shortest: Minutes, longest: Minutes) -> Stop {
  Stop { id: legs_before, name: "", legs_before, shortest, longest }
}

fn route_for(shape: Shape) -> Route {
  match shape {
    :harbor => harbor
    :crossing => crossing
    :picnic => Route { name: "Picnic", legs: [leg(1, 45), leg(2, 45)], stops: [stop(1, 20, 150)] }
    :late_picnic => Route { name: "Late", legs: [leg(1, 60), leg(2, 30)], stops: [stop(1, 5, 75)] }
    :two_stops => Route {
      name: "Two stops",
      legs: [leg(1, 20), leg(2, 30), leg(3, 40)],
      stops: [stop(1, 10, 180), stop(2, 40, 90)],
    }
  }
}

// The trip is in India, where it's 12:30 on March 1 when a history begins.
const first_hour = 12
const began = march(1).start_of_day() + 7h

data ModelDay {
  forecast: Forecast = wind_from(0, []),
  limits: Map<Paddler, Limits> = Map(),
  senders: List<Paddler> = [],  // Whose limits were saved, each time that any were.
  answered: Set<Paddler> = Set(),
  counted: Set<Paddler> = Set(),
  first_list: List<Paddler>? = none,
  missed_some: Set<Paddler> = Set(),             // Who has not been coming while the list was open.
  company: Map<Paddler, List<Paddler>> = Map(),  // Who was coming when each last answered.
  sitting_out: Set<Paddler> = Set(),
  is_open: Bool = false,
  has_shrunk: Bool = false,
  plan: (Slot, Timetable)? = none,
  plan_count: Int = 0,
}

fn ModelDay.pick(edit self, plan: (Slot, Timetable)) {
  if @plan != plan { @plan_count += 1 }
  @plan = plan
}

fn ModelDay.shown_plan(self) -> Seen<Int?> { Seen.of(@plan.map(_ => @plan_count)) }

fn ModelDay.send_count(self, who: Paddler) -> Int { @senders.count(it => it == who) }

fn ModelDay.gain(edit self, who: Paddler) {
  _ = @sitting_out.swap_remove(who)
  if @is_open { @answered = Set() }
  @is_open = false
}

fn ModelDay.lose(edit self, who: Paddler) {
  if @counted.has(who) or @sitting_out.has(who) { return }
  @answered = Set()
  @has_shrunk = not @limits.is_empty()
}

data Model {
  paddlers: List<Paddler> = [],
  routes: List<Route> = [harbor, crossing],
  today: ModelDay = ModelDay {},
  tomorrow: ModelDay = ModelDay {},
  hour: Int = first_hour,  // It's half past.
  day_of_month: Int = 1,
}

fn Model.day(self, when: When) -> edit ModelDay {
  if when is :today { @today } else { @tomorrow }
}

fn Model.date(self, when: When) -> Date { march(@day_of_month + Int(when)) }

fn Model.coming(self, when: When) -> List<Paddler> {
  @paddlers.filter(it => not @day(when).sitting_out.has(it))
}

fn Model.is_ready(self, when: When) -> Bool {
  @coming(when).size >= 2 and @coming(when).all(it => @day(when).answered.has(it))
}

fn Model.has_list(self, when: When) -> Bool { @day(when).is_open and @is_ready(when) }

fn Model.all_agree(self, when: When, is_content: fn(Limits) -> Bool) -> Bool {
  day = @day(when)
  @has_list(when)
    and Paddler.all
      .filter(it => @coming(when).has(it) or day.counted.has(it))
      .all(it => { day.limits.get(it) is some(limits) and is_content(limits) })
}

fn Model.suits(self, when: When, slot: Slot, timetable: Timetable) -> Bool {
  @all_agree(when, limits => can_paddle(limits, @routes[slot], timetable, @day(when).forecast))
}

// The first timetable that suits, of those whose leaving times are within these bounds.
fn Model.first(self, when: When, slot: Slot, start: Hour, bounds: [(Int, Int)]) -> Timetable? {
  if @day(when).forecast[start] is none { return none }
  may_paddle = @day(when).forecast.map(wind => {
    wind is some(knots) and @all_agree(when, limits => knots <= limits.wind)
  })

  var search = SlowSearch(@routes[slot], may_paddle)
  found = try search.first(start, bounds)

  // Distance and time afloat are the same for every timetable.
  if @suits(when, slot, found) { found } else { none }
}

fn Model.listed(self, when: When, slot: Slot, start: Hour) -> Timetable? {
  if when is :today and start <= @hour { return none }
  @first(when, slot, start, @routes[slot].stops.map(_ => (0, 1_440)))
}

fn Model.timetables(self, when: When, slot: Slot) -> List<Timetable> {
  List.filled_by(24, start => @listed(when, slot, start)).filter_map(it => it)
}

fn Model.offer(self, when: When) -> (Slot, Timetable)? {
  (slot, planned) = try @day(when).plan
  if when is :tomorrow or planned.start > @hour or @suits(when, slot, planned) { return none }
  if planned.leaves.size != @routes[slot].stops.size { return none }
  bounds = planned.leaves.map(leave => {
    (Int(leave), if leave <= @hour * 60 + 30 { Int(leave) } else { 1_440 })
  })

  (slot, try @first(when, slot, planned.start, bounds))
}

fn Model.may_give(self, who: Paddler, when: When, limits: Limits) -> Bool {
  day = @day(when)
  if not day.counted.has(who) { return true }
  first_list = day.first_list else panic("they've been counted")
  regulars = first_list.filter(it => not day.missed_some.has(it))
  if regulars.count(it => @coming(when).has(it) and day.answered.has(it)) >= 2 { return true }
  was = day.limits.get(who) else panic("they've been counted")
  limits == Limits {
    wind: min(limits.wind, was.wind),
    from_shore: min(limits.from_shore, was.from_shore),
    afloat: min(limits.afloat, was.afloat),
  }
}

// Returns false if the step should be refused.
fn Model.apply(edit self, step: Step) -> Bool {
  match step {
    :join(who) => if not @paddlers.has(who) {
      @paddlers.push(who)
      for when in When.all { @day(when).gain(who) }
    }
    :leave(who) | :remove(who) => {
      if not @paddlers.has(who) { return false }
      @paddlers.retain(it => it != who)
      for when in When.all { @day(when).lose(who) }
    }
    :sit_out(who, when) => {
      if not @paddlers.has(who) { return false }
      @day(when).lose(who)
      _ = @day(when).answered.swap_remove(who)
      _ = @day(when).sitting_out.add(who)
    }
    :come(who, when) => {
      if not @paddlers.has(who) { return false }
      if @day(when).sitting_out.has(who) { @day(when).gain(who) }
    }
    :answer(who, when, nerve) => {
      if not @coming(when).has(who) { return false }
      if not @may_give(who, when, limits_for(nerve)) { return false }
      @day(when).limits[who] = limits_for(nerve)
      @day(when).senders.push(who)
      @day(when).company[who] = @coming(when)
      _ = @day(when).answered.add(who)
    }
    :open(when) => {
      if not @is_ready(when) { return false }
      for who in @coming(when) { _ = @day(when).counted.add(who) }
      if @day(when).first_list is none { @day(when).first_list = @coming(when) }
      @day(when).is_open = true
      @day(when).has_shrunk = false
    }
    :gather(_) => panic("it's taken as several steps")
    :forecast(when, weather) => @day(when).forecast = forecast_for(weather)
    :reroute(slot, shape) => @routes[slot] = route_for(shape)
    :choose(when, slot, start) => {
      timetable = @listed(when, slot, start) else return false
      @day(when).pick((slot, timetable))
    }
    :choose_later(_, _, _) => return false
    :wait_longer => {
      later = @offer(:today) else return false
      @today.pick(later)
    }
    :cancel(when) => @day(when).plan = none
    :wait(hours) => {
      @hour += hours
      if @hour >= 24 {
        @hour -= 24
        @day_of_month += 1
        @today = replace(edit @tomorrow, ModelDay {})
      }
    }
  }

  for when in When.all {
    for who in Paddler.all {
      if @day(when).is_open and not @coming(when).has(who) { _ = @day(when).missed_some.add(who) }
    }
  }

  true
}

// The real thing, with no server around it.
type Real { db: State, trip: Text, route_ids: List<Text>, now: Now = began }

fn Real.new() -> Real {
  var db = State {}, tx = saved_state.fake_tx("gil", began)
  gil = backend.fake_user("gil")
  trip = trips.start(gil, edit db, edit tx, "Skye", "Asia/Kolkata")
  route_ids = [harbor, crossing].map(route => itineraries.add(gil, edit db, edit tx, trip, route))
  Real { db, trip, route_ids }
}

// The model says which date is meant, and what the person's screen was showing.
fn Real.apply(edit self, step: Step, model: Model) {
  user = backend.fake_user(match step {
    :join(who) | :leave(who) | :answer(who, _, _) | :sit_out(who, _) | :come(who, _) => who.name
    else => "gil"
  })

  var tx = saved_state.fake_tx(user.id, @now)
  (trip, code) = (copy @trip, @db.trips.get(@trip)?.invitation else panic("it isn't deleted"))
  match step {
    :join(_) => _ = group.join(user, edit @db, edit tx, code)
    :leave(_) => group.leave(user, edit @db, edit tx, trip)
    :remove(who) => group.remove(user, edit @db, edit tx, trip, who.name)
    :answer(who, when, nerve) => {
      change = Edit.of(model.day(when).limits.get(who), limits_for(nerve))
      seen = Seen.of(model.day(when).send_count(who))
      _ = answers.send(user, edit @db, edit tx, trip, model.date(when), seen, change)
    }
    :sit_out(_, when) => rest_days.sit_out(user, edit @db, edit tx, trip, model.date(when))
    :come(_, when) => rest_days.come(user, edit @db, edit tx, trip, model.date(when))
    :open(when) => listing.open(user, edit @db, edit tx, trip, model.date(when))
    :gather(_) => panic("it's taken as several steps")
    :forecast(when, weather) => {
      (seen, typed) = (model.day(when).forecast, forecast_for(weather))
      forecasts.save(user, edit @db, edit tx, trip, model.date(when), seen, typed)
    }
    :reroute(slot, shape) => {
      change = Edit.of(model.routes[slot], route_for(shape))
      _ = itineraries.update(user, edit @db, trip, @route_ids[slot], change)
    }
    :choose(when, slot, start) | :choose_later(when, slot, start) => {
      seen = Seen.of(@saved(model, slot))
      var timetable = model.listed(when, slot, start) else at(start)
      if step is :choose_later(_, _, _) {
        timetable.leaves.push((timetable.leaves.pop() else 0) + 1)
      }

      shown = model.day(when).shown_plan()
      plans.choose(user, edit @db, edit tx, trip, model.date(when), shown, seen, timetable)
    }
    :wait_longer => {
      (slot, timetable) = model.offer(:today) else model.today.plan else (0, at(13))
      seen = Seen.of(Offer { saved: @saved(model, slot), timetable })
      plans.wait_longer(user, edit @db, edit tx, trip, model.date(:today), seen)
    }
    :cancel(when) =>
      plans.cancel(user, edit @db, edit tx, trip, model.date(when), model.day(when).shown_plan())
    :wait(hours) => @now += 1h * hours
  }
}

fn Real.saved(self, model: Model, slot: Slot) -> SavedRoute {
  SavedRoute { id: @route_ids[slot], route: model.routes[slot] }
}

fn take_step(edit real: Real, edit model: Model, step: Step) {
  var is_accepted = true
  real.apply(step, model) catch _ { is_accepted = false }
  expect is_accepted == model.apply(step)
}

fn compare(real: Real, model: Model, when: When) {
  day = model.day(when)
  plan = day.plan.map(((slot, timetable)) => {
    PlanView {
      number: day.plan_count,
      saved: real.saved(model, slot),
      timetable,
      is_on: model.suits(when, slot, timetable),
    }
  })

  listed = [Slot(0), 1]
    .map(slot => listing.ListedRoute {
      saved: real.saved(model, slot),
      timetables: model.timetables(when, slot),
    })
    .filter(it => not it.timetables.is_empty())

  guides = get(backend.fake_user("gil"), real.db, real.now, real.trip, when)
  expect guides.date == model.date(when) and guides.forecast == day.forecast
  expect guides.listing?.routes == if model.has_list(when) { some(listed) } else { none }
  expect guides.plan == plan and guides.own_answer is none
  expect guides.offer == model.offer(when)
    .map(((slot, timetable)) => { Offer { saved: real.saved(model, slot), timetable } })

  expect guides.has_shrunk == day.has_shrunk
  expect guides.paddlers.map(it => (it.id, it.has_answered, it.is_sitting_out))
    == model.paddlers.map(it => (Text(it.name), day.answered.has(it), day.sitting_out.has(it)))

  for who in Paddler.all {
    user = backend.fake_user(who.name)
    if not model.paddlers.has(who) {
      expect get(user, real.db, real.now, real.trip, when) fails _
      continue
    }

    theirs = get(user, real.db, real.now, real.trip, when)
    expect theirs.listing is none and theirs.offer is none and theirs.plan == plan
    expect theirs.own_answer?.limits == day.limits.get(who)
    expect theirs.own_answer?.send_count == day.send_count(who)
    expect theirs.own_answer?.is_sent == day.answered.has(who)
    expect theirs.own_answer?.is_sitting_out == day.sitting_out.has(who)
    entry = copy agenda.mine(user, real.db, real.now)[0]
    progress = if when is :today { entry.today } else { entry.tomorrow }
    expect progress.coming_count == model.coming(when).size
    expect progress.answer_count == model.coming(when).count(it => day.answered.has(it))
    is_asked = (when is :tomorrow or not day.limits.is_empty()) and not day.sitting_out.has(who)
    expect progress.plan == plan and progress.awaits_me == (is_asked and not day.answered.has(who))
  }
}

// This doesn't depend on when the model asks anyone again.
fn check_company(real: Real, model: Model, when: When) {
  if get(backend.fake_user("gil"), real.db, real.now, real.trip, when).listing is none { return }
  day = real.db.days.get((real.trip, model.date(when))) else panic("it has a list")
  for who in model.coming(when) {
    company = model.day(when).company.get(who) else panic("there's no list until they answer")
    expect company.filter(it => not day.counted.has(it.name)) == []
  }
}

// Most histories would never reach a list or a plan without this.
const opening: List<Step> = [
  :join(:ann),
  :join(:bo),
  :join(:cy),
  :forecast(:today, :calm),
  :forecast(:tomorrow, :rising),
  :gather(:today),
  :gather(:tomorrow),
  :choose(:today, 1, 16),
  :choose(:tomorrow, 1, 14),
]

// Nor would their plans often have stops, or be offered later times.
const with_stops: List<Step> = [
  :join(:ann),
  :join(:bo),
  :reroute(0, :picnic),
  :reroute(1, :two_stops),
  :forecast(:today, :calm),
  :forecast(:tomorrow, :breezy),
  :gather(:today),
  :gather(:tomorrow),
  :choose(:today, 0, 13),
  :choose(:tomorrow, 1, 13),
  :wait(1),
  :forecast(:today, :breezy),
]

// Nor would they often lose a paddler from a day that has answers, and hasn't counted them.
const before_any_list: List<Step> = [
  :join(:ann),
  :join(:bo),
  :join(:cy),
  :join(:di),
  :answer(:ann, :today, :careful),
  :answer(:ann, :tomorrow, :careful),
  :answer(:bo, :tomorrow, :bold),
]

// Nor would they often have a list that someone is sitting out, whether counted or not.
const with_rest_days: List<Step> = [
  :join(:ann),
  :join(:bo),
  :join(:cy),
  :join(:di),
  :forecast(:today, :rising),
  :forecast(:tomorrow, :rising),
  :answer(:cy, :today, :careful),
  :answer(:di, :tomorrow, :careful),
  :sit_out(:di, :tomorrow),
  :gather(:today),
  :gather(:tomorrow),
  :choose(:tomorrow, 1, 14),
  :sit_out(:cy, :today),
]

test "each person is shown what a plain model of the rules says" (steps: [Step; 24]) {
  set_time_limit(5m)
  var real = Real(), model = Model {}
  for step in each(opening, with_stops, before_any_list, with_rest_days) + steps {
    if step is :gather(when) {
      for who in model.coming(when).filter(it => not model.day(when).answered.has(it)) {
        nerve = Nerve.all.first_where(it => model.may_give(who, when, limits_for(it)))
          else panic("they can answer as they did before")

        take_step(edit real, edit model, :answer(who, when, nerve))
      }

      take_step(edit real, edit model, :open(when))
    } else {
      take_step(edit real, edit model, step)
    }

    for when in When.all {
      compare(real, model, when)
      check_company(real, model, when)
    }
  }
}
