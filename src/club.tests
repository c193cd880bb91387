// The people and the trip that most scenes begin with.
import calls { CallError, Edit, Seen }
import test_tabs { BrowserTab }
import time { Date }
import server/scenarios { TestClient, wait }
import ../share/paddling { Forecast, Hour, Knots, Leg, Limits, MinuteOfDay, Stop, Timetable }
import ./account { joined }
import ./answers
import ./calendar { When }
import ./days { DayView }
import ./group
import ./itineraries { Route, SavedRoute }
import ./forecasts
import ./listing
import ./plans
import ./trips

pub const bold = Limits { wind: 20, from_shore: 3_000, afloat: 360 }
pub const careful = Limits { wind: 10, from_shore: 400, afloat: 120 }

// An hour and a half, close to shore.
pub const harbor = Route {
  name: "Harbor",
  legs: [Leg { id: 1, name: "", minutes: 90, from_shore: 100 }],
}

// Three hours, with an exposed leg in the middle.
pub const crossing = Route {
  name: "Crossing",
  legs: [
    Leg { id: 1, name: "Cove", minutes: 45, from_shore: 50 },
    Leg { id: 2, name: "Sound", minutes: 75, from_shore: 1_500 },
    Leg { id: 3, name: "Landing", minutes: 60, from_shore: 200 },
  ],
}

// Two hours out, lunch of one to four hours, and two hours back.
pub const island = Route {
  name: "Island",
  legs: [
    Leg { id: 1, name: "", minutes: 120, from_shore: 400 },
    Leg { id: 2, name: "", minutes: 120, from_shore: 400 },
  ],
  stops: [Stop { id: 1, name: "Lunch", legs_before: 1, shortest: 60, longest: 240 }],
}

pub fn at(start: Hour, leaves: [MinuteOfDay] = []) -> Timetable { Timetable { start, leaves } }

// A scene starts on March 1, just after 09:00 UTC, so tomorrow is `march(2)`.
pub fn march(day: Int) -> Date { Date.of(2027, 3, day) else panic("March has no such day") }

// A forecast for the hours from `first` on, and for no others.
pub fn wind_from(first: Hour, winds: [Knots?]) -> Forecast {
  List.filled_by(24, hour => winds.get(hour - first) else none)
}

// Gil guides Ann and Bo.
pub data Club { trip: Text, gil: TestClient, ann: TestClient, bo: TestClient }

pub fn Club.new(zone: Str = "UTC") -> Club {
  gil = joined("Gil")
  trip = gil.send(Server.trips.start("Skye", zone))
  club = Club { trip, gil, ann: joined("Ann"), bo: joined("Bo") }
  club.let_in(club.ann)
  club.let_in(club.bo)
  club
}

// The same, with both routes and tomorrow's forecast, in which the wind gets up through the
// morning.
pub fn Club.with_routes() -> Club {
  club = Club()
  for route in [harbor, crossing] { _ = club.add_route(route) }
  club.set_forecast(wind_from(8, [5, 8, 10, 14, 18, 25]))
  club
}

// The same, with the list open. Ann is careful and Bo is bold, and Cy joins if given limits.
pub fn Club.with_list(cy: Limits? = none) -> Club {
  club = Club.with_routes()
  if cy is not none { _ = club.add_paddler("Cy", answer: cy) }
  club.open_list(careful, bold)
  club
}

pub const anns_limits = Limits { wind: 10, from_shore: 800, afloat: 240 }
pub const bos_limits = Limits { wind: 20, from_shore: 3_000, afloat: 480 }

// The only route is Island, and the list is open. From 12:00 to 15:00 it's too windy for Ann.
pub fn Club.with_island() -> Club {
  club = Club()
  _ = club.add_route(island)
  club.set_forecast(wind_from(8, [6, 6, 6, 6, 16, 16, 16, 8, 8, 8]))
  club.open_list(anns_limits, bos_limits)
  club
}

// The same, but Island at 10:00 is the plan, and it's now this time on March 2.
pub fn Club.under_way(time: Duration) -> Club {
  club = Club.with_island()
  club.choose(at(10, [900]))
  wait_until(time)
  club
}

// It's 07:00 on March 2, and the only route is Harbor. It's listed at 08:00 and 09:00, and 09:00 is
// the plan. Ann is careful, and has answered for March 3 too.
pub fn Club.at_breakfast() -> Club {
  club = Club()
  _ = club.add_route(harbor)
  club.set_forecast(wind_from(8, [5, 8, 10, 14, 18, 25]))
  club.open_list(careful, bold)
  club.choose(at(9))
  wait_until(7h)
  club.answer(club.ann, careful)
  club
}

// Opens the day's screen in the person's own browser, or on another device, which has a signal of
// its own. With no `when`, the address is the one that the app's links lead to.
pub fn Club.screen(self, person: TestClient, when: When? = none, device: Str = "") -> BrowserTab {
  query = if when is some(chosen) { "?when={chosen.name}" } else { "" }
  person.open_tab("/trips/{@trip}{query}", browser: device)
}

// Today's screen, on the person's phone and on their laptop.
pub fn Club.devices(self, person: TestClient) -> (BrowserTab, BrowserTab) {
  (@screen(person, :today), @screen(person, :today, device: "laptop"))
}

// Waits until this time on March 2.
pub fn wait_until(time: Duration) { wait(march(2).start_of_day() + time - Clock.now()) }

pub fn Club.code(self) -> Text {
  @gil.send(Server.group.get(@trip)).invitation else panic("the guide is shown it")
}

pub fn Club.let_in(self, person: TestClient) { _ = person.send(Server.group.join(@code())) }

// Someone new makes an account and joins the trip, and then sends any `answer` for tomorrow.
pub fn Club.add_paddler(self, name: Str, answer: Limits? = none) -> TestClient {
  paddler = joined(name)
  @let_in(paddler)
  if answer is some(limits) { @answer(paddler, limits) }
  paddler
}

pub fn Club.id_of(self, name: Str) -> Text {
  paddlers = @gil.send(Server.group.get(@trip)).paddlers
  copy (paddlers.first_where(it => it.name == name) else panic("not on the trip")).id
}

pub fn Club.remove(self, name: Str) { @gil.send(Server.group.remove(@trip, @id_of(name))) }

pub fn Club.add_route(self, route: Route) -> SavedRoute {
  SavedRoute { id: @gil.send(Server.itineraries.add(@trip, route)), route }
}

pub fn Club.first_route(self) -> SavedRoute { copy @gil.send(Server.itineraries.list(@trip))[0] }

// Replaces the first route.
pub fn Club.reroute(self, route: Route) {
  saved = @first_route()
  _ = @gil.send(Server.itineraries.update(@trip, saved.id, Edit.of(saved.route, route)))
}

// What Gil's screen would say of the plan, if it's up to date.
pub fn Club.shown_plan(self, when: When = :tomorrow) -> Seen<Int?> {
  Seen.of(@day(@gil, when).plan?.number)
}

pub const no_plan: Seen<Int?> = Seen.of(none)

// Makes the first route tomorrow's plan.
pub fn Club.choose(self, timetable: Timetable) {
  (date, seen) = (@day(@gil).date, Seen.of(@first_route()))
  @gil.send(Server.plans.choose(@trip, date, @shown_plan(), seen, timetable))
}

pub fn Club.call_off_today(self) {
  @gil.send(Server.plans.cancel(@trip, @day(@gil, :today).date, @shown_plan(:today)))
}

// The plan's times as Ann is sent them, and whether it's on.
pub fn Club.plan(self, when: When = :tomorrow) -> (Timetable, Bool)? {
  @day(@ann, when).plan.map(plan => (copy plan.timetable, plan.is_on))
}

pub fn Club.day(self, person: TestClient, when: When = :tomorrow) -> DayView {
  person.send(Server.days.get(@trip, when))
}

// The call that the paddler's screen would make, if it's up to date.
pub fn Club.answering(
  self,
  paddler: TestClient,
  limits: Limits,
  when: When = :tomorrow,
) -> calls.ExportCall<Limits?> {
  day = @day(paddler, when)
  own = day.own_answer else panic("they're a paddler")
  Server.answers.send(@trip, day.date, Seen.of(own.send_count), Edit.of(own.limits, limits))
}

pub fn Club.answer(self, paddler: TestClient, limits: Limits, when: When = :tomorrow) {
  _ = paddler.send(@answering(paddler, limits, when: when))
}

pub fn Club.set_forecast(self, forecast: Forecast, when: When = :tomorrow) {
  day = @day(@gil, when)
  @gil.send(Server.forecasts.save(@trip, day.date, day.forecast, forecast))
}

pub fn Club.revise(self, hours: [Int], wind: Knots?, when: When = :tomorrow) {
  var forecast = copy @day(@gil, when).forecast
  for hour in hours { forecast[hour] = wind }
  @set_forecast(forecast, when: when)
}

pub fn Club.open_list(self, anns: Limits, bos: Limits) {
  @answer(@ann, anns)
  @answer(@bo, bos)
  @gil.send(Server.listing.open(@trip, @day(@gil).date))
}

// The guide's list, as in ["Harbor 8 9"], or none if it's closed.
pub fn Club.starts(self, when: When = :tomorrow) -> List<Text>? {
  found = try @day(@gil, when).listing
  found.routes.map(
    it => "{it.saved.route.name} {it.timetables.map(one => "{one.start}").join(" ")}"
  )
}

// What the person is told, or "" if the call works.
pub fn refusal<T: Owned>(person: TestClient, call: calls.ExportCall<T>) -> Text {
  _ = person.send(call) catch CallError(e) { return e.message }
  ""
}

pub const only_the_guide = "Only the trip's guide can do that."
pub const not_on_trip = "That trip has been deleted, or you aren't on it."
