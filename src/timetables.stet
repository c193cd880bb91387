// Finds when to leave each of a route's stops. It's told which hours will do, and never why.
import ../share/paddling {
  Hour, hours_in_day, MinuteOfDay, minutes_in_day, Timetable, total_minutes,
}
import ./itineraries { Route }

// The soonest timetable from each start that has one, from the hour `first` on.
pub fn from_each_start(
  route: Route,
  first: Int,
  is_fair: [Bool],
  clock_changes: [Hour],
) -> List<Timetable> {
  var found = List<Timetable>()
  for start in first..hours_in_day {
    if soonest(route, from_start(route, start), is_fair, clock_changes) is some(timetable) {
      found.push(timetable)
    }
  }

  found
}

// Returns the timetable from the same start that leaves each stop soonest, but no sooner than
// `earliest` does. It's afloat only in hours that are fair, and never meets a change of the clocks.
pub fn soonest(
  route: Route,
  earliest: Timetable,
  is_fair: [Bool],
  clock_changes: [Hour],
) -> Timetable? {
  if earliest.leaves.size != route.stops.size { return none }

  // Every timetable that works has to make each of these delays, so none is ever taken back.
  var timetable = copy earliest
  while needed_delay(route, timetable, is_fair) is some(Delay { stretch, until }) {
    if stretch == 0 { return none }
    timetable.leaves[stretch - 1] = try MinuteOfDay.of(until)
  }

  finish = sets_off(timetable, route.stops.size) + minutes_in(route, route.stops.size)
  if finish > minutes_in_day { return none }
  if clock_changes.any(hour => timetable.start <= hour and hour * 60 < finish) { return none }
  timetable
}

// Nothing is earlier than this.
pub fn from_start(route: Route, start: Hour) -> Timetable {
  Timetable { start, leaves: List.filled(route.stops.size, 0) }
}

// A stretch is the legs between one landing and the next. The first is number 0.
data Delay { stretch: Int, until: Int }

// It's none if the timetable works as it is.
fn needed_delay(route: Route, timetable: Timetable, is_fair: [Bool]) -> Delay? {
  for stretch in 0..=route.stops.size {
    begins = sets_off(timetable, stretch)
    lands = begins + minutes_in(route, stretch)
    for hour in reverse begins / 60..lands.ceil_div(60) {
      if is_fair.get(hour) != true { return Delay { stretch, until: (hour + 1) * 60 } }
    }

    stop = route.stops.get(stretch) else break
    stay = timetable.leaves[stretch] - lands
    if stay < stop.shortest {
      return Delay { stretch: stretch + 1, until: lands + stop.shortest }
    }

    // The only way to shorten a stay is to get there later.
    if stay > stop.longest_stay() {
      return Delay { stretch, until: begins + stay - stop.longest_stay() }
    }
  }

  none
}

fn sets_off(timetable: Timetable, stretch: Int) -> Int {
  if stretch == 0 { timetable.start * 60 } else { timetable.leaves[stretch - 1] }
}

fn minutes_in(route: Route, stretch: Int) -> Int {
  first = if stretch == 0 { 0 } else { route.stops[stretch - 1].legs_before }
  total_minutes(route.legs[first..route.stops.get(stretch)?.legs_before else route.legs.size])
}
