// Finds when to leave each of a route's stops. It's told which hours will do, and never why.
import ../share/paddling {
  Hour, hours_in_day, MinuteOfDay, minutes_in_day, Timetable, total_minutes,
}
import ./itineraries { Route }
import ./promises { is_no_sooner }

// It's a timetable for the route, and every minute afloat is in an hour that's fair.
pub spec fn works(
  route: Route,
  timetable: Timetable,
  is_fair: [Bool],
  clock_changes: [Hour],
) -> Bool {
  opaque
  promises.is_timetable_for(route, timetable, clock_changes)
    and (every stretch in 0..=route.stops.size { is_all_fair(route, timetable, stretch, is_fair) })
}

pub spec fn is_all_fair(route: Route, timetable: Timetable, stretch: Int, is_fair: [Bool]) -> Bool {
  require 0 <= stretch <= route.stops.size == timetable.leaves.size

  begins = promises.sets_off(timetable, stretch)
  every minute in begins..promises.lands(route, timetable, stretch) {
    is_fair.get(minute / 60) == true
  }
}

// The same, but with no regard to midnight or the clocks.
spec fn fits(route: Route, timetable: Timetable, is_fair: [Bool]) -> Bool {
  promises.keeps_stays(route, timetable)
    and (every stretch in 0..=route.stops.size { is_all_fair(route, timetable, stretch, is_fair) })
}

// The soonest timetable from each start that has one, from the hour `first` on.
pub fn from_each_start(
  route: Route,
  first: Int,
  is_fair: [Bool],
  clock_changes: [Hour],
) -> List<Timetable> {
  claim every timetable in result {
    timetable.start >= first
      and works(route, timetable, is_fair, clock_changes)
      and (every other: Timetable {
        if other.start == timetable.start and works(route, other, is_fair, clock_changes) {
          is_no_sooner(other, timetable)
        }
      })
  }

  claim every other: Timetable {
    if other.start >= first and works(route, other, is_fair, clock_changes) {
      any timetable in result { timetable.start == other.start }
    }
  }

  claim result.strictly_sorted((a, b) => a.start < b.start)
  claim never panics
  claim terminates

  var found = List<Timetable>()
  for start in 0..hours_in_day {
    invariant every timetable in found { timetable.start < start }
    invariant found.strictly_sorted((a, b) => a.start < b.start)
    invariant every other: Timetable {
      if first <= other.start < start and works(route, other, is_fair, clock_changes) {
        any timetable in found { timetable.start == other.start }
      }
    }

    if start < first { continue }
    if soonest(route, from_start(route, start), is_fair, clock_changes) is some(timetable) {
      found.push(timetable)
    }
  }

  found
}

// Returns the timetable from the same start that leaves each stop soonest, but no sooner than
// `earliest` does. It's afloat only in hours that are fair, and never meets a change of the clocks.
pub fn soonest(
  route: Route,
  earliest: Timetable,
  is_fair: [Bool],
  clock_changes: [Hour],
) -> Timetable? {
  claim if result is some(found) {
    works(route, found, is_fair, clock_changes) and is_no_sooner(found, earliest)
  }

  claim every other: Timetable {
    if works(route, other, is_fair, clock_changes) and is_no_sooner(other, earliest) {
      result is some(found) and is_no_sooner(other, found)
    }
  }

  claim never panics
  claim terminates

  if earliest.leaves.size != route.stops.size { return none }

  // Every timetable that works has to make each of these delays, so none is ever taken back.
  var timetable = copy earliest
  while needed_delay(route, timetable, is_fair) is some(Delay { stretch, until }) {
    decreases timetable.leaves.sum(leave => minutes_in_day - leave)
    invariant is_no_sooner(timetable, earliest)
    invariant every other: Timetable {
      if fits(route, other, is_fair) and is_no_sooner(other, earliest) {
        is_no_sooner(other, timetable)
      }
    }

    if stretch == 0 { return none }
    timetable.leaves[stretch - 1] = try MinuteOfDay.of(until)
  }

  finish = sets_off(timetable, route.stops.size) + minutes_in(route, route.stops.size)
  if finish > minutes_in_day { return none }
  if clock_changes.any(hour => timetable.start <= hour and hour * 60 < finish) { return none }
  timetable
}

// Nothing is earlier than this.
pub fn from_start(route: Route, start: Hour) -> Timetable {
  claim every other: Timetable {
    if other.start == start and other.leaves.size == route.stops.size {
      is_no_sooner(other, result)
    }
  }

  claim result.start == start

  Timetable { start, leaves: List.filled(route.stops.size, 0) }
}

// A stretch is the legs between one landing and the next. The first is number 0.
data Delay { stretch: Int, until: Int }

// It's none if the timetable works as it is.
fn needed_delay(route: Route, timetable: Timetable, is_fair: [Bool]) -> Delay? {
  proved require timetable.leaves.size == route.stops.size
  claim if result is none { fits(route, timetable, is_fair) }
  claim if result is some(Delay { stretch, until }) {
    0 <= stretch <= route.stops.size
      and until > promises.sets_off(timetable, stretch)
      and (every other: Timetable {
        if fits(route, other, is_fair) and is_no_sooner(other, timetable) {
          promises.sets_off(other, stretch) >= until
        }
      })
  }

  for stretch in 0..route.stops.size + 1 {
    invariant every earlier in 0..stretch { is_all_fair(route, timetable, earlier, is_fair) }
    invariant every i in 0..min(stretch, route.stops.size) {
      promises.keeps_stay(route, timetable, i)
    }

    begins = sets_off(timetable, stretch)
    lands = begins + minutes_in(route, stretch)
    if last_unfair_hour(begins, lands, is_fair) is some(hour) {
      // Setting off any sooner than the end of that hour would mean being afloat in it.
      prove every other: Timetable {
        if fits(route, other, is_fair) and is_no_sooner(other, timetable) {
          promises.sets_off(other, stretch) >= (hour + 1) * 60
        }
      } by {
        prove is_all_fair(route, other, stretch, is_fair)
        spec minute = max(promises.sets_off(other, stretch), hour * 60)
        prove minute < promises.lands(route, other, stretch) and is_fair.get(minute / 60) == true
      }

      return Delay { stretch, until: (hour + 1) * 60 }
    }

    stop = route.stops.get(stretch) else continue
    stay = timetable.leaves[stretch] - lands
    if stay < stop.shortest {
      return Delay { stretch: stretch + 1, until: lands + stop.shortest }
    }

    // The only way to shorten a stay is to get there later.
    if stay > stop.longest_stay() {
      return Delay { stretch, until: begins + stay - stop.longest_stay() }
    }
  }

  none
}

fn last_unfair_hour(begins: Int, lands: Int, is_fair: [Bool]) -> Int? {
  proved require 0 <= begins < lands
  claim if result is some(hour) {
    is_fair.get(hour) != true and begins < (hour + 1) * 60 and hour * 60 < lands
  } else {
    every minute in begins..lands { is_fair.get(minute / 60) == true }
  }

  for hour in reverse begins / 60..lands.ceil_div(60) {
    invariant every minute in max(begins, hour * 60)..lands { is_fair.get(minute / 60) == true }

    if is_fair.get(hour) != true { return hour }
  }

  none
}

fn sets_off(timetable: Timetable, stretch: Int) -> Int {
  if stretch == 0 { timetable.start * 60 } else { timetable.leaves[stretch - 1] }
}

fn minutes_in(route: Route, stretch: Int) -> Int {
  proved require 0 <= stretch <= route.stops.size
  claim result == promises.minutes_in(route, stretch) and result >= 1

  first = if stretch == 0 { 0 } else { route.stops[stretch - 1].legs_before }
  total_minutes(route.legs[first..route.stops.get(stretch)?.legs_before else route.legs.size])
}
