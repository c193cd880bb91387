import ../share/paddling { Leg, Minutes, Stop }

// Each stay is its shortest and longest, and comes between two of the legs.
fn route_of(legs: [Minutes], stays: [(Minutes, Minutes?)]) -> Route {
  Route {
    name: "Route",
    legs: legs.map(minutes => Leg { id: 0, name: "", minutes, from_shore: 0 }),
    stops: List.filled_by(stays.size, i => {
      Stop { id: i, name: "", legs_before: i + 1, shortest: stays[i].0, longest: stays[i].1 }
    }),
  }
}

fn fair_in(hours: [Int]) -> List<Bool> { List.filled_by(24, hour => hours.has(hour)) }

fn leaves(
  route: Route,
  start: Hour,
  fair: [Int],
  clock_changes: [Hour] = [],
) -> List<MinuteOfDay>? {
  soonest(route, from_start(route, start), fair_in(fair), clock_changes)?.leaves
}

test "a stay lasts until the wind drops, if its range allows" {
  expect leaves(route_of([120, 120], [(60, 240)]), 9, [9, 10, 15, 16]) == [900]
  expect leaves(route_of([120, 120], [(60, 239)]), 9, [9, 10, 15, 16]) is none
  expect leaves(route_of([120, 119], [(241, none)]), 9, [9, 10, 15, 16]) == [901]
  expect leaves(route_of([120, 120], [(241, 300)]), 9, [9, 10, 15, 16]) is none
}

test "one stop is left later, so that the next isn't too long" {
  skerries = route_of([60, 45, 60], [(15, 120), (10, 200)])
  expect leaves(skerries, 9, [8, 9, 10, 11, 15, 16, 17]) == [655, 900]
}

test "a route ends by midnight, stops included" {
  expect leaves(route_of([30, 30], [(60, 1_440)]), 22, [0, 22, 23]) == [1_410]
  expect leaves(route_of([30, 30], [(61, 1_440)]), 22, [0, 22, 23]) is none
}

test "a change of the clocks can't be sat out ashore" {
  route = route_of([20, 20], [(20, 240)])
  expect leaves(route, 0, [0, 2], clock_changes: [1]) == [40]
  expect leaves(route, 2, [0, 2], clock_changes: [1]) == [160]
  expect leaves(route_of([20, 20], [(21, 240)]), 0, [0, 2]) == [120]
  expect leaves(route_of([20, 20], [(21, 240)]), 0, [0, 2], clock_changes: [1]) is none
}

// Tries each minute at which each stop could be left, in order, paddling a minute at a time.
pub type SlowSearch {
  route: Route,
  may_paddle: List<Bool>,
  clock_changes: List<Hour>,
  dead_ends: Set<(Int, Int)> = Set(),
}

pub fn SlowSearch.new(route: Route, may_paddle: [Bool], clock_changes: [Hour] = []) -> SlowSearch {
  SlowSearch { route, may_paddle, clock_changes }
}

// Returns the first leaving times from this start that are each within their bounds.
pub fn SlowSearch.first(edit self, start: Hour, bounds: [(Int, Int)]) -> Timetable? {
  @dead_ends = Set()
  Timetable { start, leaves: try @go_on(0, start * 60, bounds) }
}

fn SlowSearch.is_usable(self, minute: Int) -> Bool {
  minute < 1_440 and not @clock_changes.any(hour => hour == minute / 60)
}

fn SlowSearch.go_on(edit self, leg: Int, now: Int, bounds: [(Int, Int)]) -> List<MinuteOfDay>? {
  if leg == @route.legs.size { return some([]) }
  if not @dead_ends.add((leg, now)) { return none }
  lands = now + @route.legs[leg].minutes
  for minute in now..lands {
    if not @is_usable(minute) or not @may_paddle[minute / 60] { return none }
  }

  at = @route.stops.find_where(it => it.legs_before == leg + 1)
    else return @go_on(leg + 1, lands, bounds)

  (stop, (low, high)) = (copy @route.stops[at], bounds[at])
  for leave in lands..=lands + (stop.longest else stop.shortest) {
    if not @is_usable(leave) { break }
    if leave - lands >= stop.shortest
        and low <= leave <= high
        and @go_on(leg + 1, leave, bounds) is some(rest) {
      return some([MinuteOfDay(leave)] + rest)
    }
  }

  none
}

// Multiples of 15, give or take a minute, make routes that only just fit common.
type Quarters = Int where 0 <= it <= 6
type Nudge = Int where -1 <= it <= 1
data DrawnLeg { length: Quarters, nudge: Nudge, has_stop: Bool, least: Quarters, spare: Quarters }

fn drawn_route(drawn: [DrawnLeg]) -> Route {
  var legs = List<Leg>(), stops = List<Stop>()
  for id, it in drawn {
    legs.push(Leg { id, name: "", minutes: it.length * 15 + 15 + it.nudge, from_shore: 0 })
    if it.has_stop and id + 1 < drawn.size {
      shortest = Minutes(max(1, it.least * 15))
      longest: Minutes? = if it.spare == 0 { none } else { shortest + it.spare * 30 + it.nudge }
      stops.push(Stop { id, name: "", legs_before: id + 1, shortest, longest })
    }
  }

  Route { name: "Route", legs, stops }
}

test "the search agrees with trying every minute" (
  drawn: [DrawnLeg; 6],
  rough: [Hour; 6],
  clock_change: Hour?,
  put_off: [Quarters; 5],
) {
  set_time_limit(2m)
  route = drawn_route(drawn[..each(1, 3, 6)])
  is_fair = List.filled_by(24, hour => not rough.any(it => it == hour))
  clock_changes: List<Hour> = if clock_change is some(hour) { [hour] } else { [] }
  var slow = SlowSearch(route, is_fair, clock_changes)
  for start in 0..24 {
    first = soonest(route, from_start(route, start), is_fair, clock_changes)
    expect first == slow.first(start, List.filled(route.stops.size, (0, 1_440)))

    var earliest = first else continue
    for i in 0..route.stops.size {
      earliest.leaves[i] = min(earliest.leaves[i] + put_off[i] * 20, 1_439)
    }

    expect soonest(route, earliest, is_fair, clock_changes)
      == slow.first(start, earliest.leaves.map(leave => (Int(leave), 1_440)))
  }
}
