import ../share/paddling { Hour, Meters, Minutes, Timetable }
import ./club { wind_from }
import ./itineraries { Route }
import ./timetables

const easygoing = Limits { wind: 30, from_shore: 5_000, afloat: 600 }

fn leg(minutes: Minutes, from_shore: Meters = 100) -> Leg {
  Leg { id: 0, name: "", minutes, from_shore }
}

fn start_hours(answers: [Limits?], legs: [Leg], forecast: [Knots?]) -> List<Hour> {
  is_fair = fair_hours(answers, legs, forecast)
  timetables.from_each_start(Route { name: "Route", legs }, 0, is_fair, []).map(it => it.start)
}

test "a leg needs the wind of each hour that it touches, and of no other" {
  forecast = wind_from(8, [5, 10, 11, 5, 5])
  limits = Limits { ..easygoing, wind: 10 }
  expect start_hours([limits], [leg(60)], forecast) == [8, 9, 11, 12]
  expect start_hours([limits], [leg(61)], forecast) == [8, 11]
  expect start_hours([limits], [leg(45), leg(75)], forecast) == [8, 11]
  expect start_hours([limits], [leg(45), leg(76)], forecast) == []
}

test "each limit is the tightest of anyone's, and a tie is within it" {
  forecast = wind_from(8, [12, 12])
  answers: List<Limits?> = [
    Limits { ..easygoing, wind: 12 },
    Limits { ..easygoing, from_shore: 400 },
    Limits { ..easygoing, afloat: 90 },
  ]

  expect start_hours(answers, [leg(30), leg(60, 400)], forecast) == [8]
  expect start_hours(answers, [leg(30), leg(60, 401)], forecast) == []
  expect start_hours(answers, [leg(31), leg(60, 400)], forecast) == []
  expect start_hours(answers, [leg(30), leg(60, 400)], wind_from(8, [12, 13])) == []
}

test "a gap in the forecast, or its end at midnight, rules a start out" {
  expect start_hours([easygoing], [leg(180)], wind_from(8, [0, none, 0, 0, 0])) == [10]
  expect start_hours([easygoing], [leg(120)], wind_from(21, [0, 0, 0])) == [21, 22]
  expect start_hours([easygoing], [leg(1)], []) == []
}

test "a missing answer, or having nobody to ask, lists nothing" {
  expect start_hours([easygoing, none], [leg(60)], wind_from(8, [0])) == []
  expect start_hours([], [leg(60)], wind_from(8, [0])) == []
}

// Paddles the route a minute at a time, as the spec describes it.
pub fn can_paddle(limits: Limits, route: Route, timetable: Timetable, forecast: [Knots?]) -> Bool {
  if timetable.leaves.size != route.stops.size { return false }
  var now = timetable.start * 60, afloat = 0
  for legs_before, current in route.legs {
    for i, stop in route.stops {
      if stop.legs_before != legs_before { continue }
      stay = timetable.leaves[i] - now
      if stay < stop.shortest or stay > (stop.longest else stop.shortest) { return false }
      now += stay
    }

    for _ in 0..current.minutes {
      wind = (forecast.get(now / 60) else none) else return false
      now += 1
      afloat += 1
      if wind > limits.wind or current.from_shore > limits.from_shore or afloat > limits.afloat {
        return false
      }
    }
  }

  true
}

// Small numbers make ties, and routes that only just fit, common.
type Level = Int where 0 <= it <= 4

test "the list agrees with paddling each route minute by minute" (
  people: [(Level, Level, Level); 2],
  stretches: [(Level, Level); 3],
  winds: [Level; 24],
) {
  group = people.map(it => Limits { wind: it.0 + 1, from_shore: it.1 + 2, afloat: it.2 * 40 + 120 })
  legs = stretches.map(it => leg(it.0 * 20 + 20, it.1))
  forecast: List<Knots?> = winds.map(it => if it == 4 { none } else { some(Knots(it)) })
  listed = start_hours(group.map(it => some(it)), legs, forecast)
  for start in 0..24 {
    (route, timetable) = (Route { name: "Route", legs }, Timetable { start })
    expect listed.has(start) == group.all(limits => can_paddle(limits, route, timetable, forecast))
  }
}
