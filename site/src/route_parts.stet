// A route's legs and stops in the order that they come, which is how every screen shows them.
import ../../share/paddling { Leg, Stop, Timetable }
import ../../src/itineraries { Route }

pub type Part = leg(Leg) | stop(Stop)

pub fn parts_of(route: Route) -> List<Part> {
  var parts = route.legs.map(leg => Part.leg(leg))
  for stop in reverse route.stops { parts.insert(stop.legs_before, :stop(stop)) }
  parts
}

// When each part begins, and then when the last one ends, in minutes from midnight.
pub fn times_of(route: Route, timetable: Timetable) -> List<Int> {
  var times: List<Int> = [timetable.start * 60], stops_left = 0
  for i, part in parts_of(route) {
    if part is :leg(leg) {
      times.push(times[i] + leg.minutes)
    } else {
      times.push(timetable.leaves[stops_left])
      stops_left += 1
    }
  }

  times
}

pub fn finish(route: Route, timetable: Timetable) -> Int {
  times_of(route, timetable)[route.legs.size + route.stops.size]
}

// Legs and stops that have no name are numbered apart.
pub fn title(parts: [Part], position: Int) -> Text {
  stops_before = parts[..position].count(part => part is :stop(_))
  match parts[position] {
    :leg(leg) => if leg.name.is_blank() { "Leg {position - stops_before + 1}" } else { leg.name }
    :stop(stop) => stop_title(stop, stops_before)
  }
}

pub fn stop_title(stop: Stop, stops_before: Int) -> Text {
  if stop.name.is_blank() { "Stop {stops_before + 1}" } else { stop.name }
}
