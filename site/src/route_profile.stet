// A route at a glance.
import ../../share/paddling { Stop, total_minutes }
import ./route_parts { Part }
import ./wording

// Anything this far out, in meters, fills the drawing's height.
const open_water = 4_000.0

// Time runs along the shore at the bottom, and each leg stands as far from it as it goes. Every
// route has the same scale, which is a square root so that legs close to shore can be told apart.
// A stop is a mound of sand, as wide as its shortest stay.
pub view RouteProfile(parts: [Part]) {
  <div class="profile" aria-hidden="true">
    for i, part in parts key i {
      match part {
        :leg(leg) => {
          reach = (F64(leg.from_shore) / open_water).sqrt() * 100.0
          <div style.flex-grow="{leg.minutes}" style.height="{reach.to_int_clamped(4, 100)}%"></div>
        }
        :stop(stop) => <div class="stop" style.flex-grow="{stop.shortest}"></div>
      }
    }
  </div>
}

pub view RouteFacts(parts: [Part]) {
  legs = parts.filter_map(part => if part is :leg(leg) { some(leg) } else { none })
  stops = parts.filter_map(part => if part is :stop(stop) { some(stop) } else { none })
  furthest = legs.map(leg => leg.from_shore).max() else 0

  <p class="muted facts">
    "{wording.duration(total_minutes(legs))} afloat · "
    if not stops.is_empty() { "{time_ashore(stops)} · " }
    "up to {wording.distance(furthest)} from shore"
  </p>
}

pub fn time_ashore(stops: [Stop]) -> Text {
  (least, most) = (stops.sum(stop => stop.shortest), stops.sum(stop => stop.longest_stay()))
  if least == most {
    "{wording.duration(least)} ashore"
  } else {
    "{wording.duration(least)} to {wording.duration(most)} ashore"
  }
}
