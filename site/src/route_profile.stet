// A route at a glance.
import ../../share/paddling { Leg, total_minutes }
import ./wording

// Anything this far out, in meters, fills the drawing's height.
const open_water = 4_000.0

// Time runs along the shore at the bottom, and each leg stands as far from it as it goes. Every
// route has the same scale, which is a square root so that legs close to shore can be told apart.
pub view RouteProfile(legs: [Leg]) {
  <div class="profile" aria-hidden="true">
    for i, leg in legs key i {
      reach = (F64(leg.from_shore) / open_water).sqrt() * 100.0
      <div style.flex-grow="{leg.minutes}" style.height="{reach.to_int_clamped(4, 100)}%"></div>
    }
  </div>
}

pub view RouteFacts(legs: [Leg]) {
  furthest = legs.map(leg => leg.from_shore).max() else 0

  <p class="muted facts">
    "{wording.duration(total_minutes(legs))} afloat · up to {wording.distance(furthest)} from shore"
  </p>
}

pub fn leg_title(leg: Leg, position: Int) -> Text {
  if leg.name.is_blank() { "Leg {position + 1}" } else { leg.name }
}
