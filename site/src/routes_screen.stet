// All of a trip's routes. Everyone on it can read them, and the guide can change them.
import calls
import icons { Icon }
import widgets/dialog
import ../../src/itineraries { SavedRoute }
import ../../src/trips { TripSummary }
import ./layout { Empty }
import ./route_parts { parts_of, title }
import ./route_profile { RouteFacts, RouteProfile, time_ashore }
import ./trip_layout { TripLayout }
import ./wording

view RoutesScreen(trip_id: Text) at "/trips/{trip_id}/routes" in TripLayout {
  live trip = await Server.trips.summary(trip_id)
  live routes = await Server.itineraries.list(trip_id)

  <header>
    <hgroup><h1>"Routes"</h1><p>{@trip.name}</p></hgroup>
    if @trip.is_guide {
      <a class="button primary" href="/trips/{trip_id}/routes/new">
        <Icon name={icons.plus}/>"Add a route"
      </a>
    }
  </header>
  if @routes.is_empty() {
    <Empty title="No routes yet">
      if @trip.is_guide {
        <p>"Add a few, from sheltered to bold, so that there's a choice whatever the wind does."</p>
      } else {
        <p>"{@trip.guide_name} hasn't added any."</p>
      }
    </Empty>
  }
  <div class="cards">
    for saved in @routes { <RouteCard trip={@trip} saved={saved}/> }
  </div>
}

view RouteCard(trip: TripSummary, saved: SavedRoute) {
  live route = saved.route
  live parts = parts_of(saved.route)
  live decision = calls.deciding_on(saved)

  fn delete() {
    if await dialog.confirm("Delete {@route.name}?", accept: "Delete", is_destructive: true) {
      await Server.itineraries.delete(trip.id, @decision.seen)
    }
  }

  <div class="card stack route">
    <h2>{@route.name}</h2>
    <RouteFacts parts={@parts}/>
    <RouteProfile parts={@parts}/>
    <ol class="legs">
      for i, part in @parts key i {
        <li class.stop={part is :stop(_)}>
          <span>{title(@parts, i)}</span>
          <span class="muted">
            match part {
              :leg(
                leg
              ) => "{wording.duration(leg.minutes)} · {wording.distance(leg.from_shore)} out"
              :stop(stop) => "{time_ashore([stop])}"
            }
          </span>
        </li>
      }
    </ol>
    if trip.is_guide {
      <div class="row actions">
        <a
          class="button small"
          href="/trips/{trip.id}/routes/{saved.id}/edit"
          aria-label="Edit {@route.name}"
        >
          "Edit"
        </a>
        <button class="ghost small" aria-label="Delete {@route.name}" on.click={await delete()}>
          "Delete"
        </button>
      </div>
    }
  </div>
}
