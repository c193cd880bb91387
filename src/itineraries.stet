// The routes that a guide has entered for a trip. (routes.stet has the server's HTTP routes.)
import calls { Edit, Seen }
import server/backend { Tx, User }
import ../share/paddling { has_legs_at_ends, has_legs_between }
import ./access
import ./promises
import ./state { Legs, max_routes, State, Stops, Title }

// What the page sends and is sent. It's kept apart from the saved row, `state.Route`, so that no
// caller can set or read a field that's added there.
pub data Route { name: Title, legs: Legs, stops: Stops = [] }
  where has_legs_at_ends(legs, stops), "A route can't begin or end with a stop.",
    has_legs_between(stops), "Two stops can't be in a row. Put a leg between them."

pub data SavedRoute { key id: Text, route: Route }

fn Route.stored(self) -> state.Route { state.Route { name: @name, legs: @legs, stops: @stops } }

fn SavedRoute.new(id: Str, stored: state.Route) -> SavedRoute {
  SavedRoute { id, route: Route { name: stored.name, legs: stored.legs, stops: stored.stops } }
}

// Oldest first.
pub fn routes_of(db: State, member: access.Member) -> List<SavedRoute> {
  claim every saved in result { promises.is_saved_route(db, member.trip_id, saved) }
  claim every id: Text {
    if db.routes.row((member.trip_id, id)) is not none {
      any saved in result { saved.id == id }
    }
  }

  db.routes.all().under(member.trip_id).to_list().map(((key, route)) => SavedRoute(key.1, route))
}

pub fn get(db: State, member: access.Member, id: Str) -> SavedRoute? {
  SavedRoute(id, try db.routes.get((member.trip_id, id)))
}

pub fn find(db: State, member: access.Member, id: Str) -> SavedRoute {
  get(db, member, id) else fail calls.not_found("That route has been deleted.")
}

export query list(user: User, db: State, trip_id: Text) -> List<SavedRoute> {
  routes_of(db, access.member(db, user, trip_id))
}

export query to_edit(user: User, db: State, trip_id: Text, id: Text) -> Route {
  find(db, access.guide(db, user, trip_id), id).route
}

// Returns the new route's id.
export mutation add(user: User, edit db: State, edit tx: Tx, trip_id: Text, route: Route) -> Text {
  _ = access.guide(db, user, trip_id)
  if db.routes.count_under(trip_id) >= max_routes {
    fail calls.invalid("A trip can have {max_routes} routes. Delete one to make room.")
  }

  id = tx.new_id()
  db.routes.insert((trip_id, id), route.stored())
  id
}

export mutation update(
  user: User,
  edit db: State,
  trip_id: Text,
  id: Text,
  change: Edit<Route>,
) -> Route {
  route = change.over(find(db, access.guide(db, user, trip_id), id).route)
  db.routes.put((trip_id, id), route.stored())
  route
}

export mutation delete(user: User, edit db: State, trip_id: Text, seen: Seen<SavedRoute>) {
  saved = find(db, access.guide(db, user, trip_id), seen.value.id)
  seen.check_unchanged(saved)
  db.routes.remove((trip_id, saved.id))
}
