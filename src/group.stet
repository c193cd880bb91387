// Who is on a trip: joining by its link, leaving, and being removed.
import calls
import server/backend { Tx, User }
import ./access
import ./account
import ./group_changes
import ./promises
import ./state { max_paddlers, State, Trip }

pub data Paddler { key id: Text, name: Text, is_me: Bool }

// `invitation` is only for the guide.
pub data Group { paddlers: List<Paddler>, invitation: Text? }

// All that someone learns from a link. `joined_id` is the trip's id, if they're on it already.
pub data Invitation { trip_name: Text, guide_name: Text, joined_id: Text? }

export query get(user: User, db: State, trip_id: Text) -> Group {
  claim succeeds == promises.is_on_trip(db, trip_id, user.id)
  claim if succeeds {
    (result.invitation is not none) == (db.trips.row(trip_id)?.guide == user.id)
  }

  member = access.member(db, user, trip_id)
  Group {
    paddlers: member.trip.paddlers.map(id => {
      Paddler { id, name: account.name_of(db, id), is_me: id == user.id }
    }),
    invitation: member.invitation(),
  }
}

export query invitation(user: User, db: State, code: Text) -> Invitation {
  (id, trip) = access.invited_trip(db, code)
  Invitation {
    trip_name: trip.name,
    guide_name: account.name_of(db, trip.guide),
    joined_id: if trip.includes(user.id) { id } else { none },
  }
}

// Returns the trip's id. Joining a second time changes nothing.
export mutation join(user: User, edit db: State, edit tx: Tx, code: Text) -> Text {
  (id, trip) = access.invited_trip(db, code)
  if trip.includes(user.id) { return id }
  if trip.paddlers.size >= max_paddlers {
    fail calls.invalid("This trip is full. It can have {max_paddlers} paddlers.")
  }

  db.trips.put(id, Trip { ..trip, paddlers: trip.paddlers + [user.id] })
  group_changes.update_days(edit db, id, trip.paddlers, :joined(user.id), tx.now)
  id
}

export mutation leave(user: User, edit db: State, edit tx: Tx, trip_id: Text) {
  claim if succeeds {
    promises.asks_again_without(old db, db, trip_id, user.id, tx.now)
  }

  trip = access.paddler(db, user, trip_id).trip
  db.trips.put(trip_id, trip.without(user.id))
  group_changes.update_days(edit db, trip_id, trip.paddlers, :left(user.id), tx.now)
}

// The link is replaced too, or they could come straight back.
export mutation remove(user: User, edit db: State, edit tx: Tx, trip_id: Text, paddler_id: Text) {
  claim if succeeds {
    promises.asks_again_without(old db, db, trip_id, paddler_id, tx.now)
  }

  trip = access.guide(db, user, trip_id).trip
  if not trip.paddlers.has(paddler_id) { fail calls.not_found("They've already left the trip.") }
  db.trips.put(trip_id, Trip { ..trip.without(paddler_id), invitation: tx.new_id() })
  group_changes.update_days(edit db, trip_id, trip.paddlers, :left(paddler_id), tx.now)
}

export mutation replace_link(user: User, edit db: State, edit tx: Tx, trip_id: Text) {
  trip = access.guide(db, user, trip_id).trip
  db.trips.put(trip_id, Trip { ..trip, invitation: tx.new_id() })
}
