// Starting, finding, renaming and deleting trips.
import calls { Edit }
import text_search
import tzdata
import server/backend { Tx, User }
import ./access { Member }
import ./account
import ./state { max_trips, State, Title, Trip }

pub data TripSummary {
  key id: Text,
  name: Title,
  zone: Text,
  guide_name: Text,
  paddler_count: Int,
  is_guide: Bool,
}

pub fn summarize(db: State, member: Member) -> TripSummary {
  TripSummary {
    id: member.trip_id,
    name: member.trip.name,
    zone: member.trip.zone,
    guide_name: account.name_of(db, member.trip.guide),
    paddler_count: member.trip.paddlers.size,
    is_guide: member.is_guide(),
  }
}

export query summary(user: User, db: State, trip_id: Text) -> TripSummary {
  summarize(db, access.member(db, user, trip_id))
}

// Every zone's name is searched for this, so a long one would hold up other people's calls.
pub type ZoneSearch = Text where it.size <= 60

// Suggests time zones for what has been typed so far.
export query zones(_user: User, typed: ZoneSearch) -> List<Text> {
  words = typed.replace(" ", "_")
  var found = tzdata.names().filter(name => text_search.contains(name, words))
  found.truncate(20)
  found
}

// Returns the new trip's id.
export mutation start(user: User, edit db: State, edit tx: Tx, name: Title, zone: Text) -> Text {
  if db.trips.count_by(it => it.guide, user.id) >= max_trips {
    fail calls.invalid("You can guide {max_trips} trips at most. Delete one first.")
  }

  if tzdata.load(zone) is none { fail calls.invalid("Choose a time zone.", field: "zone") }
  id = tx.new_id()
  db.trips.insert(id, Trip { name, zone, guide: user.id, invitation: tx.new_id() })
  id
}

export mutation rename(user: User, edit db: State, trip_id: Text, name: Edit<Title>) -> Title {
  trip = access.guide(db, user, trip_id).trip
  new_name = name.over(trip.name)
  db.trips.put(trip_id, Trip { ..trip, name: new_name })
  new_name
}

export mutation delete(user: User, edit db: State, trip_id: Text) {
  _ = access.guide(db, user, trip_id)
  db.trips.remove(trip_id)
  _ = db.routes.remove_range(:under(trip_id))
  _ = db.days.remove_range(:under(trip_id))
  _ = db.limits.remove_range(:under(trip_id))
}
