// Who may see and do what. Queries and mutations get their rows from these functions, and don't
// test the user themselves.
import calls
import server/backend { User }
import ./state { State, Trip }

// A trip, as it's known to someone who is on it. Only this module can make one.
pub check Member { pub readonly trip_id: Text, pub readonly trip: Trip, pub readonly user_id: Text }

pub fn Member.is_guide(self) -> Bool { @trip.guide == @user_id }

// A stranger gets the same answer as they would for a trip that doesn't exist.
pub fn member(db: State, user: User, trip_id: Str) -> Member {
  claim succeeds
    == (db.trips.row(trip_id) is some(saved)
      and (saved.guide == user.id or saved.paddlers.has(user.id)))

  if db.trips.get(trip_id) is some(trip) and (trip.guide == user.id or trip.paddlers.has(user.id)) {
    return Member { trip_id, trip, user_id: user.id }
  }

  fail calls.not_found("That trip has been deleted, or you aren't on it.")
}

// The user's trips, newest first.
pub fn memberships(db: State, user: User) -> List<Member> {
  db.trips.all_with_key(it => it.member, user.id).reversed().keys().map(id => member(db, user, id))
}
