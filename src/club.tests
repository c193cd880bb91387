// The people and the trip that most scenes begin with.
import calls { CallError }
import server/scenarios { TestClient }
import ./account { joined }
import ./group
import ./trips

// Gil guides Ann and Bo.
pub data Club { trip: Text, gil: TestClient, ann: TestClient, bo: TestClient }

pub fn Club.new(zone: Str = "UTC") -> Club {
  gil = joined("Gil")
  trip = gil.send(Server.trips.start("Skye", zone))
  club = Club { trip, gil, ann: joined("Ann"), bo: joined("Bo") }
  club.let_in(club.ann)
  club.let_in(club.bo)
  club
}

pub fn Club.code(self) -> Text {
  @gil.send(Server.group.get(@trip)).invitation else panic("the guide is shown it")
}

pub fn Club.let_in(self, newcomer: TestClient) { _ = newcomer.send(Server.group.join(@code())) }

pub fn Club.id_of(self, name: Str) -> Text {
  paddlers = @gil.send(Server.group.get(@trip)).paddlers
  copy (paddlers.first_where(it => it.name == name) else panic("not on the trip")).id
}

pub fn Club.remove(self, name: Str) { @gil.send(Server.group.remove(@trip, @id_of(name))) }

// What the person is told, or "" if the call works.
pub fn refusal<T: Owned>(person: TestClient, call: calls.ExportCall<T>) -> Text {
  _ = person.send(call) catch CallError(e) { return e.message }
  ""
}

pub const only_the_guide = "Only the trip's guide can do that."
pub const not_on_trip = "That trip has been deleted, or you aren't on it."
