import calls { Edit }
import server/scenarios { served_routes }
import ../share/paddling { Leg, max_legs, max_stops, Stop }
import ./account { joined, signed_in }
import ./club { Club }
import ./itineraries { Route }
import ./main { play }

with scenarios

// A request's size bounds the work that its arguments can cause, while others wait for its core.
test "no export takes a request that's much larger than the page ever sends" {
  play(() => {
    admin = signed_in("admin")
    padded = "\{{" ".repeat(70_000)}}"
    paths = served_routes().filter(it => it.0 == "POST").map(it => it.1)
    expect paths.has("/_calls/trips/zones")
    expect paths.filter(path => admin.post(path, padded).status() != 413) == []
  })
}

// JSON takes six bytes for each of these characters, and an edit has the route in it twice.
test "the largest that it does send is accepted" {
  play(() => {
    (club, name) = (Club(), "\u{1}".repeat(60))
    legs = List.filled_by(max_legs, i => {
      Leg { id: (1 << 50) - i, name, minutes: 1_440, from_shore: 200_000 }
    })

    stops = List.filled_by(max_stops, i => {
      Stop { id: (1 << 50) - i, name, legs_before: 25 + i, shortest: 1_440, longest: 1_440 }
    })

    (first, second) = (Route { name, legs, stops }, Route { name, legs: legs.reversed(), stops })
    id = club.add_route(first).id
    expect club.gil.send(Server.itineraries.update(club.trip, id, Edit.of(first, second))) == second
  })
}
