import server/scenarios { kill, start, stored_rows, wait }
import ./club { bold, Club }
import ./main { play }
import ./trips

with scenarios

test "a day's limits are deleted when it's over, even if the server was down then" {
  play(() => {
    club = Club.with_list()
    club.answer(club.ann, bold, when: :today)
    wait(14h)
    expect stored_rows("limits").size == 3
    wait(1h)
    expect stored_rows("limits").size == 2 and club.starts(:today) == ["Harbor 8 9"]
    kill()
    wait(30h)
    start([])
    wait(1m)
    expect stored_rows("limits").is_empty() and stored_rows("days").is_empty()
  })
}

test "deleting a trip deletes all that belongs to it, and nothing of another's" {
  play(() => {
    club = Club.with_list()
    other = Club { ..club, trip: club.gil.send(Server.trips.start("Mull", "UTC")) }
    other.let_in(club.ann)
    other.answer(club.ann, bold)
    club.gil.send(Server.trips.delete(club.trip))
    expect ["trips", "routes", "days", "limits"].map(name => stored_rows(name).size) == [1, 0, 1, 1]
  })
}
