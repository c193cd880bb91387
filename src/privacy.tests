// Each test plays a scene in two worlds that differ only in a secret. The outsiders then call every
// query and mutation, including any that's added later, and it fails if one reply differs.
import calls { Edit, Seen }
import server/scenarios { Reply, TestClient }
import server/two_worlds
import ../share/paddling { Limits }
import ./account { joined, signed_in }
import ./answers
import ./club { bold, careful, Club, march, wind_from }
import ./itineraries
import ./listing
import ./main { play }
import ./plans
import ./trips

with scenarios

fn answer(club: Club, paddler: TestClient, limits: Limits) -> Reply {
  paddler.post_call(Server.answers.send(club.trip, march(2), Edit.of(none, limits)))
}

fn answer_both(club: Club, anns: Limits, bos: Limits) -> Reply {
  _ = answer(club, club.ann, anns)
  answer(club, club.bo, bos)
}

// What a curious guide might try: each route at each likely start, in other winds too.
fn probe(club: Club) {
  _ = club.gil.post_call(Server.listing.open(club.trip, march(2)))
  for wind in [10, 11, 21] {
    club.set_forecast(wind_from(8, [wind, wind, wind]))
    for saved in club.gil.send(Server.itineraries.list(club.trip)) {
      _ = club.gil.post_call(Server.plans.choose(club.trip, march(2), Seen.of(saved), 8))
    }
  }

  club.set_forecast(wind_from(8, [5, 8, 10, 14]))
  _ = club.gil.send(Server.trips.start("Mull", "UTC"))
}

test "nobody else can tell whether it was Ann or Bo who was cautious" {
  set_time_limit(5m)
  two_worlds.run(play, worlds => {
    (club, cy) = (Club.with_routes(), joined("Cy"))
    club.let_in(cy)
    club.answer(cy, bold)
    _ = worlds.secretly_either(
      owner: club.ann,
      outsiders: [club.gil, cy, signed_in("admin")],
      () => answer_both(club, careful, bold),
      () => answer_both(club, bold, careful),
    )

    probe(club)
    expect club.day(cy).plan?.is_on == true
    club.remove("Bo")
    expect club.starts() == ["Harbor 8 9"] and club.day(cy).plan?.is_on == true
  })
}

test "limits that rule nothing out leave no trace" {
  set_time_limit(5m)
  two_worlds.run(
    play,
    worlds => {
      club = Club.with_routes()
      club.answer(club.bo, careful)
      _ = worlds.secretly_either(
        owner: club.ann,
        outsiders: [club.gil, club.bo],
        () => answer(club, club.ann, careful),
        () => answer(club, club.ann, bold),
      )

      probe(club)
    },
    except: ["POST /_calls/answers/send"],
  )  // If Bo grew bolder, Ann's limits would start to count.
}

test "an answer gives nothing away while someone else's is missing" {
  set_time_limit(5m)
  two_worlds.run(play, worlds => {
    club = Club.with_routes()
    _ = worlds.secretly_either(
      owner: club.ann,
      outsiders: [club.gil],
      () => answer(club, club.ann, careful),
      () => answer(club, club.ann, bold),
    )

    probe(club)
    club.remove("Bo")
    probe(club)
  })
}
