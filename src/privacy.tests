// Each test plays a scene in two worlds that differ only in a secret. The outsiders then call every
// query and mutation, including any that's added later, and it fails if one reply differs.
// In most, Cy is a third paddler for the secret to be kept from.
import calls { Edit, Seen }
import server/scenarios { Reply, TestClient, wait }
import server/two_worlds
import ../share/paddling { Limits }
import ./account { joined, signed_in }
import ./agenda
import ./answers
import ./calendar { When }
import ./club {
  anns_limits, at, bold, bos_limits, careful, Club, crossing, island, march, wait_until, wind_from,
}
import ./group
import ./itineraries
import ./listing
import ./main { play }
import ./plans
import ./rest_days
import ./trips

with scenarios

fn answer(club: Club, paddler: TestClient, limits: Limits) -> Reply {
  paddler.post_call(Server.answers.send(club.trip, march(2), Seen.of(0), Edit.of(none, limits)))
}

fn answer_both(club: Club, anns: Limits, bos: Limits) -> Reply {
  _ = answer(club, club.ann, anns)
  answer(club, club.bo, bos)
}

// Sends new limits for March 2, over whatever the paddler gave before.
fn change(club: Club, paddler: TestClient, limits: Limits, when: When = :tomorrow) -> Reply {
  paddler.post_call(club.answering(paddler, limits, when: when))
}

fn answer_as_before(club: Club, paddler: TestClient) {
  club.answer(paddler, club.day(paddler).own_answer?.limits else panic("they've answered"))
}

// Opens every screen that has anything to do with limits.
fn look_around(club: Club, person: TestClient) {
  for when in When.all { _ = club.day(person, when) }
  _ = person.send(Server.agenda.today(club.trip))
  _ = person.send(Server.agenda.mine())
}

// What a curious guide might try on March 2: each route at each likely start, in other winds too.
fn probe(club: Club, when: When = :tomorrow) {
  look_around(club, club.gil)
  _ = club.gil.post_call(Server.listing.open(club.trip, march(2)))
  for wind in [10, 11, 21] {
    club.set_forecast(wind_from(8, [wind, wind, wind]), when: when)
    for saved in club.gil.send(Server.itineraries.list(club.trip)) {
      _ = club.gil.send(Server.itineraries.to_edit(club.trip, saved.id))
      (shown, seen) = (club.shown_plan(when), Seen.of(saved))
      _ = club.gil.post_call(Server.plans.choose(club.trip, march(2), shown, seen, at(8)))
    }

    look_around(club, club.gil)
  }

  club.set_forecast(wind_from(8, [5, 8, 10, 14]), when: when)
  _ = club.gil.send(Server.trips.start("Mull", "UTC"))
}

test "nobody else can tell whether it was Ann or Bo who was cautious" {
  set_time_limit(5m)
  two_worlds.run(play, worlds => {
    club = Club.with_routes()
    cy = club.add_paddler("Cy", answer: bold)
    _ = worlds.secretly_either(
      owner: club.ann,
      outsiders: [club.gil, cy, signed_in("admin")],
      () => answer_both(club, careful, bold),
      () => answer_both(club, bold, careful),
    )

    probe(club)
    expect club.day(cy).plan?.is_on == true
    club.remove("Bo")
    expect club.starts() == ["Harbor 8 9"] and club.day(cy).plan?.is_on == true
  })
}

test "nor when they answer on the morning itself" {
  set_time_limit(5m)
  two_worlds.run(play, worlds => {
    club = Club.with_routes()
    cy = club.add_paddler("Cy", answer: bold)
    wait(22h)
    _ = worlds.secretly_either(
      owner: club.ann,
      outsiders: [club.gil, cy],
      () => answer_both(club, careful, bold),
      () => answer_both(club, bold, careful),
    )

    probe(club, when: :today)
    expect club.starts(:today) == ["Harbor 8 9"] and club.day(cy, :today).plan?.is_on == true
    wait(1h)
    expect club.starts(:today) == ["Harbor 9"]
    look_around(club, cy)
  })
}

test "nor when Ann leaves, and then comes back" {
  set_time_limit(5m)
  two_worlds.run(play, worlds => {
    club = Club.with_routes()
    cy = club.add_paddler("Cy", answer: bold)
    _ = worlds.secretly_either(
      owner: club.ann,
      outsiders: [club.gil, cy],
      () => answer_both(club, careful, bold),
      () => answer_both(club, bold, careful),
    )

    probe(club)
    club.ann.send(Server.group.leave(club.trip))
    probe(club)
    expect club.starts() == ["Harbor 8 9"] and club.day(cy).plan?.is_on == true
    club.let_in(club.ann)
    for paddler in [club.ann, club.bo, cy] {
      probe(club)
      expect club.starts() is none and club.day(cy).plan?.is_on == false
      answer_as_before(club, paddler)
    }

    probe(club)
    expect club.starts() == ["Harbor 8 9"] and club.day(cy).plan?.is_on == true
  })
}

test "nor when Ann sits the day out, and then comes after all" {
  set_time_limit(5m)
  two_worlds.run(play, worlds => {
    club = Club.with_routes()
    cy = club.add_paddler("Cy", answer: bold)
    _ = worlds.secretly_either(
      owner: club.ann,
      outsiders: [club.gil, cy],
      () => answer_both(club, careful, bold),
      () => answer_both(club, bold, careful),
    )

    probe(club)
    club.ann.send(Server.rest_days.sit_out(club.trip, march(2)))
    probe(club)
    expect club.starts() == ["Harbor 8 9"] and club.day(cy).plan?.is_on == true
    club.ann.send(Server.rest_days.come(club.trip, march(2)))
    expect club.starts() is none and club.day(cy).plan?.is_on == false
    for paddler in [club.ann, club.bo, cy] { answer_as_before(club, paddler) }
    probe(club)
    expect club.starts() == ["Harbor 8 9"] and club.day(cy).plan?.is_on == true
  })
}

test "nobody can tell a cautious newcomer from a paddler who has thought again" {
  set_time_limit(5m)
  two_worlds.run(play, worlds => {
    club = Club.with_routes()
    club.open_list(bold, bold)
    probe(club)
    cy = club.add_paddler("Cy")
    _ = worlds.secretly_either(
      owner: cy,
      outsiders: [club.gil, club.bo],
      () => {
        _ = change(club, club.ann, bold)
        change(club, cy, careful)
      },
      () => {
        _ = change(club, club.ann, careful)
        change(club, cy, bold)
      },
    )

    look_around(club, cy)
    probe(club)
    expect club.starts() is none
    answer_as_before(club, club.bo)
    probe(club)
    expect club.starts() == ["Harbor 8 9"]
    club.remove("Cy")
    expect club.starts() == ["Harbor 8 9"]
    look_around(club, club.bo)
  })
}

test "nobody can tell whose second thoughts put the plan on hold" {
  set_time_limit(5m)
  when = each(When.all)
  two_worlds.run(play, worlds => {
    club = Club.with_routes()
    cy = club.add_paddler("Cy", answer: bold)
    club.open_list(bold, bold)
    probe(club)
    if when is :today { wait(22h) }
    expect club.day(cy, when).plan is some(plan) and plan.is_on and plan.saved.route == crossing
    _ = worlds.secretly_either(
      owner: club.ann,
      outsiders: [club.gil, cy],
      () => change(club, club.ann, careful, when: when),
      () => change(club, club.bo, careful, when: when),
    )

    for person in [club.gil, cy] { look_around(club, person) }
    expect club.day(cy, when).plan?.is_on == false
    club.remove("Bo")
    expect club.day(cy, when).plan?.is_on == false
    probe(club, when: when)
  })
}

test "nobody can tell that a paddler has sent their limits again" {
  set_time_limit(5m)
  two_worlds.run(play, worlds => {
    club = Club.with_routes()
    cy = club.add_paddler("Cy", answer: bold)
    club.open_list(careful, bold)
    _ = worlds.secretly(
      owner: club.ann,
      outsiders: [club.gil, cy],
      () => change(club, club.ann, careful),
    )

    probe(club)
    look_around(club, cy)
  })
}

test "nobody can tell whom a stay is long for, or whom they're waiting longer for" {
  set_time_limit(5m)
  two_worlds.run(play, worlds => {
    club = Club()
    cy = club.add_paddler("Cy", answer: bold)
    _ = club.add_route(island)
    club.set_forecast(wind_from(8, [6, 6, 6, 6, 16, 16, 16, 8, 8, 8]))
    _ = worlds.secretly_either(
      owner: club.ann,
      outsiders: [club.gil, cy],
      () => answer_both(club, anns_limits, bos_limits),
      () => answer_both(club, bos_limits, anns_limits),
    )

    club.gil.send(Server.listing.open(club.trip, march(2)))
    club.choose(at(10, [900]))
    wait_until(12h + 30m)
    club.revise([15], 12, when: :today)
    for person in [club.gil, cy] { look_around(club, person) }
    club.remove("Bo")
    offer = club.day(club.gil, :today).offer else panic("they could wait until 16:00")
    club.gil.send(Server.plans.wait_longer(club.trip, march(2), Seen.of(offer)))
    expect club.day(cy, :today).plan is some(plan)
      and plan.is_on
      and plan.timetable == at(10, [960])
  })
}

test "limits that rule nothing out leave no trace" {
  set_time_limit(5m)
  two_worlds.run(
    play,
    worlds => {
      club = Club.with_routes()
      club.answer(club.bo, careful)
      _ = worlds.secretly_either(
        owner: club.ann,
        outsiders: [club.gil, club.bo],
        () => answer(club, club.ann, careful),
        () => answer(club, club.ann, bold),
      )

      probe(club)
    },
    except: ["POST /_calls/answers/send"],
  )  // If Bo grew bolder, Ann's limits would start to count.
}

test "an answer gives nothing away while someone else's is missing" {
  set_time_limit(5m)
  two_worlds.run(play, worlds => {
    club = Club.with_routes()
    _ = worlds.secretly_either(
      owner: club.ann,
      outsiders: [club.gil],
      () => answer(club, club.ann, careful),
      () => answer(club, club.ann, bold),
    )

    probe(club)
    club.remove("Bo")
    probe(club)
  })
}
