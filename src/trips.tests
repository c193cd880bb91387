import calls { Seen }
import tasks
import test_tabs { css, open_blank_tab }
import server/backend
import server/saved_state
import server/scenarios { anonymous, TestClient, wait }
import ./account { joined, sign_in_by_form, signed_in }
import ./agenda
import ./answers
import ./club { at, bold, Club, march, no_plan, not_on_trip, refusal, wind_from }
import ./days
import ./forecasts
import ./group
import ./itineraries { SavedRoute }
import ./listing
import ./main { play }
import ./plans { Offer }

test "a guide starts a trip in their own time zone, and finds it listed" with scenarios, test_tabs {
  play(() => {
    (gil, tab) = (joined("Gil"), open_blank_tab())
    tab.set_time_zone("America/Vancouver")
    tab.visit("/")
    sign_in_by_form(tab, "Gil", "a-password")
    expect tab.is_visible("No trips yet")
    tab.click("Start a trip")
    tab.type("Trip name", "Broken Islands")
    tab.click("Start")
    tab.visit("/")
    expect tab.texts(css(".trip h2")) == ["Broken Islands"]
    expect tab.texts(css(".trip p")) == ["Guided by you · 0 paddlers"]
    expect gil.send(Server.agenda.mine())[0].trip.zone == "America/Vancouver"
  })
}

const too_many_trips = "You can guide 20 trips at most. Delete one first."

test "an account guides 20 trips at most, besides those that it joins" with scenarios, test_tabs {
  play(() => {
    club = Club()
    for number in 2..=20 {
      _ = club.gil.send(Server.trips.start("Trip {number}", "UTC"))
    }

    expect refusal(club.gil, Server.trips.start("Mull", "UTC")) == too_many_trips
    tab = club.gil.open_tab("/")
    tab.click("Start a trip")
    tab.type("Trip name", "Mull")
    tab.click("Start")
    expect tab.is_visible(too_many_trips)

    anns = club.ann.send(Server.trips.start("Coll", "UTC"))
    code = club.ann.send(Server.group.get(anns)).invitation else panic("she's its guide")
    expect club.gil.send(Server.group.join(code)) == anns
    club.gil.send(Server.trips.delete(club.trip))
    expect refusal(club.gil, Server.trips.start("Mull", "UTC")) == ""
    expect refusal(club.gil, Server.trips.start("Jura", "UTC")) == too_many_trips
  })
}

test "two trips that are started at once can't both be the 20th" with scenarios {
  play(() => {
    gil = joined("Gil")
    for number in 1..=19 { _ = gil.send(Server.trips.start("Trip {number}", "UTC")) }
    racing = [
      gil.new_call(Server.trips.start("Mull", "UTC")),
      gil.new_call(Server.trips.start("Jura", "UTC")),
    ]

    replies = simulate(only: [], () => tasks.map_index(2, i => racing[i].send()))
    expect replies.map(it => Int(it.status())).sorted() == [200, 400]
    expect gil.send(Server.agenda.mine()).size == 20
  })
}

test "an account that already guides more keeps them" {
  var db = State {}, tx = saved_state.fake_tx("gil", Moment.epoch())
  gil = backend.fake_user("gil")
  for n in 1..=22 {
    db.trips.insert("{n}", Trip { name: "Skye", zone: "UTC", guide: "gil", invitation: "{n}" })
  }

  expect agenda.mine(gil, db, Moment.epoch()).size == 22
  expect rename(gil, edit db, "22", Edit.of("Skye", "Mull")) == "Mull"
  delete(gil, edit db, "1")
  expect start(gil, edit db, edit tx, "Jura", "UTC") fails calls.CallError(e)
    and e.message == too_many_trips
}

test "a trip needs a real time zone" with scenarios {
  play(() => {
    gil = joined("Gil")
    expect gil.send(Server.trips.zones("new york")) == ["America/New_York"]
    expect gil.send(Server.trips.start("Skye", "Atlantis")) fails e
      and e.message == "Choose a time zone."
  })
}

// Each of some 600 names is searched for it, which takes long if it has accents.
test "a search for a time zone can't be much longer than any zone's name" with scenarios {
  play(() => {
    typed = "é".repeat(10_000)
    expect joined("Mal").post("/_calls/trips/zones", "\{\"typed\":\"{typed}\"}").status() == 400
  })
}

test "the form finds a zone, and finds none for a long paste" with scenarios, test_tabs {
  play(() => {
    tab = joined("Gil").open_tab("/")
    tab.click("Start a trip")
    tab.type("Time zone where you'll paddle", "é".repeat(100))
    wait(1s)
    expect tab.count(css("[role=option]")) == 0
    tab.type("Time zone where you'll paddle", "vancou")
    wait(1s)
    expect tab.texts(css("[role=option]")) == ["America/Vancouver"]
  })
}

test "nobody else can tell that a trip exists, not even an admin" with scenarios {
  play(() => {
    id = joined("Gil").send(Server.trips.start("Skye", "UTC"))
    for stranger in [joined("Mal"), signed_in("admin")] {
      expect stranger.send(Server.agenda.mine()).is_empty()
      expect stranger.send(Server.trips.summary(id)) fails e and e.kind is :not_found
    }

    expect anonymous().send(Server.trips.summary(id)) fails e and e.kind is :signed_out
  })
}

// What someone is told by each export that takes a trip, when its other arguments are right.
fn refusals(person: TestClient, trip: Text, saved: SavedRoute, paddler_id: Text) -> List<Text> {
  (date, seen, calm) = (march(2), Seen.of(saved), wind_from(8, [5]))
  [
    refusal(person, Server.agenda.today(trip)),
    refusal(person, Server.answers.send(trip, date, Seen.of(0), Edit.of(none, bold))),
    refusal(person, Server.days.get(trip, :tomorrow)),
    refusal(person, Server.forecasts.save(trip, date, calm, calm)),
    refusal(person, Server.group.get(trip)),
    refusal(person, Server.group.leave(trip)),
    refusal(person, Server.group.remove(trip, paddler_id)),
    refusal(person, Server.group.replace_link(trip)),
    refusal(person, Server.itineraries.add(trip, saved.route)),
    refusal(person, Server.itineraries.delete(trip, seen)),
    refusal(person, Server.itineraries.list(trip)),
    refusal(person, Server.itineraries.to_edit(trip, saved.id)),
    refusal(person, Server.itineraries.update(trip, saved.id, Edit.of(saved.route, saved.route))),
    refusal(person, Server.listing.open(trip, date)),
    refusal(person, Server.plans.cancel(trip, date, no_plan)),
    refusal(person, Server.plans.choose(trip, date, no_plan, seen, at(8))),
    refusal(person, Server.plans.wait_longer(trip, date, Seen.of(Offer {
      saved,
      timetable: at(8),
    }))),
    refusal(person, Server.trips.delete(trip)),
    refusal(person, Server.trips.rename(trip, Edit.of("Skye", "Mine"))),
    refusal(person, Server.trips.summary(trip)),
  ]
}

test "to a stranger or a counted leaver, a trip looks like one that never existed" with scenarios {
  play(() => {
    club = Club.with_list(cy: bold)
    saved = copy club.gil.send(Server.itineraries.list(club.trip))[0]
    club.remove("Ann")
    for person in [club.ann, joined("Mal"), signed_in("admin")] {
      for trip in [club.trip, "no-such-trip"] {
        expect refusals(person, trip, saved, club.id_of("Bo")).all(it => it == not_on_trip)
      }
    }
  })
}
