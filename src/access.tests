import calls { Edit, Seen }
import server/access_test { Customer }
import server/request_search
import server/scenarios { anonymous, TestClient, wait }
import server/two_worlds
import ./account { joined, signed_in }
import ./answers
import ./club { at, bold, Club, harbor, island, march, no_plan, wind_from }
import ./forecasts
import ./itineraries { Route }
import ./listing
import ./main { play }
import ./people { invited }
import ./plans
import ./rest_days
import ./trips

// This fails if a user can see or change what's another's, or use what's only for staff. It finds
// each export by itself. What the app is meant to share is listed here.
test "each route keeps users apart" with scenarios {
  set_time_limit(5m)
  access_test.run(play, set_up_users, [
    :shared("/_calls/account/join"),
    :shared("/_calls/reset/*"),
    :shared("/_calls/trips/zones"),
    :shared_input("/_calls/group/invitation", "code"),
    :shared_input("/_calls/group/join", "code"),
  ])
}

// The test above lets a `:shared` route send anything. This one plays a scene twice, changing only
// a secret, and fails if any route then sends an outsider something different.
test "only staff can tell what a member's email address is" with scenarios {
  set_time_limit(5m)
  two_worlds.run(play, worlds => {
    (admin, (bo, _)) = (signed_in("admin"), invited("bo"))
    trip = bo.send(Server.trips.start("Skye", "UTC"))
    bo.send(Server.forecasts.save(trip, march(2), wind_from(0, []), wind_from(8, [5])))
    _ = worlds.secretly_either(
      owner: admin,
      outsiders: [bo, anonymous()],
      () => admin.post_call(Server.people.invite("Ann", "ann@example.com", :member)),
      () => admin.post_call(Server.people.invite("Ann", "amy@example.com", :member)),
    )
  })
}

// This sends thousands of made-up requests, moves the clock and restarts the server. It fails on a
// panic or a broken rule, either of which means that a refusal is missing.
test "no request breaks a rule" (seed: request_search.Seed) with scenarios {
  set_time_limit(10m)
  request_search.run(play, seed, set_up_users)
}

// List what a lower role may use after `except`, so that a route that's added later is refused too.
const only_for_admins = """
  /_calls/people/* except /_calls/people/list /_calls/people/invite /_calls/people/withdraw
  /_calls/people/set_disabled
  """

// This is called for each of two users, on one server. If the test can't make an export work, it
// prints a line to add here, and a release waits for that.
fn set_up_users(name: Str) -> Customer {
  (user, signed_out, admin) = (joined(name), joined("old-{name}"), signed_in("admin"))
  expect signed_out.post("/_calls/sign_out", "").status() == 204
  ((clerk, _), (leaver, leaver_id)) =
    (invited("clerk-{name}", :staff), invited("left-{name}", :staff))
  paddlers = ["first", "second"].map(it => joined("{it}-{name}"))
  plan_a_trip(name, user, paddlers)
  Customer {
    people: [user] + paddlers,
    staff: [copy admin, copy clerk],  // They may see every user's data.
    staff_only: ["/_calls/people/*"],
    refused: [(signed_out, "/_calls/account/my_name"), (clerk, only_for_admins)],
    leavers: [(leaver, admin.new_call(Server.people.set_disabled(leaver_id, true)))],
  }
}

// Takes a trip all the way to a plan, for both today and tomorrow.
fn plan_a_trip(name: Str, guide: TestClient, paddlers: [TestClient]) {
  trip = guide.send(Server.trips.start("{name}'s trip", "Europe/London"))
  club = Club { trip, gil: guide, ann: paddlers[0], bo: paddlers[1] }
  for paddler in paddlers { club.let_in(paddler) }
  saved = club.add_route(Route { ..harbor, name: "{name}'s route" })
  for date in [march(1), march(2)] {
    guide.send(Server.forecasts.save(trip, date, wind_from(0, []), wind_from(15, [5, 5])))
    for paddler in paddlers {
      paddler.send(Server.rest_days.sit_out(trip, date))
      paddler.send(Server.rest_days.come(trip, date))
    }

    for paddler in paddlers {
      _ = paddler.send(Server.answers.send(trip, date, Seen.of(0), Edit.of(none, bold)))
    }

    guide.send(Server.listing.open(trip, date))
    guide.send(Server.plans.choose(trip, date, no_plan, Seen.of(saved), at(15)))
  }

  club.call_off_today()
  wait_out_the_wind(name, club)
}

// Today's plan becomes one with a stop, whose start passes, and then the guide accepts an offer.
fn wait_out_the_wind(name: Str, club: Club) {
  saved = club.add_route(Route { ..island, name: "{name}'s island" })
  club.set_forecast(wind_from(10, [5, 5, 5, 5, 5, 5, 5]), when: :today)
  listed = club.day(club.gil, :today).listing else panic("it's open")
  first = copy listed.routes[1].timetables[0]
  club.gil.send(
    Server.plans.choose(club.trip, march(1), club.shown_plan(:today), Seen.of(saved), first)
  )
  wait(1h)
  club.revise([first.start + 3], 30, when: :today)
  offer = club.day(club.gil, :today).offer else panic("they could stay another hour")
  club.gil.send(Server.plans.wait_longer(club.trip, march(1), Seen.of(offer)))
}
