import calls { Edit }
import test_tabs { css }
import server/scenarios { becomes_true, kill, start, wait }
import ../share/paddling { Hour }
import ./club {
  at, bold, careful, Club, crossing, march, no_plan, only_the_guide, refusal, wind_from,
}
import ./itineraries { Route }
import ./main { play }

with scenarios

// Ann and Bo are both bold, so the crossing is listed at 08:00, 09:00 and 10:00.
fn ready_to_cross() -> (Club, SavedRoute) {
  club = Club.with_routes()
  club.open_list(bold, bold)
  saved = copy club.gil.send(Server.itineraries.list(club.trip))[1]
  (club, saved)
}

fn choosing(club: Club, saved: SavedRoute, hour: Hour) -> calls.ExportCall<()> {
  Server.plans.choose(club.trip, march(2), no_plan, Seen.of(saved), at(hour))
}

test "the guide picks a start, and paddlers see the plan leg by leg" with test_tabs {
  play(() => {
    (club, _) = ready_to_cross()
    (gil, ann) = (club.screen(club.gil), club.screen(club.ann))
    gil.click("Plan Crossing at 09:00")
    expect gil.texts(css(".starts [aria-pressed=true] strong")) == ["09:00"]
    expect becomes_true(3s, () => ann.is_visible("Crossing at 09:00"))
    expect ann.texts(css(".timetable time")) == ["09:00", "09:45", "11:00", "12:00"]
    expect ann.texts(css(".timetable strong")) == ["Cove", "Sound", "Landing", "Finish"]
    expect ann.texts(css(".timetable small")) == [
      "50 m out · wind up to 8 kn",
      "1.5 km out · wind up to 10 kn",
      "200 m out · wind up to 14 kn",
    ]

    gil.click("Call it off")
    expect becomes_true(3s, () => ann.count(css(".plan")) == 0)
  })
}

test "second thoughts put the plan on hold, and nobody is named" with test_tabs {
  play(() => {
    (club, saved) = ready_to_cross()
    club.gil.send(choosing(club, saved, 9))
    gil = club.screen(club.gil)
    club.answer(club.ann, careful)
    expect becomes_true(3s, () => gil.is_visible("On hold"))
    expect gil.count(css(".timetable")) == 0 and not gil.has_text(css(".plan"), "Ann")
    expect gil.texts(css(".answers .badge")) == ["Answered", "Answered"]
  })
}

type Upset = more_wind | lost_forecast | longer_route | newcomer

test "so does any other change that leaves it unchecked or unsuitable" {
  play(() => {
    (club, saved) = ready_to_cross()
    club.gil.send(choosing(club, saved, 9))
    expect club.day(club.bo).plan?.is_on == true
    longer = Route { ..crossing, legs: crossing.legs + crossing.legs }
    match each(Upset.all) {
      :more_wind => club.set_forecast(wind_from(9, [8, 21, 8]))
      :lost_forecast => club.set_forecast(wind_from(9, [8, none, 8]))
      :longer_route =>
        _ = club.gil.send(Server.itineraries.update(club.trip, saved.id, Edit.of(crossing, longer)))
      :newcomer => _ = club.add_paddler("Cy")
    }

    expect club.day(club.bo).plan?.is_on == false
  })
}

test "only the guide plans, and only what's on the list now" {
  play(() => {
    (club, saved) = ready_to_cross()
    expect refusal(club.ann, choosing(club, saved, 9)) == only_the_guide
    expect refusal(club.ann, Server.plans.cancel(club.trip, march(2), no_plan)) == only_the_guide
    expect refusal(club.gil, choosing(club, saved, 11))
      == "That start isn't on the list now. Choose another."
    stale = SavedRoute { ..saved, route: Route { ..crossing, name: "As it was" } }
    expect club.gil.send(choosing(club, stale, 9)) fails e and e.code == "changed_elsewhere"
    wait(24h)
    expect refusal(club.gil, choosing(club, saved, 9)) == "That start has passed."
  })
}

test "the plan is still there on the water next day, and goes if its route does" {
  play(() => {
    (club, saved) = ready_to_cross()
    club.gil.send(choosing(club, saved, 9))
    kill()
    start([])
    wait(25h)
    expect club.day(club.ann, :today).plan
      == PlanView { number: 1, saved, timetable: at(9), is_on: true }
    club.gil.send(Server.itineraries.delete(club.trip, Seen.of(saved)))
    expect club.day(club.ann, :today).plan is none
  })
}
