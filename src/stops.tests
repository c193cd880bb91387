// Routes that stop ashore, on the list and as the plan.
import calls { Edit, Seen }
import test_tabs { css }
import server/scenarios { becomes_true, kill, start, wait }
import ../share/paddling { Leg, Limits, Minutes, Stop, Timetable }
import ./club { anns_limits, at, bold, Club, island, march, refusal, wind_from }
import ./itineraries { Route }
import ./main { play }
import ./plans

with scenarios

fn leg(id: Int, minutes: Minutes) -> Leg { Leg { id, name: "", minutes, from_shore: 400 } }

fn with_lunch(shortest: Minutes, longest: Minutes?) -> Route {
  Route { ..island, stops: [Stop { ..island.stops[0], shortest, longest }] }
}

fn listed(club: Club) -> List<Timetable> {
  (club.day(club.gil).listing else panic("it's open")).routes.flat_map(it => it.timetables)
}

test "the group sits out the breeze over lunch" with test_tabs {
  play(() => {
    club = Club.with_island()
    gil = club.screen(club.gil)
    expect gil.texts(css(".starts strong")) == ["09:00", "10:00"]
    expect gil.texts(css(".starts small"))
      == ["leave Lunch 15:00", "finish 17:00", "leave Lunch 15:00", "finish 17:00"]
    expect gil.has_text(css(".facts"), "4 h afloat")

    club.reroute(with_lunch(60, 239))
    expect listed(club) == [at(10, [900])]
    club.reroute(with_lunch(60, none))
    expect becomes_true(3s, () => gil.is_visible("Nothing suits everyone"))
  })
}

test "a stop doesn't reset time afloat" with test_tabs {
  play(() => {
    club = Club.with_island()
    club.answer(club.ann, Limits { ..anns_limits, afloat: 180 })
    expect club.screen(club.gil).is_visible("Nothing suits everyone")
  })
}

test "time ashore needs no forecast" with test_tabs {
  play(() => {
    club = Club.with_island()
    club.revise([12, 13, 14], none)
    expect listed(club) == [at(9, [900]), at(10, [900])]

    // A timetable has a forecast, though not the one with the shortest stay.
    club.answer(club.ann, Limits { ..anns_limits, wind: 3 })
    gil = club.screen(club.gil)
    expect gil.is_visible("Nothing suits everyone") and gil.count(css(".alert")) == 0

    club.answer(club.ann, anns_limits)
    club.reroute(with_lunch(60, 60))
    expect becomes_true(3s, () => gil.is_visible("Not enough forecast"))
    expect gil.has_text(css(".alert"), "have a forecast to check Island.")
  })
}

test "each stop is left as soon as the later ones allow" with test_tabs {
  play(() => {
    club = Club.with_island()
    club.reroute(Route {
      name: "Skerries",
      legs: [leg(1, 60), leg(2, 45), leg(3, 60)],
      stops: [
        Stop { id: 1, name: "Beach", legs_before: 1, shortest: 15, longest: 120 },
        Stop { id: 2, name: "Rock", legs_before: 2, shortest: 10, longest: 200 },
      ],
    })

    gil = club.screen(club.gil)
    expect gil.texts(css(".starts strong")) == ["08:00", "09:00", "10:00"]
    expect gil.texts(css(".starts small")).chunks(3).map(lines => lines.join(", ")) == [
      "leave Beach 09:15, leave Rock 10:10, finish 11:10",
      "leave Beach 10:55, leave Rock 15:00, finish 16:00",
      "leave Beach 11:15, leave Rock 15:00, finish 16:00",
    ]
  })
}

test "the plan keeps its times when the forecast changes" with test_tabs {
  play(() => {
    club = Club.with_island()
    gil = club.screen(club.gil)
    gil.click("Plan Island at 10:00")
    expect gil.texts(css(".starts [aria-pressed=true] strong")) == ["10:00"]
    kill()
    start([])
    ann = club.screen(club.ann)
    expect ann.texts(css(".timetable time")) == ["10:00", "12:00", "15:00", "17:00"]
    expect ann.texts(css(".timetable strong")) == ["Leg 1", "Lunch", "Leg 2", "Finish"]
    expect ann.texts(css(".timetable small")) == [
      "400 m out · wind up to 6 kn",
      "Ashore from 12:00 to 15:00",
      "400 m out · wind up to 8 kn",
    ]

    club.revise([14], 8)
    expect listed(club) == [at(8, [840]), at(9, [840]), at(10, [840])]
    expect club.plan() == (at(10, [900]), true)
    behind = club.screen(club.gil)
    expect behind.count(css(".starts [aria-pressed=true]")) == 0

    behind.set_network(:offline)
    club.revise([15], 12)
    expect club.plan() == (at(10, [900]), false) and listed(club) == [at(10, [960])]
    behind.click("Plan Island at 10:00")
    behind.set_network(:ok)
    expect becomes_true(30s, () => behind.screen().contains("That start has other times now."))
    expect club.plan() == (at(10, [900]), false)
  })
}

test "only the times that the list gives can be picked, even if others would suit" {
  play(() => {
    club = Club.with_island()
    picked = each(at(10), at(10, [901]), at(10, [899]), at(10, [900, 900]))
    choosing = Server.plans.choose(
      club.trip,
      march(2),
      club.shown_plan(),
      Seen.of(club.first_route()),
      picked,
    )
    expect refusal(club.gil, choosing)
      == "That start has other times now. Check them, and choose again."
  })
}

test "the plan keeps its times when its route changes" with test_tabs {
  play(() => {
    club = Club.with_island()
    club.choose(at(10, [900]))
    shorter = Route { ..island, legs: [leg(1, 90), leg(2, 120)] }
    club.reroute(shorter)
    ann = club.screen(club.ann)
    expect ann.is_visible("Suits everyone") and ann.is_visible("Ashore from 11:30 to 15:00")
    club.reroute(Route { ..shorter, stops: with_lunch(60, 200).stops })
    expect club.plan() == (at(10, [900]), false)
    club.reroute(shorter)
    expect club.plan() == (at(10, [900]), true)

    second_stop = Stop { id: 2, name: "", legs_before: 2, shortest: 10, longest: none }
    club.reroute(
      each(
        Route {
          ..shorter,
          legs: shorter.legs + [leg(3, 10)],
          stops: shorter.stops + [second_stop],
        },
        Route { ..shorter, legs: [leg(1, 90)], stops: [] },
      )
    )

    expect club.plan() == (at(10, [900]), false)
    expect becomes_true(3s, () => ann.is_visible("On hold"))
  })
}

test "a stop can't span the hour that the clocks skip" {
  play(() => {
    club = Club(zone: "America/New_York")
    wait(300h)
    _ = club.add_route(island)
    club.set_forecast(wind_from(0, [5, 5, none, 5, 5, 5, 5, 5]))
    club.open_list(bold, bold)
    expect listed(club) == [at(3, [360])]
    club.reroute(with_lunch(120, 240))
    expect club.day(club.gil).listing?.not_forecast == ["Island"]
  })
}
