// Waiting longer at a stop, once a plan that's under way has gone on hold.
import calls { Edit, Seen }
import tasks
import test_tabs { css }
import server/scenarios { becomes_true }
import ../share/paddling { Leg, Limits, Stop, Timetable }
import ./agenda
import ./club {
  anns_limits, at, Club, island, march, only_the_guide, refusal, wait_until, wind_from,
}
import ./days
import ./itineraries { Route }
import ./main { play }
import ./plans { Offer }

with scenarios

fn offered(club: Club) -> Timetable? { club.day(club.gil, :today).offer?.timetable }

fn accepting(club: Club, timetable: Timetable) -> calls.ExportCall<()> {
  offer = Offer { saved: club.first_route(), timetable }
  Server.plans.wait_longer(club.trip, march(2), Seen.of(offer))
}

const gone = "Those times are no longer on offer."

test "the guide alone is offered a longer lunch, and accepting makes it the plan" with test_tabs {
  play(() => {
    club = Club.under_way(12h + 30m)
    expect offered(club) is none
    club.revise([15], 12, when: :today)
    expect club.plan(:today) == (at(10, [900]), false) and club.starts(:today) == some([])
    (gil, ann) = (club.screen(club.gil, :today), club.screen(club.ann, :today))
    expect gil.is_visible("On hold")
    expect gil.texts(css(".timetable time")) == ["10:00", "12:00", "16:00", "18:00"]
    expect gil.texts(css(".timetable strong")) == ["Leg 1", "Lunch", "Leg 2", "Finish"]
    expect ann.is_visible("On hold") and ann.count(css(".timetable")) == 0
    for reply in [
      club.ann.post_call(Server.days.get(club.trip, :today)),
      club.ann.post_call(Server.agenda.today(club.trip)),
      club.ann.post_call(Server.agenda.mine()),
    ] {
      expect reply.contains("[900]") and not reply.contains("[960]")
    }

    expect refusal(club.ann, accepting(club, at(10, [960]))) == only_the_guide
    gil.click("Accept these times")
    expect becomes_true(3s, () => ann.is_visible("Suits everyone"))
    expect ann.is_visible("Island at 10:00") and ann.is_visible("Ashore from 12:00 to 16:00")
    expect not gil.is_visible("Accept these times")
  })
}

test "there's an offer from the start, until the leaving time has come" {
  (time, is_offered) = each((10h - 1s, false), (10h, true), (15h - 1s, true), (15h, false))
  play(() => {
    club = Club.under_way(9h)
    club.revise([15], 12, when: :today)
    wait_until(time)
    expect club.plan(:today) == (at(10, [900]), false)
    expect offered(club) == if is_offered { some(at(10, [960])) } else { none }
    expect refusal(club.gil, accepting(club, at(10, [960]))) == if is_offered { "" } else { gone }
  })
}

test "no time is brought forward, even if only that would suit" {
  play(() => {
    club = Club.under_way(12h + 30m)
    club.set_forecast(wind_from(8, [6, 6, 6, 6, 6, 6, 6, 16, 16, 16]), when: :today)
    expect club.plan(:today) == (at(10, [900]), false) and offered(club) is none
  })
}

test "a stop that has been left keeps its time, and one that hasn't can be put off" {
  play(() => {
    club = Club.with_island()
    club.reroute(Route {
      name: "Skerries",
      legs: List.filled_by(3, id => Leg { id, name: "", minutes: 30, from_shore: 400 }),
      stops: [
        Stop { id: 1, name: "Beach", legs_before: 1, shortest: 30, longest: 120 },
        Stop { id: 2, name: "Rock", legs_before: 2, shortest: 30, longest: 240 },
      ],
    })

    club.choose(at(9, [600, 660]))
    wait_until(9h + 45m)
    club.revise([11], 12, when: :today)
    expect offered(club) == at(9, [630, 900])
    wait_until(10h)
    expect offered(club) is none
    club.revise([14], 8, when: :today)
    expect offered(club) == at(9, [600, 840])
  })
}

test "a route whose stop was swapped for another gets an offer" with test_tabs {
  play(() => {
    club = Club.under_way(12h + 30m)
    pier = Stop { id: 2, name: "Pier", legs_before: 1, shortest: 240, longest: none }
    club.reroute(Route { ..island, stops: [pier] })
    expect club.plan(:today) == (at(10, [900]), false) and offered(club) == at(10, [960])
    gil = club.screen(club.gil, :today)
    expect gil.is_visible("On hold") and gil.is_visible("Accept these times")
    expect gil.texts(css(".timetable time")) == ["10:00", "12:00", "16:00", "18:00"]
    expect gil.texts(css(".timetable strong")) == ["Leg 1", "Pier", "Leg 2", "Finish"]
  })
}

type Change = another_offer | plan_back_on | called_off | shorter_leg | extra_stop

test "an offer that has changed or gone is refused" {
  play(() => {
    club = Club.under_way(12h + 30m)
    club.reroute(Route { ..island, stops: [Stop { ..island.stops[0], longest: 600 }] })
    club.revise([15], 12, when: :today)
    (stale, route) = (accepting(club, at(10, [960])), copy club.first_route().route)
    match each(Change.all) {
      :another_offer =>
        club.set_forecast(wind_from(10, [6, 6, 16, 16, 16, 12, 12, 8, 8]), when: :today)
      :plan_back_on => club.revise([15], 8, when: :today)
      :called_off => club.call_off_today()
      :shorter_leg =>
        club.reroute(Route { ..route, legs: [route.legs[0], Leg { ..route.legs[1], minutes: 60 }] })
      :extra_stop => {
        club.reroute(Route {
          ..route,
          legs: List.filled_by(3, id => Leg { id, name: "", minutes: 30, from_shore: 400 }),
          stops: route.stops + [Stop { id: 2, name: "", legs_before: 2, shortest: 5, longest: 60 }],
        })

        expect offered(club) is none
      }
    }

    before = club.plan(:today)
    expect refusal(club.gil, stale) == gone and club.plan(:today) == before
  })
}

test "second thoughts that race the guide never leave the plan on" {
  play(() => {
    club = Club.under_way(12h + 30m)
    club.revise([15], 12, when: :today)
    lower = Limits { ..anns_limits, wind: 6 }
    racing = [
      club.gil.new_call(accepting(club, at(10, [960]))),
      club.ann.new_call(club.answering(club.ann, lower, when: :today)),
    ]

    replies = simulate(only: [], () => tasks.map_index(2, i => racing[i].send()))
    expect replies[1].status() == 200
    expect club.plan(:today)
      == (at(10, [if replies[0].status() == 200 { 960 } else { 900 }]), false)
  })
}
