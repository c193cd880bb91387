import calls { Edit }
import tasks
import test_tabs { css }
import server/scenarios { becomes_true, wait }
import ../share/paddling { Leg, Limits }
import ./account { joined }
import ./calendar { When }
import ./club { bold, careful, Club, crossing, harbor, march, only_the_guide, refusal, wind_from }
import ./group
import ./itineraries { Route }
import ./main { play }

with scenarios

test "the list waits for everyone, and then shows each route's starts" with test_tabs {
  play(() => {
    club = Club.with_routes()
    gil = club.screen(club.gil)
    expect gil.is_visible("Waiting for Ann and Bo")
    club.answer(club.ann, bold)
    expect becomes_true(3s, () => gil.is_visible("Waiting for Bo"))
    club.answer(club.bo, Limits { ..bold, wind: 14 })
    wait(5s)
    gil.click("Find routes")
    expect gil.texts(css(".option h3")) == ["Harbor", "Crossing"]
    expect gil.texts(css(".starts strong")) == ["08:00", "09:00", "10:00", "08:00", "09:00"]
    expect gil.texts(css(".starts small"))
      == ["finish 09:30", "finish 10:30", "finish 11:30", "finish 11:00", "finish 12:00"]

    club.answer(club.ann, careful)
    expect becomes_true(3s, () => gil.texts(css(".option h3")) == ["Harbor"])
    expect gil.texts(css(".starts strong")) == ["08:00", "09:00"]
    expect gil.texts(css(".found"))[0].starts_with("1 of 2 routes")
    club.answer(club.bo, Limits { ..bold, afloat: 60 })
    expect becomes_true(3s, () => gil.is_visible("Nothing suits everyone"))
  })
}

test "the list can't be opened early, by a paddler, or for one paddler alone" {
  play(() => {
    club = Club.with_routes()
    opening = Server.listing.open(club.trip, march(2))
    club.answer(club.ann, bold)
    club.answer(club.bo, bold, when: :today)
    expect refusal(club.gil, opening) == "Not everyone has answered yet."
    expect refusal(club.ann, opening) == only_the_guide
    club.remove("Bo")
    expect refusal(club.gil, opening).starts_with("It takes two paddlers")
    expect club.starts() is none
  })
}

test "paddlers aren't sent the list" {
  play(() => {
    club = Club.with_list()
    expect club.starts() == ["Harbor 8 9"] and club.day(club.ann).listing is none
  })
}

test "with no forecast nothing is listed, and the guide is told why" with test_tabs {
  play(() => {
    club = Club.with_list()
    club.set_forecast(wind_from(8, [0, 0]))
    expect club.day(club.gil).listing?.not_forecast == ["Crossing"]
    club.set_forecast(wind_from(0, []))
    gil = club.screen(club.gil)
    expect gil.count(css(".option")) == 0 and gil.is_visible("Waiting for the forecast")
    expect gil.has_text(css(".alert"), "have a forecast to check Harbor or Crossing.")
  })
}

test "the group isn't blamed for a forecast that's too short" with test_tabs {
  play(() => {
    (club, limits) = (Club(), Limits { wind: 20, from_shore: 800, afloat: 240 })
    _ = club.add_route(Route {
      name: "Crossing",
      legs: [Leg { id: 1, name: "", minutes: 180, from_shore: 1_500 }],
    })

    club.open_list(limits, limits)
    club.set_forecast(wind_from(8, [5, 5]))
    gil = club.screen(club.gil)
    expect gil.texts(css(".empty h3")) == ["Not enough forecast"]
    expect gil.has_text(css(".alert"), "have a forecast to check Crossing.")
    club.set_forecast(wind_from(8, [5, 5, 5]))
    expect becomes_true(3s, () => gil.texts(css(".empty h3")) == ["Nothing suits everyone"])
    expect gil.count(css(".alert")) == 0
  })
}

// Whether the forecast has each hour that the route would be afloat in, from some start.
fn can_check(route: Route, forecast: Forecast, first_start: Hour) -> Bool {
  hours = route.legs.sum(leg => leg.minutes).ceil_div(60)
  any start in first_start..=24 - hours { not forecast[start..start + hours].has(none) }
}

// Ann's limit rules out every hour that has a forecast, so the list is always empty.
test "an empty list is put down to the group only if a route could be checked" with test_tabs {
  set_time_limit(2m)
  (when, route_count) = (each(When.all), each(1, 2))
  play(() => {
    (club, routes) = (Club(), [crossing, harbor])
    for route in routes[..route_count] { _ = club.add_route(route) }
    club.answer(club.ann, Limits { ..bold, wind: 3 }, when: when)
    club.answer(club.bo, bold, when: when)
    club.gil.send(Server.listing.open(club.trip, club.day(club.gil, when).date))
    gil = club.screen(club.gil, when)

    // These are all the ways to fill in 09:00 to 12:00. Today, 09:00 has just passed.
    for filled in 0..16 {
      forecast = wind_from(9, List.filled_by(4, n => if (filled >> n) % 2 == 1 { 5 } else { none }))
      club.set_forecast(forecast, when: when)
      wait(3s)
      first_start: Hour = if when is :today { 10 } else { 0 }
      unchecked = routes[..route_count].filter(it => not can_check(it, forecast, first_start))
      heading = if filled == 0 {
        "Waiting for the forecast"
      } else if unchecked.size == route_count {
        "Not enough forecast"
      } else {
        "Nothing suits everyone"
      }

      expect gil.texts(css(".empty h3")) == [heading]
      note = gil.texts(css(".alert")).join("")
      expect routes.filter(it => note.contains(it.name)) == unchecked
    }
  })
}

test "the guide can't find the cautious paddler by removing people" {
  play(() => {
    club = Club.with_list(cy: bold)
    club.remove(each("Ann", "Bo", "Cy"))
    club.gil.send(Server.listing.open(club.trip, march(2)))
    expect club.starts() == ["Harbor 8 9"] and club.day(club.gil).listing?.counts_leavers == true
  })
}

type Timing = before_cy_joins | once_ann_has_answered

// Bo's limits can't change once he has gone, so only Ann's could put the crossing on the list.
test "nor by replacing one of two paddlers, and seeing the list grow" {
  play(() => {
    (club, removal) = (Club.with_list(), each(Timing.all))
    if removal is :before_cy_joins { club.remove("Bo") }
    _ = club.add_paddler("Cy", answer: bold)
    if refusal(club.ann, club.answering(club.ann, bold)) != "" { club.answer(club.ann, careful) }
    if removal is :once_ann_has_answered { club.remove("Bo") }
    club.gil.send(Server.listing.open(club.trip, march(2)))
    _ = refusal(club.ann, club.answering(club.ann, bold))
    expect club.starts() == ["Harbor 8 9"]
  })
}

// Bo was away when the list shrank, and Cy is away when it would grow.
test "nor by sending away each of the others in turn" {
  play(() => {
    club = Club.with_routes()
    club.open_list(bold, bold)
    club.remove("Bo")
    _ = club.add_paddler("Cy", answer: bold)
    club.answer(club.ann, careful)
    club.gil.send(Server.listing.open(club.trip, march(2)))
    club.remove("Cy")
    club.let_in(club.bo)
    club.open_list(careful, bold)
    _ = refusal(club.ann, club.answering(club.ann, bold))
    expect club.starts() == ["Harbor 8 9"]
  })
}

test "the guide is told when a leaver's limits still count" with test_tabs {
  play(() => {
    club = Club.with_list(cy: bold)
    gil = club.screen(club.gil)
    expect gil.count(css(".alert")) == 0
    club.remove("Cy")
    expect becomes_true(
      3s,
      () => gil.has_text(css("main"), "Their limits count until the day is over"),
    )
  })
}

test "the list goes if only one paddler is left to change it" {
  play(() => {
    club = Club.with_list()
    club.remove("Bo")
    expect club.starts() is none
  })
}

test "someone who leaves before the list is opened doesn't hold it back" {
  play(() => {
    club = Club.with_routes()
    cy = club.add_paddler("Cy", answer: careful)
    cy.send(Server.group.leave(club.trip))
    club.open_list(bold, bold)
    expect club.starts() == ["Harbor 8 9 10 11", "Crossing 8 9 10"]
  })
}

test "a newcomer closes the list until everyone has answered again" with test_tabs {
  play(() => {
    club = Club.with_list()
    _ = club.add_paddler("Cy", answer: Limits { ..bold, wind: 8 })
    expect club.starts() is none
    expect refusal(club.gil, Server.listing.open(club.trip, march(2)))
      == "Not everyone has answered yet."

    ann = club.screen(club.ann)
    expect ann.has_text(css("main"), "Someone has joined") and ann.is_checked("10 kn")
    ann.click("Send my limits")
    club.answer(club.bo, bold)
    club.gil.send(Server.listing.open(club.trip, march(2)))
    expect club.starts() == ["Harbor 8"]
  })
}

test "so does one who joins on the morning itself" {
  play(() => {
    club = Club.with_list()
    wait(22h)
    cy = club.add_paddler("Cy")
    club.answer(cy, bold, when: :today)
    expect club.day(club.gil, :today).paddlers.map(it => it.has_answered) == [false, false, true]
  })
}

test "a newcomer who races the guide is never left out of a list" {
  play(() => {
    (club, cy) = (Club.with_routes(), joined("Cy"))
    club.answer(club.ann, bold)
    club.answer(club.bo, bold)
    racing = [
      cy.new_call(Server.group.join(club.code())),
      club.gil.new_call(Server.listing.open(club.trip, march(2))),
    ]

    replies = simulate(only: [], () => tasks.map_index(2, i => racing[i].send()))
    expect replies[0].status() == 200 and club.starts() is none
  })
}

test "paddlers who answer at the same moment are all counted" {
  play(() => {
    club = Club.with_routes()
    racing = [
      club.ann.new_call(club.answering(club.ann, careful)),
      club.bo.new_call(club.answering(club.bo, bold)),
    ]

    _ = simulate(only: [], () => tasks.map_index(2, i => racing[i].send()))
    club.gil.send(Server.listing.open(club.trip, march(2)))
    expect club.starts() == ["Harbor 8 9"]
  })
}

test "next morning the list is today's, and loses each start as it passes" {
  play(() => {
    club = Club.with_list()
    wait(22h + 59m)
    expect club.starts(:today) == ["Harbor 8 9"] and club.starts(:tomorrow) is none
    wait(2m)
    expect club.starts(:today) == ["Harbor 9"]
  })
}
