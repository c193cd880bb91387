// What becomes of everyone's answers when a paddler leaves or is removed.
import calls { Seen }
import tasks
import test_tabs { css }
import server/scenarios { kill, start, wait }
import ../share/paddling { Limits }
import ./club { at, bold, careful, Club, march, refusal, wind_from }
import ./group
import ./itineraries
import ./listing
import ./main { play }
import ./plans
import ./screens { first_screen }

with scenarios

test "a paddler isn't counted in a smaller group than they answered for" with test_tabs {
  play(() => {
    club = Club.with_routes()
    (cy, di) = (club.add_paddler("Cy"), club.add_paddler("Di"))
    club.answer(club.ann, careful)
    for paddler in [club.bo, cy, di] { club.answer(paddler, bold) }
    max = club.add_paddler("Max", answer: bold)
    for name in ["Bo", "Cy", "Di"] { club.remove(name) }

    opening = Server.listing.open(club.trip, march(2))
    expect refusal(club.gil, opening) == "Not everyone has answered yet."
    (gil, ann) = (club.screen(club.gil), club.screen(club.ann))
    expect gil.is_visible("0 of 2 in") and gil.has_text(css(".empty"), "The group has changed")
    expect ["10 kn", "400 m", "2 h"].all(choice => ann.is_checked(choice))
    expect ann.has_text(css("main"), "The group has changed")
    expect ann.has_text(css(".alert.warning"), "Max could work out your limits")

    ann.click("Send my limits")
    expect refusal(club.gil, opening) == "Not everyone has answered yet."
    club.answer(max, bold)
    club.gil.send(opening)
    expect club.starts() == ["Harbor 8 9"]
  })
}

test "a day that has counted the leaver stays as it was, and the other doesn't" with test_tabs {
  play(() => {
    club = Club.with_routes()
    cy = club.add_paddler("Cy")
    club.set_forecast(wind_from(13, [5, 5, 5]), when: :today)
    for (paddler, limits) in [(club.ann, bold), (club.bo, bold), (cy, careful)] {
      club.answer(paddler, limits, when: :today)
      club.answer(paddler, limits)
    }

    club.gil.send(Server.listing.open(club.trip, march(1)))
    saved = copy club.gil.send(Server.itineraries.list(club.trip))[0]
    club.gil.send(
      Server.plans.choose(club.trip, march(1), club.shown_plan(:today), Seen.of(saved), at(14))
    )
    cy.send(Server.group.leave(club.trip))
    expect club.starts(:today) == ["Harbor 13 14"]
    expect club.screen(club.gil).is_visible("0 of 2 in")
    for paddler in [club.ann, club.bo] {
      expect first_screen(paddler) == ["Today: Harbor at 14:00", "Tomorrow: your limits are needed"]
    }
  })
}

test "everyone is asked again even if the leaver never answered, and for today too" with test_tabs {
  play(() => {
    club = Club()
    _ = club.add_paddler("Cy")
    club.set_forecast(wind_from(8, [5]))
    for paddler in [club.ann, club.bo] { club.answer(paddler, careful, when: :today) }
    club.remove("Cy")
    kill()
    start([])
    expect first_screen(club.ann)[0] == "Today: your limits are needed"
    for person in [club.gil, club.ann] {
      tab = club.screen(person)
      expect not tab.screen().contains("again") and not tab.screen().contains("has changed")
      tab.click("Today")
      expect tab.is_visible("0 of 2 in") and tab.has_text(css("main"), "The group has changed")
    }

    club.answer(club.ann, bold, when: :today)
    expect club.day(club.ann, :today).own_answer?.limits == bold
  })
}

test "while a list is closed, only a leaver who wasn't counted undoes the new answers" {
  play(() => {
    club = Club.with_routes()
    cy = club.add_paddler("Cy", answer: Limits { ..bold, wind: 8 })
    club.open_list(Limits { ..bold, from_shore: 400 }, bold)
    di = club.add_paddler("Di")
    club.answer(club.ann, Limits { ..bold, from_shore: 400 })
    club.answer(di, Limits { ..bold, wind: 3 })
    cy.send(Server.group.leave(club.trip))
    expect club.day(club.gil).paddlers.map(it => it.has_answered) == [true, false, true]
    di.send(Server.group.leave(club.trip))
    expect club.day(club.gil).paddlers.map(it => it.has_answered) == [false, false]

    // Ann rules out the crossing, and Cy the later starts. Di would have ruled out everything.
    club.open_list(Limits { ..bold, from_shore: 400 }, bold)
    expect club.starts() == ["Harbor 8"]
  })
}

test "one who hadn't answered is told too, and so is a guide with one paddler left" with test_tabs {
  play(() => {
    club = Club()
    club.answer(club.bo, bold)
    club.remove("Bo")
    for person in [club.gil, club.ann] {
      expect club.screen(person).has_text(css("main"), "The group has changed")
    }
  })
}

test "once a newcomer has left again, everyone is told only that the group changed" with test_tabs {
  play(() => {
    club = Club.at_breakfast()
    cy = club.add_paddler("Cy")
    tabs = [club.gil, club.ann].map(it => club.screen(it, :today))
    (joining, leaving) = ("Someone has joined or is coming after all", "The group has changed")
    for tab in tabs {
      expect tab.has_text(css("main"), joining) and not tab.has_text(css("main"), leaving)
    }

    cy.send(Server.group.leave(club.trip))
    wait(3s)
    for tab in tabs {
      expect tab.has_text(css("main"), leaving) and not tab.has_text(css("main"), joining)
    }
  })
}

test "a paddler who leaves as the list is opened is either counted, or has everyone asked again" {
  play(() => {
    club = Club.with_routes()
    cy = club.add_paddler("Cy", answer: careful)
    for paddler in [club.ann, club.bo] { club.answer(paddler, bold) }
    racing = [
      cy.new_call(Server.group.leave(club.trip)),
      club.gil.new_call(Server.listing.open(club.trip, march(2))),
    ]

    replies = simulate(only: [], () => tasks.map_index(2, i => racing[i].send()))
    expect replies[0].status() == 200
    if replies[1].status() == 200 {
      expect club.starts() == ["Harbor 8 9"]
    } else {
      expect club.starts() is none and not club.day(club.gil).paddlers.any(it => it.has_answered)
    }
  })
}

test "the question before removing or leaving says what it may cost the others" with test_tabs {
  play(() => {
    club = Club()
    for (person, button) in [(club.gil, "Remove Ann"), (club.ann, "Leave the trip")] {
      tab = person.open_tab("/trips/{club.trip}/group")
      tab.click(button)
      expect tab.has_text(css("dialog"), "Everyone may have to answer again.")
    }
  })
}
