import calls { Seen }
import test_tabs { css }
import server/scenarios { becomes_true, wait }
import ../share/paddling
import ./club { at, bold, careful, Club, march, no_plan }
import ./itineraries
import ./main { play }

with scenarios

test "the first screen says whose turn it is" with test_tabs {
  play(() => {
    club = Club()
    club.answer(club.bo, bold)
    (gil, ann) = (club.gil.open_tab("/"), club.ann.open_tab("/"))
    expect ann.texts(css(".trip p")) == ["Guided by Gil · 2 paddlers"]
    expect ann.texts(css(".trip .status")) == ["Tomorrow: your limits are needed"]
    expect gil.texts(css(".trip .status")) == ["Tomorrow: 1 of 2 answered"]
    club.remove("Bo")
    expect becomes_true(3s, () => gil.texts(css(".trip .status")) == ["Tomorrow: 0 of 1 answered"])
  })
}

test "in the morning, today's plan is pointed out, and so is its being on hold" with test_tabs {
  play(() => {
    club = Club.with_list()
    saved = copy club.gil.send(Server.itineraries.list(club.trip))[0]
    club.gil.send(Server.plans.choose(club.trip, march(2), no_plan, Seen.of(saved), at(9)))
    wait(22h)
    ann = club.ann.open_tab("/")
    expect ann.texts(css(".trip .status"))
      == ["Today: Harbor at 09:00", "Tomorrow: your limits are needed"]
    ann.click("Skye")
    expect ann.texts(css(".today .status")) == ["Today: Harbor at 09:00"]

    club.answer(club.bo, paddling.Limits { ..careful, wind: 3 }, when: :today)
    expect becomes_true(
      3s,
      () => ann.texts(css(".today .status")) == ["Today: the plan is on hold"],
    )
    wait(1s)
    ann.click("See today")
    expect ann.is_visible("On hold") and ann.count(css(".today")) == 0
  })
}

test "someone who opens the form after midnight is pointed to today" with test_tabs {
  play(() => {
    club = Club()
    club.answer(club.bo, bold)
    wait(15h)
    ann = club.screen(club.ann)
    expect ann.texts(css(".today .status")) == ["Today: your limits are needed"]
    expect club.screen(club.bo).count(css(".today")) == 0
  })
}
