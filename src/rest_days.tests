import test_tabs { BrowserTab, css }
import server/scenarios { becomes_true, kill, start, TestClient, wait }
import ../share/paddling { Leg, Limits }
import ./account { joined }
import ./club { Club, march, not_on_trip, refusal, wind_from }
import ./itineraries { Route }
import ./main { play }

with scenarios

const usual = Limits { wind: 14, from_shore: 800, afloat: 240 }

// Gil guides Ann, Bo, Cy and Di, and nobody has answered. The wind gets up at 10:00 tomorrow.
data Party { club: Club, cy: TestClient, di: TestClient }

fn Party.new() -> Party {
  party = Party { club: Club(), cy: joined("Cy"), di: joined("Di") }
  for paddler in [party.cy, party.di] { party.club.let_in(paddler) }
  legs = [Leg { id: 1, name: "", minutes: 90, from_shore: 400 }]
  _ = party.club.add_route(Route { name: "Harbor", legs })
  party.club.set_forecast(wind_from(8, [6, 6, 12, 12]))
  party
}

fn Party.tab(self, person: TestClient) -> BrowserTab { person.open_tab("/trips/{@club.trip}") }

fn Party.others_answer(self) {
  for paddler in [@club.ann, @club.bo, @cy] { @club.answer(paddler, usual) }
}

const sit = "I'm sitting this day out"
const come_back = "I'm coming after all"

fn badges(tab: BrowserTab) -> List<Text> { tab.texts(css(".answers .badge")) }

fn first_screen(person: TestClient) -> List<Text> {
  person.open_tab("/").texts(css(".trip .status"))
}

test "a paddler sits out with one button, and every count leaves them out" with test_tabs {
  play(() => {
    party = Party()
    (club, di) = (party.club, party.tab(party.di))
    di.click(sit)
    expect di.is_visible("You're sitting this day out") and not di.is_visible("Send my limits")
    for person in [club.gil, club.ann, club.bo, party.cy, party.di] {
      tab = party.tab(person)
      expect badges(tab) == ["Not yet", "Not yet", "Not yet", "Sitting out"]
      expect tab.is_visible("0 of 3 in") and tab.count(css(".alert")) == 0
    }

    expect party.tab(club.gil).is_visible("Waiting for Ann, Bo, and Cy")
    expect first_screen(club.gil) == ["Tomorrow: 0 of 3 answered"]
    expect first_screen(club.ann) == ["Tomorrow: your limits are needed"]
    expect first_screen(party.di) == ["Tomorrow: 0 of 3 answered"]
    expect club.ann.open_tab("/trips/{club.trip}/group").texts(css("main .name"))
      == ["Gil", "Ann", "Bo", "Cy", "Di"]
  })
}

test "the list doesn't wait for them, and they see the plan" with test_tabs {
  play(() => {
    party = Party()
    (gil, di) = (party.tab(party.club.gil), party.tab(party.di))
    di.click(sit)
    party.others_answer()
    expect becomes_true(3s, () => gil.is_visible("3 of 3 in"))
    wait(1s)
    gil.click("Find routes")
    gil.click("Plan Harbor at 10:00")
    if each(false, true) {
      kill()
      start([])
    }

    for tab in [gil, di] { tab.reload() }
    expect gil.is_visible("3 of 3 in") and gil.count(css(".alert")) == 0
    expect gil.texts(css(".starts strong")) == ["08:00", "09:00", "10:00"]
    expect gil.texts(css(".starts small")) == ["finish 09:30", "finish 10:30", "finish 11:30"]
    expect di.is_visible("Suits everyone") and di.is_visible("You're sitting this day out")
    expect di.texts(css(".timetable time")) == ["10:00", "11:30"]
    expect di.texts(css(".timetable strong")) == ["Leg 1", "Finish"]
    expect party.club.day(party.di).forecast == wind_from(8, [6, 6, 12, 12])
    expect first_screen(party.di) == ["Tomorrow: Harbor at 10:00"]
  })
}

test "one who is coming after all has the form again, and is waited for" with test_tabs {
  play(() => {
    party = Party()
    di = party.tab(party.di)
    for button in [sit, come_back] { di.click(button) }
    expect di.is_visible("Send my limits") and di.is_visible("0 of 4 in")
    expect badges(di)[3] == "Not yet" and di.count(css(".alert")) == 0
    party.others_answer()
    gil = party.tab(party.club.gil)
    expect gil.is_visible("Waiting for Di")
    for choice in ["10 kn", "800 m", "4 h", "Send my limits"] { di.click(choice) }
    gil.reload()
    gil.click("Find routes")
    expect gil.texts(css(".starts strong")) == ["08:00"]
  })
}

test "it's for that date only" with test_tabs {
  play(() => {
    party = Party()
    di = party.tab(party.di)
    for button in [sit, "Today"] { di.click(button) }
    expect badges(di)[3] == "Not yet" and di.is_visible("0 of 4 in")
    wait(15h)
    expect becomes_true(1m, () => badges(di)[3] == "Sitting out")
    di.click("Tomorrow")
    expect badges(di)[3] == "Not yet" and di.is_visible("0 of 4 in")

    // The others are now chased about today, and she isn't.
    party.club.answer(party.club.ann, usual, when: :today)
    expect first_screen(party.cy)[0] == "Today: your limits are needed"
    expect first_screen(party.di) == ["Tomorrow: your limits are needed"]
  })
}

test "silence doesn't sit anyone out, and nor can the guide or a stranger" with test_tabs {
  play(() => {
    party = Party()
    (club, stranger) = (party.club, joined("Max"))
    party.others_answer()
    for (person, day, why) in [
      (club.gil, 2, "That's for the paddlers, and not their guide."),
      (stranger, 2, not_on_trip),
      (party.di, 0, "That day is over."),
      (party.di, 3, "Only today and tomorrow can be planned."),
    ] {
      date = march(1).plus_days(day - 1) else panic("it's February 28 at the earliest")
      expect refusal(person, Server.rest_days.sit_out(club.trip, date)) == why
      expect refusal(person, Server.rest_days.come(club.trip, date)) == why
    }

    gil = party.tab(club.gil)
    expect gil.is_visible("3 of 4 in")
      and gil.is_visible("Waiting for Di")
      and club.starts() is none
    expect not gil.screen().lower_ascii().contains("sitting")
  })
}
