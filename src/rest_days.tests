import calls { Edit }
import tasks
import test_tabs { BrowserTab, css }
import server/scenarios { becomes_true, kill, start, TestClient, wait }
import ../share/paddling { Leg, Limits }
import ./account { joined }
import ./calendar { When }
import ./club { at, careful, Club, march, not_on_trip, refusal, wind_from }
import ./group
import ./itineraries { Route }
import ./listing
import ./main { play }
import ./screens { click_all, first_screen, reconnect }

with scenarios

const usual = Limits { wind: 14, from_shore: 800, afloat: 240 }

// Gil guides Ann, Bo, Cy and Di, and nobody has answered. The wind gets up at 10:00 tomorrow.
data Party { club: Club, cy: TestClient, di: TestClient }

fn Party.new() -> Party {
  club = Club()
  (cy, di) = (club.add_paddler("Cy"), club.add_paddler("Di"))
  legs = [Leg { id: 1, name: "", minutes: 90, from_shore: 400 }]
  _ = club.add_route(Route { name: "Harbor", legs })
  club.set_forecast(wind_from(8, [6, 6, 12, 12]))
  Party { club, cy, di }
}

fn Party.others_answer(self) {
  for paddler in [@club.ann, @club.bo, @cy] { @club.answer(paddler, usual) }
}

const sit = "I'm sitting this day out"
const come_back = "I'm coming after all"

fn badges(tab: BrowserTab) -> List<Text> { tab.texts(css(".answers .badge")) }

test "a paddler sits out with one button, and every count leaves them out" with test_tabs {
  play(() => {
    party = Party()
    (club, di) = (party.club, party.club.screen(party.di))
    di.click(sit)
    expect di.is_visible("You're sitting this day out") and not di.is_visible("Send my limits")
    for person in [club.gil, club.ann, club.bo, party.cy, party.di] {
      tab = club.screen(person)
      expect badges(tab) == ["Not yet", "Not yet", "Not yet", "Sitting out"]
      expect tab.is_visible("0 of 3 in") and tab.count(css(".alert")) == 0
    }

    expect club.screen(club.gil).is_visible("Waiting for Ann, Bo, and Cy")
    expect first_screen(club.gil) == ["Tomorrow: 0 of 3 answered"]
    expect first_screen(club.ann) == ["Tomorrow: your limits are needed"]
    expect first_screen(party.di) == ["Tomorrow: 0 of 3 answered"]
    expect club.ann.open_tab("/trips/{club.trip}/group").texts(css("main .name"))
      == ["Gil", "Ann", "Bo", "Cy", "Di"]
  })
}

test "the list doesn't wait for them, and they see the plan" with test_tabs {
  play(() => {
    party = Party()
    (gil, di) = (party.club.screen(party.club.gil), party.club.screen(party.di))
    di.click(sit)
    party.others_answer()
    expect becomes_true(3s, () => gil.is_visible("3 of 3 in"))
    wait(1s)
    gil.click("Find routes")
    gil.click("Plan Harbor at 10:00")
    if each(false, true) {
      kill()
      start([])
    }

    for tab in [gil, di] { tab.reload() }
    expect gil.is_visible("3 of 3 in") and gil.count(css(".alert")) == 0
    expect gil.texts(css(".starts strong")) == ["08:00", "09:00", "10:00"]
    expect gil.texts(css(".starts small")) == ["finish 09:30", "finish 10:30", "finish 11:30"]
    expect di.is_visible("Suits everyone") and di.is_visible("You're sitting this day out")
    expect di.texts(css(".timetable time")) == ["10:00", "11:30"]
    expect di.texts(css(".timetable strong")) == ["Leg 1", "Finish"]
    expect party.club.day(party.di).forecast == wind_from(8, [6, 6, 12, 12])
    expect first_screen(party.di) == ["Tomorrow: Harbor at 10:00"]
  })
}

test "one who is coming after all has the form again, and is waited for" with test_tabs {
  play(() => {
    party = Party()
    di = party.club.screen(party.di)
    click_all(di, [sit, come_back])
    expect di.is_visible("Send my limits") and di.is_visible("0 of 4 in")
    expect badges(di)[3] == "Not yet" and di.count(css(".alert")) == 0
    party.others_answer()
    gil = party.club.screen(party.club.gil)
    expect gil.is_visible("Waiting for Di")
    click_all(di, ["10 kn", "800 m", "4 h", "Send my limits"])
    gil.reload()
    gil.click("Find routes")
    expect gil.texts(css(".starts strong")) == ["08:00"]
  })
}

test "it's for that date only" with test_tabs {
  play(() => {
    party = Party()
    di = party.club.screen(party.di)
    click_all(di, [sit, "Today"])
    expect badges(di)[3] == "Not yet" and di.is_visible("0 of 4 in")
    wait(15h)
    expect becomes_true(1m, () => badges(di)[3] == "Sitting out")
    di.click("Tomorrow")
    expect badges(di)[3] == "Not yet" and di.is_visible("0 of 4 in")

    // The others are now chased about today, and she isn't.
    party.club.answer(party.club.ann, usual, when: :today)
    expect first_screen(party.cy)[0] == "Today: your limits are needed"
    expect first_screen(party.di) == ["Tomorrow: your limits are needed"]
  })
}

test "silence doesn't sit anyone out, and nor can the guide or a stranger" with test_tabs {
  play(() => {
    party = Party()
    (club, stranger) = (party.club, joined("Max"))
    party.others_answer()
    for (person, day, why) in [
      (club.gil, 2, "That's for the paddlers, and not their guide."),
      (stranger, 2, not_on_trip),
      (party.di, 0, "That day is over."),
      (party.di, 3, "Only today and tomorrow can be planned."),
    ] {
      date = march(1).plus_days(day - 1) else panic("it's February 28 at the earliest")
      expect refusal(person, Server.rest_days.sit_out(club.trip, date)) == why
      expect refusal(person, Server.rest_days.come(club.trip, date)) == why
    }

    gil = club.screen(club.gil)
    expect gil.is_visible("3 of 4 in")
      and gil.is_visible("Waiting for Di")
      and club.starts() is none
    expect not gil.screen().lower_ascii().contains("sitting")
  })
}

// The rest are about a choice that comes after others have answered.

const wary = Limits { ..usual, wind: 10 }

fn Party.sit_out(self, paddler: TestClient) {
  paddler.send(Server.rest_days.sit_out(@club.trip, march(2)))
}

fn Party.open(self) { @club.gil.send(Server.listing.open(@club.trip, march(2))) }

// Di is sitting out, the others have answered, and Harbor at 10:00 is the plan.
fn Party.without_di() -> Party {
  party = Party()
  party.sit_out(party.di)
  party.others_answer()
  party.open()
  party.club.choose(at(10))
  party
}

test "a paddler isn't counted with fewer than were coming when they answered" with test_tabs {
  play(() => {
    party = Party()
    club = party.club
    if each(false, true) { club.answer(party.di, wary) }
    party.others_answer()
    club.answer(club.ann, usual, when: :today)
    (ann, di) = (club.screen(club.ann), club.screen(party.di))
    expect di.is_visible("The others may have to answer again.")
    di.click(sit)
    expect di.is_visible("0 of 3 in") and di.count(css(".alert")) == 0
    expect refusal(club.gil, Server.listing.open(club.trip, march(2)))
      == "Not everyone has answered yet."

    expect becomes_true(3s, () => ann.has_text(css("main"), "The group has changed"))
    expect ann.is_checked("14 kn") and club.day(club.ann, :today).own_answer?.is_sent == true
    party.others_answer()
    party.open()
    expect club.starts() == ["Harbor 8 9 10"]
  })
}

test "counted limits go on counting, so the list doesn't show who was cautious" with test_tabs {
  play(() => {
    party = Party()
    club = party.club
    party.others_answer()
    club.answer(party.di, wary)
    party.open()
    club.choose(at(8))
    party.sit_out(party.di)
    bolder = club.answering(party.di, usual)
    expect refusal(party.di, bolder) == "You're sitting this day out."
    expect club.starts() == ["Harbor 8"] and club.plan() == (at(8), true)
    gil = club.screen(club.gil)
    expect gil.is_visible("3 of 3 in")
    expect gil.texts(css(".alert")) is [note] and note.starts_with("Someone has sat out since")

    di = club.screen(party.di)
    di.click(come_back)
    expect di.is_checked("10 kn") and di.is_visible("0 of 4 in")
  })
}

test "coming after all holds the plan until everyone has answered again" with test_tabs {
  play(() => {
    party = Party.without_di()
    club = party.club
    club.screen(party.di).click(come_back)
    club.answer(party.di, wary)
    expect club.starts() is none and club.plan() == (at(10), false)
    for person in [club.gil, club.ann] {
      expect club.screen(person).has_text(css("main"), "Someone has joined or is coming after all")
    }

    party.others_answer()
    party.open()
    expect club.starts() == ["Harbor 8"] and club.plan() == (at(10), false)
  })
}

test "saying the same again, or leaving the trip while sitting out, upsets nothing" {
  play(() => {
    party = Party.without_di()
    club = party.club
    party.sit_out(party.di)
    club.ann.send(Server.rest_days.come(club.trip, march(2)))
    if each(false, true) { club.remove("Di") } else { party.di.send(Server.group.leave(club.trip)) }
    expect club.starts() == ["Harbor 8 9 10"] and club.plan() == (at(10), true)
    club.let_in(party.di)
    expect club.day(party.di).own_answer?.is_sitting_out == false and club.starts() is none
  })
}

test "a newcomer doesn't bring a sitter back, or have them chased" with test_tabs {
  play(() => {
    party = Party.without_di()
    _ = party.club.add_paddler("Max")
    expect badges(party.club.screen(party.di))[3] == "Sitting out"
    expect first_screen(party.di) == ["Tomorrow: the plan is on hold"]
  })
}

test "it takes two who are coming, and a small group is warned" with test_tabs {
  play(() => {
    party = Party()
    (club, ann) = (party.club, party.club.screen(party.club.ann))
    for paddler in [party.cy, party.di] { party.sit_out(paddler) }
    expect becomes_true(3s, () => ann.has_text(css("form"), "only two paddlers coming. Bo could"))
    club.answer(club.ann, usual)
    club.answer(club.bo, usual)
    if each(false, true) { party.open() }
    party.sit_out(club.bo)
    club.answer(club.ann, wary)
    expect becomes_true(3s, () => ann.has_text(css("main"), "You're the only paddler coming."))
    opening = Server.listing.open(club.trip, march(2))
    expect refusal(club.gil, opening).starts_with("It takes two paddlers") and club.starts() is none
    party.sit_out(club.ann)
    gil = club.screen(club.gil)
    expect gil.is_visible("It takes two paddlers") and gil.is_visible("0 of 0 in")
  })
}

test "a choice that arrives after midnight is for the date that was shown" with test_tabs {
  play(() => {
    party = Party()
    wait(14h + 59m)
    di = party.club.screen(party.di)
    when = each(When.all)
    if when is :today { di.click("Today") }
    wait(50s)
    di.set_network(:late_request(15s))
    di.click(sit)
    wait(1m)
    expect When.all.map(it => party.club.day(party.di, it).own_answer?.is_sitting_out == true)
      == [when is :tomorrow, false]
  })
}

test "sitting out takes effect even if it arrives after newer limits" with test_tabs {
  play(() => {
    club = Club.at_breakfast()
    (phone, laptop) = club.devices(club.ann)
    phone.set_network(:offline)
    phone.click(sit)
    click_all(laptop, ["Change my limits", "Send my limits"])
    wait(5s)
    reconnect(phone)
    expect club.day(club.ann, :today).own_answer?.send_count == 2
    expect phone.is_visible("You're sitting this day out") and club.plan(:today) == (at(9), false)
    expect club.screen(club.gil, :today).is_visible("It takes two paddlers")
    expect club.day(club.ann, :tomorrow).own_answer is some(own)
      and own.is_sent
      and not own.is_sitting_out
      and own.limits == careful
  })
}

test "a paddler who races the guide is either counted, or has everyone asked again" {
  play(() => {
    party = Party()
    club = party.club
    party.others_answer()
    club.answer(party.di, wary)
    racing = [
      party.di.new_call(Server.rest_days.sit_out(club.trip, march(2))),
      party.cy.new_call(Server.rest_days.sit_out(club.trip, march(2))),
      club.gil.new_call(Server.listing.open(club.trip, march(2))),
    ]

    replies = simulate(only: [], () => tasks.map_index(3, i => racing[i].send()))
    (is_open, day) = (replies[2].status() == 200, club.day(club.gil))
    expect day.paddlers.map(it => it.is_sitting_out) == [false, false, true, true]
    expect day.paddlers.map(it => it.has_answered) == [is_open, is_open, false, false]
    expect club.starts() == if is_open { some(["Harbor 8"]) } else { none }
  })
}

test "one who comes back as the guide opens the list is never left out of it" {
  play(() => {
    party = Party()
    club = party.club
    party.sit_out(party.di)
    party.others_answer()
    racing = [
      party.di.new_call(Server.rest_days.come(club.trip, march(2))),
      club.gil.new_call(Server.listing.open(club.trip, march(2))),
    ]

    replies = simulate(only: [], () => tasks.map_index(2, i => racing[i].send()))
    club.answer(party.di, wary)
    expect replies[0].status() == 200 and club.starts() is none
  })
}
