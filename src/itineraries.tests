import test_tabs { BrowserTab, css }
import server/scenarios { becomes_true, wait }
import ../share/paddling { Leg, Stop }
import ./club { Club, crossing, harbor, island, only_the_guide, refusal }
import ./main { play }

with scenarios

fn type_leg(tab: BrowserTab, number: Int, minutes: Str, meters: Str) {
  tab.type("Minutes for leg {number}", minutes)
  tab.type("Meters from shore for leg {number}", meters)
}

test "the guide enters a route as legs, and paddlers can read it" with test_tabs {
  play(() => {
    club = Club()
    tab = club.gil.open_tab("/trips/{club.trip}/routes")
    expect tab.is_visible("No routes yet")
    tab.click("Add a route")
    tab.type("Route name", "Lighthouse")
    type_leg(tab, 1, "45", "1250")
    tab.click("Add a leg")
    tab.type("Leg 2", "Home")
    type_leg(tab, 2, "90", "40")
    tab.click("Save route")

    ann = club.ann.open_tab("/trips/{club.trip}/routes")
    expect ann.texts(css(".facts")) == ["2 h 15 min afloat · up to 1.25 km from shore"]
    expect ann.texts(css(".legs span"))
      == ["Leg 1", "45 min · 1.25 km out", "Home", "1 h 30 min · 40 m out"]
    expect ann.attribute(css(".profile > :first-child"), "style") == "flex-grow: 45; height: 55%;"
    expect ann.attribute(css(".profile > :last-child"), "style") == "flex-grow: 90; height: 10%;"
    expect not ann.is_visible("Edit Lighthouse") and not ann.is_visible("Add a route")
  })
}

test "a leg that takes no time is explained, and a lost reply adds the route once" with test_tabs {
  play(() => {
    club = Club()
    tab = club.gil.open_tab("/trips/{club.trip}/routes/new")
    tab.type("Route name", "Lighthouse")
    type_leg(tab, 1, "0", "50")
    tab.click("Save route")
    expect tab.is_visible("Enter whole minutes, from 1 to 1,440.")
    type_leg(tab, 1, "30", "50")
    tab.set_network(:lost_reply(1))
    tab.click("Save route")
    wait(45s)
    expect club.gil.send(Server.itineraries.list(club.trip)).size == 1
  })
}

test "the guide removes a leg, reorders the rest, and then deletes the route" with test_tabs {
  play(() => {
    club = Club()
    _ = club.add_route(crossing)
    tab = club.gil.open_tab("/trips/{club.trip}/routes")
    tab.click("Edit Crossing")
    tab.click("Remove leg 1")
    tab.press_in("Move Leg 1", "space")
    tab.press("arrowdown")
    tab.press("space")
    tab.click("Save route")
    expect tab.texts(css(".legs span:first-child")) == ["Landing", "Sound"]
    tab.click("Delete Crossing")
    tab.click("Delete")
    expect tab.is_visible("No routes yet")
  })
}

test "a route isn't overwritten or deleted from a screen that's behind" {
  play(() => {
    club = Club()
    (trip, gil, seen) = (club.trip, club.gil, club.add_route(harbor))
    change = Server.itineraries.update(trip, seen.id, Edit.of(harbor, crossing))
    _ = gil.send(Server.itineraries.update(trip, seen.id, Edit.of(harbor, Route {
      ..harbor,
      name: "Bay",
    })))

    expect gil.send(change) fails e and e.code == "changed_elsewhere"
    expect gil.send(Server.itineraries.delete(trip, Seen.of(seen))) fails e
      and e.code == "changed_elsewhere"
  })
}

test "a paddler can't change the routes" {
  play(() => {
    club = Club()
    (trip, ann, seen) = (club.trip, club.ann, club.add_route(harbor))
    expect refusal(ann, Server.itineraries.add(trip, crossing)) == only_the_guide
    expect refusal(ann, Server.itineraries.update(trip, seen.id, Edit.of(harbor, crossing)))
      == only_the_guide
    expect refusal(ann, Server.itineraries.delete(trip, Seen.of(seen))) == only_the_guide
  })
}

test "a trip has room for 50 routes" {
  play(() => {
    club = Club()
    for _ in 0..50 { _ = club.add_route(harbor) }
    expect refusal(club.gil, Server.itineraries.add(club.trip, harbor))
      == "A trip can have 50 routes. Delete one to make room."
  })
}

fn type_stop(tab: BrowserTab, number: Int, shortest: Str, longest: Str) {
  tab.type("Shortest stay in minutes for stop {number}", shortest)
  tab.type("Longest stay in minutes for stop {number}", longest)
}

fn move_row(tab: BrowserTab, name: Str, arrow: Str) {
  tab.press_in("Move {name}", "space")
  tab.press(arrow)
  tab.press("space")
}

test "the guide adds stops between the legs, and the card tells them apart" with test_tabs {
  play(() => {
    club = Club()
    tab = club.gil.open_tab("/trips/{club.trip}/routes/new")
    tab.type("Route name", "Skerries")
    type_leg(tab, 1, "60", "400")
    for (number, shortest, longest) in [(1, "15", "120"), (2, "10", "")] {
      tab.click("Add a stop")
      type_stop(tab, number, shortest, longest)
      tab.click("Add a leg")
      type_leg(tab, number + 1, "45", "40")
    }

    tab.type("Stop 1", "Beach")
    facts = "2 h 30 min afloat · 25 min to 2 h 10 min ashore · up to 400 m from shore"
    expect tab.texts(css(".facts")) == [facts]
    tab.click("Save route")

    ann = club.ann.open_tab("/trips/{club.trip}/routes")
    expect ann.texts(css(".facts")) == [facts]
    expect ann.texts(css(".legs span:first-child"))
      == ["Leg 1", "Beach", "Leg 2", "Stop 2", "Leg 3"]
    expect ann.texts(css(".legs .stop .muted")) == ["15 min to 2 h ashore", "10 min ashore"]
    expect ann.attribute(css(".profile > .stop:nth-child(2)"), "style") == "flex-grow: 15;"
    expect ann.count(css(".profile > .stop")) == 2
  })
}

test "stops are moved and removed like legs, and keep their place as legs go" with test_tabs {
  play(() => {
    club = Club()
    rock = Stop { id: 2, name: "Rock", legs_before: 2, shortest: 10, longest: none }
    _ = club.add_route(Route { ..crossing, stops: island.stops + [rock] })
    tab = club.gil.open_tab("/trips/{club.trip}/routes")
    tab.click("Edit Crossing")
    move_row(tab, "Stop 2", "arrowup")
    move_row(tab, "Stop 1", "arrowdown")
    move_row(tab, "Leg 2", "arrowup")
    tab.click("Save route")
    names = css(".legs span:first-child")
    expect tab.texts(names) == ["Cove", "Rock", "Sound", "Lunch", "Landing"]
    tab.click("Edit Crossing")
    tab.click("Remove leg 1")
    tab.click("Remove stop 1")
    tab.click("Save route")
    expect tab.texts(names) == ["Sound", "Lunch", "Landing"]
  })
}

test "the editor keeps a stop whose leg another tab has taken away" with test_tabs {
  play(() => {
    club = Club()
    saved = club.add_route(crossing)
    tab = club.gil.open_tab("/trips/{club.trip}/routes/{saved.id}/edit")
    tab.click("Add a stop")
    type_stop(tab, 1, "20", "")
    club.reroute(Route { ..crossing, legs: crossing.legs[..2] })
    expect becomes_true(3s, () => not tab.is_visible("Remove leg 3"))
    wait(1s)
    move_row(tab, "Stop 1", "arrowup")

    // The first press only points out the other tab's change.
    for _ in 0..2 { tab.click("Save route") }
    expect tab.texts(css(".legs span:first-child")) == ["Cove", "Stop 1", "Sound"]
  })
}

table Mistake | reason: Str {
  first       | "Stops: A route can't begin or end with a stop."
  last        | "Stops: A route can't begin or end with a stop."
  in_a_row    | "Stops: Two stops can't be in a row. Put a leg between them."
  sixth       | "Stops: A route can have five stops at most."
  no_stay     | "Enter whole minutes, from 1 to 1,440."
  too_long    | "Enter whole minutes, from 1 to 1,440."
  reversed    | "A longest stay can't be less than the shortest."
}

test "a stop that breaks the rules is refused, and what was typed stays" with test_tabs {
  set_time_limit(2m)
  mistake = each(Mistake.all)
  play(() => {
    club = Club()
    saved = club.add_route(island)
    tab = club.gil.open_tab("/trips/{club.trip}/routes/{saved.id}/edit")
    tab.type("Stop 1", "Tea")
    match mistake {
      :first => move_row(tab, "Stop 1", "arrowup")
      :last => tab.click("Remove leg 2")
      :in_a_row => {
        tab.click("Add a stop")
        type_stop(tab, 2, "10", "")
        move_row(tab, "Stop 2", "arrowup")
      }
      :sixth => for number in 2..=6 {
        tab.click("Add a stop")
        type_stop(tab, number, "10", "")
        tab.click("Add a leg")
        type_leg(tab, number + 1, "10", "10")
      }
      :no_stay => type_stop(tab, 1, "0", "")
      :too_long => type_stop(tab, 1, "60", "1441")
      :reversed => type_stop(tab, 1, "60", "59")
    }

    tab.click("Save route")
    expect tab.texts(css(".field-error, .form-error")) == [mistake.reason]
    expect tab.value("Stop 1") == "Tea" and club.first_route() == saved
  })
}

fn stop_json(legs_before: Int, shortest: Int, longest: Int) -> Text {
  """
    \{"id":1,"name":"","legs_before":{legs_before},"shortest":{shortest},"longest":{longest}}
    """
}

test "the server refuses them too, whatever page sent them" {
  play(() => {
    (club, mistake) = (Club(), each(Mistake.all))
    stops: List<Text> = match mistake {
      :first => [stop_json(each(-1, 0), 60, 60)]
      :last => [stop_json(each(7, 8), 60, 60)]
      :in_a_row => [stop_json(2, 60, 60), stop_json(each(1, 2), 60, 60)]
      :sixth => List.filled_by(6, i => stop_json(i + 1, 60, 60))
      :no_stay => [stop_json(1, 0, 60)]
      :too_long => [stop_json(1, 60, 1_441)]
      :reversed => [stop_json(1, 60, 59)]
    }

    legs = List.filled(7, `{"id":1,"name":"","minutes":10,"from_shore":0}`).join(",")
    route = `{"name":"Bay","legs":[` + legs + `],"stops":[` + stops.join(",") + "]}"
    body = `{"trip_id":"` + club.trip + `","route":` + route + "}"
    reply = club.gil.post("/_calls/itineraries/add", body)
    expect reply.status() == 400 and reply.contains(mistake.reason.replace("Stops: ", ""))
    expect club.gil.send(Server.itineraries.list(club.trip)) == []
  })
}
