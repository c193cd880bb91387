import test_tabs { BrowserTab, css }
import server/scenarios { wait }
import ./club { Club, crossing, harbor, only_the_guide, refusal }
import ./main { play }

with scenarios

fn type_leg(tab: BrowserTab, number: Int, minutes: Str, meters: Str) {
  tab.type("Minutes for leg {number}", minutes)
  tab.type("Meters from shore for leg {number}", meters)
}

test "the guide enters a route as legs, and paddlers can read it" with test_tabs {
  play(() => {
    club = Club()
    tab = club.gil.open_tab("/trips/{club.trip}/routes")
    expect tab.is_visible("No routes yet")
    tab.click("Add a route")
    tab.type("Route name", "Lighthouse")
    type_leg(tab, 1, "45", "1250")
    tab.click("Add a leg")
    tab.type("Leg 2", "Home")
    type_leg(tab, 2, "90", "40")
    tab.click("Save route")

    ann = club.ann.open_tab("/trips/{club.trip}/routes")
    expect ann.texts(css(".facts")) == ["2 h 15 min afloat · up to 1.25 km from shore"]
    expect ann.texts(css(".legs span"))
      == ["Leg 1", "45 min · 1.25 km out", "Home", "1 h 30 min · 40 m out"]
    expect ann.attribute(css(".profile > :first-child"), "style") == "flex-grow: 45; height: 55%;"
    expect ann.attribute(css(".profile > :last-child"), "style") == "flex-grow: 90; height: 10%;"
    expect not ann.is_visible("Edit Lighthouse") and not ann.is_visible("Add a route")
  })
}

test "a leg that takes no time is explained, and a lost reply adds the route once" with test_tabs {
  play(() => {
    club = Club()
    tab = club.gil.open_tab("/trips/{club.trip}/routes/new")
    tab.type("Route name", "Lighthouse")
    type_leg(tab, 1, "0", "50")
    tab.click("Save route")
    expect tab.is_visible("Enter whole minutes, from 1 to 1,440.")
    type_leg(tab, 1, "30", "50")
    tab.set_network(:lost_reply(1))
    tab.click("Save route")
    wait(45s)
    expect club.gil.send(Server.itineraries.list(club.trip)).size == 1
  })
}

test "the guide removes a leg, reorders the rest, and then deletes the route" with test_tabs {
  play(() => {
    club = Club()
    _ = club.add_route(crossing)
    tab = club.gil.open_tab("/trips/{club.trip}/routes")
    tab.click("Edit Crossing")
    tab.click("Remove leg 1")
    tab.press_in("Move Leg 1", "space")
    tab.press("arrowdown")
    tab.press("space")
    tab.click("Save route")
    expect tab.texts(css(".legs span:first-child")) == ["Landing", "Sound"]
    tab.click("Delete Crossing")
    tab.click("Delete")
    expect tab.is_visible("No routes yet")
  })
}

test "a route isn't overwritten or deleted from a screen that's behind" {
  play(() => {
    club = Club()
    (trip, gil, seen) = (club.trip, club.gil, club.add_route(harbor))
    change = Server.itineraries.update(trip, seen.id, Edit.of(harbor, crossing))
    _ = gil.send(Server.itineraries.update(trip, seen.id, Edit.of(harbor, Route {
      ..harbor,
      name: "Bay",
    })))

    expect gil.send(change) fails e and e.code == "changed_elsewhere"
    expect gil.send(Server.itineraries.delete(trip, Seen.of(seen))) fails e
      and e.code == "changed_elsewhere"
  })
}

test "a paddler can't change the routes" {
  play(() => {
    club = Club()
    (trip, ann, seen) = (club.trip, club.ann, club.add_route(harbor))
    expect refusal(ann, Server.itineraries.add(trip, crossing)) == only_the_guide
    expect refusal(ann, Server.itineraries.update(trip, seen.id, Edit.of(harbor, crossing)))
      == only_the_guide
    expect refusal(ann, Server.itineraries.delete(trip, Seen.of(seen))) == only_the_guide
  })
}

test "a trip has room for 50 routes" {
  play(() => {
    club = Club()
    for _ in 0..50 { _ = club.add_route(harbor) }
    expect refusal(club.gil, Server.itineraries.add(club.trip, harbor))
      == "A trip can have 50 routes. Delete one to make room."
  })
}
