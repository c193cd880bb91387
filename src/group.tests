import calls { Edit }
import test_tabs { css, open_tab }
import server/scenarios { becomes_true, wait }
import ./account { join_by_form, joined }
import ./club { Club, not_on_trip, only_the_guide, refusal }
import ./main { play }
import ./trips
import ./agenda

with scenarios

const dead_link = "That link no longer works. Ask your guide for a new one."

test "someone with no account follows the guide's link, and joins" with test_tabs {
  play(() => {
    club = Club()
    guide = club.gil.open_tab("/trips/{club.trip}/group")
    guide.click("Copy link")
    expect guide.copied() == guide.value("Invitation link")
    expect guide.value("Invitation link").ends_with("/join/{club.code()}")

    tab = open_tab("/join/{club.code()}")
    join_by_form(tab, "Cy")
    expect tab.is_visible("Gil has invited you to Skye")
    tab.click("Join the trip")
    expect tab.address() == "/trips/{club.trip}"
    expect becomes_true(3s, () => guide.texts(css(".name")) == ["Gil", "Ann", "Bo", "Cy"])
  })
}

test "joining twice, or joining one's own trip, changes nothing" {
  play(() => {
    club = Club()
    club.let_in(club.ann)
    club.let_in(club.gil)
    expect club.bo.send(Server.group.get(club.trip)).paddlers.map(it => it.name) == ["Ann", "Bo"]
  })
}

test "a removed paddler sees nothing more, and can't come back by the old link" with test_tabs {
  play(() => {
    club = Club()
    (old_code, address) = (club.code(), "/trips/{club.trip}/group")
    (guide, ann) = (club.gil.open_tab(address), club.ann.open_tab(address))
    guide.click("Remove Ann")
    guide.click("Remove")
    expect guide.texts(css(".name")) == ["Gil", "Bo"]
    expect becomes_true(3s, () => ann.is_visible(not_on_trip))
    expect refusal(club.ann, Server.group.join(old_code)) == dead_link
  })
}

test "a paddler leaves, and the trip goes from their list" with test_tabs {
  play(() => {
    club = Club()
    tab = club.ann.open_tab("/trips/{club.trip}/group")
    tab.click("Leave the trip")
    tab.click("Leave")
    expect tab.address() == "/" and tab.is_visible("No trips yet")
    expect club.gil.send(Server.trips.summary(club.trip)).paddler_count == 1
  })
}

test "the guide renames the trip, replaces its link and deletes it" with test_tabs {
  play(() => {
    club = Club()
    (old_code, tab) = (club.code(), club.gil.open_tab("/trips/{club.trip}/group"))
    tab.type("Trip name", "Mull")
    tab.click("Rename")
    expect club.ann.send(Server.agenda.mine())[0].trip.name == "Mull"
    tab.click("Replace link")
    tab.click("Replace")
    expect refusal(joined("Cy"), Server.group.join(old_code)) == dead_link
    wait(1s)
    tab.click("Delete the trip")
    tab.click("Delete")
    expect tab.is_visible("No trips yet") and club.ann.send(Server.agenda.mine()).is_empty()
  })
}

test "a paddler has none of the guide's powers, and the guide can't leave" {
  play(() => {
    club = Club()
    (trip, ann) = (club.trip, club.ann)
    expect ann.send(Server.group.get(trip)).invitation is none
    expect refusal(ann, Server.group.remove(trip, club.id_of("Bo"))) == only_the_guide
    expect refusal(ann, Server.group.replace_link(trip)) == only_the_guide
    expect refusal(ann, Server.trips.rename(trip, Edit.of("Skye", "Mine"))) == only_the_guide
    expect refusal(ann, Server.trips.delete(trip)) == only_the_guide
    expect refusal(club.gil, Server.group.leave(trip))
      == "That's for the paddlers, and not their guide."
  })
}

test "a trip has room for 40 paddlers" {
  set_time_limit(2m)
  play(() => {
    club = Club()
    for number in 3..=40 {
      _ = club.add_paddler("paddler-{number}")
      wait(5m)  // The server limits how fast one address can create accounts.
    }

    expect refusal(joined("Cy"), Server.group.join(club.code()))
      == "This trip is full. It can have 40 paddlers."
  })
}
