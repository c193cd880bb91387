import test_tabs { css, open_blank_tab }
import server/scenarios { anonymous }
import ./account { joined, sign_in_by_form, signed_in }
import ./main { play }
import ./agenda

test "a guide starts a trip in their own time zone, and finds it listed" with scenarios, test_tabs {
  play(() => {
    (gil, tab) = (joined("Gil"), open_blank_tab())
    tab.set_time_zone("America/Vancouver")
    tab.visit("/")
    sign_in_by_form(tab, "Gil", "a-password")
    expect tab.is_visible("No trips yet")
    tab.click("Start a trip")
    tab.type("Trip name", "Broken Islands")
    tab.click("Start")
    tab.visit("/")
    expect tab.texts(css(".trip h2")) == ["Broken Islands"]
    expect tab.texts(css(".trip p")) == ["Guided by you · 0 paddlers"]
    expect gil.send(Server.agenda.mine())[0].trip.zone == "America/Vancouver"
  })
}

test "a trip needs a real time zone" with scenarios {
  play(() => {
    gil = joined("Gil")
    expect gil.send(Server.trips.zones("new york")) == ["America/New_York"]
    expect gil.send(Server.trips.start("Skye", "Atlantis")) fails e
      and e.message == "Choose a time zone."
  })
}

test "nobody else can tell that a trip exists, not even an admin" with scenarios {
  play(() => {
    id = joined("Gil").send(Server.trips.start("Skye", "UTC"))
    for stranger in [joined("Mal"), signed_in("admin")] {
      expect stranger.send(Server.agenda.mine()).is_empty()
      expect stranger.send(Server.trips.summary(id)) fails e and e.kind is :not_found
    }

    expect anonymous().send(Server.trips.summary(id)) fails e and e.kind is :signed_out
  })
}
