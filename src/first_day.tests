// The example in README.md, press by press. If this has to change, so does that.
import test_tabs { BrowserTab, css, open_tab }
import server/scenarios { wait }
import ./account { join_by_form }
import ./main { play }
import ./screens { click_all }

with scenarios

fn sign_up(name: Str, address: Str) -> BrowserTab {
  tab = open_tab(address, browser: name)
  join_by_form(tab, name)
  tab
}

test "README.md's example goes from an empty server to a plan" with test_tabs {
  play(() => {
    gil = sign_up("Gil", "/")
    gil.click("Start a trip")
    gil.type("Trip name", "Skye")
    click_all(gil, ["Start", "Routes"])
    for (name, minutes, meters) in [("Harbor", "90", "100"), ("Crossing", "180", "1500")] {
      gil.click("Add a route")
      gil.type("Route name", name)
      gil.type("Minutes for leg 1", minutes)
      gil.type("Meters from shore for leg 1", meters)
      gil.click("Save route")
    }

    gil.click("Group")
    link = gil.value("Invitation link")
    code = link.cut_last('/').1 else panic("it ends in a code")
    (ann, bo) = (sign_up("Ann", "/join/{code}"), sign_up("Bo", "/join/{code}"))
    for tab in [ann, bo] { tab.click("Join the trip") }
    click_all(ann, ["10 kn", "400 m", "2 h", "Send my limits"])
    click_all(bo, ["20 kn", "3 km", "6 h", "Send my limits"])

    click_all(gil, ["Day", "Enter forecast"])
    for (hour, knots) in [("08:00", "5"), ("09:00", "8"), ("10:00", "10"), ("11:00", "14")] {
      gil.type(hour, knots)
    }

    click_all(gil, ["Save forecast", "Find routes"])
    expect gil.texts(css(".found, .option h3, .option .facts, .starts strong, .starts small")) == [
      "1 of 2 routes. Pick a start to make it the plan.",
      "Harbor",
      "1 h 30 min afloat · up to 100 m from shore",
      "08:00",
      "finish 09:30",
      "09:00",
      "finish 10:30",
    ]

    gil.click("Plan Harbor at 09:00")
    wait(3s)
    for tab in [gil, ann, bo] {
      expect tab.is_visible("Harbor at 09:00") and tab.is_visible("Suits everyone")
    }
  })
}
