// Starts the server on data that an earlier release wrote.
import test_tabs { css }
import server/scenarios
import ./account { signed_in }
import ./main
import ./screens { click_all, reconnect }

with scenarios

// The last release without stops left these after a scene, in which Gil planned Crossing at 09:00
// on March 2 for Ann and Bo. It was `ready_to_cross` in plans.tests.
const before_stops = embed "before_stops/"

fn after_upgrading(scene: fn()) {
  scenarios.run(main.main, autostart: false, () => {
    for (name, contents) in before_stops { scenarios.write_file("data/{name}", contents) }
    scenarios.start([])
    scene()
  })
}

test "limits from before sends were counted can be changed, but not by a late send" with test_tabs {
  after_upgrading(() => {
    ann = signed_in("Ann")
    (phone, laptop) = (ann.open_tab("/", browser: "phone"), ann.open_tab("/"))
    for tab in [phone, laptop] { click_all(tab, ["Skye", "Change my limits"]) }

    phone.set_network(:offline)
    click_all(phone, ["35 kn", "Send my limits"])
    laptop.click("Send my limits")
    reconnect(phone)
    expect phone.has_text(css(".form-error"), "Your limits weren't saved")
    laptop.click("Show them")
    expect laptop.texts(css("dd")) == ["20 kn", "3 km", "6 h"]
  })
}

test "a plan from before they were numbered can be called off" with test_tabs {
  after_upgrading(() => {
    gil = signed_in("Gil").open_tab("/")
    gil.click("Skye")
    gil.click("Call it off")
    expect gil.count(css(".plan")) == 0
  })
}

test "a route and a plan from before there were stops show the same times" with test_tabs {
  after_upgrading(() => {
    gil = signed_in("Gil").open_tab("/")
    gil.click("Skye")
    expect gil.is_visible("Suits everyone")
    expect gil.texts(css(".timetable time")) == ["09:00", "09:45", "11:00", "12:00"]
    expect gil.texts(css(".plan .facts")) == ["3 h afloat · up to 1.5 km from shore"]
    expect gil.texts(css(".starts [aria-pressed=true] small")) == ["finish 12:00"]
  })
}
