// Starts the server on data that an earlier release wrote.
import test_tabs { css }
import server/scenarios
import ./account { signed_in }
import ./main

with scenarios

// The last release without stops left these after a scene, in which Gil planned Crossing at 09:00
// on March 2 for Ann and Bo. It was `ready_to_cross` in plans.tests.
const before_stops = embed "before_stops/"

test "a route and a plan from before there were stops show the same times" with test_tabs {
  scenarios.run(main.main, autostart: false, () => {
    for (name, contents) in before_stops { scenarios.write_file("data/{name}", contents) }
    scenarios.start([])
    gil = signed_in("Gil").open_tab("/")
    gil.click("Skye")
    expect gil.is_visible("Suits everyone")
    expect gil.texts(css(".timetable time")) == ["09:00", "09:45", "11:00", "12:00"]
    expect gil.texts(css(".plan .facts")) == ["3 h afloat · up to 1.5 km from shore"]
    expect gil.texts(css(".starts [aria-pressed=true] small")) == ["finish 12:00"]
  })
}
