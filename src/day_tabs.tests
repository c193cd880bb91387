// Going between Today and Tomorrow with little or no signal.
import test_tabs { BrowserTab, css }
import server/scenarios { becomes_true, wait }
import ./club { at, Club }
import ./main { play }

with scenarios

fn marked(tab: BrowserTab) -> Text { copy tab.texts(css("[role=tab][aria-selected=true]"))[0] }

test "Today is never marked over tomorrow's cards, and takes limits once it's come" with test_tabs {
  (button, is_offline) = (each("Today", "See today"), each(true, false))
  play(() => {
    club = Club.at_breakfast()
    ann = club.screen(club.ann, :tomorrow)
    if is_offline {
      ann.set_network(:offline)
    } else {
      ann.set_network(:late_reply(20s), only: "days/get")
    }

    ann.click(button)
    expect marked(ann) == "Today" and not ann.is_visible("Change my limits")
    expect ann.is_visible("Today hasn't arrived yet") and ann.texts(css("h1")) == ["Today"]

    ann.set_network(:ok)
    expect becomes_true(30s, () => ann.is_visible("Harbor at 09:00"))
    expect not ann.is_visible("Today hasn't arrived yet")
    wait(1s)
    for target in ["Change my limits", "3 kn", "Send my limits"] { ann.click(target) }
    wait(30s)
    expect ann.is_visible("On hold") and club.plan(:today) == (at(9), false)
    expect club.day(club.ann, :tomorrow).own_answer?.limits?.wind == 10
  })
}

test "with no signal, Tomorrow has nothing to press, and today can still be read" with test_tabs {
  (is_guide, outage) = (each(true, false), each(1s, 10m))
  play(() => {
    club = Club.at_breakfast()
    tab = club.screen(if is_guide { club.gil } else { club.ann }, :today, device: "handheld")
    tab.set_network(:offline)
    tab.click("Tomorrow")
    wait(outage)
    expect marked(tab) == "Tomorrow"
    for button in ["Call it off", "Edit forecast", "I'm sitting this day out"] {
      expect not tab.is_visible(button)
    }

    expect tab.is_visible("Tomorrow hasn't arrived yet")
    tab.click("Today")
    wait(outage)
    expect marked(tab) == "Today" and tab.texts(css("h1")) == ["Tuesday, March 2, 2027"]
    expect tab.is_visible("Harbor at 09:00") and not tab.is_visible("Today hasn't arrived yet")
    expect tab.texts(css(".timetable time")) == ["09:00", "10:30"]
  })
}
