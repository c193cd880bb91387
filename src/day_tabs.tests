// Going between Today and Tomorrow with little or no signal.
import test_tabs { BrowserTab, css }
import server/scenarios { becomes_true, wait }
import ./calendar { When }
import ./club { at, bold, Club, march, wind_from }
import ./listing
import ./main { play }
import ./screens { click_all, marked_day }

with scenarios

test "Today is never marked over tomorrow's cards, and takes limits once it's come" with test_tabs {
  (button, is_offline) = (each("Today", "See today"), each(true, false))
  play(() => {
    club = Club.at_breakfast()
    ann = club.screen(club.ann, :tomorrow)
    if is_offline {
      ann.set_network(:offline)
    } else {
      ann.set_network(:late_reply(20s), only: "days/get")
    }

    ann.click(button)
    expect marked_day(ann) == "Today" and not ann.is_visible("Change my limits")
    expect ann.is_visible("Today hasn't arrived yet") and ann.texts(css("h1")) == ["Today"]

    ann.set_network(:ok)
    expect becomes_true(30s, () => ann.is_visible("Harbor at 09:00"))
    expect not ann.is_visible("Today hasn't arrived yet")
    wait(1s)
    click_all(ann, ["Change my limits", "3 kn", "Send my limits"])
    wait(30s)
    expect ann.is_visible("On hold") and club.plan(:today) == (at(9), false)
    expect club.day(club.ann, :tomorrow).own_answer?.limits?.wind == 10
  })
}

test "with no signal, Tomorrow has nothing to press, and today can still be read" with test_tabs {
  (is_guide, outage) = (each(true, false), each(1s, 10m))
  play(() => {
    club = Club.at_breakfast()
    tab = club.screen(if is_guide { club.gil } else { club.ann }, :today)
    tab.set_network(:offline)
    tab.click("Tomorrow")
    wait(outage)
    expect marked_day(tab) == "Tomorrow"
    for button in ["Call it off", "Edit forecast", "I'm sitting this day out"] {
      expect not tab.is_visible(button)
    }

    expect tab.is_visible("Tomorrow hasn't arrived yet")
    tab.click("Today")
    wait(outage)
    expect marked_day(tab) == "Today" and tab.texts(css("h1")) == ["Tuesday, March 2, 2027"]
    expect tab.is_visible("Harbor at 09:00") and not tab.is_visible("Today hasn't arrived yet")
    expect tab.texts(css(".timetable time")) == ["09:00", "10:30"]
  })
}

test "what's half entered is still there on going back from a day that never came" with test_tabs {
  play(() => {
    club = Club.at_breakfast()
    ann = club.screen(club.ann, :tomorrow)
    ann.set_network(:offline)
    click_all(ann, ["Change my limits", "3 kn", "Today", "Tomorrow"])
    expect ann.is_checked("3 kn")
  })
}

type Step = press(When) | lose_signal | slow_reply | regain_signal | wait_a_while
type Change = limits | sitting_out | forecast | calling_off | picking

fn presses(change: Change) -> List<Text> {
  match change {
    :limits => ["Change my limits", "3 kn", "Send my limits"]
    :sitting_out => ["I'm sitting this day out"]
    :forecast => ["Edit forecast", "Save forecast"]
    :calling_off => ["Call it off"]
    :picking => ["Plan Harbor at 08:00"]
  }
}

// Tomorrow gets a list and a plan too, so that both days have every button.
fn with_two_plans() -> Club {
  club = Club.at_breakfast()
  club.set_forecast(wind_from(8, [5, 5, 5, 5]))
  club.answer(club.bo, bold)
  club.gil.send(Server.listing.open(club.trip, march(3)))
  club.choose(at(10))
  club
}

// The days for which anything that Gil or Ann can change is no longer as it was.
fn changed_days(club: Club, act: fn()) -> List<When> {
  before = When.all.map(when => club.day(club.ann, when))
  act()
  When.all.filter(when => {
    (was, later) = (before[Int(when)], club.day(club.ann, when))
    (was.forecast, was.plan, was.paddlers, was.own_answer?.limits)
      != (later.forecast, later.plan, later.paddlers, later.own_answer?.limits)
  })
}

test "whatever the signal, only the marked day is shown or changed" (
  steps: [Step; 5],
  change: Change,
) with test_tabs {
  set_time_limit(5m)
  play(() => {
    club = with_two_plans()
    tab = club.screen(if change is :limits | :sitting_out { club.ann } else { club.gil }, :today)
    var chosen = When.today
    for step in steps {
      match step {
        :press(when) => {
          tab.click(if when is :today { "Today" } else { "Tomorrow" })
          chosen = when
        }
        :lose_signal => tab.set_network(:offline)
        :slow_reply => tab.set_network(:late_reply(20s), only: "days/get", optional: true)
        :regain_signal => tab.set_network(:ok)
        :wait_a_while => wait(10s)
      }

      (name, plan) = if chosen is :today { ("Today", "09:00") } else { ("Tomorrow", "10:00") }
      expect marked_day(tab) == name
      expect tab.texts(css(".plan h3"))
        == if tab.is_visible("{name} hasn't arrived yet") { [] } else { ["Harbor at {plan}"] }
    }

    wait(1s)
    can_press = tab.is_visible(presses(change)[0])
    changed = changed_days(club, () => {
      for target in presses(change) {
        if not can_press { break }
        if target == "Save forecast" { tab.type("09:00", "30") }
        tab.click(target)
      }

      tab.set_network(:ok)
      wait(1m)
    })

    expect changed == if can_press { [chosen] } else { [] }
    expect tab.is_visible("Wind forecast")
  })
}
