// A forecast that's edited on two devices at once.
import tasks
import test_tabs { BrowserTab, css }
import server/scenarios { wait }
import ../share/paddling { Knots }
import ./club { at, Club, march, wind_from }
import ./forecasts
import ./main { play }
import ./screens { click_all, reconnect }

with scenarios

fn open_editor(club: Club) -> BrowserTab {
  laptop = club.screen(club.gil, :today, device: "laptop")
  laptop.click("Edit forecast")
  laptop
}

fn save(tab: BrowserTab) {
  wait(3s)
  tab.click("Save forecast")
  reconnect(tab)
}

test "saving one hour's wind leaves another that was saved meanwhile" with test_tabs {
  has_signal = each(true, false)
  play(() => {
    club = Club.at_breakfast()
    laptop = open_editor(club)
    if not has_signal { laptop.set_network(:offline) }
    laptop.type("14:00", "20")
    club.revise([9], 30, when: :today)
    save(laptop)
    expect club.day(club.gil, :today).forecast == wind_from(8, [5, 30, 10, 14, 18, 25, 20])
    expect club.plan(:today) == (at(9), false) and laptop.is_visible("On hold")
  })
}

test "if both changed an hour, the saved wind stands unless he chooses his own" with test_tabs {
  (has_signal, (choice, nine)) = (each(true, false), each(("Keep mine", 9), ("Use theirs", 30)))
  play(() => {
    club = Club.at_breakfast()
    laptop = open_editor(club)
    if not has_signal { laptop.set_network(:offline) }
    laptop.type("14:00", "20")
    laptop.type("09:00", "9")
    club.revise([9], 30, when: :today)
    for _ in 0..3 {
      save(laptop)
      expect club.day(club.gil, :today).forecast == wind_from(8, [5, 30, 10, 14, 18, 25])
    }

    expect laptop.texts(css(".clash p"))
      == ["While you were editing, 09:00 was changed to 30 kn on another screen. Yours is 9 kn."]
    laptop.click(choice)
    expect laptop.value("09:00") == "{nine}" and laptop.count(css(".clash")) == 0
    save(laptop)
    expect club.day(club.gil, :today).forecast == wind_from(8, [5, nine, 10, 14, 18, 25, 20])
  })
}

test "a blank can clash too, and Cancel drops every clash" with test_tabs {
  play(() => {
    club = Club.at_breakfast()
    laptop = open_editor(club)
    laptop.type("09:00", "")
    laptop.type("10:00", "11")
    elsewhere = wind_from(8, [5, 30, none, 14, 18, 25])
    club.set_forecast(elsewhere, when: :today)
    wait(3s)
    expect laptop.texts(css(".clash p")) == [
      "While you were editing, 09:00 was changed to 30 kn on another screen. Yours is blank.",
      "While you were editing, 10:00 was changed to blank on another screen. Yours is 11 kn.",
    ]

    save(laptop)
    expect laptop.is_visible("First choose which wind to keep.")
    click_all(laptop, ["Cancel", "Edit forecast"])
    expect ["09:00", "10:00"].map(it => laptop.value(it)) == ["30", ""]
    expect laptop.count(css(".clash")) == 0 and club.day(club.gil, :today).forecast == elsewhere
  })
}

test "an open form follows the hours that he hasn't edited" with test_tabs {
  play(() => {
    club = Club.at_breakfast()
    laptop = open_editor(club)
    laptop.type("14:00", "20")
    club.set_forecast(wind_from(8, [none, 30, 10]), when: :today)
    wait(3s)
    expect ["08:00", "09:00", "10:00", "14:00"].map(it => laptop.value(it))
      == ["", "30", "10", "20"]
  })
}

test "of saves at the same moment, only a second to the same hour is refused" {
  play(() => {
    club = Club()
    typed = [wind_from(9, [30]), wind_from(9, [9]), wind_from(10, [20])]
    racing = typed.map(it => {
      club.gil.new_call(Server.forecasts.save(club.trip, march(2), wind_from(0, []), it))
    })

    statuses = simulate(only: [], () => tasks.map_index(3, i => racing[i].send().status()))
    expect statuses is [200, 400, 200] | [400, 200, 200]
    expect club.day(club.gil).forecast
      == wind_from(9, [if statuses[0] == 200 { 30 } else { 9 }, 20])
  })
}

table Wind | knots: Knots? | typed: Str {
  blank    | none          | ""
  light    | 8             | "8"
  gale     | 30            | "30"
}

// What's entered for one hour on each device, if anything, and what he'd choose if he were asked.
data Entries { laptops: Wind?, phones: Wind?, keeps_mine: Bool }

test "a save changes just the hours that were edited, and a clash only as he chooses" (
  entries: [Entries; 3],
  has_signal: Bool,
  is_phone_first: Bool,
) with test_tabs {
  set_time_limit(5m)
  hours = [9, 10, 23]
  play(() => {
    club = Club.at_breakfast()
    laptop = open_editor(club)
    at_first = copy club.day(club.gil, :today).forecast
    var phones = copy at_first
    for i, entry in entries {
      if entry.phones is some(wind) { phones[hours[i]] = wind.knots }
    }

    if not has_signal { laptop.set_network(:offline) }
    if is_phone_first { club.set_forecast(phones, when: :today) }
    wait(3s)
    shown = if is_phone_first and has_signal { phones } else { at_first }
    var due = copy phones, choices = List<Text>()
    for i, entry in entries {
      (hour, wind) = (hours[i], entry.laptops else continue)
      laptop.type("{hour.zero_pad(2)}:00", wind.typed)
      if wind.knots == shown[hour] { continue }
      is_clash = phones[hour] != shown[hour] and phones[hour] != wind.knots
      if is_clash {
        choices.push(if entry.keeps_mine { "Keep mine" } else { "Use theirs" })
      }

      if entry.keeps_mine or not is_clash { due[hour] = wind.knots }
    }

    if not is_phone_first { club.set_forecast(phones, when: :today) }
    save(laptop)
    for choice in choices {
      expect club.day(club.gil, :today).forecast == phones
      laptop.click(css(".hours + .clash button", text: choice))
      save(laptop)
    }

    expect club.day(club.gil, :today).forecast == due and not laptop.is_visible("Save forecast")
  })
}
