// What a screen does when it's left open as the day ends.
import test_server
import test_tabs { BrowserTab, css }
import server/scenarios { stored_rows, wait }
import ../share/paddling { Limits }
import ./calendar { When }
import ./club { careful, Club, wait_until, wind_from }
import ./main { play }
import ./screens { click_all, reconnect, shown_day }

with scenarios

const until_five_to_midnight = 14h + 55m

test "second thoughts that are begun before midnight go to the day they were for" with test_tabs {
  play(() => {
    (club, given) = (Club(), Limits { wind: 20, from_shore: 800, afloat: 240 })
    club.answer(club.ann, given)
    wait(until_five_to_midnight)
    ann = club.screen(club.ann)
    ann.click("Change my limits")
    ann.click("10 kn")
    wait(10m)
    expect shown_day(ann) == "Today: Tuesday, March 2, 2027" and ann.is_checked("10 kn")
    ann.click("Send my limits")
    expect club.day(club.ann, :today).own_answer?.limits == Limits { ..given, wind: 10 }
    expect club.day(club.ann, :tomorrow).own_answer?.limits is none
  })
}

test "a forecast for tomorrow lasts through midnight, and limits for today don't" with test_tabs {
  play(() => {
    club = Club()
    wait(until_five_to_midnight)
    (gil, bo) = (club.screen(club.gil), club.screen(club.bo))
    gil.click("Enter forecast")
    gil.type("08:00", "5")
    click_all(bo, ["Today", "12 kn", "800 m"])
    wait(10m)
    expect gil.is_focused("08:00")
    gil.type("09:00", "8")
    gil.click("Save forecast")
    expect club.day(club.gil, :today).forecast == wind_from(8, [5, 8])
    expect club.day(club.gil, :tomorrow).forecast == wind_from(0, [])
    expect shown_day(bo) == "Today: Tuesday, March 2, 2027" and bo.count(css("input:checked")) == 0
    expect stored_rows("limits").is_empty()
  })
}

test "limits that are sent at the stroke of midnight are shown under their date" with test_tabs {
  play(() => {
    club = Club()
    wait(until_five_to_midnight + 4m)
    ann = club.screen(club.ann)
    click_all(ann, ["10 kn", "400 m", "2 h"])
    wait(55s)
    ann.set_network(each(:late_request(8s), :lost_reply(3)))
    ann.click("Send my limits")
    wait(1m)
    expect shown_day(ann) == "Today: Tuesday, March 2, 2027"
      and ann.is_visible("Your limits are in")
    expect saved_for(club) == [2]
  })
}

test "if Today's reply is lost at midnight, each tab still has its own date" with test_tabs {
  play(() => {
    club = Club()
    wait(until_five_to_midnight + 4m)
    ann = club.screen(club.ann)
    ann.click("10 kn")
    ann.set_network(:lost_request(test_server.every_time), only: `"today"`)
    wait(70s)
    expect shown_day(ann) == "Today: Tuesday, March 2, 2027" and ann.is_checked("10 kn")
    ann.click("Tomorrow")
    expect shown_day(ann) == "Tomorrow: Wednesday, March 3, 2027"
  })
}

test "with no signal through midnight, Today waits, and then has the new date" with test_tabs {
  play(() => {
    club = Club.at_breakfast()
    wait_until(23h + 55m)
    ann = club.screen(club.ann, :tomorrow)
    ann.set_network(:offline)
    wait(10m)
    ann.click("Today")
    expect ann.is_visible("Today hasn't arrived yet")
    expect ann.has_text(css(".awaited"), "still read Wednesday, March 3, 2027 under Tomorrow.")
    reconnect(ann)
    expect shown_day(ann) == "Today: Wednesday, March 3, 2027"
    expect ann.is_visible("Your limits are in")
  })
}

type Form = limits | forecast
type Night = watched | in_a_pocket | out_of_signal | two_in_a_pocket

fn begin(tab: BrowserTab, form: Form) {
  if form is :limits { return tab.click("10 kn") }
  tab.click("Enter forecast")
  tab.type("08:00", "7")
}

fn is_begun(tab: BrowserTab, form: Form) -> Bool {
  if form is :limits { return tab.is_checked("10 kn") }
  tab.is_visible("Save forecast") and tab.value("08:00") == "7"
}

fn finish(tab: BrowserTab, form: Form) {
  if form is :forecast { return tab.click("Save forecast") }
  click_all(tab, ["400 m", "2 h", "Send my limits"])
}

// The days of March, out of today and tomorrow, for which that entry has been saved.
fn saved_for(club: Club) -> List<Int> {
  When.all
    .map(when => club.day(club.ann, when))
    .filter(day => day.own_answer?.limits == careful or day.forecast == wind_from(8, [7]))
    .map(day => Int(day.date.day))
}

fn pass(tab: BrowserTab, night: Night) {
  match night {
    :watched => wait(2m)
    :in_a_pocket | :two_in_a_pocket => {
      tab.hide()
      wait(if night is :in_a_pocket { 7h } else { 31h })
      tab.show()
    }
    :out_of_signal => {
      tab.set_network(:offline)
      wait(2m)
      tab.set_network(:ok)
    }
  }

  wait(30s)
}

test "an entry stays with its date for as long as that lasts, and goes to no other" with test_tabs {
  set_time_limit(5m)
  (form, when, night) = (each(Form.all), each(When.all), each(Night.all))
  play(() => {
    club = Club()
    wait(until_five_to_midnight + 4m)
    person = if form is :limits { club.ann } else { club.gil }
    tab = club.screen(person)
    if when is :today { tab.click("Today") }
    begin(tab, form)
    pass(tab, night)

    (begun_for, today) = (1 + Int(when), if night is :two_in_a_pocket { 3 } else { 2 })
    expect shown_day(tab).starts_with("Today") and shown_day(tab).ends_with("March {today}, 2027")
    expect is_begun(tab, form) == (begun_for == today) and saved_for(club) == []
    if begun_for == today {
      finish(tab, form)
      expect saved_for(club) == [begun_for]
    }

    // Tomorrow is a press away, with nothing entered, and it's where a new screen starts.
    tab.click("Tomorrow")
    for screen in [tab, club.screen(person)] {
      expect shown_day(screen).starts_with("Tomorrow") and not is_begun(screen, form)
      expect shown_day(screen).ends_with("March {today + 1}, 2027")
    }
  })
}

type Return = back | reload

test "nor does an entry come back under another date, after Back or a reload" with test_tabs {
  (form, when, way) = (each(Form.all), each(When.all), each(Return.all))
  play(() => {
    club = Club()
    wait(until_five_to_midnight + 4m)
    tab = club.screen(if form is :limits { club.ann } else { club.gil })
    if when is :today { tab.click("Today") }
    begin(tab, form)
    if way is :back { tab.click("Routes") }
    wait(2m)
    if way is :back { tab.back() } else { tab.reload() }
    wait(5s)
    if form is :forecast and tab.is_visible("Enter forecast") { tab.click("Enter forecast") }
    expect not is_begun(tab, form) or shown_day(tab).ends_with("March {1 + Int(when)}, 2027")
  })
}
