// A forecast that's edited on two devices at once.
import test_tabs { BrowserTab, css }
import server/scenarios { wait }
import ./club { at, Club, wind_from }
import ./main { play }

with scenarios

fn open_editor(club: Club) -> BrowserTab {
  laptop = club.screen(club.gil, :today, device: "laptop")
  laptop.click("Edit forecast")
  laptop
}

fn save(tab: BrowserTab) {
  wait(3s)
  tab.click("Save forecast")
  tab.set_network(:ok)
  wait(20s)
}

test "saving one hour's wind leaves another that was saved meanwhile" with test_tabs {
  has_signal = each(true, false)
  play(() => {
    club = Club.at_breakfast()
    laptop = open_editor(club)
    if not has_signal { laptop.set_network(:offline) }
    laptop.type("14:00", "20")
    club.revise([9], 30, when: :today)
    save(laptop)
    if laptop.is_visible("Keep mine") {
      laptop.click("Keep mine")
      save(laptop)
    }

    expect club.day(club.gil, :today).forecast == wind_from(8, [5, 30, 10, 14, 18, 25, 20])
    expect club.plan(:today) == (at(9), false) and laptop.is_visible("On hold")
  })
}

test "if both changed an hour, the saved wind stands unless he chooses his own" with test_tabs {
  (has_signal, (choice, nine)) = (each(true, false), each(("Keep mine", 9), ("Use theirs", 30)))
  play(() => {
    club = Club.at_breakfast()
    laptop = open_editor(club)
    if not has_signal { laptop.set_network(:offline) }
    laptop.type("14:00", "20")
    laptop.type("09:00", "9")
    club.revise([9], 30, when: :today)
    for _ in 0..3 {
      save(laptop)
      expect club.day(club.gil, :today).forecast == wind_from(8, [5, 30, 10, 14, 18, 25])
    }

    expect laptop.texts(css(".clash p"))
      == ["While you were editing, 09:00 was changed to 30 kn on another screen."]
    laptop.click(choice)
    expect laptop.value("09:00") == "{nine}" and laptop.count(css(".clash")) == 0
    save(laptop)
    expect club.day(club.gil, :today).forecast == wind_from(8, [5, nine, 10, 14, 18, 25, 20])
  })
}
