// Time afloat is a limit on one route, and the screens have to say so.
import test_tabs { BrowserTab, css }
import server/scenarios
import ./club { Club, wait_until }
import ./main { play }

with scenarios

fn has_caveat(tab: BrowserTab) -> Bool {
  tab.is_visible("Time already spent afloat today isn't counted.")
}

test "after a morning outing, the list and the form say what's counted" with test_tabs {
  play(() => {
    club = Club.at_breakfast()
    wait_until(11h)
    club.revise([14, 15], 6, when: :today)
    gil = club.screen(club.gil, :today)
    expect gil.texts(css(".starts strong")) == ["14:00"] and has_caveat(gil)

    ann = club.screen(club.ann, :today, device: "Ann's phone")
    ann.click("Change my limits")
    expect ann.texts(css("fieldset:has([name=afloat]) small"))
      == ["All the legs of one route together. A second outing that day is counted afresh."]
  })
}
