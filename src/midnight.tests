// What a screen does when it's left open as the day ends.
import test_tabs { BrowserTab, css }
import server/scenarios { wait }
import ../share/paddling { Limits }
import ./club { Club }
import ./main { play }

with scenarios

const until_five_to_midnight = 14h + 55m

// As in "Today: Monday, March 1, 2027".
fn shown_day(tab: BrowserTab) -> Text {
  "{tab.texts(css("[role=tab][aria-selected=true]"))[0]}: {tab.texts(css("h1"))[0]}"
}

test "second thoughts that are begun before midnight go to the day they were for" with test_tabs {
  play(() => {
    (club, given) = (Club(), Limits { wind: 20, from_shore: 800, afloat: 240 })
    club.answer(club.ann, given)
    wait(until_five_to_midnight)
    ann = club.ann.open_tab("/trips/{club.trip}")
    ann.click("Change my limits")
    ann.click("10 kn")
    wait(10m)
    expect shown_day(ann) == "Today: Tuesday, March 2, 2027" and ann.is_checked("10 kn")
    ann.click("Send my limits")
    expect club.day(club.ann, :today).own_answer?.limits == Limits { ..given, wind: 10 }
    expect club.day(club.ann, :tomorrow).own_answer?.limits is none
  })
}
