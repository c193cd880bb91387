// Limits that are sent from a screen that's behind.
import test_tabs { BrowserTab }
import server/scenarios { wait }
import ./club { careful, Club }
import ./main { play }

with scenarios

fn send(tab: BrowserTab, wind: Int) {
  if tab.is_visible("Change my limits") { tab.click("Change my limits") }
  tab.click("{wind} kn")
  tab.click("Send my limits")
}

fn was_refused(tab: BrowserTab) -> Bool { tab.screen().contains("Your limits weren't saved") }

test "bolder limits that arrive late don't replace ones that were sent again" with test_tabs {
  play(() => {
    club = Club.at_breakfast()
    (phone, laptop) =
      (club.screen(club.ann, :today), club.screen(club.ann, :today, device: "laptop"))
    others = [club.gil, club.bo].map(it => club.day(it, :today))
    phone.set_network(:offline)
    send(phone, 35)
    send(laptop, 10)
    phone.set_network(:ok)
    wait(20s)
    expect club.day(club.ann, :today).own_answer?.limits == careful and was_refused(phone)
    expect club.starts(:today) == ["Harbor 8 9"]
    expect [club.gil, club.bo].map(it => club.day(it, :today)) == others

    phone.click("Send my limits")
    expect phone.is_visible("Your limits are in") and not was_refused(phone)
    expect club.starts(:today) == ["Harbor 8 9 10 11"]
  })
}
