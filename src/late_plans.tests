// Picking a start or calling the plan off, from a screen that's behind.
import test_tabs { BrowserTab }
import server/scenarios { wait }
import ../share/paddling { Limits }
import ./club { at, careful, Club }
import ./main { play }

with scenarios

fn devices(club: Club) -> (BrowserTab, BrowserTab) {
  (club.screen(club.gil, :today), club.screen(club.gil, :today, device: "laptop"))
}

fn reconnect(tab: BrowserTab) {
  tab.set_network(:ok)
  wait(15s)
}

fn was_refused(tab: BrowserTab) -> Bool { tab.screen().contains("The plan has changed") }

test "calling off an older plan leaves the newer one, until he presses again" with test_tabs {
  play(() => {
    club = Club.at_breakfast()
    (phone, laptop) = devices(club)
    phone.set_network(:offline)
    laptop.click("Plan Harbor at 08:00")
    phone.click("Call it off")
    reconnect(phone)
    expect club.plan(:today) == (at(8), true) and was_refused(phone)
    phone.click("Call it off")
    expect club.plan(:today) is none and not was_refused(phone)
  })
}

test "a pick from a screen that showed no plan doesn't replace one" with test_tabs {
  play(() => {
    club = Club.at_breakfast()
    (phone, laptop) = devices(club)
    phone.click("Call it off")
    wait(3s)
    phone.set_network(:offline)
    phone.click("Plan Harbor at 08:00")
    laptop.click("Plan Harbor at 09:00")
    reconnect(phone)
    expect club.plan(:today) == (at(9), true) and was_refused(phone)
  })
}

test "a plan that has only gone on hold, or come off it, can be called off" with test_tabs {
  (shown, since) = each((10, 3), (3, 10))
  play(() => {
    club = Club.at_breakfast()
    club.answer(club.ann, Limits { ..careful, wind: shown }, when: :today)
    phone = club.screen(club.gil, :today)
    phone.set_network(:offline)
    club.answer(club.ann, Limits { ..careful, wind: since }, when: :today)
    expect club.plan(:today) == (at(9), since == 10)
    phone.click("Call it off")
    reconnect(phone)
    expect club.plan(:today) is none and not was_refused(phone)
  })
}
