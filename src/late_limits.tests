// Limits that are sent from a screen that's behind.
import test_tabs { BrowserTab, css }
import server/scenarios { wait }
import ./club { careful, Club }
import ./main { play }

with scenarios

fn send(tab: BrowserTab, wind: Int) {
  if tab.is_visible("Change my limits") { tab.click("Change my limits") }
  tab.click("{wind} kn")
  tab.click("Send my limits")
}

fn was_refused(tab: BrowserTab) -> Bool { tab.is_visible(css(".form-error")) }

test "bolder limits that arrive late don't replace ones that were sent again" with test_tabs {
  play(() => {
    club = Club.at_breakfast()
    (phone, laptop) =
      (club.screen(club.ann, :today), club.screen(club.ann, :today, device: "laptop"))
    others = [club.gil, club.bo].map(it => club.day(it, :today))
    phone.set_network(:offline)
    send(phone, 35)
    send(laptop, 10)
    phone.set_network(:ok)
    wait(20s)
    expect club.day(club.ann, :today).own_answer?.limits == careful
    expect phone.has_text(css(".form-error"), "Your limits weren't saved")
    expect club.starts(:today) == ["Harbor 8 9"]
    expect [club.gil, club.bo].map(it => club.day(it, :today)) == others

    phone.click("Send my limits")
    expect phone.is_visible("Your limits are in") and not was_refused(phone)
    expect club.starts(:today) == ["Harbor 8 9 10 11"]
  })
}

table Wind  | knots: Int {
  light     | 6
  as_before | 10
  gale      | 35
}

// The phone sends once with no signal, either before or after the laptop's sends, if it has any.
data Outage { phones: Wind, laptops: [Wind?; 2], is_phone_first: Bool }

test "a send is saved exactly when its screen knew of every other" (outages: [Outage; 2])
    with test_tabs {
  set_time_limit(5m)
  play(() => {
    club = Club.at_breakfast()
    (phone, laptop) =
      (club.screen(club.ann, :today), club.screen(club.ann, :today, device: "laptop"))
    for outage in outages {
      elsewhere = outage.laptops.filter_map(it => it)
      phone.set_network(:offline)
      if outage.is_phone_first { send(phone, outage.phones.knots) }
      for wind in elsewhere {
        send(laptop, wind.knots)
        wait(1s)
      }

      if not outage.is_phone_first { send(phone, outage.phones.knots) }
      phone.set_network(:ok)
      wait(20s)
      last_word = elsewhere.last() else outage.phones
      expect club.day(club.ann, :today).own_answer?.limits?.wind == last_word.knots
      expect was_refused(phone) == (not elsewhere.is_empty())
      if was_refused(phone) { phone.click("Cancel") }
      wait(1s)
    }
  })
}
