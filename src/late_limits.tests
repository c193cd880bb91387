// Limits that are sent from a screen that's behind.
import tasks
import test_tabs { BrowserTab, css }
import server/scenarios { wait }
import ../share/paddling { Limits }
import ./club { at, bold, careful, Club }
import ./main { play }
import ./screens { click_all, reconnect }

with scenarios

fn send(tab: BrowserTab, wind: Int) {
  if tab.is_visible("Change my limits") { tab.click("Change my limits") }
  tab.click("{wind} kn")
  tab.click("Send my limits")
}

fn was_refused(tab: BrowserTab) -> Bool { tab.is_visible(css(".form-error")) }

test "bolder limits that arrive late don't replace ones that were sent again" with test_tabs {
  play(() => {
    club = Club.at_breakfast()
    (phone, laptop) = club.devices(club.ann)
    others = [club.gil, club.bo].map(it => club.day(it, :today))
    phone.set_network(:offline)
    send(phone, 35)
    send(laptop, 10)
    reconnect(phone)
    expect club.day(club.ann, :today).own_answer?.limits == careful
    expect phone.has_text(css(".form-error"), "Your limits weren't saved")
    expect club.starts(:today) == ["Harbor 8 9"]
    expect [club.gil, club.bo].map(it => club.day(it, :today)) == others

    phone.click("Send my limits")
    expect phone.is_visible("Your limits are in") and not was_refused(phone)
    expect club.starts(:today) == ["Harbor 8 9 10 11"]
  })
}

test "she's told the same if the other device changed a figure, and can send again" with test_tabs {
  play(() => {
    club = Club.at_breakfast()
    phone = club.screen(club.ann, :today)
    phone.set_network(:offline)
    send(phone, 35)
    club.answer(club.ann, Limits { ..careful, wind: 8 }, when: :today)
    reconnect(phone)
    expect phone.has_text(css(".form-error"), "Your limits weren't saved")
    expect club.starts(:today) == ["Harbor 8"]
    phone.click("Keep mine")
    phone.click("Send my limits")
    expect club.day(club.ann, :today).own_answer?.limits == Limits { ..careful, wind: 35 }
  })
}

test "she's told even if she has gone on to the other day" with test_tabs {
  play(() => {
    club = Club.at_breakfast()
    phone = club.screen(club.ann, :today)
    phone.set_network(:offline)
    send(phone, 35)
    phone.click("Tomorrow")
    club.answer(club.ann, careful, when: :today)
    reconnect(phone)
    expect phone.has_text(css("#notices"), "Your limits weren't saved")
    expect club.starts(:today) == ["Harbor 8 9"]
  })
}

test "limits that wait two minutes for a signal aren't saved, and can be sent again"
    with test_tabs {
  play(() => {
    club = Club.at_breakfast()
    phone = club.screen(club.ann, :today)
    phone.set_network(:offline)
    send(phone, 3)
    wait(2m)
    reconnect(phone)
    expect club.day(club.ann, :today).own_answer?.limits == careful and phone.is_checked("3 kn")
    expect phone.has_text(css(".form-error"), "The server can't be reached")
    phone.click("Send my limits")
    expect club.plan(:today) == (at(9), false) and phone.is_visible("On hold")
  })
}

type News = heard_of | for_tomorrow | from_bo | own_lost_reply

test "no other send gets her limits refused" with test_tabs {
  news = each(News.all)
  play(() => {
    club = Club.at_breakfast()
    phone = club.screen(club.ann, :today)
    click_all(phone, ["Change my limits", "8 kn"])
    if news is :for_tomorrow | :from_bo { phone.set_network(:offline) }
    match news {
      :heard_of => club.answer(club.ann, careful, when: :today)
      :for_tomorrow => club.answer(club.ann, careful, when: :tomorrow)
      :from_bo => club.answer(club.bo, bold, when: :today)
      :own_lost_reply => phone.set_network(:lost_reply(2))
    }

    wait(3s)
    phone.click("Send my limits")
    wait(10s)
    reconnect(phone)
    expect phone.is_visible("Your limits are in") and club.starts(:today) == ["Harbor 8"]
  })
}

test "of two sends at the same moment, one is saved and the other refused" {
  play(() => {
    club = Club.at_breakfast()
    sent = [careful, bold]
    racing = sent.map(limits => club.ann.new_call(club.answering(club.ann, limits, when: :today)))
    replies = simulate(only: [], () => tasks.map_index(2, i => racing[i].send()))
    expect replies.map(it => it.status()).sorted() == [200, 400]
    expect club.day(club.ann, :today).own_answer?.limits
      == sent[if replies[0].status() == 200 { 0 } else { 1 }]
  })
}

table Wind  | knots: Int {
  light     | 6
  as_before | 10
  gale      | 35
}

// The phone sends once with no signal, either before or after the laptop's sends, if it has any.
data Outage { phones: Wind, laptops: [Wind?; 2], is_phone_first: Bool }

test "a send is saved exactly when its screen knew of every other" (outages: [Outage; 2])
    with test_tabs {
  set_time_limit(5m)
  play(() => {
    club = Club.at_breakfast()
    (phone, laptop) = club.devices(club.ann)
    for outage in outages {
      elsewhere = outage.laptops.filter_map(it => it)
      phone.set_network(:offline)
      if outage.is_phone_first { send(phone, outage.phones.knots) }
      for wind in elsewhere {
        send(laptop, wind.knots)
        wait(1s)
      }

      if not outage.is_phone_first { send(phone, outage.phones.knots) }
      reconnect(phone)
      last_word = elsewhere.last() else outage.phones
      expect club.day(club.ann, :today).own_answer?.limits?.wind == last_word.knots
      expect was_refused(phone) == (not elsewhere.is_empty())
      if was_refused(phone) { phone.click("Cancel") }
      wait(1s)
    }
  })
}
