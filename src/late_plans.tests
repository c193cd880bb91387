// Picking a start or calling the plan off, from a screen that's behind.
import calls { Seen }
import tasks
import test_tabs { BrowserTab }
import server/scenarios { wait }
import ../share/paddling { Limits }
import ./club { at, careful, Club, harbor, march }
import ./itineraries { Route }
import ./main { play }
import ./plans
import ./screens { reconnect }

with scenarios

fn was_refused(tab: BrowserTab) -> Bool { tab.screen().contains("The plan has changed") }

test "calling off an older plan leaves the newer one, until he presses again" with test_tabs {
  play(() => {
    club = Club.at_breakfast()
    (phone, laptop) = club.devices(club.gil)
    phone.set_network(:offline)
    laptop.click("Plan Harbor at 08:00")
    phone.click("Call it off")
    reconnect(phone)
    expect club.plan(:today) == (at(8), true) and was_refused(phone)
    phone.click("Call it off")
    expect club.plan(:today) is none and not was_refused(phone)
  })
}

test "a pick from a screen that showed no plan doesn't replace one" with test_tabs {
  play(() => {
    club = Club.at_breakfast()
    (phone, laptop) = club.devices(club.gil)
    phone.click("Call it off")
    wait(3s)
    phone.set_network(:offline)
    phone.click("Plan Harbor at 08:00")
    laptop.click("Plan Harbor at 09:00")
    reconnect(phone)
    expect club.plan(:today) == (at(9), true) and was_refused(phone)
  })
}

test "a plan that has only gone on hold, or come off it, can be called off" with test_tabs {
  (shown, since) = each((10, 3), (3, 10))
  play(() => {
    club = Club.at_breakfast()
    club.answer(club.ann, Limits { ..careful, wind: shown }, when: :today)
    phone = club.screen(club.gil, :today)
    phone.set_network(:offline)
    club.answer(club.ann, Limits { ..careful, wind: since }, when: :today)
    expect club.plan(:today) == (at(9), since == 10)
    phone.click("Call it off")
    reconnect(phone)
    expect club.plan(:today) is none and not was_refused(phone)
  })
}

test "so can a plan whose route has been renamed" with test_tabs {
  play(() => {
    club = Club.at_breakfast()
    phone = club.screen(club.gil, :today)
    phone.set_network(:offline)
    club.reroute(Route { ..harbor, name: "Bay" })
    phone.click("Call it off")
    reconnect(phone)
    expect club.plan(:today) is none and not was_refused(phone)
  })
}

test "a plan whose route was deleted is no plan, and doesn't stop a new one" with test_tabs {
  play(() => {
    club = Club.at_breakfast()
    deleted = club.first_route()
    _ = club.add_route(Route { ..harbor, name: "Bay" })
    phone = club.screen(club.gil, :today)
    phone.set_network(:offline)
    club.gil.send(Server.itineraries.delete(club.trip, Seen.of(deleted)))
    phone.click("Plan Bay at 08:00")
    reconnect(phone)
    expect club.plan(:today) is none and was_refused(phone)
    phone.click("Plan Bay at 08:00")
    expect club.plan(:today) == (at(8), true)
  })
}

test "a plan that's been given later times is a newer one" with test_tabs {
  play(() => {
    club = Club.under_way(12h + 30m)
    club.revise([15], 12, when: :today)
    (phone, laptop) = club.devices(club.gil)
    phone.set_network(:offline)
    laptop.click("Accept these times")
    phone.click("Call it off")
    reconnect(phone)
    expect club.plan(:today) == (at(10, [960]), true) and was_refused(phone)
  })
}

test "a screen that has heard of the newer plan calls it off at one press" with test_tabs {
  play(() => {
    club = Club.at_breakfast()
    (phone, laptop) = club.devices(club.gil)
    laptop.click("Plan Harbor at 08:00")
    wait(3s)
    phone.click("Call it off")
    expect club.plan(:today) is none
  })
}

test "of a pick and a calling off at the same moment, only one is done" {
  play(() => {
    club = Club.at_breakfast()
    (shown, route) = (club.shown_plan(:today), Seen.of(club.first_route()))
    racing = [
      club.gil.new_call(Server.plans.choose(club.trip, march(2), shown, route, at(8))),
      club.gil.new_call(Server.plans.cancel(club.trip, march(2), shown)),
    ]

    statuses = simulate(only: [], () => tasks.map_index(2, i => racing[i].send().status()))
    expect statuses.sorted() == [200, 400]
    expect club.plan(:today) == if statuses[0] == 200 { some((at(8), true)) } else { none }
  })
}

// A gale at 10:00 takes the 09:00 start off the list, and holds it if it's the plan.
type Meanwhile = pick_eight | pick_nine | call_off | gale | lull

test "a late press is refused exactly when the plan isn't the one that it was made on" (
  had_plan: Bool,
  meanwhile: [Meanwhile; 3],
  is_pick: Bool,
) with test_tabs {
  set_time_limit(5m)
  play(() => {
    club = Club.at_breakfast()
    (phone, laptop) = club.devices(club.gil)
    if not had_plan { laptop.click("Call it off") }
    wait(3s)
    phone.set_network(:offline)
    var plan = if had_plan { some(9) } else { none }, has_been_replaced = false
    for step in meanwhile {
      was = plan
      match step {
        :pick_eight | :pick_nine => {
          start = if step is :pick_eight { 8 } else { 9 }
          if not laptop.is_visible("Plan Harbor at 0{start}:00") { continue }
          laptop.click("Plan Harbor at 0{start}:00")
          plan = start
        }
        :call_off => {
          if plan is not none { laptop.click("Call it off") }
          plan = none
        }
        :gale | :lull => club.revise([10], if step is :gale { 30 } else { 10 }, when: :today)
      }

      if plan != was { has_been_replaced = true }
      wait(3s)
    }

    picks = is_pick or not had_plan
    phone.click(if picks { "Plan Harbor at 08:00" } else { "Call it off" })
    reconnect(phone)
    is_behind = if had_plan { has_been_replaced } else { plan is not none }
    due = if is_behind { plan } else if picks { some(8) } else { none }
    expect club.plan(:today).map(it => Int(it.0.start)) == due
    expect was_refused(phone) == is_behind
  })
}
