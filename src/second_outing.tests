// Time afloat is a limit on one route, and the screens have to say so.
import calls { Seen }
import test_tabs { BrowserTab, css }
import server/scenarios
import ./calendar { When }
import ./club { bold, Club, march, wait_until, wind_from }
import ./itineraries
import ./listing
import ./main { play }

with scenarios

fn has_caveat(tab: BrowserTab) -> Bool {
  tab.is_visible("Time already spent afloat today isn't counted.")
}

test "after a morning outing, the list and the form say what's counted" with test_tabs {
  play(() => {
    club = Club.at_breakfast()
    wait_until(11h)
    club.revise([14, 15], 6, when: :today)
    gil = club.screen(club.gil, :today)
    expect gil.texts(css(".starts strong")) == ["14:00"] and has_caveat(gil)

    ann = club.screen(club.ann, :today)
    ann.click("Change my limits")
    expect ann.texts(css("fieldset:has([name=afloat]) small"))
      == ["All the legs of one route together. A second outing that day is counted afresh."]
  })
}

test "with its only route deleted, today has no plan, and no word on time afloat" with test_tabs {
  play(() => {
    club = Club.at_breakfast()
    club.gil.send(Server.itineraries.delete(club.trip, Seen.of(club.first_route())))
    gil = club.screen(club.gil, :today)
    expect gil.count(css(".plan")) == 0 and not has_caveat(gil)
    expect gil.is_visible("No routes to try") and gil.is_visible("Add a route")
  })
}

type Daytime = Int where 8 <= it <= 20

test "the list says so exactly when it has a start under Today" (
  when: When,
  hour: Daytime,
  calm_from: Daytime,
  has_plan: Bool,
) with test_tabs {
  set_time_limit(5m)
  play(() => {
    club = Club.at_breakfast()
    if not has_plan { club.call_off_today() }
    club.answer(club.bo, bold)
    club.gil.send(Server.listing.open(club.trip, march(3)))
    club.set_forecast(wind_from(calm_from, [6, 6]), when: when)
    wait_until(1h * hour)
    gil = club.screen(club.gil, when)
    has_start = when is :tomorrow or hour < calm_from
    expect gil.count(css(".starts button")) == if has_start { 1 } else { 0 }
    expect has_caveat(gil) == (when is :today and has_start)
  })
}
