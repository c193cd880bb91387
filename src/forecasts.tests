import test_tabs { css }
import server/scenarios { becomes_true, wait }
import ./club { Club, march, only_the_guide, refusal, wind_from }
import ./days
import ./main { play }

with scenarios

test "the guide types in the wind, and a paddler's chart follows" with test_tabs {
  play(() => {
    club = Club()
    (gil, ann) = (club.screen(club.gil), club.screen(club.ann))
    expect gil.texts(css("h1")) == ["Tuesday, March 2, 2027"]
    expect not ann.is_visible("Enter forecast")
    gil.click("Enter forecast")
    gil.type("06:00", "0")
    gil.type("07:00", "windy")
    gil.type("09:00", "24")
    gil.click("Save forecast")
    expect gil.count(css(".field-error")) == 1
    gil.type("07:00", "12")
    gil.click("Save forecast")

    expect becomes_true(3s, () => ann.count(css(".bar")) == 3)
    expect ann.texts(css(".hour")).join(" ") == "06 07 08 09 10 11 12 13 14 15 16 17 18"
    expect ann.texts(css(".knots")).join(" ") == "0 12 – 24 – – – – – – – – –"
    expect ann.attribute(css("li:nth-child(2) > .bar"), "style") == "height: 48px;"
    ann.click("Today")
    expect ann.texts(css("h1")) == ["Monday, March 1, 2027"] and ann.count(css(".bar")) == 0
  })
}

fn first_forecast(club: Club, date: Date, forecast: Forecast) -> calls.ExportCall<()> {
  Server.forecasts.save(club.trip, date, wind_from(0, []), forecast)
}

test "only the guide gives a forecast, and only for today or tomorrow" {
  play(() => {
    (club, calm) = (Club(), wind_from(8, [5]))
    expect refusal(club.ann, first_forecast(club, march(2), calm)) == only_the_guide
    expect refusal(club.gil, first_forecast(club, march(3), calm))
      == "Only today and tomorrow can be planned."
    wait(15h)
    expect refusal(club.gil, first_forecast(club, march(1), calm)) == "That day is over."
    expect refusal(club.gil, first_forecast(club, march(each(2, 3)), calm)) == ""
  })
}

test "a forecast from a screen that's behind doesn't replace a newer one" {
  play(() => {
    club = Club()
    club.gil.send(first_forecast(club, march(2), wind_from(8, [25])))
    expect club.gil.send(first_forecast(club, march(2), wind_from(8, [5]))) fails e
      and e.code == "changed_elsewhere"
  })
}

test "tomorrow is by the trip's clocks" {
  play(() => {
    // It's Monday 09:00 in UTC, and still Sunday evening in Hawaii.
    club = Club(zone: "Pacific/Honolulu")
    expect club.ann.send(Server.days.get(club.trip, :tomorrow)).date == march(1)
    wait(1h)
    expect club.ann.send(Server.days.get(club.trip, :tomorrow)).date == march(2)
  })
}

test "the hour that the clocks skip can't be given a forecast" {
  play(() => {
    club = Club(zone: "America/New_York")
    wait(300h)
    expect refusal(club.gil, first_forecast(club, march(14), wind_from(1, [5, 5, 5])))
      == "The clocks change that day, so leave 02:00 blank."
    expect refusal(club.gil, first_forecast(club, march(14), wind_from(1, [5, none, 5]))) == ""
  })
}
