// The proofs take these functions' word for which day it is, and for each hour's lasting an hour.
import server/backend
import server/saved_state
import ./access
import ./trips

// Between them, their clocks change at midnight, at a quarter to the hour, by half an hour and by
// two hours.
const awkward_zones: List<Text> = [
  "Europe/London",
  "America/Havana",
  "America/Nuuk",
  "America/Santiago",
  "Antarctica/Troll",
  "Australia/Lord_Howe",
  "Pacific/Chatham",
]

fn trip_in(zone_name: Str) -> (State, Member) {
  var db = State {}, tx = saved_state.fake_tx("gil", Moment.epoch())
  gil = backend.fake_user("gil")
  id = trips.start(gil, edit db, edit tx, "Skye", zone_name)
  guide = access.guide(db, gil, id)
  (db, guide)
}

// A past year, whose clock changes a newer list of zones won't move.
fn days_of_2025() -> List<Date> {
  new_year = Date { year: 2025, month: 1, day: 1 }
  List.filled_by(365, n => new_year.plus_days(n) else panic("it's in 2025"))
}

test "a day can be changed until the moment that the next becomes today" {
  (db, guide) = trip_in(each(awkward_zones))
  for date in days_of_2025() {
    ends = day(db, guide, date).ends
    expect date_of(guide.trip, :today, ends - 1ms) == date
    expect date_of(guide.trip, :tomorrow, ends - 1ms) == date_of(guide.trip, :today, ends)
    expect day_to_change(db, guide, date, ends - 1ms) succeeds
    expect day_to_change(db, guide, date, ends) fails _
  }
}

test "an hour can have a forecast exactly when it comes once, and lasts 60 minutes" {
  (_, guide) = trip_in(each(awkward_zones))
  local = zone_of(guide.trip)
  var changes = 0
  for date in days_of_2025() {
    (begins, ends) = (local.start_of_day(date), local.start_of_day(day_after(date)))
    if ends - begins == 24h { continue }
    changes += 1

    // This watches the wall clock all day, and notes the minutes that it shows in each hour.
    var shown = List.filled(hours_in_day, List<Int>())
    var moment = begins
    while moment < ends {
      clock = local.to_local(moment).time
      shown[clock.hour].push(clock.minute)
      moment += 1m
    }

    for hour in 0..hours_in_day {
      expect clock_changes(guide.trip, date).has(hour)
        == (shown[hour] != List.filled_by(60, n => n))
    }
  }

  expect changes == 2
}
