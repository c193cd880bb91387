// The hourly wind that a guide types in.
import calls
import time { Date }
import server/backend { Tx, User }
import ../share/paddling { Forecast, hours_in_day }
import ./access
import ./calendar
import ./promises
import ./state { State }

// `seen` is the forecast as the guide's form knew it, so the hours that were edited are those in
// which `typed` differs. It isn't an Edit, which would be refused over a change to any other hour.
export mutation save(
  user: User,
  edit db: State,
  edit tx: Tx,
  trip_id: Text,
  date: Date,
  seen: Forecast,
  typed: Forecast,
) {
  // Each hour that was edited is saved as it was typed, even if that's blank, and no other changes.
  claim if succeeds {
    every hour in 0..hours_in_day {
      was = promises.saved_wind(old db, trip_id, date, hour)
      promises.saved_wind(db, trip_id, date, hour)
        == if typed[hour] == seen[hour] { was } else { typed[hour] }
    }
  }

  // No wind is ever replaced by a screen that didn't know of it.
  claim every hour in 0..hours_in_day {
    was = promises.saved_wind(old db, trip_id, date, hour)
    was == seen[hour] or promises.saved_wind(db, trip_id, date, hour) == was
  }

  claim promises.changes_one_day(old db, db, trip_id, date)

  guide = access.guide(db, user, trip_id)
  var day = calendar.day_to_change(db, guide, date, tx.now)
  has_clash = any hour, wind in day.forecast {
    typed[hour] != seen[hour] and wind != seen[hour] and wind != typed[hour]
  }

  if has_clash {
    fail calls.invalid("That wasn't saved, because an hour that you edited has changed since.")
      .with_code("changed_elsewhere")
  }

  day.forecast = List.filled_by(hours_in_day, hour => {
    if typed[hour] == seen[hour] { day.forecast[hour] } else { typed[hour] }
  })

  // A route across such an hour would be checked against the wrong hours' wind.
  for hour in calendar.clock_changes(guide.trip, date) {
    if day.forecast[hour] is not none {
      fail calls.invalid("The clocks change that day, so leave {hour.zero_pad(2)}:00 blank.")
    }
  }

  db.days.put((trip_id, date), day)
}
