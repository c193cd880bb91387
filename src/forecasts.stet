// The hourly wind that a guide types in.
import calls { Edit }
import time { Date }
import server/backend { Tx, User }
import ../share/paddling { Forecast }
import ./access
import ./calendar
import ./state { State }

export mutation save(
  user: User,
  edit db: State,
  edit tx: Tx,
  trip_id: Text,
  date: Date,
  change: Edit<Forecast>,
) -> Forecast {
  // What was typed is what's saved, so an hour that was left blank stays blank.
  claim if succeeds {
    db.days.row((trip_id, date)) is some(saved)
      and (any was: Forecast { change.over(was) returns typed and typed == saved.forecast })
  }

  guide = access.guide(db, user, trip_id)
  var day = calendar.day_to_change(db, guide, date, tx.now)
  day.forecast = change.over(day.forecast)

  // A route across such an hour would be checked against the wrong hours' wind.
  for hour in calendar.clock_changes(guide.trip, date) {
    if day.forecast[hour] is not none {
      fail calls.invalid("The clocks change that day, so leave {hour.zero_pad(2)}:00 blank.")
    }
  }

  db.days.put((trip_id, date), day)
  day.forecast
}
