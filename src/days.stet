// All that one person is shown of one day.
import time { Date }
import server/backend { Now, User }
import ../share/paddling { Forecast }
import ./access
import ./calendar { When }
import ./state { State }

pub data DayView { date: Date, forecast: Forecast }

export query get(user: User, db: State, now: Now, trip_id: Text, when: When) -> DayView {
  member = access.member(db, user, trip_id)
  date = calendar.date_of(member.trip, when, now)
  day = calendar.day(db, member, date)
  DayView { date, forecast: day.forecast }
}
