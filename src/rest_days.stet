// Sitting one day out, and coming after all. group_changes.stet says what each does to the day.
import time { Date }
import server/backend { Tx, User }
import ./access
import ./calendar
import ./group_changes
import ./promises
import ./state { State }

// Doing it a second time changes nothing.
export mutation sit_out(user: User, edit db: State, edit tx: Tx, trip_id: Text, date: Date) {
  claim fails or promises.is_sitting_out(db, trip_id, date, user.id)
  claim promises.changes_one_day(old db, db, trip_id, date)

  paddler = access.paddler(db, user, trip_id)
  day = calendar.day_to_change(db, paddler, date, tx.now)
  if day.sitting_out.has(user.id) { return }
  db.days.put((trip_id, date), group_changes.with_sitter(day, user.id))
}

// It changes nothing for someone who is already coming.
export mutation come(user: User, edit db: State, edit tx: Tx, trip_id: Text, date: Date) {
  claim fails or not promises.is_sitting_out(db, trip_id, date, user.id)
  claim promises.changes_one_day(old db, db, trip_id, date)

  paddler = access.paddler(db, user, trip_id)
  day = calendar.day_to_change(db, paddler, date, tx.now)
  if not day.sitting_out.has(user.id) { return }
  db.days.put((trip_id, date), group_changes.with_paddler(day, paddler.trip.paddlers, user.id))
}
