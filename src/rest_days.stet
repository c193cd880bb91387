// Sitting one day out, and coming after all. For the rest of that day's group, these are like
// leaving the trip and joining it, so neither shows whose limits are whose.
import time { Date }
import server/backend { Tx, User }
import ./access
import ./calendar
import ./listing
import ./promises
import ./state { State }

// Doing it a second time changes nothing.
export mutation sit_out(user: User, edit db: State, edit tx: Tx, trip_id: Text, date: Date) {
  claim fails or promises.is_sitting_out(db, trip_id, date, user.id)
  claim promises.changes_one_day(old db, db, trip_id, date)

  paddler = access.paddler(db, user, trip_id)
  was = calendar.day_to_change(db, paddler, date, tx.now)
  if was.sitting_out.has(user.id) { return }
  var day = listing.asked_again(was, paddler.trip.paddlers, :left(user.id)) else was
  day.answered.retain(id => id != user.id)
  day.sitting_out.push(user.id)
  db.days.put((trip_id, date), day)
}

// It changes nothing for someone who is already coming.
export mutation come(user: User, edit db: State, edit tx: Tx, trip_id: Text, date: Date) {
  claim fails or not promises.is_sitting_out(db, trip_id, date, user.id)
  claim promises.changes_one_day(old db, db, trip_id, date)

  paddler = access.paddler(db, user, trip_id)
  day = calendar.day_to_change(db, paddler, date, tx.now)
  if day.sitting_out.has(user.id)
      and listing.asked_again(day, paddler.trip.paddlers, :joined(user.id)) is some(later) {
    db.days.put((trip_id, date), later)
  }
}
