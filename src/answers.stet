// The limits that each paddler gives for a day.
import calls { Edit }
import time { Date }
import server/backend { Tx, User }
import server/private_rows { Private }
import ../share/paddling { Limits }
import ./access
import ./calendar
import ./promises
import ./state { Answer, State }

// The edit begins from none for a first answer. It's an Edit so that bolder limits which arrive
// late can't replace more careful ones.
export mutation send(
  user: User,
  edit db: State,
  edit tx: Tx,
  trip_id: Text,
  date: Date,
  change: Edit<Limits?>,
) -> Limits? {
  // What was typed is what's saved, as the caller's answer for that day and no other.
  claim if succeeds {
    change.over(promises.saved_limits(old db, trip_id, date, user.id)) returns typed
      and typed is not none
      and promises.saved_limits(db, trip_id, date, user.id) == typed
      and db.limits.differs_only_at(old db.limits, (trip_id, date, user.id))
      and db.days.row((trip_id, date)) is some(saved)
      and saved.answered.has(user.id)
      and db.days.differs_only_at(old db.days, (trip_id, date))
  }

  paddler = access.paddler(db, user, trip_id)
  var day = calendar.day_to_change(db, paddler, date, tx.now)
  limits = change.over(access.own_limits(db, paddler, date))
    else fail calls.invalid("Answer all three questions.")

  db.limits.put((trip_id, date, user.id), Private(user.id, Answer { limits }))
  if not day.answered.has(user.id) { day.answered.push(user.id) }
  db.days.put((trip_id, date), day)
  limits
}
