// The limits that each paddler gives for a day.
import calls { Edit }
import time { Date }
import server/backend { Tx, User }
import server/private_rows { Private }
import ../share/paddling { Limits }
import ./access
import ./calendar
import ./state { Answer, State }

// The edit begins from none for a first answer. It's an Edit so that bolder limits which arrive
// late can't replace more careful ones.
export mutation send(
  user: User,
  edit db: State,
  edit tx: Tx,
  trip_id: Text,
  date: Date,
  change: Edit<Limits?>,
) -> Limits? {
  paddler = access.paddler(db, user, trip_id)
  var day = calendar.day_to_change(db, paddler, date, tx.now)
  limits = change.over(access.own_limits(db, paddler, date))
    else fail calls.invalid("Answer all three questions.")

  db.limits.put((trip_id, date, user.id), Private(user.id, Answer { limits }))
  if not day.answered.has(user.id) { day.answered.push(user.id) }
  db.days.put((trip_id, date), day)
  limits
}
