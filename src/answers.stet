// The limits that each paddler gives for a day.
import calls { Edit, Seen }
import time { Date }
import server/backend { Tx, User }
import server/private_rows { Private }
import ../share/paddling { Limits }
import ./access
import ./calendar
import ./promises
import ./state { Answer, Day, State }

// The edit begins from none for a first answer. `seen` is how many of the caller's sends their
// screen knew of, since the figures alone don't show that the same ones were sent again.
export mutation send(
  user: User,
  edit db: State,
  edit tx: Tx,
  trip_id: Text,
  date: Date,
  seen: Seen<Int>,
  change: Edit<Limits?>,
) -> Limits? {
  // What was typed is what's saved, as the caller's answer for that day and no other.
  claim if succeeds {
    change.over(promises.saved_limits(old db, trip_id, date, user.id)) returns typed
      and typed is not none
      and promises.saved_limits(db, trip_id, date, user.id) == typed
      and db.limits.differs_only_at(old db.limits, (trip_id, date, user.id))
      and db.days.row((trip_id, date)) is some(saved)
      and saved.answered.has(user.id)
      and db.days.differs_only_at(old db.days, (trip_id, date))
  }

  // It's refused unless the screen knew of every earlier send, and no screen knows of this one yet.
  claim if succeeds {
    seen.value == promises.send_count(old db, trip_id, date, user.id)
      and promises.send_count(db, trip_id, date, user.id) == seen.value + 1
  }

  claim fails or not promises.is_sitting_out(db, trip_id, date, user.id)

  // It leaves no other trace of what was said, or of a change of mind, for a reply to give away.
  claim if succeeds and old db.days.row((trip_id, date)) is some(was) {
    answered = if was.answered.has(user.id) { was.answered } else { was.answered + [user.id] }
    db.days.row((trip_id, date)) is some(saved)
      and saved.answered == answered
      and saved == Day { ..was, answered: saved.answered }
  }

  claim if succeeds and old db.days.row((trip_id, date)) is none {
    db.days.row((trip_id, date)) is some(saved)
      and saved.answered == [user.id]
      and saved == Day { ends: saved.ends, forecast: saved.forecast, answered: saved.answered }
      and (every wind in saved.forecast { wind is none })
  }

  claim identical(db, State { ..old db, days: db.days, limits: db.limits })

  // Counted limits allow nothing new, unless either of two regulars could be the cause.
  claim if succeeds
      and old db.trips.row(trip_id) is some(trip)
      and old db.days.row((trip_id, date)) is some(was)
      and was.counted.has(user.id)
      and promises.saved_limits(old db, trip_id, date, user.id) is some(counted) {
    (result is some(sent) and promises.is_within(sent, counted))
      or trip.paddlers.count(
        id => was.regulars.has(id) and was.answered.has(id) and not was.sitting_out.has(id)
      ) >= 2
  }

  paddler = access.paddler(db, user, trip_id)
  var day = calendar.day_to_change(db, paddler, date, tx.now)
  if day.sitting_out.has(user.id) { fail calls.invalid("You're sitting this day out.") }
  send_count = access.own_send_count(db, paddler, date)
  seen.check_unchanged(send_count, message: sent_since)
  given = access.own_limits(db, paddler, date)
  limits = change.over(given) else fail calls.invalid("Answer all three questions.")
  if day.counted.has(user.id)
      and given is some(earlier)
      and is_bolder(limits, earlier)
      and not day.hides_bolder_limits(paddler.trip) {
    fail calls.invalid(
      "The group has changed, so your guide could tell that bolder limits were yours. For now, keep them as they were, or make them more careful."
    )
  }

  answer = Answer { limits, send_count: send_count + 1 }
  db.limits.put((trip_id, date, user.id), Private(user.id, answer))
  if not day.answered.has(user.id) {
    day.answered.push(user.id)
    db.days.put((trip_id, date), day)
  }

  limits
}

const sent_since = "Your limits weren't saved, because this screen hadn't heard of the last ones that you sent. Send these again if you still want them."

fn is_bolder(limits: Limits, than: Limits) -> Bool {
  limits.wind > than.wind or limits.from_shore > than.from_shore or limits.afloat > than.afloat
}
