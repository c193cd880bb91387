// Deletes each day when it's over, so that no history of anyone's limits builds up.
import time { Date }
import server/jobs
import server/saved_state { Tx }
import ./state { database, State }

// This goes on until the server stops.
pub fn forget_past_days() {
  jobs.when_due(database, db => db.days.times(it => it.ends), forget_day)
}

fn forget_day(edit db: State, edit tx: Tx, key: (Text, Date)) {
  day = db.days.get(key) else return
  if tx.now < day.ends { return }
  db.days.remove(key)
  _ = db.limits.remove_range(:under(key))
}
