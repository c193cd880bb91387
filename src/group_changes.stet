// What becomes of a day when those who are coming change: who has to answer again, and when its
// list closes. These rules stop the guide from comparing two lists that differ by one paddler. None
// of them looks at anyone's limits.
import time { Date }
import ./promises
import ./state { Day, State }

// One more paddler is coming, because they've joined the trip or are coming after all. `paddlers`
// were on the trip before that.
pub fn with_paddler(day: Day, paddlers: [Text], paddler_id: Str) -> Day {
  sitting_out = day.sitting_out.filter(id => id != paddler_id)
  if not day.is_open { return Day { ..day, sitting_out } }

  // If only the newcomer answered, whatever then went from the list would be their doing.
  regulars = day.regulars.filter(id => paddlers.has(id) and not day.sitting_out.has(id))
  Day { ..day, sitting_out, is_open: false, answered: [], regulars }
}

// A paddler is no longer coming, because they've left the trip, been removed or sat out.
fn without_paddler(day: Day, paddler_id: Str) -> Day {
  // Limits that were counted go on counting, and a day that a paddler was already sitting out loses
  // nobody.
  if day.counted.has(paddler_id) or day.sitting_out.has(paddler_id) { return day }
  if not day.was_answered() { return day }

  // Otherwise the guide could whittle the group down to one paddler and an accomplice.
  Day { ..day, answered: [], has_shrunk: true }
}

// To the others, sitting out is like leaving. The sitter's own answer no longer stands.
pub fn with_sitter(day: Day, paddler_id: Str) -> Day {
  rest = without_paddler(day, paddler_id)
  Day {
    ..rest,
    answered: rest.answered.filter(id => id != paddler_id),
    sitting_out: rest.sitting_out + [Text(paddler_id)],
  }
}

// Someone who was removed has left too.
pub type TripChange = joined(paddler_id: Text) | left(paddler_id: Text)

// Carries the change over to each of the trip's days that isn't over. `paddlers` were on the trip
// before it.
pub fn update_days(
  edit db: State,
  trip_id: Str,
  paddlers: [Text],
  change: TripChange,
  now: Moment,
) {
  claim if change is :left(id) { promises.asks_again_without(old db, db, trip_id, id, now) }

  // So no day keeps answers that were given in the company of a leaver whom it won't count.
  claim if change is :left(id) {
    every key: (Text, Date) {
      if key.0 == trip_id and db.days.row(key) is some(day) and now < day.ends {
        day.answered.is_empty() or day.counted.has(id) or day.sitting_out.has(id)
      }
    }
  }

  keys = db.days.keys_in(:under(trip_id))
  for done, key in keys {
    // The days so far have been updated, and no other has changed.
    invariant every any_key: (Text, Date) {
      was = (old db.days).row(any_key)
      if keys[..done].has(any_key)
          and was is some(earlier)
          and now < earlier.ends
          and after_change(earlier, paddlers, change) != earlier {
        identical(db.days.row(any_key), some(after_change(earlier, paddlers, change)))
      } else {
        identical(db.days.row(any_key), was)
      }
    }

    day = db.days.get(key) else continue
    later = after_change(day, paddlers, change)
    if now < day.ends and later != day { db.days.put(key, later) }
  }
}

fn after_change(day: Day, paddlers: [Text], change: TripChange) -> Day {
  match change {
    :joined(id) => with_paddler(day, paddlers, id)
    :left(id) => without_paddler(day, id)
  }
}
