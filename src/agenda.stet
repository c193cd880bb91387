// Where today and tomorrow stand on each of someone's trips.
import server/backend { Now, User }
import ./access { Member }
import ./calendar { When }
import ./plans { PlanView }
import ./promises
import ./state { State }
import ./trips { TripSummary }

pub data Progress { plan: PlanView?, answer_count: Int, coming_count: Int, awaits_me: Bool }
pub data Agenda { trip: TripSummary, today: Progress, tomorrow: Progress }

export query mine(user: User, db: State, now: Now) -> List<Agenda> {
  claim if succeeds {
    every entry in result {
      shows_progress(db, user, entry.trip.id, :today, now, entry.today)
        and shows_progress(db, user, entry.trip.id, :tomorrow, now, entry.tomorrow)
    }
  }

  access.memberships(db, user).map(member => Agenda {
    trip: trips.summarize(db, member),
    today: progress(db, member, :today, now),
    tomorrow: progress(db, member, :tomorrow, now),
  })
}

export query today(user: User, db: State, now: Now, trip_id: Text) -> Progress {
  claim if succeeds { shows_progress(db, user, trip_id, :today, now, result) }

  progress(db, access.member(db, user, trip_id), :today, now)
}

// The user is on that trip, and its plan for that day is on exactly while it suits everyone.
spec fn shows_progress(
  db: State,
  user: User,
  trip_id: Str,
  when: When,
  now: Moment,
  shown: Progress,
) -> Bool {
  promises.is_on_trip(db, trip_id, user.id)
    and db.trips.row(trip_id) is some(trip)
    and promises.shows_the_plan(db, trip_id, trip, calendar.date_of(trip, when, now), shown.plan)
}

fn progress(db: State, member: Member, when: When, now: Moment) -> Progress {
  claim promises.shows_the_plan(
    db,
    member.trip_id,
    member.trip,
    calendar.date_of(member.trip, when, now),
    result.plan,
  )

  date = calendar.date_of(member.trip, when, now)
  day = calendar.day(db, member, date)
  coming = day.coming(member.trip)

  // Nobody is chased about today unless the group is planning it.
  is_asked = when is :tomorrow or day.was_answered()
  Progress {
    plan: plans.of_day(db, member, date),
    answer_count: coming.count(id => day.answered.has(id)),
    coming_count: coming.size,
    awaits_me: is_asked and coming.has(member.user_id) and not day.answered.has(member.user_id),
  }
}
