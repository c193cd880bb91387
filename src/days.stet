// All that one person is shown of one day.
import time { Date }
import server/backend { Now, User }
import ../share/paddling { Forecast, Limits }
import ./access { Member }
import ./account
import ./calendar { When }
import ./listing { Listing }
import ./plans { Offer, PlanView }
import ./promises
import ./state { Day, State }

pub data Answerer {
  key id: Text,
  name: Text,
  is_me: Bool,
  has_answered: Bool,
  is_sitting_out: Bool,
}

// `day_before` is what they gave for the previous day, which the form offers as a starting point.
pub data OwnAnswer {
  limits: Limits?,
  send_count: Int,
  is_sent: Bool,
  is_sitting_out: Bool,
  day_before: Limits?,
}

pub data DayView {
  when: When,
  date: Date,
  forecast: Forecast,
  paddlers: List<Answerer>,
  own_answer: OwnAnswer?,  // The guide has none.
  is_asked_again: Bool,    // Someone has closed the list by joining, or by coming after all.
  has_shrunk: Bool,        // Everyone is asked again because someone has left or sat out.
  listing: Listing?,       // Only the guide has one.
  plan: PlanView?,
  offer: Offer?,  // Only the guide has one.
}

export query get(user: User, db: State, now: Now, trip_id: Text, when: When) -> DayView {
  // Only the trip's people are answered, and each is shown the day that they asked for.
  claim succeeds == promises.is_on_trip(db, trip_id, user.id)
  claim if succeeds and db.trips.row(trip_id) is some(trip) {
    result.date == calendar.date_of(trip, when, now)
      and promises.shows_the_forecast(db, trip_id, result.date, result.forecast)
      and promises.shows_the_plan(db, trip_id, trip, result.date, result.plan)
  }

  // Those who are shown as coming are the paddlers who aren't sitting that day out.
  claim if succeeds and db.trips.row(trip_id) is some(trip) {
    result.paddlers.map(it => it.id) == trip.paddlers
      and (every it in result.paddlers {
        it.is_sitting_out == promises.is_sitting_out(db, trip_id, result.date, it.id)
      })
  }

  // The list goes to the guide alone, and is right for the day that it's shown with.
  claim if succeeds and db.trips.row(trip_id) is some(trip) {
    (result.listing is not none)
      == (user.id == trip.guide and promises.has_list(db, trip_id, trip, result.date))
  }

  claim if succeeds and db.trips.row(trip_id) is some(trip) and result.listing is some(found) {
    promises.lists_only_what_suits(db, trip_id, trip, result.date, now, found)
      and promises.lists_all_that_suits(db, trip_id, trip, result.date, now, found)
  }

  // So does the offer to wait longer.
  claim if succeeds and db.trips.row(trip_id) is some(trip) {
    if user.id == trip.guide {
      promises.shows_the_offer(db, trip_id, trip, result.date, now, result.offer)
    } else {
      result.offer is none
    }
  }

  // The only limits in it are the caller's own.
  claim if succeeds and result.own_answer is some(own) {
    own.limits == promises.saved_limits(db, trip_id, result.date, user.id)
      and own.send_count == promises.send_count(db, trip_id, result.date, user.id)
      and result.date.plus_days(-1) is some(eve)
      and own.day_before == promises.saved_limits(db, trip_id, eve, user.id)
  }

  member = access.member(db, user, trip_id)
  date = calendar.date_of(member.trip, when, now)
  day = calendar.day(db, member, date)
  DayView {
    when,
    date,
    forecast: day.forecast,
    paddlers: member.trip.paddlers.map(id => {
      Answerer {
        id,
        name: account.name_of(db, id),
        is_me: id == user.id,
        has_answered: day.answered.has(id),
        is_sitting_out: day.sitting_out.has(id),
      }
    }),
    own_answer: own_answer(db, member, date, day),
    is_asked_again: not day.is_open and not day.counted.is_empty(),
    has_shrunk: day.has_shrunk,
    listing: listing.of_day(db, member, date, now),
    plan: plans.of_day(db, member, date),
    offer: plans.offer(db, member, date, now),
  }
}

fn own_answer(db: State, member: Member, date: Date, day: Day) -> OwnAnswer? {
  if member.is_guide() { return none }
  OwnAnswer {
    limits: access.own_limits(db, member, date),
    send_count: access.own_send_count(db, member, date),
    is_sent: day.answered.has(member.user_id),
    is_sitting_out: day.sitting_out.has(member.user_id),
    day_before: access.own_limits(db, member, try date.plus_days(-1)),
  }
}
