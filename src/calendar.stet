// Which days of a trip can be planned, and what the time is where it paddles.
import calls
import time { Date, TimeOfDay }
import tzdata
import zone { LocalTime, Zone }
import ../share/paddling { Hour, hours_in_day }
import ./access { Member }
import ./promises
import ./state { Day, State, Trip }

pub type When = today | tomorrow

fn zone_of(trip: Trip) -> Zone {
  tzdata.load(trip.zone) else panic("a trip's zone is checked when it's started")
}

fn day_after(date: Date) -> Date { date.plus_days(1) else panic("it isn't the year 9999 yet") }

pub fn date_of(trip: Trip, when: When, now: Moment) -> Date {
  today = zone_of(trip).to_local(now).date
  if when is :today { today } else { day_after(today) }
}

// What's saved for the day, or a blank one if nobody has touched it yet.
pub fn day(db: State, member: Member, date: Date) -> Day {
  db.days.get((member.trip_id, date)) else Day {
    ends: zone_of(member.trip).start_of_day(day_after(date)),
    forecast: List.filled(hours_in_day, none),
  }
}

// The same, for a mutation. A screen can be left open overnight, so it says which date it showed.
pub fn day_to_change(db: State, member: Member, date: Date, now: Moment) -> Day {
  if date > date_of(member.trip, :tomorrow, now) {
    fail calls.invalid("Only today and tomorrow can be planned.")
  }

  found = day(db, member, date)
  if now >= found.ends { fail calls.invalid("That day is over.") }
  found
}

// The first hour of the day that hasn't begun yet, which is 24 if they all have.
pub fn first_start(trip: Trip, date: Date, now: Moment) -> Int {
  claim every hour in 0..hours_in_day {
    (hour >= result) == promises.is_to_come(trip, date, hour, now)
  }

  local = zone_of(trip).to_local(now)
  if date > local.date {
    0
  } else if date == local.date {
    local.time.hour + 1
  } else {
    hours_in_day
  }
}

// Whether the trip's clocks have reached this minute of the day.
pub fn has_come(trip: Trip, date: Date, minute: Int, now: Moment) -> Bool {
  claim result == promises.has_come(trip, date, minute, now)

  local = zone_of(trip).to_local(now)
  (date, minute) <= (local.date, Int(local.time.hour) * 60 + local.time.minute)
}

// The hours of which any part is skipped or repeated, as when summer time begins or ends.
pub fn clock_changes(trip: Trip, date: Date) -> List<Hour> {
  local = zone_of(trip)
  List.filled_by(hours_in_day, hour => Hour(hour)).filter(hour => {
    [0, 59].any(minute => local.to_moment(wall_clock(date, hour, minute)) is not :unique(_))
  })
}

fn wall_clock(date: Date, hour: Hour, minute: time.MinuteOrSecond) -> LocalTime {
  LocalTime { date, time: TimeOfDay { hour, minute, second: 0, ms: 0 } }
}
