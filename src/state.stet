// What the server saves. Rows are held in memory, and each change is synced to a log on disk before
// the reply is sent. rules.stet says which changes are allowed.
part rules

import time { Date }
import server/members
import server/private_rows { Private }
import server/saved_state
import server/store
import ../share/paddling {
  Forecast, Hour, Leg, Limits, max_legs, max_stops, min_paddlers, MinuteOfDay, Stop, Timetable,
}
import ./roles { Role }

// A form shows the message that follows each `where`.
pub type UserName = Text
  where not it.is_blank() and it.char_count() <= 100, "Enter a name of up to 100 characters."

pub type Title = Text
  where not it.is_blank() and it.char_count() <= 60, "Enter a name of up to 60 characters."

pub const max_paddlers = 40

// How many trips one account may guide.
pub const max_trips = 20

pub data Trip {
  name: Title,
  zone: Text,  // An IANA name, which decides when tomorrow begins.
  guide: Text,
  paddlers: List<Text> = [],  // Their user ids, in the order that they joined.
  invitation: Text,           // The code in the link that lets people join.
}

pub fn Trip.includes(self, user_id: Str) -> Bool { @guide == user_id or @paddlers.has(user_id) }

pub fn Trip.without(self, paddler_id: Str) -> Trip {
  // The rules' proofs need these.
  claim every id in @paddlers { result.paddlers.has(id) == (id != paddler_id) }
  claim has_repeat(self) or not has_repeat(result)

  Trip { ..self, paddlers: @paddlers.filter(id => id != paddler_id) }
}

pub data TripIndexes {
  guide: store.Index<Text>,
  member: store.Index<Text>,
  invitation: store.Index<Text>,
}

pub TripIndexes is store.Indexes<Text, Trip> {
  fn add_keys(edit self, _id: Text, trip: Trip) {
    // The limit on trips counts by this index.
    claim @guide.has(trip.guide)

    @invitation.add_unique(trip.invitation)
    @guide.add(trip.guide)
    @member.add(trip.guide)
    for paddler in trip.paddlers { @member.add(paddler) }
  }
}

pub const max_routes = 50

pub type Legs = List<Leg> where 1 <= it.size <= max_legs, "A route has from 1 to 30 legs."
pub type Stops = List<Stop> where it.size <= max_stops, "A route can have five stops at most."

// The saved row. Stet keeps those out of requests and replies, which have `itineraries.Route`.
pub data Route { name: Title, legs: Legs, stops: Stops = [] }
  where paddling.has_legs_at_ends(legs, stops), paddling.has_legs_between(stops)

// `leaves` has a time for each stop that the route had when it was picked. It and `start` aren't
// held as one Timetable because saved plans have this shape.
pub data Plan { route_id: Text, start: Hour, leaves: List<MinuteOfDay> = [] }

pub fn Plan.new(route_id: Str, timetable: Timetable) -> Plan {
  Plan { route_id, start: timetable.start, leaves: timetable.leaves }
}

pub fn Plan.timetable(self) -> Timetable { Timetable { start: @start, leaves: @leaves } }

// One day of a trip. It holds nobody's limits.
pub data Day {
  ends: Moment,  // At midnight in the trip's time zone.
  forecast: Forecast,
  answered: List<Text> = [],  // The paddlers who have sent their limits.
  is_open: Bool = false,      // Whether the guide may see the list of routes.

  // Everyone whose limits have ever gone into that list, even if they've since left the trip.
  counted: List<Text> = [],

  // Those who were counted when it was first opened, less any who weren't coming when it closed.
  regulars: List<Text> = [],
  plan: Plan? = none,

  // It tells the plan from each earlier one, even one that had the same route and times.
  plan_number: Int = 0,

  // Whether everyone has been asked again because someone left or sat out. Opening the list clears
  // it.
  has_shrunk: Bool = false,

  // Those who have chosen not to come, even if they've since left the trip.
  sitting_out: List<Text> = [],
}

// Picking what's already the plan changes nothing.
pub fn Day.with_plan(self, plan: Plan) -> Day {
  if @plan == plan { self } else { Day { ..self, plan, plan_number: @plan_number + 1 } }
}

pub fn Day.coming(self, trip: Trip) -> List<Text> {
  trip.paddlers.filter(id => not @sitting_out.has(id))
}

// Whether anyone has answered for this day, even if they've been asked again since.
pub fn Day.was_answered(self) -> Bool {
  not @answered.is_empty() or not @counted.is_empty() or @has_shrunk
}

// Whether the list is open, and takes account of everyone who is now coming.
pub fn Day.has_list_for(self, trip: Trip) -> Bool {
  @is_open
    and trip.paddlers.count(id => not @sitting_out.has(id)) >= min_paddlers
    and trip.paddlers.all(id => @sitting_out.has(id) or (@answered.has(id) and @counted.has(id)))
}

// If the list grows, someone who was counted has grown bolder, and so was the cautious one. This is
// whether there are two who have been here for every list, and could now do that unseen.
pub fn Day.hides_bolder_limits(self, trip: Trip) -> Bool {
  @coming(trip).count(id => @regulars.has(id) and @answered.has(id)) >= min_paddlers
}

pub data DayIndexes { ends: store.Due }

pub DayIndexes is store.Indexes<(Text, Date), Day> {
  fn add_keys(edit self, _key: (Text, Date), day: Day) { @ends.add(day.ends) }
}

// What one paddler has said for one day, and how many times they've sent it. The count is as
// private as the limits, since it would show who had had second thoughts.
pub data Answer { limits: Limits, send_count: Int = 1 }

pub type State {
  // By user id. Show these to others, and not email addresses.
  pub names: store.Table<Text, UserName> = store.Table(),
  pub trips: store.Table<Text, Trip, store.InMemory, TripIndexes> = store.Table(),  // by id
  pub routes: store.Table<(Text, Text), Route> = store.Table(),  // by trip and id
  // by trip and date
  pub days: store.Table<(Text, Date), Day, store.InMemory, DayIndexes> = store.Table(),

  // By trip, date and paddler. Only access.stet can look inside these.
  pub limits: store.Table<(Text, Date, Text), Private<Answer>> = store.Table(),
}

pub State is store.Tables

pub const database = saved_state.Database<State>.new()

// Users sign in with an email address that they've shown is theirs. Their session is in a cookie.
pub const store_options: saved_state.Options = saved_state.Options {
  members: members.Options {
    token_transport: :cookie,
    names: :confirmed_emails,
    top_role: Role.admin.rank(),  // so that an admin who leaves can be removed by another
  },
}
