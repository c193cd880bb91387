// The guide's list of what suits everyone, or else what it's waiting for.
import calls
import icons { Icon }
import locale
import widgets/toasts
import ../../share/paddling { min_paddlers, Timetable }
import ../../src/days { DayView }
import ../../src/listing { ListedRoute, Listing }
import ./asking_again
import ./layout { Empty }
import ./route_parts { finish, parts_of, stop_title }
import ./route_profile { RouteFacts, RouteProfile }
import ./wording
import ../../src/plans

pub view ListingCard(trip_id: Str, day: DayView) {
  <div class="card stack">
    <h2 class="row"><Icon name={icons.route}/>"What suits everyone"</h2>
    if day.listing is some(found) {
      <OpenList trip_id={trip_id} day={day} found={found}/>
    } else {
      <ClosedList trip_id={trip_id} day={day}/>
    }
  </div>
}

const group_has_shrunk = "The group has changed, so everyone who is left is asked again."

view ClosedList(trip_id: Str, day: DayView) {
  coming = day.paddlers.filter(it => not it.is_sitting_out)
  waiting = coming.filter(it => not it.has_answered).map(it => it.name)
  reason = asking_again.reason(day)

  if coming.size < min_paddlers {
    <Empty title="It takes two paddlers">
      <p>"With only one, the list would show whose limits it had used."</p>
      if reason == :someone_went { <p>{group_has_shrunk}</p> }
      <a class="button" href="/trips/{trip_id}/group">"Invite paddlers"</a>
    </Empty>
  } else if not waiting.is_empty() {
    <Empty title="Waiting for {locale.list(waiting)}">
      <p>
        match reason {
          some(:someone_went) => "{group_has_shrunk}"
          some(
            :someone_came
          ) => "Someone has joined or is coming after all, so everyone is answering again. That way no change can be put down to the newcomer."
          none => "Nothing is listed until everyone has answered. Silence isn't a yes."
        }
      </p>
    </Empty>
  } else {
    <Empty title="Everyone has answered">
      <p>
        "Check that all who are coming have joined. If someone joins after this, everyone has to answer again."
      </p>
      <button class="primary" on.click={await Server.listing.open(trip_id, day.date)}>
        "Find routes"
      </button>
    </Empty>
  }
}

view OpenList(trip_id: Str, day: DayView, found: Listing) {
  if found.route_count == 0 {
    <Empty title="No routes to try">
      <a class="button" href="/trips/{trip_id}/routes/new">"Add a route"</a>
    </Empty>
  } else if day.forecast.all(wind => wind is none) {
    <Empty title="Waiting for the forecast">
      <p>"Enter the day's wind, and each route will be tried at each hour."</p>
    </Empty>
  } else if found.not_forecast.size == found.route_count {
    <Empty title="Not enough forecast">
      <p>"Enter the wind for more of the hours ahead, or try a shorter route."</p>
    </Empty>
  } else if found.routes.is_empty() {
    <Empty title="Nothing suits everyone">
      <p>"Try a shorter or more sheltered route, or have a good day ashore."</p>
    </Empty>
  } else {
    <p class="muted found">
      "{found.routes.size} of {found.route_count.with_noun("route", "routes")}. Pick a start to make it the plan."
    </p>
    if day.when is :today {
      <p class="muted">"Time already spent afloat today isn't counted."</p>
    }
  }
  for listed in found.routes key listed.saved.id {
    <RouteOption trip_id={trip_id} day={day} listed={listed}/>
  }
  if not found.not_forecast.is_empty() {
    <p class="alert">
      "Too few of the hours ahead have a forecast to check {locale.list(found.not_forecast, :disjunction)}."
    </p>
  }
  if found.counts_leavers {
    <p class="alert">
      "Someone has left since the list was opened. Their limits count until the day is over, so that it gives nothing away."
    </p>
  }
  if found.counts_sitters {
    <p class="alert">
      "Someone has sat out since the list was opened. Their limits count until the day is over, so that it gives nothing away."
    </p>
  }
}

view RouteOption(trip_id: Str, day: DayView, listed: ListedRoute) {
  live route = listed.saved.route
  live parts = parts_of(listed.saved.route)
  live decision = calls.deciding_on(listed.saved)

  fn choose(timetable: Timetable) {
    // allow(unchecked-edit): A plan that this screen has been brought up to date with is as shown.
    shown_plan = calls.Seen.of(day.plan?.number)
    await Server.plans.choose(trip_id, day.date, shown_plan, @decision.seen, timetable)
    toasts.show("The group can now see the plan", kind: :success)
  }

  <div class="stack option">
    <hgroup><h3>{@route.name}</h3><RouteFacts parts={@parts}/></hgroup>
    <RouteProfile parts={@parts}/>
    <div class="starts" class.with-stops={not @route.stops.is_empty()}>
      // New times make a new button, so that a press that was meant for the old ones is dropped.
      for timetable in listed.timetables key (timetable.start, copy timetable.leaves) {
        start = wording.clock(timetable.start * 60)
        times_id: HtmlName = "times-{listed.saved.id}-{timetable.start}"
        <button
          aria-label="Plan {@route.name} at {start}"
          aria-describedby={times_id}
          aria-pressed={day.plan?.saved.id == listed.saved.id and day.plan?.timetable == timetable}
          on.click={await choose(timetable)}
        >
          <strong>{start}</strong>
          <span id={times_id}>
            for i, stop in @route.stops key i {
              <small>"leave {stop_title(stop, i)} {wording.clock(timetable.leaves[i])}"</small>
            }
            <small>"finish {wording.clock(finish(@route, timetable))}"</small>
          </span>
        </button>
      }
    </div>
  </div>
}
