// The day's plan, leg by leg.
import calls
import icons { Icon }
import widgets/toasts
import ../../share/paddling { Forecast, Timetable }
import ../../src/days { DayView }
import ../../src/itineraries { Route }
import ../../src/plans { Offer, PlanView }
import ../../src/trips { TripSummary }
import ./route_parts { parts_of, times_of, title }
import ./route_profile { RouteFacts }
import ./wording

pub view PlanCard(trip: TripSummary, day: DayView, plan: PlanView) {
  route = plan.saved.route

  fn call_off() {
    // allow(unchecked-edit): A plan that this screen has been brought up to date with is as shown.
    await Server.plans.cancel(trip.id, day.date, calls.Seen.of(some(plan.number)))
  }

  <div class="card stack plan" class.on={plan.is_on}>
    <div class="row">
      <h2 class="row"><Icon name={icons.flag}/>"The plan"</h2>
      if plan.is_on {
        <span class="badge success end">"Suits everyone"</span>
      } else {
        <span class="badge warning end">"On hold"</span>
      }
    </div>
    <hgroup>
      <h3>"{route.name} at {wording.clock(plan.timetable.start * 60)}"</h3>
      <RouteFacts parts={parts_of(route)}/>
    </hgroup>
    if plan.is_on {
      <Times route={route} timetable={plan.timetable} forecast={day.forecast}/>
    } else if day.offer is some(offer) {
      <OfferToWait trip_id={trip.id} day={day} offer={offer}/>
    } else if trip.is_guide {
      <p>
        "Something has changed, and this is no longer on the list as you planned it. Don't set off on it."
      </p>
    } else {
      <p>
        "Something has changed. Wait for {trip.guide_name} to settle on a plan that suits everyone."
      </p>
    }
    if trip.is_guide {
      <div>
        <button class="small" on.click={await call_off()}>"Call it off"</button>
      </div>
    }
  </div>
}

view OfferToWait(trip_id: Str, day: DayView, offer: Offer) {
  live decision = calls.deciding_on(offer)

  fn accept() {
    await Server.plans.wait_longer(trip_id, day.date, @decision.seen)
    toasts.show("The group can now see the new times", kind: :success)
  }

  <p>
    "Something has changed, so don't go on at the times that you planned. These later ones suit everyone, and the group won't see them until you accept."
  </p>
  <Times route={offer.saved.route} timetable={offer.timetable} forecast={day.forecast}/>
  <div><button class="primary" on.click={await accept()}>"Accept these times"</button></div>
}

view Times(route: Route, timetable: Timetable, forecast: Forecast) {
  parts = parts_of(route)
  times = times_of(route, timetable)

  <ol class="timetable">
    for i, part in parts key i {
      <li class.stop={part is :stop(_)}>
        <time>{wording.clock(times[i])}</time>
        <strong>{title(parts, i)}</strong>
        <small class="muted">
          if part is :leg(leg) {
            "{wording.distance(leg.from_shore)} out"
            if peak_wind(forecast, times[i], times[i + 1]) is some(knots) {
              " · wind up to {knots} kn"
            }
          } else {
            "Ashore from {wording.clock(times[i])} to {wording.clock(times[i + 1])}"
          }
        </small>
      </li>
    }
    <li><time>{wording.clock(times[parts.size])}</time><strong>"Finish"</strong></li>
  </ol>
}

// The strongest wind between two times, which are in minutes from midnight.
fn peak_wind(forecast: Forecast, from: Int, until: Int) -> Int? {
  forecast[from / 60..until.ceil_div(60)].filter_map(wind => wind).max()
}
