// The day's plan, leg by leg.
import icons { Icon }
import ../../share/paddling { Forecast, Leg, total_minutes }
import ../../src/days { DayView }
import ../../src/plans { PlanView }
import ../../src/trips { TripSummary }
import ./route_profile { leg_title, RouteFacts }
import ./wording

pub view PlanCard(trip: TripSummary, day: DayView, plan: PlanView) {
  route = plan.saved.route

  <div class="card stack plan" class.on={plan.is_on}>
    <div class="row">
      <h2 class="row"><Icon name={icons.flag}/>"The plan"</h2>
      if plan.is_on {
        <span class="badge success end">"Suits everyone"</span>
      } else {
        <span class="badge warning end">"On hold"</span>
      }
    </div>
    <hgroup>
      <h3>"{route.name} at {wording.clock(plan.start * 60)}"</h3>
      <RouteFacts legs={route.legs}/>
    </hgroup>
    if plan.is_on {
      <Timetable legs={route.legs} start={plan.start} forecast={day.forecast}/>
    } else if trip.is_guide {
      <p>"Something has changed, and this is no longer on the list. Don't set off on it."</p>
    } else {
      <p>
        "Something has changed. Wait for {trip.guide_name} to settle on a plan that suits everyone."
      </p>
    }
    if trip.is_guide {
      <div>
        <button class="small" on.click={await Server.plans.cancel(trip.id, day.date)}>
          "Call it off"
        </button>
      </div>
    }
  </div>
}

view Timetable(legs: [Leg], start: Int, forecast: Forecast) {
  <ol class="timetable">
    for i, leg in legs key i {
      begins = start * 60 + total_minutes(legs[..i])
      <li>
        <time>{wording.clock(begins)}</time>
        <strong>{leg_title(leg, i)}</strong>
        <small class="muted">
          "{wording.distance(leg.from_shore)} out"
          if peak_wind(forecast, begins, begins + leg.minutes) is some(knots) {
            " · wind up to {knots} kn"
          }
        </small>
      </li>
    }
    <li><time>{wording.clock(start * 60 + total_minutes(legs))}</time><strong>"Ashore"</strong></li>
  </ol>
}

// The strongest wind between two times, which are in minutes from midnight.
fn peak_wind(forecast: Forecast, from: Int, until: Int) -> Int? {
  forecast[from / 60..until.ceil_div(60)].filter_map(wind => wind).max()
}
