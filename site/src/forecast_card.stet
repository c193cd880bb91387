// A day's wind, and the form in which the guide types it.
import calls
import editing { Draft }
import icons { Icon }
import time { Date }
import ../../share/paddling { Forecast, hours_in_day, Knots }
import ../../src/days { DayView }
import ../../src/forecasts
import ../../src/trips { TripSummary }
import ./forecast_merge { Clash, Merge }
import ./layout { Field }
import ./wording

pub view ForecastCard(trip: TripSummary, day: DayView) {
  var is_editing = false
  live is_blank = day.forecast.all(wind => wind is none)

  <div class="card stack">
    <div class="row">
      <h2 class="row"><Icon name={icons.wind}/>"Wind forecast"</h2>
      if trip.is_guide and not @is_editing {
        <button class="small end" class.primary={@is_blank} on.click={@is_editing = true}>
          if @is_blank { "Enter forecast" } else { "Edit forecast" }
        </button>
      }
    </div>
    if @is_editing {
      <ForecastForm
        trip_id={trip.id}
        date={day.date}
        saved={day.forecast}
        on.close={@is_editing = false}
      />
    } else if @is_blank {
      <p class="muted">"There's no forecast yet. No route can be listed without one."</p>
    } else {
      <WindChart forecast={day.forecast}/>
    }
  </div>
}

view ForecastForm(trip_id: Str, date: Date, saved: Forecast, on.close) {
  var merge = Merge(saved)

  // allow(unchecked-edit): The server checks each edited hour against `merge.seen`.
  var draft = Draft.of(@merge.opened_with)
  live clashes = @merge.clashes(@draft)

  task take_in_changes {
    restart on saved

    @merge.take_in(saved, edit @draft)
  }

  fn save(typed: Forecast) {
    if not @clashes.is_empty() { fail calls.invalid("First choose which wind to keep.") }
    await Server.forecasts.save(trip_id, date, @merge.seen, typed)
    on.close()
  }

  <form edits={edit @draft} key={date} on.submit={await save(form)}>
    <p class="muted">
      "Give each hour's strongest wind, in knots. Leave the rest blank: no route is listed that would be afloat in a blank hour."
    </p>
    <div class="hours">
      for hour in 0..hours_in_day {
        <Field label={wording.clock(hour * 60)} inputmode="numeric" value={edit @draft[hour]}/>
      }
    </div>
    for clash in @clashes {
      <ClashChoice clash={clash} on.choose={@merge.settle(clash.hour, value, edit @draft)}/>
    }
    <footer>
      <button class="primary">"Save forecast"</button>
      <button type="button" on.click={on.close()}>"Cancel"</button>
    </footer>
  </form>
}

view ClashChoice(clash: Clash, on.choose: Knots?) {
  Clash { hour, mine, theirs } = clash

  <div class="alert warning stack clash" role="alert">
    <p>
      "While you were editing, {wording.clock(hour * 60)} was changed to {wind_text(theirs)} on another screen. Yours is {wind_text(mine)}."
    </p>
    <div class="row">
      <button type="button" class="small" on.click={on.choose(mine)}>"Keep mine"</button>
      <button type="button" class="small" on.click={on.choose(theirs)}>"Use theirs"</button>
    </div>
  </div>
}

fn wind_text(wind: Knots?) -> Text {
  if wind is some(knots) { "{knots} kn" } else { "blank" }
}

// It always shows the middle of the day, and any earlier or later hours that have a forecast.
view WindChart(forecast: Forecast) {
  first = min(7, forecast.find_where(wind => wind is not none) else hours_in_day)
  last = max(18, forecast.find_last_where(wind => wind is not none) else 0)
  top = max(20, forecast.filter_map(wind => wind).max() else 0)

  <ol class="chart" aria-label="Wind in knots, by hour">
    for hour in first..=last { <WindBar hour={hour} wind={forecast[hour]} top={top}/> }
  </ol>
  <small class="muted">
    "Knots, by the hour."
    if forecast[first..=last].has(none) { " A dash means that there's no forecast." }
  </small>
}

view WindBar(hour: Int, wind: Knots?, top: Int) {
  <li>
    <span class="hour">{hour.zero_pad(2)}</span>
    if wind is some(knots) {
      <span
        class="bar"
        class.fresh={knots >= 11}
        class.strong={knots >= 17}
        style.height="{knots * 96 / top}px"
      ></span>
      <span class="knots">"{knots}"</span>
    } else {
      <span class="knots muted">"–"</span>
    }
  </li>
}
