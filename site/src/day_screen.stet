// A trip's main screen, for tomorrow or for today.
import locale
import widgets/tabs
import ../../src/agenda
import ../../src/calendar { When }
import ../../src/days
import ../../src/trips
import ./answers_card { AnswersCard }
import ./chosen_day { chosen_day }
import ./day_status { DayStatus, has_news }
import ./forecast_card { ForecastCard }
import ./layout { Empty }
import ./limits_card { LimitsCard }
import ./listing_card { ListingCard }
import ./plan_card { PlanCard }
import ./trip_layout { TripLayout }

view DayScreen(trip_id: Text, edit when: When = :tomorrow) at "/trips/{trip_id}" in TripLayout {
  live trip = await Server.trips.summary(trip_id)
  live latest = await Server.days.get(trip_id, @when)
  live today = await Server.agenda.today(trip_id)
  live chosen = chosen_day(@latest, @when, on.mark: @when = value)
  live day = @chosen.day

  <header class="banner">
    <hgroup>
      <h1>
        {if @chosen.has_arrived { locale.date(@day.date, :full) } else { name_of(@when) }}
      </h1>
      <p>{@trip.name}</p>
    </hgroup>
  </header>

  // The screen opens on tomorrow, but in the morning it's today that people come for.
  if @when is :tomorrow and has_news(@today) {
    <div class="card row today">
      <DayStatus day_name="Today" progress={@today}/>
      <button class="small end" on.click={@chosen.select(:today)}>"See today"</button>
    </div>
  }
  <tabs.Tabs
    id="days"
    aria-label="Day"
    items={When.all}
    selected={@when}
    on.select={@chosen.select(value)}
  >
    view label(tab) { {name_of(tab)} }
  </tabs.Tabs>
  <tabs.Panel id="days" class="day" key={@day.date}>
    if not @chosen.has_arrived {
      <div class="card awaited" role="status">
        <Empty title="{name_of(@when)} hasn't arrived yet">
          <p>
            "It will be here as soon as the signal allows. You can still read {locale.date(@day.date, :full)} under {name_of(@day.when)}."
          </p>
        </Empty>
      </div>
    }

    // They're only hidden, so that what's half entered is still there if the person goes back.
    <div class="two-columns" hidden={not @chosen.has_arrived}>
      <div class="stack">
        if @day.plan is some(plan) { <PlanCard trip={@trip} day={@day} plan={plan}/> }
        if @day.own_answer is some(answer) {
          <LimitsCard trip_id={trip_id} day={@day} answer={answer}/>
        }
        if @trip.is_guide {
          <ListingCard trip_id={trip_id} day={@day}/>
        }
      </div>
      <div class="stack">
        <ForecastCard trip={@trip} day={@day}/>
        <AnswersCard paddlers={@day.paddlers}/>
      </div>
    </div>
  </tabs.Panel>
}

table name_of(when: When) -> Str {
  :today    => "Today"
  :tomorrow => "Tomorrow"
}
