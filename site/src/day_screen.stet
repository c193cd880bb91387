// A trip's main screen, for tomorrow or for today.
import locale
import widgets/tabs
import ../../src/agenda
import ../../src/calendar { When }
import ../../src/days
import ../../src/trips
import ./answers_card { AnswersCard }
import ./day_status { DayStatus, has_news }
import ./forecast_card { ForecastCard }
import ./limits_card { LimitsCard }
import ./listing_card { ListingCard }
import ./plan_card { PlanCard }
import ./trip_layout { TripLayout }

view DayScreen(trip_id: Text, edit when: When = :tomorrow) at "/trips/{trip_id}" in TripLayout {
  live trip = await Server.trips.summary(trip_id)
  live latest = await Server.days.get(trip_id, @when)
  live today = await Server.agenda.today(trip_id)

  // At midnight Tomorrow's reply is for a new date, and drawing that would start the forms over. So
  // the screen keeps the day that it last drew, while it asks for that again as Today.
  var last_drawn = @latest
  live has_passed_midnight =
    @last_drawn.when is :tomorrow and @latest.when is :tomorrow and @latest.date != @last_drawn.date
  live day = if @has_passed_midnight { @last_drawn } else { @latest }

  task stay_with_the_date {
    restart on @latest, @when

    if @has_passed_midnight { @when = :today } else { @last_drawn = @latest }
  }

  <header class="banner">
    <hgroup><h1>{locale.date(@day.date, :full)}</h1><p>{@trip.name}</p></hgroup>
  </header>

  // The screen opens on tomorrow, but in the morning it's today that people come for.
  if @when is :tomorrow and has_news(@today) {
    <div class="card row today">
      <DayStatus day_name="Today" progress={@today}/>
      <button class="small end" on.click={@when = :today}>"See today"</button>
    </div>
  }
  <tabs.Tabs id="days" aria-label="Day" items={When.all} selected={@when} on.select={@when = value}>
    view label(tab) {
      if tab is :today { "Today" } else { "Tomorrow" }
    }
  </tabs.Tabs>
  <tabs.Panel id="days" class="two-columns day" key={@day.date}>
    <div class="stack">
      if @day.plan is some(plan) { <PlanCard trip={@trip} day={@day} plan={plan}/> }
      if @day.own_answer is some(answer) {
        <LimitsCard trip_id={trip_id} day={@day} answer={answer}/>
      }
      if @trip.is_guide { <ListingCard trip_id={trip_id} day={@day}/> }
    </div>
    <div class="stack">
      <ForecastCard trip={@trip} day={@day}/>
      <AnswersCard paddlers={@day.paddlers}/>
    </div>
  </tabs.Panel>
}
