// A trip's main screen, for tomorrow or for today.
import locale
import widgets/tabs
import ../../src/calendar { When }
import ../../src/days
import ../../src/trips
import ./forecast_card { ForecastCard }
import ./trip_layout { TripLayout }

view DayScreen(trip_id: Text, edit when: When = :tomorrow) at "/trips/{trip_id}" in TripLayout {
  live trip = await Server.trips.summary(trip_id)
  live day = await Server.days.get(trip_id, @when)

  <header>
    <hgroup><h1>{locale.date(@day.date, :full)}</h1><p>{@trip.name}</p></hgroup>
  </header>
  <tabs.Tabs id="days" aria-label="Day" items={When.all} selected={@when} on.select={@when = value}>
    view label(tab) {
      if tab is :today { "Today" } else { "Tomorrow" }
    }
  </tabs.Tabs>
  <tabs.Panel id="days" class="stack day" key={@day.date}>
    <ForecastCard trip={@trip} day={@day}/>
  </tabs.Panel>
}
