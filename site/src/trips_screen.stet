// The first screen: the trips that someone guides or paddles on, and a form to start one.
import icons { Icon }
import locale
import router
import widgets/combobox
import widgets/dialog
import ../../src/agenda { Agenda }
import ../../src/trips
import ./day_status { DayStatus, has_news }
import ./layout { Empty, Field, Shell }

view TripsScreen() at "/" in Shell {
  live my_trips = await Server.agenda.mine()
  var is_starting = false

  <header class="banner">
    <h1>"Your trips"</h1>
    <button class="primary" on.click={@is_starting = true}>
      <Icon name={icons.plus}/>
      "Start a trip"
    </button>
  </header>
  if @my_trips.is_empty() {
    <Empty title="No trips yet">
      <p>"If you're paddling, open the link from your guide. If you're the guide, start a trip."</p>
    </Empty>
  }
  <div class="cards">
    for entry in @my_trips key entry.trip.id { <TripCard entry={entry}/> }
  </div>
  if @is_starting { <NewTripDialog on.close={@is_starting = false}/> }
}

view TripCard(entry: Agenda) {
  trip = entry.trip
  guide: Text = if trip.is_guide { "you" } else { trip.guide_name }

  <a href="/trips/{trip.id}" class="card stack trip" aria-label={trip.name}>
    <h2>{trip.name}</h2>
    <p class="muted">"Guided by {guide} · {trip.paddler_count.with_noun("paddler", "paddlers")}"</p>
    if has_news(entry.today) {
      <DayStatus day_name="Today" progress={entry.today}/>
    }
    <DayStatus day_name="Tomorrow" progress={entry.tomorrow}/>
  </a>
}

view NewTripDialog(on.close) {
  var typed = ""
  live zones = Server.trips.zones(@typed.first_bytes(60))

  <dialog.Dialog aria-label="New trip" on.close={on.close()}>
    <form
      on.submit={
        // allow(unchecked-edit): The time zone is only a suggestion, and nothing is replaced.
        id = await Server.trips.start(form)
        router.push("/trips/{id}")
      }
    >
      <h2>"New trip"</h2>
      <Field label="Trip name" name="name" placeholder="Summer Isles week" required autofocus/>
      <div>
        <label>
          "Time zone where you'll paddle"
          <combobox.SearchableSelect
            name="zone"
            options={@zones.map(names => names.map(name => zone_option(name)))}
            initial={zone_option(locale.zone_name() else "UTC")}
            on.search={@typed = value}
            required
          />
        </label>
      </div>
      <footer>
        <button class="primary">"Start"</button>
        <button type="button" on.click={on.close()}>"Cancel"</button>
      </footer>
    </form>
  </dialog.Dialog>
}

fn zone_option(name: Str) -> combobox.Option {
  combobox.Option { value: name, label: name.replace("_", " ") }
}
