// The screens on which a guide adds a route, or edits one.
import editing { Draft }
import icons { Icon }
import router
import extra/sortable { Sortable }
import ../../share/paddling { Leg, max_legs, Stop }
import ../../src/itineraries { Route }
import ./layout { Field }
import ./route_parts { Part }
import ./route_profile { RouteFacts, RouteProfile }
import ./trip_layout { TripLayout }

view NewRoute(trip_id: Text) at "/trips/{trip_id}/routes/new" in TripLayout {
  var draft = Draft<Route>.blank().preset((edit route) => route.legs.add().id.set(0))

  <h1>"Add a route"</h1>
  <form
    class="card"
    edits={edit @draft}
    key={trip_id}
    on.submit={
      _ = await Server.itineraries.add(trip_id, form)
      form.reset()
      router.push("/trips/{trip_id}/routes")
    }
  >
    <RouteFields trip_id={trip_id} route={edit @draft}/>
  </form>
}

view EditRoute(trip_id: Text, id: Text) at "/trips/{trip_id}/routes/{id}/edit" in TripLayout {
  live saved = await Server.itineraries.to_edit(trip_id, id)
  var draft = Draft.of(@saved)

  <h1>"Edit a route"</h1>
  <form
    class="card"
    edits={edit @draft}
    key={id}
    on.submit={
      await Server.itineraries.update(trip_id, id, form)
      router.push("/trips/{trip_id}/routes")
    }
  >
    <RouteFields trip_id={trip_id} route={edit @draft}/>
  </form>
}

// The editor shows a route's legs and stops as one list. `index` is among the rows of its kind.
data Row { is_stop: Bool, id: Int, index: Int }

fn rows_of(route: Draft<Route>) -> List<Row> {
  var rows = List<Row>()
  for index, leg in route.legs {
    rows.push(Row { is_stop: false, id: leg.id.value() else 0, index })
  }

  for index, stop in reverse route.stops {
    // Another tab's save can take away the leg that a stop came after.
    position = min(stop.legs_before.value() else 0, route.legs.size)
    rows.insert(position, Row { is_stop: true, id: stop.id.value() else 0, index })
  }

  rows
}

// Leaves the route with just these rows, in this order.
fn arrange(edit route: Draft<Route>, rows: [Row]) {
  (legs, stops) = (copy route.legs, copy route.stops)
  route.legs.clear()
  route.stops.clear()
  for row in rows {
    if row.is_stop {
      var stop = copy stops[row.index]
      stop.legs_before.set(route.legs.size)
      route.stops.push(stop)
    } else {
      route.legs.push(legs[row.index])
    }
  }
}

// It's none until the row has been filled in.
fn finished_part(route: Draft<Route>, row: Row) -> Part? {
  if row.is_stop {
    Part.stop(try route.stops[row.index].value())
  } else {
    Part.leg(try route.legs[row.index].value())
  }
}

view RouteFields(trip_id: Str, edit route: Draft<Route>) {
  live rows = rows_of(@route)
  live finished = @rows.filter_map(row => finished_part(@route, row))

  fn move(from: Int, to: Int) {
    var order = copy @rows
    order.insert(to, order.remove(from))
    arrange(edit @route, order)
  }

  fn remove(row: Row) { arrange(edit @route, @rows.filter(it => it != row)) }

  fn add_stop() {
    var stop = Draft<Stop>.blank()
    stop.id.set(Random.below(1 << 50))
    stop.legs_before.set(@route.legs.size)
    @route.stops.push(stop)
  }

  <Field label="Route name" value={edit @route.name} placeholder="Around Tanera Mòr" required/>
  <hgroup>
    <h2>"Legs and stops"</h2>
    <p>
      "Give the furthest that each leg goes from shore, and allow for your slowest paddler. A stop ashore goes between two legs, and can last anything from its shortest stay to its longest."
    </p>
  </hgroup>
  <Sortable
    items={@rows}
    id={row => (row.is_stop, row.id)}
    name={row => "{if row.is_stop { "Stop" } else { "Leg" }} {row.index + 1}"}
    label="Legs and stops"
    by_handle_only
    on.move={move(value.from.index, value.to.index)}
  >
    view row(row) {
      if row.is_stop {
        <StopFields
          number={row.index + 1}
          stop={edit @route.stops[row.index]}
          on.remove={remove(row)}
        />
      } else {
        <LegFields
          number={row.index + 1}
          leg={edit @route.legs[row.index]}
          is_only={@route.legs.size == 1}
          on.remove={remove(row)}
        />
      }
    }
  </Sortable>
  <div class="row">
    <button
      type="button"
      disabled={@route.legs.size >= max_legs}
      on.click={@route.legs.add().id.set(Random.below(1 << 50))}
    >
      <Icon name={icons.plus}/>
      "Add a leg"
    </button>
    <button type="button" on.click={add_stop()}><Icon name={icons.plus}/>"Add a stop"</button>
  </div>
  if not @finished.is_empty() {
    <RouteProfile parts={@finished}/>
    <RouteFacts parts={@finished}/>
  }
  <footer>
    <button class="primary">"Save route"</button>
    <button type="button" on.click={router.push("/trips/{trip_id}/routes")}>"Cancel"</button>
  </footer>
}

view LegFields(number: Int, edit leg: Draft<Leg>, is_only: Bool, on.remove) {
  <div class="leg">
    <Field label="Leg {number}" value={edit @leg.name} placeholder="Where to (optional)"/>
    <Field
      label="Minutes"
      aria-label="Minutes for leg {number}"
      inputmode="numeric"
      value={edit @leg.minutes}
      required
    />
    <Field
      label="Meters from shore"
      aria-label="Meters from shore for leg {number}"
      inputmode="numeric"
      value={edit @leg.from_shore}
      required
    />
    <button
      type="button"
      class="ghost icon"
      aria-label="Remove leg {number}"
      disabled={is_only}
      on.click={on.remove()}
    >
      <Icon name={icons.trash_2}/>
    </button>
  </div>
}

view StopFields(number: Int, edit stop: Draft<Stop>, on.remove) {
  <div class="leg stop">
    <Field label="Stop {number}" value={edit @stop.name} placeholder="Where ashore (optional)"/>
    <Field
      label="Shortest, min"
      aria-label="Shortest stay in minutes for stop {number}"
      inputmode="numeric"
      value={edit @stop.shortest}
      required
    />
    <Field
      label="Longest, min"
      aria-label="Longest stay in minutes for stop {number}"
      inputmode="numeric"
      value={edit @stop.longest}
      placeholder="The same"
    />
    <button
      type="button"
      class="ghost icon"
      aria-label="Remove stop {number}"
      on.click={on.remove()}
    >
      <Icon name={icons.trash_2}/>
    </button>
  </div>
}
