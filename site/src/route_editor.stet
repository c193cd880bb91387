// The screens on which a guide adds a route, or edits one.
import editing { Draft }
import icons { Icon }
import router
import extra/sortable { Sortable }
import ../../share/paddling { Leg, max_legs }
import ../../src/itineraries { Route }
import ./layout { Field }
import ./route_profile { RouteFacts, RouteProfile }
import ./trip_layout { TripLayout }

view NewRoute(trip_id: Text) at "/trips/{trip_id}/routes/new" in TripLayout {
  var draft = Draft<Route>.blank().preset((edit route) => route.legs.add().id.set(0))

  <h1>"Add a route"</h1>
  <form
    class="card"
    edits={edit @draft}
    key={trip_id}
    on.submit={
      _ = await Server.itineraries.add(trip_id, form)
      form.reset()
      router.push("/trips/{trip_id}/routes")
    }
  >
    <RouteFields trip_id={trip_id} route={edit @draft}/>
  </form>
}

view EditRoute(trip_id: Text, id: Text) at "/trips/{trip_id}/routes/{id}/edit" in TripLayout {
  live saved = await Server.itineraries.to_edit(trip_id, id)
  var draft = Draft.of(@saved)

  <h1>"Edit a route"</h1>
  <form
    class="card"
    edits={edit @draft}
    key={id}
    on.submit={
      await Server.itineraries.update(trip_id, id, form)
      router.push("/trips/{trip_id}/routes")
    }
  >
    <RouteFields trip_id={trip_id} route={edit @draft}/>
  </form>
}

view RouteFields(trip_id: Str, edit route: Draft<Route>) {
  live ids = @route.legs.map(leg => leg.id.value() else 0)
  live finished_legs = @route.legs.filter_map(leg => leg.value())

  <Field label="Route name" value={edit @route.name} placeholder="Around Tanera Mòr" required/>
  <hgroup>
    <h2>"Legs"</h2>
    <p>"Give the furthest that each leg goes from shore, and allow for your slowest paddler."</p>
  </hgroup>
  <Sortable
    items={@ids}
    id={id => id}
    name={id => "Leg {(@ids.find(id) else 0) + 1}"}
    label="Legs"
    by_handle_only
    on.move={@route.legs.insert(value.to.index, @route.legs.remove(value.from.index))}
  >
    view row(id) {
      i = @ids.find(id) else return
      <LegFields
        number={i + 1}
        leg={edit @route.legs[i]}
        is_only={@ids.size == 1}
        on.remove={_ = @route.legs.remove(i)}
      />
    }
  </Sortable>
  <div>
    <button
      type="button"
      disabled={@ids.size >= max_legs}
      on.click={@route.legs.add().id.set(Random.below(1 << 50))}
    >
      <Icon name={icons.plus}/>
      "Add a leg"
    </button>
  </div>
  if not @finished_legs.is_empty() {
    <RouteProfile legs={@finished_legs}/>
    <RouteFacts legs={@finished_legs}/>
  }
  <footer>
    <button class="primary">"Save route"</button>
    <button type="button" on.click={router.push("/trips/{trip_id}/routes")}>"Cancel"</button>
  </footer>
}

view LegFields(number: Int, edit leg: Draft<Leg>, is_only: Bool, on.remove) {
  <div class="leg">
    <Field label="Leg {number}" value={edit @leg.name} placeholder="Where to (optional)"/>
    <Field
      label="Minutes"
      aria-label="Minutes for leg {number}"
      inputmode="numeric"
      value={edit @leg.minutes}
      required
    />
    <Field
      label="Meters from shore"
      aria-label="Meters from shore for leg {number}"
      inputmode="numeric"
      value={edit @leg.from_shore}
      required
    />
    <button
      type="button"
      class="ghost icon"
      aria-label="Remove leg {number}"
      disabled={is_only}
      on.click={on.remove()}
    >
      <Icon name={icons.trash_2}/>
    </button>
  </div>
}
