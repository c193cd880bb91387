// Who is on a trip. The guide also invites people here, and renames or deletes the trip.
import avatar { Avatar }
import browser { window }
import editing { Draft }
import icons { Icon }
import router
import widgets/dialog
import widgets/toasts
import ../../src/group { Paddler }
import ../../src/trips { TripSummary }
import ./layout { Field }
import ./trip_layout { TripLayout }

view GroupScreen(trip_id: Text) at "/trips/{trip_id}/group" in TripLayout {
  live trip = await Server.trips.summary(trip_id)
  live people = await Server.group.get(trip_id)

  <header><hgroup><h1>"Group"</h1><p>{@trip.name}</p></hgroup></header>
  <div class="two-columns">
    <div class="card stack">
      <h2>"On this trip"</h2>
      <ul class="list">
        <li>
          <Avatar name={@trip.guide_name}/>
          <div class="name">{@trip.guide_name}</div>
          <span class="badge primary">"Guide"</span>
        </li>
        for paddler in @people.paddlers { <PaddlerRow trip={@trip} paddler={paddler}/> }
      </ul>
      if @people.paddlers.is_empty() { <p class="muted">"Nobody has joined yet."</p> }
    </div>
    <div class="stack">
      if @people.invitation is some(code) {
        <InviteCard trip_id={trip_id} code={code}/>
        <SettingsCard trip={@trip}/>
      } else {
        <LeaveCard trip={@trip}/>
      }
    </div>
  </div>
}

view PaddlerRow(trip: TripSummary, paddler: Paddler) {
  fn remove() {
    detail = "Everyone may have to answer again. The invitation link will be replaced, so that they can't come back with it."
    if await dialog.confirm(
      "Remove {paddler.name}?",
      detail,
      accept: "Remove",
      is_destructive: true,
    ) {
      await Server.group.remove(trip.id, paddler.id)
    }
  }

  <li>
    <Avatar name={paddler.name}/>
    <div class="name">{paddler.name}</div>
    if paddler.is_me { <span class="badge">"You"</span> }
    if trip.is_guide {
      <button class="ghost small" aria-label="Remove {paddler.name}" on.click={await remove()}>
        "Remove"
      </button>
    }
  </li>
}

view InviteCard(trip_id: Str, code: Str) {
  var origin = ""
  live link = "{@origin}/join/{code}"

  task find_origin { @origin = window.location.origin }

  fn copy_link() {
    if await Clipboard.write(@link) {
      toasts.show("Link copied", kind: :success)
    } else {
      toasts.show("The link couldn't be copied. Select it and copy it yourself.", kind: :error)
    }
  }

  fn replace_link() {
    detail = "The old one will stop working. Those who have joined stay on the trip."
    if await dialog.confirm("Replace the link?", detail, accept: "Replace") {
      await Server.group.replace_link(trip_id)
    }
  }

  <div class="card stack">
    <h2>"Invite paddlers"</h2>
    <p class="muted">"Anyone who has this link can join."</p>
    <input aria-label="Invitation link" readonly value={@link}/>
    <div class="row">
      <button class="primary" on.click={await copy_link()}>
        <Icon name={icons.link}/>"Copy link"
      </button>
      <button class="ghost" on.click={await replace_link()}>"Replace link"</button>
    </div>
  </div>
}

view SettingsCard(trip: TripSummary) {
  var draft = Draft.of(trip.name)

  fn delete() {
    detail = "Its routes, forecasts and answers go too, for everyone."
    if await dialog.confirm("Delete {trip.name}?", detail, accept: "Delete", is_destructive: true) {
      await Server.trips.delete(trip.id)
      router.replace("/")
    }
  }

  <form
    class="card"
    edits={edit @draft}
    key={trip.id}
    on.submit={
      await Server.trips.rename(trip.id, form)
      toasts.show("Trip renamed", kind: :success)
    }
  >
    <h2>"Settings"</h2>
    <Field label="Trip name" value={edit @draft} required/>
    <p class="muted">"Times are for {trip.zone.replace("_", " ")}."</p>
    <div class="row">
      <button>"Rename"</button>
      <button type="button" class="ghost danger end" on.click={await delete()}>
        "Delete the trip"
      </button>
    </div>
  </form>
}

view LeaveCard(trip: TripSummary) {
  fn leave() {
    detail =
      "Everyone may have to answer again. You'll need a link from {trip.guide_name} to come back."
    if await dialog.confirm("Leave {trip.name}?", detail, accept: "Leave", is_destructive: true) {
      await Server.group.leave(trip.id)
      router.replace("/")
    }
  }

  <div class="card stack">
    <h2>"No longer coming?"</h2>
    <p class="muted">
      "The guide can't plan a day until every paddler on the trip has answered, or is sitting it out."
    </p>
    <div><button on.click={await leave()}>"Leave the trip"</button></div>
  </div>
}
