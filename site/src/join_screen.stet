// Where an invitation link leads.
import router
import ../../src/group
import ./layout { Shell }

view JoinScreen(code: Text) at "/join/{code}" in Shell {
  live invitation = await Server.group.invitation(code)

  <title>"Join a trip"</title>
  <div class="card stack invitation">
    if @invitation.joined_id is some(trip_id) {
      <h1>"You're on {@invitation.trip_name}"</h1>
      <a class="button primary" href="/trips/{trip_id}">"Open the trip"</a>
    } else {
      <h1>"{@invitation.guide_name} has invited you to {@invitation.trip_name}"</h1>
      <p class="muted">
        "Each evening you'll say how much wind, open water and time afloat you're happy with. The group sees your name and whether you've answered. Only you see your limits."
      </p>
      <button
        class="primary"
        on.click={
          trip_id = await Server.group.join(code)
          router.replace("/trips/{trip_id}")
        }
      >
        "Join the trip"
      </button>
    }
  </div>
}
