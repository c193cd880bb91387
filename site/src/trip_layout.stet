// Goes around the screens of one trip.
import icons { Icon }
import router
import ../../src/account
import ../../src/trips
import ./layout { Frame, Layout }

pub view TripLayout(trip_id: Text, children: view()) at "/trips/{trip_id}" in Layout {
  live name = await Server.account.my_name()
  live trip = await Server.trips.summary(trip_id)
  live section: Text = router.segments().get(2) else ""

  <title>"{@trip.name} · Slack Water"</title>
  <Frame user_name={@name}>
    view links() {
      <nav>
        <a href="/trips/{trip_id}" aria-current={if @section == "" { "page" }}>
          <Icon name={icons.sunrise}/>
          "Day"
        </a>
        <a href="/trips/{trip_id}/routes" aria-current={if @section == "routes" { "page" }}>
          <Icon name={icons.route}/>
          "Routes"
        </a>
        <a href="/trips/{trip_id}/group" aria-current={if @section == "group" { "page" }}>
          <Icon name={icons.users}/>
          "Group"
        </a>
      </nav>
    }
    children()
  </Frame>
}
