// What becomes of everyone's answers when a paddler leaves or is removed.
import test_tabs { css }
import server/scenarios { TestClient }
import ./account { joined }
import ./club { bold, careful, Club, march, refusal }
import ./listing
import ./main { play }

with scenarios

fn newcomer(club: Club, name: Str) -> TestClient {
  paddler = joined(name)
  club.let_in(paddler)
  paddler
}

test "a paddler isn't counted in a smaller group than they answered for" with test_tabs {
  play(() => {
    club = Club.with_routes()
    (cy, di) = (newcomer(club, "Cy"), newcomer(club, "Di"))
    club.answer(club.ann, careful)
    for paddler in [club.bo, cy, di] { club.answer(paddler, bold) }
    max = newcomer(club, "Max")
    club.answer(max, bold)
    for name in ["Bo", "Cy", "Di"] { club.remove(name) }

    opening = Server.listing.open(club.trip, march(2))
    expect refusal(club.gil, opening) == "Not everyone has answered yet."
    (gil, ann) = (club.gil.open_tab("/trips/{club.trip}"), club.ann.open_tab("/trips/{club.trip}"))
    expect gil.is_visible("0 of 2 in") and gil.has_text(css(".empty"), "The group has changed")
    expect ["10 kn", "400 m", "2 h"].all(choice => ann.is_checked(choice))
    expect ann.has_text(css("main"), "The group has changed")

    ann.click("Send my limits")
    expect refusal(club.gil, opening) == "Not everyone has answered yet."
    club.answer(max, bold)
    club.gil.send(opening)
    expect club.starts() == ["Harbor 8 9"]
  })
}
