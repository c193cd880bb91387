# Notes

## Rules that must always hold
Who may see and do what:
- Whoever starts a trip is its guide for good. A guide gives no limits.
- Only the guide changes the trip, its routes, its forecast and its plan, sees its invitation link,
  and sees the list of routes that suit the group, or an offer to wait longer.
- A paddler sees the trip's people, routes, forecast and plan, and their own limits. They're sent
  no timetable but the plan's.
- Anyone else, including the site's staff and admins, can't tell that the trip exists.
- Nobody is put on a trip except by themselves, with its link, and nobody is on it twice. Only they
  or the guide take them off.
- Only a paddler's own choice sits them out of a day, and it changes no other day. Silence never
  does, and nor can the guide. The trip's other paddlers are *coming* that day.
- Nobody gives or changes limits for someone else.

Privacy:
- Nobody sees another paddler's limits, or is told whose limit, or which, ruled a route out or made
  a stay long. Swapping two paddlers' limits changes no time that anyone is shown.
- Nobody else can tell that a paddler sent their limits again.
- There's a list only while at least two paddlers are coming, and each of them has answered.
- Once a list has counted a paddler's limits, they count until that day is over. Their going or
  sitting out doesn't change that day.
- A day's list counts everyone who was coming when any of its paddlers last answered, and the guide
  never has a before and an after that only a newcomer could explain. So everyone answers again
  when a day loses a paddler whom it hasn't counted, whether they leave, are removed or sit out,
  answered or not. An open list closes, and everyone answers again, when someone joins or is coming
  after all. None of this depends on what anyone answered.
- A list never grows in a way that only one paddler could explain, since that would show that they
  had been the cautious one.

Safety:
- A timetable is listed, offered or shown as on only while it suits everyone who's coming that day.
  Every leg is within their limits for wind and distance from shore for its whole duration, all its
  legs together are within their time afloat, and every stay is within its range.
- An hour with no forecast never counts as calm. An unanswered form never counts as approval, and
  nor does an answer for another day.
- A plan's start and leaving times change only when the guide chooses new ones.
- Nothing is changed for a day that's over.
- The only cards shown are those of the day that's marked as chosen, and a press or an entry is
  saved only for the date that was shown when it was begun.
- A screen that's behind never silently undoes newer limits, a newer forecast or a newer plan.

## Other rules
Trips and days:
- A trip has at most 40 paddlers and 50 routes. Trips that an account has only joined don't count
  toward the 20 that it may guide, and one that already guides more keeps them.
- A trip's time zone is chosen when it's started, and can't be changed. Today and tomorrow in that
  zone are the days that can be planned. A day's forecast and plan are deleted when it ends.
- Removing a paddler replaces the invitation link, so that they can't come back with it.
- A newly opened screen starts on Tomorrow. At midnight, one that shows Tomorrow stays with its
  date, now under Today, and keeps what's half entered. One that shows Today moves to the new today,
  and drops it.
- Until the chosen day has arrived, the screen says so in place of any cards. The other tab still
  has its day without a signal, and what was half entered there.

Routes and wind:
- A route has at most 30 legs, and five stops ashore, each between two legs. A stop has an optional
  name, and a shortest and a longest stay, from 1 to 1,440 minutes. A blank longest means the
  shortest. A route that breaks these rules is refused when it's saved, with the reason.
- A timetable is a start on the hour, and a minute at which to leave each stop. A stop neither adds
  to time afloat nor resets it. Wind ashore doesn't matter, and needs no forecast.
- The forecast for 09:00 covers 09:00 to 09:59, so a leg that ends at 10:00 sharp doesn't need the
  one for 10:00. A value equal to a limit is within it.
- An open forecast form follows what's saved in the hours that haven't been edited. If an edited
  hour now has some other wind from elsewhere, the guide is shown both, and nothing is saved until
  they've chosen for each such hour.

Lists and plans:
- An empty list says "Waiting for the forecast" if that's wholly blank, and "Not enough forecast" if
  it covers no route from any start that's still ahead. Otherwise it says "Nothing suits everyone".
  A note names any route that the forecast doesn't cover. It covers one if some timetable has a
  forecast for every minute afloat.
- The list gives each start's end as "finish 17:00", and the last row of a plan or an offer is
  "Finish".
- To a screen that's behind, a plan is still the same one if it has gone on hold or come off it, if
  its route was edited, or if its own start was pressed again. One that's been given later times is
  a newer one, and so is one that was replaced or called off and picked again.
- For an offer to wait longer, a time has come from its first second. The legs that are over have to
  suit too, so their hours still need a forecast.

Answers and rest days:
- Paddlers can change their limits until the day is over, and nobody is told who did. Limits from a
  screen that's behind are refused even if they're more careful, and the form keeps what was chosen.
- With two paddlers coming, each is warned that the other, who is named, could work out their
  limits, as could a guide whom the other helps. A lone paddler is warned that they may be counted
  with just one other. Either warning is above "Send my limits". "Who can see this?" tells every
  paddler to check that they know everyone under Answers.
- A paddler can sit a day out with one button, answered or not, and come after all with another,
  until that day is over. They stay on the trip and see the forecast and the plan, and everyone sees
  "Sitting out" by their name. One who comes after all has to send limits, even if they had before.
- The question before removing a paddler, or leaving, warns that everyone may have to answer again.
  Sitting out and coming after all ask no question. A line by the second button gives that warning,
  and so does one by the first once another paddler has answered.
- Whoever has to answer again finds their last answer in the form, and the first screen says that
  their limits are needed, for today too. The forms and the guide's waiting card say why: that
  someone has joined or is coming after all, or that the group has changed, if someone went or sat
  out once anyone had answered. If both have happened since the list was last open, they say only
  that the group has changed.
