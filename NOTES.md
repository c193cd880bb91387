# Notes

## Open questions
None.

## Rules that must always hold
Who may see and do what:
- Whoever starts a trip is its guide for good. A guide gives no limits.
- Only the guide changes the trip, its routes, its forecast and its plan, sees its invitation link,
  and sees the list of routes that suit the group, or an offer to wait longer.
- A paddler sees the trip's people, routes, forecast and plan, and their own limits. They're sent
  no timetable but the plan's.
- Nobody is put on a trip except by themselves, with its link. Only they or the guide take them off.
- Nobody is on a trip twice.
- Only a paddler's own choice sits them out of a day. Silence never does, and nor can the guide. The
  trip's other paddlers are *coming* that day.
- Sitting one day out changes no other day.
- Anyone else, including the site's staff and admins, can't tell that the trip exists.

Privacy:
- Nobody sees another paddler's limits, or is told whose limit, or which, ruled a route out. No
  screen says why a stay is long, or for whom.
- Swapping two paddlers' limits changes no time that anyone is shown.
- Nobody gives or changes limits for someone else.
- Nobody else can tell that a paddler sent their limits again.
- There's no list until every paddler who's coming has answered, and there are at least two of them.
- While a paddler is coming, a day's list counts everyone who was coming when they last answered for
  that day. So when someone leaves, is removed or sits out, answered or not, everyone answers again
  for each day that loses that paddler and hasn't counted them.
- Their going or sitting out doesn't change a day that has counted them: once limits have been
  counted, they count until that day is over. If only one paddler is coming, there's no list at all.
- Whether a paddler is asked again never depends on what anyone answered.
- If someone joins after a list was opened, or is coming after all, it closes and everyone answers
  again, so the guide never has a before and an after that only the newcomer could explain.
- A list never grows in a way that only one paddler could explain, since that would show that they
  had been the cautious one.

Safety:
- Nothing is listed, offered or shown as on unless it suits everyone who's coming that day.
- A timetable is listed, offered or shown as on only if every leg is within everyone's limits for
  wind and distance from shore for its whole duration, all its legs together are within everyone's
  time afloat, and every stay is within its range.
- An hour with no forecast never counts as calm.
- An unanswered form never counts as approval, and nor does an answer for another day.
- A plan is shown as on only while it still suits everyone.
- A plan's start and leaving times change only when the guide chooses new ones.
- Nothing is changed for a day that's over.
- What someone enters is saved only for the date that was shown when they began entering it.
- The only cards shown are those of the day that's marked as chosen, so a press changes only that
  day.
- A screen that's behind never silently undoes newer limits, a newer forecast or a newer plan.

## Other rules
- Today and tomorrow, in the trip's time zone, are the days that can be planned. A start that has
  passed isn't listed.
- A newly opened screen starts on Tomorrow. At midnight, one that shows Tomorrow stays with its
  date, now under Today, and keeps what's half entered. One that shows Today moves to the new today,
  and drops it.
- Until the chosen day has arrived, the screen says so in place of any cards. The other tab still
  has its day without a signal, and what was half entered there.
- Wind is in knots. The forecast for 09:00 covers 09:00 to 09:59, so a leg that ends at 10:00 sharp
  doesn't need the one for 10:00. A value equal to a limit is within it.
- Saving a forecast changes only the hours that were edited in that form, whose other hours follow
  what's saved. If an edited hour now has some other wind from elsewhere, the guide is shown both,
  and nothing is saved until they've chosen for each such hour.
- A route may have five stops ashore, each between two legs. A stop has an optional name, and a
  shortest and a longest stay, from 1 to 1,440 minutes. A blank longest means the shortest. A route
  that breaks these rules is refused when it's saved, with the reason.
- A timetable is a start on the hour, and a minute at which to leave each stop. A stop neither adds
  to time afloat nor resets it. Wind ashore doesn't matter, and needs no forecast.
- Time afloat is a limit on one route, and a second outing that day is counted afresh. The form says
  so, and so does a list under Today that has any start on it.
- A route, stops included, has to end by midnight, where the forecast does.
- A start is listed exactly when some timetable from it suits. It's shown with the one that leaves
  the first stop soonest, then the second, and so on.
- Picking a start saves the times shown, and is refused if the list no longer gives them. The plan
  keeps them even if earlier or later ones would suit, and is on exactly while they suit. They go
  with the route's stops in order, so it's on hold while the route has a different number of stops,
  and gets no offer. A route whose stop was swapped for another may get one.
- A pick or "Call it off" is refused if the plan isn't the one that the screen showed, and the guide
  is told that it has changed. Having no plan counts too. A plan stays the same one if it goes on
  hold or comes off it, if its route is edited, or if its own start is pressed again. One that's been
  given later times is a newer one, and so is one that was replaced or called off and picked again.
- The list gives each start's end as "finish 17:00", and the last row of a plan or an offer is
  "Finish".
- Once its start has passed, a plan on hold offers the guide the soonest timetable that suits, keeps
  the start and every leaving time that has come, and brings no other forward. A time has come from
  its first second. The legs that are over have to suit too, so their hours still need a forecast.
  Accepting makes that the plan, and is refused if it's no longer the offer.
- A paddler can sit today or tomorrow out with one button, answered or not, and come after all with
  another, until that day is over. They stay on the trip and see the forecast and the plan. Everyone
  sees "Sitting out" by their name, that day's counts leave them out, and they're never told that
  their limits are needed for it.
- Limits are refused from someone who is sitting that day out. One who comes after all has to send
  theirs, even if they had before, and their form keeps that answer.
- A day that someone is sitting out doesn't change if they leave the trip or are removed. If they
  join again, they're coming.
- An hour in which the clocks change has to be left without a forecast, and no route crosses it,
  even at a stop.
- The guide opens a day's list with a button, to say that everyone who's coming has joined. From
  then on it follows each change to the limits, routes and forecast.
- An empty list says "Waiting for the forecast" if that's wholly blank, and "Not enough forecast" if
  it covers no route from any start that's still ahead. Otherwise it says "Nothing suits everyone".
  A note names any route that the forecast doesn't cover. It covers one if some timetable has a
  forecast for every minute afloat.
- Paddlers can change their limits until the day is over, and nobody is told who did. Once counted,
  a limit can be raised only while two paddlers who are shown as having answered have been coming
  for the whole of each of that day's lists. So bolder limits may be refused after the group
  changes. A limit can always be kept or lowered.
- A guide may narrow down the group's limits by trying routes and forecasts, and may guess who was
  cautious from comparing days, or from a newcomer's arrival.
- Anyone may make an account, and two paddlers are enough. With two, each is warned that the other,
  who is named, could work out their limits, as could a guide whom the other helps. A lone paddler
  is warned that they may be counted with just one other. Either warning is above "Send my limits",
  and goes by who's coming that day. "Who can see this?" tells every paddler to check that they know
  everyone under Answers.
- Limits are refused from a screen that hadn't learned of that paddler's latest send for that day,
  even if that send changed no figure, and even if these are more careful. They're told, their form
  keeps what they chose, and they can send it again.
- Limits count for the group as it is when they arrive, even if it changed while they were on their
  way.
- When everyone is asked again, each form keeps its paddler's last answer, and the first screen
  says that limits are needed, for today too. After someone goes or sits out, the forms and the
  guide's waiting card say that the group has changed, unless nobody had answered for that day.
- The question before removing a paddler, or leaving, warns that everyone may have to answer again.
  Sitting out and coming after all ask no question. A line by the second button gives that warning,
  and so does one by the first once another paddler has answered.
- Removing a paddler replaces the invitation link, so that they can't come back with it.
- A day's forecast, plan and limits are deleted when it ends.
- A trip's time zone is chosen when it's started, and can't be changed.
- An account may guide 20 trips at most. Joined trips don't count, and one that already has more
  keeps them.
- A trip has at most 40 paddlers and 50 routes, and a route at most 30 legs.
- There's no limit on how fast an account can save.
