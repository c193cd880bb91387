# Reviews

## 2027-01-09, at 2d7084a

**Tried**, in scenes: a lost signal or a slow reply at the day's buttons, two devices, double clicks, Cancel, a screen left open as a start passes or overnight, editing and deleting a planned route, two route editors at once, odd numbers and zone names, clock changes in eight zones, and random steps. On the built server: a stranger, repeated and simultaneous calls, a reused request key, extreme dates, the largest route and list, and a kill and restart. I found no reply that shows another paddler's limits, and no list that's wrong for the saved data.

Below, Gil guides Ann and Bo, and the names in code are from src/club.tests. "No signal" is `tab.set_network(:offline)`.

### Bugs

**1. With a poor signal, what's entered under Today is saved for tomorrow, and the other way round.** After a press on the other tab, that tab is shown as chosen, but the first day's cards stay under it, and work, until the server answers. The banner keeps the first day's date, and that's the only sign of which day will be changed.

Each case starts from `Club.under_way(9h)`: it's 09:00 on March 2, and Island at 10:00 is today's plan, in 6 kn.
- Ann has also answered for March 3. She opens the trip, loses signal, and presses "See today" or Today. She presses "Change my limits", "3 kn" and "Send my limits", and the signal returns.
  - Right: today's limit is 3 kn and the plan goes on hold, or else she's stopped from sending. The plan must suit everyone, and she has said under Today that it doesn't.
  - Seen: March 3's limit is 3 kn, and today's is still 10 kn. Her screen ends on Today, March 2, with "Suits everyone", "Your limits are in" and no notice.
- Gil opens the trip, loses signal, presses Today, enters 30 kn for 10:00 and saves. The signal returns.
  - Right: today's plan goes on hold, or he's stopped.
  - Seen: the 30 kn is saved for March 3. Today has 6 kn and "Suits everyone", with no notice.
- Ann is on Today, loses signal, and presses Tomorrow and then "I'm sitting this day out". The signal returns.
  - Right: she sits out March 3. "Sitting one day out changes no other day."
  - Seen: she sits out March 2, which puts that day's plan on hold, and is "Not yet" for March 3. Before she pressed, the screen had "Today: Island at 10:00" above the tabs, and the same plan under Tomorrow.

A slow reply is enough: with `:late_reply(20s)` on days/get, limits that were sent just after pressing Tomorrow replaced today's.

**2. Bolder limits that arrive late replace careful ones that were sent after them.** From `Club.with_list()`, where Ann has 10 kn. On her phone, with no signal, she changes that to 35 kn and sends it, and the page waits for the server. She thinks better of it, and on a second device presses "Change my limits", "10 kn" and "Send my limits", which succeeds. Then the phone's signal returns.
- Right: 10 kn stands, since it's her last word. src/answers.stet and its tests say that late, bolder limits can't replace careful ones.
- Seen: 35 kn is saved, and Harbor is now listed at 10:00 and 11:00, in 14 and 18 kn. The second device still says "Your limits are in", with the figures hidden and no notice.

**3. A route that has lost one stop and gained another still gets an offer.** From `Club.under_way(11h)`, whose plan leaves Lunch at 15:00. In the editor Gil removes Lunch, makes leg 2 last 60 minutes, and adds a stop, Pier, of 180 minutes and a third leg of 60 minutes at 400 m. He saves, and sets 12:00 to 6 kn.
- Right: no offer. The ticket and README.md say that a plan whose route has gained or lost a stop gets none, since its leaving times no longer say which stop each is for. (NOTES.md speaks only of a different *number* of stops.)
- Seen: he's offered the 10:00 start, leaving Pier at 16:00. Those times do suit everyone, so the harm is small.

### For the owner to decide
I saw each of these. All but the last two are named in README.md or NOTES.md.
- **One press can hold a plan while the group is on the water.** If Cy joins at 12:30 for the days to come, today's plan goes on hold, its times vanish from every screen, and there's no offer. It stays so even if Cy sits today out, until all who are afloat have answered again. Coming after all holds it too.
- **A rest day can show who's cautious.** With the same wind on both days, Crossing was left off today's list, which counted Cy, and was on tomorrow's, which Cy sat out. The guide has both on one screen, and "Who can see this?" doesn't warn of it.
- **With two paddlers, a guide who is one of them can read the other's limits.** Bo sent the highest limits, and forecasts of 10 and then 11 kn gave Ann's exactly.
- **In a pair, one mistaken "I'm sitting this day out" after "Find routes" stops bolder limits for that day.** Bo sat out and came back, both answered again, and Ann's bolder limits were still refused. The message says "For now", but it lasts all day.
- **A group that's a minute late leaving a stop gets no offer.** At 15:01, still at Lunch, a worse forecast left the plan on hold with nothing offered or listed, though leaving at 16:00 would have suited.
- **Deleting the plan's route removes the plan without a word,** even under way. Gil is asked only "Delete Island?", and Ann's screen then has no plan, and nothing to say that there was one.
- **A stop can move when two route editors meet.** One tab put Lunch after Sound, while another saved a new first leg. Lunch was then before Sound. The first Save is stopped with a general "this has changed", and the second saves it there.
