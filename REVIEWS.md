# Reviews

Bugs 1, 2 and 4 below are fixed, and so are the gaps about a second outing and "Keep mine" on a forecast. The owner has decided that bug 3 and the other gaps stay as they are, and has settled both open questions as no.

## 2027-01-09, at 2d7084a

**Tried**, in scenes: a lost signal or a slow reply at the day's buttons, two devices, double clicks, Cancel, a screen left open as a start passes or overnight, editing and deleting a planned route, two route editors at once, odd numbers and zone names, clock changes in eight zones, and random steps. On the built server: a stranger, repeated and simultaneous calls, a reused request key, extreme dates, the largest route and list, and a kill and restart. I found no reply that shows another paddler's limits, and no list that's wrong for the saved data.

Below, Gil guides Ann and Bo, and the names in code are from src/club.tests. "No signal" is `tab.set_network(:offline)`.

### Bugs

**1. With a poor signal, what's entered under Today is saved for tomorrow, and the other way round.** After a press on the other tab, that tab is shown as chosen, but the first day's cards stay under it, and work, until the server answers. The banner keeps the first day's date, and that's the only sign of which day will be changed.

Each case starts from `Club.under_way(9h)`: it's 09:00 on March 2, and Island at 10:00 is today's plan, in 6 kn.
- Ann has also answered for March 3. She opens the trip, loses signal, and presses "See today" or Today. She presses "Change my limits", "3 kn" and "Send my limits", and the signal returns.
  - Right: today's limit is 3 kn and the plan goes on hold, or else she's stopped from sending. The plan must suit everyone, and she has said under Today that it doesn't.
  - Seen: March 3's limit is 3 kn, and today's is still 10 kn. Her screen ends on Today, March 2, with "Suits everyone", "Your limits are in" and no notice.
- Gil opens the trip, loses signal, presses Today, enters 30 kn for 10:00 and saves. The signal returns.
  - Right: today's plan goes on hold, or he's stopped.
  - Seen: the 30 kn is saved for March 3. Today has 6 kn and "Suits everyone", with no notice.
- Ann is on Today, loses signal, and presses Tomorrow and then "I'm sitting this day out". The signal returns.
  - Right: she sits out March 3. "Sitting one day out changes no other day."
  - Seen: she sits out March 2, which puts that day's plan on hold, and is "Not yet" for March 3. Before she pressed, the screen had "Today: Island at 10:00" above the tabs, and the same plan under Tomorrow.

A slow reply is enough: with `:late_reply(20s)` on days/get, limits that were sent just after pressing Tomorrow replaced today's.

**2. Bolder limits that arrive late replace careful ones that were sent after them.** From `Club.with_list()`, where Ann has 10 kn. On her phone, with no signal, she changes that to 35 kn and sends it, and the page waits for the server. She thinks better of it, and on a second device presses "Change my limits", "10 kn" and "Send my limits", which succeeds. Then the phone's signal returns.
- Right: 10 kn stands, since it's her last word. src/answers.stet and its tests say that late, bolder limits can't replace careful ones.
- Seen: 35 kn is saved, and Harbor is now listed at 10:00 and 11:00, in 14 and 18 kn. The second device still says "Your limits are in", with the figures hidden and no notice.

**3. A route that has lost one stop and gained another still gets an offer.** From `Club.under_way(11h)`, whose plan leaves Lunch at 15:00. In the editor Gil removes Lunch, makes leg 2 last 60 minutes, and adds a stop, Pier, of 180 minutes and a third leg of 60 minutes at 400 m. He saves, and sets 12:00 to 6 kn.
- Right: no offer. The ticket and README.md say that a plan whose route has gained or lost a stop gets none, since its leaving times no longer say which stop each is for. (NOTES.md speaks only of a different *number* of stops.)
- Seen: he's offered the 10:00 start, leaving Pier at 16:00. Those times do suit everyone, so the harm is small.

### For the owner to decide
I saw each of these. All but the last two are named in README.md or NOTES.md.
- **One press can hold a plan while the group is on the water.** If Cy joins at 12:30 for the days to come, today's plan goes on hold, its times vanish from every screen, and there's no offer. It stays so even if Cy sits today out, until all who are afloat have answered again. Coming after all holds it too.
- **A rest day can show who's cautious.** With the same wind on both days, Crossing was left off today's list, which counted Cy, and was on tomorrow's, which Cy sat out. The guide has both on one screen, and "Who can see this?" doesn't warn of it.
- **With two paddlers, a guide who is one of them can read the other's limits.** Bo sent the highest limits, and forecasts of 10 and then 11 kn gave Ann's exactly.
- **In a pair, one mistaken "I'm sitting this day out" after "Find routes" stops bolder limits for that day.** Bo sat out and came back, both answered again, and Ann's bolder limits were still refused. The message says "For now", but it lasts all day.
- **A group that's a minute late leaving a stop gets no offer.** At 15:01, still at Lunch, a worse forecast left the plan on hold with nothing offered or listed, though leaving at 16:00 would have suited.
- **Deleting the plan's route removes the plan without a word,** even under way. Gil is asked only "Delete Island?", and Ann's screen then has no plan, and nothing to say that there was one.
- **A stop can move when two route editors meet.** One tab put Lunch after Sound, while another saved a new first leg. Lunch was then before Sound. The first Save is stopped with a general "this has changed", and the second saves it there.

## 2027-01-09, a second review, at fe7c65f

**Tried** what the first didn't. In Chromium, on the built server: presses before the script has come, a reload or Back with a form half filled in, and a shared phone (signing out and in as someone else, with Back and a second tab). In scenes: calling off or replacing a plan, two forecast editors, two limits forms, a long outage, signing out or reloading with a save on its way, a disabled account, staff inviting an address that's taken, odd and repeated names, four other languages and zones, and pictures at a phone's width. I found no screen that shows another paddler's limits, and no list that's wrong for the saved data.

### Bugs

**4. "Call it off" removes a newer plan than the one it was pressed on.** From `Club.with_list()`, with Harbor at 08:00 as the plan. At 07:00 on March 2, Gil has Today open on a phone and a laptop. The phone loses signal, and on the laptop he picks Harbor at 09:00. Ten minutes later the phone still shows Harbor at 08:00, and says that it couldn't be brought up to date. He presses "Call it off" there, and the signal returns.
- Right: the 09:00 plan stands, and he's told that the plan has changed. He called off only the 08:00 one. Deleting a route or accepting an offer from a screen that's behind is refused in that way.
- Seen: the 09:00 plan is gone, and no notice says so.

It's the same if he presses "Call it off" first, and picks 09:00 on the laptop while the phone is waiting. A pick does it too: 08:00, waiting on the phone, replaced the 09:00 that he picked afterwards on the laptop, again with no notice.

Bug 1 also reaches this button, with one device. From `Club.under_way(12h + 30m)`, Gil is on Today, loses signal, and presses Tomorrow and then "Call it off". Today's plan is removed, and can't be picked again.

### For the owner to decide
I saw each of these. The last three follow from rules in README.md or NOTES.md.
- **A second outing isn't added to the first, though the form says "All of the day's legs together".** From `Club.under_way(17h + 30m)`, the group has finished Island, which took all of Ann's 4 h. With Harbor added and 8 kn until 20:00, Harbor was listed at 18:00, and was on once it was picked. That makes 5 h 30 min afloat. Either the day's earlier plan should count, or the form should say that the limit is for one route.
- **One press loses a plan that's under way, for good.** At 12:30, "Call it off" asked no question, and picking Island at 10:00 again was refused with "That start has passed." A press on any listed start replaces the plan in the same way. Whoever is sitting out then can't see when to expect the others.
- **"Keep mine" on a forecast undoes hours that the guide didn't touch, and doesn't show them.** Gil was adding 14:00 on one device when he saved 30 kn for 09:00 on another, which held the plan. The first form said only "This changed while you were editing", and still showed 8 kn. "Keep mine" put 09:00 back to 8 kn, and the plan was on again.
- **Being asked again uncovers a paddler's figures.** Ann's open screen said "Your limits are in", with the figures hidden from anyone beside her. When Cy joined or sat out, it changed by itself to the form, with her choices highlighted. A guide can bring that about by letting someone in.
- **Two paddlers can have the same name.** A second "Ann" joined, and Answers showed two rows alike. That weakens "Check that you know everyone under Answers", and nobody can change their name.
- **The next evening, a screen that was left open doesn't ask for tomorrow's limits.** Ann's was on Tomorrow on March 1. At 19:00 on March 2 it showed Today and "Your limits are in", with no word that March 3 needed her. If she had never answered, it showed the blank form for March 2.
- **When the last to answer sits out, the list still waits.** Ann and Bo had answered, and Gil was waiting for Cy. Cy sat out, and it became "0 of 2 in" and "Waiting for Ann and Bo". If they've gone to bed, there's no list that night. And if Cy is counted first, with 3 kn, neither sitting out nor being removed frees the day, so two bold paddlers get no route. Both are open questions in NOTES.md.
- **A paddler who is out of signal can be counted in a pair without the warning.** Cy was removed while Ann had no signal. Ten minutes later her form still had no warning, she sent it as the signal returned, and the list opened with just her and Bo.
