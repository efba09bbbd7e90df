# Reviews
Both bugs below have since been mended. So have points 1 and 6 of the first review, and 1 and 3 of the second. The owner has left the other points as they are.

## 2027-01-09, at d8f5612
One bug was found.

### Bug: after a delay and a reopening, a dish that now fits is told that there's no room
**Input.** A meal is a week off. Its kitchen opens at 14:00, and it's served at 18:00. Its oven has two racks of 60 × 40 cm, and preheats in 15 minutes. Both dishes have a 30 × 40 pan, need no rest and wait up to 30 minutes.
1. Bo adds Pie (180 °C for 20), which is planned. Ann adds Turkey (180 °C for 240), which is left out, since the kitchen would have to open 15 minutes earlier.
2. The steward fixes the plan, puts the meal back to 19:00 from the timetable, and reopens the plan.

**The right answer.** Turkey is planned for 15:00 to 19:00, beside Pie, which needn't move. A delay leaves such a dish out, but this plan is open again. NOTES.md says "When room opens up, waiting dishes are tried", and README.md said "Until the kitchen opens, a dish is only left out if the plan has no gap for it".

**What it did.** Turkey stays out, even after a restart, though the oven is empty until 18:40. The plan says "No room was found at its temperatures, close enough to the meal" and "There's room if it can wait up to an hour", though it needn't wait at all. Fixing the plan again says "Turkey won't be baked". Changing only the meal's note gives Turkey its place.

It happens on the day too. With Roast (180 °C, 16:30 to 17:30) and Pie planned for 18:00, Crumble (180 °C for 40) is added at 17:35, and is too late. The steward fixes the plan, puts the meal back to 18:30 and reopens it. Crumble has "no room", until its cook saves it unchanged. It's then planned for 17:50.

### For the owner to decide
Each of these was seen, and could hurt a user, but the rules allow it or may. Roast is 180 °C from 16:30 to 17:30, and rests until a meal at 18:00.
1. **A dish that goes in early can be overbaked by a delay.** Ann puts Roast in at 16:28, and ticks that. At 16:29 the meal is put back to 18:30. The planner goes by the clock, so Roast moves to 17:00, still ticked, and comes out after 92 minutes. The steward is told that it would move, but not that it's ticked.
2. **A mistyped delay can't be corrected.** At 16:45 the steward gives Roast 17:42 for 16:42, and agrees. 16:42 is then refused as not later. The timetable switches the oven off at 16:46 with Roast inside, and reopening doesn't change that.
3. **A half-baked dish is brought again with only its last minutes.** Joint (200 °C for 70) loses its oven after 30, and its cook enters a shorter time to finish it. That shorter time is what's offered for the next meal, so one tap plans too short a bake for a raw Joint.
4. **Setting a dish aside for one minute can cost it the meal.** Roast is set aside at 16:20, with its oven heating, and brought back at 16:21. It's then "too late", since the oven is taken to be off from 16:20, and has to stay off for 30 minutes.
5. **Some things in the kitchen get no last step.** A dish that's withdrawn while it's inside is never taken out, and the dial is turned for the next one. An oven that's removed while it's on is never switched off, and the dialog doesn't say to do that.
6. **A cook's favorite temperature can lose in an empty kitchen.** A meal's only dish, at 160 °C for 120 or else 180 °C for 90, gets 180 °C. NOTES.md says that the planner prefers the first, and doesn't say that saving oven time can outweigh it.
7. **A timetable printed with "Only my dishes" looks complete.** It has no step to preheat or switch off, and nothing on the paper says that it's filtered.
8. **"No room" can be wrong for as few as four pans.** Four 33 × 23 pans, each at 180 °C for 60, fit a 58 × 58 rack if they lie around its middle. In an oven with that one rack, the fourth is left out.
9. **A dish isn't offered for a meal in the other measures,** and the screen doesn't say why. That's the open question in NOTES.md.

### Tried, with nothing found
- On the built server: a stranger, another cook and a steward bringing someone's dish again; six taps at once; 20 dishes at once against the limit of 12; stale edits; restarts after a kill; odd names, ids and time zones; both clock changes; joining at an invited address; and 304 accounts.
- Eight kinds of 60-dish meal. The slowest change took 0.95 s.
- 32 meals of five to eight everyday dishes that fit in one order. All fit in the opposite order too.
- 8,000 drawn days, each with 70 tries at a change or a delay, run on the meal's code and not through the server. They had heating times of up to two hours, moved openings, edits to dishes that had gone in, and changes after the meal. None panicked, or broke a saved rule about places, bakes, waits or dial steps.
- In Chromium at a phone's width, with the longest names: the offers, a meal's four screens and a delay's list.

## 2027-01-09, a second review, at 2c54d3d
This looked where the first didn't: at the page's forms and live screens, accounts, upgrades and the planner's advice. One more bug was found. The code hasn't changed, so the bug above is still open.

### Bug: in Havana, a meal for 18:00 is timetabled for 17:00
**Input.** The device is in America/Havana, and its browser is Chromium 156.
1. The steward plans a meal for 2027-01-16, whose kitchen opens at 14:00 and which is served at 18:00. Its oven has two racks of 60 × 40 cm, and preheats in 15 minutes.
2. Roast (180 °C for 60, rests 30) and Turkey (180 °C for 220) are added, in 30 × 40 pans, and the plan is fixed.
3. The steward taps Roast's "It's late", and gives a time 12 minutes after the one that's shown.

**The right answer.** Every screen has the meal at 6:00 PM, as it was typed. The oven goes on at 2:05 PM, and Roast goes in at 4:30 PM. The page says "All times are by the hall's clock", and NOTES.md says "Nothing starts before the kitchen opens".

**What it did.** The heading and the timetable are an hour early, with no warning. The Kitchen screen has the meal "at 5:00 PM" in its heading, and "Serving time 6:00 PM" below. The timetable preheats at 1:05 PM, for a kitchen that opens at 2:00 PM, and serves at 5:00 PM. The delay's dialog says that Roast is "planned for 3:30 PM", and refuses 15:42 with "Roast already goes in at 4:30 PM". It takes 16:42, and shows that as 3:42 PM.

**How far it goes.** The server and this browser disagree about Cuba's clocks this winter. It was seen for meals from January 9 to February 28, and not on March 20. Chromium's other 417 zones were right, in January and in July. No older browser was tried, and one could disagree about any place whose clock rules have changed since it was made.

### For the owner to decide
Each of these was seen, and could hurt a user, but the rules allow it or may. Unless it says otherwise, the meal is at 18:00, and Roast is 180 °C from 16:30 to 17:30.
1. **A slip in the date, on the day, can't be undone.** The plan is open. At 16:50 the steward saves tomorrow's date, and at once puts today's back. Roast, which is in the oven, is now "too late", and has no step to take it out. The next step is to preheat at 17:25. Nothing asks first, and the form's reminder only speaks of moving the opening.
2. **A temperature that every dish accepts is missed, once eleven dishes share a heat.** One oven has three racks of 60 × 40 cm. Eleven loaves (24 × 13, 180 °C for 50 or else 200 °C for 40) are added, and then a gratin (33 × 23, 200 °C for 40). None rests, and each waits up to 30 minutes. The gratin has "no room", though all twelve fit at 200 °C, as they do if it's added first. With ten loaves it gets in. The search has been called good enough, but this is the first sentence of SPEC.md.
3. **Correcting a mistyped opening doesn't bring the plan back.** A week ahead, the opening is saved as 17:55, and then as 14:00 again. In 12 of 60 drawn meals, with 8 to 18 dishes in two ovens, a dish that had a place was then left out. In 11 it was still out after three more changes to the note. A cook is asked before a change costs a place, but a steward isn't.
4. **A late dish can't be reported once it's due out.** Roast really went in at 16:45, and the steward hears at 17:31. That's refused, so the timetable has it out after 45 of its 60 minutes. Putting the meal back doesn't help it.
5. **A meal that's planned from another time zone can't be put right.** The form doesn't say which zone it takes. A meal added on a device in London closed as "Served" at London's hour, while it was five hours earlier in New York. Only the Kitchen screen names the zone, and the only remedy is to delete the meal with its dishes.
6. **Two dishes of one name are hard to tell apart as they come out.** One cook's two trays of Potatoes, on one rack, both get "Take Potatoes out of Range". Neither step has a picture of the rack, or says when its tray went in.
7. **A cook whose only dish was set aside can still untick others' steps.** Anyone may join, so setting a stranger's junk aside doesn't stop that. Disabling them does.
8. **The Dishes search misses what its rows show.** "200", "4:50" and "Not in" find nothing, beside rows that say 200 °C, 4:50 PM and "Not in the plan". "2027", which no row shows, finds every planned dish.
9. **A reload empties a half-entered dish,** if a pan's button such as "Pie dish" was tapped. The page only quotes the typing, as "Tart | 170 | 30".

### Tried, with nothing found
- In Chromium, on the built server: one dish edited in two tabs; a meal edited by two stewards; "Keep editing" and then saving; Back and Forward between two meals' forms; odd numbers, dates and addresses; and names and ids that are meant to break another's page.
- Ticks while offline, across a delay, and tapped quickly on a slow network. Each one that wasn't saved was reported.
- 60 drawn days through the server, each with 35 tries at a change, a delay or a tick, while three screens stayed open. None panicked, and the open screens matched fresh ones.
- 179 dishes that were told "There's room if it can wait…". Each got a place when it did.
- 40 fixed meals with ticks, saved by each of 3d89fe8 and da751c6, and opened by this version. They kept every step and tick, and could be delayed.
- Inviting an existing, disabled or higher-ranked address; a disabled or demoted person's session; and ADMIN_EMAIL set to a member's address.
- The screens of a 60-dish meal, on a processor slowed six times. The longest pause was 0.5 s. The list of 844 meals came at once.
- `stet release` passes. `stet deploy docker` doesn't run on this copy of the toolchain, so backups weren't tried.
