# Reviews

## 2027-01-09, at d8f5612
One bug was found.

### Bug: after a delay and a reopening, a dish that now fits is told that there's no room
**Input.** A meal is a week off. Its kitchen opens at 14:00, and it's served at 18:00. Its oven has two racks of 60 × 40 cm, and preheats in 15 minutes. Both dishes have a 30 × 40 pan, need no rest and wait up to 30 minutes.
1. Bo adds Pie (180 °C for 20), which is planned. Ann adds Turkey (180 °C for 240), which is left out, since the kitchen would have to open 15 minutes earlier.
2. The steward fixes the plan, puts the meal back to 19:00 from the timetable, and reopens the plan.

**The right answer.** Turkey is planned for 15:00 to 19:00, beside Pie, which needn't move. A delay leaves such a dish out, but this plan is open again. NOTES.md says "When room opens up, waiting dishes are tried", and README.md said "Until the kitchen opens, a dish is only left out if the plan has no gap for it".

**What it did.** Turkey stays out, even after a restart, though the oven is empty until 18:40. The plan says "No room was found at its temperatures, close enough to the meal" and "There's room if it can wait up to an hour", though it needn't wait at all. Fixing the plan again says "Turkey won't be baked". Changing only the meal's note gives Turkey its place.

It happens on the day too. With Roast (180 °C, 16:30 to 17:30) and Pie planned for 18:00, Crumble (180 °C for 40) is added at 17:35, and is too late. The steward fixes the plan, puts the meal back to 18:30 and reopens it. Crumble has "no room", until its cook saves it unchanged. It's then planned for 17:50.

### For the owner to decide
Each of these was seen, and could hurt a user, but the rules allow it or may. Roast is 180 °C from 16:30 to 17:30, and rests until a meal at 18:00.
1. **A dish that goes in early can be overbaked by a delay.** Ann puts Roast in at 16:28, and ticks that. At 16:29 the meal is put back to 18:30. The planner goes by the clock, so Roast moves to 17:00, still ticked, and comes out after 92 minutes. The steward is told that it would move, but not that it's ticked.
2. **A mistyped delay can't be corrected.** At 16:45 the steward gives Roast 17:42 for 16:42, and agrees. 16:42 is then refused as not later. The timetable switches the oven off at 16:46 with Roast inside, and reopening doesn't change that.
3. **A half-baked dish is brought again with only its last minutes.** Joint (200 °C for 70) loses its oven after 30, and its cook enters a shorter time to finish it. That shorter time is what's offered for the next meal, so one tap plans too short a bake for a raw Joint.
4. **Setting a dish aside for one minute can cost it the meal.** Roast is set aside at 16:20, with its oven heating, and brought back at 16:21. It's then "too late", since the oven is taken to be off from 16:20, and has to stay off for 30 minutes.
5. **Some things in the kitchen get no last step.** A dish that's withdrawn while it's inside is never taken out, and the dial is turned for the next one. An oven that's removed while it's on is never switched off, and the dialog doesn't say to do that.
6. **A cook's favorite temperature can lose in an empty kitchen.** A meal's only dish, at 160 °C for 120 or else 180 °C for 90, gets 180 °C. NOTES.md says that the planner prefers the first, and doesn't say that saving oven time can outweigh it.
7. **A timetable printed with "Only my dishes" looks complete.** It has no step to preheat or switch off, and nothing on the paper says that it's filtered.
8. **"No room" can be wrong for as few as four pans.** Four 33 × 23 pans, each at 180 °C for 60, fit a 58 × 58 rack if they lie around its middle. In an oven with that one rack, the fourth is left out.
9. **A dish isn't offered for a meal in the other measures,** and the screen doesn't say why. That's the open question in NOTES.md.

### Tried, with nothing found
- On the built server: a stranger, another cook and a steward bringing someone's dish again; six taps at once; 20 dishes at once against the limit of 12; stale edits; restarts after a kill; odd names, ids and time zones; both clock changes; joining at an invited address; and 304 accounts.
- Eight kinds of 60-dish meal. The slowest change took 0.95 s.
- 32 meals of five to eight everyday dishes that fit in one order. All fit in the opposite order too.
- 8,000 drawn days, each with 70 tries at a change or a delay, run on the meal's code and not through the server. They had heating times of up to two hours, moved openings, edits to dishes that had gone in, and changes after the meal. None panicked, or broke a saved rule about places, bakes, waits or dial steps.
- In Chromium at a phone's width, with the longest names: the offers, a meal's four screens and a delay's list.
