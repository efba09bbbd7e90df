# Notes

## Open questions
None.

## Rules that always hold
Who may see and do what:
- A visitor who isn't signed in sees nothing, and changes nothing.
- A cook sees every meal, with its ovens, dishes, plan and cooks' names. Only stewards see email addresses. Nothing else is secret, so no table is private.
- Only a steward adds or deletes a meal, sets its times, lists its ovens, sets a dish aside, or fixes, delays or reopens its plan. An admin is a steward who also gives out roles. Stewards can bring dishes too.
- Only its cook adds, changes or withdraws a dish, is offered it for another meal, or brings it again. A steward can only set it aside, or delete the whole meal.
- A dish that's brought again is separate from the one that it came from. Adding, changing or removing one never changes the other, or the other's meal.
- While a plan is fixed, its dishes and ovens don't change, and only a delay changes its times. A fixed meal can't be deleted until it's reopened or served.
- Only a steward or a cook with a dish in the meal ticks off its steps, and only once the plan is fixed. A tick has the name of whoever made it first.

Being asked first:
- A steward has to agree to each of these two changes, or nothing is saved. They're asked again if it would now do something that they weren't told of.
  - One is a change of date or times that would cost a dish its place, make it count as raw, or start the day again after a step was due. The question names each such dish. The agreement stands if less would now come of it, but doesn't cover a dish that has been renamed since.
  - The other is a delay. They're shown the new serving time, the dishes that would move and any that would wait too long, and that has to be the outcome still.
- A steward fixes or reopens only the plan that they were looking at.
- A cook's own change never costs their dish its place unless they agreed. They're told why it would, and declining saves nothing.

The plan:
- A dish bakes only at a temperature that its cook listed, for the time that they gave with it, in an oven that gets that hot. One that's set aside isn't baked.
- Pans never exceed the rack space: each lies within its rack, and no two are in the same place at once.
- Dishes that are in an oven together bake at the same temperature, and the oven has time to preheat and to change its heat.
- Nothing starts before the kitchen opens. Each dish is out in time to rest.
- No dish waits longer than its cook allows unless a steward agreed to that in a delay. The plan and the timetable then name it, with the minutes over. In an open plan, that wait blocks no change, unless the change would put the dish further over than it is.
- Any dish that doesn't fit is named, with the reason.
- Once a dish has a place, only a change to that dish or its oven takes it out of the plan, or a change of times after which its bake, moved with the meal, starts too soon for its oven or clashes with one that has gone in. The dish's oven, time and temperature may change until the plan is fixed.

On the day:
- No dish is given a time that has passed, unless a steward says that it really went in then.
- Short of starting again, losing its oven or being given a later time by a steward, a dish that has gone in keeps its oven, spot, temperature and clock times. It isn't moved for another. The others move with the meal.
- A change to a dish that has gone in, to its oven or to the opening is refused if its bake no longer suits it. The refusal says which dish, and when it went in.
- A move of an open meal is refused if a dish that has gone in would wait too long, or not have rested. That takes in one that's listed as already baked. The refusal names that dish, and the nearest serving time that suits them all.
- No dish is baked a second time unless somebody asked for that. If its oven is removed, a dish that had come out is listed as already baked, and one that was inside is named with the minutes that it had. Neither has steps until its cook changes its temperatures or baking times.
- There are two ways to start again. A dish that's withdrawn and added again, or set aside and brought back, counts as raw. Moving the opening to the current minute or later starts the day again: every dish counts as raw and every oven as cold, so the steward is told to switch the ovens off.

A delay:
- While the plan is fixed and the meal isn't served, a steward can give a later serving time, or a later time to go in for a dish that isn't yet due out. The meal stays on its day.
- A late dish only counts as gone in once its new time has passed. The meal is put back by the fewest minutes that let every dish be out and rested.
- A delay never costs a dish its place, or a minute of its baking time. Every dish keeps its oven, spot and temperature, and one that was left out stays out.
- The opening, and the other dishes that have gone in, keep their clock times. The rest move with the meal, and further only as far as they must to make way. Two that can't be in their oven together keep their order.
- A delay that would move a dish that's ticked as put in, other than the late one, is refused. The refusal names the last such dish to be due in, and its time, and says to try again once that has passed, or to untick it.
- Each step that's still there keeps its tick, and the name on it. A dial step that wasn't yet due is still there if the same thing is done to that dial, for the same dish.

The timetable:
- Every date and time that's shown agrees with those typed, on any device, in any place.
- Each planned dish goes in once and comes out once, at the plan's times.
- Whatever changes, cooks who do each step as it falls due put every dish into an oven that has had time to reach its heat, and leave the dial there until it's out. They leave none of the meal's ovens on: one that's no longer needed gets a step to switch it off at once.
- A dial step that was due never changes, unless its oven is removed or the day is started again. The steps to come follow on from it. So the opening can't move past such a step and stay in the past.

## Other rules
Meals and dishes:
- A meal is in °C and cm, or in °F and inches. That's chosen when it's added, and nothing is converted.
- The kitchen opens on the day of the meal, which is at most five years ahead.
- A new meal can start with the ovens of the newest one that has the same measures.
- A meal has up to 8 ovens, each with a name of its own, and up to 60 dishes, not counting those set aside. A cook brings up to 12, each with one to six different temperatures.
- A dish that's set aside stays so when its cook changes it, but they may add it again. One that's brought back waits for room like any other.

Bringing a dish again:
- The dishes are offered above the form for adding one. They come from meals that are served or still to come, and take in any that were left out or set aside. The latest meal comes first, by serving time, or the newer of two at the same time. A meal's dishes are in the order that they were added.
- A name is offered once, and not if the cook has a dish of that name in this meal, even one that's set aside. Names are compared without their case, or any spaces around them.
- "Bring it again" is refused, with the reason, whenever the form would be. So it is if the dish has changed or gone since it was shown, is in the other measures, or has the name of one that the cook now has in this meal.

Planning:
- First come keeps its place: the dish that's left out is the one that asks when the ovens are full. When room opens up, waiting dishes are tried in the order that they were added.
- A pan is a rectangle, may be turned, and stays where it's put. A tall dish needs the rack above it taken out, so it never goes on the top one, or in an oven with one rack.
- An oven stands empty while it preheats or changes its heat. Between dishes it's only switched off if it can stay off for 30 minutes, so a late dish may have to wait that out. So may one that's brought forward. An oven that's still heating gets there before it's turned to another heat.
- Each time that a meal is planned again, its only dish that's still to go in gets the first of its temperatures that can be baked in time. That's so even if others have gone in, or its oven is heating for another temperature.
- Among other dishes, sharing a heat, making room or a shorter wait may outweigh a favorite, but saving oven time alone may not. The planner also prefers few turns of a dial and the middle rack.

On the day:
- A dish that has gone in can't change its pan, and can only be made to bake alone if the plan gives it no company.
- A dish that's listed as already baked has to rest and not wait too long, even when its cook changes those. One that was cut short doesn't. Putting a dish's temperatures in another order doesn't count as changing them.
- An oven's new heating times also apply to the heat that it's on its way to. A late dish is refused a time to come at which its oven wouldn't yet be hot.
- A dish that's over its wait, and then counts as raw again, is moved to a better time if room is found. Otherwise it keeps its place, and stays named.
- The plan leaves out "First oven on" if no listed oven has a step, but a dish has been in one that's since been removed.

A fixed plan:
- The timetable counts down to the next step once that's within three hours, by the device's clock. It says how many steps are overdue, until three hours after the meal.
- Anyone who may tick a step may untick one. Both can be done after the serving time.
- The timetable of a meal that has been put back says so, with the time that it had when the plan was last fixed.
- Reopening clears the ticks and that notice, lets cooks change their dishes again, and tries the waiting dishes. The meal only counts as planned again if one of them gets a place. Until then, a dish that reopening would place has that as its only advice, which a screen checks again once a minute.
