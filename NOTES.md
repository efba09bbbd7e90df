# Notes

## Open questions
None.

## Rules that always hold
Who may see and do what:
- A visitor who isn't signed in sees nothing, and changes nothing.
- A cook sees every meal, with its ovens, dishes, plan and cooks' names. Only stewards see email addresses. Nothing else is secret, so no table is private.
- Only a steward adds or deletes a meal, sets its times, lists its ovens, sets a dish aside, or fixes, delays or reopens its plan. An admin is a steward who also gives out roles. Stewards can bring dishes too.
- Only its cook adds, changes or withdraws a dish. A steward can only set it aside, or delete the whole meal.
- A cook is only offered their own dishes, and can bring no other again. That goes for a steward too.
- A dish that's brought again is separate from the one that it came from. Adding, changing or removing one never changes the other, or the other's meal.
- While a plan is fixed, its dishes and ovens don't change, and only a delay changes its times. A fixed meal can't be deleted until it's reopened or served.
- A steward fixes or reopens only the plan that they were looking at.
- Only a steward or a cook with a dish in the meal ticks off its steps, and only once the plan is fixed. A tick has the name of whoever made it, and a step that's ticked twice keeps the first name.

The plan:
- A dish bakes only at a temperature that its cook listed, for the time that they gave with it, in an oven that gets that hot.
- Pans never exceed the rack space: each lies within its rack, and no two are in the same place at once.
- Dishes that are in an oven together bake at the same temperature, and the oven has time to preheat and to change its heat.
- Nothing starts before the kitchen opens. Each dish is out in time to rest.
- No dish waits longer than its cook allows unless a steward agreed to that in a delay. The plan and the timetable then name it, with the minutes over.
- A dish that's set aside isn't baked.
- Any dish that doesn't fit is named, with the reason.
- Once a dish has a place, only a change to that dish or its oven takes it out of the plan, or a change of times after which its bake, moved with the meal, starts too soon for its oven or clashes with one that has gone in. The dish's oven, time and temperature may change until the plan is fixed.
- A cook's own change never costs their dish its place unless they agreed. They're told why it would, and declining saves nothing.
- A change of date or times never costs a dish its place, or makes it count as raw, unless the steward agreed to that. They're asked first if it would, or if it would start the day again after a step was due. The question names each such dish, and declining saves nothing. If agreeing would now do something that they weren't told of, nothing is saved and they're asked again.
- Short of starting again, losing its oven or being given a later time by a steward, a dish that has gone in keeps its oven, spot, temperature and clock times. The others move with the meal.
- A move of an open meal is refused if a dish that has gone in would wait too long, or not have rested. That takes in one that's listed as already baked. The refusal names that dish, and the nearest serving time that suits them all.
- In an open plan, a wait that was agreed blocks no change, unless that would put the dish further over than it is.
- No dish is baked a second time unless somebody asked for that. If its oven is removed, a dish that had come out is listed as already baked, and one that was inside is named with the minutes that it had. Neither has steps until its cook changes its temperatures or baking times.
- There are two ways to start again. A dish that's withdrawn and added again, or set aside and brought back, counts as raw. So does every dish, if the opening is moved to the current minute or later.
- A change to a dish that has gone in, to its oven or to the opening is refused if its bake no longer suits it. The refusal says which dish, and when it went in.
- No dish is given a time that has passed, unless a steward says that it really went in then. One that has gone in isn't moved for another.

A delay:
- While the plan is fixed and the meal isn't served, a steward can give a later serving time, or a later time to go in for a dish that isn't yet due out. The meal stays on its day.
- A late dish gets its whole baking time, and only counts as gone in once its new time has passed. The meal is put back by the fewest minutes that let every dish be out and rested.
- A delay never costs a dish its place, or a minute of its baking time. Every dish keeps its oven, spot and temperature, and one that was left out stays out.
- The opening, and the other dishes that have gone in, keep their clock times. The rest move with the meal, and further only as far as they must to make way. Two that can't be in their oven together keep their order.
- A delay moves no dish that's ticked as put in, except the late one. It's refused, naming the dish and its time to go in, and saying to try again once that has passed, or to untick it.
- Each step that's still there keeps its tick, and the name on it.
- The steward is first shown the new serving time, the dishes that would move and any that would wait too long. Nothing is saved unless they agree, and that's still the outcome.

The timetable:
- Every date and time that's shown agrees with those typed, on any device, in any place.
- Each planned dish goes in once and comes out once, at the plan's times.
- The dial is at a dish's temperature, with time to have got there, before it goes in, and stays there until it's out.
- A dial step that was due never changes, unless its oven is removed or the opening is moved to the current minute or later. The steps to come follow on from it. So the opening can't move past such a step and stay in the past.
- Whatever changes, cooks who do each step as it falls due put every dish into an oven that's at its heat, and leave none of the meal's ovens on. One that's on, and is no longer needed, gets a step to switch it off at once. Starting the day again takes every oven to be cold, so the steward is told to switch them off.

## Other rules
- Anyone with an email address may join.
- A steward may reopen a fixed plan. That clears the ticks, and cooks can change their dishes until it's fixed again. The timetable stops saying that the meal was put back.
- Reopening tries the waiting dishes, as any change does. If none gets a place, every time stays, as any delay left it.
- While the plan is fixed, a dish that reopening would give a place stays out, and its only advice is to reopen. A screen checks that again once a minute.
- A steward's agreement to new times stands if less would now come of them. It doesn't cover a dish whose name has changed since they were asked.
- The timetable of a meal that has been put back says so, with the time that it had when the plan was last fixed.
- First come keeps its place: the dish that's left out is the one that asks when the ovens are full. When room opens up, waiting dishes are tried in the order that they were added.
- The search needn't find room that takes rearranging other dishes.
- The planner goes by the clock, and not by ticks. A dish has gone in once its time to go in has passed, and still counts as that when it has come out.
- A dish that has gone in can't change its pan, and can only be made to bake alone if the plan gives it no company.
- A dish that's listed as already baked still has to rest and not wait too long, whether the meal moves or its cook changes those. One that was cut short doesn't. Putting a dish's temperatures in another order doesn't count as changing them.
- A meal has up to 8 ovens, each with a name of its own, and up to 60 dishes, not counting those set aside. A cook brings up to 12, each with one to six different temperatures.
- Above the form for adding a dish, a cook is offered up to 20 of their dishes from other meals in the same measures, served or still to come. That takes in any that were left out or set aside. The latest meal comes first, by serving time, or the newer of two at the same time. A meal's dishes are in the order that they were added.
- A dish isn't offered for a meal in the other measures, and a request for it is refused, since its numbers would mean something else there.
- A name is offered once, and not if the cook has a dish of that name in this meal, even one that's set aside. Names are compared without their case, or any spaces around them.
- "Bring it again" adds all that the cook entered for that dish, as a new dish that isn't set aside. It's refused, with the reason, whenever the form would be. So it is if the dish has changed or gone since it was shown, or the cook now has one of that name in this meal.
- A meal is in °C and cm, or in °F and inches. That's chosen when it's added, and nothing is converted.
- Its times are by the time zone of the device that added it. The kitchen opens on the day of the meal, which is at most five years ahead.
- A new meal can start with the ovens of the newest one that has the same measures.
- Once the serving time has passed, no dish can be changed or set aside, and the plan can't be fixed or reopened. Steps can still be ticked, and a meal that was never fixed can be moved to a new date.
- The plan leaves out "First oven on" if no listed oven has a step, but a dish has been in one that's since been removed.
- A plan with no dish in it can't be fixed.
- A pan is a rectangle, may be turned, and stays where it's put. A tall dish needs the rack above it taken out, so it never goes on the top one, or in an oven with one rack.
- An oven stands empty while it preheats or changes its heat. Between dishes it's only switched off if it can stay off for 30 minutes, so a late dish may have to wait that out. So may one that's brought forward. An oven that's still heating gets there before it's turned to another heat.
- An oven's new heating times also apply to the heat that it's on its way to. A late dish is refused a time to come at which its oven wouldn't yet be hot.
- After a change, a meal's only dish that's still to go in has the first of its temperatures that can be baked in time. That's so even if others have gone in, or its oven is heating for another temperature. A delay leaves its temperature, and so does a reopening that places no dish.
- Among other dishes, sharing a heat, making room or a shorter wait may outweigh a favorite, but saving oven time alone may not. The planner also prefers few turns of a dial and the middle rack.
- A dish that's set aside stays so when its cook changes it, but they may add it again. One that's brought back waits for room like any other.
- Anyone who may tick a step may untick one.
- If a delay would move several dishes that are ticked as put in, its refusal names the one that's due in last.
- After a delay, a dial step that wasn't yet due is still there if the same thing is done to that dial, for the same dish.
- A dish that's over its wait, and then counts as raw again, is moved to a better time if room is found. Otherwise it keeps its place, and stays named.
- While the plan is fixed, the timetable counts down to the next step once that's within three hours, by the device's clock. It says how many steps are overdue, until three hours after the meal.
