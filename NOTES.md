# Notes

## Open questions
- **Should a dish that's listed as already baked still limit the serving time?** It does, since it has gone in and would wait too long. Its cook can give it a longer wait, or a steward can set it aside.
- **Should a dial step that's already due be able to change?** Withdrawing, changing or setting aside a dish that an oven is on for can move the next dish's dial step into the past, so that nobody is told to turn it in time. That dish keeps its place, as the rules require. The alternative is to save the dial steps that were due, and plan the rest from those.

## Rules that always hold
Who may see and do what:
- A visitor who isn't signed in sees nothing, and changes nothing.
- A cook sees every meal, with its ovens, dishes, plan and cooks' names. Only stewards see email addresses. Nothing else is secret, so no table is private.
- Only a steward adds or deletes a meal, sets its times, lists its ovens, sets a dish aside, or fixes or reopens its plan. An admin is a steward who also gives out roles. Stewards can bring dishes too.
- Only its cook adds, changes or withdraws a dish. A steward can only set it aside, or delete the whole meal.
- While a plan is fixed, its dishes, ovens and times don't change. A fixed meal can't be deleted until it's reopened or served.
- A steward fixes or reopens only the plan that they were looking at.
- Only a steward or a cook with a dish in the meal ticks off its steps, and only once the plan is fixed. A tick has the name of whoever made it, and a step that's ticked twice keeps the first name.

The plan:
- A dish bakes only at a temperature that its cook listed, for the time that they gave with it, in an oven that gets that hot.
- Pans never exceed the rack space: each lies within its rack, and no two are in the same place at once.
- Dishes that are in an oven together bake at the same temperature, and the oven has time to preheat and to change its heat.
- Nothing starts before the kitchen opens. Each dish is out in time to rest, and doesn't wait longer than its cook allows.
- A dish that's set aside isn't baked.
- Any dish that doesn't fit is named, with the reason.
- Once a dish has a place, only a change to that dish or its oven takes it out of the plan, or a change of times after which its bake, moved with the meal, starts too soon for its oven or clashes with one that has gone in. The dish's oven, time and temperature may change until the plan is fixed.
- A cook's own change never costs their dish its place unless they agreed. They're told why it would, and declining saves nothing.
- Short of starting again or losing its oven, a dish that has gone in keeps its oven, spot, temperature and clock times. The others move with the meal.
- A move of the meal is refused if a dish that has gone in would wait too long, or not have rested. The refusal names that dish, and the nearest serving time that suits them all.
- No dish is baked a second time unless somebody asked for that. If its oven is removed, a dish that had come out is listed as already baked, and one that was inside is named with the minutes that it had. Neither has steps until its cook changes its temperatures or baking times.
- There are two ways to start again. A dish that's withdrawn and added again, or set aside and brought back, counts as raw. So does every dish, if the opening is moved to the current minute or later.
- A change to a dish that has gone in, to its oven or to the opening is refused if its bake no longer suits it. The refusal says which dish, and when it went in.
- No dish is given a time that has passed, and one that has gone in isn't moved for another. The steps that were due stay as they were, unless the change is to their dish, their oven or the meal's times.

The timetable:
- Each planned dish goes in once and comes out once, at the plan's times.
- The dial is at a dish's temperature, with time to have got there, before it goes in, and stays there until it's out.
- No oven is left on.

## Other rules
- Anyone with an email address may join.
- A steward may reopen a fixed plan. That clears the ticks, and cooks can change their dishes until it's fixed again.
- First come keeps its place: the dish that's left out is the one that asks when the ovens are full. When room opens up, waiting dishes are tried in the order that they were added.
- The search needn't find room that takes rearranging other dishes.
- The planner goes by the clock, and not by ticks. A dish has gone in once its time to go in has passed, and still counts as that when it has come out.
- A dish that has gone in can't change its pan, and can only be made to bake alone if the plan gives it no company.
- A dish that's listed as already baked still has to rest and not wait too long, whether the meal moves or its cook changes those. One that was cut short doesn't. Putting a dish's temperatures in another order doesn't count as changing them.
- A meal has up to 8 ovens, each with a name of its own, and up to 60 dishes, not counting those set aside. A cook brings up to 12, each with one to six different temperatures.
- A meal is in °C and cm, or in °F and inches. That's chosen when it's added, and nothing is converted.
- Its times are by the time zone of the device that added it. The kitchen opens on the day of the meal, which is at most five years ahead.
- A new meal can start with the ovens of the newest one that has the same measures.
- Once the serving time has passed, no dish can be changed or set aside, and the plan can't be fixed or reopened. Steps can still be ticked, and a meal that was never fixed can be moved to a new date.
- A plan with no dish in it can't be fixed.
- A pan is a rectangle, may be turned, and stays where it's put. A tall dish needs the rack above it taken out, so it never goes on the top one, or in an oven with one rack.
- An oven stands empty while it preheats or changes its heat. Between dishes it's only switched off if it can stay off for 30 minutes, so a late dish may have to wait that out. So may one that's brought forward, if its oven is empty and isn't on for it or for a dish before it.
- The planner prefers a cook's first temperature, short waits, few turns of a dial and the middle rack.
- A dish that's set aside stays so when its cook changes it, but they may add it again. One that's brought back waits for room like any other.
- Anyone who may tick a step may untick one.
- While the plan is fixed, the timetable counts down to the next step once that's within three hours, by the device's clock. It says how many steps are overdue, until three hours after the meal.
