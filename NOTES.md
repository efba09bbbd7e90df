# Notes

## Open questions
- **May a fixed plan be reopened?** The brief doesn't say. A steward may, since ovens break and cooks fall ill. That clears the ticks, and cooks can change their dishes until it's fixed again.
- **How should the planner know what's really in an oven?** It goes by the clock, and takes every step that's due as done, since ticks are optional. If nobody has begun, a steward can move the kitchen's opening to the present to plan afresh. Two changes still upset a dish that's in: moving the serving time shifts its times with the rest, and a change to the dish or its oven that its bake no longer suits plans it again as if it were raw. The alternative is to keep ticks when a plan is reopened, and go by those.
- **Which dish loses when there isn't room for all?** The one that asks when the ovens are already full. When room opens up, waiting dishes are tried in the order that they were added. A steward who wants it in can set other dishes aside.
- **Should a cook be warned before a change costs their dish its place?** They aren't. If a slip such as 600 minutes for 60 lets a waiting dish in, correcting it doesn't win the place back. The alternative is to ask before saving such a change.
- **May a steward change a cook's dish?** No. They can only set it aside, or delete the whole meal. Its cook can then add the same dish again, and that one takes any room that's free. The alternative is to stop a cook from adding dishes while one of theirs is set aside.
- **May a tall dish go in an oven with one rack?** No, since it has no rack above to take out, so a turkey is refused by a one-rack oven however high that is. The alternative is to ask the steward whether each oven's top rack takes a tall dish.
- **May the kitchen open the day before?** No, so a ten-hour roast for a breakfast is told that the kitchen would have to open earlier than a steward can set. The alternative is a date for the opening.
- **Who may join?** Anyone with an email address, who then sees every meal. To have stewards invite each cook instead, change share/joining.stet.

## Rules that always hold
Who may see and do what:
- A visitor who isn't signed in sees nothing, and changes nothing.
- A cook sees every meal, with its ovens, dishes, plan and cooks' names. Only stewards see email addresses. Nothing else is secret, so no table is private.
- Only a steward adds or deletes a meal, sets its times, lists its ovens, sets a dish aside, or fixes or reopens its plan. An admin is a steward who also gives out roles. Stewards can bring dishes too.
- Only its cook adds, changes or withdraws a dish.
- While a plan is fixed, its dishes, ovens and times don't change. A fixed meal can't be deleted until it's reopened or served.
- A steward fixes or reopens only the plan that they were looking at.
- Only a steward or a cook with a dish in the meal ticks off its steps, and only once the plan is fixed. A tick has the name of whoever made it, and a step that's ticked twice keeps the first name.

The plan:
- A dish bakes only at a temperature that its cook listed, for the time that they gave with it, in an oven that gets that hot.
- Pans never exceed the rack space: each lies within its rack, and no two are in the same place at once.
- Dishes that are in an oven together bake at the same temperature, and the oven has time to preheat and to change its heat.
- Nothing starts before the kitchen opens. Each dish is out in time to rest, and doesn't wait longer than its cook allows.
- A dish that's set aside isn't baked.
- Any dish that doesn't fit is named, with the reason.
- Once a dish has a place, only a change to that dish or its oven, or less time in the kitchen, takes it out of the plan. Bringing the meal forward on the day can leave less time. The dish's oven, time and temperature may change until the plan is fixed.
- No dish is given a time that has passed, and one that has gone in isn't moved for another. The steps that were due stay as they were, unless the change is to their dish, their oven or the meal's times.

The timetable:
- Each planned dish goes in once and comes out once, at the plan's times.
- The dial is at a dish's temperature, with time to have got there, before it goes in, and stays there until it's out.
- No oven is left on.

## Other rules
- A meal has up to 8 ovens, each with a name of its own, and up to 60 dishes, not counting those set aside. A cook brings up to 12, each with one to six different temperatures.
- A meal is in °C and cm, or in °F and inches. That's chosen when it's added, and nothing is converted.
- Its times are by the time zone of the device that added it. The kitchen opens on the day of the meal, which is at most five years ahead.
- A new meal can start with the ovens of the newest one that has the same measures.
- Once the serving time has passed, no dish can be changed or set aside, and the plan can't be fixed or reopened. Steps can still be ticked, and a meal that was never fixed can be moved to a new date.
- A plan with no dish in it can't be fixed.
- A pan is a rectangle, may be turned, and stays where it's put. A tall dish needs the rack above it taken out, so it never goes on the top one.
- An oven stands empty while it preheats or changes its heat. Between dishes it's only switched off if it can stay off for 30 minutes, so a late dish may have to wait that out.
- The planner prefers a cook's first temperature, short waits, few turns of a dial and the middle rack.
- A dish that's set aside stays so when its cook changes it. One that's brought back waits for room like any other.
- Anyone who may tick a step may untick one.
- While the plan is fixed, the timetable counts down to the next step once that's within three hours, by the device's clock. It says how many steps are overdue, until three hours after the meal.
