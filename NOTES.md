# Notes

## Open questions
- **May a fixed plan be reopened?** The brief doesn't say. A steward may, since ovens break and cooks fall ill. That clears the ticks, and cooks can change their dishes until it's fixed again.
- **Which dish loses when there isn't room for all?** The one that asked last. A steward who wants it in can set other dishes aside.
- **May a steward change a cook's dish?** No. They can only set it aside, or delete the whole meal.
- **Who may join?** Anyone with an email address, who then sees every meal. To have stewards invite each cook instead, change share/joining.stet.

## Rules that always hold
Who may see and do what:
- A visitor who isn't signed in sees nothing, and changes nothing.
- A cook sees every meal, with its ovens, dishes, plan and cooks' names. Only stewards see email addresses. Nothing else is secret, so no table is private.
- Only a steward adds or deletes a meal, sets its times, lists its ovens, sets a dish aside, or fixes or reopens its plan. An admin is a steward who also gives out roles. Stewards can bring dishes too.
- Only its cook adds, changes or withdraws a dish.
- While a plan is fixed, its dishes, ovens and times don't change.
- A steward fixes only the plan that they were looking at.
- Only a steward or a cook with a dish in the meal ticks off its steps, and only once the plan is fixed.

The plan:
- A dish bakes only at a temperature that its cook listed, for the time that they gave with it, in an oven that gets that hot.
- Pans never exceed the rack space: each lies within its rack, and no two are in the same place at once.
- Dishes that are in an oven together bake at the same temperature, and the oven has time to preheat and to change its heat.
- Nothing starts before the kitchen opens. Each dish is out in time to rest, and doesn't wait longer than its cook allows.
- Any dish that doesn't fit is named, with the reason.
- Once a dish has a place, nothing that another cook does takes it out of the plan. Its oven, time and temperature may change until the plan is fixed.
