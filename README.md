# Community Ovens

Community Ovens is a web app for home cooks who share a hall kitchen before a big meal. It works out how all their dishes can get through the ovens in time.

A *steward* lists the ovens and sets the serving time. Each *cook* enters a dish: the size of its pan, and the temperatures that it can take, with a baking time for each. The app finds temperatures that several dishes can share, and works backward from the meal. It then writes a timetable, which says what goes in and where on the rack, what comes out, and when to turn each dial. If a dish doesn't fit, the app names it, and says what would help.

## Starting it
The app is written in Stet. Its tests and `stet run --watch` need Node 22.15 or later. Run this in the project's folder:

    ADMIN_EMAIL=you@example.com ADMIN_PASSWORD='a long password' stet run --watch

Open http://127.0.0.1:8081, and sign in with that address and password. You're now an admin, which is a steward who can also give out roles. The server starts without those two settings too, but then nobody can plan a meal.

## Planning a first meal
1. Choose **Plan a meal**. Call it Harvest supper, and give it tomorrow's date. Have the kitchen open at 2:00 PM, and set the serving time to 6:00 PM. Leave the measures as °C and cm, and choose **Add the meal**.
2. Choose **Add an oven**. Call it Range, and make its racks 60 cm wide and 40 cm deep. The form already says that it has 2 racks, reaches 250 °C, preheats in 15 minutes and changes its heat in 10. Choose **Save the oven**.
3. Go to **Plan**, and use **Add a dish** for each of these in turn. Each pan has a button that fills in its size. **Another temperature** adds a row for the gratin's second choice.

   | Dish | Pan | Temperatures it can take | Minutes it must rest | Then it can wait |
   |-|-|-|-|-|
   | Roast | Roaster | 200 °C for 60 minutes | 15 | Up to 30 min |
   | Gratin | Baking dish | 180 °C for 50 minutes, or else 200 °C for 40 | 0 | Up to 30 min |
   | Cake | Loaf tin | 160 °C for 45 minutes | 0 | All day |

4. Go to **Timetable**, which now has these steps.

   | Time | What to do |
   |-|-|
   | 3:35 PM | Preheat Range to 160 °C |
   | 3:50 PM | Put Cake in Range |
   | 4:35 PM | Take Cake out of Range |
   | | Turn Range to 200 °C |
   | 4:45 PM | Put Roast in Range |
   | 5:20 PM | Put Gratin in Range |
   | 5:45 PM | Take Roast out of Range |
   | 6:00 PM | Take Gratin out of Range |
   | | Switch off Range |
   | 6:00 PM | Serve |

The cake goes first, since it can wait. The gratin gets its second choice, so that it can share the oven with the roast, and its baking time drops to match. The roast comes out in time to rest.

## Cooking with others
Anyone with an email address can join as a cook. They create their own account with a mailed code, which `stet run` prints. Under People, stewards invite or disable cooks, and admins give out roles and can demote or disable each other. A cook who has entered a dish for another meal can bring it again with one tap.

The plan changes as dishes are added, until a steward chooses **Fix the plan**. The cooks then follow the timetable on their phones and tick off its steps, or print it.

If a dish or the meal runs late, a steward gives its new time on the timetable, sees what would move, and agrees. The plan stays fixed meanwhile. For any other change, they reopen it. They're asked first if a new date or time would cost a dish its place, or start the day again. Whatever else changes on the day, dishes that have gone in keep their times, and so do the dial steps that were due.

## Limits that you could meet
- A mistyped delay can't be corrected, since a delay only makes times later. Check the new times before you agree.
- A dish can't be reported late once it's due out.
- "No room" can be wrong. In an oven with three racks, a gratin that's added after eleven loaves can be left out, though all twelve accept one temperature and would fit at it.
- A dish that's withdrawn while it's inside has no step to take it out, and an oven that's removed has none to switch it off. Someone has to remember to do those.
- Setting a dish aside while its oven heats can make it too late, even if it's brought straight back. The oven is then taken to be off, and has to stay off for 30 minutes.
- If a cook shortens a baking time to finish a half-baked dish, that shorter time is what's offered for their next meal.
- A meal keeps the time zone of the device that added it, so add it from one that's set to the hall's.
- A timetable that's printed with "Only my dishes" doesn't say so, though it leaves out the other dishes and every turn of a dial.

## What's proved and what's tested, in short
A rule that's *proved* has been shown by Stet's prover to hold for every input. One that's *tested* has only been tried on examples.

It's proved that a dish only bakes at a temperature that its cook listed, for the matching time, and that pans never exceed the rack space. It's proved that the timetable's steps carry out the plan, and that the server lists each dish that's left out. It's also proved that cooks change only their own dishes, and only until the plan is fixed.

It's only tested that the planner makes room by moving other dishes, that a dish gets its favorite temperature, and that a valid request is accepted. All that the screens show is only tested too. The next three sections give the details.

## What's proved
The planner goes by the clock, and not by ticks. So a dish has *gone in* once its time to go in has passed, and a step *was due* once its time has passed. To *start the day again* is to move the kitchen's opening to the current minute or later.

The planner runs after each change to an open meal's details, ovens or dishes. These are proved of every plan that it makes (src/planner/promises.stet and search.stet):
- A dish bakes only at a temperature that its cook listed, for the time that goes with it, in an oven that gets that hot. One that's set aside isn't baked.
- Each pan is given room of its own shape. None hangs off its rack, and no two are in the same place at once. Nothing is on the rack above a tall dish.
- Dishes that are in an oven together share its temperature, and one that bakes alone has no company.
- There's time to preheat after the kitchen opens, and to change the heat between dishes.
- Each dish is out in time to rest. It waits no longer than its cook allows, unless a steward agreed to that in a delay.
- Until the kitchen opens, the planner only leaves a dish out if there's no gap where it could bake without moving another. That it's handed every waiting dish is only tested.

A delay doesn't run the planner. A delayed plan is checked against the first five rules before it's saved, and a dish that it makes room for stays out until the plan is reopened. Reopening runs the planner, and keeps the old plan if no dish gets a place. That the old plan then has no gap is only tested.

These are proved of every saved meal's timetable (share/timetable_rules.stet and src/planner/following.stet):
- Each planned dish goes in once and comes out once, at the plan's times and in its oven. No other dish has a step.
- Before a dish goes in, the dial is set to its temperature, and it isn't touched again until the dish is out.
- A cold oven is preheated. One that's switched off stays off for at least 30 minutes, and each oven's last step switches it off.
- Each dish that was still to go in when the meal last changed has an oven that's had time to heat. No step that was still to come then is above its oven's top heat.
- The dial steps that were due at that change are all there, and no other dial step is put in the past.
- The steps are in order, between the kitchen's opening and the meal. No pan goes where another has yet to come out.

These only cover the dishes and ovens that the plan has now. No step takes out a dish that was withdrawn or set aside while it was inside. None switches off an oven that was removed, or that was on when the day was started again.

These are proved of what the server sends to a meal's screens (src/meal_view.stet):
- The steps are that timetable, each with its own tick. The ovens and the serving time are the saved ones.
- Every dish is listed once: as the plan bakes it, as already baked, or as left out. If it waits too long, the minutes over are right.
- A dish is only called too big, too tall, too hot or too long if that's so, and then no plan could bake it.
- A dish that has "no room" could be baked in an empty kitchen, starting when it opens. That doesn't prove that the ovens are full.

These are proved of bringing a dish again (src/offers.stet):
- A cook is offered 20 dishes at most. Each is their own, just as it's saved in another meal that has the same measures, and comes with that meal's title.
- Only such a dish can be brought again, and only if it hasn't changed since it was shown. It's saved as a new dish of theirs that's the same in all that they entered, and isn't set aside.
- Adding a dish, bringing one again, changing it, withdrawing it, setting it aside, bringing it back or deleting its meal changes no other meal (also src/dishes.stet and src/meals.stet).

These are proved of who may change what (src/state.stet, and the claims in src/dishes.stet, fixing.stet, meals.stet and ticks.stet):
- Only its cook adds, changes or withdraws a dish, unless a steward deletes the whole meal. A dish is saved just as its cook sent it.
- Only a steward adds, sets up or deletes a meal, sets a dish aside, or fixes, delays or reopens a plan. A meal's measures and time zone never change.
- Reopening a plan only changes it if that gives a dish a place, and keeps to the rules below for any change.
- While a plan is fixed, only a delay changes it, and the meal can't be deleted until it's served. An empty plan can't be fixed.
- Once the serving time has passed, a meal's dishes don't change, and it isn't fixed or reopened. A steward can still delete it, or give a new date to one that isn't fixed.
- Only a steward, or a cook with a dish in the meal, ticks off its steps. Ticking a step again keeps the first name.
- Fixing a plan, reopening it, ticking a step and deleting a meal are refused if the meal's details, ovens, dishes or plan have changed since they were shown.

These are proved of what a change does to the plan (src/state.stet and dishes.stet):
- A dish that has a place keeps one, though not always the same one. It can only be left out if:
  - that dish or its own oven is changed or removed, or
  - the meal's times change, and its oven would have to be preheated before the kitchen opens, or
  - the meal is brought forward on the day, and the dish would clash with one that has gone in, or go in before its oven could be ready.
- A cook's own change only costs their dish its place if they agreed.
- A change to an open meal's date or times only costs a dish its place, or makes it count as raw, if the steward's agreement names that dish. It only starts the day again after a step was due if they agreed to that too (src/meals.stet and setbacks.stet).
- No dish is given a time that has passed, unless it had gone in and a steward says that it was late.
- A dish that has gone in keeps its oven, spot, temperature and clock times. That ends if it's withdrawn or set aside, its oven is removed, or the day is started again. A steward can also give it a later time, until it's due out.
- If its oven is removed, such a dish isn't baked again unless somebody asks. They ask by changing its temperatures or baking times, withdrawing it, setting it aside or starting the day again.
- A dial step that was due keeps its clock time, unless its oven is removed or the day is started again.
- No change to an open plan puts a planned dish further over its wait.

These are proved of a delay (src/state.stet, running_late.stet and delays.stet):
- It's made before the serving time, and only makes times later. The opening, the ovens and the dishes stay as they are.
- Each planned dish keeps its oven, spot, temperature and whole baking time. One that was left out stays out.
- The late dish or meal gets its new time. The other dishes that have gone in stay, and the rest move at least as far as the meal. That this is the dish and the time that the steward entered is only tested.
- It moves no dish that's ticked as put in, except the one that the steward said was late.
- It's only saved if the steward agreed to its serving time, each dish that moves, and each that would wait too long.
- It makes up no tick: each was already on a step that does the same thing at the same oven.

The proofs stop at the server. What someone was shown, or agreed to, is whatever their page's request says. The proofs say nothing of a call that panics, and take Stet's own libraries on trust, such as its store and its sign-in. The rules about changes don't cover rows that another release saved.

## What's checked as it runs
A change that failed one of these checks would save nothing.
- Whenever a meal is made or read back, its plan has to keep the planner's first five rules. It can't bake a dish that's listed as already baked or cut short, and it can only have ticks if it's fixed.
- At the same times, the saved dial steps have to have given each dish that had gone in its heat, and to leave time to heat its oven for each of the others. The timetable's proofs start from that.
- At each save, the proved rules that are in `State.rules` are checked once more.
- Each save also checks that only a steward sets someone else's name. That one isn't proved.

## What's only tested
- **Other dishes are moved to make room, when they could be.** The search doesn't try every arrangement, so in a crowded kitchen it can miss one, and "no room" only means that it found none. These tests fail if it gets worse:
  - On 300 small meals it misses nothing that an exhaustive search finds. 100 of them have two ovens, pans of many sizes, and dishes that are tall or bake alone.
  - When a finished plan's dishes are added to a new meal in another order, some are left out in 2 of 30 meals that began with 12 dishes, and 6 of 30 that began with 20.
  - Of 320 pans that exactly fill the racks of two ovens, it leaves out 8.
- **A dish gets its cook's favorite temperature.** On 100 drawn days, the only dish still to go in always has the first that there's time for. In 300 small meals, an exhaustive search finds no favorite that was given up just to save oven time. The planner can miss one that takes moving other dishes too, as it did in 2 of 6,000 such plans.
- **A valid request is accepted.** A server that refused everything would pass the proofs about changes. So random requests are compared with a plain model of the rules.
- **A delay moves things no further than it must.** It keeps the order of dishes that can't share, and loses no tick from a step that's still there. Delays on 200 drawn days are compared with a slow model, and cooks then follow them. Which delays are refused, and the time that a meal is said to be put back from, are only tested too.
- **A cook is offered the right dishes to bring again, in the right order.** None is missed, and a name is offered once, and not if they have it in this meal. The offers are compared with a slow model through 800 random changes. Tests also check that a tap is refused for a name that they already have, and the reason that each refusal gives.
- **The screens show what the server sent.** That takes in the wording and the clock time of each step, when to move a rack, and the chart of the ovens' heats. Tests also check that the page's requests truly say what it showed, and type in the first meal above.
- An oven isn't on for longer than it needs to be, and goes off at once when it's no longer needed.
- Tests check which of several sound plans is chosen, and the advice for a dish that's left out. On drawn meals, reopening places just the dishes that were told it would.
- Once the kitchen is open, a dish gets a place if there's still time for it, and the change passes the check on its dial steps. For that, cooks follow 300 drawn days in a model kitchen.
- A refusal names the right dish and time, and a dish whose oven was removed is given the right count of minutes. No change to an open plan puts a dish that's already baked further over its wait.
- The page asks a cook or a steward before it sends their agreement. A steward is asked about no dish that their new times wouldn't set back.
- Dates, time zones and clock changes are read correctly. Typed times are read back in every zone, on the days around its next two changes.
- The limits on ovens and dishes are kept, and the largest meal is planned quickly. A change takes about 0.2 s, and up to a second if one rack holds fifty tiny pans.
- A visitor sees nothing, and only stewards see email addresses. Only the right people give out roles, or invite or disable someone.
- The app copes with screens that are out of date, people acting at once, lost replies and restarts.

## Clocks
Times are read and shown by the server's rules for the hall's time zone, so they agree with those typed on any device. The compiler checks that the page doesn't ask the browser for its own rules (site/src/app.stet), except that the Dishes screen is let off two calls that its table has. What that screen shows is only tested.

The server's rules are those that came with Stet when it was built, and the app can't know whether they or a device's are right. If the server's are wrong for a place, its times still read as typed. But the countdown, and when a dish counts as gone in or the meal as served, are off by the difference, which is usually an hour. The server and Chromium 156 differ in this way about Havana in early 2027. A build with newer rules shows a meal that's already saved by those rules, so after upgrading, check the times of any coming meal in a place whose rules changed.

## Working on it
    stet test       # checks the code and runs its tests. With --scripts, it also runs the built app, which needs Chromium and Python 3
    stet prove      # proves the claims
    stet accept     # records the stored types, after they change
    stet release    # writes a release of the server, with the page in it, to out/

NOTES.md has the rules and any open questions, and AGENTS.md says where things are in the code.

## The page's parts
It uses Stet's look, data_table, dialog, toasts, tooltips, avatar and icons. It leaves out tabs, because each part of a meal has an address of its own and is reached by a link. It leaves out menus and combobox, because each choice is from a few fixed ones, and zoomable, because the chart and the racks are drawn to fit the screen. The dishes to bring again are in the look's list and not in a data_table, because they're a few choices in a fixed order, with nothing to sort or search.

## Putting it online
Stet's pages are experimental, and `stet doc KNOWN.pages` lists their known bugs.

For a hosting service, run `stet release --verify --target x86_64-linux-gnu` and then `stet deploy docker`, which adds a Dockerfile and out/backup. Ship everything in out/, and give it these settings. `stet doc DEPLOY BACKUPS` has the rest.
- HOST=0.0.0.0 serves other machines, and PORT is 8080 by default. HOSTS lists the names that people call it by, separated by commas, such as notes.example.com or a router's nas.lan or nas.fritz.box. The server refuses any other, apart from an address or a local name such as localhost.
- STET_BEHIND_PROXY=https says that a proxy in front of it handles TLS. With no proxy, as on a local network, set it to `none`. Passwords and cookies then travel unencrypted.
- DATA is the folder that it saves in, which has to be on a disk that lasts. After the first start, set DATA_THERE=1, so that it won't start empty if that disk is missing. Back it up with `out/backup --from FOLDER --to NEW_FOLDER`, and never with cp.
- ADMIN_EMAIL and ADMIN_PASSWORD add an admin. Use an address that's yours, since its mail can reset the password. If no admin can sign in, a new address adds another.
- SMTP is the mail relay's HOST:PORT, and SMTP_LOGIN is user:password@HOST if it needs a login. MAIL_FROM is the sender's address, and SITE_URL is where a mail's links lead.
