# Community Ovens

An oven planner for a shared hall kitchen. A steward lists the ovens and sets the serving time. Each cook enters a dish's pan, and the temperatures that it can take with a time for each, or brings one of their dishes from another meal again with one tap. The app groups the dishes that can share a heat, works backward from the meal, and writes the timetable: what goes in and where on the rack, what comes out, and when to turn each dial. It names any dish that doesn't fit, and says what would help. Once the steward fixes the plan, the cooks follow it on their phones and tick off its steps, or print it. If a dish or the meal runs late, a steward gives its new time on the timetable, sees what would move, and agrees, while the plan stays fixed. Whatever else changes on the day, dishes that have gone in keep their times, and so do the dial steps that were due.

## Starting it
It's written in Stet. Its tests and `stet run --watch` need Node 22.15 or later.

    ADMIN_EMAIL=you@example.com ADMIN_PASSWORD='a long password' stet run --watch

Open http://127.0.0.1:8081, sign in as that admin, and plan a meal. Cooks create their own accounts with a mailed code, which `stet run` prints. Under People, stewards invite or disable cooks, and admins give out roles and can demote or disable each other. The server also starts with no settings, but then has nobody who can plan a meal.

    stet test       # checks the code and runs its tests. With --scripts, it also runs the built app, which needs Chromium and Python 3
    stet prove      # proves the claims
    stet accept     # records the stored types, after they change
    stet release    # writes a release of the server, with the page in it, to out/

NOTES.md has the rules and any open questions, and AGENTS.md says where things are in the code.

## What's proved
Of every plan that the planner makes (src/planner/promises.stet):
- A dish bakes only at a temperature that its cook listed, for the time that goes with it, in an oven that gets that hot. One that's set aside isn't baked.
- Each pan is given room of its own shape. None hangs off its rack, and no two are in the same place at once. Nothing is on the rack above a tall dish.
- Dishes that are in an oven together share its temperature, and one that bakes alone has no company.
- There's time to preheat after the kitchen opens, and to change the heat between dishes. Each dish is out in time to rest, and waits no longer than its cook allows, plus any minutes that a steward agreed to in a delay. The planner adds none.
- Until the kitchen opens, a dish is only left out if the plan has no gap for it: no oven, temperature, time and spot where it could bake without moving another dish (src/planner/search.stet).

Of every saved meal's timetable (share/timetable_rules.stet and src/planner/following.stet):
- Each planned dish goes in once and comes out once, at the plan's times and in its oven. No other dish is moved.
- The dial steps that were due at the last change are all there, and no other is at a time that had passed.
- Before a dish goes in, the dial is set to its temperature, and it isn't touched again until the dish is out. For each dish that was still to go in at the last change, the oven has had time to get there.
- A cold oven is preheated, no step that was still to come sets a dial above its oven's top heat, and no oven is left on. One that's switched off stays off for at least 30 minutes.
- The steps are in order, between the kitchen's opening and the meal. No pan goes where another has yet to come out.

Of what the server sends to a meal's screens (src/meal_view.stet):
- The steps are such a timetable of the saved plan, each with its own tick. The ovens, the serving time and the revision are the saved ones.
- Every dish is listed once, as the plan bakes it, as already baked, or as left out, with the true minutes by which it waits too long.
- A dish is only called too big, too tall, too hot or too long if that's so, and then no plan could bake it. One that has "no room" could be baked in an empty kitchen, starting when it opens.

Of bringing a dish again (src/offers.stet):
- A cook is offered 20 dishes at most. Each is their own, just as it's saved in another meal that has the same measures, and comes with that meal's title.
- Only such a dish can be brought again, and only if it's still as the request says it was shown. It's saved as a new dish of theirs that's the same in all that they entered, and isn't set aside.
- Adding a dish, bringing one again, changing it, withdrawing it, setting it aside, bringing it back or deleting its meal changes no other meal (also src/dishes.stet and src/meals.stet).

Of every change that the server can save (src/state.stet):
- Only its cook adds, changes or withdraws a dish, unless a steward deletes the whole meal. A dish is saved just as its cook sent it.
- Only a steward adds, sets up or deletes a meal, sets a dish aside, or fixes, delays or reopens a plan. A meal's measures and time zone never change.
- While a plan is fixed, only a delay changes it, and the meal can't be deleted until it's served. An empty plan can't be fixed.
- A delay comes before the serving time, and only makes times later. The opening, the ovens and the dishes stay. Each planned dish keeps its oven, spot, temperature and whole baking time, and one that was left out stays out.
- A late dish or meal gets the time that was given. The other dishes that have gone in stay, and the rest move at least as far as the meal (src/running_late.stet).
- A delay is only saved if the request has its serving time, each dish that moves and each that would wait too long (src/delays.stet). No change to an open plan puts a planned dish further over its wait.
- Each change keeps the dial steps that were due, at their clock times, unless their oven is removed or the opening is moved to the current minute or later.
- Once the serving time has passed, a meal's dishes don't change, and it isn't fixed or reopened.
- A dish that has a place keeps one, unless that dish or its own oven changes, or its bake, moved with the meal, would need preheating before the kitchen opens. Bringing the meal forward on the day can also cost it that, but only if the bake would then start in the past, clash with one that has gone in, or come before its oven could be ready. One that's on has to reach its heat and perhaps change it, and one that's off has to stay off for 30 minutes and then preheat.
- A cook's change only costs their dish its place if the request says that they agreed (src/dishes.stet).
- No dish is given a clock time that has passed, apart from a late one that had gone in.
- A dish that has gone in keeps its oven, spot, temperature and clock times, unless its oven is removed, someone starts again, or it's the one late dish of a delay and isn't yet due out. To start again is to withdraw it, set it aside, or move the opening to the current minute or later.
- If its oven is removed, such a dish gets no other bake until someone starts again, or its cook changes its temperatures or baking times.
- Only a steward, or a cook with a dish in the meal, ticks off its steps. A tick has the name of whoever made it first. After a delay, each tick is one that was there, on the same chore at the same oven.
- Each change to a meal's setup, dishes or plan is a new revision. Fixing a plan, reopening it, ticking a step and deleting a meal only succeed on the revision that the page sent.

The proofs stop at the server's reply, and say nothing of a call that panics. They take Stet's own libraries on trust, such as its store and its sign-in. The rules about changes don't cover rows that another release saved.

## What's checked as it runs
- That a meal's plan is sound, that it has no dish that's listed as already baked or cut short, and that only a fixed plan has ticks, whenever a meal is made or read back.
- At the same times, that the saved dial steps gave each dish that had gone in its heat, and leave time to heat its oven for each of the others. The timetable's proofs start from that, so a change that broke it would fail, and save nothing.
- The rules about changes that are in `State.rules`, once more at each save. That's all of those above, but for what a request sent.
- That only a steward sets someone else's name. That one isn't proved.

## What's only tested
- **That other dishes are moved to make room, when they could be.** The search doesn't try every arrangement, so in a crowded kitchen it can miss one, and "no room" only means that it found none. These tests fail if it gets worse:
  - On 300 small meals it misses nothing that an exhaustive search finds. 100 of them have two ovens, pans of many sizes, and dishes that are tall or bake alone.
  - When a finished plan's dishes are added to a new meal in another order, some are left out in 2 of 30 meals that began with 12 dishes, and 6 of 30 that began with 20.
  - Of 320 pans that exactly fill the racks of two ovens, it leaves out 8.
- **That a valid request is accepted.** A server that refused everything would pass the proofs about changes. Random requests are compared with a plain model of NOTES.md.
- **That a delay moves things no further than it must,** keeps the order of dishes that can't share, and loses no tick from a step that's still there. Delays on 200 drawn days are compared with a slow model, and cooks then follow them. Which delays are refused, and the time that a meal is said to be put back from, are only tested too.
- **Which of a cook's dishes are offered, and in what order.** That takes in that none is missed, and that a name is offered once and not if they have it in this meal. The offers are compared with a slow model through 800 random changes. That a tap is refused for a name that they already have, and the reason that each refusal gives, are only tested too.
- **All that the screens show,** including the wording and the clock time of each step, when to move a rack, the chart of the ovens' heats, and which revision the page sends.
- That an oven isn't on for longer than it needs to be, or goes off at once when it's no longer needed. Also which of several sound plans is chosen, and the advice for a dish that's left out.
- That once the kitchen is open, a dish gets a place if there's still time for it. That a change then passes the check on its dial steps, for which cooks follow 300 drawn days in a model kitchen.
- Which dish and time a refusal names, how many minutes a dish had when its oven was removed, and that no change to an open plan puts one that's already baked further over its wait. That the page asks a cook or a steward before it sends their agreement.
- Dates, time zones and clock changes, the limits on ovens and dishes, and how quickly the largest meal is planned. That's about 0.2 s for a change, and up to a second if one rack holds fifty tiny pans.
- That a visitor sees nothing, and that only stewards see email addresses.
- Screens that are out of date, people acting at once, lost replies and restarts.

## The page's parts
It uses Stet's look, data_table, dialog, toasts, tooltips, avatar and icons. It leaves out tabs, because each part of a meal has an address of its own and is reached by a link. It leaves out menus and combobox, because each choice is from a few fixed ones, and zoomable, because the chart and the racks are drawn to fit the screen. The dishes to bring again are in the look's list and not in a data_table, because they're a few choices in a fixed order, with nothing to sort or search.

## Putting it online
Stet's pages are experimental, and `stet doc KNOWN.pages` lists their known bugs.

For a hosting service, run `stet release --verify --target x86_64-linux-gnu` and then `stet deploy docker`, which adds a Dockerfile and out/backup. Ship everything in out/, and give it these settings. `stet doc DEPLOY BACKUPS` has the rest.
- HOST=0.0.0.0 serves other machines, and PORT is 8080 by default. HOSTS lists the names that people call it by, separated by commas, such as notes.example.com or a router's nas.lan or nas.fritz.box. The server refuses any other, apart from an address or a local name such as localhost.
- STET_BEHIND_PROXY=https says that a proxy in front of it handles TLS. With no proxy, as on a local network, set it to `none`. Passwords and cookies then travel unencrypted.
- DATA is the folder that it saves in, which has to be on a disk that lasts. After the first start, set DATA_THERE=1, so that it won't start empty if that disk is missing. Back it up with `out/backup --from FOLDER --to NEW_FOLDER`, and never with cp.
- ADMIN_EMAIL and ADMIN_PASSWORD add an admin. Use an address that's yours, since its mail can reset the password. If no admin can sign in, a new address adds another.
- SMTP is the mail relay's HOST:PORT, and SMTP_LOGIN is user:password@HOST if it needs a login. MAIL_FROM is the sender's address, and SITE_URL is where a mail's links lead.
