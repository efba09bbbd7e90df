# Community Ovens

An oven planner for a shared hall kitchen. A steward lists the ovens and sets the serving time. Each cook enters a dish's pan, and the temperatures that it can take with a time for each. The app groups the dishes that can share a heat, works backward from the meal, and writes the timetable: what goes in and where on the rack, what comes out, and when to turn each dial. It names any dish that doesn't fit, and says what would help. Once the steward fixes the plan, the cooks follow it on their phones and tick off its steps, or print it.

## Starting it
It's written in Stet. Its tests and `stet run --watch` need Node 22.15 or later.

    ADMIN_EMAIL=you@example.com ADMIN_PASSWORD='a long password' stet run --watch

Open http://127.0.0.1:8081, sign in as that admin, and plan a meal. Cooks create their own accounts with a mailed code, which `stet run` prints. Under People, stewards invite or disable cooks, and admins give out roles and can demote or disable each other. The server also starts with no settings, but then has nobody who can plan a meal.

    stet test       # checks the code and runs its tests. With --scripts, it also opens the built app in Chromium
    stet prove      # proves the claims
    stet accept     # records the stored types, after they change
    stet release    # writes a release of the server, with the page in it, to out/

NOTES.md has the rules and the open questions, and AGENTS.md says where things are in the code.

## What's proved
Of every plan that the planner makes (src/planner/), which is checked again whenever a meal is saved:
- A dish bakes only at a temperature that its cook listed, for the time that goes with it, in an oven that gets that hot.
- No pan hangs off its rack, and no two are in the same place at once. Nothing is on the rack above a tall dish.
- Dishes that are in an oven together share its temperature, and one that bakes alone has no company.
- There's time to preheat after the kitchen opens, and to change the heat between dishes. Each dish is out in time to rest, and waits no longer than its cook allows.

Of every change that the server can save (src/state.stet):
- Only its cook adds, changes or withdraws a dish, unless a steward deletes the whole meal.
- Only a steward sets up a meal, sets a dish aside, or fixes or reopens a plan.
- While a plan is fixed, its dishes, ovens and times don't change.
- A dish that has a place keeps one, whatever other cooks do.
- Only a steward, or a cook with a dish in the meal, ticks off its steps.

The list of dishes that the server sends to the page has every dish, either as the plan bakes it or as left out. The proofs take Stet's own libraries on trust, such as its store and its sign-in.

## What's only tested
- **That a dish gets a place when there is one.** A planner that left every dish out would pass the proofs about plans. The search is compared with an exhaustive one on small meals, but it doesn't try every arrangement, so in a crowded kitchen it can miss one.
- **The timetable,** including when each dial is turned. Generated meals are acted out from it, step by step, in a model kitchen.
- The reason and the advice for a dish that's left out, and all that the screens show.
- Dates, time zones and clock changes, and what's refused once a meal has been served.
- That a visitor sees nothing, and that only stewards see email addresses.
- Screens that are out of date, people acting at once, lost replies and restarts.

## The page's parts
It uses Stet's look, data_table, dialog, toasts, tooltips, avatar and icons. It leaves out tabs, because each part of a meal has an address of its own and is reached by a link. It leaves out menus and combobox, because each choice is from a few fixed ones, and zoomable, because the chart and the racks are drawn to fit the screen.

## Putting it online
Stet's pages are experimental, and `stet doc KNOWN.pages` lists their known bugs.

For a hosting service, run `stet release --verify --target x86_64-linux-gnu` and then `stet deploy docker`, which adds a Dockerfile and out/backup. Ship everything in out/, and give it these settings. `stet doc DEPLOY BACKUPS` has the rest.
- HOST=0.0.0.0 serves other machines, and PORT is 8080 by default. HOSTS lists the names that people call it by, separated by commas, such as notes.example.com or a router's nas.lan or nas.fritz.box. The server refuses any other, apart from an address or a local name such as localhost.
- STET_BEHIND_PROXY=https says that a proxy in front of it handles TLS. With no proxy, as on a local network, set it to `none`. Passwords and cookies then travel unencrypted.
- DATA is the folder that it saves in, which has to be on a disk that lasts. After the first start, set DATA_THERE=1, so that it won't start empty if that disk is missing. Back it up with `out/backup --from FOLDER --to NEW_FOLDER`, and never with cp.
- ADMIN_EMAIL and ADMIN_PASSWORD add an admin. Use an address that's yours, since its mail can reset the password. If no admin can sign in, a new address adds another.
- SMTP is the mail relay's HOST:PORT, and SMTP_LOGIN is user:password@HOST if it needs a login. MAIL_FROM is the sender's address, and SITE_URL is where a mail's links lead.
