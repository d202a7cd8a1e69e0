# A Hand With the Lift

Heating technicians mostly work alone, but it takes two to lift a furnace. This web app finds the colleague who can lend those few minutes with the least extra driving.

- **A dispatcher** enters the districts and the drives between them, gives each technician a shift, and books the day's jobs on a board that shows everyone's day.
- **A technician** posts when they need a hand and for how long. They see who fits, best first, why the others don't, and which nearby times would do better.
- **The colleague who is asked** sees the detour, and accepts or declines. Accepted help is then an appointment like any other.

Open pages follow each other's changes, and each side is also told by mail. NOTES.md has the rules, and the questions that the brief left open.

## Starting it

    ADMIN_EMAIL=you@example.com ADMIN_PASSWORD=choose-a-long-one stet run --watch

Sign in at http://127.0.0.1:8081, and the board lists the first steps. Everyone else joins by invitation, and `stet run` prints the mail with their link. The server starts without those two settings too, but then has no account to sign in to. An admin gives out roles, and can demote or disable any other admin.

`stet test` runs the tests, and `stet prove` the proofs. The tests and `--watch` need Node 22.15 or later.

## What's proved, and what's only tested

**Proved of the matcher,** against the brief's rule as src/matching_spec.stet states it:
- For a day with no overlapping appointments, a colleague fits exactly when they can arrive from their previous stop, stay the whole time and reach the next on schedule. That's within their shift, and without setting out in the past.
- A detour runs between the lift's real neighbors, with the chart's drive times, and its extra driving is what it adds to the direct drive. The ranking has everyone who fits among those it's given, with the least extra driving first.
- The day that it's given has all of that person's jobs and accepted help, and nothing else. Reading their shift and the firm's clock, and choosing whose days to rank, are only tested.

**Proved for every change that the server can save,** and also checked each time:
- Nobody is booked in two places at once, so two requests never claim the same minutes of a helper.
- Help is accepted only if the matcher says that it fits at that moment, drives included.
- Only the colleague who was asked can accept, and what they accepted isn't changed under them.
- Only a request's technician or a dispatcher can post it, move it, cancel it or choose whom to ask. That a stranger can't decline for the helper is only tested.
- Only a dispatcher changes districts, drives, shifts, jobs or the time zone.

**Proved of a customer's details:** one function alone can read them, and it gives them only to a dispatcher, the technician that they're saved under, or a helper who has accepted. That they're saved under the right technician, and that no reply passes them on, is only tested.

**Checked on every save, but not proved:** no later change strands a helper, a lift stays within its job, and help that was given stays on the record.

**Only tested:** the screens, the mail, the suggested times, who sees which requests, and the words of each refusal. The tests include races, lost replies, crashes, and generated mornings whose routes are checked without the matcher.

## Finding your way

- src/matching.stet is the matcher, and src/schedule.stet feeds it. src/state.stet has the saved data and names its rules, which src/rules.stet spells out. src/access.stet says who may see what. Most other files in src/ are what one screen calls.
- site/ is the page, which starts at site/src/app.stet. share/ is used by both.
- src/busy_day.tests sets up a realistic day, for screenshots with `stet eval`.

The page uses Stet's look, data tables, dialogs, menus, toasts, tooltips, combobox and icons. It leaves two parts that might have fitted. The data table's `grid` edits a row type's fixed fields, and the drive chart's columns are the districts. extra/sortable puts rows in order, and the board places jobs by their times.

## Putting it online
Stet's pages are experimental, and `stet doc KNOWN.pages` lists their known bugs.

For a hosting service, run `stet release --verify --target x86_64-linux-gnu` and then `stet deploy docker`, which adds a Dockerfile and out/backup. Ship everything in out/, and give it these settings. `stet doc DEPLOY BACKUPS` has the rest.
- HOST=0.0.0.0 serves other machines, and PORT is 8080 by default. HOSTS lists the names that people call it by, separated by commas, such as notes.example.com or a router's nas.lan or nas.fritz.box. The server refuses any other, apart from an address or a local name such as localhost.
- STET_BEHIND_PROXY=https says that a proxy in front of it handles TLS. With no proxy, as on a local network, set it to `none`. Passwords and cookies then travel unencrypted.
- DATA is the folder that it saves in, which has to be on a disk that lasts. After the first start, set DATA_THERE=1, so that it won't start empty if that disk is missing. Back it up with `out/backup --from FOLDER --to NEW_FOLDER`, and never with cp.
- ADMIN_EMAIL and ADMIN_PASSWORD add an admin. Use an address that's yours, since its mail can reset the password. If no admin can sign in, a new address adds another.
- SMTP is the mail relay's HOST:PORT, and SMTP_LOGIN is user:password@HOST if it needs a login. MAIL_FROM is the sender's address, and SITE_URL is where a mail's links lead.
