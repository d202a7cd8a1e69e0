# A Hand With the Lift

Heating technicians mostly work alone, but it takes two to lift a furnace. This web app finds the colleague who can lend those few minutes with the least extra driving.

- **A dispatcher** enters the districts and the drives between them, gives each technician a shift, and books the day's jobs on a board that shows everyone's day.
- **A technician** posts when they need a hand and for how long. They see who fits, best first, why the others don't, and which nearby times would do better.
- **The colleague who is asked** sees the detour, and accepts or declines. Accepted help is then an appointment like any other.
- **When a lift runs long,** its helper presses "Stay 10 more minutes", as often as their day and the job allow.
- **When a job overruns or finishes early,** its technician or a dispatcher reports the real end. They see first which jobs and requests would move, and which lifts would be lost. The booked times stay on show, so that someone can ring the customer.

Open pages follow each other's changes, and each side is also told by mail, as is a helper who has to leave earlier or go to another address, and a technician whose question no longer fits the colleague they asked. NOTES.md has the rules and their limits.

The app can't know where someone is on the road, or whether they turned up. A helper who is let go before a lift begins counts as still being at their previous stop, even if they had set out. One who is let go during it counts as being at that job, even if they never came.

It only knows what's reported, so a job that overruns unreported still counts as ending on time. Nor can it undo a lift that has begun. Once one after a job has, that job's end can't be reported, even if the helper never got there.

A lift that runs long with no press still counts as ending on time, and its helper looks free from then. The same goes if the press is refused, or comes once the lift is over.

## Starting it

    ADMIN_EMAIL=you@example.com ADMIN_PASSWORD=choose-a-long-one stet run --watch

Sign in at http://127.0.0.1:8081, and the board lists the first steps. Everyone else joins by invitation, and `stet run` prints the mail with their link. The server starts without those two settings too, but then has no account to sign in to. An admin gives out roles, and can demote or disable any other admin.

`stet test` runs the tests, and `stet prove` the proofs. The tests and `--watch` need Node 22.15 or later.

## What's proved, and what's only tested

The proofs are about what the server saves and sends. These limits apply to all of them:
- They stop short of the page. What it draws, and that a job, shift, drive time or request is saved as it was typed, are only tested.
- "Can make a lift" means on paper: by the saved appointments and drive times, and not by where someone really is. The clock counts only where a rule says so.
- "Past", "begun" and "over" go by the firm's clock as it's set at the time. Changing the time zone can make a helper too late, or let help that was given be canceled.
- They take the word of Stet's store and time zone tables. Some also need the saved data to have no overlapping appointments and no lift outside its job. A release checks that as it starts, and every change is proved to keep it so.

**Proved of who can help** (src/matching_spec.stet states the rule):
- A colleague fits exactly when the lift is within their shift that day, and they can arrive from their previous stop, stay the whole time and reach the next on schedule, without setting out in the past.
- While a helper can still be chosen, a request lists everyone else on the crew. Those who fit are ranked by extra driving, least first. Each of the rest has a true reason, with just how late they'd be, if that's the reason. The order of ties, and that nobody is listed twice, are only tested.
- A helper's trip runs from their stop before the lift to their stop after it, with the chart's drive times. There's no drive between two stops at the same job. Leaving at "leave by" gets them there just as the lift begins, and the minutes to spare and the extra driving are exact.
- A person's day lists each of their appointments once, in order, with its time, its district, the drive to it and when to leave. It gives a job's booked times if a report has changed them. That it's the day that was asked for is only tested.

**Proved of every change that the server can save,** and also checked as it's saved:
- Nobody is booked in two places at once, so two requests never claim the same minutes of a helper.
- Help is accepted only if the helper can make it, setting out no earlier than that minute.
- If a helper can make a lift that isn't over, then after any change they still can, or they've been released.
- If a helper still has time to set out, no new or changed job, shift or drive time makes them too late to. That doesn't cover a helper who should have left already, or one who has a stop called off. They can stay booked with a time to leave that has passed.
- Deleting a job never ends a lift that's under way at another job. That the refusal names that lift, and that other deletions go through, are only tested.
- When a lift is called off partway, just the minutes that have passed stay in the helper's day, as a stop at that job. Nothing else adds such a stop, and nothing changes or removes one.
- When a technician is taken off the crew or disabled, nobody is left booked for, or asked about, a lift of theirs that isn't over. (If they had no shift, that's proved but not checked.) That those requests stay open, and that other lifts keep their helpers, is only tested.
- Nobody is asked to help a technician who isn't on the crew.
- A lift stays within its technician's job.
- Help that was given stays on the record, and a past day's jobs and requests aren't changed. That isn't proved of a past job's title, address and notes.
- Only the colleague who was asked can accept, and a question's time and district can't change while it waits. A dispatcher can still correct the job's address.
- Nobody but its helper can make accepted help longer, and they only by staying on. Nothing else changes its time or district.
- Only a request's technician or a dispatcher can post it, move it, cancel it or choose whom to ask.
- Only they or its helper can reopen it, with one exception. When a technician calls off a lift of their own, its helper may no longer be able to make their other lifts that day, and those can then be reopened too. Which ones is only tested, and they can include one that the helper could have kept.
- Only a dispatcher changes districts, drive times, shifts, jobs or the time zone. The exception is that a technician can report a new end for a job of their own that has begun today, which can push their later jobs.

When a job, a shift or a drive time is refused for a helper's sake, it's proved that they really couldn't have made their lift. That other valid changes go through, an acceptance included, is only tested.

**Proved of a report that's saved:**
- The job is today's and has begun. It gets the end that was chosen, which hasn't passed.
- None of the technician's later jobs is over. No lift has begun that they give after this job, or get on a later one.
- An earlier end moves no other job. A later end pushes only that technician's later jobs that day, by just enough to leave time for each direct drive. A drive that isn't on the chart counts as zero. Each job keeps its length and its booked times.
- A request that would run past its job's earlier end is canceled. One that a pushed job leaves behind moves as far as the job did, and is open again. No other request is moved or canceled, and no other question is withdrawn.

These are only tested: that a report goes through whenever it should, which lifts lose their helper and that one which still fits is kept, that the preview is true and a change in it takes a second press, and that a job's booked times last until a dispatcher edits its times.

**Proved of staying on:**
- A press goes through exactly when it's the helper's own lift, it has begun and isn't over, it ends when they were shown, and 10 more minutes fit both the job and the helper's day.
- That lift then ends 10 minutes later, with the same helper and one more line in its history. No job, other request or stop changes. A refusal changes nothing.

Who is shown the button and when, and that it sends the end on show, are only tested.

**Proved of a request's status:** it's "Nobody came" only if nobody is booked for it and no minute of its present time was worked. It's "Cut short" exactly when it has begun, hasn't been canceled, has nobody booked, and some of those minutes were worked.

**Proved of who sees what:**
- A customer's details are given only to a dispatcher, the job's technician, or a helper who has accepted, even once the lift is over. Only the board, a person's own day and a dispatcher's changes to a job can read them. That saving a job copies them nowhere else is only tested.
- A request's screen opens just for its technician and dispatchers.
- A technician's day is their own, with only the requests that they've made or accepted. Their inbox has only those that they've been asked about. That it leaves out no question, and judges each by the present minute, is only tested.

**Checked on every save, but not proved:** only a dispatcher sets someone else's name.

**Only tested:**
- The names and words that are shown, and the time, helper and history that are shown for a request. So is its status, apart from what's proved above, and who it says helped with a lift that was cut short.
- Who is mailed and what it says, and the notices not to go.
- That an acceptance is held to the trip that was shown, the other times that a request suggests, and who is marked as not having joined or as having said no.
- That a stop which was cut short shows no customer details.
- Invitations and roles, and that only dispatchers can read the board and their other screens.

The tests include races, lost replies and crashes. They also generate mornings, reports, presses to stay on and histories of a lift, and check the routes, notices, mail and suggested times against the board or a slow model.

## Finding your way

- src/matching.stet is the matcher, and src/schedule.stet feeds it. src/state.stet has the saved data and names its rules, which src/rules.stet spells out. src/access.stet says who may see what. src/visits.stet has what's left of a lift that was cut short. src/long_lifts.stet lets a helper stay on. src/reports.stet previews and saves a report, and src/retiming.stet moves the jobs for it. src/updates.stet queues the mail, src/trip_changes.stet finds the helpers whose trip has changed, and src/misfits.stet the questions that have stopped fitting. Most other files in src/ are what one screen calls.
- The files in src/ whose names end in _spec state what's proved, and are never built. Those that end in _proofs have the steps that some mutations need.
- site/ is the page, which starts at site/src/app.stet. share/ is used by both.
- src/busy_day.tests sets up a realistic day, for screenshots with `stet eval`.

The page uses Stet's look, data tables, dialogs, menus, toasts, tooltips, combobox and icons. It leaves two parts that might have fitted. The data table's `grid` edits a row type's fixed fields, and the drive chart's columns are the districts. extra/sortable puts rows in order, and the board places jobs by their times.

## Putting it online
Stet's pages are experimental, and `stet doc KNOWN.pages` lists their known bugs.

For a hosting service, run `stet release --verify --target x86_64-linux-gnu` and then `stet deploy docker`, which adds a Dockerfile and out/backup. Ship everything in out/, and give it these settings. `stet doc DEPLOY BACKUPS` has the rest.
- HOST=0.0.0.0 serves other machines, and PORT is 8080 by default. HOSTS lists the names that people call it by, separated by commas, such as notes.example.com or a router's nas.lan or nas.fritz.box. The server refuses any other, apart from an address or a local name such as localhost.
- STET_BEHIND_PROXY=https says that a proxy in front of it handles TLS. With no proxy, as on a local network, set it to `none`. Passwords and cookies then travel unencrypted.
- DATA is the folder that it saves in, which has to be on a disk that lasts. After the first start, set DATA_THERE=1, so that it won't start empty if that disk is missing. Back it up with `out/backup --from FOLDER --to NEW_FOLDER`, and never with cp.
- ADMIN_EMAIL and ADMIN_PASSWORD add an admin. Use an address that's yours, since its mail can reset the password. If no admin can sign in, a new address adds another.
- SMTP is the mail relay's HOST:PORT, and SMTP_LOGIN is user:password@HOST if it needs a login. MAIL_FROM is the sender's address, and SITE_URL is where a mail's links lead.
