# A Hand With the Lift

Heating technicians mostly work alone, but it takes two to lift a furnace. This web app finds the colleague who can lend those few minutes with the least extra driving.

- **A dispatcher** enters the districts and the drives between them, gives each technician a shift, and books the day's jobs on a board that shows everyone's day.
- **A technician** posts when they need a hand and for how long. They see who fits, best first, why the others don't, and which nearby times would do better.
- **The colleague who is asked** sees the detour, and accepts or declines. Accepted help is then an appointment like any other.
- **When a lift runs long,** its helper presses "Stay 10 more minutes", as often as their day and the job allow.
- **When a job overruns or finishes early,** its technician or a dispatcher reports the real end. They see first which jobs and requests would move, and which lifts would be lost. The booked times stay on show, so that someone can ring the customer.

Open pages follow each other's changes, and each side is also told by mail, as is a helper who has to leave earlier or go to another address. NOTES.md has the rules, and a question that's still open.

The app can't know where someone is on the road, or whether they turned up. A helper who is let go before a lift begins counts as still being at their previous stop, even if they had set out. One who is let go during it counts as being at that job, even if they never came.

It only knows what's reported, so a job that overruns unreported still counts as ending on time. Nor can it undo a lift that has begun. Once one after a job has, that job's end can't be reported, even if the helper never got there.

A lift that runs long with no press still counts as ending on time, and its helper looks free from then. The same goes if the press is refused, or comes once the lift is over.

## Starting it

    ADMIN_EMAIL=you@example.com ADMIN_PASSWORD=choose-a-long-one stet run --watch

Sign in at http://127.0.0.1:8081, and the board lists the first steps. Everyone else joins by invitation, and `stet run` prints the mail with their link. The server starts without those two settings too, but then has no account to sign in to. An admin gives out roles, and can demote or disable any other admin.

`stet test` runs the tests, and `stet prove` the proofs. The tests and `--watch` need Node 22.15 or later.

## What's proved, and what's only tested

The proofs take the word of Stet's store and time zone tables. They're about what the server saves and sends, and stop short of the page that draws it. Some rest on the saved rows having no overlapping appointments and no lift outside its job. Every change is proved to keep that so, and a release checks it of the rows that it starts with.

**Proved of who can help,** against the brief's rule as src/matching_spec.stet states it, for the saved jobs, help, lifts that were cut short, shifts, drive times and clock:
- A colleague fits exactly when they can arrive from their previous stop, stay the whole time and reach the next on schedule. The lift has to be within their shift for that weekday, and they can't set out in the past.
- While a helper can still be chosen, a request lists everyone else on the crew. Those who fit are ranked by extra driving, least first. Each of the rest has a reason that's true, and any minutes in it are just how late they'd be. The order of ties, and the names and words that are shown, are only tested.
- The trip that's shown for a candidate, a colleague who is asked or a helper who has accepted runs between the lift's real neighbors, with the chart's drive times, and no drive from a stop to the next at the same job. Leaving at "leave by" gets them there just as it begins, and the minutes to spare and the extra driving are exact.
- A day's itinerary has each of that person's appointments once, in order, with its time and district, any booked times that reports have changed, the drive from the one before, and when to leave for it.

That an itinerary is made for the day that was asked for, and an inbox's questions for the present minute, is only tested. So is that an inbox leaves out no question, and that a request lists nobody twice.

**Proved for every change that the server can save,** and also checked each time:
- Nobody is booked in two places at once, so two requests never claim the same minutes of a helper.
- Help is accepted only if the helper can make it by the brief's rule, setting out no earlier than that minute.
- No change strands a helper. If they could make a lift that isn't over, on any day, then afterward they still can or have been released. That includes accepting another lift, or staying on at one. A lift that had stopped fitting after it was over, and that setting the clock back brings up, is left as it is.
- If a helper could still set out in time, then no job that's booked or changed, and no new shift or drive time, makes it too late to. The clock doesn't count once they should have left, or when one of their stops is called off, as it is when its technician leaves the crew or reports an end that cancels or moves it.
- When accepted help is called off after it has begun, just the minutes that have passed stay in the helper's day, at that job. Nothing else adds such a stop, and nothing changes or removes one.
- When someone is taken off the crew or disabled, nobody is left booked for, or asked about, a lift of theirs that isn't over. That those requests stay open, and that other helpers keep their lifts, is only tested. For someone who has no shift to lose, it's proved but not checked.
- Nobody is asked to help a technician who isn't on the crew.
- A lift stays within its technician's job. Help that was given stays on the record, and a past day's jobs and requests aren't changed. Both go by the firm's clock as it's set at the time.
- Only the colleague who was asked can accept. A waiting question doesn't have its time or district changed. A dispatcher can still correct the job's address.
- Nobody but its helper can make accepted help longer. They can add 10 minutes to its end while it's under way, in a change that touches no job or other request. Nothing else changes its time or district.
- Only a request's technician or a dispatcher can post it, move it, cancel it or choose whom to ask.
- Nobody else but its helper can reopen it, with one exception. Someone who calls off their own lift, even by a report, may reopen others that its helper has that day, if one of the lifts that have ended doesn't fit the day that's left. Which ones are reopened is only tested, and they can include one that the helper could have kept (see NOTES.md).
- Only a dispatcher changes districts, drives, shifts, jobs or the time zone, with one exception. A technician can give a job of their own that has begun today an end that hasn't passed, and push their later jobs by just what the drive takes. The booked times stay.

The check that refuses a job, a shift or a drive time for a helper's sake is proved to refuse only what would strand one or make them too late. That other valid changes go through is only tested.

**Proved of a report that's saved,** besides all of that:
- The job is today's and has begun. No later job of theirs is over, and no help has begun that they give after it or get on a later one. Its end is the one that was chosen, and hasn't passed.
- The only other jobs that change are that technician's later ones that day, and only for a later end. Each keeps its length and its booked times, and starts later, just as the direct drive from the job before allows. There's time for that drive after every job that ends later.
- Each request that's left outside its job is canceled if the job now ends too soon, or else moves as far as the job did and is open. No other request is moved or canceled, and no other question is withdrawn.

That a report goes through whenever it should, that a lift which still fits is kept, the order in which others go, and that the preview is true and a change in it takes a second press, are only tested. So is that a dispatcher's edit of a job's times, and no other edit, ends its booked times.

**Proved of staying on,** besides what holds for every change:
- A press goes through exactly when it's the helper's own lift, it has begun and isn't over, it ends when they were shown, and with 10 minutes more it's within its job and fits their day by the brief's rule. The clock doesn't count for the drive there.
- That lift then ends 10 minutes later, with the same helper and one more step in its history. No job, other request or stop changes. A refusal changes nothing.

Who is shown the button and when, that it sends the end on show, and that nobody is mailed are only tested.

**Proved of who sees what:**
- One function alone can read a customer's details, and it gives them only to a dispatcher, the job's technician, or a helper who has accepted. Only the board, a person's own day and a dispatcher's changes to a job can call it. That saving a job copies them nowhere else is only tested.
- A request's screen opens just for its technician and dispatchers. A technician's day is their own, with only the requests that they've made or accepted, and their inbox has only those that they've been asked about.

**Checked on every save, but not proved:** only a dispatcher sets someone else's name.

**Only tested:** the screens, who is mailed and what it says, the notices not to go, that a stop which was cut short shows no customer details, that an acceptance is held to the trip that was shown, the suggested times, a request's stage and history, invitations and roles, that only dispatchers can read the board and their other screens, and the words of each refusal. The tests include races, lost replies, crashes, generated mornings whose routes are checked without the matcher and whose helpers' mail is checked against the board, generated reports and presses to stay on that are checked against slow models, and generated histories of a lift in which each notice and mail is checked against the board.

## Finding your way

- src/matching.stet is the matcher, and src/schedule.stet feeds it. src/state.stet has the saved data and names its rules, which src/rules.stet spells out. src/access.stet says who may see what. src/visits.stet has what's left of a lift that was cut short. src/long_lifts.stet lets a helper stay on. src/reports.stet previews and saves a report, and src/retiming.stet moves the jobs for it. src/updates.stet sends the mail, and src/trip_changes.stet finds the helpers whose trip has changed. Most other files in src/ are what one screen calls.
- The files in src/ whose names end in _spec state what's proved, and are never built. Those that end in _proofs have the steps that some mutations need.
- site/ is the page, which starts at site/src/app.stet. share/ is used by both.
- src/busy_day.tests sets up a realistic day, for screenshots with `stet eval`.

The page uses Stet's look, data tables, dialogs, menus, toasts, tooltips, combobox and icons. It leaves two parts that might have fitted. The data table's `grid` edits a row type's fixed fields, and the drive chart's columns are the districts. extra/sortable puts rows in order, and the board places jobs by their times.

## Putting it online
Stet's pages are experimental, and `stet doc KNOWN.pages` lists their known bugs.

For a hosting service, run `stet release --verify --target x86_64-linux-gnu` and then `stet deploy docker`, which adds a Dockerfile and out/backup. Ship everything in out/, and give it these settings. `stet doc DEPLOY BACKUPS` has the rest.
- HOST=0.0.0.0 serves other machines, and PORT is 8080 by default. HOSTS lists the names that people call it by, separated by commas, such as notes.example.com or a router's nas.lan or nas.fritz.box. The server refuses any other, apart from an address or a local name such as localhost.
- STET_BEHIND_PROXY=https says that a proxy in front of it handles TLS. With no proxy, as on a local network, set it to `none`. Passwords and cookies then travel unencrypted.
- DATA is the folder that it saves in, which has to be on a disk that lasts. After the first start, set DATA_THERE=1, so that it won't start empty if that disk is missing. Back it up with `out/backup --from FOLDER --to NEW_FOLDER`, and never with cp.
- ADMIN_EMAIL and ADMIN_PASSWORD add an admin. Use an address that's yours, since its mail can reset the password. If no admin can sign in, a new address adds another.
- SMTP is the mail relay's HOST:PORT, and SMTP_LOGIN is user:password@HOST if it needs a login. MAIL_FROM is the sender's address, and SITE_URL is where a mail's links lead.
