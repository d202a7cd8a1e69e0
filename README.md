# A Hand With the Lift

Heating technicians mostly work alone, but it takes two to lift a furnace. This web app finds the colleague who can lend those few minutes with the least extra driving.

It makes two promises, and both are proved:

1. **A helper can make it.** They can arrive from their previous job, stay for the whole lift, and still reach their next job on schedule.
2. **Two requests never claim the same gap.** Accepted help counts as an appointment, and nobody is booked in two places at once.

A dispatcher enters the districts and the drives between them, gives each technician a shift, and books the day's jobs. A technician posts when they need a hand, sees who fits, best first, and asks one of them. That colleague sees the detour, and accepts or declines. If the lift runs long, its helper can stay 10 more minutes. If a job overruns or finishes early, its technician reports the real end. Open pages follow each other's changes, and people are also told by mail. NOTES.md has the rules in full.

## From an empty server to an accepted lift

Start the server from this folder. It saves in data/, and the two settings give it its first account.

    ADMIN_EMAIL=you@example.com ADMIN_PASSWORD=choose-a-long-one stet run

1. Open http://127.0.0.1:8080, and sign in with that address and password.
2. Open **Districts**, and add Harbor, Mill and Ridge. In the chart that appears, enter 15 minutes from Harbor to Mill, 30 from Harbor to Ridge, 20 from Mill to Ridge, and 5 within each district.
3. Open **Crew**, and use **Invite someone** for Ann, Bo and Cy, as ann@example.com, bo@example.com and cy@example.com. Press **Add a shift** beside each of them, and save it as it is, which is Monday to Friday from 7:00 AM to 5:00 PM, setting out from Harbor.
4. Open **Board**, and pick next Monday as the day. Use **Book a job** for each of these:

   | What | Technician | District | Starts | Ends |
   |-|-|-|-|-|
   | Furnace swap | Ann | Mill | 8:00 AM | 12:00 PM |
   | Boiler | Bo | Harbor | 8:00 AM | 10:00 AM |
   | Heat pump | Bo | Ridge | 11:30 AM | 1:30 PM |

5. The server has printed the three invitations instead of mailing them. Open the link in each, and choose a password.
6. Press **Sign in with it**, sign in as ann@example.com, and pick next Monday. Press **Ask for a hand**, enter "Furnace" for 10:30 AM and 15 minutes, and press **Find a colleague**. This ranking appears:

   | Who can help | Extra driving | Their trip |
   |-|-|-|
   | Bo | +5 min | Harbor, Mill, Ridge |
   | Cy | +30 min | Harbor, Mill, Harbor |

   Bo is driving from Harbor to Ridge anyway, so going by Mill costs him 15 + 20 − 30 minutes. Cy has no jobs, so the whole round trip is extra.
7. Press **Ask** on Bo's card. Sign out, sign in as bo@example.com, and press **Accept**. He's told "It's in your day. Leave by 10:15 AM.", and Ann's request now says "Bo is coming".

For real work, also set the firm's time zone under Districts, since it starts as UTC.

## What it can't know

The app doesn't know where someone is on the road, or whether they turned up. A helper who is let go before a lift begins counts as still being at their previous stop, even if they had set out. One who is let go during it counts as being at that job, even if they never came.

It only knows what it's told. A job that overruns unreported counts as ending on time. So does a lift that runs long, unless its helper has stayed on, and they look free from then.

## What's proved, and what's only tested

`stet prove` checks the proofs, which hold for every input. `stet test` runs the tests, and needs Node 22.15 or later.

### The two promises

1. A colleague is offered exactly when the lift is within their shift, and they can arrive, stay and go on in time without setting out in the past. They can accept only while that's so. After any later change, they can still make the lift or they've been released. No new job, shift or drive time makes them too late to set out, unless they should have left already. Calling off one of their stops can, though.
2. No change that the server can save books anyone in two places at once.

Both are also checked each time that a change is saved.

### What else is proved

- **The ranking.** While a helper can still be chosen, a request lists everyone else on the crew. Those who fit come in order of extra driving, each with their exact trip, and each of the rest has a true reason.
- **A person's day.** It lists each appointment once and in order, with the right drive and time to leave. The time to leave that's worked out for a helper's mail is that same time.
- **Who may do what.** Only the colleague who was asked can accept, and only for the time and district that they were asked for. Only a request's technician or a dispatcher can post it, move it, cancel it or choose whom to ask. Only they or its helper can reopen it, unless calling off another of that helper's lifts has left one out of reach. Only a dispatcher changes the districts, drives, shifts, jobs or time zone, apart from a technician's report.
- **Who sees what.** A customer's details are given only to dispatchers, the job's technician and a helper who has accepted. A request's screen opens just for its technician and dispatchers. A technician is shown only their own day, and the requests that they've made or been asked about.
- **The record.** A lift stays within its job. Help that was given stays on the record, and a lift that's called off partway leaves just the minutes that were worked. A past day's requests, and the times and places of its jobs, never change. A request says "Cut short" exactly when it has begun, isn't canceled, has no helper and was partly worked. It says "Nobody came" only if it has no helper and no minute was worked.
- **Leaving and deleting.** Nobody is asked to help a technician who isn't on the crew, and a technician who leaves it has no helper left for a lift that isn't over. Deleting a job never ends a lift that's under way at another. When a change to a job, a shift or a drive is refused for a helper's sake, that helper really couldn't have made their lift.
- **Staying on.** A press goes through exactly when it's the helper's own lift, it's under way, it ends when they were shown, and 10 more minutes fit both the job and their day. It changes only that lift's end and history. Nothing else changes the time or district of accepted help.
- **Reports.** A report is saved only for a job that has begun today, while none of its technician's later jobs is over and none of their later lifts has begun. It pushes later jobs just far enough for the drives, and moves or cancels just the requests that it leaves outside their jobs.

### What the proofs take for granted

- They're about what the server saves and sends, and stop short of the page.
- "Can make it" means on paper, by the saved appointments and drive times.
- "Past", "begun" and "over" go by the firm's clock as it's set at the time. Changing the time zone can make a helper too late, or let help that was given be canceled.
- They take the word of Stet's store and its time zone tables. Some also need the saved data to have no overlapping appointments and no lift outside its job. A release checks that as it starts, and every change is proved to keep it so.

### What's only tested

- **The page.** Tests check what it draws, which buttons it offers, and that a form is saved as it was typed. They also check the names, words and history that are shown, and the rest of a request's status.
- **The mail.** They check who is mailed, what the mail says, and the notices not to go.
- **That valid changes go through.** That's proved only of staying on. For an acceptance, a deletion, a report and the rest, it's tested.
- **Lifts that are lost.** Tests check which other lifts a helper loses after a call-off, a report or someone's leaving, and that they keep the rest.
- **What's shown before a decision.** They check a report's preview, and that a trip or a preview which has changed takes a second press.
- **The rest of a request's screen.** They check the order of ties, that nobody is listed twice, the other times that are suggested, and the marks on a colleague's card.
- **The rest of a person's day.** They check that it's the day that was asked for, that it has every waiting question as it stands at that minute, and how long a job's booked times stay on show.
- **Customers' details.** They check that saving a job copies those nowhere else, that a stop which was cut short shows none, and that a past job's details stay as they were.
- **Accounts.** They check invitations, roles, and that only dispatchers can read the board and their other screens. That only a dispatcher sets someone else's name is also checked on every save.

The tests include races, lost replies and crashes. They also generate whole mornings, and compare the routes, reports, mail and suggested times with the board or with a slow model.

## Finding your way

- src/matching.stet is the matcher, and src/schedule.stet reads each person's day for it.
- src/state.stet has the saved data, and `State.rules` there leads from each numbered rule in NOTES.md to its check. src/access.stet says who may see what.
- src/steps.stet saves each step of a request, and src/commitments.stet keeps accepted help possible while the schedule changes. src/visits.stet has what's left of a lift that was cut short.
- src/long_lifts.stet lets a helper stay on. src/reports.stet previews and saves a report, and src/retiming.stet moves the jobs for it.
- src/updates.stet queues the mail, src/letters.stet words it, and src/update_mail.stet sends it. After each change, src/trip_changes.stet finds the helpers whose trip has changed, and src/misfits.stet the questions that have stopped fitting.
- Most other files in src/ are what one screen calls. Those whose names end in _spec state what's proved, and those that end in _proofs have the steps that some proofs need.
- site/ is the page, which starts at site/src/app.stet, and share/ is used by both sides. `stet run --watch` rebuilds them as you edit, and serves the app on port 8081.
- src/helpers.tests has what the tests share. src/first_run.tests plays the example above, and src/busy_day.tests sets up a realistic day for screenshots with `stet eval`.

The page uses Stet's look, data tables, dialogs, menus, toasts, tooltips, combobox and icons. It leaves two parts that might have fitted. The data table's `grid` edits a row type's fixed fields, and the drive chart's columns are the districts. extra/sortable puts rows in order, and the board places jobs by their times.

## Putting it online

Stet's pages are still experimental.

For a hosting service, run `stet release --verify --target x86_64-linux-gnu` and then `stet deploy docker`, which adds a Dockerfile and out/backup. Ship everything in out/, and give it these settings. `stet doc DEPLOY BACKUPS` has the rest.
- HOST=0.0.0.0 serves other machines, and PORT is 8080 by default. HOSTS lists the names that people call it by, separated by commas, such as notes.example.com or a router's nas.lan or nas.fritz.box. The server refuses any other, apart from an address or a local name such as localhost.
- STET_BEHIND_PROXY=https says that a proxy in front of it handles TLS. With no proxy, as on a local network, set it to `none`. Passwords and cookies then travel unencrypted.
- DATA is the folder that it saves in, which has to be on a disk that lasts. After the first start, set DATA_THERE=1, so that it won't start empty if that disk is missing. Back it up with `out/backup --from FOLDER --to NEW_FOLDER`, and never with cp.
- ADMIN_EMAIL and ADMIN_PASSWORD add an admin. A new server starts without them, but has no account to sign in to. Use an address that's yours, since its mail can reset the password. If no admin can sign in, a new address adds another. An admin gives out roles, and can demote or disable any other admin.
- SMTP is the mail relay's HOST:PORT, and SMTP_LOGIN is user:password@HOST if it needs a login. MAIL_FROM is the sender's address, and SITE_URL is where a mail's links lead.
