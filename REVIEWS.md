# Reviews

## 2027-01-09, of a460c90

I found one bug, in what the screens say of a lift. I found no lost data, panic, double booking or leak.

**Tried in scenes:** staying on by a double press, offline, late and on the lift's last minute; ending a lift partway in five ways; a report under an open job form; an acceptance that crosses a move; other people's screens; odd drive times, dates and time zones; a name with a line break in a mail; the longest text on a phone; and the gaps that README.md and NOTES.md name.

**Tried on the built server,** with 120 technicians, 40 districts and 19,877 jobs: 300 requests' rankings, ties included, matched a model that I wrote from the rules, and each took 4 ms at most. Of 20 acceptances at once for one gap, one was saved. Strangers were refused, the day was the same after a kill, and a data file that was cut short stopped the start.

The cases below use the tests' firm. Harbor is 15 minutes from Mill and 30 from Ridge, a drive within a district takes 5, and Ann, Bo and Cy work from 7:00 AM to 5:00 PM from Harbor.

### Bug: a lift that was partly worked is shown as "Nobody came"

- **Input:** Ann has a job in Mill 8:00–12:00, and Bo has accepted her lift for 10:30–10:45. At 10:40 Ann presses "Release Bo", or Bo presses "I can't make it".
- **Right answer:** the request shouldn't say that nobody accepted or came. Bo accepted, and the app counts him as having lifted for 10 minutes. By rule 7 in NOTES.md, help that has been given stays on the record, even part of a lift.
- **What it did:** the request's screen says "Nobody came" and "This lift's time passed before anyone accepted.", beside a history that says "Bo accepted." The board lists the lift as "Nobody came" while Bo's lane says "Helped Ann, cut short, 10:30–10:40 AM", and it still does the next day, when nobody can change it.
- **Also seen:** if Bo stays on until 10:55 and is released at 10:52, Ann's day says "Nobody came" of 22 minutes' help. Disabling Ann during the lift gives the same words on its screen. If Bo backs out at 10:20, "before anyone accepted" is shown once the lift's start has passed, and is false then too.

### For the owner to decide

README.md or NOTES.md allows each of these, so none is counted as a bug. I saw each one, and each could hurt someone. The likeliest are first.

1. **A helper who is stuck at his own job can end up counted as at the lift.** Bo's Harbor job was to end at 10:00, and he has a lift in Ridge at 10:30. At 10:31 his report of the overrun is refused, since the lift has begun. He backs out, and it's still refused. He's then offered for 10:35 at that Ridge job with no drive.
2. **An overrun can't be reported once a short later job's time has gone.** Bo has jobs 8:00–10:00 and 10:05–10:20. At 10:21 his report on the first is refused, and he's offered for 10:30.
3. **A helper who is still lifting can look free.** A press to stay on is refused at 10:45 on a lift that ends then, and at 10:44 if Ann's job ends at 10:50. Either way Bo is offered to Cy for 10:50. It's also refused if his next stop is a 10:50 lift on the same job. See the open question in NOTES.md.
4. **A technician can be told that a helper will be there who can't be.** Bo has lifts in Ridge for Ann at 10:30 and Cy at 10:50. At 10:28 he backs out of Ann's, perhaps never having left Harbor. Cy's screen says "Bo will be there at 10:50 AM" and "leave by 10:20 AM", and neither of them is mailed. Likewise, if Bo's 15-minute drive to a 10:30 lift is changed to 60 at 10:20, he's mailed "leave by 9:30 AM" and Ann isn't warned.
5. **A helper can be booked from a place that he has left.** Bo's 10:30 lift in Ridge is canceled at 10:29, when he's nearly there. He can then accept one in Harbor for 10:35. Someone whose only job ended in Ridge at 10:00 is still offered as being there at 3:00 PM.
6. **Deleting a job can release a helper in the middle of a lift.** Bo has jobs in Harbor 8:00–10:00 and Ridge 10:00–10:15, and is lifting in Ridge 10:20–10:40. At 10:25 a dispatcher deletes the finished Ridge job, and Bo is mailed "Don't go". He's also released from a 4:20–4:45 PM lift in Ridge if his 4:50–5:30 job there is deleted at 4:30. Neither needs the missing or roundabout drive that NOTES.md gives as the cause.
7. **A helper keeps a customer's details for good.** Sixteen days after a lift, Bo could still open that day and read the address and gate code.
8. **Changing the time zone rewrites what has happened.** Set back from UTC to Chicago after a lift, it let Ann cancel help that had been given, which left nothing in Bo's day. A lift that no longer fit said "Bo will be there". Set forward to Athens at 9:00, it made a 10:30 lift count as given, and Bo wasn't mailed.
9. **Canceling one lift can cost a helper another that he could have kept.** Bo has three lifts in a row, and the way round by the middle one is quicker than the direct drive. Canceling it released him from both others, and the first then listed him as able to come.
10. **Asking has no limit.** Asking Bo 30 times in 30 seconds sent him 30 mails.
11. **The hour that clocks skip counts as driving time.** In Chicago on March 14, 2027, Bo was offered for 3:00 AM after a job that ends at 1:55, which leaves 5 minutes for a 30-minute drive.

## 2027-01-09, second review, of ff60e63

I looked where the review above didn't, and found one small bug, in the times that a request suggests. I found no lost data, panic, double booking or leak. The code hasn't changed since that review, so its bug and its list still stand.

**Tried in scenes:** suggestions after a no; a release, a decline, a move and a job's form while someone else changes the same thing; odd and unsent drive times; a page that's offline, or open when its user is demoted or disabled; inviting someone twice or above one's rank; a mail relay that's down; and shifts around midnight.

**Tried on the built server:** the first version's data (5442c65) opened in a release of this one, with its jobs, lifts, histories and an unsent mail intact. A relay that refused, deferred or hung on one person's mail didn't hold up another's. Two admins demoted each other at once 100 times, and one was always left. In Chromium, with 60 technicians and 40 districts, each dispatcher's screen loaded within 1.5 seconds, and 60 drive times typed in quick succession were all saved. I couldn't try `out/backup`, since this copy of Stet can't run `stet deploy docker`.

The cases use the same firm as above. Mill is 20 minutes from Ridge.

### Bug: a request suggests the very time and colleague that were turned down

- **Input:** Bo has jobs in Harbor 8:00–10:00 and Ridge 11:05–1:30, and Cy has one in Harbor 8:00–10:45. Ann has a job in Mill 8:00–12:00, posts 10:30–10:45 and asks Bo, who declines. Her screen suggests 11:00–11:15, when Cy could come, and she presses "Move to then".
- **Right answer:** Bo isn't suggested for 10:30–10:45. NOTES.md says of suggestions that "Those who have said no are left out", and he said no to just that time.
- **What it did:** her screen suggests "10:30–10:45 AM, Bo could come, with 5 min of extra driving", against Cy's 25. If she takes it, the only one who fits is Bo, marked "Said no to this time", and it suggests 11:00 again.
- **Also seen,** with Bo's Ridge job at 11:30: he declines 10:30, and then 10:50. When Ann moves the lift back to 10:30, he's put forward as the one to ask, without "Said no to this time".

### For the owner to decide

I saw each of these, and an owner could fairly accept each. The numbers go on from the list above, and the likeliest are first.

12. **Nobody is mailed when a question can no longer be accepted.** Ann asks Bo for 10:30, and he accepts Cy's 10:35 lift instead. Her request is marked as no longer fitting him, but she has had no mail by 10:50, when her lift's time has gone.
13. **"Don't go" can be sent after the helper has left, though mail is working again.** The relay is down from 9:50 to 10:10, and Ann cancels at 9:50. Bo has to leave by 10:15, and his mail goes at 10:17. A mail that the relay deferred once was next tried 5 minutes later.
14. **The last time that would work may not be suggested.** Ann's Mill job ends at 10:45, and at 10:11 nobody fits her 10:20–10:35 lift. No other time is suggested, though Bo and Cy both fit 10:30 if she types it. Suggestions allow 5 minutes to ask and answer, which NOTES.md doesn't say.
15. **Someone who can't sign in yet can be ranked first.** Fay has been invited and given a shift, and hasn't chosen a password. She heads Ann's list with nothing to show that, and Ann can ask her.
16. **A helper can be booked for a time when the technician can't be there.** Ann has jobs in Ridge until 10:00 and in Harbor from 10:00, which is 30 minutes away. Bo can accept her 10:10 lift, and the request's screen gives no warning.
17. **A helper who is disabled isn't told not to go.** Disabled at 10:20, on his way to a 10:30 lift, Bo gets only a sign-in form, and no mail. Rule 17 in NOTES.md makes no exception for that.
18. **What needs lifting is mailed as it was typed.** "Mrs Lee's furnace, 4 Elm St" was mailed to Cy, who had only been asked. Rules 11 and 18 hold only if technicians keep the customer out of that field, and the form doesn't say so.
19. **Two people with one name can't be told apart.** Two Bos had identical cards on Ann's list. No screen changes the name of someone who has joined, and each admin that the settings add is called "Admin".
20. **The drive chart loses its column headings.** With 40 districts they scroll off the top, so a time in a lower row is typed with no sign of which district it's to.
21. **A night shift starts afresh at midnight.** Bo works all hours, and has a job in Ridge until 11:59 PM. He's offered for 12:15 AM in Mill, as leaving Harbor at midnight.
