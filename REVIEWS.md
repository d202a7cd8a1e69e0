# Reviews

## 2027-01-09, of a460c90

I found one bug, in what the screens say of a lift. I found no lost data, panic, double booking or leak.

**Tried in scenes:** staying on by a double press, offline, late and on the lift's last minute; ending a lift partway in five ways; a report under an open job form; an acceptance that crosses a move; other people's screens; odd drive times, dates and time zones; a name with a line break in a mail; the longest text on a phone; and the gaps that README.md and NOTES.md name.

**Tried on the built server,** with 120 technicians, 40 districts and 19,877 jobs: 300 requests' rankings, ties included, matched a model that I wrote from the rules, and each took 4 ms at most. Of 20 acceptances at once for one gap, one was saved. Strangers were refused, the day was the same after a kill, and a data file that was cut short stopped the start.

The cases below use the tests' firm. Harbor is 15 minutes from Mill and 30 from Ridge, a drive within a district takes 5, and Ann, Bo and Cy work from 7:00 AM to 5:00 PM from Harbor.

### Bug: a lift that was partly worked is shown as "Nobody came"

- **Input:** Ann has a job in Mill 8:00–12:00, and Bo has accepted her lift for 10:30–10:45. At 10:40 Ann presses "Release Bo", or Bo presses "I can't make it".
- **Right answer:** the request shouldn't say that nobody accepted or came. Bo accepted, and the app counts him as having lifted for 10 minutes. By rule 7 in NOTES.md, help that has been given stays on the record, even part of a lift.
- **What it did:** the request's screen says "Nobody came" and "This lift's time passed before anyone accepted.", beside a history that says "Bo accepted." The board lists the lift as "Nobody came" while Bo's lane says "Helped Ann, cut short, 10:30–10:40 AM", and it still does the next day, when nobody can change it.
- **Also seen:** if Bo stays on until 10:55 and is released at 10:52, Ann's day says "Nobody came" of 22 minutes' help. Disabling Ann during the lift gives the same words on its screen. If Bo backs out at 10:20, "before anyone accepted" is shown once the lift's start has passed, and is false then too.

### For the owner to decide

README.md or NOTES.md allows each of these, so none is counted as a bug. I saw each one, and each could hurt someone. The likeliest are first.

1. **A helper who is stuck at his own job can end up counted as at the lift.** Bo's Harbor job was to end at 10:00, and he has a lift in Ridge at 10:30. At 10:31 his report of the overrun is refused, since the lift has begun. He backs out, and it's still refused. He's then offered for 10:35 at that Ridge job with no drive.
2. **An overrun can't be reported once a short later job's time has gone.** Bo has jobs 8:00–10:00 and 10:05–10:20. At 10:21 his report on the first is refused, and he's offered for 10:30.
3. **A helper who is still lifting can look free.** A press to stay on is refused at 10:45 on a lift that ends then, and at 10:44 if Ann's job ends at 10:50. Either way Bo is offered to Cy for 10:50. It's also refused if his next stop is a 10:50 lift on the same job. See the open question in NOTES.md.
4. **A technician can be told that a helper will be there who can't be.** Bo has lifts in Ridge for Ann at 10:30 and Cy at 10:50. At 10:28 he backs out of Ann's, perhaps never having left Harbor. Cy's screen says "Bo will be there at 10:50 AM" and "leave by 10:20 AM", and neither of them is mailed. Likewise, if Bo's 15-minute drive to a 10:30 lift is changed to 60 at 10:20, he's mailed "leave by 9:30 AM" and Ann isn't warned.
5. **A helper can be booked from a place that he has left.** Bo's 10:30 lift in Ridge is canceled at 10:29, when he's nearly there. He can then accept one in Harbor for 10:35. Someone whose only job ended in Ridge at 10:00 is still offered as being there at 3:00 PM.
6. **Deleting a job can release a helper in the middle of a lift.** Bo has jobs in Harbor 8:00–10:00 and Ridge 10:00–10:15, and is lifting in Ridge 10:20–10:40. At 10:25 a dispatcher deletes the finished Ridge job, and Bo is mailed "Don't go". He's also released from a 4:20–4:45 PM lift in Ridge if his 4:50–5:30 job there is deleted at 4:30. Neither needs the missing or roundabout drive that NOTES.md gives as the cause.
7. **A helper keeps a customer's details for good.** Sixteen days after a lift, Bo could still open that day and read the address and gate code.
8. **Changing the time zone rewrites what has happened.** Set back from UTC to Chicago after a lift, it let Ann cancel help that had been given, which left nothing in Bo's day. A lift that no longer fit said "Bo will be there". Set forward to Athens at 9:00, it made a 10:30 lift count as given, and Bo wasn't mailed.
9. **Canceling one lift can cost a helper another that he could have kept.** Bo has three lifts in a row, and the way round by the middle one is quicker than the direct drive. Canceling it released him from both others, and the first then listed him as able to come.
10. **Asking has no limit.** Asking Bo 30 times in 30 seconds sent him 30 mails.
11. **The hour that clocks skip counts as driving time.** In Chicago on March 14, 2027, Bo was offered for 3:00 AM after a job that ends at 1:55, which leaves 5 minutes for a 30-minute drive.
