# Notes

## Open questions
Each has an answer for now, which the owner may want to change.

- **Should someone who hasn't joined still be highlighted as the one to ask?** They are, if they rank first, with "Hasn't joined yet" on their card. The alternative is to highlight the next colleague, as happens after a no.
- **Should calling off one lift be able to end another that's under way?** It can, if its helper then has no way on to their next stop. Only a job's deletion is refused for that. The alternative is to keep the helper, and let them be late.

## Rules that always hold
### The schedule
1. A helper can arrive from their previous stop, even one that was cut short, stay the whole time, and still reach the next on schedule.
2. Accepted help counts as an appointment. Nobody is booked in two places at once, so two requests never claim the same gap.
3. Nobody accepts a lift that it's already too late to drive to.
4. No later change to jobs, shifts or drive times leaves a helper booked for a lift that no longer fits their day. Nor does a new job, shift or drive time leave one who had yet to set out too late to do so. A report of a job's end is no exception: it releases whoever can no longer come.
5. Colleagues are ranked by extra driving, least first, and everyone who fits is listed.
6. Help is asked for during one of the technician's own jobs, and in that job's district.
7. Help that has been given stays on the record, even part of a lift, and no job or request is changed once its day has passed.

### Who may do what
8. Only the colleague who was asked can accept, and only for the time and place that they were asked for. Not even a dispatcher can accept for them.
9. Only the job's technician or a dispatcher can post a request, choose whom to ask, move it or cancel it. Besides them, only the colleague who was asked can reopen it, unless calling off another of the helper's lifts has stranded them.
10. Only a dispatcher can change districts, drive times, shifts, jobs or the time zone, except that a technician can report a new end for a job of their own. A report changes only the times of that technician's jobs of today. It moves none earlier, and none further than it has to.
11. A customer's name, address and notes are seen only by dispatchers, the job's technician, and a helper who has accepted.
12. A technician sees their own day, and the requests that they've made or been asked about. They don't see the board. Of a colleague's day they see only how it fits their request: the districts on either side, the drives, and the minutes to spare or short.
13. Nobody joins without an invitation. Dispatchers invite and disable technicians. An admin is a dispatcher who also gives out roles.
14. Nobody is asked to help a technician who isn't on the crew. The request's screen says why.
15. Nobody but its helper can make accepted help longer, and they only by staying on.
16. Staying on changes that lift's end and its history, and no job or other request.

### Mail
17. A helper is mailed whenever someone else's change means that they must leave earlier, go to another address or not go. The exception is someone who is disabled, who gets no mail, not even "Don't go".
18. No mail has a customer's name, address or notes. But what needs lifting is mailed and shown as it was typed, so this rule and rule 11 don't cover anything that a technician puts there.
19. A technician is mailed when a change to the schedule leaves the colleague whom they're waiting for unable to accept.

### Lifts that have begun
20. Deleting a job never ends a lift that's under way at another job.
21. No screen says that nobody came to a lift that someone worked.

## Other rules
- Each technician has a shift, with a base district. They set out from there when it starts, and have to be back when it ends. Nobody is offered outside their shift.
- Accepted help wins a clash with a dispatcher's change, unless that's a report. The change is refused and names it, and the dispatcher can release the helper and try again.
- Two ordinary jobs needn't leave time to drive between them. The board warns of it, and the dispatcher decides.
- Extra driving is the drive to the lift, plus the drive onward, less the drive that the helper would have made anyway, which is none for someone with nothing else booked that day. It's never below zero. Ties go to whoever is nearest, and then by name.
- There's no drive between two stops at the same job that follow each other in someone's day. Two jobs in one district still take that district's own drive.
- A drive takes as long in either direction. Nobody is sent on a drive whose time hasn't been entered. If only the drive that they'd have made anyway is missing, the whole detour counts as extra.
- Once a helper's time to leave has passed, changes are judged by the schedule alone and not by the clock, since they may be on the road already. So is calling off one of their stops, even by a report, since they may be there already. They can then stay booked for their next, and be mailed a time to leave that has passed. A drive can also grow if their gap is long enough on paper. The helper is mailed the earlier time, and their technician isn't warned.
- Between stops, a technician is taken to be where the last one was.
- Times are on the firm's clock, in the time zone that a dispatcher sets. A job or a shift can't run past midnight, and no allowance is made for the hour when clocks change.
- If the firm's clock is set back past a lift that was over, the lift counts as still to come, and can be called off even if the help was given. One that was cut short needs a helper again until its start comes round. If it no longer fits its helper's day, it's left as it is and holds up no other change, and its screen still says that the helper will be there.
- If the extra driving or the time to leave has changed since a colleague saw it, accepting takes a second press.
- One colleague is asked at a time. There's no limit on asking, and each question is mailed.
- Someone who has been invited and has a shift, but hasn't chosen a password, keeps their rank and can be asked. Their card says "Hasn't joined yet", and suggestions leave them out until they have.
- Asking someone doesn't hold their gap. Two requests can ask for the same one, and the first to be accepted gets it.
- A helper can back out, or be released, until the lift is over. The request is then open again.
- When accepted help is called off after the lift has begun, for whatever reason, the minutes that have passed stay in the helper's day and on the board, as a stop at that job. They go on from there. The stop shows no customer details, nothing can be booked over it, and it stays whatever happens to the request or the job. If the job moves to another district, the stop doesn't, and there's a drive between them. If no minute has passed, nothing stays.
- Such a request says "Cut short" wherever its status is shown, and its own screen says who helped and for which minutes. That lasts, on later days too, until it's moved or canceled. A request that has begun with no helper says "Nobody came" if no minute of its present time was worked. It says that nobody accepted only if nobody ever did.
- Moving a request withdraws its question. One that has been accepted can't be moved until its helper is released.
- A request suggests the nearest earlier and later times in its job, in steps of five minutes, at which someone fits if nobody does now, or else at least five minutes of driving are saved. A suggestion allows five minutes for asking and answering, before the helper has to set out.
- Whoever has declined or backed out of a request is left out of its suggestions, wherever it's moved. Their card says "Said no to this time" whenever the request has exactly the start and end of a time that they turned down, even while they're being asked again. Accepting it clears their earlier noes. They keep their rank, and can be asked again.
- Someone who is left out of the suggestions doesn't count as fitting the present time either, so a time can be suggested with more driving than theirs.
- A colleague is mailed when they're asked, and when help that they accepted is called off. The technician is mailed each answer, and when someone else releases their helper or cancels their request. Nobody is mailed about what they did themselves, unless it has stranded a helper for another lift, or stopped a question of theirs from fitting. Mail that's held up says how things stand when it goes, and is dropped if it has gone stale. A technician's isn't stale until they've acted on the request, there's newer mail about it, or the lift is over.
- When a waiting question stops fitting, its technician gets one mail, which says that the colleague can no longer make it and that they still need a helper. Any change counts, whoever makes it, including a report, staying on or a new time zone. The question and its history stay as they are. Time passing alone sends nothing, and nor does a change once the question already doesn't fit. If the mail is held up, it's dropped once that question fits again or is no longer waiting, or the lift is over.
- Held-up mail can go some minutes after the relay is back.
- A helper gets one mail for each lift, on any day, whose time to leave moves earlier before it has begun, or whose address changes before it's over. It says which lift, and gives the time to leave or says that the address has changed. A later time needs no mail, and nor does a new time zone, since the times on the firm's clock stay the same. If it's held up, it gives the time as it then stands, and is dropped if they're no longer booked or the lift is over.
- A helper whose lift is called off is told not to go, until its time is over or they answer that request again. They aren't told so while they're booked to help the same technician at any of that time.
- A dispatcher's edit can't move a job away from its requests. Deleting it cancels them, even one that's under way.
- A deletion that would end a lift under way at another job is refused, and names that lift. The dispatcher can wait, or release the helper first. A deletion can still release a helper from a lift that hasn't begun.
- If a stop is taken out of a helper's day, and they then have no way to reach another lift in time, they're released from that one too. That happens if the direct drive is missing or takes too long for the gap, or if they couldn't then be back by the end of their shift. It goes for a lift that's under way too, unless the stop was taken out by deleting a job. Such lifts go one at a time, oldest request first, and none is given back, even if the helper could then have come after all.
- Anyone with a shift is on the crew, even a dispatcher. Taking someone off it, or disabling them, reopens the help that they still owed. It also releases the helpers of their own lifts that aren't over, who are told not to go, and withdraws their waiting questions. Help already given stays. Their jobs stay on the board for a dispatcher to deal with, and so do those requests, which are open.
- A district can be removed only if no job, request or shift uses it.

### Reporting a job's end
- A technician, or a dispatcher for them, can give a new end for a job of today that has begun, even after its end has passed, and can do so again. Like a lift, a job has begun once its first minute has gone by.
- The new end is this minute or later. "Finished" is the minute in which it's saved. 15 or 30 more minutes count from the job's end, or from then if that's later.
- A report is refused once a later job of theirs is over, or once accepted help has begun that they give after this job or get on a later one. Help that was cut short counts too, even if the later job has since been moved or deleted.
- It's refused if a job wouldn't end by 11:59 PM. Running past the shift is allowed.
- An earlier end moves no job. Each request on that job that would run past it is canceled.
- A later end pushes their later jobs that day, in order, until one needn't move. Each keeps its length, and starts just late enough for the direct drive from the job before, which is zero if it hasn't been entered. No job moves for a lift's sake.
- A request on a pushed job stays as it is if it's still within the job. Otherwise its helper is released or its question withdrawn, and it moves by as many minutes as the job did.
- Once the jobs have moved, the technician is released from each lift that a job of theirs overlaps, and then from any that they can no longer make, one at a time, oldest request first. Its history says that they're running late. Whoever made the report was shown those lifts, so isn't mailed about them.
- Before a report is saved, it shows the jobs that would move, the technician's requests that would move or be canceled, and the lifts that they'd no longer give. If any of that, or the job's own times, has changed by the time it's confirmed, it takes a second press.
- The board and the technician's day show a job's booked times while reports have left it at others. That ends when a dispatcher edits its date, start or end.

### Staying on
- From when an accepted lift has begun until it's over, its helper can make it end 10 minutes later, and can do so again. The history says who stayed on, and until when. Neither of the two is mailed about it.
- A press counts for the end that was shown. If the lift no longer ends then, the press is refused, and says when it does end.
- It's all 10 minutes or none. The longer lift has to be within the technician's job and fit the helper's day, even if their next stop is another lift on that job. The button is still shown when it wouldn't, and a press is refused and says why. It never pushes a job or releases a lift.
- A question that's waiting for the helper doesn't stop them. It stays as it is, and its technician is mailed if it no longer fits.
- The later end is the one that they've agreed to. If the lift is then called off, they're told not to go until that end, and the request keeps its longer time.
