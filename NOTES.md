# Notes

There are no open questions.

## Rules that always hold
`State.rules`, in src/state.stet, leads from each of these numbers to the rule's check.

### The schedule
1. A helper can arrive from their previous stop, even one that was cut short, stay the whole time, and still reach the next on schedule.
2. Accepted help counts as an appointment. Nobody is booked in two places at once, so two requests never claim the same gap.
3. Nobody accepts a lift that it's already too late to drive to.
4. No later change to jobs, shifts or drive times leaves a helper booked for a lift that no longer fits their day. Nor does a new job, shift or drive time leave one who had yet to set out too late to do so. A dispatcher's change that would is refused, and names the lift, so that they can release the helper and try again. A report of a job's end goes through, and releases whoever can no longer come.
5. Colleagues are ranked by extra driving, least first, and everyone who fits is listed.
6. Help is asked for during one of the technician's own jobs, and in that job's district. So a dispatcher's edit can't move a job away from its requests.
7. Help that has been given stays on the record, even part of a lift, and no job or request is changed once its day has passed.

### Who may do what
8. Only the colleague who was asked can accept, and only for the time and place that they were asked for. Not even a dispatcher can accept for them.
9. Only the job's technician or a dispatcher can post a request, choose whom to ask, move it or cancel it. Besides them, only the colleague who was asked can reopen it, unless calling off another of the helper's lifts has stranded them.
10. Only a dispatcher can change districts, drive times, shifts, jobs or the time zone, except that a technician can report a new end for a job of their own. A report changes only the times of that technician's jobs of today. It moves none earlier, and none further than it has to.
11. A customer's name, address and notes are seen only by dispatchers, the job's technician, and a helper who has accepted, even once the lift is over.
12. A technician sees their own day, and the requests that they've made or been asked about. They don't see the board. Of a colleague's day they see only how it fits their request: the districts on either side, the drives, and the minutes to spare or short.
13. Nobody joins without an invitation. Dispatchers invite and disable technicians, and only they can set someone else's name. An admin is a dispatcher who also gives out roles.
14. Nobody is asked to help a technician who isn't on the crew, and the request's screen says why. When a technician leaves it, the helpers of their lifts that aren't over are released, and their waiting questions are withdrawn.

### Lifts that have begun
15. Nobody but its helper can make accepted help longer, and they only by staying on. From when the lift has begun until it's over, each press makes it end 10 minutes later, and its history says who stayed on and until when. That changes no job and no other request, not even a question that's waiting for the helper.
16. Deleting a job never ends a lift that's under way at another job. The deletion is refused and names that lift, and the dispatcher can wait, or release the helper first. A deletion does cancel the job's own requests, even one that's under way.
17. No screen says that nobody came to a lift that someone worked.

### Mail
18. No mail has a customer's name, address or notes. But what needs lifting is mailed and shown as it was typed, so this rule and rule 11 don't cover anything that a technician puts there.
19. A helper is mailed whenever someone else's change means that they must not go, must leave earlier for a lift that hasn't begun, or must go to another address for one that isn't over. They get one mail for each such lift, on any day, which says which lift it is. A later time to leave sends none, and nor does a new time zone. Someone who is disabled gets no mail at all, not even "Don't go".
20. A technician gets one mail when a change to the schedule leaves the colleague whom they're waiting for unable to accept. It says so, and that they still need a helper, and the question and its history stay as they are. Any change counts, whoever makes it, including a report, staying on or a new time zone. Time passing alone sends nothing, and nor does a change once the question already doesn't fit.

## Other rules
### The crew and the clock
- Anyone with a shift is on the crew, even a dispatcher. They set out from their base district when it starts, and have to be back when it ends. Nobody is offered outside their shift.
- Taking someone off the crew, or disabling them, reopens the help that they still owed. Their jobs and their own requests stay on the board for a dispatcher to deal with.
- Times are on the firm's clock, in the time zone that a dispatcher sets. A job or a shift can't run past midnight, and no allowance is made for the hour when clocks change.
- A job or a lift has begun once its first minute has gone by.
- If the firm's clock is set back past a lift that was over, the lift counts as still to come, and can be called off even if the help was given. One that was cut short needs a helper again until its start comes round. If it no longer fits its helper's day, it's left as it is and holds up no other change, and its screen still says that the helper will be there.
- A district can be removed only if no job, request or shift uses it.

### Driving
- Between stops, a technician is taken to be where the last one was.
- A drive takes as long in either direction. Nobody is sent on a drive whose time hasn't been entered.
- There's no drive between two stops at the same job that follow each other in someone's day. Two jobs in one district still take that district's own drive.
- Two ordinary jobs needn't leave time to drive between them. The board warns of it, and the dispatcher decides.
- Extra driving is the drive to the lift, plus the drive onward, less the drive that the helper would have made anyway. That last counts as zero for someone with nothing else booked that day, or if it isn't on the chart. Extra driving is never below zero. Ties go to whoever is nearest, and then by name.
- Once a helper's time to leave has passed, changes are judged by the schedule alone and not by the clock, since they may be on the road already. So is calling off one of their stops, even by a report, since they may be there already. They can then stay booked for their next, and be mailed a time to leave that has passed. A drive can also grow if their gap is long enough on paper. The helper is mailed the earlier time, and their technician isn't warned.

### Asking and answering
- One colleague is asked at a time, and there's no limit on asking. Asking someone doesn't hold their gap, so two requests can ask for the same one, and the first to be accepted gets it.
- If the extra driving or the time to leave has changed since a colleague saw it, accepting takes a second press.
- Moving a request withdraws its question, unless it's to the time that it already has. One that has been accepted can't be moved until its helper is released.
- A request suggests the nearest earlier and later times in its job, in steps of five minutes, at which someone fits if nobody does now, or else at least five minutes of driving are saved. A suggestion allows five minutes for asking and answering, before the helper has to set out.
- Someone who has been invited and has a shift, but hasn't chosen a password, keeps their rank and can be asked. Their card says "Hasn't joined yet", and is highlighted as the one to ask if they rank first.
- Someone who has declined or backed out keeps their rank too, and can be asked again. Whenever the request has exactly the start and end of a time that they turned down, their card says "Said no to this time", even while they're being asked again, and the next colleague is highlighted. Accepting the request clears their earlier noes.
- Suggestions leave out both kinds of colleague, wherever the request is moved. They don't count as fitting the present time either, so a time can be suggested with more driving than theirs.

### Calling off a lift
- A helper can back out, or be released, until the lift is over. The request is then open again.
- A helper whose lift someone else has called off is told not to go, until its time is over or they answer that request again. They aren't told so while they're booked to help the same technician at any of that time.
- If a stop is taken out of a helper's day, and they then have no way to reach another lift in time, they're released from that one too. That happens if the direct drive is missing or takes too long for the gap, or if they couldn't then be back by the end of their shift. Such lifts go one at a time, oldest request first, and none is given back, even if the helper could then have come after all.
- So calling off one lift can end another that's under way, if its helper then has no way on. Only a job's deletion is refused for that, by rule 16.
- When accepted help is called off after the lift has begun, for whatever reason, the minutes that have passed stay in the helper's day and on the board, as a stop at that job. They go on from there. The stop shows no customer details, nothing can be booked over it, and it stays whatever happens to the request or the job. If the job moves to another district, the stop doesn't, and there's a drive between them.
- Such a request says "Cut short" wherever its status is shown, and its own screen says who helped and for which minutes. That lasts, on later days too, until it's moved or canceled. A request that has begun with no helper says "Nobody came" if no minute of its present time was worked. It says that nobody accepted only if nobody ever did.

### Staying on
- A press counts for the end that was shown. If the lift no longer ends then, the press is refused, and says when it does end.
- It's all 10 minutes or none. The longer lift has to be within the technician's job and fit the helper's day, even if their next stop is another lift on that job. The button is still shown when it wouldn't, and a press is refused and says why.
- The later end is the one that they've agreed to. If the lift is then called off, they're told not to go until that end, and the request keeps its longer time.

### Reporting a job's end
- A technician, or a dispatcher for them, can give a new end for a job of today that has begun, even after its end has passed, and can do so again.
- The new end is this minute or later. "Finished" is the minute in which it's saved. 15 or 30 more minutes count from the job's end, or from then if that's later.
- A report is refused once a later job of theirs is over, or once accepted help has begun that they give after this job or get on a later one. Help that was cut short counts too, even if the later job has since been moved or deleted.
- It's refused if a job wouldn't end by 11:59 PM. Running past the shift is allowed.
- An earlier end moves no job. Each request on that job that would run past it is canceled.
- A later end pushes their later jobs that day, in order, until one needn't move. Each keeps its length, and starts just late enough for the direct drive from the job before, which is zero if it hasn't been entered. No job moves for a lift's sake.
- A request on a pushed job stays as it is if it's still within the job. Otherwise its helper is released or its question withdrawn, and it moves by as many minutes as the job did.
- Once the jobs have moved, the technician is released from each lift that a job of theirs overlaps, and then from any that they can no longer make, one at a time, oldest request first. Its history says that they're running late. Whoever made the report was shown those lifts, so isn't mailed about them.
- Before a report is saved, it shows the jobs that would move, the technician's requests that would move or be canceled, and the lifts that they'd no longer give. If any of that, or the job's own times, has changed by the time it's confirmed, it takes a second press.
- The board and the technician's day show a job's booked times while reports have left it at others. That ends when a dispatcher edits its date, start or end.

### Other mail
- A colleague is mailed each question, but not that it has been withdrawn. The technician is mailed each answer, and when someone else releases their helper or cancels their request. Neither is mailed that the helper has stayed on.
- Nobody is mailed about what they did themselves, unless it has stranded a helper for another lift, or rule 20 calls for it.
- Mail that's held up says how things stand when it goes, which can be some minutes after the relay is back. It's dropped if it has gone stale, as all of it has once the lift is over. Before then:
  - A question is stale once it's no longer waiting or the lift has begun, and news of a helper's trip once they're no longer booked.
  - A technician's mail is stale once they've acted on the request, or there's newer mail about it. That of rule 20 is stale once the question fits again or is no longer waiting.
