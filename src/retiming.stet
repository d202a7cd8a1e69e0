// What a reported end does to its technician's own day. Nothing here sends mail, so a preview can
// run it on a copy of the rows.
import calls
import ../share/clock { Reading, Span }
import ./account
import ./request { Need, Request }
import ./state { Job, State }

// Gives the job its new end, or else refuses with the reason.
pub fn apply(edit db: State, id: Str, job: Job, end: Int, at: Moment) {
  now = db.clock(at)
  check_can_report(db, job, now)
  if end < now.minute { fail calls.invalid("That time has passed. Choose this minute or later.") }
  if end > job.span.end { fail calls.invalid("A job can't be made longer yet.") }
  db.jobs.put(id, job.retimed(span_of(job.span.start, end)))
}

fn span_of(start: Int, end: Int) -> Span {
  clock.span(start, end)
    else fail calls.invalid("That would run a job past midnight. Each has to end by 11:59 PM.")
}

// Their jobs that day after this one, by id and in order.
fn later_jobs(db: State, job: Job) -> List<(Text, Job)> {
  db.jobs
    .all_with_key(it => it.day, (job.date, job.technician_id))
    .to_list()
    .filter(((_, other)) => other.span.start >= job.span.end)
    .sorted_by(((_, other)) => other.span.start)
}

// ## When it's too late

fn check_can_report(db: State, job: Job, now: Reading) {
  if job.date < now.date { fail calls.invalid("That day has passed, so it can't be changed.") }
  if job.date > now.date or job.span.start >= now.minute {
    fail calls.invalid("That job hasn't begun.")
  }

  for (id, later) in later_jobs(db, job) {
    if later.span.end <= now.minute {
      fail too_late("a later job, at {later.span.text()}, is over")
    }

    for request in db.requests.all_with_key(it => it.job, id).values() {
      if request.status is :accepted(_) and request.need.has_begun(now) {
        fail lift_has_begun(db, request.need)
      }
    }
  }

  day = (job.date, job.technician_id)
  for lift in db.requests.all_with_key(it => it.helper_day, day).values() {
    if lift.need.span.start >= job.span.end and lift.need.has_begun(now) {
      fail lift_has_begun(db, lift.need)
    }
  }

  // A visit outlasts its job, so only its time says that it came later.
  for visit in db.visits.all_with_key(it => it.date, job.date).values() {
    is_theirs = visit.helper_id == job.technician_id or visit.need.requester_id == job.technician_id
    if is_theirs and visit.need.span.start >= job.span.end { fail lift_has_begun(db, visit.need) }
  }
}

fn lift_has_begun(db: State, need: Need) -> calls.CallError {
  name = account.name_of(db, need.requester_id)
  too_late("{name}'s lift at {clock.time_text(need.span.start)} has begun")
}

fn too_late(reason: Str) -> calls.CallError {
  calls.invalid("It's too late to change this job's end, because {reason}.")
}

// ## The requests that are left outside their jobs

// `after` has the jobs at their new times.
pub fn displaced(before: State, after: State, job: Job) -> List<(Text, Request)> {
  before.requests
    .all_with_key(it => it.day_number, job.date.day_number())
    .to_list()
    .filter(((_, request)) => {
      request.need.requester_id == job.technician_id
        and request.status is not :canceled
        and is_displaced(before, after, request.need)
    })
}

fn is_displaced(before: State, after: State, need: Need) -> Bool {
  (was, span) = (before.job_of(need).span, after.job_of(need).span)
  span != was and need.span.end > span.end
}
