// What a reported end does to its technician's own day. Nothing here sends mail, so a preview can
// run it on a copy of the rows.
import calls
import ../share/clock { Reading, Span }
import ./account
import ./commitments
import ./request { Need, Request }
import ./schedule
import ./state { Job, State }

// Gives the job its new end, or else refuses with the reason. The technician's requests are left
// for the caller to deal with.
pub fn apply(edit db: State, id: Str, job: Job, end: Int, actor_id: Str, at: Moment) {
  now = db.clock(at)
  check_can_report(db, job, now)
  if end < now.minute { fail calls.invalid("That time has passed. Choose this minute or later.") }
  before = copy db
  move_jobs(edit db, id, job, end)
  drop_lifts(before, edit db, job, actor_id, at)
}

// ## The jobs

fn move_jobs(edit db: State, id: Str, job: Job, end: Int) {
  later = later_jobs(db, job)
  var last = job.retimed(span_of(job.span.start, end))
  db.jobs.put(id, last)
  if end <= job.span.end { return }

  for (next_id, next) in later {
    start = last.span.end + (db.travel().between(last.district_id, next.district_id) else 0)
    if start <= next.span.start { return }
    last = next.retimed(span_of(start, start + next.span.minutes()))
    db.jobs.put(next_id, last)
  }
}

fn span_of(start: Int, end: Int) -> Span {
  clock.span(start, end)
    else fail calls.invalid("That would run a job past midnight. Each has to end by 11:59 PM.")
}

// Their jobs that day after this one, by id and in order.
pub fn later_jobs(db: State, job: Job) -> List<(Text, Job)> {
  db.jobs
    .all_with_key(it => it.day, (job.date, job.technician_id))
    .to_list()
    .filter(((_, other)) => other.span.start >= job.span.end)
    .sorted_by(((_, other)) => other.span.start)
}

// ## The help that they were to give

// None of these lifts has begun, so none leaves a visit.
fn drop_lifts(before: State, edit db: State, job: Job, actor_id: Str, at: Moment) {
  (helper_id, now) = (job.technician_id, db.clock(at))
  overlapped = lifts_ahead(db, job, now).filter(((id, lift)) => {
    schedule.clash(db, helper_id, job.date, lift.need.stop(id)) is not none
  })

  for (id, lift) in overlapped {
    db.requests.put(id, lift.after(:running_late(helper_id), actor_id, at))
  }

  while first_stranded(before, db, job, now) is some((id, lift)) {
    db.requests.put(id, lift.after(:running_late(helper_id), actor_id, at))
  }
}

fn first_stranded(before: State, db: State, job: Job, now: Reading) -> (Text, Request)? {
  copy lifts_ahead(db, job, now).first_where(((id, lift)) => {
    commitments.has_stopped_fitting(before, db, job.technician_id, id, lift.need, none)
  })
}

// The lifts that its technician has accepted that day and that haven't begun, oldest request first.
fn lifts_ahead(db: State, job: Job, now: Reading) -> List<(Text, Request)> {
  db.requests
    .all_with_key(it => it.helper_day, (job.date, job.technician_id))
    .to_list()
    .filter(((_, lift)) => not lift.need.has_begun(now))
}

// Those that `apply` has released them from, as they were before it.
pub fn dropped_lifts(before: State, after: State, job: Job, now: Reading) -> List<(Text, Request)> {
  lifts_ahead(before, job, now).filter(((id, lift)) => after.requests.get(id)?.status != lift.status)
}

// ## When it's too late

fn check_can_report(db: State, job: Job, now: Reading) {
  if job.date < now.date { fail calls.invalid("That day has passed, so it can't be changed.") }
  if job.date > now.date or job.span.start >= now.minute {
    fail calls.invalid("That job hasn't begun.")
  }

  for (id, later) in later_jobs(db, job) {
    if later.span.end <= now.minute {
      fail too_late("a later job, at {later.span.text()}, is over")
    }

    for request in db.requests.all_with_key(it => it.job, id).values() {
      if request.status is :accepted(_) and request.need.has_begun(now) {
        fail lift_has_begun(db, request.need)
      }
    }
  }

  day = (job.date, job.technician_id)
  for lift in db.requests.all_with_key(it => it.helper_day, day).values() {
    if lift.need.span.start >= job.span.end and lift.need.has_begun(now) {
      fail lift_has_begun(db, lift.need)
    }
  }

  // A visit outlasts its job, so only its time says that it came later.
  for visit in db.visits.all_with_key(it => it.date, job.date).values() {
    is_theirs = visit.helper_id == job.technician_id or visit.need.requester_id == job.technician_id
    if is_theirs and visit.need.span.start >= job.span.end { fail lift_has_begun(db, visit.need) }
  }
}

fn lift_has_begun(db: State, need: Need) -> calls.CallError {
  name = account.name_of(db, need.requester_id)
  too_late("{name}'s lift at {clock.time_text(need.span.start)} has begun")
}

fn too_late(reason: Str) -> calls.CallError {
  calls.invalid("It's too late to change this job's end, because {reason}.")
}

// ## The requests that are left outside their jobs

// `after` has the jobs at their new times.
pub fn displaced(before: State, after: State, job: Job) -> List<(Text, Request)> {
  before.requests
    .all_with_key(it => it.day_number, job.date.day_number())
    .to_list()
    .filter(((_, request)) => {
      request.need.requester_id == job.technician_id
        and request.status is not :canceled
        and is_displaced(before, after, request.need)
    })
}

fn is_displaced(before: State, after: State, need: Need) -> Bool {
  (was, span) = (before.job_of(need).span, after.job_of(need).span)
  if span.start == was.start { span.end < was.end and span.end < need.span.end } else { not span.covers(need.span) }
}

// A displaced request moves with a job that was pushed. It's none if its job now ends too soon.
pub fn new_time(before: State, after: State, need: Need) -> Span? {
  delay = after.job_of(need).span.start - before.job_of(need).span.start
  if delay == 0 { return none }
  clock.span(need.span.start + delay, need.span.end + delay) else panic("a lift is within its job")
}
