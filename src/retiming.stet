// What a reported end does to its technician's own day. Nothing here sends mail, so a preview can
// run it on a copy of the rows.
import calls
import ../share/clock { Reading, Span }
import ./account
import ./commitments
import ./commitments_spec { strands_nobody }
import ./firm_clock
import ./reports_proofs { are_jobs_apart, are_lifts_clear, can_make_lifts, is_pushed_through }
import ./reports_spec {
  is_ahead, is_later, is_left_outside, is_next, is_open_to_report, keeps_order, only_drops_lifts,
  only_retimes, pushes_just_enough,
}
import ./request { Need, Request }
import ./schedule
import ./schedule_spec { has_no_double_booking, is_free }
import ./state { Job, State }
import ./visits { Visit }

// Gives the job its new end, or else refuses with the reason. The technician's requests are left
// for the caller to deal with.
pub fn apply(edit db: State, id: Str, job: Job, end: Int, actor_id: Str, at: Moment) {
  proved require db.jobs.row(id) == some(job)
  spec reading = (old db).clock(at)
  claim if succeeds {
    reports_proofs.is_retiming(old db, db, id, job, end, reading)
  }

  claim if succeeds and has_no_double_booking(old db) {
    pushes_just_enough(old db, db)
      and has_no_double_booking(db)
      and strands_nobody(old db, db, reading)
  }

  now = db.clock(at)
  check_can_report(db, id, job, now)
  if end < now.minute {
    fail calls.invalid("That time has passed. Choose this minute or later.")
  }

  before = copy db
  proof reports_proofs.jobs_are_apart(before)
  move_jobs(edit db, id, job, end)
  drop_lifts(before, edit db, job, actor_id, at)
  prove reports_proofs.is_retiming(before, db, id, job, end, now)
  prove if has_no_double_booking(before) {
    has_no_double_booking(db) and strands_nobody(before, db, now)
  } by {
    reports_proofs.retiming_double_books_nobody(before, db, id, job, end, now)
    reports_proofs.retiming_strands_nobody(before, db, id, job, end, now)
  }
}

// ## The jobs

fn move_jobs(edit db: State, id: Str, job: Job, end: Int) {
  proved require db.jobs.row(id) == some(job)
  claim if succeeds { only_retimes(old db, db, id, end) }
  claim if succeeds and are_jobs_apart(old db) {
    pushes_just_enough(old db, db) and keeps_order(old db, db)
  }

  later = later_jobs(db, job)
  var last = job.retimed(span_of(job.span.start, end))
  db.jobs.put(id, last)
  if end <= job.span.end {
    proof reports_proofs.earlier_end_pushes_nothing(old db, db, id, end)
    return
  }

  for done, (next_id, next) in later {
    invariant only_retimes(old db, db, id, end)
    invariant db.jobs.row(last_pushed(id, later, done)) == some(last)
    invariant every i in done..later.size { db.jobs.row(later[i].0) == some(later[i].1) }
    invariant if are_jobs_apart(old db) {
      is_pushed_through(old db, db, last_pushed(id, later, done))
    }

    spec (so_far, last_id) = (db, last_pushed(id, later, done))
    prove if are_jobs_apart(old db) { is_next(old db, last_id, next_id) }
    start = last.span.end + (db.travel().between(last.district_id, next.district_id) else 0)
    if start <= next.span.start {
      proof reports_proofs.pushing_stops(old db, db, id, end, last_id, next_id)
      return
    }

    last = next.retimed(span_of(start, start + next.span.minutes()))
    db.jobs.put(next_id, last)
    prove only_retimes(old db, db, id, end)
    proof reports_proofs.pushing_goes_on(old db, so_far, db, id, end, last_id, next_id)
  }

  proof reports_proofs.pushing_ends(old db, db, last_pushed(id, later, later.size))
}

spec fn last_pushed(id: Text, later: [(Text, Job)], done: Int) -> Text {
  if done == 0 { id } else { later[done - 1].0 }
}

fn span_of(start: Int, end: Int) -> Span {
  clock.span(start, end)
    else fail calls.invalid("That would run a job past midnight. Each has to end by 11:59 PM.")
}

// Their jobs that day after this one, by id and in order.
pub fn later_jobs(db: State, job: Job) -> List<(Text, Job)> {
  claim every found in result {
    db.jobs.row(found.0) == some(found.1) and is_later(job, found.1)
  }

  claim every id: Text {
    if db.jobs.row(id) is some(other) and is_later(job, other) { result.has((id, other)) }
  }

  claim every i in 1..result.size { result[i - 1].1.span.start <= result[i].1.span.start }
  claim result.all_distinct(found => found.0)

  db.jobs
    .all_with_key(it => it.day, (job.date, job.technician_id))
    .to_list()
    .filter(((_, other)) => other.span.start >= job.span.end)
    .sorted_by(((_, other)) => other.span.start)
}

// ## The help that they were to give

// None of these lifts has begun, so none leaves a visit.
fn drop_lifts(before: State, edit db: State, job: Job, actor_id: Str, at: Moment) {
  spec reading = (old db).clock(at)
  claim only_drops_lifts(old db, db, job, reading)
  claim are_lifts_clear(db, job, reading)
  claim if has_no_double_booking(before) { can_make_lifts(before, db, job, reading) }

  (helper_id, now) = (job.technician_id, db.clock(at))
  overlapped = lifts_ahead(db, job, now).filter(((id, lift)) => {
    schedule.clash(db, helper_id, job.date, lift.need.stop(id)) is not none
  })

  for done, (id, lift) in overlapped {
    invariant only_drops_lifts(old db, db, job, now)
    invariant every i in 0..done { db.requests.row(overlapped[i].0)?.status == some(:open) }

    db.requests.put(id, lift.after(:running_late(helper_id), actor_id, at))
  }

  spec cleared = db
  prove every id: Text {
    if is_ahead(cleared, id, job, now) and cleared.requests.row(id) is some(lift) {
      is_free(old db, helper_id, job.date, lift.need.stop(id))
    }
  }

  while first_stranded(before, db, job, now) is some((id, lift)) {
    invariant only_drops_lifts(cleared, db, job, now)

    db.requests.put(id, lift.after(:running_late(helper_id), actor_id, at))
  }
}

fn first_stranded(before: State, db: State, job: Job, now: Reading) -> (Text, Request)? {
  claim if result is some((id, lift)) {
    db.requests.row(id) == some(lift) and is_ahead(db, id, job, now)
  }

  claim if result is none and has_no_double_booking(before) { can_make_lifts(before, db, job, now) }

  copy lifts_ahead(db, job, now).first_where(((id, lift)) => {
    commitments.has_stopped_fitting(before, db, job.technician_id, id, lift.need, none)
  })
}

// The lifts that its technician has accepted that day and that haven't begun, oldest request first.
fn lifts_ahead(db: State, job: Job, now: Reading) -> List<(Text, Request)> {
  claim every found in result {
    db.requests.row(found.0) == some(found.1) and is_ahead(db, found.0, job, now)
  }

  claim every id: Text {
    if is_ahead(db, id, job, now) and db.requests.row(id) is some(lift) { result.has((id, lift)) }
  }

  db.requests
    .all_with_key(it => it.helper_day, (job.date, job.technician_id))
    .to_list()
    .filter(((_, lift)) => not lift.need.has_begun(now))
}

// Those that `apply` has released them from, as they were before it.
pub fn dropped_lifts(before: State, after: State, job: Job, now: Reading) -> List<(Text, Request)> {
  lifts_ahead(before, job, now)
    .filter(((id, lift)) => after.requests.get(id)?.status != lift.status)
}

// ## When it's too late

fn check_can_report(db: State, id: Str, job: Job, now: Reading) {
  claim succeeds == is_open_to_report(db, id, job, now)

  firm_clock.check_not_past(job.date, now)
  if not now.has_begun(job.date, job.span) { fail calls.invalid("That job hasn't begun.") }

  later = later_jobs(db, job)
  if later.first_where(((_, other)) => now.is_over(other.date, other.span)) is some((_, over)) {
    fail too_late("a later job, at {over.span.text()}, is over")
  }

  for (later_id, _) in later { check_no_help_has_begun(db, later_id, now) }

  day = (job.date, job.technician_id)
  for lift in db.requests.all_with_key(it => it.helper_day, day).values() {
    if lift.need.span.start >= job.span.end and lift.need.has_begun(now) {
      fail lift_has_begun(db, lift.need)
    }
  }

  check_no_later_visit(db, id, job)
}

fn check_no_later_visit(db: State, id: Str, job: Job) {
  claim succeeds == reports_spec.has_no_later_visit(db, id, job)

  for visit in db.visits.all_with_key(it => it.date, job.date).values() {
    if is_later_visit(db, id, job, visit) { fail lift_has_begun(db, visit.need) }
  }
}

// A visit outlasts its job, so it may be only its time that says that it came later.
fn is_later_visit(db: State, id: Str, job: Job, visit: Visit) -> Bool {
  (need, is_after) = (visit.need, visit.need.span.start >= job.span.end)
  is_on_later_job = db.jobs.get(need.job_id) is some(other)
    and (other.technician_id, other.date) == (job.technician_id, job.date)
    and other.span.start >= job.span.end
  (visit.helper_id == job.technician_id and is_after)
    or (need.requester_id == job.technician_id
      and need.job_id != id
      and (is_after or is_on_later_job))
}

fn check_no_help_has_begun(db: State, job_id: Str, now: Reading) {
  claim succeeds == reports_spec.has_had_no_help(db, job_id, now)

  for request in db.requests.all_with_key(it => it.job, job_id).values() {
    if request.status is :accepted(_) and request.need.has_begun(now) {
      fail lift_has_begun(db, request.need)
    }
  }
}

fn lift_has_begun(db: State, need: Need) -> calls.CallError {
  name = account.name_of(db, need.requester_id)
  too_late("{name}'s lift at {clock.time_text(need.span.start)} has begun")
}

fn too_late(reason: Str) -> calls.CallError {
  calls.invalid("It's too late to change this job's end, because {reason}.")
}

// ## The requests that are left outside their jobs

// `after` has the jobs at their new times.
pub fn displaced(before: State, after: State, job: Job) -> List<(Text, Request)> {
  claim every found in result {
    after.requests.row(found.0) == some(found.1) and is_left_outside(before, after, job, found.1)
  }

  claim every id: Text {
    if after.requests.row(id) is some(request) and is_left_outside(before, after, job, request) {
      result.has((id, request))
    }
  }

  claim result.all_distinct(found => found.0)

  after.requests
    .all_with_key(it => it.day_number, job.date.day_number())
    .to_list()
    .filter(((_, request)) => {
      request.need.requester_id == job.technician_id
        and request.status is not :canceled
        and is_displaced(before, after, request.need)
    })
}

fn is_displaced(before: State, after: State, need: Need) -> Bool {
  (was, span) = (before.job_of(need).span, after.job_of(need).span)
  if span.start == was.start {
    span.end < was.end and span.end < need.span.end
  } else {
    not span.covers(need.span)
  }
}

// A displaced request moves with a job that was pushed. It's none if its job now ends too soon.
pub fn new_time(before: State, after: State, need: Need) -> Span? {
  delay = after.job_of(need).span.start - before.job_of(need).span.start
  if delay == 0 { return none }
  clock.span(need.span.start + delay, need.span.end + delay) else panic("a lift is within its job")
}
