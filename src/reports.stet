// A technician says when a job will really end. A dispatcher can do it for them.
import calls { Seen }
import time { TimeOfDay }
import server/backend { Now, Tx, User }
import ../share/clock { Reading, Span }
import ./access
import ./account
import ./commitments
import ./request { Request }
import ./retiming
import ./state { Job, State }
import ./updates

pub type ExtraMinutes = Int where it == 15 or it == 30

// The server works out the minute, since the page's clock may be behind.
pub type NewEnd = finished | more(ExtraMinutes) | at(TimeOfDay)

fn NewEnd.minute(self, job: Job, now: Reading) -> Int {
  match self {
    :finished => now.minute
    :more(minutes) => max(job.span.end, now.minute) + minutes
    :at(typed) => clock.minute_of(typed)
  }
}

pub data JobMove { key id: Text, district: Text, from: Span, to: Span }

// `to` is none if it would be canceled.
pub data RequestChange { key id: Text, load: Text, from: Span, to: Span? }

pub data LostLift { key id: Text, requester: Text, span: Span, district: Text }

// What someone agrees to by confirming. It has the job's times as they were, so that two people who
// each add 15 minutes don't add 30. It leaves out the new end, which may follow the clock.
pub data Effects {
  job_id: Text,
  was: Span,
  jobs: List<JobMove> = [],
  requests: List<RequestChange> = [],
  lifts: List<LostLift> = [],
}

pub data Preview { span: Span, effects: Effects }

export query preview(user: User, db: State, now: Now, job_id: Text, end: NewEnd) -> Preview {
  (job, reading) = (access.own_job(db, access.viewer(user), job_id), db.clock(now))
  var trial = copy db

  // allow(lost-edit): This is a dry run.
  retiming.apply(edit trial, job_id, job, end.minute(job, reading), user.id, now)
  Preview { span: span_of(trial, job_id), effects: effects_of(db, trial, job_id, job, reading) }
}

export mutation save(user: User, edit db: State, edit tx: Tx, seen: Seen<Effects>, end: NewEnd) {
  (job_id, now) = (seen.value.job_id, db.clock(tx.now))
  job = access.own_job(db, access.viewer(user), job_id)
  before = copy db
  retiming.apply(edit db, job_id, job, end.minute(job, now), tx.user_id, tx.now)
  seen.check_unchanged(effects_of(before, db, job_id, job, now))
  for (id, lift) in retiming.dropped_lifts(before, db, job, now) {
    updates.announce(edit tx, id, lift, :running_late(job.technician_id))
  }

  retimed = copy db
  for (id, request) in retiming.displaced(before, retimed, job) {
    move_or_cancel(edit db, edit tx, id, request, retiming.new_time(before, retimed, request.need))
  }

  commitments.release_stranded(retimed, edit db, edit tx)
}

fn move_or_cancel(edit db: State, edit tx: Tx, id: Str, saved: Request, new_time: Span?) {
  span = new_time else return updates.record(edit db, edit tx, id, saved, :canceled)
  if saved.helper_id() is some(helper_id) {
    updates.record(edit db, edit tx, id, saved, :released(helper_id))
  }

  var open = db.requests.get(id) else panic("no request is ever removed")
  open.need.span = span
  updates.record(edit db, edit tx, id, open, :moved)
}

// Each list is in order of time.
fn effects_of(before: State, retimed: State, job_id: Str, job: Job, now: Reading) -> Effects {
  jobs = retiming.later_jobs(before, job).map(((id, was)) => JobMove {
    id,
    district: before.district_name(was.district_id),
    from: was.span,
    to: span_of(retimed, id),
  })

  requests = retiming.displaced(before, retimed, job).map(((id, request)) => RequestChange {
    id,
    load: request.need.load,
    from: request.need.span,
    to: retiming.new_time(before, retimed, request.need),
  })

  lifts = retiming.dropped_lifts(before, retimed, job, now).map(((id, lift)) => LostLift {
    id,
    requester: account.name_of(before, lift.need.requester_id),
    span: lift.need.span,
    district: before.district_name(lift.need.district_id),
  })

  Effects {
    job_id,
    was: job.span,
    jobs: jobs.filter(it => it.to != it.from),
    requests: requests.sorted_by(it => it.from.start),
    lifts: lifts.sorted_by(it => it.span.start),
  }
}

fn span_of(db: State, job_id: Str) -> Span {
  db.jobs.get(job_id)?.span else panic("a report removes no job")
}
