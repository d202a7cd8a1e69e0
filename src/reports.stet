// A technician says when a job will really end. A dispatcher can do it for them.
import calls { Seen }
import time { TimeOfDay }
import server/backend { Now, Tx, User }
import ../share/clock { Reading, Span }
import ./access
import ./account
import ./commitments
import ./commitments_spec { only_calls_off }
import ./reports_proofs
import ./reports_spec
import ./request { Need, Request }
import ./retiming
import ./schedule_spec { has_no_double_booking }
import ./state { Job, State }
import ./steps
import ./updates
import ./visits_spec { only_cuts_short }

pub type ExtraMinutes = Int where it == 15 or it == 30

// The server works out the minute, since the page's clock may be behind.
pub type NewEnd = finished | more(ExtraMinutes) | at(TimeOfDay)

fn NewEnd.minute(self, job: Job, now: Reading) -> Int {
  match self {
    :finished => now.minute
    :more(minutes) => max(job.span.end, now.minute) + minutes
    :at(typed) => clock.minute_of(typed)
  }
}

pub data JobMove { key id: Text, district: Text, from: Span, to: Span }

// `to` is none if it would be canceled.
pub data RequestChange { key id: Text, load: Text, from: Span, to: Span? }

pub data LostLift { key id: Text, requester: Text, span: Span, district: Text }

// What someone agrees to by confirming. It has the job's times as they were, so that two people who
// each add 15 minutes don't add 30. It leaves out the new end, which may follow the clock.
pub data Effects {
  job_id: Text,
  was: Span,
  jobs: List<JobMove> = [],
  requests: List<RequestChange> = [],
  lifts: List<LostLift> = [],
}

pub data Preview { span: Span, effects: Effects }

export query preview(user: User, db: State, now: Now, job_id: Text, end: NewEnd) -> Preview {
  (job, reading) = (access.own_job(db, access.viewer(user), job_id), db.clock(now))
  var trial = copy db

  // allow(lost-edit): This is a dry run.
  retiming.apply(edit trial, job_id, job, end.minute(job, reading), user.id, now)
  Preview { span: span_of(trial, job_id), effects: effects_of(db, trial, job_id, job, reading) }
}

export mutation save(user: User, edit db: State, edit tx: Tx, seen: Seen<Effects>, end: NewEnd) {
  spec reading = (old db).clock((old tx).now)
  claim if succeeds {
    reports_spec.is_allowed(old db, db, seen.value.job_id, end, reading)
  }

  claim if succeeds and has_no_double_booking(old db) {
    reports_spec.is_exact(old db, db, seen.value.job_id, reading)
  }

  (job_id, now) = (seen.value.job_id, db.clock(tx.now))
  job = access.own_job(db, access.viewer(user), job_id)
  (before, minute) = (copy db, end.minute(job, now))
  retiming.apply(edit db, job_id, job, minute, tx.user_id, tx.now)
  seen.check_unchanged(effects_of(before, db, job_id, job, now))
  for (id, lift) in retiming.dropped_lifts(before, db, job, now) {
    updates.announce(edit tx, id, lift, :running_late(job.technician_id))
  }

  // To everyone else, the rest is a call-off like any other.
  retimed = copy db
  settle_requests(before, edit db, edit tx, job)
  spec settled = db
  commitments.release_stranded(retimed, edit db, edit tx)
  proof reports_proofs.report_keeps_the_record(
    before, retimed, settled, db, job_id, job, minute, now,
  )
  proof reports_proofs.report_is_their_own(before, db, job_id, job, minute, now)
  prove if has_no_double_booking(before) {
    reports_proofs.is_fair_to_helpers(before, db, job, now)
  } by {
    reports_proofs.report_is_fair_to_helpers(before, retimed, settled, db, job_id, job, minute, now)
  }
}

fn settle_requests(before: State, edit db: State, edit tx: Tx, job: Job) {
  spec now = (old db).clock((old tx).now)
  claim only_calls_off(old db, db, now) and reports_proofs.is_settling(before, old db, db, job)

  retimed = copy db
  displaced = retiming.displaced(before, retimed, job)
  for done, (id, request) in displaced {
    invariant only_cuts_short(retimed, db, now)
    invariant every i in done..displaced.size {
      db.requests.row(displaced[i].0) == some(displaced[i].1)
    }

    invariant every i in 0..done {
      db.requests.row(displaced[i].0) is some(it)
        and reports_spec.follows_its_job(before, retimed, displaced[i].1.need, it)
    }

    invariant every other_id: Text {
      identical(db.requests.row(other_id), retimed.requests.row(other_id))
        or (retimed.requests.row(other_id) is some(was)
          and reports_spec.is_left_outside(before, retimed, job, was))
    }

    spec so_far = db
    move_or_cancel(edit db, edit tx, id, request, retiming.new_time(before, retimed, request.need))
    proof visits_spec.call_offs_add_up(retimed, so_far, db, now)
  }
}

fn move_or_cancel(edit db: State, edit tx: Tx, id: Str, saved: Request, new_time: Span?) {
  proved require db.requests.row(id) == some(saved)
  claim only_cuts_short(old db, db, (old db).clock((old tx).now))
  claim db.requests.differs_only_at((old db).requests, id)
  claim db.requests.row(id) is some(request)
    and request.status == (if new_time is none { :canceled } else { :open })
    and request.need == Need { ..saved.need, span: new_time else saved.need.span }

  span = new_time else return steps.record(edit db, edit tx, id, saved, :canceled)
  if saved.helper_id() is some(helper_id) {
    steps.record(edit db, edit tx, id, saved, :released(helper_id))
  }

  var open = db.requests.get(id) else panic("no request is ever removed")
  open.need.span = span
  steps.record(edit db, edit tx, id, open, :moved)
}

// Each list is in order of time.
fn effects_of(before: State, retimed: State, job_id: Str, job: Job, now: Reading) -> Effects {
  jobs = retiming.later_jobs(before, job).map(((id, was)) => JobMove {
    id,
    district: before.district_name(was.district_id),
    from: was.span,
    to: span_of(retimed, id),
  })

  requests = retiming.displaced(before, retimed, job).map(((id, request)) => RequestChange {
    id,
    load: request.need.load,
    from: request.need.span,
    to: retiming.new_time(before, retimed, request.need),
  })

  lifts = retiming.dropped_lifts(before, retimed, job, now).map(((id, lift)) => LostLift {
    id,
    requester: account.name_of(before, lift.need.requester_id),
    span: lift.need.span,
    district: before.district_name(lift.need.district_id),
  })

  Effects {
    job_id,
    was: job.span,
    jobs: jobs.filter(it => it.to != it.from),
    requests: requests.sorted_by(it => it.from.start),
    lifts: lifts.sorted_by(it => it.span.start),
  }
}

fn span_of(db: State, job_id: Str) -> Span {
  db.jobs.get(job_id)?.span else panic("a report removes no job")
}
