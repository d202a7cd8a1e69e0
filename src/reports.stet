// A technician says when a job will really end. A dispatcher can do it for them.
import calls { Seen }
import time { TimeOfDay }
import server/backend { Now, Tx, User }
import ../share/clock { Reading, Span }
import ./access
import ./commitments
import ./retiming
import ./state { Job, State }
import ./updates

pub type ExtraMinutes = Int where it == 15 or it == 30

// The server works out the minute, since the page's clock may be behind.
pub type NewEnd = finished | more(ExtraMinutes) | at(TimeOfDay)

fn NewEnd.minute(self, job: Job, now: Reading) -> Int {
  match self {
    :finished => now.minute
    :more(minutes) => max(job.span.end, now.minute) + minutes
    :at(typed) => clock.minute_of(typed)
  }
}

pub data RequestChange { key id: Text, load: Text, from: Span }

// What someone agrees to by confirming. It has the job's times as they were, so that two people who
// each add 15 minutes don't add 30. It leaves out the new end, which may follow the clock.
pub data Effects { job_id: Text, was: Span, requests: List<RequestChange> = [] }

pub data Preview { span: Span, effects: Effects }

export query preview(user: User, db: State, now: Now, job_id: Text, end: NewEnd) -> Preview {
  job = access.own_job(db, access.viewer(user), job_id)
  var trial = copy db

  // allow(lost-edit): This is a dry run.
  retiming.apply(edit trial, job_id, job, end.minute(job, db.clock(now)), now)
  Preview {
    span: trial.jobs.get(job_id)?.span else panic("a report removes no job"),
    effects: effects_of(db, trial, job_id, job),
  }
}

export mutation save(user: User, edit db: State, edit tx: Tx, seen: Seen<Effects>, end: NewEnd) {
  job_id = seen.value.job_id
  job = access.own_job(db, access.viewer(user), job_id)
  before = copy db
  retiming.apply(edit db, job_id, job, end.minute(job, db.clock(tx.now)), tx.now)
  seen.check_unchanged(effects_of(before, db, job_id, job))

  retimed = copy db
  for (id, request) in retiming.displaced(before, retimed, job) {
    updates.record(edit db, edit tx, id, request, :canceled)
  }

  commitments.release_stranded(retimed, edit db, edit tx)
}

fn effects_of(before: State, retimed: State, job_id: Str, job: Job) -> Effects {
  requests = retiming.displaced(before, retimed, job)
    .map(((id, request)) => RequestChange { id, load: request.need.load, from: request.need.span })

  Effects { job_id, was: job.span, requests: requests.sorted_by(it => it.from.start) }
}
