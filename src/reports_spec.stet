// What a report of a job's end may do, stated about the saved rows. This is never built, and shares
// nothing with retiming.stet but its types and the chart of drive times.
import ../share/clock { Reading, Span }
import ./commitments_spec { is_to_come }
import ./reports { NewEnd }
import ./request { Need, Request }
import ./state { Job, State }
import ./visits { VisitKey }
import ./fit_spec

// The job was open to a report, and has the end that was asked for, which hasn't passed.
pub spec fn is_allowed(before: State, after: State, id: Text, asked: NewEnd, now: Reading) -> Bool {
  job = before.jobs.row(id) else return false
  end = match asked {
    :finished => now.minute
    :more(minutes) => minutes + if job.span.end > now.minute { job.span.end } else { now.minute }
    :at(typed) => 60 * typed.hour + typed.minute
  }

  is_open_to_report(before, id, job, now)
    and end >= now.minute
    and only_retimes(before, after, id, end)
}

pub spec fn is_exact(before: State, after: State, id: Text, now: Reading) -> Bool {
  before.jobs.row(id) is some(job)
    and pushes_just_enough(before, after)
    and settles_requests(before, after, job, now)
}

// ## When one can be made

pub spec fn is_open_to_report(db: State, job_id: Str, job: Job, now: Reading) -> Bool {
  job.date == now.date
    and job.span.start < now.minute
    and (every id: Text {
      if db.jobs.row(id) is some(later) and is_later(job, later) {
        later.span.end > now.minute and has_had_no_help(db, id, now)
      }
    })
    and (every id: Text {
      if db.requests.row(id) is some(lift) and lift.status == :accepted(job.technician_id) {
        not (is_after(job, lift.need) and lift.need.has_begun(now))
      }
    })
    and has_no_later_visit(db, job_id, job)
}

// No such help has been cut short either.
pub spec fn has_no_later_visit(db: State, job_id: Str, job: Job) -> Bool {
  every key: VisitKey {
    if db.visits.row(key) is some(visit) {
      not (visit.helper_id == job.technician_id and is_after(job, visit.need))
        and not was_on_later_job(db, job_id, job, visit.need)
    }
  }
}

// They got that help on another job, which comes later now or did then.
spec fn was_on_later_job(db: State, job_id: Str, job: Job, need: Need) -> Bool {
  need.requester_id == job.technician_id
    and need.date == job.date
    and need.job_id != job_id
    and (is_after(job, need) or (db.jobs.row(need.job_id) is some(other) and is_later(job, other)))
}

pub spec fn has_had_no_help(db: State, job_id: Str, now: Reading) -> Bool {
  every id: Text {
    if db.requests.row(id) is some(request) and request.need.job_id == job_id {
      not (request.status is :accepted(_) and request.need.has_begun(now))
    }
  }
}

spec fn is_after(job: Job, need: Need) -> Bool {
  need.date == job.date and need.span.start >= job.span.end
}

pub spec fn is_later(job: Job, other: Job) -> Bool {
  other.technician_id == job.technician_id
    and other.date == job.date
    and other.span.start >= job.span.end
}

// ## The jobs

// That job has its new end. Any other that has changed is a later one of the same technician's that
// day, which starts later and is as long. Each still has its booked times.
pub spec fn only_retimes(before: State, after: State, id: Text, end: Int) -> Bool {
  before.jobs.row(id) is some(job)
    and after.jobs.row(id) is some(ended)
    and differs_only_in_time(job, ended)
    and ended.span.start == job.span.start
    and ended.span.end == end
    and every other_id: Text {
      other_id == id
        or identical(after.jobs.row(other_id), before.jobs.row(other_id))
        or (before.jobs.row(other_id) is some(was)
          and after.jobs.row(other_id) is some(moved)
          and end > job.span.end
          and is_later(job, was)
          and differs_only_in_time(was, moved)
          and moved.span.start > was.span.start
          and moved.span.end - moved.span.start == was.span.end - was.span.start)
    }
}

spec fn differs_only_in_time(was: Job, job: Job) -> Bool {
  job.technician_id == was.technician_id
    and job.date == was.date
    and job.district_id == was.district_id
    and (job.booked else job.span) == (was.booked else was.span)
    and job.booked != some(job.span)
}

// There's time to drive on from each job that ends later, and no job has moved further than that
// takes.
pub spec fn pushes_just_enough(before: State, after: State) -> Bool {
  (every id: Text {
    if starts_later(before, after, id) { is_pushed_by_previous(before, after, id) }
  })
    and every id: Text {
      every next_id: Text {
        if is_next(before, id, next_id) and ends_later(before, after, id) {
          minutes_spare(after, id, next_id) >= 0
        }
      }
    }
}

pub spec fn is_pushed_by_previous(before: State, after: State, id: Text) -> Bool {
  any previous_id: Text {
    is_next(before, previous_id, id)
      and ends_later(before, after, previous_id)
      and minutes_spare(after, previous_id, id) == 0
  }
}

// What's left of the gap between two jobs after the direct drive, which is 0 if it isn't known.
pub spec fn minutes_spare(db: State, from_id: Text, to_id: Text) -> Int {
  (some(from), some(to)) = (db.jobs.row(from_id), db.jobs.row(to_id)) else return -1
  to.span.start
    - from.span.end
    - (fit_spec.chart(db).between(from.district_id, to.district_id) else 0)
}

pub spec fn starts_later(before: State, after: State, id: Text) -> Bool {
  before.jobs.row(id) is some(was)
    and after.jobs.row(id) is some(job)
    and job.span.start > was.span.start
}

pub spec fn ends_later(before: State, after: State, id: Text) -> Bool {
  before.jobs.row(id) is some(was)
    and after.jobs.row(id) is some(job)
    and job.span.end > was.span.end
}

pub spec fn is_next(db: State, id: Text, next_id: Text) -> Bool {
  precedes(db, id, next_id) and every other_id: Text {
    not (precedes(db, id, other_id) and precedes(db, other_id, next_id))
  }
}

pub spec fn precedes(db: State, id: Text, later_id: Text) -> Bool {
  db.jobs.row(id) is some(job) and db.jobs.row(later_id) is some(later) and is_later(job, later)
}

// No job has overtaken another, or run into it.
pub spec fn keeps_order(before: State, after: State) -> Bool {
  every id: Text {
    every later_id: Text {
      if precedes(before, id, later_id) { precedes(after, id, later_id) }
    }
  }
}

// ## The requests

// Each of the technician's requests that the report leaves outside its job has moved with it, or
// been canceled. Any other request has at most lost its helper.
pub spec fn settles_requests(before: State, after: State, job: Job, now: Reading) -> Bool {
  every id: Text {
    if before.requests.row(id) is some(was) and is_left_outside(before, after, job, was) {
      after.requests.row(id) is some(request) and follows_its_job(before, after, was.need, request)
    } else {
      identical(after.requests.row(id), before.requests.row(id))
        or is_reopened(before, after, id, now)
    }
  }
}

pub spec fn is_left_outside(before: State, after: State, job: Job, request: Request) -> Bool {
  need = request.need
  request.status is not :canceled
    and need.requester_id == job.technician_id
    and need.date == job.date
    and before.jobs.row(need.job_id) is some(was)
    and after.jobs.row(need.job_id) is some(its_job)
    and if its_job.span.start == was.span.start {
      its_job.span.end < was.span.end and its_job.span.end < need.span.end
    } else {
      need.span.start < its_job.span.start or its_job.span.end < need.span.end
    }
}

pub spec fn follows_its_job(before: State, after: State, need: Need, request: Request) -> Bool {
  (some(was), some(job)) =
    (before.jobs.row(need.job_id), after.jobs.row(need.job_id)) else return false
  delay = job.span.start - was.span.start
  request.status == (if delay == 0 { :canceled } else { :open })
    and request.need.span.start == need.span.start + delay
    and request.need.span.end == need.span.end + delay
    and Need { ..request.need, span: need.span } == need
}

pub spec fn is_reopened(before: State, after: State, id: Text, now: Reading) -> Bool {
  is_to_come(before, id, now)
    and before.requests.row(id) is some(was)
    and was.status is :accepted(_)
    and after.requests.row(id) is some(request)
    and request.status is :open
    and request.need == was.need
}

// Any request that has changed is a lift that the job's technician had yet to begin that day, and
// is open again.
pub spec fn only_drops_lifts(before: State, after: State, job: Job, now: Reading) -> Bool {
  every id: Text {
    identical(after.requests.row(id), before.requests.row(id))
      or (is_ahead(before, id, job, now)
        and after.requests.row(id) is some(request)
        and request.status is :open
        and before.requests.row(id)?.need == request.need)
  }
}

pub spec fn is_ahead(db: State, id: Text, job: Job, now: Reading) -> Bool {
  db.requests.row(id) is some(lift)
    and lift.status == :accepted(job.technician_id)
    and lift.need.date == job.date
    and not lift.need.has_begun(now)
}
