// What it means for someone to be free, stated about the saved rows themselves. This is never
// built.
import time { Date }
import ./matching { Stop }
import ./matching_spec { are_apart }
import ./state { State }
import ./travel { Place }
import ./visits { VisitKey }

// It's one of their jobs on that date, help that they've accepted, or a lift that was cut short.
pub spec fn is_booked(db: State, person_id: Str, date: Date, stop: Stop) -> Bool {
  job_of(db, stop.id, person_id, date) == some(stop)
    or help_by(db, stop.id, person_id, date) == some(stop)
    or (stop.kind is :visit(revision)
      and visit_by(db, (stop.id, revision), person_id, date) == some(stop))
}

// No other appointment of theirs takes any of that one's time.
pub spec fn is_free(db: State, person_id: Str, date: Date, own: Stop) -> Bool {
  every other: Stop {
    if is_booked(db, person_id, date, other) {
      (other.id == own.id and other.kind == own.kind) or are_apart(other.span, own.span)
    }
  }
}

pub spec fn has_no_double_booking(db: State) -> Bool {
  opaque

  every person_id: Text {
    every date: Date {
      every stop: Stop {
        if is_booked(db, person_id, date, stop) { is_free(db, person_id, date, stop) }
      }
    }
  }
}

// Each request that stands is during one of its technician's jobs, and in that job's district.
pub spec fn are_lifts_within_jobs(db: State) -> Bool {
  every id: Text {
    if db.requests.row(id) is some(request) and request.status is not :canceled {
      db.jobs.row(request.need.job_id) is some(job)
        and job.technician_id == request.need.requester_id
        and job.date == request.need.date
        and job.district_id == request.need.district_id
        and job.span.start <= request.need.span.start
        and request.need.span.end <= job.span.end
    }
  }
}

pub proof fn new_firm_is_sound() {
  claim has_no_double_booking(State {}) and are_lifts_within_jobs(State {})
}

// The list has every appointment of theirs on that date, and nothing else.
pub spec fn is_whole_day(stops: [Stop], db: State, person_id: Str, date: Date) -> Bool {
  (every stop in stops { is_booked(db, person_id, date, stop) })
    and (every id: Text {
      if job_of(db, id, person_id, date) is some(job) { stops.has(job) }
    })
    and (every id: Text {
      if help_by(db, id, person_id, date) is some(help) { stops.has(help) }
    })
    and (every key: VisitKey {
      if visit_by(db, key, person_id, date) is some(visit) { stops.has(visit) }
    })
}

pub spec fn job_of(db: State, id: Text, person_id: Str, date: Date) -> Stop? {
  job = try db.jobs.row(id)
  if job.technician_id != person_id or job.date != date { return none }
  Stop { id, span: job.span, place: Place { district_id: job.district_id, job_id: id } }
}

pub spec fn help_by(db: State, id: Text, person_id: Str, date: Date) -> Stop? {
  request = try db.requests.row(id)
  :accepted(helper_id) = request.status else return none
  if helper_id != person_id or request.need.date != date { return none }
  place = Place { district_id: request.need.district_id, job_id: request.need.job_id }
  Stop { id, kind: :lift, span: request.need.span, place }
}

pub spec fn visit_by(db: State, key: VisitKey, person_id: Str, date: Date) -> Stop? {
  visit = try db.visits.row(key)
  if visit.helper_id != person_id or visit.need.date != date { return none }
  place = Place { district_id: visit.need.district_id, job_id: visit.need.job_id }
  Stop { id: key.0, kind: :visit(key.1), span: visit.need.span, place }
}

// Any request that has changed has nobody booked for it.
pub spec fn only_frees(before: State, after: State) -> Bool {
  every id: Text {
    identical(after.requests.row(id), before.requests.row(id))
      or (after.requests.row(id) is some(request) and request.status is not :accepted(_))
  }
}
