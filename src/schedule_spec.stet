// What it means for someone to be free, stated about the saved rows themselves. This is never
// built.
import time { Date }
import ../share/clock { Span }
import ./matching { Stop }
import ./matching_spec { are_apart }
import ./state { State }

// None of their jobs, and no help that they've accepted, takes any of that time. The appointment
// with `own_id` doesn't count.
pub spec fn is_free(db: State, person_id: Str, date: Date, span: Span, own_id: Str) -> Bool {
  every id: Text {
    id == own_id
      or ((if job_of(db, id, person_id, date) is some(job) { are_apart(job.span, span) })
        and (if help_by(db, id, person_id, date) is some(help) { are_apart(help.span, span) }))
  }
}

// The list has every appointment of theirs on that date, and nothing else.
pub spec fn is_whole_day(stops: [Stop], db: State, person_id: Str, date: Date) -> Bool {
  (every stop in stops {
    job_of(db, stop.id, person_id, date) == some(stop)
      or help_by(db, stop.id, person_id, date) == some(stop)
  })
    and (every id: Text {
      if job_of(db, id, person_id, date) is some(job) { stops.has(job) }
    })
    and (every id: Text {
      if help_by(db, id, person_id, date) is some(help) { stops.has(help) }
    })
}

pub spec fn job_of(db: State, id: Text, person_id: Str, date: Date) -> Stop? {
  job = try db.jobs.row(id)
  if job.technician_id != person_id or job.date != date { return none }
  Stop { id, span: job.span, district_id: job.district_id }
}

pub spec fn help_by(db: State, id: Text, person_id: Str, date: Date) -> Stop? {
  request = try db.requests.row(id)
  :accepted(helper_id) = request.status else return none
  if helper_id != person_id or request.need.date != date { return none }
  Stop { id, span: request.need.span, district_id: request.need.district_id, is_help: true }
}

// Any request that has changed has nobody booked for it.
pub spec fn only_frees(before: State, after: State) -> Bool {
  every id: Text {
    identical(after.requests.row(id), before.requests.row(id))
      or (after.requests.row(id) is some(request) and request.status is not :accepted(_))
  }
}
