// The steps by which a report is proved to do what reports_spec.stet states, and to keep the rules.
import time { Date }
import ../share/clock { Reading }
import ./commitments_spec { is_stranded, is_to_come, same_day_fits_the_same, strands_nobody }
import ./fit_spec { can_help }
import ./matching { Stop }
import ./matching_spec { are_apart }
import ./reports_spec {
  ends_later, is_ahead, is_later, is_next, is_open_to_report, is_pushed_by_previous, keeps_order,
  minutes_spare, only_drops_lifts, only_retimes, precedes, pushes_just_enough, starts_later,
}
import ./schedule_spec { has_no_double_booking, is_booked, is_free }
import ./state { Job, State }

// ## Pushing the jobs

pub spec fn are_jobs_apart(db: State) -> Bool {
  every id: Text {
    every other_id: Text {
      if db.jobs.row(id) is some(job)
          and db.jobs.row(other_id) is some(other)
          and job.technician_id == other.technician_id
          and job.date == other.date {
        id == other_id or job.span.end <= other.span.start or other.span.end <= job.span.start
      }
    }
  }
}

pub proof fn jobs_are_apart(db: State) {
  claim if has_no_double_booking(db) { are_jobs_apart(db) }

  if not has_no_double_booking(db) { return }
  prove every id: Text {
    if db.jobs.row(id) is some(job) {
      is_booked(db, job.technician_id, job.date, job.stop(id))
        and is_free(db, job.technician_id, job.date, job.stop(id))
    }
  }
}

// The jobs up to `last_id` are where they belong, and none after it has moved yet.
pub spec fn is_pushed_through(before: State, db: State, last_id: Text) -> Bool {
  ends_later(before, db, last_id)
    and (every id: Text {
      identical(db.jobs.row(id), before.jobs.row(id))
        or id == last_id
        or precedes(before, id, last_id)
    })
    and (every id: Text {
      if starts_later(before, db, id) { is_pushed_by_previous(before, db, id) }
    })
    and (every id: Text {
      every next_id: Text {
        if is_next(before, id, next_id) and ends_later(before, db, id) and id != last_id {
          minutes_spare(db, id, next_id) >= 0
        }
      }
    })
    and every id: Text {
      every later_id: Text {
        if precedes(before, id, later_id) {
          precedes(db, id, later_id) or precedes(before, last_id, later_id)
        }
      }
    }
}

pub proof fn pushing_goes_on(
  before: State,
  db: State,
  next: State,
  id: Text,
  end: Int,
  last_id: Text,
  next_id: Text,
) {
  require are_jobs_apart(before) and is_pushed_through(before, db, last_id)
  require only_retimes(before, db, id, end) and only_retimes(before, next, id, end)
  require is_next(before, last_id, next_id) and identical(db.drives, next.drives)
  require next.jobs.differs_only_at(db.jobs, next_id)
  require ends_later(before, next, next_id) and minutes_spare(next, last_id, next_id) == 0
  claim is_pushed_through(before, next, next_id)
}

pub proof fn pushing_stops(
  before: State,
  db: State,
  id: Text,
  end: Int,
  last_id: Text,
  next_id: Text,
) {
  require are_jobs_apart(before) and is_pushed_through(before, db, last_id)
  require only_retimes(before, db, id, end)
  require is_next(before, last_id, next_id) and minutes_spare(db, last_id, next_id) >= 0
  claim pushes_just_enough(before, db) and keeps_order(before, db)
}

pub proof fn pushing_ends(before: State, db: State, last_id: Text) {
  require is_pushed_through(before, db, last_id)
  require every id: Text { not precedes(before, last_id, id) }
  claim pushes_just_enough(before, db) and keeps_order(before, db)
}

pub proof fn earlier_end_pushes_nothing(before: State, db: State, id: Text, end: Int) {
  require only_retimes(before, db, id, end) and not ends_later(before, db, id)
  claim pushes_just_enough(before, db) and keeps_order(before, db)
}

// ## The technician's own day

// The jobs have moved, and the technician has lost some lifts. Nothing else has happened yet.
pub spec fn is_retiming(
  before: State,
  db: State,
  id: Text,
  job: Job,
  end: Int,
  now: Reading,
) -> Bool {
  before.jobs.row(id) == some(job)
    and is_open_to_report(before, job, now)
    and end >= now.minute
    and only_retimes(before, db, id, end)
    and only_drops_lifts(before, db, job, now)
    and identical(before.visits, db.visits)
    and identical(before.shifts, db.shifts)
    and identical(before.drives, db.drives)
}

// No lift that they have yet to begin overlaps another of their stops.
pub spec fn are_lifts_clear(db: State, job: Job, now: Reading) -> Bool {
  every id: Text {
    if is_ahead(db, id, job, now) and db.requests.row(id) is some(lift) {
      is_free(db, job.technician_id, job.date, lift.need.stop(id))
    }
  }
}

pub spec fn can_make_lifts(before: State, db: State, job: Job, now: Reading) -> Bool {
  every id: Text {
    if is_ahead(db, id, job, now) and db.requests.row(id) is some(lift) {
      can_help(db, job.technician_id, id, lift.need, none)
        or not can_help(before, job.technician_id, id, lift.need, none)
    }
  }
}

// Any help of theirs that day that has begun was over before the job was.
proof fn help_is_ahead_or_behind(before: State, id: Text, job: Job, now: Reading, stop: Stop) {
  require has_no_double_booking(before) and before.jobs.row(id) == some(job)
  require is_open_to_report(before, job, now)
  require is_booked(before, job.technician_id, job.date, stop) and stop.kind is not :job
  claim (stop.kind is :lift and is_ahead(before, stop.id, job, now))
    or stop.span.end <= job.span.start

  prove is_booked(before, job.technician_id, job.date, job.stop(id))
  prove is_free(before, job.technician_id, job.date, job.stop(id))
  prove are_apart(stop.span, job.span)
}

pub proof fn retiming_double_books_nobody(
  before: State,
  db: State,
  id: Text,
  job: Job,
  end: Int,
  now: Reading,
) {
  require has_no_double_booking(before) and is_retiming(before, db, id, job, end, now)
  require keeps_order(before, db) and are_lifts_clear(db, job, now)
  claim has_no_double_booking(db)

  prove every person_id: Text {
    every date: Date {
      every stop: Stop {
        if is_booked(db, person_id, date, stop) { is_free(db, person_id, date, stop) }
      }
    }
  } by {
    if is_booked(db, person_id, date, stop) {
      prove every other: Stop {
        if is_booked(db, person_id, date, other) {
          (other.id == stop.id and other.kind == stop.kind) or are_apart(other.span, stop.span)
        }
      } by {
        if is_booked(db, person_id, date, other) {
          stops_stay_apart(before, db, id, job, end, now, person_id, date, stop, other)
        }
      }
    }
  }
}

proof fn stops_stay_apart(
  before: State,
  db: State,
  id: Text,
  job: Job,
  end: Int,
  now: Reading,
  person_id: Text,
  date: Date,
  a: Stop,
  b: Stop,
) {
  require has_no_double_booking(before) and is_retiming(before, db, id, job, end, now)
  require keeps_order(before, db) and are_lifts_clear(db, job, now)
  require is_booked(db, person_id, date, a) and is_booked(db, person_id, date, b)
  claim (a.id == b.id and a.kind == b.kind) or are_apart(a.span, b.span)

  if is_booked(before, person_id, date, a) and is_booked(before, person_id, date, b) {
    prove is_free(before, person_id, date, a)
  } else if a.kind is :job and b.kind is :job {
    jobs_are_apart(before)
    prove a.id == b.id or precedes(before, a.id, b.id) or precedes(before, b.id, a.id)
  } else {
    (moved, help) = if a.kind is :job { (a, b) } else { (b, a) }
    prove is_booked(before, person_id, date, help) and not is_booked(before, person_id, date, moved)
    prove person_id == job.technician_id and date == job.date and moved.span.start >= job.span.start
    help_is_ahead_or_behind(before, id, job, now, help)
    prove help.span.end <= job.span.start or is_free(db, person_id, date, help)
  }
}

pub proof fn retiming_strands_nobody(
  before: State,
  db: State,
  id: Text,
  job: Job,
  end: Int,
  now: Reading,
) {
  require has_no_double_booking(before) and is_retiming(before, db, id, job, end, now)
  require can_make_lifts(before, db, job, now)
  claim strands_nobody(before, db, now)

  prove every lift_id: Text {
    if is_to_come(db, lift_id, now) and is_stranded(db, lift_id, none) {
      is_stranded(before, lift_id, none)
    }
  } by {
    if db.requests.row(lift_id) is some(lift) and lift.status is :accepted(helper_id) {
      if helper_id == job.technician_id and lift.need.date == job.date {
        help_is_ahead_or_behind(before, id, job, now, lift.need.stop(lift_id))
      } else {
        prove commitments_spec.is_helpers_day_unchanged(before, db, lift_id)
        same_day_fits_the_same(before, db, lift_id, none)
      }
    }
  }
}
