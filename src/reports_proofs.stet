// The steps by which a report is proved to do what reports_spec.stet states, and to keep the rules.
import time { Date }
import ../share/clock { Reading }
import ./commitments_spec {
  are_releases_needed, has_ended, has_lost_an_unreachable_lift, is_knock_on, is_stranded,
  is_to_come, new_plans_leave_time, only_reopens, same_day_fits_the_same, strands_nobody,
}
import ./fit_spec { can_help }
import ./matching { Stop }
import ./matching_spec { are_apart }
import ./reports_spec {
  ends_later, follows_its_job, is_ahead, is_later, is_left_outside, is_next, is_open_to_report,
  is_pushed_by_previous, keeps_order, minutes_spare, only_drops_lifts, only_retimes, precedes,
  pushes_just_enough, settles_requests, starts_later,
}
import ./schedule_spec {
  are_lifts_within_jobs, has_no_double_booking, is_booked, is_free, only_frees,
}
import ./state { Job, State }
import ./visits_spec { only_cuts_short }

// ## Pushing the jobs

pub spec fn are_jobs_apart(db: State) -> Bool {
  every id: Text {
    every other_id: Text {
      if db.jobs.row(id) is some(job)
          and db.jobs.row(other_id) is some(other)
          and job.technician_id == other.technician_id
          and job.date == other.date {
        id == other_id or job.span.end <= other.span.start or other.span.end <= job.span.start
      }
    }
  }
}

pub proof fn jobs_are_apart(db: State) {
  claim if has_no_double_booking(db) { are_jobs_apart(db) }

  if not has_no_double_booking(db) { return }
  prove every id: Text {
    if db.jobs.row(id) is some(job) {
      is_booked(db, job.technician_id, job.date, job.stop(id))
        and is_free(db, job.technician_id, job.date, job.stop(id))
    }
  }
}

// The jobs up to `last_id` are where they belong, and none after it has moved yet.
pub spec fn is_pushed_through(before: State, db: State, last_id: Text) -> Bool {
  ends_later(before, db, last_id)
    and (every id: Text {
      identical(db.jobs.row(id), before.jobs.row(id))
        or id == last_id
        or precedes(before, id, last_id)
    })
    and (every id: Text {
      if starts_later(before, db, id) { is_pushed_by_previous(before, db, id) }
    })
    and (every id: Text {
      every next_id: Text {
        if is_next(before, id, next_id) and ends_later(before, db, id) and id != last_id {
          minutes_spare(db, id, next_id) >= 0
        }
      }
    })
    and every id: Text {
      every later_id: Text {
        if precedes(before, id, later_id) {
          precedes(db, id, later_id) or precedes(before, last_id, later_id)
        }
      }
    }
}

// `next_id` is the job after `last_id`, and the first that hasn't been looked at.
spec fn is_up_next(before: State, db: State, last_id: Text, next_id: Text) -> Bool {
  are_jobs_apart(before)
    and is_pushed_through(before, db, last_id)
    and is_next(before, last_id, next_id)
}

pub proof fn pushing_goes_on(
  before: State,
  db: State,
  next: State,
  id: Text,
  end: Int,
  last_id: Text,
  next_id: Text,
) {
  require only_retimes(before, db, id, end) and only_retimes(before, next, id, end)
  require next.jobs.differs_only_at(db.jobs, next_id) and identical(db.drives, next.drives)
  require ends_later(before, next, next_id)
  claim if is_up_next(before, db, last_id, next_id) and minutes_spare(next, last_id, next_id) == 0 {
    is_pushed_through(before, next, next_id)
  }
}

pub proof fn pushing_stops(
  before: State,
  db: State,
  id: Text,
  end: Int,
  last_id: Text,
  next_id: Text,
) {
  require only_retimes(before, db, id, end) and minutes_spare(db, last_id, next_id) >= 0
  claim if is_up_next(before, db, last_id, next_id) {
    pushes_just_enough(before, db) and keeps_order(before, db)
  }
}

pub proof fn pushing_ends(before: State, db: State, last_id: Text) {
  claim if is_pushed_through(before, db, last_id)
      and every id: Text { not precedes(before, last_id, id) } {
    pushes_just_enough(before, db) and keeps_order(before, db)
  }
}

pub proof fn earlier_end_pushes_nothing(before: State, db: State, id: Text, end: Int) {
  require only_retimes(before, db, id, end) and not ends_later(before, db, id)
  claim pushes_just_enough(before, db) and keeps_order(before, db)
}

// ## The technician's own day

// The jobs have moved, and the technician has lost some lifts. Nothing else has happened yet.
pub spec fn is_retiming(
  before: State,
  db: State,
  id: Text,
  job: Job,
  end: Int,
  now: Reading,
) -> Bool {
  before.jobs.row(id) == some(job)
    and is_open_to_report(before, id, job, now)
    and end >= now.minute
    and only_retimes(before, db, id, end)
    and only_drops_lifts(before, db, job, now)
    and identical(before.visits, db.visits)
    and identical(before.shifts, db.shifts)
    and identical(before.drives, db.drives)
}

// No lift that they have yet to begin overlaps another of their stops.
pub spec fn are_lifts_clear(db: State, job: Job, now: Reading) -> Bool {
  every id: Text {
    if is_ahead(db, id, job, now) and db.requests.row(id) is some(lift) {
      is_free(db, job.technician_id, job.date, lift.need.stop(id))
    }
  }
}

pub spec fn can_make_lifts(before: State, db: State, job: Job, now: Reading) -> Bool {
  every id: Text {
    if is_ahead(db, id, job, now) and db.requests.row(id) is some(lift) {
      can_help(db, job.technician_id, id, lift.need, none)
        or not can_help(before, job.technician_id, id, lift.need, none)
    }
  }
}

// Any help of theirs that day that has begun was over before the job was.
proof fn help_is_ahead_or_behind(before: State, id: Text, job: Job, now: Reading, stop: Stop) {
  require has_no_double_booking(before) and before.jobs.row(id) == some(job)
  require is_open_to_report(before, id, job, now)
  require is_booked(before, job.technician_id, job.date, stop) and stop.kind is not :job
  claim (stop.kind is :lift and is_ahead(before, stop.id, job, now))
    or stop.span.end <= job.span.start

  prove is_booked(before, job.technician_id, job.date, job.stop(id))
  prove is_free(before, job.technician_id, job.date, job.stop(id))
  prove are_apart(stop.span, job.span)
}

pub proof fn retiming_double_books_nobody(
  before: State,
  db: State,
  id: Text,
  job: Job,
  end: Int,
  now: Reading,
) {
  require has_no_double_booking(before) and is_retiming(before, db, id, job, end, now)
  require keeps_order(before, db) and are_lifts_clear(db, job, now)
  claim has_no_double_booking(db)

  prove every person_id: Text {
    every date: Date {
      every stop: Stop {
        if is_booked(db, person_id, date, stop) { is_free(db, person_id, date, stop) }
      }
    }
  } by {
    if is_booked(db, person_id, date, stop) {
      prove every other: Stop {
        if is_booked(db, person_id, date, other) {
          (other.id == stop.id and other.kind == stop.kind) or are_apart(other.span, stop.span)
        }
      } by {
        if is_booked(db, person_id, date, other) {
          stops_stay_apart(before, db, id, job, end, now, person_id, date, stop, other)
        }
      }
    }
  }
}

proof fn stops_stay_apart(
  before: State,
  db: State,
  id: Text,
  job: Job,
  end: Int,
  now: Reading,
  person_id: Text,
  date: Date,
  a: Stop,
  b: Stop,
) {
  require has_no_double_booking(before) and is_retiming(before, db, id, job, end, now)
  require keeps_order(before, db) and are_lifts_clear(db, job, now)
  require is_booked(db, person_id, date, a) and is_booked(db, person_id, date, b)
  claim (a.id == b.id and a.kind == b.kind) or are_apart(a.span, b.span)

  if is_booked(before, person_id, date, a) and is_booked(before, person_id, date, b) {
    prove is_free(before, person_id, date, a)
  } else if a.kind is :job and b.kind is :job {
    jobs_are_apart(before)
    prove a.id == b.id or precedes(before, a.id, b.id) or precedes(before, b.id, a.id)
  } else {
    (moved, help) = if a.kind is :job { (a, b) } else { (b, a) }
    prove is_booked(before, person_id, date, help) and not is_booked(before, person_id, date, moved)
    prove person_id == job.technician_id and date == job.date and moved.span.start >= job.span.start
    help_is_ahead_or_behind(before, id, job, now, help)
    prove help.span.end <= job.span.start or is_free(db, person_id, date, help)
  }
}

pub proof fn retiming_strands_nobody(
  before: State,
  db: State,
  id: Text,
  job: Job,
  end: Int,
  now: Reading,
) {
  require has_no_double_booking(before) and is_retiming(before, db, id, job, end, now)
  require can_make_lifts(before, db, job, now)
  claim strands_nobody(before, db, now)

  prove every lift_id: Text {
    if is_to_come(db, lift_id, now) and is_stranded(db, lift_id, none) {
      is_stranded(before, lift_id, none)
    }
  } by {
    if db.requests.row(lift_id) is some(lift) and lift.status is :accepted(helper_id) {
      if helper_id == job.technician_id and lift.need.date == job.date {
        help_is_ahead_or_behind(before, id, job, now, lift.need.stop(lift_id))
      } else {
        prove commitments_spec.is_helpers_day_unchanged(before, db, lift_id)
        same_day_fits_the_same(before, db, lift_id, none)
      }
    }
  }
}

// ## The whole report

// Each request that was left outside its job has followed it, and no other has changed.
pub spec fn is_settling(before: State, retimed: State, db: State, job: Job) -> Bool {
  identical(retimed.jobs, db.jobs) and every id: Text {
    if retimed.requests.row(id) is some(was) and is_left_outside(before, retimed, job, was) {
      db.requests.row(id) is some(request) and follows_its_job(before, retimed, was.need, request)
    } else {
      identical(db.requests.row(id), retimed.requests.row(id))
    }
  }
}

// The requests have been settled, and then any helpers whom that stranded have been released.
spec fn is_report(
  before: State,
  retimed: State,
  settled: State,
  after: State,
  id: Text,
  job: Job,
  end: Int,
  now: Reading,
) -> Bool {
  is_retiming(before, retimed, id, job, end, now)
    and is_settling(before, retimed, settled, job)
    and only_cuts_short(retimed, settled, now)
    and only_reopens(settled, after, now)
    and only_cuts_short(retimed, after, now)
    and identical(retimed.jobs, after.jobs)
    and identical(before.shifts, after.shifts)
    and identical(before.drives, after.drives)
}

// No help had been given on it, and nobody is booked or asked for it now. Only one of the
// technician's own that day has been moved or canceled.
pub spec fn is_called_off(before: State, after: State, id: Text, job: Job, now: Reading) -> Bool {
  before.requests.row(id) is some(was)
    and after.requests.row(id) is some(request)
    and not was.is_done(now)
    and was.need.date >= now.date
    and request.need.date == was.need.date
    and request.need.requester_id == was.need.requester_id
    and request.status is :open | :canceled
    and (was.need.requester_id == job.technician_id
      or (was.helper_id() is not none and request.status is :open and request.need == was.need))
}

pub proof fn report_keeps_the_record(
  before: State,
  retimed: State,
  settled: State,
  after: State,
  id: Text,
  job: Job,
  end: Int,
  now: Reading,
) {
  require is_report(before, retimed, settled, after, id, job, end, now)
  claim every request_id: Text {
    identical(after.requests.row(request_id), before.requests.row(request_id))
      or is_called_off(before, after, request_id, job, now)
  }

  claim visits_spec.keeps_worked_minutes(before, after, now) and leaves_the_past(before, after, now)
  claim if are_lifts_within_jobs(before) { are_lifts_within_jobs(after) }
}

pub spec fn is_fair_to_helpers(before: State, after: State, job: Job, now: Reading) -> Bool {
  strands_nobody(before, after, now)
    and new_plans_leave_time(before, after, now)
    and settles_requests(before, after, job, now)
    and every id: Text {
      identical(after.requests.row(id), before.requests.row(id))
        or before.requests.row(id)?.need.requester_id == job.technician_id
        or before.requests.row(id)?.status == some(:accepted(job.technician_id))
        or is_knock_on(before, after, id, job.technician_id)
    }
}

pub proof fn report_is_fair_to_helpers(
  before: State,
  retimed: State,
  settled: State,
  after: State,
  id: Text,
  job: Job,
  end: Int,
  now: Reading,
) {
  require is_report(before, retimed, settled, after, id, job, end, now)
  require strands_nobody(before, retimed, now) and strands_nobody(retimed, after, now)
  require are_releases_needed(retimed, settled, after)
  claim is_fair_to_helpers(before, after, job, now)

  prove only_frees(before, after) and strands_nobody(before, after, now)
  prove settles_requests(before, after, job, now)
  prove every lift_id: Text {
    if after.requests.row(lift_id)?.status == some(:accepted(job.technician_id))
        and is_stranded(after, lift_id, now) {
      is_stranded(before, lift_id, now)
    }
  } by {
    own_lift_is_still_in_time(before, after, id, job.technician_id, lift_id, now)
  }

  prove new_plans_leave_time(before, after, now)
  prove every lift_id: Text {
    identical(after.requests.row(lift_id), settled.requests.row(lift_id))
      or is_knock_on(before, after, lift_id, job.technician_id)
  } by {
    if not identical(after.requests.row(lift_id), settled.requests.row(lift_id)) {
      release_is_a_knock_on(before, retimed, settled, after, id, job, end, now, lift_id)
    }
  }
}

// They're at the job until now or later, so a lift that fits after it needs no earlier start.
proof fn own_lift_is_still_in_time(
  before: State,
  after: State,
  job_id: Text,
  helper_id: Text,
  id: Text,
  now: Reading,
) {
  require only_frees(before, after) and strands_nobody(before, after, now)
  require after.jobs.row(job_id) is some(job)
    and job.technician_id == helper_id
    and job.date == now.date
    and job.span.start < now.minute <= job.span.end
  claim if after.requests.row(id)?.status == some(:accepted(helper_id))
      and is_stranded(after, id, now) {
    is_stranded(before, id, now)
  }

  lift = after.requests.row(id) else return
  job = after.jobs.row(job_id) else return
  if lift.status != :accepted(helper_id) or is_stranded(before, id, now) { return }
  prove can_help(before, helper_id, id, lift.need, now)
  prove is_to_come(after, id, now) and can_help(before, helper_id, id, lift.need, none)
  prove can_help(after, helper_id, id, lift.need, none)
  if lift.need.date == now.date {
    prove fit_spec.day_around(after, helper_id, id, now.date).stops.has(job.stop(job_id))
  }

  prove can_help(after, helper_id, id, lift.need, now)
}

proof fn release_is_a_knock_on(
  before: State,
  retimed: State,
  settled: State,
  after: State,
  id: Text,
  job: Job,
  end: Int,
  now: Reading,
  lift_id: Text,
) {
  require is_report(before, retimed, settled, after, id, job, end, now)
  require are_releases_needed(retimed, settled, after)
  require not identical(after.requests.row(lift_id), settled.requests.row(lift_id))
  claim is_knock_on(before, after, lift_id, job.technician_id)

  lift = settled.requests.row(lift_id) else return
  :accepted(helper_id) = lift.status else return
  date = lift.need.date
  prove every other_id: Text {
    if has_ended(settled, after, other_id, helper_id, date) {
      has_ended(before, after, other_id, helper_id, date)
        and identical(before.requests.row(other_id), settled.requests.row(other_id))
    }
  }

  prove has_lost_an_unreachable_lift(before, after, helper_id, date)
  prove every stop: Stop {
    if is_booked(retimed, helper_id, date, stop) and not is_booked(settled, helper_id, date, stop) {
      has_ended(before, after, stop.id, helper_id, date)
        and before.requests.row(stop.id)?.need.requester_id == job.technician_id
    }
  }
}

// ## What the tests in rules.stet look for

pub spec fn leaves_the_past(before: State, after: State, now: Reading) -> Bool {
  every id: Text {
    (identical(after.jobs.row(id), before.jobs.row(id))
        or (before.jobs.row(id)?.date == now.date and after.jobs.row(id)?.date == now.date))
      and (identical(after.requests.row(id), before.requests.row(id))
        or (before.requests.row(id) is some(was)
          and was.need.date >= now.date
          and after.requests.row(id)?.need.date == was.need.date))
  }
}

pub spec fn is_own_report(before: State, after: State, user_id: Str, now: Reading) -> Bool {
  every id: Text {
    identical(after.jobs.row(id), before.jobs.row(id))
      or (before.jobs.row(id) is some(was)
        and after.jobs.row(id) is some(job)
        and was.technician_id == user_id
        and was.date == now.date
        and job.as_booked() == was.as_booked()
        and ((job.span.start == was.span.start and job.span.start < now.minute <= job.span.end)
          or is_pushed(before, after, was, job)))
  }
}

pub spec fn is_pushed(before: State, after: State, was: Job, job: Job) -> Bool {
  job.span.start > was.span.start and job.span.minutes() == was.span.minutes() and any id: Text {
    ends_later(before, after, id)
      and before.jobs.row(id) is some(earlier)
      and after.jobs.row(id) is some(previous)
      and is_later(earlier, was)
      and (previous.date, previous.technician_id) == (was.date, was.technician_id)
      and previous.span.end
          + (fit_spec.chart(after).between(previous.district_id, job.district_id) else 0)
        == job.span.start
  }
}

pub proof fn report_is_their_own(
  before: State,
  after: State,
  id: Text,
  job: Job,
  end: Int,
  now: Reading,
) {
  require before.jobs.row(id) == some(job)
    and job.date == now.date
    and job.span.start < now.minute <= end
  require only_retimes(before, after, id, end)
  claim if pushes_just_enough(before, after) {
    is_own_report(before, after, job.technician_id, now)
  }

  if not pushes_just_enough(before, after) { return }
  prove every other_id: Text {
    if starts_later(before, after, other_id)
        and before.jobs.row(other_id) is some(was)
        and after.jobs.row(other_id) is some(moved) {
      is_pushed(before, after, was, moved)
    }
  }
}
