// The brief's rule, applied to the saved rows. This is never built, and reads the shifts, the chart
// and the clock for itself.
import time { Date }
import ../share/clock { Reading }
import ./matching { Duty, Fit, Lift, Stop, Workday }
import ./matching_spec { Day }
import ./request { Need }
import ./schedule_spec { has_no_double_booking, help_by, is_booked, job_of, visit_by }
import ./state { State }
import ./travel { Place, Travel }

// `now` is none where the clock doesn't count.
pub spec fn can_help(
  db: State,
  helper_id: Str,
  request_id: Str,
  need: Need,
  now: Reading?,
) -> Bool {
  opaque

  matching_spec.can_help(
    day_around(db, helper_id, request_id, need.date),
    lift(need, now),
    chart(db),
  )
}

pub spec fn is_right_answer(
  answer: Fit,
  db: State,
  helper_id: Str,
  request_id: Str,
  need: Need,
  now: Reading?,
) -> Bool {
  opaque

  matching_spec.is_right_answer(
    answer,
    day_around(db, helper_id, request_id, need.date),
    lift(need, now),
    chart(db),
  )
}

// Whoever accepts a lift in this change can set out, from now on, and make it.
pub spec fn can_new_helpers_come(before: State, after: State, now: Reading) -> Bool {
  every id: Text {
    if after.requests.row(id) is some(request) and request.status is :accepted(helper_id) {
      before.requests.row(id)?.status == request.status
        or can_help(before, helper_id, id, request.need, now)
    }
  }
}

// Their day, apart from the lift itself if they've accepted it.
pub spec fn day_around(db: State, helper_id: Str, request_id: Str, date: Date) -> Day {
  opaque

  claim result.duty == duty(db, helper_id, date)
  claim every stop: Stop {
    result.stops.has(stop)
      == (is_booked(db, helper_id, date, stop)
        and not (stop.kind is :lift and stop.id == request_id))
  }

  stops = all_stops(db, helper_id, date)
    .filter(stop => not (stop.kind is :lift and stop.id == request_id))
  Day { duty: duty(db, helper_id, date), stops }
}

// A lift that has been called off fits the day that's left, apart from what starts when it does.
// That's any part of it that was worked.
pub spec fn would_have_fitted(db: State, helper_id: Str, need: Need) -> Bool {
  opaque

  matching_spec.can_help(day_without_start(db, helper_id, need), lift(need, none), chart(db))
}

pub spec fn day_without_start(db: State, helper_id: Str, need: Need) -> Day {
  opaque

  claim result.duty == duty(db, helper_id, need.date)
  claim every stop: Stop {
    result.stops.has(stop)
      == (is_booked(db, helper_id, need.date, stop) and stop.span.start != need.span.start)
  }

  stops = all_stops(db, helper_id, need.date).filter(stop => stop.span.start != need.span.start)
  Day { duty: duty(db, helper_id, need.date), stops }
}

spec fn all_stops(db: State, helper_id: Str, date: Date) -> List<Stop> {
  opaque

  claim every stop: Stop { result.has(stop) == is_booked(db, helper_id, date, stop) }

  jobs = db.jobs.entries().filter_map(((id, _)) => job_of(db, id, helper_id, date))
  lifts = db.requests.entries().filter_map(((id, _)) => help_by(db, id, helper_id, date))
  visits = db.visits.entries().filter_map(((key, _)) => visit_by(db, key, helper_id, date))
  jobs + lifts + visits
}

pub spec fn is_saved_day(day: Workday, db: State, date: Date) -> Bool {
  day.duty == duty(db, day.technician_id, date) and every stop: Stop {
    day.stops.has(stop) == is_booked(db, day.technician_id, date, stop)
  }
}

pub spec fn duty(db: State, person_id: Str, date: Date) -> Duty? {
  shift = try db.shifts.row(person_id)
  if not shift.weekdays.any(day => Int(day) + 1 == date.weekday()) { return none }
  Duty { base_id: shift.base_id, hours: shift.hours }
}

pub spec fn chart(db: State) -> Travel { Travel { minutes: db.drives } }

pub spec fn lift(need: Need, now: Reading?) -> Lift {
  minutes_gone = match now {
    some(reading) if need.date == reading.date => reading.minute
    some(reading) if need.date < reading.date => 24 * 60
    else => 0
  }

  place = Place { district_id: need.district_id, job_id: need.job_id }
  Lift { span: need.span, place, minutes_gone }
}

// So the answer says whether they can help.
pub proof fn right_answer_decides(
  answer: Fit,
  db: State,
  helper_id: Str,
  request_id: Str,
  need: Need,
  now: Reading?,
) {
  about is_right_answer(answer, db, helper_id, request_id, need, now)
  claim if is_right_answer(answer, db, helper_id, request_id, need, now) {
    if answer is :fits(_) {
      can_help(db, helper_id, request_id, need, now)
    } else {
      not (has_no_double_booking(db) and can_help(db, helper_id, request_id, need, now))
    }
  }

  prove if has_no_double_booking(db) {
    matching_spec.has_no_clash(day_around(db, helper_id, request_id, need.date).stops)
  }
}
