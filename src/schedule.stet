// Reads each technician's day out of the store, in the form that matching.stet takes.
import time { Date }
import ../share/clock { Minute, Reading }
import ./fit_spec
import ./matching { Duty, Fit, Stop, Workday }
import ./matching_spec
import ./request { Need }
import ./schedule_spec
import ./state { State }
import ./travel { Place }
import ./visits { VisitKey }

// Their appointments on that date, earliest first. Help that they've accepted counts as one, and so
// does the part of any that was cut short.
pub fn stops(db: State, technician_id: Str, date: Date) -> List<Stop> {
  claim schedule_spec.is_whole_day(result, db, technician_id, date)
  claim every i in 1..result.size { result[i - 1].span.start <= result[i].span.start }
  claim result.all_distinct(stop => (stop.kind, stop.id))

  var found = jobs_of(db, technician_id, date)
    + help_by(db, technician_id, date)
    + visits_by(db, technician_id, date)
  found.sort_by(stop => stop.span.start)
  found
}

fn jobs_of(db: State, technician_id: Str, date: Date) -> List<Stop> {
  claim every stop in result {
    schedule_spec.job_of(db, stop.id, technician_id, date) == some(stop)
  }

  claim every id: Text {
    if schedule_spec.job_of(db, id, technician_id, date) is some(job) { result.has(job) }
  }

  claim result.all_distinct(stop => stop.id)

  rows = db.jobs.all_with_key(it => it.day, (date, technician_id)).to_list()
  rows.map(((id, job)) => job.stop(id))
}

fn help_by(db: State, technician_id: Str, date: Date) -> List<Stop> {
  claim every stop in result {
    schedule_spec.help_by(db, stop.id, technician_id, date) == some(stop)
  }

  claim every id: Text {
    if schedule_spec.help_by(db, id, technician_id, date) is some(help) { result.has(help) }
  }

  claim result.all_distinct(stop => stop.id)

  rows = db.requests.all_with_key(it => it.helper_day, (date, technician_id)).to_list()
  rows.map(((id, request)) => request.need.stop(id))
}

fn visits_by(db: State, technician_id: Str, date: Date) -> List<Stop> {
  claim every stop in result {
    stop.kind is :visit(revision)
      and schedule_spec.visit_by(db, (stop.id, revision), technician_id, date) == some(stop)
  }

  claim every key: VisitKey {
    if schedule_spec.visit_by(db, key, technician_id, date) is some(visit) { result.has(visit) }
  }

  claim result.all_distinct(stop => (stop.kind, stop.id))

  rows = db.visits.all_with_key(it => it.helper_day, (date, technician_id)).to_list()
  rows.map(((key, visit)) => visit.stop(key))
}

// Returns none if they're off that day, or aren't on the crew.
pub fn duty(db: State, technician_id: Str, date: Date) -> Duty? {
  shift = try db.shifts.get(technician_id)
  if not shift.weekdays.has(clock.weekday_of(date)) { return none }
  Duty { base_id: shift.base_id, hours: shift.hours }
}

pub fn workday(db: State, technician_id: Str, date: Date) -> Workday {
  claim result.technician_id == technician_id and fit_spec.is_saved_day(result, db, date)

  Workday {
    technician_id,
    duty: duty(db, technician_id, date),
    stops: stops(db, technician_id, date),
  }
}

// How a request fits a colleague's day. If they've accepted it, it isn't in its own way. With
// a `now` of none, it doesn't matter whether the time to set out has passed.
pub fn fit(db: State, helper_id: Str, request_id: Str, need: Need, now: Reading?) -> Fit {
  claim fit_spec.is_right_answer(result, db, helper_id, request_id, need, now)
  claim if schedule_spec.has_no_double_booking(db) {
    (result is :fits(_)) == fit_spec.can_help(db, helper_id, request_id, need, now)
  }

  claim if result is :fits(_) {
    schedule_spec.is_free(db, helper_id, need.date, need.stop(request_id))
  }

  var day = workday(db, helper_id, need.date)
  day.stops.retain(stop => not (stop.kind is :lift and stop.id == request_id))
  answer = matching.fit(day, need.lift(now), db.travel())
  spec saved_day = fit_spec.day_around(db, helper_id, request_id, need.date)
  prove identical(need.lift(now), fit_spec.lift(need, now))
  prove identical(db.travel(), fit_spec.chart(db))
  prove day.duty == saved_day.duty
  prove if schedule_spec.has_no_double_booking(db) { matching_spec.has_no_clash(saved_day.stops) }
  proof matching_spec.order_makes_no_difference(
    answer,
    matching_spec.day_of(day),
    saved_day,
    need.lift(now),
    db.travel(),
  )
  answer
}

// Whether a lift that has been called off would fit the day that's left. Any visit that it left
// behind starts when it does, and isn't in its way.
pub fn would_have_fitted(db: State, helper_id: Str, need: Need) -> Bool {
  claim if result { fit_spec.would_have_fitted(db, helper_id, need) }
  claim if schedule_spec.has_no_double_booking(db)
      and fit_spec.would_have_fitted(db, helper_id, need) {
    result
  }

  var day = workday(db, helper_id, need.date)
  day.stops.retain(stop => stop.span.start != need.span.start)
  answer = matching.fit(day, need.lift(none), db.travel())
  spec saved_day = fit_spec.day_without_start(db, helper_id, need)
  prove identical(need.lift(none), fit_spec.lift(need, none))
  prove identical(db.travel(), fit_spec.chart(db))
  prove if schedule_spec.has_no_double_booking(db) { matching_spec.has_no_clash(saved_day.stops) }
  proof matching_spec.order_makes_no_difference(
    answer,
    matching_spec.day_of(day),
    saved_day,
    need.lift(none),
    db.travel(),
  )
  answer is :fits(_)
}

// The drive that leads to a stop, and when to set out on it. Each is none if the drive isn't known.
pub data Approach { is_from_same_job: Bool = false, drive: Int? = none, leave_by: Int? = none }

// It's from the stop before, or else from their base. Both their day and their mail go by this.
pub fn approach(db: State, previous: Stop?, base_id: Str?, to: Place, starts: Minute) -> Approach {
  from = copy previous?.place else Place { district_id: base_id else return Approach {} }
  drive = db.travel().drive(from, to) else return Approach {}
  Approach { is_from_same_job: from.is_same_job(to), drive, leave_by: max(0, starts - drive) }
}

// When they have to set out for a lift. It's none if the drive isn't known.
pub fn leave_by(db: State, helper_id: Str, need: Need) -> Int? {
  spec booked = stops(db, helper_id, need.date)

  // For a lift that they're booked for, it's the time that their day shows.
  claim every i, stop in booked {
    if schedule_spec.has_no_double_booking(db)
        and (stop.span, stop.place) == (need.span, need.place()) {
      base = db.shifts.row(helper_id)?.base_id
      result == approach(db, booked.get(i - 1), base, stop.place, stop.span.start).leave_by
    }
  }

  day = stops(db, helper_id, need.date)
  previous = day.last_where(stop => stop.span.end <= need.span.start)
  approach(db, previous, db.shifts.get(helper_id)?.base_id, need.place(), need.span.start).leave_by
}

// Finds another of their appointments that takes up any of that one's time.
pub fn clash(db: State, technician_id: Str, date: Date, own: Stop) -> Stop? {
  claim (result is none) == schedule_spec.is_free(db, technician_id, date, own)

  copy stops(db, technician_id, date).first_where(other => {
    (other.id != own.id or other.kind != own.kind) and other.span.overlaps(own.span)
  })
}
