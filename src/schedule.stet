// Reads each technician's day out of the store, in the form that matching.stet takes.
import time { Date }
import ../share/clock { Span }
import ./matching { Duty, Stop, Workday }
import ./state { State }

// Their appointments on that date, earliest first.
pub fn stops(db: State, technician_id: Str, date: Date) -> List<Stop> {
  var found = db.jobs.all_with_key(it => it.day, (date, technician_id)).map(row => {
    job = row.value()
    Stop { id: row.key(), span: job.span, district_id: job.district_id }
  })

  found.sort_by(stop => stop.span.start)
  found
}

// Returns none if they're off that day, or aren't on the crew.
pub fn duty(db: State, technician_id: Str, date: Date) -> Duty? {
  shift = try db.shifts.get(technician_id)
  if not shift.weekdays.has(clock.weekday_of(date)) { return none }
  Duty { base_id: shift.base_id, hours: shift.hours }
}

pub fn workday(db: State, technician_id: Str, date: Date) -> Workday {
  Workday {
    technician_id,
    duty: duty(db, technician_id, date),
    stops: stops(db, technician_id, date),
  }
}

// Finds an appointment, other than the one with `own_id`, that takes up any of that time.
pub fn clash(db: State, technician_id: Str, date: Date, span: Span, own_id: Str) -> Stop? {
  copy stops(db, technician_id, date)
    .first_where(stop => stop.id != own_id and stop.span.overlaps(span))
}
