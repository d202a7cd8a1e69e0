// Shifts. Anyone who has one is on the crew, so they can be given jobs and asked to help.
import calls { Edit }
import time { TimeOfDay }
import server/backend { Staff, Tx }
import ../share/clock { Span, Weekday }
import ./commitments
import ./districts
import ./schedule_spec { has_no_double_booking }
import ./state { Shift, State }

pub data ShiftForm { base_id: Text, starts: TimeOfDay, ends: TimeOfDay, weekdays: List<Weekday> }

pub fn form_of(shift: Shift) -> ShiftForm {
  ShiftForm {
    base_id: shift.base_id,
    starts: clock.time_of(shift.hours.start),
    ends: clock.time_of(shift.hours.end),
    weekdays: shift.weekdays,
  }
}

// Reads the two times that a shift's form or a job's has.
pub fn span_between(starts: TimeOfDay, ends: TimeOfDay) -> Span {
  clock.span(clock.minute_of(starts), clock.minute_of(ends))
    else fail calls.invalid("It has to end after it starts, on the same day.", field: "ends")
}

// A shift of none takes them off the crew.
export mutation set_shift(
  _: Staff,
  edit db: State,
  edit tx: Tx,
  person_id: Text,
  change: Edit<ShiftForm?>,
) -> ShiftForm? {
  if tx.members.get(person_id)?.disabled != false {
    fail calls.not_found("That person no longer has an account that's in use.")
  }

  typed = change.over(db.shifts.get(person_id).map(shift => form_of(shift))) else {
    take_off(edit db, edit tx, person_id)
    return none
  }

  shift = read_shift(db, typed)
  before = copy db
  db.shifts.put(person_id, shift)
  prove if has_no_double_booking(before) { has_no_double_booking(db) }
  commitments.check_kept(before, db, tx.now)
  form_of(shift)
}

fn read_shift(db: State, typed: ShiftForm) -> Shift {
  _ = districts.name_of(db, typed.base_id)
  weekdays = Weekday.all.filter(day => typed.weekdays.has(day))
  if weekdays.is_empty() { fail calls.invalid("Choose at least one day.") }
  Shift { base_id: typed.base_id, hours: span_between(typed.starts, typed.ends), weekdays }
}

pub fn take_off(edit db: State, edit tx: Tx, person_id: Str) {
  before = copy db
  db.shifts.remove(person_id)
  commitments.release_all_of(edit db, edit tx, person_id)
  commitments.release_stranded(before, edit db, edit tx)
}
