// What a call-off leaves in a helper's day, stated about the saved rows. This is never built.
import time { Date }
import ../share/clock { Reading }
import ./matching { Stop }
import ./matching_spec
import ./schedule_spec { has_no_double_booking, help_by, is_booked, is_free, only_frees }
import ./state { State }
import ./visits { Visit, VisitKey }

// Nobody has been booked for anything, and no job has been added or changed.
pub spec fn only_cuts_short(before: State, after: State, now: Reading) -> Bool {
  only_frees(before, after)
    and (every id: Text {
      after.jobs.row(id) is none or identical(after.jobs.row(id), before.jobs.row(id))
    })
    and keeps_worked_minutes(before, after, now)
}

// The visits are those that there were, and one more for each lift that has been cut short.
pub spec fn keeps_worked_minutes(before: State, after: State, now: Reading) -> Bool {
  every key: VisitKey {
    if left_behind(before, after, key, now) is some(visit) {
      before.visits.row(key) is none and after.visits.row(key) == some(visit)
    } else {
      identical(after.visits.row(key), before.visits.row(key))
    }
  }
}

spec fn left_behind(before: State, after: State, key: VisitKey, now: Reading) -> Visit? {
  was = try before.requests.row(key.0)
  if key.1 != was.history.size or after.requests.row(key.0)?.status == was.status { return none }
  visits.so_far(was, now)
}

pub proof fn call_offs_add_up(first: State, second: State, third: State, now: Reading) {
  require only_cuts_short(first, second, now) and only_cuts_short(second, third, now)
  claim only_cuts_short(first, third, now)
}

// A stop was there before, or else takes the place of a lift and lies within it.
pub proof fn stop_is_no_larger(
  before: State,
  after: State,
  now: Reading,
  person_id: Text,
  date: Date,
  stop: Stop,
) {
  require only_cuts_short(before, after, now) and is_booked(after, person_id, date, stop)
  claim is_booked(before, person_id, date, stop)
    or (help_by(before, stop.id, person_id, date) is some(lift)
      and help_by(after, stop.id, person_id, date) is none
      and before.requests.row(stop.id) is some(was)
      and stop.kind == :visit(was.history.size)
      and lift.span.covers(stop.span))

  if stop.kind is :visit(revision) { prove after.visits.row((stop.id, revision)) is not none }
}

pub proof fn cutting_short_double_books_nobody(before: State, after: State, now: Reading) {
  require only_cuts_short(before, after, now)
  claim if has_no_double_booking(before) { has_no_double_booking(after) }

  if not has_no_double_booking(before) { return }
  prove every person_id: Text {
    every date: Date {
      every stop: Stop {
        if is_booked(after, person_id, date, stop) { is_free(after, person_id, date, stop) }
      }
    }
  } by {
    if is_booked(after, person_id, date, stop) {
      stop_is_still_free(before, after, now, person_id, date, stop)
    }
  }
}

proof fn stop_is_still_free(
  before: State,
  after: State,
  now: Reading,
  person_id: Text,
  date: Date,
  stop: Stop,
) {
  require only_cuts_short(before, after, now) and has_no_double_booking(before)
  require is_booked(after, person_id, date, stop)
  claim is_free(after, person_id, date, stop)

  stop_is_no_larger(before, after, now, person_id, date, stop)
  prove every other: Stop {
    if is_booked(after, person_id, date, other) {
      (other.id == stop.id and other.kind == stop.kind)
        or matching_spec.are_apart(other.span, stop.span)
    }
  } by {
    if is_booked(after, person_id, date, other) {
      stop_is_no_larger(before, after, now, person_id, date, other)
      was_stop = origin(before, person_id, date, stop)
      was_other = origin(before, person_id, date, other)
      prove is_booked(before, person_id, date, was_stop)
        and is_booked(before, person_id, date, was_other)
      prove is_free(before, person_id, date, was_stop)
    }
  }
}

spec fn origin(before: State, person_id: Text, date: Date, stop: Stop) -> Stop {
  if is_booked(before, person_id, date, stop) { return stop }
  help_by(before, stop.id, person_id, date) else stop
}
