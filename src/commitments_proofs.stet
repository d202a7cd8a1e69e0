// The steps by which mutations are proved to keep what commitments_spec.stet states.
import time { Date }
import ../share/clock { Reading }
import ./commitments_spec {
  are_releases_needed, has_ended, has_lost_an_unreachable_lift, has_lost_a_stop, is_stranded,
  only_calls_off, same_day_fits_the_same, same_stops_fit_the_same, strands_nobody,
}
import ./fit_spec { can_help, chart, day_around, day_without_start, lift, would_have_fitted }
import ./matching { Stop }
import ./matching_spec
import ./request { Need }
import ./schedule_spec { has_no_double_booking, help_by, is_booked }
import ./state { State }
import ./visits { VisitKey }
import ./visits_spec { only_cuts_short }

// ## Why accepting a lift strands nobody

// The one difference is that a colleague has accepted that request, and could make it.
pub spec fn is_acceptance(before: State, after: State, id: Text, now: Reading) -> Bool {
  identical(before.jobs, after.jobs)
    and identical(before.shifts, after.shifts)
    and identical(before.drives, after.drives)
    and identical(before.visits, after.visits)
    and after.requests.differs_only_at(before.requests, id)
    and before.requests.row(id)?.status is not some(:accepted(_))
    and after.requests.row(id) is some(request)
    and request.status is :accepted(helper_id)
    and can_help(before, helper_id, id, request.need, now)
}

pub proof fn accepting_strands_nobody(before: State, after: State, id: Text, now: Reading) {
  require is_acceptance(before, after, id, now)
  claim strands_nobody(before, after, now)

  prove every other_id: Text {
    if is_stranded(after, other_id, none) { is_stranded(before, other_id, none) }
  } by {
    accepting_keeps(before, after, id, now, other_id)
  }
}

// `other_id` is the lift itself, or another in the same day, or one whose day is unchanged.
proof fn accepting_keeps(before: State, after: State, id: Text, now: Reading, other_id: Text) {
  require is_acceptance(before, after, id, now)
  claim if is_stranded(after, other_id, none) { is_stranded(before, other_id, none) }

  taken = after.requests.row(id) else return
  :accepted(helper_id) = taken.status else return
  had = after.requests.row(other_id) else return
  date = taken.need.date
  if other_id == id {
    matching_spec.order_makes_no_difference(
      :blocked(:busy),
      day_around(before, helper_id, id, date),
      day_around(after, helper_id, id, date),
      lift(taken.need, now),
      chart(after),
    )
  } else if had.status == taken.status and had.need.date == date {
    if is_stranded(before, other_id, none) { return }
    matching_spec.one_lift_leaves_time_for_another(
      had.need.stop(other_id),
      taken.need.stop(id),
      day_around(before, helper_id, other_id, date),
      day_around(before, helper_id, id, date),
      day_around(after, helper_id, other_id, date),
      lift(taken.need, now).minutes_gone,
      chart(after),
    )
  } else {
    same_day_fits_the_same(before, after, other_id, none)
  }
}

// ## Why staying on strands nobody

// The one difference is that an accepted lift ends later, and its helper can make it as it now is.
pub spec fn is_lengthening(before: State, after: State, id: Text) -> Bool {
  identical(before.jobs, after.jobs)
    and identical(before.shifts, after.shifts)
    and identical(before.drives, after.drives)
    and identical(before.visits, after.visits)
    and after.requests.differs_only_at(before.requests, id)
    and before.requests.row(id) is some(was)
    and after.requests.row(id) is some(request)
    and request.status is :accepted(helper_id)
    and was.status == request.status
    and request.need == Need { ..was.need, span: request.need.span }
    and request.need.span.start == was.need.span.start
    and request.need.span.end > was.need.span.end
    and can_help(before, helper_id, id, request.need, none)
}

pub proof fn staying_on_strands_nobody(before: State, after: State, id: Text, now: Reading) {
  require is_lengthening(before, after, id)
  claim strands_nobody(before, after, now)

  prove every other_id: Text {
    if is_stranded(after, other_id, none) { is_stranded(before, other_id, none) }
  } by {
    staying_on_keeps(before, after, id, other_id)
  }
}

// It has the same three cases as `accepting_keeps`.
proof fn staying_on_keeps(before: State, after: State, id: Text, other_id: Text) {
  require is_lengthening(before, after, id)
  claim if is_stranded(after, other_id, none) { is_stranded(before, other_id, none) }

  (some(was), some(longer)) = (before.requests.row(id), after.requests.row(id)) else return
  :accepted(helper_id) = longer.status else return
  other = after.requests.row(other_id) else return
  date = longer.need.date
  if other_id == id {
    same_stops_fit_the_same(before, after, helper_id, id, longer.need, none)
  } else if other.status == longer.status and other.need.date == date {
    if is_stranded(before, other_id, none) { return }
    matching_spec.longer_lift_leaves_time_for_another(
      other.need.stop(other_id),
      was.need.stop(id),
      longer.need.stop(id),
      day_around(before, helper_id, other_id, date),
      day_around(before, helper_id, id, date),
      day_around(after, helper_id, other_id, date),
      chart(after),
    )
  } else {
    same_day_fits_the_same(before, after, other_id, none)
  }
}

// ## Why removing a district strands nobody

pub spec fn are_other_drives_kept(before: State, after: State, district_id: Str) -> Bool {
  every pair: (Text, Text) {
    pair.0 == district_id
      or pair.1 == district_id
      or after.drives.row(pair) == before.drives.row(pair)
  }
}

// Nobody drives to a district that has no job, lift or base in it.
pub proof fn unused_drives_strand_nobody(
  before: State,
  after: State,
  district_id: Text,
  now: Reading?,
) {
  require identical(before.jobs, after.jobs)
    and identical(before.shifts, after.shifts)
    and identical(before.requests, after.requests)
    and identical(before.visits, after.visits)
  require are_other_drives_kept(before, after, district_id)
  require every id: Text { before.jobs.row(id)?.district_id != district_id }
  require every id: Text { before.requests.row(id)?.need.district_id != district_id }
  require every key: VisitKey { before.visits.row(key)?.need.district_id != district_id }
  require every id: Text { before.shifts.row(id)?.base_id != district_id }
  claim every id: Text {
    if is_stranded(after, id, now) { is_stranded(before, id, now) }
  }

  prove every id: Text {
    if is_stranded(after, id, now) { is_stranded(before, id, now) }
  } by {
    if after.requests.row(id) is some(request) and request.status is :accepted(helper_id) {
      need = request.need
      day = day_around(before, helper_id, id, need.date)
      prove every stop in day.stops { stop.place.district_id != district_id }
      matching_spec.other_drives_make_no_difference(
        day,
        lift(need, now),
        chart(before),
        chart(after),
        district_id,
      )
      matching_spec.order_makes_no_difference(
        :blocked(:busy),
        day,
        day_around(after, helper_id, id, need.date),
        lift(need, now),
        chart(after),
      )
    }
  }
}

// ## Why each release is needed

spec fn is_same_day(a: State, b: State, person_id: Text, date: Date) -> Bool {
  every stop: Stop {
    is_booked(a, person_id, date, stop) == is_booked(b, person_id, date, stop)
  }
}

// A day only gains a visit by losing a lift.
proof fn only_a_loss_changes_a_day(
  before: State,
  after: State,
  now: Reading,
  person_id: Text,
  date: Date,
) {
  require only_cuts_short(before, after, now)
  claim has_lost_a_stop(before, after, person_id, date)
    or is_same_day(before, after, person_id, date)

  if has_lost_a_stop(before, after, person_id, date) { return }
  prove every stop: Stop {
    if is_booked(after, person_id, date, stop) { is_booked(before, person_id, date, stop) }
  } by {
    if is_booked(after, person_id, date, stop) {
      visits_spec.stop_is_no_larger(before, after, now, person_id, date, stop)
      if help_by(before, stop.id, person_id, date) is some(lift) {
        prove is_booked(before, person_id, date, lift)
      }
    }
  }
}

// The request that was stranded is open in `next`, and that's the only difference.
spec fn is_release(db: State, next: State, id: Text, now: Reading) -> Bool {
  only_cuts_short(db, next, now)
    and identical(next.jobs, db.jobs)
    and identical(next.shifts, db.shifts)
    and identical(next.drives, db.drives)
    and next.requests.differs_only_at(db.requests, id)
    and next.requests.row(id) is some(request)
    and request.status is :open
    and db.requests.row(id)?.need == request.need
}

// Leaving out what starts with the lift, the day that's left is the day that was around it.
proof fn released_lift_is_unreachable(
  db: State,
  next: State,
  id: Text,
  now: Reading,
  helper_id: Text,
  need: Need,
) {
  require is_release(db, next, id, now) and has_no_double_booking(db)
  require db.requests.row(id) is some(was)
    and was.status == :accepted(helper_id)
    and was.need == need
  claim would_have_fitted(next, helper_id, need) == can_help(db, helper_id, id, need, none)

  prove is_booked(db, helper_id, need.date, need.stop(id))
  prove schedule_spec.is_free(db, helper_id, need.date, need.stop(id))
  prove every stop: Stop {
    (is_booked(next, helper_id, need.date, stop) and stop.span.start != need.span.start)
      == (is_booked(db, helper_id, need.date, stop) and not (stop.kind is :lift and stop.id == id))
  }

  matching_spec.order_makes_no_difference(
    :blocked(:busy),
    day_around(db, helper_id, id, need.date),
    day_without_start(next, helper_id, need),
    lift(need, none),
    chart(db),
  )
}

proof fn other_days_are_as_they_were(
  db: State,
  next: State,
  id: Text,
  now: Reading,
  helper_id: Text,
  need: Need,
) {
  require is_release(db, next, id, now) and help_by(db, id, helper_id, need.date) is none
  claim would_have_fitted(next, helper_id, need) == would_have_fitted(db, helper_id, need)

  prove is_same_day(db, next, helper_id, need.date)

  matching_spec.order_makes_no_difference(
    :blocked(:busy),
    day_without_start(db, helper_id, need),
    day_without_start(next, helper_id, need),
    lift(need, none),
    chart(db),
  )
}

// A lift is only stranded on a day that had lost a stop before any release.
proof fn stranded_day_had_lost_a_stop(
  before: State,
  start: State,
  db: State,
  id: Text,
  now: Reading,
  helper_id: Text,
  date: Date,
) {
  require only_calls_off(before, start, now) and are_releases_needed(before, start, db)
  require only_cuts_short(start, db, now)
  require identical(start.jobs, db.jobs)
    and identical(start.shifts, db.shifts)
    and identical(start.drives, db.drives)
  require is_stranded(db, id, none) and not is_stranded(before, id, none)
  require help_by(db, id, helper_id, date) is not none
  claim has_lost_a_stop(before, start, helper_id, date)

  if has_lost_a_stop(before, start, helper_id, date) { return }
  only_a_loss_changes_a_day(before, start, now, helper_id, date)
  prove not has_lost_a_stop(start, db, helper_id, date)
  only_a_loss_changes_a_day(start, db, now, helper_id, date)
  prove commitments_spec.is_helpers_day_unchanged(before, db, id)
  same_day_fits_the_same(before, db, id, none)
}

// `next` is `db` once a stranded helper has been released.
pub proof fn releasing_is_needed(
  before: State,
  start: State,
  db: State,
  next: State,
  id: Text,
  now: Reading,
) {
  require only_calls_off(before, start, now) and are_releases_needed(before, start, db)
  require only_cuts_short(start, db, now) and has_no_double_booking(db)
  require identical(start.jobs, db.jobs)
    and identical(start.shifts, db.shifts)
    and identical(start.drives, db.drives)
  require is_stranded(db, id, none) and not is_stranded(before, id, none)
  require is_release(db, next, id, now)
  claim are_releases_needed(before, start, next)

  was = db.requests.row(id) else return
  :accepted(helper_id) = was.status else return
  date = was.need.date
  stranded_day_had_lost_a_stop(before, start, db, id, now, helper_id, date)
  released_lift_is_unreachable(db, next, id, now, helper_id, was.need)
  prove has_ended(start, next, id, helper_id, date)
  prove has_lost_an_unreachable_lift(start, next, helper_id, date)
  prove every other_id: Text {
    if start.requests.row(other_id) is some(other)
        and other.status is :accepted(other_helper)
        and (other_helper != helper_id or other.need.date != date) {
      would_have_fitted(db, other_helper, other.need)
        == would_have_fitted(next, other_helper, other.need)
    }
  } by {
    if start.requests.row(other_id) is some(other)
        and other.status is :accepted(other_helper)
        and (other_helper != helper_id or other.need.date != date) {
      other_days_are_as_they_were(db, next, id, now, other_helper, other.need)
    }
  }
}
