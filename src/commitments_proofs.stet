// The steps by which mutations are proved to keep what commitments_spec.stet states.
import ../share/clock { Reading }
import ./commitments_spec {
  are_releases_needed, has_ended, has_lost_a_misfit, has_lost_a_stop, is_stranded, only_calls_off,
  same_day_fits_the_same, same_stops_fit_the_same, strands_nobody,
}
import ./fit_spec { can_help, chart, day_around, lift }
import ./matching_spec
import ./state { State }

// ## Why accepting a lift strands nobody

// The one difference is that a colleague has accepted that request, and could make it.
pub spec fn is_acceptance(before: State, after: State, id: Text, now: Reading) -> Bool {
  identical(before.jobs, after.jobs)
    and identical(before.shifts, after.shifts)
    and identical(before.drives, after.drives)
    and after.requests.differs_only_at(before.requests, id)
    and before.requests.row(id)?.status is not some(:accepted(_))
    and after.requests.row(id) is some(request)
    and request.status is :accepted(helper_id)
    and can_help(before, helper_id, id, request.need, now)
}

pub proof fn accepting_strands_nobody(before: State, after: State, id: Text, now: Reading) {
  require is_acceptance(before, after, id, now)
  claim strands_nobody(before, after, now)

  prove every other_id: Text {
    if is_stranded(after, other_id, none) { is_stranded(before, other_id, none) }
  } by {
    accepting_keeps(before, after, id, now, other_id)
  }
}

// `other_id` is the lift itself, or another in the same day, or one whose day is unchanged.
proof fn accepting_keeps(before: State, after: State, id: Text, now: Reading, other_id: Text) {
  require is_acceptance(before, after, id, now)
  claim if is_stranded(after, other_id, none) { is_stranded(before, other_id, none) }

  taken = after.requests.row(id) else return
  :accepted(helper_id) = taken.status else return
  had = after.requests.row(other_id) else return
  date = taken.need.date
  if other_id == id {
    matching_spec.order_makes_no_difference(
      :blocked(:busy),
      day_around(before, helper_id, id, date),
      day_around(after, helper_id, id, date),
      lift(taken.need, now),
      chart(after),
    )
  } else if had.status == taken.status and had.need.date == date {
    if is_stranded(before, other_id, none) { return }
    matching_spec.one_lift_leaves_time_for_another(
      had.need.stop(other_id),
      taken.need.stop(id),
      day_around(before, helper_id, other_id, date),
      day_around(before, helper_id, id, date),
      day_around(after, helper_id, other_id, date),
      lift(taken.need, now).minutes_gone,
      chart(after),
    )
  } else {
    same_day_fits_the_same(before, after, other_id, none)
  }
}

// ## Why removing a district strands nobody

pub spec fn are_other_drives_kept(before: State, after: State, district_id: Str) -> Bool {
  every pair: (Text, Text) {
    pair.0 == district_id
      or pair.1 == district_id
      or after.drives.row(pair) == before.drives.row(pair)
  }
}

// Nobody drives to a district that has no job, lift or base in it.
pub proof fn unused_drives_strand_nobody(
  before: State,
  after: State,
  district_id: Text,
  now: Reading?,
) {
  require identical(before.jobs, after.jobs)
    and identical(before.shifts, after.shifts)
    and identical(before.requests, after.requests)
  require are_other_drives_kept(before, after, district_id)
  require every id: Text { before.jobs.row(id)?.district_id != district_id }
  require every id: Text { before.requests.row(id)?.need.district_id != district_id }
  require every id: Text { before.shifts.row(id)?.base_id != district_id }
  claim every id: Text {
    if is_stranded(after, id, now) { is_stranded(before, id, now) }
  }

  prove every id: Text {
    if is_stranded(after, id, now) { is_stranded(before, id, now) }
  } by {
    if after.requests.row(id) is some(request) and request.status is :accepted(helper_id) {
      need = request.need
      day = day_around(before, helper_id, id, need.date)
      prove every stop in day.stops { stop.place.district_id != district_id }
      matching_spec.other_drives_make_no_difference(
        day,
        lift(need, now),
        chart(before),
        chart(after),
        district_id,
      )
      matching_spec.order_makes_no_difference(
        :blocked(:busy),
        day,
        day_around(after, helper_id, id, need.date),
        lift(need, now),
        chart(after),
      )
    }
  }
}

// ## Why each release is needed

// `next` is `db` once a stranded helper has been released.
pub proof fn releasing_is_needed(before: State, start: State, db: State, next: State, id: Text) {
  require only_calls_off(before, start) and are_releases_needed(before, start, db)
  require identical(start.jobs, db.jobs)
    and identical(start.shifts, db.shifts)
    and identical(start.drives, db.drives)
  require identical(next.jobs, db.jobs)
    and identical(next.shifts, db.shifts)
    and identical(next.drives, db.drives)
  require is_stranded(db, id, none) and not is_stranded(before, id, none)
  require next.requests.differs_only_at(db.requests, id)
  require next.requests.row(id) is some(request)
    and request.status is :open
    and db.requests.row(id)?.need == request.need
  claim are_releases_needed(before, start, next)

  was = db.requests.row(id) else return
  :accepted(helper_id) = was.status else return
  date = was.need.date
  same_day_fits_the_same(before, db, id, none)
  prove has_lost_a_stop(before, db, helper_id, date)
  prove has_lost_a_stop(before, start, helper_id, date)
  same_stops_fit_the_same(db, next, helper_id, id, was.need, none)
  prove has_ended(start, next, id, helper_id, date)
  prove has_lost_a_misfit(start, next, helper_id, date)
  prove every other_id: Text {
    if start.requests.row(other_id) is some(other)
        and other.status is :accepted(other_helper)
        and (other_helper != helper_id or other.need.date != date) {
      can_help(db, other_helper, other_id, other.need, none)
        == can_help(next, other_helper, other_id, other.need, none)
    }
  } by {
    if start.requests.row(other_id) is some(other) and other.status is :accepted(other_helper) {
      same_stops_fit_the_same(db, next, other_helper, other_id, other.need, none)
    }
  }
}
