// Rule 4, that no change strands a helper, stated about the saved rows. This is never built, and
// shares nothing with commitments.stet.
import ../share/clock { Reading }
import ./fit_spec { can_help, chart, day_around, duty, lift }
import ./matching { Stop }
import ./matching_spec { Day }
import ./request { Need }
import ./schedule_spec { is_booked }
import ./state { State }

// Every helper can still make every lift that isn't over. The one exception is a lift that they
// couldn't make before the change either, which only setting the clock back can bring up.
pub spec fn strands_nobody(before: State, after: State, now: Reading) -> Bool {
  every id: Text {
    if is_to_come(after, id, now) and is_stranded(after, id) { is_stranded(before, id) }
  }
}

// A lift is still to come until its last minute has gone by.
pub spec fn is_to_come(db: State, id: Text, now: Reading) -> Bool {
  db.requests.row(id) is some(request)
    and (request.need.date > now.date
      or (request.need.date == now.date and request.need.span.end > now.minute))
}

// Someone has accepted the request, and by the brief's rule they can't make it.
pub spec fn is_stranded(db: State, id: Text) -> Bool {
  db.requests.row(id) is some(request)
    and request.status is :accepted(helper_id)
    and not can_help(db, helper_id, id, request.need, none)
}

// ## Why a change that doesn't look for stranded helpers needn't

// The request is accepted as it was, and its helper has the same shift and appointments that day.
pub spec fn is_helpers_day_unchanged(before: State, after: State, id: Text) -> Bool {
  after.requests.row(id) is some(request)
    and request.status is :accepted(helper_id)
    and before.requests.row(id) is some(was)
    and was.status == request.status
    and was.need == request.need
    and identical(before.shifts.row(helper_id), after.shifts.row(helper_id))
    and every stop: Stop {
      is_booked(before, helper_id, request.need.date, stop)
        == is_booked(after, helper_id, request.need.date, stop)
    }
}

pub proof fn same_day_fits_the_same(before: State, after: State, id: Text) {
  about is_stranded(before, id), is_stranded(after, id)
  claim if identical(before.drives, after.drives) and is_helpers_day_unchanged(before, after, id) {
    is_stranded(before, id) == is_stranded(after, id)
  }

  if not (identical(before.drives, after.drives) and is_helpers_day_unchanged(before, after, id)) {
    return
  }

  request = after.requests.row(id) else return
  :accepted(helper_id) = request.status else return
  need = request.need
  matching_spec.order_makes_no_difference(
    :blocked(:busy),
    day_around(before, helper_id, id, need.date),
    day_around(after, helper_id, id, need.date),
    lift(need, none),
    chart(after),
  )
}

// The one difference is that a colleague has accepted that request, and could make it.
pub spec fn is_acceptance(before: State, after: State, id: Text, now: Reading) -> Bool {
  identical(before.jobs, after.jobs)
    and identical(before.shifts, after.shifts)
    and identical(before.drives, after.drives)
    and after.requests.differs_only_at(before.requests, id)
    and before.requests.row(id)?.status is not some(:accepted(_))
    and after.requests.row(id) is some(request)
    and request.status is :accepted(helper_id)
    and can_help(before, helper_id, id, request.need, now)
}

pub proof fn accepting_strands_nobody(before: State, after: State, id: Text, now: Reading) {
  require is_acceptance(before, after, id, now)
  claim strands_nobody(before, after, now)

  prove every other_id: Text {
    if is_stranded(after, other_id) { is_stranded(before, other_id) }
  } by {
    accepting_keeps(before, after, id, now, other_id)
  }
}

proof fn accepting_keeps(before: State, after: State, id: Text, now: Reading, other_id: Text) {
  require is_acceptance(before, after, id, now)
  claim if is_stranded(after, other_id) { is_stranded(before, other_id) }

  taken = after.requests.row(id) else return
  :accepted(helper_id) = taken.status else return
  had = after.requests.row(other_id) else return
  date = taken.need.date
  if other_id == id {
    matching_spec.order_makes_no_difference(
      :blocked(:busy),
      day_around(before, helper_id, id, date),
      day_around(after, helper_id, id, date),
      lift(taken.need, now),
      chart(after),
    )
  } else if had.status == taken.status and had.need.date == date {
    if is_stranded(before, other_id) { return }
    matching_spec.one_lift_leaves_time_for_another(
      had.need.stop(other_id),
      taken.need.stop(id),
      day_around(before, helper_id, other_id, date),
      day_around(before, helper_id, id, date),
      day_around(after, helper_id, other_id, date),
      lift(taken.need, now).minutes_gone,
      chart(after),
    )
  } else {
    same_day_fits_the_same(before, after, other_id)
  }
}

pub spec fn are_other_drives_kept(before: State, after: State, district_id: Str) -> Bool {
  every pair: (Text, Text) {
    pair.0 == district_id
      or pair.1 == district_id
      or after.drives.row(pair) == before.drives.row(pair)
  }
}

// Nobody drives to a district that has no job, lift or base in it.
pub proof fn unused_drives_strand_nobody(before: State, after: State, district_id: Text) {
  require identical(before.jobs, after.jobs)
    and identical(before.shifts, after.shifts)
    and identical(before.requests, after.requests)
  require are_other_drives_kept(before, after, district_id)
  require every id: Text { before.jobs.row(id)?.district_id != district_id }
  require every id: Text { before.requests.row(id)?.need.district_id != district_id }
  require every id: Text { before.shifts.row(id)?.base_id != district_id }
  claim every id: Text {
    if is_stranded(after, id) { is_stranded(before, id) }
  }

  prove every id: Text {
    if is_stranded(after, id) { is_stranded(before, id) }
  } by {
    if after.requests.row(id) is some(request) and request.status is :accepted(helper_id) {
      need = request.need
      day = day_around(before, helper_id, id, need.date)
      prove every stop in day.stops { stop.district_id != district_id }
      matching_spec.other_drives_make_no_difference(
        day,
        lift(need, none),
        chart(before),
        chart(after),
        district_id,
      )
      matching_spec.order_makes_no_difference(
        :blocked(:busy),
        day,
        day_around(after, helper_id, id, need.date),
        lift(need, none),
        chart(after),
      )
    }
  }
}
