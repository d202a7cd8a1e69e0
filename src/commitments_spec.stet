// Rule 4, that no change strands a helper, stated about the saved rows. This is never built, and
// shares nothing with commitments.stet.
import time { Date }
import ../share/clock { Reading }
import ./fit_spec { can_help, chart, day_around, duty, lift }
import ./matching { Stop }
import ./matching_spec { Day }
import ./request { Need }
import ./schedule_spec { help_by, is_booked, only_frees }
import ./state { State }

// Every helper can still make every lift that isn't over. The one exception is a lift that they
// couldn't make before the change either, which only setting the clock back can bring up.
pub spec fn strands_nobody(before: State, after: State, now: Reading) -> Bool {
  every id: Text {
    if is_to_come(after, id, now) and is_stranded(after, id) { is_stranded(before, id) }
  }
}

// A lift is still to come until its last minute has gone by.
pub spec fn is_to_come(db: State, id: Text, now: Reading) -> Bool {
  db.requests.row(id) is some(request)
    and (request.need.date > now.date
      or (request.need.date == now.date and request.need.span.end > now.minute))
}

// Someone has accepted the request, and by the brief's rule they can't make it.
pub spec fn is_stranded(db: State, id: Text) -> Bool {
  db.requests.row(id) is some(request)
    and request.status is :accepted(helper_id)
    and not can_help(db, helper_id, id, request.need, none)
}

// ## Whom a change may release

// Any request that has changed had a helper and wasn't over, and is now open for the same lift.
pub spec fn only_reopens(before: State, after: State, now: Reading) -> Bool {
  every id: Text {
    identical(after.requests.row(id), before.requests.row(id))
      or (is_to_come(before, id, now)
        and before.requests.row(id) is some(was)
        and was.status is :asked(_) | :accepted(_)
        and after.requests.row(id) is some(request)
        and request.status is :open
        and request.need == was.need)
  }
}

// The request was one of that helper's lifts on that date, and no longer is.
pub spec fn has_ended(before: State, after: State, id: Text, helper_id: Str, date: Date) -> Bool {
  help_by(before, id, helper_id, date) is not none
    and after.requests.row(id) is some(request)
    and request.status is :open | :canceled
}

// One of the lifts that have ended doesn't fit the helper's day as it's left.
pub spec fn has_lost_a_misfit(before: State, after: State, helper_id: Str, date: Date) -> Bool {
  any id: Text {
    has_ended(before, after, id, helper_id, date)
      and before.requests.row(id) is some(was)
      and not can_help(after, helper_id, id, was.need, none)
  }
}

// The request is open again because the user has called off another of its helper's lifts.
pub spec fn is_knock_on(before: State, after: State, id: Text, user_id: Str) -> Bool {
  before.requests.row(id) is some(was)
    and was.status is :accepted(helper_id)
    and after.requests.row(id)?.status == some(:open)
    and has_lost_a_misfit(before, after, helper_id, was.need.date)
    and any own_id: Text {
      has_ended(before, after, own_id, helper_id, was.need.date)
        and before.requests.row(own_id)?.need.requester_id == user_id
    }
}

// Since `start`, requests have only been reopened, on days that had lost a stop since `before` and
// on which something no longer fit.
pub spec fn are_releases_needed(before: State, start: State, db: State) -> Bool {
  every id: Text {
    identical(db.requests.row(id), start.requests.row(id))
      or (start.requests.row(id) is some(was)
        and was.status is :accepted(helper_id)
        and db.requests.row(id) is some(request)
        and request.status is :open
        and request.need == was.need
        and has_lost_a_stop(before, start, helper_id, was.need.date)
        and has_lost_a_misfit(start, db, helper_id, was.need.date))
  }
}

pub spec fn has_lost_a_stop(before: State, after: State, person_id: Str, date: Date) -> Bool {
  any stop: Stop {
    is_booked(before, person_id, date, stop) and not is_booked(after, person_id, date, stop)
  }
}

pub spec fn only_calls_off(before: State, after: State) -> Bool {
  identical(before.shifts, after.shifts)
    and identical(before.drives, after.drives)
    and only_frees(before, after)
    and every id: Text {
      after.jobs.row(id) is none or identical(after.jobs.row(id), before.jobs.row(id))
    }
}

// ## Why the mutations that don't look for stranded helpers needn't

proof fn same_stops_fit_the_same(a: State, b: State, helper_id: Text, id: Text, need: Need) {
  claim if identical(a.drives, b.drives)
      and identical(a.shifts.row(helper_id), b.shifts.row(helper_id))
      and every stop: Stop {
        (stop.is_help and stop.id == id)
          or is_booked(a, helper_id, need.date, stop) == is_booked(b, helper_id, need.date, stop)
      } {
    can_help(a, helper_id, id, need, none) == can_help(b, helper_id, id, need, none)
  } by {
    matching_spec.order_makes_no_difference(
      :blocked(:busy),
      day_around(a, helper_id, id, need.date),
      day_around(b, helper_id, id, need.date),
      lift(need, none),
      chart(b),
    )
  }
}

// The request is accepted as it was, and its helper has the same shift and appointments that day.
pub spec fn is_helpers_day_unchanged(before: State, after: State, id: Text) -> Bool {
  after.requests.row(id) is some(request)
    and request.status is :accepted(helper_id)
    and before.requests.row(id) is some(was)
    and was.status == request.status
    and was.need == request.need
    and identical(before.shifts.row(helper_id), after.shifts.row(helper_id))
    and every stop: Stop {
      is_booked(before, helper_id, request.need.date, stop)
        == is_booked(after, helper_id, request.need.date, stop)
    }
}

pub proof fn same_day_fits_the_same(before: State, after: State, id: Text) {
  about is_stranded(before, id), is_stranded(after, id)
  claim if identical(before.drives, after.drives) and is_helpers_day_unchanged(before, after, id) {
    is_stranded(before, id) == is_stranded(after, id)
  }

  request = after.requests.row(id) else return
  :accepted(helper_id) = request.status else return
  same_stops_fit_the_same(before, after, helper_id, id, request.need)
}

// The one difference is that a colleague has accepted that request, and could make it.
pub spec fn is_acceptance(before: State, after: State, id: Text, now: Reading) -> Bool {
  identical(before.jobs, after.jobs)
    and identical(before.shifts, after.shifts)
    and identical(before.drives, after.drives)
    and after.requests.differs_only_at(before.requests, id)
    and before.requests.row(id)?.status is not some(:accepted(_))
    and after.requests.row(id) is some(request)
    and request.status is :accepted(helper_id)
    and can_help(before, helper_id, id, request.need, now)
}

pub proof fn accepting_strands_nobody(before: State, after: State, id: Text, now: Reading) {
  require is_acceptance(before, after, id, now)
  claim strands_nobody(before, after, now)

  prove every other_id: Text {
    if is_stranded(after, other_id) { is_stranded(before, other_id) }
  } by {
    accepting_keeps(before, after, id, now, other_id)
  }
}

proof fn accepting_keeps(before: State, after: State, id: Text, now: Reading, other_id: Text) {
  require is_acceptance(before, after, id, now)
  claim if is_stranded(after, other_id) { is_stranded(before, other_id) }

  taken = after.requests.row(id) else return
  :accepted(helper_id) = taken.status else return
  had = after.requests.row(other_id) else return
  date = taken.need.date
  if other_id == id {
    matching_spec.order_makes_no_difference(
      :blocked(:busy),
      day_around(before, helper_id, id, date),
      day_around(after, helper_id, id, date),
      lift(taken.need, now),
      chart(after),
    )
  } else if had.status == taken.status and had.need.date == date {
    if is_stranded(before, other_id) { return }
    matching_spec.one_lift_leaves_time_for_another(
      had.need.stop(other_id),
      taken.need.stop(id),
      day_around(before, helper_id, other_id, date),
      day_around(before, helper_id, id, date),
      day_around(after, helper_id, other_id, date),
      lift(taken.need, now).minutes_gone,
      chart(after),
    )
  } else {
    same_day_fits_the_same(before, after, other_id)
  }
}

pub spec fn are_other_drives_kept(before: State, after: State, district_id: Str) -> Bool {
  every pair: (Text, Text) {
    pair.0 == district_id
      or pair.1 == district_id
      or after.drives.row(pair) == before.drives.row(pair)
  }
}

// Nobody drives to a district that has no job, lift or base in it.
pub proof fn unused_drives_strand_nobody(before: State, after: State, district_id: Text) {
  require identical(before.jobs, after.jobs)
    and identical(before.shifts, after.shifts)
    and identical(before.requests, after.requests)
  require are_other_drives_kept(before, after, district_id)
  require every id: Text { before.jobs.row(id)?.district_id != district_id }
  require every id: Text { before.requests.row(id)?.need.district_id != district_id }
  require every id: Text { before.shifts.row(id)?.base_id != district_id }
  claim every id: Text {
    if is_stranded(after, id) { is_stranded(before, id) }
  }

  prove every id: Text {
    if is_stranded(after, id) { is_stranded(before, id) }
  } by {
    if after.requests.row(id) is some(request) and request.status is :accepted(helper_id) {
      need = request.need
      day = day_around(before, helper_id, id, need.date)
      prove every stop in day.stops { stop.district_id != district_id }
      matching_spec.other_drives_make_no_difference(
        day,
        lift(need, none),
        chart(before),
        chart(after),
        district_id,
      )
      matching_spec.order_makes_no_difference(
        :blocked(:busy),
        day,
        day_around(after, helper_id, id, need.date),
        lift(need, none),
        chart(after),
      )
    }
  }
}

// ## Why each release is needed

// `next` is `db` once a stranded helper has been released.
pub proof fn releasing_is_needed(before: State, start: State, db: State, next: State, id: Text) {
  require only_calls_off(before, start) and are_releases_needed(before, start, db)
  require identical(start.jobs, db.jobs)
    and identical(start.shifts, db.shifts)
    and identical(start.drives, db.drives)
  require identical(next.jobs, db.jobs)
    and identical(next.shifts, db.shifts)
    and identical(next.drives, db.drives)
  require is_stranded(db, id) and not is_stranded(before, id)
  require next.requests.differs_only_at(db.requests, id)
  require next.requests.row(id) is some(request)
    and request.status is :open
    and db.requests.row(id)?.need == request.need
  claim are_releases_needed(before, start, next)

  was = db.requests.row(id) else return
  :accepted(helper_id) = was.status else return
  date = was.need.date
  same_day_fits_the_same(before, db, id)
  prove has_lost_a_stop(before, db, helper_id, date)
  prove has_lost_a_stop(before, start, helper_id, date)
  same_stops_fit_the_same(db, next, helper_id, id, was.need)
  prove has_ended(start, next, id, helper_id, date)
  prove has_lost_a_misfit(start, next, helper_id, date)
  prove every other_id: Text {
    if start.requests.row(other_id) is some(other)
        and other.status is :accepted(other_helper)
        and (other_helper != helper_id or other.need.date != date) {
      can_help(db, other_helper, other_id, other.need, none)
        == can_help(next, other_helper, other_id, other.need, none)
    }
  } by {
    if start.requests.row(other_id) is some(other) and other.status is :accepted(other_helper) {
      same_stops_fit_the_same(db, next, other_helper, other_id, other.need)
    }
  }
}
