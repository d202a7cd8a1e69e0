// Rule 4 in NOTES.md, that no change strands a helper, stated about the saved rows. This is never
// built, and shares nothing with commitments.stet.
import time { Date }
import ../share/clock { Reading }
import ./fit_spec { can_help, chart, day_around, lift }
import ./matching { Stop }
import ./matching_spec
import ./request { Need }
import ./schedule_spec { help_by, is_booked }
import ./state { State }
import ./visits_spec { only_cuts_short }

// Every helper can still make every lift that isn't over. The one exception is a lift that they
// couldn't make before the change either, which only setting the clock back can bring up.
pub spec fn strands_nobody(before: State, after: State, now: Reading) -> Bool {
  every id: Text {
    if is_to_come(after, id, now) and is_stranded(after, id, none) { is_stranded(before, id, none) }
  }
}

// Any helper who could still have set out in time, at that minute, still can.
pub spec fn leaves_time_to_set_out(before: State, after: State, now: Reading) -> Bool {
  every id: Text {
    if is_stranded(after, id, now) { is_stranded(before, id, now) }
  }
}

// That holds for each helper whose plan has anything new in it.
pub spec fn new_plans_leave_time(before: State, after: State, now: Reading) -> Bool {
  every id: Text {
    if is_stranded(after, id, now)
        and after.requests.row(id)?.status is some(:accepted(helper_id)) {
      is_stranded(before, id, now) or plans_nothing_new_for(before, after, helper_id)
    }
  }
}

// Jobs and shifts may have been removed, and other people's jobs booked or changed.
pub spec fn plans_nothing_new_for(before: State, after: State, person_id: Str) -> Bool {
  identical(before.drives, after.drives) and every id: Text {
    (after.shifts.row(id) is none or identical(after.shifts.row(id), before.shifts.row(id)))
      and (after.jobs.row(id) is none
        or identical(after.jobs.row(id), before.jobs.row(id))
        or (after.jobs.row(id)?.technician_id != person_id
          and before.jobs.row(id)?.technician_id != person_id))
  }
}

// A lift is still to come until its last minute has gone by.
pub spec fn is_to_come(db: State, id: Text, now: Reading) -> Bool {
  db.requests.row(id) is some(request)
    and (request.need.date > now.date
      or (request.need.date == now.date and request.need.span.end > now.minute))
}

// Someone has accepted the request, and by the brief's rule they can't make it. With a `now`, they
// can't set out any earlier than that.
pub spec fn is_stranded(db: State, id: Text, now: Reading?) -> Bool {
  db.requests.row(id) is some(request)
    and request.status is :accepted(helper_id)
    and not can_help(db, helper_id, id, request.need, now)
}

// No colleague is booked for, or being asked about, a lift of that technician's that isn't over.
pub spec fn is_nobody_sent_to(db: State, person_id: Str, now: Reading) -> Bool {
  every id: Text {
    if is_to_come(db, id, now) and db.requests.row(id) is some(request) {
      request.need.requester_id != person_id or request.status is :open | :canceled
    }
  }
}

// ## Whom a change may release

// Any request that has changed had a helper and wasn't over, and is now open for the same lift.
pub spec fn only_reopens(before: State, after: State, now: Reading) -> Bool {
  every id: Text {
    identical(after.requests.row(id), before.requests.row(id))
      or (is_to_come(before, id, now)
        and before.requests.row(id) is some(was)
        and was.status is :asked(_) | :accepted(_)
        and after.requests.row(id) is some(request)
        and request.status is :open
        and request.need == was.need)
  }
}

// The request was one of that helper's lifts on that date, and no longer is.
pub spec fn has_ended(before: State, after: State, id: Text, helper_id: Str, date: Date) -> Bool {
  help_by(before, id, helper_id, date) is not none
    and after.requests.row(id) is some(request)
    and request.status is :open | :canceled
}

// One of the lifts that have ended doesn't fit the helper's day as it's left.
pub spec fn has_lost_an_unreachable_lift(
  before: State,
  after: State,
  helper_id: Str,
  date: Date,
) -> Bool {
  any id: Text {
    has_ended(before, after, id, helper_id, date)
      and before.requests.row(id) is some(was)
      and not fit_spec.would_have_fitted(after, helper_id, was.need)
  }
}

// The request is open again because the user has called off another of its helper's lifts.
pub spec fn is_knock_on(before: State, after: State, id: Text, user_id: Str) -> Bool {
  before.requests.row(id) is some(was)
    and was.status is :accepted(helper_id)
    and after.requests.row(id)?.status == some(:open)
    and has_lost_an_unreachable_lift(before, after, helper_id, was.need.date)
    and any own_id: Text {
      has_ended(before, after, own_id, helper_id, was.need.date)
        and before.requests.row(own_id)?.need.requester_id == user_id
    }
}

// Since `start`, requests have only been reopened, on days that had lost a stop since `before` and
// on which something no longer fit.
pub spec fn are_releases_needed(before: State, start: State, db: State) -> Bool {
  every id: Text {
    identical(db.requests.row(id), start.requests.row(id))
      or (start.requests.row(id) is some(was)
        and was.status is :accepted(helper_id)
        and db.requests.row(id) is some(request)
        and request.status is :open
        and request.need == was.need
        and has_lost_a_stop(before, start, helper_id, was.need.date)
        and has_lost_an_unreachable_lift(start, db, helper_id, was.need.date))
  }
}

pub spec fn has_lost_a_stop(before: State, after: State, person_id: Str, date: Date) -> Bool {
  any stop: Stop {
    is_booked(before, person_id, date, stop) and not is_booked(after, person_id, date, stop)
  }
}

pub spec fn only_calls_off(before: State, after: State, now: Reading) -> Bool {
  plans_nothing_new(before, after)
    and identical(before.shifts, after.shifts)
    and only_cuts_short(before, after, now)
}

// Jobs and shifts may have been removed, and otherwise the plan is as it was.
pub spec fn plans_nothing_new(before: State, after: State) -> Bool {
  identical(before.drives, after.drives) and every id: Text {
    (after.jobs.row(id) is none or identical(after.jobs.row(id), before.jobs.row(id)))
      and (after.shifts.row(id) is none or identical(after.shifts.row(id), before.shifts.row(id)))
  }
}

// ## A day that hasn't changed

pub proof fn same_stops_fit_the_same(
  a: State,
  b: State,
  helper_id: Text,
  id: Text,
  need: Need,
  now: Reading?,
) {
  claim if identical(a.drives, b.drives)
      and identical(a.shifts.row(helper_id), b.shifts.row(helper_id))
      and every stop: Stop {
        (stop.kind is :lift and stop.id == id)
          or is_booked(a, helper_id, need.date, stop) == is_booked(b, helper_id, need.date, stop)
      } {
    can_help(a, helper_id, id, need, now) == can_help(b, helper_id, id, need, now)
  } by {
    matching_spec.order_makes_no_difference(
      :blocked(:busy),
      day_around(a, helper_id, id, need.date),
      day_around(b, helper_id, id, need.date),
      lift(need, now),
      chart(b),
    )
  }
}

// The request is accepted as it was, and its helper has the same shift and appointments that day.
pub spec fn is_helpers_day_unchanged(before: State, after: State, id: Text) -> Bool {
  after.requests.row(id) is some(request)
    and request.status is :accepted(helper_id)
    and before.requests.row(id) is some(was)
    and was.status == request.status
    and was.need == request.need
    and identical(before.shifts.row(helper_id), after.shifts.row(helper_id))
    and every stop: Stop {
      is_booked(before, helper_id, request.need.date, stop)
        == is_booked(after, helper_id, request.need.date, stop)
    }
}

// The prover applies this by itself, so a mutation that leaves days alone needs no proof.
pub proof fn same_day_fits_the_same(before: State, after: State, id: Text, now: Reading?) {
  about is_stranded(before, id, now), is_stranded(after, id, now)
  claim if identical(before.drives, after.drives) and is_helpers_day_unchanged(before, after, id) {
    is_stranded(before, id, now) == is_stranded(after, id, now)
  }

  request = after.requests.row(id) else return
  :accepted(helper_id) = request.status else return
  same_stops_fit_the_same(before, after, helper_id, id, request.need, now)
}
