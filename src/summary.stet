// Requests and detours as the screens show them, with names in place of ids.
import fields
import time { Date }
import ../share/clock { Reading, Span }
import ./account
import ./fit_spec
import ./matching { Detour }
import ./matching_spec
import ./request { Need, Request, Version }
import ./schedule
import ./state { State }
import ./visits { Visit, VisitKey }

// Where a request stands. Unlike its saved status, this also follows the clock and the helper's
// day.
pub type Stage =
  | needs_helper
  | waiting
  | no_longer_fits
  | covered
  | done
  | cut_short
  | missed
  | canceled

pub data Summary {
  key id: Text,
  version: Version,
  job_id: Text,
  requester: Text,
  date: Date,
  span: Span,
  district: Text,
  load: Text,
  stage: Stage,
  helper: Text,  // Whoever is being asked or has accepted, or else "".
}

pub Summary is fields.Fields

pub fn of(db: State, id: Str, request: Request, now: Reading) -> Summary {
  // Every screen gets its status from here, so none says that nobody came to a lift that was
  // worked.
  claim if result.stage is :missed {
    request.status is not :accepted(_) and not was_partly_worked(db, id, request.need.span)
  }

  claim (result.stage is :cut_short)
    == (request.status is :open | :asked(_)
      and request.need.has_begun(now)
      and was_partly_worked(db, id, request.need.span))

  need = request.need
  Summary {
    id,
    version: request.version(id),
    job_id: need.job_id,
    requester: account.name_of(db, need.requester_id),
    date: need.date,
    span: need.span,
    district: db.district_name(need.district_id),
    load: need.load,
    stage: stage_of(db, id, request, now),
    helper: request.helper_id().map(helper_id => account.name_of(db, helper_id)) else "",
  }
}

// Lists them earliest first.
pub fn of_each(db: State, requests: [(Text, Request)], now: Reading) -> List<Summary> {
  requests.map(((id, request)) => of(db, id, request, now)).sorted_by(it => it.span.start)
}

fn stage_of(db: State, id: Str, request: Request, now: Reading) -> Stage {
  need = request.need
  match request.status {
    :canceled => :canceled
    :accepted(_) => if need.is_over(now) { :done } else { :covered }
    :open | :asked(_) if need.has_begun(now) => if worked_parts(db, id, need.span).is_empty() {
      :missed
    } else {
      :cut_short
    }
    :open => :needs_helper
    :asked(helper_id) => if schedule.fit(db, helper_id, id, need, now) is :fits(_) {
      :waiting
    } else {
      :no_longer_fits
    }
  }
}

// The help that was cut short during that time. Any that the request had before it was moved is
// left out.
pub fn worked_parts(db: State, id: Str, span: Span) -> List<Visit> {
  claim result.is_empty() == not was_partly_worked(db, id, span)

  db.visits.all().under(id).values().filter(visit => visit.need.span.overlaps(span))
}

// A helper who has since been let go was at that request's lift for at least one of those minutes.
spec fn was_partly_worked(db: State, id: Str, span: Span) -> Bool {
  any key: VisitKey {
    key.0 == id
      and db.visits.row(key) is some(visit)
      and not matching_spec.are_apart(visit.need.span, span)
  }
}

// A helper's way to a lift and on from it. The drives are in minutes.
pub data Trip {
  from: Text,
  to: Text,
  starts_at_base: Bool,
  ends_at_base: Bool,
  is_from_same_job: Bool,  // Their stop before is at the same job.
  is_to_same_job: Bool,    // So is their next.
  there: Int,
  onward: Int,
  direct: Int,
  extra: Int,
  leave_by: Int,
  spare_after: Int,  // How early they'd be for their next stop.
}

pub fn trip(db: State, need: Need, detour: Detour) -> Trip {
  claim is_trip_for(result, db, need, detour)

  Trip {
    from: db.district_name(detour.from.place.district_id),
    to: db.district_name(detour.to.place.district_id),
    starts_at_base: detour.from.is_base,
    ends_at_base: detour.to.is_base,
    is_from_same_job: detour.from.place.is_same_job(need.place()),
    is_to_same_job: need.place().is_same_job(detour.to.place),
    there: detour.there,
    onward: detour.onward,
    direct: detour.direct,
    extra: detour.extra(),
    leave_by: need.span.start - detour.there,
    spare_after: detour.to.minute - detour.onward - need.span.end,
  }
}

// Someone who leaves at `leave_by` gets there just as the lift begins. Afterward they reach their
// next stop with `spare_after` minutes in hand.
pub spec fn is_trip_for(trip: Trip, db: State, need: Need, detour: Detour) -> Bool {
  trip.leave_by + detour.there == need.span.start
    and need.span.end + detour.onward + trip.spare_after == detour.to.minute
    and (trip.there, trip.onward, trip.direct) == (detour.there, detour.onward, detour.direct)
    and trip.extra == matching_spec.extra_driving(detour)
    and db.districts.row(detour.from.place.district_id) == trip.from
    and db.districts.row(detour.to.place.district_id) == trip.to
    and (trip.starts_at_base, trip.ends_at_base) == (detour.from.is_base, detour.to.is_base)
    and trip.is_from_same_job == matching_spec.are_at_same_job(detour.from.place, need.place())
    and trip.is_to_same_job == matching_spec.are_at_same_job(need.place(), detour.to.place)
}

// They can make the lift, and the trip is the one that the saved rows give them.
pub spec fn is_true_trip(
  trip: Trip,
  db: State,
  helper_id: Str,
  request_id: Str,
  need: Need,
  now: Reading?,
) -> Bool {
  any detour: Detour {
    fit_spec.is_right_answer(:fits(detour), db, helper_id, request_id, need, now)
      and is_trip_for(trip, db, need, detour)
  }
}
