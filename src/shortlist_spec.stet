// Who may open a request's screen, and what it has to say about colleagues, given the saved rows.
// This is never built.
import server/backend { User }
import ../share/clock { Reading }
import ./fit_spec
import ./matching { Workday }
import ./matching_spec
import ./request { Need }
import ./schedule_spec { has_no_double_booking }
import ./shortlist { Candidate, Shortlist, Unavailable }
import ./state { State }
import ./summary { Trip }

// The request is the user's own, or they're a dispatcher.
pub spec fn may_open(user: User, db: State, id: Text) -> Bool {
  db.requests.row(id) is some(request) and (user.role >= 1 or request.need.requester_id == user.id)
}

pub spec fn is_right(shown: Shortlist, db: State, id: Text, now: Reading) -> Bool {
  request = db.requests.row(id) else return false
  match request.status {
    :accepted(helper_id) => match shown.helper_trip {
      some(trip) => summary.is_true_trip(trip, db, helper_id, id, request.need, none)
      none => request.need.is_over(now)
        or not (has_no_double_booking(db)
          and fit_spec.can_help(db, helper_id, id, request.need, none))
    }
    :canceled => shown.candidates.is_empty()
    :open | :asked(_) => request.need.has_begun(now)
      or (are_ranked(shown.candidates, db, id, request.need, now)
        and are_explained(shown.unavailable, db, id, request.need, now))
  }
}

// Just those colleagues who can help are listed, with their real trips, and the least extra driving
// first.
pub spec fn are_ranked(listed: [Candidate], db: State, id: Text, need: Need, now: Reading) -> Bool {
  (every candidate in listed {
    summary.is_true_trip(candidate.trip, db, candidate.id, id, need, now)
  })
    and (every i in 1..listed.size { listed[i - 1].trip.extra <= listed[i].trip.extra })
    and every person_id: Text {
      if has_no_double_booking(db)
          and person_id != need.requester_id
          and fit_spec.can_help(db, person_id, id, need, now) {
        any candidate in listed { candidate.id == person_id }
      }
    }
}

// So is everyone else on the crew, with a reason that's true.
pub spec fn are_explained(
  listed: [Unavailable],
  db: State,
  id: Text,
  need: Need,
  now: Reading,
) -> Bool {
  (every colleague in listed {
    fit_spec.is_right_answer(:blocked(colleague.obstacle), db, colleague.id, id, need, now)
  })
    and every person_id: Text {
      if is_colleague(db, person_id, need) and not fit_spec.can_help(db, person_id, id, need, now) {
        any colleague in listed { colleague.id == person_id }
      }
    }
}

spec fn is_colleague(db: State, person_id: Text, need: Need) -> Bool {
  db.shifts.row(person_id) is not none and person_id != need.requester_id
}

// ## For the proofs

pub spec fn are_colleagues_days(days: [Workday], db: State, need: Need) -> Bool {
  (every day in days { fit_spec.is_saved_day(day, db, need.date) }) and every person_id: Text {
    if is_colleague(db, person_id, need) {
      any day in days { day.technician_id == person_id }
    }
  }
}

pub spec fn is_unanswered(db: State, id: Text) -> Bool {
  db.requests.row(id)?.status is some(:open | :asked(_))
}

// A request that nobody has accepted is in nobody's day, so the whole day is the day around it.
pub proof fn each_day_is_judged_right(
  days: [Workday],
  db: State,
  id: Text,
  need: Need,
  now: Reading,
) {
  require are_colleagues_days(days, db, need) and is_unanswered(db, id)
  claim every day in days {
    if matching.fit(day, need.lift(now), db.travel()) returns answer {
      fit_spec.is_right_answer(answer, db, day.technician_id, id, need, now)
    }
  } by {
    if matching.fit(day, need.lift(now), db.travel()) returns answer {
      matching_spec.order_makes_no_difference(
        answer,
        matching_spec.day_of(day),
        fit_spec.day_around(db, day.technician_id, id, need.date),
        need.lift(now),
        db.travel(),
      )
    }
  }
}
