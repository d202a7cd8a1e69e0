// What a technician needs to hear, whichever day they're looking at.
import time { Date }
import server/backend { Now, User }
import ../share/clock { Reading, Span }
import ./access { Viewer }
import ./account
import ./answers
import ./call_offs
import ./fit_spec
import ./request { Request }
import ./schedule
import ./schedule_spec { has_no_double_booking }
import ./state { State }
import ./summary { Summary, Trip }

pub type Prospect = fits(Trip) | blocked(reason: Text)

pub data Question { request: Summary, prospect: Prospect }

// A lift that they had accepted, and that someone else has since called off.
pub data CalledOff { key id: Text, requester: Text, date: Date, span: Span, district: Text }

pub data Inbox { today: Date, questions: List<Question> = [], called_off: List<CalledOff> = [] }

export query show(user: User, db: State, now: Now) -> Inbox {
  claim succeeds and every asked in result.questions {
    db.requests.row(asked.request.id)?.status == some(:asked(user.id))
  }

  claim succeeds and every notice in result.called_off {
    db.requests.row(notice.id) is some(saved)
      and saved.history.any(event => event.step == :asked(user.id))
  }

  (viewer, reading) = (access.viewer(user), db.clock(now))
  var inbox = Inbox { today: reading.date }
  for (id, request) in access.requests_put_to(db, viewer, reading.date) {
    if request.status == :asked(viewer.id) and not request.need.has_begun(reading) {
      inbox.questions.push(question(db, viewer, id, request, reading))
    }

    // A question about a new time doesn't say that the old one is off.
    if called_off(db, viewer, id, request, reading) is some(notice) {
      inbox.called_off.push(notice)
    }
  }

  inbox.questions.sort_by(it => (it.request.date, it.request.span.start))
  inbox
}

fn question(db: State, viewer: Viewer, id: Str, request: Request, now: Reading) -> Question {
  claim if result.prospect is :fits(trip) {
    summary.is_true_trip(trip, db, viewer.id, id, request.need, now)
  }

  claim if has_no_double_booking(db) {
    (result.prospect is :fits(_)) == fit_spec.can_help(db, viewer.id, id, request.need, now)
  }

  prospect: Prospect = match schedule.fit(db, viewer.id, id, request.need, now) {
    :fits(detour) => :fits(summary.trip(db, request.need, detour))
    :blocked(obstacle) => :blocked(answers.why_not(obstacle))
  }

  Question { request: summary.of(db, id, request, now), prospect }
}

fn called_off(db: State, viewer: Viewer, id: Str, request: Request, now: Reading) -> CalledOff? {
  (need, span) = (request.need, try call_offs.time_for(db, request, viewer.id, now))
  CalledOff {
    id,
    requester: account.name_of(db, need.requester_id),
    date: need.date,
    span,
    district: db.district_name(need.district_id),
  }
}
