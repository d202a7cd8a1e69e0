// One request in full, with the colleagues who could help and why the others can't.
import calls
import extra/text_order
import server/backend { Now, User }
import server/members { Members }
import server/saved_state { Database }
import ../share/clock { Reading, Span }
import ./access
import ./account
import ./fit_spec
import ./matching { Obstacle, Workday }
import ./other_times
import ./request { Event, Need, Request }
import ./schedule
import ./shortlist_spec { are_colleagues_days, may_open }
import ./state { database, State }
import ./summary { Summary, Trip }

pub data Candidate {
  key id: Text,
  name: Text,
  trip: Trip,
  is_asked: Bool,
  said_no_to_this_time: Bool,
  has_joined: Bool,
}

pub data Unavailable { key id: Text, name: Text, obstacle: Obstacle }
pub data Suggestion { span: Span, name: Text, extra_minutes: Int }
pub data WorkedPart { name: Text, span: Span }
pub data HistoryLine { when: Reading, text: Text }

pub data Shortlist {
  request: Summary,
  now: Reading,
  is_for_the_crew: Bool,  // Otherwise its technician has left, and nobody can be asked.
  was_ever_accepted: Bool,
  worked: List<WorkedPart> = [],     // Once it has been cut short.
  helper_trip: Trip? = none,         // Once someone has accepted.
  candidates: List<Candidate> = [],  // Best first, while a helper can still be chosen.
  unavailable: List<Unavailable> = [],
  suggestions: List<Suggestion> = [],
  history: List<HistoryLine>,
}

// A query that takes the State can't read the accounts, so this reads both for itself. Its
// claims find the State in its call of `shortlist_for`.
export query show(call: backend.Request, user: User, now: Now, id: Text) -> Shortlist {
  claim if succeeds {
    any shortlist_for(_, db) returned _ {
      may_open(user, db, id) and shortlist_spec.is_right(result, db, id, db.clock(now))
    }
  }

  // It's refused to nobody else. A read can still fail otherwise, as when the server is too busy.
  claim if fails calls.CallError(_) {
    any shortlist_for(_, db) failed _ { not may_open(user, db, id) }
  }

  // Both are about the saved rows.
  claim before shortlist_for(_, db) {
    last Database<State>.state returned saved and identical(saved.value, db)
  }

  accounts = database.members()
  database.read(call, db => shortlist_for(user, db, accounts, now, id))
}

fn shortlist_for(user: User, db: State, accounts: Members, now: Moment, id: Text) -> Shortlist {
  claim succeeds == may_open(user, db, id)
  claim if succeeds { shortlist_spec.is_right(result, db, id, db.clock(now)) }

  (saved, reading) = (access.own_request(db, access.viewer(user), id), db.clock(now))
  var shown = Shortlist {
    request: summary.of(db, id, saved, reading),
    now: reading,
    is_for_the_crew: db.shifts.has(saved.need.requester_id),
    was_ever_accepted: saved.history.any(event => event.step is :accepted),
    history: saved.history.map(event => HistoryLine {
      when: db.clock(event.at),
      text: tell(db, event),
    }),
  }

  if shown.request.stage is :covered { shown.helper_trip = helper_trip(db, id, saved) }
  if saved.status is :accepted(_) | :canceled { return shown }

  days = colleagues_days(db, saved.need)
  shown.suggestions = suggestions(db, accounts, days, saved, reading)
  if shown.request.stage is :cut_short { shown.worked = worked(db, id, saved.need) }
  if not saved.need.has_begun(reading) {
    shown.candidates = candidates(db, accounts, days, id, saved, reading)
    shown.unavailable = unavailable(db, days, id, saved.need, reading)
  }

  shown
}

// They're in order of name, which settles any tie in the ranking.
fn colleagues_days(db: State, need: Need) -> List<Workday> {
  claim are_colleagues_days(result, db, need)

  var ids = db.shifts.all().keys().filter(id => id != need.requester_id)
  text_order.sort_by(edit ids, id => account.name_of(db, id))
  prove every id: Text {
    if db.shifts.row(id) is not none and id != need.requester_id { ids.has(id) }
  }

  ids.map(id => schedule.workday(db, id, need.date))
}

// Here and below, only the proof needs the request's id.
fn candidates(
  db: State,
  accounts: Members,
  days: [Workday],
  _id: Str,
  saved: Request,
  now: Reading,
) -> List<Candidate> {
  proved require are_colleagues_days(days, db, saved.need) and shortlist_spec.is_unanswered(db, _id)
  claim shortlist_spec.are_ranked(result, db, _id, saved.need, now)

  ranked = matching.rank(days, saved.need.lift(now), db.travel())
  proof shortlist_spec.each_day_is_judged_right(days, db, _id, saved.need, now)
  prove every found in ranked {
    fit_spec.is_right_answer(:fits(found.detour), db, found.technician_id, _id, saved.need, now)
  }

  prove every day in days {
    if matching.fit(day, saved.need.lift(now), db.travel()) is :fits(_) {
      any found in ranked { found.technician_id == day.technician_id }
    }
  }

  ranked.map(found => Candidate {
    id: found.technician_id,
    name: account.name_of(db, found.technician_id),
    trip: summary.trip(db, saved.need, found.detour),
    is_asked: saved.helper_id() == found.technician_id,
    said_no_to_this_time: saved.times_turned_down_by(found.technician_id).has(saved.need.span),
    has_joined: account.has_joined(accounts, found.technician_id),
  })
}

fn unavailable(
  db: State,
  days: [Workday],
  _id: Str,
  need: Need,
  now: Reading,
) -> List<Unavailable> {
  proved require are_colleagues_days(days, db, need) and shortlist_spec.is_unanswered(db, _id)
  claim shortlist_spec.are_explained(result, db, _id, need, now)

  proof shortlist_spec.each_day_is_judged_right(days, db, _id, need, now)
  days.filter_map(day => {
    :blocked(obstacle) = matching.fit(day, need.lift(now), db.travel()) else return none
    some(Unavailable {
      id: day.technician_id,
      name: account.name_of(db, day.technician_id),
      obstacle,
    })
  })
}

// It would be no help to hear that someone could come five minutes later if they've said no, or
// can't sign in to say yes.
fn suggestions(
  db: State,
  accounts: Members,
  days: [Workday],
  saved: Request,
  now: Reading,
) -> List<Suggestion> {
  willing = days.filter(day => {
    account.has_joined(accounts, day.technician_id)
      and saved.times_turned_down_by(day.technician_id).is_empty()
  })

  found = other_times.find(willing, saved.need.lift(now), db.job_of(saved.need).span, db.travel())
  found.map(other => Suggestion {
    span: other.span,
    name: account.name_of(db, other.best.technician_id),
    extra_minutes: other.best.detour.extra(),
  })
}

fn helper_trip(db: State, id: Str, saved: Request) -> Trip? {
  :fits(detour) = schedule.fit(db, try saved.helper_id(), id, saved.need, none) else return none
  summary.trip(db, saved.need, detour)
}

fn worked(db: State, id: Str, need: Need) -> List<WorkedPart> {
  summary.worked_parts(db, id, need.span)
    .map(visit => WorkedPart { name: account.name_of(db, visit.helper_id), span: visit.need.span })
}

fn tell(db: State, event: Event) -> Text {
  actor = account.name_of(db, event.actor_id)
  match event.step {
    :posted => "{actor} asked for a hand at {event.span.text()}."
    :moved => "{actor} moved it to {event.span.text()}."
    :asked(helper_id) => "{actor} asked {account.name_of(db, helper_id)}."
    :accepted => "{actor} accepted."
    :stayed_on => "{actor} stayed on until {clock.time_text(event.span.end)}."
    :declined(reason) => "{actor} declined{because(reason)}"
    :backed_out(reason) => "{actor} backed out{because(reason)}"
    :released(helper_id) => "{actor} released {account.name_of(db, helper_id)}."
    :stranded(helper_id) =>
      "{account.name_of(db, helper_id)}'s day changed, and this no longer fits it."
    :running_late(helper_id) => "{account.name_of(db, helper_id)} is running late, and can't come."
    :canceled => "{actor} canceled the request."
  }
}

fn because(reason: Str) -> Text {
  if reason.is_blank() { "." } else { ": “{reason.trim()}”" }
}
