// What a technician does with their own requests. A dispatcher can do the same for them.
import calls { Seen }
import time { Date, TimeOfDay }
import server/backend { Tx, User }
import ../share/clock { Reading, Span }
import ./access
import ./account
import ./commitments
import ./firm_clock
import ./request { Need, Request, Version }
import ./schedule
import ./state { Job, State }
import ./steps

pub type Load = request.Load
pub type LiftMinutes = Int where 1 <= it < 1440, "Say how many minutes it will take."

export mutation post(
  user: User,
  edit db: State,
  edit tx: Tx,
  job_id: Text,
  load: Load,
  starts: TimeOfDay,
  minutes: LiftMinutes,
) -> Text {
  job = access.own_job(db, access.viewer(user), job_id)
  span = span_in(job, db.clock(tx.now), starts, minutes)
  need = Need {
    job_id,
    requester_id: job.technician_id,
    date: job.date,
    span,
    district_id: job.district_id,
    load,
  }

  id = tx.new_id()
  db.requests.insert(id, Request { need }.after(:posted, tx.user_id, tx.now))

  id
}

fn span_in(job: Job, now: Reading, starts: TimeOfDay, minutes: LiftMinutes) -> Span {
  start = clock.minute_of(starts)
  if start < now.minutes_gone(job.date) {
    fail calls.invalid("That time has already passed.", field: "starts")
  }

  if clock.span(start, start + minutes) is some(span) and job.span.covers(span) { return span }
  fail calls.invalid(
    "The lift has to be during the job, which is {job.span.text()}.",
    field: "starts",
  )
}

// Whoever was being asked didn't agree to the new time, so the request is open again.
export mutation move(
  user: User,
  edit db: State,
  edit tx: Tx,
  seen: Seen<Version>,
  starts: TimeOfDay,
  minutes: LiftMinutes,
) {
  (id, now) = (seen.value.id, db.clock(tx.now))
  var saved = access.own_request(db, access.viewer(user), id)
  check_can_choose(db, saved, now)
  seen.check_unchanged(saved.version(id))
  span = span_in(db.job_of(saved.need), now, starts, minutes)
  if span == saved.need.span { return }
  saved.need.span = span
  steps.record(edit db, edit tx, id, saved, :moved)
}

// This takes the place of any question that's still waiting for an answer.
export mutation ask(user: User, edit db: State, edit tx: Tx, seen: Seen<Version>, helper_id: Text) {
  (id, now) = (seen.value.id, db.clock(tx.now))
  saved = access.own_request(db, access.viewer(user), id)
  check_can_choose(db, saved, now)
  seen.check_unchanged(saved.version(id))
  if saved.need.has_begun(now) {
    fail calls.invalid("That lift's time has passed. Move it to a later one.")
  }

  if not db.shifts.has(saved.need.requester_id) {
    name = account.name_of(db, saved.need.requester_id)
    fail calls.invalid("{name} isn't on the crew, so nobody can be asked to help.")
  }

  if schedule.fit(db, helper_id, id, saved.need, now) is :blocked(_) {
    fail calls.invalid(
      "That no longer fits {account.name_of(db, helper_id)}'s day. Choose someone else."
    )
  }

  steps.record(edit db, edit tx, id, saved, :asked(helper_id))
}

// Takes back a question, or lets a helper go. The request is then open again.
export mutation release(user: User, edit db: State, edit tx: Tx, seen: Seen<Version>) {
  id = seen.value.id
  saved = access.own_request(db, access.viewer(user), id)
  check_can_change(saved, db.clock(tx.now))
  helper_id = saved.helper_id() else return
  seen.check_unchanged(saved.version(id))
  commitments.call_off(edit db, edit tx, id, saved, :released(helper_id))
}

export mutation cancel(user: User, edit db: State, edit tx: Tx, seen: Seen<Version>) {
  id = seen.value.id
  saved = access.own_request(db, access.viewer(user), id)
  if saved.status is :canceled { return }
  check_can_change(saved, db.clock(tx.now))
  seen.check_unchanged(saved.version(id))
  commitments.call_off(edit db, edit tx, id, saved, :canceled)
}

fn check_can_change(saved: Request, now: Reading) {
  if saved.status is :canceled { fail calls.invalid("That request has been canceled.") }
  firm_clock.check_not_past(saved.need.date, now)
  if saved.is_done(now) {
    fail calls.invalid("That help has been given, so it stays on the record.")
  }
}

fn check_can_choose(db: State, saved: Request, now: Reading) {
  check_can_change(saved, now)
  :accepted(helper_id) = saved.status else return
  fail calls.invalid("{account.name_of(db, helper_id)} has already accepted.")
}
