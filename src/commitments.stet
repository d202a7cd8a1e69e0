// Keeps accepted help possible while the schedule changes around it. A change to the plan that
// would strand a helper is refused. Calling something off can't be, so there the helper is
// released. Deleting a job releases them too, but not from a lift that's under way at another.
import calls
import server/backend { Tx }
import ../share/clock { Reading }
import ./account
import ./commitments_proofs
import ./commitments_spec {
  are_releases_needed, is_stranded, is_to_come, leaves_time_to_set_out, only_calls_off,
  only_reopens, strands_nobody,
}
import ./request { Need, Request, Step }
import ./schedule
import ./schedule_spec { has_no_double_booking, only_frees }
import ./state { State }
import ./steps
import ./visits_spec { only_cuts_short }

data Commitment { id: Text, helper_id: Text, need: Need }

// The requests whose time isn't over yet, by id.
pub fn upcoming(db: State, now: Reading) -> List<(Text, Request)> {
  claim every found in result {
    db.requests.row(found.0) == some(found.1) and is_to_come(db, found.0, now)
  }

  claim every id: Text {
    if db.requests.row(id) is some(request) and is_to_come(db, id, now) {
      result.has((id, request))
    }
  }

  from_today = db.requests.all_by(it => it.day_number).from(now.date.day_number()).to_list()
  from_today.filter(((_, request)) => not request.need.is_over(now))
}

// Accepted help that's still to be given, and that a change has stopped fitting its helper's day.
// Setting the clock back can bring up help that was over, and that didn't fit before the change
// either. That's left alone. Nobody sets out before `earliest`, which is none for a helper who may
// be on the road already.
fn stranded(before: State, db: State, now: Reading, earliest: Reading?) -> List<Commitment> {
  claim if result.is_empty() and has_no_double_booking(before) and only_frees(before, db) {
    every id: Text {
      if is_to_come(db, id, now) and is_stranded(db, id, earliest) {
        is_stranded(before, id, earliest)
      }
    }
  }

  claim every found in result { is_to_come(db, found.id, now) }
  claim if has_no_double_booking(db) and only_frees(before, db) {
    every found in result {
      is_stranded(db, found.id, earliest) and not is_stranded(before, found.id, earliest)
    }
  }

  upcoming(db, now).filter_map(((id, request)) => {
    :accepted(helper_id) = request.status else return none
    if not has_stopped_fitting(before, db, helper_id, id, request.need, earliest) { return none }
    some(Commitment { id, helper_id, need: request.need })
  })
}

pub fn has_stopped_fitting(
  before: State,
  db: State,
  helper_id: Str,
  id: Str,
  need: Need,
  earliest: Reading?,
) -> Bool {
  schedule.fit(db, helper_id, id, need, earliest) is :blocked(_)
    and schedule.fit(before, helper_id, id, need, earliest) is :fits(_)
}

// Call this after changing the plan. Its refusal undoes the change.
pub fn check_kept(before: State, db: State, now: Moment) {
  // It refuses every change that strands a helper or makes them too late, and no other.
  claim if has_no_double_booking(before) and has_no_double_booking(db) and only_frees(before, db) {
    succeeds
      == (strands_nobody(before, db, db.clock(now))
        and leaves_time_to_set_out(before, db, db.clock(now)))
  }

  reading = db.clock(now)
  broken = stranded(before, db, reading, none) + stranded(before, db, reading, reading)
  Commitment { helper_id, need, .. } = broken.first() else return
  (helper, requester) = (account.name_of(db, helper_id), account.name_of(db, need.requester_id))
  when = "{clock.time_text(need.span.start)} on {clock.date_text(need.date)}"
  fail calls.invalid(
    "That wouldn't leave {helper} time to help {requester} at {when}. Release {helper} from that lift first."
  )
}

// Saves a step that ends a question or accepted help, and then releases its helper from any other
// lift that they can no longer reach.
pub fn call_off(edit db: State, edit tx: Tx, id: Str, saved: Request, step: Step) {
  proved require db.requests.row(id) == some(saved) and not saved.is_done(db.clock(tx.now))
  proved require saved.status is not :canceled
  proved require step is :canceled
    or (step is :declined(_) | :backed_out(_) | :released(_) and saved.helper_id() is not none)

  before = copy db
  steps.record(edit db, edit tx, id, saved, step)
  prove only_calls_off(before, db, db.clock(tx.now))
  release_stranded(before, edit db, edit tx)
}

// Call this after taking a stop out of someone's day. The way round by that stop may have been
// quicker than the direct drive, or the only one on the chart. One release can lead to another.
// The clock doesn't count, since the helper may be at that stop already.
pub fn release_stranded(before: State, edit db: State, edit tx: Tx) {
  spec reading = (old db).clock((old tx).now)
  spec is_call_off = has_no_double_booking(before) and only_calls_off(before, old db, reading)
  claim if only_cuts_short(before, old db, reading) {
    only_cuts_short(before, db, reading)
      and if has_no_double_booking(before) { has_no_double_booking(db) }
  } by {
    visits_spec.call_offs_add_up(before, old db, db, reading)
    visits_spec.cutting_short_double_books_nobody(before, db, reading)
  }

  claim only_reopens(old db, db, reading)
  claim if is_call_off { are_releases_needed(before, old db, db) }
  claim if has_no_double_booking(before) and only_frees(before, old db) {
    strands_nobody(before, db, reading)
  }

  now = db.clock(tx.now)
  while stranded(before, db, now, none).first() is some(commitment) {
    invariant only_reopens(old db, db, now)
    invariant only_cuts_short(old db, db, now)
    invariant if is_call_off { are_releases_needed(before, old db, db) }

    spec so_far = db
    saved = db.requests.get(commitment.id) else panic("it has just been found")
    :accepted(helper_id) = saved.status else panic("only accepted help can be stranded")
    steps.record(edit db, edit tx, commitment.id, saved, :stranded(helper_id))
    proof visits_spec.call_offs_add_up(old db, so_far, db, now)
    prove if is_call_off { are_releases_needed(before, old db, db) } by {
      visits_spec.call_offs_add_up(before, old db, so_far, now)
      visits_spec.cutting_short_double_books_nobody(before, so_far, now)
      commitments_proofs.releasing_is_needed(before, old db, so_far, db, commitment.id, now)
    }
  }
}

// Call this last when deleting a job. Unlike a call-off, that can wait, so it mustn't cost a lift
// at another job its helper partway through. Its refusal undoes the deletion.
pub fn check_none_sent_away(before: State, db: State, deleted_id: Str, now: Reading) {
  claim succeeds == every id: Text {
    if before.requests.row(id) is some(lift)
        and lift.status is :accepted(_)
        and lift.need.date == now.date
        and lift.need.span.start < now.minute < lift.need.span.end {
      lift.need.job_id == deleted_id or db.requests.row(id)?.status == lift.status
    }
  }

  today = before.requests.all_with_key(it => it.day_number, now.date.day_number())
  for (id, lift) in today.to_list() {
    (:accepted(helper_id), need) = (lift.status, lift.need) else continue
    if not need.is_under_way(now) or need.job_id == deleted_id { continue }
    if db.requests.get(id)?.status == lift.status { continue }
    (helper, requester) = (account.name_of(db, helper_id), account.name_of(db, need.requester_id))
    which = "{requester}'s lift at {clock.time_text(need.span.start)}"
    fail calls.invalid(
      "That would send {helper} away from {which}, which is under way. Wait until it's over, or release {helper} first."
    )
  }
}

// For someone who is leaving the crew. They neither give help nor need it.
pub fn release_all_of(edit db: State, edit tx: Tx, person_id: Str) {
  spec now = (old db).clock((old tx).now)
  claim every id: Text {
    if is_to_come(db, id, now) { db.requests.row(id)?.status != some(:accepted(person_id)) }
  }

  claim only_cuts_short(old db, db, now)
  claim commitments_spec.is_nobody_sent_to(db, person_id, now)

  theirs = upcoming(db, db.clock(tx.now)).filter(((_, request)) => {
    request.helper_id() is some(helper_id)
      and (helper_id == person_id or request.need.requester_id == person_id)
  })

  for done, (id, request) in theirs {
    invariant only_reopens(old db, db, now)
    invariant only_cuts_short(old db, db, now)
    invariant every i in 0..done { db.requests.row(theirs[i].0)?.status == some(:open) }

    helper_id = request.helper_id() else panic("only those with a helper were kept")
    steps.record(edit db, edit tx, id, request, :released(helper_id))
  }
}
