// Keeps accepted help possible while the schedule changes around it. A change to the plan that
// would strand a helper is refused. Calling something off can't be, so there the helper is
// released.
import calls
import server/backend { Tx }
import ../share/clock { Reading }
import ./account
import ./request { Need, Request }
import ./schedule
import ./schedule_spec { only_frees }
import ./state { State }
import ./updates

data Commitment { id: Text, helper_id: Text, need: Need }

// The requests whose time isn't over yet, by id.
fn upcoming(db: State, now: Reading) -> List<(Text, Request)> {
  from_today = db.requests.all_by(it => it.date).from(now.date).to_list()
  from_today.filter(((_, request)) => not request.need.is_over(now))
}

// Accepted help that's still to be given, and that a change has stopped fitting its helper's day.
// Setting the clock back can bring up help that was over, and that didn't fit before the change
// either. That's left alone.
fn stranded(before: State, db: State, now: Reading) -> List<Commitment> {
  var found = List<Commitment>()
  for (id, request) in upcoming(db, now) {
    :accepted(helper_id) = request.status else continue

    // The helper may be on the road already, so only the schedule counts here, and not the clock.
    if schedule.fit(db, helper_id, id, request.need, none) is :blocked(_)
        and schedule.fit(before, helper_id, id, request.need, none) is :fits(_) {
      found.push(Commitment { id, helper_id, need: request.need })
    }
  }

  found
}

// Call this after changing the plan. Its refusal undoes the change.
pub fn check_kept(before: State, db: State, now: Moment) {
  broken = stranded(before, db, db.clock(now))
  Commitment { helper_id, need, .. } = broken.first() else return
  (helper, requester) = (account.name_of(db, helper_id), account.name_of(db, need.requester_id))
  when = "{clock.time_text(need.span.start)} on {clock.date_text(need.date)}"
  fail calls.invalid(
    "That wouldn't leave {helper} time to help {requester} at {when}. Release {helper} from that lift first."
  )
}

// Call this after taking a stop out of someone's day. The way round by that stop may have been
// quicker than the direct drive, or the only one on the chart. One release can lead to another.
pub fn release_stranded(before: State, edit db: State, edit tx: Tx) {
  now = db.clock(tx.now)
  while stranded(before, db, now).first() is some(commitment) {
    invariant only_frees(old db, db)

    saved = db.requests.get(commitment.id) else panic("it has just been found")
    :accepted(helper_id) = saved.status else panic("only accepted help can be stranded")
    updates.record(edit db, edit tx, commitment.id, saved, :stranded(helper_id))
  }
}

// For someone who is leaving the crew.
pub fn release_all_of(edit db: State, edit tx: Tx, person_id: Str) {
  for (id, request) in upcoming(db, db.clock(tx.now)) {
    invariant only_frees(old db, db)

    if request.helper_id() != person_id { continue }
    updates.record(edit db, edit tx, id, request, :released(person_id))
  }
}
