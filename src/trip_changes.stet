// Finds the helpers who have to hear that their trip has changed, though they're still booked.
import server/backend { Tx }
import ./changes
import ./commitments
import ./schedule
import ./state { State }
import ./updates

// This runs after every change, since so many can move a time to leave: a drive, a base, a job,
// or another lift that's called off.
pub fn mail_earlier_starts(before: State, after: State, edit tx: Tx) {
  if not changes.could_move_a_trip(before, after) { return }

  now = after.clock(tx.now)
  for (id, request) in commitments.upcoming(after, now) {
    :accepted(helper_id) = request.status else continue
    if request.need.has_begun(now) { continue }
    was = schedule.leave_by(before, helper_id, request.need) else continue
    if schedule.leave_by(after, helper_id, request.need) is some(minute) and minute < was {
      updates.tell_helper(edit tx, id, request, :earlier_start)
    }
  }
}

pub fn mail_new_address(db: State, edit tx: Tx, job_id: Str) {
  now = db.clock(tx.now)
  for (id, request) in db.requests.all_with_key(it => it.job, job_id).to_list() {
    if not request.need.is_over(now) { updates.tell_helper(edit tx, id, request, :new_address) }
  }
}
