// Finds the technicians who have to hear that the colleague whom they're waiting for can no longer
// accept. The question itself stays as it is.
import server/backend { Tx }
import ./commitments
import ./schedule
import ./state { State }
import ./updates

// This runs after every change, since so many can take a gap: a job, a shift, a drive, a report, or
// another lift that's accepted, made longer or called off.
pub fn mail_technicians(before: State, after: State, edit tx: Tx) {
  if is_schedule_unchanged(before, after) { return }

  // The two differ only if the change is to the time zone.
  (was_now, now) = (before.clock(tx.now), after.clock(tx.now))
  for (id, request) in commitments.upcoming(after, now) {
    :asked(helper_id) = request.status else continue
    did_fit = schedule.fit(before, helper_id, id, request.need, was_now) is :fits(_)
    fits = schedule.fit(after, helper_id, id, request.need, now) is :fits(_)
    if did_fit and not fits { updates.tell_of_misfit(edit tx, id, request) }
    if fits and not did_fit { updates.take_back_misfit(edit tx, id) }
  }
}

fn is_schedule_unchanged(before: State, after: State) -> Bool {
  after.zone == before.zone
    and after.drives.all_changes(before.drives, (_, _, _) => false)
    and after.shifts.all_changes(before.shifts, (_, _, _) => false)
    and after.jobs.all_changes(before.jobs, (_, _, _) => false)
    and after.requests.all_changes(before.requests, (_, was, request) => {
      was?.status is not some(:accepted(_)) and request?.status is not some(:accepted(_))
    })
}
