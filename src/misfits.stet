// A misfit is a waiting question that has stopped fitting the day of the colleague who was asked.
// This finds the technicians who have to hear of one. The question itself stays as it is.
import server/backend { Tx }
import ./changes
import ./commitments
import ./schedule
import ./state { State }
import ./updates

// This runs after every change, since so many can take a gap: a job, a shift, a drive, a report, or
// another lift that's accepted, made longer or called off.
pub fn mail_technicians(before: State, after: State, edit tx: Tx) {
  if not changes.could_change_a_fit(before, after) { return }

  // The two differ only if the change is to the time zone.
  (was_now, now) = (before.clock(tx.now), after.clock(tx.now))
  for (id, request) in commitments.upcoming(after, now) {
    :asked(helper_id) = request.status else continue
    did_fit = schedule.fit(before, helper_id, id, request.need, was_now) is :fits(_)
    fits = schedule.fit(after, helper_id, id, request.need, now) is :fits(_)
    if did_fit and not fits { updates.tell_of_misfit(edit tx, id, request) }
    if fits and not did_fit { updates.take_back_misfit(edit tx, id) }
  }
}
