// Saves a step of a request, along with the mail about it and any minutes that were worked.
import server/backend { Tx }
import ./request { Request, Step }
import ./state { State }
import ./updates
import ./visits

// `saved` is the request as it is before the step.
pub fn record(edit db: State, edit tx: Tx, id: Str, saved: Request, step: Step) {
  updates.announce(edit tx, id, saved, step)

  // Any other step ends accepted help.
  if step is not :stayed_on and visits.so_far(saved, db.clock(tx.now)) is some(visit) {
    db.visits.insert((id, saved.history.size), visit)
  }

  db.requests.put(id, saved.after(step, tx.user_id, tx.now))
}
