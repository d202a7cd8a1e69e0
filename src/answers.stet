// What a colleague does when they're asked for a hand.
import calls { Seen }
import server/backend { Tx, User }
import ./access
import ./commitments
import ./commitments_proofs
import ./matching { Detour, Obstacle }
import ./request { Version }
import ./schedule
import ./state { State }
import ./steps
import ./summary

pub type Reason = request.Reason

// What a colleague saw when they said yes. If their day has changed since, the detour may be
// longer, or begin earlier.
pub data Offer { version: Version, extra_minutes: Int, leave_by: Int }

export mutation accept(user: User, edit db: State, edit tx: Tx, seen: Seen<Offer>) {
  id = seen.value.version.id
  saved = access.request_asked_of(db, access.viewer(user), id)
  if saved.status is :accepted(_) { return }

  now = db.clock(tx.now)
  if saved.need.has_begun(now) { fail calls.invalid("That lift's time has passed.") }
  detour = match schedule.fit(db, tx.user_id, id, saved.need, now) {
    :fits(found) => found
    :blocked(obstacle) => fail calls.invalid(why_not(obstacle))
  }

  trip = summary.trip(db, saved.need, detour)
  seen.check_unchanged(Offer {
    version: saved.version(id),
    extra_minutes: trip.extra,
    leave_by: trip.leave_by,
  })

  steps.record(edit db, edit tx, id, saved, :accepted)
  proof commitments_proofs.accepting_strands_nobody(old db, db, id, now)
}

// A helper who has accepted backs out in the same way.
export mutation decline(
  user: User,
  edit db: State,
  edit tx: Tx,
  seen: Seen<Version>,
  reason: Reason,
) {
  id = seen.value.id
  saved = access.request_asked_of(db, access.viewer(user), id)
  seen.check_unchanged(saved.version(id))
  if saved.need.is_over(db.clock(tx.now)) { fail calls.invalid("That lift's time has passed.") }
  step = if saved.status is :accepted(_) {
    request.Step.backed_out(reason)
  } else {
    request.Step.declined(reason)
  }

  commitments.call_off(edit db, edit tx, id, saved, step)
}

// Tells a colleague why a lift doesn't fit their own day.
pub fn why_not(obstacle: Obstacle) -> Text {
  match obstacle {
    :off_duty => "That's outside your shift."
    :busy => "You now have another appointment at that time."
    :unknown_drive => "One of the drives that you'd make has no time on the chart."
    :arrives_late(minutes) => "You would now get there {minutes} min late."
    :late_for_next(minutes) => "It would now make you {minutes} min late for your next stop."
  }
}
