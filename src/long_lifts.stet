// Staying on, which is the helper's press of "Stay 10 more minutes" when a lift runs long.
import calls { Seen }
import server/backend { Tx, User }
import ../share/clock
import ./access
import ./account
import ./answers
import ./commitments_proofs
import ./long_lifts_spec { can_stay_on, has_stayed_on }
import ./schedule
import ./schedule_spec { are_lifts_within_jobs, has_no_double_booking }
import ./state { State }
import ./steps

const added_minutes = 10

// A press counts for the end that was shown, so that two on the same end don't both add to it.
pub data LiftEnd { id: Text, minute: Int }

// No job or other request may give way, so this is refused unless the longer lift fits as it is.
export mutation stay_on(user: User, edit db: State, edit tx: Tx, seen: Seen<LiftEnd>) {
  claim if has_no_double_booking(old db) and are_lifts_within_jobs(old db) {
    succeeds == can_stay_on(old db, user.id, seen.value, (old db).clock((old tx).now))
  }

  claim if succeeds {
    has_stayed_on(old db, db, seen.value.id, (old tx).user_id, (old tx).now)
  } else {
    identical(db, old db)
  }

  (id, now) = (seen.value.id, db.clock(tx.now))
  var saved = access.own_lift(db, access.viewer(user), id)
  if not saved.need.has_begun(now) { fail calls.invalid("That lift hasn't begun.") }
  if saved.need.is_over(now) { fail calls.invalid("That lift is over.") }

  was = saved.need.span
  seen.check_unchanged(
    LiftEnd { id, minute: was.end },
    message: "That lift now ends at {clock.time_text(was.end)}, so this press added nothing.",
  )

  end = was.end + added_minutes
  saved.need.span =
    clock.span(was.start, end) else fail calls.invalid("A lift has to end by 11:59 PM.")

  // They're there already, so it doesn't matter that the time to set out has passed.
  if schedule.fit(db, user.id, id, saved.need, none) is :blocked(obstacle) {
    fail cannot_stay(end, answers.why_not(obstacle))
  }

  if not db.job_of(saved.need).holds(saved.need) {
    name = account.name_of(db, saved.need.requester_id)
    fail cannot_stay(
      end,
      "That's past the end of the job, so {name} has to report a later end first.",
    )
  }

  steps.record(edit db, edit tx, id, saved, :stayed_on)
  proof commitments_proofs.staying_on_strands_nobody(old db, db, id, now)
}

fn cannot_stay(end: Int, reason: Str) -> calls.CallError {
  calls.invalid("You can't stay until {clock.time_text(end)}. {reason}")
}
