// When a helper has to be told not to go. Their page and their mail both go by this.
import ../share/clock { Reading, Span }
import ./request { Need, Request }
import ./state { State }

// The time that they had agreed to, if someone else has called that off and it isn't over yet.
pub fn time_for(db: State, request: Request, helper_id: Str, now: Reading) -> Span? {
  answer = try request.last_answer_by(helper_id)
  if not answer.step.is_yes() or now.is_over(request.need.date, answer.span) { return none }

  if is_expected(db, helper_id, request.need, answer.span) { none } else { answer.span }
}

// Any of that technician's requests counts, since correcting one means posting it again.
fn is_expected(db: State, helper_id: Str, need: Need, span: Span) -> Bool {
  db.requests
    .all_with_key(it => it.helper_day, (need.date, helper_id))
    .values()
    .any(lift => lift.need.requester_id == need.requester_id and lift.need.span.overlaps(span))
}
