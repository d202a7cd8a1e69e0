// When a helper can stay on and what that does, stated about the saved rows. This is never built.
import ../share/clock { Reading, Span }
import ./fit_spec { can_help }
import ./long_lifts { LiftEnd }
import ./request { Event, Need }
import ./state { State }

// It's their own lift, it's under way, and it ends when they were shown. With 10 minutes more, it
// would be within its job and still fit their day.
pub spec fn can_stay_on(db: State, user_id: Str, shown: LiftEnd, now: Reading) -> Bool {
  lift = db.requests.row(shown.id) else return false
  job = db.jobs.row(lift.need.job_id) else return false
  span = lift.need.span
  if span.end + 10 > job.span.end { return false }

  longer = Need { ..lift.need, span: Span { start: span.start, end: span.end + 10 } }
  lift.status == :accepted(user_id)
    and lift.need.date == now.date
    and span.start < now.minute < span.end
    and span.end == shown.minute
    and can_help(db, user_id, shown.id, longer, none)
}

// That lift ends 10 minutes later, its history has one more line, and all else is as it was.
pub spec fn has_stayed_on(
  before: State,
  after: State,
  id: Text,
  user_id: Text,
  at: Moment,
) -> Bool {
  (some(was), some(lift)) = (before.requests.row(id), after.requests.row(id)) else return false
  span = lift.need.span
  identical(after, State { ..before, requests: after.requests })
    and after.requests.differs_only_at(before.requests, id)
    and span.start == was.need.span.start
    and span.end == was.need.span.end + 10
    and lift.need == Need { ..was.need, span }
    and lift.status == was.status
    and lift.history == was.history + [Event { at, actor_id: user_id, step: :stayed_on, span }]
}
