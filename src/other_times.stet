// Looks for a time, during the same job, at which a lift would be easier to cover.
import ../share/clock { Span }
import ./matching { Lift, Match, Workday }
import ./travel { Travel }

const step_minutes = 5

// A smaller saving isn't worth moving a lift for.
const least_saving = 5

// A suggestion allows this long for asking and answering, before the helper has to set out.
const minutes_to_agree = 5

pub data OtherTime { span: Span, best: Match }

// Gives the nearest earlier time and the nearest later one that do better than the lift's own. If
// nobody fits that, any time at which someone does is better.
pub fn find(days: [Workday], lift: Lift, job: Span, travel: Travel) -> List<OtherTime> {
  to_beat = matching.rank(days, lift, travel).first()?.detour.extra()
  var better = List<OtherTime>()
  for step in job.start.ceil_div(step_minutes)..=job.end / step_minutes {
    start = step * step_minutes
    span = clock.span(start, start + lift.span.minutes()) else break
    if not job.covers(span) { break }
    moved = Lift { ..lift, span, minutes_gone: lift.minutes_gone + minutes_to_agree }
    matches = matching.rank(days, moved, travel)
    best = matches.first() else continue
    if to_beat is some(extra) and best.detour.extra() > extra - least_saving { continue }
    better.push(OtherTime { span, best })
  }

  earlier = better.last_where(other => other.span.start < lift.span.start)
  later = better.first_where(other => other.span.start > lift.span.start)
  [copy earlier, copy later].filter_map(other => copy other)
}
