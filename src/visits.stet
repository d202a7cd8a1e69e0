// What's left of a lift whose helper was let go after it had begun.
import time { Date }
import server/store
import ../share/clock { Reading, Span }
import ./matching { Stop }
import ./request { Need, Request }

// `need` is the lift as it was then, and ends at the minute when it was called off.
pub data Visit { helper_id: Text, need: Need }

// The request's id, and its revision when it was called off. That can happen to it more than once.
pub type VisitKey = (Text, Int)

// What would stay in the helper's day if the request were called off now.
pub fn so_far(request: Request, now: Reading) -> Visit? {
  spec need = request.need
  claim match result {
    some(visit) => request.status == :accepted(visit.helper_id)
      and need.date == now.date
      and now.minute < need.span.end
      and visit.need.span.start == need.span.start
      and visit.need.span.end == now.minute
      and Need { ..visit.need, span: need.span } == need
    none => not (request.status is :accepted(_)
      and need.date == now.date
      and need.span.start < now.minute < need.span.end)
  }

  :accepted(helper_id) = request.status else return none
  if not request.need.is_under_way(now) { return none }
  worked = Span { start: request.need.span.start, end: now.minute }
  Visit { helper_id, need: Need { ..request.need, span: worked } }
}

pub fn Visit.stop(self, key: VisitKey) -> Stop {
  Stop { id: key.0, kind: :visit(key.1), span: @need.span, place: @need.place() }
}

pub data VisitIndexes {
  date: store.Index<Date>,
  helper_day: store.Index<(Date, Text)>,
  district: store.Index<Text>,
}

pub VisitIndexes is store.Indexes<VisitKey, Visit> {
  fn add_keys(edit self, _key: VisitKey, visit: Visit) {
    @date.add(visit.need.date)
    @helper_day.add((visit.need.date, visit.helper_id))
    @district.add(visit.need.district_id)
  }
}
