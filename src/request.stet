// A request for a second pair of hands, as it's saved.
import time { Date }
import server/store
import ../share/clock { Reading, Span }
import ./matching { Lift }

pub type Load = Text
  where not it.is_blank() and it.char_count() <= 120,
    "Say what needs lifting, in up to 120 characters."

// What a colleague is asked to agree to. The technician, date and district are the job's. They're
// copied so that a canceled request still makes sense once its job has gone.
pub data Need {
  job_id: Text,
  requester_id: Text,
  date: Date,
  span: Span,
  district_id: Text,
  load: Load,
}

pub fn Need.has_begun(self, now: Reading) -> Bool { @span.start < now.minutes_gone(@date) }
pub fn Need.is_over(self, now: Reading) -> Bool { @span.end <= now.minutes_gone(@date) }

pub fn Need.lift(self, now: Reading) -> Lift {
  Lift { span: @span, district_id: @district_id, minutes_gone: now.minutes_gone(@date) }
}

pub type Status = open | canceled

pub type Step = posted | canceled

pub data Event { at: Moment, actor_id: Text, step: Step }

pub data Request { need: Need, status: Status = :open, history: List<Event> = [] }

// Every change adds to the history, so its length tells whether a screen is out of date.
pub data Version { id: Text, revision: Int }

pub fn Request.version(self, id: Str) -> Version { Version { id, revision: @history.size } }

pub fn Request.after(self, take event: Event, take status: Status) -> Request {
  Request { need: @need, status, history: @history + [event] }
}

pub data RequestIndexes {
  date: store.Index<Date>,
  job: store.Index<Text>,
  district: store.Index<Text>,
}

pub RequestIndexes is store.Indexes<Text, Request> {
  fn add_keys(edit self, _id: Text, request: Request) {
    @date.add(request.need.date)
    @district.add(request.need.district_id)
    if request.status is not :canceled { @job.add(request.need.job_id) }
  }
}
