// A request for a second pair of hands, as it's saved.
import time { Date }
import server/store
import ../share/clock { Reading, Span }
import ./matching { Lift, Stop }
import ./travel { Place }

pub type Load = Text
  where not it.is_blank() and it.char_count() <= 120,
    "Say what needs lifting, in up to 120 characters."

pub type Reason = Text where it.char_count() <= 200, "Keep the reason to 200 characters."

// What a colleague is asked to agree to. The technician, date and district are the job's. They're
// copied so that a canceled request still makes sense once its job has gone.
pub data Need {
  job_id: Text,
  requester_id: Text,
  date: Date,
  span: Span,
  district_id: Text,
  load: Load,
}

pub fn Need.has_begun(self, now: Reading) -> Bool {
  claim result == (@date < now.date or (@date == now.date and @span.start < now.minute))

  now.has_begun(@date, @span)
}

pub fn Need.is_over(self, now: Reading) -> Bool {
  claim result == (@date < now.date or (@date == now.date and @span.end <= now.minute))

  now.is_over(@date, @span)
}

pub fn Need.is_under_way(self, now: Reading) -> Bool { @has_begun(now) and not @is_over(now) }

pub fn Need.place(self) -> Place { Place { district_id: @district_id, job_id: @job_id } }

pub fn Need.lift(self, now: Reading?) -> Lift {
  Lift { span: @span, place: @place(), minutes_gone: now?.minutes_gone(@date) else 0 }
}

// The appointment that it is for whoever accepts it.
pub fn Need.stop(self, request_id: Str) -> Stop {
  Stop { id: request_id, kind: :lift, span: @span, place: @place() }
}

// The texts are a colleague's id.
pub type Status = open | asked(Text) | accepted(Text) | canceled

pub type Step =
  | posted
  | moved
  | asked(helper_id: Text)
  | accepted
  | declined(Reason)
  | backed_out(Reason)
  | released(helper_id: Text)
  | stranded(helper_id: Text)  // They were released because they could no longer get there.
  | canceled
  | running_late(helper_id: Text)  // They were released by a report that a job of theirs overran.
  | stayed_on                      // Its helper made it end later.

// By staying on, a helper agrees to the longer time.
pub fn Step.is_yes(self) -> Bool { self is :accepted | :stayed_on }

fn Step.is_no(self) -> Bool { self is :declined(_) | :backed_out(_) }

// `span` is the lift's time as it was then.
pub data Event { at: Moment, actor_id: Text, step: Step, span: Span }

pub data Request { need: Need, status: Status = :open, history: List<Event> = [] }

// The colleague who is being asked, or has accepted.
pub fn Request.helper_id(self) -> Text? {
  match @status {
    :asked(id) | :accepted(id) => id
    :open | :canceled => none
  }
}

pub fn Request.is_done(self, now: Reading) -> Bool {
  claim result
    == (@status is :accepted(_) and (@need.date, @need.span.end) <= (now.date, now.minute))

  @status is :accepted(_) and @need.is_over(now)
}

pub fn Request.last_answer_by(self, helper_id: Str) -> Event? {
  copy @history.last_where(event => {
    event.actor_id == helper_id and (event.step.is_yes() or event.step.is_no())
  })
}

// The times that they've declined or backed out of, since they last accepted the request.
pub fn Request.times_turned_down_by(self, helper_id: Str) -> List<Span> {
  var times = List<Span>()
  for event in @history {
    if event.actor_id != helper_id { continue }
    if event.step.is_yes() { times.clear() }
    if event.step.is_no() { times.push(event.span) }
  }

  times
}

// Every change adds to the history, so its length tells whether a screen is out of date.
pub data Version { id: Text, revision: Int }

pub fn Request.version(self, id: Str) -> Version { Version { id, revision: @history.size } }

// The request as it is once that step has been taken.
pub fn Request.after(self, step: Step, actor_id: Str, at: Moment) -> Request {
  status: Status = match step {
    :posted
      | :moved
      | :declined(_)
      | :backed_out(_)
      | :released(_)
      | :stranded(_)
      | :running_late(_) => :open
    :asked(helper_id) => :asked(helper_id)
    :accepted => :accepted(actor_id)
    :stayed_on => @status
    :canceled => :canceled
  }

  Request {
    need: @need,
    status,
    history: @history + [Event { at, actor_id, step, span: @need.span }],
  }
}

pub data RequestIndexes {
  day_number: store.Index<Int>,  // A proof can follow a range of numbers, but not one of dates.
  job: store.Index<Text>,
  district: store.Index<Text>,
  helper_day: store.Index<(Date, Text)>,
}

pub RequestIndexes is store.Indexes<Text, Request> {
  fn add_keys(edit self, _id: Text, request: Request) {
    @day_number.add(request.need.date.day_number())
    @district.add(request.need.district_id)
    if request.status is not :canceled { @job.add(request.need.job_id) }
    if request.status is :accepted(helper_id) { @helper_day.add((request.need.date, helper_id)) }
  }
}
