// What a technician does with their own requests. A dispatcher can do the same for them.
import calls { Seen }
import time { Date, TimeOfDay }
import server/backend { Tx, User }
import ../share/clock { Reading, Span }
import ./access
import ./request { Event, Need, Request, Version }
import ./state { Job, State }

pub type Load = request.Load
pub type LiftMinutes = Int where 1 <= it < 1440, "Say how many minutes it will take."

export mutation post(
  user: User,
  edit db: State,
  edit tx: Tx,
  job_id: Text,
  load: Load,
  starts: TimeOfDay,
  minutes: LiftMinutes,
) -> Text {
  job = access.own_job(db, access.viewer(user), job_id)
  span = span_in(job, db.clock(tx.now), starts, minutes)
  need = Need {
    job_id,
    requester_id: job.technician_id,
    date: job.date,
    span,
    district_id: job.district_id,
    load,
  }

  id = tx.new_id()
  db.requests.insert(id, Request {
    need,
    history: [Event { at: tx.now, actor_id: tx.user_id, step: :posted }],
  })

  id
}

fn span_in(job: Job, now: Reading, starts: TimeOfDay, minutes: LiftMinutes) -> Span {
  start = clock.minute_of(starts)
  if start < now.minutes_gone(job.date) {
    fail calls.invalid("That time has already passed.", field: "starts")
  }

  if clock.span(start, start + minutes) is some(span) and job.span.covers(span) { return span }
  fail calls.invalid(
    "The lift has to be during the job, which is {job.span.text()}.",
    field: "starts",
  )
}

export mutation cancel(user: User, edit db: State, edit tx: Tx, seen: Seen<Version>) {
  id = seen.value.id
  saved = access.own_request(db, access.viewer(user), id)
  if saved.status is :canceled { return }
  check_can_change(saved, db.clock(tx.now))
  seen.check_unchanged(saved.version(id))
  db.requests.put(
    id,
    saved.after(Event { at: tx.now, actor_id: tx.user_id, step: :canceled }, :canceled),
  )
}

fn check_can_change(saved: Request, now: Reading) {
  if saved.status is :canceled { fail calls.invalid("That request has been canceled.") }
  if saved.need.date < now.date {
    fail calls.invalid("That day has passed, so it can't be changed.")
  }
}
