// The appointments that a dispatcher books.
import calls { Edit, Seen }
import time { Date, TimeOfDay }
import server/backend { Staff, Tx }
import server/private_rows { Private }
import ../share/clock
import ./access { Viewer }
import ./account
import ./commitments
import ./commitments_spec { leaves_time_to_set_out, strands_nobody }
import ./crew
import ./districts
import ./firm_clock
import ./request { Request, Version }
import ./schedule
import ./schedule_spec { are_lifts_within_jobs, has_no_double_booking }
import ./state { Address, Job, JobNotes, JobTitle, State, Worksheet }
import ./steps
import ./trip_changes
import ./visits_spec { only_cuts_short }

pub data JobForm {
  title: JobTitle,
  technician_id: Text,
  district_id: Text,
  date: Date,
  starts: TimeOfDay,
  ends: TimeOfDay,
  address: Address = "",
  notes: JobNotes = "",
}

// Its requests are here because deleting it cancels them.
pub data SavedJob { key id: Text, form: JobForm, requests: List<Version> = [] }

pub fn saved_job(db: State, viewer: Viewer, id: Str) -> SavedJob {
  job = db.jobs.get(id) else fail calls.not_found("That job has been deleted.")
  sheet = access.worksheet(db, viewer, id) else fail calls.not_found()
  form = JobForm {
    title: sheet.title,
    technician_id: job.technician_id,
    district_id: job.district_id,
    date: job.date,
    starts: clock.time_of(job.span.start),
    ends: clock.time_of(job.span.end),
    address: sheet.address,
    notes: sheet.notes,
  }

  requests = db.requests.all_with_key(it => it.job, id).map(row => row.value().version(row.key()))
  SavedJob { id, form, requests }
}

export mutation add(_: Staff, edit db: State, edit tx: Tx, form: JobForm) -> Text {
  id = tx.new_id()
  if db.jobs.has(id) { panic("a new id isn't in use") }
  save(edit db, tx.now, id, form)
  id
}

export mutation change(
  staff: Staff,
  edit db: State,
  edit tx: Tx,
  id: Text,
  typed: Edit<JobForm>,
) -> JobForm {
  viewer = access.dispatcher(staff)
  saved = saved_job(db, viewer, id)
  firm_clock.check_not_past(saved.form.date, db.clock(tx.now))
  form = typed.over(saved.form)
  save(edit db, tx.now, id, form)
  if form.address != saved.form.address { trip_changes.mail_new_address(db, edit tx, id) }
  saved_job(db, viewer, id).form
}

export mutation delete(staff: Staff, edit db: State, edit tx: Tx, seen: Seen<SavedJob>) {
  id = seen.value.id
  if not db.jobs.has(id) { return }
  saved = saved_job(db, access.dispatcher(staff), id)
  seen.check_unchanged(saved)
  firm_clock.check_not_past(saved.form.date, db.clock(tx.now))
  before = copy db
  standing = db.requests.all_with_key(it => it.job, id).to_list()
  for done, (request_id, request) in standing {
    invariant every other_id: Text {
      identical(db.requests.row(other_id), before.requests.row(other_id))
        or (before.requests.row(other_id) is some(was)
          and was.need.job_id == id
          and was.status is not :canceled
          and not was.is_done(before.clock(tx.now))
          and db.requests.row(other_id) is some(now)
          and now.status is :canceled
          and now.need == was.need)
    }

    invariant only_cuts_short(before, db, before.clock(tx.now))
    invariant every i in 0..done { db.requests.row(standing[i].0)?.status == some(:canceled) }

    check_not_done(db, tx.now, request)
    steps.record(edit db, edit tx, request_id, request, :canceled)
  }

  db.jobs.remove(id)
  db.worksheets.remove(id)
  prove only_cuts_short(before, db, before.clock(tx.now))
  prove if are_lifts_within_jobs(before) { are_lifts_within_jobs(db) }
  commitments.release_stranded(before, edit db, edit tx)
  commitments.check_none_sent_away(before, db, id, before.clock(tx.now))
}

fn save(edit db: State, now: Moment, id: Str, form: JobForm) {
  claim if succeeds and are_lifts_within_jobs(old db) { are_lifts_within_jobs(db) }
  claim if succeeds and has_no_double_booking(old db) {
    has_no_double_booking(db)
      and strands_nobody(old db, db, db.clock(now))
      and leaves_time_to_set_out(old db, db, db.clock(now))
  }

  JobForm { title, technician_id, district_id, date, starts, ends, address, notes } = form
  span = crew.span_between(starts, ends)
  booked = if db.jobs.get(id) is some(was) and was.date == date and was.span == span {
    was.booked
  } else {
    none
  }

  job = Job { technician_id, date, span, district_id, booked }
  firm_clock.check_not_past(date, db.clock(now))
  _ = districts.name_of(db, district_id)
  check_is_on_crew(db, id, technician_id)
  check_keeps_requests(db, now, id, job)
  check_is_free(db, id, job)
  before = copy db
  db.jobs.put(id, job)
  db.worksheets.put(id, Private(technician_id, Worksheet { title, address, notes }))
  commitments.check_kept(before, db, now)
}

// Someone who has left the crew keeps the jobs that they have, but gets no more.
fn check_is_on_crew(db: State, id: Str, technician_id: Str) {
  if db.shifts.has(technician_id) or db.jobs.get(id)?.technician_id == technician_id { return }
  fail calls.invalid("That person isn't on the crew. Give them a shift first.")
}

fn check_not_done(db: State, now: Moment, request: Request) {
  if request.is_done(db.clock(now)) {
    fail calls.invalid(
      "This job had a hand at {request.need.span.text()}, which stays on the record."
    )
  }
}

fn check_keeps_requests(db: State, now: Moment, id: Str, job: Job) {
  claim succeeds == every request_id: Text {
    if db.requests.row(request_id) is some(request) and request.need.job_id == id {
      request.status is :canceled or job.holds(request.need)
    }
  }

  for request in db.requests.all_with_key(it => it.job, id).values() {
    if job.holds(request.need) { continue }
    check_not_done(db, now, request)
    (name, hours) = (account.name_of(db, request.need.requester_id), request.need.span.text())
    fail calls.invalid(
      "{name} has asked for a hand on this job at {hours}. Cancel that request first."
    )
  }
}

fn check_is_free(db: State, id: Str, job: Job) {
  other = schedule.clash(db, job.technician_id, job.date, job.stop(id)) else return
  name = account.name_of(db, job.technician_id)
  hours = other.span.text()
  fail calls.invalid(match other.kind {
    :job => "{name} already has a job at {hours}."
    :lift => "{name} is lending a hand at {hours}. Release them first, or pick another time."
    :visit(_) => "{name} lent a hand at {hours}, which stays on the record. Pick another time."
  })
}
