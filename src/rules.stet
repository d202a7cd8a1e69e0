// The tests behind `State.rules` and `State.invariants`. Each says whether a change is allowed.
import time { Date }
import ../share/clock { Reading }
import ./commitments_spec
import ./fit_spec
import ./reports_proofs
import ./request { Need, Request }
import ./schedule
import ./schedule_spec { are_lifts_within_jobs, has_no_double_booking }
import ./state { Job, State }
import ./visits { Visit }
import ./visits_spec

// ## Who may change what

// The plan is the districts, drives, shifts, jobs and time zone. Nothing in it has changed but the
// times of jobs, and `are_jobs_only_reported` says how those may.
pub fn is_plan_at_most_retimed(before: State, after: State) -> Bool {
  // A new table won't compile until it's listed here, so that it gets a rule.
  State { districts, drives, shifts, jobs, worksheets, zone, names: _, requests: _, visits: _ } =
    after
  districts.all_changes(before.districts, (_, _, _) => false)
    and drives.all_changes(before.drives, (_, _, _) => false)
    and shifts.all_changes(before.shifts, (_, _, _) => false)
    and jobs.all_changes(before.jobs, (_, old_row, new_row) => {
      (some(was), some(job)) = (old_row, new_row) else return false
      job == Job { ..was, span: job.span, booked: job.booked }
    })
    and worksheets.all_changes(before.worksheets, (_, _, _) => false)
    and zone == before.zone
}

// Each job that has changed is one of the user's own today, and still has its booked times.
pub fn are_jobs_only_reported(before: State, after: State, user_id: Str, now: Reading) -> Bool {
  claim if reports_proofs.is_own_report(before, after, user_id, now) { result }

  after.jobs.all_changes(before.jobs, (_, old_row, new_row) => {
    (some(was), some(job)) = (old_row, new_row) else return false
    was.technician_id == user_id
      and was.date == now.date
      and job.as_booked() == was.as_booked()
      and (has_new_end(was, job, now) or is_pushed(before, after, was, job))
  })
}

fn has_new_end(was: Job, job: Job, now: Reading) -> Bool {
  job.span.start == was.span.start and job.span.start < now.minute <= job.span.end
}

// It keeps its length, and starts just as its technician can get there from a job that now ends
// later.
fn is_pushed(before: State, after: State, was: Job, job: Job) -> Bool {
  claim if reports_proofs.is_pushed(before, after, was, job) { result }

  day = after.jobs.all_with_key(it => it.day, (was.date, was.technician_id)).to_list()
  job.span.start > was.span.start
    and job.span.minutes() == was.span.minutes()
    and day.any(((id, previous)) => {
      drive = after.travel().between(previous.district_id, job.district_id) else 0
      previous.span.end + drive == job.span.start
        and before.jobs.get(id) is some(earlier)
        and earlier.span.end < previous.span.end
        and earlier.span.start <= was.span.start
    })
}

// Others can answer a request, which leaves it accepted or open, but can't change what it asks.
// `is_help_only_stayed_on` says how a helper may change a lift that they keep.
pub fn are_requests_own(before: State, after: State, user_id: Str) -> Bool {
  after.requests.all_changes(before.requests, (_, old_row, new_row) => {
    request = new_row else return false
    was = old_row else return request.need.requester_id == user_id
    (was.need.requester_id == user_id and request.need.requester_id == user_id)
      or (request.need == was.need
        and was.helper_id() is not none
        and request.status is :open | :accepted(_))
      or (was.status == :accepted(user_id) and request.status == was.status)
  })
}

// Only its technician or its helper can end a question or accepted help. The exception is a lift
// that the helper could only reach by way of one that the user has called off.
pub fn are_strangers_kept_out(before: State, after: State, user_id: Str) -> Bool {
  after.requests.all_changes(before.requests, (id, old_row, _) => {
    was = old_row else return true
    was.need.requester_id == user_id
      or was.helper_id() == user_id
      or is_knock_on(before, after, id, user_id)
  })
}

// One release can lead to another, and it's only the last that's sure not to fit afterward.
fn is_knock_on(before: State, after: State, id: Str, user_id: Str) -> Bool {
  claim if commitments_spec.is_knock_on(before, after, id, user_id) { result }

  was = before.requests.get(id) else return false
  :accepted(helper_id) = was.status else return false
  ended = ended_lifts(before, after, helper_id, was.need.date)
  after.requests.get(id)?.status == some(:open)
    and ended.any(((_, lift)) => lift.need.requester_id == user_id)
    and has_an_unreachable_lift(after, helper_id, ended)
}

fn has_an_unreachable_lift(db: State, helper_id: Str, lifts: [(Text, Request)]) -> Bool {
  claim result or every lift in lifts { fit_spec.would_have_fitted(db, helper_id, lift.1.need) }

  lifts.any(((_, lift)) => not schedule.would_have_fitted(db, helper_id, lift.need))
}

fn ended_lifts(before: State, after: State, helper_id: Str, date: Date) -> List<(Text, Request)> {
  claim every id: Text {
    if before.requests.row(id) is some(lift)
        and commitments_spec.has_ended(before, after, id, helper_id, date) {
      result.has((id, lift))
    }
  }

  lifts = before.requests.all_with_key(it => it.helper_day, (date, helper_id)).to_list()
  lifts.filter(((id, lift)) => after.requests.get(id)?.status != lift.status)
}

pub fn is_help_willing(before: State, after: State, user_id: Str) -> Bool {
  after.requests.all_changes(before.requests, (_, old_row, new_row) => {
    request = new_row else return true
    :accepted(helper_id) = request.status else return true
    was = old_row else return false
    if was.status == :accepted(helper_id) {
      return was.need == request.need or helper_id == user_id
    }

    was.status == :asked(helper_id) and helper_id == user_id and was.need == request.need
  })
}

// Help that stays accepted is as it was, unless all that has changed is that its helper stayed on.
pub fn is_help_only_stayed_on(before: State, after: State, user_id: Str, now: Reading) -> Bool {
  after.requests.all_changes(before.requests, (id, old_row, new_row) => {
    (some(was), some(request)) = (old_row, new_row) else return true
    was.status is not :accepted(_)
      or request.status is not :accepted(_)
      or request.need == was.need
      or (has_stayed_on(was, request, user_id, now)
        and after.requests.all_changes(before.requests, (other_id, _, _) => other_id == id)
        and after.jobs.all_changes(before.jobs, (_, _, _) => false))
  })
}

fn has_stayed_on(was: Request, request: Request, user_id: Str, now: Reading) -> Bool {
  (span, longer) = (was.need.span, request.need.span)
  was.status == :accepted(user_id)
    and was.need.date == now.date
    and span.start < now.minute < span.end
    and longer.start == span.start
    and longer.end == span.end + 10
    and request.need == Need { ..was.need, span: longer }
}

// Otherwise a colleague could accept a time or a place that they were never asked about.
pub fn are_questions_unchanged(before: State, after: State) -> Bool {
  after.requests.all_changes(before.requests, (_, old_row, new_row) => {
    (some(was), some(request)) = (old_row, new_row) else return true
    was.status is not :asked(_) or request.status != was.status or request.need == was.need
  })
}

// ## What a helper can be relied on for

// This goes by the day as it was. `is_nobody_stranded` covers whatever else the change does to it.
pub fn does_new_help_fit(before: State, after: State, now: Reading) -> Bool {
  after.requests.all_changes(before.requests, (id, old_row, new_row) => {
    request = new_row else return true
    :accepted(helper_id) = request.status else return true
    old_row?.status == request.status
      or schedule.fit(before, helper_id, id, request.need, now) is :fits(_)
  })
}

// Setting the clock back can bring up help that was over, and that the chart has changed under.
// That mustn't stop every other change, so only what this change strands counts. This finds the
// lifts for itself, so that a slip in commitments.stet can't blind it too.
pub fn is_nobody_stranded(before: State, after: State, now: Reading) -> Bool {
  after.requests
    .all_by(it => it.day_number)
    .from(now.date.day_number())
    .to_list()
    .all(((id, request)) => {
      request.is_done(now) or not is_stranded(after, id, none) or is_stranded(before, id, none)
    })
}

// The clock only matters to today's lifts. A stop that's called off doesn't count, since its helper
// may be there already, and can go on from it as they had meant to.
pub fn is_time_left_to_set_out(before: State, after: State, now: Reading) -> Bool {
  plans_nothing_new(before, after)
    or after.requests.all_with_key(it => it.day_number, now.date.day_number()).keys().all(id => {
      not is_stranded(after, id, now)
        or is_stranded(before, id, now)
        or is_helpers_plan_the_same(before, after, id)
    })
}

fn plans_nothing_new(before: State, after: State) -> Bool {
  has_no_new_shift_or_drive(before, after)
    and after.jobs.all_changes(before.jobs, (_, _, job) => job is none)
}

// A report changes its technician's jobs. To any other helper, it can only call something off.
fn is_helpers_plan_the_same(before: State, after: State, request_id: Str) -> Bool {
  helper_id = after.requests.get(request_id)?.helper_id() else return false
  has_no_new_shift_or_drive(before, after)
    and after.jobs.all_changes(before.jobs, (_, was, job) => {
      job is none or (job?.technician_id != helper_id and was?.technician_id != helper_id)
    })
}

fn has_no_new_shift_or_drive(before: State, after: State) -> Bool {
  after.shifts.all_changes(before.shifts, (_, _, shift) => shift is none)
    and after.drives.all_changes(before.drives, (_, _, _) => false)
}

fn is_stranded(db: State, id: Str, now: Reading?) -> Bool {
  request = db.requests.get(id) else return false
  :accepted(helper_id) = request.status else return false
  schedule.fit(db, helper_id, id, request.need, now) is :blocked(_)
}

// A change that removes a job leaves each lift that's under way with its helper, unless that lift's
// own job has gone.
pub fn do_deletions_spare_lifts(before: State, after: State, now: Reading) -> Bool {
  after.jobs.all_changes(before.jobs, (_, _, job) => job is not none)
    or after.requests.all_changes(before.requests, (_, old_row, new_row) => {
      was = old_row else return true
      not (was.status is :accepted(_)
          and was.need.date == now.date
          and was.need.span.start < now.minute < was.need.span.end)
        or new_row?.status == was.status
        or not after.jobs.has(was.need.job_id)
    })
}

pub fn is_nobody_sent_to_leavers(before: State, after: State, now: Reading) -> Bool {
  after.shifts.all_changes(
    before.shifts,
    (id, _, shift) => shift is not none or is_nobody_sent_to(after, id, now),
  )
}

fn is_nobody_sent_to(db: State, person_id: Str, now: Reading) -> Bool {
  claim result == commitments_spec.is_nobody_sent_to(db, person_id, now)

  db.requests
    .all_by(it => it.day_number)
    .from(now.date.day_number())
    .to_list()
    .all(((_, request)) => {
      request.need.requester_id != person_id
        or request.helper_id() is none
        or request.need.is_over(now)
    })
}

pub fn are_questions_for_the_crew(before: State, after: State) -> Bool {
  after.requests.all_changes(before.requests, (_, _, new_row) => {
    request = new_row else return true
    request.status is not :asked(_) or after.shifts.has(request.need.requester_id)
  })
}

// ## What stays on the record

pub fn is_given_help_kept(before: State, after: State, now: Reading) -> Bool {
  after.requests.all_old_rows(before.requests, request => not request.is_done(now))
}

// Each lift that's cut short leaves its visit. Nothing else adds one, and none is ever changed.
pub fn are_worked_minutes_kept(before: State, after: State, now: Reading) -> Bool {
  claim if visits_spec.keeps_worked_minutes(before, after, now) { result }

  after.requests.all_changes(before.requests, (id, old_row, new_row) => {
    was = old_row else return true
    visit = visits.so_far(was, now) else return true
    new_row?.status == was.status or after.visits.get((id, was.history.size)) == visit
  })
    and after.visits.all_changes(before.visits, (key, old_row, new_row) => {
      was = before.requests.get(key.0) else return false
      old_row is none
        and key.1 == was.history.size
        and new_row == visits.so_far(was, now)
        and after.requests.get(key.0)?.status != was.status
    })
}

pub fn is_past_unchanged(before: State, after: State, now: Reading) -> Bool {
  claim if reports_proofs.leaves_the_past(before, after, now) { result }

  after.jobs.all_old_rows(before.jobs, job => job.date >= now.date)
    and after.jobs.all_new_values(before.jobs, job => job.date, date => date >= now.date)
    and after.requests.all_old_rows(before.requests, request => request.need.date >= now.date)
    and after.requests.all_new_values(
      before.requests,
      request => request.need.date,
      date => date >= now.date,
    )
}

// ## How the rows agree

// This reads only the rows that changed, since any new clash involves one of those.
pub fn is_nobody_double_booked(before: State, after: State) -> Bool {
  claim if has_no_double_booking(after) { result }

  after.jobs.all_changes(before.jobs, (id, _, job) => is_job_apart(after, id, job))
    and after.requests.all_changes(
      before.requests,
      (id, _, request) => is_help_apart(after, id, request),
    )
    and after.visits.all_changes(
      before.visits,
      (key, _, visit) => is_visit_apart(after, key, visit),
    )
}

// This reads every row, for a release that starts on rows that another has saved.
pub fn are_all_apart(db: State) -> Bool {
  claim result == has_no_double_booking(db)

  db.jobs.all().to_list().all(((id, job)) => is_job_apart(db, id, job))
    and db.requests.all().to_list().all(((id, request)) => is_help_apart(db, id, request))
    and db.visits.all().to_list().all(((key, visit)) => is_visit_apart(db, key, visit))
}

fn is_job_apart(db: State, id: Str, row: Job?) -> Bool {
  job = row else return true
  schedule.clash(db, job.technician_id, job.date, job.stop(id)) is none
}

fn is_help_apart(db: State, id: Str, row: Request?) -> Bool {
  request = row else return true
  :accepted(helper_id) = request.status else return true
  schedule.clash(db, helper_id, request.need.date, request.need.stop(id)) is none
}

fn is_visit_apart(db: State, key: visits.VisitKey, row: Visit?) -> Bool {
  visit = row else return true
  schedule.clash(db, visit.helper_id, visit.need.date, visit.stop(key)) is none
}

// This can be broken from either side, by saving a request or by changing its job.
pub fn are_requests_within_jobs(before: State, after: State) -> Bool {
  after.requests.all_changes(before.requests, (_, _, changed) => {
    request = changed else return true
    request.status is :canceled or is_within(request.need, after.jobs.get(request.need.job_id))
  })
    and after.jobs.all_changes(before.jobs, (id, _, job) => {
      after.requests
        .all_with_key(it => it.job, id)
        .values()
        .all(request => is_within(request.need, job))
    })
}

pub fn are_all_within_jobs(db: State) -> Bool {
  claim result == are_lifts_within_jobs(db)

  db.requests.all().values().all(request => {
    request.status is :canceled or is_within(request.need, db.jobs.get(request.need.job_id))
  })
}

fn is_within(need: Need, its_job: Job?) -> Bool { its_job is some(job) and job.holds(need) }

// A worksheet's owner can read it, so that has to change whenever the job's technician does.
pub fn do_worksheets_follow_jobs(before: State, after: State) -> Bool {
  after.jobs.all_changes(before.jobs, (id, was, job) => {
    was?.technician_id == job?.technician_id or has_its_worksheet(after, id)
  }) and after.worksheets.all_changes(before.worksheets, (id, _, _) => has_its_worksheet(after, id))
}

fn has_its_worksheet(db: State, job_id: Str) -> Bool {
  db.worksheets.get(job_id)?.owner == db.jobs.get(job_id)?.technician_id
}
