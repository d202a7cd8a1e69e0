// The tests behind `State.rules` and `State.invariants`. Each says whether a change is allowed.
import ./request { Need, Request }
import ./schedule
import ./state { Job, State }

// ## Who may change what

pub fn is_plan_unchanged(before: State, after: State) -> Bool {
  // A new table won't compile until it's listed here, so that it gets a rule.
  State { districts, drives, shifts, jobs, worksheets, zone, names: _, requests: _ } = after
  districts.all_changes(before.districts, (_, _, _) => false)
    and drives.all_changes(before.drives, (_, _, _) => false)
    and shifts.all_changes(before.shifts, (_, _, _) => false)
    and jobs.all_changes(before.jobs, (_, _, _) => false)
    and worksheets.all_changes(before.worksheets, (_, _, _) => false)
    and zone == before.zone
}

pub fn are_requests_own(before: State, after: State, user_id: Str) -> Bool {
  after.requests.all_changes(before.requests, (_, was, now) => {
    (was is none or was?.need.requester_id == user_id) and now?.need.requester_id == user_id
  })
}

// ## How the rows agree

pub fn is_nobody_double_booked(before: State, after: State) -> Bool {
  after.jobs.all_changes(before.jobs, (id, _, changed) => {
    job = changed else return true
    schedule.clash(after, job.technician_id, job.date, job.span, id) is none
  })
}

// This can be broken from either side, by saving a request or by changing its job.
pub fn are_requests_within_jobs(before: State, after: State) -> Bool {
  after.requests.all_changes(before.requests, (_, _, changed) => {
    request = changed else return true
    request.status is :canceled or is_within(request.need, after.jobs.get(request.need.job_id))
  })
    and after.jobs.all_changes(before.jobs, (id, _, job) => {
      after.requests
        .all_with_key(it => it.job, id)
        .values()
        .all(request => is_within(request.need, job))
    })
}

fn is_within(need: Need, its_job: Job?) -> Bool { its_job is some(job) and job.holds(need) }
