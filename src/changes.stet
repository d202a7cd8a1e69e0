// Whether a change could have any news for trip_changes.stet or misfits.stet. These read only the
// rows that changed, which spares most changes a look at every lift that's to come.
import ./state { State }

// It changes a drive, a shift or a job, or help that had been accepted.
pub fn could_move_a_trip(before: State, after: State) -> Bool {
  not (after.drives.all_changes(before.drives, (_, _, _) => false)
    and after.shifts.all_changes(before.shifts, (_, _, _) => false)
    and after.jobs.all_changes(before.jobs, (_, _, _) => false)
    and after.requests.all_old_rows(before.requests, was => was.status is not :accepted(_)))
}

// Two more kinds of change matter to a question that's waiting. A new time zone can make it too
// late to set out, though no time to leave moves on the firm's clock. And accepting a lift can take
// the gap, though it moves only the trips of whoever accepts, who needs no mail about that.
pub fn could_change_a_fit(before: State, after: State) -> Bool {
  could_move_a_trip(before, after) or after.zone != before.zone or accepts_a_lift(before, after)
}

fn accepts_a_lift(before: State, after: State) -> Bool {
  not after.requests.all_changes(
    before.requests,
    (_, _, request) => request?.status is not some(:accepted(_)),
  )
}
