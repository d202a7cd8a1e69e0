// The dispatchers' view of everyone's day.
import time { Date }
import extra/text_order
import server/backend { Now, Staff }
import ../share/clock { Reading }
import ./access
import ./districts { District }
import ./itinerary { Itinerary }
import ./jobs { SavedJob }
import ./request { Request }
import ./state { State }
import ./summary { Summary }

pub data Board {
  date: Date,
  now: Reading,
  lanes: List<Itinerary>,
  jobs: List<SavedJob>,
  districts: List<District>,
  requests: List<Summary>,  // Earliest first, without those that were canceled.
}

// A date of none means today.
export query show(staff: Staff, db: State, now: Now, day: Date?) -> Board {
  (viewer, reading) = (access.dispatcher(staff), db.clock(now))
  date = day else reading.date
  var lanes = technicians_on(db, date).map(id => itinerary.of(db, viewer, id, date))
  text_order.sort_by(edit lanes, lane => lane.name)
  Board {
    date,
    now: reading,
    lanes,
    jobs: db.jobs
      .all_with_key(it => it.date, date)
      .keys()
      .map(id => jobs.saved_job(db, viewer, id)),
    districts: districts.by_name(db),
    requests: summary.of_each(db, live_requests(db, date), reading),
  }
}

fn live_requests(db: State, date: Date) -> List<(Text, Request)> {
  db.requests
    .all_with_key(it => it.day_number, date.day_number())
    .to_list()
    .filter(((_, request)) => request.status is not :canceled)
}

// The crew, and anyone who has left it but still has an appointment that day.
fn technicians_on(db: State, date: Date) -> List<Text> {
  var ids = Set.of(db.shifts.all().keys())
  for job in db.jobs.all_with_key(it => it.date, date).values() { ids.add(job.technician_id) }
  for (_, request) in live_requests(db, date) {
    if request.status is :accepted(helper_id) { ids.add(helper_id) }
  }

  for visit in db.visits.all_with_key(it => it.date, date).values() { ids.add(visit.helper_id) }
  ids.into_list()
}
