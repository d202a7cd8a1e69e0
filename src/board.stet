// The dispatchers' view of everyone's day.
import time { Date }
import extra/text_order
import server/backend { Now, Staff }
import ../share/clock { Reading }
import ./access
import ./districts { District }
import ./itinerary { Itinerary }
import ./jobs { SavedJob }
import ./state { State }

pub data Board {
  date: Date,
  now: Reading,
  lanes: List<Itinerary>,
  jobs: List<SavedJob>,
  districts: List<District>,
}

// A date of none means today.
export query show(staff: Staff, db: State, now: Now, day: Date?) -> Board {
  (viewer, reading) = (access.dispatcher(staff), db.clock(now))
  date = day else reading.date
  var lanes = technicians_on(db, date).map(id => itinerary.of(db, viewer, id, date))
  text_order.sort_by(edit lanes, lane => lane.name)
  Board {
    date,
    now: reading,
    lanes,
    jobs: db.jobs
      .all_with_key(it => it.date, date)
      .keys()
      .map(id => jobs.saved_job(db, viewer, id)),
    districts: districts.by_name(db),
  }
}

// The crew, and anyone who has left it but still has an appointment that day.
fn technicians_on(db: State, date: Date) -> List<Text> {
  var ids = db.shifts.all().keys()
  for job in db.jobs.all_with_key(it => it.date, date).values() {
    if not ids.has(job.technician_id) { ids.push(job.technician_id) }
  }

  ids
}
