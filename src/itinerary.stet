// One technician's day as it's shown, with the drive that leads to each appointment.
import time { Date }
import ../share/clock { Span }
import ./access { Viewer }
import ./account
import ./matching { Stop, StopKind }
import ./matching_spec
import ./schedule { Approach }
import ./state { State }
import ./travel { Place }

pub data Entry {
  id: Text,
  kind: StopKind,
  span: Span,
  booked: Span?,  // A job's booked times, if reports have changed them.
  district: Text,
  title: Text,
  address: Text,
  notes: Text,
  is_from_same_job: Bool,  // The stop before was at the same job, so the drive is 0.
  drive: Int?,  // From the stop before, or else from their base. It's none if that isn't known.
  leave_by: Int,  // When to set out on that drive.
  minutes_short: Int,  // How much longer that drive is than the gap before this.
}

// `hours` is none on a day off, and `base` is none for someone who isn't on the crew.
pub data Itinerary {
  key technician_id: Text,
  name: Text,
  hours: Span?,
  base: Text?,
  entries: List<Entry>,
}

pub fn of(db: State, viewer: Viewer, technician_id: Str, date: Date) -> Itinerary {
  spec stops = schedule.stops(db, technician_id, date)
  claim result.technician_id == technician_id
  claim result.entries.size == stops.size and every i, entry in result.entries {
    is_entry_for(entry, db, stops[i], stops.get(i - 1), db.shifts.row(technician_id)?.base_id)
  }

  day = schedule.workday(db, technician_id, date)
  base_id = db.shifts.get(technician_id)?.base_id
  var entries = List<Entry>()
  for i, stop in day.stops {
    entries.push(entry_for(db, viewer, stop, day.stops.get(i - 1), base_id))
  }

  Itinerary {
    technician_id,
    name: account.name_of(db, technician_id),
    hours: day.duty?.hours,
    base: base_id.map(id => db.district_name(id)),
    entries,
  }
}

fn entry_for(db: State, viewer: Viewer, stop: Stop, previous: Stop?, base_id: Str?) -> Entry {
  claim is_entry_for(result, db, stop, previous, base_id)

  Approach { is_from_same_job, drive, leave_by } =
    schedule.approach(db, previous, base_id, stop.place, stop.span.start)
  arrival = if previous is some(earlier) { earlier.span.end + (drive else 0) } else { 0 }
  Description { title, address, notes } = describe(db, viewer, stop)
  Entry {
    id: stop.id,
    kind: stop.kind,
    span: stop.span,
    booked: if stop.kind is :job { db.jobs.get(stop.id)?.booked } else { none },
    district: db.district_name(stop.place.district_id),
    title,
    address,
    notes,
    is_from_same_job,
    drive,
    leave_by: leave_by else stop.span.start,
    minutes_short: max(0, arrival - stop.span.start),
  }
}

data Description { title: Text, address: Text = "", notes: Text = "" }

fn describe(db: State, viewer: Viewer, stop: Stop) -> Description {
  // The helper has no more business there, and the job may have been deleted.
  if stop.kind is :visit(revision) {
    visit = db.visits.get((stop.id, revision)) else panic("a day's stops are saved rows")
    return Description { title: "Helped {account.name_of(db, visit.need.requester_id)}, cut short" }
  }

  need = if stop.kind is :lift { db.requests.get(stop.id)?.need } else { none }
  sheet = access.worksheet(db, viewer, need?.job_id else stop.id)
    else panic("a day is shown only to those who may see it")
  Description {
    title: if need is some(lift) {
      "Help {account.name_of(db, lift.requester_id)}: {lift.load}"
    } else {
      sheet.title
    },
    address: sheet.address,
    notes: sheet.notes,
  }
}

// Someone who sets out from their last stop at `leave_by` gets there just on time. Nobody sets out
// before midnight.
spec fn is_entry_for(entry: Entry, db: State, stop: Stop, previous: Stop?, base_id: Str?) -> Bool {
  (entry.id == stop.id and entry.kind == stop.kind and entry.span == stop.span)
    and entry.booked == (if stop.kind is :job { db.jobs.row(stop.id)?.booked } else { none })
    and db.districts.row(stop.place.district_id) == entry.district
    and entry.is_from_same_job
      == (previous is some(last) and matching_spec.are_at_same_job(last.place, stop.place))
    and (if previous is some(last) {
      entry.drive == matching_spec.drive_time(last.place, stop.place, db.travel())
    } else if base_id is some(base) {
      entry.drive == db.travel().between(base, stop.place.district_id)
    } else {
      entry.drive is none
    })
    and if entry.drive is some(drive) {
      entry.leave_by + drive == max(stop.span.start, drive)
        and entry.minutes_short
          == if previous is some(last) {
            max(0, last.span.end + drive - stop.span.start)
          } else {
            0
          }
    }
}
