// One technician's day as it's shown, with the drive that leads to each appointment.
import time { Date }
import ../share/clock { Span }
import ./access { Viewer }
import ./account
import ./matching { Stop }
import ./schedule
import ./state { State }

pub data Entry {
  key id: Text,
  is_help: Bool,
  span: Span,
  district: Text,
  title: Text,
  address: Text,
  notes: Text,
  drive: Int?,  // From the stop before, or else from their base. It's none if that isn't known.
  minutes_short: Int,  // How much longer that drive is than the gap before this.
}

// `hours` is none on a day off, and `base` is none for someone who isn't on the crew.
pub data Itinerary {
  key technician_id: Text,
  name: Text,
  hours: Span?,
  base: Text?,
  entries: List<Entry>,
}

pub fn of(db: State, viewer: Viewer, technician_id: Str, date: Date) -> Itinerary {
  day = schedule.workday(db, technician_id, date)
  base_id = db.shifts.get(technician_id)?.base_id
  var entries = List<Entry>()
  for i, stop in day.stops {
    entries.push(entry_for(db, viewer, stop, day.stops.get(i - 1), base_id))
  }

  Itinerary {
    technician_id,
    name: account.name_of(db, technician_id),
    hours: day.duty?.hours,
    base: base_id.map(id => db.district_name(id)),
    entries,
  }
}

fn entry_for(db: State, viewer: Viewer, stop: Stop, previous: Stop?, base_id: Str?) -> Entry {
  from = if previous is some(earlier) { some(earlier.district_id[..]) } else { base_id }
  drive = if from is some(id) { db.travel().between(id, stop.district_id) } else { none }
  arrival = if previous is some(earlier) { earlier.span.end + (drive else 0) } else { 0 }
  need = if stop.is_help { db.requests.get(stop.id)?.need } else { none }
  sheet = access.worksheet(db, viewer, need?.job_id else stop.id)
    else panic("a day is shown only to those who may see it")
  Entry {
    id: stop.id,
    is_help: stop.is_help,
    span: stop.span,
    district: db.district_name(stop.district_id),
    title: if need is some(lift) {
      "Help {account.name_of(db, lift.requester_id)}: {lift.load}"
    } else {
      sheet.title
    },
    address: sheet.address,
    notes: sheet.notes,
    drive,
    minutes_short: max(0, arrival - stop.span.start),
  }
}
