// The chart of drive times between districts.
import calls { Edit }
import fields
import server/backend { Now, Staff }
import ./commitments
import ./districts { District }
import ./state { State }
import ./travel

pub type DriveMinutes = travel.DriveMinutes

// `minutes` has the drive to each district, in the order of the rows.
pub data ChartRow { id: Text, name: districts.DistrictName, minutes: List<DriveMinutes?> }

pub ChartRow is fields.Fields

pub data Chart { rows: List<ChartRow>, missing_count: Int }

export query chart(_: Staff, db: State) -> Chart {
  (all, times) = (districts.by_name(db), db.travel())
  rows = all.map(from => ChartRow {
    id: from.id,
    name: from.name,
    minutes: all.map(to => times.between(from.id, to.id)),
  })

  pair_count = all.size * (all.size + 1) / 2
  Chart { rows, missing_count: pair_count - db.drives.size() }
}

// Passing none takes the drive off the chart.
export mutation set(
  _: Staff,
  edit db: State,
  now: Now,
  from: Text,
  to: Text,
  change: Edit<DriveMinutes?>,
) -> DriveMinutes? {
  (_, _) = (districts.name_of(db, from), districts.name_of(db, to))
  key = travel.pair(from, to)
  typed = change.over(db.drives.get(key))
  before = copy db
  if typed is some(minutes) { db.drives.put(key, minutes) } else { db.drives.remove(key) }
  commitments.check_kept(before, db, now)
  typed
}
