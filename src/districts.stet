// The districts that the firm covers.
import calls { Edit }
import unicode
import extra/text_order
import server/backend { Staff, Tx }
import ../share/clock { Reading }
import ./commitments_proofs
import ./commitments_spec { is_stranded }
import ./state { State }

pub type DistrictName = state.DistrictName
pub data District { key id: Text, name: DistrictName }

pub fn by_name(db: State) -> List<District> {
  var districts = db.districts.all().map(row => District { id: row.key(), name: row.value() })
  text_order.sort_by(edit districts, district => district.name)
  districts
}

// Refuses the call if another dispatcher has removed the district.
pub fn name_of(db: State, id: Str) -> DistrictName {
  db.districts.get(id) else fail calls.invalid("That district has been removed.")
}

export query list(_: Staff, db: State) -> List<District> { by_name(db) }

export mutation add(_: Staff, edit db: State, edit tx: Tx, name: DistrictName) -> Text {
  id = tx.new_id()
  check_name_is_free(db, id, name)
  db.districts.insert(id, name)
  id
}

export mutation rename(
  _: Staff,
  edit db: State,
  id: Text,
  change: Edit<DistrictName>,
) -> DistrictName {
  name = change.over(name_of(db, id))
  check_name_is_free(db, id, name)
  db.districts.put(id, name)
  name
}

export mutation remove(_: Staff, edit db: State, id: Text) {
  name = db.districts.get(id) else return
  if db.shifts.all().values().any(shift => shift.base_id == id) {
    fail calls.invalid("{name} can't be removed, because a shift starts there.")
  }

  if db.jobs.count_by(it => it.district, id) > 0
      or db.requests.count_by(it => it.district, id) > 0
      or db.visits.count_by(it => it.district, id) > 0 {
    fail calls.invalid("{name} can't be removed, because it has had jobs booked in it.")
  }

  for pair in db.drives.all().keys() {
    invariant commitments_proofs.are_other_drives_kept(old db, db, id)

    if pair.0 == id or pair.1 == id { db.drives.remove(pair) }
  }

  db.districts.remove(id)
  prove every now: Reading? {
    every lift_id: Text {
      if is_stranded(db, lift_id, now) { is_stranded(old db, lift_id, now) }
    }
  } by {
    commitments_proofs.unused_drives_strand_nobody(old db, db, id, now)
  }
}

fn check_name_is_free(db: State, id: Str, name: Str) {
  for other in by_name(db) {
    if other.id != id and unicode.name_key(other.name) == unicode.name_key(name) {
      fail calls.invalid("There's already a district called {other.name}.")
    }
  }
}
