// Who may see and do what. An export that's only for dispatchers says so by taking `Staff`. Every
// other test of who the user is belongs here.
import server/backend { Staff, User }
import server/private_rows
import ./roles { Role }
import ./state { State, Worksheet }

// Only this module can make one, so a query can't ask as someone else.
pub check Viewer { pub readonly id: Text, pub readonly is_dispatcher: Bool }

pub fn viewer(user: User) -> Viewer {
  claim result.id == user.id and result.is_dispatcher == (user.role >= 1)

  Viewer { id: user.id, is_dispatcher: user.role >= Role.dispatcher.rank() }
}

pub fn dispatcher(staff: Staff) -> Viewer { Viewer { id: staff.id, is_dispatcher: true } }

// The customer's details, or none if they aren't for this viewer. main.stet claims that nothing
// else can look inside a worksheet.
pub fn worksheet(db: State, viewer: Viewer, job_id: Str) -> Worksheet? {
  claim if result is not none {
    viewer.is_dispatcher or db.worksheets.row(job_id)?.owner == viewer.id
  }

  stored = try db.worksheets.get(job_id)
  if not (viewer.is_dispatcher or stored.owner == viewer.id) { return none }
  copy stored.read(private_rows.read_as(stored.owner))
}
