// Who may see and do what. An export that's only for dispatchers says so by taking `Staff`. Every
// other test of who the user is belongs here.
import calls
import time { Date }
import server/backend { Staff, User }
import server/private_rows
import ./request { Request }
import ./roles { Role }
import ./state { Job, State, Worksheet }

// Only this module can make one, so a query can't ask as someone else.
pub check Viewer { pub readonly id: Text, pub readonly is_dispatcher: Bool }

pub fn viewer(user: User) -> Viewer {
  claim result.id == user.id and result.is_dispatcher == (user.role >= 1)

  Viewer { id: user.id, is_dispatcher: user.role >= Role.dispatcher.rank() }
}

pub fn dispatcher(staff: Staff) -> Viewer { Viewer { id: staff.id, is_dispatcher: true } }

fn Viewer.acts_for(self, technician_id: Str) -> Bool { @is_dispatcher or @id == technician_id }

// Someone else's job gets the same answer as one that doesn't exist.
pub fn own_job(db: State, viewer: Viewer, id: Str) -> Job {
  claim succeeds
    == (db.jobs.row(id) is some(job) and (viewer.is_dispatcher or job.technician_id == viewer.id))

  if db.jobs.get(id) is some(job) and viewer.acts_for(job.technician_id) { return job }
  fail calls.not_found("That job is no longer on your schedule.")
}

pub fn own_request(db: State, viewer: Viewer, id: Str) -> Request {
  claim succeeds
    == (db.requests.row(id) is some(saved)
      and (viewer.is_dispatcher or saved.need.requester_id == viewer.id))

  if db.requests.get(id) is some(found) and viewer.acts_for(found.need.requester_id) {
    return found
  }

  fail calls.not_found("That isn't one of your requests.")
}

// A request that the viewer is being asked about, or has accepted. A dispatcher can't answer for
// someone else.
pub fn request_asked_of(db: State, viewer: Viewer, id: Str) -> Request {
  claim succeeds
    == (db.requests.row(id) is some(saved)
      and (saved.status == :asked(viewer.id) or saved.status == :accepted(viewer.id)))

  if db.requests.get(id) is some(found) and found.helper_id() == viewer.id { return found }
  fail calls.not_found("You're no longer being asked about that lift.")
}

// A request that the viewer has accepted. A dispatcher can't give someone else's time.
pub fn own_lift(db: State, viewer: Viewer, id: Str) -> Request {
  claim succeeds == (db.requests.row(id)?.status == some(:accepted(viewer.id)))

  if db.requests.get(id) is some(found) and found.status == :accepted(viewer.id) { return found }
  fail calls.not_found("You aren't the helper for that lift.")
}

// That date's requests which the viewer has made and not canceled, or is helping with.
pub fn requests_on(db: State, viewer: Viewer, date: Date) -> List<(Text, Request)> {
  db.requests
    .all_with_key(it => it.day_number, date.day_number())
    .to_list()
    .filter(((_, request)) => {
      request.status == :accepted(viewer.id)
        or (request.need.requester_id == viewer.id and request.status is not :canceled)
    })
}

// The requests, from that date on, that the viewer has ever been asked about.
pub fn requests_put_to(db: State, viewer: Viewer, date: Date) -> List<(Text, Request)> {
  db.requests
    .all_by(it => it.day_number)
    .from(date.day_number())
    .to_list()
    .filter(((_, request)) => {
      request.history.any(event => event.step == :asked(viewer.id))
    })
}

// The customer's details, or none if they aren't for this viewer. main.stet claims that nothing
// else can look inside a worksheet.
pub fn worksheet(db: State, viewer: Viewer, job_id: Str) -> Worksheet? {
  claim if result is not none {
    viewer.is_dispatcher or db.worksheets.row(job_id)?.owner == viewer.id or any id: Text {
      db.requests.row(id) is some(request)
        and request.need.job_id == job_id
        and request.status == :accepted(viewer.id)
    }
  }

  stored = try db.worksheets.get(job_id)
  if not (viewer.acts_for(stored.owner) or is_helping(db, viewer, job_id)) { return none }
  copy stored.read(private_rows.read_as(stored.owner))
}

fn is_helping(db: State, viewer: Viewer, job_id: Str) -> Bool {
  db.requests
    .all_with_key(it => it.job, job_id)
    .values()
    .any(request => request.status == :accepted(viewer.id))
}
