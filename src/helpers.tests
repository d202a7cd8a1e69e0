// The small firm that most scenes start from. A scene begins on Monday 2027-03-01, at 9:00 AM.
import calls { Edit, Seen }
import time { Date, TimeOfDay }
import server/scenarios { TestClient }
import ./crew { usual_shift }
import ./jobs { JobForm, SavedJob }
import ./people { invited }
import ./districts
import ./drives
import ./board
import ./requests

pub const monday = Date { year: 2027, month: 3, day: 1 }
pub const tuesday = Date { year: 2027, month: 3, day: 2 }

pub data Technician { id: Text, client: TestClient }

// Dee dispatches. Everyone else works from 7 AM to 5 PM on weekdays, and is based in Harbor.
pub data Firm {
  dee: TestClient,
  ann: Technician,
  bo: Technician,
  cy: Technician,
  harbor: Text,
  mill: Text,
  ridge: Text,
}

// Harbor is 15 minutes from Mill and 30 from Ridge, and Mill is 20 from Ridge. A drive within one
// district takes 5.
pub fn open_firm() -> Firm {
  (dee, _) = invited("Dee", :dispatcher)
  [harbor, mill, ridge] =
    ["Harbor", "Mill", "Ridge"].map(name => dee.send(Server.districts.add(name))) else never
  for id in [harbor, mill, ridge] { set_drive(dee, id, id, none, 5) }
  set_drive(dee, harbor, mill, none, 15)
  set_drive(dee, harbor, ridge, none, 30)
  set_drive(dee, mill, ridge, none, 20)
  (ann, bo, cy) = (hire(dee, "Ann", harbor), hire(dee, "Bo", harbor), hire(dee, "Cy", harbor))
  Firm { dee, ann, bo, cy, harbor, mill, ridge }
}

pub fn set_drive(dee: TestClient, from: Str, to: Str, was: Int?, minutes: Int?) {
  _ = dee.send(Server.drives.set(from, to, Edit.of(was, minutes)))
}

pub fn hire(dee: TestClient, name: Str, base_id: Str) -> Technician {
  (client, id) = invited(name)
  _ = dee.send(Server.crew.set_shift(id, Edit.of(none, some(usual_shift(base_id)))))
  Technician { id, client }
}

pub fn at(text: Str) -> TimeOfDay { TimeOfDay.parse(text) else panic("that isn't a time") }

// The hours are written as "09:00-10:30".
pub fn job_form(
  who: Technician,
  district_id: Str,
  hours: Str,
  title: Str = "Tune-up",
  date: Date = monday,
) -> JobForm {
  JobForm {
    title,
    technician_id: who.id,
    district_id,
    date,
    starts: at(hours[..5]),
    ends: at(hours[6..]),
  }
}

pub fn Firm.book(
  self,
  who: Technician,
  district_id: Str,
  hours: Str,
  title: Str = "Tune-up",
  date: Date = monday,
) -> Text {
  @dee.send(Server.jobs.add(job_form(who, district_id, hours, title: title, date: date)))
}

pub fn Firm.saved_job(self, id: Str) -> SavedJob {
  copy (@dee.send(Server.board.show(monday)).jobs.first_where(job => job.id == id)
    else panic("no such job"))
}

pub fn Firm.delete(self, job_id: Str) { @dee.send(Server.jobs.delete(Seen.of(@saved_job(job_id)))) }

pub fn Technician.post(
  self,
  job_id: Str,
  starts: Str,
  minutes: Int,
  load: Str = "Furnace",
) -> Text {
  @client.send(Server.requests.post(job_id, load, at(starts), minutes))
}

// Ann needs a hand in Mill from 10:30 to 10:45, and has asked nobody. Bo is in Harbor until 10:00.
pub fn Firm.post_anns_lift(self) -> Text {
  _ = @book(@bo, @harbor, "08:00-10:00")
  @ann.post(@book(@ann, @mill, "08:00-12:00"), "10:30", 15)
}

// Returns what the person is told, or "" if the call went through.
pub fn refusal<T>(call: fn() -> T fails calls.CallError) -> Text {
  _ = call() catch e { return "{e.message}" }
  ""
}
