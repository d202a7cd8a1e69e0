// What more than one file of scenes needs: a small firm, and ways to act in it and to read it back.
// As in Stet's guides, account.tests and people.tests have the ways to get someone signed in.
import calls { Edit, ExportCall, Seen }
import time { Date, TimeOfDay }
import server/scenarios { Checkpoint, TestClient, anonymous, checkpoint, wait }
import ../share/clock { Span, Weekday }
import ./account { mailed_code }
import ./answers { Offer }
import ./crew { ShiftForm }
import ./jobs { JobForm, SavedJob }
import ./long_lifts { LiftEnd }
import ./people { invited }
import ./reports { Effects, NewEnd }
import ./request { Version }
import ./summary { Stage, Trip }
import ./board
import ./districts
import ./drives
import ./inbox
import ./my_day
import ./requests
import ./reset
import ./shortlist

// ## Time

// A scene begins on this day, at 9:00 AM.
pub const monday = Date { year: 2027, month: 3, day: 1 }
pub const tuesday = Date { year: 2027, month: 3, day: 2 }

pub fn at(text: Str) -> TimeOfDay { TimeOfDay.parse(text) else panic("that isn't a time") }

// Waits until a second into that minute of today.
pub fn wait_until(text: Str) {
  wait(Duration.from_ms(clock.minute_of(at(text)) * 60_000 + 1_000 - Clock.now().ms() % 86_400_000))
}

// ## The firm

pub data Technician { id: Text, client: TestClient }

// Dee dispatches. Everyone else works from 7 AM to 5 PM on weekdays, and is based in Harbor.
pub data Firm {
  dee: TestClient,
  ann: Technician,
  bo: Technician,
  cy: Technician,
  harbor: Text,
  mill: Text,
  ridge: Text,
}

// Harbor is 15 minutes from Mill and 30 from Ridge, and Mill is 20 from Ridge. A drive within one
// district takes 5.
pub fn open_firm() -> Firm {
  (dee, _) = invited("Dee", :dispatcher)
  [harbor, mill, ridge] =
    ["Harbor", "Mill", "Ridge"].map(name => dee.send(Server.districts.add(name))) else never
  for id in [harbor, mill, ridge] { set_drive(dee, id, id, none, 5) }
  set_drive(dee, harbor, mill, none, 15)
  set_drive(dee, harbor, ridge, none, 30)
  set_drive(dee, mill, ridge, none, 20)
  (ann, bo, cy) = (hire(dee, "Ann", harbor), hire(dee, "Bo", harbor), hire(dee, "Cy", harbor))
  Firm { dee, ann, bo, cy, harbor, mill, ridge }
}

pub fn set_drive(dee: TestClient, from: Str, to: Str, was: Int?, minutes: Int?) {
  _ = dee.send(Server.drives.set(from, to, Edit.of(was, minutes)))
}

// Monday to Friday, from 7 AM to 5 PM.
pub fn usual_shift(base_id: Str) -> ShiftForm {
  weekdays: List<Weekday> = [:monday, :tuesday, :wednesday, :thursday, :friday]
  ShiftForm { base_id, starts: clock.time_of(420), ends: clock.time_of(1020), weekdays }
}

pub fn hire(dee: TestClient, name: Str, base_id: Str) -> Technician {
  (client, id) = invited(name)
  _ = dee.send(Server.crew.set_shift(id, Edit.of(none, some(usual_shift(base_id)))))
  Technician { id, client }
}

// Fay is based in Mill. This also returns the code in her invitation.
pub fn invite_fay(firm: Firm) -> (Technician, Text) {
  since = checkpoint()
  firm.dee.send(Server.people.invite("Fay", "fay@example.com", :technician))
  id = people.id_of(firm.dee, "fay")
  _ = firm.dee.send(Server.crew.set_shift(id, Edit.of(none, some(usual_shift(firm.mill)))))
  (Technician { id, client: anonymous() }, mailed_code("fay", since))
}

pub fn choose_password(code: Str) {
  anonymous().send(Server.reset.set_password(code, "a-password"))
}

// ## Jobs

// The hours are written as "09:00-10:30".
pub fn job_form(
  who: Technician,
  district_id: Str,
  hours: Str,
  title: Str = "Tune-up",
  date: Date = monday,
) -> JobForm {
  JobForm {
    title,
    technician_id: who.id,
    district_id,
    date,
    starts: at(hours[..5]),
    ends: at(hours[6..]),
  }
}

pub fn Firm.book(
  self,
  who: Technician,
  district_id: Str,
  hours: Str,
  title: Str = "Tune-up",
  date: Date = monday,
) -> Text {
  @dee.send(Server.jobs.add(job_form(who, district_id, hours, title: title, date: date)))
}

pub fn Firm.saved_job(self, id: Str) -> SavedJob {
  copy (@dee.send(Server.board.show(monday)).jobs.first_where(job => job.id == id)
    else panic("no such job"))
}

pub fn Firm.delete(self, job_id: Str) { @dee.send(Server.jobs.delete(Seen.of(@saved_job(job_id)))) }

pub fn until(text: Str) -> NewEnd { :at(at(text)) }

// Confirms whatever is shown.
pub fn report(who: TestClient, job_id: Str, end: NewEnd) {
  shown = who.send(Server.reports.preview(job_id, end))
  who.send(Server.reports.save(Seen.of(shown.effects), end))
}

// The preview has to give the same reason as a save that skips it.
pub fn refusal_of_report(who: TestClient, job_id: Str, end: NewEnd) -> Text {
  reason = refusal(() => who.send(Server.reports.preview(job_id, end)))
  unseen = Seen.of(Effects { job_id, was: Span { start: 480, end: 600 } })
  expect refusal(() => who.send(Server.reports.save(unseen, end))) == reason
  reason
}

// ## Requests

pub fn Technician.post(
  self,
  job_id: Str,
  starts: Str,
  minutes: Int,
  load: Str = "Furnace",
) -> Text {
  @client.send(Server.requests.post(job_id, load, at(starts), minutes))
}

// Each of these acts on the request as that technician's own screen now shows it.

pub fn Technician.ask(self, id: Str, helper: Technician) {
  @client.send(asking(version_for(@client, id), helper))
}

pub fn Technician.move(self, id: Str, starts: Str, minutes: Int) {
  @client.send(moving(version_for(@client, id), starts, minutes))
}

pub fn Technician.release(self, id: Str) { @client.send(releasing(version_for(@client, id))) }
pub fn Technician.cancel(self, id: Str) { @client.send(canceling(version_for(@client, id))) }

// This is refused unless the trip is just as it says.
pub fn Technician.accept(self, id: Str, extra_minutes: Int = 5, leave_by: Str = "10:15") {
  @client.send(accepting(@version_to_answer(id), extra_minutes: extra_minutes, leave_by: leave_by))
}

pub fn Technician.decline(self, id: Str) { @client.send(declining(@version_to_answer(id))) }

fn Technician.version_to_answer(self, id: Str) -> Version {
  questions = @client.send(Server.inbox.show()).questions.map(it => copy it.request)
  shown = questions + @client.send(Server.my_day.show(none)).requests
  copy (shown.first_where(it => it.id == id) else panic("that isn't on their page")).version
}

pub fn Technician.accept_any_trip(self, id: Str) {
  questions = @client.send(Server.inbox.show()).questions
  question = questions.first_where(it => it.request.id == id)
    else fail calls.not_found("They aren't being asked.")
  :fits(trip) = question.prospect else fail calls.invalid("It doesn't fit.")
  @client.send(accepting_trip(question.request.version, trip))
}

// Dee posts a request and asks the helper, who accepts.
pub fn book_helper(firm: Firm, job_id: Str, starts: Str, minutes: Int, helper: Technician) -> Text {
  id = firm.dee.send(Server.requests.post(job_id, "Tank", at(starts), minutes))
  firm.dee.send(asking(firm.version(id), helper))
  helper.accept_any_trip(id)
  id
}

// ## The morning that most scenes start from

pub data Morning {
  firm: Firm,
  harbor_job: Text,
  ridge_jobs: List<Text>,
  anns_job: Text,
  lift: Text,
}

// How far Ann's request has got with Bo.
pub type Progress = posted | asked | accepted

// The second leaves 10 minutes to spare, so a long overrun pushes both.
pub const two_jobs: List<Text> = ["11:30-13:30", "13:45-15:00"]

// Ann has a job in Mill until noon, and needs a hand from 10:30 to 10:45. Bo is in Harbor until
// 10:00, and `ridge` has the hours of his jobs after that. Going to those by way of Mill is
// 15 + 20 - 30 = 5 minutes of extra driving. With none, it's 15 + 15 - 5 = 25.
pub fn Firm.morning(self, progress: Progress, ridge: List<Text> = ["11:30-13:30"]) -> Morning {
  harbor_job = @book(@bo, @harbor, "08:00-10:00", title: "Boiler")
  ridge_jobs = ridge.map(hours => {
    @book(@bo, @ridge, hours, title: if hours == ridge[0] { "Heat pump" } else { "Ducts" })
  })

  anns_job = @book(@ann, @mill, "08:00-12:00", title: "Furnace swap")
  lift = @ann.post(anns_job, "10:30", 15)
  if progress is not :posted { @ann.ask(lift, @bo) }
  if progress is :accepted {
    @bo.accept(lift, extra_minutes: if ridge.is_empty() { 25 } else { 5 })
  }

  Morning { firm: self, harbor_job, ridge_jobs, anns_job, lift }
}

// ## Calls, for anyone to send
// Each takes the version of the request that its sender saw. To play a screen that's out of date,
// get that earlier.

pub fn Firm.version(self, id: Str) -> Version { version_for(@dee, id) }

// Only the request's technician and the dispatchers can open it.
fn version_for(who: TestClient, id: Str) -> Version {
  who.send(Server.shortlist.show(id)).request.version
}

pub fn asking(seen: Version, helper: Technician) -> ExportCall<()> {
  Server.requests.ask(Seen.of(seen), helper.id)
}

pub fn moving(seen: Version, starts: Str, minutes: Int) -> ExportCall<()> {
  Server.requests.move(Seen.of(seen), at(starts), minutes)
}

pub fn releasing(seen: Version) -> ExportCall<()> { Server.requests.release(Seen.of(seen)) }
pub fn canceling(seen: Version) -> ExportCall<()> { Server.requests.cancel(Seen.of(seen)) }

pub fn accepting(seen: Version, extra_minutes: Int = 5, leave_by: Str = "10:15") -> ExportCall<()> {
  offer = Offer { version: seen, extra_minutes, leave_by: clock.minute_of(at(leave_by)) }
  Server.answers.accept(Seen.of(offer))
}

pub fn accepting_trip(seen: Version, trip: Trip) -> ExportCall<()> {
  offer = Offer { version: seen, extra_minutes: trip.extra, leave_by: trip.leave_by }
  Server.answers.accept(Seen.of(offer))
}

pub fn declining(seen: Version) -> ExportCall<()> { Server.answers.decline(Seen.of(seen), "") }

pub fn staying(id: Str, shown_end: Str) -> ExportCall<()> {
  Server.long_lifts.stay_on(Seen.of(LiftEnd { id, minute: clock.minute_of(at(shown_end)) }))
}

// Returns what the person is told, or "" if the call went through.
pub fn refusal<T>(call: fn() -> T fails calls.CallError) -> Text {
  _ = call() catch e { return "{e.message}" }
  ""
}

// ## What the screens are given

// Their appointments today, as the board has them.
pub fn day_of(firm: Firm, who: Technician) -> List<Text> {
  lanes = firm.dee.send(Server.board.show(monday)).lanes.filter(it => it.technician_id == who.id)
  lanes.flat_map(lane => lane.entries.map(entry => match entry.booked {
    some(booked) => "{entry.span.text()}, booked {booked.text()}"
    none => entry.span.text()
  }))
}

// When each lift that they're booked for today starts.
pub fn lifts_of(firm: Firm, who: Technician) -> List<Int> {
  lanes =
    firm.dee.send(Server.board.show(monday)).lanes.filter(lane => lane.technician_id == who.id)
  lanes.flat_map(
    lane => lane.entries.filter(entry => entry.kind is :lift).map(entry => entry.span.start)
  )
}

pub fn stage_of(firm: Firm, id: Str) -> Stage {
  firm.dee.send(Server.shortlist.show(id)).request.stage
}

pub fn history_of(firm: Firm, id: Str) -> List<Text> {
  firm.dee.send(Server.shortlist.show(id)).history.map(line => line.text)
}

// ## Mail

// Waits for the mail that's on its way, so that it isn't taken for news of what comes next.
pub fn once_mail_has_gone() -> Checkpoint {
  wait(5s)
  checkpoint()
}

pub fn mail_to(name: Str, since: Checkpoint) -> List<Text> {
  wait(5s)
  since.outgoing_calls("MAIL {name}@example.com").map(sent => "{sent.text} {sent.body}")
}

pub fn is_one_saying(letters: [Text], words: Str) -> Bool {
  letters.size == 1 and letters[0].contains(words)
}
