// These tests break each rule in `State.rules` on purpose. The mutations never do, so nothing else
// would notice if a rule were weakened or removed.

fn sample_state() -> State {
  var sample = State {}
  sample.districts.insert("mill", "Mill")
  for id in ["ann", "bo", "cy"] {
    sample.shifts.insert(id, Shift {
      base_id: "mill",
      hours: Span { start: 420, end: 1020 },
      weekdays: copy Weekday.all,
    })
  }

  sample.book("furnace", job_for("ann", 540, 720))
  sample.requests.insert("lift", anns_request(:asked("bo")))
  sample.drives.insert(("mill", "mill"), 10)
  sample
}

// Ann needs a hand from 10:00 to 10:15, unless it says otherwise.
fn anns_request(take status: request.Status, start: Int = 600) -> Request {
  span = Span { start, end: start + 15 }
  need = Need {
    job_id: "furnace",
    requester_id: "ann",
    date: monday,
    span,
    district_id: "mill",
    load: "Furnace",
  }

  Request { need, status }
}

const monday = Date { year: 2027, month: 3, day: 1 }

fn job_for(technician_id: Str, start: Int, end: Int) -> Job {
  Job { technician_id, date: monday, span: Span { start, end }, district_id: "mill" }
}

fn State.book(edit self, id: Str, job: Job) {
  @jobs.put(id, job)
  @worksheets.put(id, sheet_for(job.technician_id))
}

fn State.unbook(edit self, id: Str) {
  @jobs.remove(id)
  @worksheets.remove(id)
}

fn sheet_for(owner: Str) -> Private<Worksheet> {
  Private(owner, Worksheet { title: "Tune-up", address: "", notes: "" })
}

// Returns the name of the rule that an edit breaks, or "". Dee is the only dispatcher.
fn broken_rule(
  user_id: Str,
  before: State = sample_state(),
  clock_shows: Str = "08:00",
  today: Date = monday,
  make_edit: fn(edit State),
) -> Text {
  now = time.parse("{today}T{clock_shows}:00Z") else panic("that isn't a time")
  role = if user_id == "dee" { Role.dispatcher } else { Role.technician }
  var after = copy before, tx = saved_state.fake_tx(user_id, now, role.rank())
  make_edit(edit after)
  saved_state.run_rules(before, after, edit tx)
  if tx.broken_rule is some(rule) { "{rule.text()}" } else { "" }
}

test "only a dispatcher can set someone else's name" {
  expect broken_rule(each("ann", "dee"), db => db.names.put("ann", "Ann")) == ""
  expect broken_rule("bo", db => db.names.put("ann", "Ann"))
    == "only a dispatcher can set someone else's name"
}

test "only a dispatcher changes the plan" {
  rule = "only a dispatcher changes the plan"
  expect broken_rule("dee", db => db.districts.put("mill", "Old Mill")) == ""
  expect broken_rule("ann", db => db.districts.put("mill", "Old Mill")) == rule
  expect broken_rule("ann", db => db.drives.put(("mill", "mill"), 1)) == rule
  expect broken_rule("ann", db => db.shifts.remove("ann")) == rule
  expect broken_rule("ann", db => db.zone = "Asia/Tokyo") == rule
  expect broken_rule("ann", db => db.jobs.put("more", job_for("ann", 800, 900))) == rule
  sheet = Private("ann", Worksheet { title: "Nap", address: "", notes: "" })
  expect broken_rule("ann", db => db.worksheets.put("furnace", sheet)) == rule
}

const report_rule = "a technician changes a job only by reporting an end"

fn State.retime(edit self, id: Str, start: Int, end: Int) {
  @jobs.put(id, (@jobs.get(id) else never).retimed(Span { start, end }))
}

test "a technician can only give a new end to a job of their own that has begun today" {
  sunday = Date { year: 2027, month: 2, day: 28 }
  (user_id, today, clock_shows, start, end, rule) = each(
    ("ann", monday, "09:01", 540, 730, ""),
    ("ann", monday, "11:00", 540, 660, ""),
    ("ann", monday, "11:00", 540, 659, report_rule),
    ("ann", monday, "09:00", 540, 730, report_rule),
    ("ann", monday, "11:00", 530, 730, report_rule),
    ("ann", monday, "11:00", 550, 730, report_rule),
    ("ann", sunday, "11:00", 540, 730, report_rule),
    ("bo", monday, "11:00", 540, 730, report_rule),
  )
  expect broken_rule(
    user_id,
    clock_shows: clock_shows,
    today: today,
    db => db.retime("furnace", start, end),
  ) == rule
}

test "a technician's later job is only pushed by an overrun, and just far enough" {
  var before = sample_state()
  before.book("next", job_for("ann", 730, 800))
  (first_ends, start, end, rule) = each(
    (725, 735, 805, ""),
    (725, 736, 806, report_rule),
    (725, 735, 806, report_rule),
    (715, 725, 795, report_rule),
    (720, 735, 805, report_rule),
  )
  expect broken_rule("ann", before, clock_shows: "11:00", db => {
    db.retime("furnace", 540, first_ends)
    db.retime("next", start, end)
  }) == rule
}

test "a technician can't hide a job's booked times, or change anything else about it" {
  (job, rule) = each(
    (job_for("ann", 540, 730), report_rule),
    (
      Job { ..job_for("ann", 540, 720), district_id: "ridge" },
      "only a dispatcher changes the plan",
    ),
    (job_for("bo", 540, 720), "only a dispatcher changes the plan"),
  )
  expect broken_rule("ann", clock_shows: "11:00", db => db.jobs.put("furnace", job)) == rule
}

test "nobody is booked in two places at once" {
  rule = "nobody is booked in two places at once"
  expect broken_rule("dee", db => db.book("more", job_for("ann", 720, 800))) == ""
  expect broken_rule("dee", db => db.book("more", job_for("ann", 719, 800))) == rule
  expect broken_rule(
    "dee",
    with_bo_helping(),
    clock_shows: "11:00",
    db => db.book("more", job_for("bo", 614, 800)),
  ) == rule
}

test "a job and a lift that share an id are still two appointments" {
  expect broken_rule(
    "dee",
    with_bo_helping(),
    clock_shows: "11:00",
    db => db.book("lift", job_for("bo", 614, 800)),
  ) == "nobody is booked in two places at once"
}

test "only its technician or a dispatcher manages a request" {
  rule = "only its technician or a dispatcher manages a request"
  (id, changed) = each(
    ("lift", anns_request(:canceled)),
    ("lift", anns_request(:open, start: 610)),
    ("new", anns_request(:open)),
  )
  expect broken_rule(each("ann", "dee"), db => db.requests.put(id, changed)) == ""
  expect broken_rule("bo", db => db.requests.put(id, changed)) == rule
}

test "a lift is part of its job" {
  rule = "a lift is part of its job"
  expect broken_rule("ann", db => db.requests.put("lift", anns_request(:open, start: 706))) == rule
  expect broken_rule("dee", db => db.book("furnace", job_for("ann", 540, 614))) == rule
  expect broken_rule("dee", db => db.book("furnace", job_for("bo", 540, 720))) == rule
  expect broken_rule("dee", db => db.jobs.remove("furnace")) == rule
}

fn with_bo_helping() -> State {
  var sample = sample_state()
  sample.requests.put("lift", anns_request(:accepted("bo")))
  sample
}

test "only the colleague who was asked can accept" {
  rule = "only the colleague who was asked can accept"
  expect broken_rule("bo", db => db.requests.put("lift", anns_request(:accepted("bo")))) == ""
  expect broken_rule(
    each("ann", "cy", "dee"),
    db => db.requests.put("lift", anns_request(:accepted("bo"))),
  ) == rule
  expect broken_rule("cy", db => db.requests.put("lift", anns_request(:accepted("cy")))) == rule
  expect broken_rule(
    "ann",
    with_bo_helping(),
    db => db.requests.put("lift", anns_request(:accepted("bo"), start: 630)),
  ) == rule
}

const staying_rule = "accepted help changes only by its helper staying on"

// Bo has accepted Ann's lift, and it has these times in place of 10:00 to 10:15.
fn bos_lift(start: Int, end: Int) -> Request {
  var lift = anns_request(:accepted("bo"))
  lift.need.span = Span { start, end }
  lift
}

test "nobody but its helper can make accepted help longer" {
  (user_id, rule) = each(
    ("bo", ""),
    ("ann", "only the colleague who was asked can accept"),
    ("dee", "only the colleague who was asked can accept"),
    ("cy", "only its technician or a dispatcher manages a request"),
  )
  expect broken_rule(
    user_id,
    with_bo_helping(),
    clock_shows: "10:05",
    db => db.requests.put("lift", bos_lift(600, 625)),
  ) == rule
}

test "a helper can only add 10 minutes to the end of a lift that's under way" {
  sunday = Date { year: 2027, month: 2, day: 28 }
  (today, clock_shows, start, end, rule) = each(
    (monday, "10:01", 600, 625, ""),
    (monday, "10:14", 600, 625, ""),
    (monday, "10:00", 600, 625, staying_rule),
    (monday, "10:15", 600, 625, staying_rule),
    (sunday, "10:05", 600, 625, staying_rule),
    (monday, "10:05", 600, 626, staying_rule),
    (monday, "10:05", 600, 610, staying_rule),
    (monday, "10:05", 601, 625, staying_rule),
  )
  expect broken_rule(
    "bo",
    with_bo_helping(),
    clock_shows: clock_shows,
    today: today,
    db => db.requests.put("lift", bos_lift(start, end)),
  ) == rule
}

test "staying on changes nothing else about the lift, and no job or other request" {
  var before = with_bo_helping()
  before.book("early", job_for("bo", 480, 540))
  before.requests.put("more", anns_request(:asked("bo"), start: 660))
  edit_kind = each(1, 2, 3)
  expect broken_rule("bo", before, clock_shows: "10:05", db => {
    db.requests.put("lift", bos_lift(600, 625))
    match edit_kind {
      1 => _ = db.requests.update("lift", lift => { lift.need.load = "Piano" })
      2 => db.requests.put("more", anns_request(:open, start: 660))
      else => db.retime("early", 480, 605)
    }
  }) == staying_rule
}

const stranger_rule = "a stranger can't reopen a request"

test "a stranger can't reopen a request that a colleague has been asked about or has accepted" {
  before = each(sample_state(), with_bo_helping())
  reopened = anns_request(:open)
  expect broken_rule(each("ann", "bo", "dee"), before, db => db.requests.put("lift", reopened))
    == ""
  expect broken_rule("cy", before, db => db.requests.put("lift", reopened)) == stranger_rule
}

// Cy needs a hand in Ridge from 9:30 to 9:45.
fn cys_request(take status: request.Status) -> Request {
  need = anns_request(:open, start: 570).need
  Request {
    need: Need { ..need, job_id: "boiler", requester_id: "cy", district_id: "ridge" },
    status,
  }
}

// Cy's lift comes between a job of Bo's in Harbor, which ends at 9:00, and Ann's lift in Mill.
fn with_two_lifts(cys_helper: Str, harbor_to_mill: DriveMinutes) -> State {
  var sample = with_bo_helping()
  for pair in [("harbor", "ridge"), ("mill", "ridge")] {
    sample.drives.insert((pair.0, pair.1), 10)
  }

  sample.drives.insert(("harbor", "mill"), harbor_to_mill)
  sample.book("tune-up", Job { ..job_for("bo", 480, 540), district_id: "harbor" })
  sample.book("boiler", Job { ..job_for("cy", 540, 720), district_id: "ridge" })
  sample.requests.insert("cy's lift", cys_request(:accepted(cys_helper)))
  sample
}

test "calling off one's own lift reopens someone else's only if that strands their helper" {
  (cys_helper, harbor_to_mill, rule) =
    each(("bo", 61, ""), ("bo", 60, stranger_rule), ("ed", 61, stranger_rule))
  expect broken_rule("cy", with_two_lifts(cys_helper, harbor_to_mill), db => {
    db.requests.put("cy's lift", cys_request(:canceled))
    db.requests.put("lift", anns_request(:open))
  }) == rule
}

test "help is accepted only if it fits" {
  rule = "help is accepted only if it fits"
  accepted = anns_request(:accepted("bo"))
  expect broken_rule("bo", clock_shows: "09:50", db => db.requests.put("lift", accepted)) == ""
  expect broken_rule("bo", clock_shows: "09:51", db => db.requests.put("lift", accepted)) == rule

  var before = sample_state()
  before.book("more", each(job_for("bo", 500, 591), job_for("bo", 624, 700)))
  expect broken_rule("bo", before, db => db.requests.put("lift", accepted)) == rule
}

test "no change strands a helper" {
  (rule, before) = ("no change strands a helper", with_bo_helping())
  expect broken_rule("dee", before, db => db.book("more", job_for("bo", 500, 590))) == ""
  expect broken_rule("dee", before, db => db.book("more", job_for("bo", 500, 591))) == rule
  expect broken_rule("dee", before, db => db.drives.remove(("mill", "mill"))) == rule
  expect broken_rule("dee", before, db => db.shifts.remove("bo")) == rule
  expect broken_rule("dee", before, clock_shows: "10:15", db => db.shifts.remove("bo")) == ""
}

test "a helper can't be stranded days ahead of a lift, or in its last minute" {
  sunday = Date { year: 2027, month: 2, day: 28 }
  (today, clock_shows) =
    each((sunday, "23:00"), (Date { ..monday, year: 2026 }, "12:00"), (monday, "10:14"))
  start = each(624, 625)
  expect broken_rule(
    "dee",
    with_bo_helping(),
    clock_shows: clock_shows,
    today: today,
    db => db.book("more", job_for("bo", start, 700)),
  ) == if start == 624 { "no change strands a helper" } else { "" }
}

test "a new plan leaves a helper time to set out, unless they should have left already" {
  // Bo is to leave at 9:50.
  (clock_shows, minutes, rule) = each(
    ("09:45", 15, ""),
    ("09:45", 16, "a new plan leaves a helper time to set out"),
    ("09:50", 11, "a new plan leaves a helper time to set out"),
    ("09:51", 16, ""),
  )
  var before = with_bo_helping()
  before.drives.put(("mill", "ridge"), minutes)
  edit_kind = each(1, 2, 3)
  expect broken_rule("dee", before, clock_shows: clock_shows, db => match edit_kind {
    1 => db.drives.put(("mill", "mill"), minutes)
    2 => db.book("more", Job { ..job_for("bo", 480, 540), district_id: "ridge" })
    else => _ = db.shifts.update("bo", shift => { shift.base_id = "ridge" })
  }) == rule
}

test "deleting a job ends no lift that's under way at another" {
  rule = "deleting a job ends no lift that's under way at another"
  var before = with_bo_helping()
  before.book("early", job_for("bo", 480, 540))
  (job_id, clock_shows, minute, broken) = each(
    ("early", "10:01", 601, rule),
    ("early", "10:14", 614, rule),
    ("furnace", "10:05", 605, ""),
  )
  expect broken_rule("dee", before, clock_shows: clock_shows, db => {
    db.unbook(job_id)
    db.cut_short("lift", anns_request(if job_id == "early" { :open } else { :canceled }), minute)
  }) == broken

  expect broken_rule("dee", before, clock_shows: "10:05", db => db.unbook("early")) == ""
  expect broken_rule("dee", before, clock_shows: "10:00", db => {
    db.unbook("early")
    db.requests.put("lift", anns_request(:open))
  }) == ""
}

test "leaving the crew releases one's helpers" {
  (rule, before) =
    ("leaving the crew releases one's helpers", each(sample_state(), with_bo_helping()))
  expect broken_rule(
    "dee",
    before,
    clock_shows: each("08:00", "10:14"),
    db => db.shifts.remove("ann"),
  ) == rule
  expect broken_rule("dee", before, clock_shows: "10:15", db => db.shifts.remove("ann")) == ""
  expect broken_rule("dee", before, db => db.shifts.remove("cy")) == ""
  expect broken_rule("dee", before, db => {
    db.shifts.remove("ann")
    db.requests.put("lift", anns_request(:open))
  }) == ""
}

test "nobody is asked to help someone who isn't on the crew" {
  var before = sample_state()
  before.requests.put("lift", anns_request(:open))
  asked = anns_request(:asked("cy"))
  expect broken_rule("dee", before, db => db.requests.put("lift", asked)) == ""
  before.shifts.remove("ann")
  expect broken_rule(each("ann", "dee"), before, db => db.requests.put("lift", asked))
    == "nobody is asked to help someone who isn't on the crew"
}

test "help that was given stays" {
  canceled = anns_request(:canceled)
  expect broken_rule(
    "ann",
    with_bo_helping(),
    clock_shows: "10:14",
    db => db.cut_short("lift", canceled, 614),
  ) == ""
  expect broken_rule(
    "ann",
    with_bo_helping(),
    clock_shows: "10:15",
    db => db.requests.put("lift", canceled),
  ) == "help that was given stays"
}

// Saves the request, and what its helper had worked until that minute.
fn State.cut_short(edit self, id: Str, request: Request, minute: Int) {
  was = @requests.get(id) else never
  need = Need { ..was.need, span: Span { start: was.need.span.start, end: minute } }
  @visits.put((id, was.history.size), Visit { helper_id: was.helper_id() else never, need })
  @requests.put(id, request)
}

const worked_rule = "the minutes that a helper has worked stay in their day"

test "a lift that's cut short leaves just the minutes that were worked" {
  (before, open) = (with_bo_helping(), anns_request(:open))
  expect broken_rule("ann", before, clock_shows: "10:00", db => db.requests.put("lift", open)) == ""
  expect broken_rule("ann", before, clock_shows: "10:01", db => db.requests.put("lift", open))
    == worked_rule
  (minute, rule) = each((604, worked_rule), (605, ""), (606, worked_rule))
  expect broken_rule("ann", before, clock_shows: "10:05", db => db.cut_short("lift", open, minute))
    == rule
}

test "a visit is never made up, changed or removed, and nothing is booked over it" {
  made_up = Visit { helper_id: "cy", need: anns_request(:open).need }
  expect broken_rule("dee", clock_shows: "10:05", db => db.visits.put(("lift", 0), made_up))
    == worked_rule

  var before = with_bo_helping()
  before.cut_short("lift", anns_request(:open), 605)
  expect broken_rule("dee", before, db => db.visits.put(("lift", 0), made_up)) == worked_rule
  expect broken_rule("dee", before, db => db.visits.remove(("lift", 0))) == worked_rule
  expect broken_rule("dee", before, db => db.book("more", job_for("bo", 605, 700))) == ""
  expect broken_rule("dee", before, db => db.book("more", job_for("bo", 604, 700)))
    == "nobody is booked in two places at once"
}

test "a lift isn't in the way of itself, so cutting one short is no excuse to reopen another" {
  before = with_two_lifts("bo", 15)
  expect broken_rule("cy", before, clock_shows: "09:35", db => {
    db.cut_short("cy's lift", cys_request(:canceled), 575)
    db.requests.put("lift", anns_request(:open))
  }) == stranger_rule
}

test "a question isn't changed while it waits" {
  later = anns_request(:asked("bo"), start: 630)
  expect broken_rule(each("ann", "dee"), db => db.requests.put("lift", later))
    == "a question isn't changed while it waits"
  expect broken_rule("ann", db => db.requests.put("lift", anns_request(:asked("cy")))) == ""
}

test "a day that has passed isn't changed" {
  tuesday = Date { ..monday, day: 2 }
  (today, rule) = each((monday, ""), (tuesday, "a day that has passed isn't changed"))
  edit_kind = each(1, 2, 3, 4)
  expect broken_rule("dee", clock_shows: "23:59", today: today, db => match edit_kind {
    1 => db.book("more", job_for("bo", 540, 720))
    2 => db.book("furnace", job_for("ann", 540, 730))
    3 => db.requests.put("lift", anns_request(:canceled))
    else => db.requests.put("more", anns_request(:open))
  }) == rule
}

test "a customer's details are saved under the job's technician" {
  rule = "a customer's details are saved under the job's technician"
  var before = sample_state()
  before.book("more", job_for("ann", 800, 900))
  expect broken_rule("dee", before, db => db.book("more", job_for("bo", 800, 900))) == ""
  expect broken_rule("dee", before, db => db.jobs.put("more", job_for("bo", 800, 900))) == rule
  expect broken_rule("dee", before, db => db.worksheets.put("more", sheet_for("bo"))) == rule
  expect broken_rule("dee", before, db => db.jobs.remove("more")) == rule
}
