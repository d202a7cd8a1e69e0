// Plays a generated morning, today or tomorrow, against the real server. After each step it drives
// every helper's route by itself, from what the board shows, and shares no code with the matcher to
// do so. It also compares each helper's mail with how their lifts on the board have changed,
// each technician's with how their questions have, and each report with report_model.tests. It
// works out for itself whether a helper can stay on.
import calls { Edit, Seen }
import time { Date }
import server/scenarios { checkpoint, wait }
import ../share/clock { Reading }
import ./board { Board }
import ./crew { ShiftForm }
import ./helpers {
  Firm, Technician, accepting, accepting_trip, asking, book_helper, canceling, day_of, declining,
  mail_to, monday, open_firm, refusal, refusal_of_report, releasing, set_drive, tuesday,
  usual_shift, wait_until,
}
import ./itinerary { Entry }
import ./jobs { JobForm }
import ./long_lifts { LiftEnd }
import ./main { play }
import ./report_model
import ./reports { NewEnd }
import ./summary { Summary }
import ./drives
import ./requests
import ./inbox
import ./people
import ./shortlist

type Pick = Int where 0 <= it < 60

type Action =
  | book(who: Pick, district: Pick, start: Pick, length: Pick)
  | move_job(job: Pick, who: Pick, start: Pick)
  | rewrite_job(job: Pick, address: Pick, notes: Pick)
  | delete_job(Pick)
  | set_shift(who: Pick, base: Pick, start: Pick, end: Pick)
  | leave_crew(Pick)
  | set_drive(from: Pick, to: Pick, minutes: Pick)
  | post(job: Pick, offset: Pick)
  | ask(request: Pick, helper: Pick)
  | accept(Pick)
  | decline(Pick)
  | release(Pick)
  | cancel(Pick)
  | report(job: Pick, end: Pick)
  | stay_on(Pick)
  | let_time_pass(Pick)

// In a long morning, the whole crew would soon have left.
type EverydayAction = Action where it is not :leave_crew(_)

test "whatever happens, every helper can make their lifts, and is mailed if their trip changes" (
  actions: [EverydayAction; 24],
  is_tomorrow: Bool,
) with scenarios {
  set_time_limit(10m)
  play(() => {
    (firm, date) = (open_firm(), if is_tomorrow { tuesday } else { monday })
    start_with_questions(firm, date)
    for action in actions { step(firm, date, action) }
  })
}

// Bo's first lift is from 10:30 to 10:40. It's called off this many minutes after it begins.
type Lateness = Int where -1 <= it <= 10

test "however a lift is called off, and whatever follows, the minutes that were worked stay" (
  lateness: Lateness,
  actions: [Action; 6],
) with scenarios {
  set_time_limit(10m)
  play(() => {
    firm = open_firm()
    start_with_questions(firm, monday)
    wait(89m + 1m * lateness)
    calling_off = each(
      Action.decline(0),
      :release(0),
      :cancel(0),
      :delete_job(0),
      :leave_crew(0),
      :leave_crew(1),
      :report(0, 0),
    )
    step(firm, monday, calling_off)
    for action in actions { step(firm, monday, action) }
  })
}

test "a helper needs no drive from a lift that was canceled partway to another on that job"
    with scenarios {
  play(() => {
    firm = open_firm()
    start_with_questions(firm, monday)
    wait(90m)
    for action in [Action.cancel(0), :set_drive(1, 1, 30), :cancel(0), :accept(0)] {
      step(firm, monday, action)
    }

    expect day_of(firm, firm.bo) == ["10:30–10:31 AM", "11:30–11:40 AM"]
  })
}

data Round { minutes_later: Pick, action: Action, job: Pick, end: Pick }

test "whatever is reported on a tight day, it does what the model says" (
  rounds: [Round; 4],
  harbor_to_ridge: Pick,
) with scenarios {
  set_time_limit(10m)
  play(() => {
    firm = open_firm()
    start_tight(firm)
    step(firm, monday, :set_drive(0, 2, harbor_to_ridge))
    for round in rounds {
      wait(1m * round.minutes_later)
      step(firm, monday, :report(round.job, round.end))
      step(firm, monday, round.action)
    }
  })
}

// When each lift in `start_tight` begins.
const lifts_begin: List<Text> = ["10:10", "10:25", "11:00", "11:35", "12:30", "12:50", "13:15"]

type LiftIndex = Int where 0 <= it < 7

test "whatever else happens during a lift, its helper can stay on just when that fits" (
  lift: LiftIndex,
  actions: [Action; 3],
) with scenarios {
  set_time_limit(10m)
  play(() => {
    firm = open_firm()
    start_tight(firm)
    wait_until(lifts_begin[lift])
    for i, action in actions {
      step(firm, monday, :stay_on(i))
      step(firm, monday, action)
    }
  })
}

// Each of them has three jobs, and gives and gets help between those.
fn start_tight(firm: Firm) {
  anns = [(firm.mill, "08:00-11:05"), (firm.mill, "11:05-11:50"), (firm.ridge, "12:10-13:00")]
  bos = [(firm.harbor, "08:00-09:45"), (firm.ridge, "11:30-12:15"), (firm.ridge, "12:25-13:30")]
  cys = [(firm.ridge, "08:30-11:20"), (firm.ridge, "12:00-12:20"), (firm.mill, "13:30-14:00")]
  [ann, bo, cy] = [(firm.ann, anns), (firm.bo, bos), (firm.cy, cys)].map(((who, jobs)) => {
    jobs.map(((district, hours)) => firm.book(who, district, hours))
  }) else never

  for (job, starts, helper) in [
    (cy[0], "11:00", firm.bo),
    (ann[0], "10:10", firm.bo),
    (ann[0], "10:25", firm.bo),
    (bo[1], "11:35", firm.cy),
    (ann[2], "12:30", firm.cy),
    (bo[2], "12:50", firm.cy),
    (bo[2], "13:15", firm.ann),
  ] {
    _ = book_helper(firm, job, starts, 10, helper)
  }
}

// Each step begins on a new minute, so that the clock doesn't move on while it's being checked.
fn step(firm: Firm, date: Date, action: Action) {
  wait(Duration.from_ms(70_000 - Clock.now().ms() % 60_000))
  (before, since) = (firm.dee.send(Server.board.show(date)), checkpoint())
  act(firm, before, action) catch refused { expect refused.kind is :invalid | :not_found }

  after = firm.dee.send(Server.board.show(date))
  check_routes(firm, after)
  for name in ["Ann", "Bo", "Cy"] {
    expect help_given(after, name, before.now) == help_given(before, name, before.now)
    letters = mail_to(name.lower_ascii(), since)
    check_mail(name, before, after, letters, action is :accept(_) | :decline(_))
    misfits = if action is :let_time_pass(_) { [] } else { new_misfits(name, before, after) }
    check_misfit_mail(misfits, letters)
  }
}

// Bo is asked for four lifts that compete for his morning, and has accepted two.
fn start_with_questions(firm: Firm, date: Date) {
  (anns, cys) = (
    firm.book(firm.ann, firm.mill, "09:00-14:00", date: date),
    firm.book(firm.cy, firm.ridge, "09:00-14:00", date: date),
  )
  for (who, job, starts) in [
    (copy firm.ann, anns, "10:30"),
    (copy firm.cy, cys, "11:00"),
    (copy firm.cy, cys, "11:45"),
    (copy firm.ann, anns, "11:30"),
  ] {
    who.ask(who.post(job, starts, 10), firm.bo)
  }

  for pick in [0, 1] {
    act(firm, firm.dee.send(Server.board.show(date)), :accept(pick))
  }
}

fn choose<T: Copy + Owned>(items: [T], pick: Pick) -> T? {
  if items.is_empty() { none } else { copy items[pick % items.size] }
}

fn act(firm: Firm, shown: Board, action: Action) {
  (staff, districts) = ([firm.ann, firm.bo, firm.cy], [firm.harbor, firm.mill, firm.ridge])
  match action {
    :book(who, district, start, length) => {
      (starts, ends) = (clock.time_of(540 + start * 4), clock.time_of(545 + start * 4 + length))
      form = JobForm {
        title: "Job",
        technician_id: staff[who % 3].id,
        district_id: districts[district % 3],
        date: shown.date,
        starts,
        ends,
      }

      _ = firm.dee.send(Server.jobs.add(form))
    }
    :move_job(pick, who, start) => {
      job = choose(shown.jobs, pick) else return
      (starts, ends) = (clock.time_of(540 + start * 4), clock.time_of(560 + start * 4))
      moved = JobForm { ..job.form, technician_id: staff[who % 3].id, starts, ends }
      _ = firm.dee.send(Server.jobs.change(job.id, Edit.of(job.form, moved)))
    }
    :rewrite_job(pick, address, notes) => {
      job = choose(shown.jobs, pick) else return
      rewritten = JobForm {
        ..job.form,
        title: "Secret customer",
        address: if address % 3 == 0 { job.form.address } else { "{address} Secret St" },
        notes: "Secret gate {notes}",
      }

      _ = firm.dee.send(Server.jobs.change(job.id, Edit.of(job.form, rewritten)))
    }
    :set_shift(who, base, start, end) => {
      shift = ShiftForm {
        ..usual_shift(districts[base % 3]),
        starts: clock.time_of(510 + start * 2),
        ends: clock.time_of(840 - end * 3),
      }

      set_shift(firm, staff[who % 3], shift)
    }
    :leave_crew(who) => set_shift(firm, staff[who % 3], none)
    :delete_job(pick) =>
      firm.dee.send(Server.jobs.delete(Seen.of(choose(shown.jobs, pick) else return)))
    :set_drive(from, to, minutes) => {
      was = firm.dee.send(Server.drives.chart()).rows[from % 3].minutes[to % 3]
      set_drive(firm.dee, districts[from % 3], districts[to % 3], was, minutes * 2)
    }
    :post(pick, offset) => {
      job = choose(shown.jobs, pick) else return
      starts = clock.time_of(clock.minute_of(job.form.starts) + offset * 3)
      _ = firm.dee.send(Server.requests.post(job.id, "Load", starts, 5))
    }
    :ask(pick, helper) => {
      request = choose(shown.requests, pick) else return
      firm.dee.send(asking(request.version, staff[helper % 3]))
    }
    :accept(pick) => accept(firm, choose(shown.requests, pick) else return)
    :decline(pick) => {
      request = choose(shown.requests, pick) else return
      named(firm, request.helper).client.send(declining(request.version))
    }
    :release(pick) | :cancel(pick) => {
      request = choose(shown.requests, pick) else return
      named(firm, request.requester).client.send(
        if action is :cancel(_) { canceling(request.version) } else { releasing(request.version) }
      )
    }
    :report(pick, end) => {
      // Most jobs haven't begun, and few reports would go through if those were chosen as often.
      begun = shown.jobs.filter(job => clock.minute_of(job.form.starts) < shown.now.minute)
      report_and_check(
        firm,
        shown,
        (choose(if pick < 50 { begun } else { shown.jobs }, pick) else return).id,
        end,
      )
    }
    :stay_on(pick) => {
      begun = shown.requests.filter(it => it.stage is :covered and it.span.start < shown.now.minute)
      stay_on(firm, shown, choose(if pick < 50 { begun } else { shown.requests }, pick) else return)
    }
    :let_time_pass(minutes) => wait(1m * (minutes / 2))
  }
}

// What's shown and what's saved both have to be as the model says.
fn report_and_check(firm: Firm, shown: Board, job_id: Str, pick: Pick) {
  (was, now) = (report_model.plan_on(shown, job_id), shown.now.minute)
  job = was.jobs.first_where(it => it.id == job_id) else never
  typed = if pick < 58 { now + (pick - 10) * 4 } else { 1320 + (pick - 58) * 119 }
  (choice, end): (NewEnd, Int) = match pick {
    0..=2 => (:finished, now)
    3..=5 => (:more(15), max(job.end, now) + 15)
    6..=8 => (:more(30), max(job.end, now) + 30)
    else => (:at(clock.time_of(typed)), typed)
  }

  helped = ["Ann", "Bo", "Cy"]
    .flat_map(name => help_in(shown, name))
    .map(it => firm.dee.send(Server.shortlist.show(it.id)).request)
  chart = firm.dee.send(Server.drives.chart()).rows
  plan = report_model.plan_after(shown, helped, chart, job_id, end) else {
    expect refusal_of_report(firm.dee, job_id, choice) != ""
    return
  }

  effects = firm.dee.send(Server.reports.preview(job_id, choice)).effects
  expect effects.jobs.map(it => (it.id, Int(it.to.start)))
    == plan.jobs.filter(it => it.id != job_id and not was.jobs.has(it)).map(it => (it.id, it.start))
  expect effects.requests
      .map(it => (it.id, it.to.map(span => Int(span.start))))
      .sorted_by(it => it.0[..])
    == was.requests.filter(it => not plan.requests.has(it)).map(it => {
      (it.id, plan.requests.first_where(moved => moved.id == it.id)?.start)
    })

  expect effects.lifts.map(it => it.id).sorted()
    == was.lifts.filter(it => not plan.lifts.has(it)).map(it => it.id)

  firm.dee.send(Server.reports.save(Seen.of(effects), choice))
  after = firm.dee.send(Server.board.show(shown.date))
  expect report_model.plan_on(after, job_id) == plan
  expect after.jobs.all(
    it => plan.jobs.any(own => own.id == it.id) or shown.jobs.any(other => other.form == it.form)
  )
  for change in effects.requests {
    expect after.requests.all(it => it.id != change.id or it.helper == "")
  }
}

fn stay_on(firm: Firm, shown: Board, lift: Summary) {
  (can_stay, since) = (has_time_to_stay(firm, shown, lift), checkpoint())
  pressing = Server.long_lifts.stay_on(Seen.of(LiftEnd { id: lift.id, minute: lift.span.end }))
  expect (refusal(() => named(firm, lift.helper).client.send(pressing)) == "") == can_stay
  for name in ["ann", "bo", "cy"] { expect mail_to(name, since).all(is_about_a_misfit) }

  after = firm.dee.send(Server.board.show(shown.date))
  expect after.jobs.map(it => (it.id, it.form)) == shown.jobs.map(it => (it.id, it.form))
  expect after.requests.map(it => (it.id, it.helper, it.span.start, Int(it.span.end)))
    == shown.requests.map(it => {
      (
        it.id,
        it.helper,
        it.span.start,
        it.span.end + if can_stay and it.id == lift.id { 10 } else { 0 },
      )
    })
}

// The lift is under way, and 10 minutes more are within its job and leave time to drive on.
fn has_time_to_stay(firm: Firm, shown: Board, lift: Summary) -> Bool {
  if lift.stage is not :covered or lift.span.start >= shown.now.minutes_gone(shown.date) {
    return false
  }

  lane = shown.lanes.first_where(it => it.name == lift.helper) else never
  (some(base), some(hours)) = (lane.base, lane.hours) else never
  next = lane.entries.first_where(it => it.span.start > lift.span.start)
  rows = firm.dee.send(Server.drives.chart()).rows
  [from, to] = [lift.district, next?.district else base].map(
    name => rows.find_where(it => it.name == name) else never
  ) else never

  is_same_job = next is some(stop) and job_at(firm, shown, stop) == lift.job_id
  drive = if is_same_job { 0 } else { rows[from].minutes[to] else never }
  job = shown.jobs.first_where(it => it.id == lift.job_id) else never
  end = lift.span.end + 10
  end <= min(clock.minute_of(job.form.ends), hours.end)
    and end + drive <= (next?.span.start else hours.end)
}

fn set_shift(firm: Firm, who: Technician, shift: ShiftForm?) {
  was = copy firm.dee.send(Server.people.list()).first_where(it => it.id == who.id)?.shift
  _ = firm.dee.send(Server.crew.set_shift(who.id, Edit.of(was, shift)))
}

fn named(firm: Firm, name: Str) -> Technician {
  match name {
    "Ann" => copy firm.ann
    "Cy" => copy firm.cy
    else => copy firm.bo
  }
}

// The helper tries even if their screen says that it doesn't fit, and the server has to agree with
// it.
fn accept(firm: Firm, request: Summary) {
  helper = named(firm, request.helper).client
  questions = helper.send(Server.inbox.show()).questions
  question = questions.first_where(it => it.request.id == request.id) else return
  reply = helper.post_call(match question.prospect {
    :fits(trip) => accepting_trip(request.version, trip)
    :blocked(_) => accepting(request.version)
  })

  expect reply.status() == if question.prospect is :fits(_) { 200 } else { 400 }
}

fn check_routes(firm: Firm, shown: Board) {
  rows = firm.dee.send(Server.drives.chart()).rows
  for lane in shown.lanes {
    (some(base), some(hours)) = (lane.base, lane.hours) else {
      expect not shown.requests.any(it => it.stage is :covered and it.helper == lane.name)
      continue
    }

    var place: Text = base, last_job = "", free_at = hours.start, is_after_lift = false
    stops = lane.entries.map(
      it => (it.district, it.span.start, it.span.end, it.kind is :lift, job_at(firm, shown, it))
    )
    for i in 1..stops.size { expect stops[i].1 >= stops[i - 1].2 }
    for (district, start, end, is_help, job) in stops
        + [(base, hours.end, hours.end, false, "base")] {
      (from, to) = (
        rows.find_where(it => it.name == place) else never,
        rows.find_where(it => it.name == district) else never,
      )
      is_lift = is_help and (shown.date > shown.now.date or end > shown.now.minute)
      if is_lift { expect hours.start <= start and end <= hours.end }
      if (is_lift or is_after_lift) and (job != last_job or district != place) {
        expect start >= free_at + (rows[from].minutes[to] else never)
      }

      (place, last_job, free_at, is_after_lift) = (district, job, end, is_lift)
    }
  }

  lift_count = shown.lanes.sum(lane => lane.entries.count(it => it.kind is :lift))
  expect lift_count == shown.requests.count(it => it.stage is :covered | :done)
}

// A stop that was cut short may be of a canceled request, which the board doesn't list.
fn job_at(firm: Firm, shown: Board, entry: Entry) -> Text {
  if entry.kind is :job { return entry.id }
  copy shown.requests.first_where(it => it.id == entry.id)?.job_id
    else firm.dee.send(Server.shortlist.show(entry.id)).request.job_id
}

fn lifts_in(shown: Board, name: Str) -> List<Entry> {
  help_in(shown, name).filter(it => it.kind is :lift)
}

fn help_in(shown: Board, name: Str) -> List<Entry> {
  shown.lanes
    .filter(lane => lane.name == name)
    .flat_map(lane => lane.entries.filter(it => it.kind is not :job))
}

// Where they had been lending a hand by then, from which minute to which. Nothing can undo that.
fn help_given(shown: Board, name: Str, now: Reading) -> List<(Text, Int, Int)> {
  gone = now.minutes_gone(shown.date)
  help_in(shown, name)
    .filter(it => it.span.start < gone)
    .map(it => (it.district, it.span.start, min(it.span.end, gone)))
}

// An answer only changes the day of whoever gives it, so `is_own_doing` is the same for everyone.
fn check_mail(name: Str, before: Board, after: Board, letters: [Text], is_own_doing: Bool) {
  expect not letters.any(letter => letter.contains("Secret"))

  (lifts, gone) = (lifts_in(after, name), after.now.minutes_gone(after.date))
  var news = List<Text>()
  for was in lifts_in(before, name) {
    if is_own_doing { break }
    request = before.requests.first_where(it => it.id == was.id) else never
    which = "{request.requester} at {was.span.text()}"
    lift = lifts.first_where(it => it.id == was.id) else {
      expect letters.any(letter => letter.contains("Don't go: you're no longer helping {which}"))
      continue
    }

    if lift.leave_by < was.leave_by and lift.span.start >= gone {
      news.push("leave by {clock.time_text(lift.leave_by)} to help {which}")
    }

    if lift.address != was.address and lift.span.end > gone {
      news.push("address has changed for helping {which}")
    }
  }

  trip_letters = letters.filter(letter => letter.contains("leave by") or letter.contains("address"))
  expect trip_letters.size == news.size
  for words in news { expect trip_letters.any(letter => letter.contains(words)) }
}

// Their questions that could be accepted before the step, and are still waiting but now can't.
fn new_misfits(name: Str, before: Board, after: Board) -> List<Summary> {
  after.requests.filter(request => {
    request.requester == name
      and request.stage is :no_longer_fits
      and before.requests.any(was => was.version == request.version and was.stage is :waiting)
  })
}

fn is_about_a_misfit(letter: Text) -> Bool { letter.contains("can no longer make it") }

fn check_misfit_mail(misfits: [Summary], letters: [Text]) {
  expect letters.count(is_about_a_misfit) == misfits.size
  for request in misfits {
    words =
      "{request.helper} can no longer make it. You still need a helper at {request.span.text()}"
    expect letters.any(letter => letter.contains(words) and letter.contains(request.id))
  }
}
