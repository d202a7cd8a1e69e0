import calls { Edit, Seen }
import time
import server/scenarios { wait }
import ./crew { ShiftForm }
import ./helpers {
  Firm, at, declining, lifts_of, monday, open_firm, refusal, releasing, set_drive, tuesday,
  usual_shift,
}
import ./jobs { JobForm }
import ./main { play }
import ./board
import ./requests
import ./people
import ./firm_clock

with scenarios

const in_the_way =
  "That wouldn't leave Bo time to help Ann at 10:30 AM on March 1. Release Bo from that lift first."

test "no job can take the time that a helper needs for driving" {
  play(() => {
    firm = open_firm()
    _ = firm.morning(:accepted)
    expect refusal(() => firm.book(firm.bo, firm.harbor, each("10:00-10:16", "10:59-11:10")))
      == in_the_way

    first = copy firm.dee.send(Server.board.show(monday)).jobs[0]
    longer = Edit.of(first.form, JobForm { ..first.form, ends: at("10:16") })
    expect refusal(() => firm.dee.send(Server.jobs.change(first.id, longer))) == in_the_way
    _ = firm.book(firm.bo, firm.harbor, "10:00-10:15")
    _ = firm.book(firm.bo, firm.harbor, "11:00-11:10")
  })
}

test "nor can a longer drive or a shorter shift, until the helper is released" {
  play(() => {
    firm = open_firm()
    id = firm.morning(:accepted).lift
    usual = usual_shift(firm.harbor)
    shorter =
      each(ShiftForm { ..usual, ends: at("10:40") }, ShiftForm { ..usual, weekdays: [:friday] })
    shortening = Server.crew.set_shift(firm.bo.id, Edit.of(some(usual), some(shorter)))
    expect refusal(() => firm.dee.send(shortening)) == in_the_way
    expect refusal(() => set_drive(firm.dee, firm.harbor, firm.mill, 15, 31)) == in_the_way
    expect refusal(() => set_drive(firm.dee, firm.harbor, firm.mill, 15, none)) == in_the_way

    letting_go = releasing(firm.version(id))
    expect firm.cy.client.send(letting_go) fails e and e.kind is :not_found
    firm.dee.send(letting_go)
    _ = firm.dee.send(shortening)
    set_drive(firm.dee, firm.harbor, firm.mill, 15, 31)
  })
}

test "a helper who hasn't left yet can't be given a drive that they should have begun already" {
  play(() => {
    firm = open_firm()
    _ = firm.morning(:accepted)

    // It's 10:10. Bo has been free since 10:00, and is to leave at 10:15.
    wait(70m)
    expect refusal(() => set_drive(firm.dee, firm.harbor, firm.mill, 15, 21)) == in_the_way
    set_drive(firm.dee, firm.harbor, firm.mill, 15, 20)
  })
}

test "a helper who is on the road or lifting doesn't hold up other changes" {
  play(() => {
    firm = open_firm()
    _ = firm.morning(:accepted)
    wait(each(85m, 95m))
    _ = firm.book(firm.bo, firm.harbor, "15:00-16:00")
    expect lifts_of(firm, firm.bo) == [630]
  })
}

test "a helper whose first lift ends early is still booked for the one that they go on to" {
  play(() => {
    firm = open_firm()
    first = firm.morning(:accepted).lift
    second = firm.cy.post(firm.book(firm.cy, firm.ridge, "08:00-12:00"), "11:05", 10)
    firm.cy.ask(second, firm.bo)
    firm.bo.accept(second, leave_by: "10:45")

    // At 10:40 it's too late to leave Harbor for Ridge, but Bo is in Mill.
    wait(100m)
    firm.ann.release(first)
    expect lifts_of(firm, firm.bo) == [665]
  })
}

test "during a lift, the helper's next job can't be moved out of their reach" {
  play(() => {
    firm = open_firm()
    _ = firm.morning(:accepted)
    wait(each(91m, 104m))
    next = copy firm.dee.send(Server.board.show(monday)).jobs[1]
    [too_early, just_right] = ["11:04", "11:05"].map(starts => {
      Server.jobs.change(next.id, Edit.of(next.form, JobForm { ..next.form, starts: at(starts) }))
    }) else never

    expect refusal(() => firm.dee.send(too_early)) == in_the_way
    _ = firm.dee.send(just_right)
  })
}

test "help on a later day is kept possible too, and is reopened if the helper leaves" {
  play(() => {
    firm = open_firm()
    date = each(tuesday, time.Date { year: 2031, month: 1, day: 6 })
    id = firm.ann.post(firm.book(firm.ann, firm.mill, "07:00-12:00", date: date), "08:00", 15)
    firm.ann.ask(id, firm.bo)
    firm.bo.accept(id, extra_minutes: 30, leave_by: "07:45")

    // Today, that time has gone by already.
    why = in_the_way.replace("10:30 AM on March 1", "8:00 AM on {clock.date_text(date)}")
    expect refusal(() => firm.book(firm.bo, firm.harbor, "07:00-07:46", date: date)) == why
    expect refusal(() => set_drive(firm.dee, firm.harbor, firm.mill, 15, 61)) == why
    _ = firm.book(firm.bo, firm.harbor, "07:00-07:45", date: date)

    firm.dee.send(Server.people.set_disabled(firm.bo.id, true))
    expect firm.dee.send(Server.board.show(date)).requests[0].stage is :needs_helper
  })
}

test "taking someone off the crew reopens the help that they owe" {
  play(() => {
    firm = open_firm()
    id = firm.morning(:accepted).lift
    if each(true, false) {
      firm.dee.send(Server.people.set_disabled(firm.bo.id, true))
    } else {
      _ = firm.dee.send(
        Server.crew.set_shift(firm.bo.id, Edit.of(some(usual_shift(firm.harbor)), none))
      )
    }

    expect lifts_of(firm, firm.bo).is_empty()
    firm.ann.ask(id, firm.cy)
  })
}

test "withdrawing an invitation takes that person off the crew, and ends any question to them" {
  play(() => {
    firm = open_firm()
    firm.dee.send(Server.people.invite("Ed", "ed@example.com", :technician))
    ed_id = people.id_of(firm.dee, "ed")
    _ = firm.dee.send(Server.crew.set_shift(ed_id, Edit.of(none, some(usual_shift(firm.harbor)))))
    id = firm.ann.post(firm.book(firm.ann, firm.mill, "08:00-12:00"), "10:30", 15)
    firm.ann.client.send(Server.requests.ask(Seen.of(firm.version(id)), ed_id))

    firm.dee.send(Server.people.withdraw(ed_id))
    shown = firm.dee.send(Server.board.show(monday))
    expect shown.lanes.map(lane => lane.name) == ["Ann", "Bo", "Cy"]
    expect shown.requests[0].stage is :needs_helper
  })
}

test "a helper who could only reach a lift by way of another is released when that one goes" {
  play(() => {
    firm = open_firm()
    first = firm.morning(:accepted).lift
    set_drive(firm.dee, firm.harbor, firm.ridge, 30, 90)
    second = firm.cy.post(firm.book(firm.cy, firm.ridge, "08:00-12:00"), "11:05", 10)
    firm.cy.ask(second, firm.bo)
    firm.bo.accept(second, leave_by: "10:45")
    expect lifts_of(firm, firm.bo) == [630, 665]

    match each(1, 2, 3, 4) {
      1 => firm.bo.decline(first)
      2 => firm.ann.release(first)
      3 => firm.ann.cancel(first)
      else =>
        firm.dee.send(Server.jobs.delete(Seen.of(firm.dee.send(Server.board.show(monday)).jobs[2])))
    }

    expect lifts_of(firm, firm.bo).is_empty()
  })
}

test "one release can lead to another, and spares a lift that's still in reach" {
  play(() => {
    firm = open_firm()
    first = firm.morning(:accepted, ridge: ["11:30-14:00"]).lift
    set_drive(firm.dee, firm.harbor, firm.ridge, 30, 90)
    cys_job = firm.book(firm.cy, firm.ridge, "08:00-16:00")
    for (starts, extra, leave_by) in [
      ("11:05", 5, "10:45"), ("11:15", 0, "11:15"), ("14:05", 5, "14:00"),
    ] {
      id = firm.cy.post(cys_job, starts, 5)
      firm.cy.ask(id, firm.bo)
      firm.bo.accept(id, extra_minutes: extra, leave_by: leave_by)
    }

    firm.ann.cancel(first)
    expect lifts_of(firm, firm.bo) == [845]
  })
}

test "help that has been given stays, and no longer holds up the chart" {
  play(() => {
    firm = open_firm()
    id = firm.morning(:accepted).lift
    wait(105m)
    stays = "That help has been given, so it stays on the record."
    expect refusal(() => firm.ann.cancel(id)) == stays
    expect refusal(() => firm.ann.release(id)) == stays
    expect refusal(() => firm.bo.client.send(declining(firm.version(id))))
      == "That lift's time has passed."

    job = copy firm.dee.send(Server.board.show(monday)).jobs[2]
    job_stays = "This job had a hand at 10:30–10:45 AM, which stays on the record."
    expect refusal(() => firm.dee.send(Server.jobs.delete(Seen.of(job)))) == job_stays
    moved = Edit.of(job.form, JobForm { ..job.form, district_id: firm.ridge })
    expect refusal(() => firm.dee.send(Server.jobs.change(job.id, moved))) == job_stays

    set_drive(firm.dee, firm.harbor, firm.mill, 15, 60)
    firm.dee.send(Server.people.set_disabled(firm.bo.id, true))
    expect lifts_of(firm, firm.bo) == [630]
  })
}

// Bo helped Ann at 10:30, and the drive there has since become too long for that gap. The firm then
// finds that its clock was six hours fast.
fn clock_is_set_back(firm: Firm) {
  _ = firm.morning(:accepted)
  wait(105m)
  set_drive(firm.dee, firm.harbor, firm.mill, 15, 60)
  _ = firm.dee.send(Server.firm_clock.set_zone(Edit.of("UTC", "America/Chicago")))
}

test "a lift that setting the clock back brings up doesn't hold up other changes" {
  play(() => {
    firm = open_firm()
    clock_is_set_back(firm)
    _ = firm.book(firm.cy, firm.ridge, "13:00-14:00")
    set_drive(firm.dee, firm.ridge, firm.ridge, 5, 6)
    usual = usual_shift(firm.harbor)
    shorter = ShiftForm { ..usual, ends: at("16:00") }
    _ = firm.dee.send(Server.crew.set_shift(firm.cy.id, Edit.of(some(usual), some(shorter))))
  })
}

test "nor is it reopened when a stranger cancels a request of their own" {
  play(() => {
    firm = open_firm()
    id = firm.cy.post(firm.book(firm.cy, firm.ridge, "13:00-14:00"), "13:30", 10)
    clock_is_set_back(firm)
    firm.cy.cancel(id)
    expect lifts_of(firm, firm.bo) == [630]
  })
}
