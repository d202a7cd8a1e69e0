// Reports that make a job end later.
import calls { Edit, Seen }
import test_tabs { css }
import server/scenarios { kill, start, wait }
import ./helpers {
  Firm, Morning, at, book_helper, canceling, day_of, history_of, is_one_saying, lifts_of, mail_to,
  monday, once_mail_has_gone, open_firm, refusal, refusal_of_report, report, set_drive, stage_of,
  tuesday, two_jobs, until,
}
import ./jobs { JobForm }
import ./main { play }
import ./board
import ./inbox
import ./shortlist
import ./reports

with scenarios

const ridge_as_booked: List<Text> = ["11:30 AM–1:30 PM", "1:45–3:00 PM"]

test "a lift that still fits is kept, and one more minute releases it" with test_tabs {
  play(() => {
    Morning { firm, harbor_job, lift, .. } = open_firm().morning(:accepted, ridge: two_jobs)
    since = once_mail_has_gone()
    report(firm.bo.client, harbor_job, :more(15))
    expect day_of(firm, firm.bo)
      == ["8:00–10:15 AM, booked 8:00–10:00 AM", "10:30–10:45 AM"] + ridge_as_booked
    for name in ["ann", "bo", "cy", "dee"] { expect mail_to(name, since).is_empty() }

    shown = firm.bo.client.send(Server.reports.preview(harbor_job, until("10:16"))).effects
    expect shown.lifts.map(it => it.id) == [lift] and shown.jobs.is_empty()
    expect stage_of(firm, lift) is :covered
    report(firm.bo.client, harbor_job, until("10:16"))
    expect day_of(firm, firm.bo) == ["8:00–10:16 AM, booked 8:00–10:00 AM"] + ridge_as_booked
    expect is_one_saying(mail_to("ann", since), "You still need a helper at 10:30–10:45 AM")
    expect mail_to("bo", since).is_empty()

    ann = firm.ann.client.open_tab("/requests/{lift}")
    expect ann.texts(css(".history li:last-child span")) == ["Bo is running late, and can't come."]
    expect ann.texts(css(".best .name")) == ["Cy"]
      and ann.texts(css(".extra strong")) == ["+30 min"]
    expect ann.texts(css(".cannot li")) == ["Bo Would get there 1 min late"]
  })
}

test "a dispatcher's report goes through where her edit is refused, and nothing moves back" {
  play(() => {
    Morning { firm, harbor_job, lift, .. } = open_firm().morning(:accepted, ridge: two_jobs)
    form = copy firm.saved_job(harbor_job).form
    longer = Server.jobs.change(harbor_job, Edit.of(form, JobForm { ..form, ends: at("11:20") }))
    expect refusal(() => firm.dee.send(longer))
      == "Bo is lending a hand at 10:30–10:45 AM. Release them first, or pick another time."

    since = once_mail_has_gone()
    report(firm.dee, harbor_job, until("11:20"))
    expect is_one_saying(mail_to("bo", since), "Don't go: you're no longer helping Ann at 10:30")
    expect is_one_saying(mail_to("ann", since), "You still need a helper at 10:30–10:45 AM")
    expect firm.bo.client.send(Server.inbox.show()).called_off.map(it => it.id) == [lift]
    kill()
    start([])
    pushed: List<Text> = [
      "11:50 AM–1:50 PM, booked 11:30 AM–1:30 PM",
      "1:55–3:10 PM, booked 1:45–3:00 PM",
    ]
    expect day_of(firm, firm.bo) == ["8:00–11:20 AM, booked 8:00–10:00 AM"] + pushed

    report(firm.bo.client, harbor_job, until("10:00"))
    expect day_of(firm, firm.bo) == ["8:00–10:00 AM"] + pushed
    shown = firm.ann.client.send(Server.shortlist.show(lift))
    expect shown.request.stage is :needs_helper
    expect (shown.candidates[0].name, shown.candidates[0].trip.extra) == ("Bo", 5)
  })
}

test "a request on a pushed job moves only if it's left outside" {
  play(() => {
    Morning { firm, harbor_job, ridge_jobs, .. } = open_firm().morning(:accepted, ridge: two_jobs)
    [first, second] = ["11:35", "13:00"].map(
      starts => book_helper(firm, ridge_jobs[0], starts, 15, firm.cy)
    ) else never
    (asked, at_the_edge) =
      (firm.bo.post(ridge_jobs[1], "13:50", 10), firm.bo.post(ridge_jobs[1], "13:55", 10))
    firm.bo.ask(asked, firm.ann)

    (since, is_by_bo) = (once_mail_has_gone(), each(true, false))
    (who, name) = if is_by_bo { (firm.bo.client, "Bo") } else { (firm.dee, "Dee") }
    shown = who.send(Server.reports.preview(harbor_job, until("11:20"))).effects
    expect shown.requests.map(it => (it.id, it.to?.text()))
      == [(first, some("11:55 AM–12:10 PM")), (asked, some("2:00–2:10 PM"))]
    report(who, harbor_job, until("11:20"))

    on_board = firm.dee.send(Server.board.show(monday)).requests.filter(it => it.requester == "Bo")
    expect on_board.map(it => (it.id, it.span.start, it.stage)) == [
      (first, 715, :needs_helper),
      (second, 780, :covered),
      (at_the_edge, 835, :needs_helper),
      (asked, 840, :needs_helper),
    ]
    expect history_of(firm, first)[3..]
      == ["{name} released Cy.", "{name} moved it to 11:55 AM–12:10 PM."]
    expect firm.ann.client.send(Server.inbox.show()).questions.is_empty()

    letters = mail_to("cy", since)
    expect letters.size == 2
    expect letters.any(it => it.contains("Don't go: you're no longer helping Bo at 11:35–11:50 AM"))
    expect letters.any(it => it.contains("leave by 12:30 PM to help Bo at 1:00–1:15 PM"))
    expect mail_to("bo", since).any(it => it.contains("still need a helper at 11:55"))
      == not is_by_bo
  })
}

const too_late = "It's too late to change this job's end, because"

test "a job's end can be reported after it has passed, until a later job is over" {
  play(() => {
    Morning { firm, harbor_job, lift, .. } = open_firm().morning(:accepted, ridge: two_jobs)
    firm.bo.decline(lift)
    match each("11:45", "1:29", "1:30") {
      "11:45" => {
        wait(165m)
        expect firm.bo.client.send(Server.reports.preview(harbor_job, :more(30))).span.end == 735
        report(firm.bo.client, harbor_job, :finished)
        expect day_of(firm, firm.bo) == [
          "8:00–11:45 AM, booked 8:00–10:00 AM",
          "12:15–2:15 PM, booked 11:30 AM–1:30 PM",
          "2:20–3:35 PM, booked 1:45–3:00 PM",
        ]
      }
      "1:29" => {
        wait(269m)
        report(firm.bo.client, harbor_job, :finished)
      }
      else => {
        wait(270m)
        expect refusal_of_report(firm.bo.client, harbor_job, :finished)
          == "{too_late} a later job, at 11:30 AM–1:30 PM, is over."
      }
    }
  })
}

test "it's too late once a lift after the job has begun, even if it was cut short" {
  play(() => {
    Morning { firm, harbor_job, anns_job, lift, .. } =
      open_firm().morning(:accepted, ridge: two_jobs)
    wait(90m)
    _ = firm.bo.client.send(Server.reports.preview(harbor_job, :finished))
    wait(5m)
    match each("goes on", "backs out", "job deleted", "is over") {
      "backs out" => firm.bo.decline(lift)
      "job deleted" => firm.dee.send(Server.jobs.delete(Seen.of(firm.saved_job(anns_job))))
      "is over" => wait(20m)
      else => {}
    }

    expect refusal_of_report(each(firm.bo.client, firm.dee), harbor_job, :finished)
      == "{too_late} Ann's lift at 10:30 AM has begun."
  })
}

test "so it is once they've had a hand on a later job, but not on this one" {
  play(() => {
    Morning { firm, harbor_job, ridge_jobs, lift, .. } =
      open_firm().morning(:accepted, ridge: two_jobs)
    firm.bo.decline(lift)
    id = book_helper(firm, ridge_jobs[0], "11:35", 15, firm.cy)
    wait(160m)
    if each(true, false) { firm.cy.decline(id) }
    expect refusal_of_report(firm.bo.client, harbor_job, :finished)
      == "{too_late} Bo's lift at 11:35 AM has begun."
    report(firm.bo.client, ridge_jobs[0], :more(15))
    expect day_of(firm, firm.bo)[2] == "1:50–3:05 PM, booked 1:45–3:00 PM"
  })
}

test "a hand that was cut short counts if it was on a later job, however that has been edited" {
  play(() => {
    firm = open_firm()
    (first, second) = (
      firm.book(firm.bo, firm.harbor, "08:00-09:20"),
      firm.book(firm.bo, firm.harbor, "09:25-11:00"),
    )
    id = book_helper(firm, second, "09:40", 15, firm.cy)
    wait(45m)
    firm.dee.send(canceling(firm.version(id)))

    // The stop, from 9:40 to 9:45, is then after the second job's end, or before the first's.
    match each("shortened", "put off", "deleted") {
      "shortened" => {
        edit_hours(firm, second, "09:25", "09:35")
        report(firm.bo.client, second, :more(15))
      }
      "put off" => {
        edit_hours(firm, second, "13:00", "14:00")
        edit_hours(firm, first, "08:00", "10:00")
      }
      else => firm.dee.send(Server.jobs.delete(Seen.of(firm.saved_job(second))))
    }

    expect refusal_of_report(firm.bo.client, first, :finished)
      == "{too_late} Bo's lift at 9:40 AM has begun."
  })
}

fn edit_hours(firm: Firm, id: Str, starts: Str, ends: Str) {
  form = copy firm.saved_job(id).form
  _ = firm.dee.send(Server.jobs.change(id, Edit.of(form, JobForm {
    ..form,
    starts: at(starts),
    ends: at(ends),
  })))
}

test "a job can run past the shift, but none past midnight" {
  play(() => {
    Morning { firm, harbor_job, .. } = open_firm().morning(:accepted, ridge: two_jobs)
    past_midnight = "That would run a job past midnight. Each has to end by 11:59 PM."
    before = firm.dee.send(Server.board.show(monday))
    for end in ["20:30", "20:10"] {
      expect refusal_of_report(firm.bo.client, harbor_job, until(end)) == past_midnight
    }

    expect firm.dee.send(Server.board.show(monday)) == before
    report(firm.bo.client, harbor_job, until("20:09"))
    expect day_of(firm, firm.bo)[2] == "10:44–11:59 PM, booked 1:45–3:00 PM"
    expect refusal_of_report(
      firm.cy.client,
      firm.book(firm.cy, firm.mill, "08:00-23:50"),
      :more(15),
    ) == past_midnight
  })
}

test "the pushing stops at the first job that needn't move, and a missing drive counts as zero" {
  play(() => {
    firm = open_firm()
    set_drive(firm.dee, firm.harbor, firm.mill, 15, none)
    id = firm.book(firm.bo, firm.harbor, "08:00-10:00")

    // They're booked out of order, and there's no time for the drive to the last.
    for (district, hours) in [
      (firm.harbor, "12:00-13:00"),
      (firm.ridge, "11:30-12:00"),
      (firm.mill, "10:00-11:00"),
    ] {
      _ = firm.book(firm.bo, district, hours)
    }

    _ = firm.book(firm.bo, firm.harbor, "10:00-11:00", date: tuesday)
    others = firm.dee.send(Server.board.show(tuesday)).lanes

    report(firm.bo.client, id, until("10:10"))
    expect day_of(firm, firm.bo)[1..]
      == ["10:10–11:10 AM, booked 10:00–11:00 AM", "11:30 AM–12:00 PM", "12:00–1:00 PM"]
    expect firm.dee.send(Server.board.show(tuesday)).lanes == others
  })
}

test "an end that's no later moves no job, even if the drive to the next doesn't fit" {
  play(() => {
    firm = open_firm()
    id = firm.book(firm.bo, firm.harbor, "08:00-10:00")
    _ = firm.book(firm.bo, firm.ridge, "10:00-11:00")
    report(firm.bo.client, id, until(each("09:55", "10:00")))
    expect day_of(firm, firm.bo)[1] == "10:00–11:00 AM"
  })
}

test "losing one lift loses the next, if that could only be reached by way of it" {
  play(() => {
    firm = open_firm()
    id = firm.book(firm.bo, firm.harbor, "08:00-10:00")
    (anns, cys) =
      (firm.book(firm.ann, firm.mill, "08:00-14:00"), firm.book(firm.cy, firm.ridge, "08:00-14:00"))

    // Ridge is then 35 minutes away by Mill, and 60 by the direct drive.
    _ = book_helper(firm, cys, "11:10", 10, firm.bo)
    _ = book_helper(firm, anns, "10:30", 15, firm.bo)
    _ = book_helper(firm, anns, "13:00", 15, firm.bo)
    direct = each(30, 60)
    set_drive(firm.dee, firm.harbor, firm.ridge, 30, direct)
    report(firm.bo.client, id, until(each("10:16", "10:40")))
    expect lifts_of(firm, firm.bo) == if direct == 30 { [670, 780] } else { [780] }
  })
}

test "a second report can't be added to one that its sender hasn't seen" {
  play(() => {
    firm = open_firm()
    id = firm.book(firm.cy, firm.mill, "08:00-09:30")
    shown = firm.cy.client.send(Server.reports.preview(id, :more(15)))
    report(firm.dee, id, :more(15))
    expect firm.cy.client.send(Server.reports.save(Seen.of(shown.effects), :more(15))) fails e
      and e.code == "changed_elsewhere"
    expect day_of(firm, firm.cy) == ["8:00–9:45 AM, booked 8:00–9:30 AM"]
  })
}
