// Reports of a job's end, and those that make it earlier.
import calls { Edit }
import test_tabs { css }
import server/scenarios { TestClient, wait }
import ./helpers {
  Morning, at, book_helper, day_of, is_one_saying, mail_to, monday, once_mail_has_gone, open_firm,
  refusal_of_report, report, set_drive, stage_of, tuesday, two_jobs, until,
}
import ./jobs { JobForm }
import ./main { play }
import ./board
import ./inbox
import ./summary { Stage }

with scenarios

test "someone who finishes early can help at once" with test_tabs {
  play(() => {
    Morning { firm, harbor_job, anns_job, .. } = open_firm().morning(:accepted, ridge: two_jobs)
    wait(20m)
    ann = firm.ann.client.open_tab("/requests/{firm.ann.post(anns_job, "09:35", 15)}")
    expect ann.texts(css(".cannot li")) == ["Bo Has an appointment then"]

    report(firm.bo.client, harbor_job, :finished)
    expect day_of(firm, firm.bo) == [
      "8:00–9:20 AM, booked 8:00–10:00 AM",
      "10:30–10:45 AM",
      "11:30 AM–1:30 PM",
      "1:45–3:00 PM",
    ]
    wait(2s)
    expect ann.texts(css(".best .name")) == ["Bo"]
    expect ann.texts(css(".best .extra strong")) == ["+0 min"]
    expect ann.texts(css(".best .place:first-child small")) == ["leave by 9:20 AM"]
  })
}

test "finishing cancels each request that would run past the end, and keeps the help that was given" {
  play(() => {
    Morning { firm, anns_job, lift, .. } = open_firm().morning(:accepted, ridge: two_jobs)
    later = firm.ann.post(anns_job, "11:30", 15)
    firm.ann.ask(later, firm.cy)
    (since_nine, job, stage, bos_stop) = each<(Duration, Text, Stage, Text)>(
      (100m, "8:00–10:40 AM", :canceled, "10:30–10:40 AM"),
      (105m, "8:00–10:45 AM", :done, "10:30–10:45 AM"),
      (110m, "8:00–10:50 AM", :done, "10:30–10:45 AM"),
    )
    wait(since_nine)
    since = once_mail_has_gone()
    shown = firm.ann.client.send(Server.reports.preview(anns_job, :finished))
    expect shown.effects.requests.map(it => it.id)
      == if stage is :done { [later] } else { [lift, later] }

    report(firm.ann.client, anns_job, :finished)
    expect day_of(firm, firm.ann) == ["{job}, booked 8:00 AM–12:00 PM"]
    expect stage_of(firm, lift) == stage and stage_of(firm, later) is :canceled
    expect firm.cy.client.send(Server.inbox.show()).questions.is_empty()
    expect day_of(firm, firm.bo)[1] == bos_stop
    expect is_one_saying(mail_to("bo", since), "Don't go") == (stage is :canceled)
    expect mail_to("ann", since).is_empty() and mail_to("cy", since).is_empty()
  })
}

test "a helper who was to go on from a canceled lift hears what becomes of the next" {
  play(() => {
    Morning { firm, anns_job, .. } = open_firm().morning(:accepted, ridge: two_jobs)

    // From Harbor, the first of these is a drive that Bo should have begun by now, at 10:20.
    (direct, stage, news) = each<(Int, Stage, Text)>(
      (60, :covered, "leave by 10:05 AM to help Cy at 11:05"),
      (90, :needs_helper, "no longer helping Cy at 11:05"),
    )
    set_drive(firm.dee, firm.harbor, firm.ridge, 30, direct)
    id = book_helper(firm, firm.book(firm.cy, firm.ridge, "08:00-12:00"), "11:05", 10, firm.bo)
    wait(80m)
    since = once_mail_has_gone()
    report(firm.ann.client, anns_job, :finished)
    letters = mail_to("bo", since).filter(letter => not letter.contains("helping Ann"))
    expect is_one_saying(letters, news) and stage_of(firm, id) == stage
  })
}

test "a report is only for one's own job that has begun today, and not for a time that has passed" {
  play(() => {
    Morning { firm, harbor_job, ridge_jobs, .. } = open_firm().morning(:accepted, ridge: two_jobs)
    (tomorrows, cys) = (
      firm.book(firm.bo, firm.harbor, "08:00-10:00", date: tuesday),
      firm.book(firm.cy, firm.harbor, "09:00-10:00"),
    )
    before = firm.dee.send(Server.board.show(monday))
    for (who, id, end, reason) in [
      (firm.cy.client, harbor_job, "09:30", "That job is no longer on your schedule."),
      (firm.bo.client, ridge_jobs[0], "13:00", "That job hasn't begun."),
      (firm.cy.client, cys, "09:30", "That job hasn't begun."),
      (firm.dee, tomorrows, "09:30", "That job hasn't begun."),
      (firm.bo.client, harbor_job, "08:55", "That time has passed. Choose this minute or later."),
      (firm.bo.client, harbor_job, "08:59", "That time has passed. Choose this minute or later."),
    ] {
      expect refusal_of_report(who, id, until(end)) == reason
    }

    expect firm.dee.send(Server.board.show(monday)) == before
    wait(24h)
    expect refusal_of_report(firm.bo.client, harbor_job, :finished)
      == "That day has passed, so it can't be changed."
  })
}

test "a job's booked times last until a dispatcher edits its times" {
  play(() => {
    firm = open_firm()
    id = firm.book(firm.bo, firm.harbor, "08:00-10:00")
    for end in ["09:50", "09:40"] { report(firm.bo.client, id, until(end)) }
    form = copy firm.saved_job(id).form
    (edited, shown) = each(
      (
        JobForm { ..form, notes: "Rang them", district_id: firm.mill },
        "8:00–9:40 AM, booked 8:00–10:00 AM",
      ),
      (JobForm { ..form, ends: at("09:45") }, "8:00–9:45 AM"),
      (JobForm { ..form, starts: at("08:05") }, "8:05–9:40 AM"),
    )
    _ = firm.dee.send(Server.jobs.change(id, Edit.of(form, edited)))
    expect day_of(firm, firm.bo) == [shown]

    _ = firm.dee.send(Server.jobs.change(id, Edit.of(edited, JobForm { ..edited, date: tuesday })))
    expect firm.dee.send(Server.board.show(tuesday)).lanes[1].entries[0].booked is none
  })
}
