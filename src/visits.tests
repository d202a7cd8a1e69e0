// Help that's called off once it has begun leaves a stop in the helper's day.
import calls { Edit, Seen }
import test_tabs { css }
import server/scenarios { kill, start, wait }
import ./helpers {
  Firm, canceling, is_one_saying, job_form, mail_to, monday, once_mail_has_gone, open_firm, refusal,
  set_drive, usual_shift,
}
import ./jobs { JobForm }
import ./main { play }
import ./board
import ./people
import ./shortlist
import ./crew

with scenarios

data DueInRidge { firm: Firm, anns_job: Text, anns_lift: Text, cys_lift: Text }

// Bo is in Harbor until 10:00, and has accepted Ann's lift in Ridge from 10:30 to 11:00. Cy needs a
// hand in Harbor from 10:50 to 11:05.
fn bo_is_due_in_ridge() -> DueInRidge {
  firm = open_firm()
  _ = firm.book(firm.bo, firm.harbor, "08:00-10:00")
  form = job_form(firm.ann, firm.ridge, "08:00-12:00", title: "Hale's furnace")
  anns_job =
    firm.dee.send(Server.jobs.add(JobForm { ..form, address: "12 Elm St", notes: "Gate 4417" }))
  anns_lift = firm.ann.post(anns_job, "10:30", 30)
  firm.ann.ask(anns_lift, firm.bo)
  firm.bo.accept(anns_lift, extra_minutes: 55, leave_by: "10:00")
  cys_lift = firm.cy.post(firm.book(firm.cy, firm.harbor, "08:00-12:00"), "10:50", 15)
  DueInRidge { firm, anns_job, anns_lift, cys_lift }
}

const bos_day_with_a_stop: List<Text> = ["8:00–10:00 AM · Harbor", "10:30–10:40 AM · Ridge"]

test "a helper who is released during a lift goes on from there" with test_tabs {
  play(() => {
    DueInRidge { firm, anns_lift, cys_lift, .. } = bo_is_due_in_ridge()
    wait(100m)
    since = once_mail_has_gone()
    firm.ann.release(anns_lift)
    expect is_one_saying(mail_to("bo", since), "no longer helping Ann at 10:30–11:00 AM")

    cy = firm.cy.client.open_tab("/requests/{cys_lift}")
    expect cy.texts(css(".cannot small"))
      == ["Has an appointment then", "Would get there 20 min late"]
    firm.cy.move(cys_lift, "11:10", 15)
    cy.reload()
    expect cy.texts(css(".best .name")) == ["Bo"] and cy.texts(css(".extra strong")) == ["+5 min"]
    expect cy.texts(css(".place:first-child strong")) == ["Ridge"]
    expect cy.texts(css(".place:first-child small")) == ["leave by 10:40 AM"]

    bo = firm.bo.client.open_tab("/")
    expect bo.texts(css(".called-off"))
      == ["Don't go: you're no longer helping Ann in Ridge (Today, 10:30–11:00 AM)."]
    expect bo.texts(css(".when")) == bos_day_with_a_stop
    expect bo.texts(css(".appointment h2")) == ["Tune-up", "Helped Ann, cut short"]
    expect bo.count(css(".detail, .help button")) == 0
    expect bo.texts(css(".appointment button")) == ["Report the end"]
  })
}

test "that stop outlasts its request, and a restart" with test_tabs {
  play(() => {
    DueInRidge { firm, anns_lift, .. } = bo_is_due_in_ridge()
    wait(100m)
    firm.ann.release(anns_lift)
    firm.ann.move(anns_lift, "10:45", 15)
    ann = firm.ann.client.open_tab("/requests/{anns_lift}")
    expect ann.texts(css(".best .name")) == ["Bo"] and ann.texts(css(".extra strong")) == ["+0 min"]
    expect ann.texts(css(".leg")) == ["no drive", "30 min"]
    ann.close()

    firm.ann.cancel(anns_lift)
    kill()
    start([])
    expect firm.bo.client.open_tab("/").texts(css(".when")) == bos_day_with_a_stop
  })
}

test "a helper who is released before a minute of the lift has passed has no such stop"
    with test_tabs {
  play(() => {
    DueInRidge { firm, anns_lift, cys_lift, .. } = bo_is_due_in_ridge()
    wait(each(80m, 90m))
    firm.ann.release(anns_lift)
    expect firm.bo.client.open_tab("/").texts(css(".when")) == ["8:00–10:00 AM · Harbor"]
    cy = firm.cy.client.open_tab("/requests/{cys_lift}")
    expect cy.texts(css(".best .name")) == ["Bo"] and cy.texts(css(".extra strong")) == ["+5 min"]
    expect cy.texts(css(".place:first-child strong")) == ["Harbor"]
    expect cy.texts(css(".place:first-child small")) == ["leave by 10:45 AM"]
  })
}

fn bos_visits(firm: Firm) -> List<Text> {
  lanes = firm.dee.send(Server.board.show(monday)).lanes.filter(lane => lane.name == "Bo")
  visits = lanes.flat_map(lane => lane.entries.filter(entry => entry.kind is :visit(_)))
  visits.map(entry => "{entry.span.text()} in {entry.district}{entry.address}{entry.notes}")
}

test "the stop stays on the board, whatever ended the lift" with test_tabs {
  play(() => {
    DueInRidge { firm, anns_job, anns_lift, .. } = bo_is_due_in_ridge()
    wait(100m)
    match each("backed out", "canceled", "job deleted", "disabled", "off the crew") {
      "backed out" => firm.bo.decline(anns_lift)
      "canceled" => firm.dee.send(canceling(firm.version(anns_lift)))
      "job deleted" => firm.dee.send(Server.jobs.delete(Seen.of(firm.saved_job(anns_job))))
      "disabled" => {
        firm.dee.send(Server.people.set_disabled(firm.bo.id, true))

        // The stop alone keeps his lane on the board.
        own_job = copy firm.dee.send(Server.board.show(monday)).jobs[0]
        firm.dee.send(Server.jobs.delete(Seen.of(own_job)))
      }
      else => _ = firm.dee.send(
        Server.crew.set_shift(firm.bo.id, Edit.of(some(usual_shift(firm.harbor)), none))
      )
    }

    expect bos_visits(firm) == ["10:30–10:40 AM in Ridge"]
    expect firm.dee.open_tab("/board").is_visible("Helped Ann, cut short, 10:30–10:40 AM, Ridge")
  })
}

test "it stays when the helper is released because they could no longer go on" {
  play(() => {
    DueInRidge { firm, cys_lift, .. } = bo_is_due_in_ridge()
    _ = firm.book(firm.bo, firm.mill, "12:00-13:00")
    firm.cy.move(cys_lift, "11:30", 15)
    firm.cy.ask(cys_lift, firm.bo)
    firm.bo.accept(cys_lift, extra_minutes: 25, leave_by: "11:00")
    set_drive(firm.dee, firm.mill, firm.ridge, 20, none)

    wait(100m)
    firm.cy.cancel(cys_lift)
    expect bos_visits(firm) == ["10:30–10:40 AM in Ridge"]
  })
}

test "one request can be cut short twice, and its stops show no customer even while he's booked"
    with test_tabs {
  play(() => {
    DueInRidge { firm, anns_lift, .. } = bo_is_due_in_ridge()
    wait(100m)
    firm.ann.release(anns_lift)
    firm.ann.move(anns_lift, "10:45", 15)
    firm.ann.ask(anns_lift, firm.bo)
    firm.bo.accept(anns_lift, extra_minutes: 0, leave_by: "10:45")
    bo = firm.bo.client.open_tab("/")
    expect bo.texts(css(".detail")) == ["12 Elm St", "Gate 4417"]
    expect bo.texts(css(".appointment button")) == ["Report the end", "I can't make it"]
    expect bo.count(css(".called-off")) == 0
    bo.close()

    wait(7m)
    firm.bo.decline(anns_lift)
    expect bos_visits(firm) == ["10:30–10:40 AM in Ridge", "10:45–10:47 AM in Ridge"]
  })
}

test "no job is booked over the stop, and it doesn't follow its job to another district" {
  play(() => {
    DueInRidge { firm, anns_job, anns_lift, .. } = bo_is_due_in_ridge()
    wait(100m)
    firm.ann.cancel(anns_lift)
    expect refusal(() => firm.book(firm.bo, firm.ridge, "10:39-11:00"))
      == "Bo lent a hand at 10:30–10:40 AM, which stays on the record. Pick another time."

    form = copy firm.saved_job(anns_job).form
    to_mill = Edit.of(form, JobForm { ..form, district_id: firm.mill })
    _ = firm.dee.send(Server.jobs.change(anns_job, to_mill))
    expect bos_visits(firm) == ["10:30–10:40 AM in Ridge"]
    shown = firm.ann.client.send(Server.shortlist.show(firm.ann.post(anns_job, "10:45", 15)))
    expect shown.unavailable[0].obstacle == :arrives_late(15)
  })
}
