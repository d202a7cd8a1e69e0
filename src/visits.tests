// Help that's called off once it has begun leaves a stop in the helper's day.
import calls { Seen }
import test_tabs { css }
import server/scenarios { kill, start, wait }
import ./answers { accepting, asking }
import ./helpers { Firm, at, job_form, open_firm }
import ./jobs { JobForm }
import ./main { play }
import ./request { Version }
import ./trip_changes { once_mail_has_gone }
import ./updates { is_one_saying, mail_to }
import ./requests

with scenarios

data Morning { firm: Firm, anns_job: Text, anns_lift: Text, cys_lift: Text }

// Bo is in Harbor until 10:00, and has accepted Ann's lift in Ridge from 10:30 to 11:00. Cy needs a
// hand in Harbor from 10:50 to 11:05.
fn bo_is_due_in_ridge() -> Morning {
  firm = open_firm()
  _ = firm.book(firm.bo, firm.harbor, "08:00-10:00")
  form = job_form(firm.ann, firm.ridge, "08:00-12:00", title: "Hale's furnace")
  anns_job =
    firm.dee.send(Server.jobs.add(JobForm { ..form, address: "12 Elm St", notes: "Gate 4417" }))
  anns_lift = firm.ann.post(anns_job, "10:30", 30)
  firm.ann.client.send(asking(anns_lift, 1, firm.bo))
  firm.bo.client.send(accepting(anns_lift, extra_minutes: 55, leave_by: "10:00"))
  cys_lift = firm.cy.post(firm.book(firm.cy, firm.harbor, "08:00-12:00"), "10:50", 15)
  Morning { firm, anns_job, anns_lift, cys_lift }
}

fn seen(id: Str, revision: Int) -> Seen<Version> { Seen.of(Version { id, revision }) }

const bos_day_with_a_stop: List<Text> = ["8:00–10:00 AM · Harbor", "10:30–10:40 AM · Ridge"]

test "a helper who is released during a lift goes on from there" with test_tabs {
  play(() => {
    Morning { firm, anns_lift, cys_lift, .. } = bo_is_due_in_ridge()
    wait(100m)
    since = once_mail_has_gone()
    firm.ann.client.send(Server.requests.release(seen(anns_lift, 3)))
    expect is_one_saying(mail_to("bo", since), "no longer helping Ann at 10:30–11:00 AM")

    cy = firm.cy.client.open_tab("/requests/{cys_lift}")
    expect cy.texts(css(".cannot small"))
      == ["Has an appointment then", "Would get there 20 min late"]
    firm.cy.client.send(Server.requests.move(seen(cys_lift, 1), at("11:10"), 15))
    cy.reload()
    expect cy.texts(css(".best .name")) == ["Bo"] and cy.texts(css(".extra strong")) == ["+5 min"]
    expect cy.texts(css(".place:first-child strong")) == ["Ridge"]
    expect cy.texts(css(".place:first-child small")) == ["leave by 10:40 AM"]

    bo = firm.bo.client.open_tab("/")
    expect bo.texts(css(".called-off"))
      == ["Don't go: you're no longer helping Ann in Ridge (Today, 10:30–11:00 AM)."]
    expect bo.texts(css(".when")) == bos_day_with_a_stop
    expect bo.texts(css(".appointment h2")) == ["Tune-up", "Helped Ann, cut short"]
    expect bo.count(css(".detail, .appointment button")) == 0
  })
}

test "that stop outlasts its request, and a restart" with test_tabs {
  play(() => {
    Morning { firm, anns_lift, .. } = bo_is_due_in_ridge()
    wait(100m)
    firm.ann.client.send(Server.requests.release(seen(anns_lift, 3)))
    firm.ann.client.send(Server.requests.move(seen(anns_lift, 4), at("10:45"), 15))
    ann = firm.ann.client.open_tab("/requests/{anns_lift}")
    expect ann.texts(css(".best .name")) == ["Bo"] and ann.texts(css(".extra strong")) == ["+0 min"]
    expect ann.texts(css(".leg")) == ["no drive", "30 min"]
    ann.close()

    firm.ann.client.send(Server.requests.cancel(seen(anns_lift, 5)))
    kill()
    start([])
    expect firm.bo.client.open_tab("/").texts(css(".when")) == bos_day_with_a_stop
  })
}

test "a helper who is released before a minute of the lift has passed has no such stop"
    with test_tabs {
  play(() => {
    Morning { firm, anns_lift, cys_lift, .. } = bo_is_due_in_ridge()
    wait(each(80m, 90m))
    firm.ann.client.send(Server.requests.release(seen(anns_lift, 3)))
    expect firm.bo.client.open_tab("/").texts(css(".when")) == ["8:00–10:00 AM · Harbor"]
    cy = firm.cy.client.open_tab("/requests/{cys_lift}")
    expect cy.texts(css(".best .name")) == ["Bo"] and cy.texts(css(".extra strong")) == ["+5 min"]
    expect cy.texts(css(".place:first-child strong")) == ["Harbor"]
    expect cy.texts(css(".place:first-child small")) == ["leave by 10:45 AM"]
  })
}
