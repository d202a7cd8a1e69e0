import test_tabs { css }
import server/scenarios { wait }
import ./helpers {
  Morning, at, canceling, history_of, job_form, mail_to, once_mail_has_gone, open_firm, refusal,
  tuesday,
}
import ./jobs { JobForm, SavedJob }
import ./main { play }
import ./districts
import ./people

with scenarios

test "a lift is during the technician's own job, and not in the past" {
  play(() => {
    firm = open_firm()
    job = firm.book(firm.ann, firm.mill, "08:00-12:00")
    expect refusal(() => firm.ann.post(job, "11:50", 11))
      == "The lift has to be during the job, which is 8:00 AM–12:00 PM."
    expect refusal(() => firm.ann.post(job, "23:59", 30))
      == "The lift has to be during the job, which is 8:00 AM–12:00 PM."
    expect refusal(() => firm.ann.post(job, "08:59", 10)) == "That time has already passed."
    expect firm.bo.post(job, "10:00", 10) fails e and e.kind is :not_found
    _ = firm.ann.post(job, "11:50", 10)
    _ = firm.dee.send(Server.requests.post(job, "Furnace", at("10:00"), 10))
  })
}

test "a job can't be moved away from its request until that's canceled" {
  play(() => {
    firm = open_firm()
    (job, form) =
      (firm.book(firm.ann, firm.mill, "08:00-12:00"), job_form(firm.ann, firm.mill, "08:00-12:00"))
    id = firm.ann.post(job, "10:30", 15)
    moved = each(
      JobForm { ..form, ends: at("10:44") },
      JobForm { ..form, date: tuesday },
      JobForm { ..form, district_id: firm.ridge },
      JobForm { ..form, technician_id: firm.bo.id },
    )
    editing = Server.jobs.change(job, calls.Edit.of(form, moved))
    expect refusal(() => firm.dee.send(editing))
      == "Ann has asked for a hand on this job at 10:30–10:45 AM. Cancel that request first."

    expect firm.bo.client.send(canceling(firm.version(id))) fails e and e.kind is :not_found
    firm.ann.cancel(id)
    expect firm.dee.send(editing) == moved
  })
}

test "deleting a job cancels its requests, but only those that the dispatcher knew of" {
  play(() => {
    firm = open_firm()
    job = firm.book(firm.ann, firm.mill, "08:00-12:00")
    before = firm.saved_job(job)
    _ = firm.ann.post(job, "10:30", 15)
    expect firm.dee.send(Server.jobs.delete(Seen.of(before))) fails e
      and e.code == "changed_elsewhere"
    firm.dee.send(Server.jobs.delete(Seen.of(firm.saved_job(job))))
    expect refusal(() => firm.ann.post(job, "10:30", 15))
      == "That job is no longer on your schedule."
    expect refusal(() => firm.dee.send(Server.districts.remove(firm.mill)))
      == "Mill can't be removed, because it has had jobs booked in it."
  })
}

test "yesterday's request can't be canceled" {
  play(() => {
    firm = open_firm()
    id = firm.ann.post(firm.book(firm.ann, firm.mill, "08:00-12:00"), "10:30", 15)
    wait(15h)
    expect refusal(() => firm.ann.cancel(id)) == "That day has passed, so it can't be changed."
  })
}

test "each step makes the screens that showed the request out of date, by one revision" {
  play(() => {
    firm = open_firm()
    id = firm.morning(:posted, ridge: []).lift
    steps = ["move", "ask", "decline", "ask", "accept", "release", "ask", "leave", "cancel"]
    for i, step in steps {
      expect firm.version(id).revision == i + 1
      match step {
        "move" => firm.ann.move(id, "10:30", 20)
        "ask" => firm.ann.ask(id, firm.bo)
        "decline" => firm.bo.decline(id)
        "accept" => firm.bo.accept(id, extra_minutes: 25)
        "release" => firm.ann.release(id)
        "leave" => firm.dee.send(Server.people.set_disabled(firm.bo.id, true))
        else => firm.ann.cancel(id)
      }
    }

    expect firm.version(id).revision == steps.size + 1
  })
}

test "a move withdraws the question, unless it's to the time that the request has" with test_tabs {
  play(() => {
    Morning { firm, lift, .. } = open_firm().morning(:asked, ridge: [])
    (since, history) = (once_mail_has_gone(), history_of(firm, lift))
    firm.ann.move(lift, "10:30", 15)
    ann = firm.ann.client.open_tab("/requests/{lift}")
    expect ann.texts(css(".stage")) == ["Waiting for Bo"] and history_of(firm, lift) == history

    firm.ann.move(lift, "10:30", 20)
    ann.reload()
    expect ann.texts(css(".stage")) == ["Needs a helper"]
    expect firm.bo.client.open_tab("/").count(css(".question")) == 0
    expect mail_to("bo", since).is_empty()
  })
}
