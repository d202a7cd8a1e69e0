import test_tabs { css }
import server/scenarios { wait }
import ./helpers { Technician, job_form, open_firm, refusal, tuesday }
import ./main { play }
import ./people { invited }

with scenarios

test "a technician's jobs may touch, but not overlap" {
  play(() => {
    firm = open_firm()
    _ = firm.book(firm.ann, firm.mill, "10:00-12:00")
    expect refusal(
      () => firm.book(firm.ann, firm.mill, each("11:59-13:00", "09:00-13:00", "10:30-11:00"))
    ) == "Ann already has a job at 10:00 AM–12:00 PM."
    _ = firm.book(firm.ann, firm.mill, "12:00-13:00")
    _ = firm.book(firm.ann, firm.mill, "10:00-12:00", date: tuesday)
    _ = firm.book(firm.bo, firm.mill, "10:00-12:00")
  })
}

test "a job can be stretched over its own time, but not moved onto another" {
  play(() => {
    firm = open_firm()
    id = firm.book(firm.ann, firm.mill, "10:00-12:00")
    _ = firm.book(firm.bo, firm.mill, "12:15-14:00")
    (first, longer) =
      (job_form(firm.ann, firm.mill, "10:00-12:00"), job_form(firm.ann, firm.mill, "10:00-12:30"))
    expect firm.dee.send(Server.jobs.change(id, Edit.of(first, longer))) == longer
    to_bo = Edit.of(longer, JobForm { ..longer, technician_id: firm.bo.id })
    expect refusal(() => firm.dee.send(Server.jobs.change(id, to_bo)))
      == "Bo already has a job at 12:15–2:00 PM."
    expect firm.dee.send(Server.jobs.delete(Seen.of(SavedJob { id, form: first }))) fails e
      and e.code == "changed_elsewhere"
  })
}

test "a job needs sensible hours, a district and someone who is on the crew" {
  play(() => {
    firm = open_firm()
    expect refusal(() => firm.book(firm.ann, firm.mill, "10:00-10:00"))
      == "It has to end after it starts, on the same day."
    expect refusal(() => firm.book(firm.ann, "nowhere", "10:00-11:00"))
      == "That district has been removed."
    (client, id) = invited("Ed")
    expect refusal(() => firm.book(Technician { id, client }, firm.mill, "10:00-11:00"))
      == "That person isn't on the crew. Give them a shift first."
    _ = firm.book(firm.ann, firm.mill, "10:00-11:00")
    expect refusal(() => firm.dee.send(Server.districts.remove(firm.mill)))
      == "Mill can't be removed, because it has had jobs booked in it."
  })
}

test "a day that has passed can't be changed" {
  play(() => {
    firm = open_firm()
    (id, form) =
      (firm.book(firm.ann, firm.mill, "10:00-12:00"), job_form(firm.ann, firm.mill, "10:00-12:00"))
    wait(15h)
    passed = "That day has passed, so it can't be changed."
    expect refusal(() => firm.book(firm.bo, firm.mill, "10:00-12:00")) == passed
    moved = Edit.of(form, JobForm { ..form, date: tuesday })
    expect refusal(() => firm.dee.send(Server.jobs.change(id, moved))) == passed
    expect refusal(() => firm.dee.send(Server.jobs.delete(Seen.of(SavedJob { id, form }))))
      == passed
  })
}

// ## Through the page

test "a dispatcher books a job, is told of a clash, reassigns it and deletes it" with test_tabs {
  play(() => {
    firm = open_firm()
    _ = firm.book(firm.ann, firm.harbor, "08:00-10:30")
    tab = firm.dee.open_tab("/board")
    tab.click("Book a job for Ann")
    tab.type("What", "Furnace swap")
    tab.type("District", "Mill")
    tab.type("Starts", "10:00")
    tab.type("Ends", "13:00")
    tab.click("Book it")
    expect tab.has_text(css("dialog"), "Ann already has a job at 8:00–10:30 AM.")
    tab.type("Starts", "11:00")
    tab.click("Book it")
    expect tab.texts(css("[aria-label=Ann] .job strong")) == ["Tune-up", "Furnace swap"]

    tab.click("Furnace swap, 11:00 AM–1:00 PM, Mill")
    tab.type("Technician", "Bo")
    tab.click("Save")
    expect tab.texts(css("[aria-label=Bo] .job strong")) == ["Furnace swap"]

    tab.click("Furnace swap, 11:00 AM–1:00 PM, Mill")
    tab.click("Delete")
    tab.click("Delete it")
    expect tab.texts(css(".job strong")) == ["Tune-up"] and tab.count(css("dialog")) == 0
  })
}

test "a job that's moved to another day closes its dialog for good" with test_tabs {
  play(() => {
    firm = open_firm()
    _ = firm.book(firm.ann, firm.harbor, "10:00-11:00")
    tab = firm.dee.open_tab("/board")
    tab.click("Tune-up, 10:00–11:00 AM, Harbor")
    tab.type("Date", "2027-03-02")
    tab.click("Save")
    tab.click("Next day")
    expect tab.count(css(".job")) == 1 and tab.count(css("dialog")) == 0
  })
}

test "a past day's board offers no changes" with test_tabs {
  play(() => {
    firm = open_firm()
    _ = firm.book(firm.ann, firm.harbor, "10:00-11:00")
    wait(15h)
    tab = firm.dee.open_tab("/board?day=2027-03-01")
    expect tab.is_visible("Yesterday") and not tab.is_visible("Book a job")
    tab.click("Tune-up, 10:00–11:00 AM, Harbor")
    expect tab.is_disabled("What") and not tab.is_visible("Delete")
  })
}
