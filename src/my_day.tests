import test_tabs { css }
import server/scenarios { wait }
import ./helpers { Morning, job_form, open_firm, tuesday, wait_until }
import ./jobs { JobForm }
import ./main { play }
import ./people { invited }

with scenarios

test "a technician sees their own jobs in order, with the drive to each" with test_tabs {
  play(() => {
    firm = open_firm()
    _ = firm.book(firm.ann, firm.ridge, "12:10-14:00", title: "Boiler")
    furnace = job_form(firm.ann, firm.mill, "08:00-12:00", title: "Furnace")
    _ = firm.dee.send(Server.jobs.add(JobForm {
      ..furnace,
      address: "12 Elm St",
      notes: "Gate 4417",
    }))

    _ = firm.book(firm.bo, firm.mill, "10:00-11:00")
    _ = firm.book(firm.ann, firm.mill, "10:00-11:00", title: "Filter", date: tuesday)

    tab = firm.ann.client.open_tab("/")
    expect tab.is_visible("Your shift is 7:00 AM–5:00 PM, from Harbor.")
    expect tab.texts(css(".appointment h2")) == ["Furnace", "Boiler"]
    expect tab.texts(css(".when")) == ["8:00 AM–12:00 PM · Mill", "12:10–2:00 PM · Ridge"]
    expect tab.texts(css(".detail")) == ["12 Elm St", "Gate 4417"]
    expect tab.texts(css(".drive"))
      == ["15 min drive, so leave by 7:45 AM", "20 min drive, which is 10 more than you have"]
    expect not tab.is_visible("Board")

    tab.click("Next day")
    expect tab.texts(css(".appointment h2")) == ["Filter"]
    tab.type("Day", "2027-03-06")
    expect tab.is_visible("You're off duty, so you won't be asked for a hand.")
    expect tab.is_visible("Nothing is booked for you on this day.")
  })
}

test "a technician posts a request from a job that isn't over" with test_tabs {
  play(() => {
    firm = open_firm()
    _ = firm.book(firm.ann, firm.mill, "07:30-08:00")
    _ = firm.book(firm.ann, firm.mill, "08:30-12:00", title: "Furnace swap")
    tab = firm.ann.client.open_tab("/")
    expect not tab.is_visible("Ask for a hand with Tune-up")
    tab.click("Ask for a hand with Furnace swap")
    expect tab.value("When") == "09:30"
    tab.type("What needs lifting", "Old furnace")
    tab.type("When", "11:50")
    tab.click("Find a colleague")
    expect tab.has_text(
      css("dialog"),
      "The lift has to be during the job, which is 8:30 AM–12:00 PM.",
    )
    tab.type("Minutes needed", "10")
    tab.click("Find a colleague")
    tab.click("Ask Bo")

    tab.click("My day")
    expect tab.texts(css(".request-link small")) == ["11:50 AM–12:00 PM"]
    expect tab.texts(css(".stage")) == ["Waiting for Bo"]

    tab.click("Open Old furnace")
    tab.click("Cancel request")
    tab.click("Cancel it")
    tab.click("My day")
    expect tab.count(css(".request-link")) == 0
  })
}

test "the form offers a time with half an hour's notice, as far as the job allows" with test_tabs {
  play(() => {
    Morning { firm, .. } = open_firm().morning(:posted, ridge: [])
    (now, offered) = each(("09:01", "09:45"), ("11:20", "11:45"))
    wait_until(now)
    tab = firm.ann.client.open_tab("/")
    tab.click("Ask for a hand with Furnace swap")
    expect tab.value("When") == offered and tab.value("Minutes needed") == "15"
  })
}

test "accepted help takes its place in the helper's day" with test_tabs {
  play(() => {
    firm = open_firm()
    _ = firm.morning(:accepted)
    (bo, ann) = (firm.bo.client.open_tab("/"), firm.ann.client.open_tab("/"))
    expect bo.texts(css(".appointment h2")) == ["Boiler", "Help Ann: Furnace", "Heat pump"]
    expect bo.texts(css(".drive"))[1..]
      == ["15 min drive, so leave by 10:15 AM", "20 min drive, so leave by 11:10 AM"]
    expect ann.texts(css(".stage")) == ["Bo is coming"]
    wait(106m)
    expect ann.texts(css(".stage")) == ["Bo helped"]
  })
}

test "a dispatcher starts at the board, and a newcomer is told why their day is empty"
    with test_tabs {
  play(() => {
    expect invited("Dee", :dispatcher).0.open_tab("/").address() == "/board"
    expect invited("Ed").0
      .open_tab("/")
      .is_visible("You don't have a shift. Your dispatcher can give you one.")
  })
}
