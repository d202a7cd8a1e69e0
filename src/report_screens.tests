// Reporting a job's end from the page.
import test_tabs { css }
import server/scenarios { wait }
import ./helpers { Morning, book_helper, day_of, open_firm, two_jobs }
import ./main { play }

with scenarios, test_tabs

test "a technician adds 15 minutes, and then sees what one more would cost" {
  play(() => {
    Morning { firm, .. } = open_firm().morning(:accepted, ridge: two_jobs)
    bo = firm.bo.client.open_tab("/")
    expect not bo.is_visible("Report the end of Heat pump") and bo.count(css(".booked")) == 0
    bo.click("Report the end of Boiler")
    bo.click("30 more minutes")
    expect bo.is_visible("The job would be 8:00–10:30 AM.")
    bo.click("15 more minutes")
    expect bo.is_visible("The job would be 8:00–10:15 AM.")
      and bo.is_visible("Nothing else would change.")
    bo.click("Confirm")
    expect bo.texts(css(".when"))[0] == "8:00–10:15 AM · Harbor"
    expect bo.texts(css(".booked")) == ["Booked for 8:00–10:00 AM"]

    bo.click("Report the end of Boiler")
    bo.type("Or at", "08:55")
    expect bo.texts(css(".refusal")) == ["That time has passed. Choose this minute or later."]
    expect not bo.is_visible("Confirm")
    bo.type("Or at", "10:16")
    expect bo.texts(css(".effects li")) == ["No longer helping Ann 10:30–10:45 AM, in Mill"]
    bo.click("Confirm")
    expect bo.texts(css(".when"))
      == ["8:00–10:16 AM · Harbor", "11:30 AM–1:30 PM · Ridge", "1:45–3:00 PM · Ridge"]
    expect bo.texts(css(".booked")) == ["Booked for 8:00–10:00 AM"]
  })
}

test "the requests that would move or be canceled are shown first" {
  play(() => {
    Morning { firm, ridge_jobs, .. } = open_firm().morning(:accepted, ridge: two_jobs)
    _ = book_helper(firm, ridge_jobs[0], "11:35", 15, firm.cy)
    (bo, ann) = (firm.bo.client.open_tab("/"), firm.ann.client.open_tab("/"))
    bo.click("Report the end of Boiler")
    bo.type("Or at", "11:20")
    expect bo.texts(css(".effects li")) == [
      "Heat pump moves to 11:50 AM–1:50 PM From 11:30 AM–1:30 PM, in Ridge",
      "Ducts moves to 1:55–3:10 PM From 1:45–3:00 PM, in Ridge",
      "The request for Tank moves to 11:55 AM–12:10 PM From 11:35–11:50 AM. It will need a helper.",
      "No longer helping Ann 10:30–10:45 AM, in Mill",
    ]

    ann.click("Report the end of Furnace swap")
    ann.click("Finished")
    expect ann.texts(css(".effects li"))
      == ["The request for Furnace is canceled It was for 10:30–10:45 AM"]
    ann.click("Go back")
    expect day_of(firm, firm.ann) == ["8:00 AM–12:00 PM"]
  })
}

test "if what was shown has changed, it takes a second press" {
  play(() => {
    Morning { firm, .. } = open_firm().morning(:accepted, ridge: two_jobs)
    bo = firm.bo.client.open_tab("/")
    bo.click("Report the end of Boiler")
    bo.type("Or at", "11:20")

    // The page hears of the booking before the press, or else only after it.
    if each(true, false) {
      _ = firm.book(firm.bo, firm.ridge, "15:00-16:00")
      wait(2s)
      bo.click("Confirm")
    } else {
      bo.set_network(:late_request(2s))
      bo.click("Confirm")
      _ = firm.book(firm.bo, firm.ridge, "15:00-16:00")
      bo.set_network(:ok)
      wait(5s)
    }

    expect day_of(firm, firm.bo)[0] == "8:00–10:00 AM" and bo.has_text(css("dialog"), "has changed")
    expect bo.texts(css(".effects li"))[2]
      == "Tune-up moves to 3:15–4:15 PM From 3:00–4:00 PM, in Ridge"
    bo.click("Confirm")
    expect bo.texts(css(".when"))[3] == "3:15–4:15 PM · Ridge" and bo.count(css(".booked")) == 4
  })
}

test "Finished is the minute in which it's confirmed, and is saved once whatever the network does" {
  play(() => {
    firm = open_firm()
    _ = firm.book(firm.bo, firm.harbor, "08:00-08:45")
    bo = firm.bo.client.open_tab("/")
    bo.click("Report the end of Tune-up")
    (choice, hours) = each(("Finished", "8:00–9:02 AM"), ("15 more minutes", "8:00–9:17 AM"))
    bo.click(choice)
    wait(2m)
    bo.set_network(each(:ok, :lost_reply(1), :repeat(5s)))
    bo.click("Confirm")
    wait(45s)
    expect day_of(firm, firm.bo) == ["{hours}, booked 8:00–8:45 AM"]
      and not bo.is_visible("Confirm")
  })
}

test "a dispatcher reports from the board, which shows the booked times until she edits them" {
  play(() => {
    Morning { firm, .. } = open_firm().morning(:accepted, ridge: two_jobs)
    dee = firm.dee.open_tab("/board")
    dee.click("Boiler, 8:00–10:00 AM, Harbor")
    dee.click("Report the end")
    dee.type("Or at", "11:20")
    expect dee.texts(css(".effects li"))[1]
      == "Ducts moves to 1:55–3:10 PM From 1:45–3:00 PM, in Ridge"
    dee.click("Confirm")
    expect dee.value("Ends") == "11:20"
    expect dee.texts(css("dialog .booked"))
      == ["Booked for 8:00–10:00 AM. A report has changed its times."]

    // Saving the form that was open doesn't undo the report.
    dee.type("Notes", "Rang them")
    dee.click("Save")
    expect dee.texts(css(".job .booked"))
      == ["Booked 8:00–10:00 AM", "Booked 11:30 AM–1:30 PM", "Booked 1:45–3:00 PM"]

    dee.click("Ducts, 1:55–3:10 PM, Ridge. Booked for 1:45–3:00 PM")
    expect not dee.is_visible("Report the end")
    dee.type("Ends", "15:15")
    dee.click("Save")
    expect dee.count(css(".job .booked")) == 2 and dee.is_visible("Ducts, 1:55–3:15 PM, Ridge")
  })
}

test "the dialog fits a phone" {
  play(() => {
    Morning { firm, .. } = open_firm().morning(:accepted, ridge: two_jobs)
    bo = firm.bo.client.open_tab("/")
    bo.resize(360, 740)
    bo.click("Report the end of Boiler")
    bo.type("Or at", "11:20")
    expect not bo.overflows_horizontally(css("dialog"))
      and not bo.overflows_horizontally(css("html"))
  })
}
