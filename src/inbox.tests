import calls { Seen }
import test_tabs { css }
import server/scenarios { wait }
import ./helpers { Morning, open_firm, set_drive, tuesday }
import ./main { play }

with scenarios

test "a question reaches an open page with its detour, and is accepted there" with test_tabs {
  play(() => {
    firm = open_firm()
    (bo, cy) = (firm.bo.client.open_tab("/"), firm.cy.client.open_tab("/"))
    _ = firm.morning(:asked)
    wait(5s)
    expect bo.is_visible("Ann needs a hand") and bo.is_visible("Today, 10:30–10:45 AM · Mill")
    expect bo.texts(css(".trip strong")) == ["Harbor", "Mill", "Ridge"] and bo.is_visible("+5 min")
    expect bo.texts(css("nav .badge")) == ["1"] and bo.title() == "(1) My day"
    expect cy.count(css(".question")) == 0

    bo.click("Accept Furnace")
    expect bo.is_visible("It's in your day. Leave by 10:15 AM.")
      and bo.is_visible("Help Ann: Furnace")
    expect bo.count(css(".question, nav .badge, .called-off")) == 0
  })
}

test "questions about any day are listed, soonest first, until their time has come" with test_tabs {
  play(() => {
    firm = open_firm()
    later = firm.cy.post(
      firm.book(firm.cy, firm.mill, "08:00-12:00", date: tuesday),
      "09:00",
      20,
      load: "Compressor",
    )
    firm.cy.ask(later, firm.bo)
    _ = firm.morning(:asked)
    tab = firm.bo.client.open_tab("/")
    expect tab.texts(css(".question .load")) == ["Furnace", "Compressor"]
    wait(80m)
    expect tab.has_text(css(".alert"), "This no longer fits your day. You would now get there")
    expect not tab.is_visible("Accept Furnace")
    wait(15m)
    expect tab.texts(css(".question .load")) == ["Compressor"]
  })
}

test "declining, or backing out, tells the technician why" with test_tabs {
  play(() => {
    (firm, has_accepted) = (open_firm(), each(false, true))
    id = firm.morning(if has_accepted { :accepted } else { :asked }).lift
    bo = firm.bo.client.open_tab("/")
    bo.click(if has_accepted { "Back out of Furnace" } else { "Decline Furnace" })
    bo.type("Reason (optional)", "Bad back")
    bo.click("Tell Ann")
    expect bo.count(css(".question, .help, .called-off")) == 0
    ann = firm.ann.client.open_tab("/requests/{id}")
    expect ann.is_visible(
      if has_accepted { "Bo backed out: “Bad back”" } else { "Bo declined: “Bad back”" }
    )
  })
}

test "a helper whose lift is called off is told not to go, until its time is over" with test_tabs {
  play(() => {
    firm = open_firm()
    id = firm.morning(:accepted).lift
    if each(true, false) { firm.ann.cancel(id) } else { firm.ann.release(id) }
    tab = firm.bo.client.open_tab("/")
    expect tab.texts(css(".called-off"))
      == ["Don't go: you're no longer helping Ann in Mill (Today, 10:30–10:45 AM)."]
    wait(106m)
    expect tab.count(css(".called-off")) == 0
  })
}

test "a helper who is asked about a new time is still told that the old one is off" with test_tabs {
  play(() => {
    firm = open_firm()
    id = firm.morning(:accepted).lift
    firm.ann.release(id)
    firm.ann.move(id, "10:50", 15)
    firm.ann.ask(id, firm.bo)
    tab = firm.bo.client.open_tab("/")
    expect tab.is_visible("Today, 10:50–11:05 AM · Mill")
    expect tab.texts(css(".called-off"))
      == ["Don't go: you're no longer helping Ann in Mill (Today, 10:30–10:45 AM)."]
  })
}

test "a helper who is booked again for the same lift isn't told not to go" with test_tabs {
  play(() => {
    Morning { firm, anns_job, lift, .. } = open_firm().morning(:accepted)
    firm.ann.cancel(lift)
    again = firm.ann.post(anns_job, "10:30", 15, load: "Boiler")
    firm.ann.ask(again, firm.bo)
    firm.bo.accept(again)
    tab = firm.bo.client.open_tab("/")
    expect tab.is_visible("Help Ann: Boiler") and tab.texts(css(".called-off")) == []
  })
}

test "one who is booked to help someone else then is still told" {
  play(() => {
    firm = open_firm()
    firm.ann.cancel(firm.morning(:accepted).lift)
    cys = firm.cy.post(firm.book(firm.cy, firm.mill, "08:00-12:00"), "10:30", 15)
    firm.cy.ask(cys, firm.bo)
    firm.bo.accept(cys)
    expect firm.bo.client.send(Server.inbox.show()).called_off.map(it => it.requester) == ["Ann"]
  })
}

test "a detour that grows while it's on the screen takes a second press" with test_tabs {
  play(() => {
    firm = open_firm()
    _ = firm.morning(:asked)
    tab = firm.bo.client.open_tab("/")
    set_drive(firm.dee, firm.mill, firm.ridge, 20, 40)
    wait(5s)
    tab.click("Accept Furnace")
    expect tab.has_text(css("body"), "has changed since") and tab.is_visible("+25 min")
    tab.click("Accept Furnace")
    expect tab.is_visible("Help Ann: Furnace")
  })
}
