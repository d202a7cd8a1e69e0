import calls { Edit }
import test_tabs { css }
import server/scenarios { wait }
import ./crew { ShiftForm }
import ./helpers { hire, open_firm, set_drive, usual_shift }
import ./main { play }

with scenarios

test "colleagues are ranked by extra driving, and the rest are explained" with test_tabs {
  play(() => {
    firm = open_firm()
    [al, ed, flo, gus] =
      ["Al", "Ed", "Flo", "Gus"].map(name => hire(firm.dee, name, firm.harbor)) else never
    _ = firm.book(firm.cy, firm.harbor, "08:00-10:00")  // 15 + 20 - 30 extra
    _ = firm.book(firm.cy, firm.ridge, "11:30-14:00")
    _ = firm.book(firm.bo, firm.ridge, "08:00-10:10")  // 20 + 20 - 5 extra
    _ = firm.book(firm.bo, firm.ridge, "11:05-14:00")
    _ = firm.book(ed, firm.mill, "08:00-10:31")
    _ = firm.book(flo, firm.ridge, "08:00-10:17")
    _ = firm.book(gus, firm.harbor, "10:50-12:00")
    id = firm.ann.post(firm.book(firm.ann, firm.mill, "08:00-12:00"), "10:30", 15)

    tab = firm.ann.client.open_tab("/requests/{id}")
    expect tab.is_visible("Today, 10:30–10:45 AM · Mill · for Ann")
      and tab.is_visible("Needs a helper")
    expect tab.texts(css(".candidate .name")) == ["Cy", "Al", "Bo"]
    expect tab.texts(css(".extra strong")) == ["+5 min", "+30 min", "+35 min"]
    expect tab.texts(css(".best .trip strong")) == ["Harbor", "Mill", "Ridge"]
    expect tab.texts(css(".leg")) == ["15 min", "20 min", "15 min", "15 min", "20 min", "20 min"]
    expect tab.texts(css(".place:first-child small"))
      == ["leave by 10:15 AM", "leave by 10:15 AM", "leave by 10:10 AM"]
    expect tab.texts(css(".place:last-child small"))
      == ["25 min to spare", "back to base", "just in time"]
    expect tab.texts(css(".cannot small")) == [
      "Has an appointment then",
      "Would get there 7 min late",
      "Would be 10 min late for their next stop",
    ]
    expect al.client.send(Server.shortlist.show(id)) fails e and e.kind is :not_found
  })
}

test "a colleague who is off that day is said to be, and one who has no shift isn't listed"
    with test_tabs {
  play(() => {
    firm = open_firm()
    usual = usual_shift(firm.harbor)
    on_tuesdays = ShiftForm { ..usual, weekdays: [:tuesday] }
    _ = firm.dee.send(Server.crew.set_shift(firm.bo.id, Edit.of(some(usual), some(on_tuesdays))))
    _ = firm.dee.send(Server.crew.set_shift(firm.cy.id, Edit.of(some(usual), none)))
    id = firm.ann.post(firm.book(firm.ann, firm.mill, "08:00-12:00"), "10:30", 15)
    tab = firm.ann.client.open_tab("/requests/{id}")
    expect tab.texts(css(".cannot small")) == ["Off duty then"]
      and tab.count(css(".candidate")) == 0
  })
}

test "when one colleague declines, the next is put forward" with test_tabs {
  play(() => {
    firm = open_firm()
    id = firm.morning(:asked).lift
    tab = firm.ann.client.open_tab("/requests/{id}")
    expect tab.is_visible("Waiting for Bo") and not tab.is_visible("Ask Bo")
    firm.bo.decline(id)
    wait(5s)
    expect tab.texts(css(".note")) == ["Said no to this time", "Coming from their base"]
    expect tab.texts(css(".best .name")) == ["Cy"]

    tab.click("Ask Cy")
    firm.cy.accept(id, extra_minutes: 30)
    wait(5s)
    expect tab.is_visible("Cy will be there at 10:30 AM") and tab.is_visible("+30 min")
    expect tab.texts(css(".history span")) == [
      "Ann asked for a hand at 10:30–10:45 AM.",
      "Ann asked Bo.",
      "Bo declined.",
      "Ann asked Cy.",
      "Cy accepted.",
    ]
  })
}

test "a request shows when the colleague who was asked stops fitting, and when it's too late"
    with test_tabs {
  play(() => {
    firm = open_firm()
    tab = firm.dee.open_tab("/requests/{firm.morning(:asked).lift}")
    set_drive(firm.dee, firm.mill, firm.ridge, 20, none)
    wait(5s)
    expect tab.is_visible("No longer fits Bo") and tab.is_visible("Their drive isn't on the chart")
    wait(77m)
    expect tab.is_visible("Nobody has a gap that fits at this time.")
    wait(15m)
    expect tab.is_visible("Nobody came")
  })
}

test "a helper is released, and then the request is canceled" with test_tabs {
  play(() => {
    firm = open_firm()
    tab = firm.ann.client.open_tab("/requests/{firm.morning(:accepted).lift}")
    tab.click("Release Bo")
    tab.click("Release them")
    tab.click("Ask Bo")
    tab.click("Stop asking")
    expect tab.is_visible("Needs a helper")
    tab.click("Cancel request")
    tab.click("Cancel it")
    expect tab.is_visible("This request has been canceled.")
      and not tab.is_visible("Cancel request")
    expect tab.count(css(".candidate")) == 0
  })
}
