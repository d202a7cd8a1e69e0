// A request remembers who has turned it down, and for which times.
import test_tabs { BrowserTab, css }
import server/scenarios
import ./helpers { Firm, open_firm }
import ./main { play }

with scenarios, test_tabs

// Cy can't be at Ann's lift before 11:00.
fn firm_with_cy_busy() -> Firm {
  firm = open_firm()
  _ = firm.book(firm.cy, firm.harbor, "08:00-10:45")
  firm
}

fn move(tab: BrowserTab, starts: Str, minutes: Int = 15) {
  tab.click("Change the time")
  tab.type("When", starts)
  tab.type("Minutes needed", "{minutes}")
  tab.click("Move it")
}

const said_no = "Said no to this time"

test "a colleague who declined or backed out isn't suggested once the lift has moved" {
  play(() => {
    firm = firm_with_cy_busy()
    (id, has_accepted) = (firm.morning(:asked, ridge: ["11:05-13:30"]).lift, each(false, true))
    if has_accepted { firm.bo.accept(id) }
    firm.bo.decline(id)
    tab = firm.ann.client.open_tab("/requests/{id}")
    expect tab.texts(css(".other-time small")) == ["Cy could come, with 25 min of extra driving"]
    tab.click("Move to 11:00–11:15 AM")
    expect tab.texts(css(".candidate .name")) == ["Cy"]
    expect tab.texts(css(".extra strong")) == ["+25 min"] and tab.count(css(".other-time")) == 0
  })
}

test "their card remembers each time that they turned down, until they accept" {
  play(() => {
    firm = firm_with_cy_busy()
    id = firm.morning(:asked).lift
    firm.bo.decline(id)
    tab = firm.ann.client.open_tab("/requests/{id}")
    move(tab, "10:50")
    tab.click("Ask Bo")
    firm.bo.decline(id)
    tab.reload()
    move(tab, "10:30")
    expect tab.texts(css(".note")) == [said_no]
    expect tab.texts(css(".other-time strong")) == ["11:00–11:15 AM"]
    expect tab.texts(css(".other-time small")) == ["Cy could come, with 25 min of extra driving"]

    move(tab, "10:40")
    expect tab.texts(css(".note")) == ["Coming from their last stop"]
    tab.click("Ask Bo")
    firm.bo.accept(id, leave_by: "10:25")
    firm.ann.release(id)
    tab.reload()
    move(tab, "10:30")
    expect tab.texts(css(".note")) == ["Coming from their last stop"]
  })
}

test "it says so while they're being asked again, but not for another length" {
  play(() => {
    firm = firm_with_cy_busy()
    id = firm.morning(:asked).lift
    firm.bo.decline(id)
    tab = firm.ann.client.open_tab("/requests/{id}")
    tab.click("Ask Bo")
    expect tab.texts(css(".note")) == ["Asked, and hasn't answered yet", said_no]
    move(tab, "10:30", minutes: 10)
    expect tab.texts(css(".note")) == ["Coming from their last stop"]
  })
}
