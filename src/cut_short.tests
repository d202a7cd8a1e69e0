// What the screens say of a lift whose time has come, and that has no helper now.
import calls { Seen }
import test_tabs { css }
import server/scenarios { wait }
import ./helpers { Firm, open_firm, staying, wait_until }
import ./main { play }
import ./people

with scenarios, test_tabs

// The status on the request's screen, and what that says beneath it.
fn standing(firm: Firm, id: Str) -> List<Text> {
  tab = firm.dee.open_tab("/requests/{id}")
  words = tab.texts(css(".stage, .empty"))
  tab.close()
  words
}

const bo_helped = "This lift was cut short. Bo helped 10:30–10:40 AM."

test "a lift that was partly worked is shown as cut short, on that day and the next" {
  play(() => {
    firm = open_firm()
    id = firm.morning(:accepted, ridge: []).lift
    wait_until("10:40")
    if each(true, false) { firm.ann.release(id) } else { firm.bo.decline(id) }

    wait(each(0h, 24h))
    expect firm.ann.client.open_tab("/?day=2027-03-01").texts(css(".stage")) == ["Cut short"]
    board = firm.dee.open_tab("/board?day=2027-03-01")
    expect board.texts(css(".stage")) == ["Cut short"]
    expect board.is_visible("Furnace, 10:30–10:45 AM: Cut short")
    expect standing(firm, id) == ["Cut short", bo_helped]
  })
}

test "so it is after the helper has stayed on, or if its technician is disabled" {
  play(() => {
    firm = open_firm()
    id = firm.morning(:accepted, ridge: []).lift
    wait_until("10:40")
    firm.bo.client.send(staying(id, "10:45"))
    wait_until("10:52")
    firm.dee.send(Server.people.set_disabled(firm.ann.id, true))
    expect standing(firm, id) == ["Cut short", "This lift was cut short. Bo helped 10:30–10:52 AM."]
  })
}

test "it can be moved to a suggested time, and has no colleagues to ask until then" {
  play(() => {
    firm = open_firm()
    id = firm.morning(:accepted, ridge: []).lift
    wait_until("10:40")
    firm.ann.release(id)
    tab = firm.ann.client.open_tab("/requests/{id}")
    expect tab.count(css(".candidate, .cannot")) == 0
    tab.click("Move to 10:45–11:00 AM")
    expect tab.texts(css(".candidate .name")) == ["Bo"]
  })
}

const without_a_helper = "This lift's time passed without a helper."

test "that lasts until it's canceled or moved, even to the minute at which the help ended" {
  play(() => {
    firm = open_firm()
    id = firm.morning(:accepted, ridge: []).lift
    wait_until("10:40")
    firm.ann.release(id)
    firm.ann.move(id, each("10:40", "11:00"), 15)
    expect standing(firm, id)[0] == "Needs a helper"
    wait_until("11:01")
    expect standing(firm, id) == ["Nobody came", without_a_helper]
    firm.ann.cancel(id)
    expect standing(firm, id) == ["Canceled", "This request has been canceled."]
  })
}

test "one that's cut short twice names the help at its present time" {
  play(() => {
    firm = open_firm()
    id = firm.morning(:accepted, ridge: []).lift
    wait_until("10:40")
    firm.ann.release(id)
    firm.ann.move(id, "11:00", 15)
    firm.ann.ask(id, firm.cy)
    firm.cy.accept(id, extra_minutes: 30, leave_by: "10:45")
    wait_until("11:01")
    firm.cy.decline(id)
    expect standing(firm, id) == ["Cut short", "This lift was cut short. Cy helped 11:00–11:01 AM."]
  })
}

test "if no minute was worked, nobody came, but it isn't said that nobody accepted" {
  play(() => {
    firm = open_firm()
    id = firm.morning(:accepted, ridge: []).lift
    wait_until(each("10:20", "10:30"))
    firm.bo.decline(id)
    wait_until("10:31")
    expect standing(firm, id) == ["Nobody came", without_a_helper]
  })
}

test "that's still said if nobody did" {
  play(() => {
    firm = open_firm()
    id = firm.morning(:asked, ridge: []).lift
    wait_until("10:31")
    expect standing(firm, id) == ["Nobody came", "This lift's time passed before anyone accepted."]
  })
}
