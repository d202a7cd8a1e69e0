// Staying on, as each person's page shows it.
import test_tabs { css }
import server/scenarios { kill, start, wait }
import ./helpers { Morning, day_of, history_of, open_firm, stage_of, wait_until }
import ./main { play }

with scenarios, test_tabs

const stay = "Stay 10 more minutes"

test "one press shows the new end on every open page, and it lasts" {
  set_time_limit(3m)
  play(() => {
    Morning { firm, lift, .. } = open_firm().morning(:accepted)
    wait_until("10:40")
    (bo, ann) = (firm.bo.client.open_tab("/"), firm.ann.client.open_tab("/"))
    (request, board) = (firm.ann.client.open_tab("/requests/{lift}"), firm.dee.open_tab("/board"))
    bo.click(stay)
    wait(2s)
    expect bo.texts(css(".when"))
      == ["8:00–10:00 AM · Harbor", "10:30–10:55 AM · Mill", "11:30 AM–1:30 PM · Ridge"]
    expect ann.texts(css(".request-link small")) == ["10:30–10:55 AM"]
    expect request.is_visible("Today, 10:30–10:55 AM · Mill · for Ann")
    expect request.texts(css(".history span"))[3..] == ["Bo stayed on until 10:55 AM."]
    expect request.is_visible("15 min to spare")
    expect board.attribute(css("[aria-label=Bo] .help"), "aria-label")
      == "Help Ann: Furnace, 10:30–10:55 AM, Mill"
    expect board.attribute(css("[aria-label=Ann] .mark"), "aria-label")
      == "Furnace, 10:30–10:55 AM: Bo is coming"

    kill()
    start([])
    bo.reload()
    expect bo.texts(css(".help .when")) == ["10:30–10:55 AM · Mill"]
    bo.click(stay)
    expect bo.texts(css(".help .when")) == ["10:30–11:05 AM · Mill"]
  })
}

test "a press on a second phone counts for the end that it shows" {
  play(() => {
    Morning { firm, lift, .. } = open_firm().morning(:accepted)
    wait_until("10:40")
    (first, second) = (firm.bo.client.open_tab("/"), firm.bo.client.open_tab("/"))
    second.set_network(:late_request(2s))
    second.click(stay)
    first.click(stay)
    wait(4s)
    expect second.has_text(
      css("body"),
      "That lift now ends at 10:55 AM, so this press added nothing.",
    )
    expect second.texts(css(".help .when")) == ["10:30–10:55 AM · Mill"]
    expect history_of(firm, lift)[3..] == ["Bo stayed on until 10:55 AM."]
  })
}

test "a phone that has heard of the change adds another 10 minutes with one press" {
  play(() => {
    Morning { firm, .. } = open_firm().morning(:accepted)
    wait_until("10:40")
    (first, second) = (firm.bo.client.open_tab("/"), firm.bo.client.open_tab("/"))
    first.click(stay)
    wait(2s)
    second.click(stay)
    expect second.texts(css(".help .when")) == ["10:30–11:05 AM · Mill"]

    // A third would make him late for Ridge.
    second.click(stay)
    expect second.has_text(
      css("body"),
      "You can't stay until 11:15 AM. It would now make you 5 min late for your next stop.",
    )
    expect day_of(firm, firm.bo)[1] == "10:30–11:05 AM"
  })
}

test "a press adds 10 minutes once, whatever the network does" {
  play(() => {
    Morning { firm, .. } = open_firm().morning(:accepted)
    wait_until("10:40")
    bo = firm.bo.client.open_tab("/")
    bo.set_network(each(:lost_request(1), :lost_reply(1), :repeat(5s)))
    bo.click(stay)
    wait(45s)
    expect day_of(firm, firm.bo)[1] == "10:30–10:55 AM"
    expect not bo.has_text(css("body"), "added nothing")
  })
}

test "only the helper is shown the button, from when the lift has begun until it's over" {
  set_time_limit(3m)
  play(() => {
    Morning { firm, lift, .. } = open_firm().morning(:accepted)
    wait_until("10:30")
    bo = firm.bo.client.open_tab("/")
    expect not bo.is_visible(stay) and bo.is_visible("Back out of Furnace")
    wait(65s)
    expect bo.is_visible(stay) and bo.is_visible("Back out of Furnace")

    wait_until("10:40")
    for (person, address) in [
      (firm.ann.client, "/"),
      (firm.ann.client, "/requests/{lift}"),
      (firm.cy.client, "/"),
      (firm.dee, "/board"),
      (firm.dee, "/requests/{lift}"),
    ] {
      tab = person.open_tab(address)
      expect not tab.is_visible(stay)
      tab.close()
    }

    wait_until("10:44")
    bo.reload()
    expect bo.is_visible(stay)
    wait(65s)
    expect not bo.is_visible(stay)
  })
}

test "other requests go by the new end, and a question that's waiting is left as it is" {
  play(() => {
    Morning { firm, .. } = open_firm().morning(:accepted)
    cys_job = firm.book(firm.cy, firm.mill, "10:00-12:00")
    wait_until("10:35")
    id = firm.cy.post(cys_job, "10:55", 10)
    cy = firm.cy.client.open_tab("/requests/{id}")
    expect cy.texts(css(".candidate .name")) == ["Bo"]
    expect cy.texts(css(".extra strong")) == ["+5 min"]
    is_asked = each(false, true)
    if is_asked { cy.click("Ask Bo") }

    wait_until("10:40")
    history = history_of(firm, id)
    firm.bo.client.open_tab("/").click(stay)
    wait(2s)
    expect cy.texts(css(".cannot li")).has("Bo Would get there 5 min late")
    expect stage_of(firm, id) == if is_asked { :no_longer_fits } else { :needs_helper }
    expect history_of(firm, id) == history
  })
}
