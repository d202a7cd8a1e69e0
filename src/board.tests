import calls { Seen }
import test_tabs { BrowserTab, css }
import server/scenarios
import ./account { signed_in }
import ./helpers { Morning, open_firm, tuesday, wait_until }
import ./main { play }
import ./people

with scenarios

// Where each box that matches begins and ends in its lane, as minutes of the day. The lanes have to
// run from 7 AM to 5 PM.
fn drawn(tab: BrowserTab, lane: Str, selector: Str) -> List<(Int, Int)> {
  track = tab.bounding_box(css("[aria-label={lane}] .track"))
  tab.bounding_boxes(css("[aria-label={lane}] {selector}")).map(box => {
    (start, end) = ((box.x - track.x) / track.width, (box.x + box.width - track.x) / track.width)
    (
      420 + (start * 600.0).round().to_int_clamped(0, 600),
      420 + (end * 600.0).round().to_int_clamped(0, 600),
    )
  })
}

test "a new firm's board says what to do first" with test_tabs {
  play(() => {
    expect signed_in("admin").open_tab("/board").is_visible("Set up your firm")
  })
}

test "the board draws each job and drive in its own lane, at its own time" with test_tabs {
  play(() => {
    firm = open_firm()
    _ = firm.book(firm.ann, firm.ridge, "12:10-14:00", title: "Boiler")
    _ = firm.book(firm.ann, firm.mill, "08:00-12:00", title: "Furnace")
    _ = firm.book(firm.bo, firm.harbor, "09:30-10:00")
    _ = firm.book(firm.bo, firm.mill, "11:00-12:00", date: tuesday)
    tab = firm.dee.open_tab("/board")
    expect tab.texts(css(".who strong")) == ["Ann", "Bo", "Cy"]
    expect tab.texts(css(".job strong")) == ["Furnace", "Boiler", "Tune-up"]
    expect tab.texts(css(".job small"))[0] == "Mill · 8:00 AM–12:00 PM"
    expect tab.name_of(css("[aria-label=Bo] .job")) == "Tune-up, 9:30–10:00 AM, Harbor"
    expect drawn(tab, "Ann", ".slot") == [(480, 720), (730, 840)]
    expect drawn(tab, "Ann", ".drive") == [(465, 480), (720, 730)]
    expect drawn(tab, "Bo", ".drive") == [(565, 570)] and drawn(tab, "Bo", ".now")[0].0 == 540
    expect tab.name_of(css(".job.tight"))
      == "Boiler, 12:10–2:00 PM, Ridge. The drive here is 10 min too long"

    tab.click("Next day")
    expect tab.is_visible("Tomorrow") and drawn(tab, "Bo", ".slot") == [(660, 720)]
    expect tab.count(css(".now")) == 0
  })
}

test "the board says who is off duty, and keeps the jobs of someone who has left" with test_tabs {
  play(() => {
    firm = open_firm()
    _ = firm.book(firm.ann, firm.mill, "08:00-12:00")
    firm.dee.send(Server.people.set_disabled(firm.ann.id, true))
    tab = firm.dee.open_tab("/board")
    expect tab.texts(css(".who small")) == ["Not on the crew", "From Harbor", "From Harbor"]
    tab.type("Day", "2027-03-06")
    expect tab.texts(css(".who small")) == ["Off duty", "Off duty"]
  })
}

test "the board counts, lists and draws the day's requests" with test_tabs {
  play(() => {
    firm = open_firm()
    _ = firm.morning(:accepted)
    job = firm.book(firm.cy, firm.harbor, "12:00-16:30")
    for starts in ["15:30", "12:30", "13:30"] { _ = firm.cy.post(job, starts, 20, load: "Tank") }
    for starts in ["14:00", "15:00"] {
      firm.cy.ask(firm.cy.post(job, starts, 30, load: "Coil"), firm.ann)
    }

    firm.cy.cancel(firm.cy.post(job, "16:00", 10))
    _ = firm.cy.post(firm.book(firm.cy, firm.mill, "08:00-12:00", date: tuesday), "10:00", 10)

    tab = firm.dee.open_tab("/board")
    expect tab.texts(css(".stats dd")) == ["4", "3", "2", "1"]
    expect tab.texts(css(".row-link")) == ["Furnace", "Tank", "Tank", "Coil", "Coil", "Tank"]
    expect tab.texts(css("tbody tr:has(.success) td"))
      == ["Furnace", "10:30–10:45 AM", "Ann", "Mill", "Bo is coming"]
    expect drawn(tab, "Bo", ".help") == [(630, 645)]
      and drawn(tab, "Ann", ".need:has(.success)") == [(630, 645)]
    expect drawn(tab, "Bo", ".drive")[1..] == [(615, 630), (670, 690)]
    expect drawn(tab, "Cy", ".need:has(.warning)") == [(840, 870), (900, 930)]

    // This takes Ann's gap for the second coil.
    _ = firm.book(firm.ann, firm.harbor, "15:00-16:00")
    tab.reload()
    expect tab.texts(css(".stats dd")) == ["5", "4", "1", "1"]
  })
}

test "a dispatcher posts a request for a technician who phones in" with test_tabs {
  play(() => {
    firm = open_firm()
    _ = firm.book(firm.ann, firm.mill, "10:00-12:00")
    tab = firm.dee.open_tab("/board")
    tab.click("Tune-up, 10:00 AM–12:00 PM, Mill")
    tab.click("Ask for a hand")
    tab.type("What needs lifting", "Compressor")
    tab.click("Find a colleague")
    tab.click("Ask Cy")
    expect tab.is_visible("Today, 10:30–10:45 AM · Mill · for Ann")
      and tab.is_visible("Dee asked Cy.")
    expect firm.cy.client.open_tab("/").is_visible("Ann needs a hand")
  })
}

test "help that was given is still counted and drawn after the helper has left" with test_tabs {
  play(() => {
    firm = open_firm()
    id = firm.ann.post(firm.book(firm.ann, firm.mill, "08:00-12:00"), "10:30", 15)
    firm.ann.ask(id, firm.cy)
    firm.cy.accept(id, extra_minutes: 30)
    scenarios.wait(2h)
    firm.dee.send(Server.people.set_disabled(firm.cy.id, true))
    tab = firm.dee.open_tab("/board")
    expect tab.texts(css(".stats dd")) == ["1", "0", "0", "1"] and tab.is_visible("Cy helped")
    expect drawn(tab, "Cy", ".help") == [(630, 645)]
  })
}

test "a lift that was cut short or missed is listed, but no longer counted" with test_tabs {
  play(() => {
    Morning { firm, lift, .. } = open_firm().morning(:accepted, ridge: [])
    _ = firm.cy.post(firm.book(firm.cy, firm.harbor, "08:00-12:00"), "10:35", 15)
    wait_until("10:35")
    before = firm.dee.open_tab("/board")
    expect before.texts(css(".stats dd")) == ["3", "1", "0", "1"]
    before.close()

    wait_until("10:40")
    firm.ann.release(lift)
    after = firm.dee.open_tab("/board")
    expect after.texts(css(".stats dd")) == ["3", "0", "0", "0"]
    expect after.texts(css(".stage")) == ["Cut short", "Nobody came"]
  })
}
