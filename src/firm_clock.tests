import test_tabs
import time
import server/scenarios
import ./account { signed_in }
import ./helpers { open_firm, refusal }
import ./main { play }

test "the firm's clock follows its time zone, across midnight too" {
  now = time.parse("2027-03-01T03:30:00Z") else never
  reading = State { zone: "America/Chicago" }.clock(now)
  expect "{reading.date}" == "2027-02-28" and reading.minute == 21 * 60 + 30
}

test "a dispatcher chooses a time zone that exists" with scenarios, test_tabs {
  play(() => {
    admin = signed_in("admin")
    expect admin.send(Server.firm_clock.set_zone(Edit.of("UTC", "Mars/Olympus"))) fails e
      and e.message == "Choose a time zone such as America/Chicago."
    tab = admin.open_tab("/districts")
    tab.type("Time zone", "new york")
    tab.click("America/New_York")
    tab.click("Save time zone")
    expect admin.send(Server.firm_clock.zone()) == "America/New_York"
  })
}

test "the board warns a dispatcher whose device is on another time" with scenarios, test_tabs {
  play(() => {
    expect not signed_in("admin").open_tab("/board").is_visible("Check the time zone")
    tab = test_tabs.open_blank_tab()
    tab.set_time_zone("America/Chicago")
    tab.visit("/board")
    account.sign_in_by_form(tab, "admin", "a-password")
    tab.click("Check the time zone")
    tab.click("Use America/Chicago")
    tab.click("Save time zone")
    tab.click("Board")
    expect not tab.is_visible("Check the time zone")
  })
}

test "what has passed goes by the firm's time zone" with scenarios {
  play(() => {
    firm = open_firm()
    job = firm.book(firm.ann, firm.mill, "08:00-12:00")
    _ = firm.dee.send(Server.firm_clock.set_zone(Edit.of("UTC", "America/Chicago")))
    _ = firm.ann.post(job, "08:00", 10)
    _ = firm.dee.send(Server.firm_clock.set_zone(Edit.of("America/Chicago", "Europe/Berlin")))
    expect refusal(() => firm.ann.post(job, "09:59", 10)) == "That time has already passed."
  })
}
