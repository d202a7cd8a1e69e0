import test_tabs
import time
import server/scenarios
import ./account { signed_in }
import ./main { play }

test "the firm's clock follows its time zone, across midnight too" {
  now = time.parse("2027-03-01T03:30:00Z") else never
  reading = State { zone: "America/Chicago" }.clock(now)
  expect "{reading.date}" == "2027-02-28" and reading.minute == 21 * 60 + 30
}

test "a dispatcher chooses a time zone that exists" with scenarios, test_tabs {
  play(() => {
    admin = signed_in("admin")
    expect admin.send(Server.firm_clock.set_zone(Edit.of("UTC", "Mars/Olympus"))) fails e
      and e.message == "Choose a time zone such as America/Chicago."
    tab = admin.open_tab("/districts")
    tab.type("Time zone", "America/Chicago")
    tab.click("Save time zone")
    expect admin.send(Server.firm_clock.zone()) == "America/Chicago"
  })
}
