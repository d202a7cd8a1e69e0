import test_tabs { css }
import server/scenarios
import ./account { signed_in }
import ./helpers { open_firm }
import ./main { play }

with scenarios

test "a drive that's entered one way shows both ways" with test_tabs {
  play(() => {
    admin = signed_in("admin")
    for name in ["Mill", "Harbor", "Ridge"] { _ = admin.send(Server.districts.add(name)) }
    tab = admin.open_tab("/districts")
    expect tab.has_text(css(".alert"), "6 drives still need a time")
    tab.type("Mill to Harbor", "15")
    tab.type("Ridge to Ridge", "5")
    tab.press("tab")
    expect tab.value("Harbor to Mill") == "15" and tab.value("Harbor to Ridge") == ""
    expect tab.has_text(css(".alert"), "4 drives still need a time")
    expect admin.send(Server.drives.chart()).rows.map(row => row.minutes)
      == [[none, some(15), none], [some(15), none, none], [none, none, some(5)]]

    tab.type("Harbor to Mill", "")
    tab.press("tab")
    expect tab.value("Mill to Harbor") == ""
    tab.type("Mill to Ridge", "-3")
    tab.press("tab")
    expect tab.is_visible("Enter the drive in minutes, from 0 to 1,440.")
  })
}

test "a drive isn't overwritten from a screen that's out of date, and goes with its district" {
  play(() => {
    admin = signed_in("admin")
    [mill, harbor] =
      ["Mill", "Harbor"].map(name => admin.send(Server.districts.add(name))) else never
    _ = admin.send(Server.drives.set(mill, harbor, Edit.of(none, some(15))))
    expect admin.send(Server.drives.set(harbor, mill, Edit.of(none, some(20)))) fails e
      and e.code == "changed_elsewhere"

    admin.send(Server.districts.remove(harbor))
    expect admin.send(Server.drives.chart()).missing_count == 1
    expect admin.send(Server.drives.set(mill, harbor, Edit.of(none, some(15)))) fails e
      and e.message == "That district has been removed."
  })
}

test "a time that's refused is explained, and the cell goes back" with test_tabs {
  play(() => {
    firm = open_firm()
    _ = firm.morning(:accepted)
    tab = firm.dee.open_tab("/districts")
    tab.type("Mill to Harbor", "45")
    tab.press("tab")
    expect tab.has_text(css(".toast"), "That wouldn't leave Bo time to help Ann at 10:30 AM")
    expect tab.value("Mill to Harbor") == "15"
    tab.type("Mill to Harbor", "25")
    tab.press("tab")
    expect tab.value("Harbor to Mill") == "25"
  })
}
