import test_tabs { css }
import server/scenarios
import ./account { signed_in }
import ./main { play }

test "a dispatcher adds, renames and removes districts" with scenarios, test_tabs {
  play(() => {
    tab = signed_in("admin").open_tab("/districts")
    expect tab.has_text(css(".empty"), "Add the parts of town")
    for name in ["Mill", "Harbor"] {
      tab.type("New district", name)
      tab.click("Add")
    }

    expect tab.texts(css(".district")) == ["Harbor", "Mill"]
    tab.click("Edit Harbor")
    tab.type("Name", "Port")
    tab.click("Save")
    expect tab.texts(css(".district")) == ["Mill", "Port"]
    tab.click("Edit Mill")
    tab.click("Remove")
    tab.click("Remove it")
    expect tab.texts(css(".district")) == ["Port"]
  })
}

test "two districts can't share a name" with scenarios {
  play(() => {
    admin = signed_in("admin")
    _ = admin.send(Server.districts.add("Mill"))
    harbor = admin.send(Server.districts.add("Harbor"))
    expect admin.send(Server.districts.add(" mill")) fails e
      and e.message == "There's already a district called Mill."
    expect admin.send(Server.districts.rename(harbor, Edit.of("Harbor", "MILL"))) fails e
      and e.message == "There's already a district called Mill."
    expect admin.send(Server.districts.rename(harbor, Edit.of("Harbor", "HARBOR"))) == "HARBOR"
  })
}
