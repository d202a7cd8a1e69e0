import test_tabs { css }
import server/scenarios
import ./account { signed_in }
import ./helpers { usual_shift }
import ./main { play }
import ./people { invited }

with scenarios

test "a dispatcher gives someone a shift, changes it and takes it away" with test_tabs {
  play(() => {
    (admin, _) = (signed_in("admin"), invited("ann"))
    for name in ["Harbor", "Mill"] { _ = admin.send(Server.districts.add(name)) }
    tab = admin.open_tab("/crew")
    tab.click("Set ann's shift")
    tab.type("Sets out from", "Mill")
    tab.click("Save")
    expect tab.texts(css(".shift")) == ["Add a shift", "Mon–Fri, 7:00 AM–5:00 PM"]
    expect tab.is_visible("Mill")

    tab.click("Set ann's shift")
    tab.type("Back by", "06:00")
    tab.click("Save")
    expect tab.has_text(css("dialog"), "It has to end after it starts, on the same day.")
    tab.type("Back by", "15:30")
    tab.click("Sat")
    tab.click("Save")
    expect tab.texts(css(".shift")) == ["Add a shift", "Mon–Sat, 7:00 AM–3:30 PM"]

    tab.click("Set ann's shift")
    tab.click("On the crew")
    tab.click("Save")
    expect tab.texts(css(".shift")) == ["Add a shift", "Add a shift"]
  })
}

test "a shift keeps its base from being removed, and someone who is disabled has none" {
  play(() => {
    (admin, (_, ann_id)) = (signed_in("admin"), invited("ann"))
    mill = admin.send(Server.districts.add("Mill"))
    giving = Server.crew.set_shift(ann_id, Edit.of(none, some(usual_shift(mill))))
    _ = admin.send(giving)
    expect admin.send(Server.districts.remove(mill)) fails e
      and e.message == "Mill can't be removed, because a shift starts there."

    admin.send(Server.people.set_disabled(ann_id, true))
    expect admin.send(giving) fails e
      and e.message == "That person no longer has an account that's in use."
    admin.send(Server.districts.remove(mill))
  })
}
