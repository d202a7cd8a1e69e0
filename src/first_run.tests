// Plays the example in README.md through the page, so change the two together.
import test_tabs { BrowserTab, css, open_tab }
import server/scenarios { checkpoint }
import ./account { mailed_code, sign_in_by_form }
import ./main { play }

const next_monday = "2027-03-08"
const crew: List<Text> = ["Ann", "Bo", "Cy"]

test "a newcomer gets from an empty server to an accepted lift" with scenarios, test_tabs {
  set_time_limit(3m)
  play(() => {
    (tab, since) = (open_tab("/"), checkpoint())
    sign_in_by_form(tab, "admin", "a-password")
    enter_districts(tab)
    enter_crew(tab)
    enter_jobs(tab)
    for name in crew {
      tab.visit("/reset#{mailed_code(name, since)}")
      tab.type("Password", "a-password")
      tab.click("Set password")
    }

    tab.click("Sign in with it")
    sign_in_by_form(tab, "ann", "a-password")
    tab.type("Day", next_monday)
    tab.click("Ask for a hand with Furnace swap")
    tab.type("What needs lifting", "Furnace")
    tab.type("When", "10:30")
    tab.type("Minutes needed", "15")
    tab.click("Find a colleague")
    expect tab.texts(css(".candidate .name")) == ["Bo", "Cy"]
    expect tab.texts(css(".extra strong")) == ["+5 min", "+30 min"]
    expect tab.texts(css(".trip strong")) == ["Harbor", "Mill", "Ridge", "Harbor", "Mill", "Harbor"]

    tab.click("Ask Bo")
    switch_to(tab, "bo")
    tab.click("Accept Furnace")
    expect tab.is_visible("It's in your day. Leave by 10:15 AM.")
    switch_to(tab, "ann")
    tab.type("Day", next_monday)
    expect tab.texts(css(".stage")) == ["Bo is coming"]
  })
}

fn enter_districts(tab: BrowserTab) {
  tab.click("Districts")
  for name in ["Harbor", "Mill", "Ridge"] {
    tab.type("New district", name)
    tab.click("Add")
  }

  for (drive, minutes) in [
    ("Harbor to Mill", "15"), ("Harbor to Ridge", "30"), ("Mill to Ridge", "20"),
    ("Harbor to Harbor", "5"), ("Mill to Mill", "5"), ("Ridge to Ridge", "5"),
  ] {
    tab.type(drive, minutes)
    tab.press("tab")
  }
}

fn enter_crew(tab: BrowserTab) {
  tab.click("Crew")
  for name in crew {
    tab.click("Invite someone")
    tab.type("Their name", name)
    tab.type("Their email", "{name.lower_ascii()}@example.com")
    tab.click("Invite")
    tab.click("Set {name}'s shift")
    tab.click("Save")
  }
}

fn enter_jobs(tab: BrowserTab) {
  tab.click("Board")
  tab.type("Day", next_monday)
  for (what, who, district, starts, ends) in [
    ("Furnace swap", "Ann", "Mill", "08:00", "12:00"),
    ("Boiler", "Bo", "Harbor", "08:00", "10:00"),
    ("Heat pump", "Bo", "Ridge", "11:30", "13:30"),
  ] {
    tab.click("Book a job")
    tab.type("What", what)
    tab.type("Technician", who)
    tab.type("District", district)
    tab.type("Starts", starts)
    tab.type("Ends", ends)
    tab.click("Book it")
  }
}

fn switch_to(tab: BrowserTab, name: Str) {
  tab.click("Sign out")
  sign_in_by_form(tab, name, "a-password")
}
