// Someone who has been invited and given a shift, but hasn't chosen a password.
import test_tabs { css }
import server/scenarios { anonymous, checkpoint, wait }
import ./helpers { choose_password, invite_fay, open_firm }
import ./main { play }

with scenarios

test "she keeps her rank and is put forward, and her card says that she hasn't joined"
    with test_tabs {
  play(() => {
    firm = open_firm()
    _ = invite_fay(firm)
    id = firm.morning(:posted, ridge: []).lift
    tab = firm.ann.client.open_tab("/requests/{id}")
    expect tab.texts(css(".candidate .name")) == ["Fay", "Bo", "Cy"]
    expect tab.texts(css(".extra strong")) == ["+10 min", "+25 min", "+30 min"]
    expect tab.texts(css(".candidate:first-child .badge")) == ["Hasn't joined yet"]
    expect tab.count(css(".candidate .badge")) == 1 and tab.texts(css(".best .name")) == ["Fay"]

    tab.click("Ask Fay")
    expect tab.is_visible("Waiting for Fay")
    expect tab.texts(css(".asked .badge")) == ["Hasn't joined yet"]
  })
}

test "no time is suggested for her sake until she has joined" with test_tabs {
  play(() => {
    firm = open_firm()
    (fay, code) = invite_fay(firm)
    for who in [firm.bo, firm.cy] { _ = firm.book(who, firm.harbor, "08:00-12:00") }
    _ = firm.book(fay, firm.mill, "08:00-10:45")
    id = firm.ann.post(firm.book(firm.ann, firm.mill, "08:00-12:00"), "10:30", 15)
    tab = firm.ann.client.open_tab("/requests/{id}")
    expect tab.is_visible("Nobody has a gap that fits at this time.")
    expect tab.count(css(".other-time")) == 0

    choose_password(code)
    wait(5s)
    expect tab.texts(css(".other-time small")) == ["Fay could come, with 5 min of extra driving"]
    tab.click("Move to 10:50–11:05 AM")
    expect tab.texts(css(".candidate .name")) == ["Fay"] and not tab.is_visible("Hasn't joined yet")
  })
}
