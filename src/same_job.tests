// There's no drive between two stops at the same job.
import calls { Seen }
import test_tabs { css }
import server/scenarios
import ./helpers { is_one_saying, mail_to, monday, once_mail_has_gone, open_firm, set_drive }
import ./main { play }
import ./board

with scenarios, test_tabs

test "a helper can take a second lift on the same job, with no drive" {
  play(() => {
    firm = open_firm()
    id = firm.ann.post(firm.morning(:accepted).anns_job, "10:45", 15, load: "Boiler")
    ann = firm.ann.client.open_tab("/requests/{id}")
    expect ann.texts(css(".candidate .name")) == ["Bo", "Cy"]
    expect ann.texts(css(".extra strong")) == ["+0 min", "+30 min"]
    expect ann.texts(css(".best .leg")) == ["no drive", "20 min"]
    expect ann.texts(css(".best .place small")) == ["already there", "the lift", "10 min to spare"]

    ann.click("Ask Bo")
    bo = firm.bo.client.open_tab("/")
    bo.click("Accept Boiler")
    expect bo.is_visible("It's in your day. Stay on at that job.")
    expect bo.texts(css(".appointment h2"))[1..3] == ["Help Ann: Furnace", "Help Ann: Boiler"]
    expect bo.texts(css(".drive"))[1..]
      == ["15 min drive, so leave by 10:15 AM", "20 min drive, so leave by 11:10 AM"]

    dee = firm.dee.open_tab("/board")
    expect dee.count(css("[aria-label=Bo] .slot")) == 4
    expect dee.count(css("[aria-label=Bo] .drive")) == 3 and dee.count(css(".tight")) == 0
  })
}

test "a helper can come early for another lift on the same job" {
  play(() => {
    firm = open_firm()
    id = firm.ann.post(firm.morning(:accepted).anns_job, "10:15", 15)
    ann = firm.ann.client.open_tab("/requests/{id}")
    expect ann.texts(css(".best .name")) == ["Bo"]
    expect ann.texts(css(".best .extra strong")) == ["+0 min"]
    expect ann.texts(css(".best .leg")) == ["15 min", "no drive"]
    expect ann.texts(css(".best .place small"))[0] == "leave by 10:00 AM"
  })
}

test "a time that's suggested can follow straight on from a lift on the same job" {
  play(() => {
    firm = open_firm()
    id = firm.ann.post(firm.morning(:accepted).anns_job, "10:35", 15)
    ann = firm.ann.client.open_tab("/requests/{id}")
    expect ann.texts(css(".other-time strong")) == ["10:15–10:30 AM", "10:45–11:00 AM"]
    expect ann.texts(css(".other-time small"))[1] == "Bo could come, with 0 min of extra driving"
  })
}

test "another job in the same district still takes its drive" {
  play(() => {
    firm = open_firm()
    _ = firm.morning(:accepted)
    id = firm.cy.post(firm.book(firm.cy, firm.mill, "08:00-12:00"), "10:45", 15)
    cy = firm.cy.client.open_tab("/requests/{id}")
    expect cy.texts(css(".cannot small"))
      == ["Has an appointment then", "Would get there 5 min late"]
  })
}

test "a helper with two lifts on one job is mailed when to leave if the first is called off" {
  play(() => {
    firm = open_firm()
    set_drive(firm.dee, firm.mill, firm.mill, 5, none)
    id = firm.ann.post(firm.morning(:accepted).anns_job, "10:45", 15)
    firm.ann.ask(id, firm.bo)
    firm.bo.accept(id, extra_minutes: 0, leave_by: "10:45")

    since = once_mail_has_gone()
    firm.ann.cancel(firm.dee.send(Server.board.show(monday)).requests[0].id)
    letters = mail_to("bo", since).filter(letter => not letter.contains("Don't go"))
    expect is_one_saying(letters, "leave by 10:30 AM to help Ann at 10:45–11:00 AM")
  })
}
