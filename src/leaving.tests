// Nobody is sent to help a technician who has left.
import calls { Edit }
import test_tabs { css }
import server/scenarios { checkpoint, wait }
import ./helpers {
  Firm, asking, is_one_saying, lifts_of, mail_to, monday, once_mail_has_gone, open_firm, refusal,
  set_drive, tuesday, usual_shift,
}
import ./main { play }
import ./board
import ./inbox
import ./my_day
import ./people
import ./crew

with scenarios

// Bo has accepted Ann's lift at 10:30, and Cy is being asked about another at 11:30.
fn ann_has_two_lifts(firm: Firm) {
  firm.ann.ask(firm.ann.post(firm.morning(:accepted).anns_job, "11:30", 15), firm.cy)
}

// This tries both ways of leaving.
fn ann_leaves(firm: Firm) {
  if each(true, false) {
    firm.dee.send(Server.people.set_disabled(firm.ann.id, true))
  } else {
    leaving = Edit.of(some(usual_shift(firm.harbor)), none)
    _ = firm.dee.send(Server.crew.set_shift(firm.ann.id, leaving))
  }
}

test "when a technician leaves, their helper is told not to go and their question is withdrawn"
    with test_tabs {
  play(() => {
    firm = open_firm()
    ann_has_two_lifts(firm)
    since = once_mail_has_gone()
    ann_leaves(firm)
    expect firm.dee.open_tab("/board").texts(css(".stage")) == ["Needs a helper", "Needs a helper"]
    expect firm.cy.client.send(Server.inbox.show()).questions.is_empty()
    expect firm.bo.client.open_tab("/").texts(css(".called-off"))
      == ["Don't go: you're no longer helping Ann in Mill (Today, 10:30–10:45 AM)."]
    expect is_one_saying(mail_to("bo", since), "Don't go: you're no longer helping Ann at 10:30")
    expect mail_to("cy", since).is_empty()
  })
}

test "help that they've been given stays" {
  play(() => {
    firm = open_firm()
    ann_has_two_lifts(firm)
    wait(2h)
    since = checkpoint()
    ann_leaves(firm)
    stages = firm.dee.send(Server.board.show(monday)).requests.map(it => it.stage)
    expect stages == [:done, :needs_helper] and lifts_of(firm, firm.bo) == [630]
    expect firm.cy.client.send(Server.inbox.show()).questions.is_empty()
    expect mail_to("bo", since).is_empty()
  })
}

test "a helper who is let go that way keeps the minutes that they've worked" {
  play(() => {
    firm = open_firm()
    ann_has_two_lifts(firm)
    wait(100m)
    ann_leaves(firm)
    entries = firm.bo.client.send(Server.my_day.show(none)).itinerary.entries
    expect entries.map(it => it.span.text())
      == ["8:00–10:00 AM", "10:30–10:40 AM", "11:30 AM–1:30 PM"]
  })
}

test "their helpers on later days are released too, and nobody else's" {
  play(() => {
    firm = open_firm()
    for (who, starts, leave_by) in [
      (copy firm.ann, "09:00", "08:45"),
      (copy firm.cy, "11:00", "10:55"),
    ] {
      id = who.post(firm.book(who, firm.mill, "08:00-12:00", date: tuesday), starts, 15)
      who.ask(id, firm.bo)
      firm.bo.accept(id, extra_minutes: if starts == "09:00" { 30 } else { 5 }, leave_by: leave_by)
    }

    ann_leaves(firm)
    stages = firm.dee.send(Server.board.show(tuesday)).requests.map(it => it.stage)
    expect stages == [:needs_helper, :covered]
  })
}

test "a helper who was to go on from that lift hears what becomes of the next" {
  play(() => {
    firm = open_firm()
    _ = firm.morning(:accepted)

    // From Harbor, the first of these is a drive that Bo should have begun by now, at 10:20.
    (direct, lifts, news) = each(
      (60, 1, "leave by 10:05 AM to help Cy at 11:05"),
      (90, 0, "no longer helping Cy at 11:05"),
    )
    set_drive(firm.dee, firm.harbor, firm.ridge, 30, direct)
    id = firm.cy.post(firm.book(firm.cy, firm.ridge, "08:00-12:00"), "11:05", 10)
    firm.cy.ask(id, firm.bo)
    firm.bo.accept(id, leave_by: "10:45")

    wait(80m)
    since = checkpoint()
    ann_leaves(firm)
    letters = mail_to("bo", since).filter(letter => not letter.contains("helping Ann"))
    expect is_one_saying(letters, news) and lifts_of(firm, firm.bo).size == lifts
  })
}

test "nobody can be asked to help them until they have a shift again" with test_tabs {
  play(() => {
    firm = open_firm()
    (id, shift) = (firm.morning(:accepted).lift, some(usual_shift(firm.harbor)))
    _ = firm.dee.send(Server.crew.set_shift(firm.ann.id, Edit.of(shift, none)))
    expect lifts_of(firm, firm.bo).is_empty()

    (asker, reason) =
      (each(firm.ann.client, firm.dee), "Ann isn't on the crew, so nobody can be asked to help.")
    expect refusal(() => asker.send(asking(firm.version(id), firm.cy))) == reason
    tab = asker.open_tab("/requests/{id}")
    expect tab.texts(css(".off-crew")) == [reason] and tab.is_disabled("Ask Cy")

    _ = firm.dee.send(Server.crew.set_shift(firm.ann.id, Edit.of(none, shift)))
    wait(2s)
    expect tab.count(css(".off-crew")) == 0
    tab.click("Ask Cy")
    expect firm.cy.client.send(Server.inbox.show()).questions.size == 1
  })
}
