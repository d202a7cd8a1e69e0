import calls { Seen }
import calls { Edit }
import test_tabs { css }
import server/scenarios { Checkpoint, checkpoint, set_peer, wait }
import ../share/clock { Span }
import ./helpers {
  monday, Morning, asking, canceling, is_one_saying, mail_to, once_mail_has_gone, open_firm,
  set_drive,
}
import ./main { play }
import ./request { Need }
import ./people
import ./districts

with scenarios

test "each side is mailed what the other does, and nobody what they did themselves" {
  play(() => {
    firm = open_firm()
    var since = checkpoint()
    id = firm.morning(:asked).lift
    expect is_one_saying(mail_to("bo", since), "Ann needs a hand at 10:30–10:45 AM")
    expect mail_to("bo", since)[0].contains("March 1, in Mill") and mail_to("ann", since).is_empty()

    firm.bo.decline(id)
    expect is_one_saying(mail_to("ann", since), "You still need a helper at 10:30–10:45 AM")

    firm.ann.ask(id, firm.bo)
    wait(5s)
    since = checkpoint()
    firm.bo.accept(id)
    expect is_one_saying(mail_to("ann", since), "Bo is coming at 10:30–10:45 AM")
    expect mail_to("bo", since).is_empty()

    since = checkpoint()
    firm.dee.send(canceling(firm.version(id)))
    expect is_one_saying(
      mail_to("bo", since),
      "Don't go: you're no longer helping Ann at 10:30–10:45 AM",
    )
    expect is_one_saying(mail_to("ann", since), "Your request for 10:30–10:45 AM has been canceled")
  })
}

test "mail that's held up is dropped if it's stale, but a helper still hears not to go" {
  play(() => {
    firm = open_firm()
    set_peer("smtp", :down)
    id = firm.morning(:asked).lift
    firm.bo.accept(id)
    firm.ann.release(id)
    firm.ann.ask(id, firm.cy)
    wait(5s)

    since = checkpoint()
    set_peer("smtp", :ok)
    wait(5m)
    expect is_one_saying(mail_to("bo", since), "Don't go")
    expect is_one_saying(mail_to("cy", since), "Ann needs a hand")
      and mail_to("ann", since).is_empty()
  })
}

test "mail that's held up until it's too late to act on is dropped" {
  play(() => {
    firm = open_firm()
    set_peer("smtp", :down)
    id = firm.morning(:asked).lift
    has_declined = each(false, true)
    if has_declined { firm.bo.decline(id) }

    // A question is stale once the lift has begun, and an answer once it's over.
    wait(if has_declined { 106m } else { 91m })
    since = checkpoint()
    set_peer("smtp", :ok)
    wait(30m)
    expect mail_to("bo", since).is_empty() and mail_to("ann", since).is_empty()
  })
}

test "a technician hears that their helper backed out, even if a dispatcher has moved on since" {
  play(() => {
    firm = open_firm()
    id = firm.morning(:asked).lift
    firm.bo.accept(id)
    wait(5s)
    set_peer("smtp", :down)
    firm.bo.decline(id)
    firm.dee.send(asking(firm.version(id), firm.cy))
    wait(5s)

    since = checkpoint()
    set_peer("smtp", :ok)
    wait(5m)
    expect is_one_saying(mail_to("ann", since), "You still need a helper at 10:30–10:45 AM")
  })
}

test "a helper who backs out of one lift is mailed if that costs them another" {
  play(() => {
    firm = open_firm()
    first = firm.morning(:asked).lift
    firm.bo.accept(first)
    set_drive(firm.dee, firm.harbor, firm.ridge, 30, 90)
    second = firm.cy.post(firm.book(firm.cy, firm.ridge, "08:00-12:00"), "11:05", 10)
    firm.cy.ask(second, firm.bo)
    firm.bo.accept(second, leave_by: "10:45")
    wait(5s)

    since = checkpoint()
    firm.bo.decline(first)
    expect is_one_saying(mail_to("bo", since), "Don't go: you're no longer helping Cy at 11:05")
  })
}

test "someone who has been disabled gets no more mail" {
  play(() => {
    firm = open_firm()
    firm.bo.accept(firm.morning(:asked).lift)
    wait(5s)
    since = checkpoint()
    firm.dee.send(Server.people.set_disabled(firm.bo.id, true))
    expect mail_to("bo", since).is_empty()
    expect is_one_saying(mail_to("ann", since), "You still need a helper")
  })
}

test "when someone else is asked instead, only they are told" with test_tabs {
  play(() => {
    Morning { firm, lift, .. } = open_firm().morning(:asked, ridge: [])
    since = once_mail_has_gone()
    firm.ann.ask(lift, firm.cy)
    expect is_one_saying(mail_to("cy", since), "Ann needs a hand at 10:30–10:45 AM")
    expect mail_to("bo", since).is_empty()
    expect firm.bo.client.open_tab("/").count(css(".question, .called-off")) == 0
  })
}

test "mail that's held up gives the district's name as it is when the mail goes" {
  play(() => {
    firm = open_firm()
    set_peer("smtp", :down)
    _ = firm.morning(:asked, ridge: [])
    _ = firm.dee.send(Server.districts.rename(firm.mill, Edit.of("Mill", "Millbrook")))
    since = once_mail_has_gone()
    set_peer("smtp", :ok)
    wait(5m)
    expect is_one_saying(mail_to("bo", since), "March 1, in Millbrook")
  })
}

test "mail that an earlier release queued is read as the news that it was" {
  span = Span { start: 630, end: 645 }
  need = Need {
    job_id: "job",
    requester_id: "ann",
    date: monday,
    span,
    district_id: "mill",
    load: "Tank",
  }

  var request = Request { need }
  for (step, actor_id) in [
    (Step.posted, "ann"),
    (:asked("bo"), "ann"),
    (:accepted, "bo"),
    (:released("bo"), "dee"),
  ] {
    request = request.after(step, actor_id, Clock.now())
  }

  (recipient_id, revision, more, news) = each<(Text, Int, Text, News)>(
    ("bo", 2, "", :question),
    ("bo", 2, `,"is_misfit":false`, :question),
    ("ann", 2, `,"is_misfit":true`, :misfit),
    ("ann", 3, `,"is_misfit":false`, :standing),
    ("bo", 3, `,"trip_change":"earlier_start"`, :earlier_start),
    ("bo", 3, `,"trip_change":"new_address","is_misfit":false`, :new_address),
    ("bo", 4, `,"is_misfit":false`, :call_off),
    ("ann", 4, "", :standing),
  )
  saved =
    "\{\"request_id\":\"lift\",\"recipient_id\":\"{recipient_id}\",\"revision\":{revision}{more}}"
  update = json.decode_saved<Update>(saved)
  expect (update.request_id, update.recipient_id, update.revision)
    == ("lift", recipient_id, revision)
  expect update.news_about(request) == news
}
