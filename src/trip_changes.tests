import calls { Edit, Seen }
import test_tabs
import server/scenarios { Checkpoint, checkpoint, set_peer, wait }
import ./account { signed_in }
import ./helpers {
  Firm, is_one_saying, mail_to, monday, once_mail_has_gone, open_firm, set_drive, tuesday,
  usual_shift,
}
import ./jobs { JobForm }
import ./main { play }
import ./board
import ./my_day
import ./people
import ./crew

with scenarios

fn change_anns_job(firm: Firm, make_edit: fn(edit JobForm)) {
  jobs = firm.dee.send(Server.board.show(monday)).jobs
  job = jobs.first_where(it => it.form.technician_id == firm.ann.id) else never
  var typed = copy job.form
  make_edit(edit typed)
  _ = firm.dee.send(Server.jobs.change(job.id, Edit.of(job.form, typed)))
}

test "a helper is mailed an earlier time to leave, but not a later one" {
  play(() => {
    firm = open_firm()
    _ = firm.morning(:accepted)
    var since = once_mail_has_gone()
    set_drive(firm.dee, firm.harbor, firm.mill, 15, 28)
    expect is_one_saying(mail_to("bo", since), "leave by 10:02 AM to help Ann at 10:30–10:45 AM")
    expect mail_to("bo", since)[0].contains("March 1, in Mill") and mail_to("ann", since).is_empty()

    since = checkpoint()
    set_drive(firm.dee, firm.harbor, firm.mill, 28, 20)
    expect mail_to("bo", since).is_empty() and mail_to("ann", since).is_empty()
  })
}

test "a helper is mailed that the address has changed, and finds it only on their page" {
  play(() => {
    firm = open_firm()
    id = firm.morning(:asked).lift
    change_anns_job(firm, form => { form.address = "12 Elm St" })
    firm.bo.accept(id)
    var since = once_mail_has_gone()
    change_anns_job(firm, form => { form.address = "98 Oak St" })
    letters = mail_to("bo", since)
    expect is_one_saying(letters, "The address has changed for helping Ann at 10:30–10:45 AM")
    expect not letters[0].contains("Elm") and not letters[0].contains("Oak")
    expect firm.bo.client.send(Server.my_day.show(none)).itinerary.entries[1].address == "98 Oak St"
    expect mail_to("ann", since).is_empty()

    since = checkpoint()
    change_anns_job(firm, form => { form.notes = "Gate 4417" })
    expect mail_to("bo", since).is_empty() and mail_to("ann", since).is_empty()
  })
}

test "whatever makes a later day's start earlier, the mail gives it and leads to that day"
    with test_tabs {
  play(() => {
    firm = open_firm()
    nearby = firm.book(firm.bo, firm.mill, "07:30-08:00", date: tuesday)
    id = firm.ann.post(firm.book(firm.ann, firm.mill, "08:00-12:00", date: tuesday), "08:45", 15)
    firm.ann.ask(id, firm.bo)
    firm.bo.accept(id, leave_by: "08:40")

    var since = once_mail_has_gone()
    jobs = firm.dee.send(Server.board.show(tuesday)).jobs
    firm.dee.send(Server.jobs.delete(Seen.of(jobs.first_where(it => it.id == nearby) else never)))
    expect is_one_saying(mail_to("bo", since), "leave by 8:30 AM to help Ann at 8:45–9:00 AM")

    since = checkpoint()
    if each(true, false) {
      rebasing = Edit.of(some(usual_shift(firm.harbor)), some(usual_shift(firm.ridge)))
      _ = firm.dee.send(Server.crew.set_shift(firm.bo.id, rebasing))
    } else {
      _ = firm.book(firm.bo, firm.ridge, "07:30-08:00", date: tuesday)
    }

    expect is_one_saying(mail_to("bo", since), "leave by 8:25 AM")
    expect mail_to("bo", since)[0].contains("https://app.example/?day=2027-03-02")
    expect firm.bo.client.open_tab("/?day=2027-03-02")
      .is_visible("20 min drive, so leave by 8:25 AM")
  })
}

test "a time to leave is mailed until the lift begins, and an address until it's over" {
  play(() => {
    firm = open_firm()
    _ = firm.morning(:accepted)
    (since_nine, times, addresses) = each((90m, 1, 1), (91m, 0, 1), (104m, 0, 1), (105m, 0, 0))
    wait(since_nine)
    since = checkpoint()
    set_drive(firm.dee, firm.harbor, firm.mill, 15, 28)
    change_anns_job(firm, form => { form.address = "98 Oak St" })
    letters = mail_to("bo", since)
    expect letters.count(letter => letter.contains("leave by 10:02 AM")) == times
    expect letters.count(letter => letter.contains("address has changed")) == addresses
  })
}

test "nobody is mailed about a trip that they changed themselves, or have only been asked to make" {
  play(() => {
    firm = open_firm()
    id = firm.morning(:asked).lift
    has_accepted = each(false, true)
    if has_accepted { firm.bo.accept(id) }
    signed_in("admin").send(Server.people.set_role(firm.bo.id, :dispatcher))
    office = Firm { ..firm, dee: if has_accepted { signed_in("bo") } else { firm.dee } }
    since = once_mail_has_gone()
    set_drive(office.dee, firm.harbor, firm.mill, 15, 28)
    change_anns_job(office, form => { form.address = "98 Oak St" })
    expect mail_to("bo", since).is_empty()
  })
}

test "held-up mail gives the time to leave as it stands, and is dropped once it's no use" {
  play(() => {
    firm = open_firm()
    id = firm.morning(:accepted).lift
    since = once_mail_has_gone()
    set_peer("smtp", :down)
    set_drive(firm.dee, firm.harbor, firm.mill, 15, 28)
    change_anns_job(firm, form => { form.address = "98 Oak St" })
    set_drive(firm.dee, firm.harbor, firm.mill, 28, 20)
    meanwhile = each("nothing", "backs out", "is released", "helps")
    match meanwhile {
      "backs out" => firm.bo.decline(id)
      "is released" => firm.ann.release(id)
      "helps" => wait(105m)
      else => {}
    }

    set_peer("smtp", :ok)
    wait(15m)
    letters = mail_to("bo", since)
    match meanwhile {
      "nothing" => expect letters.size == 2
        and letters.any(letter => letter.contains("leave by 10:10 AM"))
        and letters.any(letter => letter.contains("address has changed"))
      "is released" => expect is_one_saying(letters, "Don't go")
      else => expect letters.is_empty()
    }
  })
}

test "an earlier time to leave and a new address that are both held up each get their mail" {
  play(() => {
    firm = open_firm()
    _ = firm.morning(:accepted, ridge: [])
    since = once_mail_has_gone()
    set_peer("smtp", :down)
    set_drive(firm.dee, firm.harbor, firm.mill, 15, 25)
    change_anns_job(firm, form => { form.address = "98 Oak St" })
    set_peer("smtp", :ok)
    wait(15m)
    letters = mail_to("bo", since)
    expect letters.size == 2
    expect letters.count(letter => letter.contains("leave by 10:05 AM")) == 1
    expect letters.count(letter => letter.contains("The address has changed")) == 1
  })
}
