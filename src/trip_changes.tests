import calls { Edit }
import server/scenarios { Checkpoint, checkpoint, wait }
import ./answers { accepting, bo_is_asked }
import ./commitments { bo_has_accepted }
import ./helpers { Firm, monday, open_firm, set_drive }
import ./jobs { JobForm }
import ./main { play }
import ./updates { is_one_saying, mail_to }
import ./board
import ./my_day

with scenarios

// Waits for the mail that's on its way, so that it isn't taken for news of what comes next.
pub fn once_mail_has_gone() -> Checkpoint {
  wait(5s)
  checkpoint()
}

fn change_anns_job(firm: Firm, make_edit: fn(edit JobForm)) {
  jobs = firm.dee.send(Server.board.show(monday)).jobs
  job = jobs.first_where(it => it.form.technician_id == firm.ann.id) else never
  var typed = copy job.form
  make_edit(edit typed)
  _ = firm.dee.send(Server.jobs.change(job.id, Edit.of(job.form, typed)))
}

test "a helper is mailed an earlier time to leave, but not a later one" {
  play(() => {
    firm = open_firm()
    _ = bo_has_accepted(firm)
    var since = once_mail_has_gone()
    set_drive(firm.dee, firm.harbor, firm.mill, 15, 28)
    expect is_one_saying(mail_to("bo", since), "leave by 10:02 AM to help Ann at 10:30–10:45 AM")
    expect mail_to("bo", since)[0].contains("March 1, in Mill") and mail_to("ann", since).is_empty()

    since = checkpoint()
    set_drive(firm.dee, firm.harbor, firm.mill, 28, 20)
    expect mail_to("bo", since).is_empty() and mail_to("ann", since).is_empty()
  })
}

test "a helper is mailed that the address has changed, and finds it only on their page" {
  play(() => {
    firm = open_firm()
    id = bo_is_asked(firm)
    change_anns_job(firm, form => { form.address = "12 Elm St" })
    firm.bo.client.send(accepting(id))
    var since = once_mail_has_gone()
    change_anns_job(firm, form => { form.address = "98 Oak St" })
    letters = mail_to("bo", since)
    expect is_one_saying(letters, "The address has changed for helping Ann at 10:30–10:45 AM")
    expect not letters[0].contains("Elm") and not letters[0].contains("Oak")
    expect firm.bo.client.send(Server.my_day.show(none)).itinerary.entries[1].address == "98 Oak St"
    expect mail_to("ann", since).is_empty()

    since = checkpoint()
    change_anns_job(firm, form => { form.notes = "Gate 4417" })
    expect mail_to("bo", since).is_empty() and mail_to("ann", since).is_empty()
  })
}
