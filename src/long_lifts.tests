import calls { Edit }
import server/scenarios { TestClient, checkpoint, set_peer, wait }
import ./crew { ShiftForm }
import ./helpers {
  Firm, Morning, at, book_helper, day_of, history_of, is_one_saying, mail_to, monday,
  once_mail_has_gone, open_firm, refusal, releasing, report, stage_of, staying, until, usual_shift,
  wait_until,
}
import ./main { play }
import ./board
import ./inbox
import ./shortlist

with scenarios

// Returns why a press is refused, having checked that it changes nothing.
fn refused(firm: Firm, who: TestClient, id: Str, shown_end: Str) -> Text {
  before = firm.dee.send(Server.board.show(monday))
  reason = refusal(() => who.send(staying(id, shown_end)))
  expect firm.dee.send(Server.board.show(monday)) == before
  reason
}

test "staying on makes the lift end 10 minutes later, moves no job and mails nobody" {
  play(() => {
    Morning { firm, lift, .. } = open_firm().morning(:accepted)
    wait_until("10:40")
    since = once_mail_has_gone()
    firm.bo.client.send(staying(lift, "10:45"))
    expect day_of(firm, firm.bo) == ["8:00–10:00 AM", "10:30–10:55 AM", "11:30 AM–1:30 PM"]
    expect day_of(firm, firm.ann) == ["8:00 AM–12:00 PM"]
    expect history_of(firm, lift)[2..] == ["Bo accepted.", "Bo stayed on until 10:55 AM."]
    for name in ["ann", "bo", "cy", "dee"] { expect mail_to(name, since).is_empty() }
  })
}

test "a helper can stay on again, and the lift is over at its new end" {
  play(() => {
    Morning { firm, lift, .. } = open_firm().morning(:accepted)
    wait_until("10:31")
    firm.bo.client.send(staying(lift, "10:45"))
    wait_until("10:54")
    firm.bo.client.send(staying(lift, "10:55"))
    expect day_of(firm, firm.bo)[1] == "10:30–11:05 AM"
    expect history_of(firm, lift)[3..]
      == ["Bo stayed on until 10:55 AM.", "Bo stayed on until 11:05 AM."]

    wait_until("11:04")
    expect stage_of(firm, lift) is :covered
    wait_until("11:05")
    expect stage_of(firm, lift) is :done
  })
}

test "only its helper can stay on, during the lift, and for the end that they were shown" {
  play(() => {
    Morning { firm, lift, .. } = open_firm().morning(:accepted)
    wait_until("10:30")
    expect refused(firm, firm.bo.client, lift, "10:45") == "That lift hasn't begun."
    wait_until("10:40")
    for other in [firm.ann.client, firm.cy.client, firm.dee] {
      expect refused(firm, other, lift, "10:45") == "You aren't the helper for that lift."
    }

    if each(true, false) {
      wait_until("10:45")
      expect refused(firm, firm.bo.client, lift, "10:45") == "That lift is over."
    } else {
      wait_until("10:44")
      firm.bo.client.send(staying(lift, "10:45"))
      expect refused(firm, firm.bo.client, lift, each("10:45", "11:05"))
        == "That lift now ends at 10:55 AM, so this press added nothing."
    }
  })
}

test "someone who has only been asked can't stay on" {
  play(() => {
    Morning { firm, anns_job, .. } = open_firm().morning(:accepted)
    id = firm.ann.post(anns_job, "10:30", 15)
    firm.ann.ask(id, firm.cy)
    wait_until("10:40")
    expect refused(firm, firm.cy.client, id, "10:45") == "You aren't the helper for that lift."
  })
}

const not_until_five_to = "You can't stay until 10:55 AM."

test "a helper can't stay so long that they'd be late for their next job" {
  play(() => {
    Morning { firm, lift, .. } = open_firm().morning(:accepted)
    (hours, reason) = each<(Text, Text)>(
      ("11:15-11:25", ""),
      ("11:14-11:25", "{not_until_five_to} It would now make you 1 min late for your next stop."),
    )
    _ = firm.book(firm.bo, firm.ridge, hours)
    wait_until("10:40")
    expect refusal(() => firm.bo.client.send(staying(lift, "10:45"))) == reason
    expect day_of(firm, firm.bo)[1]
      == if reason == "" { "10:30–10:55 AM" } else { "10:30–10:45 AM" }
  })
}

test "another lift that the helper has accepted never gives way" {
  play(() => {
    Morning { firm, anns_job, lift, .. } = open_firm().morning(:accepted)
    cys_job = firm.book(firm.cy, firm.mill, "10:00-12:00")
    (job, starts, reason) = each<(Text, Text, Text)>(
      (cys_job, "10:55", "It would now make you 5 min late for your next stop."),
      (anns_job, "10:54", "You now have another appointment at that time."),
    )
    _ = book_helper(firm, job, starts, 10, firm.bo)
    wait_until("10:40")
    expect refused(firm, firm.bo.client, lift, "10:45") == "{not_until_five_to} {reason}"
  })
}

test "a lift can't outlast its job, until a later end has been reported" {
  play(() => {
    Morning { firm, anns_job, lift, .. } = open_firm().morning(:accepted)
    report(firm.ann.client, anns_job, until("10:54"))
    wait_until("10:40")
    expect refused(firm, firm.bo.client, lift, "10:45")
      == "{not_until_five_to} That's past the end of the job, so Ann has to report a later end first."

    report(firm.ann.client, anns_job, until("10:55"))
    firm.bo.client.send(staying(lift, "10:45"))
    expect day_of(firm, firm.bo)[1] == "10:30–10:55 AM"
  })
}

test "a helper can't stay past their shift, or past midnight" {
  play(() => {
    firm = open_firm()
    (shift_ends, reason) = each(
      ("23:55", "You can't stay until 11:58 PM. That's outside your shift."),
      (
        "23:59",
        "You can't stay until 11:58 PM. It would now make you 4 min late for your next stop.",
      ),
    )
    usual = usual_shift(firm.harbor)
    late = ShiftForm { ..usual, ends: at(shift_ends) }
    _ = firm.dee.send(Server.crew.set_shift(firm.bo.id, Edit.of(some(usual), some(late))))
    _ = firm.dee.send(Server.crew.set_shift(firm.cy.id, Edit.of(some(usual), some(late))))
    job = firm.book(firm.ann, firm.harbor, "23:00-23:59")
    (bos, cys) =
      (book_helper(firm, job, "23:40", 8, firm.bo), book_helper(firm, job, "23:40", 10, firm.cy))
    wait_until("23:45")
    expect refused(firm, firm.bo.client, bos, "23:48") == reason
    expect refused(firm, firm.cy.client, cys, "23:50") == "A lift has to end by 11:59 PM."
  })
}

// ## What follows

test "a report that cuts a longer lift short keeps the minutes that were worked" {
  play(() => {
    Morning { firm, anns_job, lift, .. } = open_firm().morning(:accepted)
    wait_until("10:40")
    firm.bo.client.send(staying(lift, "10:45"))
    wait_until("10:50")
    since = checkpoint()
    report(firm.ann.client, anns_job, :finished)
    expect day_of(firm, firm.ann) == ["8:00–10:50 AM, booked 8:00 AM–12:00 PM"]
    expect stage_of(firm, lift) is :canceled

    stops = firm.dee.send(Server.board.show(monday)).lanes[1].entries
    expect stops.size == 3 and stops[1].kind is :visit(_)
    expect stops[1].district == "Mill" and stops[1].span.text() == "10:30–10:50 AM"
    expect is_one_saying(mail_to("bo", since), "no longer helping Ann at 10:30–10:55 AM")
  })
}

test "a helper who stayed on and is let go is told so until the new end" {
  play(() => {
    Morning { firm, lift, .. } = open_firm().morning(:accepted)
    wait_until("10:40")
    firm.bo.client.send(staying(lift, "10:45"))
    wait_until(each("10:41", "10:54"))
    since = checkpoint()
    firm.dee.send(releasing(firm.version(lift)))
    expect is_one_saying(mail_to("bo", since), "no longer helping Ann at 10:30–10:55 AM")
    expect notices(firm) == ["10:30–10:55 AM"]
    expect refused(firm, firm.bo.client, lift, "10:55") == "You aren't the helper for that lift."
    wait_until("10:55")
    expect notices(firm).is_empty()
  })
}

fn notices(firm: Firm) -> List<Text> {
  firm.bo.client.send(Server.inbox.show()).called_off.map(it => it.span.text())
}

test "staying on isn't taken for a no, but backing out afterward is" {
  play(() => {
    Morning { firm, lift, .. } = open_firm().morning(:accepted)
    _ = firm.book(firm.cy, firm.ridge, "08:00-13:00")
    wait_until("10:31")
    firm.bo.client.send(staying(lift, "10:45"))
    has_backed_out = each(false, true)
    if has_backed_out {
      firm.bo.decline(lift)
    } else {
      firm.dee.send(releasing(firm.version(lift)))
    }

    suggested = firm.ann.client.send(Server.shortlist.show(lift)).suggestions
    expect suggested.map(it => it.name) == if has_backed_out { [] } else { ["Bo"] }
    expect notices(firm).is_empty() == has_backed_out
  })
}

test "mail that was held up still goes once the helper has stayed on, with the new end" {
  play(() => {
    Morning { firm, anns_job, .. } = open_firm().morning(:accepted)
    wait_until("10:05")
    set_peer("smtp", :down)
    id = book_helper(firm, anns_job, "10:21", 30, firm.cy)
    wait_until("10:22")
    firm.cy.client.send(staying(id, "10:51"))
    since = checkpoint()
    set_peer("smtp", :ok)
    wait_until("11:00")
    expect is_one_saying(mail_to("ann", since), "Cy is coming at 10:21–11:01 AM")
  })
}
