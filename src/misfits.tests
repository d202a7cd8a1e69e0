// A technician hears when the colleague whom they're waiting for can no longer accept.
import calls { Edit, Seen }
import tasks
import test_tabs { css }
import server/scenarios { Checkpoint, checkpoint, kill, set_peer, start, wait }
import ./crew { ShiftForm }
import ./helpers {
  Firm, Morning, at, book_helper, history_of, is_one_saying, job_form, mail_to, monday,
  once_mail_has_gone, open_firm, report, set_drive, stage_of, staying, until, usual_shift,
  wait_until,
}
import ./main { play }
import ./board
import ./firm_clock
import ./jobs

with scenarios

const bo_cannot = "Bo can no longer make it. You still need a helper at 10:30–10:45 AM"

test "a technician gets one mail when the colleague whom they asked takes another lift"
    with test_tabs {
  play(() => {
    firm = open_firm()
    id = firm.morning(:asked, ridge: []).lift
    since = once_mail_has_gone()
    _ = book_helper(firm, firm.book(firm.cy, firm.ridge, "08:00-12:00"), "10:35", 15, firm.bo)
    letters = mail_to("ann", since)
    expect is_one_saying(letters, bo_cannot)
    expect letters[0].contains("https://app.example/requests/{id}")
    expect firm.ann.client.open_tab("/requests/{id}").texts(css(".stage")) == ["No longer fits Bo"]
    expect history_of(firm, id) == ["Ann asked for a hand at 10:30–10:45 AM.", "Ann asked Bo."]

    _ = firm.book(firm.bo, firm.harbor, "13:00-14:00")
    expect mail_to("ann", since).size == 1
  })
}

test "so they do when a dispatcher's change leaves no time for their lift" {
  play(() => {
    firm = open_firm()
    _ = firm.morning(:asked, ridge: [])
    (since, usual) = (once_mail_has_gone(), usual_shift(firm.harbor))
    match each("job", "drive", "shift", "report", "time zone") {
      "job" => _ = firm.book(firm.bo, firm.harbor, "10:59-12:00")
      "drive" => set_drive(firm.dee, firm.harbor, firm.mill, 15, 31)
      "shift" => {
        shorter = ShiftForm { ..usual, ends: at("10:59") }
        _ = firm.dee.send(Server.crew.set_shift(firm.bo.id, Edit.of(some(usual), some(shorter))))
      }
      "report" =>
        report(firm.dee, firm.dee.send(Server.board.show(monday)).jobs[0].id, until("10:16"))
      else => {
        wait_until("09:20")
        _ = firm.dee.send(Server.firm_clock.set_zone(Edit.of("UTC", "Europe/Paris")))
      }
    }

    expect is_one_saying(mail_to("ann", since), bo_cannot)
  })
}

test "or when that colleague stays on at another lift" {
  play(() => {
    firm = open_firm()
    _ = firm.morning(:asked, ridge: [])
    cys = book_helper(firm, firm.book(firm.cy, firm.harbor, "08:00-12:00"), "10:05", 5, firm.bo)
    wait_until("10:06")
    since = once_mail_has_gone()
    firm.bo.client.send(staying(cys, "10:10"))
    expect is_one_saying(mail_to("ann", since), bo_cannot)
  })
}

test "or when they call off the lift that he would have come from, even though they did it" {
  play(() => {
    Morning { firm, anns_job, lift, .. } = open_firm().morning(:accepted, ridge: [])
    firm.ann.ask(firm.ann.post(anns_job, "10:45", 15), firm.bo)

    // From Harbor, he would have had to leave at 10:15.
    set_drive(firm.dee, firm.harbor, firm.mill, 15, 30)
    wait_until("10:20")
    since = once_mail_has_gone()
    firm.ann.cancel(lift)
    expect is_one_saying(mail_to("ann", since), bo_cannot.replace("10:30–10:45", "10:45–11:00"))
  })
}

test "a change that still leaves time sends nothing, and nor does time passing" {
  play(() => {
    firm = open_firm()
    id = firm.morning(:asked, ridge: []).lift
    since = once_mail_has_gone()
    _ = firm.book(firm.bo, firm.harbor, "11:00-12:00")
    wait_until("10:20")
    expect stage_of(firm, id) is :no_longer_fits

    // It's too late for him by now, so this isn't what stops him.
    _ = firm.book(firm.bo, firm.harbor, "10:25-10:50")
    expect mail_to("ann", since).is_empty()
  })
}

test "a question that fits again sends nothing, and is mailed afresh if it stops again"
    with test_tabs {
  play(() => {
    Morning { firm, lift, .. } = open_firm().morning(:asked, ridge: [])
    since = once_mail_has_gone()
    in_the_way = firm.book(firm.bo, firm.harbor, "10:59-12:00")
    first = mail_to("ann", since)
    expect is_one_saying(first, bo_cannot)

    firm.delete(in_the_way)
    expect firm.ann.client.open_tab("/requests/{lift}").texts(css(".stage")) == ["Waiting for Bo"]
    expect mail_to("ann", since) == first

    again = checkpoint()
    _ = firm.book(firm.bo, firm.harbor, "10:59-12:00")
    expect is_one_saying(mail_to("ann", again), bo_cannot) and mail_to("bo", since).is_empty()
  })
}

test "a drive that's taken off the chart stops a question from fitting" with test_tabs {
  play(() => {
    Morning { firm, lift, .. } = open_firm().morning(:asked, ridge: [])
    since = once_mail_has_gone()
    set_drive(firm.dee, firm.harbor, firm.mill, 15, none)
    expect is_one_saying(mail_to("ann", since), bo_cannot)
    expect firm.ann.client.open_tab("/requests/{lift}").texts(css(".stage"))
      == ["No longer fits Bo"]
    expect firm.bo.client.open_tab("/")
      .has_text(css(".question"), "One of the drives that you'd make has no time on the chart.")
  })
}

test "a question to someone who leaves the crew is withdrawn, and has only the mail for that"
    with test_tabs {
  play(() => {
    Morning { firm, lift, .. } = open_firm().morning(:asked, ridge: [])
    since = once_mail_has_gone()
    leaving = Edit.of(some(usual_shift(firm.harbor)), none)
    _ = firm.dee.send(Server.crew.set_shift(firm.bo.id, leaving))
    letters = mail_to("ann", since)
    expect is_one_saying(letters, "You still need a helper at 10:30–10:45 AM")
    expect not letters[0].contains("can no longer make it")
    expect firm.ann.client.open_tab("/requests/{lift}").texts(css(".stage")) == ["Needs a helper"]
  })
}

// Returns the job that's in Bo's way.
fn hold_up_the_news(firm: Firm) -> (Text, Checkpoint) {
  since = once_mail_has_gone()
  set_peer("smtp", :down)
  (firm.book(firm.bo, firm.harbor, "10:59-12:00"), since)
}

fn mail_once_relay_is_back(since: Checkpoint) -> List<Text> {
  set_peer("smtp", :ok)
  wait(12m)
  mail_to("ann", since)
}

test "held-up mail goes after a restart, and even once the lift has begun" {
  play(() => {
    firm = open_firm()
    _ = firm.morning(:asked, ridge: [])
    (_, since) = hold_up_the_news(firm)
    kill()
    start([])
    wait_until(each("09:10", "10:31"))
    expect is_one_saying(mail_once_relay_is_back(since), bo_cannot)
  })
}

test "it's dropped once the question fits again or is no longer waiting, or the lift is over" {
  play(() => {
    firm = open_firm()
    id = firm.morning(:asked, ridge: []).lift
    (in_the_way, since) = hold_up_the_news(firm)
    match each("fits", "fits, and time passes", "withdrawn", "put to Cy", "over") {
      "fits" => firm.delete(in_the_way)
      "fits, and time passes" => {
        firm.delete(in_the_way)
        wait_until("10:20")
      }
      "withdrawn" => firm.ann.release(id)
      "put to Cy" => {
        firm.ann.ask(id, firm.cy)
        wait_until("10:20")
      }
      else => wait_until("10:45")
    }

    expect mail_once_relay_is_back(since).is_empty()
  })
}

test "a question that stops fitting twice while mail is held up gets one mail" {
  play(() => {
    firm = open_firm()
    _ = firm.morning(:asked, ridge: [])
    (in_the_way, since) = hold_up_the_news(firm)
    firm.delete(in_the_way)
    _ = firm.book(firm.bo, firm.harbor, "10:50-12:00")
    expect is_one_saying(mail_once_relay_is_back(since), bo_cannot)
  })
}

// With `block` or `unblock`, a job that's in both Bo's way and Cy's is booked or deleted.
type Deed = block | unblock | ask_bo | ask_cy | stop_asking | let_time_pass

test "whatever happens while the relay is down, she's mailed once, if the news still stands" (
  deeds: [Deed; 6],
) {
  set_time_limit(10m)
  play(() => {
    firm = open_firm()
    id = firm.morning(:asked, ridge: []).lift
    since = once_mail_has_gone()
    set_peer("smtp", :down, optional: true)

    // Either of them has to leave by 10:15. `owed` is whom she has to hear about.
    var in_the_way = List<Text>(), asked: Text? = "Bo", owed: Text? = none, minute = 540
    for deed in deeds {
      can_accept = in_the_way.is_empty() and minute <= 615
      match deed {
        :block if in_the_way.is_empty() => {
          in_the_way = [firm.bo, firm.cy].map(who => firm.book(who, firm.harbor, "10:59-12:00"))
          if can_accept { owed = asked }
        }
        :unblock => {
          for job_id in in_the_way { firm.delete(job_id) }
          in_the_way.clear()
          if minute <= 615 { owed = none }
        }
        :ask_bo | :ask_cy if can_accept => {
          firm.ann.ask(id, if deed is :ask_bo { firm.bo } else { firm.cy })
          (asked, owed) = (if deed is :ask_bo { "Bo" } else { "Cy" }, none)
        }
        :stop_asking => {
          firm.ann.release(id)
          (asked, owed) = (none, none)
        }
        :let_time_pass => {
          wait(40m)
          minute += 40
        }
        else => {}
      }
    }

    letters = mail_once_relay_is_back(since)
    match owed {
      some(name) if minute < 645 => expect is_one_saying(letters, bo_cannot.replace("Bo", name))
      else => expect letters.is_empty()
    }
  })
}

test "two changes at once that each take the gap send one mail" {
  set_time_limit(3m)
  play(() => {
    firm = open_firm()
    _ = firm.morning(:asked, ridge: [])
    since = once_mail_has_gone()
    forms = ["10:00-10:20", "10:50-12:00"].map(hours => job_form(firm.bo, firm.harbor, hours))
    simulate(only: [], () => {
      replies = tasks.map_index(2, i => firm.dee.post_call(Server.jobs.add(forms[i])))
      expect replies.all(reply => reply.status() == 200)
      expect is_one_saying(mail_to("ann", since), bo_cannot)
    })
  })
}
