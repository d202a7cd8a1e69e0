// What happens when people act at once, or the network or the server fails under them.
import calls { Seen }
import tasks
import test_tabs { css }
import server/scenarios { kill, start, wait }
import ./helpers {
  Firm, Morning, accepting, canceling, day_of, history_of, job_form, lifts_of, monday, open_firm,
  releasing, set_drive, staying, two_jobs, until, wait_until,
}
import ./main { play }
import ./summary { Trip }
import ./drives
import ./jobs
import ./inbox
import ./people
import ./board
import ./shortlist
import ./reports

with scenarios

test "of three requests that are accepted at once for one gap, exactly one gets it" {
  set_time_limit(3m)
  play(() => {
    firm = open_firm()
    anns = firm.morning(:asked).lift
    cys_job = firm.book(firm.cy, firm.mill, "08:00-12:00")
    ids = [anns, firm.cy.post(cys_job, "10:35", 15), firm.cy.post(cys_job, "10:25", 15)]
    for id in ids[1..] { firm.cy.ask(id, firm.bo) }
    (asked, leave_by) = (ids.map(id => firm.version(id)), ["10:15", "10:20", "10:10"])
    simulate(only: [], () => {
      replies = tasks.map_index(
        ids.size,
        i => firm.bo.client.post_call(accepting(asked[i], leave_by: leave_by[i])),
      )
      expect replies.count(reply => reply.status() == 200) == 1
      expect replies.count(reply => reply.contains("You now have another appointment")) == 2
    })

    expect lifts_of(firm, firm.bo).size == 1
  })
}

test "a dispatcher booking a gap and a helper accepting it can't both succeed" {
  set_time_limit(3m)
  play(() => {
    firm = open_firm()
    asked = firm.version(firm.morning(:asked).lift)
    booking = Server.jobs.add(job_form(firm.bo, firm.harbor, "10:00-10:20"))
    simulate(only: [], () => {
      replies = tasks.map_index(2, i => if i == 0 {
        firm.dee.post_call(booking)
      } else {
        firm.bo.client.post_call(accepting(asked))
      })

      expect replies.count(reply => reply.status() == 200) == 1
      expect lifts_of(firm, firm.bo).size == if replies[1].status() == 200 { 1 } else { 0 }
    })
  })
}

test "a helper who accepts just as their technician is disabled isn't left booked" {
  set_time_limit(3m)
  play(() => {
    firm = open_firm()
    asked = firm.version(firm.morning(:asked).lift)
    simulate(only: [], () => {
      replies = tasks.map_index(2, i => if i == 0 {
        firm.dee.post_call(Server.people.set_disabled(firm.ann.id, true))
      } else {
        firm.bo.client.post_call(accepting(asked))
      })

      expect replies[0].status() == 200 and lifts_of(firm, firm.bo).is_empty()
      notices = firm.bo.client.send(Server.inbox.show()).called_off
      expect notices.size == if replies[1].status() == 200 { 1 } else { 0 }
    })
  })
}

test "a report that races with an acceptance or another report saves only what was shown" {
  set_time_limit(3m)
  play(() => {
    Morning { firm, harbor_job, anns_job, .. } = open_firm().morning(:accepted, ridge: two_jobs)
    id = firm.ann.post(anns_job, "10:50", 10)
    firm.ann.ask(id, firm.bo)
    asked = firm.version(id)
    shown = firm.bo.client.send(Server.reports.preview(harbor_job, :more(30)))
    reporting = Server.reports.save(Seen.of(shown.effects), :more(30))
    longer = firm.bo.client.send(Server.reports.preview(harbor_job, until("11:00")))
    simulate(only: [], () => {
      replies = tasks.map_index(4, i => match i {
        0 => firm.bo.client.post_call(reporting)
        1 => firm.dee.post_call(reporting)
        2 => firm.dee.post_call(Server.reports.save(Seen.of(longer.effects), until("11:00")))
        else => firm.bo.client.post_call(accepting(asked, extra_minutes: 0, leave_by: "10:50"))
      })

      expect replies[..3].count(reply => reply.status() == 200) == 1
      (is_longer, has_accepted) = (replies[2].status() == 200, replies[3].status() == 200)
      expect not (is_longer and has_accepted)
      expect lifts_of(firm, firm.bo) == if has_accepted { [650] } else { [] }
      expect day_of(firm, firm.bo)[0]
        .starts_with(if is_longer { "8:00–11:00" } else { "8:00–10:30" })
    })
  })
}

test "a report is saved whole or not at all, even if the server crashes or its disk fails" {
  set_time_limit(5m)
  play(() => {
    Morning { firm, harbor_job, .. } = open_firm().morning(:accepted, ridge: two_jobs)
    before = day_of(firm, firm.bo)
    shown = firm.bo.client.send(Server.reports.preview(harbor_job, until("11:20")))
    reporting = Server.reports.save(Seen.of(shown.effects), until("11:20"))
    reply = simulate(() => firm.bo.client.post_call(reporting))
    kill()
    start([])
    after = day_of(firm, firm.bo)
    is_saved = after.size == 3 and after.all(entry => entry.contains("booked"))
    expect is_saved or (after == before and reply.end is not :status(200))
  })
}

test "of two presses on the same end and an acceptance for those minutes, exactly one is saved" {
  set_time_limit(3m)
  play(() => {
    Morning { firm, anns_job, lift, .. } = open_firm().morning(:accepted)
    next = firm.ann.post(anns_job, "10:50", 10)
    firm.ann.ask(next, firm.bo)
    asked = firm.version(next)
    wait_until("10:40")
    simulate(only: [], () => {
      replies = tasks.map_index(3, i => if i == 0 {
        firm.bo.client.post_call(accepting(asked, extra_minutes: 0, leave_by: "10:50"))
      } else {
        firm.bo.client.post_call(staying(lift, "10:45"))
      })

      expect replies.count(reply => reply.status() == 200) == 1
      expect day_of(firm, firm.bo)[1..3]
        == if replies[0].status() == 200 {
          ["10:30–10:45 AM", "10:50–11:00 AM"]
        } else {
          ["10:30–10:55 AM", "11:30 AM–1:30 PM"]
        }
    })
  })
}

test "a helper can't stay on into a job that's booked, or an end that's reported, just then" {
  set_time_limit(3m)
  play(() => {
    Morning { firm, anns_job, lift, .. } = open_firm().morning(:accepted)
    wait_until("10:40")
    is_report = each(false, true)
    booking = Server.jobs.add(job_form(firm.bo, firm.mill, "10:55-11:05"))
    shown = firm.ann.client.send(Server.reports.preview(anns_job, until("10:50")))
    reporting = Server.reports.save(Seen.of(shown.effects), until("10:50"))
    simulate(only: [], () => {
      replies = tasks.map_index(2, i => match i {
        0 => firm.bo.client.post_call(staying(lift, "10:45"))
        _ if is_report => firm.ann.client.post_call(reporting)
        else => firm.dee.post_call(booking)
      })

      expect replies.count(reply => reply.status() == 200) == 1
      expect day_of(firm, firm.bo)[1]
        == if replies[0].status() == 200 { "10:30–10:55 AM" } else { "10:30–10:45 AM" }
    })
  })
}

test "pressing again adds 10 minutes once, even if the server crashed or its disk failed" {
  set_time_limit(5m)
  play(() => {
    Morning { firm, lift, .. } = open_firm().morning(:accepted)
    wait_until("10:31")
    first = simulate(() => firm.bo.client.post_call(staying(lift, "10:45")))
    second = firm.bo.client.post_call(staying(lift, "10:45"))
    expect not (first.end is :status(200) and second.status() == 200)
    kill()
    start([])
    expect day_of(firm, firm.bo)[1] == "10:30–10:55 AM"
    expect history_of(firm, lift)[3..] == ["Bo stayed on until 10:55 AM."]
  })
}

test "a technician who gives up on a colleague just as they accept is told so" with test_tabs {
  play(() => {
    firm = open_firm()
    id = firm.morning(:asked).lift
    tab = firm.ann.client.open_tab("/requests/{id}")
    tab.set_network(:late_request(2s))
    tab.click("Ask Cy")
    firm.bo.accept(id)
    wait(10s)
    expect tab.has_text(css("body"), "Bo has already accepted.") and tab.is_visible("Bo is coming")
    expect firm.cy.client.send(Server.inbox.show()).questions.is_empty()
  })
}

test "a late Stop asking doesn't release a helper who has accepted since" {
  play(() => {
    firm = open_firm()
    id = firm.morning(:asked).lift
    stale = firm.version(id)
    firm.bo.accept(id)
    expect firm.ann.client.send(each(releasing(stale), canceling(stale))) fails e
      and e.code == "changed_elsewhere"
    expect lifts_of(firm, firm.bo) == [630]
  })
}

test "a request is posted once, whatever the network does" with test_tabs {
  play(() => {
    firm = open_firm()
    _ = firm.book(firm.ann, firm.mill, "08:00-12:00")
    tab = firm.ann.client.open_tab("/")
    tab.click("Ask for a hand with Tune-up")
    tab.type("What needs lifting", "Furnace")
    tab.set_network(each(:lost_request(1), :lost_reply(1), :repeat(5s)))
    tab.click("Find a colleague")
    wait(45s)
    expect firm.dee.send(Server.board.show(monday)).requests.size == 1
      and tab.is_visible("Who can help")
  })
}

test "an acceptance is saved once and lasts, even if the server crashes or its disk fails" {
  set_time_limit(5m)
  play(() => {
    firm = open_firm()
    id = firm.morning(:asked).lift
    asked = firm.version(id)
    _ = simulate(() => firm.bo.client.post_call(accepting(asked)))
    firm.bo.client.send(accepting(asked))
    kill()
    start([])
    expect lifts_of(firm, firm.bo) == [630]
    expect firm.ann.client.send(Server.shortlist.show(id)).history.size == 3
  })
}

test "a helper isn't told a time to leave that changed as they accepted" with test_tabs {
  play(() => {
    // Bo is going to Mill anyway, so a longer drive there is no more extra driving.
    firm = open_firm()
    _ = firm.book(firm.bo, firm.mill, "11:30-14:00")
    id = firm.ann.post(firm.book(firm.ann, firm.mill, "08:00-12:00"), "10:30", 15)
    firm.ann.ask(id, firm.bo)
    tab = firm.bo.client.open_tab("/")
    tab.set_network(:late_request(2s))
    tab.click("Accept Furnace")
    set_drive(firm.dee, firm.harbor, firm.mill, 15, 45)
    wait(4s)
    expect not tab.is_visible("It's in your day. Leave by 10:15 AM.")
    expect tab.has_text(css("body"), "has changed since") and tab.is_visible("leave by 9:45 AM")
    tab.click("Accept Furnace")
    expect tab.is_visible("It's in your day. Leave by 9:45 AM.")
  })
}

test "whichever drive changes on the way, an acceptance books the trip that was shown"
    with test_tabs {
  set_time_limit(5m)
  play(() => {
    firm = open_firm()
    districts = [firm.harbor, firm.mill, firm.ridge]
    (next_job, (from, to)) = (each(0..3), each((0, 0), (0, 1), (0, 2), (1, 1), (1, 2), (2, 2)))
    _ = firm.book(firm.bo, districts[next_job], "11:30-14:00")
    id = firm.ann.post(firm.book(firm.ann, firm.mill, "08:00-12:00"), "10:30", 15)
    firm.ann.ask(id, firm.bo)
    shown = trip_offered(firm, id)

    tab = firm.bo.client.open_tab("/")
    tab.set_network(:late_request(2s))
    tab.click("Accept Furnace")
    was = firm.dee.send(Server.drives.chart()).rows[from].minutes[to] else never
    set_drive(firm.dee, districts[from], districts[to], was, was + 4)
    real = trip_offered(firm, id)
    wait(4s)
    is_as_shown = real.leave_by == shown.leave_by and real.extra == shown.extra
    expect lifts_of(firm, firm.bo).size == if is_as_shown { 1 } else { 0 }
  })
}

fn trip_offered(firm: Firm, id: Str) -> Trip {
  candidates = firm.ann.client.send(Server.shortlist.show(id)).candidates
  copy (candidates.first_where(it => it.is_asked) else never).trip
}
