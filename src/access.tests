import calls { Edit, Seen }
import server/access_test { Customer }
import server/scenarios { TestClient, anonymous, wait }
import server/two_worlds
import ../share/clock
import ./account { signed_in }
import ./helpers {
  Technician, hire, job_form, monday, open_firm, report, set_drive, until, usual_shift,
}
import ./jobs { JobForm }
import ./long_lifts { LiftEnd }
import ./main { play }
import ./people { id_of, invited }
import ./districts
import ./requests
import ./board
import ./inbox
import ./my_day
import ./reports
import ./crew

// This fails if a technician can see or change what's another's, or use what's only for
// dispatchers. It finds each export by itself, including any that's added later.
test "each route keeps technicians apart" with scenarios {
  set_time_limit(10m)
  access_test.run(play, set_up_technicians, [
    :shared("/_calls/account/join"),
    :shared("/_calls/reset/*"),

    // Any colleague may be listed for a request, and asked.
    :shared_reply("/_calls/shortlist/show"),
    :shared_input("/_calls/requests/ask", "helper_id"),
  ])
}

const only_for_dispatchers: List<Text> = [
  "/_calls/board/*", "/_calls/crew/*", "/_calls/districts/*", "/_calls/drives/*",
  "/_calls/firm_clock/*", "/_calls/jobs/*", "/_calls/people/*",
]

// List what a lower role may use after `except`, so that a route that's added later is refused too.
const only_for_admins = """
  /_calls/people/* except /_calls/people/list /_calls/people/invite /_calls/people/withdraw
  /_calls/people/set_disabled
  """

// This is called twice on one server. Each time it adds two technicians who help each other.
fn set_up_technicians(name: Str) -> Customer {
  (signed_out, admin) = (invited("old-{name}").0, signed_in("admin"))
  expect signed_out.post("/_calls/sign_out", "").status() == 204
  ((clerk, clerk_id), (leaver, leaver_id)) =
    (invited("clerk-{name}", :dispatcher), invited("left-{name}", :dispatcher))
  admin.send(Server.people.set_role(clerk_id, :dispatcher))
  district = admin.send(Server.districts.add("{name} town"))
  set_drive(admin, district, district, none, 5)
  (lifter, mate) = (hire(admin, name, district), hire(admin, "mate-{name}", district))
  form = job_form(lifter, district, "10:00-16:00", title: "{name}'s furnace")
  use_every_request_call(
    lifter,
    mate,
    admin.send(Server.jobs.add(JobForm { ..form, address: "{name} street" })),
    name,
  )
  begun = admin.send(Server.jobs.add(job_form(lifter, district, "08:00-09:50")))
  _ = lifter.post(begun, "09:40", 10, load: "{name}'s boiler")
  for end in [until("09:30"), :finished, :more(15)] {
    _ = lifter.client.send(Server.reports.preview(begun, end))
  }

  report(lifter.client, begun, until("09:52"))
  stay_on_for_a_lift(admin, mate, district, name)
  shift = some(usual_shift(district))
  _ = admin.send(Server.crew.set_shift(lifter.id, Edit.of(shift, shift)))
  admin.send(Server.people.invite("new-{name}", "new-{name}@example.com", :technician))
  admin.send(Server.people.withdraw(id_of(admin, "new-{name}")))
  Customer {
    people: [lifter.client, mate.client],
    staff: [copy admin, copy clerk],  // They may see every technician's data.
    staff_only: only_for_dispatchers,
    refused: [(signed_out, "/_calls/account/my_name"), (clerk, only_for_admins)],
    leavers: [(leaver, admin.new_call(Server.people.set_disabled(leaver_id, true)))],
  }
}

// The test copies these calls, which it couldn't make up. Some requests are left for it to act on.
fn use_every_request_call(lifter: Technician, mate: Technician, job_id: Str, name: Str) {
  [id, accepted, asked] = ["11:00", "12:00", "13:00"].map(
    starts => lifter.post(job_id, starts, 10, load: "{name}'s tank")
  ) else never
  for each_id in [id, accepted, asked] { lifter.ask(each_id, mate) }
  mate.accept(accepted, extra_minutes: 10, leave_by: "11:55")
  mate.decline(id)
  lifter.move(id, "11:30", 10)
  lifter.ask(id, mate)
  lifter.release(id)
  lifter.cancel(id)
}

// It's a third technician's lift, so that the reports which the test copies don't cancel it.
fn stay_on_for_a_lift(admin: TestClient, mate: Technician, district: Str, name: Str) {
  lifter = hire(admin, "third-{name}", district)
  job_id = admin.send(Server.jobs.add(job_form(lifter, district, "08:00-11:00")))
  start = lifter.client.send(Server.my_day.show(none)).now.minute + 6
  id = lifter.client.send(Server.requests.post(job_id, "{name}'s pump", clock.time_of(start), 10))
  lifter.ask(id, mate)
  mate.accept(id, extra_minutes: 5, leave_by: "09:{(start % 60 - 5).zero_pad(2)}")
  wait(7m)
  mate.client.send(Server.long_lifts.stay_on(Seen.of(LiftEnd { id, minute: start + 10 })))
}

// The test above can't repeat these two calls, since each only works once.
test "a technician can't book a job or set a shift, even their own" with scenarios {
  play(() => {
    firm = open_firm()
    booking = Server.jobs.add(job_form(firm.ann, firm.mill, "10:00-12:00"))
    expect firm.ann.client.send(booking) fails e and e.kind is :forbidden
    leaving = Server.crew.set_shift(firm.ann.id, Edit.of(some(usual_shift(firm.harbor)), none))
    expect firm.ann.client.send(leaving) fails e and e.kind is :forbidden
    expect anonymous().send(booking) fails e and e.kind is :signed_out
  })
}

// The tests below play a scene twice, changing only a secret, and fail if any route then sends an
// outsider something different.

test "only dispatchers can tell what a technician's email address is" with scenarios {
  set_time_limit(5m)
  two_worlds.run(play, worlds => {
    (admin, (bo, _)) = (signed_in("admin"), invited("bo"))
    _ = worlds.secretly_either(
      owner: admin,
      outsiders: [bo, anonymous()],
      () => admin.post_call(Server.people.invite("Ann", "ann@example.com", :technician)),
      () => admin.post_call(Server.people.invite("Ann", "amy@example.com", :technician)),
    )
  })
}

test "colleagues who haven't accepted learn nothing of a customer" with scenarios {
  set_time_limit(5m)
  two_worlds.run(play, worlds => {
    firm = open_firm()
    id = firm.morning(:asked).lift
    job = copy firm.dee.send(Server.board.show(monday)).jobs[2]
    (elm, oak) = (
      JobForm { ..job.form, title: "Elm job", address: "12 Elm St", notes: "Gate 4417" },
      JobForm { ..job.form, title: "Oak job", address: "98 Oak St", notes: "Gate 9052" },
    )

    // Bo accepts and is released before the secret is saved, and Cy is still being asked.
    firm.bo.accept(id)
    firm.ann.release(id)
    firm.ann.ask(id, firm.cy)
    _ = worlds.secretly_either(
      owner: firm.dee,
      outsiders: [firm.bo.client, firm.cy.client, anonymous()],
      () => firm.dee.post_call(Server.jobs.change(job.id, Edit.of(job.form, elm))),
      () => firm.dee.post_call(Server.jobs.change(job.id, Edit.of(job.form, oak))),
    )
    firm.cy.decline(id)
  })
}

test "a helper gets the address on accepting, and a reassigned job takes it along" with scenarios {
  play(() => {
    firm = open_firm()
    form = JobForm { ..job_form(firm.ann, firm.mill, "10:00-12:00"), address: "12 Elm St" }
    job_id = firm.dee.send(Server.jobs.add(form))
    _ = firm.dee.send(Server.jobs.change(job_id, Edit.of(form, JobForm {
      ..form,
      technician_id: firm.cy.id,
    })))

    expect addresses(firm.ann.client).is_empty() and addresses(firm.cy.client) == ["12 Elm St"]

    id = firm.cy.post(job_id, "11:00", 10)
    firm.cy.ask(id, firm.bo)
    expect not firm.bo.client.post_call(Server.inbox.show()).contains("Elm")
    firm.bo.accept(id, extra_minutes: 30, leave_by: "10:45")
    expect addresses(firm.bo.client) == ["12 Elm St"]
  })
}

fn addresses(person: TestClient) -> List<Text> {
  person.send(Server.my_day.show(none)).itinerary.entries.map(entry => entry.address)
}
