import server/scenarios { wait }
import ./helpers { accepting, asking, declining, open_firm, refusal, set_drive }
import ./main { play }

with scenarios

test "only the colleague who was asked can answer" {
  play(() => {
    firm = open_firm()
    id = firm.morning(:asked).lift
    asked = firm.version(id)
    for other in [firm.ann.client, firm.cy.client, firm.dee] {
      expect refusal(() => other.send(accepting(asked)))
        == "You're no longer being asked about that lift."
      expect other.send(declining(asked)) fails e and e.kind is :not_found
    }

    expect firm.bo.client.send(asking(asked, firm.cy)) fails e and e.kind is :not_found
    firm.bo.accept(id)
    expect refusal(() => firm.ann.client.send(asking(asked, firm.cy))) == "Bo has already accepted."
  })
}

test "a question ends when it's declined, canceled or put to someone else" {
  play(() => {
    firm = open_firm()
    id = firm.morning(:asked).lift
    asked = firm.version(id)
    match each("declined", "canceled", "replaced") {
      "declined" => firm.bo.decline(id)
      "canceled" => firm.ann.cancel(id)
      else => firm.dee.send(asking(firm.version(id), firm.cy))
    }

    expect refusal(() => firm.bo.client.send(accepting(each(asked, firm.version(id)))))
      == "You're no longer being asked about that lift."
  })
}

test "nobody is asked who doesn't fit" {
  play(() => {
    firm = open_firm()
    id = firm.morning(:asked).lift
    _ = firm.book(firm.cy, firm.ridge, "08:00-10:11")
    expect refusal(() => firm.ann.client.send(asking(firm.version(id), firm.cy)))
      == "That no longer fits Cy's day. Choose someone else."
    expect refusal(() => firm.ann.client.send(asking(firm.version(id), firm.ann)))
      == "That no longer fits Ann's day. Choose someone else."
  })
}

test "accepted help is an appointment, so nothing else can claim its gap" {
  play(() => {
    firm = open_firm()
    anns = firm.morning(:asked).lift
    cys_job = firm.book(firm.cy, firm.ridge, "08:00-12:00")
    (same_time, too_soon, just_right) = (
      firm.cy.post(cys_job, "10:40", 10),
      firm.cy.post(cys_job, "11:04", 10),
      firm.cy.post(cys_job, "11:05", 10),
    )
    for id in [same_time, too_soon, just_right] { firm.cy.ask(id, firm.bo) }

    firm.bo.accept(anns)
    expect refusal(() => firm.bo.client.send(accepting(firm.version(same_time))))
      == "You now have another appointment at that time."
    expect refusal(() => firm.bo.client.send(accepting(firm.version(too_soon))))
      == "You would now get there 1 min late."
    expect refusal(() => firm.book(firm.bo, firm.mill, "10:40-11:00"))
      == "Bo is lending a hand at 10:30–10:45 AM. Release them first, or pick another time."
    firm.bo.accept(just_right, leave_by: "10:45")
  })
}

test "a lift can't be accepted once it's too late to drive there" {
  play(() => {
    firm = open_firm()
    id = firm.morning(:asked).lift
    wait(77m)
    expect refusal(() => firm.bo.client.send(accepting(firm.version(id))))
      == "You would now get there 2 min late."
    wait(20m)
    expect refusal(() => firm.bo.client.send(accepting(firm.version(id))))
      == "That lift's time has passed."
    expect refusal(() => firm.ann.client.send(asking(firm.version(id), firm.cy)))
      == "That lift's time has passed. Move it to a later one."
  })
}

test "a colleague isn't held to a longer detour than the one that they saw" {
  play(() => {
    firm = open_firm()
    id = firm.morning(:asked).lift
    set_drive(firm.dee, firm.mill, firm.ridge, 20, 40)
    expect firm.bo.client.send(accepting(firm.version(id))) fails e
      and e.code == "changed_elsewhere"
    firm.bo.accept(id, extra_minutes: 25)
  })
}

test why_not {
  :off_duty         => "That's outside your shift."
  :busy             => "You now have another appointment at that time."
  :unknown_drive    => "One of the drives that you'd make has no time on the chart."
  :arrives_late(3)  => "You would now get there 3 min late."
  :late_for_next(4) => "It would now make you 4 min late for your next stop."
}
