import test_tabs { css }
import server/scenarios { wait }
import ./helpers { accepting, moving, open_firm, refusal }
import ./main { play }
import ./matching { at_mill, chart, stop, workday }

fn starts(days: [Workday], lift: Lift, job_start: Int, job_end: Int) -> List<Int> {
  find(days, lift, Span { start: job_start, end: job_end }, chart()).map(other => other.span.start)
}

test "the nearest time on each side is offered, within the job and not in the past" {
  // Bo can be in Mill from 8:15 to 9:45, and again from 11:18.
  days = [workday("bo", [stop("harbor", 420, 480), stop("harbor", 600, 663)])]
  expect starts(days, at_mill(630, 645), 480, 720) == [570, 680]
  expect starts(days, at_mill(630, 645), 571, 695) == [680]
  expect starts(days, at_mill(630, 645), 570, 694) == [570]
  expect starts(days, at_mill(630, 645, minutes_gone: 551), 480, 720) == [680]
}

test "when someone already fits, only a time with less driving is offered" {
  passing = workday("bo", [stop("harbor", 420, 660), stop("ridge", 720, 1000)])
  days = [workday("cy", []), passing]
  expect starts(days, at_mill(630, 645), 480, 720) == [675]
  expect starts(days, at_mill(680, 695), 480, 720).is_empty()
}

test "when nobody fits, one press moves the lift to a time at which someone does"
    with scenarios, test_tabs {
  play(() => {
    firm = open_firm()
    _ = firm.book(firm.cy, firm.ridge, "07:30-16:00")
    _ = firm.book(firm.bo, firm.harbor, "08:00-10:50")
    id = firm.ann.post(firm.book(firm.ann, firm.mill, "08:00-12:00"), "10:30", 15)
    tab = firm.ann.client.open_tab("/requests/{id}")
    expect tab.texts(css(".other-time small")) == ["Bo could come, with 25 min of extra driving"]
    tab.click("Move to 11:05–11:20 AM")
    expect tab.texts(css(".candidate .name")) == ["Bo"] and tab.count(css(".other-time")) == 0
    expect tab.is_visible("Ann moved it to 11:05–11:20 AM.")
  })
}

test "a lift that was missed can be moved, and a no to the old time isn't shown at the new"
    with scenarios, test_tabs {
  play(() => {
    firm = open_firm()
    id = firm.morning(:asked).lift
    firm.bo.decline(id)
    wait(91m)
    tab = firm.ann.client.open_tab("/requests/{id}")
    expect tab.texts(css(".other-time small")) == ["Cy could come, with 30 min of extra driving"]
    tab.click("Change the time")
    tab.type("When", "11:00")
    tab.type("Minutes needed", "10")
    tab.click("Move it")
    expect tab.texts(css(".note")) == ["Coming from their last stop", "Coming from their base"]
  })
}

test "nobody is held to a time that they weren't asked about" with scenarios {
  play(() => {
    (firm, has_accepted) = (open_firm(), each(false, true))
    id = firm.morning(:asked).lift
    asked = firm.version(id)
    if has_accepted { firm.bo.accept(id) }
    later = moving(asked, "10:40", 15)
    expect firm.bo.client.send(later) fails e and e.kind is :not_found
    if has_accepted {
      expect refusal(() => firm.ann.client.send(later)) == "Bo has already accepted."
    } else {
      firm.ann.client.send(later)
      expect firm.bo.client.send(accepting(asked)) fails e and e.kind is :not_found
    }
  })
}
