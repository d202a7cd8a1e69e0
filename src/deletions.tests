// Deleting a job never sends a helper away from a lift that's under way at another.
import calls { Seen }
import test_tabs
import server/scenarios
import ./helpers {
  Firm, book_helper, day_of, is_one_saying, mail_to, monday, once_mail_has_gone, open_firm, refusal,
  releasing, set_drive, stage_of, wait_until,
}
import ./main { play }
import ./board

with scenarios

data NextDoor { firm: Firm, bos_ridge_job: Text, lift: Text }

// Bo has accepted Ann's lift in Ridge from 10:20 to 10:40, and couldn't get there from Harbor.
fn bo_comes_from_next_door() -> NextDoor {
  firm = open_firm()
  _ = firm.book(firm.bo, firm.harbor, "08:00-10:00")
  bos_ridge_job = firm.book(firm.bo, firm.ridge, "10:00-10:15", title: "Filter")
  lift = book_helper(firm, firm.book(firm.ann, firm.ridge, "08:00-12:00"), "10:20", 20, firm.bo)
  NextDoor { firm, bos_ridge_job, lift }
}

fn under_way(whose: Str, starts: Str) -> Text {
  "That would send Bo away from {whose}'s lift at {starts}, which is under way. Wait until it's over, or release Bo first."
}

// Returns why it's refused, having checked that nothing changes and nobody is mailed.
fn refused(firm: Firm, job_id: Str) -> Text {
  (since, before) = (once_mail_has_gone(), firm.dee.send(Server.board.show(monday)))
  reason = refusal(() => firm.delete(job_id))
  expect firm.dee.send(Server.board.show(monday)) == before
  for name in ["ann", "bo", "cy"] { expect mail_to(name, since).is_empty() }
  reason
}

test "the job that a helper came from can't be deleted until their lift is over" {
  play(() => {
    NextDoor { firm, bos_ridge_job, lift } = bo_comes_from_next_door()
    wait_until(each("10:21", "10:25", "10:39"))
    expect refused(firm, bos_ridge_job) == under_way("Ann", "10:20 AM")

    wait_until("10:40")
    firm.delete(bos_ridge_job)
    expect stage_of(firm, lift) is :done
    expect day_of(firm, firm.bo) == ["8:00–10:00 AM", "10:20–10:40 AM"]
  })
}

test "the dispatcher is shown why, and can release the helper first" with test_tabs {
  play(() => {
    NextDoor { firm, bos_ridge_job, lift } = bo_comes_from_next_door()
    wait_until("10:25")
    dee = firm.dee.open_tab("/board")
    dee.click("Filter, 10:00–10:15 AM, Ridge. The drive here is 30 min too long")
    dee.click("Delete")
    dee.click("Delete it")
    expect dee.is_visible(under_way("Ann", "10:20 AM"))

    firm.dee.send(releasing(firm.version(lift)))
    firm.delete(bos_ridge_job)
    expect day_of(firm, firm.bo) == ["8:00–10:00 AM", "10:20–10:25 AM"]
  })
}

test "before the lift has begun, deleting that job releases the helper" {
  play(() => {
    NextDoor { firm, bos_ridge_job, lift } = bo_comes_from_next_door()
    wait_until(each("10:10", "10:20"))
    since = once_mail_has_gone()
    firm.delete(bos_ridge_job)
    expect stage_of(firm, lift) is :needs_helper
    expect is_one_saying(mail_to("bo", since), "Don't go")
  })
}

test "nor can the job that they go on to be deleted, though the lift's own job can" {
  play(() => {
    firm = open_firm()
    (bos_job, anns_job) = (
      firm.book(firm.bo, firm.ridge, "16:50-17:30"),
      firm.book(firm.ann, firm.ridge, "14:00-17:00"),
    )
    lift = book_helper(firm, anns_job, "16:20", 25, firm.bo)
    wait_until("16:30")
    expect refused(firm, bos_job) == under_way("Ann", "4:20 PM")

    firm.delete(anns_job)
    expect stage_of(firm, lift) is :canceled
    expect day_of(firm, firm.bo) == ["4:20–4:30 PM", "4:50–5:30 PM"]
  })
}

test "nor can someone else's job, if the helper could only go on by way of a lift there" {
  play(() => {
    firm = open_firm()
    _ = firm.book(firm.bo, firm.mill, "12:00-13:00")
    cys_job = firm.book(firm.cy, firm.harbor, "08:00-12:00")
    _ = book_helper(firm, cys_job, "11:30", 15, firm.bo)
    _ = book_helper(firm, firm.book(firm.ann, firm.ridge, "08:00-12:00"), "10:30", 30, firm.bo)
    set_drive(firm.dee, firm.mill, firm.ridge, 20, none)
    wait_until("10:40")
    expect refused(firm, cys_job) == under_way("Ann", "10:30 AM")
  })
}

test "a deletion that leaves the lift as it is goes through while that's under way" {
  play(() => {
    NextDoor { firm, .. } = bo_comes_from_next_door()
    wait_until("10:25")
    firm.delete(firm.dee.send(Server.board.show(monday)).jobs[0].id)
    expect day_of(firm, firm.bo) == ["10:00–10:15 AM", "10:20–10:40 AM"]
  })
}
