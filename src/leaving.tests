// Nobody is sent to help a technician who has left.
import calls { Edit }
import test_tabs { css }
import server/scenarios { checkpoint, wait }
import ./answers { asking }
import ./commitments { bo_has_accepted, lifts_of }
import ./crew { usual_shift }
import ./helpers { Firm, monday, open_firm }
import ./main { play }
import ./trip_changes { once_mail_has_gone }
import ./updates { is_one_saying, mail_to }
import ./board
import ./inbox
import ./people

with scenarios

// Bo has accepted Ann's lift at 10:30, and Cy is being asked about another at 11:30.
fn ann_has_two_lifts(firm: Firm) {
  _ = bo_has_accepted(firm)
  job_id = firm.dee.send(Server.board.show(monday)).requests[0].job_id
  firm.ann.client.send(asking(firm.ann.post(job_id, "11:30", 15), 1, firm.cy))
}

// This tries both ways of leaving.
fn ann_leaves(firm: Firm) {
  if each(true, false) {
    firm.dee.send(Server.people.set_disabled(firm.ann.id, true))
  } else {
    leaving = Edit.of(some(usual_shift(firm.harbor)), none)
    _ = firm.dee.send(Server.crew.set_shift(firm.ann.id, leaving))
  }
}

test "when a technician leaves, their helper is told not to go and their question is withdrawn"
    with test_tabs {
  play(() => {
    firm = open_firm()
    ann_has_two_lifts(firm)
    since = once_mail_has_gone()
    ann_leaves(firm)
    expect firm.dee.open_tab("/board").texts(css(".stage")) == ["Needs a helper", "Needs a helper"]
    expect firm.cy.client.send(Server.inbox.show()).questions.is_empty()
    expect firm.bo.client.open_tab("/").texts(css(".called-off"))
      == ["Don't go: you're no longer helping Ann in Mill (Today, 10:30–10:45 AM)."]
    expect is_one_saying(mail_to("bo", since), "Don't go: you're no longer helping Ann at 10:30")
    expect mail_to("cy", since).is_empty()
  })
}

test "help that they've been given stays" {
  play(() => {
    firm = open_firm()
    ann_has_two_lifts(firm)
    wait(2h)
    since = checkpoint()
    ann_leaves(firm)
    stages = firm.dee.send(Server.board.show(monday)).requests.map(it => it.stage)
    expect stages == [:done, :needs_helper] and lifts_of(firm, firm.bo) == [630]
    expect firm.cy.client.send(Server.inbox.show()).questions.is_empty()
    expect mail_to("bo", since).is_empty()
  })
}
