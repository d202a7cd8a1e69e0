// Saves each step of a request, and mails the people whom it affects. A technician in a basement
// isn't watching the page. The mail has nothing about the customer.
import error
import json { Json }
import smtp
import server/backend { Tx }
import server/jobs
import server/mail
import ../share/clock { Reading }
import ./account
import ./call_offs
import ./mail_settings
import ./request { Request, Step }
import ./schedule
import ./state { database, State }
import ./visits

pub type TripChange = earlier_start | new_address

// Unless it has other news, it tells of the step that gave the request that revision.
data Update {
  request_id: Text,
  recipient_id: Text,
  revision: Int,
  trip_change: TripChange? = none,
  is_misfit: Bool = false,  // The question that was waiting at that revision has stopped fitting.
}

Update is Json { is_saved = true }

data Updates {}

Updates is jobs.Queue {
  name = "request_updates"
  Value = Update
}

pub fn record(edit db: State, edit tx: Tx, id: Str, saved: Request, step: Step) {
  announce(edit tx, id, saved, step)

  // Any other step ends accepted help.
  if step is not :stayed_on and visits.so_far(saved, db.clock(tx.now)) is some(visit) {
    db.visits.insert((id, saved.history.size), visit)
  }

  db.requests.put(id, saved.after(step, tx.user_id, tx.now))
}

// Sends the mail about a step that this change saves. `saved` is the request as it was before that.
pub fn announce(edit tx: Tx, id: Str, saved: Request, step: Step) {
  for recipient_id in people_affected(saved, step) {
    // Whoever strands a helper was calling off some other lift, and may not know of it.
    if recipient_id == tx.user_id and step is not :stranded(_) { continue }
    Updates {}.add(edit tx, recipient_id, Update {
      request_id: id,
      recipient_id,
      revision: saved.history.size + 1,
    })
  }
}

fn people_affected(saved: Request, step: Step) -> List<Text> {
  if step is :stayed_on { return [] }  // The two are standing together.
  if saved.status is :accepted(helper_id) { return [helper_id, saved.need.requester_id] }
  if step is :asked(helper_id) { return [helper_id] }
  if is_news_for_technician(step) { [saved.need.requester_id] } else { [] }
}

fn is_news_for_technician(step: Step) -> Bool {
  step is not :posted | :moved | :asked(_) | :stayed_on
}

// Mails whoever has accepted the request, unless they made the change themselves.
pub fn tell_helper(edit tx: Tx, id: Str, request: Request, change: TripChange) {
  :accepted(helper_id) = request.status else return
  if helper_id == tx.user_id { return }
  Updates {}.add(edit tx, helper_id, Update {
    request_id: id,
    recipient_id: helper_id,
    revision: request.history.size,
    trip_change: change,
  })
}

// Mails the request's technician, even if they made the change, since they may not know what it
// did. It's queued under the request and not under them, so that it can be taken back by itself.
pub fn tell_of_misfit(edit tx: Tx, id: Str, request: Request) {
  Updates {}.add(edit tx, id, Update {
    request_id: id,
    recipient_id: request.need.requester_id,
    revision: request.history.size,
    is_misfit: true,
  })
}

// This can't be left until the mail goes. By then the question may have stopped fitting again, by
// the clock alone or by a change that has its own mail.
pub fn take_back_misfit(edit tx: Tx, id: Str) { Updates {}.remove_for(edit tx, id) }

// Sends the mail until the server stops.
pub fn send_all() {
  Updates {}.run_calls(database, :one_peer, job => send(job.value))
}

fn send(update: Update) {
  // Without settings for mail, people have only the page. account_mail.stet logs that.
  (mailer, site_url) = (mail_settings.mailer(), mail_settings.site_url()) catch _ { return }
  member = database.members().get(update.recipient_id) else return
  if member.disabled { return }

  db = database.state()
  letter = letter_for(db, update, db.clock(Clock.now()), site_url) else return
  address =
    smtp.Address.parse_international(member.name) else fail jobs.give_up(error.other("bad address"))
  message = smtp.Mail {
    sender: smtp.Mailbox { name: "", address: mailer.sender },
    to: [smtp.Mailbox { name: "", address }],
    subject: letter.subject,
    text: letter.text,
  }

  jobs.require_sent(mail.try_send_smtp(mailer.relay, "", message))
}

data Letter { subject: Text, text: Text }

// Mail can be held up, so this goes by the request as it is now. It's none if the news is stale.
fn letter_for(db: State, update: Update, now: Reading, site_url: Href) -> Letter? {
  request = try db.requests.get(update.request_id)
  need = request.need
  about = "{need.load}\n{clock.date_text(need.date)}, in {db.district_name(need.district_id)}"
  if update.trip_change is some(change) {
    link: Href = "{site_url}/?day={need.date}"
    return Letter {
      subject: try news_of_trip(db, request, update.recipient_id, change, now),
      text: "{about}\n\n{link}\n",
    }
  }

  if update.recipient_id != need.requester_id {
    link: Href = "{site_url}/"
    return Letter {
      subject: try news_for_helper(db, request, update, now),
      text: "{about}\n\n{link}\n",
    }
  }

  if need.is_over(now) { return none }
  link: Href = "{site_url}/requests/{update.request_id}"
  Letter { subject: try news_for_technician(db, request, update), text: "{about}\n\n{link}\n" }
}

fn news_for_technician(db: State, request: Request, update: Update) -> Text? {
  if update.is_misfit {
    if request.history.size != update.revision { return none }
    helper = account.name_of(db, try request.helper_id())
    return "{helper} can no longer make it. {standing(db, request)}"
  }

  // A later step only takes this one's place if they took it themselves, or it has its own mail.
  is_superseded = request.history[update.revision..].any(later => {
    later.actor_id == request.need.requester_id or is_news_for_technician(later.step)
  })

  if is_superseded { none } else { standing(db, request) }
}

fn news_for_helper(db: State, request: Request, update: Update, now: Reading) -> Text? {
  (need, requester) = (request.need, account.name_of(db, request.need.requester_id))
  if request.history[update.revision - 1].step is :asked(_) {
    if request.history.size != update.revision or need.has_begun(now) { return none }
    return "{requester} needs a hand at {need.span.text()}. Can you come?"
  }

  agreed = try call_offs.time_for(db, request, update.recipient_id, now)
  "Don't go: you're no longer helping {requester} at {agreed.text()}"
}

fn news_of_trip(
  db: State,
  request: Request,
  helper_id: Str,
  change: TripChange,
  now: Reading,
) -> Text? {
  need = request.need
  if request.status != :accepted(helper_id) or need.is_over(now) { return none }
  which = "{account.name_of(db, need.requester_id)} at {need.span.text()}"
  match change {
    :earlier_start => {
      minute = try schedule.leave_by(db, helper_id, need)
      "Your trip has changed: leave by {clock.time_text(minute)} to help {which}"
    }
    :new_address => "The address has changed for helping {which}"
  }
}

fn standing(db: State, request: Request) -> Text {
  hours = request.need.span.text()
  match request.status {
    :accepted(helper_id) => "{account.name_of(db, helper_id)} is coming at {hours}"
    :canceled => "Your request for {hours} has been canceled"
    :open | :asked(_) => "You still need a helper at {hours}"
  }
}
