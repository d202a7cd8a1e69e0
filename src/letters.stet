// What each mail about a request says. None has anything about the customer.
import ../share/clock { Reading }
import ./account
import ./call_offs
import ./request { Request }
import ./schedule
import ./state { State }
import ./updates { TripChange, Update, is_news_for_technician }

pub data Letter { subject: Text, text: Text }

// Mail can be held up, so this goes by the request as it is now. It's none if the news is stale.
pub fn letter_for(db: State, update: Update, now: Reading, site_url: Href) -> Letter? {
  request = try db.requests.get(update.request_id)
  need = request.need
  about = "{need.load}\n{clock.date_text(need.date)}, in {db.district_name(need.district_id)}"
  if update.trip_change is some(change) {
    link: Href = "{site_url}/?day={need.date}"
    return Letter {
      subject: try news_of_trip(db, request, update.recipient_id, change, now),
      text: "{about}\n\n{link}\n",
    }
  }

  if update.recipient_id != need.requester_id {
    link: Href = "{site_url}/"
    return Letter {
      subject: try news_for_helper(db, request, update, now),
      text: "{about}\n\n{link}\n",
    }
  }

  if need.is_over(now) { return none }
  link: Href = "{site_url}/requests/{update.request_id}"
  Letter { subject: try news_for_technician(db, request, update), text: "{about}\n\n{link}\n" }
}

fn news_for_technician(db: State, request: Request, update: Update) -> Text? {
  if update.is_misfit {
    if request.history.size != update.revision { return none }
    helper = account.name_of(db, try request.helper_id())
    return "{helper} can no longer make it. {standing(db, request)}"
  }

  // A later step only takes this one's place if they took it themselves, or it has its own mail.
  is_superseded = request.history[update.revision..].any(later => {
    later.actor_id == request.need.requester_id or is_news_for_technician(later.step)
  })

  if is_superseded { none } else { standing(db, request) }
}

fn news_for_helper(db: State, request: Request, update: Update, now: Reading) -> Text? {
  (need, requester) = (request.need, account.name_of(db, request.need.requester_id))
  if request.history[update.revision - 1].step is :asked(_) {
    if request.history.size != update.revision or need.has_begun(now) { return none }
    return "{requester} needs a hand at {need.span.text()}. Can you come?"
  }

  agreed = try call_offs.time_for(db, request, update.recipient_id, now)
  "Don't go: you're no longer helping {requester} at {agreed.text()}"
}

fn news_of_trip(
  db: State,
  request: Request,
  helper_id: Str,
  change: TripChange,
  now: Reading,
) -> Text? {
  need = request.need
  if request.status != :accepted(helper_id) or need.is_over(now) { return none }
  which = "{account.name_of(db, need.requester_id)} at {need.span.text()}"
  match change {
    :earlier_start => {
      minute = try schedule.leave_by(db, helper_id, need)
      "Your trip has changed: leave by {clock.time_text(minute)} to help {which}"
    }
    :new_address => "The address has changed for helping {which}"
  }
}

fn standing(db: State, request: Request) -> Text {
  hours = request.need.span.text()
  match request.status {
    :accepted(helper_id) => "{account.name_of(db, helper_id)} is coming at {hours}"
    :canceled => "Your request for {hours} has been canceled"
    :open | :asked(_) => "You still need a helper at {hours}"
  }
}
