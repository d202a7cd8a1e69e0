// What each mail about a request says. None has anything about the customer.
import ../share/clock { Reading }
import ./account
import ./call_offs
import ./request { Need, Request }
import ./schedule
import ./state { State }
import ./updates { Update }

pub data Letter { subject: Text, text: Text }

// Mail can be held up, so this goes by the request as it is now. It's none if the news is stale,
// and so is each subject below.
pub fn letter_for(db: State, update: Update, now: Reading, site_url: Href) -> Letter? {
  request = try db.requests.get(update.request_id)
  (need, news) = (request.need, update.news_about(request))
  subject = match news {
    :question => try question(db, request, update.revision, now)
    :call_off => try call_off(db, request, update.recipient_id, now)
    :earlier_start => try earlier_start(db, request, update.recipient_id, now)
    :new_address => try new_address(db, request, update.recipient_id, now)
    :standing => try standing(db, request, update.revision, now)
    :misfit => try misfit(db, request, update.revision, now)
  }

  link: Href = match news {
    :question | :call_off => "{site_url}/"
    :earlier_start | :new_address => "{site_url}/?day={need.date}"
    :standing | :misfit => "{site_url}/requests/{update.request_id}"
  }

  where_and_when = "{clock.date_text(need.date)}, in {db.district_name(need.district_id)}"
  Letter { subject, text: "{need.load}\n{where_and_when}\n\n{link}\n" }
}

// ## To a colleague

fn question(db: State, request: Request, revision: Int, now: Reading) -> Text? {
  need = request.need
  if request.history.size != revision or need.has_begun(now) { return none }
  "{account.name_of(db, need.requester_id)} needs a hand at {need.span.text()}. Can you come?"
}

fn call_off(db: State, request: Request, helper_id: Str, now: Reading) -> Text? {
  agreed = try call_offs.time_for(db, request, helper_id, now)
  requester = account.name_of(db, request.need.requester_id)
  "Don't go: you're no longer helping {requester} at {agreed.text()}"
}

fn earlier_start(db: State, request: Request, helper_id: Str, now: Reading) -> Text? {
  if not is_still_to_help(request, helper_id, now) { return none }
  minute = try schedule.leave_by(db, helper_id, request.need)
  "Your trip has changed: leave by {clock.time_text(minute)} to help {which_lift(db, request.need)}"
}

fn new_address(db: State, request: Request, helper_id: Str, now: Reading) -> Text? {
  if not is_still_to_help(request, helper_id, now) { return none }
  "The address has changed for helping {which_lift(db, request.need)}"
}

fn is_still_to_help(request: Request, helper_id: Str, now: Reading) -> Bool {
  request.status == :accepted(helper_id) and not request.need.is_over(now)
}

fn which_lift(db: State, need: Need) -> Text {
  "{account.name_of(db, need.requester_id)} at {need.span.text()}"
}

// ## To the technician

fn standing(db: State, request: Request, revision: Int, now: Reading) -> Text? {
  // A later step only takes this one's place if they took it themselves, or it has its own mail.
  is_superseded = request.history[revision..].any(later => {
    later.actor_id == request.need.requester_id or updates.is_news_for_technician(later.step)
  })

  if is_superseded or request.need.is_over(now) { none } else { status_text(db, request) }
}

fn misfit(db: State, request: Request, revision: Int, now: Reading) -> Text? {
  if request.history.size != revision or request.need.is_over(now) { return none }
  helper = account.name_of(db, try request.helper_id())
  "{helper} can no longer make it. {status_text(db, request)}"
}

fn status_text(db: State, request: Request) -> Text {
  hours = request.need.span.text()
  match request.status {
    :accepted(helper_id) => "{account.name_of(db, helper_id)} is coming at {hours}"
    :canceled => "Your request for {hours} has been canceled"
    :open | :asked(_) => "You still need a helper at {hours}"
  }
}
