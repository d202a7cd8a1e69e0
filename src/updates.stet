// Queues the mail about a request for those whom a change affects. A technician in a basement isn't
// watching the page.
import json { Json }
import server/backend { Tx }
import server/jobs
import ./request { Request, Step }

// Each has its own letter. The first four are for a colleague, and the rest for the technician.
pub type News =
  | question
  | call_off
  | earlier_start
  | new_address
  | standing  // Someone has answered, or has reopened or canceled the request.
  | misfit    // The question that's waiting has stopped fitting.

// `revision` is the request's once the change was saved, which tells whether the news has gone
// stale. Read `news` by `news_about`.
pub data Update { request_id: Text, recipient_id: Text, revision: Int, news: News? }

pub Update is Json {
  is_saved = true
  version = 2
  fn upgrade(take old: UpdateV1) -> Update {
    Update {
      request_id: old.request_id,
      recipient_id: old.recipient_id,
      revision: old.revision,
      news: old.news(),
    }
  }
}

pub data Updates {}

pub Updates is jobs.Queue {
  name = "request_updates"
  Value = Update
}

// Queues the mail about a step that this change saves. `saved` is the request before that step.
pub fn announce(edit tx: Tx, id: Str, saved: Request, step: Step) {
  revision = saved.history.size + 1
  for (recipient_id, news) in who_hears_what(saved, step) {
    // Whoever strands a helper was calling off some other lift, and may not know of it.
    if recipient_id == tx.user_id and step is not :stranded(_) { continue }
    Updates {}.add(edit tx, recipient_id, Update { request_id: id, recipient_id, revision, news })
  }
}

fn who_hears_what(saved: Request, step: Step) -> List<(Text, News)> {
  if step is :stayed_on { return [] }  // The two are standing together.
  if saved.status is :accepted(helper_id) {
    return [(helper_id, :call_off), (saved.need.requester_id, :standing)]
  }

  if step is :asked(helper_id) { return [(helper_id, :question)] }
  if is_news_for_technician(step) { [(saved.need.requester_id, :standing)] } else { [] }
}

pub fn is_news_for_technician(step: Step) -> Bool {
  step is not :posted | :moved | :asked(_) | :stayed_on
}

// Mails whoever has accepted the request, unless they made the change themselves.
pub fn tell_helper(edit tx: Tx, id: Str, request: Request, news: News) {
  :accepted(helper_id) = request.status else return
  if helper_id == tx.user_id { return }
  Updates {}.add(edit tx, helper_id, Update {
    request_id: id,
    recipient_id: helper_id,
    revision: request.history.size,
    news,
  })
}

// Mails the request's technician, even if they made the change, since they may not know what it
// did. It's queued under the request and not under them, so that it can be taken back by itself.
pub fn tell_of_misfit(edit tx: Tx, id: Str, request: Request) {
  Updates {}.add(edit tx, id, Update {
    request_id: id,
    recipient_id: request.need.requester_id,
    revision: request.history.size,
    news: :misfit,
  })
}

// This can't be left until the mail goes. By then the question may have stopped fitting again, by
// the clock alone or by a change that has its own mail.
pub fn take_back_misfit(edit tx: Tx, id: Str) { Updates {}.remove_for(edit tx, id) }

// ## Mail that an earlier release queued

type TripChange = earlier_start | new_address

data UpdateV1 {
  request_id: Text,
  recipient_id: Text,
  revision: Int,
  trip_change: TripChange? = none,
  is_misfit: Bool = false,
}

pub UpdateV1 is Json

// It's none for mail about a step, since only the request shows which news that was.
fn UpdateV1.news(self) -> News? {
  match @trip_change {
    some(:earlier_start) => :earlier_start
    some(:new_address) => :new_address
    none => if @is_misfit { :misfit } else { none }
  }
}

pub fn Update.news_about(self, request: Request) -> News {
  if @news is some(news) { return news }
  if @recipient_id == request.need.requester_id { return :standing }
  if request.history[@revision - 1].step is :asked(_) { :question } else { :call_off }
}
