// Queues the mail about a request for those whom a change affects. A technician in a basement isn't
// watching the page.
import json { Json }
import server/backend { Tx }
import server/jobs
import ./request { Request, Step }

pub type TripChange = earlier_start | new_address

// Unless it has other news, it tells of the step that gave the request that revision.
pub data Update {
  request_id: Text,
  recipient_id: Text,
  revision: Int,
  trip_change: TripChange? = none,
  is_misfit: Bool = false,  // The question that was waiting at that revision has stopped fitting.
}

pub Update is Json { is_saved = true }

pub data Updates {}

pub Updates is jobs.Queue {
  name = "request_updates"
  Value = Update
}

// Sends the mail about a step that this change saves. `saved` is the request as it was before that.
pub fn announce(edit tx: Tx, id: Str, saved: Request, step: Step) {
  for recipient_id in people_affected(saved, step) {
    // Whoever strands a helper was calling off some other lift, and may not know of it.
    if recipient_id == tx.user_id and step is not :stranded(_) { continue }
    Updates {}.add(edit tx, recipient_id, Update {
      request_id: id,
      recipient_id,
      revision: saved.history.size + 1,
    })
  }
}

fn people_affected(saved: Request, step: Step) -> List<Text> {
  if step is :stayed_on { return [] }  // The two are standing together.
  if saved.status is :accepted(helper_id) { return [helper_id, saved.need.requester_id] }
  if step is :asked(helper_id) { return [helper_id] }
  if is_news_for_technician(step) { [saved.need.requester_id] } else { [] }
}

pub fn is_news_for_technician(step: Step) -> Bool {
  step is not :posted | :moved | :asked(_) | :stayed_on
}

// Mails whoever has accepted the request, unless they made the change themselves.
pub fn tell_helper(edit tx: Tx, id: Str, request: Request, change: TripChange) {
  :accepted(helper_id) = request.status else return
  if helper_id == tx.user_id { return }
  Updates {}.add(edit tx, helper_id, Update {
    request_id: id,
    recipient_id: helper_id,
    revision: request.history.size,
    trip_change: change,
  })
}

// Mails the request's technician, even if they made the change, since they may not know what it
// did. It's queued under the request and not under them, so that it can be taken back by itself.
pub fn tell_of_misfit(edit tx: Tx, id: Str, request: Request) {
  Updates {}.add(edit tx, id, Update {
    request_id: id,
    recipient_id: request.need.requester_id,
    revision: request.history.size,
    is_misfit: true,
  })
}

// This can't be left until the mail goes. By then the question may have stopped fitting again, by
// the clock alone or by a change that has its own mail.
pub fn take_back_misfit(edit tx: Tx, id: Str) { Updates {}.remove_for(edit tx, id) }
