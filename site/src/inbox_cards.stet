// The questions that are waiting for a technician's answer, and the lifts that have been called
// off.
import avatar { Avatar }
import calls
import time { Date }
import widgets/dialog
import widgets/toasts
import ../../share/clock
import ../../src/answers { Offer }
import ../../src/inbox { Inbox, Question }
import ../../src/summary { Summary, Trip }
import ./day_header { day_name }
import ./layout { Field }
import ./request_parts { ExtraDriving, TripLine }

pub view InboxCards(inbox: Inbox) {
  for notice in inbox.called_off {
    <p class="alert warning called-off" role="status">
      "Don't go: you're no longer helping {notice.requester} in {notice.district} ({day_name(notice.date, inbox.today)}, {notice.span.text()})."
    </p>
  }
  for question in inbox.questions key question.request.id {
    <QuestionCard question={question} today={inbox.today}/>
  }
}

view QuestionCard(question: Question, today: Date) {
  live request = question.request
  var is_declining = false

  <div class="card question" role="group" aria-label="{@request.requester}'s request">
    <div class="person">
      <Avatar name={@request.requester}/>
      <div>
        <h2>"{@request.requester} needs a hand"</h2>
        <small class="muted load">{@request.load}</small>
      </div>
      if question.prospect is :fits(trip) { <div class="end"><ExtraDriving trip={trip}/></div> }
    </div>
    <p class="appointed">
      "{day_name(@request.date, today)}, {@request.span.text()} · {@request.district}"
    </p>
    match question.prospect {
      :fits(trip) => <TripLine trip={trip} district={@request.district}/>
      :blocked(reason) => <p class="alert">"This no longer fits your day. {reason}"</p>
    }
    <div class="side-by-side">
      <button aria-label="Decline {@request.load}" on.click={@is_declining = true}>
        "Decline"
      </button>
      if question.prospect is :fits(trip) { <AcceptButton request={@request} trip={trip}/> }
    </div>
  </div>
  if @is_declining {
    <DeclineDialog request={@request} on.close={@is_declining = false}/>
  }
}

view AcceptButton(request: Summary, trip: Trip) {
  live decision = calls.deciding_on(Offer {
    version: request.version,
    extra_minutes: trip.extra,
    leave_by: trip.leave_by,
  })

  <button
    class="primary"
    aria-label="Accept {request.load}"
    on.click={
      await Server.answers.accept(@decision.seen)
      toasts.show("It's in your day. {how_to_get_there(trip)}", kind: :success)
    }
  >
    "Accept"
  </button>
}

fn how_to_get_there(trip: Trip) -> Text {
  if trip.is_from_same_job { return "Stay on at that job." }
  "Leave by {clock.time_text(trip.leave_by)}."
}

// This also serves a helper who has accepted and has to back out.
pub view DeclineDialog(request: Summary, on.close) {
  live has_accepted = request.stage is :covered
  live decision = calls.deciding_on(request.version)

  <dialog.Dialog aria-label="Say no" on.close={on.close()}>
    <form
      on.submit={
        await Server.answers.decline(@decision.seen, form)
        on.close()
      }
    >
      <hgroup>
        <h2>
          if @has_accepted { "Back out of this lift?" } else { "Decline this lift?" }
        </h2>
        <p>"{request.requester} will be able to ask someone else."</p>
      </hgroup>
      <Field
        label="Reason (optional)"
        name="reason"
        placeholder="Running late, bad back…"
        autofocus
      />
      <footer>
        <button type="button" on.click={on.close()}>"Go back"</button>
        <button class="primary">"Tell {request.requester}"</button>
      </footer>
    </form>
  </dialog.Dialog>
}
