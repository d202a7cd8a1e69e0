// The dialog in which someone says when a job will really end, and sees what that would do.
import calls
import icons { Icon }
import time { Date, TimeOfDay }
import widgets/dialog
import widgets/toasts
import ../../share/clock { Reading, Span }
import ../../src/itinerary { Entry }
import ../../src/reports { Effects, NewEnd }
import ./layout { Field }

table Shortcut | label: Str        | end: NewEnd {
  finished     | "Finished"        | :finished
  quarter_hour | "15 more minutes" | :more(15)
  half_hour    | "30 more minutes" | :more(30)
}

// The server says why, if it's too late by now.
pub fn can_report(job: Entry, date: Date, now: Reading) -> Bool {
  date == now.date and now.has_begun(date, job.span)
}

// `day` has the technician's other appointments, for the titles of those that would move.
pub view ReportDialog(job: Entry, day: List<Entry>, on.close) {
  var shortcut: Shortcut? = none
  var typed: TimeOfDay? = none
  live choice = if @typed is some(time_of_day) {
    some(NewEnd.at(time_of_day))
  } else {
    @shortcut?.end
  }

  <dialog.Dialog aria-label="New end" on.close={on.close()}>
    <div class="stack">
      <hgroup>
        <h2>"When does it really end?"</h2>
        <p>"{job.title}, {job.span.text()} in {job.district}"</p>
      </hgroup>
      <div class="shortcuts">
        for it in Shortcut.all {
          <button
            type="button"
            aria-pressed={@shortcut == it and @typed is none}
            on.click={
              @shortcut = it
              @typed = none
            }
          >
            {it.label}
          </button>
        }
      </div>
      <Field label="Or at" type="time" data-never-store="" value={edit @typed}/>
      if @choice is some(end) {
        <Confirmation key={end} job_id={job.id} end={end} day={day} on.close={on.close()}/>
      } else {
        <footer><button type="button" on.click={on.close()}>"Go back"</button></footer>
      }
    </div>
  </dialog.Dialog>
}

// Each choice has its own, so that choosing again isn't taken for someone else's change.
view Confirmation(job_id: Text, end: NewEnd, day: List<Entry>, on.close) {
  live shown = Server.reports.preview(job_id, end)

  if @shown.failure is none and @shown is some(preview) {
    <Decision
      span={preview.span}
      effects={preview.effects}
      end={end}
      day={day}
      on.close={on.close()}
    />
  } else {
    if @shown.failure is some(refusal) {
      <p class="alert danger refusal" role="alert">{refusal.message}</p>
    }
    <footer><button type="button" on.click={on.close()}>"Go back"</button></footer>
  }
}

view Decision(span: Span, effects: Effects, end: NewEnd, day: List<Entry>, on.close) {
  live decision = calls.deciding_on(effects)

  <form
    on.submit={
      await Server.reports.save(@decision.seen, end)
      toasts.show("The new end is saved.", kind: :success)
      on.close()
    }
  >
    <div role="status">
      <p class="outcome"><strong>"The job would be {span.text()}."</strong></p>
      <EffectList effects={effects} day={day}/>
    </div>
    <footer>
      <button type="button" on.click={on.close()}>"Go back"</button>
      <button class="primary">"Confirm"</button>
    </footer>
  </form>
}

view EffectList(effects: Effects, day: List<Entry>) {
  if effects.jobs.is_empty() and effects.requests.is_empty() and effects.lifts.is_empty() {
    <p class="muted">"Nothing else would change."</p>
    return
  }
  <ul class="list effects">
    for job in effects.jobs {
      title = day.first_where(it => it.id == job.id)?.title else "A job"
      <li>
        <Icon name={icons.clock}/>
        <div>
          "{title} moves to {job.to.text()}"
          <small>"From {job.from.text()}, in {job.district}"</small>
        </div>
      </li>
    }
    for request in effects.requests {
      <li>
        <Icon name={icons.hand}/>
        <div>
          if request.to is some(span) {
            "The request for {request.load} moves to {span.text()}"
            <small>"From {request.from.text()}. It will need a helper."</small>
          } else {
            "The request for {request.load} is canceled"
            <small>"It was for {request.from.text()}"</small>
          }
        </div>
      </li>
    }
    for lift in effects.lifts {
      <li>
        <Icon name={icons.handshake}/>
        <div>
          "No longer helping {lift.requester}"
          <small>"{lift.span.text()}, in {lift.district}"</small>
        </div>
      </li>
    }
  </ul>
}
