// The forms that post a request for a hand, and move one.
import calls
import router
import widgets/dialog
import ../../share/clock { Span }
import ../../src/itinerary { Entry }
import ../../src/requests
import ../../src/summary { Summary }
import ./layout { Field }

const usual_minutes = 15

pub view PostDialog(job: Entry, minutes_gone: Int, on.close) {
  var start = suggested_start(job.span, minutes_gone)

  <dialog.Dialog aria-label="New request" on.close={on.close()}>
    <form
      on.submit={
        // allow(unchecked-edit): This adds a request, and its time is only a suggestion.
        id = await Server.requests.post(job.id, form)
        router.push("/requests/{id}")
      }
    >
      <hgroup>
        <h2>"Ask for a hand"</h2>
        <p>"{job.title}, {job.span.text()} in {job.district}"</p>
      </hgroup>
      <Field
        label="What needs lifting"
        name="load"
        placeholder="Furnace, up the basement stairs"
        required
        autofocus
      />
      <TimeFields start={@start} minutes={usual_minutes}/>
      <footer>
        <button type="button" on.click={on.close()}>"Cancel"</button>
        <button class="primary">"Find a colleague"</button>
      </footer>
    </form>
  </dialog.Dialog>
}

pub view MoveDialog(request: Summary, on.close) {
  live decision = calls.deciding_on(request.version)

  <dialog.Dialog aria-label="New time" on.close={on.close()}>
    <form
      on.submit={
        await Server.requests.move(@decision.seen, form)
        on.close()
      }
    >
      <h2>"Move this lift"</h2>
      <TimeFields start={request.span.start} minutes={request.span.minutes()}/>
      if request.stage is :waiting {
        <p class="muted">"{request.helper} will have to be asked again."</p>
      }
      <footer>
        <button type="button" on.click={on.close()}>"Cancel"</button>
        <button class="primary">"Move it"</button>
      </footer>
    </form>
  </dialog.Dialog>
}

view TimeFields(start: clock.Minute, minutes: Int) {
  <div class="side-by-side">
    <Field label="When" name="starts" type="time" value={clock.time_of(start)} required/>
    <Field label="Minutes needed" name="minutes" type="number" min="1" value={minutes} required/>
  </div>
}

// The first quarter hour that leaves half an hour for a colleague to come, if the job lasts so
// long.
fn suggested_start(job: Span, minutes_gone: Int) -> clock.Minute {
  with_notice = (max(job.start, minutes_gone) + 30).ceil_div(15) * 15
  max(min(with_notice, job.end - usual_minutes), minutes_gone).clamp(job.start, job.end)
}
