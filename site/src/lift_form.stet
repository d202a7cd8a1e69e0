// The form that posts a request for a hand.
import router
import widgets/dialog
import ../../share/clock { Span }
import ../../src/itinerary { Entry }
import ../../src/requests
import ./layout { Field }

const usual_minutes = 15

pub view PostDialog(job: Entry, minutes_gone: Int, on.close) {
  var starts = clock.time_of(suggested_start(job.span, minutes_gone))

  <dialog.Dialog aria-label="New request" on.close={on.close()}>
    <form
      on.submit={
        id = await Server.requests.post(job.id, form)
        router.push("/requests/{id}")
      }
    >
      <hgroup>
        <h2>"Ask for a hand"</h2>
        <p>"{job.title}, {job.span.text()} in {job.district}"</p>
      </hgroup>
      <Field
        label="What needs lifting"
        name="load"
        placeholder="Furnace, up the basement stairs"
        required
        autofocus
      />
      <div class="side-by-side">
        <Field label="When" name="starts" type="time" value={@starts} required/>
        <Field
          label="For how many minutes"
          name="minutes"
          type="number"
          min="1"
          value={usual_minutes}
          required
        />
      </div>
      <footer>
        <button type="button" on.click={on.close()}>"Cancel"</button>
        <button class="primary">"Find a colleague"</button>
      </footer>
    </form>
  </dialog.Dialog>
}

// The first quarter hour that leaves half an hour for a colleague to come, if the job lasts so
// long.
fn suggested_start(job: Span, minutes_gone: Int) -> clock.Minute {
  with_notice = (max(job.start, minutes_gone) + 30).ceil_div(15) * 15
  max(min(with_notice, job.end - usual_minutes), minutes_gone).clamp(job.start, job.end)
}
