// The dialogs in which a dispatcher books a job, and changes one.
import calls
import editing { Draft }
import icons { Icon }
import widgets/dialog
import widgets/toasts
import ../../src/board { Board }
import ../../src/jobs { JobForm, SavedJob }
import ./layout { Field }
import ./lift_form { PostDialog }
import ./report_form { ReportDialog, can_report }
import ./request_parts { RequestLink }

pub view NewJobDialog(board: Board, technician_id: Text, on.close) {
  var draft = Draft<JobForm>.blank().preset((edit new) => {
    new.technician_id.set(copy technician_id)
    new.date.set(board.date)
  })

  <dialog.Dialog class="roomy" aria-label="New job" on.close={on.close()}>
    <form
      edits={edit @draft}
      key={technician_id}
      on.submit={
        _ = await Server.jobs.add(form)
        toasts.show("The job is booked.", kind: :success)
        on.close()
      }
    >
      <h2>"Book a job"</h2>
      <JobFields board={board} job={edit @draft}/>
      <footer>
        <button type="button" on.click={on.close()}>"Cancel"</button>
        <button class="primary">"Book it"</button>
      </footer>
    </form>
  </dialog.Dialog>
}

pub view JobDialog(board: Board, job: SavedJob, on.close) {
  live decision = calls.deciding_on(job)
  live is_past = board.date < board.now.date
  live entries = board.lanes.flat_map(lane => lane.entries)
  live entry = copy @entries.first_where(it => it.id == job.id)
  var draft = Draft.of(job.form)
  var is_posting = false
  var is_reporting = false

  action delete() {
    skip if running

    detail = if job.requests.is_empty() { "" } else { "Its requests for a hand will be canceled." }
    if await dialog.confirm(
      "Delete {job.form.title}?",
      detail: detail,
      accept: "Delete it",
      is_destructive: true,
    ) {
      await Server.jobs.delete(@decision.seen)
    }
  }

  <dialog.Dialog class="roomy" aria-label="Job" on.close={on.close()}>
    <form
      edits={edit @draft}
      key={job.id}
      on.submit={
        await Server.jobs.change(job.id, form)
        on.close()
      }
    >
      <h2>
        if @is_past { "A past job" } else { "Edit a job" }
      </h2>
      if @entry?.booked is some(booked) {
        <p class="alert warning booked">
          "Booked for {booked.text()}. A report has changed its times."
        </p>
      }
      <fieldset class="bare" disabled={@is_past}>
        <JobFields board={board} job={edit @draft}/>
      </fieldset>
      for request in board.requests if request.job_id == job.id { <RequestLink request={request}/> }
      if @entry is some(it) and not @is_past {
        <div class="row">
          if not board.now.is_over(board.date, it.span) {
            <button type="button" on.click={@is_posting = true}>
              <Icon name={icons.hand}/>"Ask for a hand"
            </button>
          }
          if can_report(it, board.date, board.now) {
            <button type="button" on.click={@is_reporting = true}>
              <Icon name={icons.clock}/>"Report the end"
            </button>
          }
        </div>
      }
      <footer>
        if @is_past {
          <button type="button" on.click={on.close()}>"Close"</button>
        } else {
          <button type="button" class="ghost danger" on.click={delete()}>"Delete"</button>
          <button type="button" class="end" on.click={on.close()}>"Cancel"</button>
          <button class="primary">"Save"</button>
        }
      </footer>
    </form>
  </dialog.Dialog>
  if @is_posting and @entry is some(it) {
    <PostDialog
      key={it.id}
      job={it}
      minutes_gone={board.now.minutes_gone(board.date)}
      on.close={@is_posting = false}
    />
  }
  if @is_reporting and @entry is some(it) {
    <ReportDialog key={it.id} job={it} day={@entries} on.close={@is_reporting = false}/>
  }
}

view JobFields(board: Board, edit job: Draft<JobForm>) {
  <Field
    label="What"
    placeholder="Furnace swap, lunch, day off…"
    value={edit @job.title}
    required
    autofocus
  />
  <div class="side-by-side">
    <div>
      <label>
        "Technician"
        <select value={edit @job.technician_id} required>
          <option value="">"Choose…"</option>
          for lane in board.lanes { <option value={lane.technician_id}>{lane.name}</option> }
        </select>
      </label>
    </div>
    <div>
      <label>
        "District"
        <select value={edit @job.district_id} required>
          <option value="">"Choose…"</option>
          for district in board.districts { <option value={district.id}>{district.name}</option> }
        </select>
      </label>
    </div>
  </div>
  <div class="when-fields">
    <Field label="Date" type="date" value={edit @job.date} required/>
    <Field label="Starts" type="time" value={edit @job.starts} required/>
    <Field label="Ends" type="time" value={edit @job.ends} required/>
  </div>
  <Field label="Customer and address" autocomplete="off" value={edit @job.address}/>
  <div>
    <label>
      "Notes" <textarea placeholder="Gate code, parking, pets…" value={edit @job.notes}></textarea>
    </label>
  </div>
}
