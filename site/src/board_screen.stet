// The dispatchers' board.
import icons { Icon }
import locale
import time { Date }
import ../../src/board
import ../../src/firm_clock
import ./board_requests { RequestTable, Tally }
import ./day_header { DayHeader }
import ./job_form { JobDialog, NewJobDialog }
import ./layout { Shell }
import ./timeline { Timeline }

view BoardScreen(day: Date? = none) at "/board" in Shell {
  live shown = await Server.board.show(day)
  live zone = await Server.firm_clock.zone()
  var booking_for: Text? = none  // A technician's id, or "" if that's still to be chosen.
  var open_job_id: Text? = none

  <title>"Board"</title>
  <DayHeader path="/board" date={@shown.date} today={@shown.now.date}>
    if not @shown.lanes.is_empty() and @shown.date >= @shown.now.date {
      <button class="primary" on.click={@booking_for = ""}>
        <Icon name={icons.plus}/>"Book a job"
      </button>
    }
  </DayHeader>
  <ZoneWarning zone={@zone} key={@zone}/>
  if @shown.lanes.is_empty() {
    <FirstSteps/>
  } else {
    <Tally board={@shown}/>
    <div>
      <Timeline board={@shown} on.book={@booking_for = value} on.open={@open_job_id = value}/>
    </div>
    <section>
      <h2>"Requests for a hand"</h2>
      <RequestTable requests={@shown.requests}/>
    </section>
  }
  if @booking_for is some(id) {
    <NewJobDialog board={@shown} technician_id={id} on.close={@booking_for = none}/>
  }
  if @shown.jobs.first_where(job => job.id == @open_job_id) is some(job) {
    <JobDialog board={@shown} job={job} on.close={@open_job_id = none}/>
  }
}

// A new firm's clock is on UTC. Left there, it would refuse lifts as being in the past.
view ZoneWarning(zone: Text) {
  var is_elsewhere = locale.utc_offset(Clock.now()) != locale.utc_offset(Clock.now(), zone: zone)

  if @is_elsewhere {
    <p class="alert warning">
      <span>
        "The schedule is on {zone} time, and this device isn't. "
        <a href="/districts">"Check the time zone"</a> "."
      </span>
    </p>
  }
}

view FirstSteps() {
  <div class="card stack short-form">
    <h2>"Set up your firm"</h2>
    <ol>
      <li>
        <a href="/districts">"Add your districts"</a> ", with their drive times and your time zone."
      </li>
      <li><a href="/crew">"Invite your technicians"</a> ", and give each one a shift."</li>
      <li>"Come back here to book the day's jobs."</li>
    </ol>
  </div>
}
