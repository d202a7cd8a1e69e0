// A technician's appointments in order, with the drives between them.
import calls { Seen }
import icons { Icon }
import ../../share/clock
import ../../src/itinerary { Entry }
import ../../src/long_lifts { LiftEnd }
import ../../src/my_day { MyDay }
import ../../src/summary { Summary }
import ./inbox_cards { DeclineDialog }
import ./lift_form { PostDialog }
import ./report_form { ReportDialog, can_report }
import ./request_parts { RequestLink }

pub view Agenda(day: MyDay) {
  <ol class="agenda">
    for entry in day.itinerary.entries key (entry.id, entry.kind) {
      <li
        class.over={day.now.is_over(day.date, entry.span)}
        class.same-job={entry.is_from_same_job}
      >
        if not entry.is_from_same_job {
          <p class="drive" class.tight={entry.minutes_short > 0}>
            <Icon name={icons.truck}/>{drive_text(entry)}
          </p>
        }
        <Appointment day={day} entry={entry}/>
      </li>
    }
  </ol>
}

fn drive_text(entry: Entry) -> Text {
  drive = entry.drive else return "The drive to {entry.district} isn't on the chart"
  if entry.minutes_short > 0 {
    "{drive} min drive, which is {entry.minutes_short} more than you have"
  } else {
    "{drive} min drive, so leave by {clock.time_text(entry.leave_by)}"
  }
}

view Appointment(day: MyDay, entry: Entry) {
  var is_posting = false
  var is_reporting = false

  <div class="card appointment" class.help={entry.kind is not :job}>
    <p class="when">"{entry.span.text()} · {entry.district}"</p>
    if entry.booked is some(booked) { <p class="booked">"Booked for {booked.text()}"</p> }
    <h2>{entry.title}</h2>
    if not entry.address.is_blank() {
      <p class="detail"><Icon name={icons.map_pin}/>{entry.address}</p>
    }
    if not entry.notes.is_blank() {
      <p class="detail muted"><Icon name={icons.sticky_note}/>{entry.notes}</p>
    }
    for request in day.requests if request.job_id == entry.id {
      <RequestLink request={request}/>
    }
    if entry.kind is :lift {
      for request in day.requests if request.id == entry.id and request.stage is :covered {
        <div class="row actions">
          if day.now.has_begun(day.date, request.span) {
            <StayOnButton request={request}/>
          }
          <BackOutButton request={request}/>
        </div>
      }
    }
    if entry.kind is :job {
      <div class="row actions">
        if not day.now.is_over(day.date, entry.span) {
          <button aria-label="Ask for a hand with {entry.title}" on.click={@is_posting = true}>
            <Icon name={icons.hand}/>"Ask for a hand"
          </button>
        }
        if can_report(entry, day.date, day.now) {
          <button aria-label="Report the end of {entry.title}" on.click={@is_reporting = true}>
            <Icon name={icons.clock}/>"Report the end"
          </button>
        }
      </div>
    }
  </div>
  if @is_reporting {
    <ReportDialog job={entry} day={day.itinerary.entries} on.close={@is_reporting = false}/>
  }
  if @is_posting {
    <PostDialog
      job={entry}
      minutes_gone={day.now.minutes_gone(day.date)}
      on.close={@is_posting = false}
    />
  }
}

view StayOnButton(request: Summary) {
  live shown = LiftEnd { id: request.id, minute: request.span.end }

  // allow(unchecked-edit): A press counts for the end that's shown, even if it has just changed.
  <button on.click={await Server.long_lifts.stay_on(Seen.of(@shown))}>
    <Icon name={icons.clock}/>"Stay 10 more minutes"
  </button>
}

view BackOutButton(request: Summary) {
  var is_asking = false

  <button aria-label="Back out of {request.load}" on.click={@is_asking = true}>
    "I can't make it"
  </button>
  if @is_asking {
    <DeclineDialog request={request} on.close={@is_asking = false}/>
  }
}
