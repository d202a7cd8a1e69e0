// The board's drawing of a day, which has a lane for each technician.
import avatar { Avatar }
import icons { Icon }
import ../../share/clock { Span }
import ../../src/board { Board }
import ../../src/itinerary { Entry, Itinerary }
import ../../src/summary { Summary }
import ./request_parts { stage_text, tone }

// The whole hours that are drawn. They're just enough for every shift and appointment.
data Scale { first_hour: Int, last_hour: Int }

fn scale_for(lanes: [Itinerary]) -> Scale {
  spans = lanes.filter_map(lane => lane.hours)
    + lanes.flat_map(lane => lane.entries.map(entry => entry.span))
  Scale {
    first_hour: spans.map(span => span.start / 60).min() else 8,
    last_hour: spans.map(span => span.end.ceil_div(60)).max() else 17,
  }
}

// How far along a lane a minute of the day is, in percent.
fn Scale.place(self, minute: Int) -> F64 {
  shown = minute.clamp(@first_hour * 60, @last_hour * 60)
  F64(shown - @first_hour * 60) * 100.0 / F64((@last_hour - @first_hour) * 60)
}

// `on.book` is sent a technician's id, and `on.open` a job's.
pub view Timeline(board: Board, on.book: Text, on.open: Text) {
  live scale = scale_for(board.lanes)

  <div class="timeline" role="group" aria-label="Timeline" tabindex="0">
    <div class="lanes" style.--hours="{@scale.last_hour - @scale.first_hour}">
      <div class="lane ruler" aria-hidden="true">
        <div class="who"></div>
        <div class="track">
          for hour in @scale.first_hour..@scale.last_hour { <span>{clock.hour_text(hour)}</span> }
        </div>
      </div>
      for lane in board.lanes {
        <Lane
          board={board}
          lane={lane}
          scale={@scale}
          on.book={on.book(lane.technician_id)}
          on.open={on.open(value)}
        />
      }
    </div>
  </div>
  <ul class="legend" aria-label="Legend">
    <li><i class="job-key"></i>"Job"</li>
    <li><i class="drive-key"></i>"Driving"</li>
    <li><i class="help-key"></i>"Lending a hand"</li>
    <li><i class="mark danger"></i>"Needs a helper"</li>
    <li><i class="mark warning"></i>"Awaiting an answer"</li>
    <li><i class="mark success"></i>"Covered"</li>
  </ul>
}

view Lane(board: Board, lane: Itinerary, scale: Scale, on.book, on.open: Text) {
  <div class="lane" role="group" aria-label={lane.name}>
    <div class="who person">
      <Avatar name={lane.name}/>
      <div>
        <strong>{lane.name}</strong>
        if lane.base is some(base) {
          <small class="muted" class.base={lane.hours is not none}>
            if lane.hours is none { "Off duty" } else { "From {base}" }
          </small>
        } else {
          <small class="danger">"Not on the crew"</small>
        }
      </div>
      if lane.base is not none and board.date >= board.now.date {
        <button
          class="ghost icon small end wide-only"
          aria-label="Book a job for {lane.name}"
          on.click={on.book()}
        >
          <Icon name={icons.plus}/>
        </button>
      }
    </div>
    <div class="track">
      if lane.hours is some(hours) {
        <Stretch class="on-duty" scale={scale} start={hours.start} end={hours.end}/>
      }
      for entry in lane.entries key (entry.id, entry.kind) {
        if entry.drive is some(drive) and not entry.is_from_same_job {
          <Stretch
            class="drive"
            scale={scale}
            start={entry.span.start - drive + entry.minutes_short}
            end={entry.span.start}
          />
        }
        <Stretch class="slot" scale={scale} start={entry.span.start} end={entry.span.end}>
          if entry.kind is :job {
            <JobBlock entry={entry} on.open={on.open(entry.id)}/>
          } else {
            <HelpBlock entry={entry}/>
          }
        </Stretch>
        for request in board.requests if request.job_id == entry.id {
          <Stretch class="need" scale={scale} start={request.span.start} end={request.span.end}>
            <NeedMark request={request}/>
          </Stretch>
        }
      }
      gone = board.now.minutes_gone(board.date)
      if scale.first_hour * 60 < gone < scale.last_hour * 60 {
        <Stretch class="now" scale={scale} start={gone} end={gone}/>
      }
    </div>
  </div>
}

// A box that covers that part of a lane.
view Stretch(scale: Scale, start: Int, end: Int, children: view() = view() {}, ...div) {
  <div
    style.left="{scale.place(start)}%"
    style.width="{scale.place(end) - scale.place(start)}%"
    ...
  >
    children()
  </div>
}

view JobBlock(entry: Entry, on.open) {
  live as_booked = if entry.booked is some(booked) { ". Booked for {booked.text()}" } else { "" }
  live summary = "{entry.title}, {entry.span.text()}, {entry.district}{@as_booked}"
  live warning = if entry.minutes_short > 0 {
    ". The drive here is {entry.minutes_short} min too long"
  } else {
    ""
  }

  <button
    class="plain job"
    class.tight={entry.minutes_short > 0}
    aria-label="{@summary}{@warning}"
    data-tip="{@summary}{@warning}"
    on.click={on.open()}
  >
    <strong>
      if entry.minutes_short > 0 { <Icon name={icons.triangle_alert}/> } {entry.title}
    </strong>
    <small>{entry.district}<span class="hours">" · {entry.span.text()}"</span></small>
    if entry.booked is some(booked) { <small class="booked">"Booked {booked.text()}"</small> }
  </button>
}

view HelpBlock(entry: Entry) {
  live summary = "{entry.title}, {entry.span.text()}, {entry.district}"

  <a class="help" href="/requests/{entry.id}" aria-label={@summary} data-tip={@summary}>
    <Icon name={icons.handshake}/>
  </a>
}

// Marks the minutes of a job that take two people.
view NeedMark(request: Summary) {
  live summary = "{request.load}, {request.span.text()}: {stage_text(request)}"

  <a
    class="mark {tone(request.stage)}"
    href="/requests/{request.id}"
    aria-label={@summary}
    data-tip={@summary}
  ></a>
}
