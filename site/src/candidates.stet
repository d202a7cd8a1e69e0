// The colleagues who could help with a request, and those who can't.
import avatar { Avatar }
import calls { Seen }
import ../../share/clock
import ../../src/matching { Obstacle }
import ../../src/requests
import ../../src/shortlist { Candidate, Suggestion, Unavailable }
import ../../src/summary { Summary }
import ./request_parts { ExtraDriving, TripLine }

pub view Candidates(request: Summary, candidates: List<Candidate>, can_ask: Bool) {
  // While someone is making up their mind, nobody else is put forward.
  live next_to_ask = if request.stage is :waiting {
    none
  } else {
    copy candidates.first_where(it => not it.said_no_to_this_time)?.id
  }

  <h2>"Who can help"</h2>
  if candidates.is_empty() {
    <p class="empty">"Nobody has a gap that fits at this time."</p>
  }
  <ol class="candidates">
    for candidate in candidates {
      <CandidateCard
        request={request}
        candidate={candidate}
        is_best={@next_to_ask == candidate.id}
        can_ask={can_ask}
      />
    }
  </ol>
}

view CandidateCard(request: Summary, candidate: Candidate, is_best: Bool, can_ask: Bool) {
  <li class="card candidate" class.best={is_best} class.asked={candidate.is_asked}>
    <div class="person">
      <Avatar name={candidate.name}/>
      <div>
        <strong class="name">{candidate.name}</strong>
        for note in notes_on(candidate) { <small class="muted note">{note}</small> }
        if not candidate.has_joined { <span class="badge warning">"Hasn't joined yet"</span> }
      </div>
    </div>
    <ExtraDriving trip={candidate.trip}/>
    if not candidate.is_asked {
      <button
        class.primary={is_best}
        aria-label="Ask {candidate.name}"
        disabled={not can_ask}
        on.click={
          // allow(unchecked-edit): A no arrives as they watch, and mustn't stop them asking the next.
          await Server.requests.ask(Seen.of(request.version), candidate.id)
        }
      >
        if request.stage is :waiting {
          "Ask instead"
        } else if candidate.said_no_to_this_time {
          "Ask again"
        } else {
          "Ask"
        }
      </button>
    }
    <div class="way"><TripLine trip={candidate.trip} district={request.district}/></div>
  </li>
}

fn notes_on(candidate: Candidate) -> List<Text> {
  var notes = List<Text>()
  if candidate.is_asked { notes.push("Asked, and hasn't answered yet") }
  if candidate.said_no_to_this_time { notes.push("Said no to this time") }
  origin = if candidate.trip.starts_at_base { "base" } else { "last stop" }
  if notes.is_empty() { notes.push("Coming from their {origin}") }
  notes
}

pub view OtherTimes(request: Summary, suggestions: List<Suggestion>) {
  <h2>"If it can be at another time"</h2>
  <ul class="list">
    for other in suggestions key other.span.start {
      <li class="other-time">
        <div>
          <strong>{other.span.text()}</strong>
          <small>"{other.name} could come, with {other.extra_minutes} min of extra driving"</small>
        </div>
        <button
          aria-label="Move to {other.span.text()}"
          on.click={await move_to(request, other.span)}
        >
          "Move to then"
        </button>
      </li>
    }
  </ul>
}

fn move_to(request: Summary, span: clock.Span) {
  // allow(unchecked-edit): The button names the new time, whatever the old one has become.
  await Server.requests.move(Seen.of(request.version), clock.time_of(span.start), span.minutes())
}

pub view WhoCannot(colleagues: List<Unavailable>) {
  <h2>"Who can't"</h2>
  <ul class="list cannot">
    for colleague in colleagues {
      <li><div>{colleague.name}<small>{explain(colleague.obstacle)}</small></div></li>
    }
  </ul>
}

fn explain(obstacle: Obstacle) -> Text {
  match obstacle {
    :off_duty => "Off duty then"
    :busy => "Has an appointment then"
    :unknown_drive => "Their drive isn't on the chart"
    :arrives_late(minutes) => "Would get there {minutes} min late"
    :late_for_next(minutes) => "Would be {minutes} min late for their next stop"
  }
}
