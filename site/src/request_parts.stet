// Small views of a request, which several screens use.
import icons { Icon }
import ../../share/clock
import ../../src/summary { Stage, Summary, Trip }

pub fn stage_text(request: Summary) -> Text {
  match request.stage {
    :needs_helper => "Needs a helper"
    :waiting => "Waiting for {request.helper}"
    :no_longer_fits => "No longer fits {request.helper}"
    :covered => "{request.helper} is coming"
    :done => "{request.helper} helped"
    :cut_short => "Cut short"
    :missed => "Nobody came"
    :canceled => "Canceled"
  }
}

// The class that colors whatever shows a request.
pub table tone(stage: Stage) -> Literal {
  :needs_helper or :no_longer_fits   => "danger"
  :waiting                           => "warning"
  :covered or :done                  => "success"
  :cut_short or :missed or :canceled => "muted"
}

pub view StageBadge(request: Summary) {
  <span class="badge stage {tone(request.stage)}">{stage_text(request)}</span>
}

// A row that leads to the request's own screen.
pub view RequestLink(request: Summary) {
  <a class="request-link" href="/requests/{request.id}" aria-label="Open {request.load}">
    <span><strong>{request.load}</strong><small class="muted">{request.span.text()}</small></span>
    <StageBadge request={request}/>
    <Icon name={icons.chevron_right}/>
  </a>
}

pub view ExtraDriving(trip: Trip) {
  <p class="extra">
    <strong>"+{trip.extra} min"</strong><small class="muted">"extra driving"</small>
  </p>
}

// Draws a helper's way from their last stop, by the lift, to their next.
pub view TripLine(trip: Trip, district: Str) {
  <div class="trip">
    <p class="place">
      <strong>{trip.from}</strong>
      <small>
        if trip.is_from_same_job {
          "already there"
        } else {
          "leave by {clock.time_text(trip.leave_by)}"
        }
      </small>
    </p>
    <p class="leg">
      if trip.is_from_same_job { "no drive" } else { "{trip.there} min" }
    </p>
    <p class="place lift">
      <strong><Icon name={icons.handshake}/>{district}</strong><small>"the lift"</small>
    </p>
    <p class="leg">
      if trip.is_to_same_job { "no drive" } else { "{trip.onward} min" }
    </p>
    <p class="place">
      <strong>{trip.to}</strong>
      <small>
        if trip.ends_at_base { "back to base" } else { "{spare_text(trip.spare_after)}" }
      </small>
    </p>
  </div>
}

fn spare_text(minutes: Int) -> Text {
  if minutes == 0 { "just in time" } else { "{clock.length_text(minutes)} to spare" }
}
