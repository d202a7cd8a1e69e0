// Small views of a request, which several screens use.
import icons { Icon }
import ../../share/clock
import ../../src/summary { Summary, Trip }

pub view StageBadge(request: Summary) {
  match request.stage {
    :needs_helper => <span class="badge stage danger">"Needs a helper"</span>
    :waiting => <span class="badge stage warning">"Waiting for {request.helper}"</span>
    :no_longer_fits => <span class="badge stage danger">"No longer fits {request.helper}"</span>
    :covered => <span class="badge stage success">"{request.helper} is coming"</span>
    :done => <span class="badge stage">"{request.helper} helped"</span>
    :missed => <span class="badge stage">"Nobody came"</span>
    :canceled => <span class="badge stage">"Canceled"</span>
  }
}

pub view ExtraDriving(trip: Trip) {
  <p class="extra">
    <strong>"+{trip.extra} min"</strong><small class="muted">"extra driving"</small>
  </p>
}

// Draws a helper's way from their last stop, by the lift, to their next.
pub view TripLine(trip: Trip, district: Str) {
  <div class="trip">
    <p class="place">
      <strong>{trip.from}</strong><small>"leave by {clock.time_text(trip.leave_by)}"</small>
    </p>
    <p class="leg">"{trip.there} min"</p>
    <p class="place lift">
      <strong><Icon name={icons.handshake}/>{district}</strong><small>"the lift"</small>
    </p>
    <p class="leg">"{trip.onward} min"</p>
    <p class="place">
      <strong>{trip.to}</strong>
      <small>
        if trip.ends_at_base { "back to base" } else { "{spare_text(trip.spare_after)}" }
      </small>
    </p>
  </div>
}

fn spare_text(minutes: Int) -> Text {
  if minutes == 0 { "just in time" } else { "{clock.length_text(minutes)} to spare" }
}
