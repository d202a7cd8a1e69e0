// One request, where its technician or a dispatcher chooses whom to ask.
import calls
import widgets/dialog
import ../../share/clock
import ../../src/requests
import ../../src/shortlist { Shortlist }
import ../../src/summary { Summary }
import ./candidates { Candidates, OtherTimes, WhoCannot }
import ./day_header { day_name }
import ./layout { Shell }
import ./lift_form { MoveDialog }
import ./request_parts { ExtraDriving, StageBadge, TripLine }

view RequestScreen(id: Text) at "/requests/{id}" in Shell {
  live shown = await Server.shortlist.show(id)
  live request = @shown.request

  <title>{@request.load}</title>
  <header>
    <hgroup>
      <div><StageBadge request={@request}/></div>
      <h1>{@request.load}</h1>
      <p>
        "{day_name(@request.date, @shown.now.date)}, {@request.span.text()} · {@request.district} · for {@request.requester}"
      </p>
    </hgroup>
    <div class="row">
      if @request.stage is not :done | :canceled and @request.date >= @shown.now.date {
        <Decisions request={@request}/>
      }
    </div>
  </header>
  <div class="with-aside">
    <div class="stack">
      <Standing shown={@shown}/>
      if not @shown.suggestions.is_empty() {
        <OtherTimes request={@request} suggestions={@shown.suggestions}/>
      }
    </div>
    <div class="stack">
      if not @shown.unavailable.is_empty() { <WhoCannot colleagues={@shown.unavailable}/> }
      <History shown={@shown}/>
    </div>
  </div>
}

view Decisions(request: Summary) {
  live decision = calls.deciding_on(request.version)
  var is_moving = false

  action release() {
    skip if running

    detail = "The request will be open again, and their gap free."
    if await dialog.confirm("Release {request.helper}?", detail: detail, accept: "Release them") {
      await Server.requests.release(@decision.seen)
    }
  }

  action cancel() {
    skip if running

    if await dialog.confirm(
      "Cancel this request?",
      accept: "Cancel it",
      decline: "Keep it",
      is_destructive: true,
    ) {
      await Server.requests.cancel(@decision.seen)
    }
  }

  match request.stage {
    :covered => <button on.click={release()}>"Release {request.helper}"</button>
    :waiting | :no_longer_fits => <button on.click={await Server.requests.release(@decision.seen)}>
      "Stop asking"
    </button>
    else => {}
  }
  if request.stage is not :covered {
    <button on.click={@is_moving = true}>"Change the time"</button>
    if @is_moving {
      <MoveDialog request={request} on.close={@is_moving = false}/>
    }
  }
  <button class="ghost danger" on.click={cancel()}>"Cancel request"</button>
}

view Standing(shown: Shortlist) {
  live request = shown.request

  if not shown.is_for_the_crew and @request.stage is not :covered | :done | :canceled {
    <p class="alert warning off-crew">
      "{@request.requester} isn't on the crew, so nobody can be asked to help."
    </p>
  }
  match @request.stage {
    :needs_helper | :waiting | :no_longer_fits => <Candidates
      request={@request}
      candidates={shown.candidates}
      can_ask={shown.is_for_the_crew}
    />
    :covered => {
      <div class="card stack covered">
        <div class="row">
          <h2>"{@request.helper} will be there at {clock.time_text(@request.span.start)}"</h2>
          if shown.helper_trip is some(trip) { <div class="end"><ExtraDriving trip={trip}/></div> }
        </div>
        if shown.helper_trip is some(trip) { <TripLine trip={trip} district={@request.district}/> }
      </div>
    }
    :done => <p class="empty">"This lift is over. {@request.helper} was the helper."</p>
    :cut_short => <p class="empty">
      "This lift was cut short."
      for i, part in shown.worked key i { " {part.name} helped {part.span.text()}." }
    </p>
    :missed if shown.was_ever_accepted => <p class="empty">
      "This lift's time passed without a helper."
    </p>
    :missed => <p class="empty">"This lift's time passed before anyone accepted."</p>
    :canceled => <p class="empty">"This request has been canceled."</p>
  }
}

view History(shown: Shortlist) {
  <h2>"What's happened"</h2>
  <ol class="history">
    for i, line in shown.history key i {
      <li>
        <span>{line.text}</span>
        <small class="muted">
          "{day_name(line.when.date, shown.now.date)}, {clock.time_text(line.when.minute)}"
        </small>
      </li>
    }
  </ol>
}
