// The dispatchers' board.
import time { Date }
import ../../src/board
import ./day_header { DayHeader }
import ./layout { Shell }
import ./timeline { Timeline }

view BoardScreen(day: Date? = none) at "/board" in Shell {
  live shown = await Server.board.show(day)

  <title>"Board"</title>
  <DayHeader path="/board" date={@shown.date} today={@shown.now.date}></DayHeader>
  if @shown.lanes.is_empty() { <FirstSteps/> } else { <Timeline board={@shown}/> }
}

view FirstSteps() {
  <div class="card stack short-form">
    <h2>"Set up your firm"</h2>
    <ol>
      <li>
        <a href="/districts">"Add your districts"</a> ", with their drive times and your time zone."
      </li>
      <li><a href="/crew">"Invite your technicians"</a> ", and give each one a shift."</li>
      <li>"Come back here to book the day's jobs."</li>
    </ol>
  </div>
}
