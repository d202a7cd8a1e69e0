// A technician's own day, which is the first screen.
import router
import time { Date }
import ../../src/account
import ../../src/inbox
import ../../src/my_day { MyDay }
import ./agenda { Agenda }
import ./day_header { DayHeader }
import ./inbox_cards { InboxCards }
import ./layout { Shell }

view MyDayScreen(day: Date? = none) at "/" in Shell {
  live shown = await Server.my_day.show(day)
  live mine = await Server.inbox.show()
  live is_dispatcher = await Server.account.is_dispatcher()

  // Most dispatchers have no day of their own.
  task go_to_board {
    run while @is_dispatcher and @shown.itinerary.base is none

    router.replace("/board")
  }

  <title>
    {if @mine.questions.is_empty() { "My day" } else { "({@mine.questions.size}) My day" }}
  </title>
  <div class="my-day stack">
    <InboxCards inbox={@mine}/>
    <DayHeader path="/" date={@shown.date} today={@shown.now.date}></DayHeader>
    <p class="muted shift-line">{shift_line(@shown)}</p>
    if @shown.itinerary.entries.is_empty() {
      <p class="empty">"Nothing is booked for you on this day."</p>
    } else {
      <Agenda day={@shown}/>
    }
  </div>
}

fn shift_line(day: MyDay) -> Text {
  base = day.itinerary.base else return "You don't have a shift. Your dispatcher can give you one."
  hours = day.itinerary.hours else return "You're off duty, so you won't be asked for a hand."
  "Your shift is {hours.text()}, from {base}."
}
