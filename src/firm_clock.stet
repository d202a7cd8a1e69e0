// The firm's clock: the time zone that the schedule's times are in, and the days that have passed.
import calls { Edit }
import time { Date }
import tzdata
import server/backend { Staff }
import ../share/clock { Reading }
import ./state { State }

pub fn check_not_past(date: Date, now: Reading) {
  if date < now.date {
    fail calls.invalid("That day has passed, so it can't be changed.")
  }
}

export query zone(_: Staff, db: State) -> Text { db.zone }

export mutation set_zone(_: Staff, edit db: State, change: Edit<Text>) -> Text {
  name = change.over(db.zone)
  if tzdata.load(name) is none {
    fail calls.invalid("Choose a time zone such as America/Chicago.")
  }

  db.zone = name
  name
}

export query zone_names(_: Staff) -> List<Text> { tzdata.names() }
