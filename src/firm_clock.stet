// The time zone that the schedule's times are in.
import calls { Edit }
import tzdata
import server/backend { Staff }
import ./state { State }

export query zone(_: Staff, db: State) -> Text { db.zone }

export mutation set_zone(_: Staff, edit db: State, change: Edit<Text>) -> Text {
  name = change.over(db.zone)
  if tzdata.load(name) is none {
    fail calls.invalid("Choose a time zone such as America/Chicago.")
  }

  db.zone = name
  name
}

export query zone_names(_: Staff) -> List<Text> { tzdata.names() }
