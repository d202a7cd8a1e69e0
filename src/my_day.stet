// A technician's own day.
import time { Date }
import server/backend { Now, User }
import ../share/clock { Reading }
import ./access
import ./itinerary { Itinerary }
import ./state { State }
import ./summary { Summary }

// `requests` has those that they've made for that date, and those that they're helping with.
pub data MyDay { date: Date, now: Reading, itinerary: Itinerary, requests: List<Summary> }

// A date of none means today.
export query show(user: User, db: State, now: Now, day: Date?) -> MyDay {
  claim succeeds and result.itinerary.technician_id == user.id
  claim succeeds and every shown in result.requests {
    db.requests.row(shown.id) is some(saved)
      and (saved.need.requester_id == user.id or saved.status == :accepted(user.id))
  }

  (viewer, reading) = (access.viewer(user), db.clock(now))
  date = day else reading.date
  requests = summary.of_each(db, access.requests_on(db, viewer, date), reading)
  MyDay { date, now: reading, itinerary: itinerary.of(db, viewer, viewer.id, date), requests }
}

export query is_on_crew(user: User, db: State) -> Bool { db.shifts.has(user.id) }
