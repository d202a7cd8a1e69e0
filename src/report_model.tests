// A slow model of a report, written from "Reporting a job's end" in NOTES.md. It works from what
// the board shows, and shares no code with the server.
import ./board { Board }
import ./drives { ChartRow }
import ./itinerary { Entry, Itinerary }
import ./summary { Summary }

// An appointment or a request, with its minutes. `site` is the id of the job that it's at.
pub data Slot { id: Text, start: Int, end: Int, district: Text, site: Text }

// The technician's jobs, their standing requests and the lifts that they're giving.
pub data Plan { jobs: List<Slot>, requests: List<Slot>, lifts: List<Slot> }

fn lane_of(shown: Board, job_id: Str) -> Itinerary {
  copy (shown.lanes.first_where(lane => lane.entries.any(it => it.id == job_id)) else never)
}

fn slot_of(shown: Board, entry: Entry) -> Slot {
  site = copy shown.requests.first_where(it => it.id == entry.id)?.job_id else entry.id
  Slot {
    id: entry.id,
    start: entry.span.start,
    end: entry.span.end,
    district: entry.district,
    site,
  }
}

// The plan of whoever has that job.
pub fn plan_on(shown: Board, job_id: Str) -> Plan {
  lane = lane_of(shown, job_id)
  requests = shown.requests.filter(it => it.requester == lane.name).map(it => Slot {
    id: it.id,
    start: it.span.start,
    end: it.span.end,
    district: it.district,
    site: it.job_id,
  })

  Plan {
    jobs: lane.entries.filter(it => it.kind is :job).map(it => slot_of(shown, it)),
    requests: requests.sorted_by(it => it.id[..]),
    lifts: lane.entries
      .filter(it => it.kind is :lift)
      .map(it => slot_of(shown, it))
      .sorted_by(it => it.id[..]),
  }
}

// What a report of that end should leave, or none if it should be refused. `helped` has the request
// behind each lift on the board, even one that was cut short and canceled.
pub fn plan_after(
  shown: Board,
  helped: [Summary],
  chart: [ChartRow],
  job_id: Str,
  end: Int,
) -> Plan? {
  was = plan_on(shown, job_id)
  at = was.jobs.find_where(it => it.id == job_id) else never
  if is_refused(shown, helped, was.jobs[at], was.jobs[at + 1..], end) { return none }

  var jobs = copy was.jobs
  jobs[at].end = end
  for i in at + 1..jobs.size {
    if jobs[i - 1].end <= was.jobs[i - 1].end { break }
    while jobs[i].start < jobs[i - 1].end + (drive(chart, jobs[i - 1], jobs[i]) else 0) {
      jobs[i].start += 1
      jobs[i].end += 1
    }
  }

  if jobs.any(job => job.end >= 24 * 60) { return none }
  requests = was.requests.filter_map(request => {
    i = jobs.find_where(it => it.id == request.site) else never
    if jobs[i].start <= request.start and request.end <= jobs[i].end { return some(copy request) }
    if i == at { return none }
    delay = jobs[i].start - was.jobs[i].start
    some(Slot { ..request, start: request.start + delay, end: request.end + delay })
  })

  lifts = lifts_kept(shown, chart, job_id, jobs, was.lifts)
  Plan { jobs, requests, lifts }
}

fn is_refused(shown: Board, helped: [Summary], job: Slot, later: [Slot], end: Int) -> Bool {
  (lane, now) = (lane_of(shown, job.id), shown.now.minute)
  gives_help =
    lane.entries.any(entry => entry.kind is not :job and job.end <= entry.span.start < now)
  gets_help = shown.lanes.flat_map(other => other.entries).any(entry => {
    request = helped.first_where(it => it.id == entry.id) else return false
    is_later = later.any(other => other.id == request.job_id)
      or (request.job_id != job.id and entry.span.start >= job.end)
    request.requester == lane.name and is_later and entry.span.start < now
  })

  shown.date != shown.now.date
    or job.start >= now
    or end < now
    or later.any(other => other.end <= now)
    or gives_help
    or gets_help
}

fn lifts_kept(
  shown: Board,
  chart: [ChartRow],
  job_id: Str,
  jobs: [Slot],
  lifts: [Slot],
) -> List<Slot> {
  lane = lane_of(shown, job_id)
  var kept = lifts.filter(lift => jobs.all(job => job.end <= lift.start or lift.end <= job.start))
  loop {
    // A lift that's still to come is after the job that was reported, so that's never the first
    // stop.
    (base, hours) = (lane.base else return kept, lane.hours else return kept)
    home = Slot { id: "", start: hours.end, end: hours.end, district: base, site: "" }
    route = (jobs + kept).sorted_by(it => it.start) + [home]
    stranded = kept.find_where(lift => {
      i = route.find(lift) else never
      lift.start >= shown.now.minute
        and not (is_in_time(chart, route[i - 1], lift) and is_in_time(chart, lift, route[i + 1]))
    })

    _ = kept.remove(stranded else return kept)
  }
}

fn is_in_time(chart: [ChartRow], from: Slot, to: Slot) -> Bool {
  drive(chart, from, to) is some(minutes) and from.end + minutes <= to.start
}

fn drive(chart: [ChartRow], from: Slot, to: Slot) -> Int? {
  if from.site == to.site { return 0 }
  row = chart.first_where(it => it.name == from.district) else never
  row.minutes[chart.find_where(it => it.name == to.district) else never]
}
