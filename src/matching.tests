import ./travel

// Mill lies on the road from Harbor to Ridge. The drive to the Island isn't on the chart.
pub fn chart() -> Travel {
  var times = Travel {}
  for (from, to, minutes) in [
    ("harbor", "harbor", 5), ("mill", "mill", 5), ("ridge", "ridge", 5),
    ("harbor", "mill", 15), ("mill", "ridge", 20), ("harbor", "ridge", 30),
  ] {
    times.minutes.put(travel.pair(from, to), minutes)
  }

  times
}

// It's at a job of its own.
pub fn stop(district_id: Str, start: Int, end: Int) -> Stop {
  Stop { id: "{start}", span: Span { start, end }, place: Place { district_id, job_id: "{start}" } }
}

// They're based in Harbor from 7 AM to 5 PM.
pub fn workday(technician_id: Str, stops: [Stop]) -> Workday {
  duty = Duty { base_id: "harbor", hours: Span { start: 420, end: 1020 } }
  Workday { technician_id, duty, stops }
}

pub fn at_mill(start: Int, end: Int, minutes_gone: Int = 0) -> Lift {
  place = Place { district_id: "mill", job_id: "furnace" }
  Lift { span: Span { start, end }, place, minutes_gone }
}

// The gap is from 10:00 in Harbor to 11:00 in Ridge, and the stops are out of order.
fn busy_day() -> Workday {
  workday("bo", [
    stop("mill", 800, 860), stop("ridge", 660, 720), stop("harbor", 540, 600),
    stop("ridge", 440, 500),
  ])
}

test "a lift that fills the gap to the minute fits, and one minute more doesn't" {
  :fits(detour) = fit(busy_day(), at_mill(615, 640), chart()) else panic("it fits")
  expect (detour.there, detour.onward, detour.direct, detour.extra()) == (15, 20, 30, 5)
  expect (detour.from.minute, detour.to.minute) == (600, 660)
  expect fit(busy_day(), at_mill(614, 640), chart()) == :blocked(:arrives_late(1))
  expect fit(busy_day(), at_mill(615, 641), chart()) == :blocked(:late_for_next(1))
  expect fit(busy_day(), at_mill(650, 661), chart()) == :blocked(:busy)
}

test "nobody sets out in the past" {
  expect fit(busy_day(), at_mill(620, 630, minutes_gone: 605), chart()) is :fits(_)
  expect fit(busy_day(), at_mill(620, 630, minutes_gone: 608), chart())
    == :blocked(:arrives_late(3))
}

test "someone with no jobs drives from their base and back, within their shift" {
  idle = workday("cy", [])
  expect fit(idle, at_mill(435, 1005), chart()) is :fits(detour) and detour.extra() == 30
  expect fit(idle, at_mill(430, 440), chart()) == :blocked(:arrives_late(5))
  expect fit(idle, at_mill(1000, 1010), chart()) == :blocked(:late_for_next(5))
  expect fit(idle, at_mill(1015, 1025), chart()) == :blocked(:off_duty)
  expect fit(Workday { ..idle, duty: none }, at_mill(600, 610), chart()) == :blocked(:off_duty)
}

test "a drive that isn't on the chart is never guessed" {
  day = workday("cy", [each(stop("island", 430, 440), stop("island", 900, 910))])
  expect fit(day, at_mill(600, 610), chart()) == :blocked(:unknown_drive)
}

test "someone who is passing ranks above someone who is nearer but has to double back" {
  days = [
    workday("idle", []),
    workday("doubles back", [stop("mill", 500, 600), stop("mill", 700, 800)]),
    workday("busy", [stop("mill", 600, 700)]),
    busy_day(),
    workday("leaving", [stop("mill", 500, 600), stop("ridge", 700, 800)]),
  ]
  var times = chart()
  times.minutes.put(travel.pair("mill", "mill"), 8)
  expect rank(days, at_mill(615, 630), times)
      .map(found => "{found.technician_id} {found.detour.extra()}")
    == ["bo 5", "doubles back 8", "leaving 8", "idle 30"]
}

test "of two who drive the same extra, the nearer is first" {
  near = workday("near", [stop("mill", 500, 600)])
  expect rank([busy_day(), near], at_mill(615, 630), chart()).map(found => found.technician_id)
    == ["near", "bo"]
}

test "someone with no jobs would have stayed at their base, so the whole round trip is extra" {
  days = [workday("idle", []), workday("bo", [stop("harbor", 500, 600)])]
  expect rank(days, at_mill(615, 630), chart())
      .map(found => "{found.technician_id} {found.detour.extra()}")
    == ["bo 25", "idle 30"]
}

type District = harbor | mill | ridge
type Drive = Int where 0 <= it <= 30

// Each district has two jobs, so that a day often stays at one, and often goes next door.
data Site { district: District, is_next_door: Bool }

fn Site.place(self) -> Place {
  Place { district_id: @district.name, job_id: "{@district.name} {@is_next_door}" }
}

// All the driving in a day that visits those jobs in turn, starting and ending in Harbor.
fn day_of_driving(visits: [Site], times: Travel) -> Int {
  if visits.is_empty() { return 0 }
  var total = 0, district = District.harbor
  for i, next in visits {
    if i > 0 and visits[i - 1] == next { continue }
    total += times.between(district.name, next.district.name) else never
    district = next.district
  }

  total + (times.between(district.name, "harbor") else never)
}

test "extra driving is how much the whole day's driving grows" (
  drives: [Drive; 9],
  morning: [Site?; 2],
  site: Site,
  afternoon: [Site?; 2],
) {
  var times = Travel {}
  for from in District.all {
    for to in District.all {
      times.minutes.put(travel.pair(from.name, to.name), drives[Int(from) * 3 + Int(to)])
    }
  }

  (earlier, later) = (morning.filter_map(it => it), afternoon.filter_map(it => it))
  var stops = List<Stop>()
  for (first_start, visits) in [(480, copy earlier), (780, copy later)] {
    for i, visit in visits {
      start = first_start + i * 60
      stops.push(Stop {
        id: "{start}",
        span: Span { start, end: start + 20 },
        place: visit.place(),
      })
    }
  }

  lift = Lift { span: Span { start: 660, end: 675 }, place: site.place() }
  growth = day_of_driving(earlier + [site] + later, times) - day_of_driving(earlier + later, times)
  expect fit(workday("bo", stops), lift, times) is :fits(detour)
    and detour.extra() == max(0, growth)
}
