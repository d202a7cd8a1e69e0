// Whether a lift fits into a colleague's day, and what it costs in driving. Nothing here reads the
// store or the clock. matching_spec.stet says, in its own terms, what the answers have to be.
import ../share/clock { Minute, Span }
import ./matching_spec { day_of }
import ./travel { DriveMinutes, Place, Travel }

// A lift is help that has been accepted, and a visit is the part of one that was cut short.
pub type StopKind = job | lift | visit(revision: Int)

// An appointment. Its id is the job's, or else the request's.
pub data Stop { id: Text, kind: StopKind = :job, span: Span, place: Place }

pub data Duty { base_id: Text, hours: Span }

// `duty` is none on a day off. The stops may be in any order.
pub data Workday { technician_id: Text, duty: Duty?, stops: List<Stop> }

// `minutes_gone` is how much of the lift's day is already over. Nobody can set out before then.
pub data Lift { span: Span, place: Place, minutes_gone: Int = 0 }

// One end of a gap: where the helper comes from and when they're free, or where they're due next.
pub data GapEnd { place: Place, minute: Minute, is_base: Bool }

// `direct` is the drive that they'd have made anyway. It's 0 if they have nowhere else to go that
// day, or if that drive isn't on the chart.
pub data Detour {
  from: GapEnd,
  to: GapEnd,
  there: DriveMinutes,
  onward: DriveMinutes,
  direct: DriveMinutes,
}

pub fn Detour.extra(self) -> Int {
  claim result == matching_spec.extra_driving(self)

  max(0, @there + @onward - @direct)
}

pub type Obstacle =
  | off_duty
  | busy
  | unknown_drive
  | arrives_late(minutes: Int)
  | late_for_next(minutes: Int)

pub type Fit = fits(Detour) | blocked(Obstacle)

pub fn fit(day: Workday, lift: Lift, travel: Travel) -> Fit {
  claim matching_spec.is_right_answer(result, day_of(day), lift, travel)

  // Someone who sets out as late as they can leaves no job early, and gets to the next in time.
  claim if result is :fits(detour) {
    lift.span.start - detour.there >= max(detour.from.minute, lift.minutes_gone)
      and lift.span.end + detour.onward <= detour.to.minute
  }

  // Whatever the drives are, nobody is sent to a lift during an appointment, or one that has begun.
  claim if result is :fits(_) {
    lift.span.start >= lift.minutes_gone
      and every stop in day.stops { matching_spec.are_apart(stop.span, lift.span) }
  }

  duty = day.duty else return :blocked(:off_duty)
  if not duty.hours.covers(lift.span) { return :blocked(:off_duty) }
  if day.stops.any(stop => stop.span.overlaps(lift.span)) { return :blocked(:busy) }

  (from, to) = (gap_start(day.stops, duty, lift.span), gap_end(day.stops, duty, lift.span))
  there = travel.drive(from.place, lift.place) else return :blocked(:unknown_drive)
  onward = travel.drive(lift.place, to.place) else return :blocked(:unknown_drive)

  arrival = max(from.minute, lift.minutes_gone) + there
  if arrival > lift.span.start { return :blocked(:arrives_late(arrival - lift.span.start)) }
  next_arrival = lift.span.end + onward
  if next_arrival > to.minute { return :blocked(:late_for_next(next_arrival - to.minute)) }

  is_idle = from.is_base and to.is_base
  direct = if is_idle { 0 } else { travel.drive(from.place, to.place) else 0 }
  :fits(Detour { from, to, there, onward, direct })
}

fn gap_start(stops: [Stop], duty: Duty, span: Span) -> GapEnd {
  earlier = stops.filter(stop => stop.span.end <= span.start)
  previous = earlier.max_by(stop => stop.span.end) else return GapEnd {
    place: Place { district_id: duty.base_id },
    minute: duty.hours.start,
    is_base: true,
  }

  GapEnd { place: previous.place, minute: previous.span.end, is_base: false }
}

fn gap_end(stops: [Stop], duty: Duty, span: Span) -> GapEnd {
  later = stops.filter(stop => stop.span.start >= span.end)
  next = later.min_by(stop => stop.span.start) else return GapEnd {
    place: Place { district_id: duty.base_id },
    minute: duty.hours.end,
    is_base: true,
  }

  GapEnd { place: next.place, minute: next.span.start, is_base: false }
}

pub data Match { technician_id: Text, detour: Detour }

// Lists everyone who fits, with the least extra driving first. Ties go to the nearest, and then
// keep the order of `days`.
pub fn rank(days: [Workday], lift: Lift, travel: Travel) -> List<Match> {
  claim is_permutation(result, days.filter_map(day => match_for(day, lift, travel)))
  claim every i in 1..result.size {
    matching_spec.extra_driving(result[i - 1].detour)
      <= matching_spec.extra_driving(result[i].detour)
  }

  var matches = days.filter_map(day => match_for(day, lift, travel))
  matches.sort_by(found => (found.detour.extra(), found.detour.there))
  matches
}

fn match_for(day: Workday, lift: Lift, travel: Travel) -> Match? {
  claim (result is not none) == (fit(day, lift, travel) is :fits(_))
  claim if result is some(found) {
    found.technician_id == day.technician_id and fit(day, lift, travel) == :fits(found.detour)
  }

  :fits(detour) = fit(day, lift, travel) else return none
  Match { technician_id: day.technician_id, detour }
}
