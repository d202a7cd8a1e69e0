// The brief's rule for a helper, stated apart from the code that matching.stet runs. This is never
// built. It shares nothing with that code but its types and the chart of drive times.
import ../share/clock { Span }
import ./matching { Detour, Duty, Fit, GapEnd, Lift, Obstacle, Stop, Workday }
import ./travel { Place, Travel }

// A Workday as a proof has it, with no limit on its size.
pub spec data Day { duty: Duty?, stops: List<Stop> }

pub spec fn day_of(workday: Workday) -> Day { Day { duty: workday.duty, stops: workday.stops } }

// Two stops that overlap could each be called the previous one, so only a day without such a clash
// has just one right answer.
pub spec fn is_right_answer(answer: Fit, day: Day, lift: Lift, travel: Travel) -> Bool {
  match answer {
    :fits(detour) => can_help(day, lift, travel) and is_true_to_day(detour, day, lift, travel)
    :blocked(obstacle) => is_true_reason(obstacle, day, lift, travel)
      and not (has_no_clash(day.stops) and can_help(day, lift, travel))
  }
}

// A helper has to arrive from the previous job, stay the whole time, and reach the next on
// schedule.
pub spec fn can_help(day: Day, lift: Lift, travel: Travel) -> Bool {
  day.duty is some(duty)
    and can_stay(day.stops, duty, lift)
    and can_arrive(day.stops, duty, lift, travel)
    and can_go_on(day.stops, duty, lift, travel)
}

spec fn can_stay(stops: [Stop], duty: Duty, lift: Lift) -> Bool {
  duty.hours.start <= lift.span.start
    and lift.span.end <= duty.hours.end
    and every stop in stops { are_apart(stop.span, lift.span) }
}

spec fn can_arrive(stops: [Stop], duty: Duty, lift: Lift, travel: Travel) -> Bool {
  if is_first(stops, lift) {
    arrives(base(duty), duty.hours.start, lift, travel)
  } else {
    any stop in stops {
      is_previous(stop, stops, lift) and arrives(stop.place, stop.span.end, lift, travel)
    }
  }
}

spec fn can_go_on(stops: [Stop], duty: Duty, lift: Lift, travel: Travel) -> Bool {
  if is_last(stops, lift) {
    reaches(base(duty), duty.hours.end, lift, travel)
  } else {
    any stop in stops {
      is_next(stop, stops, lift) and reaches(stop.place, stop.span.start, lift, travel)
    }
  }
}

spec fn arrives(from: Place, free_at: Int, lift: Lift, travel: Travel) -> Bool {
  drive_time(from, lift.place, travel) is some(drive)
    and lift.span.start - drive >= free_at
    and lift.span.start - drive >= lift.minutes_gone
}

spec fn reaches(to: Place, due_at: Int, lift: Lift, travel: Travel) -> Bool {
  drive_time(lift.place, to, travel) is some(drive) and due_at - drive >= lift.span.end
}

// There's no drive between two stops at the same job. Any other move takes the chart's time, even
// within a district.
pub spec fn drive_time(from: Place, to: Place, travel: Travel) -> Int? {
  if are_at_same_job(from, to) { return 0 }
  travel.between(from.district_id, to.district_id)
}

pub spec fn are_at_same_job(from: Place, to: Place) -> Bool {
  from.job_id is some(id) and to.job_id == id and to.district_id == from.district_id
}

spec fn base(duty: Duty) -> Place { Place { district_id: duty.base_id, job_id: none } }

// ## The detour that's reported

// The detour runs between the lift's real neighbors, with their real times and drives.
pub spec fn is_true_to_day(detour: Detour, day: Day, lift: Lift, travel: Travel) -> Bool {
  day.duty is some(duty)
    and comes_from(detour.from, day.stops, duty, lift)
    and goes_to(detour.to, day.stops, duty, lift)
    and drive_time(detour.from.place, lift.place, travel) == some(detour.there)
    and drive_time(lift.place, detour.to.place, travel) == some(detour.onward)
    and detour.direct == drive_saved(detour, day.stops, lift, travel)
}

// The drive that they'd have made without the lift. Someone with nothing booked would make none.
spec fn drive_saved(detour: Detour, stops: [Stop], lift: Lift, travel: Travel) -> Int {
  if is_first(stops, lift) and is_last(stops, lift) { return 0 }
  drive_time(detour.from.place, detour.to.place, travel) else 0
}

spec fn comes_from(from: GapEnd, stops: [Stop], duty: Duty, lift: Lift) -> Bool {
  if is_first(stops, lift) {
    from.is_base and from.place == base(duty) and from.minute == duty.hours.start
  } else {
    not from.is_base and any stop in stops {
      is_previous(stop, stops, lift) and from.place == stop.place and from.minute == stop.span.end
    }
  }
}

spec fn goes_to(to: GapEnd, stops: [Stop], duty: Duty, lift: Lift) -> Bool {
  if is_last(stops, lift) {
    to.is_base and to.place == base(duty) and to.minute == duty.hours.end
  } else {
    not to.is_base and any stop in stops {
      is_next(stop, stops, lift) and to.place == stop.place and to.minute == stop.span.start
    }
  }
}

pub spec fn extra_driving(detour: Detour) -> Int {
  with_lift = detour.there + detour.onward
  if with_lift > detour.direct { with_lift - detour.direct } else { 0 }
}

// ## The reason that's given

// The obstacle is really there, and any minutes in it are just how late they'd be.
pub spec fn is_true_reason(obstacle: Obstacle, day: Day, lift: Lift, travel: Travel) -> Bool {
  duty = day.duty else return obstacle is :off_duty
  match obstacle {
    :off_duty => lift.span.start < duty.hours.start or lift.span.end > duty.hours.end
    :busy => any stop in day.stops { not are_apart(stop.span, lift.span) }
    :unknown_drive => any end: GapEnd {
      (comes_from(end, day.stops, duty, lift) and drive_time(end.place, lift.place, travel) is none)
        or (goes_to(end, day.stops, duty, lift)
          and drive_time(lift.place, end.place, travel) is none)
    }
    :arrives_late(minutes) => minutes > 0 and any from: GapEnd {
      comes_from(from, day.stops, duty, lift)
        and drive_time(from.place, lift.place, travel) is some(drive)
        and lift.span.start + minutes - drive == max(from.minute, lift.minutes_gone)
    }
    :late_for_next(minutes) => minutes > 0 and any to: GapEnd {
      goes_to(to, day.stops, duty, lift)
        and drive_time(lift.place, to.place, travel) is some(drive)
        and to.minute + minutes - drive == lift.span.end
    }
  }
}

// ## The order of a day

pub spec fn are_apart(a: Span, b: Span) -> Bool { a.end <= b.start or b.end <= a.start }

pub spec fn has_no_clash(stops: [Stop]) -> Bool {
  every a in stops {
    every b in stops { a == b or are_apart(a.span, b.span) }
  }
}

spec fn is_first(stops: [Stop], lift: Lift) -> Bool {
  every stop in stops { stop.span.end > lift.span.start }
}

spec fn is_last(stops: [Stop], lift: Lift) -> Bool {
  every stop in stops { stop.span.start < lift.span.end }
}

spec fn is_previous(stop: Stop, stops: [Stop], lift: Lift) -> Bool {
  stop.span.end <= lift.span.start and every other in stops {
    other.span.end <= stop.span.end or other.span.end > lift.span.start
  }
}

spec fn is_next(stop: Stop, stops: [Stop], lift: Lift) -> Bool {
  stop.span.start >= lift.span.end and every other in stops {
    other.span.start >= stop.span.start or other.span.start < lift.span.end
  }
}

// ## What follows from the rule

// Only which stops a day has matters, and not their order.
pub proof fn order_makes_no_difference(answer: Fit, a: Day, b: Day, lift: Lift, travel: Travel) {
  require a.duty == b.duty and every stop: Stop { a.stops.has(stop) == b.stops.has(stop) }
  claim can_help(a, lift, travel) == can_help(b, lift, travel)
  claim is_right_answer(answer, a, lift, travel) == is_right_answer(answer, b, lift, travel)
}

// A helper who takes on a lift that fits can still make one that they already had.
pub proof fn one_lift_leaves_time_for_another(
  had: Stop,
  taken: Stop,
  around_had: Day,
  around_taken: Day,
  with_both: Day,
  minutes_gone: Int,
  travel: Travel,
) {
  require around_had.duty == around_taken.duty and around_had.duty == with_both.duty
  require every stop: Stop {
    around_taken.stops.has(stop) == (around_had.stops.has(stop) or stop == had)
  }

  require every stop: Stop {
    with_both.stops.has(stop) == (around_had.stops.has(stop) or stop == taken)
  }

  require can_help(around_had, Lift { span: had.span, place: had.place }, travel)
  require can_help(
    around_taken,
    Lift { span: taken.span, place: taken.place, minutes_gone },
    travel,
  )
  claim can_help(with_both, Lift { span: had.span, place: had.place }, travel)

  lift = Lift { span: had.span, place: had.place }
  duty = with_both.duty else return
  prove around_taken.stops.has(had) and with_both.stops.has(taken)
  prove can_stay(with_both.stops, duty, lift)
  prove can_arrive(with_both.stops, duty, lift, travel)
  prove can_go_on(with_both.stops, duty, lift, travel)
}

// So can a helper whose lift has grown, if it still fits.
pub proof fn longer_lift_leaves_time_for_another(
  other: Stop,
  short: Stop,
  long: Stop,
  with_short: Day,
  around_long: Day,
  with_long: Day,
  travel: Travel,
) {
  require with_short.duty == around_long.duty and with_short.duty == with_long.duty
  require long.place == short.place
    and long.span.start == short.span.start
    and long.span.end > short.span.end
  require with_short.stops.has(short)
  require every stop: Stop {
    around_long.stops.has(stop) == ((with_short.stops.has(stop) and stop != short) or stop == other)
  }

  require every stop: Stop {
    with_long.stops.has(stop) == ((with_short.stops.has(stop) and stop != short) or stop == long)
  }

  require can_help(with_short, Lift { span: other.span, place: other.place }, travel)
  require can_help(around_long, Lift { span: long.span, place: long.place }, travel)
  claim can_help(with_long, Lift { span: other.span, place: other.place }, travel)

  lift = Lift { span: other.span, place: other.place }
  duty = with_long.duty else return
  prove around_long.stops.has(other) and with_long.stops.has(long)
  prove can_stay(with_long.stops, duty, lift)
  prove can_arrive(with_long.stops, duty, lift, travel)
  prove can_go_on(with_long.stops, duty, lift, travel)
}

// The drives to a district that the helper doesn't visit make no difference.
pub proof fn other_drives_make_no_difference(
  day: Day,
  lift: Lift,
  a: Travel,
  b: Travel,
  unvisited: Text,
) {
  require lift.place.district_id != unvisited and day.duty?.base_id != unvisited
  require every stop in day.stops { stop.place.district_id != unvisited }
  require every pair: (Text, Text) {
    pair.0 == unvisited or pair.1 == unvisited or a.minutes.row(pair) == b.minutes.row(pair)
  }

  claim can_help(day, lift, a) == can_help(day, lift, b)
}
