// The record of a working day that the reports are made from. Nothing here changes what happens.
import time { Date }
import ./delay { Delay }
import ./fleet { Census, Fleet, Hold }
import ./help_desk { Fault, HelpDesk }
import ./office { Department, Losses, Office }
import ./pause { Pause }

// What happened in a working day. Its counts are from closing time, before the night's fixes.
pub data Day {
  date: Date,
  is_pilot: Bool = false,  // Whether its moves belong to the pilot, and not to a wave.
  is_rush: Bool = false,  // Whether the plan was rushing, even if nothing moved.
  pause: Pause?,  // This is none unless the pause held back moves that the plan wanted.
  holds: List<Hold>,  // Why else none of the moves that it wanted could start.
  is_limited_by_counters: Bool,  // Whether one more desktop could have moved but for its counters.
  census: Census,
  backlog: Int,
  rollbacks: Int,
  minutes_lost: Int,
  short_counters: List<Text>,  // The departments with too few usable desktops for their counters.
  discovered: List<Fault>,
  fixed: List<Fault>,
  departments: List<Day> = [],  // The same day for each department that's followed, by itself.
}

// How the day's moves went.
pub data Morning {
  date: Date,
  is_pilot: Bool,
  is_rush: Bool,
  moves: Int,
  delays: List<Delay>,
  own_delays: List<Delay?>,  // One for each department that's followed.
}

// How things stood at closing time.
pub data Closing {
  census: Census,
  backlog: Int,
  short_counters: List<Text>,
  own_censuses: List<Census>,  // One for each department that's followed.
}

pub inline fn Closing.new(fleets: [Fleet], desk: HelpDesk, followed: [Size]) -> Closing {
  claim result.census.total() == fleets.sum(fleet => Int(fleet.department.desktops))
  claim result.census.moving == fleets.sum(fleet => fleet.count(:moving))
  claim result.census.slowed == fleets.sum(fleet => fleet.count(:slowed))
  claim result.census.blocked == fleets.sum(fleet => fleet.count(:blocked))
  claim every fleet in fleets { fleet.count(:blocked) <= result.census.blocked }
  claim result.short_counters.is_empty()
    == every fleet in fleets { fleet.usable() >= fleet.department.counters }

  claim result.own_censuses.size == followed.size
  claim if follows_all(followed, fleets.size) { is_sum_of(result.census, result.own_censuses) }

  var census = Census {}, short_counters = List<Text>()
  for fleet in fleets {
    own = fleet.census()
    census = census.plus(own)
    if is_short(fleet.department, own) { short_counters.push(fleet.department.name) }
  }

  own_censuses = followed.map(each => fleets[each].census())
  proof if follows_all(followed, fleets.size) { censuses_add_up(own_censuses, fleets) }
  Closing { census, backlog: desk.backlog(), short_counters, own_censuses }
}

// Whether the department has too few usable desktops for its counters.
fn is_short(department: Department, census: Census) -> Bool {
  department.desktops - census.moving - census.blocked < department.counters
}

// `rollbacks` has a count for each of the office's departments, followed or not.
pub inline fn Day.new(
  office: Office,
  followed: [Size],
  morning: Morning,
  rollbacks: [Int],
  take discovered: List<Fault>,
  take closing: Closing,
  take fixed: List<Fault>,
) -> Day {
  require closing.own_censuses.size == followed.size

  // The departments' moves, rollbacks and minutes lost add up to the office's.
  claim if follows_all(followed, rollbacks.size)
      and is_sum_of(closing.census, closing.own_censuses) {
    result.departments.sum(own => own.census.moving) == result.census.moving
      and result.departments.sum(own => own.rollbacks) == result.rollbacks
      and result.departments.sum(own => own.minutes_lost) == result.minutes_lost
  }

  Closing { census, backlog, short_counters, own_censuses } = take closing
  var day = Day {
    date: morning.date,
    is_pilot: morning.is_pilot,
    is_rush: morning.is_rush,
    pause: delay.pause_in(morning.delays),
    holds: delay.holds_in(morning.delays),
    is_limited_by_counters: morning.delays.has(:counters),
    census,
    backlog,
    rollbacks: rollbacks.sum(),
    minutes_lost: time_lost(census, office.staff_minutes_lost),
    short_counters,
    discovered,
    fixed,
  }

  day.departments = List.filled_by(followed.size, i => {
    each = followed[i]
    day.for_department(office, each, morning.own_delays[i], own_censuses[i], rollbacks[each])
  })

  proof if follows_all(followed, rollbacks.size) {
    shares_add_up(day.departments, own_censuses, rollbacks, office.staff_minutes_lost)
  }

  day
}

fn Day.for_department(
  self,
  office: Office,
  index: Size,
  delay: Delay?,
  census: Census,
  rollbacks: Int,
) -> Day {
  department = office.departments[index]
  Day {
    date: @date,
    is_pilot: @is_pilot,
    is_rush: @is_rush,
    pause: if delay is some(:paused(reason)) { reason } else { none },
    holds: if delay is some(:held(reason)) { [reason] } else { [] },
    is_limited_by_counters: delay == :counters,
    census,
    backlog: census.slowed + census.blocked,  // Each of those desktops has one ticket.
    rollbacks,
    minutes_lost: time_lost(census, office.staff_minutes_lost),
    short_counters: if is_short(department, census) { [department.name] } else { [] },
    discovered: @discovered.filter(fault => fault.affects(department)),
    fixed: @fixed.filter(fault => fault.affects(department)),
  }
}

fn time_lost(census: Census, losses: Losses) -> Int {
  census.moving * losses.moving + census.slowed * losses.slowed + census.blocked * losses.blocked
}

pub spec fn follows_all(followed: [Size], departments: Int) -> Bool {
  followed.size == departments and every i, each in followed { each == i }
}

// This covers the states that lose time.
spec fn is_sum_of(whole: Census, parts: [Census]) -> Bool {
  parts.sum(each => each.moving) == whole.moving
    and parts.sum(each => each.slowed) == whole.slowed
    and parts.sum(each => each.blocked) == whole.blocked
}

proof fn censuses_add_up(censuses: [Census], fleets: [Fleet]) {
  require censuses.size == fleets.size
  require every i, each in censuses {
    each.moving == fleets[i].count(:moving)
      and each.slowed == fleets[i].count(:slowed)
      and each.blocked == fleets[i].count(:blocked)
  }

  claim censuses.sum(each => each.moving) == fleets.sum(fleet => fleet.count(:moving))
  claim censuses.sum(each => each.slowed) == fleets.sum(fleet => fleet.count(:slowed))
  claim censuses.sum(each => each.blocked) == fleets.sum(fleet => fleet.count(:blocked))

  if fleets.size > 0 {
    censuses_add_up(censuses[..fleets.size - 1], fleets[..fleets.size - 1])
  }
}

proof fn shares_add_up(days: [Day], censuses: [Census], rollbacks: [Int], losses: Losses) {
  require days.size == censuses.size, days.size == rollbacks.size
  require every i, day in days {
    day.census == censuses[i]
      and day.rollbacks == rollbacks[i]
      and day.minutes_lost
        == day.census.moving * losses.moving
          + day.census.slowed * losses.slowed
          + day.census.blocked * losses.blocked
  }

  claim days.sum(own => own.census.moving) == censuses.sum(each => each.moving)
  claim days.sum(own => own.rollbacks) == rollbacks.sum()
  claim days.sum(own => own.minutes_lost)
    == censuses.sum(each => each.moving) * losses.moving
      + censuses.sum(each => each.slowed) * losses.slowed
      + censuses.sum(each => each.blocked) * losses.blocked

  if days.size > 0 {
    last = days.size - 1
    shares_add_up(days[..last], censuses[..last], rollbacks[..last], losses)
  }
}
