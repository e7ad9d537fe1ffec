// A slow, plain rollout, written from README.md and NOTES.md, for rollout.tests to compare with.
// It borrows the program's types but none of its logic, so that one slip can't change both.
import time { Date }
import ./day { Day }
import ./fleet { Census, Hold }
import ./help_desk { Fault, Seat }
import ./office { Office, Plan }
import ./pause { Pause }

// The faults that each desktop would meet on one day, if it had moved and nothing had been fixed.
pub data Luck { date: Date, hits: List<Encounter> }

// `daily_chance` is the one that the fault drew, even if that's above 1.
pub data Encounter { fault: Fault, daily_chance: F64, seat: Seat }

// Whether a desktop is slowed or blocked isn't stored, since its ticket says so.
type Desktop { seat: Seat, is_across: Bool = false, last_moved_on: Int? = none }

// A ticket, or the work on a fix if it has no seat.
type Job { fault: Fault, seat: Seat?, minutes_left: Int }

type Report { fault: Fault, reported_on: Int, released_on: Int? = none }

// Its days are numbered from 0, and only working days count.
type Model {
  office: Office,
  plan: Plan,
  desktops: List<Desktop>,
  pilot_left: List<Int>,
  wave_left: Int,
  next_wave_on: Int = 0,
  jobs: List<Job> = [],
  reports: List<Report> = [],
  pause: Pause? = none,
  is_rush: Bool = false,
  today: Int = 0,
}

// Plays every day that it's given, and never stops early.
pub fn play(office: Office, plan: Plan, luck: [Luck]) -> List<Day> {
  var desktops = List<Desktop>()
  for department, each in office.departments {
    for desktop in 0..each.desktops {
      desktops.push(Desktop { seat: Seat { department, desktop } })
    }
  }

  pilot_left = office.departments.map(each => Int(plan.pilot?.desktops.get(each.name) else 0))
  var model = Model { office, plan, desktops, pilot_left, wave_left: plan.wave_size }
  luck.map(day => model.play_day(day))
}

// The finish of a run that had this many hidden faults, given every day of its weeks.
pub fn finish(office: Office, days: [Day], faults: Int) -> Date? {
  is_across = days.map(day => day.census.waiting + day.census.rolled_back + day.census.blocked == 0)
  moves = days.map(day => day.census.moving)
  for end in office.settle_days..=days.size {
    first = end - office.settle_days
    if moves[first..end].sum() == 0 and not is_across[first..end].has(false) {
      return days[try moves[..first].find_last_where(count => count > 0)].date
    }
  }

  if not is_across[days.size - 1] or days.sum(day => day.fixed.size) < faults { return none }
  days[try moves.find_last_where(count => count > 0)].date
}

// The same for a department, whose applications had this many.
pub fn department_finish(office: Office, days: [Day], department: Size, faults: Int) -> Date? {
  finish(office, days.map(day => day.departments[department]), faults)
}

fn Model.play_day(edit self, luck: Luck) -> Day {
  date = luck.date
  @is_rush = @plan.rush_from is some(first) and not (date < first)
  is_pilot = @pilot_left.sum() > 0 and not @is_rush
  @pause = @pause_reason()
  due = @order()
    .filter(department => @quota(department) > 0 and @next_to_move(department) is not none)

  var minutes = (@office.technicians.hours_per_day * 60.0).round().to_int() else panic("it fits")
  var moves = 0
  for department in due {
    while @pause is none
        and minutes >= @office.technicians.move_minutes
        and @move_one(department, date) {
      minutes -= @office.technicians.move_minutes
      moves += 1
    }
  }

  holds = due.filter_map(department => @hold(department, date))
  limited = @order().filter(department => {
    @pause is none
      and minutes >= @office.technicians.move_minutes
      and @could_move_without_counters(department, date)
  })

  held = List.filled_by(@office.departments.size, department => {
    if due.has(department) and @pause is none { @hold(department, date) } else { none }
  })

  rolled_back = @work(minutes)
  for hit in luck.hits.sorted_by(each => -each.daily_chance) { @meet(hit.fault, hit.seat) }

  (census, minutes_lost) = @count(@desktops)
  var day = Day {
    date,
    is_pilot,
    is_rush: @is_rush,
    pause: if due.is_empty() { none } else { @pause },
    holds: if moves == 0 and @pause is none { holds } else { List<Hold>() },
    is_limited_by_counters: not limited.is_empty(),
    census,
    backlog: @backlog(),
    rollbacks: rolled_back.size,
    minutes_lost,
    short_counters: @short_counters(),
    discovered: @reports.filter(report => report.reported_on == @today).map(report => report.fault),
    fixed: @reports.filter(report => report.released_on == @today).map(report => report.fault),
  }

  for index, department in @office.departments {
    (own_census, own_minutes) = @count(@desktops.filter(each => each.seat.department == index))
    day.departments.push(Day {
      date,
      is_pilot,
      is_rush: @is_rush,
      pause: if due.has(index) { @pause } else { none },
      holds: Hold.all.filter(hold => held[index] == hold),
      is_limited_by_counters: limited.has(index),
      census: own_census,
      backlog: @jobs.count(job => job.seat?.department == index),
      rollbacks: rolled_back.count(seat => seat.department == index),
      minutes_lost: own_minutes,
      short_counters: day.short_counters.filter(name => name == department.name),
      discovered: day.discovered.filter(fault => department.applications.has(fault.application)),
      fixed: day.fixed.filter(fault => department.applications.has(fault.application)),
    })
  }

  @jobs.retain(job => not day.fixed.has(job.fault))
  @today += 1
  day
}

// Returns these desktops' states at closing time, and the minutes that their users lost.
fn Model.count(self, desktops: [Desktop]) -> (Census, Int) {
  var census = Census {}, minutes_lost = 0
  for desktop in desktops {
    losses = @office.staff_minutes_lost
    if not desktop.is_across {
      if desktop.last_moved_on is none { census.waiting += 1 } else { census.rolled_back += 1 }
    } else if desktop.last_moved_on == @today {
      census.moving += 1
      minutes_lost += losses.moving
    } else if @has_ticket(desktop.seat, true) {
      census.blocked += 1
      minutes_lost += losses.blocked
    } else if @has_ticket(desktop.seat, false) {
      census.slowed += 1
      minutes_lost += losses.slowed
    } else {
      census.migrated += 1
    }
  }

  (census, minutes_lost)
}

fn Model.pause_reason(self) -> Pause? {
  if @is_rush { return none }
  rules = @plan.pause
  if rules.backlog_above is some(limit) and @backlog() > limit { return :backlog }
  if @pause == :backlog and rules.resume_at is some(level) and @backlog() > level {
    return :backlog
  }

  if rules.open_faults_above is some(limit) and @unfixed().size > limit { return :open_faults }
  if @reports.any(report => @today <= report.reported_on + rules.quiet_days) { return :new_fault }
  none
}

fn Model.order(self) -> List<Int> {
  names = @office.departments.map(department => department.name)
  in_order = @plan.order + names.filter(name => not @plan.order.has(name))
  in_order.filter_map(name => names.find(name).map(index => Int(index)))
}

fn Model.quota(self, department: Int) -> Int {
  if @is_rush { return @desktops.size }
  if @pilot_left.sum() > 0 { return @pilot_left[department] }
  if @today < @next_wave_on { 0 } else { @wave_left }
}

fn Model.next_to_move(self, department: Int) -> Size? {
  @desktops.find_where(each => each.seat.department == department and each.last_moved_on is none)
    else @desktops.find_where(each => each.seat.department == department and not each.is_across)
}

fn Model.hold(self, index: Int, date: Date) -> Hold? {
  department = @office.departments[index]
  if department.blackouts.any(each => each.from.through(each.to).has(date)) { return :blackout }
  for fault in @unfixed() {
    if fault.is_blocking and department.applications.has(fault.application) {
      return :blocking_fault
    }
  }

  none
}

fn Model.move_one(edit self, department: Int, date: Date) -> Bool {
  if @quota(department) == 0 or @hold(department, date) is not none { return false }
  if @usable(department) - 1 < @office.departments[department].counters { return false }
  index = @next_to_move(department) else return false
  @desktops[index].is_across = true
  @desktops[index].last_moved_on = @today
  if @is_rush { return true }

  if @pilot_left.sum() > 0 {
    @pilot_left[department] -= 1
    @next_wave_on = @today + 1 + (@plan.pilot?.watch_days else 0)
  } else if @wave_left > 1 {
    @wave_left -= 1
  } else {
    @wave_left = @plan.wave_size
    @next_wave_on = @today + 1 + @plan.days_between_waves
  }

  true
}

// Tries one more move, in a copy of the office where the department has no counters.
fn Model.could_move_without_counters(self, department: Int, date: Date) -> Bool {
  var trial = copy self
  trial.office.departments[department].counters = 0
  trial.move_one(department, date)
}

// Returns the desktops that were rolled back.
fn Model.work(edit self, minutes: Int) -> List<Seat> {
  var minutes_left = minutes, rolled_back = List<Seat>()
  while not @jobs.is_empty() {
    next = @jobs.find_where(job => job.fault.is_blocking) else 0
    spent = min(minutes_left, @jobs[next].minutes_left)
    minutes_left -= spent
    @jobs[next].minutes_left -= spent
    if @jobs[next].minutes_left > 0 { break }

    job = @jobs.remove(next)
    for edit report in @reports {
      if report.fault == job.fault and job.seat is none {
        report.released_on = @today + job.fault.fix_days
      }
    }

    for edit desktop in @desktops {
      if job.seat == desktop.seat and job.fault.is_blocking {
        desktop.is_across = false
        rolled_back.push(desktop.seat)
      }
    }
  }

  rolled_back
}

fn Model.meet(edit self, fault: Fault, seat: Seat) {
  is_known = @reports.any(report => report.fault == fault)
  if is_known and not @unfixed().has(fault) { return }
  if not @desktops.any(
    each => each.seat == seat and each.is_across and each.last_moved_on != @today
  ) {
    return
  }

  if @has_ticket(seat, true) or @has_ticket(seat, fault.is_blocking) { return }
  @jobs.retain(job => job.seat != seat)

  technicians = @office.technicians
  minutes_left = if fault.is_blocking {
    technicians.rollback_minutes
  } else {
    technicians.ticket_minutes
  }

  @jobs.push(Job { fault, seat, minutes_left })
  if is_known { return }
  @jobs.push(Job { fault, seat: none, minutes_left: fault.fix_minutes })
  @reports.push(Report { fault, reported_on: @today })
}

fn Model.unfixed(self) -> List<Fault> {
  @reports.filter(report => (report.released_on else @today) >= @today).map(report => report.fault)
}

fn Model.backlog(self) -> Int { @jobs.count(job => job.seat is not none) }

fn Model.has_ticket(self, seat: Seat, is_blocking: Bool) -> Bool {
  @jobs.any(job => job.seat == seat and job.fault.is_blocking == is_blocking)
}

fn Model.usable(self, department: Int) -> Int {
  @desktops.count(each => {
    each.seat.department == department
      and each.last_moved_on != @today
      and not @has_ticket(each.seat, true)
  })
}

fn Model.short_counters(self) -> List<Text> {
  var names = List<Text>()
  for index, department in @office.departments {
    if @usable(index) < department.counters { names.push(department.name) }
  }

  names
}
