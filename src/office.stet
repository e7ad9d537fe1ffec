// What the planners know about their office. src/office_file reads it and checks that its parts
// agree with each other.
import json { Json }
import time { Date }

// Numbers in the file fit in 32 bits, so that their products and totals fit in an Int.
pub type Count = Int where 0 <= it <= 4_294_967_295
pub type Positive = Int where 1 <= it <= 4_294_967_295
pub type Hours = F64 where 0.0 <= it <= 4_294_967_295.0, "must be 0 to 4294967295"
pub type PositiveHours = Hours where it > 0.0, "must be more than 0"
pub type Percent = F64 where 0.0 <= it <= 100.0, "must be 0 to 100"
pub type MinutesOfDay = Int where 0 <= it <= 1440

// This is the limit for the whole office, and so for each department too.
pub const max_desktops = 1_000_000

pub type Desktops = Int where 1 <= it <= max_desktops
pub type Weeks = Int where 1 <= it <= 2600
pub type ExpectedFaults = F64 where 0.0 <= it <= 1000.0, "must be 0 to 1000"

pub type Name = Text where is_name(it), "can't be blank or hold control characters"

fn is_name(text: Str) -> Bool {
  not text.is_blank() and not text.char_list().any(char => char.is_unsafe_to_print())
}

pub data Office {
  start: Date,
  weeks: Weeks,
  settle_days: Positive = 20,  // How many calm working days in a row settle a run.
  deadline: Date? = none,
  holidays: List<Date> = [],
  technicians: Technicians,
  staff_minutes_lost: Losses = Losses {},
  applications: List<Application>,
  departments: List<Department>,
  plans: List<Plan>,
}

pub Office is Json

// One team moves desktops, answers tickets and works on fixes.
pub data Technicians {
  hours_per_day: PositiveHours,
  move_minutes: Positive = 30,
  ticket_minutes: Positive = 45,
  rollback_minutes: Positive = 90,
}

// What one desktop's user loses in a day.
pub data Losses {
  moving: MinutesOfDay = 60,
  slowed: MinutesOfDay = 45,
  blocked: MinutesOfDay = 450,
}

// The planners' guesses about an application on the new system.
pub data Application {
  name: Name,
  expected_faults: ExpectedFaults,
  blocking_percent: Percent,
  // Each fault draws its own chance of being met by one desktop on one day. This is their median.
  daily_hit_percent: Percent,
  fix_hours: Hours = 8.0,
  fix_days: Count = 5,
}

pub data Department {
  name: Name,
  desktops: Desktops,
  counters: Count = 0,  // How many desktops have to be usable for its counters to stay open.
  applications: List<Name>,
  blackouts: List<Blackout> = [],
  deadline: Date? = none,
} where counters < desktops, "needs more desktops than counters, or none could ever be moved"

pub data Blackout { from: Date, to: Date } where from <= to, "ends before it starts"

pub data Plan {
  name: Name,
  pilot: Pilot? = none,
  wave_size: Positive,
  days_between_waves: Count = 0,
  order: List<Name> = [],  // These departments go first, and the rest follow as they're listed.
  pause: PauseRules = PauseRules {},
  rush_from: Date? = none,  // The date on which it gives up its pilot, its waves and its pauses.
}

// How many of each department's desktops go first, and for how long they're watched.
pub data Pilot { desktops: Map<Name, Positive>, watch_days: Count }
  where not desktops.is_empty(), "has no desktops"

pub data PauseRules {
  backlog_above: Count? = none,
  resume_at: Count? = none,  // The backlog that ends such a pause, if it's lower than the limit.
  open_faults_above: Count? = none,
  quiet_days: Count = 0,  // How long to pause after each new fault is reported.
}
  where resume_at is none
      or (resume_at is some(level) and backlog_above is some(limit) and level <= limit),
    "resume_at needs a backlog_above that's at least as large"

// `department` is a position in the office's list, or none for the office's own deadline.
pub data Deadline { owner: Text, department: Size?, date: Date }

pub fn Department.is_blacked_out(self, date: Date) -> Bool {
  @blackouts.any(blackout => blackout.from <= date and date <= blackout.to)
}

pub fn Plan.is_rushing(self, date: Date) -> Bool { @rush_from is some(first) and first <= date }

pub fn Technicians.minutes_per_day(self) -> Int { nearest_minute(@hours_per_day) }

pub fn Application.fix_minutes(self) -> Int { nearest_minute(@fix_hours) }

// Half a minute rounds up. That's tested in hours, since as floats 1.025 * 60 is just below 61.5.
fn nearest_minute(hours: Hours) -> Size {
  minutes = (hours * 60.0).to_int(low: 0, high: 60 << 32) else panic("hours fit in 32 bits")
  if hours >= (F64(minutes) + 0.5) / 60.0 { minutes + 1 } else { minutes }
}

pub fn Office.desktops(self) -> Int { @departments.sum(department => Int(department.desktops)) }

// The departments' deadlines in the file's order, and then the office's.
pub fn Office.deadlines(self) -> List<Deadline> {
  claim every each in result {
    each.date == if each.department is some(i) { @departments.get(i)?.deadline } else { @deadline }
  }

  claim @deadline is none or any each in result { each.department is none }
  claim every i, department in @departments {
    department.deadline is none or any each in result { each.department == i }
  }

  var deadlines = List<Deadline>()
  for index, department in @departments {
    date = department.deadline else continue
    deadlines.push(Deadline { owner: department.name, department: index, date })
  }

  if @deadline is some(date) {
    deadlines.push(Deadline { owner: "the office", department: none, date })
  }

  deadlines
}

// Returns none if the weeks run past the end of the calendar.
pub fn Office.last_date(self) -> Date? { @start.plus_days(@weeks * 7 - 1) }

// Whether the weeks have none of the calendar dates from `from` to `to`.
pub fn Office.is_outside_weeks(self, from: Date, to: Date) -> Bool {
  last = @last_date() else panic("office_file checked the weeks")
  to < @start or last < from
}

// Mondays to Fridays, apart from holidays. Nothing happens on any other day.
pub fn Office.working_days(self) -> List<Date> {
  last = @last_date() else panic("office_file checked the weeks")
  @start.through(last).filter(date => date.weekday() <= 5 and not @holidays.has(date))
}
