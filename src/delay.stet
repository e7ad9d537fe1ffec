// Says why a morning's moves fell short of what the plan wanted. It's only for the reports, and
// decides no move.
import time { Date }
import ./fleet { Fleet, Hold }
import ./help_desk { HelpDesk }
import ./pause { Pause }
import ./schedule { Schedule }

// What kept a department from making moves that the plan wanted.
pub type Delay = paused(Pause) | held(Hold) | counters

// For each department, whether the plan would like to move any of its desktops now.
pub fn due_departments(fleets: [Fleet], schedule: Schedule) -> List<Bool> {
  List.filled_by(fleets.size, department => is_due(fleets, schedule, department))
}

fn is_due(fleets: [Fleet], schedule: Schedule, department: Size) -> Bool {
  schedule.quota(department) > 0
    and fleets[department].states.any(state => not state.is_on_new_system)
}

// The office as it stands once the morning's moves have started, and before any ticket is answered.
pub data Attempt {
  date: Date,
  fleets: [Fleet],
  schedule: read Schedule,
  desk: read HelpDesk,
  pause: Pause?,
  was_due: [Bool],  // What `due_departments` said before the moves.
  moves: Int,
  has_hours_left: Bool,  // Whether the technicians have time for one more.
}

// A department is held by its own blackout or blocking fault, even if others moved.
pub fn Attempt.department_delay(self, department: Size) -> Delay? {
  if not @was_due[department] { return none }
  if @pause is some(reason) { return :paused(reason) }
  if @fleets[department].hold(@date, @desk) is some(reason) { return :held(reason) }

  // If it still has room, only its counters can have stopped it.
  if @has_room(department) { :counters } else { none }
}

// The office has its departments' delays, except that it's held only if nothing moved at all.
pub fn Attempt.office_delays(self) -> List<Delay> {
  if @moves == 0 {
    return @schedule.order.filter_map(each => @department_delay(each))
  }

  // Asking about room first saves looking through the open faults for every department.
  is_limited = @schedule.order.any(each => @has_room(each) and @department_delay(each) == :counters)
  if is_limited { [:counters] } else { [] }
}

// Whether the hours and the schedule would allow the department another move.
fn Attempt.has_room(self, department: Size) -> Bool {
  @has_hours_left and @was_due[department] and is_due(@fleets, @schedule, department)
}

// A pause delays every department that's due, so it comes first if it's there at all.
pub fn pause_in(delays: [Delay]) -> Pause? {
  if delays.first() is some(:paused(reason)) { reason } else { none }
}

pub fn holds_in(delays: [Delay]) -> List<Hold> {
  delays.filter_map(delay => if delay is :held(reason) { reason } else { none })
}
