// One department's desktops, and the rules about when they may move.
import time { Date }
import ./help_desk { HelpDesk }
import ./office { Department }

pub table State | is_on_new_system: Bool | is_usable: Bool {
  waiting       | false                  | true   // It has never been moved.
  moving        | true                   | false  // It's being moved today.
  migrated      | true                   | true
  slowed        | true                   | true   // It has a ticket open for a minor fault.
  blocked       | true                   | false  // It has a ticket open for a blocking fault.
  rolled_back   | false                  | true   // It has to be moved again.
}

// The rules' claims are worded with these columns, so a slip in one would change what they mean.
claim every state: State {
  state.is_on_new_system == (state is not (:waiting | :rolled_back))
    and state.is_usable == (state is not (:moving | :blocked))
}

// Why a department can't move any desktops today.
pub table Hold   | reason: Str {
  blackout       | "blackout"
  blocking_fault | "blocking fault"
}

// How many desktops are in each state.
pub data Census {
  waiting: Int = 0,
  moving: Int = 0,
  migrated: Int = 0,
  slowed: Int = 0,
  blocked: Int = 0,
  rolled_back: Int = 0,
}

pub spec fn Census.total(self) -> Int {
  @waiting + @moving + @migrated + @slowed + @blocked + @rolled_back
}

pub fn Census.plus(self, other: Census) -> Census {
  Census {
    waiting: @waiting + other.waiting,
    moving: @moving + other.moving,
    migrated: @migrated + other.migrated,
    slowed: @slowed + other.slowed,
    blocked: @blocked + other.blocked,
    rolled_back: @rolled_back + other.rolled_back,
  }
}

pub fn Census.on_new_system(self) -> Int { @moving + @migrated + @slowed + @blocked }

// Whether every desktop has moved, and none is about to be rolled back.
pub fn Census.is_all_across(self) -> Bool { @waiting == 0 and @rolled_back == 0 and @blocked == 0 }

pub type Fleet { pub readonly department: Department, pub readonly states: List<State> }
  // Each of the department's desktops has exactly one state.
  claim @states.size == @department.desktops
  claim every method { @department == old @department }
  // There's only one way onto the new system.
  claim every method except [start_moves] { nothing_migrated(old @states, @states) }
  // Tickets and fixes neither start a move nor end one.
  claim every method except [start_moves, finish_moves] {
    @count(:moving) == (old self).count(:moving)
  }

pub spec fn nothing_migrated(before: [State], after: [State]) -> Bool {
  before.size == after.size
    and every i in 0..before.size { before[i].is_on_new_system or not after[i].is_on_new_system }
}

// The only change is that some desktops have started to move off the old system.
pub spec fn only_moves_started(before: [State], after: [State]) -> Bool {
  before.size == after.size and every i in 0..before.size {
    after[i] == before[i] or (after[i] == :moving and not before[i].is_on_new_system)
  }
}

// The desktops that were usable in the morning, and that the day's moves didn't take.
pub spec fn left_in_use(morning: [State], night: [State]) -> Int {
  range_list(0, min(morning.size, night.size)).count(i => {
    morning[i].is_usable and (morning[i].is_on_new_system or not night[i].is_on_new_system)
  })
}

// What's usable once the moves have started is left in use, if nothing else migrates that day.
pub proof fn usable_is_left_in_use(morning: [State], started: [State], night: [State]) {
  require only_moves_started(morning, started), nothing_migrated(started, night)
  claim left_in_use(morning, night) >= usable_of(started)

  if morning.size > 0 {
    last = morning.size - 1
    usable_is_left_in_use(morning[..last], started[..last], night[..last])
  }
}

pub fn Fleet.new(department: Department) -> Fleet {
  claim result.department == department
  claim every state in result.states { state == :waiting }

  Fleet { department, states: List.filled(department.desktops, State.waiting) }
}

pub fn Fleet.count(self, state: State) -> Int { @states.count(each => each == state) }

pub fn Fleet.usable(self) -> Int {
  claim result == @department.desktops - @count(:moving) - @count(:blocked)

  @states.count(state => state.is_usable)
}

pub fn Fleet.census(self) -> Census {
  // No desktop is left out or counted twice.
  claim result.total() == @department.desktops

  Census {
    waiting: @count(:waiting),
    moving: @count(:moving),
    migrated: @count(:migrated),
    slowed: @count(:slowed),
    blocked: @count(:blocked),
    rolled_back: @count(:rolled_back),
  }
}

pub fn Fleet.hold(self, date: Date, desk: HelpDesk) -> Hold? {
  if @department.is_blacked_out(date) { return :blackout }
  if desk.blocks(@department) { return :blocking_fault }
  none
}

// Starts as many of the wanted moves as the rules allow, and returns how many that was.
pub fn Fleet.start_moves(edit self, wanted: Size, date: Date, desk: HelpDesk) -> Size {
  // Nothing changes on any day of a blackout.
  claim every blackout in @department.blackouts {
    if blackout.from <= date and date <= blackout.to { @states == old @states }
  }

  // Nothing changes while an application that the department needs has a known blocking fault.
  claim every fault in desk.open_faults {
    if fault.is_blocking and @department.applications.has(fault.application) {
      @states == old @states
    }
  }

  // Moves leave the counters the desktops that they need.
  claim @states == old @states or @usable() >= @department.counters
  claim only_moves_started(old @states, @states)

  // Nothing else holds a move back, and the result is the number that started.
  claim @count(:moving) == (old self).count(:moving) + result
  claim result
    == if @department.is_blacked_out(date) or desk.blocks(@department) {
      0
    } else {
      spare = max(usable_of(old @states) - @department.counters, 0)
      min(min(wanted, spare), count_of(old @states, :waiting) + count_of(old @states, :rolled_back))
    }

  if wanted == 0 or @hold(date, desk) is not none { return 0 }
  allowed = min(wanted, max(@usable() - @department.counters, 0))

  // New desktops go first, so that a pilot reaches as many as it was meant to.
  first_moves = mark_moving(edit @states, :waiting, allowed)
  first_moves + mark_moving(edit @states, :rolled_back, allowed - first_moves)
}

// Starts moving up to `most` of the desktops that are in the state `from`.
fn mark_moving(edit states: List<State>, from: State, most: Size) -> Size {
  require not from.is_on_new_system
  claim only_moves_started(old states, states)
  claim result == min(most, count_of(old states, from))
  claim count_of(states, :moving) == count_of(old states, :moving) + result
  claim usable_of(states) == usable_of(old states) - result
  claim if from == :waiting {
    count_of(states, :rolled_back) == count_of(old states, :rolled_back)
  }

  var marked = 0
  for i in 0..states.size {
    if marked < most and states[i] == from {
      states[i] = :moving
      marked += 1
    }
  }

  marked
}

spec fn count_of(states: [State], state: State) -> Int { states.count(each => each == state) }

spec fn usable_of(states: [State]) -> Int { states.count(state => state.is_usable) }

pub fn Fleet.finish_moves(edit self) {
  claim @states == (old @states).map(state => if state == :moving { State.migrated } else { state })

  for edit state in @states {
    if state == :moving { state = :migrated }
  }
}

// Returns whether the desktop's user opens a ticket. A desktop has one ticket at a time, so a
// slowed one only notices a blocking fault.
pub fn Fleet.meet_fault(edit self, desktop: Size, is_blocking: Bool) -> Bool {
  match (@states[desktop], is_blocking) {
    (:migrated | :slowed, true) => @states[desktop] = :blocked
    (:migrated, false) => @states[desktop] = :slowed
    else => return false
  }

  true
}

// A technician clears a minor problem, but can only roll a blocked desktop back.
pub fn Fleet.answer_ticket(edit self, desktop: Size) {
  @states[desktop] = match @states[desktop] {
    :slowed => :migrated
    :blocked => :rolled_back
    else => panic("only a slowed or blocked desktop has a ticket")
  }
}

pub fn Fleet.receive_fix(edit self, desktop: Size) {
  require desktop < @states.size and @states[desktop] is :slowed | :blocked

  @states[desktop] = :migrated
}
