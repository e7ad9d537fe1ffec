// Plays one plan against one run's hidden faults, a working day at a time.
part rollout_terms

import time { Date }
import ./day { Closing, Day, Morning, follows_all }
import ./delay { Attempt }
import ./fleet {
  Fleet, State, left_in_use, nothing_migrated, only_moves_started, usable_is_left_in_use,
}
import ./help_desk { Fault, HelpDesk, Seat }
import ./hidden { Hit, World }
import ./office { Office, Plan, Technicians }
import ./pause { Pause }
import ./schedule { Schedule }

pub data Run {
  days: List<Day>,
  has_faults_left: Bool,  // Whether any fault, reported or not, was unfixed after the last night.
}

// A run's `has_faults_left`, for the office and for each department that was followed.
pub data FaultsLeft { in_office: Bool, in_departments: List<Bool> }

type Rollout {
  fleets: List<Fleet>,
  desk: HelpDesk,
  schedule: Schedule,
  pause: Pause? = none,
  world: World,
}
  // No move runs on overnight, so none can run into a blackout.
  claim every fleet in @fleets { not fleet.states.has(:moving) }
  // Whoever is slowed or blocked has a ticket open for a fault that the help desk knows about.
  claim all_reported(@fleets, @desk)
  claim every department in @schedule.order { department < @fleets.size }

pub fn play(office: Office, plan: Plan, seed: Int, run: Int) -> Run {
  var days = List<Day>()
  faults_left = play_days(office, plan, seed, run, [], day => days.push(day))
  Run { days, has_faults_left: faults_left.in_office }
}

// The whole run's days, as one department saw them.
pub fn play_department(office: Office, plan: Plan, seed: Int, run: Int, department: Size) -> Run {
  var days = List<Day>()
  faults_left =
    play_days(office, plan, seed, run, [department], day => { days.push(day.departments[0]) })

  Run { days, has_faults_left: faults_left.in_departments[0] }
}

// Plays the days up to the end of the office's weeks, or until nothing more can happen. It keeps
// none of them, since many departments over many weeks wouldn't fit in memory.
pub fn play_days(
  office: Office,
  plan: Plan,
  seed: Int,
  run: Int,
  followed: [Size],
  record: fn(Day),
) -> FaultsLeft {
  var rollout = Rollout(office, plan, World(office, seed, run))
  for date in office.working_days() {
    had_faults = rollout.world.unfixed_faults() > 0
    day = rollout.play_day(office, date, followed)
    record(day)
    if not had_faults and day.census.is_all_across() { break }
  }

  FaultsLeft {
    in_office: rollout.world.unfixed_faults() > 0,
    in_departments: followed.map(each => rollout.world.has_faults_for(office.departments[each])),
  }
}

fn Rollout.new(office: Office, plan: Plan, take world: World) -> Rollout {
  claim result.fleets.size == office.departments.size
  claim every i, fleet in result.fleets { fleet.department == office.departments[i] }
  claim result.schedule.plan == plan

  fleets = office.departments.map(department => Fleet(department))
  Rollout { fleets, desk: HelpDesk(), schedule: Schedule(office, plan), world }
}

// `followed` has the positions of the departments whose own days are wanted.
fn Rollout.play_day(edit self, office: Office, date: Date, followed: [Size] = []) -> Day {
  proved require is_set_in(@fleets, @world, office)
  claim is_set_in(@fleets, @world, office)
  claim same_departments(old @fleets, @fleets) and @schedule.plan == old @schedule.plan
  claim result.census.total() == @fleets.sum(fleet => Int(fleet.department.desktops))

  // Whatever else happens in the day, no desktop migrates in its department's blackout, or while an
  // application that it needs has a blocking fault that was known that morning.
  claim every i, before in old @fleets {
    if must_stay(before, date, old @desk) { nothing_migrated(before.states, @fleets[i].states) }
  }

  // No desktop migrates while another in its department is blocked, so moves never add to the
  // damage.
  claim every i, before in old @fleets {
    if before.states.has(:blocked) { nothing_migrated(before.states, @fleets[i].states) }
  }

  // If any of a department's desktops migrate, the rest are enough for its counters.
  claim every i, before in old @fleets {
    nothing_migrated(before.states, @fleets[i].states)
      or left_in_use(before.states, @fleets[i].states) >= before.department.counters
  }

  // So moves alone never shut a counter. That takes a blocked desktop.
  claim if result.census.blocked == 0 { result.short_counters.is_empty() }

  // The plan rushes on every day from its `rush_from` on, and on no other.
  claim result.is_rush == (old @schedule.plan.rush_from is some(first) and date >= first)

  // No day of a rush is paused or belongs to the pilot, for the office or for any department.
  claim if result.is_rush {
    @pause is none
      and result.pause is none
      and not result.is_pilot
      and every own in result.departments { own.pause is none and not own.is_pilot }
  }

  // On other days the pause is decided from last night's help desk records alone, and it stops
  // every move.
  claim if not result.is_rush {
    @pause == pause.decide(old @schedule.plan.pause, old @desk, old @pause)
  }

  claim if @pause is not none { no_migrations(old @fleets, @fleets) }

  // A day is reported as paused just if the pause held back a move that the plan wanted.
  claim result.pause == if wants_to_move(old @fleets, old @schedule) { @pause } else { none }

  // The help desk works once, for the minutes that the day's moves leave the technicians.
  claim HelpDesk.work.calls.size == 1
  claim every HelpDesk.work(_, minutes) returned _ {
    minutes + result.census.moving * office.technicians.move_minutes
      == office.technicians.minutes_per_day()
  }

  // Each desktop that's moving, slowed or blocked at closing time costs its user that state's
  // minutes.
  claim result.minutes_lost
    == result.census.moving * office.staff_minutes_lost.moving
      + result.census.slowed * office.staff_minutes_lost.slowed
      + result.census.blocked * office.staff_minutes_lost.blocked

  // The departments' moves, rollbacks and minutes lost add up to the office's.
  claim if follows_all(followed, office.departments.size) {
    result.departments.sum(own => own.census.moving) == result.census.moving
      and result.departments.sum(own => own.rollbacks) == result.rollbacks
      and result.departments.sum(own => own.minutes_lost) == result.minutes_lost
  }

  // A known fault is only ever forgotten by being fixed.
  claim every fault in old @desk.open_faults {
    @desk.open_faults.has(fault) or result.fixed.has(fault)
  }

  // 1. Unless the plan is paused, moves start.
  @rush_or_pause(date)
  technicians = office.technicians
  morning = move_desktops(edit @fleets, edit @schedule, @desk, @pause, technicians, date, followed)
  spec started = @fleets

  // 2. Technicians spend their remaining hours on tickets and fixes.
  spare_minutes = technicians.minutes_per_day() - morning.moves * technicians.move_minutes
  rollbacks = answer_tickets(edit @fleets, edit @desk, spare_minutes)

  // 3. Staff use their desktops until closing time.
  discovered = use_desktops(edit @fleets, edit @desk, edit @world, office)
  closing = Closing(@fleets, @desk, followed)

  // 4. Overnight, the fixes that are due reach everyone.
  fixed = pass_night(edit @fleets, edit @desk, edit @world)
  @schedule.end_day()
  proof moves_leave_the_rest_in_use(old @fleets, started, @fleets)

  Day(office, followed, morning, rollbacks, discovered, closing, fixed)
}

// A rush takes the place of the plan's pilot, its waves and its pause rules.
fn Rollout.rush_or_pause(edit self, date: Date) {
  if @schedule.plan.is_rushing(date) {
    @schedule.rush()
    @pause = none
  } else {
    @pause = pause.decide(@schedule.plan.pause, @desk, @pause)
  }
}

// Starts the day's moves unless they're paused, and says why there weren't more.
inline fn move_desktops(
  edit fleets: List<Fleet>,
  edit schedule: Schedule,
  desk: HelpDesk,
  pause: Pause?,
  technicians: Technicians,
  date: Date,
  followed: [Size],
) -> Morning {
  proved require all_reported(fleets, desk), every fleet in fleets { not fleet.states.has(:moving) }
  claim moving(fleets) == result.moves
  claim if pause is not none { no_migrations(old fleets, fleets) }

  // A blocked desktop means a known blocking fault, so its department stays as it is.
  claim every i, before in old fleets {
    if before.states.has(:blocked) { fleets[i].states == before.states }
  }

  // The moves alone leave no counter short.
  claim every fleet in fleets {
    fleet.count(:moving) <= fleet.department.desktops - fleet.department.counters
  }

  prove every fleet in fleets { fleet.count(:moving) == 0 }
  prove every i, fleet in fleets {
    if fleet.states.has(:blocked) { must_stay(fleet, date, desk) }
  } by {
    blocked_must_stay(fleets, desk, i, date)
  }

  is_pilot = schedule.is_in_pilot()
  was_due = delay.due_departments(fleets, schedule)
  most = technicians.minutes_per_day() / technicians.move_minutes
  moves = if pause is none { start_moves(edit fleets, edit schedule, desk, date, most) } else { 0 }

  has_hours_left = moves < most
  attempt = Attempt { date, fleets, schedule, desk, pause, was_due, moves, has_hours_left }
  Morning {
    date,
    is_pilot,
    is_rush: schedule.plan.is_rushing(date),
    moves,
    delays: attempt.office_delays(),
    own_delays: followed.map(each => attempt.department_delay(each)),
  }
}

// This decides the day's moves, so it's given the help desk's knowledge and never the World.
fn start_moves(
  edit fleets: List<Fleet>,
  edit schedule: Schedule,
  desk: HelpDesk,
  date: Date,
  most: Size,
) -> Int {
  claim same_departments(old fleets, fleets) and schedule.plan == old schedule.plan
  claim schedule.order == old schedule.order
  claim moving(fleets) == moving(old fleets) + result
  claim every i, before in old fleets {
    if must_stay(before, date, desk) { fleets[i].states == before.states }
  }

  claim every i, before in old fleets {
    only_moves_started(before.states, fleets[i].states)
      and (fleets[i].states == before.states or fleets[i].usable() >= before.department.counters)
  }

  var moves = 0
  for department in copy schedule.order {
    wanted = min(schedule.quota(department), most - moves)
    started = fleets[department].start_moves(wanted, date, desk)
    schedule.record_moves(department, started)
    moves += started
  }

  moves
}

// Returns the number of desktops that were rolled back in each department.
fn answer_tickets(edit fleets: List<Fleet>, edit desk: HelpDesk, minutes: Size) -> List<Int> {
  proved require all_reported(fleets, desk)
  claim all_reported(fleets, desk)
  claim no_migrations(old fleets, fleets) and desk.open_faults == old desk.open_faults
  claim same_moves(old fleets, fleets)
  claim HelpDesk.work.calls.size == 1
  claim every HelpDesk.work(_, given) returned _ { given == minutes }
  claim result.size == fleets.size

  var rollbacks = List.filled(fleets.size, 0)
  answered = desk.work(minutes)
  for done, seat in answered {
    invariant all_reported_except(fleets, desk, answered[done..])

    fleets[seat.department].answer_ticket(seat.desktop)
    if fleets[seat.department].states[seat.desktop] == :rolled_back {
      rollbacks[seat.department] += 1
    }
  }

  rollbacks
}

// The only way that anything about a hidden fault reaches the help desk. Returns the faults that
// were reported for the first time.
fn use_desktops(
  edit fleets: List<Fleet>,
  edit desk: HelpDesk,
  edit world: World,
  office: Office,
) -> List<Fault> {
  proved require is_set_in(fleets, world, office) and all_reported(fleets, desk)
  claim world.is_for(office) and all_reported(fleets, desk)
  claim no_migrations(old fleets, fleets)
  claim same_moves(old fleets, fleets)
  claim every fault in old desk.open_faults { desk.open_faults.has(fault) }

  // Whoever meets a fault reports it, and the help desk learns of no fault in any other way.
  claim World.next_hits.calls.size == 1
  claim every World.next_hits(_, _) returned hits {
    (every hit in hits { is_heard(hit, hits, old fleets, desk, world) })
      and every fault in desk.open_faults {
        (old desk.open_faults).has(fault) or was_met(fault, hits, old fleets, world)
      }
  }

  known_before = desk.open_faults.size
  hits = world.next_hits(office)
  for done, hit in hits {
    invariant every each in hits[..done] { is_heard(each, hits, old fleets, desk, world) }
    invariant every seat: Seat {
      state_at(fleets, seat) == state_at(old fleets, seat) or any each in hits {
        met = world.fault(each.fault_id)
        each.seat == seat
          and notices(state_at(old fleets, seat), met)
          and desk.has_ticket(seat, met)
          and state_at(fleets, seat) == if met.is_blocking { State.blocked } else { State.slowed }
      }
    }

    // So far, the help desk has learned only of faults that someone met.
    invariant every fault in desk.open_faults {
      (old desk.open_faults).has(fault) or was_met(fault, hits, old fleets, world)
    }

    fault = world.fault(hit.fault_id)
    if fleets[hit.seat.department].meet_fault(hit.seat.desktop, fault.is_blocking) {
      desk.report(fault, hit.seat, office.technicians)
    }
  }

  desk.drop_superseded(seat => fleets[seat.department].states[seat.desktop] == :blocked)
  copy desk.open_faults[known_before..]
}

// Finishes the day's moves, sends out the fixes that are due, and returns their faults.
fn pass_night(edit fleets: List<Fleet>, edit desk: HelpDesk, edit world: World) -> List<Fault> {
  proved require all_reported(fleets, desk)
  claim all_reported(fleets, desk)
  claim no_migrations(old fleets, fleets)
  claim every fault in old desk.open_faults { desk.open_faults.has(fault) or result.has(fault) }
  claim every fleet in fleets { not fleet.states.has(:moving) }
  claim every office: Office {
    if (old world).is_for(office) { world.is_for(office) }
  }

  for edit fleet in fleets { fleet.finish_moves() }
  prove all_reported(fleets, desk)
  fixes = desk.end_day()
  for fault in fixes.faults { world.fix(fault.id) }
  for done, seat in fixes.closed_tickets {
    invariant all_reported_except(fleets, desk, fixes.closed_tickets[done..])

    fleets[seat.department].receive_fix(seat.desktop)
  }

  fixes.faults
}
