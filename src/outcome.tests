import ./fleet { Census }
import ./samples { any_office, any_office_with_deadlines, march, town }

fn day(date: Int, census: Census) -> Day {
  Day {
    date: march(date),
    pause: none,
    holds: [],
    is_limited_by_counters: false,
    census,
    backlog: census.slowed + census.blocked,
    rollbacks: census.rolled_back,
    minutes_lost: 10,
    short_counters: [],
    discovered: [],
    fixed: [],
  }
}

// Both desktops move on the first day, but one is rolled back and has to move again.
fn setback() -> List<Day> {
  [
    day(1, Census { moving: 2 }),
    Day { ..day(2, Census { slowed: 1, blocked: 1 }), short_counters: ["Tax", "Parks"] },
    Day { ..day(3, Census { slowed: 1, rolled_back: 1 }), pause: :backlog },
    day(4, Census { migrated: 1, moving: 1 }),
    day(5, Census { migrated: 1, slowed: 1 }),
  ]
}

fn outcome_of(days: [Day], has_faults_left: Bool = false, settle_days: Positive = 20) -> Outcome {
  Outcome.of(Run { days: copy days, has_faults_left }, settle_days)
}

test "a run's days add up to its outcome" {
  expect outcome_of(setback()) == Outcome {
    first_wave_move: march(1),
    finish: march(4),
    is_provisional: false,
    peak_backlog: 2,
    minutes_lost: 50,
    rollbacks: 1,
    paused_days: 1,
    short_days: 1,
  }
}

test "a run that hasn't settled is unfinished if it ends with a desktop waiting, blocked or rolled back" {
  expect outcome_of(setback()[..each(2, 3)]).finish is none
  expect outcome_of([day(1, Census { moving: 1, waiting: 1 })]).finish is none
}

test "a run that hasn't settled is unfinished if faults are left" {
  expect outcome_of(setback(), has_faults_left: true, settle_days: 2).finish is none
}

test "the first move in a wave is never the pilot's, and can be a desktop's second" {
  var days = setback()
  days[0].is_pilot = true
  expect outcome_of(days).first_wave_move == march(4)
  expect outcome_of(days[..3]).first_wave_move is none
}

test "calm days have to come in a row" {
  interruption = each(
    Census { migrated: 1, blocked: 1 },
    Census { migrated: 1, rolled_back: 1 },
    Census { migrated: 1, moving: 1 },
  )
  days = setback() + [day(8, interruption), day(9, Census { migrated: 2 })]
  expect outcome_of(days, has_faults_left: true, settle_days: 2).finish is none
}

test "a run that has settled stays finished, and what happens later counts in its other figures" {
  days = setback() + [day(8, Census { blocked: 2 }), day(9, Census { rolled_back: 2 })]
  outcome = outcome_of(days, settle_days: 1)
  expect (outcome.finish, outcome.rollbacks, outcome.minutes_lost) == (march(4), 3, 70)
}

test "faults that are left once a run has settled make it provisional, and don't undo its finish" {
  finished = outcome_of(setback(), has_faults_left: true, settle_days: 1)
  expect finished.is_provisional and finished.finish == march(4)
  expect not outcome_of(setback()[..2], has_faults_left: true).is_provisional
}

test "a deadline is met on the day of the finish, and not before it" {
  // The careful plan finishes Parks on March 9 and Tax on March 11.
  (department, finish) = each((none, 11), (0, 11), (1, 9))
  slack = each(-1, 0, 1)
  var office = town()
  edit deadline = if department is some(index) {
    office.departments[index].deadline
  } else {
    office.deadline
  }

  deadline = march(finish + slack)
  expect play(office, office.plans[1], 1, 1).office.is_late == (slack < 0)
}

test "a run is late just if a finish that play shows misses its deadline" (seed: Int) {
  office = any_office_with_deadlines(seed)
  plan = office.plans[0]
  run = rollout.play(office, plan, seed, 1)
  whole = Outcome.of(run, office.settle_days)
  var promises: List<(Date?, Date?, Run)> = [(office.deadline, whole.finish, run)]
  var departments = List<Outcome>()
  for index, department in office.departments {
    own_run = rollout.play_department(office, plan, seed, 1, index)
    own = Outcome.of(own_run, office.settle_days)
    departments.push(own)
    promises.push((department.deadline, own.finish, own_run))
  }

  var is_late = false, is_met_with_rollbacks = false
  for (deadline, finish, played) in promises {
    last = deadline else continue
    if not office.start.through(last).any(date => finish == date) {
      is_late = true
    } else if played.days.last_where(day => day.date <= last)?.census.rolled_back != 0 {
      is_met_with_rollbacks = true
    }
  }

  expected = Outcomes { office: Outcome { ..whole, is_late, is_met_with_rollbacks }, departments }
  expect play(office, plan, seed, 1, by_department: true) == expected
  expect play(office, plan, seed, 1).office == expected.office
}
