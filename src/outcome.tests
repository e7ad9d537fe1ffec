import ./fleet { Census }
import ./samples { march, quiet_day }

// A day that closes with these desktops, and loses ten minutes.
fn day_with(date: Int, census: Census) -> Day {
  Day {
    ..quiet_day(date),
    census,
    backlog: census.slowed + census.blocked,
    rollbacks: census.rolled_back,
    minutes_lost: 10,
  }
}

// Both desktops move on the first day, but one is rolled back and has to move again.
fn setback() -> List<Day> {
  [
    day_with(1, Census { moving: 2 }),
    Day { ..day_with(2, Census { slowed: 1, blocked: 1 }), short_counters: ["Tax", "Parks"] },
    Day { ..day_with(3, Census { slowed: 1, rolled_back: 1 }), pause: :backlog },
    day_with(4, Census { migrated: 1, moving: 1 }),
    day_with(5, Census { migrated: 1, slowed: 1 }),
  ]
}

fn outcome_of(days: [Day], has_faults_left: Bool = false, settle_days: Positive = 20) -> Outcome {
  Outcome.of(Run { days: copy days, has_faults_left }, settle_days)
}

test "a run's days add up to its outcome" {
  expect outcome_of(setback()) == Outcome {
    first_wave_move: march(1),
    finish: march(4),
    is_provisional: false,
    peak_backlog: 2,
    minutes_lost: 50,
    rollbacks: 1,
    paused_days: 1,
    short_days: 1,
  }
}

test "a run that hasn't settled is unfinished if it ends with a desktop waiting, blocked or rolled back" {
  expect outcome_of(setback()[..each(2, 3)]).finish is none
  expect outcome_of([day_with(1, Census { moving: 1, waiting: 1 })]).finish is none
}

test "a run that hasn't settled is unfinished if faults are left" {
  expect outcome_of(setback(), has_faults_left: true, settle_days: 2).finish is none
}

test "the first move in a wave is never the pilot's, and can be a desktop's second" {
  var days = setback()
  days[0].is_pilot = true
  expect outcome_of(days).first_wave_move == march(4)
  expect outcome_of(days[..3]).first_wave_move is none
}

test "calm days have to come in a row" {
  interruption = each(
    Census { migrated: 1, blocked: 1 },
    Census { migrated: 1, rolled_back: 1 },
    Census { migrated: 1, moving: 1 },
  )
  days = setback() + [day_with(8, interruption), day_with(9, Census { migrated: 2 })]
  expect outcome_of(days, has_faults_left: true, settle_days: 2).finish is none
}

test "a run that has settled stays finished, and what happens later counts in its other figures" {
  days = setback() + [day_with(8, Census { blocked: 2 }), day_with(9, Census { rolled_back: 2 })]
  outcome = outcome_of(days, settle_days: 1)
  expect (outcome.finish, outcome.rollbacks, outcome.minutes_lost) == (march(4), 3, 70)
}

test "faults that are left once a run has settled make it provisional, and don't undo its finish" {
  finished = outcome_of(setback(), has_faults_left: true, settle_days: 1)
  expect finished.is_provisional and finished.finish == march(4)
  expect not outcome_of(setback()[..2], has_faults_left: true).is_provisional
}
