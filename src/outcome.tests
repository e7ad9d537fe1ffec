import ./fleet { Census }
import ./samples { march }

fn day(date: Int, census: Census) -> Day {
  Day {
    date: march(date),
    pause: none,
    holds: [],
    census,
    backlog: census.slowed + census.blocked,
    rollbacks: census.rolled_back,
    minutes_lost: 10,
    short_counters: [],
    discovered: [],
    fixed: [],
  }
}

// Both desktops move on the first day, but one is rolled back and has to move again.
fn setback() -> List<Day> {
  [
    day(1, Census { moving: 2 }),
    Day { ..day(2, Census { slowed: 1, blocked: 1 }), short_counters: ["Tax", "Parks"] },
    Day { ..day(3, Census { slowed: 1, rolled_back: 1 }), pause: :backlog },
    day(4, Census { migrated: 1, moving: 1 }),
    day(5, Census { migrated: 1, slowed: 1 }),
  ]
}

fn outcome_of(days: [Day], has_faults_left: Bool = false) -> Outcome {
  Outcome.of(Run { days: copy days, has_faults_left })
}

test "a run's days add up to its outcome" {
  expect outcome_of(setback()) == Outcome {
    finish: march(4),
    is_provisional: false,
    peak_backlog: 2,
    minutes_lost: 50,
    rollbacks: 1,
    paused_days: 1,
    short_days: 1,
  }
}

test "a run is unfinished if it ends with a desktop waiting, blocked or rolled back" {
  expect outcome_of(setback()[..each(2, 3)]).finish is none
  expect outcome_of([day(1, Census { moving: 1, waiting: 1 })]).finish is none
}

test "faults that are left make a finish provisional, and don't undo it" {
  finished = outcome_of(setback(), has_faults_left: true)
  expect finished.is_provisional and finished.finish == march(4)
  expect not outcome_of(setback()[..2], has_faults_left: true).is_provisional
}
