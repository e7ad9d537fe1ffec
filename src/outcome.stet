// The few numbers by which one plan's run is judged.
import time { Date }
import ./office { Positive }
import ./rollout { Day, Run }

pub data Outcome {
  finish: Date?,         // This is none if the weeks ran out first.
  is_provisional: Bool,  // It finished with faults left to fix, so its other figures may grow.
  peak_backlog: Int,
  minutes_lost: Int,
  rollbacks: Int,
  paused_days: Int,
  short_days: Int,  // Days on which some department couldn't keep all its counters open.
}

pub fn Outcome.of(run: Run, settle_days: Positive) -> Outcome {
  days = run.days
  finish = finish_date(run, settle_days)
  Outcome {
    finish,
    is_provisional: finish is not none and run.has_faults_left,
    peak_backlog: days.map(day => day.backlog).max() else 0,
    minutes_lost: days.sum(day => day.minutes_lost),
    rollbacks: days.sum(day => day.rollbacks),
    paused_days: days.count(day => day.pause is not none),
    short_days: days.count(day => not day.short_counters.is_empty()),
  }
}

// A run finishes with its last move before it settles. If the weeks end first, it has finished only
// if nothing is left that could bring another move.
fn finish_date(run: Run, settle_days: Positive) -> Date? {
  if first_calm_spell(run.days, settle_days) is some(first) { return last_move(run.days[..first]) }
  last = try run.days.last()
  if run.has_faults_left or not last.census.is_all_across() { return none }
  last_move(run.days)
}

// Returns the position of the day that starts the first `length` calm days in a row.
fn first_calm_spell(days: [Day], length: Positive) -> Size? {
  var first: Size = 0
  for index, day in days {
    is_calm = day.census.moving == 0 and day.census.is_all_across()
    if not is_calm { first = index + 1 }
    if index + 1 - first == length { return first }
  }

  none
}

fn last_move(days: [Day]) -> Date? { days.last_where(day => day.census.moving > 0)?.date }
