// The few numbers by which one plan's run is judged.
import time { Date }
import ./rollout { Day, Run }

pub data Outcome {
  finish: Date?,         // This is none if the weeks ran out first.
  is_provisional: Bool,  // It finished with faults left to fix, so more weeks could change it.
  peak_backlog: Int,
  minutes_lost: Int,
  rollbacks: Int,
  paused_days: Int,
  short_days: Int,  // Days on which some department couldn't keep all its counters open.
}

pub fn Outcome.of(run: Run) -> Outcome {
  days = run.days
  finish = finish_date(days)
  Outcome {
    finish,
    is_provisional: finish is not none and run.has_faults_left,
    peak_backlog: days.map(day => day.backlog).max() else 0,
    minutes_lost: days.sum(day => day.minutes_lost),
    rollbacks: days.sum(day => day.rollbacks),
    paused_days: days.count(day => day.pause is not none),
    short_days: days.count(day => not day.short_counters.is_empty()),
  }
}

// A rollout finishes with its last move, so a late rollback puts the date back.
fn finish_date(days: [Day]) -> Date? {
  last = try days.last()
  if not last.census.is_all_across() { return none }
  days.last_where(day => day.census.moving > 0)?.date
}
