// The few numbers by which one plan's run is judged.
import time { Date }
import ./office { Positive }
import ./rollout { Day, Run }

pub data Outcome {
  finish: Date?,         // This is none if the weeks ran out first.
  is_provisional: Bool,  // It finished with faults left to fix, so its other figures may grow.
  peak_backlog: Int,
  minutes_lost: Int,
  rollbacks: Int,
  paused_days: Int,
  short_days: Int,  // Days on which some department couldn't keep all its counters open.
}

pub fn Outcome.of(run: Run, settle_days: Positive) -> Outcome {
  // A run that settles finishes with the last move before it did.
  claim every first in 0..run.days.size {
    if settles_at(run.days, first, settle_days) { result.finish == last_move(run.days[..first]) }
  }

  // Any other is unfinished, unless it ends with no desktop to move and no fault to fix.
  claim if never_settles(run.days, settle_days) {
    result.finish == if has_nothing_left(run) { last_move(run.days) } else { none }
  }

  days = run.days
  finish = finish_date(run, settle_days)
  Outcome {
    finish,
    is_provisional: finish is not none and run.has_faults_left,
    peak_backlog: days.map(day => day.backlog).max() else 0,
    minutes_lost: days.sum(day => day.minutes_lost),
    rollbacks: days.sum(day => day.rollbacks),
    paused_days: days.count(day => day.pause is not none),
    short_days: days.count(day => not day.short_counters.is_empty()),
  }
}

fn finish_date(run: Run, settle_days: Positive) -> Date? {
  if first_calm_spell(run.days, settle_days) is some(first) { return last_move(run.days[..first]) }

  // The weeks ended first, so a date holds only if nothing is left that could bring another move.
  last = try run.days.last()
  if run.has_faults_left or not last.census.is_all_across() { return none }
  last_move(run.days)
}

// Returns the position of the day that starts the first `length` calm days in a row.
fn first_calm_spell(days: [Day], length: Positive) -> Size? {
  claim if result is some(first) { settles_at(days, first, length) }
  claim if result is none { never_settles(days, length) }

  var first: Size = 0
  for index, day in days {
    invariant first <= index < first + length

    // The days since `first` are calm, and no spell starts before them.
    invariant every each in first..index { was_calm(days[each]) }
    invariant every earlier in 0..first { not is_calm_spell(days, earlier, length) }

    is_calm = day.census.moving == 0 and day.census.is_all_across()
    if not is_calm { first = index + 1 }
    if index + 1 - first == length { return first }
  }

  none
}

fn last_move(days: [Day]) -> Date? {
  claim (result is none) == every day in days { day.census.moving <= 0 }
  claim every index, day in days {
    if day.census.moving > 0
        and every later in index + 1..days.size { days[later].census.moving <= 0 } {
      result == day.date
    }
  }

  days.last_where(day => day.census.moving > 0)?.date
}

// Nothing that happens after a run has settled changes its finish, or makes it unfinished.
pub proof fn later_days_leave_the_finish(short: Run, long: Run, settle_days: Positive) {
  require not never_settles(short.days, settle_days)
  require short.days.size <= long.days.size and identical(long.days[..short.days.size], short.days)
  claim Outcome.of(long, settle_days).finish == Outcome.of(short, settle_days).finish

  if first_calm_spell(short.days, settle_days) is some(first) {
    prove is_calm_spell(long.days, first, settle_days)
  }
}

spec fn is_across(day: Day) -> Bool {
  day.census.waiting == 0 and day.census.rolled_back == 0 and day.census.blocked == 0
}

spec fn was_calm(day: Day) -> Bool { day.census.moving == 0 and is_across(day) }

spec fn is_calm_spell(days: [Day], first: Int, length: Int) -> Bool {
  0 <= first
    and first + length <= days.size
    and every index in first..first + length { was_calm(days[index]) }
}

spec fn settles_at(days: [Day], first: Int, length: Int) -> Bool {
  is_calm_spell(days, first, length)
    and every earlier in 0..first { not is_calm_spell(days, earlier, length) }
}

spec fn never_settles(days: [Day], length: Int) -> Bool {
  every first in 0..days.size { not is_calm_spell(days, first, length) }
}

spec fn has_nothing_left(run: Run) -> Bool {
  not run.has_faults_left and run.days.last() is some(last) and is_across(last)
}
