// The few numbers that sum up one run, for the office or for a department.
import time { Date }
import ./day { Day }
import ./office { Office, Plan, Positive }
import ./rollout { Run }

pub data Outcome {
  first_wave_move: Date? = none,
  finish: Date? = none,  // This is none if the weeks ran out first.
  // It finished with faults left to fix, so its other figures may grow.
  is_provisional: Bool = false,
  peak_backlog: Int = 0,
  minutes_lost: Int = 0,
  rollbacks: Int = 0,
  paused_days: Int = 0,
  short_days: Int = 0,  // Days on which some department couldn't keep all its counters open.
}

// Returns the office's outcome, and if `by_department` is true, each department's. The days aren't
// kept, so `observe` is shown each one as it ends.
pub fn play(
  office: Office,
  plan: Plan,
  seed: Int,
  run: Int,
  by_department: Bool,
  observe: fn(Day),
) -> (Outcome, List<Outcome>) {
  count = if by_department { office.departments.size } else { 0 }
  followed = List.filled_by(count, index => Size(index))
  var whole = Tally(office.settle_days), parts = followed.map(_ => Tally(office.settle_days))
  faults_left = rollout.play_days(office, plan, seed, run, followed, day => {
    whole.add(day)
    for index, own in day.departments { parts[index].add(own) }
    observe(day)
  })

  departments = followed.map(index => parts[index].outcome(faults_left.in_departments[index]))
  (whole.outcome(faults_left.in_office), departments)
}

pub fn Outcome.of(run: Run, settle_days: Positive) -> Outcome {
  claim is_finish(result.finish, run.days, run.has_faults_left, settle_days)

  var tally = Tally(settle_days)
  for done, day in run.days {
    invariant tally.settle_days == settle_days and identical(tally.days, run.days[..done])

    tally.add(day)
  }

  tally.outcome(run.has_faults_left)
}

// Works out an outcome a day at a time, without keeping the days.
type Tally {
  settle_days: Positive,
  totals: Outcome = Outcome {},
  day_count: Size = 0,
  is_all_across: Bool = false,

  // These two stop changing once the run has settled.
  first_calm: Size = 0,  // The position after the last day that wasn't calm.
  last_move: Date? = none,

  days: ProofOnly<List<Day>> = proof_only([]),
}
  claim @first_calm <= @day_count and @day_count == @days.size
  claim @is_all_across == ends_across(@days)
  claim @last_move == last_move(@days[..@first_calm])
  claim if @day_count - @first_calm >= @settle_days {
    settles_at(@days, @first_calm, @settle_days)
  } else {
    (every index in @first_calm..@day_count { was_calm(@days[index]) })
      and (@first_calm == 0 or not was_calm(@days[@first_calm - 1]))
      and never_settles(@days, @settle_days)
      and @last_move == last_move(@days)
  }

fn Tally.new(settle_days: Positive) -> Tally { Tally { settle_days } }

fn Tally.has_settled(self) -> Bool { @day_count - @first_calm >= @settle_days }

fn Tally.add(edit self, day: Day) {
  claim @settle_days == old @settle_days and identical(@days, old @days + [day])

  if not @has_settled() {
    is_calm = day.census.moving == 0 and day.census.is_all_across()
    if not is_calm { @first_calm = @day_count + 1 }
    if day.census.moving > 0 { @last_move = day.date }
  }

  @day_count += 1
  @is_all_across = day.census.is_all_across()
  @days = proof_only(@days + [day])

  if @totals.first_wave_move is none and day.census.moving > 0 and not day.is_pilot {
    @totals.first_wave_move = day.date
  }

  @totals.peak_backlog = max(@totals.peak_backlog, day.backlog)
  @totals.minutes_lost += day.minutes_lost
  @totals.rollbacks += day.rollbacks
  if day.pause is not none { @totals.paused_days += 1 }
  if not day.short_counters.is_empty() { @totals.short_days += 1 }
}

fn Tally.outcome(self, has_faults_left: Bool) -> Outcome {
  claim is_finish(result.finish, @days, has_faults_left, @settle_days)

  // If the weeks ended first, a date holds only if nothing is left that could bring another move.
  is_final = @has_settled() or (@is_all_across and not has_faults_left)
  finish = if is_final { @last_move } else { none }
  Outcome { ..@totals, finish, is_provisional: finish is not none and has_faults_left }
}

// Nothing that happens after a run has settled changes its finish, or makes it unfinished.
pub proof fn later_days_leave_the_finish(short: Run, long: Run, settle_days: Positive) {
  require not never_settles(short.days, settle_days)
  require short.days.size <= long.days.size and identical(long.days[..short.days.size], short.days)
  claim Outcome.of(long, settle_days).finish == Outcome.of(short, settle_days).finish
}

// When a run has a finish, so does each of its departments, and none is later.
pub proof fn departments_finish_no_later(own: Run, whole: Run, settle_days: Positive) {
  require is_share_of(own.days, whole.days)
  require whole.has_faults_left or not own.has_faults_left
  claim not misses(Outcome.of(whole, settle_days).finish, Outcome.of(own, settle_days).finish)

  prove every first in 0..whole.days.size {
    if is_calm_spell(whole.days, first, settle_days) { is_calm_spell(own.days, first, settle_days) }
  }

  prove every end in 0..=whole.days.size {
    every own_end in 0..=end {
      last_move(own.days[..own_end]) is none
        or not misses(last_move(whole.days[..end]), last_move(own.days[..own_end]))
    }
  }
}

// The days are in order. The department's moves are among the office's, and it's across whenever
// the office is, but never before it has made a move.
spec fn is_share_of(own: [Day], whole: [Day]) -> Bool {
  own.size == whole.size and every index, day in own {
    (every later in index..whole.size { day.date <= whole[later].date })
      and 0 <= day.census.moving <= whole[index].census.moving
      and (is_across(day) or not is_across(whole[index]))
      and (not is_across(day) or any earlier in 0..=index { own[earlier].census.moving > 0 })
  }
}

// A run that settles finishes with the last move before it did. Any other is unfinished, unless it
// ends with no desktop to move and no fault to fix.
spec fn is_finish(finish: Date?, days: [Day], has_faults_left: Bool, settle_days: Int) -> Bool {
  if never_settles(days, settle_days) {
    finish == if ends_across(days) and not has_faults_left { last_move(days) } else { none }
  } else {
    any first in 0..days.size {
      settles_at(days, first, settle_days) and finish == last_move(days[..first])
    }
  }
}

spec fn last_move(days: [Day]) -> Date? {
  claim (result is none) == every day in days { day.census.moving <= 0 }
  claim every index, day in days {
    if day.census.moving > 0
        and every later in index + 1..days.size { days[later].census.moving <= 0 } {
      result == day.date
    }
  }

  last = days.last() else return none
  if last.census.moving > 0 { last.date } else { last_move(days[..days.size - 1]) }
}

pub spec fn misses(deadline: Date?, finish: Date?) -> Bool {
  deadline is some(last) and (finish is none or (finish is some(date) and date > last))
}

spec fn is_across(day: Day) -> Bool {
  day.census.waiting == 0 and day.census.rolled_back == 0 and day.census.blocked == 0
}

spec fn was_calm(day: Day) -> Bool { day.census.moving == 0 and is_across(day) }

spec fn is_calm_spell(days: [Day], first: Int, length: Int) -> Bool {
  0 <= first
    and first + length <= days.size
    and every index in first..first + length { was_calm(days[index]) }
}

spec fn settles_at(days: [Day], first: Int, length: Int) -> Bool {
  is_calm_spell(days, first, length)
    and every earlier in 0..first { not is_calm_spell(days, earlier, length) }
}

spec fn never_settles(days: [Day], length: Int) -> Bool {
  every first in 0..days.size { not is_calm_spell(days, first, length) }
}

spec fn ends_across(days: [Day]) -> Bool { days.last() is some(last) and is_across(last) }
