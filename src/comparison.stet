// Plays every plan against the same runs, and works out which did best.
import parallel
import time { Date }
import ./judge { JudgedRun }
import ./office { Office }
import ./outcome { Outcome }

// A plan's runs. Those at the same position in different plans had the same hidden faults.
pub data Trial { plan: Text, runs: List<JudgedRun> } where runs.size > 0

pub table Measure | superlative: Str {
  finish          | "Soonest finish"
  peak_backlog    | "Smallest backlog"
  time_lost       | "Fewest hours lost"
}

// A plan with the best typical score. `unbeaten_runs` counts the runs that it finished on time, and
// that no other ranked plan finished on time with a better score.
pub data Leader { plan: Text, unbeaten_runs: Int }

pub type Runs = Int where 1 <= it <= 100_000
pub type Rank = Int where 1 <= it <= 100

pub const typical: Rank = 50
pub const bad: Rank = 90

// How many runs the reports set aside as bad luck. A ranked plan may be late in that many, or
// unfinished, and that many may come before a "Ready by" date. It's also as many as can be worse
// than the `bad` run, so a ranked plan's bad finish is always a date.
pub fn one_in_ten(runs: Int) -> Int { runs / 10 }

pub fn try_plans(office: Office, seed: Int, runs: Runs) -> List<Trial> {
  office.plans.map(plan => {
    judged = parallel.filled_by(runs, index => judge.play(office, plan, seed, index + 1).office)
    Trial { plan: plan.name, runs: judged }
  })
}

// Lower is better. An unfinished run is later than any date.
pub fn Measure.score(self, outcome: Outcome) -> Int {
  match self {
    :finish => if outcome.finish is some(date) { date.day_number() } else { Int.max_value() }
    :peak_backlog => outcome.peak_backlog
    :time_lost => outcome.minutes_lost
  }
}

// Returns the lowest-scoring outcome that's at least as bad as `rank` percent of the runs. It's a
// real run and not an average, so that an unfinished one can be the answer.
pub fn percentile(outcomes: [Outcome], rank: Rank, score: fn(Outcome) -> Int) -> Outcome {
  require outcomes.size > 0

  outcomes.sorted_by(outcome => score(outcome))[(outcomes.size * rank).ceil_div(100) - 1]
}

pub fn finish(outcomes: [Outcome], rank: Rank) -> Date? {
  percentile(outcomes, rank, outcome => Measure.finish.score(outcome)).finish
}

// The office's outcome in each run.
pub fn Trial.outcomes(self) -> List<Outcome> { @runs.map(run => run.outcome) }

fn Trial.finished_runs(self) -> Int { @runs.count(run => run.outcome.finish is not none) }

pub fn Trial.unfinished_runs(self) -> Int { @runs.size - @finished_runs() }

pub fn Trial.late_runs(self) -> Int { @runs.count(run => run.is_late) }

// Whether being late, or unfinished, in that many runs keeps the plan from being ranked.
pub fn Trial.is_too_many(self, runs: Int) -> Bool { runs > one_in_ten(@runs.size) }

// A plan that moves nobody loses no hours, so only those that finish nine times in ten are ranked.
// They have to meet their deadlines as often.
pub fn Trial.is_ranked(self) -> Bool {
  not @is_too_many(@unfinished_runs()) and not @is_too_many(@late_runs())
}

fn Trial.typical_score(self, measure: Measure) -> Int {
  measure.score(percentile(@outcomes(), typical, outcome => measure.score(outcome)))
}

// Returns several plans if they tie, and none if no plan is ranked.
pub fn leaders(trials: [Trial], measure: Measure) -> List<Leader> {
  // No plan is recommended that's late, or unfinished, in more than one run in ten.
  claim every leader in result {
    any trial in trials {
      trial.plan == leader.plan
        and 10 * trial.runs.count(run => run.is_late) <= trial.runs.size
        and 10 * trial.runs.count(run => run.outcome.finish is not none) >= 9 * trial.runs.size
    }
  }

  ranked = trials.filter(trial => trial.is_ranked())
  best = ranked.map(trial => trial.typical_score(measure)).min() else return []
  ranked.filter(trial => trial.typical_score(measure) == best).map(trial => {
    Leader { plan: trial.plan, unbeaten_runs: unbeaten_runs(trial, ranked, measure) }
  })
}

fn unbeaten_runs(trial: Trial, rivals: [Trial], measure: Measure) -> Int {
  // A plan is never called the best in more runs than it finished on time.
  claim result <= trial.runs.count(run => run.outcome.finish is not none and not run.is_late)

  var count = 0
  for index, run in trial.runs {
    is_beaten = rivals.any(rival => measure.beats(rival.runs[index], run))
    if run.is_on_time() and not is_beaten { count += 1 }
  }

  count
}

// An unfinished run beats nothing, since it hasn't paid for the moves that it has yet to make.
// Nor does a late one.
fn Measure.beats(self, run: JudgedRun, other: JudgedRun) -> Bool {
  run.is_on_time() and @score(run.outcome) < @score(other.outcome)
}
