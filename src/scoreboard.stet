// The report that compares the plans.
import unicode
import ./comparison { Measure, Rank, Trial }
import ./outcome { Outcome }
import ./wording

pub fn report(trials: [Trial]) -> Text {
  [
    "A typical run (the median of each column)\n" + plan_table(trials, comparison.typical),
    "A bad run (at most one in ten is worse, in each column)\n"
      + plan_table(trials, comparison.bad),
    verdict(trials),
  ].join("\n")
}

fn plan_table(trials: [Trial], rank: Rank) -> Text {
  var rows: List<List<Text>> = [
    [
      "Plan",
      "Finish",
      "Peak backlog",
      "Hours lost",
      "Rollbacks",
      "Days paused",
      "Days counters short",
    ],
  ]
  for trial in trials {
    outcomes = trial.outcomes()
    rows.push([
      trial.plan,
      wording.finish(comparison.finish(outcomes, rank)),
      figure(outcomes, rank, run => run.peak_backlog).with_commas(),
      wording.hours(figure(outcomes, rank, run => run.minutes_lost)),
      figure(outcomes, rank, run => run.rollbacks).with_commas(),
      figure(outcomes, rank, run => run.paused_days).with_commas(),
      figure(outcomes, rank, run => run.short_days).with_commas(),
    ])
  }

  unicode.format_table(rows, [:left, :left, :right, :right, :right, :right, :right])
}

fn figure(outcomes: [Outcome], rank: Rank, column: fn(Outcome) -> Int) -> Int {
  column(comparison.percentile(outcomes, rank, column))
}

fn verdict(trials: [Trial]) -> Text {
  var rows = List<List<Text>>()
  for measure in Measure.all {
    for leader in comparison.leaders(trials, measure) {
      rows.push([
        measure.superlative,
        leader.plan,
        "best or tied in {share(leader.unbeaten_runs, trials[0])}",
      ])
    }
  }

  var text = unicode.format_table(rows, [])
  for trial in trials { text.add(warnings(trial)) }
  text
}

// Says how many of a plan's runs were late, how many met a deadline with desktops rolled back,
// and in how many the weeks ended too soon.
pub fn warnings(trial: Trial) -> Text {
  var text = failures(trial, "didn't finish", trial.unfinished_runs())
  text.add(failures(trial, "was late", trial.late_runs()))

  if trial.runs.find_where(run => run.is_met_with_rollbacks) is some(first) {
    runs = share(trial.runs.count(run => run.is_met_with_rollbacks), trial)
    text.add("{trial.plan} met a deadline with desktops back on the old system in {runs}. ")
    text.add("The first is run {first + 1}.\n")
  }

  provisional = trial.runs.count(run => run.outcome.is_provisional)
  if provisional > 0 {
    text.add("{trial.plan} finished with faults left to fix in {share(provisional, trial)}, ")
    text.add("so more weeks could change its figures.\n")
  }

  text
}

fn failures(trial: Trial, failure: Str, runs: Int) -> Text {
  if runs == 0 { return "" }
  consequence = if trial.is_too_many(runs) { ", so it isn't ranked" } else { "" }
  "{trial.plan} {failure} in {share(runs, trial)}{consequence}.\n"
}

fn share(runs: Int, trial: Trial) -> Text { wording.share(runs, trial.runs.size) }
