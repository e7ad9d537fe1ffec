import random
import ./samples { any_office_with_deadlines, march, town }

test "ready by is the latest first move that at most one run in ten precedes" (seed: Int) {
  // March 31 stands for no move. The range can be narrow, so that runs tie or most have no move.
  var rng = random.new(seed)
  spread = 1 + rng.below(31)
  days = List.filled_by(1 + rng.below(45), _ => 31 - rng.below(spread))
  outcomes = days.map(day => Outcome { first_wave_move: if day < 31 { march(day) } else { none } })
  latest = days.filter(day => 10 * days.count(other => other < day) <= days.size).max()
  expect ready_by(outcomes) == if latest is some(day) and day < 31 { march(day) } else { none }
}

test "with no deadline and no warning, the table is all there is" {
  expect report(town(), town().plans[1], 1, 3) == """
    Department    Ready by    Typical finish  Bad finish  Hours lost
    Tax           2027-03-09  2027-03-11      2027-03-11          10
    Parks         2027-03-05  2027-03-09      2027-03-09          20
    Whole office  2027-03-05  2027-03-11      2027-03-11          30

    """
}

test "the whole office's row and the warnings come from the runs that compare plays" (seed: Int) {
  office = any_office_with_deadlines(seed)
  trial = comparison.try_plans(office, seed, 12)[1]
  text = report(office, office.plans[1], seed, 12)
  expect text.lines()[4].words().list().join(" ") == row("Whole office", trial.outcomes()).join(" ")
  expect text.ends_with("\n" + scoreboard.warnings(trial))
}
