import ./samples { trial }

test "each column is ranked by itself, and a plan that often doesn't finish is left unranked" {
  trials = [trial("Stuck", [(none, 1), (2, 3), (4, 2)]), trial("Sure", [(9, 10), (8, 30), (7, 20)])]
  expect report(trials) == """
    A typical run (the median of each column)
    Plan   Finish      Peak backlog  Hours lost  Rollbacks  Days paused  Days counters short
    Stuck  2027-03-04             4           2          6            8                   10
    Sure   2027-03-08            40          20         60           80                  100

    A bad run (at most one in ten is worse, in each column)
    Plan   Finish      Peak backlog  Hours lost  Rollbacks  Days paused  Days counters short
    Stuck  unfinished             6           3          9           12                   15
    Sure   2027-03-09            60          30         90          120                  150

    Soonest finish     Sure  best or tied in 3 of 3 runs
    Smallest backlog   Sure  best or tied in 3 of 3 runs
    Fewest hours lost  Sure  best or tied in 3 of 3 runs
    Stuck didn't finish in 1 of 3 runs, so it isn't ranked.

    """
}

expect verdict([trial("Stuck", [(none, 1)])])
  == "Stuck didn't finish in 1 of 1 run, so it isn't ranked.\n"

test "every plan that sometimes doesn't finish is named, even if it's ranked" {
  sure = trial("Sure", List.filled_by(10, _ => (2, 1)))
  likely = trial("Likely", List.filled_by(10, run => (if run == 0 { none } else { 3 }, 2)))
  expect verdict([sure, likely]).ends_with("runs\nLikely didn't finish in 1 of 10 runs.\n")
}

test "a warning says that a plan isn't ranked only if its own count is too high" {
  (unfinished, first_end) = each((1, ""), (2, ", so it isn't ranked"))
  (late, second_end) = each((1, ""), (2, ", so it isn't ranked"))
  runs = List.filled_by(10, run => (if run < unfinished { none } else { 3 }, 2))
  var shaky = trial("Shaky", runs, late: [9, 8][..late])
  shaky.runs[5].outcome.is_provisional = true
  expect shaky.is_ranked() == (unfinished == 1 and late == 1)
  expect warnings(shaky) == """
    Shaky didn't finish in {unfinished} of 10 runs{first_end}.
    Shaky was late in {late} of 10 runs{second_end}.
    Shaky finished with faults left to fix in 1 of 10 runs, so more weeks could change its figures.

    """
}

test "rollbacks at a deadline leave a plan ranked, and the first such run has no commas" {
  var shaky = trial("Shaky", List.filled_by(3000, _ => (3, 2)))
  for edit run in shaky.runs[1233..] { run.is_met_with_rollbacks = true }
  expect verdict([shaky]).ends_with(
    "Shaky  best or tied in 3,000 of 3,000 runs\n"
      + "Shaky met a deadline with desktops back on the old system in 1,767 of 3,000 runs. "
      + "The first is run 1234.\n"
  )
}
