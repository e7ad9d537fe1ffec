import random
import ./rollout
import ./samples { any_office, faulty_town, march, trial }

test "a percentile is the lowest score that covers its share of the runs" (
  first: u8,
  rest: List<u8>,
  rank: Rank,
) {
  hours = [Int(first)] + rest.map(each => Int(each))
  runs = trial("Any", hours.map(each => (none, each)))
  found = percentile(runs.outcomes(), rank, run => run.minutes_lost).minutes_lost / 60
  expect hours.count(each => each <= found) * 100 >= hours.size * rank
  expect hours.count(each => each < found) * 100 < hours.size * rank
}

test "the leader has the best median, and is compared run by run" {
  trials = [trial("Quick", [(1, 9), (2, 1), (9, 9)]), trial("Cheap", [(3, 2), (3, 2), (3, 9)])]
  expect leaders(trials, :finish) == [Leader { plan: "Quick", unbeaten_runs: 2 }]
  expect leaders(trials, :time_lost) == [Leader { plan: "Cheap", unbeaten_runs: 2 }]
}

test "a plan can't win by not finishing" {
  unfinished = each(1, 2)
  idle = trial("Idle", List.filled_by(10, run => (if run < unfinished { none } else { 1 }, 0)))
  busy = trial("Busy", List.filled_by(10, _ => (2, 5)))
  expect leaders([idle, busy], :time_lost)[0].plan == if unfinished == 1 { "Idle" } else { "Busy" }
}

test "a run that a plan didn't finish doesn't count as one of its best" {
  stalls = trial("Stalls", List.filled_by(10, run => if run == 0 { (none, 0) } else { (1, 5) }))
  expect leaders([stalls], each(Measure.all)) == [Leader { plan: "Stalls", unbeaten_runs: 9 }]
}

test "a plan isn't beaten by a rival that saved its hours by stalling" {
  stalls = trial("Stalls", List.filled_by(10, run => if run == 0 { (none, 0) } else { (2, 6) }))
  sure = trial("Sure", List.filled_by(10, _ => (1, 5)))
  expect leaders([stalls, sure], each(Measure.all)) == [Leader { plan: "Sure", unbeaten_runs: 10 }]
}

test "ranking takes nine finishes in ten, with no rounding up" {
  finished = each(899, 900)
  runs = List.filled_by(1000, run => (if run < finished { 1 } else { none }, 0))
  expect trial("Any", runs).is_ranked() == (finished == 900)
}

test "a plan that's late in more than one run in ten isn't ranked" {
  late = List.filled_by(each(100, 101), run => run)
  expect trial("Any", List.filled_by(1000, _ => (1, 0)), late).is_ranked() == (late.size == 100)
}

test "a late run is never the best, and beats no other" {
  cheap = trial("Cheap", List.filled_by(10, _ => (1, 5)), late: [0])
  dear = trial("Dear", List.filled_by(10, run => (1, if run == 1 { 0 } else { 6 })), late: [1])
  expect leaders([cheap, dear], :time_lost) == [Leader { plan: "Cheap", unbeaten_runs: 9 }]
}

// Scores are small, so that plans often tie.
test "the leaders are just the ranked plans with the lowest median" (seed: Int, measure: Measure) {
  var rng = random.new(seed)
  runs = 1 + rng.below(20)
  trials = ["A", "B", "C"].map(name => {
    trial(
      name,
      List.filled_by(
        runs,
        _ => (if rng.chance(0.1) { none } else { 1 + rng.below(3) }, rng.below(3)),
      ),
      late: List.filled_by(rng.below(3), _ => rng.below(runs)),
    )
  })

  ranked = trials
    .filter(each => 10 * each.outcomes().count(run => run.finish is none) <= runs)
    .filter(each => 10 * each.runs.count(run => run.is_late) <= runs)
  scores = ranked.map(each => each.outcomes().map(run => match measure {
    :finish => (run.finish else march(31)).day_number()
    :peak_backlog => run.peak_backlog
    :time_lost => run.minutes_lost
  }))

  // Each run is won by the best of the plans that finished it on time, or by nobody.
  winners = List.filled_by(runs, run => {
    finishers = List
      .filled_by(ranked.size, index => index)
      .filter(index => ranked[index].runs[run].outcome.finish is not none)
      .filter(index => not ranked[index].runs[run].is_late)
    best = finishers.map(index => scores[index][run]).min()
    finishers.filter(index => scores[index][run] == best)
  })

  medians = scores.map(each => each.sorted()[(runs - 1) / 2])
  var expected = List<Leader>()
  for index, each in ranked {
    if medians.any(median => median < medians[index]) { continue }
    unbeaten_runs = winners.count(plans => plans.has(index))
    expected.push(Leader { plan: each.plan, unbeaten_runs })
  }

  expect leaders(trials, measure) == expected
}

test "a plan's results depend on the seed, and not on the other plans or the number of runs" {
  office = faulty_town()
  both = try_plans(office, 5, 20)
  alone = try_plans(Office { ..office, plans: [office.plans[1]] }, 5, 10)
  expect alone[0].runs == both[1].runs[..10]
  outcome = Outcome.of(rollout.play(office, office.plans[1], 5, 3), 20)
  expect both[1].runs[2] == JudgedRun { outcome, is_late: false, is_met_with_rollbacks: false }
  expect try_plans(office, 6, 20) != both
}

test "once a run has a finish date, more weeks never change it" (seed: Int) {
  office = any_office(seed)
  by_weeks = [1, 2, 3, 4, 6, 9, 15, 40, 200].map(weeks => {
    try_plans(Office { ..office, weeks }, seed, 2).flat_map(each => each.outcomes())
  })

  for index, longer in by_weeks[1..] {
    for run, shorter in by_weeks[index] {
      expect shorter.finish is none or longer[run].finish == shorter.finish
    }
  }
}
