import ./samples { faulty_town, trial }

test "a percentile is the lowest score that covers its share of the runs" (
  first: u8,
  rest: List<u8>,
  rank: Rank,
) {
  hours = [Int(first)] + rest.map(each => Int(each))
  runs = trial("Any", hours.map(each => (none, each)))
  found = runs.percentile(rank, run => run.minutes_lost).minutes_lost / 60
  expect hours.count(each => each <= found) * 100 >= hours.size * rank
  expect hours.count(each => each < found) * 100 < hours.size * rank
}

test "the leader has the best median, and is compared run by run" {
  trials = [trial("Quick", [(1, 9), (2, 1), (9, 9)]), trial("Cheap", [(3, 2), (3, 2), (3, 9)])]
  expect leaders(trials, :finish) == [Leader { plan: "Quick", unbeaten_runs: 2 }]
  expect leaders(trials, :time_lost) == [Leader { plan: "Cheap", unbeaten_runs: 2 }]
}

test "a plan can't win by not finishing" {
  unfinished = each(1, 2)
  idle = trial("Idle", List.filled_by(10, run => (if run < unfinished { none } else { 1 }, 0)))
  busy = trial("Busy", List.filled_by(10, _ => (2, 5)))
  expect leaders([idle, busy], :time_lost)[0].plan == if unfinished == 1 { "Idle" } else { "Busy" }
}

test "a plan's results depend on the seed, and not on the other plans or the number of runs" {
  office = faulty_town()
  both = try_plans(office, 5, 20)
  alone = try_plans(Office { ..office, plans: [office.plans[1]] }, 5, 10)
  expect alone[0].outcomes == both[1].outcomes[..10]
  expect both[1].outcomes[2] == Outcome.of(rollout.play(office, office.plans[1], 5, 3))
  expect try_plans(office, 6, 20) != both
}
