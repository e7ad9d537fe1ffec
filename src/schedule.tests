import ./samples { town }

// Returns each day's moves in Tax and Parks, if each can take no more than `most` in a day.
fn moves_by_day(plan: Plan, most: Size, days: Int) -> List<(Int, Int)> {
  var schedule = Schedule(town(), plan), result = List<(Int, Int)>()
  for _ in 0..days {
    var moves = [0, 0]
    for department in copy schedule.order {
      moves[department] = min(schedule.quota(department), most)
      schedule.record_moves(department, moves[department])
    }

    result.push((moves[0], moves[1]))
    schedule.end_day()
  }

  result
}

test "the pilot is watched, and then waves follow in the plan's order with rests between" {
  expect moves_by_day(town().plans[1], 8, 7)
    == [(2, 0), (0, 0), (0, 0), (0, 0), (4, 8), (0, 0), (4, 8)]
}

test "a pilot or a wave that's held up carries on, and its rest starts when it's done" {
  plan = Plan { ..town().plans[1], wave_size: 3 }
  expect moves_by_day(plan, 1, 9)
    == [(1, 0), (1, 0), (0, 0), (0, 0), (0, 0), (1, 1), (0, 1), (0, 0), (1, 1)]
}

test "with no pilot and no rest, a wave starts every day in the listed order" {
  expect moves_by_day(town().plans[0], 20, 2) == [(20, 10), (20, 10)]
}
