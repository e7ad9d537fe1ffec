import time { Date }
import ./rollout { Run }
import ./samples { any_office_with_deadlines, march, town }

test "a deadline is met on the day of the finish, and not before it" {
  // The careful plan finishes Parks on March 9 and Tax on March 11.
  (department, finish) = each((none, 11), (0, 11), (1, 9))
  slack = each(-1, 0, 1)
  var office = town()
  edit deadline = if department is some(index) {
    office.departments[index].deadline
  } else {
    office.deadline
  }

  deadline = march(finish + slack)
  expect play(office, office.plans[1], 1, 1).office.is_late == (slack < 0)
}

test "a run is late just if a finish that play shows misses its deadline" (seed: Int) {
  office = any_office_with_deadlines(seed)
  plan = office.plans[0]
  run = rollout.play(office, plan, seed, 1)
  whole = Outcome.of(run, office.settle_days)
  var promises: List<(Date?, Date?, Run)> = [(office.deadline, whole.finish, run)]
  var departments = List<Outcome>()
  for index, department in office.departments {
    own_run = rollout.play_department(office, plan, seed, 1, index)
    own = Outcome.of(own_run, office.settle_days)
    departments.push(own)
    promises.push((department.deadline, own.finish, own_run))
  }

  var is_late = false, is_met_with_rollbacks = false
  for (deadline, finish, played) in promises {
    last = deadline else continue
    if not office.start.through(last).any(date => finish == date) {
      is_late = true
    } else if played.days.last_where(day => day.date <= last)?.census.rolled_back != 0 {
      is_met_with_rollbacks = true
    }
  }

  judged = JudgedRun { outcome: whole, is_late, is_met_with_rollbacks }
  expected = DetailedRun { office: judged, departments }
  expect play(office, plan, seed, 1, by_department: true) == expected
  expect play(office, plan, seed, 1).office == expected.office
}
