import ./office { Application, Blackout }
import ./samples { faulty_town, march, town }

test "with no faults, only hours, counters and blackouts hold the moves back" {
  // The technicians can move 16 desktops a day, Tax can spare 6, and its blackout is March 3 and 4.
  days = play(Office { ..town(), start: march(2) }, town().plans[0], 1, 1)
  expect days.map(day => (day.date, day.census.moving))
    == [(march(2), 16), (march(3), 10), (march(4), 0), (march(5), 4)]
  expect days.sum(day => day.minutes_lost) == 30 * 60
}

test "a blocking fault is met, rolled back and fixed, and only then do moves go on" {
  var office = Office { ..town(), start: march(8) }
  office.applications[1] = Application {
    name: "Till",
    expected_faults: 1.0,
    blocking_percent: 100.0,
    daily_hit_percent: 100.0,
    fix_hours: 0,
    fix_days: 0,
  }

  // Worked by hand. Tax moves 6 and then 4. The first 6 are blocked on day two. On day three
  // there's time for the fix and 5 rollbacks, and the other 4 are blocked. Those 5 move again on
  // day four.
  days = play(office, office.plans[0], 1, run_with_one_certain_fault(office))
  expect days.map(day => day.census.moving) == [16, 14, 0, 5]
  expect days.map(day => day.backlog) == [0, 6, 5, 0]
  expect days.map(day => day.rollbacks) == [0, 0, 5, 0]
  expect days.map(day => day.minutes_lost) == [16 * 60, 14 * 60 + 6 * 450, 5 * 450, 5 * 60]
  expect days.map(day => day.short_counters.join(",")) == ["", "Tax", "", ""]
  expect days.map(day => (day.discovered.size, day.fixed.size)) == [(0, 0), (1, 0), (0, 1), (0, 0)]
}

fn run_with_one_certain_fault(office: Office) -> Int {
  for run in 1..100 {
    var world = World(office, 1, run), hits = 0
    for _ in 0..4 { hits += world.next_hits(office).size }
    if world.unfixed_faults() == 1 and hits == 4 * 10 { return run }
  }

  panic("about one run in five is like that")
}

// A small office with any mix of the things that interact.
data Setup {
  run: u8,
  is_careful: Bool,
  hours: Hours,
  tax_counters: Counters,
  blackout_start: DayOfMarch,
  blackout_days: Counters,
}

type Hours = Int where 1 <= it <= 10
type Counters = Int where 0 <= it <= 9
type DayOfMarch = Int where 1 <= it <= 20

fn Setup.office(self) -> Office {
  var office = faulty_town()
  office.technicians.hours_per_day = @hours
  office.departments[0].counters = @tax_counters
  office.departments[1].blackouts = [
    Blackout { from: march(@blackout_start), to: march(@blackout_start + @blackout_days) },
  ]
  office
}

fn Setup.plan(self) -> Plan {
  town().plans[if @is_careful { 1 } else { 0 }]
}

test "every day keeps the rules" (setup: Setup) {
  office = setup.office()
  var rollout = Rollout(office, setup.plan(), World(office, 1, setup.run))
  var unfixed = List<Fault>()  // Kept from the days' records, apart from the help desk's own list.
  for date in office.working_days() {
    before = copy rollout.fleets
    day = rollout.play_day(office, date)

    var moves = 0
    for i, department in office.departments {
      var moved = 0
      for desktop, state in rollout.fleets[i].states {
        was_old = before[i].states[desktop] is :waiting | :rolled_back
        if was_old and state is not (:waiting | :rolled_back) { moved += 1 }
      }

      if moved == 0 { continue }
      expect not department.blackouts.any(each => each.from.through(each.to).has(date))
      expect not unfixed.any(
        fault => fault.is_blocking and department.applications.has(fault.application)
      )
      expect department.desktops - before[i].count(:blocked) - moved >= department.counters
      moves += moved
    }

    census = day.census
    expect census.moving == moves and moves * 30 <= office.technicians.hours_per_day * 60
    expect census.waiting
        + moves
        + census.migrated
        + census.slowed
        + census.blocked
        + census.rolled_back
      == 30
    expect day.backlog == census.slowed + census.blocked
    unfixed = (unfixed + day.discovered).filter(fault => not day.fixed.has(fault))
  }
}

test "given time, every plan moves everyone and every fault is fixed" (setup: Setup) {
  office = Office { ..setup.office(), weeks: 200 }
  days = play(office, setup.plan(), 1, setup.run)
  expect days[days.size - 1].census.is_all_across()
  expect days.sum(day => day.census.moving) == 30 + days.sum(day => day.rollbacks)
  expect days.sum(day => day.fixed.size) == World(office, 1, setup.run).unfixed_faults()
}
