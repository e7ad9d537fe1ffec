import ./fleet { Census, Hold }
import ./model { Encounter, Luck }
import ./office { Application, Blackout, Department, Losses, PauseRules, Positive }
import ./outcome { Outcome }
import ./samples {
  any_office, any_office_with_deadlines, any_rushed_office, faulty_town, march, town,
}

test "with no faults, only hours, counters and blackouts hold the moves back" {
  // The technicians can move 16 desktops a day, Tax can spare 6, and its blackout is March 3 and 4.
  days = play(Office { ..town(), start: march(2) }, town().plans[0], 1, 1).days
  expect days.map(day => (day.date, day.census.moving))
    == [(march(2), 16), (march(3), 10), (march(4), 0), (march(5), 4)]
  expect days.sum(day => day.minutes_lost) == 30 * 60
  expect days.map(day => day.holds.has(:blackout)) == [false, false, true, false]
}

test "a blocking fault is met, rolled back and fixed, and only then do moves go on" {
  office = town_with_certain_crash()

  // Worked by hand. Tax moves 6 and then 4. The first 6 are blocked on day two. On day three
  // there's time for the fix and 5 rollbacks, and the other 4 are blocked. Those 5 move again on
  // day four.
  days = play(office, office.plans[0], 1, run_with_one_certain_fault(office)).days
  expect days.map(day => day.census.moving) == [16, 14, 0, 5]
  expect days.map(day => day.backlog) == [0, 6, 5, 0]
  expect days.map(day => day.rollbacks) == [0, 0, 5, 0]
  expect days.map(day => day.minutes_lost) == [16 * 60, 14 * 60 + 6 * 450, 5 * 450, 5 * 60]
  expect days.map(day => day.short_counters.join(",")) == ["", "Tax", "", ""]
  expect days.map(day => (day.discovered.size, day.fixed.size)) == [(0, 0), (1, 0), (0, 1), (0, 0)]
}

test "a pause holds back even the departments that the fault doesn't touch" {
  office = town_with_certain_crash()
  plan = Plan { name: "Wary", wave_size: 6, pause: PauseRules { quiet_days: 3 } }
  days = play(office, plan, 1, run_with_one_certain_fault(office)).days[..6]
  expect days.map(day => day.census.moving) == [6, 6, 0, 0, 0, 6]
  expect days.map(day => day.pause == :new_fault) == [false, false, true, true, true, false]
}

test "the help desk gets only the minutes that the day's moves leave" {
  var office = town_with_certain_crash()
  office.departments[1].desktops = 40
  plan = Plan { name: "Quick", wave_size: 100 }

  // Tax's first 6 are blocked on day two. Day three's moves fill its 480 minutes. Day four has the
  // last 2 moves, and the 420 minutes that they leave are enough for 4 rollbacks and not for 5.
  days = play(office, plan, 1, run_with_one_certain_fault(office)).days[..4]
  expect days.map(day => day.census.moving) == [16, 16, 16, 2]
  expect days.map(day => day.rollbacks) == [0, 0, 0, 4]
}

test "a slowed desktop loses its minutes on each day that it's slowed" {
  var office = town_with_certain_crash()
  office.applications[1].blocking_percent = 0.0
  office.staff_minutes_lost = Losses { moving: 1, slowed: 100, blocked: 1000 }

  // The 6 that Tax moved on day one are slowed on day two, and all 10 on day three, until its fix.
  days = play(office, office.plans[0], 1, run_with_one_certain_fault(office)).days
  expect days.map(day => day.minutes_lost) == [16, 14 + 6 * 100, 10 * 100, 0]
}

test "a day isn't counted as paused if the plan had nothing to move" {
  office = town_with_certain_crash()
  run = run_with_one_certain_fault(office)

  // The fault is reported on day two, so days three to six are quiet. The first two are a rest.
  pause = PauseRules { quiet_days: 4 }
  resting = Plan { name: "Resting", wave_size: 6, days_between_waves: 3, pause }
  expect play(office, resting, 1, run).days[..7].map(day => day.pause is not none)
    == [false, false, false, false, true, true, false]

  // This plan's wave is still open on day three, but no desktop is left for it.
  var minor = copy office
  minor.applications[1].blocking_percent = 0.0
  days = play(minor, Plan { name: "Done", wave_size: 100, pause }, 1, run).days
  expect days.map(day => day.pause is not none) == [false, false, false, false]
}

test "a rush drops the pilot, but still waits for blackouts and leaves the counters open" {
  // The pilot is waiting for Tax's blackout, March 3 and 4. Tax can spare 6 desktops a day.
  plan = Plan { ..town().plans[1], rush_from: march(4) }
  days = play(Office { ..town(), start: march(3) }, plan, 1, 1).days
  expect days.map(day => day.census.moving) == [0, 16, 10, 4]
  expect days.map(day => day.is_pilot) == [true, false, false, false]
  expect days.map(day => day.is_limited_by_counters) == [false, false, true, false]
}

test "a rush ends a pause, but waits for a known blocking fault before it moves desktops again" {
  var office = town_with_certain_crash()
  office.applications[1].fix_days = 5  // This run's fault is an easy one, and waits for 3.
  pause = PauseRules { quiet_days: 9 }
  plan = Plan { name: "Wary", wave_size: 6, pause, rush_from: march(11) }

  // The fault is reported on day two, and fixed after day six. The rush begins on day four, with
  // the 18 left in Parks. Tax was wholly rolled back, and can spare 6 desktops a day.
  days = play(office, plan, 1, run_with_one_certain_fault(office)).days
  expect days.filter(day => not day.fixed.is_empty()).map(day => day.date) == [march(15)]
  expect days.map(day => day.census.moving) == [6, 6, 0, 16, 2, 0, 6, 4]
  expect days.filter(day => day.pause is not none).map(day => day.date) == [march(10)]
  expect days.filter(day => day.holds.has(:blocking_fault)).map(day => day.date) == [march(15)]
}

test "a rush has room for the largest department in one day" {
  var office = town()
  office.technicians.hours_per_day = 4_294_967_295.0
  office.departments = [Department { name: "All", desktops: 1_000_000, applications: [] }]
  plan = Plan { name: "Slow", wave_size: 1, rush_from: march(1) }
  expect play(office, plan, 1, 1).days.map(day => day.census.moving) == [1_000_000]
}

fn town_with_certain_crash() -> Office {
  var office = Office { ..town(), start: march(8) }
  office.applications[1] = Application {
    name: "Till",
    expected_faults: 1.0,
    blocking_percent: 100.0,
    daily_hit_percent: 100.0,
    fix_hours: 0.0,
    fix_days: 0,
  }

  office
}

fn run_with_one_certain_fault(office: Office) -> Int {
  for run in 1..100 {
    var world = World(office, 1, run), hits = 0
    for _ in 0..4 { hits += world.next_hits(office).size }
    if world.unfixed_faults() == 1 and hits == 4 * 10 { return run }
  }

  panic("about one run in five is like that")
}

// A small office with any mix of the things that interact.
data Setup {
  run: u8,
  is_careful: Bool,
  pauses: Pauses,
  hours: Hours,
  tax_counters: Counters,
  blackout_start: DayOfMarch,
  blackout_days: Counters,
  rush_day: DayOfMarch?,
}

table Pauses | rules: PauseRules {
  without    | PauseRules {}
  backlog    | PauseRules { backlog_above: 3, resume_at: 0 }
  faults     | PauseRules { open_faults_above: 0 }
  news       | PauseRules { quiet_days: 3 }
}

type Hours = Int where 1 <= it <= 10
type Counters = Int where 0 <= it <= 9
type DayOfMarch = Int where 1 <= it <= 20

fn Setup.office(self) -> Office {
  var office = faulty_town()
  office.technicians.hours_per_day = F64(@hours)
  office.departments[0].counters = @tax_counters
  office.departments[1].blackouts = [
    Blackout { from: march(@blackout_start), to: march(@blackout_start + @blackout_days) },
  ]
  office
}

fn Setup.plan(self) -> Plan {
  rush_from = @rush_day.map(day => march(day))
  Plan { ..town().plans[if @is_careful { 1 } else { 0 }], pause: @pauses.rules, rush_from }
}

test "every day keeps the rules" (setup: Setup) {
  office = setup.office()
  var rollout = Rollout(office, setup.plan(), World(office, 1, setup.run))
  var unfixed = List<Fault>()  // Kept from the days' records, apart from the help desk's own list.
  for date in office.working_days() {
    before = copy rollout.fleets
    day = rollout.play_day(office, date)

    var moves = 0
    for i, department in office.departments {
      var moved = 0
      for desktop, state in rollout.fleets[i].states {
        was_old = before[i].states[desktop] is :waiting | :rolled_back
        if was_old and state is not (:waiting | :rolled_back) { moved += 1 }
      }

      if moved == 0 { continue }
      expect day.pause is none
      expect not department.blackouts.any(each => each.from.through(each.to).has(date))
      expect not unfixed.any(
        fault => fault.is_blocking and department.applications.has(fault.application)
      )
      expect department.desktops - before[i].count(:blocked) - moved >= department.counters
      moves += moved
    }

    census = day.census
    expect census.moving == moves and moves * 30 <= setup.hours * 60
    expect census.waiting
        + moves
        + census.migrated
        + census.slowed
        + census.blocked
        + census.rolled_back
      == 30
    expect day.backlog == census.slowed + census.blocked
    unfixed = (unfixed + day.discovered).filter(fault => not day.fixed.has(fault))
  }
}

test "faults that nobody has reported yet make no difference to any decision" (
  setup: Setup,
  today: DayOfMarch,
) {
  office = setup.office()
  dates = office.working_days()
  var real = Rollout(office, setup.plan(), World(office, 1, setup.run))
  var without_hidden = copy real
  past = dates[..today].map(date => real.play_day(office, date))

  // Replay the same days in a world that has only the faults that were reported in them.
  for id in 0..without_hidden.world.unfixed_faults() {
    is_reported = past.any(day => day.discovered.any(fault => fault.id == id))
    if not is_reported { without_hidden.world.fix(id) }
  }

  expect dates[..today].map(date => without_hidden.play_day(office, date)) == past
  actual = real.play_day(office, dates[today])
  replayed = without_hidden.play_day(office, dates[today])
  expect (actual.pause, actual.census.moving) == (replayed.pause, replayed.census.moving)
}

test "given time, every plan moves everyone and every fault is fixed" (setup: Setup) {
  office = Office { ..setup.office(), weeks: 200 }
  days = play(office, setup.plan(), 1, setup.run).days
  expect days[days.size - 1].census.is_all_across()
  expect days.sum(day => day.census.moving) == 30 + days.sum(day => day.rollbacks)
  expect days.sum(day => day.fixed.size) == World(office, 1, setup.run).unfixed_faults()
}

// The run's luck is drawn once, before any plan is played, so no plan can have changed it.
fn luck_of(office: Office, seed: Int, run: Int) -> List<Luck> {
  var world = World(office, seed, run)
  office.working_days().map(date => {
    hits = world.next_hits(office).map(hit => {
      id = hit.fault_id
      Encounter { fault: world.fault(id), daily_chance: world.daily_chance(id), seat: hit.seat }
    })

    Luck { date, hits }
  })
}

// An application has the same faults in any office that uses it, and none in one that doesn't.
fn faults_of(office: Office, department: Size, seed: Int, run: Int) -> Int {
  alone = Office { ..office, departments: [office.departments[department]] }
  World(alone, seed, run).unfixed_faults()
}

// Every day of the weeks, with all the departments followed.
fn days_by_department(office: Office, plan: Plan, seed: Int, run: Int) -> List<Day> {
  followed = List.filled_by(office.departments.size, index => Size(index))
  var rollout = Rollout(office, plan, World(office, seed, run))
  office.working_days().map(date => rollout.play_day(office, date, followed))
}

fn expect_model_agrees(office: Office, seed: Int, run: Int) {
  luck = luck_of(office, seed, run)
  for plan in office.plans {
    played = play(office, plan, seed, run)
    days = played.days
    expected = model.play(office, plan, luck)
    for index, day in days { expect day == Day { ..expected[index], departments: [] } }
    expect days_by_department(office, plan, seed, run) == expected
    expect Outcome.of(played, office.settle_days).finish
      == model.finish(office, expected, World(office, seed, run).unfixed_faults())

    for index in 0..office.departments.size {
      own = play_department(office, plan, seed, run, index)
      faults = faults_of(office, index, seed, run)
      expect own.days == expected[..days.size].map(day => day.departments[index])
      expect own.has_faults_left == (own.days.sum(day => day.fixed.size) < faults)
      expect Outcome.of(own, office.settle_days).finish
        == model.department_finish(office, expected, index, faults)
    }

    // If it stopped early, there was nothing more to see.
    for day in expected[days.size..] {
      expect day.census == Census { migrated: office.desktops() }
      expect day.discovered.is_empty() and day.fixed.is_empty()
    }
  }
}

test "every plan meets the same luck, and plays it as the plain model does" (
  office_seed: Int,
  seed: Int,
  run: u16,
  hundredths: u8,
) {
  var office = any_office(office_seed)
  office.technicians.hours_per_day += F64(hundredths) / 100.0
  expect_model_agrees(office, seed, run)
}

test "the model agrees on offices that have every kind of day between them" {
  set_time_limit(120s)
  var days = List<Day>()
  for seed in 0..150 {
    office = any_office(seed)
    expect_model_agrees(office, 1, seed)
    days.append(play(office, office.plans[0], 1, seed).days)
  }

  expect Pause.all.all(pause => days.any(day => day.pause == pause))
  expect Hold.all.all(hold => days.any(day => day.holds.has(hold)))
  expect days.any(day => day.is_limited_by_counters)
  expect days.any(day => day.rollbacks > 0 and day.census.moving > 0 and day.census.slowed > 0)
  expect days.any(day => day.short_counters.size > 1) and days.any(day => day.fixed.size > 1)
}

test "the model agrees on rushes that begin in a pilot, a pause, a wave or a rest" {
  set_time_limit(120s)
  var eves = List<Day>(), rushed = List<Day>()
  for seed in 0..150 {
    office = any_rushed_office(seed)
    expect_model_agrees(office, 1, seed)
    days = play(office, office.plans[0], 1, seed).days
    first = days.find_where(day => day.is_rush) else continue
    if first > 0 and days[first].census.moving > 0 { eves.push(days[first - 1]) }
    rushed.extend(days[first..])
  }

  expect eves.any(day => day.is_pilot) and eves.any(day => day.pause is not none)
  expect eves.any(day => not day.is_pilot and day.census.moving > 0)
  expect eves.any(day => day.census.moving == 0 and day.pause is none and day.holds.is_empty())
  expect Hold.all.all(hold => rushed.any(day => day.holds.has(hold)))
  expect rushed.any(day => day.is_limited_by_counters) and rushed.any(day => day.rollbacks > 0)
}

test "applications with the same guesses are as often the first to have a fault reported" {
  names = each(["Mail", "Till"], ["Till", "Mail"])
  guesses = Application {
    name: "Either",
    expected_faults: 2.0,
    blocking_percent: each(0.0, 50.0, 100.0),
    daily_hit_percent: each(5.0, 20.0, 100.0),
  }

  office = Office {
    ..town(),
    weeks: 1,
    applications: names.map(name => Application { ..guesses, name }),
    departments: [Department { name: "All", desktops: 8, applications: ["Mail", "Till"] }],
  }

  var mail = 0, till = 0
  for run in 0..1000 {
    reported = play(office, office.plans[0], 1, run).days.flat_map(day => copy day.discovered)
    first = reported.first() else continue
    if first.application == "Mail" { mail += 1 } else { till += 1 }
  }

  // By chance, the difference has a standard deviation of at most 32.
  expect mail + till > 800 and (mail - till).abs() < 100
}

test "the departments' moves, rollbacks and minutes lost add up to the office's" (seed: Int) {
  office = each(any_office(seed), any_rushed_office(seed))
  for day in days_by_department(office, office.plans[0], seed, 1) {
    expect day.departments.sum(each => each.census.moving) == day.census.moving
    expect day.departments.sum(each => each.rollbacks) == day.rollbacks
    expect day.departments.sum(each => each.minutes_lost) == day.minutes_lost
  }
}

test "a department is held by its blackout even while another moves" {
  office = Office { ..town(), start: march(2) }
  day = days_by_department(office, office.plans[0], 1, 1)[1]
  expect day.holds.is_empty() and day.census.moving == 10
  expect day.departments.map(each => each.holds.has(:blackout)) == [true, false]
}

fn department_finishes(office: Office, seed: Int) -> List<Date?> {
  List.filled_by(office.departments.size, index => {
    Outcome.of(play_department(office, office.plans[0], seed, 1, index), office.settle_days).finish
  })
}

test "when a run has a finish, so does every department, and none is later" (seed: Int) {
  drawn = each(any_office(seed), any_rushed_office(seed))
  for weeks in [2, 5, 12, 40] {
    office = Office { ..drawn, weeks }
    run = play(office, office.plans[0], seed, 1)
    finish = Outcome.of(run, office.settle_days).finish else continue
    expect department_finishes(office, seed).all(each => each is some(date) and date <= finish)
  }
}

test "once a department has a finish, more weeks never change it" (seed: Int) {
  office = each(any_office(seed), any_rushed_office(seed))
  by_weeks = [1, 2, 3, 4, 6, 9, 15, 40, 200].map(weeks => {
    department_finishes(Office { ..office, weeks }, seed)
  })

  for index, longer in by_weeks[1..] {
    for department, shorter in by_weeks[index] {
      expect shorter is none or longer[department] == shorter
    }
  }
}

test "settle_days never changes what happens on any day" (seed: Int, settle_days: Positive) {
  office = each(any_office(seed), any_rushed_office(seed))
  for plan in office.plans {
    expect play(Office { ..office, settle_days }, plan, seed, 1) == play(office, plan, seed, 1)
  }
}

test "deadlines never change what happens on any day" (seed: Int) {
  office = any_office(seed)
  for plan in office.plans {
    expect play(any_office_with_deadlines(seed), plan, seed, 1) == play(office, plan, seed, 1)
    expect days_by_department(any_office_with_deadlines(seed), plan, seed, 1)
      == days_by_department(office, plan, seed, 1)
  }
}

test "every day before a rush goes just as it would without it" (seed: Int) {
  office = any_rushed_office(seed)
  for plan in office.plans {
    first = plan.rush_from else panic("every plan rushes")
    patient = Plan { ..plan, rush_from: none }
    expect days_by_department(office, plan, seed, 1).filter(day => day.date < first)
      == days_by_department(office, patient, seed, 1).filter(day => day.date < first)
  }
}

test "a rush after the weeks has no effect" (seed: Int) {
  office = any_office(seed)
  plan = office.plans[0]
  late = Plan { ..plan, rush_from: office.start.plus_days(7 * office.weeks) }
  expect play(office, late, seed, 1) == play(office, plan, seed, 1)
}

test "a plan that rushes from the start moves as one endless wave with no pilot or pause does" (
  seed: Int,
) {
  office = any_office(seed)
  plan = Plan { ..office.plans[0], rush_from: office.start }
  endless = Plan { name: "Endless", wave_size: 4_294_967_295, order: plan.order }
  expect play(office, plan, seed, 1).days
    == play(office, endless, seed, 1).days.map(day => Day { ..day, is_rush: true })
}

test "a rush is never paused, and leaves hours unused only if no desktop may move" (seed: Int) {
  office = any_rushed_office(seed)
  plan = office.plans[0]
  first = plan.rush_from else panic("every plan rushes")
  var rollout = Rollout(office, plan, World(office, seed, 1))
  for date in office.working_days() {
    held = rollout.fleets.map(fleet => fleet.hold(date, rollout.desk) is not none)
    morning = rollout.fleets.map(fleet => fleet.census())
    day = rollout.play_day(office, date, [0, 1, 2])
    if date < first { continue }
    expect day.pause is none and day.departments.all(own => own.pause is none)

    technicians = office.technicians
    if (day.census.moving + 1) * technicians.move_minutes > technicians.minutes_per_day() {
      continue
    }

    for i, department in office.departments {
      moves = day.departments[i].census.moving
      expect held[i]
        or moves == morning[i].waiting + morning[i].rolled_back
        or moves == department.desktops - department.counters
    }
  }
}
