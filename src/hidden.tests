import codec
import sha256
import ./office_file
import ./samples { as_hours, faulty_town, town, town_json }

fn is_near(actual: F64, expected: F64) -> Bool { (actual - expected).abs() <= expected * 0.05 }

test "faults follow the planners' guesses" {
  office = faulty_town()
  faults = List.filled_by(2000, run => World(office, 1, run)).flat_map(world => copy world.faults)
  till = faults.filter(hidden => hidden.fault.application == "Till")
  expect is_near(F64(till.size), 2000.0 * 3.0)
  expect is_near(F64(till.count(hidden => hidden.fault.is_blocking)), 2000.0 * 1.5)
  expect is_near(F64(till.count(hidden => hidden.daily_chance < 0.1)), 2000.0 * 1.5)
  expect till.all(hidden => 0.025 <= hidden.daily_chance <= 0.4)
  expect till.all(hidden => 3 <= hidden.fault.fix_days <= 10)
  expect not faults.any(hidden => hidden.fault.application == "Mail" and hidden.fault.is_blocking)
  expect World(town(), 1, 1).unfixed_faults() == 0
}

test "a fix takes from half to twice the guessed hours and days, and as often less as more" {
  var office = faulty_town()
  for edit application in office.applications {
    application.fix_hours = 10.0
    application.fix_days = 100
  }

  faults = List.filled_by(1000, run => World(office, 1, run)).flat_map(world => copy world.faults)
  minutes = faults.map(hidden => Int(hidden.fault.fix_minutes))
  days = faults.map(hidden => Int(hidden.fault.fix_days))
  expect (minutes.min(), minutes.max()) == (300, 1200)
  expect (days.min(), days.max()) == (50, 200)
  expect is_near(F64(minutes.count(each => each < 600)), F64(faults.size) / 2.0)
}

fn fix_minutes(fix_hours: Str) -> List<Int> {
  guesses = `"expected_faults": 9, "fix_hours": ` + fix_hours
  office = office_file.parse(town_json.replace(`"expected_faults": 0`, guesses))
  World(office, 1, 1).faults.map(hidden => Int(hidden.fault.fix_minutes))
}

test "a fix's hours are rounded to the nearest minute before they're varied" (thousandths: u16) {
  // With an hour for each of those minutes, the same fixes take sixty times as long.
  long = fix_minutes("{(Int(thousandths) * 60 + 500) / 1000}")
  short = fix_minutes(as_hours(thousandths))
  expect short.size == long.size > 0
  for index, minutes in short { expect (minutes * 60 - long[index]).abs() <= 30 }
}

test "each desktop that uses the application meets a fault at its rate, and no other does" {
  office = faulty_town()
  var world = World(office, 1, 1), hits = Map<(Int, Int, Int), Int>()
  expect world.faults.any(hidden => hidden.fault.application == "Till")
  for edit hidden in world.faults { hidden.daily_chance = 0.5 }
  for _ in 0..10_000 {
    for hit in world.next_hits(office) {
      hits.increment((hit.fault_id, Int(hit.seat.department), Int(hit.seat.desktop)))
    }
  }

  expect hits.size
    == world.faults.sum(hidden => if hidden.fault.application == "Till" { 10 } else { 30 })
  expect hits.all((_, count) => is_near(F64(count), 5000.0))
}

test "a certain fault hits every time, and a vanishingly rare one doesn't" {
  var rng = random.new(1)
  for _ in 0..100 {
    expect geometric(edit rng, 1.0) == 0.0
    expect geometric(edit rng, 1e-300) > 1e100
  }
}

test "a fix stops its own fault, and leaves the others' luck alone" (run: u16) {
  office = faulty_town()
  var plain = World(office, 1, run), fixed = World(office, 1, run)
  if fixed.unfixed_faults() == 0 { return }
  fixed.fix(0)
  for _ in 0..20 {
    expect fixed.next_hits(office) == plain.next_hits(office).filter(hit => hit.fault_id != 0)
  }
}

test "an application that nobody uses, or whose faults nobody can meet, has none" {
  var office = faulty_town()
  if each(true, false) {
    office.applications[0].daily_hit_percent = 0.0
  } else {
    for edit department in office.departments { department.applications = ["Till"] }
  }

  faults = List.filled_by(20, run => World(office, 1, run)).flat_map(world => copy world.faults)
  expect Set.of(faults.map(hidden => hidden.fault.application)).keys() == ["Till"]
}

test "changing one application's guesses leaves the others' faults alone" (run: u16, guess: u8) {
  var changed = faulty_town()
  changed.applications[0].expected_faults = F64(guess % 8)
  changed.applications[0].daily_hit_percent = F64(guess % 3)
  expect till_faults(changed, run) == till_faults(faulty_town(), run)
}

// Ids are left out, since they number all the applications' faults together.
fn till_faults(office: Office, run: Int) -> List<(Fault, F64, F64)> {
  World(office, 1, run).faults.filter(hidden => hidden.fault.application == "Till").map(hidden => {
    (Fault { ..hidden.fault, id: 0 }, hidden.daily_chance, hidden.misses_left)
  })
}

test "at 100 percent, every fault is blocking" {
  var office = faulty_town()
  for edit application in office.applications { application.blocking_percent = 100.0 }
  for run in 0..200 {
    expect World(office, 1, run).faults.all(hidden => hidden.fault.is_blocking)
  }
}

test "the number of faults varies as a Poisson count does" {
  var rng = random.new(1)
  counts = List.filled_by(20_000, _ => poisson(edit rng, 2.0))
  for (count, chance) in [(0, 0.1353), (1, 0.2707), (2, 0.2707), (3, 0.1804), (4, 0.0902)] {
    expect is_near(F64(counts.count(each => each == count)), 20_000.0 * chance)
  }
}

// A line for each of a run's faults, with who would meet it on each of ten days. Neither the
// faults' ids nor their order shows in it.
fn describe_luck(office: Office, run: Int) -> Text {
  var world = World(office, 1, run)
  var lines = List.filled_by(world.unfixed_faults(), id => {
    fault = world.fault(id)
    "{fault.application} {fault.is_blocking} {fault.fix_minutes} {fault.fix_days}:"
  })

  for day in 0..10 {
    for hit in world.next_hits(office) {
      lines[hit.fault_id].add(" {day}/{hit.seat.department}/{hit.seat.desktop}")
    }
  }

  lines.sorted().join("\n")
}

test "a seed draws the faults that it always has, and the same desktops would meet them" {
  var office = faulty_town()
  office.applications[1].daily_hit_percent = 60.0  // Some of its faults draw more than 100%.
  luck = List.filled_by(100, run => describe_luck(office, run)).join("\n\n")
  expect codec.hex(sha256.sha256(luck))
    == "eafb86d11550af4daeef5f6133dd40ea0c3d19a1e36bbff0f88153dec1afbef8"
}
