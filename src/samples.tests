// Small offices, days and runs for the other tests.
import random { Rng }
import time { Date }
import ./comparison { Trial }
import ./day { Day }
import ./fleet { Census }
import ./help_desk { Fault }
import ./judge { JudgedRun }
import ./office {
  Application, Blackout, Department, Losses, Office, PauseRules, Pilot, Plan, Positive, Technicians,
}
import ./office_file
import ./outcome { Outcome }

// 2027-03-01 is a Monday.
pub const town_json = `
  {
    "start": "2027-03-01",
    "weeks": 8,
    "technicians": {"hours_per_day": 8},
    "applications": [
      {"name": "Mail", "expected_faults": 0, "blocking_percent": 0, "daily_hit_percent": 5},
      {"name": "Till", "expected_faults": 0, "blocking_percent": 50, "daily_hit_percent": 10}
    ],
    "departments": [
      {"name": "Tax", "desktops": 10, "counters": 4, "applications": ["Mail", "Till"],
       "blackouts": [{"from": "2027-03-03", "to": "2027-03-04"}]},
      {"name": "Parks", "desktops": 20, "applications": ["Mail"]}
    ],
    "plans": [
      {"name": "Quick", "wave_size": 30},
      {"name": "Careful", "pilot": {"desktops": {"Tax": 2}, "watch_days": 3},
       "wave_size": 12, "days_between_waves": 1, "order": ["Parks"]}
    ]
  }
  `

pub fn town() -> Office {
  office_file.parse(town_json) catch e { panic("{e.message}") }
}

pub fn march(day: Int) -> Date { Date.of(2027, 3, day) else panic("that's a day in March") }

pub fn as_hours(thousandths: Int) -> Text {
  "{thousandths / 1000}.{(thousandths % 1000).zero_pad(3)}"
}

pub fn crash() -> Fault {
  Fault { id: 0, application: "Till", is_blocking: true, fix_minutes: 60, fix_days: 2 }
}

pub fn glitch() -> Fault {
  Fault { id: 1, application: "Mail", is_blocking: false, fix_minutes: 60, fix_days: 0 }
}

// A day in March on which nothing happens, and one desktop is waiting.
pub fn quiet_day(date: Int) -> Day {
  Day {
    date: march(date),
    pause: none,
    holds: [],
    is_limited_by_counters: false,
    census: Census { waiting: 1 },
    backlog: 0,
    rollbacks: 0,
    minutes_lost: 0,
    short_counters: [],
    discovered: [],
    fixed: [],
  }
}

// The town, with about three faults in each application.
pub fn faulty_town() -> Office {
  var office = town()
  for edit application in office.applications { application.expected_faults = 3.0 }
  office
}

// A small office with two plans, in which every setting is drawn from the seed. Its blackouts can
// overlap, and an application or a department can be left with no use for the other.
pub fn any_office(seed: Int) -> Office {
  var rng = random.new(seed)
  applications = ["Mail", "Till", "Maps"].map(name => any_application(edit rng, name))
  departments = ["Tax", "Parks", "Courts"].map(name => any_department(edit rng, name, applications))
  Office {
    start: march(1 + rng.below(7)),
    weeks: 1 + rng.below(8),
    holidays: List.filled_by(rng.below(3), _ => march(1 + rng.below(31))),
    technicians: Technicians {
      hours_per_day: F64(1 + rng.below(6)),
      move_minutes: 5 + 5 * rng.below(12),
      ticket_minutes: 5 + 5 * rng.below(20),
      rollback_minutes: 5 + 5 * rng.below(30),
    },
    staff_minutes_lost: Losses {
      moving: rng.below(99),
      slowed: rng.below(99),
      blocked: rng.below(999),
    },
    applications,
    departments,
    plans: ["First", "Second"].map(name => any_plan(edit rng, name, departments)),
    settle_days: 1 + rng.below(25),
  }
}

// The same office, but it and each of its departments may have a deadline in March.
pub fn any_office_with_deadlines(seed: Int) -> Office {
  var office = any_office(seed), rng = random.stream(seed, 1)
  office.deadline = any_deadline(edit rng)
  for edit department in office.departments { department.deadline = any_deadline(edit rng) }
  office
}

// An office that settles quickly, and whose faults are rare and slow to fix, so that rollbacks
// often come after a finish. A deadline can be any date, up to two weeks after the last.
pub fn any_office_with_late_rollbacks(seed: Int) -> Office {
  var office = any_office(seed), rng = random.stream(seed, 3)
  office.weeks += 2
  office.settle_days = 1 + rng.below(3)
  for edit application in office.applications {
    application.daily_hit_percent = 1.0
    application.fix_days = rng.below(10)
  }

  dates = List.filled_by(4, _ => {
    if rng.chance(0.7) { office.start.plus_days(rng.below(7 * office.weeks + 14)) } else { none }
  })

  office.deadline = dates[3]
  for index, edit department in office.departments { department.deadline = dates[index] }
  office
}

// The same office, but each plan rushes from some date within four weeks of the start.
pub fn any_rushed_office(seed: Int) -> Office {
  var office = any_office(seed), rng = random.stream(seed, 2)
  for edit plan in office.plans { plan.rush_from = office.start.plus_days(rng.below(28)) }
  office
}

fn any_deadline(edit rng: Rng) -> Date? {
  if rng.chance(0.5) { march(7 + rng.below(25)) } else { none }
}

fn any_application(edit rng: Rng, name: Str) -> Application {
  Application {
    name,
    expected_faults: F64(rng.below(4)),
    blocking_percent: F64(25 * rng.below(5)),
    daily_hit_percent: [0.0, 1.0, 5.0, 20.0, 100.0][rng.below(5)],
    fix_hours: F64(rng.below(4)),
    fix_days: rng.below(4),
  }
}

fn any_department(edit rng: Rng, name: Str, applications: [Application]) -> Department {
  desktops = 1 + rng.below(12)
  blackouts = List.filled_by(rng.below(3), _ => {
    first = 1 + rng.below(24)
    Blackout { from: march(first), to: march(first + rng.below(7)) }
  })

  Department {
    name,
    desktops,
    counters: rng.below(desktops),
    applications: applications.map(each => each.name).filter(_ => rng.chance(0.6)),
    blackouts,
  }
}

fn any_plan(edit rng: Rng, name: Str, departments: [Department]) -> Plan {
  var plan = Plan { name, wave_size: 1 + rng.below(20), days_between_waves: rng.below(3) }
  plan.order = departments.map(each => each.name).filter(_ => rng.chance(0.5))
  rng.shuffle(edit plan.order)

  in_pilot = departments.filter(_ => rng.chance(0.25))
  if not in_pilot.is_empty() {
    plan.pilot = Pilot {
      desktops: Map.of(in_pilot, each => (each.name, Positive(1 + rng.below(each.desktops)))),
      watch_days: rng.below(4),
    }
  }

  if rng.chance(0.5) {
    limit = rng.below(5)
    plan.pause = PauseRules {
      backlog_above: limit,
      resume_at: if rng.chance(0.5) { rng.below(limit + 1) } else { none },
    }
  }

  if rng.chance(0.3) { plan.pause.open_faults_above = rng.below(3) }
  if rng.chance(0.3) { plan.pause.quiet_days = rng.below(4) }
  plan
}

// Each run is its finishing day in March, if it finished, and the hours that it lost. `late` has
// the positions of those that missed a deadline.
pub fn trial(plan: Str, runs: [(Int?, Int)], late: [Int] = []) -> Trial {
  var judged = runs.map(((day, hours)) => {
    outcome = Outcome {
      finish: day.map(each => march(each)),
      is_provisional: false,
      peak_backlog: 2 * hours,
      minutes_lost: 60 * hours,
      rollbacks: 3 * hours,
      paused_days: 4 * hours,
      short_days: 5 * hours,
    }

    JudgedRun { outcome, is_late: false, is_met_with_rollbacks: false }
  })

  for run in late { judged[run].is_late = true }
  Trial { plan, runs: judged }
}
