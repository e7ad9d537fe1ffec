// Small offices for the other tests.
import time { Date }
import ./comparison { Trial }
import ./help_desk { Fault }
import ./office { Office }
import ./office_file
import ./outcome { Outcome }

// 2027-03-01 is a Monday.
pub const town_json = `
  {
    "start": "2027-03-01",
    "weeks": 8,
    "technicians": {"hours_per_day": 8},
    "applications": [
      {"name": "Mail", "expected_faults": 0, "blocking_percent": 0, "daily_hit_percent": 5},
      {"name": "Till", "expected_faults": 0, "blocking_percent": 50, "daily_hit_percent": 10}
    ],
    "departments": [
      {"name": "Tax", "desktops": 10, "counters": 4, "applications": ["Mail", "Till"],
       "blackouts": [{"from": "2027-03-03", "to": "2027-03-04"}]},
      {"name": "Parks", "desktops": 20, "applications": ["Mail"]}
    ],
    "plans": [
      {"name": "Rush", "wave_size": 30},
      {"name": "Careful", "pilot": {"desktops": {"Tax": 2}, "watch_days": 3},
       "wave_size": 12, "days_between_waves": 1, "order": ["Parks"]}
    ]
  }
  `

pub fn town() -> Office {
  office_file.parse(town_json) catch e { panic("{e.message}") }
}

pub fn march(day: Int) -> Date { Date.of(2027, 3, day) else panic("that's a day in March") }

pub fn crash() -> Fault {
  Fault { id: 0, application: "Till", is_blocking: true, fix_minutes: 60, fix_days: 2 }
}

pub fn glitch() -> Fault {
  Fault { id: 1, application: "Mail", is_blocking: false, fix_minutes: 60, fix_days: 0 }
}

// The town, with about three faults in each application.
pub fn faulty_town() -> Office {
  var office = town()
  for edit application in office.applications { application.expected_faults = 3.0 }
  office
}

// Each run is its finishing day in March, if it finished, and the hours that it lost.
pub fn trial(plan: Str, runs: [(Int?, Int)]) -> Trial {
  outcomes = runs.map(((day, hours)) => {
    Outcome {
      finish: day.map(each => march(each)),
      peak_backlog: 2 * hours,
      minutes_lost: 60 * hours,
      rollbacks: 3 * hours,
      paused_days: 4 * hours,
      short_days: 5 * hours,
    }
  })

  Trial { plan, outcomes }
}
