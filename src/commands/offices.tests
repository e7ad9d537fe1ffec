// Office files that the tests of several commands share.

// The weeks are March 1 to 14, and the last of those days is a Sunday.
pub const stray_blackouts_json = `
  {
    "start": "2027-03-01",
    "weeks": 2,
    "holidays": ["2026-12-25"],
    "technicians": {"hours_per_day": 7.5},
    "applications": [],
    "departments": [
      {"name": "Revenue", "desktops": 10, "applications": [], "blackouts": [
        {"from": "2027-03-15", "to": "2027-03-19"}, {"from": "2027-03-14", "to": "2027-03-19"},
        {"from": "2027-02-22", "to": "2027-03-01"}, {"from": "2027-02-22", "to": "2027-02-28"}]},
      {"name": "Elections", "desktops": 999990, "applications": [],
       "blackouts": [{"from": "2026-03-02", "to": "2026-03-12"}]}
    ],
    "plans": [{"name": "Steady", "wave_size": 5}]
  }
  `

// Five working days follow March 18, since the last Friday is a holiday.
pub const close_deadlines_json = `
  {
    "start": "2027-03-01",
    "weeks": 4,
    "settle_days": 5,
    "holidays": ["2027-03-26"],
    "deadline": "2027-06-30",
    "technicians": {"hours_per_day": 8},
    "applications": [],
    "departments": [
      {"name": "Revenue", "desktops": 10, "applications": [], "deadline": "2027-03-18"},
      {"name": "Elections", "desktops": 10, "applications": [], "deadline": "2027-03-19"},
      {"name": "IT", "desktops": 5, "applications": [], "deadline": "2027-03-01",
       "blackouts": [{"from": "2026-03-02", "to": "2026-03-12"}]}
    ],
    "plans": [{"name": "Quick", "wave_size": 25}]
  }
  `

// Last minute moves Tax on the final Friday of week 8, so its faults would surface in week 9.
pub const final_friday_json = `
  {
    "start": "2027-03-01",
    "weeks": 8,
    "technicians": {"hours_per_day": 100},
    "applications": [
      {"name": "Mail", "expected_faults": 9, "blocking_percent": 0, "daily_hit_percent": 10}
    ],
    "departments": [
      {"name": "IT", "desktops": 10, "applications": []},
      {"name": "Tax", "desktops": 200, "applications": ["Mail"]}
    ],
    "plans": [
      {"name": "Steady", "wave_size": 30},
      {"name": "Last minute", "pilot": {"desktops": {"IT": 10}, "watch_days": 38}, "wave_size": 200}
    ]
  }
  `

// Elections begins in a blackout, while Revenue moves until it meets a blocking fault.
pub const two_holds_json = `
  {
    "start": "2027-03-01",
    "weeks": 10,
    "technicians": {"hours_per_day": 6},
    "applications": [
      {"name": "Payments", "expected_faults": 1, "blocking_percent": 100, "daily_hit_percent": 30,
       "fix_hours": 1, "fix_days": 3}
    ],
    "departments": [
      {"name": "Elections", "desktops": 8, "counters": 5, "applications": [],
       "blackouts": [{"from": "2027-03-01", "to": "2027-03-10"}]},
      {"name": "Revenue", "desktops": 12, "counters": 9, "applications": ["Payments"]}
    ],
    "plans": [{"name": "Steady", "wave_size": 20}]
  }
  `

// None of the minutes is a default, and a blocked desktop loses as many as it can.
pub const own_minutes_json = `
  {
    "start": "2027-03-01",
    "weeks": 10,
    "technicians": {"hours_per_day": 4, "move_minutes": 40, "ticket_minutes": 100,
                    "rollback_minutes": 300},
    "staff_minutes_lost": {"moving": 0, "slowed": 20, "blocked": 1440},
    "applications": [
      {"name": "Casework", "expected_faults": 2, "blocking_percent": 50, "daily_hit_percent": 15,
       "fix_hours": 2, "fix_days": 2}
    ],
    "departments": [{"name": "Benefits", "desktops": 12, "applications": ["Casework"]}],
    "plans": [{"name": "Quick", "wave_size": 12}]
  }
  `

pub const promises_json = `
  {
    "start": "2027-03-01",
    "weeks": 20,
    "settle_days": 10,
    "deadline": "2027-04-16",
    "technicians": {"hours_per_day": 16},
    "applications": [
      {"name": "Mail", "expected_faults": 1, "blocking_percent": 0, "daily_hit_percent": 10,
       "fix_hours": 4, "fix_days": 3},
      {"name": "Register", "expected_faults": 1, "blocking_percent": 60, "daily_hit_percent": 15,
       "fix_hours": 4, "fix_days": 4}
    ],
    "departments": [
      {"name": "Revenue", "desktops": 40, "counters": 30, "applications": ["Mail"]},
      {"name": "Elections", "desktops": 30, "applications": ["Mail", "Register"],
       "deadline": "2027-03-31"}
    ],
    "plans": [
      {"name": "Quick", "wave_size": 70},
      {"name": "Pilot", "pilot": {"desktops": {"Elections": 5}, "watch_days": 6},
       "wave_size": 35, "days_between_waves": 1, "pause": {"open_faults_above": 0}},
      {"name": "Long pilot", "pilot": {"desktops": {"Elections": 3}, "watch_days": 14},
       "wave_size": 20, "days_between_waves": 1, "pause": {"open_faults_above": 0}}
    ]
  }
  `

pub const rushes_json = `
  {
    "start": "2027-03-01",
    "weeks": 20,
    "technicians": {"hours_per_day": 4},
    "applications": [
      {"name": "Printing", "expected_faults": 2, "blocking_percent": 0, "daily_hit_percent": 40,
       "fix_hours": 2, "fix_days": 6}
    ],
    "settle_days": 10,
    "deadline": "2027-04-02",
    "departments": [
      {"name": "Revenue", "desktops": 24, "applications": ["Printing"]},
      {"name": "Planning", "desktops": 16, "applications": []}
    ],
    "plans": [
      {"name": "Careful", "wave_size": 6, "days_between_waves": 3, "pause": {"quiet_days": 3}},
      {"name": "Rush at once", "wave_size": 6, "days_between_waves": 3,
       "pause": {"quiet_days": 3}, "rush_from": "2027-03-01"},
      {"name": "Rush late", "wave_size": 6, "days_between_waves": 3, "pause": {"quiet_days": 3},
       "rush_from": "2027-03-29"},
      {"name": "Never rush", "wave_size": 6, "days_between_waves": 3, "pause": {"quiet_days": 3},
       "rush_from": "2028-01-03"}
    ]
  }
  `

// A fault in Roll is rare and slow to fix, so it often rolls desktops back after a run has settled.
pub fn late_rollbacks_json(rest: Str) -> Text {
  shared_fields = `
    "start": "2027-01-04",
    "weeks": 26,
    "technicians": {"hours_per_day": 8},
    "applications": [
      {"name": "Roll", "expected_faults": 1, "blocking_percent": 100, "daily_hit_percent": 0.2,
       "fix_days": 30}
    ],
    `
  "\{{shared_fields}{rest}}"
}
