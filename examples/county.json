{
  "start": "2027-02-01",
  "weeks": 52,
  "holidays": ["2027-03-26", "2027-03-29", "2027-05-03", "2027-05-31", "2027-08-30", "2027-12-27", "2027-12-28"],
  "technicians": {"hours_per_day": 96, "move_minutes": 20, "ticket_minutes": 45, "rollback_minutes": 90},
  "staff_minutes_lost": {"moving": 60, "slowed": 45, "blocked": 450},
  "applications": [
    {"name": "Office suite", "expected_faults": 5, "blocking_percent": 10, "daily_hit_percent": 1.5},
    {"name": "Printing", "expected_faults": 3, "blocking_percent": 10, "daily_hit_percent": 2},
    {"name": "Casework", "expected_faults": 4, "blocking_percent": 40, "daily_hit_percent": 4, "fix_hours": 16, "fix_days": 10},
    {"name": "Payments", "expected_faults": 3, "blocking_percent": 50, "daily_hit_percent": 5, "fix_hours": 16, "fix_days": 8},
    {"name": "Card reader", "expected_faults": 2, "blocking_percent": 60, "daily_hit_percent": 8},
    {"name": "Maps", "expected_faults": 3, "blocking_percent": 25, "daily_hit_percent": 3, "fix_days": 12}
  ],
  "departments": [
    {"name": "IT", "desktops": 120, "applications": ["Office suite", "Printing"]},
    {"name": "Administration", "desktops": 640, "applications": ["Office suite", "Printing"]},
    {"name": "Planning", "desktops": 380, "counters": 40, "applications": ["Office suite", "Printing", "Maps"]},
    {"name": "Elections", "desktops": 110, "counters": 30, "applications": ["Office suite", "Printing", "Maps"],
     "blackouts": [{"from": "2027-04-05", "to": "2027-05-14"}]},
    {"name": "Revenue", "desktops": 720, "counters": 400, "applications": ["Office suite", "Printing", "Payments"],
     "blackouts": [{"from": "2027-03-22", "to": "2027-04-16"}]},
    {"name": "Licensing", "desktops": 430, "counters": 320, "applications": ["Office suite", "Printing", "Payments", "Card reader"]},
    {"name": "Benefits", "desktops": 1100, "counters": 800, "applications": ["Office suite", "Printing", "Casework", "Payments"],
     "blackouts": [{"from": "2027-06-28", "to": "2027-07-09"}]},
    {"name": "Social care", "desktops": 700, "counters": 150, "applications": ["Office suite", "Printing", "Casework"]}
  ],
  "plans": [
    {"name": "Big bang", "wave_size": 4200},
    {"name": "Steady waves", "wave_size": 300, "days_between_waves": 3},
    {"name": "IT pilot", "pilot": {"desktops": {"IT": 80}, "watch_days": 15},
     "wave_size": 300, "days_between_waves": 3},
    {"name": "Broad pilot",
     "pilot": {"desktops": {"Planning": 20, "Revenue": 10, "Licensing": 20, "Benefits": 20, "Social care": 10}, "watch_days": 15},
     "wave_size": 300, "days_between_waves": 3},
    {"name": "Backlog pause", "wave_size": 300, "days_between_waves": 3,
     "pause": {"backlog_above": 40, "resume_at": 10}},
    {"name": "Pilot and pause",
     "pilot": {"desktops": {"Planning": 20, "Revenue": 10, "Licensing": 20, "Benefits": 20, "Social care": 10}, "watch_days": 15},
     "wave_size": 600, "days_between_waves": 2,
     "order": ["Elections", "Revenue"],
     "pause": {"open_faults_above": 1, "quiet_days": 2}}
  ]
}
