// What `forecast` prints.
import server/scenarios
import ../main { expect_output }
import ./offices { late_rollbacks_json, promises_json }

test "forecast gives each department's dates, and the first run to miss a deadline" with scenarios {
  expected = """
    Pilot: 10 runs of seed 367

    Department    Ready by    Typical finish  Bad finish  Hours lost
    Revenue       2027-03-11  2027-03-23      2027-03-26          40
    Elections     2027-03-11  2027-03-19      2027-03-24          46
    Whole office  2027-03-11  2027-03-23      2027-03-26          86

    The deadline for Elections, 2027-03-31, is met in 9 of 10 runs. The first miss is run 3.
    The deadline for the office, 2027-04-16, is met in 10 of 10 runs.
    Pilot was late in 1 of 10 runs.

    """
  expect_output(promises_json, "forecast office.json --plan Pilot --runs 10 --seed 367", expected)
}

test "a department that's wholly in the pilot has no date to be ready by" with scenarios {
  office = `
    {
      "start": "2027-03-01",
      "weeks": 8,
      "deadline": "2027-03-22",
      "technicians": {"hours_per_day": 8},
      "applications": [],
      "departments": [
        {"name": "IT", "desktops": 4, "applications": []},
        {"name": "Revenue", "desktops": 12, "applications": [],
         "blackouts": [{"from": "2027-03-04", "to": "2027-03-16"}]},
        {"name": "Elections", "desktops": 12, "applications": [], "deadline": "2027-03-08"}
      ],
      "plans": [
        {"name": "Steady", "pilot": {"desktops": {"IT": 4, "Elections": 2}, "watch_days": 2},
         "wave_size": 6, "days_between_waves": 1}
      ]
    }
    `
  expected = """
    Steady: 1 run of seed 1

    Department    Ready by    Typical finish  Bad finish  Hours lost
    IT            none        2027-03-01      2027-03-01           4
    Revenue       2027-03-17  2027-03-23      2027-03-23          12
    Elections     2027-03-04  2027-03-08      2027-03-08          12
    Whole office  2027-03-04  2027-03-23      2027-03-23          28

    The deadline for Elections, 2027-03-08, is met in 1 of 1 run.
    The deadline for the office, 2027-03-22, is met in 0 of 1 run. The first miss is run 1.
    Steady was late in 1 of 1 run, so it isn't ranked.

    """
  expect_output(office, "forecast office.json --plan Steady --runs 1", expected)
}

test "a plan's order also orders its pilot's moves" with scenarios {
  office = `
    {
      "start": "2027-03-01",
      "weeks": 8,
      "technicians": {"hours_per_day": 2},
      "applications": [],
      "departments": [
        {"name": "IT", "desktops": 4, "applications": []},
        {"name": "Elections", "desktops": 4, "applications": []},
        {"name": "Revenue", "desktops": 8, "applications": []}
      ],
      "plans": [
        {"name": "Pilot", "pilot": {"desktops": {"IT": 4, "Elections": 4}, "watch_days": 2},
         "wave_size": 8, "order": ["Elections"]}
      ]
    }
    `
  expected = """
    Pilot: 1 run of seed 1

    Department    Ready by    Typical finish  Bad finish  Hours lost
    IT            none        2027-03-02      2027-03-02           4
    Elections     none        2027-03-01      2027-03-01           4
    Revenue       2027-03-05  2027-03-08      2027-03-08           8
    Whole office  2027-03-05  2027-03-08      2027-03-08          16

    """
  expect_output(office, "forecast office.json --plan Pilot --runs 1", expected)
}

test "a rush drops an unfinished pilot, and its moves count for Ready by" with scenarios {
  office = `
    {
      "start": "2027-03-01",
      "weeks": 10,
      "technicians": {"hours_per_day": 4},
      "applications": [],
      "departments": [
        {"name": "IT", "desktops": 20, "applications": []},
        {"name": "Revenue", "desktops": 10, "applications": []},
        {"name": "Elections", "desktops": 6, "applications": []}
      ],
      "plans": [
        {"name": "Long pilot", "pilot": {"desktops": {"IT": 20}, "watch_days": 15},
         "wave_size": 2, "order": ["Elections", "Revenue"], "rush_from": "2027-03-02"}
      ]
    }
    `
  expected = """
    Long pilot: 1 run of seed 1

    Department    Ready by    Typical finish  Bad finish  Hours lost
    IT            2027-03-04  2027-03-05      2027-03-05          20
    Revenue       2027-03-02  2027-03-03      2027-03-03          10
    Elections     2027-03-02  2027-03-02      2027-03-02           6
    Whole office  2027-03-02  2027-03-05      2027-03-05          36

    """
  expect_output(office, "forecast office.json --plan 'Long pilot' --runs 1", expected)
}

test "a late rollback can put back the office's finish and not its department's" with scenarios {
  office = `
    {
      "start": "2027-03-01",
      "weeks": 12,
      "settle_days": 5,
      "technicians": {"hours_per_day": 8},
      "applications": [
        {"name": "Register", "expected_faults": 1, "blocking_percent": 100,
         "daily_hit_percent": 0.3, "fix_hours": 2, "fix_days": 4}
      ],
      "departments": [
        {"name": "Elections", "desktops": 10, "applications": ["Register"],
         "deadline": "2027-03-05"},
        {"name": "Revenue", "desktops": 30, "applications": []}
      ],
      "plans": [{"name": "Steady", "wave_size": 10, "days_between_waves": 4}]
    }
    `
  expected = """
    Steady: 1 run of seed 17

    Department    Ready by    Typical finish  Bad finish  Hours lost
    Elections     2027-03-01  2027-03-01      2027-03-01          27
    Revenue       2027-03-08  2027-03-22      2027-03-22          30
    Whole office  2027-03-01  2027-03-30      2027-03-30          57

    The deadline for Elections, 2027-03-05, is met in 1 of 1 run.

    """
  expect_output(office, "forecast office.json --plan Steady --runs 1 --seed 17", expected)
}

test "only a department's own faults leave it unfinished, and that's a miss" with scenarios {
  office = `
    {
      "start": "2027-03-01",
      "weeks": 2,
      "technicians": {"hours_per_day": 8},
      "applications": [
        {"name": "Register", "expected_faults": 3, "blocking_percent": 0, "daily_hit_percent": 0.01}
      ],
      "departments": [
        {"name": "Elections", "desktops": 10, "applications": ["Register"],
         "deadline": "2027-03-05"},
        {"name": "Revenue", "desktops": 10, "applications": [], "deadline": "2027-03-05"}
      ],
      "plans": [{"name": "Quick", "wave_size": 20}]
    }
    `
  expected = """
    Quick: 2 runs of seed 1

    Department    Ready by    Typical finish  Bad finish  Hours lost
    Elections     2027-03-01  unfinished      unfinished          10
    Revenue       2027-03-01  2027-03-02      2027-03-02          10
    Whole office  2027-03-01  unfinished      unfinished          20

    The deadline for Elections, 2027-03-05, is met in 0 of 2 runs. The first miss is run 1.
    The deadline for Revenue, 2027-03-05, is met in 2 of 2 runs.
    Quick didn't finish in 2 of 2 runs, so it isn't ranked.
    Quick was late in 2 of 2 runs, so it isn't ranked.

    """
  expect_output(office, "forecast office.json --plan Quick --runs 2", expected)
}

test "forecast warns of deadlines that are met with desktops back on the old system"
    with scenarios {
  office = late_rollbacks_json(`
    "departments": [
      {"name": "Elections", "desktops": 10, "counters": 8, "applications": ["Roll"],
       "deadline": "2027-03-31"}
    ],
    "plans": [{"name": "P", "wave_size": 10}]
    `)
  expected = """
    P: 200 runs of seed 1

    Department    Ready by    Typical finish  Bad finish  Hours lost
    Elections     2027-01-04  2027-01-08      2027-04-01          19
    Whole office  2027-01-04  2027-01-08      2027-04-01          19

    The deadline for Elections, 2027-03-31, is met in 179 of 200 runs. The first miss is run 4.
    P didn't finish in 1 of 200 runs.
    P was late in 21 of 200 runs, so it isn't ranked.
    P met a deadline with desktops back on the old system in 24 of 200 runs. The first is run 8.
    P finished with faults left to fix in 39 of 200 runs, so more weeks could change its figures.

    """
  expect_output(office, "forecast office.json --plan P", expected)
}

test "another department's rollbacks don't count against a deadline" with scenarios {
  office = late_rollbacks_json(`
    "departments": [
      {"name": "Elections", "desktops": 10, "counters": 8, "applications": ["Roll"],
       "deadline": "2027-02-10"},
      {"name": "Planning", "desktops": 4, "applications": [], "deadline": "2027-03-31"}
    ],
    "plans": [{"name": "P", "wave_size": 10}]
    `)
  expected = """
    P: 30 runs of seed 1

    Department    Ready by    Typical finish  Bad finish  Hours lost
    Elections     2027-01-04  2027-01-08      2027-04-14          19
    Planning      2027-01-04  2027-01-04      2027-01-04           4
    Whole office  2027-01-04  2027-01-08      2027-04-14          23

    The deadline for Elections, 2027-02-10, is met in 22 of 30 runs. The first miss is run 4.
    The deadline for Planning, 2027-03-31, is met in 30 of 30 runs.
    P was late in 8 of 30 runs, so it isn't ranked.
    P finished with faults left to fix in 4 of 30 runs, so more weeks could change its figures.

    """
  expect_output(office, "forecast office.json --plan P --runs 30", expected)
}
