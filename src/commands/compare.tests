// What `compare` prints.
import server/scenarios
import ../main { expect_output, output_of }
import ../samples { town_json }
import ./offices { late_rollbacks_json, promises_json, rushes_json }

test "compare sets the plans side by side" with scenarios {
  table_text = """
    Plan     Finish      Peak backlog  Hours lost  Rollbacks  Days paused  Days counters short
    Quick    2027-03-02             0          30          0            0                    0
    Careful  2027-03-11             0          30          0            0                    0
    """
  expected = """
    30 desktops, 2 departments, 2 applications, 8 weeks from 2027-03-01
    3 runs of each plan, with seed 7

    A typical run (the median of each column)
    {table_text}

    A bad run (at most one in ten is worse, in each column)
    {table_text}

    Soonest finish     Quick    best or tied in 3 of 3 runs
    Smallest backlog   Quick    best or tied in 3 of 3 runs
    Smallest backlog   Careful  best or tied in 3 of 3 runs
    Fewest hours lost  Quick    best or tied in 3 of 3 runs
    Fewest hours lost  Careful  best or tied in 3 of 3 runs

    """
  expect_output(town_json, "compare office.json --runs 3 --seed 7", expected)
}

test "compare plays 200 runs of seed 1 unless it's told otherwise" with scenarios {
  expect output_of(town_json, "compare office.json")
    .contains("\n200 runs of each plan, with seed 1\n")
}

// Last minute moves Benefits on the last two days, before its faults can cost much.
const last_minute_json = `
  {
    "start": "2027-03-01",
    "weeks": 8,
    "technicians": {"hours_per_day": 40},
    "applications": [
      {"name": "Casework", "expected_faults": 4, "blocking_percent": 0, "daily_hit_percent": 5,
       "fix_hours": 2, "fix_days": 2}
    ],
    "departments": [
      {"name": "IT", "desktops": 4, "applications": []},
      {"name": "Benefits", "desktops": 100, "applications": ["Casework"]}
    ],
    "plans": [
      {"name": "Early", "wave_size": 40, "days_between_waves": 2},
      {"name": "Last minute", "pilot": {"desktops": {"IT": 4}, "watch_days": 37}, "wave_size": 100}
    ]
  }
  `

test "a plan that moves just before the weeks end isn't ranked" with scenarios {
  expected = """
    104 desktops, 2 departments, 1 application, 8 weeks from 2027-03-01
    10 runs of each plan, with seed 1

    A typical run (the median of each column)
    Plan         Finish      Peak backlog  Hours lost  Rollbacks  Days paused  Days counters short
    Early        2027-03-09            12         134          0            0                    0
    Last minute  unfinished            23         121          0            0                    0

    A bad run (at most one in ten is worse, in each column)
    Plan         Finish      Peak backlog  Hours lost  Rollbacks  Days paused  Days counters short
    Early        2027-03-09            28         172          0            0                    0
    Last minute  unfinished            32         128          0            0                    0

    Soonest finish     Early  best or tied in 10 of 10 runs
    Smallest backlog   Early  best or tied in 10 of 10 runs
    Fewest hours lost  Early  best or tied in 10 of 10 runs
    Last minute didn't finish in 10 of 10 runs, so it isn't ranked.

    """
  expect_output(last_minute_json, "compare office.json --runs 10", expected)
}

test "compare doesn't recommend a plan that's too often late" with scenarios {
  expected = """
    70 desktops, 2 departments, 2 applications, 20 weeks from 2027-03-01
    10 runs of each plan, with seed 367

    A typical run (the median of each column)
    Plan        Finish      Peak backlog  Hours lost  Rollbacks  Days paused  Days counters short
    Quick       2027-03-10            11         154          4            0                    0
    Pilot       2027-03-23             2          86          1            4                    0
    Long pilot  2027-03-31             2          79          1            0                    0

    A bad run (at most one in ten is worse, in each column)
    Plan        Finish      Peak backlog  Hours lost  Rollbacks  Days paused  Days counters short
    Quick       2027-03-15            25         453         30            0                    0
    Pilot       2027-03-26             5         124          5            7                    0
    Long pilot  2027-04-07             3         110          3            5                    0

    Soonest finish     Quick  best or tied in 10 of 10 runs
    Smallest backlog   Pilot  best or tied in 8 of 10 runs
    Fewest hours lost  Pilot  best or tied in 9 of 10 runs
    Pilot was late in 1 of 10 runs.
    Long pilot was late in 2 of 10 runs, so it isn't ranked.

    """
  expect_output(promises_json, "compare office.json --runs 10 --seed 367", expected)
}

test "compare shows what a rush saves and costs" with scenarios {
  expected = """
    40 desktops, 2 departments, 1 application, 20 weeks from 2027-03-01
    10 runs of each plan, with seed 1

    A typical run (the median of each column)
    Plan          Finish      Peak backlog  Hours lost  Rollbacks  Days paused  Days counters short
    Careful       2027-04-05            11          69          0            1                    0
    Rush at once  2027-03-05            24         189          0            0                    0
    Rush late     2027-03-30            11          69          0            1                    0
    Never rush    2027-04-05            11          69          0            1                    0

    A bad run (at most one in ten is worse, in each column)
    Plan          Finish      Peak backlog  Hours lost  Rollbacks  Days paused  Days counters short
    Careful       2027-04-07            23         185          0            3                    0
    Rush at once  2027-03-05            24         348          0            0                    0
    Rush late     2027-03-30            23         185          0            3                    0
    Never rush    2027-04-07            23         185          0            3                    0

    Soonest finish     Rush at once  best or tied in 10 of 10 runs
    Smallest backlog   Rush late     best or tied in 10 of 10 runs
    Fewest hours lost  Rush late     best or tied in 10 of 10 runs
    Careful was late in 10 of 10 runs, so it isn't ranked.
    Never rush was late in 10 of 10 runs, so it isn't ranked.

    """
  expect_output(rushes_json, "compare office.json --runs 10", expected)
}

test "compare warns of rollbacks at a Saturday's deadline, even in runs that miss another"
    with scenarios {
  office = late_rollbacks_json(`
    "deadline": "2027-03-13",
    "departments": [
      {"name": "Elections", "desktops": 10, "counters": 8, "applications": ["Roll"],
       "deadline": "2027-04-15"},
      {"name": "Planning", "desktops": 4, "applications": [], "deadline": "2027-01-15"}
    ],
    "plans": [
      {"name": "Quick", "wave_size": 14},
      {"name": "Slow", "wave_size": 2, "days_between_waves": 1}
    ]
    `)
  expected = """
    14 desktops, 2 departments, 1 application, 26 weeks from 2027-01-04
    30 runs of each plan, with seed 1

    A typical run (the median of each column)
    Plan   Finish      Peak backlog  Hours lost  Rollbacks  Days paused  Days counters short
    Quick  2027-01-08             1          23          1            0                    0
    Slow   2027-01-20             1          23          1            0                    0

    A bad run (at most one in ten is worse, in each column)
    Plan   Finish      Peak backlog  Hours lost  Rollbacks  Days paused  Days counters short
    Quick  2027-04-14             1          48          4            0                    0
    Slow   2027-04-19             1          40          3            0                    0

    Quick was late in 6 of 30 runs, so it isn't ranked.
    Quick met a deadline with desktops back on the old system in 6 of 30 runs. The first is run 8.
    Quick finished with faults left to fix in 4 of 30 runs, so more weeks could change its figures.
    Slow was late in 30 of 30 runs, so it isn't ranked.
    Slow met a deadline with desktops back on the old system in 4 of 30 runs. The first is run 8.
    Slow finished with faults left to fix in 4 of 30 runs, so more weeks could change its figures.

    """
  expect_output(office, "compare office.json --runs 30", expected)
}

test "compare warns of rollbacks at a deadline that's after the weeks" with scenarios {
  office = `
    {
      "start": "2027-03-01",
      "weeks": 6,
      "settle_days": 3,
      "deadline": "2027-06-30",
      "technicians": {"hours_per_day": 8},
      "applications": [
        {"name": "Register", "expected_faults": 1, "blocking_percent": 100,
         "daily_hit_percent": 0.3, "fix_days": 30}
      ],
      "departments": [{"name": "Elections", "desktops": 10, "applications": ["Register"]}],
      "plans": [{"name": "Quick", "wave_size": 10}]
    }
    `
  expected = """
    10 desktops, 1 department, 1 application, 6 weeks from 2027-03-01
    20 runs of each plan, with seed 1

    A typical run (the median of each column)
    Plan   Finish      Peak backlog  Hours lost  Rollbacks  Days paused  Days counters short
    Quick  2027-03-01             0          10          0            0                    0

    A bad run (at most one in ten is worse, in each column)
    Plan   Finish      Peak backlog  Hours lost  Rollbacks  Days paused  Days counters short
    Quick  2027-03-01             1          27          2            0                    0

    Soonest finish     Quick  best or tied in 20 of 20 runs
    Smallest backlog   Quick  best or tied in 20 of 20 runs
    Fewest hours lost  Quick  best or tied in 20 of 20 runs
    Quick met a deadline with desktops back on the old system in 4 of 20 runs. The first is run 4.
    Quick finished with faults left to fix in 11 of 20 runs, so more weeks could change its figures.

    """
  expect_output(office, "compare office.json --runs 20", expected)
}
