// What `play` prints, for the office and for one department.
import server/scenarios
import ../main { expect_output, output_of }
import ../samples { town_json }
import ./offices { final_friday_json, own_minutes_json, two_holds_json }

test "play shows a run week by week" with scenarios {
  expected = """
    Careful: run 1 of seed 1

    Week of     On the new system         Moves  Rollbacks  Peak backlog  Hours lost  Notes
    2027-03-01  █████████···········  14     14          0             0          14
    2027-03-08  ████████████████████  30     16          0             0          16

    No faults were reported.

    Finish            2027-03-11
    Peak backlog      0
    Staff hours lost  30

    """
  expect_output(town_json, "play office.json --plan Careful", expected)
}

test "play says when counters slowed a wave" with scenarios {
  // Tax can spare one desktop a day. On March 1 the hours run out too, and on March 16 it has no
  // other.
  expected = """
    Quick: run 1 of seed 1

    Week of     On the new system         Moves  Rollbacks  Peak backlog  Hours lost  Notes
    2027-03-01  ███████████████·····  23     23          0             0          23  held 2d for blackout; limited 2d by counters
    2027-03-08  ██████████████████··  28      5          0             0           5  limited 5d by counters
    2027-03-15  ████████████████████  30      2          0             0           2  limited 1d by counters

    """
  office = town_json.replace(`"counters": 4`, `"counters": 9`)
  expect output_of(office, "play office.json --plan Quick").starts_with(expected)
}

const short_day_json = `
  {
    "start": "2027-03-01",
    "weeks": 2,
    "technicians": {"hours_per_day": 2.5},
    "applications": [],
    "departments": [
      {"name": "Licensing", "desktops": 8, "counters": 6, "applications": []},
      {"name": "Archive", "desktops": 42, "applications": []}
    ],
    "plans": [
      {"name": "Back office first", "wave_size": 100, "order": ["Archive"]},
      {"name": "Counters first", "wave_size": 100}
    ]
  }
  `

test "2.5 hours make five moves, and counters aren't blamed when those run out" with scenarios {
  expected = """
    Counters first: run 1 of seed 1

    Week of     On the new system         Moves  Rollbacks  Peak backlog  Hours lost  Notes
    2027-03-01  ██████████··········  25     25          0             0          25
    2027-03-08  ████████████████████  50     25          0             0          25

    No faults were reported.

    Finish            2027-03-12
    Peak backlog      0
    Staff hours lost  50

    """
  expect_output(short_day_json, "play office.json --plan 'Counters first'", expected)
}

test "the office is held only on days when nothing moved" with scenarios {
  expected = """
    Steady: run 1 of seed 1

    Week of     On the new system         Moves  Rollbacks  Peak backlog  Hours lost  Notes
    2027-03-01  ██████··············   6      9          3             2          47  held 2d for blackout; held 2d for blocking fault; limited 3d by counters; counters short in Revenue
    2027-03-08  ██████████████████··  18     14          2             0          14  held 1d for blackout; held 1d for blocking fault; limited 3d by counters
    2027-03-15  ████████████████████  20      2          0             0           2

    Reported    Fixed       Fault     Application
    2027-03-03  2027-03-08  blocking  Payments

    Finish            2027-03-15
    Peak backlog      2
    Staff hours lost  63

    """
  expect_output(two_holds_json, "play office.json --plan Steady --run 1", expected)
}

test "play shows a pause for open faults, and a fault that's never fixed" with scenarios {
  office = `
    {
      "start": "2027-03-01",
      "weeks": 5,
      "settle_days": 5,
      "technicians": {"hours_per_day": 8},
      "applications": [
        {"name": "Mail", "expected_faults": 1, "blocking_percent": 0, "daily_hit_percent": 20,
         "fix_hours": 1, "fix_days": 3},
        {"name": "Maps", "expected_faults": 1, "blocking_percent": 0, "daily_hit_percent": 10,
         "fix_hours": 1, "fix_days": 60}
      ],
      "departments": [{"name": "Planning", "desktops": 24, "applications": ["Mail", "Maps"]}],
      "plans": [{"name": "Wary", "wave_size": 4, "pause": {"open_faults_above": 1}}]
    }
    `
  expected = """
    Wary: run 1 of seed 1

    Week of     On the new system         Moves  Rollbacks  Peak backlog  Hours lost  Notes
    2027-03-01  █████████████·······  16     16          0             4          21  paused 1d for open faults
    2027-03-08  ████████████████████  24      8          0             4          17  paused 2d for open faults
    2027-03-15  ████████████████████  24      0          0             5          13
    2027-03-22  ████████████████████  24      0          0             3           6
    2027-03-29  ████████████████████  24      0          0             7          13

    Reported    Fixed       Fault  Application
    2027-03-02  still open  minor  Maps
    2027-03-04  2027-03-09  minor  Mail

    Finish            2027-03-11
    Peak backlog      7
    Staff hours lost  70

    Faults were left to fix, so more weeks could change these figures.

    """
  expect_output(office, "play office.json --plan Wary --run 1", expected)
}

// 1.33 hours round up to 80 minutes, which leave time for a fourth move.
const fractions_json = `
  {
    "start": "2027-03-01",
    "weeks": 8,
    "technicians": {"hours_per_day": 1.33, "move_minutes": 20},
    "applications": [
      {"name": "Printing", "expected_faults": 2, "blocking_percent": 0, "daily_hit_percent": 10,
       "fix_hours": 0.5, "fix_days": 1}
    ],
    "departments": [
      {"name": "Planning", "desktops": 12, "counters": 9, "applications": ["Printing"]}
    ],
    "plans": [{"name": "Steady", "wave_size": 12}]
  }
  `

test "a day's hours and a fix's are rounded to the nearest minute" with scenarios {
  expected = """
    Steady: run 2 of seed 1

    Week of     On the new system         Moves  Rollbacks  Peak backlog  Hours lost  Notes
    2027-03-01  ████████████████████  12     12          0             5          20  limited 3d by counters
    2027-03-08  ████████████████████  12      0          0             2           2

    Reported    Fixed       Fault  Application
    2027-03-03  2027-03-08  minor  Printing

    Finish            2027-03-04
    Peak backlog      5
    Staff hours lost  22

    """
  expect_output(fractions_json, "play office.json --plan Steady --run 2", expected)
}

test "play uses the file's own minutes for technicians and staff" with scenarios {
  expected = """
    Quick: run 1 of seed 1

    Week of     On the new system         Moves  Rollbacks  Peak backlog  Hours lost  Notes
    2027-03-01  ██████████████████··  11     12          1            12         865  held 1d for blocking fault
    2027-03-08  ███████████·········   7      0          4            10         889  held 5d for blocking fault
    2027-03-15  ████████████████████  12      6          1             9         151  held 1d for blocking fault
    2027-03-22  ████████████████████  12      0          0             9           3

    Reported    Fixed       Fault     Application
    2027-03-02  2027-03-22  minor     Casework
    2027-03-02  2027-03-09  blocking  Casework
    2027-03-02  2027-03-15  blocking  Casework

    Finish            2027-03-16
    Peak backlog      12
    Staff hours lost  1,908

    """
  expect_output(own_minutes_json, "play office.json --plan Quick --run 1", expected)
}

// IT's pilot uses both applications, and Tax's deadline depends on B's faults being found in it.
const twins_json = `
  {
    "start": "2027-01-04",
    "weeks": 26,
    "technicians": {"hours_per_day": 8},
    "applications": [
      {"name": "A", "expected_faults": 1, "blocking_percent": 100, "daily_hit_percent": 20},
      {"name": "B", "expected_faults": 1, "blocking_percent": 100, "daily_hit_percent": 20}
    ],
    "departments": [
      {"name": "IT", "desktops": 5, "applications": ["A", "B"]},
      {"name": "Tax", "desktops": 16, "applications": ["B"], "deadline": "2027-01-29"}
    ],
    "plans": [{"name": "P", "wave_size": 21, "pilot": {"desktops": {"IT": 5}, "watch_days": 3}}]
  }
  `

test "a desktop that meets several faults reports the commonest, wherever it's listed"
    with scenarios {
  expected = """
    P: run 28 of seed 1

    Week of     On the new system         Moves  Rollbacks  Peak backlog  Hours lost  Notes
    2027-01-04  ····················   0      5          5             5          73  held 1d for blocking fault
    2027-01-11  ████████████████████  21     21          0            14         126  held 3d for blocking fault
    2027-01-18  ████████············   9      0         12            19         578  held 4d for blocking fault
    2027-01-25  ███████████████·····  16     16          9             4          46  held 4d for blocking fault
    2027-02-01  ████████████████████  21      5          0             0           5  held 1d for blocking fault

    Reported    Fixed       Fault     Application
    2027-01-05  2027-01-13  blocking  B
    2027-01-15  2027-02-01  blocking  A
    2027-01-15  2027-01-28  blocking  B

    Finish            2027-02-02
    Peak backlog      19
    Staff hours lost  827

    """
  expect_output(twins_json, "play office.json --plan P --run 28", expected)
}

test "of two faults that everyone meets every day, the one that drew the higher chance comes first"
    with scenarios {
  office = `
    {
      "start": "2027-03-01",
      "weeks": 8,
      "technicians": {"hours_per_day": 8},
      "applications": [
        {"name": "Mail", "expected_faults": 1, "blocking_percent": 0, "daily_hit_percent": 100,
         "fix_hours": 1, "fix_days": 2},
        {"name": "Tax", "expected_faults": 1, "blocking_percent": 0, "daily_hit_percent": 100,
         "fix_hours": 1, "fix_days": 2}
      ],
      "departments": [{"name": "Revenue", "desktops": 4, "applications": ["Mail", "Tax"]}],
      "plans": [{"name": "Quick", "wave_size": 4}]
    }
    `
  expected = """
    Quick: run 119 of seed 1

    Week of     On the new system        Moves  Rollbacks  Peak backlog  Hours lost  Notes
    2027-03-01  ████████████████████  4      4          0             4          16
    2027-03-08  ████████████████████  4      0          0             4          15
    2027-03-15  ████████████████████  4      0          0             0           0

    Reported    Fixed       Fault  Application
    2027-03-02  2027-03-05  minor  Tax
    2027-03-08  2027-03-12  minor  Mail

    Finish            2027-03-01
    Peak backlog      4
    Staff hours lost  31

    """
  expect_output(office, "play office.json --plan Quick --run 119", expected)
}

// In run 87 all 20 desktops have moved by March 2, and one of them is blocked on March 31.
const straggler_json = `
  {
    "start": "2027-03-01",
    "weeks": 10,
    "technicians": {"hours_per_day": 8},
    "applications": [
      {"name": "Register", "expected_faults": 1, "blocking_percent": 100, "daily_hit_percent": 0.2,
       "fix_hours": 2, "fix_days": 2}
    ],
    "departments": [{"name": "Elections", "desktops": 20, "applications": ["Register"]}],
    "plans": [{"name": "Quick", "wave_size": 20}]
  }
  `

fn straggler_report(finish: Str) -> Text {
  """
    Quick: run 87 of seed 1

    Week of     On the new system         Moves  Rollbacks  Peak backlog  Hours lost  Notes
    2027-03-01  ████████████████████  20     20          0             0          20
    2027-03-08  ████████████████████  20      0          0             0           0
    2027-03-15  ████████████████████  20      0          0             0           0
    2027-03-22  ████████████████████  20      0          0             0           0
    2027-03-29  ███████████████████·  19      0          1             1           8  held 1d for blocking fault
    2027-04-05  ████████████████████  20      1          0             0           1  held 2d for blocking fault

    Reported    Fixed       Fault     Application
    2027-03-31  2027-04-06  blocking  Register

    Finish            {finish}
    Peak backlog      1
    Staff hours lost  29

    """
}

test "a rollback after 20 calm days is counted, and leaves the finish alone" with scenarios {
  expect_output(
    straggler_json,
    "play office.json --plan Quick --run 87",
    straggler_report("2027-03-02"),
  )
}

test "a rollback before the run has settled puts the finish back" with scenarios {
  office = straggler_json.replace(`"weeks"`, `"settle_days": 21, "weeks"`)
  expect_output(office, "play office.json --plan Quick --run 87", straggler_report("2027-04-07"))
}

// The rush is dated a Saturday, and the Monday after it is a holiday.
const weekend_rush_json = `
  {
    "start": "2027-03-01",
    "weeks": 10,
    "technicians": {"hours_per_day": 4},
    "applications": [],
    "holidays": ["2027-03-08"],
    "departments": [
      {"name": "Revenue", "desktops": 20, "applications": []},
      {"name": "Planning", "desktops": 14, "applications": []}
    ],
    "plans": [
      {"name": "Steady", "wave_size": 5, "days_between_waves": 9, "order": ["Planning"],
       "rush_from": "2027-03-06"}
    ]
  }
  `

test "a rush ends a rest on its first working day, and fills the hours" with scenarios {
  expected = """
    Steady: run 1 of seed 1

    Week of     On the new system         Moves  Rollbacks  Peak backlog  Hours lost  Notes
    2027-03-01  ██··················   5      5          0             0           5
    2027-03-08  ████████████████████  34     29          0             0          29  rushed 4d

    No faults were reported.

    Finish            2027-03-12
    Peak backlog      0
    Staff hours lost  34

    """
  expect_output(weekend_rush_json, "play office.json --plan Steady", expected)
}

test "a rush goes ahead though the plan was paused the day before" with scenarios {
  office = `
    {
      "start": "2027-03-01",
      "weeks": 10,
      "technicians": {"hours_per_day": 4},
      "applications": [
        {"name": "Printing", "expected_faults": 2, "blocking_percent": 0, "daily_hit_percent": 40,
         "fix_hours": 2, "fix_days": 6}
      ],
      "departments": [{"name": "Revenue", "desktops": 30, "applications": ["Printing"]}],
      "plans": [
        {"name": "Careful", "wave_size": 4, "pause": {"backlog_above": 2, "resume_at": 0},
         "rush_from": "2027-03-11"}
      ]
    }
    `
  expected = """
    Careful: run 1 of seed 1

    Week of     On the new system         Moves  Rollbacks  Peak backlog  Hours lost  Notes
    2027-03-01  █████···············   8      8          0             8          29  paused 3d for backlog
    2027-03-08  ████████████████····  24     16          0            16          52  rushed 2d; paused 3d for backlog
    2027-03-15  ████████████████████  30      6          0            30         114  rushed 1d
    2027-03-22  ████████████████████  30      0          0            30         113
    2027-03-29  ████████████████████  30      0          0            30         107
    2027-04-05  ████████████████████  30      0          0            30         107
    2027-04-12  ████████████████████  30      0          0            28          21

    Reported    Fixed       Fault  Application
    2027-03-02  2027-03-17  minor  Printing
    2027-03-18  2027-03-31  minor  Printing
    2027-04-01  2027-04-12  minor  Printing

    Finish            2027-03-15
    Peak backlog      30
    Staff hours lost  543

    """
  expect_output(office, "play office.json --plan Careful --run 1", expected)
}

test "a rush ends a watch, and takes rolled-back desktops with the rest" with scenarios {
  office = `
    {
      "start": "2027-03-01",
      "weeks": 10,
      "technicians": {"hours_per_day": 4},
      "applications": [
        {"name": "Casework", "expected_faults": 1, "blocking_percent": 100,
         "daily_hit_percent": 100, "fix_hours": 1, "fix_days": 3}
      ],
      "departments": [{"name": "Benefits", "desktops": 12, "applications": ["Casework"]}],
      "plans": [
        {"name": "Pilot", "pilot": {"desktops": {"Benefits": 2}, "watch_days": 30},
         "wave_size": 3, "days_between_waves": 4, "rush_from": "2027-03-17"}
      ]
    }
    `
  expected = """
    Pilot: run 1 of seed 1

    Week of     On the new system         Moves  Rollbacks  Peak backlog  Hours lost  Notes
    2027-03-01  ····················   0      2          2             1          17
    2027-03-08  ····················   0      0          0             0           0
    2027-03-15  ████████████████████  12     12          0             0          12  rushed 2d

    Reported    Fixed       Fault     Application
    2027-03-02  2027-03-05  blocking  Casework

    Finish            2027-03-18
    Peak backlog      1
    Staff hours lost  29

    """
  expect_output(office, "play office.json --plan Pilot --run 1", expected)
}

// Only Revenue uses Tax, and its counters make it move more slowly than Elections.
const two_counters_json = `
  {
    "start": "2027-03-01",
    "weeks": 20,
    "settle_days": 10,
    "deadline": "2027-04-16",
    "technicians": {"hours_per_day": 16},
    "applications": [
      {"name": "Mail", "expected_faults": 1, "blocking_percent": 0, "daily_hit_percent": 10,
       "fix_hours": 4, "fix_days": 3},
      {"name": "Register", "expected_faults": 1, "blocking_percent": 60, "daily_hit_percent": 15,
       "fix_hours": 4, "fix_days": 4},
      {"name": "Tax", "expected_faults": 1, "blocking_percent": 0, "daily_hit_percent": 5}
    ],
    "departments": [
      {"name": "Revenue", "desktops": 60, "counters": 55, "applications": ["Mail", "Tax"]},
      {"name": "Elections", "desktops": 30, "counters": 24, "applications": ["Mail", "Register"],
       "deadline": "2027-03-31"}
    ],
    "plans": [{"name": "Steady", "wave_size": 100, "pause": {"quiet_days": 1}}]
  }
  `

test "play shows one department over the whole run's weeks" with scenarios {
  expected = """
    Steady: run 1 of seed 1, Elections only

    Week of     On the new system         Moves  Rollbacks  Peak backlog  Hours lost  Notes
    2027-03-01  ██··················   4     12          8             4          74  paused 2d for new fault; held 1d for blocking fault; limited 2d by counters; counters short in Elections
    2027-03-08  ████████████████████  30     26          0             0          26  limited 4d by counters
    2027-03-15  ████████████████████  30      0          0             0           0

    Reported    Fixed       Fault     Application
    2027-03-02  2027-03-05  blocking  Register
    2027-03-02  2027-03-08  minor     Mail

    Finish            2027-03-12
    Peak backlog      4
    Staff hours lost  100

    """
  expect_output(
    two_counters_json,
    "play office.json --plan Steady --run 1 --department Elections",
    expected,
  )
}

test "a department is held on each day of its blackout, even if another moved" with scenarios {
  expected = """
    Steady: run 1 of seed 1, Elections only

    Week of     On the new system        Moves  Rollbacks  Peak backlog  Hours lost  Notes
    2027-03-01  ····················  0      0          0             0           0  held 5d for blackout
    2027-03-08  ███████████████·····  6      6          0             0           6  held 3d for blackout; limited 1d by counters
    2027-03-15  ████████████████████  8      2          0             0           2

    No faults were reported.

    Finish            2027-03-15
    Peak backlog      0
    Staff hours lost  8

    """
  command = "play office.json --plan Steady --run 1 --department Elections"
  expect_output(two_holds_json, command, expected)
}

test "a department's rushed days are those on which its own desktops moved" with scenarios {
  expected = """
    Steady: run 1 of seed 1, Planning only

    Week of     On the new system         Moves  Rollbacks  Peak backlog  Hours lost  Notes
    2027-03-01  ███████·············   5      5          0             0           5
    2027-03-08  ████████████████████  14      9          0             0           9  rushed 2d

    No faults were reported.

    Finish            2027-03-10
    Peak backlog      0
    Staff hours lost  14

    """
  expect_output(weekend_rush_json, "play office.json --plan Steady --department Planning", expected)
}

test "play warns a department only of the faults left in its own applications" with scenarios {
  (name, has_faults) = each(("IT", false), ("Tax", true))
  office = final_friday_json.replace(`"weeks": 8`, `"weeks": 9, "settle_days": 5`)
  output = output_of(office, "play office.json --plan 'Last minute' --department {name}")
  expect output.contains("Faults were left") == has_faults
}
