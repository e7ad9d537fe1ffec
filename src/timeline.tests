import ./samples { crash, glitch, quiet_day }

test "a week's notes count its idle days, and name each short department once" {
  week = [
    Day { ..quiet_day(1), pause: :backlog, short_counters: ["Tax"] },
    Day { ..quiet_day(2), pause: :backlog, short_counters: ["Tax", "Parks"] },
    Day { ..quiet_day(3), holds: [:blackout, :blackout] },
    Day { ..quiet_day(4), is_limited_by_counters: true },
  ]

  expect notes(week)
    == "paused 2d for backlog; held 1d for blackout; limited 1d by counters; counters short in Tax, Parks"
}

test "a week's notes begin with the days on which a rush moved a desktop" {
  week = [
    Day { ..quiet_day(1), census: Census { moving: 1 } },
    Day { ..quiet_day(2), pause: :backlog },
    Day { ..quiet_day(3), is_rush: true, holds: [:blackout] },
    Day { ..quiet_day(4), is_rush: true, census: Census { moving: 3 } },
  ]

  expect notes(week) == "rushed 1d; paused 1d for backlog; held 1d for blackout"
  expect notes(week[..3]) == "paused 1d for backlog; held 1d for blackout"
}

test "a week shows its last day's desktops, its peak backlog and its totals" {
  census = Census { waiting: 3, moving: 1, migrated: 4, slowed: 2, blocked: 8, rolled_back: 2 }
  days = [
    Day {
      ..quiet_day(4),
      census: Census { waiting: 6, moving: 14 },
      backlog: 12,
      minutes_lost: 20,
    },
    Day { ..quiet_day(5), census, backlog: 10, rollbacks: 2, minutes_lost: 100 },
    Day { ..quiet_day(9), census: Census { migrated: 15, waiting: 5 }, pause: :new_fault },
  ]

  expect week_table(days) == """
    Week of     On the new system         Moves  Rollbacks  Peak backlog  Hours lost  Notes
    2027-03-01  ███████████████·····  15     15          2            12           2
    2027-03-08  ███████████████·····  15      0          0             0           0  paused 1d for new fault

    """
}

test "each reported fault is listed with the day of its fix" {
  days = [
    Day { ..quiet_day(1), discovered: [crash(), glitch()] },
    Day { ..quiet_day(2), fixed: [glitch()] },
  ]
  expect fault_table(days) == """
    Reported    Fixed       Fault     Application
    2027-03-01  still open  blocking  Till
    2027-03-01  2027-03-02  minor     Mail

    """
}

expect progress_bar(Census { migrated: 999, rolled_back: 1 }).ends_with("█·")
