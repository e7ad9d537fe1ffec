import ./samples { crash, glitch, march }

fn quiet_day(date: Int) -> Day {
  Day {
    date: march(date),
    pause: none,
    holds: [],
    census: Census { waiting: 1 },
    backlog: 0,
    rollbacks: 0,
    minutes_lost: 0,
    short_counters: [],
    discovered: [],
    fixed: [],
  }
}

test "a week's notes count its idle days, and name each short department once" {
  week = [
    Day { ..quiet_day(1), pause: :backlog, short_counters: ["Tax"] },
    Day { ..quiet_day(2), pause: :backlog, short_counters: ["Tax", "Parks"] },
    Day { ..quiet_day(3), holds: [:blackout, :blackout] },
  ]

  expect notes(week) == "paused 2d for backlog; held 1d for blackout; counters short in Tax, Parks"
}

test "each reported fault is listed with the day of its fix" {
  days = [
    Day { ..quiet_day(1), discovered: [crash(), glitch()] },
    Day { ..quiet_day(2), fixed: [glitch()] },
  ]
  expect fault_table(days) == """
    Reported    Fixed       Fault     Application
    2027-03-01  still open  blocking  Till
    2027-03-01  2027-03-02  minor     Mail

    """
}

expect progress_bar(Census { migrated: 999, rolled_back: 1 }).ends_with("█·")
