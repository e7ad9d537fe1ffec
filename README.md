# Desktop Rollout Waves

`waves` simulates moving an office's desktops to a new system. Use reveals hidden application faults, tickets pile up, fixes help everyone and some machines are rolled back. It plays each of your plans against the same seeded faults, and compares them by finish date, peak backlog and staff hours lost.

## Running it
Build it with `stet build`, which writes tmp/main.

    tmp/main check examples/county.json
    tmp/main compare examples/county.json --runs 200 --seed 1
    tmp/main play examples/county.json --plan "Big bang" --run 2

`check` finds mistakes in an office file. `play` shows one of the runs week by week, with its faults. `compare` prints a typical run, a bad one (the 90th percentile), and the best plans:

    A typical run (the median of each column)
    Plan             Finish      Peak backlog  Hours lost  Rollbacks  Days paused  Days counters short
    Big bang         2027-03-24         1,774      46,620        691            0                    1
    Steady waves     2027-05-27           156       9,524        379            0                    0
    IT pilot         2027-06-16           160       8,415        321            0                    0
    Broad pilot      2027-05-28            37       4,782         51            0                    0
    Backlog pause    2027-06-17           106       8,263        331           19                    0
    Pilot and pause  2027-04-20            37       4,784         50            6                    0

The finish is the day of the last move, counting second moves after rollbacks. If a plan is `unfinished`, try more `weeks`. The exit code is 2 for a bad file or option, and 3 if output was lost.

## The office file
It's JSON, so start from [examples/county.json](examples/county.json). A field with a default can be left out. Days are working days: Monday to Friday, apart from holidays.

| Field | Meaning | Default |
|-|-|-|
| `start`, `weeks` | The first date, and how many weeks to play | |
| `holidays` | Dates when the office is closed | none |
| **`technicians`** | | |
| `hours_per_day` | The whole team's hours, for moves, tickets and fixes | |
| `move_minutes`, `ticket_minutes`, `rollback_minutes` | The work in a move, a minor ticket and a rollback | 30, 45, 90 |
| **`staff_minutes_lost`** | | |
| `moving`, `slowed`, `blocked` | What a desktop's user loses for a day in that state | 60, 45, 450 |
| **`applications`**, each with a `name` | | |
| `expected_faults` | The average number of hidden faults | |
| `blocking_percent` | The chance that a fault stops work, and doesn't just slow it | |
| `daily_hit_percent` | The chance that one moved desktop meets one fault in a day | |
| `fix_hours`, `fix_days` | Technicians' work on a fix, and then the wait for its release | 8, 5 |
| **`departments`**, each with a `name` | | |
| `desktops`, `applications` | Its size, and the names of what all its desktops use | |
| `counters` | How many usable desktops keep its counters open | 0 |
| `blackouts` | A list of `from` and `to` dates, both included | none |
| **`plans`**, each with a `name` | | |
| `pilot` | `desktops` to move first, by department, and `watch_days` to wait afterward | none |
| `wave_size`, `days_between_waves` | A wave's moves, and the rest after its last one | required, 0 |
| `order` | Departments to put first in the waves. The others follow as listed | none |
| `pause.backlog_above`, `pause.resume_at` | Pause above this many open tickets, until they're down to that many | no limit, the same number |
| `pause.open_faults_above` | Pause while more reported faults than this are unfixed | no limit |
| `pause.quiet_days` | Pause for this many days after each new fault is reported | 0 |

## A working day
1. Unless the plan is paused, moves start, as far as the wave, the technicians' hours, blackouts, known blocking faults and counters allow.
2. Technicians spend their remaining hours on tickets and fixes. They clear a minor problem, and roll a blocked desktop back.
3. Staff use the desktops that were moved earlier. Whoever meets a fault is slowed or blocked, and opens a ticket.
4. Overnight, the fixes that are due reach everyone, and close their faults' tickets.

[NOTES.md](NOTES.md) has the finer rules.

## What's proved, and what's tested
Proved, for every day that's played:
- Every desktop has exactly one state, and the day's counts by state add up to the departments' desktops.
- No desktop goes onto the new system during its department's blackout, or while an application that it needs has a blocking fault that was known that morning.
- A fault that the help desk is told about stays known until its fix is released. When that happens is only tested.
- The pause follows the plan's rules, from the help desk's records and the previous day's pause alone, and it stops every move. Keeping those records, such as the backlog, is only tested. One test replays runs without their unreported faults, and expects the same decisions.
- Moves leave a department the usable desktops that its counters need.

Only tested: reading the file, the calendar, the random faults, pilots and waves, the help desk's queue, hours lost, that every plan meets the same faults, the rankings and the reports. Indexes and arithmetic that aren't proved safe are checked at run time. The model hasn't been compared with a real rollout, so its answers are no better than your guesses.
