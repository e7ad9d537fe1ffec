# Desktop Rollout Waves

`waves` simulates moving an office's desktops to a new system. Use reveals hidden application faults, tickets pile up, fixes help everyone and some machines are rolled back. It plays each of your plans against the same seeded faults, and compares them by finish date, peak backlog and staff hours lost. It also forecasts each department's dates, and holds the plans to your deadlines.

## Running it
Build it with `stet build`, which writes tmp/main.

    tmp/main check examples/county.json
    tmp/main compare examples/county.json --runs 200 --seed 1
    tmp/main forecast examples/county.json --plan "Pilot and pause"
    tmp/main play examples/county.json --plan "Big bang" --run 2
    tmp/main play examples/county.json --plan "Big bang" --run 2 --department Elections

`check` finds mistakes in an office file. It also warns of these, in this order, and still exits with 0. No other command prints them.
1. Each blackout that shares no date with the weeks.
2. Each deadline that they end too soon to judge.
3. Each holiday that's outside the weeks. A repeated date gets one line.
4. Each application that no department lists.

`play` shows one of the runs week by week, with its faults. `compare` prints a typical run, a bad one (the 90th percentile), and the best plans:

    A typical run (the median of each column)
    Plan             Finish      Peak backlog  Hours lost  Rollbacks  Days paused  Days counters short
    Big bang         2027-03-24         1,743      47,197        710            0                    1
    Steady waves     2027-05-27           154       9,476        379            0                    0
    IT pilot         2027-06-16           157       8,415        321            0                    0
    Broad pilot      2027-05-28            36       4,788         51            0                    0
    Backlog pause    2027-06-16           103       8,265        331           18                    0
    Pilot and pause  2027-04-20            36       4,788         51            6                    0

The limits are 100,000 for `--runs`, 2,600 `weeks`, 1,000,000 desktops in all, and 1,000 `expected_faults` in an application. For `forecast`, departments times runs can be at most 10,000,000. Above that it plays nothing, and says how many runs the file allows. The exit code is 2 for a bad file or option, or one above its limit, and 3 if output was lost. An office that's near several limits at once can still be slow or run out of memory: a million desktops that each meet 1,000 faults at 10% a day take 3 GB for one run. `forecast` keeps about 110 bytes for each department in each run, so it takes about 1.1 GB at its limit, or 2.4 GB with a million departments.

## The finish date
A working day is calm if nothing moves, and it closes with no desktop waiting, rolled back or blocked. A run settles at its first `settle_days` calm days in a row, and its finish is the last move before them. Later tickets, rollbacks and second moves count in the other figures, but never change the finish.

If the weeks end before a run settles, it's `unfinished`, **even if every desktop has moved**: its faults may not have had time to show. Give it more `weeks`, enough for `settle_days` working days after the last move, and for any rollbacks. Lower `settle_days` only if you'd really call the rollout done after fewer calm days. The one exception is a run that ends with no desktop waiting, rolled back or blocked, and no fault unfixed, reported or not. Its finish is its last move.

Backlog and hours lost are counted only as far as the weeks go. So try more `weeks` too if a plan finished with faults left to fix, since it can look better than it is. A run that has a finish date keeps it. There's no warning if a settled run ends with every fault fixed and a rolled-back desktop still to move again, though more weeks would add that move's hours.

A department's finish follows the same rule, with the same `settle_days`, for its desktops alone. In the exception, only faults in its applications count. When a run has a finish, so does every department, and none is later.

## Deadlines
The office and each department can have a `deadline`. The office's is met if the run's finish is on or before it, and a department's if its own finish is. Unfinished is a miss, and a run that misses any deadline is late. Deadlines never change what happens on any day.

`compare` warns of a plan that's ever late, and doesn't rank one that's late in more than one run in ten. The same goes, by a separate count, for a plan that doesn't finish. In "best or tied", a late or unfinished run never wins, and beats no other.

    Long pilot was late in 2 of 10 runs, so it isn't ranked.

A rollback after settling never changes a finish, so a deadline can be met with desktops back on the old system. `compare` and `forecast` warn of that, though it changes no finish, lateness or ranking:

    P met a deadline with desktops back on the old system in 24 of 200 runs. The first is run 8.

A run counts, once, if any deadline that it meets has a desktop rolled back at the last closing time in the weeks that's on or before its date. For a department's deadline, only its own desktops count. Blocked or moving ones don't. The run counts even if it misses another deadline.

`check` warns of a deadline that's followed by fewer than `settle_days` working days in the weeks. A run could make its last move in time and still miss it, for want of days in which to settle, so give it more `weeks`.

## Rushing what's left
A careful plan can be the cheapest and still be late. Give it a `rush_from` date, and on every working day from then on it moves as many desktops as the technicians' hours allow, taking the departments in its usual order. To see what that saves and costs, `compare` it with a copy that has no such date. Their days are the same until the rush.

- An unfinished pilot is dropped, and a watch or a rest ends at once.
- `wave_size`, `days_between_waves` and the pause rules no longer apply, even if it was paused the day before.
- Rolled-back desktops are rushed with the rest.
- **Blackouts, known blocking faults and counters still hold moves back.**
- Moves get the hours first, as ever, so tickets and fixes wait while a rush fills the day.

Rushed moves count as moves in a wave, for "Ready by" too. A date after the weeks has no effect, and no warning. In `play`, a week's notes begin with the number of days on which the rush moved a desktop, or with `--department`, one of that department's:

    rushed 2d; paused 3d for backlog

## Each department's dates
`forecast FILE --plan NAME` takes `--runs` and `--seed` as `compare` does, and plays the same runs. It has a row for each department, and one for the whole office:

    Department      Ready by    Typical finish  Bad finish  Hours lost
    ...
    Elections       2027-02-24  2027-03-04      2027-03-15         110
    ...
    Social care     2027-04-05  2027-04-20      2027-04-30         775
    Whole office    2027-02-24  2027-04-20      2027-04-30       4,788

- **Ready by** is when to expect its first move in a wave, not counting the pilot. It's the latest of the runs' dates that at most one run in ten precedes. A run with no such move gives `none`, which is later than any date.
- **Typical finish** and **Bad finish** are the median and the 90th percentile.
- **Hours lost** is the median. Each row has its own, so they needn't add up to the office's.

Below the table is a line for each deadline, and then the plan's warnings as `compare` prints them:

    The deadline for Elections, 2027-03-31, is met in 9 of 10 runs. The first miss is run 3.

To see why, `play` that plan and seed with `--run 3 --department Elections`. It's the usual report, over the whole run's weeks, but for that department:
- The bar and the figures count only its desktops and tickets, and the finish is its own.
- A day is paused or held only if the plan wanted to move one of its desktops that morning. It's held if it wasn't paused, and the department had a blackout, or else a known blocking fault, even if others moved.
- "Limited" and "counters short" are about its counters alone.
- The list of faults, and the warning that some were left, cover its applications, whoever met the faults.

## The office file
It's JSON, so start from [examples/county.json](examples/county.json). A field with a default can be left out. Days are working days: Monday to Friday, apart from holidays. `hours_per_day` and `fix_hours` can have fractions, and are rounded to the nearest minute.

| Field | Meaning | Default |
|-|-|-|
| `start`, `weeks` | The first date, and how many weeks to play | |
| `settle_days` | How many calm days in a row settle a run, at least 1 | 20 |
| `deadline` | The date by which the run has to finish, no earlier than `start` | none |
| `holidays` | Dates when the office is closed | none |
| **`technicians`** | | |
| `hours_per_day` | The whole team's hours, for moves, tickets and fixes | |
| `move_minutes`, `ticket_minutes`, `rollback_minutes` | The work in a move, a minor ticket and a rollback | 30, 45, 90 |
| **`staff_minutes_lost`** | | |
| `moving`, `slowed`, `blocked` | What a desktop's user loses for a day in that state | 60, 45, 450 |
| **`applications`**, each with a `name` | | |
| `expected_faults` | The average number of hidden faults | |
| `blocking_percent` | The chance that a fault stops work, and doesn't just slow it | |
| `daily_hit_percent` | The chance that one moved desktop meets one fault in a day | |
| `fix_hours`, `fix_days` | Technicians' work on a fix, and then the wait for its release | 8, 5 |
| **`departments`**, each with a `name` | | |
| `desktops`, `applications` | Its size, and the names of what all its desktops use | |
| `counters` | How many usable desktops keep its counters open | 0 |
| `blackouts` | A list of `from` and `to` dates, both included | none |
| `deadline` | The date by which it has to finish, no earlier than `start` | none |
| **`plans`**, each with a `name` | | |
| `pilot` | `desktops` to move first, by department, and `watch_days` to wait afterward | none |
| `wave_size`, `days_between_waves` | A wave's moves, and the rest after its last one | required, 0 |
| `order` | Departments to put first in the waves. The others follow as listed | none |
| `pause.backlog_above`, `pause.resume_at` | Pause above this many open tickets, until they're down to that many | no limit, the same number |
| `pause.open_faults_above` | Pause while more reported faults than this are unfixed | no limit |
| `pause.quiet_days` | Pause for this many days after each new fault is reported | 0 |
| `rush_from` | The date from which to rush whatever is left, no earlier than `start` | none |

## A working day
1. Unless the plan is paused, moves start, as far as the wave, the technicians' hours, blackouts, known blocking faults and counters allow. A rush has no pause, and no wave to limit it.
2. Technicians spend their remaining hours on tickets and fixes. They clear a minor problem, and roll a blocked desktop back.
3. Staff use the desktops that were moved earlier. Whoever meets a fault is slowed or blocked, and opens a ticket.
4. Overnight, the fixes that are due reach everyone, and close their faults' tickets.

Staff meet the day's faults commonest first: by each fault's own drawn daily chance, before that's capped at 100%, whatever its application or kind. That order decides what a desktop reports when it meets several faults, how the day's tickets and fixes join the queue, and how `play` lists the faults that were reported on one day. A blocking fault still replaces a minor ticket.

So neither an application's place in the list nor its name favors its faults. Reordering `applications` still draws other faults, as another seed would, so the figures then agree only within chance.

[NOTES.md](NOTES.md) has the finer rules.

## What's proved, and what's tested
Proved, for every day that's played:
- **States.** Every desktop has exactly one state, and the day's counts by state add up to the departments' desktops. No move runs on overnight.
- **Blackouts.** No desktop goes onto the new system during its department's blackout.
- **Blocking faults.** No desktop goes onto the new system while an application that it needs has a blocking fault that was known that morning, or if any desktop in its department was blocked that morning.
- **Reports.** When staff use their desktops, a fault that's met on a healthy migrated desktop opens a ticket, and so does a blocking fault on a slowed one. If a desktop meets several that day, the ticket is for one of the worst, and the others can go unreported. The help desk learns of a fault in that step only if someone met it. Who meets what is only tested.
- **The order of faults.** The day's meetings with faults are put in order of those faults' daily chances, commonest first. It's only tested that the chances are the uncapped ones, and that reports, the queue and `play` follow that order.
- **Tickets.** Every slowed or blocked desktop has a ticket open for a known, unfixed fault of that kind, in an application that it needs. That it has no second ticket, and that other desktops have none, is only tested.
- **Fixes.** A known fault stays known until its fix is released. When that happens, and that the fault is never met again, is only tested.
- **Pauses.** Until a rush, a pause follows the plan's rules, and stops every move. It's decided only from the help desk's records and the previous day's pause. A day of a pause is counted for the office just if the pilot or wave had room for a desktop on the old system. Counting the backlog and the days since a new fault is only tested.
- **Rushes.** No day from a plan's `rush_from` on is paused or counted as the pilot's, for the office or for any department. The other rules here hold during a rush too. The rush itself is only tested: that it overrides wave sizes and rests from that date and no sooner, and uses all the hours that it may, in the plan's order.
- **Counters.** If any of a department's desktops move in a day, those that were usable that morning and didn't move are enough for its counters. The office reports no counter short on a day that closes with no desktop blocked. That a shut counter does get reported is only tested.
- **Technicians.** The help desk gets exactly the minutes that the day's moves leave. It does that much of its queued work, or all of it if there's less. The length and order of its jobs, and rounding the day's hours to minutes, are only tested.
- **Time lost.** A day's loss is the minutes for each desktop that's moving, slowed or blocked. Counting them at closing time, and adding up the days, is only tested.
- **Departments.** Their moves, rollbacks and minutes lost add up to the office's. That each goes to the right department is only tested.

The proofs are about one day at a time, and most say what can't happen. That the right days are played, and that moves do go ahead when they may, is only tested. So are the notes in `play --department`, apart from the rule that no day of a rush is paused.

Proved, about the results:
- **Finish.** The finish of a run or a department follows the rule under "The finish date". Once it has settled, no later day changes that date. It's only tested that each is judged on the right days and faults, that more weeks just add days, and that a run with nothing left stays calm.
- **Departments' finishes.** When a run has a finish, each department has one that's no later. The proof assumes that the days are in order, that a department's moves, desktops and faults are among the office's, and that it isn't done before its first move. Those assumptions are only tested.
- **Deadlines.** Given the finishes, a run is late just if the office or a department misses its own deadline. The warning about desktops that are back on the old system is only tested, against the days that `play` shows on offices drawn at random.
- **Rankings.** No plan is picked as the best if it's late, or unfinished, in more than one run in ten. That the one picked has the best figures is only tested. A plan's count of "best or tied" is never more than the runs that it finished on time, though only tests show that this count is the one printed.
- **A forecast's size.** None is played with departments times runs above 10,000,000, and none within that is refused for its size. The number in the message is only tested, and the memory was measured by hand.

Only tested:
- **Whole runs,** against a slow, plain model in [src/model.tests](src/model.tests), day by day, on small offices drawn at random. That covers pilots, waves and rushes, the days that counters limit, the help desk's queue, rollbacks, fixes and the finish date, for the office and for each department. The model's luck is drawn before any plan is played, so it also shows that every plan meets the same faults. It follows this page and NOTES.md, and would share a mistake in them.
- **Hidden faults.** One test replays runs without their unreported faults, and expects the same decisions. The build also refuses any module but src/rollout that uses them. That module starts the moves, so only tests show that moves ignore hidden faults.
- **No application is favored.** Two with the same guesses are reported first equally often, and a script swaps two in the list and expects as many late runs, within chance.
- **Seeds.** One seed's faults, and who would meet them, are compared with a record of 100 runs.
- **Too few weeks.** On offices drawn at random, a run's or a department's finish date stays the same with more weeks. So do a run's other figures that come with no warning, unless a desktop that was rolled back after the run settled has yet to move again.
- **`settle_days` and deadlines** change nothing that happens on any day, on offices drawn at random.
- **`rush_from`** changes nothing on any day before it, on offices drawn at random.
- Reading the file, its limits and warnings, the calendar, the random faults, the rest of the rankings, the forecast's columns, and the reports. A script checks that the example still gives the tables above.

Checked at run time: that moves stay within the pilot or the wave, that an answer or a fix goes only to a slowed or blocked desktop, and any index or arithmetic that isn't proved safe.

The simulation hasn't been compared with a real rollout, so its answers are no better than your guesses.
