# Desktop Rollout Waves

`waves` helps a planner choose how to move an office's desktops to a new system while its counters stay open. You describe the departments, their applications, your guesses about faults, and a few plans. It then simulates the rollout many times: use reveals hidden faults, tickets pile up, fixes help everyone and some machines are rolled back. It compares the plans by finish date, peak backlog and staff hours lost. It can also forecast each department's dates, and hold the plans to your deadlines.

The simulation hasn't been compared with a real rollout, so its answers are no better than your guesses.

## Comparing plans
[examples/county.json](examples/county.json) describes an office with six plans. From the top of the project, build the program and compare them:

    stet build
    tmp/main compare examples/county.json --runs 200 --seed 1

It prints this:

    4,200 desktops, 8 departments, 6 applications, 52 weeks from 2027-02-01
    200 runs of each plan, with seed 1

    A typical run (the median of each column)
    Plan             Finish      Peak backlog  Hours lost  Rollbacks  Days paused  Days counters short
    Big bang         2027-03-24         1,743      47,197        710            0                    1
    Steady waves     2027-05-27           154       9,476        379            0                    0
    IT pilot         2027-06-16           157       8,415        321            0                    0
    Broad pilot      2027-05-28            36       4,788         51            0                    0
    Backlog pause    2027-06-16           103       8,265        331           18                    0
    Pilot and pause  2027-04-20            36       4,788         51            6                    0

    A bad run (at most one in ten is worse, in each column)
    Plan             Finish      Peak backlog  Hours lost  Rollbacks  Days paused  Days counters short
    Big bang         2027-04-08         3,351      98,871      1,022            0                    5
    Steady waves     2027-06-14           292      12,648        608            0                    1
    IT pilot         2027-06-25           291      12,669        625            0                    1
    Broad pilot      2027-06-01            46       5,009         70            0                    0
    Backlog pause    2027-06-29           162      10,270        537           27                    1
    Pilot and pause  2027-04-30            47       5,009         70           13                    0

    Soonest finish     Big bang         best or tied in 196 of 200 runs
    Smallest backlog   Broad pilot      best or tied in 200 of 200 runs
    Smallest backlog   Pilot and pause  best or tied in 194 of 200 runs
    Fewest hours lost  Broad pilot      best or tied in 111 of 200 runs

A run is one simulated rollout, with its own hidden faults, and every plan is played against the same runs. `--runs` says how many there are, and `--seed` chooses their faults. The values above are the defaults.

The first table gives the median of each figure, and the second gives its 90th percentile. The backlog is the number of open tickets, and the hours are those that staff lose to moves and faults. Here Big bang finishes about a month before any other plan, but loses ten times as many hours as the two cheapest.

The last lines name the plan with the lowest median for each measure, or all of them if they tie. "Best or tied" counts the runs that the plan finished on time, and that no other ranked plan finished on time with a better figure. A plan isn't ranked if it's [unfinished](#the-finish-date) in more than one run in ten, since moving nobody would otherwise win. Nor is it ranked if it's [late](#deadlines) that often. The two counts are judged apart, though a run can be in both, and `compare` warns of a plan that's ever unfinished or late.

## The office file
The file is JSON, so start from a copy of the example. A field with a default can be left out. Days are working days, which are Monday to Friday apart from holidays. `hours_per_day` and `fix_hours` can have fractions, and are rounded to the nearest minute.

| Field | Meaning | Default |
|-|-|-|
| `start`, `weeks` | The first date, and how many weeks to play | |
| `settle_days` | How many calm days in a row settle a run, at least 1 | 20 |
| `deadline` | The date by which the run has to finish, no earlier than `start` | none |
| `holidays` | Dates when the office is closed | none |
| **`technicians`** | | |
| `hours_per_day` | The whole team's hours, for moves, tickets and fixes | |
| `move_minutes`, `ticket_minutes`, `rollback_minutes` | The work in a move, a minor ticket and a rollback | 30, 45, 90 |
| **`staff_minutes_lost`** | | |
| `moving`, `slowed`, `blocked` | The minutes that a desktop's user loses for a day in that state, each at most 1,440 | 60, 45, 450 |
| **`applications`**, each with a `name` | | |
| `expected_faults` | The average number of hidden faults | |
| `blocking_percent` | The chance that a fault stops work, and doesn't just slow it | |
| `daily_hit_percent` | The median of its faults' daily chances, explained below | |
| `fix_hours`, `fix_days` | Technicians' work on a fix, and then the wait for its release | 8, 5 |
| **`departments`**, each with a `name` | | |
| `desktops`, `applications` | Its size, and the names of what all its desktops use | |
| `counters` | How many usable desktops keep its counters open | 0 |
| `blackouts` | A list of `from` and `to` dates, both included | none |
| `deadline` | The date by which it has to finish, no earlier than `start` | none |
| **`plans`**, each with a `name` | | |
| `pilot` | `desktops` to move first, by department, and `watch_days` to wait afterward | none |
| `wave_size`, `days_between_waves` | A wave's moves, and the rest after its last one | required, 0 |
| `order` | Departments to move first, in the pilot as well as in the waves. The others follow as listed | none |
| `pause.backlog_above`, `pause.resume_at` | Pause above this many open tickets, until they're down to that many | no limit, the same number |
| `pause.open_faults_above` | Pause while more reported faults than this are unfixed | no limit |
| `pause.quiet_days` | Pause for this many days after each new fault is reported | 0 |
| `rush_from` | The date from which to rush whatever is left, no earlier than `start` | none |

Each fault has its own daily chance, which is the chance that one moved desktop meets it in a day. That's drawn from a quarter to four times `daily_hit_percent`, and is as likely to be below it as above it. So `daily_hit_percent` is the median of the faults' daily chances, and not their mean, which is usually higher.

To find mistakes in a file, run `check`:

    tmp/main check examples/county.json

It refuses a file that can't be played. It also warns of these, in this order, and still exits with 0. No other command prints these warnings.
1. It warns of each blackout that shares no date with the weeks.
2. It warns of each deadline that's followed by fewer than `settle_days` working days in the weeks. A run could make its last move in time and still miss it, for want of days in which to settle, so give it more `weeks`.
3. It warns of each holiday that's outside the weeks. A repeated date gets one line.
4. It warns of each application that no department lists, even if it's expected to have no faults.

## A working day
1. Unless the plan is paused, moves start, as far as the wave, the technicians' hours, blackouts, known blocking faults and counters allow. A rush has no pause, and no wave to limit it.
2. Technicians spend their remaining hours on tickets and fixes. They clear a minor problem, and roll a blocked desktop back.
3. Staff use the desktops that were moved earlier. Whoever meets a fault is slowed or blocked, and opens a ticket.
4. Overnight, the fixes that are due reach everyone, and close their faults' tickets.

Staff meet the day's faults commonest first: by each fault's own drawn daily chance, before that's capped at 100%, whatever its application or kind. That order decides what a desktop reports when it meets several faults, how the day's tickets and fixes join the queue, and how `play` lists the faults that were reported on one day. A blocking fault always replaces a minor ticket.

So neither an application's place in the list nor its name favors its faults. Reordering `applications` still draws other faults, as another seed would, so the figures then agree only within chance.

To see one of the runs week by week, with its faults, `play` it. It takes `--seed` too, and shows run 1 unless you choose another.

    tmp/main play examples/county.json --plan "Big bang" --run 2

[NOTES.md](NOTES.md) has the finer rules.

## The finish date
A working day is calm if nothing moves, and it closes with no desktop waiting, rolled back or blocked. A run settles at its first `settle_days` calm days in a row, and its finish is the last move before them. Later tickets, rollbacks and second moves count in the other figures, but never change the finish.

If the weeks end before a run settles, it's `unfinished`, **even if every desktop has moved**: its faults may not have had time to show. Give it more `weeks`, enough for `settle_days` working days after the last move, and for any rollbacks. Lower `settle_days` only if you'd really call the rollout done after fewer calm days. The one exception is a run that ends with no desktop waiting, rolled back or blocked, and no fault unfixed, reported or not. Its finish is its last move.

Backlog and hours lost are counted only as far as the weeks go. So try more `weeks` too if a plan finished with faults left to fix, since it can look better than it is. A run that has a finish date keeps it. There's no warning if a settled run ends with every fault fixed and a rolled-back desktop still to move again, though more weeks would add that move's hours and paused days.

A department's finish follows the same rule, with the same `settle_days`, for its desktops alone. In the exception, only faults in its applications count. When a run has a finish, so does every department, and none is later.

## Each department's dates
`forecast` takes `--runs` and `--seed` as `compare` does, and plays the same runs for one plan:

    tmp/main forecast examples/county.json --plan "Pilot and pause"

It has a row for each department, and one for the whole office:

    Pilot and pause: 200 runs of seed 1

    Department      Ready by    Typical finish  Bad finish  Hours lost
    IT              2027-03-03  2027-03-11      2027-03-19         120
    Administration  2027-03-04  2027-03-18      2027-03-30         640
    Planning        2027-03-11  2027-03-24      2027-04-05         468
    Elections       2027-02-24  2027-03-04      2027-03-15         110
    Revenue         2027-02-24  2027-03-10      2027-03-18         786
    Licensing       2027-03-17  2027-04-05      2027-04-14         599
    Benefits        2027-03-17  2027-04-12      2027-04-21       1,277
    Social care     2027-04-05  2027-04-20      2027-04-30         775
    Whole office    2027-02-24  2027-04-20      2027-04-30       4,788

- **Ready by** is when to expect its first move in a wave, not counting the pilot. It's the latest of the runs' dates that at most one run in ten precedes. A run with no such move gives `none`, which is later than any date.
- **Typical finish** and **Bad finish** are the median and the 90th percentile.
- **Hours lost** is the median. Each row has its own, so they needn't add up to the office's.

Below the table is a line for each deadline, and then the plan's warnings as `compare` prints them.

To see what happened to one department in one run, name it to `play`:

    tmp/main play examples/county.json --plan "Big bang" --run 2 --department Elections

It's the usual report, over the whole run's weeks, but for that department:
- The bar and the figures count only its desktops and tickets, and the finish is its own.
- A day is paused or held only if the plan wanted to move one of its desktops that morning. It's held if it wasn't paused, and the department had a blackout, or else a known blocking fault, even if others moved.
- "Limited" and "counters short" are about its counters alone.
- The list of faults, and the warning that some were left, cover its applications, whoever met the faults.

## Deadlines
The office and each department can have a `deadline`. The office's is met if the run's finish is on or before it, and a department's if its own finish is. Unfinished is a miss, and a run that misses any deadline is late. Deadlines never change what happens on any day.

These commands give a copy of the example a deadline, and forecast one plan against it:

    sed 's/"weeks": 52,/"weeks": 52, "deadline": "2027-04-28",/' examples/county.json > tmp/deadline.json
    tmp/main forecast tmp/deadline.json --plan "Pilot and pause"

The report now ends with these lines. To see why the deadline was missed, `play` that plan with `--run 2`.

    The deadline for the office, 2027-04-28, is met in 173 of 200 runs. The first miss is run 2.
    Pilot and pause was late in 27 of 200 runs, so it isn't ranked.

A rollback after settling never changes a finish, so a deadline can be met with desktops back on the old system. `compare` and `forecast` warn of that, with the number of such runs and the first of them, though it changes no finish, lateness or ranking. A run counts, once, if any deadline that it meets has a desktop rolled back at the last closing time in the weeks that's on or before its date. For a department's deadline, only its own desktops count. Blocked or moving ones don't. The run counts even if it misses another deadline.

## Rushing what's left
A careful plan can be the cheapest and still be late. Give it a `rush_from` date, and on every working day from then on it moves as many desktops as the technicians' hours allow, taking the departments in its usual order. To see what that saves and costs, `compare` it with a copy that has no such date. Their days are the same until the rush.

- An unfinished pilot is dropped, and its departments get no head start. A watch or a rest ends at once.
- `wave_size`, `days_between_waves` and the pause rules no longer apply, even if it was paused the day before.
- Rolled-back desktops are rushed with the rest, however late they were rolled back.
- **Blackouts, known blocking faults and counters still hold moves back.** So a rush can leave hours unused, and `play` can say "held" or "limited" during one.
- Moves get the hours first, as ever, so tickets and fixes wait while a rush fills the day.

Rushed moves count as moves in a wave, for "Ready by" too. A date after the weeks has no effect, and no warning. In `play`, a week's notes begin with the number of days on which the rush moved a desktop, as in "rushed 2d". With `--department`, only that department's desktops count.

## Limits and exit codes
The limits are 100,000 for `--runs`, 2,600 `weeks`, 1,000,000 desktops in all, and 1,000 `expected_faults` in an application. For `forecast`, departments times runs can be at most 10,000,000, even with the default number of runs. Above that it plays nothing, and says how many runs the file allows. The exit code is 2 for a bad file or option, or one above its limit, and 3 if output was lost.

An office that's near several limits at once can still be slow or run out of memory: a million desktops that each meet 1,000 faults at 10% a day take 3 GB for one run. `forecast` keeps about 110 bytes for each department in each run, so it takes about 1.1 GB at its limit, or 2.4 GB with a million departments.

## What's proved
The compiler proves what's in this section for every input. Take nothing else on this page as proved.

The four rules in [SPEC.md](SPEC.md) are proved for every day that's played, even in a rush:
1. **Every desktop is in exactly one state.** The day's counts by state add up to the departments' desktops.
2. **No desktop migrates during its department's blackout.** No move runs on overnight, so none can run into one.
3. **Pause decisions use only faults already reported.** A pause is decided from the plan's rules, the help desk's records and the previous day's pause alone. When staff use their desktops, the help desk learns of a fault only if someone met it.
4. **A known blocking fault stops further moves until it's fixed.** No desktop goes onto the new system while an application that it needs has a blocking fault that was known that morning. A known fault stays known until its fix is released.

These are proved for every day too:
- **Counters.** If any of a department's desktops move in a day, those that were usable that morning and didn't move are enough for its counters. The office reports no counter short on a day that closes with no desktop blocked.
- **Blocked desktops.** No desktop goes onto the new system if another in its department was blocked that morning.
- **Pauses.** Until a rush, a plan is paused just when its rules call for it, and a pause stops every move. The office's day is marked as paused just if the pilot or wave also had room for a desktop on the old system.
- **Rushes.** No day from a plan's `rush_from` on is paused or counted as the pilot's, for the office or for any department.
- **Reports.** A fault that's met on a healthy migrated desktop opens a ticket, and so does a blocking fault on a slowed one. If a desktop meets several that day, the ticket is for one of the worst, and the others can go unreported.
- **The order of faults.** The day's meetings with faults are put in order of those faults' daily chances, commonest first.
- **Tickets.** Every desktop that's slowed or blocked overnight has a ticket open for a known, unfixed fault of that kind, in an application that it needs.
- **Technicians.** The help desk gets exactly the minutes that the day's moves leave. It does that much of its queued work, or all of it if there's less.
- **Time lost.** The office's loss for a day is the minutes for each desktop that's counted as moving, slowed or blocked.
- **Departments.** Their moves, rollbacks and minutes lost add up to the office's.

These are proved about the results:
- **Finish.** Given its days, the finish of a run or a department follows the rule under "The finish date". Once it has settled, no later day changes that date.
- **Departments' finishes.** When a run has a finish, each department has one that's no later, on three assumptions. They are that the days are in order, that a department's moves, desktops and faults are among the office's, and that it isn't done before its first move.
- **Deadlines.** Given the finishes, a run is late just if the office or a department misses its own deadline.
- **Rankings.** No plan is picked as the best if it's late, or unfinished, in more than one run in ten. The count that's worked out for "best or tied" is never more than the runs that the plan finished on time.
- **A forecast's size.** None is played with departments times runs above 10,000,000, and none within that is refused for its size.

## What's only tested
The proofs about days cover one day at a time, and most say what can't happen. These parts are only tested:
- **Moves.** It's tested that the right days are played, and that moves do go ahead when they may. It's also tested that a rush overrides wave sizes and rests from its date and no sooner, and uses all the hours that it may, in the plan's order.
- **Faults.** The tests cover how faults are drawn and who meets what. They check that the order of faults goes by the uncapped chances, and that reports, the queue and `play` follow it. They also check when a fix is released, and that its fault is never met again.
- **The help desk.** It's tested that a slowed or blocked desktop has no second ticket, and that other desktops have none. So are the length and order of the jobs, rounding the hours to minutes, and counting the backlog and the days since a new fault.
- **A day's figures.** It's tested that desktops are counted at closing time, that a shut counter does get reported, that each figure goes to the right department, and that the days are added up. The notes in `play` are tested too.
- **Finishes.** It's tested that each is judged on the right days and faults, that more weeks just add days, and that a run with nothing left stays calm. So are the three assumptions about departments' finishes.
- **Rankings and warnings.** It's tested that the plan that's picked has the best figures, and that the "best or tied" count is the one printed. The warning about desktops that are back on the old system is tested against the days that `play` shows.
- **Input and output.** Reading the file, its limits and warnings, the calendar, the forecast's columns, the number of runs in its refusal, and the wording of the reports are all tested. A script checks that the examples above still print what's shown. The memory figures were measured by hand.

These tests look at whole runs, most of them on small offices that are drawn at random:
- **A slow, plain model** in [src/model.tests](src/model.tests) has to agree with the program day by day. That covers pilots, waves and rushes, the days that counters limit, the help desk's queue, rollbacks, fixes and the finish date, for the office and for each department. The model's luck is drawn before any plan is played, so it also shows that every plan meets the same faults. It follows this page and NOTES.md, and would share a mistake in them.
- **Hidden faults.** One test replays runs without their unreported faults, and expects the same decisions. The build also refuses any module but src/rollout that uses them. That module starts the moves, so only tests show that moves ignore hidden faults.
- **No application is favored.** Two with the same guesses are reported first equally often, and a script swaps two in the list and expects as many late runs, within chance.
- **Seeds.** One seed's faults, and who would meet them, are compared with a record of 100 runs.
- **Too few weeks.** A run's or a department's finish date stays the same with more weeks. So do a run's other figures that come with no warning, unless a desktop that was rolled back after the run settled has yet to move again.
- **`settle_days` and deadlines** change nothing that happens on any day.
- **`rush_from`** changes nothing on any day before it.

A few things are checked as the program runs. It stops if moves go beyond the pilot or the wave, if an answer or a fix goes to a desktop that's neither slowed nor blocked, or if an index or a sum that isn't proved safe is out of range.

## Finding your way in the code
- src/main.stet reads the command line, and src/office_file.stet reads the file into the types in src/office.stet.
- src/rollout.stet plays the four steps of a day, with the modules fleet, schedule, pause, help_desk and hidden. The modules day and delay make that day's record.
- src/outcome.stet sums up a run, src/judge.stet holds it to the deadlines, and src/comparison.stet ranks the plans.
- The reports are in the modules checklist for `check`, scoreboard for `compare`, forecast for `forecast` and timeline for `play`.
- A module's tests are beside it, each command's are in src/commands, and the scripts in test/ try the built program.

To check a change, run `stet prove --thorough`, and then `stet test --thorough --scripts`.
