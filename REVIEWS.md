# Reviews

## 2027-01-09, at 3c86099
No bug was found.

### What was tried
- **A separate model,** written for this review. It matched `play`'s weekly moves, rushed days and finish on 1,500 drawn offices without faults. On 40 with faults, 300 runs each, the mean backlog, hours, rollbacks, paused days and rushed days agreed within chance.
- **The commands against each other,** on 200 drawn offices with pilots, pauses, rushes, blackouts, counters and deadlines. The medians, bad runs, late counts and the best plans for finish and backlog matched `play`'s runs. Departments added up, more weeks kept a finish, and a rush changed no earlier week and no later week was paused.
- **Odd files and options:** empty, cut short, doubled, nested, with a byte order mark, not UTF-8, through a link or a pipe, repeated keys, odd names, the calendar's ends, and numbers at and past their limits. Each was played or refused with exit 2.
- **Size:** a million desktops in 1,000 departments over 2,600 weeks (`play`, 5 s), and 3,000 departments all named in `order`, or 500 applications (`compare`, under 2 s).

### For the owner to decide
Each comes from a gap that README.md or NOTES.md names.

1. **Should the order of `applications` matter?** A desktop that meets several faults in a day may report just one. Nothing says that the list's order counts, but it shifts the answers by more than chance. With the file below, `forecast --plan P --runs 100000` says "late in 10,590 of 100,000 runs, so it isn't ranked". With B listed before A, it's late in 8,505, and ranked. The shift is 0.6 points at a hit rate of 5%, and 4.5 at 100%. The example's medians barely move.

       {"start": "2027-01-04", "weeks": 26, "technicians": {"hours_per_day": 8},
        "applications": [{"name": "A", "expected_faults": 1, "blocking_percent": 100, "daily_hit_percent": 20},
                         {"name": "B", "expected_faults": 1, "blocking_percent": 100, "daily_hit_percent": 20}],
        "departments": [{"name": "IT", "desktops": 5, "applications": ["A", "B"]},
                        {"name": "Tax", "desktops": 16, "applications": ["B"], "deadline": "2027-01-29"}],
        "plans": [{"name": "P", "wave_size": 21, "pilot": {"desktops": {"IT": 5}, "watch_days": 3}}]}

2. **Is a deadline met if desktops are back on the old system that day?** Rollbacks after settling never change a finish, as was asked. With the file below, `forecast --plan P` says that the deadline is met in 179 of 200 runs. In at least 20 of those, some desktops are on the old system on the deadline. `play --plan P --run 22` has 4 of the 10 there, and says "Finish 2027-01-08" with no warning.

       {"start": "2027-01-04", "weeks": 26, "technicians": {"hours_per_day": 8},
        "applications": [{"name": "Roll", "expected_faults": 1, "blocking_percent": 100, "daily_hit_percent": 0.2, "fix_days": 30}],
        "departments": [{"name": "Elections", "desktops": 10, "counters": 8, "applications": ["Roll"], "deadline": "2027-03-31"}],
        "plans": [{"name": "P", "wave_size": 10}]}

3. **Should a rush stand still for blackouts, blocking faults and counters?** This is NOTES.md's open question. Give the example's "Pilot and pause" a `rush_from` of 2027-02-08, and in run 1 that whole week is "held 5d for blocking fault". That agrees with SPEC.md.

4. **Should an office that's near several limits be refused?** README.md's figures hold: two weeks of a million desktops with 1,000 faults at 10% took 3 GB and 30 s, and a `forecast` of 100 departments over 100,000 runs took 1.1 GB. At that rate 1,000 departments need 11 GB, and nothing warns of it. That size wasn't run.

The missing warning for a second move that's still to come was tried too. It hid 2 of a run's 27 hours, and the owner has already settled it.

## 2027-01-09, at 8267ecb (a second look)
No bug was found. This review looked where the one above didn't.

### What was tried
- **Runs with faults, exactly.** The review above matched those only within chance. This time a scratch copy printed each run's hidden faults and who would meet them, and a separate model played them and wrote out the reports. Every word and figure below the titles matched in 24,213 reports of `play`, `play --department`, `forecast` and `compare`, on 1,500 drawn offices, and in two runs of each of the example's plans. The offices had up to 25 departments with a partial `order`, starts on a weekend, whole weeks of holidays, and fixes that take no time. The model takes a day's faults in the program's order, so it says nothing on question 1 above.
- **The luck itself,** over 50,000 runs of each of two seeds. The number of faults, the share that block, the fix times and the hits by desktop and by day are as NOTES.md says. Neighboring seeds, runs and applications are uncorrelated, and one, two or four cores give the same answer.
- **The owner's cases:** today's 24, and those of the two tickets before, all pass on the built program.
- **Odd input:** `"NaN"`, `-0.0`, the smallest percents, the longest rests and fixes, other ways to write a date or a whole number, right-to-left names, a plan's name that starts with a dash, the lowest seed with the highest run, a file replaced during a `compare`, and the program piped into itself. Each was played or refused with exit 2.
- **Many applications in each department,** up to 400 in all and 100 in one. The slowest was an office whose help desk is swamped for over a year: 20,000 desktops with 60 applications each, and 40 hours a day. A `compare` of three plans took 90 s on four cores. Most of that goes on drawing and applying the hits, so it isn't counted as a bug.

### For the owner to decide
NOTES.md names both gaps. In each, a slip in the file makes a late plan look acceptable, and nothing warns of it, though `check` does warn of a blackout in the wrong year.

To see them, give examples/county.json a `deadline` of 2027-04-28, and run `forecast --plan "Pilot and pause"`. It says "late in 22 of 200 runs, so it isn't ranked".

5. **Should `check` warn of a holiday outside the weeks?** Change the holidays' year to 2026, as in a list copied from last year. The plan is now late in 13 runs, which is few enough to be ranked, and its typical finish goes from 2027-04-20 to 04-16.
6. **Should `check` warn of an application that no department uses?** Leave "Casework" out of the lists of Benefits and Social care. The plan is now late in 6 runs, and `check` still counts "6 applications". In `compare`, Big bang's typical hours lost fall from 46,620 to 29,391.
