# Notes

## Open questions about the spec
None.

## Rules that must always hold
1. Every desktop is in exactly one state. None is lost or counted twice.
2. No desktop migrates during its department's blackout.
3. Once a blocking fault is reported, no desktop that needs that application moves until it's fixed.
4. A pause is decided only from what's been reported, never from faults that are still hidden.
5. Moves never take the desktops that a department needs to keep its counters open.
6. Plans are compared fairly: each meets the same faults, and the same seed gives the same answer.
7. Once a run or a department has a finish date, more weeks never change it.
8. `settle_days` never changes what happens on any day.
9. When a run has a finish, so does every department, and none is later.
10. In every run, the departments' moves, rollbacks and minutes lost add up to the office's.
11. Deadlines never change what happens on any day, and without them no run is late.
12. Every day before a plan's `rush_from` goes just as it would without it.
13. No day from `rush_from` on is paused.
14. Neither an application's place in the list nor its name favors its faults.
15. A seed draws the same faults as it always has, and the same desktops would meet them.

## Other rules
**Faults**
- An application's number of faults is Poisson around the guess. Each fault is met from a quarter to four times as often as guessed, and its fix takes from half to twice as long.
- Everyone who meets a fault reports it that day. A desktop has one ticket at a time: a slowed one ignores other minor faults, a blocking fault replaces its ticket, and a blocked one reports nothing more.
- Faults that drew exactly the same daily chance are met in the order of their applications in the file, and then as they were drawn. Within one fault, desktops go by their departments' order in the file.
- A fault is known from its first ticket, even if no technician has read that yet. Moves start in the morning, so a blocking one stops them from the next working day.
- An answered ticket gives no immunity. The desktop can meet the same fault again until it's fixed.
- Fixes always work, and bring no new faults. The old system has none.

**Technicians**
- Moves get the hours first, and each has to fit in one day. Blocking tickets and fixes come next, and then minor ones, oldest first.
- Work on a fix queues behind the fault's first ticket, so a backlog delays fixes. The backlog counts only tickets.
- Rollbacks go on during a blackout, which stops only moves to the new system, first or repeated.
- A ticket is answered no sooner than the next day. A half-done job carries over, and idle hours don't.

**Plans**
- A pilot or a wave stays open until all its moves are made, or a rush begins. A wave skips departments that can't move, but a pilot waits for them, and the waves wait for the pilot.
- Pauses apply to the pilot too. Watch days and rests run on during a pause.
- A rolled-back desktop moves again in whichever wave is open, even the one that first moved it. It goes after its department's other desktops, and counts toward that wave's size.
- A rush still waits for blackouts, known blocking faults and counters. So it can leave hours unused, and `play` can say "held" or "limited" during one.
- A rush never ends, so a desktop that's rolled back long afterward is rushed too. It still goes after its department's other desktops, and a dropped pilot's departments get no head start.
- A department's counters are a minimum of usable desktops. A desktop is unusable on the day of its move, and while it's blocked. Faults can take a department below that minimum, and those days are counted.

**Results**
- Backlog, hours lost and short counters are measured at closing time, and go on being counted after the finish, to the end of the weeks.
- When the weeks end, desktops are counted at the last closing time, and faults after that night's fixes. A slowed desktop doesn't stop a day from being calm.
- A run that settled is ranked even with faults left. The reports then warn of it, whether those faults were reported or not.
- A run that settled gets no warning for a second move that's still to come, though more weeks would add that move's hours and paused days.
- A department can settle while others are still moving. A later second move there can put back the run's finish and not its own, so a run can finish after all its departments.
- A day counts as paused only if the plan wanted to move something. `play` says "held" for a day on which it wanted to, wasn't paused, and couldn't move anything.
- A plan wants to move a department whenever the morning's pilot, wave or rush has room for one of its desktops, even if its turn hasn't come. So `play --department` can say "paused" or "held" for a day on which the departments before it would have used up the wave or the hours anyway.
- A rushed move and a second move both count for "Ready by". So a department that's wholly in the pilot shows a date, and not `none`, if it has such a move in more than one run in ten.
- `play` says "rushed" for each day of a rush on which a desktop moved, even one that the plan's waves would have moved anyway.
- `play` says "limited by counters" for an unpaused day on which, once the morning's moves had started, some department could have moved one more desktop but for its counters. So a day on which the hours or the wave ran out doesn't count.
- A median is always a real run's figure. With an even number of runs, it's the better of the middle two. Unfinished runs are among them, with their backlog and hours so far.
- Hours lost are ranked by the minute and shown to the nearest hour, so two plans can look tied and not be.
- The best plan has the lowest median, and ties are all listed. A plan that finishes in fewer than nine runs in ten isn't ranked, since moving nobody would otherwise win.
- Nor is a plan that's late in more than one run in ten. The two counts are judged apart, and a run can be in either or both. A late run keeps its figures in the tables.
- "Best or tied" counts the runs that the plan finished without being late, and that no other ranked plan finished that way with a better figure.
- The number of the first miss, or of the first run to meet a deadline with desktops rolled back, has no commas, as `play --run` takes it.
- A plan's warnings come in this order: didn't finish, was late, met a deadline with desktops rolled back, and finished with faults left.

**The file**
- Unknown fields and repeated names are refused. Names have to match exactly, and numbers that README.md gives no limit for have to fit in 32 bits. Only `hours_per_day`, `fix_hours`, `expected_faults` and the percents can have fractions.
- Hours are rounded to minutes before any other use, and half a minute rounds up. Negative hours are refused, however small.
- A blackout outside the weeks is accepted, and has no effect. Only `check` warns of it, in the file's order, and it still exits with 0. Weekends and holidays count as dates in the weeks.
- A deadline can be any date from `start` on, even a day off or one after the weeks, and a department's can be later than the office's. One that `check` warns of is still judged, and `check` still exits with 0.
- `rush_from` can be any date from `start` on. If it's a day off, the rush begins on the next working day. One after the weeks has no effect, and no warning.
- A holiday outside the weeks is accepted, and has no effect. It's judged as a blackout is, so one on a weekend within the weeks gets no warning. A repeated date is warned of where it first appears.
- `check` warns of an application that no department lists even if it's expected to have no faults.
- A department needs more desktops than counters.

**Options**
- `forecast`'s limit on departments times runs holds for the default of 200 runs too. A `--runs` above 100,000 is refused before the file is read, so its message gives that limit, and not the file's.
