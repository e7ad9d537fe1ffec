# Notes

## Open questions about the spec
None.

## Rules that must always hold
1. Every desktop is in exactly one state. None is lost or counted twice.
2. No desktop migrates during its department's blackout.
3. Once a blocking fault is reported, no desktop that needs that application moves until it's fixed.
4. A pause is decided only from what's been reported, never from faults that are still hidden.
5. Moves never take the desktops that a department needs to keep its counters open.
6. Plans are compared fairly: each meets the same faults, and the same seed gives the same answer.
7. Once a run or a department has a finish date, more weeks never change it.
8. Neither `settle_days` nor a deadline ever changes what happens on any day.
9. When a run has a finish, so does every department, and none is later.
10. In every run, the departments' moves, rollbacks and minutes lost add up to the office's.
11. Without deadlines, no run is late.
12. Every day before a plan's `rush_from` goes just as it would without it.
13. No day from `rush_from` on is paused.
14. Neither an application's place in the list nor its name favors its faults.
15. A seed draws the same faults as it always has, and the same desktops would meet them.

## Other rules
These are the ones that neither SPEC.md nor README.md gives.

**Faults**
- An application's number of faults is Poisson around the guess, and each fix takes from half to twice as long as guessed.
- A desktop has one ticket at a time, so a slowed one ignores other minor faults, and a blocked one reports nothing more.
- Faults that drew exactly the same daily chance are met in the order of their applications in the file, and then as they were drawn. Within one fault, desktops go by their departments' order in the file.
- A fault is known from its first ticket, even if no technician has read that yet. Moves start in the morning, so a blocking one stops them from the next working day.
- An answered ticket gives no immunity. The desktop can meet the same fault again until it's fixed.
- Fixes always work, and bring no new faults. The old system has none.

**Technicians**
- Each move has to fit in one day. Any other job that's half done carries over, and idle hours don't.
- Blocking tickets and fixes come before minor ones, and each kind goes oldest first. Work on a fix queues behind the fault's first ticket, so a backlog delays fixes.
- A ticket is answered no sooner than the next day.
- Rollbacks go on during a blackout, which stops only moves to the new system, first or repeated.

**Plans**
- A pilot or a wave stays open until all its moves are made, or a rush begins. A wave skips departments that can't move, but a pilot waits for them, and the waves wait for the pilot.
- Pauses apply to the pilot too. Watch days and rests run on during a pause.
- A rolled-back desktop moves again in whichever wave is open, even the one that first moved it, and counts toward that wave's size. There or in a rush, it goes after its department's other desktops.
- For a department's counters, a desktop is unusable on the day of its move, and while it's blocked. Faults can leave too few usable, and those are the days with "counters short".

**Results**
- Desktops, backlog, hours lost and short counters are counted at closing time. The faults that are left when the weeks end are counted after the last night's fixes.
- A run that settled with faults left still counts as finished in the ranking. The reports warn of it, whether those faults were reported or not.
- A department can settle while others are still moving. A later second move there can put back the run's finish and not its own, so a run can finish after all its departments.
- For the whole office, `play` says "held" for a day on which the plan wanted to move something, wasn't paused, and couldn't move anything.
- A plan wants to move a department whenever the morning's pilot, wave or rush has room for one of its desktops, even if its turn hasn't come. So `play --department` can say "paused" or "held" for a day on which the departments before it would have used up the wave or the hours anyway.
- `play` says "limited by counters" for an unpaused day on which, once the morning's moves had started, some department could have moved one more desktop but for its counters. So a day on which the hours or the wave ran out doesn't count.
- A second move counts for "Ready by". So a department that's wholly in the pilot shows a date, and not `none`, if it has a second or a rushed move in more than one run in ten.
- A median is always a real run's figure. With an even number of runs, it's the better of the middle two. Late runs are among them, and so are unfinished ones, with their backlog and hours so far.
- Hours lost are ranked by the minute and shown to the nearest hour, so two plans can look tied and not be.
- The number of the first miss, or of the first run to meet a deadline with desktops rolled back, has no commas, as `play --run` takes it.
- A plan's warnings come in this order: didn't finish, was late, met a deadline with desktops rolled back, and finished with faults left.

**The file and the options**
- Unknown fields and repeated names are refused. Names have to match exactly, and numbers that README.md gives no limit for have to fit in 32 bits. Apart from hours, only `expected_faults` and the percents can have fractions.
- Hours are rounded to minutes before any other use, and half a minute rounds up. Negative hours are refused, however small.
- A department needs more desktops than counters.
- A blackout or a holiday that's outside the weeks has no effect. Weekends and holidays count as dates in the weeks, so `check` doesn't warn of one that falls on those. Warnings of one kind follow the file's order, with a repeated holiday where it first appears.
- A deadline can be a day off or after the weeks, and a department's can be later than the office's. One that `check` warns of is still judged.
- A `--runs` above 100,000 is refused before the file is read, so its message gives that limit, and not `forecast`'s limit for the file.
