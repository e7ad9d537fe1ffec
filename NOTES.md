# Notes

## Open questions about the spec
- **Is a rollback allowed during a blackout?** We assume so. A blackout stops moves to the new system, first or repeated. Forbidding rollbacks too would leave a broken counter shut in its department's busiest weeks.
- **When is a blocking fault "known"?** We assume from its first ticket, even if no technician has read that yet. Moves start in the morning, so a report stops them from the next working day.
- **What does "keeping its counters open" demand?** We assume that each department names how many usable desktops its counters need, and that moves never take it below that. Faults still can, and those days are counted.

## Rules that must always hold
1. Every desktop is in exactly one state. None is lost or counted twice.
2. No desktop migrates during its department's blackout.
3. Once a blocking fault is reported, no desktop that needs that application moves until it's fixed.
4. A pause is decided only from what's been reported, never from faults that are still hidden.
5. Moves never take the desktops that a department needs to keep its counters open.
6. Plans are compared fairly: each meets the same faults, and the same seed gives the same answer.
