# Notes

## Rules that must always hold
1. Every working minute of an open lead belongs to exactly one team or to a pause.
2. Passing a lead back and forth never resets its overall clock.
3. A missed deadline is charged to whoever held the lead then.
4. Nobody is charged for time outside working hours.
5. A lead gets the answers that a plain replay of it would give, whichever leads are replayed with it.
6. Deadlines and the grace change only what was missed, and never who held a lead or for how long. A team's deadlines never change a stage's or an overall miss.
7. A stage excuses a lead's paused working minutes until its allowance is used up, and never more, however the lead is passed around, closed or reopened.
8. A team misses its total deadline for a lead exactly when the report says that it held that lead for longer, and is late by exactly the difference, whatever the grace.
9. Moving a lead among one team's own stages never restarts that team's turn.
10. A longer grace never adds a miss to a report, and a miss that's later than the grace is reported exactly as it would be with none.
11. No team's name is ever empty, or begins or ends with white space.
12. Accepted working hours always have a shift, and every shift has a day.

## Other rules
SPEC.md and README.md give the rest.

### Events
- An event at exactly `as_of` counts.
- Seconds are dropped, so a minute belongs to whoever holds the lead as it ends, and an hour from 09:00:59 is due at 10:00:00.
- A lead opens when it first enters a stage with a team, and may start in any stage. One with no events has no minutes.
- Entering the stage that a lead is already in does nothing.
- An illegal jump is reported and then followed. So one to a closing stage stops the clocks.
- A bounce counts however briefly the team had held the lead, and even on a planned route such as Sales to Legal and back.
- A reopened lead's overall clock carries on, without the time that it was closed, and its earlier teams still count for bounces.

### Pauses
- A pause ends when it's resumed, or when the lead moves to another stage. With `is_automatic`, one starts at every visit, and draws on the same allowance as any other.
- Two stages have separate allowances, even if they have one team. Only a working minute that a pause excuses uses one up.
- Once an allowance is used up, the stage's team holds the lead from the next working minute, and all its clocks run. A pause with nothing left, or with an allowance of 0, excuses nothing and isn't reported as refused.
- A pause in a stage with no pause rule, or before any stage, is reported and stops no clock. Pausing a paused lead, or resuming a running one, does nothing.

### Deadlines
- Taking exactly the time allowed is on time.
- A stage and a team may share a name, and their deadlines stay separate. A stage's name doesn't serve for a team's deadline.
- Each visit, turn, total and overall clock misses at most once. Its `minutes_late` is how far that same clock ran past the deadline, up to `as_of`.
- A team that closes a lead exactly on time is charged with the overall miss, and the old due time, if the lead is reopened and kept waiting.
- A turn ends when the lead enters another team's stage or a closing stage, however briefly and even by an illegal jump. A pause doesn't end it.
- A team that hands a lead on with its total exactly used up misses only if it holds the lead for another minute, and then with the old due time and stage.
- A lead's misses of one kind are listed in order of due time. A comparison's `added` and `cleared` are in the same order as a report's misses.
- A turn or a total that's missed under both sets of a comparison is in both of its team's counts, and in none of the lists.
- Any grace is accepted, even in a set with no deadlines. It's applied to each miss's own `minutes_late` as of `as_of`, so a later replay may report a miss that it forgave. Forgiving one uses nothing up.
- A miss that one set of a comparison forgives is never reassigned. If the other set has it, it's added or cleared.

### Working hours
- One calendar serves all teams, so a team in another zone is charged for that calendar's hours.
- Shifts may overlap, and an hour that the clocks repeat counts twice.
