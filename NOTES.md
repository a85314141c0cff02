# Notes

## Open questions
- **Should a zero-width character at either end of a team's name be refused too?** Today it isn't. White space is taken to be what Unicode says it is, which leaves out the zero-width space (U+200B) and the byte order mark (U+FEFF), and all other input has to stay accepted. So "Sales" with one of those is another team.

## Rules that must always hold
1. Every working minute of an open lead belongs to exactly one team or to a pause.
2. Passing a lead back and forth never resets its overall clock.
3. A missed deadline is charged to whoever held the lead then.
4. Nobody is charged for time outside working hours.
5. A lead gets the answers that a plain replay of it would give, whichever leads are replayed with it.
6. Trying other deadlines changes only what was missed, and never who held a lead or for how long.
7. However a lead is passed around, closed or reopened, the minutes excused in a stage never add up to more than that stage's allowance.
8. A paused lead's working minute is always excused while that stage's allowance has some left.
9. A team misses its total deadline for a lead exactly when the report says that it held that lead for longer, and is late by exactly the difference.
10. Moving a lead among one team's own stages never restarts that team's turn.
11. Team deadlines never change anyone's minutes, or any stage's or overall miss.
12. A miss that's later than the grace is reported exactly as it would be with no grace.
13. A longer grace never adds a miss to a report, or changes anyone's minutes.
14. No team's name is ever empty, or begins or ends with white space.
15. Accepted working hours always have a shift, and every shift has a day.
16. The grace never forgives a team's total.

## Other rules
- Events may come in any order. Those with the same time keep the order given, and one at exactly `as_of` counts.
- Seconds are dropped, so a minute belongs to whoever holds the lead as it ends, and an hour from 09:00:59 is due at 10:00:00.
- A lead opens when it first enters a stage with a team, and may start in any stage. One with no events has no minutes.
- Entering the stage that a lead is already in does nothing.
- An illegal jump is reported and then followed. So one to a closing stage stops the clocks.
- Any handoff to a team that has held the lead before is a bounce, however briefly it held it, and even on a planned route such as Sales to Legal and back.
- A closed lead can reopen. Its overall clock carries on, without the time that it was closed, and its earlier teams still count for bounces.
- Taking exactly the time allowed is on time. A deadline has to be at least a minute, and a closing stage can't have one.
- A stage's deadline starts again at each visit, including one that reopens a closed lead.
- A miss goes to the team that held the last allowed minute, even if it handed the lead on just then. That includes one that closed the lead exactly on time, which is charged with the old due time if the lead is reopened and kept waiting.
- A lead misses its overall deadline at most once, and a stage's at most once for each visit. `minutes_late` runs to the end of the visit, or of the lead's open time, or to `as_of`.
- A team's turn begins when a lead enters one of its stages from another team's, from a closing stage, or as its first stage. It ends when the lead enters another team's stage or a closing stage, however briefly and even by an illegal jump, or at `as_of`. A pause doesn't end it. Each turn's clock starts from zero, and misses at most once.
- A team's total clock counts every minute that it held the lead, over all its stages and turns, and misses at most once. A team that hands a lead on with its total exactly used up misses only if it holds the lead for another minute, and then with the old due time and stage.
- A turn's or a total's `minutes_late` is how far that same clock ran past the deadline, so other teams' minutes never add to it.
- Every deadline is judged separately, so one delay can miss all four kinds. A lead's misses are listed as visits, turns, totals and then the overall one, each kind in order of due time. So are a comparison's `added` and `cleared`.
- A turn or a total that's missed under both sets of a comparison is in both of its team's counts, and in none of the lists.
- A visit's, a turn's or an overall miss that's late by no more than its set's grace is forgiven, and left out of the report. Each is judged by its own `minutes_late` as of `as_of`, so a later replay may report it. Forgiving one uses nothing up.
- In a comparison, each set has its own grace, and what it forgives counts as not missed under it. So that's left out of the set's counts, is added or cleared if the other set has the miss, and is never reassigned.
- Any grace is accepted, even in a set with no deadlines. Jumps, bounces, refused pauses and errors don't depend on it.
- A deadline for a name that's no team's is refused, even if a stage has that name. A stage and a team may share a name, and their deadlines stay separate.
- A pause ends when it's resumed, or when the lead moves to another stage. With `is_automatic`, one starts at every visit, and draws on the same allowance as any other.
- Each lead has one allowance of `max_minutes` in each stage, for all its visits together, even where two stages have one team. Only a working minute that a pause excuses uses it up. Nothing renews it: not a move, a handoff, an illegal jump, or closing and reopening the lead.
- Once an allowance is used up, the stage's team holds the lead from the next working minute, and all its clocks run. A pause with nothing left, or with an allowance of 0, excuses nothing and isn't reported as refused.
- A pause in a stage with no pause rule, or before any stage, is reported and stops no clock. Pausing a paused lead, or resuming a running one, does nothing.
- One calendar serves all teams, so a team in another zone is charged for that calendar's hours.
- Shifts may overlap, and a night shift is two, with the second on the following days. A holiday removes its whole local date, and an hour that the clocks repeat counts twice.
- A history has to lie within the years 0 to 9999, which time zones cover, and span at most 8,000 years, which 32-bit lanes can count.
