# Notes

## Open questions
SPEC.md leaves these open. Each has the answer that the package gives today, and tests/open_questions.tests shows the first three.

- **Does a stage's deadline start again when a lead comes back to it?** Yes, and so does its allowance for pauses. The overall clock carries on, but pauses stop it. So a team that moves a lead out and straight back whenever the allowance runs out can keep it waiting forever with no miss, and with no bounce if both stages are its own. The alternative is one allowance for each lead in each stage, over all its visits.
- **Who is charged when a lead changes hands just as its overall deadline runs out?** The team that held the last allowed minute. So a team can't use up the time by Friday's close, and pass the blame on over the weekend. But one that closes a lead exactly on time is charged, with the old due time, if anyone reopens it. The alternative is to charge whoever holds the first late minute.
- **Do seconds count?** No. They're dropped, so a minute belongs to whoever holds the lead as it ends, and an hour from 09:00:59 is due at 10:00:00. The alternative is to count seconds, of which the lanes could hold 136 years.
- **Does an illegal jump move the lead?** Yes. It's reported and then followed, since the history says who really had the lead. So one to a closing stage stops the clocks. The alternative is to leave the lead where it was.
- **What is a bounce?** A handoff to a team that has held the lead before, however briefly. That includes a planned route such as Sales to Legal and back. The alternative is for the rules to say which returns are expected.
- **Can teams have different working hours?** No. One calendar serves them all, so that their minutes add up. A team in another zone is charged for that calendar's hours, and not for its own.

## Rules that must always hold
1. Every working minute of an open lead belongs to exactly one team or to a pause.
2. Passing a lead back and forth never resets its overall clock.
3. A missed deadline is charged to whoever held the lead then.
4. Nobody is charged for time outside working hours.
5. A lead gets the answers that a plain replay of it would give, whichever leads are replayed with it.
6. Trying other deadlines changes only what was missed, and never who held a lead or for how long.

## Other rules
- Events may come in any order. Those with the same time keep the order given, and one at exactly `as_of` counts.
- A lead opens when it first enters a stage with a team, and may start in any stage. One with no events has no minutes.
- Entering the stage that a lead is already in does nothing.
- A closed lead can reopen. Its overall clock carries on, without the time that it was closed, and its earlier teams still count for bounces.
- Taking exactly the time allowed is on time. A deadline has to be at least a minute, and a closing stage can't have one.
- A lead misses its overall deadline at most once, and a stage's at most once for each visit. `minutes_late` runs to the end of the visit, or of the lead's open time, or to `as_of`.
- A pause ends when it's resumed, when the lead moves, or when the visit's `max_minutes` are used up. With `is_automatic`, it starts as the lead enters the stage. An allowance of 0 excuses nothing, though the pause isn't reported as refused.
- A pause in a stage with no pause rule, or before any stage, is reported and stops no clock. Pausing a paused lead, or resuming a running one, does nothing.
- Shifts may overlap. A holiday removes its whole local date, and an hour that the clocks repeat counts twice.
- A history has to lie within the years 0 to 9999, which time zones cover, and span at most 8,000 years, which 32-bit lanes can count.
