# Notes

## Open questions
SPEC.md leaves these open. Each has the answer that the package gives today.

- **Who is charged when a lead changes hands just as its overall deadline runs out?** The team that held the last allowed minute. So a team can't use up the time by Friday's close, and pass the blame on over the weekend.
- **Does a stage's deadline start again when a lead comes back to it?** Yes, and so does its allowance for pauses. Only the overall clock carries on.
- **Does an illegal jump move the lead?** Yes. It's reported and then followed, since the history says who really had the lead.
- **What is a bounce?** A handoff to a team that has held the lead before.
- **Can teams have different working hours?** No. One calendar serves them all, so that their minutes add up.

## Rules that must always hold
1. Every working minute of an open lead belongs to exactly one team or to a pause.
2. Passing a lead back and forth never resets its overall clock.
3. A missed deadline is charged to whoever held the lead then.
4. Nobody is charged for time outside working hours.
5. A lead gets the answers that a plain replay of it would give, whichever leads are replayed with it.
6. Trying other deadlines changes only what was missed, and never who held a lead or for how long.
