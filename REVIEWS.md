# Reviews

## 2027-01-08, of 091e94a: no bug found
I called the package from another project, in optimized builds.
- 6,000 random histories (10 million leads, a third of the runs without AVX-512) matched a separate replay in Python, which had its own time zone data. That compared every field and the order of every list, in reports and comparisons. They had ties, repeats, unsorted and future events, stray old ones, graces, and deadlines within a minute of a clock's length.
- Working minutes matched the local clock around every clock change from 1960 to 2044, in all 598 zones.
- The first and last allowed times, and exactly 8,000 years, were accepted, and a microsecond more was refused.
- Four million events in one lead (in order, reversed, all tied, or all pauses and resumes), and four million identical or very uneven leads, each took under two seconds. The README's example prints what it says.

### For the owner to decide
None of these breaks NOTES.md, but each could surprise a team. Hours are 09:00 to 17:00, the lead enters its first stage at 09:00, and it's replayed as of 17:00. Marketing has New, Sales has Demo, and Lost closes the lead.
1. **The grace doesn't forgive a total.** Sales holds a lead for 153 minutes, with turn, total and overall deadlines of 150 and a grace of 10. The turn and overall misses are forgiven, but the total is reported, 3 late. That's the kind of miss that the ticket wanted gone. It's the open question in NOTES.md.
2. **Closing and reopening a lead restarts a visit and a turn, and nothing flags it.** Where the rules allow it, Marketing moves a lead to Lost and straight back to New every hour. With visit and turn deadlines of 60, it holds the lead for 480 minutes with no miss, bounce or illegal jump. Only a total or an overall deadline would catch that.
3. **A team that hands a lead on exactly on time gets the overall miss.** With an overall deadline of 60, the lead goes from New to Demo at 10:00 and stays there. Marketing is charged, 420 late, though Sales held it for all of those minutes. tests/settled_questions.tests has your answer for a lead that's closed on time and reopened, which is the same rule.
4. **Events with the same time are taken in the order given, which is wrong for an export that's newest first.** A lead enters New, and then Demo and Lost, both at 09:30. Given oldest first, it's closed after 30 minutes. Given newest first, it stays in Demo, and Sales gets an illegal jump and misses an overall deadline of 60 by 420. Giving the oldest-first events twice also adds an illegal jump.
5. **A stage id from other rules is accepted if its position exists in these.** The id of Lost, from rules that list it first, is replayed as New, and Marketing misses that deadline by 420. This could happen to a caller who reorders the stages and keeps the events.
