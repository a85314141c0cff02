# Reviews

## 2027-01-08, of 091e94a: no bug found
I called the package from another project, in optimized builds.
- 6,000 random histories (10 million leads, a third of the runs without AVX-512) matched a separate replay in Python, which had its own time zone data. That compared every field and the order of every list, in reports and comparisons. They had ties, repeats, unsorted and future events, stray old ones, graces, and deadlines within a minute of a clock's length.
- Working minutes matched the local clock around every clock change from 1960 to 2044, in all 598 zones.
- The first and last allowed times, and exactly 8,000 years, were accepted, and a microsecond more was refused.
- Four million events in one lead (in order, reversed, all tied, or all pauses and resumes), and four million identical or very uneven leads, each took under two seconds. The README's example prints what it says.

### For the owner to decide
None of these breaks NOTES.md, but each could surprise a team. Hours are 09:00 to 17:00, the lead enters its first stage at 09:00, and it's replayed as of 17:00. Marketing has New, Sales has Demo, and Lost closes the lead.
1. **The grace doesn't forgive a total.** Sales holds a lead for 153 minutes, with turn, total and overall deadlines of 150 and a grace of 10. The turn and overall misses are forgiven, but the total is reported, 3 late. That's the kind of miss that the ticket wanted gone. It's the open question in NOTES.md.
2. **Closing and reopening a lead restarts a visit and a turn, and nothing flags it.** Where the rules allow it, Marketing moves a lead to Lost and straight back to New every hour. With visit and turn deadlines of 60, it holds the lead for 480 minutes with no miss, bounce or illegal jump. Only a total or an overall deadline would catch that.
3. **A team that hands a lead on exactly on time gets the overall miss.** With an overall deadline of 60, the lead goes from New to Demo at 10:00 and stays there. Marketing is charged, 420 late, though Sales held it for all of those minutes. tests/settled_questions.tests has your answer for a lead that's closed on time and reopened, which is the same rule.
4. **Events with the same time are taken in the order given, which is wrong for an export that's newest first.** A lead enters New, and then Demo and Lost, both at 09:30. Given oldest first, it's closed after 30 minutes. Given newest first, it stays in Demo, and Sales gets an illegal jump and misses an overall deadline of 60 by 420. Giving the oldest-first events twice also adds an illegal jump.
5. **A stage id from other rules is accepted if its position exists in these.** The id of Lost, from rules that list it first, is replayed as New, and Marketing misses that deadline by 420. This could happen to a caller who reorders the stages and keeps the events.

## 2027-01-08, of 710ea19: no bug found
I looked where the review above didn't, calling the package from another project with a plain replay of my own.
- Every lead of up to six events matched, in reports and comparisons. That's 3.3 million leads, each event being a pause, a resume or one of four stages, and either tied with the last or a minute later.
- So did 10,000 odd histories, with no stages, teams, leads, events or working minutes, one-minute shifts, an `as_of` before every event, or blank and look-alike names. So did 36 in which the leads that the package samples were chosen separately from the rest, to mislead it.
- Due times built from a known answer were right around every clock change in 1800 to 1960, 2026 to 2028, 2044 to 2100 and 9997 to 9999, in all 598 zones and seven POSIX ones.
- Smaller runs of the first two checks passed as JavaScript, as Wasm, and in `--dev`, `--min` and release builds. 32 comparisons of one history at once, in tasks and on threads, gave the answers that they give alone.
- Among two million leads, one event dated in the year 0, 1, 1601, 1753, 1900, 1970 or 9999 changed no other lead's due time or minutes late. With that, an `as_of` in 9999, 100,000 shifts or a century of holidays, no call took over 0.6 seconds.

### For the owner to decide
Cases 1 to 5 are still open. These don't break NOTES.md either, but in each a caller's easy mistake gives a wrong report and no error. The setting is as above, on Monday 2027-01-04 in UTC.

6. **A night shift that's written the obvious way falls on the wrong days.** 22:00 to 06:00 is refused, and `Shift`'s comment says to write it as two. As `22h` to `24h` and `0h` to `6h`, both halves default to Monday to Friday. A lead that waits through Sunday night, when nobody works, is then charged 360 minutes, and one that waits through Friday night only 120 of 480. The second half needs Tuesday to Saturday, which neither the comment nor README.md says.
7. **A slip in a team's name makes another team.** Demo belongs to "Sales", and Quote to "Sales " with a space. A lead spends an hour each in Demo, Quote and Demo, and is closed. Sales has a turn of 60 and a total of 120, and misses neither, but there's a bounce. Without the space it misses both, by 120 and 60. Likewise, if Lost's team is "", as a blank cell would give, Lost doesn't close the lead: one that's lost at 09:30 misses an overall deadline of 60 by 420.
8. **A placeholder date is replayed as a real one.** A lead enters New, Demo at 09:10 and Lost at 09:30, but Demo's time comes through as 1970-01-01. Sales is charged 7,138,560 minutes in place of 20, and misses an overall deadline of 60. Since Demo may go to New, there's no illegal jump to show it.
9. **Working hours with no shifts, or only shifts with no days, are accepted.** Everyone then has 0 minutes and no misses, which reads as a clean month.

## Since then
The owner has decided all nine cases, in the ticket "Easy slips in our setup give a wrong report and no warning". README.md and NOTES.md have the rules.
