# handoff
This Stet package settles which team left a sales lead waiting. You give it your handoff rules, your working hours and what happened to each lead. It counts the working minutes for which each team held the lead, and charges every missed deadline to the team that held it then. It can also show what other deadlines would have changed.

## A first example
Add the package to your project with `stet add PATH_TO_THIS_FOLDER sales/handoff`. Then save this as src/main.stet, and run it with `stet run src/main.stet`.

```stet
import sales/handoff { Deadlines, Event, History, Rules, Shift, Stage, WorkingHours }
import time { Date }
import zone { Zone }

fn main() {
  rules = Rules.new([
    Stage { name: "New", team: "Marketing", next: ["Demo"] },
    Stage { name: "Demo", team: "Sales", next: ["New", "Won"] },
    Stage { name: "Won", team: none },
  ])

  hours = WorkingHours.new(Zone.new_utc(), [Shift { start: 9h, end: 17h }])  // Monday to Friday
  new = rules.stage("New") else panic("no such stage")
  demo = rules.stage("Demo") else panic("no such stage")
  friday = Date { year: 2027, month: 1, day: 8 }.start_of_day()
  monday = friday + 72h
  lead: List<Event> = [
    Event { at: friday + 16h, action: :enter(new) },
    Event { at: monday + 11h, action: :enter(demo) },
  ]

  history = History.new(rules, hours, [lead], monday + 17h)
  for miss in history.replay(Deadlines { overall: 120 }).misses {
    Console.print("{rules.team_name(miss.team)} had lead {miss.lead} at {miss.due}")
  }
}
```
```text
Marketing had lead 0 at 2027-01-11T10:00:00.000Z
```

The lead was allowed 120 working minutes. It used 60 of them on Friday, and the rest ran out at 10:00 on Monday, while Marketing still had it.

demo/main.stet is a longer example, with a time zone, a holiday and everything that's described below. Run it from this folder with `stet build demo/main.stet -o tmp/demo && tmp/demo`.

## Replaying leads
A *lead* is a possible customer, which moves through *stages* such as New and Demo. Each stage names the team that *holds* a lead there, and the stages that may follow it. A stage with no team, such as Won, *closes* the lead until it's moved again. A *visit* is one stay in a stage, from when the lead enters it until it enters another.

A replay takes four calls:
1. `Rules.new(stages)` checks the stages.
2. `WorkingHours.new(zone, shifts, holidays)` says which minutes count, by the local clock.
3. `History.new(rules, hours, leads, as_of)` counts every lead's minutes up to the time `as_of`. Each lead is a list of events, whose action is `:enter(stage)`, `:pause` or `:resume`. One history serves any number of deadlines.
4. `history.replay(deadlines)` returns a report.

A deadline is a number of working minutes, and a *clock* is the count of minutes that it limits. `Deadlines` has `stages`, which limits each visit to a stage by the stage's name, and `overall`, which limits all the time that any team holds the lead.

A stage with a `PauseRule` lets a lead be paused, for instance while the team waits for the customer. A paused minute is *excused*, which means that no team holds it and no clock counts it. The rule's `max_minutes` is the stage's *allowance*: the most minutes that it excuses for one lead, over all that lead's visits.

A report knows a lead by its position in `leads`, and has these parts:
- `misses` lists the missed deadlines. Each has its `kind`, when it was `due`, its `minutes_late`, and the `stage` and `team` that held the last allowed minute. That team is charged even if it handed the lead on just then.
- `illegal_jumps` lists the moves that the rules don't allow.
- `bounces` lists the handoffs to a team that has held the lead before, and `bounced_leads()` lists each such lead once.
- `refused_pauses` lists the pauses that no pause rule allowed.
- `minutes` says where the time went, by `held(lead, team)`, `paused(lead)` and `overall(lead)`.

NOTES.md has the finer rules.

## Comparing deadlines
`history.compare(current, proposed)` shows what would have been missed under other deadlines, had everyone acted just as they did. Add this to the end of the example's `main`, and do the same with the next two samples:

```stet
for row in history.compare(Deadlines { overall: 120 }, Deadlines { overall: 240 }).teams {
  Console.print("{rules.team_name(row.team)}: {row.current} now, {row.proposed} with four hours")
}
```
```text
Marketing: 1 now, 0 with four hours
Sales: 0 now, 1 with four hours
```

Besides those counts of each team's misses, a comparison lists the misses that would be `added` or `cleared`, and the overall ones that would be `reassigned` to another team.

## Team deadlines
A team can have two deadlines of its own. A *turn* lasts from when the team gets a lead until the lead is closed or goes to another team, so moves among the team's own stages don't end it. A team's *total* is all the time that it holds the lead, over all its turns.

```stet
agreed = Deadlines {
  turns: Map.of_pairs([("Marketing", 120)]),  // Marketing passes a lead on within two hours.
  totals: Map.of_pairs([("Sales", 240)]),  // Sales keeps one for four hours at most in all.
}

for miss in history.replay(agreed).misses {
  kind = if miss.kind is :turn(_) { "turn" } else { "total" }
  Console.print("{rules.team_name(miss.team)} missed its {kind} by {miss.minutes_late} minutes")
}
```
```text
Marketing missed its turn by 60 minutes
Sales missed its total by 120 minutes
```

Every deadline is judged separately, so one delay can miss all four kinds. A lead's misses are listed by their `kind`, in the order `:visit(began)`, `:turn(began)`, `:total` and `:overall`. Closing and reopening a lead starts a new visit and a new turn, so only a total or an overall deadline catches a team that does that to gain time.

## The grace
A set of deadlines may have a *grace*, in working minutes, which is 0 unless it's given. A miss that's late by no more than that is forgiven and left out, as Marketing's turn is here:

```stet
for miss in history.replay(Deadlines { ..agreed, grace: 60 }).misses {
  team = rules.team_name(miss.team)
  Console.print("With an hour's grace, {team} is still {miss.minutes_late} minutes late")
}
```
```text
With an hour's grace, Sales is still 120 minutes late
```

The grace moves no deadline, so a later miss keeps its due time, its stage, its team and all its `minutes_late`. In a comparison, each set has its own grace, and what it forgives counts as not missed.

**The grace never forgives a team's total,** so a total catches a team that's always slightly late.

## Limits on input
Some slips are refused, with an error that says why. Others can't be told from good input, and give a wrong report with no warning.

**Rules have at most 16 stages.** Each needs a name of its own, and may only lead to stages that exist. A closing stage can't have a pause rule.

**Teams' names are compared exactly.** One that's empty, or begins or ends with white space, is refused, and that includes no-break and other Unicode spaces. Give a closing stage `team: none`. No name is repaired, so "sales" and "Sales" are two teams, and so are names that differ by a zero-width character. A stage's name may be any text.

**Working hours need a shift, and every shift needs a day,** or they're refused. If a shift's `days` aren't given, they're Monday to Friday. A history that happens to have no working minutes, such as one that lies within a holiday, is accepted, and has no misses.

**A night shift is two shifts, with the second on the following days.** One that ends before it starts is refused, since 09:00 to 05:00 is an easy slip too. These are Monday to Friday nights, from 22:00 to 06:00:

```stet
nights = [
  Shift { start: 22h, end: 24h },  // Monday to Friday
  Shift { days: [:tuesday, :wednesday, :thursday, :friday, :saturday], start: 0h, end: 6h },
]
```

A holiday removes its own date, and so cuts a night at midnight. With a Saturday as a holiday, Friday night has only the two hours before midnight. With the Friday as one, it has only the six after.

**Events with the same time have to be given in the order that they happened, and each only once.** Others may come in any order. If a lead went to Demo and then Lost at the same time, an export that's newest first leaves it open in Demo, so reverse such an export.

**Every time is taken as real.** A missing one that comes through as 1970-01-01 charges a team millions of minutes. So correct any placeholders, or leave those leads out, first.

**A history has to lie within the years 0 to 9999,** and span at most 8,000 years, or it's refused.

**A stage id is only a position in `stages`.** One from other rules is refused if it's past the end of these, and otherwise means the stage in that position here. Asking a report or the rules for a lead or an id that they don't have panics.

**A deadline has to allow at least a minute,** and name a stage or a team that exists, or it's refused. A closing stage can't have one.

## What's proved
The package is proved to agree with a *plain replay*, which is a slow and obvious version that takes one lead a working minute at a time (model.stet). That holds for any rules, leads, deadlines and grace, with two limits:
- Both use the same calendar of working minutes. That it has the right minutes for your zone, shifts and holidays is only tested.
- The proofs are about the answers that calls return. They don't rule out a panic.

These match the plain replay:
- **Minutes.** Each lead's `held`, `paused` and `overall` are right, whatever the other leads and the deadlines are.
- **Misses.** `replay` reports every miss of all four kinds, apart from those that the grace forgives, and invents none. Each has the right lead, due time and `minutes_late`, and goes to the stage and team that held the last allowed minute.
- **Comparisons.** In the same way, `added` and `cleared` have just what's missed under one set of deadlines and not the other. Each pair in `reassigned` is two true misses of one lead's overall deadline, by different teams.
- **Settings.** Each stage gets its own team, pause rule and deadline, each team its own turn and total deadlines, and each set its own grace.

A lead's clocks keep these rules:
- Every working minute of an open lead belongs to exactly one team or to a pause, and a closed lead's belongs to neither.
- A held minute goes to the stage that the lead last entered before that minute ended.
- No event resets the overall clock, or changes who held an earlier minute.
- Only a move to another stage starts a visit.
- A turn ends just when the lead is closed or goes to another team, and the next starts from zero. A pause or a move among the team's own stages never restarts it.
- Other teams' minutes never add to a team's turn or total.
- However a lead is passed around, closed or reopened, a stage never excuses more minutes than its allowance.
- A paused lead's working minute is always excused while that stage's allowance has some left. Nothing else excuses a minute, or uses up an allowance.

Every report keeps these:
- A team misses its total for a lead exactly when the report says that it held that lead for longer, and is late by exactly the difference, whatever the grace.
- Team deadlines never change anyone's minutes, or any stage's or overall miss.
- A miss that's later than the grace has the due time, stage, team and `minutes_late` that it would have with no grace. Any other is left out, unless it's a total's.
- A longer grace never adds a miss to a report, or changes anyone's minutes.

Input is checked:
- Rules are accepted exactly when they're well formed.
- No team's name is ever empty, or begins or ends with white space. That white space means just what it does in Unicode is only tested, for every character.
- Accepted working hours always have a shift, and every shift has a day and lasts at least a minute. They're refused only for having no shifts, or a shift with no days or with bad times. Which times count as bad is only tested.
- Well-formed deadlines are always accepted, and the check on deadlines finds every misspelled or otherwise bad one. That `replay` and `compare` then fail is only tested.
- A name finds just the stage or the team that has it, and teams with the same name are one team.
- A history is never accepted if a stage id is past the end of its rules' stages.

The package also checks some of its own work on every call, such as that it made room for just the misses that it found, and that each has its own place in the list. The proofs rely on those checks. If one fails, or an index or a sum is out of range, the call panics.

## What's only tested
Tests check these things, and no proof covers them:
- Which minutes are worked, given the zone, the shifts and the holidays, and that other leads' dates don't change them.
- That no miss is listed twice, the order of the lists, and the time in a miss's `:visit` or `:turn`.
- A comparison's counts for each team, and that `reassigned` leaves nothing out.
- Illegal jumps, bounces and refused pauses.
- Which start and end times a shift may have, that good events are accepted, that bad periods and deadlines aren't, and which error bad input gets.

Whole reports and comparisons are tested against a second plain replay, which walks the wall clock (tests/plain.tests). The rules, hours, leads, deadlines and graces are random. They span 90 minutes to ten weeks in ten zones, and include histories of thousands of leads.

## Speed
bench/month_end times a large company's review of two million leads with twenty million events, of which a third miss a deadline. Run it with `stet build bench/month_end/main.stet -o tmp/month_end && tmp/month_end`, which prints the sums for three month ends. Adding `--teams` gives every team both of its deadlines, and `--grace` gives every set a grace. These times are for one month end, on four cores of a Xeon with AVX-512.

| | Without team deadlines | With `--teams` |
|-|-:|-:|
| `History.new` | 220 ms | 220 ms |
| `replay` | 30 ms | 135 ms |
| `compare`, on average | 10 ms | 75 ms |
| Peak memory, with the input | 790 MB | 900 MB |

A grace costs no time or memory to speak of. Some input takes a slower path to the same answers:
- If a team has a deadline, every `replay` or `compare` goes through the events again, as the table shows.
- So does one with a very strict deadline, since a large history only keeps about the longest quarter of each stage's visits, and the longer half of its leads.
- If a few events are far older than the rest, `History.new` may start again, and take a little over twice as long.
- A single lead can't be shared out, so one with a million events takes about 100 ms. bench/main.stet times that.

## The source files
Leads are cut into *batches* of up to 4,096, which run on all cores. A batch's leads run 16 at a time, one in each *lane* of the processor's vectors. `History.new` runs the lanes once and keeps a *shortlist* of the longer clocks, which `replay` and `compare` then judge.

| To see | Read |
|-|-|
| The calls that a user makes | handoff.stet |
| The input, and the report | rules.stet, calendar.stet, deadlines.stet, report.stet, timesheet.stet |
| How a history is built | building.stet, sample.stet, replay.stet |
| How events are laid out for the lanes | batch.stet, packing.stet, rows.stet |
| How the lanes run | lead_clock.stet, lanes.stet, clocks.stet, team_clocks.stet, moves.stet |
| How a shortlist is made | shortlist.stet, floors.stet, drafting.stet, sorting.stet, buckets.stet, ranks.stet |
| How deadlines are judged and compared | comparing.stet, changes.stet, comparison.stet, team_changes.stet, joining.stet |
| The plain replay, and the main claims besides those in handoff.stet | model.stet, misses.stet, laws.stet, team_laws.stet, grace_laws.stet |

proofs/ has the lemmas, and tests/ has most of the tests. To check everything, run `stet prove --thorough` and then `stet test --thorough --scripts`.
