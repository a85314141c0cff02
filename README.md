# handoff
A Stet package that settles who left a sales lead waiting. It replays each lead's events through your handoff rules, counting only working minutes. It reports missed deadlines with their owners, illegal jumps and leads that bounced between teams, and shows what other deadlines would change.

Add it to a project with `stet add PATH_TO_THIS_FOLDER sales/handoff`.

```stet
import sales/handoff { Deadlines, Event, History, Rules, Shift, Stage, WorkingHours }
import time { Date }
import zone { Zone }

fn main() {
  rules = Rules.new([
    Stage { name: "New", team: "Marketing", next: ["Demo"] },
    Stage { name: "Demo", team: "Sales", next: ["New", "Won"] },
    Stage { name: "Won", team: none },
  ])

  hours = WorkingHours.new(Zone.new_utc(), [Shift { start: 9h, end: 17h }])  // Monday to Friday
  new = rules.stage("New") else panic("no such stage")
  demo = rules.stage("Demo") else panic("no such stage")
  friday = Date { year: 2027, month: 1, day: 8 }.start_of_day()
  monday = friday + 72h
  lead: List<Event> = [
    Event { at: friday + 16h, action: :enter(new) },
    Event { at: monday + 11h, action: :enter(demo) },
  ]

  history = History.new(rules, hours, [lead], monday + 17h)
  for miss in history.replay(Deadlines { overall: 120 }).misses {
    Console.print("{rules.team_name(miss.team)} had lead {miss.lead} at {miss.due}")
  }

  for row in history.compare(Deadlines { overall: 120 }, Deadlines { overall: 240 }).teams {
    Console.print("{rules.team_name(row.team)}: {row.current} now, {row.proposed} with four hours")
  }

  agreed = Deadlines {
    turns: Map.of_pairs([("Marketing", 120)]),  // Marketing passes a lead on within two hours.
    totals: Map.of_pairs([("Sales", 240)]),  // Sales keeps one for four hours at most in all.
  }

  for miss in history.replay(agreed).misses {
    kind = if miss.kind is :turn(_) { "turn" } else { "total" }
    Console.print("{rules.team_name(miss.team)} missed its {kind} by {miss.minutes_late} minutes")
  }

  for miss in history.replay(Deadlines { ..agreed, grace: 60 }).misses {
    team = rules.team_name(miss.team)
    Console.print("With an hour's grace, {team} is still {miss.minutes_late} minutes late")
  }
}
```
```text
Marketing had lead 0 at 2027-01-11T10:00:00.000Z
Marketing: 1 now, 0 with four hours
Sales: 0 now, 1 with four hours
Marketing missed its turn by 60 minutes
Sales missed its total by 120 minutes
With an hour's grace, Sales is still 120 minutes late
```

demo/main.stet adds a time zone, a holiday, pauses and all four kinds of deadline. Run it with `stet build demo/main.stet -o tmp/demo && tmp/demo`.

| Call | What it does |
|-|-|
| `Rules.new(stages)` | Checks up to 16 stages. Each has a team, the stages that may follow it, and perhaps a `PauseRule`. A stage with no team closes the lead. |
| `WorkingHours.new(zone, shifts, holidays)` | Says which minutes count, by the local clock. A night shift is two shifts, with the second on the following days, as shown below. |
| `History.new(rules, hours, leads, as_of)` | Runs every lead's clocks up to `as_of`, once for any number of deadlines. An event's action is `:enter(stage)`, `:pause` or `:resume`. |
| `history.replay(deadlines)` | Returns `misses`, `illegal_jumps`, `bounces`, `bounced_leads()`, `refused_pauses`, and `minutes`, which has `held(lead, team)`, `paused(lead)` and `overall(lead)`. |
| `history.compare(current, proposed)` | Returns each team's count of misses under both sets of deadlines, and the misses that would be `added`, `cleared` or `reassigned`. |

A lead is known by its position in `leads`, and a stage id is only a position in `stages`. A deadline is a number of working minutes, and pauses stop every clock. A `PauseRule`'s `max_minutes` is each lead's allowance in that stage, for all its visits together. A miss is charged to the team that held the last allowed minute, even if it handed the lead on just then. NOTES.md has the finer rules.

| Field of `Deadlines` | What it limits | A miss's `kind` |
|-|-|-|
| `stages`, by the stage's name | Each visit to the stage | `:visit(began)` |
| `turns`, by the team's name | Each turn, from when the team gets the lead until it's closed or goes to another team. Moves among the team's own stages don't end a turn. | `:turn(began)` |
| `totals`, by the team's name | All the time that the team holds the lead, over all its turns | `:total` |
| `overall` | All the time that any team holds the lead | `:overall` |

Each is judged separately, and a lead's misses are listed in that order. Closing and reopening a lead starts a new visit and a new turn, so only a total or an overall deadline catches a team that does that to gain time.

A set of deadlines may also have a `grace`, in working minutes, which is 0 unless it's given. A miss that's late by no more than that is forgiven and left out, like Marketing's turn above. The grace moves no deadline, so a later miss keeps its due time, its stage, its team and all its `minutes_late`. In a comparison, each set has its own grace, and what it forgives counts as not missed.

**The grace never forgives a team's total,** so a total catches a team that's always slightly late. It's missed exactly when the report says that the team held the lead for longer.

## Getting the input right
Some slips are refused. Others can't be told from good input, and give a wrong report with no warning.

**Teams' names are compared exactly.** One that's empty, or begins or ends with white space, is refused, and that includes no-break and other Unicode spaces. Give a closing stage `team: none`. No name is repaired, so "sales" and "Sales" are two teams, and so are names that differ by a zero-width character. A stage's name may be any text.

**Working hours need a shift, and every shift needs a day,** or they're refused. If a shift's `days` aren't given, they're Monday to Friday. A history that happens to have no working minutes, such as one that lies within a holiday, is accepted, and has no misses.

**A night shift is two shifts, with the second on the following days.** One that ends before it starts is refused, since 09:00 to 05:00 is an easy slip too. These are Monday to Friday nights, from 22:00 to 06:00:

```stet
nights = [
  Shift { start: 22h, end: 24h },  // Monday to Friday
  Shift { days: [:tuesday, :wednesday, :thursday, :friday, :saturday], start: 0h, end: 6h },
]
```

A holiday removes its own date, and so cuts a night at midnight. With a Saturday as a holiday, Friday night has only the two hours before midnight. With the Friday as one, it has only the six after.

**Events with the same time have to be given in the order that they happened, and each only once.** Others may come in any order. If a lead went to Demo and then Lost at the same time, an export that's newest first leaves it open in Demo, so reverse such an export.

**Every time is taken as real.** A missing one that comes through as 1970-01-01 charges a team millions of minutes. So correct any placeholders, or leave those leads out, first.

## Speed
Leads run 16 at a time, one in each SIMD lane, and batches of up to 4,096 run on all cores. batch.stet has the layout, moves.stet and clocks.stet have the state machines, and replay.stet takes a batch through them.

Deadlines don't change how a clock runs, so `History.new` runs the lanes once. It keeps a shortlist of the longer clocks, sorted roughly by length (shortlist.stet), and `replay` and `compare` read only the part that their deadlines bear on (changes.stet).

bench/month_end is a large company's review of two million leads with twenty million events, of which a third miss a deadline. These times are for one month end, on a Xeon with AVX-512. The benchmark peaks at about 750 MB, with its input. Run it with `stet build bench/month_end/main.stet -o tmp/month_end && tmp/month_end`, which prints the totals for three.

| | One core | Four cores |
|-|-:|-:|
| `History.new` | 315 ms | 100 ms |
| `replay`, with 1.2 million misses | 40 ms | 13 ms |
| `compare`, on average | 12 ms | 4 ms |

Some input takes a slower path to the same answers:
- A large history shortlists about the longest quarter of each stage's visits, and the longer half of its leads. For a deadline that's stricter than those, the lanes run again, which here makes a call take 50 ms or more on four cores.
- The calendar's start is guessed from a sample. If some event is far older, `History.new` starts again, and takes a little over twice as long.
- A single lead can only use one lane, so `History.new` takes about 65 ms for one with a million events. bench/main.stet times that.

A history keeps nothing for turns and totals, so they cost nothing unless a team has a deadline. Then each `replay` or `compare` takes the packed events through the lanes once more, however strict the deadlines are (team_clocks.stet), and merges in what it finds (team_changes.stet). `tmp/month_end --teams` gives every team both deadlines, which doubles the misses, and makes the review take four to five times as long, or six without AVX-512. These times are from a slower machine than those above.

| One month end | One core | With `--teams` | Four cores | With `--teams` |
|-|-:|-:|-:|-:|
| `History.new` | 550 ms | the same | 165 ms | the same |
| `replay` | 55 ms | 335 ms | 18 ms | 100 ms |
| `compare`, on average | 20 ms | 195 ms | 6 ms | 58 ms |
| The whole review, with 20 comparisons | 1.0 s | 4.8 s | 0.34 s | 1.45 s |
| Peak memory | 750 MB | 850 MB | 750 MB | 860 MB |

A grace costs no time or memory to speak of, since it only changes which part of the shortlist is read. `tmp/month_end --grace` gives every set one. It's still the deadline, without its grace, that decides whether a call takes the slower path.

## What's proved
The package is proved to agree with a plain replay (model.stet), which takes one lead a working minute at a time. That holds for any rules, leads, deadlines and grace, with two limits:
- Both use the same calendar of working minutes. That it has the right minutes for your zone, shifts and holidays is only tested.
- The proofs are about the answers that calls return. They don't rule out a panic.

These match the plain replay:
- **Minutes.** Each lead's `held`, `paused` and `overall` are right, whatever the other leads and the deadlines are.
- **Misses.** `replay` reports every miss of all four kinds, apart from those that the grace forgives, and invents none. Each has the right lead, due time and `minutes_late`, and goes to the stage and team that held the last allowed minute.
- **Comparisons.** In the same way, `added` and `cleared` have just what's missed under one set of deadlines and not the other. Each pair in `reassigned` is two true misses of one lead's overall deadline, by different teams.
- **Settings.** Each stage gets its own team, pause rule and deadline, each team its own turn and total deadlines, and each set its own grace.

A lead's clocks keep these rules:
- Every working minute of an open lead belongs to exactly one team or to a pause, and a closed lead's belongs to neither.
- A held minute goes to the stage that the lead last entered before that minute ended.
- No event resets the overall clock, or changes who held an earlier minute.
- Only a move to another stage starts a visit.
- A turn ends just when the lead is closed or goes to another team, and the next starts from zero. A pause or a move among the team's own stages never restarts it.
- Other teams' minutes never add to a team's turn or total.
- However a lead is passed around, closed or reopened, a stage never excuses more minutes than its allowance.
- A paused lead's working minute is always excused while that stage's allowance has some left. Nothing else excuses a minute, or uses up an allowance.

Every report keeps these:
- A team misses its total for a lead exactly when the report says that it held that lead for longer, and is late by exactly the difference, whatever the grace.
- Team deadlines never change anyone's minutes, or any stage's or overall miss.
- A miss that's later than the grace has the due time, stage, team and `minutes_late` that it would have with no grace. Any other is left out, unless it's a total's.
- A longer grace never adds a miss to a report, or changes anyone's minutes.

Input is checked:
- Rules are accepted exactly when they're well formed.
- No team's name is ever empty, or begins or ends with white space. That white space means just what it does in Unicode is only tested, for every character.
- Accepted working hours always have a shift, and every shift has a day and lasts at least a minute. They're refused only for having no shifts, or a shift with no days or with bad times. Which times count as bad is only tested.
- Well-formed deadlines are always accepted, and the check on deadlines finds every misspelled or otherwise bad one. That `replay` and `compare` then fail is only tested.
- A name finds just the stage or the team that has it, and teams with the same name are one team.
- A history is never accepted if a stage id is past the end of its rules' stages. An id is only a position, so one from other rules may pass, and then means the stage in that position here.

The main claims are in handoff.stet, laws.stet, team_laws.stet and grace_laws.stet, and proofs/ has the lemmas.

## What's only tested
- Which minutes are worked, given the zone, the shifts and the holidays, and that other leads' dates don't change them.
- That no miss is listed twice, the order of the lists, and the time in a miss's `:visit` or `:turn`.
- A comparison's counts for each team, and that `reassigned` leaves nothing out.
- Illegal jumps, bounces and refused pauses.
- Which start and end times a shift may have, that good events are accepted, that bad periods and deadlines aren't, and which error bad input gets.

Whole reports and comparisons are tested against a second plain replay, which walks the wall clock (tests/plain.tests). The rules, hours, leads, deadlines and graces are random. They span 90 minutes to ten weeks in ten zones, and include histories that are large enough to be sampled.

## What's checked at run time
Bad rules, working hours, deadlines, stage ids in events, and periods are refused, with an error that says why. Asking a report or the rules for a lead or an id that they don't have panics.

The package also checks some of its own work as it runs, such as that it made room for just the misses that it found, and that each has its own place in the list. The proofs rely on those checks. If one fails, or an index or a sum is out of range, the call panics.
