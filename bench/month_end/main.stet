// Times a large company's month-end review, as of each of the last three month ends. The optional
// argument is the number of leads. --teams gives every team both of its own deadlines too, and
// --grace gives each set a grace. The findings go to standard output, and the times to the log.

import handoff { Deadlines, Event, History, Report, Rules }
import random
import time { Date }
import ./company

const month_ends = [
  Date { year: 2026, month: 10, day: 31 },
  Date { year: 2026, month: 11, day: 30 },
  Date { year: 2026, month: 12, day: 31 },
]

type Stopwatch { last: MonotonicTime, laps: Map<Text, Duration> = Map() }

fn Stopwatch.lap(edit self, name: Str) {
  now = Clock.monotonic()
  @laps.get_or_insert(name, 0s) += now - @last
  @last = now
}

fn print_totals(rules: Rules, report: Report, lead_count: Size) {
  teams = rules.teams()
  var minutes = List.filled(teams.size, 0), misses = List.filled(teams.size, 0)
  for lead in 0..lead_count {
    for team in teams { minutes[Int(team)] += report.minutes.held(lead, team) }
  }

  var late_leads = 0, last_lead = -1
  for miss in report.misses {
    misses[Int(miss.team)] += 1
    late_leads += Int(miss.lead != last_lead)
    last_lead = miss.lead
  }

  Console.print("  {late_leads} leads missed a deadline")
  for i, team in teams {
    Console.print("  {rules.team_name(team)}: {minutes[i]} minutes, {misses[i]} misses")
  }
}

fn review(
  leads: [List<Event>],
  as_of: Moment,
  current: Deadlines,
  proposals: [Deadlines],
  edit watch: Stopwatch,
) {
  rules = company.rules()
  history = History.new(rules, company.hours(), leads, as_of)
  watch.lap("History.new")

  report = history.replay(current)
  watch.lap("replay")

  print_totals(rules, report, leads.size)
  watch.lap("totals")

  Console.print("  {report.bounced_leads().size} leads bounced, {report.illegal_jumps.size} jumps")
  watch.lap("bounced_leads")

  for proposed in proposals {
    change = history.compare(current, proposed)
    sizes = "+{change.added.size} -{change.cleared.size} ~{change.reassigned.size}"
    Console.print("  {change.teams.map(row => row.proposed - row.current)} {sizes}")
  }

  watch.lap("compare")
}

fn main() -> u8 {
  has_team_deadlines = Env.args().any(argument => argument == "--teams")
  has_grace = Env.args().any(argument => argument == "--grace")
  count = match Env.args().filter(argument => argument != "--teams" and argument != "--grace") {
    [] => 2_000_000
    [argument] if argument.to_int() is some(number) and number >= 0 => number
    else => {
      Log.line("usage: month_end [--teams] [--grace] [number of leads]")
      return 2
    }
  }

  var rng = random.new(1)
  leads = List.filled_by(count, _ => company.make_lead(edit rng))
  var current = company.deadlines(() => 100)
  var proposals = List.filled_by(20, i => company.deadlines(() => 60 + 4 * i + rng.below(21)))
  if has_team_deadlines {
    company.add_team_deadlines(edit current, () => 100)
    for i, edit proposed in proposals {
      company.add_team_deadlines(edit proposed, () => 60 + 4 * i + rng.below(21))
    }
  }

  if has_grace {
    current.grace = 10
    for i, edit proposed in proposals { proposed.grace = u32(3 * i) }
  }

  Console.print("{leads.size} leads, {leads.sum(lead => lead.size)} events")

  var watch = Stopwatch { last: Clock.monotonic() }
  for date in month_ends {
    Console.print("As of {date}")
    review(leads, date.start_of_day() + 23h, current, proposals, edit watch)
    watch.lap("freeing")
  }

  for name, spent in watch.laps { Log.line("{spent.micros()} us in {name}") }
  Log.line("{watch.laps.values().sum(spent => spent.micros())} us in all")
  0
}
