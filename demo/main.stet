// Settles a week's arguments between Marketing and Sales in a Berlin office.

import handoff { Deadlines, Event, History, Miss, PauseRule, Rules, Shift, Stage, WorkingHours }
import time { Date }
import tzdata
import unicode
import zone { Zone }

const stages: List<Stage> = [
  Stage { name: "New", team: "Marketing", next: ["Qualified", "Lost"] },
  Stage { name: "Qualified", team: "Sales", next: ["New", "Demo", "Lost"] },
  // Sales may stop the clock for up to a day while it waits for the customer.
  Stage {
    name: "Demo",
    team: "Sales",
    next: ["Won", "Lost"],
    pause: PauseRule { max_minutes: 480 },
  },
  Stage { name: "Won", team: none },
  Stage { name: "Lost", team: none, next: ["New"] },
]

// This stands for an export from a CRM.
const crm_export = """
  Alder,2027-01-04 09:00,New
  Alder,2027-01-04 10:00,Qualified
  Alder,2027-01-04 12:00,Demo
  Alder,2027-01-04 13:00,pause
  Alder,2027-01-05 10:00,resume
  Alder,2027-01-05 11:00,Won
  Birch,2026-12-31 16:00,New
  Birch,2027-01-04 11:30,Qualified
  Birch,2027-01-04 15:00,Won
  Cedar,2027-01-05 09:00,New
  Cedar,2027-01-05 11:00,Qualified
  Cedar,2027-01-05 15:00,New
  Cedar,2027-01-05 17:00,Qualified
  Cedar,2027-01-06 13:00,New
  Cedar,2027-01-06 15:00,Qualified
  """

fn read_time(local_zone: Zone, text: Str) -> Moment {
  parsed = zone.parse("%F %H:%M", text) else panic("the sample's times are valid")
  :unique(at) = parsed.moment_in(local_zone) else panic("the clocks don't change in the sample")
  at
}

fn read_leads(rules: Rules, local_zone: Zone) -> Map<Text, List<Event>> {
  var leads = Map<Text, List<Event>>()
  for line in crm_export.lines() {
    [name, when, what] = line.split(',').list() else panic("the sample has three columns")
    action: handoff.Action = match what {
      "pause" => :pause
      "resume" => :resume
      else => :enter(rules.stage(what) else panic("the sample's stages exist"))
    }

    leads.get_or_insert(name, []).push(Event { at: read_time(local_zone, when), action })
  }

  leads
}

// Turns a report's ids and times into words.
data Labels { rules: Rules, local_zone: Zone, leads: List<Text> }

fn Labels.time(self, at: Moment) -> Text { @local_zone.format("%a %-d %b %H:%M", at) }

fn Labels.miss(self, miss: Miss) -> List<Text> {
  deadline: Text = match miss.kind {
    :visit(_) => @rules.stage_name(miss.stage)
    :turn(began) => "turn from {@time(began)}"
    :total => "team's total"
    :overall => "overall"
  }

  [
    @leads[miss.lead],
    deadline,
    "due {@time(miss.due)}",
    @rules.team_name(miss.team),
    "{miss.minutes_late} min late",
  ]
}

fn print_table(title: Str, rows: [List<Text>]) {
  Console.print("{title}\n{unicode.format_table(rows, [])}")
}

fn print_report(labels: Labels, report: handoff.Report) {
  rules = labels.rules
  print_table("WORKING MINUTES", List.filled_by(labels.leads.size, lead => {
    held = rules.teams().map(team => "{rules.team_name(team)} {report.minutes.held(lead, team)}")
    [labels.leads[lead]] + held + ["paused {report.minutes.paused(lead)}"]
  }))

  print_table("MISSED DEADLINES", report.misses.map(miss => labels.miss(miss)))
  print_table("ILLEGAL JUMPS", report.illegal_jumps.map(jump => {
    move = "{rules.stage_name(jump.from)} to {rules.stage_name(jump.to)}"
    [labels.leads[jump.lead], labels.time(jump.at), move]
  }))

  print_table("BOUNCES", report.bounces.map(bounce => {
    move = "{rules.team_name(bounce.from)} back to {rules.team_name(bounce.to)}"
    [labels.leads[bounce.lead], labels.time(bounce.at), move]
  }))
}

fn print_comparison(labels: Labels, change: handoff.Comparison) {
  print_table("WITH THE PROPOSED DEADLINES", change.teams.map(row => {
    [labels.rules.team_name(row.team), "misses go from {row.current} to {row.proposed}"]
  }))

  print_table("NO LONGER MISSED", change.cleared.map(miss => labels.miss(miss)))
  print_table("NEWLY MISSED", change.added.map(miss => labels.miss(miss)))
  print_table("CHARGED TO ANOTHER TEAM", change.reassigned.map(each => labels.miss(each.proposed)))
}

fn main() {
  berlin = tzdata.load("Europe/Berlin") else panic("the zone exists")
  new_year = Date { year: 2027, month: 1, day: 1 }
  hours = WorkingHours.new(berlin, [Shift { start: 9h, end: 17h }], [new_year])
  rules = Rules.new(stages)
  leads = read_leads(rules, berlin)
  history = History.new(rules, hours, leads.values(), read_time(berlin, "2027-01-08 09:00"))
  labels = Labels { rules, local_zone: berlin, leads: leads.keys() }

  // Sales passes a lead on within a day of getting it, and keeps it for two days at most in all.
  current = Deadlines {
    overall: 960,
    stages: Map.of_pairs([("New", 120), ("Qualified", 240)]),
    turns: Map.of_pairs([("Sales", 480)]),
    totals: Map.of_pairs([("Sales", 960)]),
  }

  print_report(labels, history.replay(current))

  proposed = Deadlines {
    overall: 780,
    stages: Map.of_pairs([("New", 240), ("Qualified", 210)]),
    turns: Map.of_pairs([("Sales", 720)]),
    totals: Map.of_pairs([("Marketing", 210), ("Sales", 960)]),
  }

  print_comparison(labels, history.compare(current, proposed))
}
