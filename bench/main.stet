// Times the package on made-up histories with sixteen stages, over two years. The optional argument
// is the number of leads.

import handoff {
  Action, Deadlines, Event, History, PauseRule, Rules, Shift, Stage, StageId, WorkingHours,
}
import random { Rng }
import time { Date }
import tzdata

const first_day = Date { year: 2025, month: 1, day: 1 }.start_of_day()
const period = 730 * 24h

// Five teams have three stages each, and the last stage closes the lead.
const stages = List.filled_by(16, i => Stage {
  name: "{i}",
  team: if i < 15 { "team {i / 3}" } else { none },
  next: [i - 1, i + 1, 15].filter(next => 0 <= next < 16).map(next => "{next}"),
  pause: if i < 15 { PauseRule { max_minutes: 480 } } else { none },
})

fn deadlines_of(visit: u32, overall: u32) -> Deadlines {
  Deadlines { overall, stages: Map.of(stages[..15], stage => (stage.name, visit)) }
}

fn make_lead(edit rng: Rng, event_count: Size, longest_wait: Duration) -> List<Event> {
  var at = first_day + rng.below((period / 2).seconds()) * 1s, stage = 0
  List.filled_by(event_count, i => {
    at += rng.below(longest_wait.seconds()) * 1s
    roll = rng.below(100)
    if i == event_count - 1 { return Event { at, action: :enter(StageId(15)) } }
    if i > 0 and roll < 10 {
      return Event { at, action: if roll < 5 { :pause } else { :resume } }
    }

    action: Action = :enter(StageId(u8(stage)))
    stage = (stage + if roll == 10 { 2 } else if roll < 20 { 14 } else { 1 }) % 15
    Event { at, action }
  })
}

fn measure(title: Str, leads: [List<Event>]) {
  zone = tzdata.load("Europe/Berlin") else panic("the zone exists")
  hours = WorkingHours.new(zone, [Shift { start: 9h, end: 12h }, Shift { start: 13h, end: 18h }])
  current = deadlines_of(900, 8000)

  started = Clock.monotonic()
  history = History.new(Rules.new(stages), hours, leads, first_day + period)
  packed = Clock.monotonic()
  report = history.replay(current)
  replayed = Clock.monotonic()
  change = history.compare(current, deadlines_of(840, 9000))
  compared = Clock.monotonic()

  Console.print("{title}: {leads.size} leads, {leads.sum(lead => lead.size)} events")
  Console.print("  History.new  {(packed - started).ms()} ms")
  Console.print("  replay       {(replayed - packed).ms()} ms, {report.misses.size} misses")
  Console.print("  compare      {(compared - replayed).ms()} ms, {change.added.size} added")
}

fn main() -> u8 {
  count = match Env.args() {
    [] => 1_000_000
    [argument] if argument.to_int() is some(number) and number >= 0 => number
    else => {
      Log.line("usage: bench [number of leads]")
      return 2
    }
  }

  var rng = random.new(1)
  measure("Ordinary", List.filled_by(count, _ => {
    event_count = 2 + rng.below(17)
    make_lead(edit rng, event_count, 48h)
  }))

  // This is the worst case, since it leaves 15 of the 16 lanes idle, and every core but one.
  measure("One long history", [make_lead(edit rng, count, 4s)])
  0
}
