// States the rules directly, on random worlds, in case the plain replay shares a mistake with the
// package.

import handoff { Deadlines, Event, Miss, PauseRule, Rules, Stage, StageId }
import ./plain { Setup, is_same_clock }
import ./worlds { World, seeded_world }

test "however a lead is passed around, its overall deadline falls at the same time" (seed: u64) {
  var (rng, world) = seeded_world(seed)
  world.setup.stages = world.setup.stages.map(stage => Stage { name: stage.name, team: stage.name })
  opened: List<Event> = [Event { at: world.start, action: :enter(StageId(0)) }]
  leads = List.filled_by(20, _ => opened + world.any_lead(edit rng))
  allowed = 1 + rng.below(300)
  report = world.history_of(leads).replay(Deadlines { overall: u32(allowed) })

  working_minutes = world.working_minutes()
  for lead in 0..leads.size { expect report.minutes.overall(lead) == working_minutes.size }
  expect report.misses.size == if working_minutes.size > allowed { leads.size } else { 0 }
  expect report.misses.all(miss => miss.due == working_minutes[allowed - 1] + 1m)
}

fn holder_before(setup: Setup, ordered: [Event], at: Moment) -> Text? {
  last = try ordered.last_where(event => event.at < at and event.action is :enter(_))
  if last.action is :enter(stage) { setup.stages[Int(stage)].team } else { none }
}

test "no open minute is lost, and nobody is charged for a lead that they didn't hold" (seed: u64) {
  var (rng, world) = seeded_world(seed)
  events = world.any_lead(edit rng).sorted_by(event => event.at)
  report = world.history_of([events]).replay(world.any_deadlines(edit rng))

  working_minutes = world.working_minutes()
  open =
    working_minutes.count(minute => holder_before(world.setup, events, minute + 1m) is not none)
  expect report.minutes.overall(0) + report.minutes.paused(0) == open
  for miss in report.misses {
    expect holder_before(world.setup, events, miss.due)
      == Rules.new(world.setup.stages).team_name(miss.team)
    expect working_minutes.has(miss.due - 1m)
  }
}

// Takes the limit off one stage's pause rule, and the rule off every other stage.
fn pausing_only_in(take world: World, name: Str) -> World {
  for edit stage in world.setup.stages {
    stage.pause = if stage.name == name {
      stage.pause.map(rule => PauseRule { ..rule, max_minutes: none })
    } else {
      none
    }
  }

  world
}

test "however a lead is passed around, each stage excuses its pauses up to one allowance" (
  seed: u64,
) {
  var (rng, world) = seeded_world(seed)

  // The leads are long, so that they come back to each stage.
  leads = List.filled_by(20, _ => world.any_leads(edit rng, 10).flatten())
  var expected = List.filled(leads.size, 0)
  for stage in world.setup.stages {
    rule = stage.pause else continue
    unlimited = pausing_only_in(world, stage.name).history_of(leads).replay().minutes
    for lead in 0..leads.size {
      paused = unlimited.paused(lead)
      expected[lead] += if rule.max_minutes is some(allowance) {
        min(paused, allowance)
      } else {
        paused
      }
    }
  }

  minutes = world.history_of(leads).replay().minutes
  expect List.filled_by(leads.size, lead => minutes.paused(lead)) == expected
}

test "a team misses its total by just the minutes that the report says it held too long" (
  seed: u64,
) {
  var (rng, world) = seeded_world(seed)
  grace = world.any_grace(edit rng)
  deadlines = world.with_team_deadlines(edit rng, Deadlines { grace })
  report = world.history_of(world.any_leads(edit rng, 20)).replay(deadlines)

  rules = Rules.new(world.setup.stages)
  for lead in 0..20 {
    for team in rules.teams() {
      allowed = deadlines.totals.get(rules.team_name(team)) else u32.max_value()
      excess = report.minutes.held(lead, team) - allowed
      found = report.misses.filter(
        miss => miss.lead == lead and miss.team == team and miss.kind is :total
      )
      expect found.size == Int(excess > 0) and found.all(miss => miss.minutes_late == excess)
    }
  }
}

test "however a lead moves among one team's stages, it has one turn" (seed: u64) {
  var (rng, world) = seeded_world(seed)
  for edit stage in world.setup.stages { stage.team = "Sales" }
  opened: List<Event> = [Event { at: world.start, action: :enter(StageId(0)) }]
  history = world.history_of(List.filled_by(20, _ => opened + world.any_lead(edit rng)))

  allowed = u32(1 + rng.below(300))
  overall = history.replay(Deadlines { overall: allowed }).misses
  expect history.replay(Deadlines { turns: Map.of_pairs([("Sales", allowed)]) }).misses
    == overall.map(miss => Miss { ..miss, kind: :turn(world.start) })
}

test "team deadlines change nothing else in a report" (seed: u64) {
  var (rng, world) = seeded_world(seed)
  history = world.history_of(world.any_leads(edit rng, 40))
  others = Deadlines { ..world.any_deadlines(edit rng), turns: Map(), totals: Map() }

  var report = history.replay(world.with_team_deadlines(edit rng, others))
  report.misses.retain(miss => miss.kind is :visit(_) | :overall)
  expect report == history.replay(others)
}

test "a longer grace only takes misses out of a report, and none that's later than it" (seed: u64) {
  var (rng, world) = seeded_world(seed)
  history = world.history_of(world.any_leads(edit rng, 40))
  deadlines = world.any_deadlines(edit rng)
  exact = history.replay(Deadlines { ..deadlines, grace: 0 })

  var before = copy exact.misses
  for grace in List.filled_by(6, _ => world.any_grace(edit rng)).sorted() {
    report = history.replay(Deadlines { ..deadlines, grace })
    expect report.misses.filter(miss => miss.minutes_late > grace)
      == exact.misses.filter(miss => miss.minutes_late > grace)
    expect report.misses.all(miss => before.has(miss))
    expect handoff.Report { ..report, misses: exact.misses } == exact
    before = report.misses
  }
}

fn counterpart(misses: [Miss], miss: Miss) -> Miss? {
  misses.first_where(other => is_same_clock(miss, other))
}

test "a comparison is the difference between two replays, which differ only in misses" (seed: u64) {
  var (rng, world) = seeded_world(seed)
  current = world.any_deadlines(edit rng)
  proposed = world.any_deadlines(edit rng)
  lead_count = if rng.chance(0.1) { 1100 } else { rng.below(70) }

  // The empty leads spread a long list over two batches.
  leads =
    List.filled_by(4 * lead_count, i => if i % 4 == 0 { world.any_lead(edit rng) } else { [] })
  history = world.history_of(leads)
  before = history.replay(current)
  after = history.replay(proposed)
  expect handoff.Report { ..before, misses: after.misses } == after

  change = history.compare(current, proposed)
  expect change.added == after.misses.filter(miss => counterpart(before.misses, miss) is none)
  expect change.cleared == before.misses.filter(miss => counterpart(after.misses, miss) is none)

  pairs =
    before.misses.filter_map(miss => counterpart(after.misses, miss).map(other => (miss, other)))
  expect change.reassigned.map(each => (each.current, each.proposed))
    == pairs.filter(((a, b)) => a.team != b.team)

  expect change.teams.map(row => row.team) == Rules.new(world.setup.stages).teams()
  for row in change.teams {
    expect row.current == before.misses.count(miss => miss.team == row.team)
    expect row.proposed == after.misses.count(miss => miss.team == row.team)
  }
}
