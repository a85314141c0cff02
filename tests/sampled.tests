// Compares random histories that are large enough to be sampled with the plain replay. Such a
// history has a guessed calendar, several batches, and floors under its shortlists.

import handoff {
  Bounce, Deadlines, Event, IllegalJump, Miss, RefusedPause, Report, Rules, TeamChange,
}
import random { Rng }
import ./plain { PlainLead, is_same_clock, plain_replay }
import ./worlds { World, any_world }

// The leads are drawn from a few kinds, so that few need the slow replay.
data Crowd { world: World, kinds: List<PlainLead>, kind_of: List<Int>, leads: List<List<Event>> }

fn any_crowd(edit rng: Rng) -> Crowd {
  world = any_world(edit rng, 20m)
  events = world.any_leads(edit rng, 40)
  working_minutes = world.working_minutes()
  kinds = events.map(lead => plain_replay(world.setup, working_minutes, 0, lead))

  // The later kinds are so rare that the sample may have none.
  kind_of = List.filled_by(rng.between(2048, 5000), _ => {
    min(rng.below(kinds.size), min(rng.below(kinds.size), rng.below(kinds.size)))
  })

  // This event changes nothing, but it's before the calendar that the sample suggests.
  var leads = kind_of.map(kind => events[kind])
  if rng.chance(0.2) {
    leads[rng.below(kind_of.size)].push(Event { at: world.start - 2400h, action: :resume })
  }

  Crowd { world, kinds, kind_of, leads }
}

// A floor is some clock's length, so these are often on one, or a minute to either side. Half the
// time they're all long, since one deadline under its floor sets the whole shortlist aside.
fn Crowd.any_deadlines(self, edit rng: Rng) -> Deadlines {
  percent = if rng.chance(0.5) { 80 } else { 0 }
  leads = @kind_of[..100]
  var deadlines = Deadlines {
    overall: near_one(edit rng, leads.map(kind => @kinds[kind].held.size), percent / 2),
    grace: @world.any_grace(edit rng),
  }

  visits = @kinds.map(lead => lead.visits().map(visit => (Int(visit[0].stage), visit.size)))
  seen = leads.flat_map(kind => visits[kind])
  for i, stage in @world.setup.stages {
    lengths = seen.filter(visit => visit.0 == i).map(visit => visit.1)
    if rng.chance(0.5) and near_one(edit rng, lengths, percent) is some(minutes) {
      deadlines.stages[stage.name] = minutes
    }
  }

  if rng.chance(0.5) { deadlines } else { @world.with_team_deadlines(edit rng, deadlines) }
}

// Picks a deadline within a minute of a length, which isn't among the shortest `percent`.
fn near_one(edit rng: Rng, lengths: [Int], percent: Int) -> u32? {
  sorted = lengths.filter(length => length > 0).sorted()
  length = try rng.choice(sorted[sorted.size * percent / 100..])
  u32(max(1, length + rng.between(-1, 1)))
}

// Lists what's true of each kind, for every lead of that kind.
fn Crowd.spread(self, by_kind: [List<Miss>]) -> List<Miss> {
  var misses = List<Miss>()
  for lead, kind in @kind_of {
    for miss in by_kind[kind] { misses.push(Miss { ..miss, lead }) }
  }

  misses
}

// Lists the misses under `deadlines` that pass a test, which is given the same deadline's miss
// under `others`, if there is one.
fn Crowd.misses_where(
  self,
  deadlines: Deadlines,
  others: Deadlines,
  is_wanted: fn(Miss, Miss?) -> Bool,
) -> List<Miss> {
  @spread(@kinds.map(lead => {
    other_misses = lead.misses(@world.setup, others)
    lead.misses(@world.setup, deadlines).filter(miss => {
      is_wanted(miss, other_misses.first_where(other => is_same_clock(miss, other)))
    })
  }))
}

fn Crowd.misses(self, deadlines: Deadlines) -> List<Miss> {
  @spread(@kinds.map(lead => lead.misses(@world.setup, deadlines)))
}

test "a sampled history's report matches a plain replay" (seed: u64) {
  var rng = random.new(seed)
  crowd = any_crowd(edit rng)
  deadlines = crowd.any_deadlines(edit rng)
  report = crowd.world.history_of(crowd.leads).replay(deadlines)
  expect report.misses == crowd.misses(deadlines)

  teams = Rules.new(crowd.world.setup.stages).teams()
  held = crowd.kinds.map(lead => teams.map(team => lead.held.count(each => each.team == team)))
  var expected = Report { ..report, illegal_jumps: [], bounces: [], refused_pauses: [] }
  var bounced = List<Int>()
  for lead, kind in crowd.kind_of {
    plain = crowd.kinds[kind]
    expect report.minutes.paused(lead) == plain.paused
    expect teams.all(team => report.minutes.held(lead, team) == held[kind][Int(team)])

    for jump in plain.illegal_jumps { expected.illegal_jumps.push(IllegalJump { ..jump, lead }) }
    for bounce in plain.bounces { expected.bounces.push(Bounce { ..bounce, lead }) }
    for pause in plain.refused_pauses {
      expected.refused_pauses.push(RefusedPause { ..pause, lead })
    }

    if not plain.bounces.is_empty() { bounced.push(lead) }
  }

  expect report == expected and report.bounced_leads() == bounced
}

test "a sampled history serves the strictest team deadlines" {
  var rng = random.new(each(1, 2, 3))
  crowd = any_crowd(edit rng)
  one_minute =
    Map.of(crowd.world.setup.stages.filter_map(stage => stage.team), name => (name, u32(1)))
  deadlines = Deadlines { turns: one_minute, totals: one_minute }
  expected = crowd.misses(deadlines)
  expect not expected.is_empty()
  expect crowd.world.history_of(crowd.leads).replay(deadlines).misses == expected
}

fn is_only_here(_miss: Miss, other: Miss?) -> Bool { other is none }

fn changes_team(miss: Miss, other: Miss?) -> Bool { other is some(same) and same.team != miss.team }

test "a sampled history's comparison is the difference between two plain replays" (seed: u64) {
  var rng = random.new(seed)
  crowd = any_crowd(edit rng)
  current = crowd.any_deadlines(edit rng)
  proposed = crowd.any_deadlines(edit rng)
  change = crowd.world.history_of(crowd.leads).compare(current, proposed)

  expect change.added == crowd.misses_where(proposed, current, is_only_here)
  expect change.cleared == crowd.misses_where(current, proposed, is_only_here)
  expect change.reassigned.map(pair => pair.current)
    == crowd.misses_where(current, proposed, changes_team)
  expect change.reassigned.map(pair => pair.proposed)
    == crowd.misses_where(proposed, current, changes_team)

  before = crowd.misses(current)
  after = crowd.misses(proposed)
  expect change.teams == Rules.new(crowd.world.setup.stages).teams().map(team => TeamChange {
    team,
    current: before.count(miss => miss.team == team),
    proposed: after.count(miss => miss.team == team),
  })
}
