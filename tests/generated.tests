// Compares the package with the plain replay, on random rules, hours and leads.

import handoff { Deadlines, Event, Miss, PauseRule, Rules, Shift, Stage, Weekday }
import random { Rng }
import ./plain { plain_replay }
import ./worlds { World, any_stage, any_world, seeded_world }

fn expect_plain_answers(edit rng: Rng, world: World, lead_count: Size) {
  leads = world.any_leads(edit rng, lead_count)
  expect_plain_report(edit rng, world, leads)
}

// Tries some deadlines both without the teams' own and with them.
fn expect_plain_report(edit rng: Rng, world: World, leads: [List<Event>]) {
  deadlines = Deadlines { ..world.any_deadlines(edit rng), turns: Map(), totals: Map() }
  for_teams = world.with_team_deadlines(edit rng, deadlines)
  history = world.history_of(leads)
  report = history.replay(deadlines)

  working_minutes = world.working_minutes()
  expected =
    List.filled_by(leads.size, i => plain_replay(world.setup, working_minutes, i, leads[i]))
  expect report.misses == expected.flat_map(lead => lead.misses(world.setup, deadlines))
  expect history.replay(for_teams).misses
    == expected.flat_map(lead => lead.misses(world.setup, for_teams))
  expect report.illegal_jumps == expected.flat_map(lead => lead.illegal_jumps)
  expect report.bounces == expected.flat_map(lead => lead.bounces)
  expect report.refused_pauses == expected.flat_map(lead => lead.refused_pauses)

  teams = Rules.new(world.setup.stages).teams()
  for i, lead in expected {
    expect report.minutes.paused(i) == lead.paused and report.minutes.overall(i) == lead.held.size
    for team in teams {
      expect report.minutes.held(i, team) == lead.held.count(minute => minute.team == team)
    }
  }
}

test "the report matches a plain replay" (seed: u64) {
  var (rng, world) = seeded_world(seed)
  lead_count = rng.below(70)
  expect_plain_answers(edit rng, world, lead_count)
}

test "it matches over ten weeks" (seed: u64) {
  var rng = random.new(seed)
  world = any_world(edit rng, 19h)
  expect_plain_answers(edit rng, world, 3)
}

test "it matches with sixteen teams, at the edges of groups and batches" {
  lead_count = each(0, 1, 15, 16, 17, 31, 32, 33, 1024, 1025, 2100, 4096, 4097)
  var rng = random.new(lead_count), world = any_world(edit rng, 20m)
  names = List.filled_by(16, i => "stage {i}")
  world.setup.stages =
    names.map(name => Stage { ..any_stage(edit rng, 20m, name, names, name), team: name })
  expect_plain_answers(edit rng, world, lead_count)
}

// A large history only shortlists its longer clocks, and replays again for the rest.
test "deadlines on either side of a shortlist's floors match a plain replay" {
  var rng = random.new(each(1, 2)), world = any_world(edit rng, 20m)
  names: List<Text> = ["a", "b", "c"]
  world.setup.stages =
    names.map(name => Stage { name, team: name, pause: PauseRule { max_minutes: 60 } })
  world.setup.shifts = [Shift { days: Weekday.all, start: 0h, end: 24h }]
  world.setup.holidays = []
  world.setup.as_of = world.start + 8h

  // The leads repeat, so that few need the slow replay.
  kinds = List.filled_by(37, _ => world.any_lead(edit rng) + world.any_lead(edit rng))
  history = world.history_of(List.filled_by(2100, i => kinds[i % kinds.size]))
  working_minutes = world.working_minutes()
  plain = List.filled_by(kinds.size, i => plain_replay(world.setup, working_minutes, i, kinds[i]))
  for step in 1..24 {
    for minutes in [u32(step * 20 - 1), u32(step * 20)] {
      for_visits = Deadlines { stages: Map.of(names, name => (name, minutes)) }
      for deadlines in [for_visits, Deadlines { overall: minutes }] {
        by_kind = plain.map(lead => lead.misses(world.setup, deadlines))
        var expected = List<Miss>()
        for lead in 0..2100 {
          for miss in by_kind[lead % kinds.size] { expected.push(Miss { ..miss, lead }) }
        }

        expect history.compare(deadlines, Deadlines {}).cleared == expected
      }
    }
  }
}

test "long leads, which go in smaller batches, match a plain replay" {
  var rng = random.new(3)
  world = any_world(edit rng, 20m)
  leads = List.filled_by(140, _ => world.any_leads(edit rng, 70).flatten())
  expect_plain_report(edit rng, world, leads)
}
