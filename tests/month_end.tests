// Checks a sample of the benchmark's leads, which are enough to be sampled and to fill two batches.

import handoff { Event, History, Miss, StageId, UnknownStage, UnsupportedPeriod }
import random
import time { Date }
import ../bench/month_end/company
import ./plain { Setup, plain_replay }

fn company_leads() -> List<List<Event>> {
  var rng = random.new(1)
  List.filled_by(5000, _ => company.make_lead(edit rng))
}

fn history_of(leads: [List<Event>], as_of: Moment) -> History {
  History.new(company.rules(), company.hours(), leads, as_of)
}

const month_end = Date { year: 2026, month: 11, day: 1 }.start_of_day()

test "recent leads match a plain replay, across a holiday and a change of the clocks" {
  leads = company_leads()
  var deadlines = company.deadlines(() => 70)
  if each(false, true) { company.add_team_deadlines(edit deadlines, () => 40) }
  report = history_of(leads, month_end).replay(deadlines)

  setup = Setup {
    stages: company.stages(),
    zone: company.local_zone(),
    shifts: company.shifts,
    holidays: company.holidays(),
    as_of: month_end,
  }

  from = month_end - 30 * 24h
  working_minutes = setup.working_minutes(from)
  var miss_count = 0
  for i, events in leads {
    if events.any(event => event.at < from) or events.all(event => event.at > month_end) {
      continue
    }

    expected = plain_replay(setup, working_minutes, i, events)
    misses = expected.misses(setup, deadlines)
    expect report.misses.filter(miss => miss.lead == i) == misses
    expect report.bounces.filter(bounce => bounce.lead == i) == expected.bounces
    expect report.illegal_jumps.filter(jump => jump.lead == i) == expected.illegal_jumps
    expect report.minutes.overall(i) == expected.held.size
    expect report.minutes.paused(i) == expected.paused
    miss_count += misses.size
  }

  expect miss_count > 20
}

// A history this small isn't sampled, so its shortlist has every clock.
const unsampled = 1000

test "floors don't change a comparison" {
  leads = company_leads()
  percent = each(20, 70, 100, 150)
  var current = company.deadlines(() => 100), proposed = company.deadlines(() => percent)
  if each(false, true) {
    company.add_team_deadlines(edit current, () => 100)
    company.add_team_deadlines(edit proposed, () => percent)
  }

  whole = history_of(leads, month_end).compare(current, proposed)

  var added = List<Miss>(), cleared = List<Miss>(), reassigned = List<Miss>()
  parts = leads.chunks(unsampled)
    .map(some_leads => history_of(some_leads, month_end).compare(current, proposed))
  for i, change in parts {
    added.append(renumbered(change.added, i * unsampled))
    cleared.append(renumbered(change.cleared, i * unsampled))
    reassigned.append(
      renumbered(change.reassigned.flat_map(pair => [pair.current, pair.proposed]), i * unsampled)
    )
  }

  expect whole.added == added and whole.cleared == cleared
  expect whole.reassigned.flat_map(pair => [pair.current, pair.proposed]) == reassigned
  for team, row in whole.teams {
    expect row.current == parts.sum(change => change.teams[team].current)
    expect row.proposed == parts.sum(change => change.teams[team].proposed)
  }
}

fn renumbered(misses: [Miss], first_lead: Int) -> List<Miss> {
  misses.map(miss => Miss { ..miss, lead: first_lead + miss.lead })
}

test "one bad event among many is refused, and an unknown stage is reported first" {
  var leads = company_leads()
  ancient = Moment.epoch() - 2000 * 8766h
  leads[each(0, 1, 4500)].push(Event { at: ancient, action: :pause })
  expect history_of(leads, month_end) fails UnsupportedPeriod {
    earliest: ancient,
    as_of: month_end,
  }

  leads[4501].push(Event { at: month_end + 10_000h, action: :enter(StageId(12)) })
  expect history_of(leads, month_end) fails UnknownStage { lead: 4501 }
}

test "an unknown stage is refused, even in an event that the sample and the cut-off leave out" {
  var leads = company_leads()
  leads[1].push(Event { at: month_end + 10_000h, action: :enter(StageId(12)) })
  expect history_of(leads, month_end) fails UnknownStage { lead: 1 }
}
