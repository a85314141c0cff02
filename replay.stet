// Takes a batch through the lanes. Each group goes through every step before the next is touched,
// so that it stays in a core's nearest cache, and memory for the next can arrive meanwhile.

part proofs/replay

import ./batch {
  Batch, Event, Group, Period, all_groups_are_all_leads, can_pack, group_stays_packed, lane_count,
  next_group_is_new, prefetch_events, trim_late,
}
import ./rows { Rows, scratch_size }
import ./calendar { Calendar, WorkingHours }
import ./clocks { ClockTables, Trace }
import ./model { Lead }
import ./moves { Findings, MoveTables }
import ./rules { Rules }
import ./shortlist { Draft, Scales, Shortlist }
import ./timesheet { has_line, start_of_line }

// What all of a history's batches are replayed by.
internal type Setting {
  internal readonly period: Period,
  internal readonly calendar: Calendar,
  internal readonly stage_count: Size,
  internal readonly clocks: ClockTables,
  internal readonly moves: MoveTables,
}
  // The calendar covers the period, and the clocks stop at its end.
  claim @period.fits(@calendar.start.micros())
    and @calendar.covers(@calendar.minute_of(@period.as_of))
  claim @clocks.end_minute == @calendar.worked_by(@calendar.minute_of(@period.as_of))
  claim @clocks.is_sound()

internal fn Setting.new(rules: Rules, hours: WorkingHours, period: Period) -> Setting {
  claim result.period == period and result.clocks.follow(rules)
  claim result.stage_count == rules.stages.size

  calendar = Calendar.new(hours, period.first, period.as_of)
  clocks = ClockTables.new(rules, calendar.minutes_at(period.as_of))
  Setting { period, calendar, stage_count: rules.stages.size, clocks, moves: MoveTables.new(rules) }
}

internal data Replayed { batch: Batch, shortlist: Shortlist, findings: Findings }

// `page` is the leads' part of the Timesheet. Returns none if an event is before the period, or
// enters an unknown stage.
internal fn pack_and_replay(
  leads: [List<Event>],
  first_lead: Size,
  setting: Setting,
  scales: Scales,
  edit page: [u32],
) -> Replayed? {
  proved require scales.fit(setting.clocks)
  proved require page.size == start_of_line(leads.size, setting.clocks.team_count)
  proved require every minutes in page { minutes == 0 }
  claim (result is not none) == every events in leads { setting.accepts(events) }
  claim if result is some(replayed) {
    is_packed(replayed.batch, setting)
      and is_shortlist_of(replayed.shortlist, replayed.batch, setting, scales)
  }

  claim if result is some(replayed) {
    replayed.batch.first_lead == first_lead
      and replayed.batch.lead_count == leads.size
      and every i, events in leads {
        identical(plain_lead(replayed.batch, i, setting), Lead.of(events, setting))
          and is_counted(page, replayed.batch, i, setting)
      }
  }

  trimmed = List.filled_by(leads.size, i => {
    if leads.get(i + 16) is some(upcoming) { prefetch_events(upcoming) }
    trim_late(leads[i], setting.stage_count, setting.period.as_of)
  })

  prove every i, events in leads { setting.accepts(trimmed[i]) == setting.accepts(events) }
  var batch = Batch.lay_out(trimmed, first_lead, setting.calendar.start)
  prove every i, events in leads {
    identical(plain_lead(batch, i, setting), Lead.of(events, setting))
  } by {
    prove trimmed[i] == events[..trimmed[i].size]
    model.late_events_are_ignored(events, trimmed[i].size, setting)
  }

  proof all_groups_are_all_leads(batch)
  var work = Workspace.new(batch, setting, scales), findings = Findings {}
  for position in 0..batch.groups.size {
    invariant every i in 0..position {
      batch.has_packed(batch.groups[i], batch.leads, setting.period)
    }

    invariant every i in 0..leads.size {
      not batch.is_done(i, position) or setting.accepts(leads[i])
    }

    invariant every i in 0..leads.size {
      not batch.is_done(i, position) or is_counted(page, batch, i, setting)
    }

    invariant work.has_drafted(batch, position, setting, scales)

    spec before = batch
    if not batch.pack_group(position, trimmed, setting.stage_count, setting.period) { return none }
    prove every i in 0..position {
      batch.has_packed(batch.groups[i], batch.leads, setting.period)
    } by {
      group_stays_packed(before, batch, batch.groups[i], setting.period)
    }

    group = batch.groups[position]
    work.run_clocks(batch, position, setting, scales)
    work.trace.write_lines(
      edit page,
      group.leads[..batch.widths[group.first_row]],
      setting.clocks.team_count,
    )
    proof next_group_is_new(batch, position)
    prove every i in 0..leads.size {
      not batch.is_done(i, position + 1) or is_counted(page, batch, i, setting)
    }

    findings.check_moves(batch, group, work.rows, setting.moves)
  }

  proof all_groups_are_all_leads(batch)
  Replayed {
    shortlist: (take work.draft).finish(batch, scales),
    findings: findings.sorted(leads.size),
    batch,
  }
}

// Runs a packed batch's clocks again, for a shortlist with other floors.
internal fn replay_again(batch: Batch, setting: Setting, scales: Scales) -> Shortlist {
  proved require is_packed(batch, setting) and scales.fit(setting.clocks)
  claim is_shortlist_of(result, batch, setting, scales)

  var work = Workspace.new(batch, setting, scales)
  for position in 0..batch.groups.size { work.run_clocks(batch, position, setting, scales) }

  (take work.draft).finish(batch, scales)
}

type Workspace { rows: Rows, trace: Trace, draft: Draft }

// The draft has the long clocks of the first `group_count` groups.
spec fn Workspace.has_drafted(
  self,
  batch: Batch,
  group_count: Int,
  setting: Setting,
  scales: Scales,
) -> Bool {
  @draft.is_of(plain_leads(batch, setting), scales.floors) and every lead in 0..batch.lead_count {
    if batch.is_done(lead, group_count) { @draft.lists(lead) }
  }
}

fn Workspace.new(batch: Batch, setting: Setting, scales: Scales) -> Workspace {
  proved require batch.is_laid_out(batch.leads)
  claim result.has_drafted(batch, 0, setting, scales)

  size = scratch_size(batch)
  draft = Draft.new(batch, proof_only(plain_leads(batch, setting)), proof_only(scales.floors))
  Workspace { rows: Rows.new(size), trace: Trace.new(size), draft }
}

inline fn Workspace.run_clocks(
  edit self,
  batch: Batch,
  position: Size,
  setting: Setting,
  scales: Scales,
) {
  require position < batch.groups.size
  spec leads = lanes_of(batch, batch.groups[position], setting)
  proved require batch.start == setting.calendar.start and batch.is_laid_out(batch.leads)
  proved require batch.has_packed(batch.groups[position], batch.leads, setting.period)
  proved require @has_drafted(batch, position, setting, scales)
  claim @has_drafted(batch, position + 1, setting, scales)
  claim every k, lead in leads { lead.is_in_order() and @trace.has_minutes(k, lead) }

  group = batch.groups[position]
  @rows.unpack(batch, group, setting.calendar)
  prove every k, lead in leads { @rows.has_lead(group.rows_in(batch.widths), k, lead) } by {
    rows.lane_has_its_lead(@rows, batch, group, batch.leads, setting, k)
  }

  @trace.run_clocks(batch.widths_of(group), @rows, setting.clocks, scales.floors, proof_only(leads))
  proof clocks.read_by_slot(@trace, @rows, group.rows_in(batch.widths), leads, scales.floors)
  proof next_group_is_new(batch, position)
  @draft.add(batch, group, @trace, proof_only(leads))
}
