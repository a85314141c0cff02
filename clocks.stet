// Runs the clocks of 16 leads at a time. lead_clock.stet says what happens in each lane.

import masks { Lane16 }
import cpu/simd512
import ./batch { Batch, lane_count, load_row, look_up, no_stage, pause_code }
import ./deadlines { Limits, unlimited }
import ./lead_clock { LeadClock, is_move }
import ./rules { Rules, StageId, TeamCount, TeamId, max_stages, no_team }

internal data ClockTables {
  team_count: TeamCount,
  end_minute: u32,
  team: [u8; max_stages] = [no_team; max_stages],
  starts_paused: [u8; max_stages] = [0; max_stages],
  max_pause: [u32; max_stages] = [0; max_stages],
}

internal fn ClockTables.new(rules: Rules, end_minute: u32) -> ClockTables {
  var tables = ClockTables { team_count: rules.team_names.size, end_minute }
  for i, stage in rules.stages {
    if stage.team is some(team) { tables.team[i] = u8(team) }
    if stage.pause is some(pause) {
      tables.starts_paused[i] = u8(pause.is_automatic)
      tables.max_pause[i] = pause.max_minutes else unlimited
    }
  }

  tables
}

// The stage has to be an open one.
internal inline fn ClockTables.holder(self, stage: StageId) -> TeamId { TeamId(@team[Int(stage)]) }

// A LeadClock for each lane, stored by field so that each field is a vector.
type Lanes {
  stage: [u8; lane_count] = [no_stage; lane_count],
  now: [u32; lane_count],
  held: [u32; lane_count] = [0; lane_count],
  paused: [u32; lane_count] = [0; lane_count],
  is_paused: [Bool; lane_count] = [false; lane_count],
  pause_left: [u32; lane_count] = [0; lane_count],
  visit_held: [u32; lane_count] = [0; lane_count],
}

inline fn Lanes.get(self, k: Lane16) -> LeadClock {
  LeadClock {
    stage: @stage[k],
    now: @now[k],
    held: @held[k],
    paused: @paused[k],
    is_paused: @is_paused[k],
    pause_left: @pause_left[k],
    visit_held: @visit_held[k],
  }
}

inline fn Lanes.set(edit self, k: Lane16, clock: LeadClock) {
  @stage[k] = clock.stage
  @now[k] = clock.now
  @held[k] = clock.held
  @paused[k] = clock.paused
  @is_paused[k] = clock.is_paused
  @pause_left[k] = clock.pause_left
  @visit_held[k] = clock.visit_held
}

inline fn Lanes.run_until(edit self, minutes: [u32; lane_count], teams: [u8; lane_count]) {
  for k in 0..lane_count { @set(k, @get(k).run_until(minutes[k], teams[k] != no_team)) }
}

inline fn Lanes.apply(edit self, tables: ClockTables, codes: [u8; lane_count]) {
  starts_paused = look_up(tables.starts_paused, codes, 0)
  max_pause = look_up(tables.max_pause, codes, 0)
  for k in 0..lane_count {
    @set(k, @get(k).apply(codes[k], starts_paused[k] != 0, max_pause[k]))
  }
}

// These bits mark the slots that belong on the shortlist, for a visit's clock or the overall one.
internal const visit_mark: u8 = 1
internal const stint_mark: u8 = 2

// This one says that the next event is a pause.
internal const pause_mark: u8 = 16

// For each slot, how its lead's clocks stood when the next event came.
internal data Trace {
  marks: List<u8>,
  lead: List<u16>,
  stage: List<u8>,
  now: List<u32>,
  held: List<u32>,
  visit_held: List<u32>,
  // The slot of the event that began the visit.
  entry_slot: List<u32>,
  // This has an item for each lead, and not for each slot.
  outcomes: List<Outcome>,
}

// The team of `last_stage` held every minute of the overall clock after `last_handoff`.
internal data Outcome {
  held: u32 = 0,
  last_handoff: u32 = 0,
  last_stage: u8 = 0,
  visit_marks: u32 = 0,
  stint_marks: u32 = 0,
}

fn Trace.new(slot_count: Size, lead_count: Size) -> Trace {
  Trace {
    marks: List.filled(slot_count.round_up(64), 0),
    lead: List.filled(slot_count, 0),
    stage: List.filled(slot_count, 0),
    now: List.filled(slot_count, 0),
    held: List.filled(slot_count, 0),
    visit_held: List.filled(slot_count, 0),
    entry_slot: List.filled(slot_count, 0),
    outcomes: List.filled(lead_count, Outcome {}),
  }
}

// The lanes past the row's width land in later slots, which later rows overwrite.
inline fn store_row<T: Plain>(edit column: [T], slot: Size, row: [T; lane_count]) {
  edit stored = column[slot..slot + lane_count]
  for k in 0..lane_count { stored[k] = row[k] }
}

// `page` is the batch's part of the Timesheet.
internal simd fn run_clocks(
  batch: Batch,
  tables: ClockTables,
  floors: Limits,
  edit page: [u32],
) -> Trace {
  simd512.enable()
  var trace = Trace.new(batch.codes.size, batch.lead_count)
  var by_team = [[u32(0); lane_count]; max_stages + 1]
  for group in batch.groups {
    var slot = group.first_slot, leads = [u16(0); lane_count]
    leads[..group.leads.size].copy_from(group.leads)
    for team in 0..tables.team_count { by_team[team] = [0; lane_count] }

    var codes = load_row(batch.codes, slot, group.widths[0], no_stage)
    var lanes = Lanes { now: load_row(batch.minutes, slot, group.widths[0], tables.end_minute) }
    var last_stages = [no_stage; lane_count], last_handoffs = [u32(0); lane_count]
    var visit_marks = [u32(0); lane_count], stint_marks = [u32(0); lane_count]
    var entry_slots = [u32(0); lane_count]
    for row in 1..group.widths.size {
      row_slot = u32(slot)
      for k in 0..lane_count {
        entry_slots[k] = if is_move(lanes.stage[k], codes[k]) {
          row_slot +% u32(k)
        } else {
          entry_slots[k]
        }
      }

      lanes.apply(tables, codes)

      next_slot = slot + group.widths[row - 1]
      codes = load_row(batch.codes, next_slot, group.widths[row], no_stage)
      held_before = lanes.held
      teams = look_up(tables.team, lanes.stage, no_team)
      lanes.run_until(
        load_row(batch.minutes, next_slot, group.widths[row], tables.end_minute),
        teams,
      )

      // A team's total is part of `held`, so it can't wrap either.
      for team in 0..u8(tables.team_count) {
        for k in 0..lane_count {
          held = lanes.held[k] -% held_before[k]
          by_team[team][k] +%= if teams[k] == team { held } else { 0 }
        }
      }

      last_teams = look_up(tables.team, last_stages, no_team)
      visit_floors = look_up(floors.visit, lanes.stage, unlimited)
      var marks = [u8(0); lane_count]
      for k in 0..lane_count {
        was_held = lanes.held[k] != held_before[k]
        last_handoffs[k] = if was_held & (teams[k] != last_teams[k]) {
          held_before[k]
        } else {
          last_handoffs[k]
        }

        last_stages[k] = if was_held { lanes.stage[k] } else { last_stages[k] }

        stops = is_move(lanes.stage[k], codes[k]) | (codes[k] == pause_code)
        is_visit = stops & (lanes.visit_held[k] >= visit_floors[k])
        is_stint = was_held & (lanes.held[k] >= floors.overall)
        visit_marks[k] +%= u32(is_visit)
        stint_marks[k] +%= u32(is_stint)
        marks[k] = (if is_visit { visit_mark } else { 0 })
          | (if is_stint { stint_mark } else { 0 })
          | (if codes[k] == pause_code { pause_mark } else { 0 })
      }

      store_row(edit trace.marks, slot, marks)
      store_row(edit trace.lead, slot, leads)
      store_row(edit trace.stage, slot, lanes.stage)
      store_row(edit trace.now, slot, lanes.now)
      store_row(edit trace.held, slot, lanes.held)
      store_row(edit trace.visit_held, slot, lanes.visit_held)
      store_row(edit trace.entry_slot, slot, entry_slots)
      slot = next_slot
    }

    by_team[tables.team_count] = lanes.paused
    line_size = tables.team_count + 1
    held = lanes.held
    for k, lead in group.leads {
      edit line = page.chunk(lead, line_size)
      for column in 0..line_size { line[column] = by_team[column][k] }

      trace.outcomes[lead] = Outcome {
        held: held[k],
        last_handoff: last_handoffs[k],
        last_stage: last_stages[k],
        visit_marks: visit_marks[k],
        stint_marks: stint_marks[k],
      }
    }
  }

  trace
}
