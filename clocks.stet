// Runs the clocks of 32 leads at a time. lead_clock.stet says what happens in each lane.

import masks { Lane32 }
import ./batch { Batch, Group, lane_count, load_row, look_up, no_stage }
import ./lead_clock { LeadClock }
import ./rules { Rules, max_stages, no_team }

// No calendar has this many working minutes.
const unlimited = u32.max_value()

internal type ClockTables {
  team_count: Size,
  team: [u8; max_stages] = [no_team; max_stages],
  starts_paused: [u8; max_stages] = [0; max_stages],
  max_pause: [u32; max_stages] = [0; max_stages],
}

internal fn ClockTables.new(rules: Rules) -> ClockTables {
  var tables = ClockTables { team_count: rules.team_names.size }
  for i, stage in rules.stages {
    if stage.team is some(team) { tables.team[i] = u8(team) }
    if stage.pause is some(pause) {
      tables.starts_paused[i] = u8(pause.is_automatic)
      tables.max_pause[i] = pause.max_minutes else unlimited
    }
  }

  tables
}

// A LeadClock for each lane, stored by field so that each field is a vector.
type Lanes {
  stage: [u8; lane_count] = [no_stage; lane_count],
  now: [u32; lane_count] = [0; lane_count],
  held: [u32; lane_count] = [0; lane_count],
  paused: [u32; lane_count] = [0; lane_count],
  is_paused: [Bool; lane_count] = [false; lane_count],
  pause_left: [u32; lane_count] = [0; lane_count],
}

inline fn Lanes.get(self, k: Lane32) -> LeadClock {
  LeadClock {
    stage: @stage[k],
    now: @now[k],
    held: @held[k],
    paused: @paused[k],
    is_paused: @is_paused[k],
    pause_left: @pause_left[k],
  }
}

inline fn Lanes.set(edit self, k: Lane32, clock: LeadClock) {
  @stage[k] = clock.stage
  @now[k] = clock.now
  @held[k] = clock.held
  @paused[k] = clock.paused
  @is_paused[k] = clock.is_paused
  @pause_left[k] = clock.pause_left
}

inline fn Lanes.run_until(edit self, tables: ClockTables, minutes: [u32; lane_count]) {
  teams = look_up(tables.team, @stage, no_team)
  for k in 0..lane_count { @set(k, @get(k).run_until(minutes[k], teams[k] != no_team)) }
}

inline fn Lanes.apply(edit self, tables: ClockTables, codes: [u8; lane_count]) {
  starts_paused = look_up(tables.starts_paused, codes, 0)
  max_pause = look_up(tables.max_pause, codes, 0)
  for k in 0..lane_count {
    @set(k, @get(k).apply(codes[k], starts_paused[k] != 0, max_pause[k]))
  }
}

// Returns the batch's page of the Timesheet.
internal simd fn run_clocks(batch: Batch, tables: ClockTables, end_minute: u32) -> List<u32> {
  var page = List.filled(batch.lead_count * (tables.team_count + 1), u32(0))
  for group in batch.groups {
    var lanes = Lanes {}, by_team = [[u32(0); lane_count]; max_stages], slot = group.first_slot
    for width in group.widths {
      held_before = lanes.held
      lanes.run_until(tables, load_row(batch.minutes, slot, width, end_minute))

      teams = look_up(tables.team, lanes.stage, no_team)
      for team in 0..u8(tables.team_count) {
        for k in 0..lane_count {
          held = lanes.held[k] - held_before[k]
          by_team[team][k] += if teams[k] == team { held } else { 0 }
        }
      }

      lanes.apply(tables, load_row(batch.codes, slot, width, no_stage))
      slot += width
    }

    write_lines(edit page, group, by_team[..tables.team_count], lanes.paused)
  }

  page
}

fn write_lines(
  edit page: [u32],
  group: Group,
  by_team: [[u32; lane_count]],
  paused: [u32; lane_count],
) {
  for k, lead in group.leads {
    start = lead * (by_team.size + 1)
    for team, minutes in by_team { page[start + team] = minutes[k] }
    page[start + by_team.size] = paused[k]
  }
}
