// Runs the clocks of 32 leads at a time. lead_clock.stet says what happens in each lane.

import masks { Lane32 }
import ./batch { Batch, Group, each_lane_where, lane_count, load_row, look_up, no_stage }
import ./calendar { Calendar }
import ./deadlines { Deadlines, Miss }
import ./lead_clock { LeadClock, is_move }
import ./rules { Rules, StageId, TeamId, max_stages, no_team }

// No calendar has this many working minutes.
const unlimited = u32.max_value()

internal type ClockTables {
  team_count: Size,
  team: [u8; max_stages] = [no_team; max_stages],
  starts_paused: [u8; max_stages] = [0; max_stages],
  max_pause: [u32; max_stages] = [0; max_stages],
  visit_deadline: [u32; max_stages] = [unlimited; max_stages],
  overall_deadline: u32,
}

internal fn ClockTables.new(rules: Rules, deadlines: Deadlines) -> ClockTables {
  visit_deadlines = deadlines.resolve(rules)
  var tables = ClockTables {
    team_count: rules.team_names.size,
    overall_deadline: deadlines.overall else unlimited,
  }

  for i, stage in rules.stages {
    tables.visit_deadline[i] = visit_deadlines[i] else unlimited
    if stage.team is some(team) { tables.team[i] = u8(team) }
    if stage.pause is some(pause) {
      tables.starts_paused[i] = u8(pause.is_automatic)
      tables.max_pause[i] = pause.max_minutes else unlimited
    }
  }

  tables
}

// A LeadClock for each lane, stored by field so that each field is a vector.
type Lanes {
  stage: [u8; lane_count] = [no_stage; lane_count],
  now: [u32; lane_count] = [0; lane_count],
  held: [u32; lane_count] = [0; lane_count],
  paused: [u32; lane_count] = [0; lane_count],
  is_paused: [Bool; lane_count] = [false; lane_count],
  pause_left: [u32; lane_count] = [0; lane_count],
  visit_held: [u32; lane_count] = [0; lane_count],
  visit_due: [u32; lane_count] = [0; lane_count],
  overall_due: [u32; lane_count] = [0; lane_count],
  overall_stage: [u8; lane_count] = [no_stage; lane_count],
}

inline fn Lanes.get(self, k: Lane32) -> LeadClock {
  LeadClock {
    stage: @stage[k],
    now: @now[k],
    held: @held[k],
    paused: @paused[k],
    is_paused: @is_paused[k],
    pause_left: @pause_left[k],
    visit_held: @visit_held[k],
    visit_due: @visit_due[k],
    overall_due: @overall_due[k],
    overall_stage: @overall_stage[k],
  }
}

inline fn Lanes.set(edit self, k: Lane32, clock: LeadClock) {
  @stage[k] = clock.stage
  @now[k] = clock.now
  @held[k] = clock.held
  @paused[k] = clock.paused
  @is_paused[k] = clock.is_paused
  @pause_left[k] = clock.pause_left
  @visit_held[k] = clock.visit_held
  @visit_due[k] = clock.visit_due
  @overall_due[k] = clock.overall_due
  @overall_stage[k] = clock.overall_stage
}

inline fn Lanes.run_until(
  edit self,
  minutes: [u32; lane_count],
  teams: [u8; lane_count],
  visit_deadlines: [u32; lane_count],
  overall_deadline: u32,
) {
  for k in 0..lane_count {
    is_open = teams[k] != no_team
    @set(k, @get(k).run_until(minutes[k], is_open, visit_deadlines[k], overall_deadline))
  }
}

inline fn Lanes.apply(edit self, tables: ClockTables, codes: [u8; lane_count]) {
  starts_paused = look_up(tables.starts_paused, codes, 0)
  max_pause = look_up(tables.max_pause, codes, 0)
  for k in 0..lane_count {
    @set(k, @get(k).apply(codes[k], starts_paused[k] != 0, max_pause[k]))
  }
}

// `page` is the batch's part of the Timesheet. `misses` is in order of lead, and a lead's visits
// come in order of time, before its overall deadline.
internal data ClockResults { page: List<u32>, misses: List<Miss> }

internal simd fn run_clocks(
  batch: Batch,
  tables: ClockTables,
  calendar: Calendar,
  end_minute: u32,
) -> ClockResults {
  var page = List.filled(batch.lead_count * (tables.team_count + 1), u32(0)), misses = List<Miss>()
  for group in batch.groups {
    var lanes = Lanes {}, by_team = [[u32(0); lane_count]; max_stages], slot = group.first_slot

    // For each lane, the first slot of the row in which its visit began.
    var entry_slots = [u32(0); lane_count]
    for width in group.widths {
      held_before = lanes.held
      deadlines = look_up(tables.visit_deadline, lanes.stage, unlimited)
      teams = look_up(tables.team, lanes.stage, no_team)
      minutes = load_row(batch.minutes, slot, width, end_minute)
      lanes.run_until(minutes, teams, deadlines, tables.overall_deadline)

      // A team's total is part of `held`, so it can't wrap either.
      for team in 0..u8(tables.team_count) {
        for k in 0..lane_count {
          held = lanes.held[k] -% held_before[k]
          by_team[team][k] +%= if teams[k] == team { held } else { 0 }
        }
      }

      // A visit is judged as it ends, when it's known how late it was.
      codes = load_row(batch.codes, slot, width, no_stage)
      each_lane_where(
        k => is_move(lanes.stage[k], codes[k]) & (lanes.visit_held[k] > deadlines[k]),
        k => {
          misses.push(Miss {
            lead: batch.first_lead + group.leads[k],
            kind: :visit(batch.times[entry_slots[k] + k]),
            due: calendar.time_reaching(lanes.visit_due[k]),
            stage: StageId(lanes.stage[k]),
            team: TeamId(teams[k]),
            minutes_late: lanes.visit_held[k] - deadlines[k],
          })
        },
      )

      row_slot = u32(slot)
      for k in 0..lane_count {
        entry_slots[k] = if is_move(lanes.stage[k], codes[k]) { row_slot } else { entry_slots[k] }
      }

      lanes.apply(tables, codes)
      slot += width
    }

    each_lane_where(
      k => lanes.held[k] > tables.overall_deadline,
      k => {
        misses.push(Miss {
          lead: batch.first_lead + group.leads[k],
          kind: :overall,
          due: calendar.time_reaching(lanes.overall_due[k]),
          stage: StageId(lanes.overall_stage[k]),
          team: TeamId(tables.team[lanes.overall_stage[k]]),
          minutes_late: lanes.held[k] - tables.overall_deadline,
        })
      },
    )

    write_lines(edit page, group, by_team[..tables.team_count], lanes.paused)
  }

  misses.sort_by_int(miss => miss.lead)
  ClockResults { page, misses }
}

fn write_lines(
  edit page: [u32],
  group: Group,
  by_team: [[u32; lane_count]],
  paused: [u32; lane_count],
) {
  for k, lead in group.leads {
    start = lead * (by_team.size + 1)
    for team, minutes in by_team { page[start + team] = minutes[k] }
    page[start + by_team.size] = paused[k]
  }
}
