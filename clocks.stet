// Runs the clocks of 16 leads at a time, and traces their visits and overall clocks. lanes.stet
// takes them through the rows, and lead_clock.stet says what happens in each lane.

part lanes, team_clocks, proofs/clocks, proofs/team_clocks

import masks { Lane16 }
import ./batch {
  Batch, Group, all_groups_are_all_leads, are_rows, lane_count, next_group_is_new, no_stage,
  pause_code, row_start,
}
import ./rows { Rows, lane_has_its_lead, scratch_size, store_row }
import ./deadlines { DeadlineKind, Limits, TeamLimits, unlimited }
import ./floors { Floors }
import ./lead_clock { LeadClock, is_move }
import ./model { HeldMinute, Lead, Standing, TeamClock, team_of }
import ./replay { Setting, is_packed, lanes_of, plain_leads }
import ./rules { ResolvedStage, Rules, StageId, TeamCount, TeamId, max_stages, no_team }
import ./shortlist { are_lanes }
import ./timesheet { line_size, line_start, start_of_line }

internal data ClockTables {
  team_count: TeamCount,
  end_minute: u32,
  team: [u8; max_stages] = [no_team; max_stages],
  starts_paused: [u32; max_stages] = [0; max_stages],
  max_pause: [u32; max_stages] = [0; max_stages],
}

internal spec fn ClockTables.is_sound(self) -> Bool {
  every stage in 0..max_stages { @team[stage] < @team_count or @team[stage] == no_team }
}

// Each stage has the team and the pause rule that the rules give it, and no other is open.
internal spec fn ClockTables.follow(self, rules: Rules) -> Bool {
  @team_count == rules.team_names.size
    and (every i, stage in rules.stages { @has_stage(i, stage) })
    and every i in rules.stages.size..max_stages { @team[i] == no_team }
}

spec fn ClockTables.has_stage(self, i: Int, stage: ResolvedStage) -> Bool {
  0 <= i < max_stages
    and @team[i] == (if stage.team is some(team) { Int(team) } else { no_team })
    and (@starts_paused[i] != 0) == (stage.pause is some(rule) and rule.is_automatic)
    and @max_pause[i] == if stage.pause is some(rule) { rule.max_minutes else unlimited } else { 0 }
}

internal fn ClockTables.new(rules: Rules, end_minute: u32) -> ClockTables {
  claim result.follow(rules) and result.end_minute == end_minute and result.is_sound()

  var tables = ClockTables { team_count: rules.team_names.size, end_minute }
  for i, stage in rules.stages {
    if stage.team is some(team) { tables.team[i] = u8(team) }
    if stage.pause is some(pause) {
      tables.starts_paused[i] = u8(pause.is_automatic)
      tables.max_pause[i] = pause.max_minutes else unlimited
    }
  }

  tables
}

internal inline fn ClockTables.is_open(self, stage: Int) -> Bool { @team[stage] != no_team }

// The stage has to be an open one.
internal inline fn ClockTables.holder(self, stage: StageId) -> TeamId { TeamId(@team[Int(stage)]) }

// A slot's marks have its stage, whether the next event is a pause, and whether the slot belongs on
// the shortlist for a visit's clock or for the overall one.
internal const stage_bits: u8 = 15
internal const pause_mark: u8 = 16
internal const visit_mark: u8 = 32
internal const stint_mark: u8 = 64

// What a shortlist needs to know about each lane's overall clock.
internal data OverallNotes {
  // `last_team` held every minute of it after `last_handoff`.
  last_handoff: Row = zeros,
  last_team: Row = zeros,
  stint_count: Row = zeros,
}

// What one group's clocks did. Like its Rows, it's reused for the next group.
internal data Trace {
  // For each slot, how its lead's clocks stood when the next event came.
  marks: List<u8>,
  lane: List<u8>,
  now: List<u32>,
  held: List<u32>,
  visit_held: List<u32>,
  // The slot of the event that began the visit.
  entry_slot: List<u32>,
  // The rest say how each lane ended. These are each team's minutes, and then the paused ones.
  minutes: [Row; max_stages + 1] = [zeros; max_stages + 1],
  total_held: Row = zeros,
  overall: OverallNotes = OverallNotes {},
}
  where lane.size == marks.size
    and now.size == marks.size
    and held.size == marks.size
    and visit_held.size == marks.size
    and entry_slot.size == marks.size

internal fn Trace.new(size: Size) -> Trace {
  bytes = List.filled(size, u8(0))
  counts = List.filled(size, u32(0))
  Trace {
    marks: bytes,
    lane: bytes,
    now: counts,
    held: counts,
    visit_held: counts,
    entry_slot: counts,
  }
}

const lane_numbers: [u8; lane_count] = [0, 1, 2, 3, 4, 5, 6, 7, 8, 9, 10, 11, 12, 13, 14, 15]

internal simd fn Trace.run_clocks(
  edit self,
  widths: [u8],
  rows: Rows,
  tables: ClockTables,
  floors: Floors,
  leads: ProofOnly<List<Lead>>,
) {
  spec last = widths.size - 1
  proved require are_rows_of(widths, rows, tables, leads) and floors.are_positive()

  // At every event, and at the end, each lane stands as a plain replay of its lead does.
  claim @records_rows(widths, leads, floors, last)
  claim every k, lead in leads {
    @has_minutes(k, lead) and @has_overall(k, lead, last, floors)
  }

  for team in 0..tables.team_count { @minutes[team] = zeros }

  var walk = Walk.new(widths, rows, tables, leads), entry_slots = zeros, overall = OverallNotes {}
  for row in 1..widths.size {
    // Each lane stands as its lead's plain replay does, which all the other facts rest on.
    invariant walk.is_at(row - 1, widths, tables, leads)

    invariant @records_rows(widths, leads, floors, row - 1)
    invariant every k, lead in leads { overall.follow(k, lead, row - 1, floors) }

    // Each team's total is the plain replay's so far.
    invariant every k, lead in leads {
      every team in 0..tables.team_count {
        @minutes[team][k] == lead.at(row - 1).held_by(tables, team)
      }
    }

    slot = walk.slot
    slots = slots_of_row(slot)
    entry_slots = row_of(k => if is_move(walk.lanes.stage[k], walk.codes[k]) {
      slots[k]
    } else {
      entry_slots[k]
    })

    held_before = walk.lanes.held
    wait = walk.advance_to(row, widths, rows, tables, leads)

    // The invariant shows that a team's total is part of the overall clock, so it can't wrap.
    add_minutes(edit @minutes, tables.team_count, wait.teams, wait.held)
    prove every k, lead in leads {
      every team in 0..tables.team_count { @minutes[team][k] == lead.at(row).held_by(tables, team) }
    } by {
      model.step_goes_to_its_team(lead, row - 1, team)
    }

    overall.add(held_before, walk.lanes.held, wait.teams, floors.overall)
    prove every k, lead in leads { overall.follow(k, lead, row, floors) } by {
      model.step_at_once(lead, row - 1)
    }

    marks = walk.lanes.marks(held_before, walk.codes, floors)
    prove every k, lead in leads { are_marks_of(marks[k], lead, row - 1, floors) } by {
      marks_are_deserved(walk.lanes.get(k), held_before[k], walk.codes[k], lead, row - 1, floors)
    }

    @store(slot, walk.lanes, marks, entry_slots)
  }

  @minutes[tables.team_count] = walk.lanes.paused
  @total_held = walk.lanes.held
  @overall = overall
  prove every k, lead in leads {
    @has_minutes(k, lead) and @has_overall(k, lead, last, floors)
  } by {
    model.nothing_follows_the_end(lead, last)
  }
}

inline fn add_minutes(
  edit minutes: [Row; max_stages + 1],
  team_count: TeamCount,
  teams: Row,
  gained: Row,
) {
  claim every team in 0..team_count {
    every k in 0..lane_count {
      minutes[team][k] == (old minutes)[team][k] +% if teams[k] == team { gained[k] } else { 0 }
    }
  }

  for team in 0..u32(team_count) {
    for k in 0..lane_count {
      minutes[team][k] +%= if teams[k] == team { gained[k] } else { 0 }
    }
  }
}

inline fn OverallNotes.add(edit self, held_before: Row, held: Row, teams: Row, floor: u32) {
  claim every k in 0..lane_count {
    was_held = held[k] != held_before[k]
    is_handoff = was_held and teams[k] != (old @last_team)[k]
    @last_handoff[k] == (if is_handoff { held_before[k] } else { (old @last_handoff)[k] })
      and @last_team[k] == (if was_held { teams[k] } else { (old @last_team)[k] })
      and @stint_count[k] == (old @stint_count)[k] +% u32(was_held and held[k] >= floor)
  }

  for k in 0..lane_count {
    was_held = held[k] != held_before[k]
    is_handoff = was_held & (teams[k] != @last_team[k])
    @last_handoff[k] = if is_handoff { held_before[k] } else { @last_handoff[k] }
    @last_team[k] = if was_held { teams[k] } else { @last_team[k] }
    @stint_count[k] +%= if was_held & (held[k] >= floor) { 1 } else { 0 }
  }
}

inline fn Lanes.marks(self, held_before: Row, next_codes: Row, floors: Floors) -> [u8; lane_count] {
  claim every k in 0..lane_count {
    result[k] == u8.wrap(
      marks_of(
        @get(k),
        held_before[k],
        next_codes[k],
        floors.visit[@stage[k] % max_stages],
        floors.overall,
      )
    )
  }

  visit_floors = look_up_wrapped(floors.visit, @stage)
  marks =
    row_of(k => marks_of(@get(k), held_before[k], next_codes[k], visit_floors[k], floors.overall))
  var bytes = [u8(0); lane_count]
  for k in 0..lane_count { bytes[k] = u8.wrap(marks[k]) }
  bytes
}

inline fn marks_of(
  clock: LeadClock,
  held_before: u32,
  next_code: u32,
  visit_floor: u32,
  overall_floor: u32,
) -> u32 {
  pauses = next_code == pause_code
  stops = is_move(clock.stage, next_code) | pauses
  is_visit = stops & (clock.visit_held >= visit_floor)
  is_stint = (clock.held != held_before) & (clock.held >= overall_floor)
  clock.stage
    | (if pauses { u32(pause_mark) } else { 0 })
    | (if is_visit { u32(visit_mark) } else { 0 })
    | (if is_stint { u32(stint_mark) } else { 0 })
}

inline fn Trace.store(
  edit self,
  slot: Size,
  lanes: Lanes,
  marks: [u8; lane_count],
  entry_slots: Row,
) {
  claim slot + lane_count <= @marks.size and @marks.size == old @marks.size
  claim every earlier in 0..slot { @entry(earlier) == (old self).entry(earlier) }
  claim every k in 0..lane_count {
    @entry(slot + k) == Entry {
      marks: marks[k],
      lane: k,
      now: lanes.now[k],
      held: lanes.held[k],
      visit_held: lanes.visit_held[k],
    }
  }

  store_row(edit @marks, slot, marks)
  store_row(edit @lane, slot, lane_numbers)
  store_row(edit @now, slot, lanes.now)
  store_row(edit @held, slot, lanes.held)
  store_row(edit @visit_held, slot, lanes.visit_held)
  store_row(edit @entry_slot, slot, entry_slots)
}

// `page` is the batch's part of the Timesheet.
internal fn Trace.write_lines(self, edit page: [u32], leads: [u16], team_count: TeamCount) {
  require leads.size <= lane_count
  proved require every j in 0..leads.size {
    every i in 0..j { leads[i] != leads[j] }
  }

  claim every k, lead in leads { @is_line(page, lead, k, team_count) }
  claim every other: u16 {
    leads.has(other) or keeps_line(old page, page, other, team_count)
  }

  for k, lead in leads { @write_line(edit page, lead, k, team_count) }
}

inline fn Trace.write_line(self, edit page: [u32], lead: u16, k: Lane16, team_count: TeamCount) {
  claim @is_line(page, lead, k, team_count)
  claim every other: u16 {
    other == lead or keeps_line(old page, page, other, team_count)
  }

  start = line_start(lead, team_count)
  edit line = page[start..start + line_size(team_count)]
  for column in 0..line_size(team_count) { line[column] = @minutes[column][k] }
}
