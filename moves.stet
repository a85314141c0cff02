// Finds illegal jumps, bounces and refused pauses, for 16 leads at a time. None of these depends on
// the clock, so a lane's whole state is four bytes, and each rule is a lookup in a table of bytes.

import masks { Lane16 }
import ./batch { Batch, Group, lane_count, no_stage, pause_code }
import ./rows { Rows, each_lane_where, load_row, look_up_or }
import ./rules { Rules, StageId, TeamId, max_stages, no_team }

// A move that the rules don't allow. The replay follows it all the same.
pub data IllegalJump { lead: Int, at: Moment, from: StageId, to: StageId }

// A handoff to a team that has held the lead before.
pub data Bounce { lead: Int, at: Moment, from: TeamId, to: TeamId }

// A pause that had no effect, because its stage has no pause rule or the lead had no stage yet.
pub data RefusedPause { lead: Int, at: Moment, stage: StageId? }

// A short form of any of those three. `lead` is a position in the batch.
internal data Finding { at: Moment = Moment.epoch(), lead: u16 = 0, from: u8 = 0, to: u8 = 0 }

internal inline fn Finding.jump(self, first_lead: Size) -> IllegalJump {
  IllegalJump { lead: first_lead + @lead, at: @at, from: StageId(@from), to: StageId(@to) }
}

internal inline fn Finding.bounce(self, first_lead: Size) -> Bounce {
  Bounce { lead: first_lead + @lead, at: @at, from: TeamId(@from), to: TeamId(@to) }
}

internal inline fn Finding.refused_pause(self, first_lead: Size) -> RefusedPause {
  stage: StageId? = if @from == no_stage { none } else { StageId(@from) }
  RefusedPause { lead: first_lead + @lead, at: @at, stage }
}

internal data Findings {
  illegal_jumps: List<Finding> = [],
  bounces: List<Finding> = [],
  refused_pauses: List<Finding> = [],
}

// For each stage, a set of stages or teams. Its 16 bits are split, since a shuffle looks up bytes.
data SetTable { low: [u8; max_stages] = [0; max_stages], high: [u8; max_stages] = [0; max_stages] }

fn SetTable.add(edit self, stage: Int, member: Int) {
  if member < 8 { @low[stage] |= u8(1) << member } else { @high[stage] |= u8(1) << (member - 8) }
}

// A set for each lane.
data SetRow { low: [u8; lane_count] = [0; lane_count], high: [u8; lane_count] = [0; lane_count] }

inline fn SetTable.row(self, codes: [u8; lane_count]) -> SetRow {
  SetRow { low: look_up_or(@low, codes, 0), high: look_up_or(@high, codes, 0) }
}

inline fn SetRow.overlaps(self, other: SetRow, k: Int) -> Bool {
  ((@low[k] & other.low[k]) | (@high[k] & other.high[k])) != 0
}

internal type MoveTables {
  forbidden_next: SetTable = SetTable {},
  own_stage: SetTable = SetTable {},
  own_team: SetTable = SetTable {},
  team: [u8; max_stages] = [no_team; max_stages],
  may_pause: [u8; max_stages] = [0; max_stages],
}

internal fn MoveTables.new(rules: Rules) -> MoveTables {
  var tables = MoveTables {}
  for from, stage in rules.stages {
    for to in 0..rules.stages.size {
      if to != from and not stage.next.has(StageId(u8(to))) { tables.forbidden_next.add(from, to) }
    }

    tables.own_stage.add(from, from)
    tables.may_pause[from] = u8(stage.pause is not none)
    if stage.team is some(team) {
      tables.own_team.add(from, Int(team))
      tables.team[from] = u8(team)
    }
  }

  tables
}

internal simd fn Findings.check_moves(
  edit self,
  batch: Batch,
  group: Group,
  rows: Rows,
  tables: MoveTables,
) {
  var stages = [no_stage; lane_count], last_teams = [no_team; lane_count], past_teams = SetRow {}
  var slot: Size = 0
  for width in batch.widths_of(group)[..group.row_count] {
    codes = load_row(rows.codes, slot, width, no_stage)

    forbidden = tables.forbidden_next.row(stages)
    entered = tables.own_stage.row(codes)
    note(edit @illegal_jumps, batch, group, slot, stages, codes, k => {
      forbidden.overlaps(entered, k)
    })

    teams = look_up_or(tables.team, codes, no_team)
    receivers = tables.own_team.row(codes)
    note(edit @bounces, batch, group, slot, last_teams, teams, k => {
      past_teams.overlaps(receivers, k) & (teams[k] != last_teams[k])
    })

    may_pause = look_up_or(tables.may_pause, stages, 0)
    note(edit @refused_pauses, batch, group, slot, stages, codes, k => {
      (codes[k] == pause_code) & (may_pause[k] == 0)
    })

    for k in 0..lane_count {
      stages[k] = if codes[k] < no_stage { codes[k] } else { stages[k] }
      last_teams[k] = if teams[k] != no_team { teams[k] } else { last_teams[k] }
      past_teams.low[k] |= receivers.low[k]
      past_teams.high[k] |= receivers.high[k]
    }

    slot += width
  }
}

// Puts each list in order of lead, and then of time.
internal fn Findings.sorted(self, lead_count: Size) -> Findings {
  Findings {
    illegal_jumps: sorted_by_lead(@illegal_jumps, lead_count),
    bounces: sorted_by_lead(@bounces, lead_count),
    refused_pauses: sorted_by_lead(@refused_pauses, lead_count),
  }
}

// Adds a finding for each lane of a row that passes a test.
inline fn note(
  edit findings: List<Finding>,
  batch: Batch,
  group: Group,
  slot: Size,
  from: [u8; lane_count],
  to: [u8; lane_count],
  is_found: fn(Lane16) -> Bool,
) {
  each_lane_where(is_found, k => {
    findings.push(Finding {
      at: batch.time_at(group.first_slot + slot + k),
      lead: group.leads[k],
      from: from[k],
      to: to[k],
    })
  })
}

// It's a counting sort, which keeps each lead's findings in order.
fn sorted_by_lead(findings: [Finding], lead_count: Size) -> List<Finding> {
  if findings.size < 32 { return findings.sorted_by(finding => finding.lead) }

  var places = List.filled(lead_count, u32(0)), taken: u32 = 0
  for finding in findings { places[finding.lead] += 1 }
  for edit place in places { (place, taken) = (taken, taken + place) }

  var sorted = List.filled(findings.size, Finding {})
  for finding in findings {
    sorted[places[finding.lead]] = finding
    places[finding.lead] += 1
  }

  sorted
}
