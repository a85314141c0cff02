// Finds illegal jumps, bounces and refused pauses, for 16 leads at a time. None of these depends on
// the clock, so a lane's whole state is four bytes, and each rule is a lookup in a table of bytes.

import ./batch { Batch, each_lane_where, lane_count, load_row, look_up, no_stage, pause_code }
import ./rules { Rules, StageId, TeamId, max_stages, no_team }

// A move that the rules don't allow. The replay follows it all the same.
pub data IllegalJump { lead: Int, at: Moment, from: StageId, to: StageId }

// A handoff to a team that has held the lead before.
pub data Bounce { lead: Int, at: Moment, from: TeamId, to: TeamId }

// A pause that had no effect, because its stage has no pause rule or the lead had no stage yet.
pub data RefusedPause { lead: Int, at: Moment, stage: StageId? }

internal data Findings {
  illegal_jumps: List<IllegalJump> = [],
  bounces: List<Bounce> = [],
  refused_pauses: List<RefusedPause> = [],
}

// For each stage, a set of stages or teams. Its 16 bits are split, since a shuffle looks up bytes.
data SetTable { low: [u8; max_stages] = [0; max_stages], high: [u8; max_stages] = [0; max_stages] }

fn SetTable.add(edit self, stage: Int, member: Int) {
  if member < 8 { @low[stage] |= u8(1) << member } else { @high[stage] |= u8(1) << (member - 8) }
}

// A set for each lane.
data SetRow { low: [u8; lane_count] = [0; lane_count], high: [u8; lane_count] = [0; lane_count] }

inline fn SetTable.row(self, codes: [u8; lane_count]) -> SetRow {
  SetRow { low: look_up(@low, codes, 0), high: look_up(@high, codes, 0) }
}

inline fn SetRow.overlaps(self, other: SetRow, k: Int) -> Bool {
  ((@low[k] & other.low[k]) | (@high[k] & other.high[k])) != 0
}

internal type MoveTables {
  forbidden_next: SetTable = SetTable {},
  own_stage: SetTable = SetTable {},
  own_team: SetTable = SetTable {},
  team: [u8; max_stages] = [no_team; max_stages],
  may_pause: [u8; max_stages] = [0; max_stages],
}

internal fn MoveTables.new(rules: Rules) -> MoveTables {
  var tables = MoveTables {}
  for from, stage in rules.stages {
    for to in 0..rules.stages.size {
      if to != from and not stage.next.has(StageId(u8(to))) { tables.forbidden_next.add(from, to) }
    }

    tables.own_stage.add(from, from)
    tables.may_pause[from] = u8(stage.pause is not none)
    if stage.team is some(team) {
      tables.own_team.add(from, Int(team))
      tables.team[from] = u8(team)
    }
  }

  tables
}

// Each list is in order of lead, and then of time.
internal simd fn check_moves(batch: Batch, tables: MoveTables) -> Findings {
  var found = Findings {}
  for group in batch.groups {
    var stages = [no_stage; lane_count], last_teams = [no_team; lane_count], past_teams = SetRow {}
    var slot = group.first_slot
    for width in group.widths {
      codes = load_row(batch.codes, slot, width, no_stage)

      forbidden = tables.forbidden_next.row(stages)
      entered = tables.own_stage.row(codes)
      each_lane_where(
        k => forbidden.overlaps(entered, k),
        k => {
          found.illegal_jumps.push(IllegalJump {
            lead: batch.first_lead + group.leads[k],
            at: batch.times[slot + k],
            from: StageId(stages[k]),
            to: StageId(codes[k]),
          })
        },
      )

      teams = look_up(tables.team, codes, no_team)
      receivers = tables.own_team.row(codes)
      each_lane_where(
        k => past_teams.overlaps(receivers, k) & (teams[k] != last_teams[k]),
        k => {
          found.bounces.push(Bounce {
            lead: batch.first_lead + group.leads[k],
            at: batch.times[slot + k],
            from: TeamId(last_teams[k]),
            to: TeamId(teams[k]),
          })
        },
      )

      may_pause = look_up(tables.may_pause, stages, 0)
      each_lane_where(
        k => (codes[k] == pause_code) & (may_pause[k] == 0),
        k => {
          found.refused_pauses.push(RefusedPause {
            lead: batch.first_lead + group.leads[k],
            at: batch.times[slot + k],
            stage: if stages[k] == no_stage { none } else { StageId(stages[k]) },
          })
        },
      )

      for k in 0..lane_count {
        stages[k] = if codes[k] < no_stage { codes[k] } else { stages[k] }
        last_teams[k] = if teams[k] != no_team { teams[k] } else { last_teams[k] }
        past_teams.low[k] |= receivers.low[k]
        past_teams.high[k] |= receivers.high[k]
      }

      slot += width
    }
  }

  found.illegal_jumps.sort_by_int(jump => jump.lead)
  found.bounces.sort_by_int(bounce => bounce.lead)
  found.refused_pauses.sort_by_int(pause => pause.lead)
  found
}
