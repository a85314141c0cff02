// Runs the teams' own clocks, for 16 leads at a time.
//
// A history keeps nothing for these, so they cost nothing where no team has a deadline. A call that
// has one takes the packed events through the lanes again.

part of clocks

// A team's clock that ran past its deadline. `lead` is a position in the batch, and `due` is in
// working minutes.
internal data TeamOverrun { kind: DeadlineKind, held: u32, due: u32, lead: u16, stage: StageId }

// A clock for each lane. Once it has reached its deadline, `due` says when the last allowed minute
// ended, and `stage` where the lead was then. Until then, those two mean nothing.
type Timers { held: Row = zeros, due: Row = zeros, stage: Row = zeros }

// Adds the minutes that were held since the last event. A wait's excused minutes come first, so
// these ran up to `now` without a break, and a deadline can be counted back from there.
inline fn Timers.run(edit self, gained: Row, now: Row, stage: Row, deadlines: Row) {
  for k in 0..lane_count {
    had_time = @held[k] < deadlines[k]
    @held[k] +%= gained[k]
    @due[k] = if had_time { now[k] -% (@held[k] -% deadlines[k]) } else { @due[k] }
    @stage[k] = if had_time { stage[k] } else { @stage[k] }
  }
}

inline fn Timers.overrun(self, k: Lane16, kind: DeadlineKind, group: Group) -> TeamOverrun {
  TeamOverrun {
    kind,
    held: @held[k],
    due: @due[k],
    lead: group.leads[k],
    stage: StageId(u8(@stage[k])),
  }
}

// Lists the batch's clocks that ran past these deadlines, in no order.
internal fn find_team_overruns(
  batch: Batch,
  setting: Setting,
  limits: TeamLimits,
) -> List<TeamOverrun> {
  var overruns = List<TeamOverrun>(), rows = Rows.new(scratch_size(batch))
  for group in batch.groups {
    rows.unpack(batch, group, setting.calendar)
    spec leads = lanes_of(batch, group, setting)
    run_team_clocks(edit overruns, batch, group, rows, setting.clocks, limits, proof_only(leads))
  }

  overruns
}

simd fn run_team_clocks(
  edit overruns: List<TeamOverrun>,
  batch: Batch,
  group: Group,
  rows: Rows,
  tables: ClockTables,
  limits: TeamLimits,
  leads: ProofOnly<List<Lead>>,
) {
  widths = batch.widths_of(group)
  team_table = row_of(stage => tables.team[stage])
  (first_codes, first_minutes) = load_events(rows, 0, widths[0], tables.end_minute)
  var slot: Size = 0, codes = first_codes, lanes = Lanes.new(first_minutes, tables)
  var turns = Timers {}, totals = [Timers {}; max_stages]

  // The slot of the event that began each lane's turn.
  var entry_slots = row_of(k => u32(k))
  for row in 1..widths.size {
    next_slot = slot + widths[row - 1]
    (next_codes, minutes) = load_events(rows, next_slot, widths[row], tables.end_minute)
    held_before = lanes.held
    teams = lanes.step(codes, minutes, tables, team_table, leads, proof_only(row - 1))
    gained = row_of(k => lanes.held[k] -% held_before[k])

    for team in 0..u32(tables.team_count) {
      own = row_of(k => if teams[k] == team { gained[k] } else { 0 })
      totals[team].run(own, lanes.now, lanes.stage, [limits.total[team]; lane_count])
    }

    deadlines = look_up(limits.turn, teams)
    turns.run(gained, lanes.now, lanes.stage, deadlines)
    ends = turn_ends(teams, next_codes, team_table)
    each_lane_where(
      k => (ends[k] != 0) & (turns.held[k] > deadlines[k]),
      k => {
        began = batch.time_at(group.first_slot + entry_slots[k])
        overruns.push(turns.overrun(k, :turn(began), group))
      },
    )

    turns.held = row_of(k => if ends[k] != 0 { 0 } else { turns.held[k] })
    row_slot = u32(next_slot + lane_count) - lane_count
    entry_slots = row_of(k => if ends[k] != 0 { row_slot + u32(k) } else { entry_slots[k] })
    (slot, codes) = (next_slot, next_codes)
  }

  for team in 0..tables.team_count {
    each_lane_where(
      k => totals[team].held[k] > limits.total[team],
      k => { overruns.push(totals[team].overrun(k, :total, group)) },
    )
  }
}

// Returns 1 for each lane whose next event takes its lead to another team, or to none.
inline fn turn_ends(teams: Row, next_codes: Row, team_table: Row) -> Row {
  next_teams = teams_of(team_table, next_codes)
  row_of(k => if (next_codes[k] <= no_stage) & (next_teams[k] != teams[k]) { 1 } else { 0 })
}
