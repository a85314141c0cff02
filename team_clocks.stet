// Runs the teams' own clocks, for 16 leads at a time.
//
// A history keeps nothing for these, so they cost nothing where no team has a deadline. A call that
// has one takes the packed events through the lanes again.

part of clocks

// A team's clock that ran past its deadline. `lead` is a position in the batch, and `due` is in
// working minutes.
internal data TeamOverrun {
  kind: DeadlineKind,
  held: u32,
  due: u32,
  lead: u16,
  stage: StageId,
  clock: ProofOnly<TeamClock>,
}

// Lists the batch's clocks that ran past these deadlines, in no order.
internal fn find_team_overruns(
  batch: Batch,
  setting: Setting,
  limits: TeamLimits,
) -> List<TeamOverrun> {
  spec plain = plain_leads(batch, setting)
  proved require is_packed(batch, setting) and limits.allow_a_minute()

  // They're the ones that each lead's plain replay gives, with none left out.
  claim are_team_overruns(result, plain, limits)
  claim every position, lead in plain { list_clocks(result, position, lead, limits) }

  var overruns = List<TeamOverrun>(), rows = Rows.new(scratch_size(batch))
  proof all_groups_are_all_leads(batch)
  prove every position, lead in plain {
    not batch.is_done(position, 0) or list_clocks(overruns, position, lead, limits)
  } by {
    no_steps_miss_nothing(position, lead, limits)
  }

  for done, group in batch.groups {
    invariant are_team_overruns(overruns, plain, limits)
    invariant every position, lead in plain {
      not batch.is_done(position, done) or list_clocks(overruns, position, lead, limits)
    }

    spec leads = lanes_of(batch, group, setting)
    rows.unpack(batch, group, setting.calendar)
    prove every k, lead in leads { rows.has_lead(group.rows_in(batch.widths), k, lead) } by {
      lane_has_its_lead(rows, batch, group, batch.leads, setting, k)
    }

    proof next_group_is_new(batch, done)
    spec before = overruns
    run_team_clocks(
      edit overruns,
      batch,
      group,
      rows,
      setting.clocks,
      limits,
      proof_only(leads),
      proof_only(plain),
    )
    prove every position, lead in plain {
      not batch.is_done(position, done + 1) or list_clocks(overruns, position, lead, limits)
    } by {
      clocks_stay_listed(before, overruns, position, lead, limits)
    }
  }

  overruns
}

// `leads` has the plain replay of each of the group's leads, and `plain` of each of the batch's.
simd fn run_team_clocks(
  edit overruns: List<TeamOverrun>,
  batch: Batch,
  group: Group,
  rows: Rows,
  tables: ClockTables,
  limits: TeamLimits,
  leads: ProofOnly<List<Lead>>,
  plain: ProofOnly<List<Lead>>,
) {
  proved require are_rows_of(group.rows_in(batch.widths), rows, tables, leads)
  proved require limits.allow_a_minute() and tables.is_sound()
  proved require are_lanes(leads, group, plain) and are_team_overruns(overruns, plain, limits)
  claim (old overruns).is_prefix_of(overruns) and are_team_overruns(overruns, plain, limits)
  claim every k, lead in leads { list_clocks(overruns, group.leads[k], lead, limits) } by {
    all_clocks_are_listed(overruns, group.leads[k], lead, limits)
  }

  widths = batch.widths_of(group)
  var walk = Walk.new(widths, rows, tables, leads)
  var turns = Turns { entry_slots: slots_of_row(0) }, totals = [Timers {}; max_stages]
  has_lead = row_of(k => if u32(k) < widths[0] { 1 } else { 0 })
  for row in 1..widths.size {
    // Each lane stands as its lead's plain replay does, which all the other facts rest on.
    invariant walk.is_at(row - 1, widths, tables, leads)

    invariant are_totals(totals, leads, limits, row - 1)
    invariant are_turns(turns.timers, leads, limits, row - 1)
    invariant every k, lead in leads {
      every n in 1..row { list_clock(overruns, group.leads[k], lead, :turn(n), limits) }
    }

    n: ProofOnly<Int> = proof_only(row - 1)
    wait = walk.advance_to(row, widths, rows, tables, leads)
    run_totals(edit totals, wait, tables.team_count, limits, leads, n)
    deadlines = run_turns(edit turns.timers, wait, limits, leads, n)

    ends = turn_ends(wait.teams, walk.codes, walk.team_table, has_lead)
    turns.judge(edit overruns, ends, deadlines, batch, group, proof_only(limits), leads, plain, n)
    turns.restart(ends, walk.slot)
  }

  prove every lead in leads {
    lead.steps.size < widths.size and lead.at(widths.size - 1).held == lead.end().held
  } by {
    model.nothing_follows_the_end(lead, widths.size - 1)
  }

  judge_totals(edit overruns, totals, has_lead, tables.team_count, group, limits, leads, plain)
}

inline fn run_totals(
  edit totals: [Timers; max_stages],
  wait: Wait,
  team_count: TeamCount,
  limits: TeamLimits,
  leads: ProofOnly<List<Lead>>,
  n: ProofOnly<Int>,
) {
  proved require every k, lead in leads {
    wait.follows(k, lead, n) and lead.tables.team_count == team_count
  }

  proved require are_totals(totals, leads, limits, n)
  claim are_totals(totals, leads, limits, n + 1)

  for team in 0..u32(team_count) {
    own = Wait { ..wait, held: row_of(k => if wait.teams[k] == team { wait.held[k] } else { 0 }) }
    totals[team].run(own, [limits.total[team]; lane_count])
    prove every k, lead in leads {
      totals[team].matches(k, lead.at(n + 1).total(lead.tables, team), limits.total[team])
    } by {
      model.total_runs_on(lead, n, team)
    }
  }
}

// Adds an overrun for each total that's past its deadline, once the walk has ended.
inline fn judge_totals(
  edit overruns: List<TeamOverrun>,
  totals: [Timers; max_stages],
  has_lead: Row,
  team_count: TeamCount,
  group: Group,
  limits: TeamLimits,
  leads: ProofOnly<List<Lead>>,
  plain: ProofOnly<List<Lead>>,
) {
  proved require are_lanes(leads, group, plain) and are_team_overruns(overruns, plain, limits)
  proved require every k in 0..lane_count { (has_lead[k] != 0) == (k < leads.size) }
  proved require every k, lead in leads {
    lead.tables.team_count == team_count and every team in 0..team_count {
      totals[team].matches(k, lead.end().total(lead.tables, team), limits.total[team])
    }
  }

  claim (old overruns).is_prefix_of(overruns) and are_team_overruns(overruns, plain, limits)
  claim every k, lead in leads {
    every team in 0..team_count {
      list_clock(overruns, group.leads[k], lead, :total(team), limits)
    }
  }

  for team in 0..team_count {
    deadlines = [limits.total[team]; lane_count]
    totals[team].note_late(
      edit overruns,
      has_lead,
      deadlines,
      group,
      _ => :total,
      proof_only(:total(team)),
      proof_only(limits),
      leads,
      plain,
    )
  }
}

// Each lane's turn, and the slot of the event that began it.
type Turns { timers: Timers = Timers {}, entry_slots: Row }

// Returns each lane's deadline. Where no team has the lead, the clock stays at 0, which meets any.
inline fn run_turns(
  edit turns: Timers,
  wait: Wait,
  limits: TeamLimits,
  leads: ProofOnly<List<Lead>>,
  n: ProofOnly<Int>,
) -> Row {
  proved require limits.allow_a_minute() and every k, lead in leads { wait.follows(k, lead, n) }
  proved require are_turns(turns, leads, limits, n)
  claim every k, lead in leads {
    result[k] == turn_deadline(lead, n + 1, limits)
      and turns.matches(k, lead.at(n + 1).turn(), result[k])
  } by {
    model.step_at_once(lead, n)
    model.turn_runs_on(lead, n)
  }

  deadlines = look_up_wrapped(limits.turn, wait.teams)
  turns.run(wait, deadlines)
  deadlines
}

// Returns 1 for each lane whose next event takes its lead to another team, or to none.
inline fn turn_ends(teams: Row, next_codes: Row, team_table: Row, has_lead: Row) -> Row {
  next_teams = teams_of(team_table, next_codes)
  row_of(k => if (next_codes[k] <= no_stage) & (next_teams[k] != teams[k]) {
    has_lead[k]
  } else {
    0
  })
}

// Adds an overrun for each turn that `ends` with the step after `n`, and is past its deadline.
inline fn Turns.judge(
  self,
  edit overruns: List<TeamOverrun>,
  ends: Row,
  deadlines: Row,
  batch: Batch,
  group: Group,
  limits: ProofOnly<TeamLimits>,
  leads: ProofOnly<List<Lead>>,
  plain: ProofOnly<List<Lead>>,
  n: ProofOnly<Int>,
) {
  proved require are_lanes(leads, group, plain) and are_team_overruns(overruns, plain, limits)
  proved require n >= 0 and every k in leads.size..lane_count { ends[k] == 0 }
  proved require every k, lead in leads {
    lead.is_in_order()
      and lead.tables.is_sound()
      and (ends[k] != 0) == lead.ends_turn_at(n + 1)
      and deadlines[k] == turn_deadline(lead, n + 1, limits)
      and @timers.matches(k, lead.at(n + 1).turn(), deadlines[k])
  }

  claim (old overruns).is_prefix_of(overruns) and are_team_overruns(overruns, plain, limits)
  claim every k, lead in leads {
    list_clock(overruns, group.leads[k], lead, :turn(n + 1), limits)
  }

  prove every k, lead in leads {
    @timers.has_lapse(
      k,
      ends[k] != 0 and @timers.held[k] > deadlines[k],
      lead,
      :turn(n + 1),
      limits,
    )
  } by {
    turn_has_lapse(@timers, k, lead, n + 1, limits)
  }

  @timers.note_late(
    edit overruns,
    ends,
    deadlines,
    group,
    k => :turn(batch.time_at(group.first_slot + @entry_slots[k])),
    proof_only(:turn(n + 1)),
    limits,
    leads,
    plain,
  )
}

// Where a turn `ends`, the next begins from zero, with the lane's event in the row at `slot`.
inline fn Turns.restart(edit self, ends: Row, slot: Size) {
  @timers.held = row_of(k => if ends[k] != 0 { 0 } else { @timers.held[k] })
  slots = slots_of_row(slot)
  @entry_slots = row_of(k => if ends[k] != 0 { slots[k] } else { @entry_slots[k] })
}

// A clock for each lane. Once it has reached its deadline, `due` says when the last allowed minute
// ended, and `stage` where the lead was then. Until then, those two mean nothing.
type Timers { held: Row = zeros, due: Row = zeros, stage: Row = zeros }

inline fn Timers.run(edit self, wait: Wait, deadlines: Row) {
  claim every k in 0..lane_count {
    @held[k] == (old @held)[k] +% wait.held[k]
      and if (old @held)[k] < deadlines[k] {
        @due[k] == wait.end[k] -% (@held[k] -% deadlines[k]) and @stage[k] == wait.stage[k]
      } else {
        @due[k] == (old @due)[k] and @stage[k] == (old @stage)[k]
      }
  }

  // The callers' claims show that `held` never wraps, and that `due` doesn't once it has a meaning.
  for k in 0..lane_count {
    had_time = @held[k] < deadlines[k]
    @held[k] +%= wait.held[k]
    @due[k] = if had_time { wait.end[k] -% (@held[k] -% deadlines[k]) } else { @due[k] }
    @stage[k] = if had_time { wait.stage[k] } else { @stage[k] }
  }
}

// Adds an overrun for each lane whose clock `ends` here, and is past its deadline.
inline fn Timers.note_late(
  self,
  edit overruns: List<TeamOverrun>,
  ends: Row,
  deadlines: Row,
  group: Group,
  kind_of: pure fn(Lane16) -> DeadlineKind,
  clock: ProofOnly<TeamClock>,
  limits: ProofOnly<TeamLimits>,
  leads: ProofOnly<List<Lead>>,
  plain: ProofOnly<List<Lead>>,
) {
  proved require are_lanes(leads, group, plain) and are_team_overruns(overruns, plain, limits)
  proved require every k in 0..lane_count { clock.is_kind(kind_of(k)) }
  proved require every k in leads.size..lane_count { ends[k] == 0 }
  proved require every k, lead in leads {
    @has_lapse(k, ends[k] != 0 and @held[k] > deadlines[k], lead, clock, limits)
  }

  claim (old overruns).is_prefix_of(overruns) and are_team_overruns(overruns, plain, limits)
  claim every k, lead in leads { list_clock(overruns, group.leads[k], lead, clock, limits) }

  var rest = u64(masks.bitmask_x16(k => (ends[k] != 0) & (@held[k] > deadlines[k])))
  while rest != 0 {
    invariant (old overruns).is_prefix_of(overruns) and are_team_overruns(overruns, plain, limits)
    invariant every k in 0..64 {
      not has_bit(rest, k) or (k < leads.size and ends[k] != 0 and @held[k] > deadlines[k])
    }

    invariant every k, lead in leads {
      has_bit(rest, k) or list_clock(overruns, group.leads[k], lead, clock, limits)
    }

    lane = masks.first_set_bit(rest)
    overruns.push(TeamOverrun {
      kind: kind_of(lane),
      held: @held[lane],
      due: @due[lane],
      lead: group.leads[lane],
      stage: StageId(u8(@stage[lane])),
      clock,
    })

    rest = masks.clear_first_set_bit(rest)
  }
}
