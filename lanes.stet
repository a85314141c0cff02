// The clocks of 16 leads, and their walk through a group's rows.

part of clocks

type Row = [u32; lane_count]

const zeros: Row = [0; lane_count]

// A LeadClock for each lane, stored by field so that each field is a vector.
type Lanes {
  stage: Row = [u32(no_stage); lane_count],
  now: Row,
  held: Row = zeros,
  paused: Row = zeros,
  is_paused: Row = zeros,
  pause_left: Row = zeros,
  visit_held: Row = zeros,
  // What each lane has left of each stage's allowance. `pause_left` is saved here after every wait.
  allowances: [Row; max_stages],
}

inline fn Lanes.new(now: Row, tables: ClockTables) -> Lanes {
  claim every k in 0..lane_count {
    result.matches(k, Standing { now: now[k], allowances: tables.max_pause })
  }

  var allowances = [zeros; max_stages]
  for stage in 0..max_stages { allowances[stage] = [tables.max_pause[stage]; lane_count] }
  Lanes { now, allowances }
}

inline fn Lanes.get(self, k: Lane16) -> LeadClock {
  LeadClock {
    stage: @stage[k],
    now: @now[k],
    held: @held[k],
    paused: @paused[k],
    is_paused: @is_paused[k] != 0,
    pause_left: @pause_left[k],
    visit_held: @visit_held[k],
  }
}

inline fn Lanes.set(edit self, k: Lane16, clock: LeadClock) {
  @stage[k] = clock.stage
  @now[k] = clock.now
  @held[k] = clock.held
  @paused[k] = clock.paused
  @is_paused[k] = u32(clock.is_paused)
  @pause_left[k] = clock.pause_left
  @visit_held[k] = clock.visit_held
}

inline fn Lanes.run_until(edit self, minutes: Row, teams: Row) {
  claim every k in 0..lane_count {
    @get(k) == (old self).get(k).run_until(minutes[k], teams[k] != no_team)
  }

  for k in 0..lane_count { @set(k, @get(k).run_until(minutes[k], teams[k] != no_team)) }
}

inline fn Lanes.apply(edit self, codes: Row, starts_paused: Row, pause_left: Row) {
  claim every k in 0..lane_count {
    @get(k) == (old self).get(k).apply(codes[k], starts_paused[k] != 0, pause_left[k])
  }

  for k in 0..lane_count {
    @set(k, @get(k).apply(codes[k], starts_paused[k] != 0, pause_left[k]))
  }
}

// Returns what each lane has left in the stage that it enters. Trying every stage keeps the work
// in vectors.
inline fn Lanes.allowances_in(self, codes: Row) -> Row {
  claim every k in 0..lane_count {
    result[k] == if codes[k] < max_stages { @allowances[codes[k]][k] } else { 0 }
  }

  var left = zeros
  for stage in 0..u32(max_stages) {
    invariant every k in 0..lane_count {
      left[k] == if codes[k] < stage { @allowances[codes[k]][k] } else { 0 }
    }

    for k in 0..lane_count {
      left[k] = if codes[k] == stage { @allowances[stage][k] } else { left[k] }
    }
  }

  left
}

inline fn Lanes.save_allowances(edit self) {
  claim every stage in 0..max_stages {
    every k in 0..lane_count {
      @allowances[stage][k]
        == if @stage[k] == stage { @pause_left[k] } else { (old @allowances)[stage][k] }
    }
  }

  for stage in 0..u32(max_stages) {
    @allowances[stage] =
      row_of(k => if @stage[k] == stage { @pause_left[k] } else { @allowances[stage][k] })
  }
}

// Looks up each lane's stage or team in a table. Any other code wraps around, so its answer means
// nothing. It's kept apart from `look_up_or` for speed: that takes a row of bytes, and tests each
// code, which most callers here don't need.
inline fn look_up_wrapped(by_stage: [u32; max_stages], codes: Row) -> Row {
  row_of(k => by_stage[Int(codes[k] % max_stages)])
}

inline fn teams_of(team_table: Row, stages: Row) -> Row {
  holders = look_up_wrapped(team_table, stages)
  row_of(k => if stages[k] == no_stage { no_team } else { holders[k] })
}

inline fn row_of(lane: fn(Lane16) -> u32) -> Row {
  var row: Row = [0; lane_count]
  for k in 0..lane_count { row[k] = lane(k) }
  row
}

// Returns a row's codes and minutes. A lead that has run out of events leaves its stage at the end.
inline fn load_events(rows: Rows, slot: Size, width: u32, end_minute: u32) -> (Row, Row) {
  stored_codes = rows.codes[slot..slot + lane_count]
  stored_minutes = rows.minutes[slot..slot + lane_count]
  codes = row_of(k => stored_codes[k])
  minutes = row_of(k => stored_minutes[k])
  (
    row_of(k => if u32(k) < width { codes[k] } else { no_stage }),
    row_of(k => if u32(k) < width { minutes[k] } else { end_minute }),
  )
}

// The slot of each lane's event in the row that begins here.
inline fn slots_of_row(first_slot: Size) -> Row {
  // Converting the row's end tests once that every slot fits, so the lanes' sums need no guard.
  first = u32(first_slot + lane_count) - lane_count
  row_of(k => first + u32(k))
}

// The lanes on their way through a group. They've come to the row at `slot`, whose events have
// these `codes` and are still to be applied.
type Walk { lanes: Lanes, slot: Size, codes: Row, team_table: Row }

// What each lane did between two events. Any excused minutes came first, so the `held` ones ran up
// to `end` without a break.
type Wait { teams: Row, stage: Row, held: Row, end: Row }

// `leads` has the plain replay of each of the group's leads.
inline fn Walk.new(
  widths: [u8],
  rows: Rows,
  tables: ClockTables,
  leads: ProofOnly<List<Lead>>,
) -> Walk {
  proved require are_rows_of(widths, rows, tables, leads)
  claim result.is_at(0, widths, tables, leads)

  (codes, minutes) = load_events(rows, 0, widths[0], tables.end_minute)
  team_table = row_of(stage => tables.team[stage])
  Walk { lanes: Lanes.new(minutes, tables), slot: 0, codes, team_table }
}

// Applies the events that the walk has come to, and waits for those in the next row.
inline fn Walk.advance_to(
  edit self,
  row: Size,
  widths: [u8],
  rows: Rows,
  tables: ClockTables,
  leads: ProofOnly<List<Lead>>,
) -> Wait {
  proved require are_rows_of(widths, rows, tables, leads) and 0 < row < widths.size
  proved require @is_at(row - 1, widths, tables, leads)
  claim @is_at(row, widths, tables, leads)
  claim every k, lead in leads { result.follows(k, lead, row - 1) } by {
    model.step_at_once(lead, row - 1)
  }

  @slot += widths[row - 1]
  (next_codes, minutes) = load_events(rows, @slot, widths[row], tables.end_minute)
  held_before = @lanes.held
  teams = @lanes.step(@codes, minutes, tables, @team_table, leads, proof_only(row - 1))
  @codes = next_codes

  // The claim shows that this can't wrap.
  held = row_of(k => @lanes.held[k] -% held_before[k])
  Wait { teams, stage: @lanes.stage, held, end: @lanes.now }
}

// Applies each lead's step `n`, and waits for its next. Returns the teams that held the leads.
inline fn Lanes.step(
  edit self,
  codes: Row,
  until: Row,
  tables: ClockTables,
  team_table: Row,
  leads: ProofOnly<List<Lead>>,
  n: ProofOnly<Int>,
) -> Row {
  proved require n >= 0 and leads.size <= lane_count
  proved require every stage in 0..max_stages { team_table[stage] == tables.team[stage] }
  proved require every k, lead in leads {
    identical(lead.tables, tables)
      and lead.is_in_order()
      and @matches(k, lead.at(n))
      and codes[k] == lead.step(n).code
      and until[k] == lead.step(n + 1).minute
  }

  claim every k, lead in leads {
    @matches(k, lead.at(n + 1)) and result[k] == team_of(tables, lead.at(n + 1).stage)
  } by {
    model.step_at_once(lead, n)
  }

  @apply(codes, look_up_wrapped(tables.starts_paused, codes), @allowances_in(codes))
  prove every k, lead in leads { @matches(k, lead.at(n).apply(tables, codes[k])) }

  teams = teams_of(team_table, @stage)
  @run_until(until, teams)
  @save_allowances()
  teams
}
