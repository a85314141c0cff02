// What it means for a Trace to agree with the plain replay.

part of clocks

// The lane has the plain replay's clocks, and what it has left of every stage's allowance.
spec fn Lanes.matches(self, k: Int, plain: Standing) -> Bool {
  0 <= k < lane_count
    and @get(k).matches(plain)
    and every stage in 0..max_stages { @allowances[stage][k] == plain.allowances[stage] }
}

// The rows have each lane's lead, whose plain replay goes by these tables.
internal spec fn are_rows_of(widths: [u8], rows: Rows, tables: ClockTables, leads: [Lead]) -> Bool {
  are_rows(widths, row_start(widths, widths.size - 1))
    and leads.size == widths[0]
    and every k, lead in leads {
      identical(lead.tables, tables) and rows.has_lead(widths, k, lead)
    }
}

// Each lane stands as its lead's plain replay did when this row's step came.
spec fn Walk.is_at(self, row: Int, widths: [u8], tables: ClockTables, leads: [Lead]) -> Bool {
  @slot == row_start(widths, row)
    and (every stage in 0..max_stages { @team_table[stage] == tables.team[stage] })
    and every k, lead in leads {
      @lanes.matches(k, lead.at(row)) and @codes[k] == lead.step(row).code
    }
}

// The lane has the wait after step `n`.
spec fn Wait.follows(self, k: Int, lead: Lead, n: Int) -> Bool {
  after = lead.at(n + 1)
  0 <= k < lane_count
    and n >= 0
    and lead.is_in_order()
    and @teams[k] == team_of(lead.tables, after.stage)
    and @stage[k] == after.stage
    and @held[k] == after.held.size - lead.at(n).held.size
    and @end[k] == after.now
}

internal spec data Entry { marks: u8, lane: Int, now: Int, held: Int, visit_held: Int }

internal spec fn Trace.entry(self, slot: Int) -> Entry {
  if not (0 <= slot < @marks.size) {
    return Entry { marks: 0, lane: -1, now: 0, held: 0, visit_held: 0 }
  }

  Entry {
    marks: @marks[slot],
    lane: @lane[slot],
    now: @now[slot],
    held: @held[slot],
    visit_held: @visit_held[slot],
  }
}

internal spec fn are_marks_of(marks: u8, lead: Lead, n: Int, floors: Floors) -> Bool {
  stage = lead.at(n + 1).stage
  ((marks & stint_mark) != 0) == lead.is_stint(n, floors)
    and ((marks & visit_mark) != 0) == lead.is_read(n, floors)
    and (stage == no_stage
      or ((marks & stage_bits) == stage
        and ((marks & pause_mark) != 0) == (lead.step(n + 1).code == pause_code)))
}

// `no_stage` has the bit that marks a pause, but a slot in it is never on a shortlist.
proof fn marks_are_deserved(
  clock: LeadClock,
  held_before: u32,
  next_code: u32,
  lead: Lead,
  n: Int,
  floors: Floors,
) {
  require lead.is_in_order() and n >= 0 and floors.are_positive() and clock.matches(lead.at(n + 1))
  require held_before == lead.at(n).held.size and next_code == lead.step(n + 1).code

  spec floor = floors.visit[clock.stage % max_stages]
  spec marks = marks_of(clock, held_before, next_code, floor, floors.overall)
  claim are_marks_of(u8.wrap(marks), lead, n, floors)

  model.step_at_once(lead, n)
}

// The entry for step `n` says how the lead stood when its next step came.
internal spec fn Entry.records(self, lane: Int, lead: Lead, n: Int, floors: Floors) -> Bool {
  plain = lead.at(n + 1)
  @lane == lane
    and @now == plain.now
    and @held == plain.held.size
    and @visit_held == plain.visit_held()
    and are_marks_of(@marks, lead, n, floors)
}

internal spec fn Trace.records_rows(
  self,
  widths: [u8],
  leads: [Lead],
  floors: Floors,
  count: Int,
) -> Bool {
  count <= widths.size and every row in 0..count {
    every k in 0..Int(widths[row]) {
      k < leads.size and @entry(row_start(widths, row) + k).records(k, leads[k], row, floors)
    }
  }
}

internal spec fn Trace.has_minutes(self, k: Int, lead: Lead) -> Bool {
  0 <= k < lane_count
    and every column in 0..=lead.tables.team_count { @minutes[column][k] == lead.line(column) }
}

internal spec fn OverallNotes.follow(self, k: Int, lead: Lead, n: Int, floors: Floors) -> Bool {
  held = lead.at(n).held
  0 <= k < lane_count
    and @stint_count[k] == lead.stints(floors, n).size <= held.size
    and (held.size == 0 or @last_handoff[k] < held.size)
    and @last_handoff[k] <= held.size
    and every i in Int(@last_handoff[k])..held.size {
      team_of(lead.tables, held[i].stage) == @last_team[k]
    }
}

internal spec fn Trace.has_overall(self, k: Int, lead: Lead, last: Int, floors: Floors) -> Bool {
  @overall.follow(k, lead, last, floors) and @total_held[k] == lead.end().held.size
}

internal spec fn Trace.is_line(
  self,
  page: [u32],
  position: Int,
  k: Int,
  team_count: TeamCount,
) -> Bool {
  0 <= k < lane_count and every column in 0..=team_count {
    page.get(start_of_line(position, team_count) + column) == @minutes[column][k]
  }
}

internal spec fn keeps_line(
  before: [u32],
  after: [u32],
  position: Int,
  team_count: TeamCount,
) -> Bool {
  start = start_of_line(position, team_count)
  every column in 0..=team_count { after.get(start + column) == before.get(start + column) }
}

// How many of a lane's steps have their entries before this slot.
internal spec fn Trace.steps_before(self, lane: Int, slot: Int) -> Int {
  claim 0 <= result <= max(0, slot)

  if slot <= 0 {
    0
  } else {
    @steps_before(lane, slot - 1) + Int(@entry(slot - 1).lane == lane)
  }
}

// Read a slot at a time, the trace has each lead's steps in order, and how its overall clock ended.
internal spec fn Trace.is_of(self, leads: [Lead], slot_count: Int, floors: Floors) -> Bool {
  leads.size <= lane_count
    and floors.are_positive()
    and (every slot in 0..slot_count {
      lane = @entry(slot).lane
      0 <= lane < leads.size
        and @entry(slot).records(lane, leads[lane], @steps_before(lane, slot), floors)
    })
    and every k, lead in leads {
      lead.is_in_order()
        and @steps_before(k, slot_count) >= lead.steps.size
        and @has_overall(k, lead, lead.steps.size, floors)
    }
}

proof fn slots_follow_rows(trace: Trace, widths: [u8], leads: [Lead], floors: Floors, row: Int) {
  require are_rows(widths, row_start(widths, widths.size - 1)) and 0 <= row < widths.size
  require trace.records_rows(widths, leads, floors, widths.size - 1)
  claim every k in 0..lane_count {
    trace.steps_before(k, row_start(widths, row)) == rows_with(widths, k, row)
  }

  claim every slot in 0..row_start(widths, row) {
    lane = trace.entry(slot).lane
    0 <= lane < leads.size
      and trace.entry(slot).records(lane, leads[lane], trace.steps_before(lane, slot), floors)
  }

  if row > 0 {
    slots_follow_rows(trace, widths, leads, floors, row - 1)
    spec start = row_start(widths, row - 1)

    prove every slot in start..=start + widths[row - 1] {
      every k in 0..lane_count {
        trace.steps_before(k, slot) == trace.steps_before(k, start) + Int(start + k < slot)
      }
    }
  }
}

// Counts the rows before `end` that have this lane.
spec fn rows_with(widths: [u8], lane: Int, end: Int) -> Int {
  claim 0 <= result <= max(0, end)
  claim end > widths.size or result >= end or any row in 0..=result { widths[row] <= lane }

  if 0 < end <= widths.size {
    rows_with(widths, lane, end - 1) + Int(lane < widths[end - 1])
  } else {
    0
  }
}

internal proof fn read_by_slot(
  trace: Trace,
  rows: Rows,
  widths: [u8],
  leads: [Lead],
  floors: Floors,
) {
  spec last = widths.size - 1

  require are_rows(widths, row_start(widths, last)) and floors.are_positive()
  require leads.size == widths[0] and trace.records_rows(widths, leads, floors, last)
  require every k, lead in leads {
    rows.has_lead(widths, k, lead) and trace.has_overall(k, lead, last, floors)
  }

  claim trace.is_of(leads, row_start(widths, last), floors)

  slots_follow_rows(trace, widths, leads, floors, last)
  prove every k, lead in leads { trace.has_overall(k, lead, lead.steps.size, floors) } by {
    model.nothing_follows_the_end(lead, last)
    model.no_stint_follows_the_end(lead, floors, last)
  }
}

// Where no slot has a mark, no step deserves one.
internal proof fn unmarked_steps(
  trace: Trace,
  leads: [Lead],
  slot_count: Int,
  floors: Floors,
  k: Int,
  from: Int,
  to: Int,
) {
  require trace.is_of(leads, slot_count, floors)
    and 0 <= from <= to <= slot_count
    and 0 <= k < leads.size

  spec first = trace.steps_before(k, from)
  spec end = trace.steps_before(k, to)
  claim first <= end
  claim if trace.lacks(stint_mark, from, to) {
    every n in first..end { not leads[k].is_stint(n, floors) }
  }

  claim if trace.lacks(visit_mark, from, to) {
    every n in first..end { not leads[k].is_read(n, floors) }
  }

  decreases to

  if from < to {
    unmarked_steps(trace, leads, slot_count, floors, k, from, to - 1)
  }
}

internal spec fn Trace.has(self, mark: u8, slot: Int) -> Bool { (@entry(slot).marks & mark) != 0 }

internal spec fn Trace.lacks(self, mark: u8, from: Int, to: Int) -> Bool {
  every slot in from..to { not @has(mark, slot) }
}
