// What it means for a Trace to agree with the plain replay.

part of clocks

internal spec data Entry { marks: u8, lane: Int, now: Int, held: Int, visit_held: Int }

internal spec fn Trace.entry(self, slot: Int) -> Entry {
  if not (0 <= slot < @marks.size) {
    return Entry { marks: 0, lane: -1, now: 0, held: 0, visit_held: 0 }
  }

  Entry {
    marks: @marks[slot],
    lane: @lane[slot],
    now: @now[slot],
    held: @held[slot],
    visit_held: @visit_held[slot],
  }
}

internal spec fn are_marks_of(marks: u8, lead: Lead, n: Int, floors: Limits) -> Bool {
  stage = lead.at(n + 1).stage
  ((marks & stint_mark) != 0) == lead.is_stint(n, floors)
    and ((marks & visit_mark) != 0) == lead.is_read(n, floors)
    and (stage == no_stage
      or ((marks & stage_bits) == stage
        and ((marks & pause_mark) != 0) == (lead.step(n + 1).code == pause_code)))
}

// The entry for step `n` says how the lead stood when its next step came.
internal spec fn Entry.records(self, lane: Int, lead: Lead, n: Int, floors: Limits) -> Bool {
  plain = lead.at(n + 1)
  @lane == lane
    and @now == plain.now
    and @held == plain.held.size
    and @visit_held == plain.visit_held()
    and are_marks_of(@marks, lead, n, floors)
}

internal spec fn Trace.records_rows(
  self,
  widths: [u8],
  leads: [Lead],
  floors: Limits,
  count: Int,
) -> Bool {
  count <= widths.size and every row in 0..count {
    every k in 0..Int(widths[row]) {
      k < leads.size and @entry(row_start(widths, row) + k).records(k, leads[k], row, floors)
    }
  }
}

proof fn one_more_row(
  before: Trace,
  after: Trace,
  widths: [u8],
  leads: [Lead],
  floors: Limits,
  row: Int,
) {
  spec slot = row_start(widths, row)

  require 0 <= row < widths.size and before.records_rows(widths, leads, floors, row)
  require every earlier in 0..slot { after.entry(earlier) == before.entry(earlier) }
  require widths[row] <= leads.size
    and every k, lead in leads { after.entry(slot + k).records(k, lead, row, floors) }

  claim after.records_rows(widths, leads, floors, row + 1)
}

internal spec fn Trace.has_minutes(self, k: Int, lead: Lead) -> Bool {
  0 <= k < lane_count
    and every column in 0..=lead.tables.team_count { @minutes[column][k] == lead.line(column) }
}

internal spec fn OverallNotes.follow(self, k: Int, lead: Lead, n: Int, floors: Limits) -> Bool {
  held = lead.at(n).held
  0 <= k < lane_count
    and @stint_count[k] == lead.stints(floors, n).size <= held.size
    and (held.size == 0 or @last_handoff[k] < held.size)
    and @last_handoff[k] <= held.size
    and every i in Int(@last_handoff[k])..held.size {
      team_of(lead.tables, held[i].stage) == @last_team[k]
    }
}

internal spec fn Trace.has_overall(self, k: Int, lead: Lead, last: Int, floors: Limits) -> Bool {
  @overall.follow(k, lead, last, floors) and @total_held[k] == lead.end().held.size
}

internal spec fn Trace.is_line(
  self,
  page: [u32],
  position: Int,
  k: Int,
  team_count: TeamCount,
) -> Bool {
  0 <= k < lane_count and every column in 0..=team_count {
    page.get(start_of_line(position, team_count) + column) == @minutes[column][k]
  }
}

internal spec fn keeps_line(
  before: [u32],
  after: [u32],
  position: Int,
  team_count: TeamCount,
) -> Bool {
  start = start_of_line(position, team_count)
  every column in 0..=team_count { after.get(start + column) == before.get(start + column) }
}
