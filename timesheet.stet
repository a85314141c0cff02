// Where each lead's working minutes went.

import ./model { Lead }
import ./rules { TeamCount, TeamId }

// There's a line for each lead, with each team's minutes and then the paused ones. A history
// shares its lines with all its reports.
pub type Timesheet { internal team_count: TeamCount, internal lines: Frozen<List<u32>> }

internal inline fn line_size(team_count: TeamCount) -> Int { team_count + 1 }

// Where a lead's line begins, in the whole timesheet or in a batch's page of it.
internal inline fn line_start(lead: Size, team_count: TeamCount) -> Int {
  lead * line_size(team_count)
}

internal inline fn blank_lines(lead_count: Size, team_count: TeamCount) -> List<u32> {
  List.filled(lead_count * line_size(team_count), u32(0))
}

// This is `line_start` for proofs, which count it up since they're poor at multiplying.
internal spec fn start_of_line(position: Int, team_count: TeamCount) -> Int {
  claim result == max(0, position) * (team_count + 1)

  if position <= 0 { 0 } else { start_of_line(position - 1, team_count) + team_count + 1 }
}

internal proof fn lines_are_apart(position: Int, later: Int, team_count: TeamCount) {
  about start_of_line(position, team_count), start_of_line(later, team_count)
  claim if 0 <= position < later {
    start_of_line(position, team_count) + team_count < start_of_line(later, team_count)
  }
}

// The line at this position has the minutes that a plain replay gives the lead.
internal spec fn has_line(lines: [u32], position: Int, lead: Lead) -> Bool {
  has_line_at(lines, start_of_line(position, lead.tables.team_count), lead)
}

internal spec fn has_line_at(lines: [u32], start: Int, lead: Lead) -> Bool {
  every column in 0..=lead.tables.team_count {
    lines.get(start + column) is some(minutes) and minutes == lead.line(column)
  }
}

internal spec fn Timesheet.has_lead(self, position: Int, lead: Lead) -> Bool {
  @team_count == lead.tables.team_count and has_line(@lines.value, position, lead)
}

// The working minutes for which a team held a lead, apart from pauses.
pub inline fn Timesheet.held(self, lead: Size, team: TeamId) -> Int {
  claim every plain: Lead {
    if @has_lead(lead, plain) { result == plain.end().held_by(plain.tables, Int(team)) }
  }

  if Int(team) >= @team_count { panic("the rules have no such team") }

  // Callers mostly go through the leads in order, faster than memory arrives unasked.
  start = line_start(lead, @team_count)
  @lines.value.prefetch(start + 1024)
  @lines.value[start + Int(team)]
}

pub fn Timesheet.paused(self, lead: Size) -> Int {
  claim every plain: Lead {
    if @has_lead(lead, plain) { result == plain.end().paused }
  }

  @lines.value[line_start(lead, @team_count) + @team_count]
}

// The lead's overall clock: the working minutes for which any team held it.
pub fn Timesheet.overall(self, lead: Size) -> Int {
  claim every plain: Lead {
    if @has_lead(lead, plain) and plain.is_in_order() and plain.tables.is_sound() {
      result == plain.end().held.size
    }
  } by {
    teams_add_up(@lines.value, lead, plain, @team_count)
  }

  start = line_start(lead, @team_count)
  line = @lines.value[start..start + line_size(@team_count)]
  line[..@team_count].sum(minutes => Int(minutes))
}

proof fn teams_add_up(lines: [u32], position: Int, lead: Lead, count: Int) {
  spec start = start_of_line(position, lead.tables.team_count)

  require has_line(lines, position, lead)
    and lead.is_in_order()
    and lead.tables.is_sound()
    and count == lead.tables.team_count

  claim start + count < lines.size
    and lines[start..start + count].sum(minutes => Int(minutes)) == lead.end().held.size

  prove every end in 0..=count {
    lines[start..start + end].sum(minutes => Int(minutes))
      == lead.end().held_by_teams(lead.tables, end)
  }

  model.each_held_minute_has_one_team(lead, lead.steps.size)
}
