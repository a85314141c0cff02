// Where each lead's working minutes went.

import ./rules { TeamCount, TeamId }

// There's a line for each lead, with each team's minutes and then the paused ones. A history
// shares its lines with all its reports.
pub type Timesheet { internal team_count: TeamCount, internal lines: Frozen<List<u32>> }

inline fn Timesheet.line_start(self, lead: Size) -> Int { lead * (@team_count + 1) }

// The working minutes for which a team held a lead, apart from pauses.
pub inline fn Timesheet.held(self, lead: Size, team: TeamId) -> Int {
  if Int(team) >= @team_count { panic("the rules have no such team") }

  // Callers mostly go through the leads in order, faster than memory arrives unasked.
  @lines.value.prefetch(@line_start(lead) + 1024)
  @lines.value[@line_start(lead) + Int(team)]
}

pub fn Timesheet.paused(self, lead: Size) -> Int { @lines.value[@line_start(lead) + @team_count] }

// The lead's overall clock: the working minutes for which any team held it.
pub fn Timesheet.overall(self, lead: Size) -> Int {
  start = @line_start(lead)
  line = @lines.value[start..start + @team_count + 1]
  line[..@team_count].sum(minutes => Int(minutes))
}
