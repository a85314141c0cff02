// Where each lead's working minutes went.

import ./batch { leads_per_batch }
import ./rules { TeamId }

// There's a page for each batch, and on it a line for each lead, with each team's minutes and then
// the paused ones.
pub type Timesheet { internal team_count: Size, internal pages: List<List<u32>> }

fn Timesheet.line(self, lead: Size) -> [u32] {
  start = lead % leads_per_batch * (@team_count + 1)
  @pages[lead / leads_per_batch][start..start + @team_count + 1]
}

fn Timesheet.by_team(self, lead: Size) -> [u32] { @line(lead)[..@team_count] }

// The working minutes for which a team held a lead, apart from pauses.
pub fn Timesheet.held(self, lead: Size, team: TeamId) -> Int { @by_team(lead)[Int(team)] }

pub fn Timesheet.paused(self, lead: Size) -> Int { @line(lead)[@team_count] }

// The lead's overall clock: the working minutes for which any team held it.
pub fn Timesheet.overall(self, lead: Size) -> Int { @by_team(lead).sum(minutes => Int(minutes)) }
