// How other deadlines would change what was missed.

import ./batch { join_batches }
import ./calendar { Calendar }
import ./changes { Changes, Overrun, Overruns }
import ./clocks { ClockTables }
import ./deadlines { DeadlineKind, Miss }
import ./rules { StageId, TeamId }

// How many misses a team is charged with, under each set of deadlines.
pub data TeamChange { team: TeamId, current: Int = 0, proposed: Int = 0 }

// An overall deadline that's missed either way, but by different teams.
pub data Reassignment { current: Miss, proposed: Miss }

// The last three lists are in order of lead.
pub data Comparison {
  teams: List<TeamChange>,
  // These are only missed under the proposed deadlines.
  added: List<Miss> = [],
  // These are only missed under the current ones.
  cleared: List<Miss> = [],
  reassigned: List<Reassignment> = [],
}

const blank_miss = Miss {
  lead: 0,
  kind: :visit(Moment.epoch()),
  due: Moment.epoch(),
  stage: StageId(0),
  team: TeamId(0),
  minutes_late: 0,
}

// Writes out every batch's changes in full.
internal fn join_changes(
  changes: [Changes],
  tables: ClockTables,
  calendar: Calendar,
) -> Comparison {
  var teams = List.filled_by(tables.team_count, team => TeamChange { team: TeamId(u8(team)) })
  for batch in changes {
    for team, edit row in teams {
      row.current += batch.current[team]
      row.proposed += batch.proposed[team]
    }
  }

  Comparison {
    teams,
    added: join_batches(
      changes,
      blank_miss,
      batch => batch.added.size(),
      (batch, first_lead, edit out) => {
        write_misses(edit out, batch.added, first_lead, tables, calendar)
      },
    ),
    cleared: join_batches(
      changes,
      blank_miss,
      batch => batch.cleared.size(),
      (batch, first_lead, edit out) => {
        write_misses(edit out, batch.cleared, first_lead, tables, calendar)
      },
    ),
    reassigned: join_batches(
      changes,
      Reassignment { current: blank_miss, proposed: blank_miss },
      batch => batch.reassigned.size,
      (batch, first_lead, edit out) => {
        for i, (current, proposed) in batch.reassigned {
          out[i] = Reassignment {
            current: miss_of(current, :overall, first_lead, tables, calendar),
            proposed: miss_of(proposed, :overall, first_lead, tables, calendar),
          }
        }
      },
    ),
  }
}

// Puts each lead's visits before its overall deadline.
fn write_misses(
  edit out: [Miss],
  overruns: Overruns,
  first_lead: Size,
  tables: ClockTables,
  calendar: Calendar,
) {
  visits = overruns.visits[..]
  var next: Size = 0
  for i in 0..=overruns.overall.size {
    last_lead = overruns.overall.get(i)?.lead else u16.max_value()
    while next < visits.size and visits[next].overrun.lead <= last_lead {
      visit = visits[next]
      out[next + i] = miss_of(visit.overrun, :visit(visit.entered), first_lead, tables, calendar)
      next += 1
    }

    if overruns.overall.get(i) is some(overrun) {
      out[next + i] = miss_of(overrun, :overall, first_lead, tables, calendar)
    }
  }
}

inline fn miss_of(
  overrun: Overrun,
  kind: DeadlineKind,
  first_lead: Size,
  tables: ClockTables,
  calendar: Calendar,
) -> Miss {
  Miss {
    lead: first_lead + overrun.lead,
    kind,
    due: calendar.time_reaching(overrun.due),
    stage: overrun.stage,
    team: tables.holder(overrun.stage),
    minutes_late: overrun.minutes_late,
  }
}
