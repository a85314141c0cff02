// How other deadlines would change what was missed.

import parallel
import ./batch { join_batches }
import ./calendar { Calendar }
import ./changes { Overrun, VisitOverrun, find_changes, visit_overruns }
import ./clocks { ClockTables }
import ./deadlines { DeadlineKind, Limits, Miss }
import ./ranks { RankSet }
import ./replay { Setting }
import ./rules { StageId, TeamId }
import ./shortlist { Floors, Shortlist }

// How many misses a team is charged with, under each set of deadlines.
pub data TeamChange { team: TeamId, current: Int = 0, proposed: Int = 0 }

// An overall deadline that's missed either way, but by different teams.
pub data Reassignment { current: Miss, proposed: Miss }

// The last three lists are in order of lead.
pub data Comparison {
  teams: List<TeamChange>,
  // These are only missed under the proposed deadlines.
  added: List<Miss> = [],
  // These are only missed under the current ones.
  cleared: List<Miss> = [],
  reassigned: List<Reassignment> = [],
}

const blank_miss = Miss {
  lead: 0,
  kind: :visit(Moment.epoch()),
  due: Moment.epoch(),
  stage: StageId(0),
  team: TeamId(0),
  minutes_late: 0,
}

const blank_pair = Reassignment { current: blank_miss, proposed: blank_miss }

// The changes are counted first, so that each batch can write its misses straight into their
// places.
internal fn compare_shortlists(
  shortlists: [Shortlist],
  floors: Floors,
  setting: Setting,
  current: Limits,
  proposed: Limits,
) -> Comparison {
  proved require floors.allow(current) and floors.allow(proposed)
  proved require every shortlist in shortlists { shortlist.is_sound(floors, setting.clocks) }

  tables = setting.clocks
  calendar = setting.calendar
  changes = parallel.map(shortlists, list => find_changes(list, floors, tables, current, proposed))
  var teams = List.filled_by(tables.team_count, team => TeamChange { team: TeamId(u8(team)) })
  for batch in changes {
    for team, edit row in teams {
      row.current += batch.current.by_team[team]
      row.proposed += batch.proposed.by_team[team]
    }
  }

  lowest: ProofOnly<Limits> = proof_only(floors.limits)
  added = join_batches(
    changes.size,
    blank_miss,
    i => changes[i].proposed.size(),
    (i, edit out) => {
      side = changes[i].proposed
      visits =
        visit_overruns(shortlists[i], changes[i].spans, side.visit_count, proposed, current, lowest)
      write_misses(edit out, visits, side.overall, shortlists[i], tables, calendar)
    },
  )

  cleared = join_batches(
    changes.size,
    blank_miss,
    i => changes[i].current.size(),
    (i, edit out) => {
      side = changes[i].current
      visits =
        visit_overruns(shortlists[i], changes[i].spans, side.visit_count, current, proposed, lowest)
      write_misses(edit out, visits, side.overall, shortlists[i], tables, calendar)
    },
  )

  reassigned = join_batches(
    changes.size,
    blank_pair,
    i => changes[i].reassigned.size,
    (i, edit out) => {
      write_reassignments(edit out, changes[i].reassigned, shortlists[i], tables, calendar)
    },
  )

  Comparison { teams, added, cleared, reassigned }
}

internal fn join_comparisons(teams: [TeamId], parts: [Comparison]) -> Comparison {
  Comparison {
    teams: teams.map(team => TeamChange {
      team,
      current: parts.sum(each => each.teams[Int(team)].current),
      proposed: parts.sum(each => each.teams[Int(team)].proposed),
    }),
    added: join_lists(parts, blank_miss, each => each.added[..]),
    cleared: join_lists(parts, blank_miss, each => each.cleared[..]),
    reassigned: join_lists(parts, blank_pair, each => each.reassigned[..]),
  }
}

inline fn join_lists<T: Plain>(
  parts: [Comparison],
  blank: T,
  list: pure fn(Comparison) -> [T],
) -> List<T> {
  join_batches(
    parts.size,
    blank,
    i => list(parts[i]).size,
    (i, edit out) => out.copy_from(list(parts[i])),
  )
}

fn write_misses(
  edit out: [Miss],
  visits: [VisitOverrun],
  overall: [Overrun],
  shortlist: Shortlist,
  tables: ClockTables,
  calendar: Calendar,
) {
  var ranks = RankSet.new(shortlist.rank_count)
  spec all = visits.map(visit => visit.overrun.rank) + overall.map(overrun => overrun.rank)
  for i, visit in visits {
    invariant ranks.is_filling() and ranks.added == all[..i]

    ranks.add(visit.overrun.rank)
  }

  for i, overrun in overall {
    invariant ranks.is_filling() and ranks.added == all[..visits.size + i]

    ranks.add(overrun.rank)
  }

  ranks.count(visits.size + overall.size)

  first_lead = shortlist.first_lead
  for visit in visits {
    out[ranks.place_of(visit.overrun.rank)] =
      miss_of(visit.overrun, :visit(visit.entered), first_lead, tables, calendar)
  }

  for overrun in overall {
    out[ranks.place_of(overrun.rank)] = miss_of(overrun, :overall, first_lead, tables, calendar)
  }
}

fn write_reassignments(
  edit out: [Reassignment],
  pairs: [(Overrun, Overrun)],
  shortlist: Shortlist,
  tables: ClockTables,
  calendar: Calendar,
) {
  var ranks = RankSet.new(shortlist.rank_count)
  spec all = pairs.map(pair => pair.0.rank)
  for i, (current, _) in pairs {
    invariant ranks.is_filling() and ranks.added == all[..i]

    ranks.add(current.rank)
  }

  ranks.count(pairs.size)

  for (current, proposed) in pairs {
    out[ranks.place_of(current.rank)] = Reassignment {
      current: miss_of(current, :overall, shortlist.first_lead, tables, calendar),
      proposed: miss_of(proposed, :overall, shortlist.first_lead, tables, calendar),
    }
  }
}

inline fn miss_of(
  overrun: Overrun,
  kind: DeadlineKind,
  first_lead: Size,
  tables: ClockTables,
  calendar: Calendar,
) -> Miss {
  Miss {
    lead: first_lead + overrun.lead,
    kind,
    due: calendar.time_reaching(overrun.due),
    stage: overrun.stage,
    team: tables.holder(overrun.stage),
    minutes_late: overrun.minutes_late,
  }
}
