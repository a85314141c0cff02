// How other deadlines would change what was missed.

part team_changes, proofs/joining, proofs/team_changes

import parallel
import ./batch { Batch }
import ./changes {
  Changes, DeadlineSet, Overrun, VisitOverrun, are_overall, are_reassigned, are_spans, find_changes,
  list_visits, visit_overruns,
}
import ./clocks { TeamOverrun, are_team_overruns, find_team_overruns, list_clock, list_clocks }
import ./deadlines { DeadlineKind, Limits, Miss, TeamLimits }
import ./floors { Floors }
import ./joining { are_bounds, bounds_of, join_lists }
import ./misses { Question, is_comparison, is_reassignment, reports }
import ./model { Lead, TeamClock }
import ./ranks { RankSet }
import ./replay { Setting, is_packed, plain_leads }
import ./rules { StageId, TeamId, max_stages }
import ./shortlist { Scales, Shortlist }

// How many misses a team is charged with, under each set of deadlines.
pub data TeamChange { team: TeamId, current: Int = 0, proposed: Int = 0 }

// An overall deadline that's missed either way, but by different teams.
pub data Reassignment { current: Miss, proposed: Miss }

// The last three lists are in the order of a report's misses.
pub data Comparison {
  teams: List<TeamChange>,
  // These are only missed under the proposed deadlines.
  added: List<Miss> = [],
  // These are only missed under the current ones.
  cleared: List<Miss> = [],
  reassigned: List<Reassignment> = [],
}

const blank_miss = Miss {
  lead: 0,
  kind: :visit(Moment.epoch()),
  due: Moment.epoch(),
  stage: StageId(0),
  team: TeamId(0),
  minutes_late: 0,
}

const blank_pair = Reassignment { current: blank_miss, proposed: blank_miss }

// The changes are counted first, so that each batch can write its misses straight into their
// places.
internal fn compare_shortlists(
  shortlists: [Shortlist],
  scales: Scales,
  setting: Setting,
  current: Limits,
  proposed: Limits,
  plain: ProofOnly<List<Lead>>,
  first_lead: ProofOnly<Int>,
) -> Comparison {
  proved require scales.allow(current) and scales.allow(proposed)
  proved require every shortlist in shortlists { shortlist.is_sound(scales, setting.clocks) }
  proved require follow_on(shortlists, plain, first_lead)
  proved require every lead in plain { lead.is_in_order() }
  claim is_comparison(
    result,
    plain,
    first_lead,
    leads_end(shortlists, shortlists.size, first_lead),
    current,
    proposed,
    setting.calendar,
  )

  tables = setting.clocks
  changes = parallel.map(shortlists, list => find_changes(list, scales, tables, current, proposed))
  judged = Judged {
    shortlists,
    changes,
    setting,
    current,
    proposed,
    scales: proof_only(scales),
    plain,
    first_lead,
  }

  Comparison {
    teams: judged.count_by_team(),
    added: judged.list_misses(:proposed),
    cleared: judged.list_misses(:current),
    reassigned: judged.list_reassignments(),
  }
}

// Shortlists that have been judged by two sets of deadlines. `changes` has an item for each.
data Judged {
  shortlists: [Shortlist],
  changes: [Changes],
  setting: read Setting,
  current: Limits,
  proposed: Limits,
  scales: ProofOnly<Scales>,
  plain: ProofOnly<List<Lead>>,
  first_lead: ProofOnly<Int>,
}

// Returns this set's deadlines, and then the other's.
inline fn Judged.limits_from(self, set: DeadlineSet) -> (Limits, Limits) {
  if set is :proposed { (@proposed, @current) } else { (@current, @proposed) }
}

fn Judged.count_by_team(self) -> List<TeamChange> {
  var teams = List.filled_by(@setting.clocks.team_count, i => TeamChange { team: TeamId(u8(i)) })
  for batch in @changes {
    for team, edit row in teams {
      row.current += batch.current.by_team[team]
      row.proposed += batch.proposed.by_team[team]
    }
  }

  teams
}

// Lists what's missed under this set, and not under the other.
fn Judged.list_misses(self, set: DeadlineSet) -> List<Miss> {
  spec question = @question(set)
  proved require @is_sound()
  claim question.is_answered(
    result,
    @plain,
    @first_lead,
    leads_end(@shortlists, @shortlists.size, @first_lead),
  )

  (missed, met) = @limits_from(set)
  spec firsts = range_list(0, @shortlists.size + 1).map(i => leads_end(@shortlists, i, @first_lead))
  floors: ProofOnly<Floors> = proof_only(@scales.floors)
  bounds = bounds_of(@changes.size, i => @changes[i].side(set).size())
  var all = List.filled(bounds[@changes.size], blank_miss)
  parallel.parts(edit all, bounds, (i, edit out) => {
    invariant every j in 0..i {
      question.is_answered(part_at(all, bounds, j), @plain, firsts[j], firsts[j + 1])
    }

    shortlist = @shortlists[i]
    side = @changes[i].side(set)
    visits = visit_overruns(shortlist, @changes[i].spans, side.visit_count, missed, met, floors)
    write_misses(edit out, visits, side.overall, shortlist, @setting)
    proof batch_is_answered(out, visits, side.overall, shortlist, @plain, missed, met, @setting)
  })

  proof parts_are_answered(question, all, bounds, @plain, firsts, @changes.size)
  all
}

fn Judged.list_reassignments(self) -> List<Reassignment> {
  proved require @is_sound()
  claim every pair in result {
    is_reassignment(pair, @plain, @current, @proposed, @setting.calendar)
  }

  bounds = bounds_of(@changes.size, i => @changes[i].reassigned.size)
  var all = List.filled(bounds[@changes.size], blank_pair)
  if all.is_empty() { return all }

  parallel.parts(edit all, bounds, (i, edit out) => {
    write_reassignments(edit out, @changes[i].reassigned, @shortlists[i], @setting)
  })

  all
}

// `firsts` has each part's first lead, and then where the last part's leads end.
internal fn join_comparisons(
  teams: [TeamId],
  parts: [Comparison],
  plain: ProofOnly<List<Lead>>,
  firsts: ProofOnly<List<Int>>,
  added: ProofOnly<Question>,
) -> Comparison {
  proved require firsts.size == parts.size + 1 and every i, each in parts {
    is_comparison(each, plain, firsts[i], firsts[i + 1], added.met, added.missed, added.calendar)
  }

  claim is_comparison(
    result,
    plain,
    firsts[0],
    firsts[parts.size],
    added.met,
    added.missed,
    added.calendar,
  )

  (all_added, _added_bounds) =
    join_lists(List.filled_by(parts.size, i => parts[i].added[..]), blank_miss)
  (all_cleared, _cleared_bounds) =
    join_lists(List.filled_by(parts.size, i => parts[i].cleared[..]), blank_miss)
  (reassigned, _) = join_lists(List.filled_by(parts.size, i => parts[i].reassigned[..]), blank_pair)
  spec cleared = Question { missed: added.met, met: added.missed, calendar: added.calendar }
  proof parts_are_answered(added, all_added, _added_bounds, plain, firsts, parts.size)
  proof parts_are_answered(cleared, all_cleared, _cleared_bounds, plain, firsts, parts.size)
  Comparison {
    teams: teams.map(team => TeamChange {
      team,
      current: parts.sum(each => each.teams[Int(team)].current),
      proposed: parts.sum(each => each.teams[Int(team)].proposed),
    }),
    added: all_added,
    cleared: all_cleared,
    reassigned,
  }
}

fn write_misses(
  edit out: [Miss],
  visits: [VisitOverrun],
  overall: [Overrun],
  shortlist: Shortlist,
  setting: Setting,
) {
  // The room was counted from the buckets. If that were wrong, a blank miss would be reported.
  require out.size == visits.size + overall.size
  claim are_written(out, visits, overall, shortlist.first_lead, setting)

  if out.is_empty() { return }

  var ranks = RankSet.new(shortlist.rank_count)
  spec all = visits.map(visit => visit.overrun.rank) + overall.map(overrun => overrun.rank)
  for i, visit in visits {
    invariant ranks.is_filling() and ranks.added == all[..i]

    ranks.add(visit.overrun.rank)
  }

  for i, overrun in overall {
    invariant ranks.is_filling() and ranks.added == all[..visits.size + i]

    ranks.add(overrun.rank)
  }

  ranks.count(out.size)

  first_lead = shortlist.first_lead
  spec overruns = visits.map(visit => visit.overrun) + overall
  spec places = all.map(rank => ranks.place(rank))
  for i, visit in visits {
    invariant are_in_place(out, overruns, places, i, visits.size, first_lead, setting)

    place = ranks.place_of(visit.overrun.rank)
    prove place == places[i]
    out[place] = miss_of(visit.overrun, :visit(visit.entered), first_lead, setting)
  }

  for i, overrun in overall {
    invariant are_in_place(out, overruns, places, visits.size + i, visits.size, first_lead, setting)

    place = ranks.place_of(overrun.rank)
    prove place == places[visits.size + i]
    out[place] = miss_of(overrun, :overall, first_lead, setting)
  }

  proof all_are_written(out, visits, overall, places, first_lead, setting)
}

fn write_reassignments(
  edit out: [Reassignment],
  pairs: [(Overrun, Overrun)],
  shortlist: Shortlist,
  setting: Setting,
) {
  require out.size == pairs.size
  claim every written in out {
    any pair in pairs { is_pair_of(written, pair, shortlist.first_lead, setting) }
  }

  var ranks = RankSet.new(shortlist.rank_count)
  spec all = pairs.map(pair => pair.0.rank)
  for i, (current, _) in pairs {
    invariant ranks.is_filling() and ranks.added == all[..i]

    ranks.add(current.rank)
  }

  ranks.count(pairs.size)

  for i, (current, proposed) in pairs {
    invariant every j in 0..i {
      out.get(ranks.place(all[j])) is some(written)
        and is_pair_of(written, pairs[j], shortlist.first_lead, setting)
    }

    prove current.rank == all[i]
    out[ranks.place_of(current.rank)] = Reassignment {
      current: miss_of(current, :overall, shortlist.first_lead, setting),
      proposed: miss_of(proposed, :overall, shortlist.first_lead, setting),
    }
  }
}

inline fn miss_of(
  overrun: Overrun,
  kind: DeadlineKind,
  first_lead: Size,
  setting: Setting,
) -> Miss {
  claim result.kind == kind and has_overrun(result, overrun, first_lead, setting)

  Miss {
    lead: first_lead + overrun.lead,
    kind,
    due: setting.calendar.time_reaching(overrun.due),
    stage: overrun.stage,
    team: setting.clocks.holder(overrun.stage),
    minutes_late: overrun.minutes_late,
  }
}
