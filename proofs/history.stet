// How a history's batches add up to its leads.

part of handoff

spec fn has_leads_of(batch: Batch, plain: [Lead], setting: Setting) -> Bool {
  batch.first_lead + batch.lead_count <= plain.size and every i in 0..batch.lead_count {
    identical(plain_lead(batch, i, setting), plain[batch.first_lead + i])
  }
}

spec fn has_lines(lines: [u32], plain: [Lead], count: Int) -> Bool {
  count <= plain.size
    and every i in 0..count { plain[i].is_in_order() and has_line(lines, i, plain[i]) }
}

// The position after the leads of the first `count` batches.
spec fn attempts_end(attempts: [Replayed?], count: Int) -> Int {
  if 0 < count <= attempts.size and attempts[count - 1] is some(last) {
    last.batch.first_lead + last.batch.lead_count
  } else {
    0
  }
}

spec fn are_consecutive(attempts: [Replayed?], lead_count: Int) -> Bool {
  attempts_end(attempts, attempts.size) == lead_count and every i, attempt in attempts {
    attempt is some(replayed) and replayed.batch.first_lead == attempts_end(attempts, i)
  }
}

proof fn batches_follow_on(attempts: [Replayed?], firsts: [Int]) {
  require firsts.size == attempts.size + 1 and firsts[0] == 0
  require every i, attempt in attempts {
    attempt is some(replayed)
      and replayed.batch.first_lead == firsts[i]
      and replayed.batch.lead_count == firsts[i + 1] - firsts[i]
  }

  claim are_consecutive(attempts, firsts[attempts.size])
}

proof fn shortlist_is_a_part(shortlist: Shortlist, batch: Batch, plain: [Lead], setting: Setting) {
  require has_leads_of(batch, plain, setting) and batch.lead_count == batch.leads.size
  require shortlist.first_lead == batch.first_lead
    and identical(shortlist.plain, replay.plain_leads(batch, setting))
  claim is_part_of(shortlist, plain)
}

// The history and the rerun have, between them, every clock that either set of deadlines needs.
spec fn History.is_served_by(self, rerun: Rerun, current: Limits, proposed: Limits) -> Bool {
  floors = (rerun.lower_scales else @scales).floors
  floors.are_within(current)
    and floors.are_within(proposed)
    and (if rerun.lower_scales is some(scales) { scales.fit(@setting.clocks) })
    and match rerun.team_limits {
      some(limits) => limits.have_shorter_cutoffs(current, proposed)
      none => current.teams.is_empty() and proposed.teams.is_empty()
    }
}
