// How batches' misses add up to a history's.

part of comparison

// The position after a shortlist's last lead.
internal spec fn end_of(shortlist: Shortlist) -> Int { shortlist.first_lead + shortlist.plain.size }

// The position after the leads of the first `count` shortlists, which begin at `first`.
internal spec fn leads_end(shortlists: [Shortlist], count: Int, first: Int) -> Int {
  if shortlists.get(count - 1) is some(last) { end_of(last) } else { first }
}

internal spec fn is_part_of(shortlist: Shortlist, plain: [Lead]) -> Bool {
  end_of(shortlist) <= plain.size
    and identical(shortlist.plain, plain[shortlist.first_lead..end_of(shortlist)])
}

// The shortlists have the leads from `first` on, with none skipped.
internal spec fn follow_on(shortlists: [Shortlist], plain: [Lead], first: Int) -> Bool {
  every i, shortlist in shortlists {
    shortlist.first_lead == leads_end(shortlists, i, first) and is_part_of(shortlist, plain)
  }
}

// Each shortlist serves both sets of deadlines, and has the changes that are true of its leads.
spec fn Judged.is_sound(self) -> Bool {
  @scales.allow(@current)
    and @scales.allow(@proposed)
    and follow_on(@shortlists, @plain, @first_lead)
    and (every lead in @plain { lead.is_in_order() })
    and @changes.size == @shortlists.size
    and every i, shortlist in @shortlists {
      shortlist.is_sound(@scales, @setting.clocks)
        and @changes[i].have_overall(shortlist.plain, @current, @proposed)
        and are_spans(@changes[i].spans, shortlist, @scales.floors, @current, @proposed, max_stages)
    }
}

// Asks what only this set counts as a miss.
spec fn Judged.question(self, set: DeadlineSet) -> Question {
  match set {
    :current => Question { missed: @current, met: @proposed, calendar: @setting.calendar }
    :proposed => Question { missed: @proposed, met: @current, calendar: @setting.calendar }
  }
}

spec fn is_miss_of(
  miss: Miss,
  overrun: Overrun,
  is_overall: Bool,
  first_lead: Int,
  setting: Setting,
) -> Bool {
  has_overrun(miss, overrun, first_lead, setting)
    and if is_overall { miss.kind is :overall } else { miss.kind is :visit(_) }
}

spec fn has_overrun(miss: Miss, overrun: Overrun, first_lead: Int, setting: Setting) -> Bool {
  miss.lead == first_lead + overrun.lead
    and miss.stage == overrun.stage
    and Int(miss.team) == setting.clocks.team[Int(overrun.stage)]
    and miss.minutes_late == overrun.minutes_late
    and setting.calendar.reaches(overrun.due, miss.due)
}

// `out` has a miss for each overrun, and nothing else.
spec fn are_written(
  out: [Miss],
  visits: [VisitOverrun],
  overall: [Overrun],
  first_lead: Int,
  setting: Setting,
) -> Bool {
  (every visit in visits {
    any miss in out { is_miss_of(miss, visit.overrun, false, first_lead, setting) }
  })
    and (every overrun in overall {
      any miss in out { is_miss_of(miss, overrun, true, first_lead, setting) }
    })
    and every miss in out {
      (any visit in visits { is_miss_of(miss, visit.overrun, false, first_lead, setting) })
        or any overrun in overall { is_miss_of(miss, overrun, true, first_lead, setting) }
    }
}

spec fn is_pair_of(
  written: Reassignment,
  pair: (Overrun, Overrun),
  first_lead: Int,
  setting: Setting,
) -> Bool {
  is_miss_of(written.current, pair.0, true, first_lead, setting)
    and is_miss_of(written.proposed, pair.1, true, first_lead, setting)
}

// The first `count` overruns are in their places. Those from `visit_count` on are overall ones.
spec fn are_in_place(
  out: [Miss],
  overruns: [Overrun],
  places: [Int],
  count: Int,
  visit_count: Int,
  first_lead: Int,
  setting: Setting,
) -> Bool {
  count <= min(overruns.size, places.size) and every i in 0..count {
    out.get(places[i]) is some(miss)
      and is_miss_of(miss, overruns[i], i >= visit_count, first_lead, setting)
  }
}

proof fn all_are_written(
  out: [Miss],
  visits: [VisitOverrun],
  overall: [Overrun],
  places: [Int],
  first_lead: Int,
  setting: Setting,
) {
  spec overruns = visits.map(visit => visit.overrun) + overall

  require places.size == overruns.size and every at in 0..out.size {
    any place in places { place == at }
  }

  require are_in_place(out, overruns, places, overruns.size, visits.size, first_lead, setting)

  claim are_written(out, visits, overall, first_lead, setting)
}

proof fn batch_is_answered(
  out: [Miss],
  visits: [VisitOverrun],
  overall: [Overrun],
  shortlist: Shortlist,
  plain: [Lead],
  missed: Limits,
  met: Limits,
  setting: Setting,
) {
  spec question = Question { missed, met, calendar: setting.calendar }

  require missed.teams.is_empty() and met.allow_a_minute()
  require every lead in plain { lead.is_in_order() }
  require is_part_of(shortlist, plain)
    and every lead in shortlist.plain { identical(lead.tables, setting.clocks) }
  require are_written(out, visits, overall, shortlist.first_lead, setting)
  require are_overall(overall, shortlist.plain, missed, met)
  require every visit in visits { visit.is_of(shortlist.plain, missed, met) }
  require list_visits(visits, shortlist.plain, missed, met, max_stages)

  claim question.is_answered(out, plain, shortlist.first_lead, end_of(shortlist))

  prove question.are_true(out, plain)
  prove every i, lead in shortlist.plain {
    question.are_all_of(out, shortlist.first_lead + i, lead)
  } by {
    model.no_clock_passes_unlimited(lead)
  }
}

spec fn part_at(misses: [Miss], bounds: [Int], i: Int) -> [Miss] {
  start = bounds.get(i) else return []
  end = bounds.get(i + 1) else return []
  if 0 <= start <= end <= misses.size { misses[start..end] } else { [] }
}

// The first `count` parts have the misses of the leads from `firsts[0]` to `firsts[count]`.
proof fn parts_are_answered(
  question: Question,
  misses: [Miss],
  bounds: [Int],
  plain: [Lead],
  firsts: [Int],
  count: Int,
) {
  require 0 <= count < firsts.size == bounds.size
    and are_bounds(bounds)
    and bounds[bounds.size - 1] == misses.size
  require every i in 0..bounds.size - 1 {
    question.is_answered(part_at(misses, bounds, i), plain, firsts[i], firsts[i + 1])
  }

  claim question.are_true(misses[..bounds[count]], plain)
  claim every position, lead in plain {
    if firsts[0] <= position < firsts[count] { question.are_all_of(misses, position, lead) }
  }

  decreases count

  if count > 0 {
    parts_are_answered(question, misses, bounds, plain, firsts, count - 1)
  }
}
