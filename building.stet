// Replays a history's batches on all cores, and gathers what they found.

part of handoff

// Returns none if an event is before the period, or enters an unknown stage.
fn build(
  rules: Rules,
  hours: WorkingHours,
  leads: [List<Event>],
  picked: Sample,
  period: Period,
) -> History? {
  claim if result is some(history) { history.is_of(rules, leads, period.as_of) }

  setting = Setting.new(rules, hours, period)
  scales = try picked.choose_scales(setting)

  team_count = setting.clocks.team_count
  var lines = blank_lines(leads.size, team_count)
  attempts = replay_batches(leads, picked.batch_size, setting, scales, edit lines)
  spec plain = leads.map(events => Lead.of(events, setting))
  spec tried = attempts

  var batches = List<Batch>(), shortlists = List<Shortlist>(), findings = List<Findings>()
  for i, attempt in take attempts {
    invariant every j in 0..min(i, shortlists.size) {
      tried[j] is some(done) and identical(done.shortlist, shortlists[j])
    }

    invariant shortlists.size == batches.size == i
      and every j, batch in batches { is_shortlist_of(shortlists[j], batch, setting, scales) }
    invariant every batch in batches {
      is_packed(batch, setting) and has_leads_of(batch, plain, setting)
    }

    replayed = try take attempt
    batches.push(take replayed.batch)
    shortlists.push(take replayed.shortlist)
    findings.push(take replayed.findings)
  }

  prove every i, shortlist in shortlists { is_part_of(shortlist, plain) } by {
    shortlist_is_a_part(shortlist, batches[i], plain, setting)
  }

  minutes = Timesheet { team_count, lines: Frozen.of(lines) }
  History {
    rules,
    setting,
    scales,
    batches,
    shortlists,
    findings,
    minutes,
    plain: proof_only(plain),
  }
}

// Replays batches of this size on all cores. Each writes its own page of the lines.
fn replay_batches(
  leads: [List<Event>],
  size: Size,
  setting: Setting,
  scales: Scales,
  edit lines: [u32],
) -> List<Replayed?> {
  spec plain = leads.map(events => Lead.of(events, setting))
  proved require scales.fit(setting.clocks)
  proved require lines.size == start_of_line(leads.size, setting.clocks.team_count)
  proved require every minutes in lines { minutes == 0 }
  claim every attempt in result {
    if attempt is some(replayed) {
      is_packed(replayed.batch, setting)
        and is_shortlist_of(replayed.shortlist, replayed.batch, setting, scales)
        and has_leads_of(replayed.batch, plain, setting)
    }
  }

  claim if every attempt in result { attempt is not none } { are_consecutive(result, leads.size) }
  claim if every attempt in result { attempt is not none } { has_lines(lines, plain, leads.size) }
  claim if every attempt in result { attempt is not none } {
    every events in leads { setting.accepts(events) }
  }

  team_count = setting.clocks.team_count
  (firsts, pages) = cut_into_batches(leads.size, size, team_count)
  attempts = parallel.map_parts(edit lines, pages, (i, edit page) => {
    invariant every at in pages[i]..lines.size { lines[at] == 0 }
    invariant if every lead in 0..firsts[i] { setting.accepts(leads[lead]) } {
      has_lines(lines, plain, firsts[i])
    }

    attempt =
      pack_and_replay(leads[firsts[i]..firsts[i + 1]], firsts[i], setting, scales, edit page)
    prove every lead in firsts[i]..firsts[i + 1] {
      if attempt is not none {
        plain[lead].is_in_order()
          and has_line_at(page, start_of_line(lead, team_count) - pages[i], plain[lead])
      }
    } by {
      prove start_of_line(lead, team_count) - pages[i]
        == start_of_line(lead - firsts[i], team_count)
      prove leads[firsts[i]..firsts[i + 1]][lead - firsts[i]] == leads[lead]
    }

    attempt
  })

  prove every i, attempt in attempts {
    if attempt is some(replayed) {
      replayed.batch.first_lead == firsts[i]
        and replayed.batch.lead_count == firsts[i + 1] - firsts[i]
    }
  }

  prove if every attempt in attempts { attempt is not none } {
    are_consecutive(attempts, leads.size)
  } by {
    batches_follow_on(attempts, firsts)
  }

  prove every i, attempt in attempts {
    attempt is none or every events in leads[firsts[i]..firsts[i + 1]] { setting.accepts(events) }
  }

  prove every i in 0..firsts.size {
    if every attempt in attempts { attempt is not none } {
      every lead in 0..firsts[i] { setting.accepts(leads[lead]) }
    }
  }

  attempts
}

// Returns where each batch's leads and its lines begin, and then where the last one's end.
fn cut_into_batches(lead_count: Size, size: Size, team_count: TeamCount) -> (List<Int>, List<Int>) {
  claim result.0.first() == 0 and result.0.last() == lead_count and result.1.size == result.0.size
  claim every i, first in result.0 {
    0 <= first <= lead_count and result.1[i] == start_of_line(first, team_count)
  }

  firsts = List.filled_by(lead_count.ceil_div(size) + 1, i => min(i * size, lead_count))
  pages = firsts.map(first => line_start(first, team_count))
  (firsts, pages)
}
