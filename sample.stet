// Guesses about a history, from a few of its leads. A bad guess costs time or memory, and never
// changes an answer.

import ./batch { Event, Period }
import ./calendar { can_cover }
import ./deadlines { Limits, unlimited }
import ./replay { Setting, pack_and_replay }
import ./rules { max_stages }
import ./shortlist { Floors }

const sample_size = 512

internal type Sample { leads: List<List<Event>> }

// Picks leads at even steps, from the first to the last. A small history isn't worth sampling.
internal fn Sample.of(leads: [List<Event>]) -> Sample {
  size = if leads.size < 4 * sample_size { 0 } else { sample_size }
  Sample { leads: List.filled_by(size, i => leads[i * (leads.size - 1) / (sample_size - 1)]) }
}

// Goes back half as far again as the sample does, and a month more.
internal fn Sample.guess_period(self, as_of: Moment) -> Period? {
  earliest = try @leads.filter_map(lead => lead.min_by(event => event.at)?.at).min()
  first = min(earliest - (as_of - earliest) / 2, as_of) - 30 * 24h
  if can_cover(first, as_of) { Period { first, as_of } } else { none }
}

// Picks floors that keep the longest quarter of each stage's visits, and the longer half of the
// leads, since deadlines are seldom set so that more than those miss them. Where the sample shows
// nothing, they keep every clock that ran. Returns none if the sample can't be packed.
internal fn Sample.choose_floors(self, setting: Setting) -> Floors? {
  lowest = Floors.new(Limits { visit: [1; max_stages], overall: 1 }, setting.clocks)
  if @leads.is_empty() { return lowest }

  var unused_page = List.filled(@leads.size * (setting.clocks.team_count + 1), u32(0))
  replayed = try pack_and_replay(@leads, 0, setting, lowest, edit unused_page)
  all = replayed.shortlist

  var limits = Limits { ..lowest.limits, overall: percentile(all.leads.map(lead => lead.held), 50) }
  for stage in 0..max_stages {
    if not setting.clocks.is_open(stage) { continue }

    span = all.visit_buckets.span(lowest.by_stage, stage, 1, unlimited)
    ends = all.visits[span.start..span.end].filter(reading => reading.is_end)
    limits.visit[stage] = percentile(ends.map(reading => reading.held), 75)
  }

  Floors.new(limits, setting.clocks)
}

fn percentile(clocks: [u32], percent: Int) -> u32 {
  if clocks.is_empty() { 1 } else { clocks.sorted()[clocks.size * percent / 100] }
}
