// Guesses about a history, from a few of its leads. A bad guess costs time or memory, and never
// changes an answer.

import ./batch { Event, Period, lane_count, max_batch_size }
import ./calendar { can_cover }
import ./deadlines { unlimited }
import ./floors { Floors }
import ./replay { Setting, pack_and_replay }
import ./rules { max_stages }
import ./shortlist { Scales }
import ./timesheet { blank_lines }

// A batch with about this many events fits a core's cache, and is a small enough job to share out.
const events_per_batch = 65_536

internal data Sample { leads: List<List<Event>>, batch_size: Size }

// The sample is an eighth of a batch. A history that's under half of one isn't worth sampling.
internal fn Sample.of(leads: [List<Event>]) -> Sample {
  sizes = spread(leads.size, min(leads.size, 512)).map(i => leads[i].size)
  batch_size =
    (events_per_batch * sizes.size / max(1, sizes.sum())).clamp(8 * lane_count, max_batch_size)
  count = if leads.size < batch_size / 2 { 0 } else { batch_size / 8 }
  Sample { leads: spread(leads.size, count).map(i => leads[i]), batch_size }
}

// Picks positions at even steps, from the first to the last.
fn spread(size: Size, count: Size) -> List<Int> {
  List.filled_by(count, i => i * (size - 1) / max(1, count - 1))
}

// Goes back half as far again as the sample does, and a month more.
internal fn Sample.guess_period(self, as_of: Moment) -> Period? {
  earliest = try @leads.filter_map(lead => lead.min_by(event => event.at)?.at).min()
  first = min(earliest - (as_of - earliest) / 2, as_of) - 30 * 24h
  if can_cover(first, as_of) { Period { first, as_of } } else { none }
}

// Picks floors that keep the longest quarter of each stage's visits, and the longer half of the
// leads, since deadlines are seldom set so that more than those miss them. Where the sample shows
// too little, they keep every clock that ran. Returns none if the sample can't be packed.
internal fn Sample.choose_scales(self, setting: Setting) -> Scales? {
  claim if result is some(scales) { scales.fit(setting.clocks) }

  lowest = Scales.new(Floors { visit: [1; max_stages], overall: 1 }, setting.clocks)
  if @leads.is_empty() { return lowest }

  var unused_page = blank_lines(@leads.size, setting.clocks.team_count)
  replayed = try pack_and_replay(@leads, 0, setting, lowest, edit unused_page)
  all = replayed.shortlist

  var floors = Floors { ..lowest.floors, overall: percentile(all.leads.map(lead => lead.held), 50) }
  for stage in 0..max_stages {
    if not setting.clocks.is_open(stage) { continue }

    span = all.visit_buckets.span(lowest.by_stage, stage, 1, unlimited)
    ends = all.visits[span.start..span.end].filter(reading => reading.is_end)
    floors.visit[stage] = percentile(ends.map(reading => reading.held), 75)
  }

  Scales.new(floors, setting.clocks)
}

// A few visits to a rare stage could set its floor far too high, which would slow every replay.
fn percentile(clocks: [u32], percent: Int) -> u32 {
  if clocks.size < 16 { 1 } else { clocks.sorted()[clocks.size * percent / 100] }
}
