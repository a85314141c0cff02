// Judges a batch's shortlist by two sets of deadlines, and finds where they differ.

import hint
import masks
import cpu/simd512
import ./batch { block_size, each_bit, lane_count, no_stage }
import ./clocks { ClockTables }
import ./deadlines { Limits }
import ./rules { StageId, max_stages }
import ./shortlist { LongLeads, Shortlist, Stints, Visits }

// A short form of a Miss. `lead` is a position in the batch, and `due` is in working minutes.
internal data Overrun { lead: u16, stage: StageId, due: u32, minutes_late: u32 }

internal data VisitOverrun { entered: Moment, overrun: Overrun }

// Each list is in order of lead, and then of time.
internal data Overruns { visits: List<VisitOverrun> = [], overall: List<Overrun> = [] }

internal fn Overruns.size(self) -> Size { @visits.size + @overall.size }

// `current` and `proposed` count each team's misses.
internal data Changes {
  current: [u32; max_stages] = [0; max_stages],
  proposed: [u32; max_stages] = [0; max_stages],
  added: Overruns = Overruns {},
  cleared: Overruns = Overruns {},
  reassigned: List<(Overrun, Overrun)> = [],
}

// No deadline may be under the shortlist's floors.
internal fn find_changes(
  shortlist: Shortlist,
  tables: ClockTables,
  current: Limits,
  proposed: Limits,
) -> Changes {
  var changes = Changes {}
  changes.judge_visits(shortlist.visits, tables, current, proposed)
  changes.judge_leads(shortlist, tables, current.overall, proposed.overall)
  changes
}

// Which clocks of a block ran past their deadline, under each set.
data Verdicts { current: u64 = 0, proposed: u64 = 0 }

// `stages` says where each of the clocks was.
inline fn Changes.count(edit self, tables: ClockTables, stages: [u8], verdicts: [Verdicts]) {
  for team in 0..tables.team_count {
    var is_ours = [u8(0); max_stages], current = 0, proposed = 0
    for stage in 0..max_stages { is_ours[stage] = u8(tables.team[stage] == u8(team)) }
    for i, missed in verdicts {
      block = stages.chunk(i, block_size)
      ours = masks.bitmask_x64(k => is_ours[Int(block[k] % max_stages)] != 0)
      current += (ours & missed.current).count_ones()
      proposed += (ours & missed.proposed).count_ones()
    }

    @current[team] += u32(current)
    @proposed[team] += u32(proposed)
  }
}

// Lists the positions of the bits that are set in each block's mask.
inline fn positions(block_count: Size, mask_of: fn(Size) -> u64) -> List<u32> {
  var count = 0
  for block in 0..block_count { count += mask_of(block).count_ones() }

  var found = List.filled(count, u32(0)), next: Size = 0
  if count == 0 { return found }
  for block in 0..block_count {
    each_bit(mask_of(block), k => {
      found[next] = u32(block * block_size + k)
      next += 1
    })
  }

  found
}

simd fn Changes.judge_visits(
  edit self,
  visits: Visits,
  tables: ClockTables,
  current: Limits,
  proposed: Limits,
) {
  simd512.enable()
  var verdicts = List.filled(visits.held.size / block_size, Verdicts {})
  for block, edit missed in verdicts {
    clocks = visits.held.chunk(block, block_size)
    stages = visits.stage.chunk(block, block_size)
    prefetch_block(visits.held, block + blocks_ahead)
    visits.stage.prefetch((block + blocks_ahead) * block_size)
    var before: u64 = 0, after: u64 = 0
    for row in 0..block_size / lane_count {
      var stage = [u32(0); lane_count], held = [u32(0); lane_count]
      for k in 0..lane_count { stage[k] = u32(stages[row * lane_count + k]) }
      for k in 0..lane_count { held[k] = clocks[row * lane_count + k] }
      before |= u64(masks.bitmask_x16(k => held[k] > current.visit[Int(stage[k] % max_stages)]))
        << (row * lane_count)
      after |= u64(masks.bitmask_x16(k => held[k] > proposed.visit[Int(stage[k] % max_stages)]))
        << (row * lane_count)
    }

    ended = masks.bitmask_x64(k => stages[k] < no_stage)
    missed = Verdicts { current: before & ended, proposed: after & ended }
  }

  added = positions(verdicts.size, i => verdicts[i].proposed & ~verdicts[i].current)
  cleared = positions(verdicts.size, i => verdicts[i].current & ~verdicts[i].proposed)
  @count(tables, visits.stage, verdicts)
  @added.visits = visit_overruns(visits, added, proposed)
  @cleared.visits = visit_overruns(visits, cleared, current)
}

fn visit_overruns(visits: Visits, missed: [u32], limits: Limits) -> List<VisitOverrun> {
  hint.no_inline()
  map_ahead(
    missed,
    visit => visits.details.prefetch(visit),
    visit => {
      stage = StageId(visits.stage[visit])
      deadline = limits.visit[Int(stage)]

      // The deadline is counted back from the first reading that had reached it.
      var reading: Size = visit
      while reading > 0
          and (visits.stage[reading - 1] >= no_stage) & (visits.held[reading - 1] >= deadline) {
        hint.cold_path()
        reading -= 1
      }

      detail = visits.details[reading]
      due = detail.now - (visits.held[reading] - deadline)
      minutes_late = visits.held[visit] - deadline
      VisitOverrun {
        entered: detail.entered,
        overrun: Overrun { lead: detail.lead, stage, due, minutes_late },
      }
    },
  )
}

// Which leads of a block need their stints searched.
data Unsettled { missed_once: u64 = 0, handed_on: u64 = 0 }

simd fn Changes.judge_leads(
  edit self,
  shortlist: Shortlist,
  tables: ClockTables,
  current: u32,
  proposed: u32,
) {
  simd512.enable()
  leads = shortlist.leads
  shorter = min(current, proposed)
  longer = max(current, proposed)
  block_count = leads.held.size / block_size
  var verdicts = List.filled(block_count, Verdicts {})
  var unsettled = List.filled(block_count, Unsettled {})
  for block in 0..block_count {
    prefetch_block(leads.held, block + blocks_ahead)
    prefetch_block(leads.last_handoff, block + blocks_ahead)
    leads.last_stage.prefetch(block * block_size)
    either = mask_over(leads.held.chunk(block, block_size), shorter)
    both = mask_over(leads.held.chunk(block, block_size), longer)

    // A lead that was already with its last team is that team's miss either way.
    handed_on = both & mask_over(leads.last_handoff.chunk(block, block_size), shorter - 1)
    verdicts[block] = Verdicts { current: both & ~handed_on, proposed: both & ~handed_on }
    unsettled[block] = Unsettled { missed_once: either & ~both, handed_on }
  }

  @count(tables, leads.last_stage, verdicts)

  missed_once = late_leads(leads, positions(block_count, i => unsettled[i].missed_once))
  overruns = overall_overruns(shortlist.stints, missed_once, shorter)
  edit counts = if proposed < current { @proposed } else { @current }
  for overrun in overruns { counts[Int(tables.holder(overrun.stage))] += 1 }
  if proposed < current { @added.overall = overruns } else { @cleared.overall = overruns }

  handed_on = late_leads(leads, positions(block_count, i => unsettled[i].handed_on))
  befores = overall_overruns(shortlist.stints, handed_on, current)
  afters = overall_overruns(shortlist.stints, handed_on, proposed)
  @reassigned.reserve_exact(handed_on.size)
  for i, before in befores {
    after = afters[i]
    @current[Int(tables.holder(before.stage))] += 1
    @proposed[Int(tables.holder(after.stage))] += 1
    if tables.holder(before.stage) != tables.holder(after.stage) {
      @reassigned.push((before, after))
    }
  }
}

inline fn mask_over(block: [u32], limit: u32) -> u64 {
  require block.size == block_size

  var mask: u64 = 0
  for row in 0..block_size / lane_count {
    var clocks = [u32(0); lane_count]
    for k in 0..lane_count { clocks[k] = block[row * lane_count + k] }
    mask |= u64(masks.bitmask_x16(k => clocks[k] > limit)) << (row * lane_count)
  }

  mask
}

// A shortlist is seldom in the cache, so each loop asks for its memory this far ahead.
const blocks_ahead = 8
const items_ahead = 16

inline fn prefetch_block(clocks: [u32], block: Int) {
  for row in 0..block_size / lane_count { clocks.prefetch(block * block_size + row * lane_count) }
}

inline fn map_ahead<T: Plain, U: Plain>(
  items: [T],
  prefetch: fn(T),
  convert: fn(T) -> U,
) -> List<U> {
  for item in items.first_items(items_ahead) { prefetch(item) }
  List.filled_by(items.size, i => {
    if items.get(i + items_ahead) is some(item) { prefetch(item) }
    convert(items[i])
  })
}

data LateLead { lead: u16, held: u32, first_stint: u32 }

fn late_leads(leads: LongLeads, late: [u32]) -> List<LateLead> {
  late.map(i => LateLead {
    lead: leads.details[i].lead,
    held: leads.held[i],
    first_stint: leads.details[i].first_stint,
  })
}

// The leads have to have missed the deadline, so that each has a stint that reaches it.
simd fn overall_overruns(stints: Stints, leads: [LateLead], deadline: u32) -> List<Overrun> {
  simd512.enable()
  hint.no_inline()
  found = map_ahead(
    leads,
    late => {
      for row in 0..3 { stints.held.prefetch(late.first_stint + row * lane_count) }
    },
    late => {
      stint = first_reaching(stints.held, late.first_stint, deadline)
      stints.details.prefetch(stint)
      stint
    },
  )

  List.filled_by(leads.size, i => Overrun {
    lead: leads[i].lead,
    stage: stints.details[found[i]].stage,
    due: stints.details[found[i]].now - (stints.held[found[i]] - deadline),
    minutes_late: leads[i].held - deadline,
  })
}

inline fn first_reaching(clocks: [u32], from: Size, deadline: u32) -> Size {
  var start = from
  loop {
    row = clocks[start..start + lane_count]
    reached = masks.bitmask_x16(k => row[k] >= deadline)
    if reached != 0 { return start + masks.first_set_bit(reached) }
    start += lane_count
  }
}
