// The clocks of a batch that ran long enough to miss a deadline.
//
// Deadlines don't change how a clock runs, so one replay serves any number of them. Most clocks
// stop too soon to matter, and only those that reached a *floor* are kept. A shortlist has all
// that's needed to judge deadlines that are at least as long as its floors.

part proofs/long_leads, proofs/visits

import masks { Lane16 }
import ./batch { Batch, Group, lane_count, max_batch_size }
import ./rows { block_size }
import ./buckets { Buckets, Scale, Span, all_are_placed, buckets_rise }
import ./clocks { ClockTables, Trace, pause_mark, stage_bits, stint_mark, visit_mark }
import ./deadlines { Limits, unlimited }
import ./model { HeldMinute, Lead, Standing, counted_back, team_of }
import ./proofs/counting { count_at, in_order_of, place_of, source_of, start_of }
import ./rules { StageId, TeamId, max_stages, no_team }

// Floors, and the scales that a shortlist with them is sorted by.
internal type Floors {
  internal readonly limits: Limits,
  internal readonly by_stage: Scale,
  internal readonly by_team: Scale,
  internal readonly by_handoff: Scale,
}
  claim @limits.allow_a_minute()

// No deadline is under its floor.
internal spec fn Floors.allow(self, limits: Limits) -> Bool { @limits.are_within(limits) }

// No bucket serves two of these tables' open stages.
internal spec fn Floors.fit(self, tables: ClockTables) -> Bool {
  every stage in 0..max_stages {
    every earlier in 0..stage {
      team_of(tables, stage) == no_team
        or @by_stage.bucket(earlier, unlimited) < @by_stage.bucket(stage, @limits.visit[stage])
    }
  }
}

internal fn Floors.new(limits: Limits, tables: ClockTables) -> Floors {
  require limits.overall >= 1 and limits.visit.all(floor => floor >= 1)
  claim result.limits == limits and result.fit(tables)

  visits =
    List.filled_by(max_stages, i => if tables.is_open(i) { limits.visit[i] } else { unlimited })
  Floors {
    limits,
    by_stage: Scale.new(visits, tables.end_minute),
    by_team: Scale.new(List.filled(tables.team_count, limits.overall), tables.end_minute),
    by_handoff: Scale.new([limits.overall], tables.end_minute),
  }
}

internal data Shortlist {
  first_lead: Size,
  rank_count: Size,
  // These are sorted by stage, and by how long the visit was.
  visits: List<Reading>,
  visit_buckets: Buckets,
  // These are sorted by their last team, and by their overall clock.
  leads: List<LongLead>,
  lead_buckets: Buckets,
  // Those that changed teams after reaching the floor are here too, sorted by when they last did.
  handed_on: List<LongLead>,
  handoff_buckets: Buckets,
  stints: Stints,
  // The plain replay of each of the batch's leads.
  plain: ProofOnly<List<Lead>>,
}

// The shortlist is true to its leads' plain replays, and has every clock that reached its floor.
internal spec fn Shortlist.is_sound(self, floors: Floors, tables: ClockTables) -> Bool {
  floors.fit(tables)
    and @plain.size <= max_batch_size
    and @has_long_leads(floors)
    and are_sorted_visits(@visits, @visit_buckets, @plain, floors)
    and every lead in @plain { identical(lead.tables, tables) }
}

// A visit's clock is read as the visit ends, and at each pause once it has reached its floor. So it
// runs without a break from a deadline to the next reading. A visit's readings are kept together.
internal data Reading {
  entered: Moment = Moment.epoch(),
  held: u32 = 0,
  // The calendar's count of working minutes.
  now: u32 = 0,
  // Ranks number a batch's readings and leads in the order that a Report would list their misses.
  rank: u32 = 0,
  lead: u16 = 0,
  is_end: Bool = false,
  // The lead's last step before the reading.
  step: ProofOnly<Int> = proof_only(0),
  bucket: ProofOnly<Int> = proof_only(0),
}

internal data LongLead {
  held: u32 = 0,
  first_stint: u32 = 0,
  rank: u32 = 0,
  lead: u16 = 0,
  last_team: TeamId = TeamId(0),
}

// A stint is the minutes for which a lead was held between two events. `held` is the overall clock
// at its end.
internal data Stints { held: List<u32>, details: List<StintDetail> }

internal data StintDetail { now: u32 = 0, stage: StageId = StageId(0) }

data DraftReading {
  entered: Moment,
  held: u32,
  now: u32,
  lead: u16,
  marks: u8,
  step: ProofOnly<Int>,
}

data DraftLead { lead: LongLead, last_handoff: u32 }

// A shortlist that's still in the order of the batch's groups.
internal type Draft {
  visits: List<DraftReading> = [],
  leads: List<DraftLead> = [],
  stints: Stints = Stints { held: [], details: [] },
  // The plain replay of each of the batch's leads.
  plain: ProofOnly<List<Lead>>,
  floors: ProofOnly<Limits>,
}

// All that the draft has is true of these leads.
internal spec fn Draft.is_of(self, plain: [Lead], floors: Limits) -> Bool {
  identical(@plain, plain)
    and @floors == floors
    and plain.size <= max_batch_size
    and @stints.held.size == @stints.details.size
    and are_long_leads(@leads, plain, @stints, floors.overall)
    and are_linked(@visits, plain, floors)
    and have_all_ended(@visits, plain.size)
}

// The draft has each of this lead's clocks that reached its floor.
internal spec fn Draft.lists(self, position: Int) -> Bool {
  @plain.get(position) is some(lead)
    and lists_lead(@leads, position, lead, @floors.overall)
    and list_readings(@visits, position, lead, @floors, lead.steps.size)
}

// The lists start with room for a usual share of the batch.
internal fn Draft.new(
  batch: Batch,
  plain: ProofOnly<List<Lead>>,
  floors: ProofOnly<Limits>,
) -> Draft {
  proved require floors.allow_a_minute() and plain.size <= max_batch_size
  claim result.is_of(plain, floors)
  claim every position, lead in plain { lead.steps.size > 0 or result.lists(position) }

  var draft = Draft { plain, floors }
  draft.visits.reserve(batch.slot_count / 4)
  draft.leads.reserve(batch.lead_count)
  draft.stints.held.reserve(batch.slot_count / 4)
  draft.stints.details.reserve(batch.slot_count / 4)
  draft
}

// `lanes` has the plain replay of each of the group's leads.
internal simd fn Draft.add(
  edit self,
  batch: Batch,
  group: Group,
  trace: Trace,
  lanes: ProofOnly<List<Lead>>,
) {
  proved require @is_of(@plain, @floors) and trace.is_of(lanes, group.slot_count, @floors)
  proved require are_lanes(lanes, group, @plain)
    and group.rows_in(batch.widths).first() is some(width)
    and width == lanes.size
  claim @is_of(old @plain, old @floors) and every k in 0..lanes.size { @lists(group.leads[k]) }
  claim every position in 0..@plain.size {
    if (old self).lists(position) { @lists(position) }
  }

  add_readings(edit @visits, batch, group, trace, lanes, @plain, @floors)

  spec before = @stints
  firsts = @stints.add(group, batch.widths[group.first_row], trace, lanes, @floors)
  proof long_leads_stay(@leads, @plain, before, @stints, @floors.overall)
  add_leads(edit @leads, group, batch.widths[group.first_row], trace, firsts)
  prove every k, lead in lanes {
    lists_lead(@leads, group.leads[k], lead, @floors.overall) and every draft in @leads {
      if draft.is_from(group, trace, firsts, k) and trace.overall.stint_count[k] > 0 {
        draft.is_of(lead, @stints, @floors.overall)
      }
    }
  } by {
    all_stints_reach(@stints, firsts[k], lead, @floors)
    model.stints_reach(lead, @floors, lead.steps.size, @floors.overall)
    model.held_minutes_have_teams(lead, lead.steps.size)
  }
}

inline fn add_readings(
  edit readings: List<DraftReading>,
  batch: Batch,
  group: Group,
  trace: Trace,
  lanes: ProofOnly<List<Lead>>,
  plain: ProofOnly<List<Lead>>,
  floors: ProofOnly<Limits>,
) {
  proved require trace.is_of(lanes, group.slot_count, floors) and are_lanes(lanes, group, plain)
  proved require are_linked(readings, plain, floors) and have_all_ended(readings, plain.size)
  claim are_linked(readings, plain, floors) and have_all_ended(readings, plain.size)
  claim (old readings).is_prefix_of(readings)
  claim every k, lead in lanes {
    list_readings(readings, group.leads[k], lead, floors, lead.steps.size)
  }

  var scan = Scan { mark: visit_mark, slot_count: group.slot_count }
  spec var from = 0
  while scan.next(trace, proof_only(from)) is some(slot) {
    invariant scan.is_at(trace, from) and (old readings).is_prefix_of(readings)
    invariant are_linked(readings, plain, floors)
    invariant every k, lead in lanes {
      are_read_to(readings, group.leads[k], lead, floors, trace.steps_before(k, from))
    }

    invariant every lead in 0..plain.size {
      last_link(readings, lead) == -1 or any k in 0..lanes.size { group.leads[k] == lead }
    }

    prove every k, lead in lanes {
      are_read_to(readings, group.leads[k], lead, floors, trace.steps_before(k, slot))
    } by {
      clocks.unmarked_steps(trace, lanes, group.slot_count, floors, k, from, slot)
      model.unread_steps(lead, floors, trace.steps_before(k, from), trace.steps_before(k, slot))
    }

    lane = trace.lane[slot]
    reading = DraftReading {
      entered: batch.time_at(group.first_slot + trace.entry_slot[slot]),
      held: trace.visit_held[slot],
      now: trace.now[slot],
      lead: group.leads[lane],
      marks: trace.marks[slot],
      step: proof_only(trace.steps_before(lane, slot)),
    }

    prove trace.entry(slot).records(lane, lanes[lane], reading.step, floors)
    proof one_more_reading(readings, reading, plain, floors)
    readings.push(reading)
    spec from = slot + 1
  }

  prove every k, lead in lanes {
    last_link(readings, group.leads[k]) == -1
      and list_readings(readings, group.leads[k], lead, floors, lead.steps.size)
  } by {
    spec end = trace.steps_before(k, group.slot_count)
    clocks.unmarked_steps(trace, lanes, group.slot_count, floors, k, from, group.slot_count)
    model.unread_steps(lead, floors, trace.steps_before(k, from), end)
    model.the_last_visit_ends(lead, floors, end)
  }
}

// Adds each lane's stints together, and returns where they begin.
inline fn Stints.add(
  edit self,
  group: Group,
  width: u8,
  trace: Trace,
  lanes: ProofOnly<List<Lead>>,
  floors: ProofOnly<Limits>,
) -> [u32; lane_count] {
  proved require trace.is_of(lanes, group.slot_count, floors) and width == lanes.size
  proved require @held.size == @details.size
  claim @extend(old self) and @held.size == @details.size
  claim every k, lead in lanes {
    @begin_with(result[k], lead, floors, trace.overall.stint_count[k])
  }

  counts = trace.overall.stint_count
  var firsts = [u32(0); lane_count], end = u32(@held.size)
  for k in 0..Int(width) {
    invariant end == old @held.size + first_stint(counts, k)
    invariant every lane in 0..k { firsts[lane] == old @held.size + first_stint(counts, lane) }

    firsts[k] = end
    end += counts[k]
  }

  @held.grow_to(end, 0)
  @details.grow_to(end, StintDetail {})
  edit held = @held[..end]
  edit details = @details[..end]
  var places = copy firsts, scan = Scan { mark: stint_mark, slot_count: group.slot_count }
  spec var from = 0
  while scan.next(trace, proof_only(from)) is some(slot) {
    invariant scan.is_at(trace, from)
    invariant (old @held).is_prefix_of(held) and (old @details).is_prefix_of(details)
    invariant every k, lead in lanes {
      places[k] == firsts[k] + stints_before(trace, lead, floors, k, from)
    }

    invariant every k, lead in lanes {
      Stints { held, details }.begin_with(firsts[k], lead, floors, places[k] - firsts[k])
    }

    lane = trace.lane[slot]
    proof next_stint(trace, lanes, group.slot_count, floors, lane, from, slot)
    place = places[lane]
    held[place] = trace.held[slot]
    details[place] = StintDetail {
      now: trace.now[slot],
      stage: StageId(trace.marks[slot] & stage_bits),
    }

    places[lane] = place + 1
    prove every k, lead in lanes {
      places[k] == firsts[k] + stints_before(trace, lead, floors, k, slot + 1)
    } by {
      next_stint(trace, lanes, group.slot_count, floors, k, from, slot)
    }

    spec from = slot + 1
  }

  prove every k in 0..lanes.size { places[k] - firsts[k] == counts[k] } by {
    no_more_stints(trace, lanes, group.slot_count, floors, k, from)
  }

  firsts
}

inline fn add_leads(
  edit drafts: List<DraftLead>,
  group: Group,
  width: u8,
  trace: Trace,
  firsts: [u32; lane_count],
) {
  require width <= lane_count
  spec counts = trace.overall.stint_count
  claim (old drafts).is_prefix_of(drafts)
  claim every k in 0..Int(width) {
    counts[k] == 0 or (any draft in drafts { draft.is_from(group, trace, firsts, k) })
  }

  claim every i in old drafts.size..drafts.size {
    any k in 0..Int(width) { counts[k] > 0 and drafts[i].is_from(group, trace, firsts, k) }
  }

  var rest = u64(masks.bitmask_x16(k => (u32(k) < width) & (trace.overall.stint_count[k] > 0)))
  while rest != 0 {
    invariant (old drafts).is_prefix_of(drafts)
    invariant every k in 0..64 { not has_bit(rest, k) or (k < width and counts[k] > 0) }
    invariant every k in 0..Int(width) {
      counts[k] == 0
        or has_bit(rest, k)
        or (any draft in drafts { draft.is_from(group, trace, firsts, k) })
    }

    invariant every i in old drafts.size..drafts.size {
      any k in 0..Int(width) { counts[k] > 0 and drafts[i].is_from(group, trace, firsts, k) }
    }

    drafts.push(draft_lead(group, trace, firsts, masks.first_set_bit(rest)))
    rest = masks.clear_first_set_bit(rest)
  }
}

inline fn draft_lead(
  group: Group,
  trace: Trace,
  firsts: [u32; lane_count],
  k: Lane16,
) -> DraftLead {
  lead = LongLead {
    held: trace.total_held[k],
    first_stint: firsts[k],
    lead: group.leads[k],
    last_team: TeamId(u8(trace.overall.last_team[k])),
  }

  DraftLead { lead, last_handoff: trace.overall.last_handoff[k] }
}

// Finds the slots that have a mark, in order. `rest` has a bit for each that's left in the block
// before `end`.
data Scan { mark: u8, slot_count: u32, end: Size = 0, rest: u64 = 0 }

// The scan has given every marked slot before `from`, and no other.
spec fn Scan.is_at(self, trace: Trace, from: Int) -> Bool {
  start = @end - block_size
  0 <= from <= min(@end, Int(@slot_count))
    and trace.lacks(@mark, from, start)
    and every slot in start..@end {
      has_bit(@rest, slot - start) == (from <= slot < @slot_count and trace.has(@mark, slot))
    }
}

inline fn Scan.next(edit self, trace: Trace, from: ProofOnly<Int>) -> Size? {
  proved require @is_at(trace, from)
  claim trace.lacks(@mark, from, result else @slot_count)
  claim if result is some(slot) {
    from <= slot < @slot_count and trace.has(@mark, slot) and @is_at(trace, slot + 1)
  }

  while @rest == 0 {
    invariant @is_at(trace, from)

    if @end >= @slot_count { return none }

    block = trace.marks[@end..@end + block_size]
    @end += block_size

    // Past the group's end, there are marks from earlier groups.
    inside = u64.max_value() >> max(0, @end - @slot_count)
    marked = masks.bitmask_x64(k => (block[k] & @mark) != 0)
    @rest = inside & marked
    prove every k in 0..block_size {
      has_bit(@rest, k) == (has_bit(marked, k) and @end - block_size + k < @slot_count)
    }
  }

  slot = @end - block_size + masks.first_set_bit(@rest)
  @rest = masks.clear_first_set_bit(@rest)
  slot
}

internal fn Draft.finish(take self, batch: Batch, floors: Floors) -> Shortlist {
  proved require @is_of(@plain, floors.limits)
    and every position in 0..@plain.size { @lists(position) }
  claim result.first_lead == batch.first_lead
  claim identical(result.plain, old @plain) and result.has_long_leads(floors)
  claim are_sorted_visits(result.visits, result.visit_buckets, result.plain, floors)

  (order, ends) = order_by_lead(@visits, batch.lead_count)

  spec by_team = @leads.map(draft => draft.team_bucket(floors))
  (leads, lead_buckets) = sort_leads(
    @leads,
    ends,
    floors.by_team,
    proof_only(by_team),
    draft => draft.team_bucket(floors),
  )

  moved = @leads.filter(draft => draft.last_handoff >= floors.limits.overall)
  spec by_handoff = moved.map(draft => draft.handoff_bucket(floors))
  (handed_on, handoff_buckets) = sort_leads(
    moved,
    ends,
    floors.by_handoff,
    proof_only(by_handoff),
    draft => draft.handoff_bucket(floors),
  )

  (visits, visit_buckets) = @sort_visits(order, floors)

  spec drafts = @leads
  spec plain = @plain
  spec unpadded = @stints
  stints = (take @stints).padded()
  proof long_leads_stay(drafts, plain, unpadded, stints, floors.limits.overall)
  Shortlist {
    first_lead: batch.first_lead,
    rank_count: order.size + batch.lead_count,
    visits,
    visit_buckets,
    leads,
    lead_buckets,
    handed_on,
    handoff_buckets,
    stints,
    plain: @plain,
  }
}

// A whole vector can then be loaded from any stint.
fn Stints.padded(take self) -> Stints {
  claim result.extend(old self)

  @held.grow_by(lane_count, 0)
  @held.shrink_to_fit()
  @details.shrink_to_fit()
  self
}

// A counting sort brings each lead's readings together. Also returns where each lead's end.
inline fn order_by_lead(drafts: [DraftReading], lead_count: Size) -> (List<u32>, List<u32>) {
  claim is_by_lead(result.0, drafts)

  spec keys = drafts.map(draft => Int(draft.lead))
  var ends = List.filled(lead_count, u32(0)), taken: u32 = 0
  for i, draft in drafts {
    invariant every lead, end in ends { end == count_at(keys, lead, i) }

    ends[draft.lead] += 1
  }

  proof counting.first_start(keys, 0)
  for position, edit end in ends {
    invariant taken == start_of(keys, position)
    invariant every lead in 0..ends.size {
      ends[lead]
        == if lead < position { start_of(keys, lead) } else { count_at(keys, lead, keys.size) }
    }

    proof counting.next_start(keys, position)
    (end, taken) = (taken, taken + end)
  }

  proof counting.places_are_filled(keys)
  var order = List.filled(drafts.size, u32(0))
  for i, draft in drafts {
    invariant every lead, end in ends { end == start_of(keys, lead) + count_at(keys, lead, i) }
    invariant order.size == drafts.size and every j in 0..i { order[place_of(keys, j)] == j }

    place = ends[draft.lead]
    prove place == place_of(keys, i)
    order[place] = u32(i)
    ends[draft.lead] = place + 1
  }

  (order, ends)
}

inline fn DraftLead.team_bucket(self, floors: Floors) -> Int {
  floors.by_team.bucket(Int(@lead.last_team), @lead.held)
}

inline fn DraftLead.handoff_bucket(self, floors: Floors) -> Int {
  floors.by_handoff.bucket(0, @last_handoff)
}

inline fn sort_leads(
  drafts: [DraftLead],
  reading_ends: [u32],
  scale: Scale,
  keys: ProofOnly<List<Int>>,
  bucket_of: fn(DraftLead) -> Int,
) -> (List<LongLead>, Buckets) {
  proved require keys.size == drafts.size
    and every i, draft in drafts { keys[i] == bucket_of(draft) }
  claim are_sorted_leads(result.0, result.1, drafts, keys)

  var leads = List.filled(drafts.size, LongLead {}), buckets = Buckets.new(scale)
  for i, draft in drafts {
    invariant buckets.have_counted(keys, 0, i) and every j in 0..i { keys[j] >= 0 }

    buckets.count(bucket_of(draft), true)
  }

  buckets.lay_out(scale, proof_only(keys))
  proof counting.places_are_filled(keys)
  for i, draft in reverse drafts {
    invariant buckets.have_placed(keys, i) and leads.size == drafts.size
    invariant every j in i..drafts.size { leads[place_of(keys, j)].is_copy_of(drafts[j]) }

    place = buckets.place(bucket_of(draft))
    prove place == place_of(keys, i)
    leads[place] = LongLead { ..draft.lead, rank: reading_ends[draft.lead.lead] + draft.lead.lead }
  }

  proof all_are_placed(buckets, keys)
  (leads, buckets)
}

// `order` lists the drafts by lead, and then by time.
fn Draft.sort_visits(self, order: [u32], floors: Floors) -> (List<Reading>, Buckets) {
  spec plain = @plain
  proved require is_by_lead(order, @visits)
    and @is_of(plain, floors.limits)
    and every position in 0..plain.size { @lists(position) }
  claim are_sorted_visits(result.0, result.1, plain, floors)

  drafts = @visits[..]
  scale = floors.by_stage
  spec reads = order.map(i => drafts[i].read())
  spec keys = range_list(0, order.size).map(i => visit_bucket(drafts, order, scale, i))
  proof visits_are_joined(self, order, reads, keys, floors)

  // Going backward, a visit's end comes just before its pauses, which join it in its bucket.
  var buckets = Buckets.new(scale), bucket_of = List.filled(order.size, u16(0)), bucket: u16 = 0
  for i in reverse 0..order.size {
    invariant buckets.have_counted(keys, i, keys.size)
      and bucket == visit_bucket(drafts, order, scale, i)
    invariant every j in i..order.size { bucket_of[j] == keys[j] }

    draft = drafts[order[i]]
    own = u16(scale.bucket(draft.marks & stage_bits, draft.held))
    bucket = if draft.is_end() { own } else { bucket }
    bucket_of[i] = bucket
    buckets.count(bucket, draft.is_end())
  }

  buckets.lay_out(scale, proof_only(keys))
  var visits = List.filled(order.size, Reading {})
  proof counting.places_are_filled(keys)
  for i in reverse 0..order.size {
    invariant buckets.have_placed(keys, i) and visits.size == order.size
    invariant every j in i..order.size {
      visits[place_of(keys, j)].read() == reads[j] and visits[place_of(keys, j)].bucket == keys[j]
    }

    draft = drafts[order[i]]
    place = buckets.place(bucket_of[i])
    prove place == place_of(keys, i)
    visits[place] = Reading {
      entered: draft.entered,
      held: draft.held,
      now: draft.now,
      rank: u32(i + draft.lead),
      lead: draft.lead,
      is_end: draft.is_end(),
      step: draft.step,
      bucket: proof_only(bucket_of[i]),
    }
  }

  proof visits_are_sorted(visits, buckets, reads, keys, plain, floors)
  (visits, buckets)
}

inline fn DraftReading.is_end(self) -> Bool { (@marks & pause_mark) == 0 }
