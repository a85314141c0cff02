// Collects the long clocks from each group's trace.

part of shortlist

data DraftReading {
  entered: Moment,
  held: u32,
  now: u32,
  lead: u16,
  marks: u8,
  step: ProofOnly<Int>,
}

data DraftLead { lead: LongLead, last_handoff: u32 }

// A shortlist that's still in the order of the batch's groups.
internal type Draft {
  visits: List<DraftReading> = [],
  leads: List<DraftLead> = [],
  stints: Stints = Stints { held: [], details: [] },
  // The plain replay of each of the batch's leads.
  plain: ProofOnly<List<Lead>>,
  floors: ProofOnly<Floors>,
}

// All that the draft has is true of these leads.
internal spec fn Draft.is_of(self, plain: [Lead], floors: Floors) -> Bool {
  identical(@plain, plain)
    and @floors == floors
    and plain.size <= max_batch_size
    and @stints.held.size == @stints.details.size
    and are_long_leads(@leads, plain, @stints, floors.overall)
    and are_linked(@visits, plain, floors)
    and have_all_ended(@visits, plain.size)
}

// The draft has each of this lead's clocks that reached its floor.
internal spec fn Draft.lists(self, position: Int) -> Bool {
  @plain.get(position) is some(lead)
    and lists_lead(@leads, position, lead, @floors.overall)
    and list_readings(@visits, position, lead, @floors, lead.steps.size)
}

// The lists start with room for a usual share of the batch.
internal fn Draft.new(
  batch: Batch,
  plain: ProofOnly<List<Lead>>,
  floors: ProofOnly<Floors>,
) -> Draft {
  proved require floors.are_positive() and plain.size <= max_batch_size
  claim result.is_of(plain, floors)
  claim every position, lead in plain { lead.steps.size > 0 or result.lists(position) }

  var draft = Draft { plain, floors }
  draft.visits.reserve(batch.slot_count / 4)
  draft.leads.reserve(batch.lead_count)
  draft.stints.held.reserve(batch.slot_count / 4)
  draft.stints.details.reserve(batch.slot_count / 4)
  draft
}

// `lanes` has the plain replay of each of the group's leads.
internal simd fn Draft.add(
  edit self,
  batch: Batch,
  group: Group,
  trace: Trace,
  lanes: ProofOnly<List<Lead>>,
) {
  proved require @is_of(@plain, @floors) and trace.is_of(lanes, group.slot_count, @floors)
  proved require are_lanes(lanes, group, @plain)
    and group.rows_in(batch.widths).first() is some(width)
    and width == lanes.size
  claim @is_of(old @plain, old @floors) and every k in 0..lanes.size { @lists(group.leads[k]) }
  claim every position in 0..@plain.size {
    if (old self).lists(position) { @lists(position) }
  }

  add_readings(edit @visits, batch, group, trace, lanes, @plain, @floors)

  firsts = @stints.add(group, batch.widths[group.first_row], trace, lanes, @floors)
  add_leads(edit @leads, group, batch.widths[group.first_row], trace, firsts)
  prove every k, lead in lanes {
    lists_lead(@leads, group.leads[k], lead, @floors.overall) and every draft in @leads {
      if draft.is_from(group, trace, firsts, k) and trace.overall.stint_count[k] > 0 {
        draft.is_of(lead, @stints, @floors.overall)
      }
    }
  } by {
    all_stints_reach(@stints, firsts[k], lead, @floors)
    model.stints_reach(lead, @floors, lead.steps.size, @floors.overall)
  }
}

inline fn add_readings(
  edit readings: List<DraftReading>,
  batch: Batch,
  group: Group,
  trace: Trace,
  lanes: ProofOnly<List<Lead>>,
  plain: ProofOnly<List<Lead>>,
  floors: ProofOnly<Floors>,
) {
  proved require trace.is_of(lanes, group.slot_count, floors) and are_lanes(lanes, group, plain)
  proved require are_linked(readings, plain, floors) and have_all_ended(readings, plain.size)
  claim are_linked(readings, plain, floors) and have_all_ended(readings, plain.size)
  claim (old readings).is_prefix_of(readings)
  claim every k, lead in lanes {
    list_readings(readings, group.leads[k], lead, floors, lead.steps.size)
  }

  var scan = Scan { mark: visit_mark, slot_count: group.slot_count }
  spec var from = 0
  while scan.next(trace, proof_only(from)) is some(slot) {
    invariant every k, lead in lanes {
      are_read_to(readings, group.leads[k], lead, floors, trace.steps_before(k, from))
    }

    invariant every lead in 0..plain.size {
      last_link(readings, lead) == -1 or any k in 0..lanes.size { group.leads[k] == lead }
    }

    prove every k, lead in lanes {
      are_read_to(readings, group.leads[k], lead, floors, trace.steps_before(k, slot))
    } by {
      clocks.unmarked_steps(trace, lanes, group.slot_count, floors, k, from, slot)
      model.unread_steps(lead, floors, trace.steps_before(k, from), trace.steps_before(k, slot))
    }

    lane = trace.lane[slot]
    reading = DraftReading {
      entered: batch.time_at(group.first_slot + trace.entry_slot[slot]),
      held: trace.visit_held[slot],
      now: trace.now[slot],
      lead: group.leads[lane],
      marks: trace.marks[slot],
      step: proof_only(trace.steps_before(lane, slot)),
    }

    readings.push(reading)
    spec from = slot + 1
  }

  prove every k, lead in lanes {
    last_link(readings, group.leads[k]) == -1
      and list_readings(readings, group.leads[k], lead, floors, lead.steps.size)
  } by {
    spec end = trace.steps_before(k, group.slot_count)
    clocks.unmarked_steps(trace, lanes, group.slot_count, floors, k, from, group.slot_count)
    model.unread_steps(lead, floors, trace.steps_before(k, from), end)
    model.the_last_visit_ends(lead, floors, end)
  }
}

// Adds each lane's stints together, and returns where they begin.
inline fn Stints.add(
  edit self,
  group: Group,
  width: u8,
  trace: Trace,
  lanes: ProofOnly<List<Lead>>,
  floors: ProofOnly<Floors>,
) -> [u32; lane_count] {
  proved require trace.is_of(lanes, group.slot_count, floors) and width == lanes.size
  proved require @held.size == @details.size
  claim @extend(old self) and @held.size == @details.size
  claim every k, lead in lanes {
    @begin_with(result[k], lead, floors, trace.overall.stint_count[k])
  }

  counts = trace.overall.stint_count
  var firsts = [u32(0); lane_count], end = u32(@held.size)
  for k in 0..Int(width) {
    invariant end == old @held.size + first_stint(counts, k)
    invariant every lane in 0..k { firsts[lane] == old @held.size + first_stint(counts, lane) }

    firsts[k] = end
    end += counts[k]
  }

  @held.grow_to(end, 0)
  @details.grow_to(end, StintDetail {})
  edit held = @held[..end]
  edit details = @details[..end]
  var places = copy firsts, scan = Scan { mark: stint_mark, slot_count: group.slot_count }
  spec var from = 0
  while scan.next(trace, proof_only(from)) is some(slot) {
    invariant every k, lead in lanes {
      places[k] == firsts[k] + stints_before(trace, lead, floors, k, from)
    }

    invariant every k, lead in lanes {
      Stints { held, details }.begin_with(firsts[k], lead, floors, places[k] - firsts[k])
    }

    lane = trace.lane[slot]
    proof next_stint(trace, lanes, group.slot_count, floors, lane, from, slot)
    place = places[lane]
    held[place] = trace.held[slot]
    details[place] = StintDetail {
      now: trace.now[slot],
      stage: StageId(trace.marks[slot] & stage_bits),
    }

    places[lane] = place + 1
    prove every k, lead in lanes {
      places[k] == firsts[k] + stints_before(trace, lead, floors, k, slot + 1)
    } by {
      next_stint(trace, lanes, group.slot_count, floors, k, from, slot)
    }

    spec from = slot + 1
  }

  prove every k in 0..lanes.size { places[k] - firsts[k] == counts[k] } by {
    no_more_stints(trace, lanes, group.slot_count, floors, k, from)
  }

  firsts
}

inline fn add_leads(
  edit drafts: List<DraftLead>,
  group: Group,
  width: u8,
  trace: Trace,
  firsts: [u32; lane_count],
) {
  require width <= lane_count
  spec counts = trace.overall.stint_count
  claim (old drafts).is_prefix_of(drafts)
  claim every k in 0..Int(width) {
    counts[k] == 0 or (any draft in drafts { draft.is_from(group, trace, firsts, k) })
  }

  claim every i in old drafts.size..drafts.size {
    any k in 0..Int(width) { counts[k] > 0 and drafts[i].is_from(group, trace, firsts, k) }
  }

  var rest = u64(masks.bitmask_x16(k => (u32(k) < width) & (trace.overall.stint_count[k] > 0)))
  while rest != 0 {
    invariant every k in 0..64 { not has_bit(rest, k) or (k < width and counts[k] > 0) }
    invariant every k in 0..Int(width) {
      counts[k] == 0
        or has_bit(rest, k)
        or (any draft in drafts { draft.is_from(group, trace, firsts, k) })
    }

    drafts.push(draft_lead(group, trace, firsts, masks.first_set_bit(rest)))
    rest = masks.clear_first_set_bit(rest)
  }
}

inline fn draft_lead(
  group: Group,
  trace: Trace,
  firsts: [u32; lane_count],
  k: Lane16,
) -> DraftLead {
  lead = LongLead {
    held: trace.total_held[k],
    first_stint: firsts[k],
    lead: group.leads[k],
    last_team: TeamId(u8(trace.overall.last_team[k])),
  }

  DraftLead { lead, last_handoff: trace.overall.last_handoff[k] }
}

// Finds the slots that have a mark, in order. `rest` has a bit for each that's left in the block
// before `end`.
data Scan { mark: u8, slot_count: u32, end: Size = 0, rest: u64 = 0 }

// The scan has given every marked slot before `from`, and no other.
spec fn Scan.is_at(self, trace: Trace, from: Int) -> Bool {
  start = @end - block_size
  0 <= from <= min(@end, Int(@slot_count))
    and trace.lacks(@mark, from, start)
    and every slot in start..@end {
      has_bit(@rest, slot - start) == (from <= slot < @slot_count and trace.has(@mark, slot))
    }
}

inline fn Scan.next(edit self, trace: Trace, from: ProofOnly<Int>) -> Size? {
  proved require @is_at(trace, from)
  claim trace.lacks(@mark, from, result else @slot_count)
  claim if result is some(slot) {
    from <= slot < @slot_count and trace.has(@mark, slot) and @is_at(trace, slot + 1)
  }

  while @rest == 0 {
    invariant @is_at(trace, from)

    if @end >= @slot_count { return none }

    block = trace.marks[@end..@end + block_size]
    @end += block_size

    // Past the group's end, there are marks from earlier groups.
    inside = u64.max_value() >> max(0, @end - @slot_count)
    marked = masks.bitmask_x64(k => (block[k] & @mark) != 0)
    @rest = inside & marked
  }

  slot = @end - block_size + masks.first_set_bit(@rest)
  @rest = masks.clear_first_set_bit(@rest)
  slot
}
