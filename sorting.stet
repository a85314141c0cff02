// Sorts a finished draft into a shortlist.

part of shortlist

internal fn Draft.finish(take self, batch: Batch, scales: Scales) -> Shortlist {
  proved require @is_of(@plain, scales.floors)
    and every position in 0..@plain.size { @lists(position) }
  claim result.first_lead == batch.first_lead
  claim identical(result.plain, old @plain) and result.has_long_leads(scales)
  claim are_sorted_visits(result.visits, result.visit_buckets, result.plain, scales)

  (order, ends) = order_by_lead(@visits, batch.lead_count)

  spec by_team = @leads.map(draft => draft.team_bucket(scales))
  (leads, lead_buckets) = sort_leads(
    @leads,
    ends,
    scales.by_team,
    proof_only(by_team),
    draft => draft.team_bucket(scales),
  )

  moved = @leads.filter(draft => draft.last_handoff >= scales.floors.overall)
  spec by_handoff = moved.map(draft => draft.handoff_bucket(scales))
  (handed_on, handoff_buckets) = sort_leads(
    moved,
    ends,
    scales.by_handoff,
    proof_only(by_handoff),
    draft => draft.handoff_bucket(scales),
  )

  (visits, visit_buckets) = @sort_visits(order, scales)

  spec drafts = @leads
  spec plain = @plain
  spec unpadded = @stints
  stints = (take @stints).padded()
  proof long_leads_stay(drafts, plain, unpadded, stints, scales.floors.overall)
  Shortlist {
    first_lead: batch.first_lead,
    rank_count: rank_after(order.size, batch.lead_count),
    visits,
    visit_buckets,
    leads,
    lead_buckets,
    handed_on,
    handoff_buckets,
    stints,
    plain: @plain,
  }
}

// A whole vector can then be loaded from any stint.
fn Stints.padded(take self) -> Stints {
  claim result.extend(old self)

  @held.grow_by(lane_count, 0)
  @held.shrink_to_fit()
  @details.shrink_to_fit()
  self
}

// A counting sort brings each lead's readings together. Also returns where they end.
inline fn order_by_lead(drafts: [DraftReading], lead_count: Size) -> (List<u32>, List<u32>) {
  claim is_by_lead(result.0, drafts)

  spec keys = drafts.map(draft => Int(draft.lead))
  var ends = List.filled(lead_count, u32(0)), taken: u32 = 0
  for draft in drafts { ends[draft.lead] += 1 }

  for position, edit end in ends {
    invariant taken == start_of(keys, position)
    invariant every lead in 0..ends.size {
      ends[lead]
        == if lead < position { start_of(keys, lead) } else { count_at(keys, lead, keys.size) }
    }

    (end, taken) = (taken, taken + end)
  }

  proof counting.places_are_filled(keys)
  var order = List.filled(drafts.size, u32(0))
  for i, draft in drafts {
    invariant every lead, end in ends { end == start_of(keys, lead) + count_at(keys, lead, i) }
    invariant order.size == drafts.size and every j in 0..i { order[place_of(keys, j)] == j }

    place = ends[draft.lead]
    prove place == place_of(keys, i)
    order[place] = u32(i)
    ends[draft.lead] = place + 1
  }

  (order, ends)
}

inline fn DraftLead.team_bucket(self, scales: Scales) -> Int {
  scales.by_team.bucket(Int(@lead.last_team), @lead.held)
}

inline fn DraftLead.handoff_bucket(self, scales: Scales) -> Int {
  scales.by_handoff.bucket(0, @last_handoff)
}

inline fn sort_leads(
  drafts: [DraftLead],
  reading_ends: [u32],
  scale: Scale,
  keys: ProofOnly<List<Int>>,
  bucket_of: fn(DraftLead) -> Int,
) -> (List<LongLead>, Buckets) {
  proved require keys.size == drafts.size
    and every i, draft in drafts { keys[i] == bucket_of(draft) }
  claim are_sorted_leads(result.0, result.1, drafts, keys)

  var leads = List.filled(drafts.size, LongLead {}), buckets = Buckets.new(scale)
  for draft in drafts { buckets.count(bucket_of(draft), true) }

  buckets.lay_out(scale, proof_only(keys))
  proof counting.places_are_filled(keys)
  for i, draft in reverse drafts {
    invariant buckets.have_placed(keys, i) and leads.size == drafts.size
    invariant every j in i..drafts.size { leads[place_of(keys, j)].is_copy_of(drafts[j]) }

    place = buckets.place(bucket_of(draft))
    prove place == place_of(keys, i)

    // An overall clock comes after its own lead's readings, and all that earlier leads have.
    position = draft.lead.lead
    leads[place] = LongLead {
      ..draft.lead,
      rank: u32(rank_after(reading_ends[position], position)),
    }
  }

  proof all_are_placed(buckets, keys)
  (leads, buckets)
}

// `order` lists the drafts by lead, and then by time, which is the order of their ranks.
fn Draft.sort_visits(self, order: [u32], scales: Scales) -> (List<Reading>, Buckets) {
  spec plain = @plain
  proved require is_by_lead(order, @visits)
    and @is_of(plain, scales.floors)
    and every position in 0..plain.size { @lists(position) }
  claim are_sorted_visits(result.0, result.1, plain, scales)

  drafts = @visits[..]
  scale = scales.by_stage
  spec reads = order.map(i => drafts[i].read())
  spec keys = range_list(0, order.size).map(i => visit_bucket(drafts, order, scale, i))
  proof visits_are_joined(self, order, reads, keys, scales)

  // Going backward, a visit's end comes just before its pauses, which join it in its bucket.
  var buckets = Buckets.new(scale), bucket_of = List.filled(order.size, u16(0)), bucket: u16 = 0
  for i in reverse 0..order.size {
    invariant buckets.have_counted(keys, i, keys.size)
      and bucket == visit_bucket(drafts, order, scale, i)
    invariant every j in i..order.size { bucket_of[j] == keys[j] }

    draft = drafts[order[i]]
    own = u16(scale.bucket(draft.marks & stage_bits, draft.held))
    bucket = if draft.is_end() { own } else { bucket }
    bucket_of[i] = bucket
    buckets.count(bucket, draft.is_end())
  }

  buckets.lay_out(scale, proof_only(keys))
  var visits = List.filled(order.size, Reading {})
  proof counting.places_are_filled(keys)
  for i in reverse 0..order.size {
    invariant buckets.have_placed(keys, i) and visits.size == order.size
    invariant every j in i..order.size {
      visits[place_of(keys, j)].read() == reads[j] and visits[place_of(keys, j)].bucket == keys[j]
    }

    draft = drafts[order[i]]
    place = buckets.place(bucket_of[i])
    prove place == place_of(keys, i)
    visits[place] = Reading {
      entered: draft.entered,
      held: draft.held,
      now: draft.now,
      rank: u32(rank_after(i, draft.lead)),
      lead: draft.lead,
      is_end: draft.is_end(),
      step: draft.step,
      bucket: proof_only(bucket_of[i]),
    }
  }

  proof visits_are_sorted(visits, buckets, reads, keys, plain, scales)
  (visits, buckets)
}

inline fn DraftReading.is_end(self) -> Bool { (@marks & pause_mark) == 0 }
