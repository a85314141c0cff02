// What a shortlist has to hold for stages' deadlines to be judged from it.

part of shortlist

// What a Reading and its draft have in common.
internal spec data Read { lead: Int, step: Int, held: u32, now: u32, is_end: Bool }

internal spec fn Reading.read(self) -> Read {
  Read { lead: @lead, step: @step, held: @held, now: @now, is_end: @is_end }
}

internal spec fn Reading.key(self) -> Int { @bucket }

spec fn DraftReading.read(self) -> Read {
  Read { lead: @lead, step: @step, held: @held, now: @now, is_end: @is_end() }
}

// How its lead's plain replay stood.
internal spec fn Read.standing(self, plain: [Lead]) -> Standing {
  if plain.get(@lead) is some(lead) { lead.at(@step + 1) } else { Standing { now: 0 } }
}

// Its step, if its visit goes on.
internal spec fn Read.link(self) -> Int {
  if @is_end { -1 } else { @step }
}

// The reading is true to the plain replay, and its visit's last one had this link.
internal spec fn Read.follows(self, link: Int, plain: [Lead], floors: Floors) -> Bool {
  plain.get(@lead) is some(lead)
    and lead.is_in_order()
    and @step >= 0
    and lead.is_read(@step, floors)
    and lead.last_read(@step, floors) == link
    and @held == lead.at(@step + 1).visit_held()
    and @now == lead.at(@step + 1).now
    and @is_end == lead.moves_at(@step + 1)
}

// Each visit's readings are together, in order, and none is missing.
internal spec fn are_whole_visits(reads: [Read], plain: [Lead], floors: Floors) -> Bool {
  every i, each in reads {
    each.follows(if i > 0 { reads[i - 1].link() } else { -1 }, plain, floors)
      and (each.is_end or (i + 1 < reads.size and reads[i + 1].lead == each.lead))
  }
}

spec fn last_link(drafts: [DraftReading], lead: Int) -> Int {
  last = drafts.last() else return -1
  if last.lead == lead { last.read().link() } else { last_link(drafts[..drafts.size - 1], lead) }
}

// In a draft, other leads' readings may come between a visit's.
spec fn are_linked(drafts: [DraftReading], plain: [Lead], floors: Floors) -> Bool {
  every i, draft in drafts {
    draft.read().follows(last_link(drafts[..i], draft.lead), plain, floors)
      and (draft.marks & stage_bits) == draft.read().standing(plain).stage
  }
}

spec fn have_all_ended(drafts: [DraftReading], lead_count: Int) -> Bool {
  every lead in 0..lead_count { last_link(drafts, lead) == -1 }
}

// The drafts have each of the lead's readings before step `end`.
spec fn list_readings(
  drafts: [DraftReading],
  position: Int,
  lead: Lead,
  floors: Floors,
  end: Int,
) -> Bool {
  every n in 0..end {
    if lead.is_read(n, floors) {
      any draft in drafts { draft.lead == position and draft.step == n }
    }
  }
}

spec fn are_read_to(
  drafts: [DraftReading],
  position: Int,
  lead: Lead,
  floors: Floors,
  end: Int,
) -> Bool {
  list_readings(drafts, position, lead, floors, end)
    and last_link(drafts, position) == lead.last_read(end, floors)
}

proof fn last_link_by_place(drafts: [DraftReading], keys: [Int], lead: Int, end: Int) {
  require keys == drafts.map(draft => Int(draft.lead)) and 0 <= end <= drafts.size

  spec count = count_at(keys, lead, end)
  claim last_link(drafts[..end], lead)
    == if count == 0 {
      -1
    } else {
      drafts[source_of(keys, start_of(keys, lead) + count - 1)].read().link()
    }

  decreases end

  counting.places_are_filled(keys)
  if end > 0 { last_link_by_place(drafts, keys, lead, end - 1) }
}

proof fn sorting_by_lead_joins_visits(
  drafts: [DraftReading],
  keys: [Int],
  plain: [Lead],
  floors: Floors,
) {
  require keys == drafts.map(draft => Int(draft.lead))
  require are_linked(drafts, plain, floors) and have_all_ended(drafts, plain.size)

  spec reads = in_order_of(drafts, keys).map(draft => draft.read())
  claim are_whole_visits(reads, plain, floors)

  counting.places_are_filled(keys)
  prove every place, each in reads {
    each.is_end or (place + 1 < reads.size and reads[place + 1].lead == each.lead)
  } by {
    last_link_by_place(drafts, keys, each.lead, keys.size)
    counting.next_start(keys, each.lead)
    counting.sorted_at(keys, place, each.lead + 1)
    if place + 1 < reads.size {
      counting.sorted_at(keys, place + 1, each.lead + 1)
      counting.sorted_keys_rise(keys, place + 1)
    }
  }

  prove every place, each in reads {
    each.follows(if place > 0 { reads[place - 1].link() } else { -1 }, plain, floors)
  } by {
    spec i = source_of(keys, place)
    prove place == place_of(keys, i) == start_of(keys, each.lead) + count_at(keys, each.lead, i)
    last_link_by_place(drafts, keys, each.lead, i)
    if place > 0 { counting.sorted_at(keys, place - 1, each.lead) }
  }
}

// A reading goes in the bucket for its stage and its whole visit's length.
spec fn have_keys(reads: [Read], keys: [Int], plain: [Lead], scale: Scale) -> Bool {
  keys.size == reads.size and every i, each in reads {
    stage = each.standing(plain).stage
    0 <= stage < max_stages
      and if each.is_end {
        keys[i] == scale.bucket(stage, each.held)
      } else {
        keys.get(i + 1) == keys[i]
      }
  }
}

proof fn sorting_by_bucket_keeps_visits(reads: [Read], keys: [Int], plain: [Lead], scales: Scales) {
  require are_whole_visits(reads, plain, scales.floors)
    and have_keys(reads, keys, plain, scales.by_stage)
  claim are_whole_visits(in_order_of(reads, keys), plain, scales.floors)
  claim have_keys(in_order_of(reads, keys), in_order_of(keys, keys), plain, scales.by_stage)

  counting.places_are_filled(keys)
  prove every i, each in reads {
    each.is_end or place_of(keys, i + 1) == place_of(keys, i) + 1
  }

  prove every place in 0..keys.size {
    i = source_of(keys, place)
    reads[i].is_end or (place + 1 < keys.size and source_of(keys, place + 1) == i + 1)
  }

  prove every place in 0..keys.size {
    i = source_of(keys, place)
    i == 0 or reads[i - 1].is_end or (place > 0 and source_of(keys, place - 1) == i - 1)
  }
}

spec fn have_every_reading(reads: [Read], plain: [Lead], floors: Floors) -> Bool {
  every position, lead in plain {
    every n in 0..lead.steps.size {
      if lead.is_read(n, floors) {
        any each in reads { each.lead == position and each.step == n }
      }
    }
  }
}

spec fn is_by_lead(order: [u32], drafts: [DraftReading]) -> Bool {
  order.size == drafts.size
    and every place, i in order { i == source_of(drafts.map(draft => Int(draft.lead)), place) }
}

// A reading goes in the bucket of its visit's end.
spec fn visit_bucket(drafts: [DraftReading], order: [u32], scale: Scale, i: Int) -> Int {
  decreases order.size - i

  source = order.get(i) else return 0
  draft = drafts.get(source) else return 0
  if draft.is_end() {
    scale.bucket(draft.marks & stage_bits, draft.held)
  } else {
    visit_bucket(drafts, order, scale, i + 1)
  }
}

proof fn visits_are_joined(whole: Draft, order: [u32], reads: [Read], keys: [Int], scales: Scales) {
  spec drafts = whole.visits
  spec plain = whole.plain

  require whole.is_of(plain, scales.floors)

  require is_by_lead(order, drafts)
    and are_linked(drafts, plain, scales.floors)
    and have_all_ended(drafts, plain.size)
  require every position, lead in plain {
    list_readings(drafts, position, lead, scales.floors, lead.steps.size)
  }

  require reads.size == keys.size == order.size and every i in 0..order.size {
    reads[i] == drafts[order[i]].read()
      and keys[i] == visit_bucket(drafts, order, scales.by_stage, i)
  }

  claim are_whole_visits(reads, plain, scales.floors)
    and have_keys(reads, keys, plain, scales.by_stage)
  claim have_every_reading(reads, plain, scales.floors)

  spec by_lead = drafts.map(draft => Int(draft.lead))
  sorting_by_lead_joins_visits(drafts, by_lead, plain, scales.floors)
  counting.none_is_lost(drafts, by_lead)
  prove reads == in_order_of(drafts, by_lead).map(draft => draft.read())
}

internal spec fn are_sorted_visits(
  visits: [Reading],
  buckets: Buckets,
  plain: [Lead],
  scales: Scales,
) -> Bool {
  reads = visits.map(reading => reading.read())
  are_whole_visits(reads, plain, scales.floors)
    and have_keys(reads, visits.map(reading => reading.key()), plain, scales.by_stage)
    and have_every_reading(reads, plain, scales.floors)
    and every place, reading in visits { buckets.hold(place, reading.bucket) }
}

proof fn visits_are_sorted(
  visits: [Reading],
  buckets: Buckets,
  reads: [Read],
  keys: [Int],
  plain: [Lead],
  scales: Scales,
) {
  require are_whole_visits(reads, plain, scales.floors)
    and have_keys(reads, keys, plain, scales.by_stage)
  require have_every_reading(reads, plain, scales.floors) and buckets.have_placed(keys, 0)
  require visits.size == keys.size and every place, reading in visits {
    reading.read() == reads[source_of(keys, place)]
      and reading.bucket == keys[source_of(keys, place)]
  }

  claim are_sorted_visits(visits, buckets, plain, scales)

  all_are_placed(buckets, keys)
  counting.none_is_lost(reads, keys)
  sorting_by_bucket_keeps_visits(reads, keys, plain, scales)
  prove visits.map(reading => reading.read()) == in_order_of(reads, keys)
  prove visits.map(reading => reading.key()) == in_order_of(keys, keys)
}

// These are whole visits to the stage, and include each that took from `shortest` to `longest`.
internal spec fn are_visits_between(
  reads: [Read],
  plain: [Lead],
  floors: Floors,
  stage: Int,
  shortest: Int,
  longest: Int,
) -> Bool {
  are_whole_visits(reads, plain, floors)
    and (every each in reads { each.standing(plain).stage == stage })
    and every position, lead in plain {
      every n in 0..lead.steps.size {
        if lead.moves_at(n + 1)
            and lead.at(n + 1).stage == stage
            and shortest <= lead.at(n + 1).visit().size <= longest {
          any each in reads { each.lead == position and each.step == n }
        }
      }
    }
}

proof fn key_is_its_stages(reads: [Read], keys: [Int], plain: [Lead], scales: Scales, i: Int) {
  require are_whole_visits(reads, plain, scales.floors)
    and have_keys(reads, keys, plain, scales.by_stage)
  require 0 <= i < reads.size

  spec stage = reads[i].standing(plain).stage
  claim scales.by_stage.bucket(stage, scales.floors.visit[stage])
    <= keys[i]
    <= scales.by_stage.bucket(stage, unlimited)

  decreases reads.size - i

  if reads[i].is_end {
    buckets_rise(scales.by_stage, stage, scales.floors.visit[stage], reads[i].held)
    buckets_rise(scales.by_stage, stage, reads[i].held, unlimited)
  } else {
    key_is_its_stages(reads, keys, plain, scales, i + 1)
    model.readings_reach(plain[reads[i].lead], scales.floors, reads[i + 1].step, 0)
  }
}

internal spec fn Shortlist.has_visits_in(
  self,
  span: Span,
  floors: Floors,
  stage: Int,
  shortest: Int,
  longest: Int,
) -> Bool {
  // Reading such a span would panic.
  if not (span.start <= span.end <= @visits.size) { return true }

  reads = @visits[span.start..span.end].map(reading => reading.read())
  are_visits_between(reads, @plain, floors, stage, shortest, longest)
}

// Neither the floors nor the buckets hide a visit that's between two deadlines, or cut one in two.
internal proof fn no_visit_is_hidden(
  shortlist: Shortlist,
  scales: Scales,
  tables: ClockTables,
  stage: Int,
  a: u32,
  b: u32,
  span: Span,
) {
  require shortlist.is_sound(scales, tables)
    and 0 <= stage < max_stages
    and team_of(tables, stage) != no_team
  require scales.floors.visit[stage] <= min(a, b)
    and span.is_of(shortlist.visit_buckets, scales.by_stage, stage, a, b)
  claim shortlist.has_visits_in(span, scales.floors, stage, min(a, b), max(a, b))

  spec plain = shortlist.plain
  spec scale = scales.by_stage
  spec reads = shortlist.visits.map(reading => reading.read())
  spec keys = shortlist.visits.map(reading => reading.key())
  prove every place in 0..reads.size {
    (span.start <= place < span.end)
      == (scale.bucket(stage, min(a, b)) <= keys[place] <= scale.bucket(stage, max(a, b)))
  }

  prove every place, each in reads {
    if span.start <= place < span.end { each.standing(plain).stage == stage }
  } by {
    key_is_its_stages(reads, keys, plain, scales, place)
    model.step_at_once(plain[each.lead], each.step)
    buckets_rise(scale, stage, scales.floors.visit[stage], min(a, b))
    buckets_rise(scale, stage, max(a, b), unlimited)
  }

  prove every place, each in reads {
    if each.is_end and each.standing(plain).stage == stage and min(a, b) <= each.held <= max(a, b) {
      span.start <= place < span.end
    }
  } by {
    buckets_rise(scale, stage, min(a, b), each.held)
    buckets_rise(scale, stage, each.held, max(a, b))
  }

  if span.start <= span.end <= reads.size {
    spec inside = shortlist.visits[span.start..span.end].map(reading => reading.read())
    prove inside == reads[span.start..span.end]
    prove span.start == span.end
      or (reads[span.end - 1].is_end and (span.start == 0 or reads[span.start - 1].is_end))
    prove are_whole_visits(inside, plain, scales.floors)
  }
}
