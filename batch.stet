// Lays out leads' events so that one vector load fetches the next event of 16 leads.
//
// A batch's leads are sorted by how many events they have, and cut into groups of 16, with a lead
// in each lane. A group's row n has each lead's nth event. Since the longest leads come first, the
// lanes that have run out are always the last ones, and rows are stored without them.
//
//     lane   0  1  2
//     row 0  c0 a0 b0
//     row 1  c1 a1       is stored as  c0 a0 b0 c1 a1 c2,  with the widths 3, 2, 1 and 0.
//     row 2  c2

part packing, proofs/columns, proofs/layout

import masks
import parallel
import ./proofs/counting { count_at, place_of, source_of, start_of }
import ./rules { StageId, max_stages }

pub type Action = enter(StageId) | pause | resume

pub data Event { at: Moment, action: Action }

// An event has a StageId that these rules don't, so it must have come from other rules.
pub data UnknownStage { lead: Int }

UnknownStage is Shown {
  fn text(self) -> Text { "lead {@lead} enters a stage that isn't in the rules" }
}

inline fn Event.is_unknown(self, stage_count: Size) -> Bool {
  (@action.code() >= stage_count) & (@action.code() < no_stage)
}

// Checks every event, and returns the time of the earliest, or `as_of` if that's earlier.
internal fn check_events(leads: [List<Event>], stage_count: Size, as_of: Moment) -> Moment
    fails UnknownStage {
  by_batch = parallel.filled_by(leads.size.ceil_div(max_batch_size), batch => {
    var earliest = as_of
    for position, lead in leads.chunk_up_to(batch, max_batch_size) {
      for event in lead {
        if event.is_unknown(stage_count) {
          fail UnknownStage { lead: batch * max_batch_size + position }
        }

        earliest = min(earliest, event.at)
      }
    }

    earliest
  })

  by_batch.min() else as_of
}

internal const lane_count = 16

// That's enough to find groups of similar length, and few enough to pack inside a core's cache.
internal const max_batch_size = 4096

// An action is stored as a byte, which for :enter is the stage's number. A lead is in `no_stage`
// until its first :enter, and the replay ends by moving it there again.
internal const no_stage: u8 = 16
internal const pause_code: u8 = 17
internal const resume_code: u8 = 18

// An event is stored as a word, with its code in the low bits. The rest are its microseconds from
// the calendar's start, of which 8,000 years take 58 bits.
internal const code_bits = 5

inline fn word_of(micros: u64, code: u8) -> u64 {
  claim if micros < 1 << 58 and code < 1 << code_bits {
    result >> code_bits == micros and result % (1 << code_bits) == code
  }

  (micros <<% code_bits) | u64(code)
}

// `leads` has each lane's position in the batch. `first_row` is an index into the batch's `widths`,
// and the group's rows are followed there by an empty one.
internal data Group {
  leads: [u16; lane_count],
  first_slot: u32,
  slot_count: u32,
  first_row: u32,
  row_count: u32,
}

// A slot is an index into `words`. They end with spare ones, so that a whole vector can be loaded
// from any slot.
internal data Batch {
  first_lead: Size,
  lead_count: Size,
  slot_count: Size,
  start: Moment,
  groups: List<Group> = [],
  widths: List<u8> = [],
  words: List<u64>,
  leads: ProofOnly<List<[Event]>>,
  // The leads that have events, lane by lane and group by group.
  order: ProofOnly<List<u16>>,
}

internal inline fn Batch.time_at(self, slot: Size) -> Moment {
  @start + Int(@words[slot] >> code_bits) * 1us
}

internal inline fn Batch.widths_of(self, group: Group) -> [u8] {
  @widths[group.first_row..group.first_row + group.row_count + 1]
}

// Drops the last events if they're after `as_of`, so that they take no slots. One that enters an
// unknown stage stays, to be refused.
internal inline fn trim_late(events: [Event], stage_count: Size, as_of: Moment) -> [Event] {
  claim result.is_prefix_of(events) and every i in result.size..events.size {
    events[i].at > as_of and not events[i].is_unknown(stage_count)
  }

  var size = events.size
  while size > 0 and events[size - 1].at > as_of and not events[size - 1].is_unknown(stage_count) {
    size -= 1
  }

  events[..size]
}

// Gives each lead its lane. The words are left for `pack_group`.
internal fn Batch.lay_out(leads: [[Event]], first_lead: Size, start: Moment) -> Batch {
  require leads.size <= max_batch_size
  claim result.is_laid_out(leads) and result.start == start and result.first_lead == first_lead
  claim identical(result.leads, leads)

  order = longest_first(leads)
  var groups = List<Group>(), widths = List<u8>(), slot: u32 = 0
  groups.reserve_exact(order.size.ceil_div(lane_count))
  for position in 0..order.size.ceil_div(lane_count) {
    invariant groups.size == position and are_apart(groups)
    invariant every i, each in groups {
      each.first_slot + each.slot_count <= slot
        and each.fits(each.rows_in(widths), leads)
        and each.follows(each.rows_in(widths), order, i * lane_count)
    }

    group = Group.new(leads, order.chunk_up_to(position, lane_count), slot, edit widths)
    groups.push(group)
    slot += group.slot_count
  }

  widths.shrink_to_fit()
  var batch = Batch {
    first_lead,
    lead_count: leads.size,
    slot_count: slot,
    start,
    groups,
    widths,
    words: [],
    leads: proof_only(leads),
    order: proof_only(order),
  }

  batch.words.reserve_exact(batch.slot_count + lane_count)
  batch
}

// Adds the group's rows to `widths`.
inline fn Group.new(
  leads: [[Event]],
  members: [u16],
  first_slot: u32,
  edit widths: List<u8>,
) -> Group {
  proved require 0 < members.size <= lane_count and is_longest_first(members, leads)
  claim result.first_slot == first_slot and (old widths).is_prefix_of(widths)
  claim result.fits(result.rows_in(widths), leads)
    and result.follows(result.rows_in(widths), members, 0)

  var group = Group {
    leads: [0; lane_count],
    first_slot,
    slot_count: 0,
    first_row: u32(widths.size),
    row_count: 0,
  }

  spec var rows: [u8] = []
  for lane, lead in reverse members {
    invariant widths == old widths + rows and rows.size == group.row_count
    invariant rows.size == if lane < members.size { leads[members[lane]].size } else { 0 }
    invariant rows.sum() == group.slot_count + lane * rows.size
    invariant every width in rows { lane < width <= members.size }
    invariant every done in lane..members.size {
      group.leads[done] == members[done]
        and every row in 0..rows.size { (done < rows[row]) == (row < leads[members[done]].size) }
    }

    size = u32(leads[lead].size)
    spec rows += repeated_byte(u8(lane + 1), size - group.row_count)
    if size > group.row_count { widths.grow_by(size - group.row_count, u8(lane + 1)) }
    group.leads[lane] = lead
    group.row_count = size
    group.slot_count += size
  }

  widths.push(0)
  proof rows_add_up(rows + [0], rows.size)
  group
}

// Returns the positions of the leads that have events.
fn longest_first(leads: [[Event]]) -> List<u16> {
  claim is_longest_first(result, leads) and lists_each_once(result, leads)

  // It's a counting sort, in which the few leads that are this long share a bucket.
  long = 63
  spec keys = leads.map(lead => -min(lead.size, long))
  var places = [0; 64], taken = 0
  for position, lead in leads {
    invariant every size in 0..=long { places[size] == count_at(keys, -size, position) }

    places[min(lead.size, long)] += 1
  }

  proof counting.first_start(keys, -long)
  for size in reverse 0..long + 1 {
    invariant taken == start_of(keys, 1 - size)

    (places[size], taken) = (taken, taken + places[size])
  }

  proof counting.places_are_filled(keys)
  var order = List.filled(leads.size, u16(0))
  for position, lead in leads {
    invariant every size in 0..=long {
      places[size] == start_of(keys, -size) + count_at(keys, -size, position)
    }

    edit place = places[min(lead.size, long)]
    prove place == place_of(keys, position)
    order[place] = u16(position)
    place += 1
  }

  proof counting.next_start(keys, -long)
  prove every i in 0..order.size { order[i] == source_of(keys, i) }
  spec counted = order
  order[..places[long]].sort_by(position => -leads[position].size)
  proof sorted_by_size(leads, keys, counted, order)
  order.truncate(places[1])
  order
}
