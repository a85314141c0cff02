// Lays out leads' events so that one vector load fetches the next event of 16 leads.
//
// A batch's leads are sorted by how many events they have, and cut into groups of 16, with a lead
// in each lane. A group's row n has each lead's nth event. Since the longest leads come first, the
// lanes that have run out are always the last ones, and rows are stored without them.
//
//     lane   0  1  2
//     row 0  c0 a0 b0
//     row 1  c1 a1       is stored as  c0 a0 b0 c1 a1 c2,  with the widths 3, 2, 1 and 0.
//     row 2  c2

import masks { Lane16, Lane64 }
import parallel
import ./calendar { Calendar }
import ./rules { StageId, max_stages }

pub type Action = enter(StageId) | pause | resume

pub data Event { at: Moment, action: Action }

// An event has a StageId that these rules don't, so it must have come from other rules.
pub data UnknownStage { lead: Int }

UnknownStage is Shown {
  fn text(self) -> Text { "lead {@lead} enters a stage that isn't in the rules" }
}

internal const lane_count = 16

// That's enough to find groups of similar length, and few enough to pack inside a core's cache.
internal const leads_per_batch = 1024

// An action is stored as a byte, which for :enter is the stage's number. A lead is in `no_stage`
// until its first :enter, and the replay ends by moving it there again.
internal const no_stage: u8 = 16
internal const pause_code: u8 = 17
internal const resume_code: u8 = 18

// `leads` has each lane's position in the batch. The last row is always empty.
internal data Group { leads: List<u16>, first_slot: Size, widths: List<u8> }

// A slot is an index into `codes`, `times` and `minutes`. They end with a spare row, so that a
// whole vector can be loaded from any slot.
internal data Batch {
  first_lead: Size,
  lead_count: Size,
  earliest: Moment,
  groups: List<Group> = [],
  codes: List<u8>,
  times: List<Moment>,
  minutes: List<u32> = [],
}

// Packs the events up to `as_of`, in order of time. Their minutes are left for `count_minutes`,
// since the calendar can't be made until the earliest event of any batch is known.
internal fn Batch.pack(
  leads: [List<Event>],
  first_lead: Size,
  stage_count: Size,
  as_of: Moment,
) -> Batch fails UnknownStage {
  require leads.size <= leads_per_batch

  var events = List<Event>(), runs = List<Run>(), earliest = as_of
  events.reserve(leads.sum(lead => lead.size))
  for position, lead in leads {
    if lead.any(event => event.action is :enter(stage) and Int(stage) >= stage_count) {
      fail UnknownStage { lead: first_lead + position }
    }

    start = events.size
    append_in_order(edit events, lead, as_of)
    runs.push(Run { lead: u16(position), start, size: events.size - start })
    if events.get(start) is some(first) { earliest = min(earliest, first.at) }
  }

  var batch = Batch {
    first_lead,
    lead_count: leads.size,
    earliest,
    codes: List.filled(events.size + lane_count, no_stage),
    times: List.filled(events.size + lane_count, as_of),
  }

  runs.sort_by_int(run => -run.size)
  var slot: Size = 0
  for group in runs.chunks(lane_count) {
    batch.add_group(slot, group, events)
    slot += group.sum(run => run.size)
  }

  batch
}

// Where one lead's events are, in the list of all the batch's events.
data Run { lead: u16, start: Size, size: Size }

fn append_in_order(edit events: List<Event>, lead: [Event], as_of: Moment) {
  var is_in_order = true, next = as_of
  for event in reverse lead {
    is_in_order &= event.at <= next
    next = event.at
  }

  if is_in_order {
    events.extend(lead)
  } else {
    events.append(lead.filter(event => event.at <= as_of).sorted_by(event => event.at))
  }
}

fn Batch.add_group(edit self, first_slot: Size, runs: [Run], events: [Event]) {
  var widths = List<u8>(), width = runs.size, slot = first_slot
  for row in 0..=runs[0].size {
    while width > 0 and runs[width - 1].size <= row { width -= 1 }
    widths.push(u8(width))

    for run in runs[..width] {
      event = events[run.start + row]
      @codes[slot] = event.action.code()
      @times[slot] = event.at
      slot += 1
    }
  }

  @groups.push(Group { leads: runs.map(run => run.lead), first_slot, widths })
}

fn Action.code(self) -> u8 {
  match self {
    :enter(stage) => u8(stage)
    :pause => pause_code
    :resume => resume_code
  }
}

internal fn Batch.count_minutes(edit self, calendar: Calendar) {
  @minutes = @times.map(at => calendar.minutes_at(at))
}

// Loads the row at a slot. The lanes whose leads have run out of events get `filler`.
internal inline fn load_row<T: Plain>(
  column: [T],
  slot: Size,
  width: u8,
  filler: T,
) -> [T; lane_count] {
  stored = column[slot..slot + lane_count]
  var row = [filler; lane_count]
  for k in 0..lane_count {
    row[k] = if u8(k) < width { stored[k] } else { filler }
  }

  row
}

// Looks up each lane's stage in a table. Any code that isn't a stage gets `other`.
internal inline fn look_up<T: Plain>(
  by_stage: [T; max_stages],
  codes: [u8; lane_count],
  other: T,
) -> [T; lane_count] {
  var row = [other; lane_count]
  for k in 0..lane_count {
    // Both sides of the `if` are computed, so the index has to be in range either way.
    row[k] = if codes[k] < max_stages { by_stage[Int(codes[k] & (max_stages - 1))] } else { other }
  }

  row
}

// Visits the lanes that pass a test. The test runs on all of them at once.
internal inline fn each_lane_where(is_set: fn(Lane16) -> Bool, visit: fn(Lane16)) {
  each_bit(masks.bitmask_x16(is_set), k => visit(k))
}

internal inline fn each_bit(mask: u64, visit: fn(Lane64)) {
  var rest = mask
  while rest != 0 {
    visit(masks.first_set_bit(rest))
    rest = masks.clear_first_set_bit(rest)
  }
}

// Makes one list, in which each batch writes its own part. `write` also gets the batch's first
// lead. `blank` should be all zeros, since only then is a long list quick to fill.
internal inline fn join_batches<B: Any, T: Plain>(
  batches: [B],
  blank: T,
  count: fn(B) -> Size,
  write: pure fn(B, Size, edit [T]),
) -> List<T> {
  var bounds = List.filled(batches.size + 1, 0)
  for i, batch in batches { bounds[i + 1] = bounds[i] + count(batch) }

  var joined = List.filled(bounds[batches.size], blank)
  if not joined.is_empty() {
    parallel.parts(
      edit joined,
      bounds,
      (i, edit out) => write(batches[i], i * leads_per_batch, edit out),
    )
  }

  joined
}
