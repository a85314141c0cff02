// Describes a batch's layout, for proofs. batch.stet has a picture of it.

part of batch

// The slot of a row's first lane, counted from the group's first.
internal spec fn row_start(widths: [u8], row: Int) -> Int {
  claim result >= 0

  if 0 < row <= widths.size { row_start(widths, row - 1) + widths[row - 1] } else { 0 }
}

internal proof fn rows_are_apart(widths: [u8], row: Int, later: Int) {
  about row_start(widths, row), row_start(widths, later)
  claim if 0 <= row < later <= widths.size {
    row_start(widths, row) + widths[row] <= row_start(widths, later)
  }

  decreases later

  if 0 <= row < later - 1 { rows_are_apart(widths, row, later - 1) }
}

internal proof fn rows_add_up(widths: [u8], row: Int) {
  require 0 <= row <= widths.size
  claim row_start(widths, row) == widths[..row].sum()
}

// The rows fit the lanes, never get wider, and end with an empty one.
internal spec fn are_rows(widths: [u8], slot_count: Int) -> Bool {
  widths.size > 0
    and widths[widths.size - 1] == 0
    and slot_count == row_start(widths, widths.size - 1)
    and every later in 0..widths.size {
      every row in 0..=later { widths[later] <= widths[row] <= lane_count }
    }
}

// A lane has a slot in each of the first `size` rows, and in no other.
internal spec fn has_rows(widths: [u8], lane: Int, size: Int) -> Bool {
  0 <= lane
    and size < widths.size
    and every row in 0..widths.size { (lane < widths[row]) == (row < size) }
}

internal spec fn Group.rows_in(self, widths: [u8]) -> [u8] {
  end = @first_row + @row_count + 1
  if end <= widths.size { widths[@first_row..end] } else { [] }
}

// Each of the group's leads has a slot for each of its events.
internal spec fn Group.fits(self, widths: [u8], leads: [[Event]]) -> Bool {
  are_rows(widths, @slot_count) and every lane in 0..Int(widths[0]) {
    @leads[lane] < leads.size and has_rows(widths, lane, leads[@leads[lane]].size)
  }
}

// The group's lanes have the next leads in this order, from `first` on.
internal spec fn Group.follows(self, widths: [u8], order: [u16], first: Int) -> Bool {
  count = min(lane_count, order.size - first)
  first >= 0
    and widths.size > 0
    and widths[0] == count
    and every lane in 0..count { @leads[lane] == order[first + lane] }
}

spec fn is_longest_first(order: [u16], leads: [[Event]]) -> Bool {
  (every lead in order { lead < leads.size and leads[lead].size > 0 })
    and every j in 0..order.size {
      every i in 0..j { leads[order[i]].size >= leads[order[j]].size }
    }
}

// Each lead that has events is listed once, and no other is.
internal spec fn lists_each_once(order: [u16], leads: [[Event]]) -> Bool {
  (every lead in order { lead < leads.size and leads[lead].size > 0 })
    and (every j in 0..order.size {
      every i in 0..j { order[i] != order[j] }
    })
    and every lead in 0..leads.size {
      leads[lead].size == 0 or any each in order { each == lead }
    }
}

internal spec fn are_apart(groups: [Group]) -> Bool {
  every j in 0..groups.size {
    every i in 0..j {
      groups[i].first_slot + groups[i].slot_count <= groups[j].first_slot
    }
  }
}

// Each lead that has events has one lane, and each event has a slot of its own.
internal spec fn Batch.is_laid_out(self, leads: [[Event]]) -> Bool {
  @lead_count == leads.size <= max_batch_size
    and lists_each_once(@order, leads)
    and @groups.size * lane_count >= @order.size
    and are_apart(@groups)
    and every i, group in @groups {
      group.fits(group.rows_in(@widths), leads)
        and group.follows(group.rows_in(@widths), @order, i * lane_count)
    }
}

// The lead has no events, or it's in one of the first `group_count` groups.
internal spec fn Batch.is_done(self, lead: Int, group_count: Int) -> Bool {
  (@order.find_where(each => each == lead) else -1) < group_count * lane_count
}

internal proof fn next_group_is_new(batch: Batch, position: Int) {
  require batch.is_laid_out(batch.leads) and 0 <= position < batch.groups.size

  spec group = batch.groups[position]
  spec count = Int(group.rows_in(batch.widths)[0])
  claim every j in 0..count {
    every i in 0..j { group.leads[i] != group.leads[j] }
  }

  claim every k in 0..count {
    not batch.is_done(group.leads[k], position) and batch.is_done(group.leads[k], position + 1)
  }

  claim every lead in 0..batch.lead_count {
    batch.is_done(lead, position + 1) == batch.is_done(lead, position)
      or any k in 0..count { group.leads[k] == lead }
  }
}

internal proof fn all_groups_are_all_leads(batch: Batch) {
  require batch.is_laid_out(batch.leads)
  claim every lead, events in batch.leads { batch.is_done(lead, 0) == events.is_empty() }
  claim every lead in 0..batch.lead_count { batch.is_done(lead, batch.groups.size) }
}

// `counted` is the counting sort's order, and `order` has its long leads sorted too.
proof fn sorted_by_size(leads: [[Event]], keys: [Int], counted: [u16], order: [u16]) {
  spec long_count = start_of(keys, -62)
  spec kept = start_of(keys, 0)

  require keys.size == leads.size == counted.size == order.size
  require every i in 0..keys.size { keys[i] == -min(leads[i].size, 63) }
  require every i in 0..keys.size { counted[i] == source_of(keys, i) }
  require is_permutation(order[..long_count], counted[..long_count])
  require order[long_count..] == counted[long_count..]
  require every lead in order { lead < leads.size }
  require every j in 0..long_count {
    every i in 0..j { leads[order[i]].size >= leads[order[j]].size }
  }

  claim is_longest_first(order[..kept], leads) and lists_each_once(order[..kept], leads)

  counting.places_are_filled(keys)
  prove every i in 0..keys.size {
    (i < long_count) == (leads[counted[i]].size >= 63)
      and (i < kept) == (leads[counted[i]].size > 0)
  } by {
    counting.sorted_at(keys, i, -62)
    counting.sorted_at(keys, i, 0)
  }

  prove every j in 0..keys.size {
    every i in 0..j { leads[order[i]].size >= leads[order[j]].size }
  }
}
