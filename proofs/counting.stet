// Where a stable sort puts each item, given its key. The proofs of the counting sorts share this.

// These two count among the first `end` keys.
pub spec fn count_under(keys: [Int], key: Int, end: Int) -> Int {
  claim 0 <= result <= max(0, end)

  if 0 < end <= keys.size { count_under(keys, key, end - 1) + Int(keys[end - 1] < key) } else { 0 }
}

pub spec fn count_at(keys: [Int], key: Int, end: Int) -> Int {
  claim result >= 0

  if 0 < end <= keys.size { count_at(keys, key, end - 1) + Int(keys[end - 1] == key) } else { 0 }
}

// Where the items with this key begin, once they're sorted.
pub spec fn start_of(keys: [Int], key: Int) -> Int { count_under(keys, key, keys.size) }

// An item comes after those with smaller keys, and after earlier ones with the same key.
pub spec fn place_of(keys: [Int], i: Int) -> Int {
  opaque

  key = keys.get(i) else return 0
  start_of(keys, key) + count_at(keys, key, i)
}

// Which item ends up in a place.
pub spec fn source_of(keys: [Int], place: Int) -> Int {
  opaque

  claim result == 0 or 0 <= result < keys.size

  range_list(0, keys.size).find_where(i => place_of(keys, i) == place) else 0
}

pub spec fn in_order_of<T: Exact>(items: [T], keys: [Int]) -> [T] {
  if items.size != keys.size { return [] }
  range_list(0, keys.size).map(place => items[source_of(keys, place)])
}

pub proof fn next_start(keys: [Int], key: Int) {
  claim start_of(keys, key + 1) == start_of(keys, key) + count_at(keys, key, keys.size)
}

pub proof fn first_start(keys: [Int], key: Int) {
  require every each in keys { key <= each }
  claim start_of(keys, key) == 0
}

pub proof fn place_by_key(keys: [Int], i: Int, key: Int) {
  require 0 <= i < keys.size
  claim 0 <= place_of(keys, i) < keys.size
  claim (place_of(keys, i) < start_of(keys, key)) == (keys[i] < key)
}

pub proof fn places_rise(keys: [Int], i: Int, j: Int) {
  require 0 <= i < keys.size and 0 <= j < keys.size
  claim (place_of(keys, i) < place_of(keys, j))
    == (keys[i] < keys[j] or (keys[i] == keys[j] and i < j))
}

// Each item has a place of its own, and each place gets an item.
pub proof fn places_are_filled(keys: [Int]) {
  claim every i in 0..keys.size {
    0 <= place_of(keys, i) < keys.size and source_of(keys, place_of(keys, i)) == i
  }

  claim every place in 0..keys.size { place_of(keys, source_of(keys, place)) == place }

  prove every i in 0..keys.size { 0 <= place_of(keys, i) < keys.size }

  pigeonhole_in_range(range_list(0, keys.size), i => place_of(keys, i), 0, keys.size)
}

pub proof fn none_is_lost<T: Exact>(items: [T], keys: [Int]) {
  require items.size == keys.size
  claim every i, item in items {
    0 <= place_of(keys, i) < items.size
      and identical(in_order_of(items, keys)[place_of(keys, i)], item)
  }

  places_are_filled(keys)
}

// What the sorted order looks like, from one place.
pub proof fn sorted_at(keys: [Int], place: Int, key: Int) {
  require 0 <= place < keys.size
  claim (place < start_of(keys, key)) == (keys[source_of(keys, place)] < key)

  places_are_filled(keys)
}

pub proof fn sorted_keys_rise(keys: [Int], later: Int) {
  require 0 <= later < keys.size
  claim every place in 0..later { keys[source_of(keys, place)] <= keys[source_of(keys, later)] }

  places_are_filled(keys)
}

pub proof fn sorted_keys_stay(keys: [Int]) {
  require every j in 0..keys.size {
    every i in 0..j { keys[i] <= keys[j] }
  }

  claim every i in 0..keys.size { source_of(keys, i) == i }

  prove every i in 0..keys.size { place_of(keys, i) == i }
}

// Items at the end that have the largest key don't affect where the others go.
pub proof fn last_keys_stay_last(keys: [Int], size: Int, largest: Int) {
  require 0 <= size <= keys.size and every key in keys { key <= largest }
  require every i in size..keys.size { keys[i] == largest }
  claim start_of(keys[..size], largest) == start_of(keys, largest)
  claim every place in 0..size { source_of(keys[..size], place) == source_of(keys, place) }

  places_are_filled(keys)
  places_are_filled(keys[..size])
  prove every i in 0..size { place_of(keys[..size], i) == place_of(keys, i) } by {
    counts_of_prefix(keys, size, keys[i], keys.size)
  }
}

proof fn counts_of_prefix(keys: [Int], size: Int, key: Int, end: Int) {
  require 0 <= size <= keys.size and 0 <= end <= keys.size
  require every i in size..keys.size { keys[i] >= key }
  claim count_under(keys, key, end) == count_under(keys[..size], key, min(end, size))
  claim end > size or count_at(keys, key, end) == count_at(keys[..size], key, end)

  if end > 0 { counts_of_prefix(keys, size, key, end - 1) }
}

proof fn appears_once(items: [Int], at: Int, end: Int) {
  require 0 <= at < items.size and 0 <= end <= items.size
  require every i in 0..items.size { i == at or items[i] != items[at] }
  claim items[..end].count_of(items[at]) == Int(at < end)

  if end > 0 { appears_once(items, at, end - 1) }
}

// std's sorts put items in the same places.
pub proof fn is_the_stable_sort<T: Exact>(sorted: [T], items: [T], key: fn(T) -> Int) {
  require sorted.sorted((a, b) => key(a) < key(b)),
    keeps_ties(sorted, items, (a, b) => key(a) < key(b))
  claim sorted.size == items.size and every place in 0..items.size {
    identical(sorted[place], items[source_of(items.map(key), place)])
  }

  spec keys = items.map(key)
  spec sources = range_list(0, keys.size).map(place => source_of(keys, place))
  spec placed = sources.map(i => items[i])
  places_are_filled(keys)
  prove every j in 0..keys.size {
    every i in 0..j {
      key(placed[i]) < key(placed[j])
        or (key(placed[i]) == key(placed[j]) and sources[i] < sources[j])
    }
  } by {
    places_rise(keys, sources[i], sources[j])
  }

  prove every i in 0..keys.size { sources.count_of(i) == 1 } by {
    appears_once(sources, place_of(keys, i), sources.size)
  }

  keeps_ties_by_indexes(placed, items, sources, (a, b) => key(a) < key(b))
  stable_sorts_agree(sorted, placed, items, (a, b) => key(a) < key(b))
}

pub spec fn count_bits(mask: u64, end: Int) -> Int {
  claim result >= 0

  if 0 < end <= 64 { count_bits(mask, end - 1) + Int(has_bit(mask, end - 1)) } else { 0 }
}

pub proof fn bits_add_up(mask: u16) { claim mask.count_ones() == count_bits(mask, 16) }
