// Joins what the batches found into one list, on all cores.

import parallel

// Makes one list, in which each batch writes its own part. `bounds` comes from `bounds_of`. `blank`
// should be all zeros, since only then is a long list quick to fill.
internal inline fn join_batches<T: Plain>(
  bounds: [Int],
  blank: T,
  write: pure fn(Size, edit [T]),
) -> List<T> {
  var joined = List.filled(bounds[bounds.size - 1], blank)
  if not joined.is_empty() {
    parallel.parts(edit joined, bounds, (i, edit out) => write(i, edit out))
  }

  joined
}

// Joins parts that are already lists. It also tells proofs where each went.
internal inline fn join_lists<T: Plain>(lists: [[T]], blank: T) -> (List<T>, ProofOnly<List<Int>>) {
  claim result.1.size == lists.size + 1
    and are_bounds(result.1)
    and result.1[lists.size] == result.0.size
  claim every i, list in lists { identical(result.0[result.1[i]..result.1[i + 1]], list) }
  claim every item in result.0 {
    any list in lists {
      any each in list { identical(each, item) }
    }
  }

  bounds = bounds_of(lists.size, i => lists[i].size)
  joined = join_batches(bounds, blank, (i, edit out) => out.copy_from(lists[i]))
  (joined, proof_only(bounds))
}

internal spec fn are_bounds(bounds: [Int]) -> Bool {
  bounds.first() == 0 and every j in 0..bounds.size {
    every i in 0..=j { 0 <= bounds[i] <= bounds[j] }
  }
}

// Returns where each batch's part of a list starts, and then where the last one ends.
internal inline fn bounds_of(batch_count: Size, size_of: fn(Size) -> Size) -> List<Int> {
  claim result.size == batch_count + 1 and are_bounds(result)

  var bounds: List<Int> = [0]
  bounds.reserve_exact(batch_count)
  for i in 0..batch_count { bounds.push(bounds[i] + size_of(i)) }

  bounds
}
